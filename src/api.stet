// What the routes have in common.
import error
import json { Json }
import sql { Row }
import time { Date }
import unicode
import server/owned

pub type Name = Text
  where it.char_count() <= 100 and not it.is_blank(), "must have 1 to 100 characters"

// The reply to a request that adds a row.
pub data Added is Json, Row { id: Int }

// Reads a list's `after` and `limit` from the query string.
pub type Paging = owned.Wanted<200>

pub fn invalid(field: Str, reason: error.Sentence) -> error.Error {
  error.with_field(error.bad_request(reason), field)
}

// A refusal's sentence can have numbers in it, but not a Date or other text.
pub fn spelled(date: Date) -> error.Sentence {
  (century, year) = (two_digits(date.year / 100), two_digits(date.year % 100))
  "{century}{year}-{two_digits(date.month)}-{two_digits(date.day)}"
}

fn two_digits(n: Int) -> error.Sentence { "{n / 10}{n % 10}" }

// One thing under two spellings would have its records split between them, which hides contact.
// Postgres can't compare names this way, but transactions are serializable, so a handler can.
pub fn is_same_name(a: Str, b: Str) -> Bool { as_read(a) == as_read(b) }

// `name_key` keeps the spaces inside a name, and the invisible characters that pasted text has.
fn as_read(name: Str) -> Text {
  visible = unicode.split_where(name, is_invisible).join("")
  unicode.name_key(unicode.words(visible).join(" "))
}

fn is_invisible(char: Char) -> Bool {
  unicode.is_default_ignorable(char) or (unicode.category(char) is :control and not char.is_space())
}

pub fn name_taken() -> error.Error { error.conflict("That name is taken.", code: "name_taken") }

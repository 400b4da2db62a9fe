// What the routes have in common.
import error
import json { Json }
import sql { Row }
import time { Date }
import unicode
import server/db { Tx }
import server/http { Created }
import server/owned

pub type Name = Text
  where it.char_count() <= 100 and not it.is_blank(), "must have 1 to 100 characters"

// The reply to a request that adds a row.
pub data Added is Json, Row { id: Int }

// Reads a list's `after` and `limit` from the query string.
pub type Paging = owned.Wanted<200>

pub fn invalid(field: Str, reason: error.Sentence) -> error.Error {
  error.with_field(error.bad_request(reason), field)
}

// A refusal's sentence can have numbers in it, but not a Date or other text.
pub fn spelled(date: Date) -> error.Sentence {
  (century, year) = (two_digits(date.year / 100), two_digits(date.year % 100))
  "{century}{year}-{two_digits(date.month)}-{two_digits(date.day)}"
}

fn two_digits(n: Int) -> error.Sentence { "{n / 10}{n % 10}" }

// Runs `insert` unless the name is one of those `taken`. Postgres can't tell which names read the
// same, so they're compared here, which is safe because transactions are serializable. But a unique
// index may still refuse one that passed, as when the database's locale makes `İ` a capital `i`. So
// `insert` has to say `on conflict do nothing`, and that gets the same refusal.
pub fn add_named(
  edit tx: Tx,
  name: Str,
  taken: [Text],
  insert: sql.Statement<sql.Returning<Added>>,
) -> Created<Added> {
  if taken.any(other => is_same_name(other, name)) { fail name_taken() }
  Created(tx.execute_one<Added>(insert) else fail name_taken())
}

fn name_taken() -> error.Error { error.conflict("That name is taken.", code: "name_taken") }

// One thing under two spellings would have its records split between them, which hides contact.
pub fn is_same_name(a: Str, b: Str) -> Bool { as_read(a) == as_read(b) }

// `name_key` keeps the spaces inside a name, and the invisible characters that pasted text has.
fn as_read(name: Str) -> Text {
  visible = unicode.split_where(name, is_invisible).join("")
  unicode.name_key(unicode.words(visible).join(" "))
}

fn is_invisible(char: Char) -> Bool {
  unicode.is_default_ignorable(char) or (unicode.category(char) is :control and not char.is_space())
}

// What the routes have in common.
import error
import json { Json }
import sql { Row }
import unicode
import server/owned

pub type Name = Text
  where it.char_count() <= 100 and not it.is_blank(), "must have 1 to 100 characters"

// The reply to a request that adds a row.
pub data Added is Json, Row { id: Int }

// Reads a list's `after` and `limit` from the query string.
pub type Paging = owned.Wanted<200>

pub fn invalid(field: Str, reason: error.Sentence) -> error.Error {
  error.with_field(error.bad_request(reason), field)
}

// One thing under two spellings would have its records split between them, which hides contact.
// Postgres can't compare names this way, but transactions are serializable, so a handler can.
pub fn is_same_name(a: Str, b: Str) -> Bool { unicode.name_key(a) == unicode.name_key(b) }

pub fn name_taken() -> error.Error { error.conflict("That name is taken.", code: "name_taken") }

// What the routes have in common.
import json { Json }
import sql { Row }

pub type Name = Text
  where it.char_count() <= 100 and not it.is_blank(), "must have 1 to 100 characters"

// The reply to a request that adds a row.
pub data Added is Json, Row { id: Int }

// The kinds of field that requests have in common.
import server/owned

pub type Name = Text
  where not it.is_blank() and it.char_count() <= 200,
    "must have 1 to 200 characters, and not be blank"

pub type Notes = Text where it.char_count() <= 10_000

pub type Description = Notes where not it.is_blank(), "can't be blank"

// Reads a list's `after` and `limit` from the query string.
pub type Paging = owned.Wanted<100>

// The kinds of field that requests have in common.
import error
import json { Json }
import server/http
import server/owned

pub type Name = Text
  where not it.is_blank() and it.char_count() <= 200,
    "must have 1 to 200 characters, and not be blank"

pub type Notes = Text where it.char_count() <= 10_000

pub type Description = Notes where not it.is_blank(), "can't be blank"

// Reads a list's `after` and `limit` from the query string.
pub type Paging = owned.Wanted<100>

data NoFields is Json {}

// For a write that takes no fields. The library would ignore the body of one that didn't read it.
pub fn check_empty(body: http.Body) {
  if body.bytes.is_empty() { return }
  _ = json.decode_strict<NoFields>(body.bytes) catch _ {
    fail error.bad_request("the body has to be left out, or be an empty object")
  }
}

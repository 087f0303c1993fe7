// Inputs that many routes share.
import error
import json { Json }
import server/http
import server/owned

pub type Name = Text where not it.is_blank() and it.char_count() <= 100

// A loss's explanation, or the reason for a correction, which a request sends as `correction`. The
// database refuses a NUL too, but it never sees a reason that wasn't needed.
pub type Reason = Text where not it.is_blank() and it.char_count() <= 2000 and not it.has(0)

data OptionalBody { reason: Reason? }
OptionalBody is Json { reason as "correction" }

// For a write that needs no body unless it's a correction. Some of those once read no body, so all
// but a `correction` in a JSON object is ignored, where a route that took a record would refuse it.
pub fn reason_in(body: http.Body) -> Reason? {
  if not body.bytes.trim_start().starts_with("\{") { return none }
  text = body.bytes.utf8() else fail error.bad_request("the body isn't valid UTF-8")

  // As strict as a route's record. `json.decode` would take half of a surrogate pair as U+FFFD.
  parsed = json.decode_strict<OptionalBody>(text, ignores_unknown_names: true) catch e {
    fail http.json_failure(json.Error { ..e, from_request: true })
  }

  parsed.reason
}

// The kegs, or the lots of cases, in one request.
pub type Lines<T> = List<T> where it.size <= 1000

// Reads a list's `after` and `limit` from the query string.
pub type Paging = owned.Wanted<100>

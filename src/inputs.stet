// Inputs that many routes share.
import json { Json }
import server/http
import server/owned

pub type Name = Text where not it.is_blank() and it.char_count() <= 100

// A loss's explanation, or the reason for a correction, which a request sends as `correction`. The
// database refuses a NUL too, but it never sees a reason that wasn't needed.
pub type Reason = Text where not it.is_blank() and it.char_count() <= 2000 and not it.has(0)

// The body of a write that needs none unless it's a correction. Some of those once read no body, so
// all but a `correction` in a JSON object is ignored. Their routes need `lenient` for that.
pub data OptionalBody { reason: Reason? }
pub OptionalBody is Json { reason as "correction" }

pub const lenient = http.Options { ignores_unknown_names: true }

pub fn reason_in(body: http.Body, parsed: http.Later<OptionalBody>) -> Reason? {
  if body.bytes.trim_start().starts_with("\{") { parsed.read().reason } else { none }
}

// The kegs, or the lots of cases, in one request.
pub type Lines<T> = List<T> where it.size <= 1000

// Reads a list's `after` and `limit` from the query string.
pub type Paging = owned.Wanted<100>

// Inputs that many routes share.
import server/owned

pub type Name = Text where not it.is_blank() and it.char_count() <= 100

// A loss's explanation, or the reason for a correction. The database refuses a NUL too, but it
// never sees a reason that wasn't needed.
pub type Reason = Text where not it.is_blank() and it.char_count() <= 2000 and not it.has(0)

// The kegs, or the lots of cases, in one request.
pub type Lines<T> = List<T> where it.size <= 1000

// Reads a list's `after` and `limit` from the query string.
pub type Paging = owned.Wanted<100>

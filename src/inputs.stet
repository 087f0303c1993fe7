// Inputs that many routes share.
import server/owned

pub type Name = Text where not it.is_blank() and it.char_count() <= 100

// The kegs, or the lots of cases, in one request.
pub type Lines<T> = List<T> where it.size <= 1000

// Reads a list's `after` and `limit` from the query string.
pub type Paging = owned.Wanted<100>

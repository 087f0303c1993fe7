// Inputs that many routes share.
import server/owned

pub type Name = Text where not it.is_blank() and it.char_count() <= 100

// Reads a list's `after` and `limit` from the query string.
pub type Paging = owned.Wanted<100>

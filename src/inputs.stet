// The values that requests may hold. The library refuses any that's out of range, with 400.
import server/owned

pub type Name = Text where 1 <= it.char_count() <= 200

// Reads a list's `after` and `limit` from the query string.
pub type Paging = owned.Wanted<100>

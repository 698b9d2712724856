// The kinds of value that several routes read. Each range is checked as a request is read.
import server/owned

pub type Name = Text where 1 <= it.char_count() <= 200, not it.is_blank()

// Reads a list's `after` and `limit` from the query string.
pub type Paging = owned.Wanted<200>

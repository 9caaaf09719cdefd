// The kinds of value that several routes read, each with its limits.
import server/owned

pub type Name = Text
  where not it.is_blank() and it.char_count() <= 300, "must have 1 to 300 characters"

// A list's `after` and `limit`, from the query string.
pub type Paging = owned.Wanted<100>

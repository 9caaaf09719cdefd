// The kinds of value that several routes read, each with its limits.
import time { Date }
import server/owned

pub type Name = Text
  where not it.is_blank() and it.char_count() <= 300, "must have 1 to 300 characters"

// A list's `after` and `limit`, from the query string.
pub type Paging = owned.Wanted<100>

// A date that someone typed. The range catches a slip in the year, and keeps a prediction short.
pub type Day = Date where 1900 <= it.year <= 2199, "must be in the years 1900 to 2199"

pub type Amount = Decimal(2)
pub type Money = Amount where 0 <= it <= 1_000_000_000_000

pub type Note = Text
  where not it.is_blank() and it.char_count() <= 2000, "must have 1 to 2000 characters"

// Dakar keeps UTC all year.
pub fn today() -> Date { time.date(Clock.now()) }

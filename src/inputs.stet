// The kinds of value that several routes read.
import time
import unicode
import server/owned

pub type Name = Text
  where it.char_count() <= 100 and not unicode.trim(it).is_empty(),
    "must have 1 to 100 characters, and not be blank"

pub type Reason = Text
  where it.char_count() <= 1_000 and not it.is_blank(),
    "must have 1 to 1,000 characters, and not be blank"

// A list's `after` and `limit`, from the query string.
pub type Paging = owned.Wanted<100>

// Postgres has no year 0.
pub type FarmDate = time.Date where it.year >= 1, "can't be in the year 0"

pub type Ids = List<Int>
  where 1 <= it.size <= 10_000 and Set.of(it).size == it.size,
    "must list 1 to 10,000 ids, each once"

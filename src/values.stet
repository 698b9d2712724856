// The kinds of value that several routes read. Each range is checked as a request is read.
import json { Json }
import sql { Row }
import server/owned

pub type Name = Text where 1 <= it.char_count() <= 200, not it.is_blank()

pub type Money = Decimal(2)
pub type Price = Money where 0 < it <= 10_000

// A higher number is a newer edition. It may be the year of publication.
pub type EditionNumber = Int where 1 <= it <= 9999

// A school year goes by the calendar year in which it begins.
pub type Year = Int where 1 <= it <= 9999

pub type Students = Int where 0 <= it <= 10_000

// How many copies one request records.
pub type Copies = Int where 1 <= it <= 100_000

pub type Percent = Int where 0 <= it <= 100

// A copy is usable at any of these. One that's worn out is written off.
pub type Wear = new | good | fair | poor
pub Wear is Json
pub Wear is Row

// Reads a list's `after` and `limit` from the query string.
pub type Paging = owned.Wanted<200>

// What a choice of editions would cost, kept up to date as classes are added and removed. The
// search tries millions of choices, so this uses totals and positions where supply.stet uses lists
// and ids. demand.tests holds the two to the same answers.
import ../access { SchoolId }
import ./class_needs { Edition }
import ./pool { Pooling }
import ./stock { Holding, Place, Stock }

// The fields are in order of importance. `age` only breaks ties, in favor of newer editions, and
// the classes' places in line come before it (line.stet).
pub data Cost {
  short: Int = 0,
  cents: Int = 0,
  awaited: Int = 0,
  transferred: Int = 0,
  age: Int = 0,
}

pub Cost is Ordered

pub fn Cost.ties_with(self, other: Cost) -> Bool { Cost { ..self, age: other.age } == other }

// One edition at one school.
data Cell { holding: Holding, wanted: Int = 0 }

fn Cell.spare_returns(self) -> Int { max(@holding.expected_back - @wanted, 0) }
fn Cell.beyond_returns(self) -> Int { max(@wanted - @holding.expected_back, 0) }
fn Cell.beyond_school(self) -> Int { max(@beyond_returns() - @holding.on_shelf, 0) }

// One edition at all the schools together. `over_margin` is their spare returns less the margin, if
// the title pools them.
data Total { edition: Edition, on_shelves: Int, over_margin: Int?, beyond_returns: Int = 0 }

fn Total.beyond_shelves(self) -> Int { max(@beyond_returns - @on_shelves, 0) }

pub type Demand { cells: List<Cell>, totals: List<Total>, pub readonly cost: Cost = Cost {} }

// Starts with no classes. The editions go from newest to oldest.
pub fn Demand.new(
  editions: [Edition],
  schools: [SchoolId],
  books: Stock,
  pooling: Pooling?,
) -> Demand {
  cells = schools.flat_map(school_id => editions.map(edition => {
    Cell { holding: books.get(Place { school_id, edition_id: edition.id }) else Holding {} }
  }))

  totals = editions.map(edition => {
    var on_shelves = 0, expected_back = 0
    for place, holding in books {
      if place.edition_id != edition.id { continue }
      on_shelves += holding.on_shelf
      expected_back += holding.expected_back
    }

    over_margin = pooling.map(terms => expected_back - terms.margin(expected_back))
    Total { edition, on_shelves, over_margin }
  })

  Demand { cells, totals }
}

// `school` and `edition` are positions in the lists that `new` was given. To remove a class, pass a
// negative number of copies.
pub fn Demand.add(edit self, school: Size, edition: Size, copies: Int) {
  edit cell = @cells[school * @totals.size + edition]
  edit total = @totals[edition]
  (cell_before, lacking_before) = (copy cell, total.beyond_shelves())
  cell.wanted += copies
  total.beyond_returns += cell.beyond_returns() - cell_before.beyond_returns()

  lacking = total.beyond_shelves()
  var missing = lacking - lacking_before
  @cost.transferred += cell.beyond_school() - cell_before.beyond_school() - missing
  if edit total.over_margin is some(over_margin) {
    awaited_before = min(lacking_before, max(over_margin, 0))
    over_margin += cell.spare_returns() - cell_before.spare_returns()
    awaited = min(lacking, max(over_margin, 0)) - awaited_before
    @cost.awaited += awaited
    missing -= awaited
  }

  if total.edition.in_print {
    @cost.cents += missing * total.edition.price.units
  } else {
    @cost.short += missing
  }

  @cost.age += copies * edition
}

// How many schools and editions it has.
pub fn Demand.size(self) -> (Size, Size) { (@cells.size / @totals.size, @totals.size) }

// The copies that a school's classes can't get at that school.
pub fn Demand.beyond_school(self, school: Size, edition: Size) -> Int {
  @cells[school * @totals.size + edition].beyond_school()
}

// One edition's part of `cost.short`.
pub fn Demand.short_of(self, edition: Size) -> Int {
  total = @totals[edition]
  if total.edition.in_print { return 0 }
  max(total.beyond_shelves() - max(total.over_margin else 0, 0), 0)
}

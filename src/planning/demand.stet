// What a choice of editions would cost, kept up to date as classes are added and removed. The
// search tries millions of choices, so this uses totals and positions where supply.stet uses lists
// and ids. demand.tests holds the two to the same answers.
import ../access { SchoolId }
import ./stock { Holding, Place, Stock }
import ./supply { Edition }

// The fields are in order of importance. `age` only breaks ties, in favor of newer editions.
pub data Cost { short: Int = 0, cents: Int = 0, transferred: Int = 0, age: Int = 0 }
pub Cost is Ordered

// One edition at one school.
data Cell { holding: Holding, wanted: Int = 0 }

fn Cell.beyond_returns(self) -> Int { max(@wanted - @holding.expected_back, 0) }
fn Cell.beyond_school(self) -> Int { max(@beyond_returns() - @holding.on_shelf, 0) }

// One edition at all the schools together.
data Pool { edition: Edition, on_shelves: Int, beyond_returns: Int = 0 }

fn Pool.missing(self) -> Int { max(@beyond_returns - @on_shelves, 0) }

pub type Demand { cells: List<Cell>, pools: List<Pool>, pub readonly cost: Cost = Cost {} }

// Starts with no classes. The editions go from newest to oldest.
pub fn Demand.new(editions: [Edition], schools: [SchoolId], books: Stock) -> Demand {
  cells = schools.flat_map(school_id => editions.map(edition => {
    Cell { holding: books.get(Place { school_id, edition_id: edition.id }) else Holding {} }
  }))

  pools = editions.map(edition => {
    var on_shelves = 0
    for place, holding in books {
      if place.edition_id == edition.id { on_shelves += holding.on_shelf }
    }

    Pool { edition, on_shelves }
  })

  Demand { cells, pools }
}

// `school` and `edition` are positions in the lists that `new` was given. To remove a class, pass a
// negative number of copies.
pub fn Demand.add(edit self, school: Size, edition: Size, copies: Int) {
  edit cell = @cells[school * @pools.size + edition]
  edit pool = @pools[edition]
  (cell_before, missing_before) = (copy cell, pool.missing())
  cell.wanted += copies
  pool.beyond_returns += cell.beyond_returns() - cell_before.beyond_returns()

  missing = pool.missing() - missing_before
  if pool.edition.in_print {
    @cost.cents += missing * pool.edition.price.units
  } else {
    @cost.short += missing
  }

  @cost.transferred += cell.beyond_school() - cell_before.beyond_school() - missing
  @cost.age += copies * edition
}

// The returns that no class at their own school needs, which other schools' classes may await.
import json { Json }
import ../access { EditionId }
import ../values { Percent }
import ./stock { Stock }

// The terms on which a title pools its returns.
pub data Pooling { margin_percent: Percent }

// The copies to hold back, if the whole district expects this many of an edition.
pub fn Pooling.margin(self, expected_back: Size) -> Size {
  (expected_back * @margin_percent).ceil_div(100)
}

// One edition's returns. The margin may be more than are spare.
pub data Pool is Json {
  edition_id: EditionId,
  expected_back: Size,
  spare: Size,
  margin: Size,
  awaited: Size = 0,
}

pub fn Pool.copies_left(self) -> Int { max(@spare - @margin, 0) - @awaited }

pub type Pools = Map<EditionId, Pool>

// Returns a pool for each edition that has any expected back. `left` is what remains of `books`
// once each class has drawn on its own school.
pub fn gather(books: Stock, left: Stock, pooling: Pooling) -> Pools {
  var pools = Pools()
  for place, holding in books {
    if holding.expected_back == 0 { continue }
    empty = Pool { edition_id: place.edition_id, expected_back: 0, spare: 0, margin: 0 }
    edit pool = pools.get_or_insert(place.edition_id, empty)
    pool.expected_back += holding.expected_back
    pool.spare += left.get(place)?.expected_back else 0
    pool.margin = pooling.margin(pool.expected_back)
  }

  pools
}

pub fn in_order(pools: Pools) -> List<Pool> {
  pools.values().sorted_by(pool => pool.edition_id.value)
}

expect [0, 1, 50, 51, 92].map(copies => Pooling { margin_percent: 2 }.margin(copies))
  == [0, 1, 1, 2, 2]

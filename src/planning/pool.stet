// The returns that no class at their own school needs, which other schools' classes may await.
import json { Json }
import ../access { EditionId }
import ../values { Percent }
import ./stock { Holding, Place, Stock }

// The terms on which a title pools its returns.
pub data Pooling { margin_percent: Percent }

// The copies to hold back, if the whole district expects this many of an edition.
pub fn Pooling.margin(self, expected_back: Size) -> Size {
  (expected_back * @margin_percent).ceil_div(100)
}

// One edition's returns. The margin may be more than are spare.
pub data Pool is Json {
  edition_id: EditionId,
  expected_back: Size,
  spare: Size,
  margin: Size,
  awaited: Size = 0,
}

pub fn Pool.copies_left(self) -> Int { max(@spare - @margin, 0) - @awaited }

pub type Pools = Map<EditionId, Pool>

type Pile = MapEntry<Place, Holding>

spec fn expected_in(piles: [Pile], id: EditionId) -> Int {
  piles.sum(it => if it.key.edition_id == id { it.value.expected_back } else { 0 })
}

pub spec fn expected_in_district(books: Stock, id: EditionId) -> Int {
  expected_in(books.entry_list(), id)
}

pub spec fn margin_of(terms: Pooling, expected_back: Int) -> Int {
  (terms.margin_percent * expected_back + 99) / 100
}

// The returns of an edition that `left` still has, at the places of these piles.
pub spec fn unclaimed(piles: [Pile], left: Stock, id: EditionId) -> Int {
  piles.sum(it => if it.key.edition_id == id { stock.expected_back(left, it.key) } else { 0 })
}

spec fn is_gathered(pools: Pools, piles: [Pile], left: Stock, terms: Pooling) -> Bool {
  every id: EditionId {
    if pools.get(id) is some(pool) {
      pool.edition_id == id
        and pool.awaited == 0
        and pool.expected_back == expected_in(piles, id) > 0
        and pool.spare == unclaimed(piles, left, id)
        and pool.margin == margin_of(terms, pool.expected_back)
    } else {
      expected_in(piles, id) == 0 and unclaimed(piles, left, id) == 0
    }
  }
}

// Returns a pool for each edition that has any expected back. `left` is what remains of `books`
// once each class has drawn on its own school.
pub fn gather(books: Stock, left: Stock, pooling: Pooling) -> Pools {
  proved require every place: Place {
    stock.expected_back(left, place) <= stock.expected_back(books, place)
  }

  claim is_gathered(result, books.entry_list(), left, pooling)

  var pools = Pools()
  piles = books.entry_list()
  for at, pile in piles {
    invariant is_gathered(pools, piles[..at], left, pooling)

    (place, holding) = (pile.key, pile.value)
    if holding.expected_back == 0 { continue }
    empty = Pool { edition_id: place.edition_id, expected_back: 0, spare: 0, margin: 0 }
    edit pool = pools.get_or_insert(place.edition_id, empty)
    pool.expected_back += holding.expected_back
    pool.spare += left.get(place)?.expected_back else 0
    pool.margin = pooling.margin(pool.expected_back)
  }

  pools
}

pub fn in_order(pools: Pools) -> List<Pool> {
  proved require every id, pool in pools { pool.edition_id == id }
  claim every line in result { pools.get(line.edition_id) == line }
  claim every _, pool in pools { result.has(pool) }

  pools.values().sorted_by(pool => pool.edition_id.value)
}

expect [0, 1, 50, 51, 92].map(copies => Pooling { margin_percent: 2 }.margin(copies))
  == [0, 1, 1, 2, 2]

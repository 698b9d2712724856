// The returns that no class at their own school needs, which other schools' classes may await.
import json { Json }
import ../access { EditionId }
import ../values { Percent }
import ./lists { Allotment, Awaited, Supply }
import ./rules { listed, promised_awaited, promised_own, promised_purchased, promised_transferred }
import ./stock { Holding, Place, Stock }

// The terms on which a title pools its returns.
pub data Pooling { margin_percent: Percent }

// The copies to hold back, if the whole district expects this many of an edition.
pub fn Pooling.margin(self, expected_back: Size) -> Size {
  (expected_back * @margin_percent).ceil_div(100)
}

expect [0, 1, 50, 51, 92].map(copies => Pooling { margin_percent: 2 }.margin(copies))
  == [0, 1, 1, 2, 2]

// One edition's returns. The margin may be more than are spare.
pub data Pool is Json {
  edition_id: EditionId,
  expected_back: Size,
  spare: Size,
  margin: Size,
  awaited: Size = 0,
}

pub fn Pool.copies_left(self) -> Int { max(@spare - @margin, 0) - @awaited }

pub type Pools = Map<EditionId, Pool>

// Returns a pool for each edition that has any expected back. `left` is what remains of `books`
// once each class has drawn on its own school.
pub fn gather(books: Stock, left: Stock, pooling: Pooling) -> Pools {
  proved require every place: Place {
    stock.expected_back(left, place) <= stock.expected_back(books, place)
  }

  claim is_gathered(result, books.entry_list(), left, pooling)

  var pools = Pools()
  entries = books.entry_list()
  for at, entry in entries {
    invariant is_gathered(pools, entries[..at], left, pooling)

    (place, holding) = (entry.key, entry.value)
    if holding.expected_back == 0 { continue }
    empty = Pool { edition_id: place.edition_id, expected_back: 0, spare: 0, margin: 0 }
    edit pool = pools.get_or_insert(place.edition_id, empty)
    pool.expected_back += holding.expected_back
    pool.spare += left.get(place)?.expected_back else 0
    pool.margin = pooling.margin(pool.expected_back)
  }

  pools
}

pub fn draw_on_pools(edit classes: List<Allotment>, edit pools: Pools) {
  proved require every class in classes { class.awaited == 0 }
  proved require every _, from in pools { from.awaited == 0 }
  claim is_pooled(classes, pools, old classes, old pools)
  claim every class in classes { has_had_its_turn(class, pools) }

  for at in 0..classes.size {
    invariant is_pooled(classes, pools, old classes, old pools)
    invariant every i in 0..at { has_had_its_turn(classes[i], pools) }
    invariant every i in at..classes.size { classes[i].awaited == 0 }

    class = classes[at]
    edit from = pools.get(class.edition_id) else continue
    copies = min(class.short, from.copies_left())
    from.awaited += copies
    classes[at] = Allotment {
      ..class,
      awaited: class.awaited + copies,
      short: class.short - copies,
    }
  }
}

pub fn list_awaited(classes: [Allotment]) -> List<Awaited> {
  claim every place: Place { listed(result, place) == promised_awaited(classes, place) }

  var rows = List<Awaited>()
  for class in classes {
    if class.awaited == 0 { continue }
    Allotment { school_id, edition_id, awaited, .. } = class
    match rows.find_where(row => row.place() == class.place()) {
      some(at) => rows[at].copies += awaited
      none => rows.push(Awaited { school_id, edition_id, copies: awaited })
    }
  }

  rows.sorted_by(row => (row.school_id.value, row.edition_id.value))
}

pub fn in_order(pools: Pools) -> List<Pool> {
  proved require every id, pool in pools { pool.edition_id == id }
  claim every row in result { pools.get(row.edition_id) == row }
  claim every _, pool in pools { result.has(pool) }

  pools.values().sorted_by(pool => pool.edition_id.value)
}

// ## The rules that a plan's pools keep

// No more copies of an edition are awaited than its pool holds.
pub spec fn keeps_to_pools(classes: [Allotment], books: Stock, pooling: Pooling?) -> Bool {
  every id: EditionId {
    awaited_of(classes, id) <= pool_size(classes, books, pooling, id)
  }
}

// If the title doesn't pool, it's as if all of its returns were held back.
pub spec fn spares_margin(
  classes: [Allotment],
  books: Stock,
  pooling: Pooling?,
  id: EditionId,
) -> Bool {
  percent = pooling?.margin_percent else 100
  awaited_of(classes, id) * 100 <= (100 - percent) * expected_in_district(books, id)
}

pub proof fn pool_spares_margin(
  classes: [Allotment],
  books: Stock,
  pooling: Pooling?,
  id: EditionId,
) {
  require keeps_to_pools(classes, books, pooling)
  claim spares_margin(classes, books, pooling, id)
}

// No class buys or goes short while its edition's pool has a copy left.
pub spec fn empties_pools_first(classes: [Allotment], books: Stock, pooling: Pooling?) -> Bool {
  every class in classes {
    class.purchased + class.short == 0
      or awaited_of(classes, class.edition_id)
        == pool_size(classes, books, pooling, class.edition_id)
  }
}

// Each edition that has any expected back has a row with its figures, if the title pools.
pub spec fn lists_pools(supply: Supply, books: Stock, pooling: Pooling?) -> Bool {
  terms = pooling else return supply.pools.is_empty()
  every row in supply.pools {
    row.expected_back == expected_in_district(books, row.edition_id) > 0
      and row.spare == spare_returns(supply.classes, books, row.edition_id)
      and row.margin == margin_of(terms, row.expected_back)
      and row.awaited == awaited_of(supply.classes, row.edition_id)
  }
    and every id: EditionId {
      expected_in_district(books, id) == 0 or any row in supply.pools { row.edition_id == id }
    }
}

spec fn pool_size(classes: [Allotment], books: Stock, pooling: Pooling?, id: EditionId) -> Int {
  terms = pooling else return 0
  max(spare_returns(classes, books, id) - margin_of(terms, expected_in_district(books, id)), 0)
}

// The returns of an edition that aren't promised to a class at the school that expects them.
pub spec fn spare_returns(classes: [Allotment], books: Stock, id: EditionId) -> Int {
  books.entry_list().sum(it => {
    if it.key.edition_id == id {
      max(it.value.expected_back - promised_own(classes, it.key), 0)
    } else {
      0
    }
  })
}

pub spec fn awaited_of(classes: [Allotment], id: EditionId) -> Int {
  classes.sum(class => if class.edition_id == id { class.awaited } else { 0 })
}

spec fn expected_in_district(books: Stock, id: EditionId) -> Int {
  expected_in(books.entry_list(), id)
}

spec fn margin_of(terms: Pooling, expected_back: Int) -> Int {
  (terms.margin_percent * expected_back + 99) / 100
}

// ## Terms for the claims of each step

type StockEntry = MapEntry<Place, Holding>

spec fn expected_in(entries: [StockEntry], id: EditionId) -> Int {
  entries.sum(it => if it.key.edition_id == id { it.value.expected_back } else { 0 })
}

// The returns of an edition that `left` still has, at the places of these entries.
pub spec fn unclaimed(entries: [StockEntry], left: Stock, id: EditionId) -> Int {
  entries.sum(it => if it.key.edition_id == id { stock.expected_back(left, it.key) } else { 0 })
}

spec fn is_gathered(pools: Pools, entries: [StockEntry], left: Stock, terms: Pooling) -> Bool {
  every id: EditionId {
    if pools.get(id) is some(pool) {
      pool.edition_id == id
        and pool.awaited == 0
        and pool.expected_back == expected_in(entries, id) > 0
        and pool.spare == unclaimed(entries, left, id)
        and pool.margin == margin_of(terms, pool.expected_back)
    } else {
      expected_in(entries, id) == 0 and unclaimed(entries, left, id) == 0
    }
  }
}

// What awaiting has done to the classes is just what the pools say, and it has overdrawn none.
spec fn is_pooled(
  classes: [Allotment],
  pools: Pools,
  first_classes: [Allotment],
  first_pools: Pools,
) -> Bool {
  classes.size == first_classes.size
    and every i in 0..classes.size { only_gained_awaited(classes[i], first_classes[i]) }
    and every place: Place {
      promised_own(classes, place) == promised_own(first_classes, place)
        and promised_transferred(classes, place) == promised_transferred(first_classes, place)
        and promised_purchased(classes, place) == promised_purchased(first_classes, place)
    }
    and every id: EditionId {
      if first_pools.get(id) is some(was) {
        pools.get(id) is some(now)
          and now == Pool { ..was, awaited: now.awaited }
          and now.awaited == awaited_of(classes, id) <= max(now.spare - now.margin, 0)
      } else {
        not pools.has(id) and awaited_of(classes, id) == 0
      }
    }
}

spec fn only_gained_awaited(class: Allotment, was: Allotment) -> Bool {
  class == Allotment { ..was, awaited: class.awaited, short: class.short }
    and class.awaited + class.short == was.short
}

spec fn has_had_its_turn(class: Allotment, pools: Pools) -> Bool {
  from = pools.get(class.edition_id) else return class.awaited == 0
  class.short == 0 or from.awaited == max(from.spare - from.margin, 0)
}

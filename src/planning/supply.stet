// Finds the copies for classes whose editions have been chosen. Each class draws first on its own
// school, then on other schools' shelves, then on any pool, and last on the publisher.
import json { Json }
import ../access { ClassId, EditionId, SchoolId }
import ../values { Price, Students }
import ./pool { Pool, Pooling, Pools }
import ./stock { Place, Stock, available, on_shelf }

pub data Edition { id: EditionId, price: Price, in_print: Bool }

// `in_hand` is how many of the students have already been handed a copy.
pub data Need { class_id: ClassId, school_id: SchoolId, students: Students, in_hand: Students }
  where in_hand <= students

pub data Choice { need: Need, edition: Edition }

// Where each of a class's copies comes from.
pub data Allotment is Json {
  class_id: ClassId,
  school_id: SchoolId,
  edition_id: EditionId,
  students: Size,
  in_hand: Size,
  from_school: Size,
  transferred: Size = 0,
  awaited: Size = 0,
  purchased: Size = 0,
  short: Size,
}

pub data Transfer is Json {
  edition_id: EditionId,
  from_school_id: SchoolId,
  to_school_id: SchoolId,
  copies: Size,
}

// Copies that a school is to get from the pool. They're still on loan, so it names no sender.
pub data Awaited is Json { school_id: SchoolId, edition_id: EditionId, copies: Size }

pub data Purchase is Json { school_id: SchoolId, edition_id: EditionId, price: Price, copies: Size }

pub data Supply is Json {
  classes: List<Allotment>,
  transfers: List<Transfer>,
  awaited: List<Awaited>,
  purchases: List<Purchase>,
  pools: List<Pool>,
}

pub fn Allotment.place(self) -> Place { Place { school_id: @school_id, edition_id: @edition_id } }
pub fn Awaited.place(self) -> Place { Place { school_id: @school_id, edition_id: @edition_id } }
pub fn Purchase.place(self) -> Place { Place { school_id: @school_id, edition_id: @edition_id } }

pub fn Transfer.from(self) -> Place {
  Place { school_id: @from_school_id, edition_id: @edition_id }
}

pub fn Transfer.to(self) -> Place { Place { school_id: @to_school_id, edition_id: @edition_id } }

// ## Terms for the claims

pub spec fn accounts_for(class: Allotment, need: Need) -> Bool {
  class.class_id == need.class_id
    and class.school_id == need.school_id
    and class.students == need.students
    and class.in_hand == need.in_hand
    and class.in_hand
        + class.from_school
        + class.transferred
        + class.awaited
        + class.purchased
        + class.short
      == need.students
}

spec fn follows(classes: [Allotment], choices: [Choice]) -> Bool {
  classes.size == choices.size and every i in 0..classes.size {
    accounts_for(classes[i], choices[i].need) and classes[i].edition_id == choices[i].edition.id
  }
}

pub spec fn sent(transfers: [Transfer], place: Place) -> Int {
  transfers.sum(transfer => if transfer.from() == place { transfer.copies } else { 0 })
}

spec fn received(transfers: [Transfer], place: Place) -> Int {
  transfers.sum(transfer => if transfer.to() == place { transfer.copies } else { 0 })
}

spec fn listed(awaited: [Awaited], place: Place) -> Int {
  awaited.sum(line => if line.place() == place { line.copies } else { 0 })
}

spec fn ordered(purchases: [Purchase], place: Place) -> Int {
  purchases.sum(purchase => if purchase.place() == place { purchase.copies } else { 0 })
}

spec fn promised_own(classes: [Allotment], place: Place) -> Int {
  classes.sum(class => if class.place() == place { class.from_school } else { 0 })
}

spec fn promised_transferred(classes: [Allotment], place: Place) -> Int {
  classes.sum(class => if class.place() == place { class.transferred } else { 0 })
}

spec fn promised_awaited(classes: [Allotment], place: Place) -> Int {
  classes.sum(class => if class.place() == place { class.awaited } else { 0 })
}

spec fn promised_purchased(classes: [Allotment], place: Place) -> Int {
  classes.sum(class => if class.place() == place { class.purchased } else { 0 })
}

pub spec fn cents_spent(purchases: [Purchase]) -> Int {
  purchases.sum(purchase => purchase.price.units * purchase.copies)
}

pub spec fn copies_short(classes: [Allotment]) -> Int { classes.sum(class => class.short) }

pub spec fn copies_awaited(classes: [Allotment]) -> Int { classes.sum(class => class.awaited) }

// No copy is promised twice, and the lists bring each school just what its classes were promised.
pub spec fn is_backed(supply: Supply, books: Stock) -> Bool {
  every place: Place {
    promised_own(supply.classes, place) + sent(supply.transfers, place) <= available(books, place)
      and promised_transferred(supply.classes, place) == received(supply.transfers, place)
      and promised_awaited(supply.classes, place) == listed(supply.awaited, place)
      and promised_purchased(supply.classes, place) == ordered(supply.purchases, place)
  }
}

// The copies at a place that are neither promised to its classes nor sent away.
spec fn unused(supply: Supply, books: Stock, place: Place) -> Int {
  available(books, place) - promised_own(supply.classes, place) - sent(supply.transfers, place)
}

// No class awaits, buys or goes short while a copy of its edition is unused, at its school or on
// any shelf.
pub spec fn wastes_nothing(supply: Supply, books: Stock) -> Bool {
  every class in supply.classes {
    if class.awaited + class.purchased + class.short > 0 {
      unused(supply, books, class.place()) == 0 and every place: Place {
        if place.edition_id == class.edition_id {
          unused(supply, books, place) == 0
            or sent(supply.transfers, place) == on_shelf(books, place)
        }
      }
    }
  }
}

// Each transfer takes some copies to another school, from one whose own classes of that edition
// have all that they need at home.
pub spec fn sends_only_spares(classes: [Allotment], transfers: [Transfer]) -> Bool {
  every transfer in transfers {
    transfer.copies > 0
      and transfer.from_school_id != transfer.to_school_id
      and every class in classes { class.place() != transfer.from() or is_served_at_home(class) }
  }
}

// No class looks beyond its school until that school's classes have all of its copies.
pub spec fn uses_own_books_first(classes: [Allotment], books: Stock) -> Bool {
  every class in classes {
    is_served_at_home(class)
      or promised_own(classes, class.place()) == available(books, class.place())
  }
}

pub spec fn has_no_trade(supply: Supply) -> Bool {
  supply.transfers.is_empty()
    and every class in supply.classes { class.transferred + class.awaited == 0 }
}

spec fn is_served_at_home(class: Allotment) -> Bool {
  class.transferred + class.awaited + class.purchased + class.short == 0
}

pub spec fn awaited_of(classes: [Allotment], id: EditionId) -> Int {
  classes.sum(class => if class.edition_id == id { class.awaited } else { 0 })
}

// The returns of an edition that aren't promised to a class at the school that expects them.
spec fn spare_returns(classes: [Allotment], books: Stock, id: EditionId) -> Int {
  books.entry_list().sum(it => {
    if it.key.edition_id == id {
      max(it.value.expected_back - promised_own(classes, it.key), 0)
    } else {
      0
    }
  })
}

pub spec fn pool_size(classes: [Allotment], books: Stock, pooling: Pooling?, id: EditionId) -> Int {
  terms = pooling else return 0
  max(
    spare_returns(classes, books, id) - pool.margin_of(terms, pool.expected_in_district(books, id)),
    0,
  )
}

// No more copies of an edition are awaited than its pool holds.
pub spec fn keeps_to_pools(classes: [Allotment], books: Stock, pooling: Pooling?) -> Bool {
  every id: EditionId {
    awaited_of(classes, id) <= pool_size(classes, books, pooling, id)
  }
}

// If the title doesn't pool, it's as if all of its returns were held back.
pub spec fn spares_margin(
  classes: [Allotment],
  books: Stock,
  pooling: Pooling?,
  id: EditionId,
) -> Bool {
  percent = pooling?.margin_percent else 100
  awaited_of(classes, id) * 100 <= (100 - percent) * pool.expected_in_district(books, id)
}

pub proof fn pool_spares_margin(
  classes: [Allotment],
  books: Stock,
  pooling: Pooling?,
  id: EditionId,
) {
  require keeps_to_pools(classes, books, pooling)
  claim spares_margin(classes, books, pooling, id)
}

// No class buys or goes short while its edition's pool has a copy left.
pub spec fn empties_pools_first(classes: [Allotment], books: Stock, pooling: Pooling?) -> Bool {
  every class in classes {
    class.purchased + class.short == 0
      or awaited_of(classes, class.edition_id)
        == pool_size(classes, books, pooling, class.edition_id)
  }
}

// Each edition that has any expected back has a line with its figures, if the title pools.
pub spec fn lists_pools(supply: Supply, books: Stock, pooling: Pooling?) -> Bool {
  terms = pooling else return supply.pools.is_empty()
  every line in supply.pools {
    line.expected_back == pool.expected_in_district(books, line.edition_id) > 0
      and line.spare == spare_returns(supply.classes, books, line.edition_id)
      and line.margin == pool.margin_of(terms, line.expected_back)
      and line.awaited == awaited_of(supply.classes, line.edition_id)
  }
    and every id: EditionId {
      pool.expected_in_district(books, id) == 0
        or any line in supply.pools { line.edition_id == id }
    }
}

spec fn place_of(choice: Choice) -> Place {
  Place { school_id: choice.need.school_id, edition_id: choice.edition.id }
}

spec fn wanted_at(choices: [Choice], place: Place) -> Int {
  choices.sum(it => if place_of(it) == place { it.need.students - it.need.in_hand } else { 0 })
}

// The copies that a class can't get at its own school, once the classes before it have had theirs.
spec fn lacking(books: Stock, choices: [Choice], i: Int) -> Int {
  choice = choices.get(i) else return 0
  left = max(available(books, place_of(choice)) - wanted_at(choices[..i], place_of(choice)), 0)
  max(choice.need.students - choice.need.in_hand - left, 0)
}

pub spec fn cents_without_trade(books: Stock, choices: [Choice]) -> Int {
  range_list(0, choices.size).sum(i => {
    edition = choices[i].edition
    if edition.in_print { edition.price.units * lacking(books, choices, i) } else { 0 }
  })
}

pub spec fn short_without_trade(books: Stock, choices: [Choice]) -> Int {
  range_list(0, choices.size).sum(i => {
    if choices[i].edition.in_print { 0 } else { lacking(books, choices, i) }
  })
}

// ## Finding the copies

// How far a class may look for copies before it buys them: just in its own school, on other
// schools' shelves too, or also among their returns.
pub type Sharing = alone | trading | pooling(Pooling)

pub fn Sharing.across_district(pooling: Pooling?) -> Sharing {
  if pooling is some(terms) { :pooling(terms) } else { :trading }
}

spec fn Sharing.pool_terms(self) -> Pooling? {
  if self is :pooling(terms) { terms } else { none }
}

// If there are too few copies to go around, the earlier classes get them.
pub fn find(books: Stock, choices: [Choice], sharing: Sharing) -> Supply {
  claim result.classes.size == choices.size
  claim every i, choice in choices {
    accounts_for(result.classes[i], choice.need)
      and result.classes[i].edition_id == choice.edition.id
      and (result.classes[i].short == 0 or not choice.edition.in_print)
  }

  claim is_backed(result, books)
  claim uses_own_books_first(result.classes, books)
  claim if sharing is :alone { has_no_trade(result) } else { wastes_nothing(result, books) }
  claim every place: Place { sent(result.transfers, place) <= on_shelf(books, place) }
  claim sends_only_spares(result.classes, result.transfers)
  claim keeps_to_pools(result.classes, books, sharing.pool_terms())
  claim empties_pools_first(result.classes, books, sharing.pool_terms())
  claim lists_pools(result, books, sharing.pool_terms())
  claim every purchase in result.purchases {
    any choice in choices { is_on_sale(purchase, choice.edition) }
  }

  // For the same editions, trading never adds to the bill or to the shortage.
  claim cents_spent(result.purchases) <= cents_without_trade(books, choices)
  claim copies_short(result.classes) <= short_without_trade(books, choices)
  claim if sharing is :alone {
    cents_spent(result.purchases) == cents_without_trade(books, choices)
  }

  claim if sharing is :alone {
    copies_short(result.classes) == short_without_trade(books, choices)
  }

  var left = copy books
  var classes = draw_on_own_schools(edit left, choices)
  prove every place: Place {
    stock.expected_back(left, place)
      == max(stock.expected_back(books, place) - promised_own(classes, place), 0)
  }

  spec drawn = left
  var pools = if sharing is :pooling(terms) { pool.gather(books, left, terms) } else { Pools() }
  transfers: List<Transfer> = if sharing is :alone { [] } else { trade(edit classes, edit left) }
  draw_on_pools(edit classes, edit pools)
  prove every i, class in classes {
    class.transferred + class.awaited + class.short == lacking(books, choices, i)
  }

  purchases = buy(edit classes, choices)
  prove every id: EditionId {
    spare_returns(classes, books, id) == pool.unclaimed(books.entry_list(), drawn, id)
  }

  awaited = list_awaited(classes)
  Supply { classes, transfers, awaited, purchases, pools: pool.in_order(pools) }
}

pub spec fn is_on_sale(purchase: Purchase, edition: Edition) -> Bool {
  edition.id == purchase.edition_id and edition.in_print and edition.price == purchase.price
}

spec fn is_drawn(classes: [Allotment], left: Stock, books: Stock) -> Bool {
  uses_returns_first(left, books)
    and every class in classes { class.short == 0 or available(left, class.place()) == 0 }
    and every class in classes {
      class.purchased == 0 and class.transferred == 0 and class.awaited == 0
    }
    and every place: Place {
      promised_own(classes, place) + available(left, place) == available(books, place)
        and promised_transferred(classes, place) == 0
        and promised_purchased(classes, place) == 0
    }
}

spec fn uses_returns_first(left: Stock, books: Stock) -> Bool {
  every place: Place {
    on_shelf(left, place) == on_shelf(books, place)
      or available(left, place) == on_shelf(left, place) < on_shelf(books, place)
  }
}

fn draw_on_own_schools(edit left: Stock, choices: [Choice]) -> List<Allotment> {
  claim follows(result, choices) and is_drawn(result, left, old left)
  claim every i, class in result { class.short == lacking(old left, choices, i) }

  var classes = List<Allotment>()
  for at, choice in choices {
    invariant follows(classes, choices[..at]) and is_drawn(classes, left, old left)
    invariant every i, class in classes { class.short == lacking(old left, choices, i) }
    invariant every place: Place {
      available(left, place) == max(available(old left, place) - wanted_at(choices[..at], place), 0)
    }

    Need { class_id, school_id, students, in_hand } = choice.need
    edition_id = choice.edition.id
    from_school = draw(edit left, Place { school_id, edition_id }, students - in_hand)
    short = students - in_hand - from_school
    classes.push(Allotment {
      class_id,
      school_id,
      edition_id,
      students,
      in_hand,
      from_school,
      short,
    })
  }

  classes
}

// The expected returns go first. They can't be transferred, so that leaves the most to trade.
fn draw(edit left: Stock, from: Place, wanted: Size) -> Size {
  claim result == min(wanted, available(old left, from))
  claim every place: Place {
    available(left, place) == available(old left, place) - (if place == from { result } else { 0 })
  }

  claim uses_returns_first(left, old left)

  edit holding = left.get(from) else return 0
  returning = min(wanted, holding.expected_back)
  shelved = min(wanted - returning, holding.on_shelf)
  holding.expected_back -= returning
  holding.on_shelf -= shelved
  returning + shelved
}

// What trading has done to the classes and the shelves is just what the transfers say.
spec fn is_traded(
  classes: [Allotment],
  left: Stock,
  transfers: [Transfer],
  first_classes: [Allotment],
  first_left: Stock,
) -> Bool {
  classes.size == first_classes.size
    and every i in 0..classes.size { only_gained_transfers(classes[i], first_classes[i]) }
    and every place: Place {
      sent(transfers, place) + on_shelf(left, place) == on_shelf(first_left, place)
        and promised_transferred(classes, place)
          == promised_transferred(first_classes, place) + received(transfers, place)
        and promised_own(classes, place) == promised_own(first_classes, place)
        and promised_purchased(classes, place) == promised_purchased(first_classes, place)
    }
}

spec fn only_gained_transfers(class: Allotment, was: Allotment) -> Bool {
  class == Allotment { ..was, transferred: class.transferred, short: class.short }
    and class.transferred + class.short == was.transferred + was.short
}

spec fn has_no_taker(place: Place, left: Stock, classes: [Allotment]) -> Bool {
  on_shelf(left, place) == 0
    or every class in classes { class.short == 0 or class.edition_id != place.edition_id }
}

fn places_in_order(books: Stock) -> List<Place> {
  claim every place, _ in books { result.has(place) }

  books.keys().sorted_by(place => (place.edition_id.value, place.school_id.value))
}

spec fn has_only_spares(left: Stock, classes: [Allotment]) -> Bool {
  every class in classes {
    is_served_at_home(class) or on_shelf(left, class.place()) == 0
  }
}

// Each transfer takes some copies to another school, from a shelf that had some.
spec fn leave_shelves(transfers: [Transfer], shelves: Stock) -> Bool {
  every line in transfers {
    line.copies > 0
      and line.from_school_id != line.to_school_id
      and on_shelf(shelves, line.from()) > 0
  }
}

// The first sender fills the first classes in line, and the next takes over where it runs out. No
// count affects either order. So when copies come off both ends of one transfer, the others still
// pair up as they did. Taking the largest piles first would need fewer lines, but reroute them.
fn trade(edit classes: List<Allotment>, edit left: Stock) -> List<Transfer> {
  proved require has_only_spares(left, classes)
  claim is_traded(classes, left, result, old classes, old left)
  claim leave_shelves(result, old left)
  claim every place: Place { has_no_taker(place, left, classes) }

  var transfers = List<Transfer>()
  sources = places_in_order(left)
  for done, source in sources {
    invariant is_traded(classes, left, transfers, old classes, old left)
    invariant leave_shelves(transfers, old left)
    invariant every place in sources[..done] { has_no_taker(place, left, classes) }

    for at in 0..classes.size {
      invariant is_traded(classes, left, transfers, old classes, old left)
      invariant leave_shelves(transfers, old left)
      invariant every place in sources[..done] { has_no_taker(place, left, classes) }
      invariant has_no_taker(source, left, classes[..at])

      if classes[at].short == 0 or classes[at].edition_id != source.edition_id { continue }
      copies = take_from_shelf(edit left, source, classes[at].short)
      if copies == 0 { break }
      class = classes[at]
      classes[at] = Allotment {
        ..class,
        transferred: class.transferred + copies,
        short: class.short - copies,
      }

      add_transfer(edit transfers, Transfer {
        edition_id: class.edition_id,
        from_school_id: source.school_id,
        to_school_id: class.school_id,
        copies,
      })
    }
  }

  transfers
}

fn take_from_shelf(edit left: Stock, from: Place, wanted: Size) -> Size {
  claim result == min(wanted, on_shelf(old left, from))
  claim every place: Place {
    on_shelf(left, place) == on_shelf(old left, place) - (if place == from { result } else { 0 })
  }

  edit holding = left.get(from) else return 0
  copies = min(wanted, holding.on_shelf)
  holding.on_shelf -= copies
  copies
}

fn add_transfer(edit transfers: List<Transfer>, new: Transfer) {
  claim every place: Place {
    sent(transfers, place) == sent(old transfers, place) + sent([new], place)
      and received(transfers, place) == received(old transfers, place) + received([new], place)
  }

  claim every line in transfers {
    (old transfers).has(line)
      or (line.from() == new.from() and line.to() == new.to() and line.copies >= new.copies)
  }

  match transfers.find_where(line => line.from() == new.from() and line.to() == new.to()) {
    some(at) => transfers[at].copies += new.copies
    none => transfers.push(new)
  }
}

// What awaiting has done to the classes is just what the pools say, and it has overdrawn none.
spec fn is_pooled(
  classes: [Allotment],
  pools: Pools,
  first_classes: [Allotment],
  first_pools: Pools,
) -> Bool {
  classes.size == first_classes.size
    and every i in 0..classes.size { only_gained_awaited(classes[i], first_classes[i]) }
    and every place: Place {
      promised_own(classes, place) == promised_own(first_classes, place)
        and promised_transferred(classes, place) == promised_transferred(first_classes, place)
        and promised_purchased(classes, place) == promised_purchased(first_classes, place)
    }
    and every id: EditionId {
      if first_pools.get(id) is some(was) {
        pools.get(id) is some(now)
          and now == Pool { ..was, awaited: now.awaited }
          and now.awaited == awaited_of(classes, id) <= max(now.spare - now.margin, 0)
      } else {
        not pools.has(id) and awaited_of(classes, id) == 0
      }
    }
}

spec fn only_gained_awaited(class: Allotment, was: Allotment) -> Bool {
  class == Allotment { ..was, awaited: class.awaited, short: class.short }
    and class.awaited + class.short == was.short
}

spec fn has_had_its_turn(class: Allotment, pools: Pools) -> Bool {
  from = pools.get(class.edition_id) else return class.awaited == 0
  class.short == 0 or from.awaited == max(from.spare - from.margin, 0)
}

fn draw_on_pools(edit classes: List<Allotment>, edit pools: Pools) {
  proved require every class in classes { class.awaited == 0 }
  proved require every _, from in pools { from.awaited == 0 }
  claim is_pooled(classes, pools, old classes, old pools)
  claim every class in classes { has_had_its_turn(class, pools) }

  for at in 0..classes.size {
    invariant is_pooled(classes, pools, old classes, old pools)
    invariant every i in 0..at { has_had_its_turn(classes[i], pools) }
    invariant every i in at..classes.size { classes[i].awaited == 0 }

    class = classes[at]
    edit from = pools.get(class.edition_id) else continue
    copies = min(class.short, from.copies_left())
    from.awaited += copies
    classes[at] = Allotment {
      ..class,
      awaited: class.awaited + copies,
      short: class.short - copies,
    }
  }
}

fn list_awaited(classes: [Allotment]) -> List<Awaited> {
  claim every place: Place { listed(result, place) == promised_awaited(classes, place) }

  var lines = List<Awaited>()
  for class in classes {
    if class.awaited == 0 { continue }
    Allotment { school_id, edition_id, awaited, .. } = class
    match lines.find_where(line => line.place() == class.place()) {
      some(at) => lines[at].copies += awaited
      none => lines.push(Awaited { school_id, edition_id, copies: awaited })
    }
  }

  lines.sorted_by(line => (line.school_id.value, line.edition_id.value))
}

fn buy(edit classes: List<Allotment>, choices: [Choice]) -> List<Purchase> {
  proved require follows(classes, choices)
  claim follows(classes, choices)
  claim every i, choice in choices { classes[i].short == 0 or not choice.edition.in_print }
  claim every purchase in result {
    any choice in choices { is_on_sale(purchase, choice.edition) }
  }

  claim is_bought(classes, result, old classes)
  claim cents_spent(result) == cents_to_buy(old classes, choices, choices.size)
  claim every i, choice in choices { choice.edition.in_print or classes[i] == (old classes)[i] }

  var purchases = List<Purchase>()
  for at, choice in choices {
    invariant cents_spent(purchases) == cents_to_buy(old classes, choices, at)
    invariant classes.size == choices.size
    invariant every i in at..choices.size { classes[i] == (old classes)[i] }

    class = classes[at]
    if class.short == 0 or not choice.edition.in_print { continue }
    classes[at] = Allotment { ..class, purchased: class.purchased + class.short, short: 0 }
    add_purchase(edit purchases, Purchase {
      school_id: class.school_id,
      edition_id: class.edition_id,
      price: choice.edition.price,
      copies: class.short,
    })
  }

  purchases
}

// What it costs to buy all that the first `count` classes are short of, where that's in print.
spec fn cents_to_buy(classes: [Allotment], choices: [Choice], count: Int) -> Int {
  require count <= classes.size, count <= choices.size

  range_list(0, count).sum(i => {
    edition = choices[i].edition
    if edition.in_print { edition.price.units * classes[i].short } else { 0 }
  })
}

// What buying has done to the classes is just what the purchases say.
spec fn is_bought(classes: [Allotment], purchases: [Purchase], first_classes: [Allotment]) -> Bool {
  classes.size == first_classes.size
    and every i, was in first_classes {
      classes[i].purchased + classes[i].short == was.purchased + was.short
        and classes[i].transferred == was.transferred
        and classes[i].awaited == was.awaited
    }
    and every id: EditionId { awaited_of(classes, id) == awaited_of(first_classes, id) }
    and every place: Place {
      promised_purchased(classes, place)
          == promised_purchased(first_classes, place) + ordered(purchases, place)
        and promised_own(classes, place) == promised_own(first_classes, place)
        and promised_transferred(classes, place) == promised_transferred(first_classes, place)
    }
}

fn add_purchase(edit purchases: List<Purchase>, new: Purchase) {
  claim every place: Place {
    ordered(purchases, place) == ordered(old purchases, place) + ordered([new], place)
  }

  claim cents_spent(purchases) == cents_spent(old purchases) + new.price.units * new.copies
  claim every line in purchases {
    (old purchases).has(line) or (line.edition_id == new.edition_id and line.price == new.price)
  }

  match purchases.find_where(line => line.place() == new.place() and line.price == new.price) {
    some(at) => purchases[at].copies += new.copies
    none => purchases.push(new)
  }
}

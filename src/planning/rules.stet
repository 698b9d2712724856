// The rules that a plan's lists keep, as terms for the claims in plan.stet and supply.stet. None of
// this is ever run. The rules for pooled returns are in pool.stet.
import ./class_needs { Choice, Edition, Need }
import ./lists { Allotment, Awaited, Purchase, Supply, Transfer }
import ./stock { Place, Stock, available, on_shelf }

pub spec fn accounts_for(class: Allotment, need: Need) -> Bool {
  class.class_id == need.class_id
    and class.school_id == need.school_id
    and class.students == need.students
    and class.in_hand == need.in_hand
    and class.in_hand
        + class.from_school
        + class.transferred
        + class.awaited
        + class.purchased
        + class.short
      == need.students
}

pub spec fn follows(classes: [Allotment], choices: [Choice]) -> Bool {
  classes.size == choices.size and every i in 0..classes.size {
    accounts_for(classes[i], choices[i].need) and classes[i].edition_id == choices[i].edition.id
  }
}

// No copy is promised twice, and the lists bring each school just what its classes were promised.
pub spec fn is_backed(supply: Supply, books: Stock) -> Bool {
  every place: Place {
    promised_own(supply.classes, place) + sent(supply.transfers, place) <= available(books, place)
      and promised_transferred(supply.classes, place) == received(supply.transfers, place)
      and promised_awaited(supply.classes, place) == listed(supply.awaited, place)
      and promised_purchased(supply.classes, place) == ordered(supply.purchases, place)
  }
}

// No class awaits, buys or goes short while a copy of its edition is unused, at its school or on
// any shelf.
pub spec fn wastes_nothing(supply: Supply, books: Stock) -> Bool {
  every class in supply.classes {
    if class.awaited + class.purchased + class.short > 0 {
      unused(supply, books, class.place()) == 0 and every place: Place {
        if place.edition_id == class.edition_id {
          unused(supply, books, place) == 0
            or sent(supply.transfers, place) == on_shelf(books, place)
        }
      }
    }
  }
}

// Each transfer takes some copies to another school, from one whose own classes of that edition
// have all that they need at home.
pub spec fn sends_only_spares(classes: [Allotment], transfers: [Transfer]) -> Bool {
  every transfer in transfers {
    transfer.copies > 0
      and transfer.from_school_id != transfer.to_school_id
      and every class in classes { class.place() != transfer.from() or is_served_at_home(class) }
  }
}

// No class looks beyond its school until that school's classes have all of its copies.
pub spec fn uses_own_books_first(classes: [Allotment], books: Stock) -> Bool {
  every class in classes {
    is_served_at_home(class)
      or promised_own(classes, class.place()) == available(books, class.place())
  }
}

pub spec fn has_no_trade(supply: Supply) -> Bool {
  supply.transfers.is_empty()
    and every class in supply.classes { class.transferred + class.awaited == 0 }
}

pub spec fn is_served_at_home(class: Allotment) -> Bool {
  class.transferred + class.awaited + class.purchased + class.short == 0
}

pub spec fn is_on_sale(purchase: Purchase, edition: Edition) -> Bool {
  edition.id == purchase.edition_id and edition.in_print and edition.price == purchase.price
}

// ## Sums over the lists

pub spec fn sent(transfers: [Transfer], place: Place) -> Int {
  transfers.sum(transfer => if transfer.from() == place { transfer.copies } else { 0 })
}

pub spec fn received(transfers: [Transfer], place: Place) -> Int {
  transfers.sum(transfer => if transfer.to() == place { transfer.copies } else { 0 })
}

pub spec fn listed(awaited: [Awaited], place: Place) -> Int {
  awaited.sum(row => if row.place() == place { row.copies } else { 0 })
}

pub spec fn ordered(purchases: [Purchase], place: Place) -> Int {
  purchases.sum(purchase => if purchase.place() == place { purchase.copies } else { 0 })
}

pub spec fn promised_own(classes: [Allotment], place: Place) -> Int {
  classes.sum(class => if class.place() == place { class.from_school } else { 0 })
}

pub spec fn promised_transferred(classes: [Allotment], place: Place) -> Int {
  classes.sum(class => if class.place() == place { class.transferred } else { 0 })
}

pub spec fn promised_awaited(classes: [Allotment], place: Place) -> Int {
  classes.sum(class => if class.place() == place { class.awaited } else { 0 })
}

pub spec fn promised_purchased(classes: [Allotment], place: Place) -> Int {
  classes.sum(class => if class.place() == place { class.purchased } else { 0 })
}

// The copies at a place that are neither promised to its classes nor sent away.
spec fn unused(supply: Supply, books: Stock, place: Place) -> Int {
  available(books, place) - promised_own(supply.classes, place) - sent(supply.transfers, place)
}

pub spec fn cents_spent(purchases: [Purchase]) -> Int {
  purchases.sum(purchase => purchase.price.units * purchase.copies)
}

pub spec fn copies_short(classes: [Allotment]) -> Int { classes.sum(class => class.short) }

pub spec fn copies_awaited(classes: [Allotment]) -> Int { classes.sum(class => class.awaited) }

// ## What the same editions would cost without trade

pub spec fn cents_without_trade(books: Stock, choices: [Choice]) -> Int {
  range_list(0, choices.size).sum(i => {
    edition = choices[i].edition
    if edition.in_print { edition.price.units * lacking(books, choices, i) } else { 0 }
  })
}

pub spec fn short_without_trade(books: Stock, choices: [Choice]) -> Int {
  range_list(0, choices.size).sum(i => {
    if choices[i].edition.in_print { 0 } else { lacking(books, choices, i) }
  })
}

// The copies that a class can't get at its own school, once the classes before it have had theirs.
pub spec fn lacking(books: Stock, choices: [Choice], i: Int) -> Int {
  choice = choices.get(i) else return 0
  left = max(available(books, place_of(choice)) - wanted_at(choices[..i], place_of(choice)), 0)
  max(choice.need.students - choice.need.in_hand - left, 0)
}

pub spec fn wanted_at(choices: [Choice], place: Place) -> Int {
  choices.sum(it => if place_of(it) == place { it.need.students - it.need.in_hand } else { 0 })
}

spec fn place_of(choice: Choice) -> Place {
  Place { school_id: choice.need.school_id, edition_id: choice.edition.id }
}

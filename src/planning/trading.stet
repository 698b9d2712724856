// Transfers the copies that are spare on one school's shelf to the classes that lack them at
// another.
import ./lists { Allotment, Transfer }
import ./rules {
  is_served_at_home, promised_own, promised_purchased, promised_transferred, received, sent,
}
import ./stock { Place, Stock, on_shelf }

// The first sender fills the first classes in line, and the next takes over where it runs out. No
// count affects either order. So when copies come off both ends of one transfer, the others still
// pair up as they did. Taking the largest piles first would need fewer rows, but reroute them.
pub fn trade(edit classes: List<Allotment>, edit left: Stock) -> List<Transfer> {
  proved require has_only_spares(left, classes)
  claim is_traded(classes, left, result, old classes, old left)
  claim leave_shelves(result, old left)
  claim every place: Place { has_no_taker(place, left, classes) }

  var transfers = List<Transfer>()
  sources = places_in_order(left)
  for done, source in sources {
    invariant is_traded(classes, left, transfers, old classes, old left)
    invariant leave_shelves(transfers, old left)
    invariant every place in sources[..done] { has_no_taker(place, left, classes) }

    for at in 0..classes.size {
      invariant is_traded(classes, left, transfers, old classes, old left)
      invariant leave_shelves(transfers, old left)
      invariant every place in sources[..done] { has_no_taker(place, left, classes) }
      invariant has_no_taker(source, left, classes[..at])

      if classes[at].short == 0 or classes[at].edition_id != source.edition_id { continue }
      copies = take_from_shelf(edit left, source, classes[at].short)
      if copies == 0 { break }
      class = classes[at]
      classes[at] = Allotment {
        ..class,
        transferred: class.transferred + copies,
        short: class.short - copies,
      }

      add_transfer(edit transfers, Transfer {
        edition_id: class.edition_id,
        from_school_id: source.school_id,
        to_school_id: class.school_id,
        copies,
      })
    }
  }

  transfers
}

fn places_in_order(books: Stock) -> List<Place> {
  claim every place, _ in books { result.has(place) }

  books.keys().sorted_by(place => (place.edition_id.value, place.school_id.value))
}

fn take_from_shelf(edit left: Stock, from: Place, wanted: Size) -> Size {
  claim result == min(wanted, on_shelf(old left, from))
  claim every place: Place {
    on_shelf(left, place) == on_shelf(old left, place) - (if place == from { result } else { 0 })
  }

  edit holding = left.get(from) else return 0
  copies = min(wanted, holding.on_shelf)
  holding.on_shelf -= copies
  copies
}

fn add_transfer(edit transfers: List<Transfer>, new: Transfer) {
  claim every place: Place {
    sent(transfers, place) == sent(old transfers, place) + sent([new], place)
      and received(transfers, place) == received(old transfers, place) + received([new], place)
  }

  claim every row in transfers {
    (old transfers).has(row)
      or (row.from() == new.from() and row.to() == new.to() and row.copies >= new.copies)
  }

  match transfers.find_where(row => row.from() == new.from() and row.to() == new.to()) {
    some(at) => transfers[at].copies += new.copies
    none => transfers.push(new)
  }
}

// ## Terms for the claims

spec fn has_only_spares(left: Stock, classes: [Allotment]) -> Bool {
  every class in classes {
    is_served_at_home(class) or on_shelf(left, class.place()) == 0
  }
}

// What trading has done to the classes and the shelves is just what the transfers say.
spec fn is_traded(
  classes: [Allotment],
  left: Stock,
  transfers: [Transfer],
  first_classes: [Allotment],
  first_left: Stock,
) -> Bool {
  classes.size == first_classes.size
    and every i in 0..classes.size { only_gained_transfers(classes[i], first_classes[i]) }
    and every place: Place {
      sent(transfers, place) + on_shelf(left, place) == on_shelf(first_left, place)
        and promised_transferred(classes, place)
          == promised_transferred(first_classes, place) + received(transfers, place)
        and promised_own(classes, place) == promised_own(first_classes, place)
        and promised_purchased(classes, place) == promised_purchased(first_classes, place)
    }
}

spec fn only_gained_transfers(class: Allotment, was: Allotment) -> Bool {
  class == Allotment { ..was, transferred: class.transferred, short: class.short }
    and class.transferred + class.short == was.transferred + was.short
}

// Each transfer takes some copies to another school, from a shelf that had some.
spec fn leave_shelves(transfers: [Transfer], shelves: Stock) -> Bool {
  every row in transfers {
    row.copies > 0 and row.from_school_id != row.to_school_id and on_shelf(shelves, row.from()) > 0
  }
}

spec fn has_no_taker(place: Place, left: Stock, classes: [Allotment]) -> Bool {
  on_shelf(left, place) == 0
    or every class in classes { class.short == 0 or class.edition_id != place.edition_id }
}

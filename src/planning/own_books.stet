// The first step in finding a class's copies: it draws on its own school's returns and shelf.
import ./class_needs { Choice, Need }
import ./lists { Allotment }
import ./rules {
  follows, lacking, promised_own, promised_purchased, promised_transferred, wanted_at,
}
import ./stock { Place, Stock, available, on_shelf }

pub fn draw_on_own_schools(edit left: Stock, choices: [Choice]) -> List<Allotment> {
  claim follows(result, choices) and is_drawn(result, left, old left)
  claim every i, class in result { class.short == lacking(old left, choices, i) }

  var classes = List<Allotment>()
  for at, choice in choices {
    invariant follows(classes, choices[..at]) and is_drawn(classes, left, old left)
    invariant every i, class in classes { class.short == lacking(old left, choices, i) }
    invariant every place: Place {
      available(left, place) == max(available(old left, place) - wanted_at(choices[..at], place), 0)
    }

    Need { class_id, school_id, students, in_hand } = choice.need
    edition_id = choice.edition.id
    from_school = draw(edit left, Place { school_id, edition_id }, students - in_hand)
    short = students - in_hand - from_school
    classes.push(Allotment {
      class_id,
      school_id,
      edition_id,
      students,
      in_hand,
      from_school,
      short,
    })
  }

  classes
}

// The expected returns go first. They can't be transferred, so that leaves the most to trade.
fn draw(edit left: Stock, from: Place, wanted: Size) -> Size {
  claim result == min(wanted, available(old left, from))
  claim every place: Place {
    available(left, place) == available(old left, place) - (if place == from { result } else { 0 })
  }

  claim uses_returns_first(left, old left)

  edit holding = left.get(from) else return 0
  returning = min(wanted, holding.expected_back)
  shelved = min(wanted - returning, holding.on_shelf)
  holding.expected_back -= returning
  holding.on_shelf -= shelved
  returning + shelved
}

// ## Terms for the claims

spec fn is_drawn(classes: [Allotment], left: Stock, books: Stock) -> Bool {
  uses_returns_first(left, books)
    and every class in classes { class.short == 0 or available(left, class.place()) == 0 }
    and every class in classes {
      class.purchased == 0 and class.transferred == 0 and class.awaited == 0
    }
    and every place: Place {
      promised_own(classes, place) + available(left, place) == available(books, place)
        and promised_transferred(classes, place) == 0
        and promised_purchased(classes, place) == 0
    }
}

spec fn uses_returns_first(left: Stock, books: Stock) -> Bool {
  every place: Place {
    on_shelf(left, place) == on_shelf(books, place)
      or available(left, place) == on_shelf(left, place) < on_shelf(books, place)
  }
}

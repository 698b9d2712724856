// The last step in finding a class's copies: it buys those that it still lacks, if they're in
// print.
import ../access { EditionId }
import ./class_needs { Choice }
import ./lists { Allotment, Purchase }
import ./pool { awaited_of }
import ./rules {
  cents_spent, follows, is_on_sale, ordered, promised_own, promised_purchased, promised_transferred,
}
import ./stock { Place }

pub fn buy(edit classes: List<Allotment>, choices: [Choice]) -> List<Purchase> {
  proved require follows(classes, choices)
  claim follows(classes, choices)
  claim every i, choice in choices { classes[i].short == 0 or not choice.edition.in_print }
  claim every purchase in result {
    any choice in choices { is_on_sale(purchase, choice.edition) }
  }

  claim is_bought(classes, result, old classes)
  claim cents_spent(result) == cents_to_buy(old classes, choices, choices.size)
  claim every i, choice in choices { choice.edition.in_print or classes[i] == (old classes)[i] }

  var purchases = List<Purchase>()
  for at, choice in choices {
    invariant cents_spent(purchases) == cents_to_buy(old classes, choices, at)
    invariant classes.size == choices.size
    invariant every i in at..choices.size { classes[i] == (old classes)[i] }

    class = classes[at]
    if class.short == 0 or not choice.edition.in_print { continue }
    classes[at] = Allotment { ..class, purchased: class.purchased + class.short, short: 0 }
    add_purchase(edit purchases, Purchase {
      school_id: class.school_id,
      edition_id: class.edition_id,
      price: choice.edition.price,
      copies: class.short,
    })
  }

  purchases
}

fn add_purchase(edit purchases: List<Purchase>, new: Purchase) {
  claim every place: Place {
    ordered(purchases, place) == ordered(old purchases, place) + ordered([new], place)
  }

  claim cents_spent(purchases) == cents_spent(old purchases) + new.price.units * new.copies
  claim every row in purchases {
    (old purchases).has(row) or (row.edition_id == new.edition_id and row.price == new.price)
  }

  match purchases.find_where(row => row.place() == new.place() and row.price == new.price) {
    some(at) => purchases[at].copies += new.copies
    none => purchases.push(new)
  }
}

// ## Terms for the claims

// What it costs to buy all that the first `count` classes are short of, where that's in print.
spec fn cents_to_buy(classes: [Allotment], choices: [Choice], count: Int) -> Int {
  require count <= classes.size, count <= choices.size

  range_list(0, count).sum(i => {
    edition = choices[i].edition
    if edition.in_print { edition.price.units * classes[i].short } else { 0 }
  })
}

// What buying has done to the classes is just what the purchases say.
spec fn is_bought(classes: [Allotment], purchases: [Purchase], first_classes: [Allotment]) -> Bool {
  classes.size == first_classes.size
    and every i, was in first_classes {
      classes[i].purchased + classes[i].short == was.purchased + was.short
        and classes[i].transferred == was.transferred
        and classes[i].awaited == was.awaited
    }
    and every id: EditionId { awaited_of(classes, id) == awaited_of(first_classes, id) }
    and every place: Place {
      promised_purchased(classes, place)
          == promised_purchased(first_classes, place) + ordered(purchases, place)
        and promised_own(classes, place) == promised_own(first_classes, place)
        and promised_transferred(classes, place) == promised_transferred(first_classes, place)
    }
}

// Short ways to write the planner's inputs.
import ../access { ClassId, EditionId, SchoolId }
import ../values { Price, Students }
import ./class_needs { Edition, Need }
import ./lists
import ./pool { Pooling }
import ./stock { Holding, Place }

pub fn in_print(id: Int, price: Price = 50) -> Edition {
  Edition { id: EditionId(id), price, in_print: true }
}

pub fn out_of_print(id: Int) -> Edition { Edition { id: EditionId(id), price: 1, in_print: false } }

pub fn need(class: Int, school: Int, students: Students, in_hand: Students = 0) -> Need {
  Need { class_id: ClassId(class), school_id: SchoolId(school), students, in_hand }
}

pub fn pile(school: Int, edition: Int, on_shelf: Size, returning: Size = 0) -> (Place, Holding) {
  place = Place { school_id: SchoolId(school), edition_id: EditionId(edition) }
  (place, Holding { on_shelf, on_loan: returning * 2, expected_back: returning })
}

// ## Generated districts
// The ranges are small, so that classes compete for the same piles and prices tie.

pub type Third = Int where 0 <= it <= 2
pub type Few = Int where 0 <= it <= 40

pub data SampleClass { school: Third, students: Few, in_hand: Few, edition: Third, is_fixed: Bool }
pub data SamplePile { school: Third, edition: Third, on_shelf: Few, returning: Few }
pub data SampleOffer { price: Third, is_in_print: Bool }

pub data Sample {
  offers: [SampleOffer; 3],
  piles: List<SamplePile>,
  classes: List<SampleClass>,
  pooling: Pooling? = none,
}

// An edition's id is its position.
pub fn Sample.editions(self) -> List<Edition> {
  List.filled_by(3, i => {
    prices: [Price; 3] = [0.01, 50, 80]
    Edition { id: EditionId(i), price: prices[@offers[i].price], in_print: @offers[i].is_in_print }
  })
}

pub fn Sample.books(self) -> stock.Stock {
  Map.of(@piles, it => pile(it.school, it.edition, it.on_shelf, it.returning))
}

// Only a class whose edition is fixed can have books in hand.
pub fn Sample.needs(self) -> List<Need> {
  List.filled_by(@classes.size, i => {
    class = @classes[i]
    in_hand = if class.is_fixed { min(class.in_hand, class.students) } else { 0 }
    need(i, class.school, class.students, in_hand)
  })
}

// The copies short, the cents spent, and the copies awaited and transferred, from a plan's own
// lists.
pub fn measure(found: lists.Supply) -> (Int, Int, Int, Int) {
  (
    found.classes.sum(class => class.short),
    found.purchases.sum(row => row.copies * row.price.units),
    found.awaited.sum(row => row.copies),
    found.transfers.sum(row => row.copies),
  )
}

// Short ways to write the planner's inputs.
import ../access { ClassId, EditionId, SchoolId }
import ../values { Price, Students }
import ./stock { Holding, Place }
import ./supply { Edition, Need }

pub fn in_print(id: Int, price: Price = 50) -> Edition {
  Edition { id: EditionId(id), price, in_print: true }
}

pub fn out_of_print(id: Int) -> Edition { Edition { id: EditionId(id), price: 1, in_print: false } }

pub fn need(class: Int, school: Int, students: Students, in_hand: Students = 0) -> Need {
  Need { class_id: ClassId(class), school_id: SchoolId(school), students, in_hand }
}

pub fn pile(school: Int, edition: Int, on_shelf: Size, returning: Size = 0) -> (Place, Holding) {
  place = Place { school_id: SchoolId(school), edition_id: EditionId(edition) }
  (place, Holding { on_shelf, on_loan: returning * 2, expected_back: returning })
}

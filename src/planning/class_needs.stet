// A class's need for books, and the edition that's chosen to meet it.
import ../access { ClassId, EditionId, SchoolId }
import ../values { Price, Students }

pub data Edition { id: EditionId, price: Price, in_print: Bool }

// `in_hand` is how many of the students have already been handed a copy.
pub data Need { class_id: ClassId, school_id: SchoolId, students: Students, in_hand: Students }
  where in_hand <= students

pub data Choice { need: Need, edition: Edition }

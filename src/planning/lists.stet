// The lists in a title's plan, as the office is sent them.
import json { Json }
import ../access { ClassId, EditionId, SchoolId }
import ../values { Price }
import ./pool { Pool }
import ./stock { Place }

pub data Supply is Json {
  classes: List<Allotment>,
  transfers: List<Transfer>,
  awaited: List<Awaited>,
  purchases: List<Purchase>,
  pools: List<Pool>,
}

// Where each of a class's copies comes from.
pub data Allotment is Json {
  class_id: ClassId,
  school_id: SchoolId,
  edition_id: EditionId,
  students: Size,
  in_hand: Size,
  from_school: Size,
  transferred: Size = 0,
  awaited: Size = 0,
  purchased: Size = 0,
  short: Size,
}

pub fn Allotment.place(self) -> Place { Place { school_id: @school_id, edition_id: @edition_id } }

pub data Transfer is Json {
  edition_id: EditionId,
  from_school_id: SchoolId,
  to_school_id: SchoolId,
  copies: Size,
}

pub fn Transfer.from(self) -> Place {
  Place { school_id: @from_school_id, edition_id: @edition_id }
}

pub fn Transfer.to(self) -> Place { Place { school_id: @to_school_id, edition_id: @edition_id } }

// Copies that a school is to get from the pool. They're still on loan, so it names no sender.
pub data Awaited is Json { school_id: SchoolId, edition_id: EditionId, copies: Size }

pub fn Awaited.place(self) -> Place { Place { school_id: @school_id, edition_id: @edition_id } }

pub data Purchase is Json { school_id: SchoolId, edition_id: EditionId, price: Price, copies: Size }

pub fn Purchase.place(self) -> Place { Place { school_id: @school_id, edition_id: @edition_id } }

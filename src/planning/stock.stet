// The books that a plan has to work with.
import json { Json }
import ../access { EditionId, SchoolId }

// One edition at one school.
pub data Place is Json { school_id: SchoolId, edition_id: EditionId }

// `expected_back` is the part of `on_loan` that should be back and usable when the year begins.
pub data Holding is Json { on_shelf: Size = 0, on_loan: Size = 0, expected_back: Size = 0 }

pub type Stock = Map<Place, Holding>

pub spec fn on_shelf(stock: Stock, place: Place) -> Int { stock.get(place)?.on_shelf else 0 }
pub spec fn on_loan(stock: Stock, place: Place) -> Int { stock.get(place)?.on_loan else 0 }

pub spec fn expected_back(stock: Stock, place: Place) -> Int {
  stock.get(place)?.expected_back else 0
}

// All that a school can count on having of an edition.
pub spec fn available(stock: Stock, place: Place) -> Int {
  on_shelf(stock, place) + expected_back(stock, place)
}

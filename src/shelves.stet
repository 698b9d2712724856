// The books on each school's shelves: those that arrive, are written off or go to another school.
import error
import json { Json }
import sql { Row }
import server/db { Page, Tx }
import server/http
import server/verbs { Verbs }
import ./access { EditionId, Office, SchoolId, User }
import ./catalog
import ./ledger { Movement, Pile, Reason, Recorded }
import ./recording
import ./schools
import ./values { Copies, Paging, Wear }

pub fn add_routes(edit router: http.Router<access.Bearer>) {
  router.query("GET /shelves", list_shelves)
  recording.add_route(edit router, "POST /schools/:id/receipts", receive)
  recording.add_route(edit router, "POST /schools/:id/write-offs", write_off)
  recording.add_route(edit router, "POST /schools/:id/transfers", transfer)
}

data Shelf is Json, Row { school_id: SchoolId, edition_id: EditionId, wear: Wear, copies: Int }
data Filter is http.Query { school_id: SchoolId?, edition_id: EditionId? }

fn list_shelves(user: User, edit tx: Tx, filter: Filter, paging: Paging) -> Page<Shelf> {
  var rows = access.shelves(user)
  if filter.school_id is some(id) { rows = rows.where("school_id = {id}") }
  if filter.edition_id is some(id) { rows = rows.where("edition_id = {id}") }
  tx.page<Shelf>(rows, "school_id, edition_id, wear", paging.page())
}

data Receipt is Json { edition_id: EditionId, wear: Wear, copies: Copies }

// This is for the first count of a school's books, a delivery, or a lost book that has turned up.
fn receive(office: Office, edit tx: Tx, id: SchoolId, books: Receipt) -> Recorded {
  schools.check_exists(edit tx, id)
  ledger.record(edit tx, office.user, Movement {
    kind: :received,
    edition_id: catalog.find_edition(edit tx, books.edition_id).id,
    copies: books.copies,
    from: none,
    to: Pile { school_id: id, wear: books.wear },
  })
}

data WriteOff is Json { edition_id: EditionId, wear: Wear, copies: Copies, reason: Reason }

fn write_off(user: User, edit tx: Tx, id: SchoolId, books: WriteOff) -> Recorded {
  if not user.reaches(id) { fail error.forbidden() }
  ledger.record(edit tx, user, Movement {
    kind: books.reason.kind,
    edition_id: books.edition_id,
    copies: books.copies,
    from: Pile { school_id: id, wear: books.wear },
    to: none,
  })
}

data Transfer is Json { edition_id: EditionId, wear: Wear, copies: Copies, to_school_id: SchoolId }

fn transfer(office: Office, edit tx: Tx, id: SchoolId, books: Transfer) -> Recorded {
  if books.to_school_id == id { fail error.bad_request("A transfer goes to another school.") }
  schools.check_exists(edit tx, books.to_school_id)
  ledger.record(edit tx, office.user, Movement {
    kind: :transferred,
    edition_id: books.edition_id,
    copies: books.copies,
    from: Pile { school_id: id, wear: books.wear },
    to: Pile { school_id: books.to_school_id, wear: books.wear },
  })
}

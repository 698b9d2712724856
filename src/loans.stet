// Teachers record the books that their classes are handed, return, wear out and lose.
import json { Json }
import sql { Row }
import server/db { Page, Tx }
import server/http
import server/verbs { Verbs }
import ./access { ClassId, EditionId, SchoolId, User }
import ./classes { Class }
import ./ledger { Movement, Pile, Reason, Recorded }
import ./recording
import ./values { Copies, Paging, Wear }

pub fn add_routes(edit router: http.Router<access.Bearer>) {
  router.query("GET /loans", list_loans)
  recording.add_route(edit router, "POST /classes/:id/handouts", hand_out)
  recording.add_route(edit router, "POST /classes/:id/returns", take_back)
  recording.add_route(edit router, "POST /classes/:id/write-offs", write_off)
}

data Loan is Json, Row {
  class_id: ClassId,
  school_id: SchoolId,
  edition_id: EditionId,
  wear: Wear,
  copies: Int,
}

data Filter is http.Query { school_id: SchoolId?, class_id: ClassId? }

fn list_loans(user: User, edit tx: Tx, filter: Filter, paging: Paging) -> Page<Loan> {
  var rows = access.loans(user)
  if filter.school_id is some(id) { rows = rows.where("school_id = {id}") }
  if filter.class_id is some(id) { rows = rows.where("class_id = {id}") }
  tx.page<Loan>(rows, "class_id, wear", paging.page())
}

fn on_shelf(class: Class, wear: Wear) -> Pile { Pile { school_id: class.school_id, wear } }

fn on_loan(class: Class, wear: Wear) -> Pile {
  Pile { school_id: class.school_id, class_id: class.id, wear }
}

data Handout is Json { edition_id: EditionId, wear: Wear, copies: Copies }

fn hand_out(user: User, edit tx: Tx, id: ClassId, books: Handout) -> Recorded {
  class = classes.find(edit tx, user, id)
  classes.settle_edition(edit tx, user, class, books.edition_id)
  ledger.record(edit tx, user, Movement {
    kind: :handed_out,
    edition_id: books.edition_id,
    copies: books.copies,
    from: on_shelf(class, books.wear),
    to: on_loan(class, books.wear),
  })
}

data Return is Json { edition_id: EditionId, wear: Wear, copies: Copies, wear_now: Wear }

fn take_back(user: User, edit tx: Tx, id: ClassId, books: Return) -> Recorded {
  class = classes.find(edit tx, user, id)
  ledger.record(edit tx, user, Movement {
    kind: :returned,
    edition_id: books.edition_id,
    copies: books.copies,
    from: on_loan(class, books.wear),
    to: on_shelf(class, books.wear_now),
  })
}

data WriteOff is Json { edition_id: EditionId, wear: Wear, copies: Copies, reason: Reason }

fn write_off(user: User, edit tx: Tx, id: ClassId, books: WriteOff) -> Recorded {
  class = classes.find(edit tx, user, id)
  ledger.record(edit tx, user, Movement {
    kind: books.reason.kind,
    edition_id: books.edition_id,
    copies: books.copies,
    from: on_loan(class, books.wear),
    to: none,
  })
}

// The record of every book that arrives, moves or leaves. Counts change only through `record`,
// and the database refuses a commit in which they differ from it (hold_counts_to_ledger.sql).
import error
import json { Json }
import sql { Row }
import server/db { Page, Tx }
import server/http
import server/row
import server/verbs { Verbs }
import ./access { ClassId, EditionId, SchoolId, User }
import ./values { Copies, Paging, Wear }

pub fn add_routes(edit router: http.Router<access.Bearer>) {
  router.query("GET /movements", list_movements)
}

pub type Kind = received | transferred | handed_out | returned | worn_out | lost | cancelled
pub Kind is Json
pub Kind is Row

// Why copies are written off.
pub table Reason | kind: Kind {
  worn_out       | :worn_out
  lost           | :lost
}

pub Reason is Json

// Where some copies of an edition are: on a school's shelf, or on loan to one of its classes. Those
// on loan go by the wear that they had when they were handed out.
pub data Pile { school_id: SchoolId, class_id: ClassId? = none, wear: Wear }

// An end that's none is outside the district's stock.
pub data Movement {
  kind: Kind,
  edition_id: EditionId,
  copies: Copies,
  from: Pile?,
  to: Pile?,
  cancels_id: Int? = none,
}

pub data Entry is Json, Row {
  id: Int,
  kind: Kind,
  edition_id: EditionId,
  copies: Int,
  from_school_id: SchoolId?,
  from_class_id: ClassId?,
  from_wear: Wear?,
  to_school_id: SchoolId?,
  to_class_id: ClassId?,
  to_wear: Wear?,
  recorded_by: Int,
  recorded_at: Moment,
  cancels_id: Int?,
}

pub fn Entry.source(self) -> Pile? {
  Pile { school_id: try @from_school_id, class_id: @from_class_id, wear: try @from_wear }
}

pub fn Entry.destination(self) -> Pile? {
  Pile { school_id: try @to_school_id, class_id: @to_class_id, wear: try @to_wear }
}

// The records that a rate or an estimate may count: a cancellation and what it cancels are left
// out.
pub fn standing(user: User) -> sql.Rows<access.Movements> {
  access.movements(user).where("""
    movement.cancels_id is null and not exists (
      select 1 from {access.movements(user)} later where later.cancels_id = movement.id)
    """)
}

// This isn't a reply, so a handler that returns one has to be added by `recording.add_route`.
pub data Recorded { entry: Entry }

// Fails with 409 if the pile that the copies come from has too few.
pub fn record(edit tx: Tx, user: User, movement: Movement) -> Recorded {
  Movement { kind, edition_id, copies, from, to, cancels_id } = movement
  var changes = List<(Pile, Change)>()
  if from is some(pile) {
    changes.push((pile, :leave(copies_left(edit tx, user, edition_id, pile, copies))))
  }

  if to is some(pile) { changes.push((pile, :add(copies))) }
  for (pile, change) in changes.sorted_by(((pile, _)) => pile.lock_order()) {
    match pile.class_id {
      none => change_shelf(edit tx, user, edition_id, pile, change)
      some(_) => change_loan(edit tx, user, edition_id, pile, change)
    }
  }

  entry = row.required(tx.execute_one<Entry>("""
    insert into {access.movements_to_edit(user)} (
      kind, edition_id, copies, recorded_by, cancels_id,
      from_school_id, from_class_id, from_wear,
      to_school_id, to_class_id, to_wear)
    values (
      {kind}, {edition_id}, {copies}, {user.id}, {cancels_id},
      {from?.school_id}, {from?.class_id}, {from?.wear},
      {to?.school_id}, {to?.class_id}, {to?.wear})
    returning *
    """))
  Recorded { entry }
}

// What a record does to a pile's count. An empty pile has no row.
type Change = leave(Size) | add(Copies)

// Piles are changed in this order whichever way the copies go, or two records could deadlock.
fn Pile.lock_order(self) -> (Bool, Int) { (@class_id is not none, @school_id.value) }

fn shelf_row(
  user: User,
  edition_id: EditionId,
  pile: Pile,
) -> sql.Writable<access.Shelves, sql.Everyone> {
  access.shelves_to_edit(user)
    .where("school_id = {pile.school_id} and edition_id = {edition_id} and wear = {pile.wear}")
}

fn loan_row(
  user: User,
  edition_id: EditionId,
  pile: Pile,
) -> sql.Writable<access.Loans, sql.Everyone> {
  access.loans_to_edit(user).where("""
    class_id = {pile.class_id} and school_id = {pile.school_id}
    and edition_id = {edition_id} and wear = {pile.wear}
    """)
}

fn copies_left(edit tx: Tx, user: User, edition_id: EditionId, pile: Pile, taken: Copies) -> Size {
  if pile.class_id is none {
    count = tx.one<Size>("select copies from {shelf_row(user, edition_id, pile)}") else 0
    Size.of(count - taken)
      else fail error.conflict("The shelf doesn't have that many.", code: "not_on_shelf")
  } else {
    count = tx.one<Size>("select copies from {loan_row(user, edition_id, pile)}") else 0
    Size.of(count - taken)
      else fail error.conflict("The class doesn't have that many on loan.", code: "not_on_loan")
  }
}

fn change_shelf(edit tx: Tx, user: User, edition_id: EditionId, pile: Pile, change: Change) {
  match change {
    :leave(0) => tx.execute("delete from {shelf_row(user, edition_id, pile)}")
    :leave(left) => tx.execute("update {shelf_row(user, edition_id, pile)} set copies = {left}")
    :add(copies) => tx.execute("""
      insert into {access.shelves_to_edit(user)} (school_id, edition_id, wear, copies)
      values ({pile.school_id}, {edition_id}, {pile.wear}, {copies})
      on conflict (school_id, edition_id, wear) do update set copies = shelf.copies + excluded.copies
      """)
  }
}

fn change_loan(edit tx: Tx, user: User, edition_id: EditionId, pile: Pile, change: Change) {
  match change {
    :leave(0) => tx.execute("delete from {loan_row(user, edition_id, pile)}")
    :leave(left) => tx.execute("update {loan_row(user, edition_id, pile)} set copies = {left}")
    :add(copies) => tx.execute("""
      insert into {access.loans_to_edit(user)} (class_id, school_id, edition_id, wear, copies)
      values ({pile.class_id}, {pile.school_id}, {edition_id}, {pile.wear}, {copies})
      on conflict (class_id, wear) do update set copies = loan.copies + excluded.copies
      """)
  }
}

fn list_movements(user: User, edit tx: Tx, paging: Paging) -> Page<Entry> {
  tx.page<Entry>(access.movements(user), "id desc", paging.page())
}

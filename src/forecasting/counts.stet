// Reads how many copies of a title are on each shelf, and on loan to each class.
import sql { Row }
import server/db { Tx }
import ../access { EditionId, Office, SchoolId, TitleId }
import ../ledger
import ../planning/stock { Place }
import ../values { Wear, Year }

pub data Count is Row { school_id: SchoolId, edition_id: EditionId, wear: Wear, copies: Size }

pub fn Count.place(self) -> Place { Place { school_id: @school_id, edition_id: @edition_id } }

pub fn read_shelved(edit tx: Tx, office: Office, id: TitleId) -> List<Count> {
  tx.all<Count>("""
    select shelf.* from {access.shelves(office.user)}
    join {access.editions()} on edition.id = shelf.edition_id
    where edition.title_id = {id} order by shelf.school_id, shelf.edition_id
    """)
}

// A class's copies of one wear. `handed_out` and `returned` count only the edition that it holds,
// and only since it last held none of that wear.
pub data Lent is Row { count: Count, year: Year, handed_out: Size, returned: Size }

// An estimate starts afresh each time that a class holds none of a wear. `held` is what it had
// after each record. That's below 0 where a hand-out was cancelled after some of it had come back,
// which doesn't end the loan.
pub fn read_lent_since_none_held(edit tx: Tx, office: Office, id: TitleId) -> List<Lent> {
  tx.all<Lent>("""
    select loan.school_id, loan.edition_id, loan.wear, loan.copies, class.year,
      since_none_held.handed_out, since_none_held.returned
    from {access.loans(office.user)} join {access.classes(office.user)} on class.id = loan.class_id
    cross join lateral (
      with record as (
        select movement.id, kind, movement.copies,
          sum(case kind when 'handed_out' then movement.copies else -movement.copies end)
            over (order by movement.id) as held
        from {ledger.standing(office.user)}
        where movement.edition_id = loan.edition_id
          and ((movement.to_class_id = loan.class_id and movement.to_wear = loan.wear)
            or (movement.from_class_id = loan.class_id and movement.from_wear = loan.wear))),
      last_held_none as (select coalesce(max(id), 0) as id from record where held = 0)
      select coalesce(sum(record.copies) filter (where kind = 'handed_out'), 0)::bigint as handed_out,
        coalesce(sum(record.copies) filter (where kind = 'returned'), 0)::bigint as returned
      from record where record.id > (select id from last_held_none)) since_none_held
    where class.title_id = {id} order by loan.school_id, loan.edition_id
    """)
}

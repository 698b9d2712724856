// A title's return rates, from what became of its earlier loans.
import json { Json }
import sql { Row }
import server/db { Tx }
import ../access { Office, TitleId }
import ../ledger
import ../values { Wear, Year }
import ./returns { History, Rate }

pub data ReturnRate is Json { wear: Wear, usable_per_thousand: Rate }

data Outcome is Row { wear: Wear, returned: Size, not_returned: Size }

pub fn read_rates(edit tx: Tx, office: Office, id: TitleId, year: Year) -> List<ReturnRate> {
  claim if succeeds { is_in_order_of_wear(result) }

  recorded = read_recorded(edit tx, office, id, year)
  outcomes = recorded + read_overdue(edit tx, office, id, year)
  Wear.all.map(wear => {
    of_wear = outcomes.filter(outcome => outcome.wear == wear)
    history = History {
      returned: of_wear.sum(outcome => outcome.returned),
      not_returned: of_wear.sum(outcome => outcome.not_returned),
    }

    ReturnRate { wear, usable_per_thousand: returns.rate(wear, history) }
  })
}

pub spec fn is_in_order_of_wear(rates: [ReturnRate]) -> Bool {
  rates.size == Wear.all.size and every i, rate in rates { Int(rate.wear) == i }
}

// The classes' returns and write-offs. A class that still has books is left out until they're
// overdue. It reports its losses all year and its returns at the end, so it would look far too
// careless.
fn read_recorded(edit tx: Tx, office: Office, id: TitleId, year: Year) -> List<Outcome> {
  tx.all<Outcome>("""
    select movement.from_wear as wear,
      coalesce(sum(movement.copies) filter (where kind = 'returned'), 0)::bigint as returned,
      coalesce(sum(movement.copies) filter (where kind <> 'returned'), 0)::bigint as not_returned
    from {access.classes(office.user)}
    join {ledger.standing(office.user)} on movement.from_class_id = class.id
    where class.title_id = {id} and movement.from_wear is not null and not exists (
      select 1 from {access.loans(office.user)}
      where loan.class_id = class.id and class.year >= {returns.year_of_due_loans(year)})
    group by movement.from_wear
    """)
}

// An overdue copy counts as not having come back.
fn read_overdue(edit tx: Tx, office: Office, id: TitleId, year: Year) -> List<Outcome> {
  tx.all<Outcome>("""
    select loan.wear, 0::bigint as returned, sum(loan.copies)::bigint as not_returned
    from {access.loans(office.user)} join {access.classes(office.user)} on class.id = loan.class_id
    where class.title_id = {id} and class.year < {returns.year_of_due_loans(year)}
    group by loan.wear
    """)
}

// What each school has of a title, and how much of what's on loan should be back for a year.
import format
import json { Json }
import sql { Row }
import server/db { Tx }
import server/http
import server/verbs { Verbs }
import ./access { EditionId, Office, SchoolId, TitleId }
import ./catalog
import ./ledger
import ./planning/returns { Due, History, Rate }
import ./planning/stock { Holding, Place, Stock }
import ./values { Wear, Year }

pub fn add_routes(edit router: http.Router<access.Bearer>) {
  router.query("GET /titles/:id/forecasts/:year", show_forecast)
}

data ReturnRate is Json { wear: Wear, usable_per_thousand: Rate }
data StockLine is Json { place: format.Flat<Place>, holding: format.Flat<Holding> }
data Forecast is Json { return_rates: List<ReturnRate>, stock: List<StockLine> }

fn show_forecast(office: Office, edit tx: Tx, id: TitleId, year: Year) -> Forecast {
  rates = read_rates(edit tx, office, catalog.find_title(edit tx, id).id, year)
  Forecast {
    return_rates: rates,
    stock: stock_at_rates(edit tx, office, id, year, rates).map((place, holding) => {
      StockLine { place: format.Flat(place), holding: format.Flat(holding) }
    }),
  }
}

pub fn read_stock(edit tx: Tx, office: Office, id: TitleId, year: Year) -> Stock {
  rates = read_rates(edit tx, office, id, year)
  stock_at_rates(edit tx, office, id, year, rates)
}

data Outcome is Row { wear: Wear, returned: Size, not_returned: Size }

// A class that still has books is left out until they're overdue. It reports its losses all year
// and its returns at the end, so it would look far too careless.
fn read_rates(edit tx: Tx, office: Office, id: TitleId, year: Year) -> List<ReturnRate> {
  claim if succeeds { is_in_order_of_wear(result) }

  last_year = year - 1
  recorded = tx.all<Outcome>("""
    select movement.from_wear as wear,
      coalesce(sum(movement.copies) filter (where kind = 'returned'), 0)::bigint as returned,
      coalesce(sum(movement.copies) filter (where kind <> 'returned'), 0)::bigint as not_returned
    from {access.classes(office.user)}
    join {ledger.standing(office.user)} on movement.from_class_id = class.id
    where class.title_id = {id} and movement.from_wear is not null and not exists (
      select 1 from {access.loans(office.user)}
      where loan.class_id = class.id and class.year >= {last_year})
    group by movement.from_wear
    """)
  overdue = tx.all<Outcome>("""
    select loan.wear, 0::bigint as returned, sum(loan.copies)::bigint as not_returned
    from {access.loans(office.user)} join {access.classes(office.user)} on class.id = loan.class_id
    where class.title_id = {id} and class.year < {last_year}
    group by loan.wear
    """)
  outcomes = recorded + overdue
  Wear.all.map(wear => {
    of_wear = outcomes.filter(outcome => outcome.wear == wear)
    history = History {
      returned: of_wear.sum(outcome => outcome.returned),
      not_returned: of_wear.sum(outcome => outcome.not_returned),
    }

    ReturnRate { wear, usable_per_thousand: returns.rate(wear, history) }
  })
}

data Count is Row { school_id: SchoolId, edition_id: EditionId, wear: Wear, copies: Size }

// A class's copies of one wear. `handed_out` and `returned` count only the edition that it holds,
// and only since it last held none of that wear.
data Lent is Row { count: Count, year: Year, handed_out: Size, returned: Size }

fn Count.place(self) -> Place { Place { school_id: @school_id, edition_id: @edition_id } }

fn stock_at_rates(
  edit tx: Tx,
  office: Office,
  id: TitleId,
  year: Year,
  rates: [ReturnRate],
) -> Stock {
  proved require is_in_order_of_wear(rates)

  shelved = tx.all<Count>("""
    select shelf.* from {access.shelves(office.user)}
    join {access.editions()} on edition.id = shelf.edition_id
    where edition.title_id = {id} order by shelf.school_id, shelf.edition_id
    """)

  // `held` is what the class had after each record. It's below 0 where a hand-out was cancelled
  // after some of it had come back, and that doesn't end the loan.
  lent = tx.all<Lent>("""
    select loan.school_id, loan.edition_id, loan.wear, loan.copies, class.year,
      since.handed_out, since.returned
    from {access.loans(office.user)} join {access.classes(office.user)} on class.id = loan.class_id
    cross join lateral (
      with record as (
        select movement.id, kind, movement.copies,
          sum(case kind when 'handed_out' then movement.copies else -movement.copies end)
            over (order by movement.id) as held
        from {ledger.standing(office.user)}
        where movement.edition_id = loan.edition_id
          and ((movement.to_class_id = loan.class_id and movement.to_wear = loan.wear)
            or (movement.from_class_id = loan.class_id and movement.from_wear = loan.wear)))
      select coalesce(sum(record.copies) filter (where kind = 'handed_out'), 0)::bigint as handed_out,
        coalesce(sum(record.copies) filter (where kind = 'returned'), 0)::bigint as returned
      from record
      where record.id > (select coalesce(max(id), 0) from record where held = 0)) since
    where class.title_id = {id} order by loan.school_id, loan.edition_id
    """)
  tally(shelved, lent, year, rates)
}

spec fn shelved_at(shelved: [Count], place: Place) -> Int {
  shelved.sum(count => if count.place() == place { count.copies } else { 0 })
}

spec fn lent_at(lent: [Lent], place: Place) -> Int {
  lent.sum(loan => if loan.count.place() == place { loan.count.copies } else { 0 })
}

spec fn has_counts(books: Stock, shelved: [Count], lent: [Lent]) -> Bool {
  every place: Place {
    stock.on_shelf(books, place) == shelved_at(shelved, place)
      and stock.on_loan(books, place) == lent_at(lent, place)
  }
}

spec fn is_due(loan: Lent, place: Place, year: Year) -> Bool {
  loan.count.place() == place and loan.year + 1 == year
}

spec fn due_at(lent: [Lent], place: Place, year: Year) -> Int {
  lent.sum(loan => if is_due(loan, place, year) { loan.count.copies } else { 0 })
}

spec fn rate_for(rates: [ReturnRate], wear: Wear) -> Int {
  rates.first_where(rate => rate.wear == wear)?.usable_per_thousand else 0
}

spec fn thousandths_due(lent: [Lent], place: Place, year: Year, rates: [ReturnRate]) -> Int {
  lent.sum(loan => {
    rate = rate_for(rates, loan.count.wear)
    left = returns.thousandths_left(loan.count.copies, loan.handed_out, loan.returned, rate)
    if is_due(loan, place, year) { left } else { 0 }
  })
}

// The copies that are due from classes which have yet to return as many as were expected of them.
spec fn awaited_at(lent: [Lent], place: Place, year: Year, rates: [ReturnRate]) -> Int {
  lent.sum(loan => {
    is_awaited = loan.returned * 1000 < loan.handed_out * rate_for(rates, loan.count.wear)
    if is_due(loan, place, year) and is_awaited { loan.count.copies } else { 0 }
  })
}

spec fn is_in_order_of_wear(rates: [ReturnRate]) -> Bool {
  rates.size == Wear.all.size and every i, rate in rates { Int(rate.wear) == i }
}

// Only the loans of the year before are due. An older one is overdue, and can't be counted on.
fn tally(shelved: [Count], lent: [Lent], year: Year, rates: [ReturnRate]) -> Stock {
  proved require is_in_order_of_wear(rates)

  // No loan adds to the count that a plan may transfer.
  claim has_counts(result, shelved, lent)

  // A school expects back its own loans of the year before, each at the rate for its wear, and
  // allowing for what the class has already returned.
  claim every place: Place {
    stock.expected_back(result, place) == thousandths_due(lent, place, year, rates) / 1000
  }

  claim every place: Place {
    stock.expected_back(result, place) <= due_at(lent, place, year)
  }

  // Once a class has returned as many books of a wear as were expected, no more are counted on.
  claim every place: Place {
    stock.expected_back(result, place) <= awaited_at(lent, place, year, rates)
  }

  var holdings = Stock(), due = Map<Place, List<Due>>()
  for at, count in shelved {
    invariant has_counts(holdings, shelved[..at], [])
    invariant every place: Place { stock.expected_back(holdings, place) == 0 }

    holdings.get_or_insert(count.place(), Holding {}).on_shelf += count.copies
  }

  for at, loan in lent {
    invariant has_counts(holdings, shelved, lent[..at])
    invariant every place: Place { stock.expected_back(holdings, place) == 0 }
    invariant every place: Place {
      returns.thousandths_back(listed(due, place))
          == thousandths_due(lent[..at], place, year, rates)
        and listed(due, place).sum(it => it.copies) == due_at(lent[..at], place, year)
    }

    count = loan.count
    holdings.get_or_insert(count.place(), Holding {}).on_loan += count.copies
    if loan.year == year - 1 {
      rate = rates[Int(count.wear)].usable_per_thousand
      prove rate == rate_for(rates, count.wear)
      due.get_or_insert(count.place(), []).push(Due {
        copies: count.copies,
        handed_out: loan.handed_out,
        returned: loan.returned,
        rate,
      })
    }
  }

  for place, loans in due {
    invariant has_counts(holdings, shelved, lent)
    invariant every other: Place {
      stock.expected_back(holdings, other)
        == if _rest.has(other) { 0 } else { returns.thousandths_back(listed(due, other)) / 1000 }
    }

    invariant every other: Place {
      stock.expected_back(holdings, other) <= due_at(lent, other, year)
    }

    holdings.get_or_insert(place, Holding {}).expected_back = returns.expected_back(loans)
  }

  holdings
}

spec fn listed(due: Map<Place, List<Due>>, place: Place) -> [Due] { due.get(place) else [] }

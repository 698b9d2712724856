// What each school has of a title, and how much of what's on loan should be back for a year.
import format
import json { Json }
import sql { Row }
import server/db { Tx }
import server/http
import server/verbs { Verbs }
import ./access { EditionId, Office, SchoolId, TitleId }
import ./catalog
import ./planning/returns { Due, History, Rate }
import ./planning/stock { Holding, Place, Stock }
import ./values { Wear, Year }

pub fn add_routes(edit router: http.Router<Text>) {
  router.query("GET /titles/:id/forecasts/:year", show_forecast)
}

data ReturnRate is Json { wear: Wear, usable_per_thousand: Rate }
data StockLine is Json { place: format.Flat<Place>, holding: format.Flat<Holding> }
data Forecast is Json { return_rates: List<ReturnRate>, stock: List<StockLine> }

fn show_forecast(office: Office, edit tx: Tx, id: TitleId, year: Year) -> Forecast {
  rates = read_rates(edit tx, office, catalog.find_title(edit tx, id).id)
  Forecast {
    return_rates: rates,
    stock: stock_at_rates(edit tx, office, id, year, rates).map((place, holding) => {
      StockLine { place: format.Flat(place), holding: format.Flat(holding) }
    }),
  }
}

pub fn read_stock(edit tx: Tx, office: Office, id: TitleId, year: Year) -> Stock {
  rates = read_rates(edit tx, office, id)
  stock_at_rates(edit tx, office, id, year, rates)
}

data Outcome is Row { wear: Wear, returned: Size, written_off: Size }

// Returns a rate for each wear, in the order of `Wear.all`. A class that still has books is left
// out. It reports its losses all year and its returns at the end, so it would look far too
// careless.
fn read_rates(edit tx: Tx, office: Office, id: TitleId) -> List<ReturnRate> {
  outcomes = tx.all<Outcome>("""
    select movement.from_wear as wear,
      coalesce(sum(movement.copies) filter (where kind = 'returned'), 0)::bigint as returned,
      coalesce(sum(movement.copies) filter (where kind <> 'returned'), 0)::bigint as written_off
    from {access.classes(office.user)}
    join {access.movements(office.user)} on movement.from_class_id = class.id
    where class.title_id = {id} and movement.from_wear is not null
      and not exists (select 1 from {access.loans(office.user)} where loan.class_id = class.id)
    group by movement.from_wear
    """)
  Wear.all.map(wear => {
    history = match outcomes.first_where(outcome => outcome.wear == wear) {
      some(found) => History { returned: found.returned, written_off: found.written_off }
      none => History {}
    }

    ReturnRate { wear, usable_per_thousand: returns.rate(wear, history) }
  })
}

data Count is Row { school_id: SchoolId, edition_id: EditionId, wear: Wear, copies: Size }
data Lent is Row { count: Count, year: Year }

fn Count.place(self) -> Place { Place { school_id: @school_id, edition_id: @edition_id } }

fn stock_at_rates(
  edit tx: Tx,
  office: Office,
  id: TitleId,
  year: Year,
  rates: [ReturnRate],
) -> Stock {
  shelved = tx.all<Count>("""
    select shelf.* from {access.shelves(office.user)}
    join {access.editions()} on edition.id = shelf.edition_id
    where edition.title_id = {id} order by shelf.school_id, shelf.edition_id
    """)
  lent = tx.all<Lent>("""
    select loan.school_id, loan.edition_id, loan.wear, loan.copies, class.year
    from {access.loans(office.user)} join {access.classes(office.user)} on class.id = loan.class_id
    where class.title_id = {id} order by loan.school_id, loan.edition_id
    """)
  tally(shelved, lent, year, rates)
}

// Only the loans of the year before are due. An older one is overdue, and can't be counted on.
fn tally(shelved: [Count], lent: [Lent], year: Year, rates: [ReturnRate]) -> Stock {
  var holdings = Stock(), due = Map<Place, List<Due>>()
  for count in shelved {
    holdings.get_or_insert(count.place(), Holding {}).on_shelf += count.copies
  }

  for loan in lent {
    count = loan.count
    holdings.get_or_insert(count.place(), Holding {}).on_loan += count.copies
    if loan.year == year - 1 {
      rate = rates[Int(count.wear)].usable_per_thousand
      due.get_or_insert(count.place(), []).push(Due { copies: count.copies, rate })
    }
  }

  for place, loans in due {
    holdings.get_or_insert(place, Holding {}).expected_back = returns.expected_back(loans)
  }

  holdings
}

// Adds up each school's copies of each edition, and how many of them it can expect back.
import ../planning/stock { Holding, Place, Stock }
import ../values { Wear, Year }
import ./counts { Count, Lent }
import ./return_rates { ReturnRate, is_in_order_of_wear }
import ./returns { Due }

pub fn tally(shelved: [Count], lent: [Lent], year: Year, rates: [ReturnRate]) -> Stock {
  proved require is_in_order_of_wear(rates)

  // No loan adds to the count that a plan may transfer.
  claim has_counts(result, shelved, lent)

  // A school expects back its own loans of the year before, each at the rate for its wear, and
  // allowing for what the class has already returned.
  claim every place: Place {
    stock.expected_back(result, place) == thousandths_due(lent, place, year, rates) / 1000
  }

  // Once a class has returned as many books of a wear as were expected, no more are counted on.
  claim every place: Place {
    stock.expected_back(result, place) <= outstanding_at(lent, place, year, rates)
  }

  var holdings = Stock(), due = Map<Place, List<Due>>()
  for at, count in shelved {
    invariant has_counts(holdings, shelved[..at], [])
    invariant every place: Place { stock.expected_back(holdings, place) == 0 }

    holdings.get_or_insert(count.place(), Holding {}).on_shelf += count.copies
  }

  for at, loan in lent {
    invariant has_counts(holdings, shelved, lent[..at])
    invariant every place: Place { stock.expected_back(holdings, place) == 0 }
    invariant every place: Place {
      returns.thousandths_back(listed(due, place))
          == thousandths_due(lent[..at], place, year, rates)
        and listed(due, place).sum(it => it.copies) == due_at(lent[..at], place, year)
    }

    count = loan.count
    holdings.get_or_insert(count.place(), Holding {}).on_loan += count.copies
    if loan.year == returns.year_of_due_loans(year) {
      rate = rates[Int(count.wear)].usable_per_thousand
      prove rate == rate_for(rates, count.wear)
      due.get_or_insert(count.place(), []).push(Due {
        copies: count.copies,
        handed_out: loan.handed_out,
        returned: loan.returned,
        rate,
      })
    }
  }

  for place, loans in due {
    invariant has_counts(holdings, shelved, lent)
    invariant every other: Place {
      stock.expected_back(holdings, other)
        == if _rest.has(other) { 0 } else { returns.thousandths_back(listed(due, other)) / 1000 }
    }

    invariant every other: Place {
      stock.expected_back(holdings, other) <= due_at(lent, other, year)
    }

    holdings.get_or_insert(place, Holding {}).expected_back = returns.expected_back(loans)
  }

  holdings
}

// ## Terms for the claims

spec fn shelved_at(shelved: [Count], place: Place) -> Int {
  shelved.sum(count => if count.place() == place { count.copies } else { 0 })
}

spec fn lent_at(lent: [Lent], place: Place) -> Int {
  lent.sum(loan => if loan.count.place() == place { loan.count.copies } else { 0 })
}

spec fn has_counts(books: Stock, shelved: [Count], lent: [Lent]) -> Bool {
  every place: Place {
    stock.on_shelf(books, place) == shelved_at(shelved, place)
      and stock.on_loan(books, place) == lent_at(lent, place)
  }
}

spec fn is_due(loan: Lent, place: Place, year: Year) -> Bool {
  loan.count.place() == place and loan.year + 1 == year
}

spec fn due_at(lent: [Lent], place: Place, year: Year) -> Int {
  lent.sum(loan => if is_due(loan, place, year) { loan.count.copies } else { 0 })
}

spec fn rate_for(rates: [ReturnRate], wear: Wear) -> Int {
  rates.first_where(rate => rate.wear == wear)?.usable_per_thousand else 0
}

spec fn thousandths_due(lent: [Lent], place: Place, year: Year, rates: [ReturnRate]) -> Int {
  lent.sum(loan => {
    rate = rate_for(rates, loan.count.wear)
    left = returns.thousandths_left(loan.count.copies, loan.handed_out, loan.returned, rate)
    if is_due(loan, place, year) { left } else { 0 }
  })
}

// The copies that are due from classes which have yet to return as many as were expected of them.
spec fn outstanding_at(lent: [Lent], place: Place, year: Year, rates: [ReturnRate]) -> Int {
  lent.sum(loan => {
    is_outstanding = loan.returned * 1000 < loan.handed_out * rate_for(rates, loan.count.wear)
    if is_due(loan, place, year) and is_outstanding { loan.count.copies } else { 0 }
  })
}

spec fn listed(due: Map<Place, List<Due>>, place: Place) -> [Due] { due.get(place) else [] }

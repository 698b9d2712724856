// Estimates how many of the copies on loan will come back usable.
import ../values { Wear, Year }

// The classes of this year have the loans that are due back when `year` begins. An earlier class's
// loans are overdue, and can't be counted on.
pub fn year_of_due_loans(year: Year) -> Int { year - 1 }

// A share of some copies, in thousandths.
pub type Rate = Int where 0 <= it <= 1000

// These are guesses, for a district that has no history yet.
table assumed_rate(wear: Wear) -> Rate {
  :new  => 970
  :good => 920
  :fair => 800
  :poor => 500
}

// The guess counts for as much as this many real loans, so that one careless class can't swing it.
const assumed_loans = 100

// What became of the copies that were handed out at one wear. One that wasn't returned has been
// written off, or is overdue.
pub data History { returned: Size = 0, not_returned: Size = 0 }

pub fn rate(wear: Wear, history: History) -> Rate {
  claim if history.not_returned == 0 { result >= assumed_rate(wear) }
  claim if history.returned == 0 { result <= assumed_rate(wear) }

  // It's never rosier than both the guess and the history, or gloomier than both.
  spec loans = history.returned + history.not_returned
  claim result <= assumed_rate(wear) or result * loans <= history.returned * 1000
  claim result >= assumed_rate(wear) or (result + 1) * loans > history.returned * 1000

  thousandths = assumed_rate(wear) * assumed_loans + history.returned * 1000
  thousandths / (assumed_loans + history.returned + history.not_returned)
}

// One class's copies of one wear. `copies` are those that it still has.
pub data Due { copies: Size, handed_out: Size, returned: Size, rate: Rate }

// The copies that should come back, in thousandths of a book.
pub spec fn thousandths_back(loans: [Due]) -> Int {
  loans.sum(loan => thousandths_left(loan.copies, loan.handed_out, loan.returned, loan.rate))
}

pub spec fn thousandths_left(copies: Int, handed_out: Int, returned: Int, rate: Int) -> Int {
  max(0, min(copies * rate, handed_out * rate - returned * 1000))
}

// This rounds down, since a student can't be given part of a book.
pub fn expected_back(loans: [Due]) -> Size {
  claim result * 1000 <= thousandths_back(loans) < (result + 1) * 1000
  claim result <= loans.sum(loan => loan.copies)

  // Until books come back, if each loan has at least some rate, so does the estimate, to within a
  // book.
  claim every least: Rate {
    if loans.all(
      loan => loan.rate >= least and loan.returned == 0 and loan.copies <= loan.handed_out
    ) {
      (result + 1) * 1000 > least * loans.sum(loan => loan.copies)
    }
  } by {
    sum_le(
      loans,
      loan => least * loan.copies,
      loan => thousandths_left(loan.copies, loan.handed_out, loan.returned, loan.rate),
    )
  }

  loans.sum(loan => {
    of_whole_loan = loan.handed_out * loan.rate - loan.returned * 1000
    min(loan.copies * loan.rate, max(of_whole_loan, 0))
  }) / 1000
}

expect rate(:good, History {}) == 920
expect rate(:good, History { returned: 50, not_returned: 50 }) == 710
expect rate(:poor, History { returned: 90_000, not_returned: 10_000 }) == 899
expect expected_back([]) == 0
expect expected_back([Due { copies: 1, handed_out: 1, returned: 0, rate: 970 }]) == 0
expect expected_back([Due { copies: 10, handed_out: 100, returned: 90, rate: 920 }]) == 2

expect expected_back([
  Due { copies: 30, handed_out: 30, returned: 0, rate: 920 },
  Due { copies: 1, handed_out: 1, returned: 0, rate: 500 },
]) == 28

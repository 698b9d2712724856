// Rule 15: carrying out one row of an assigned plan never changes another.
import random
import ../access { EditionId }
import ./lists { Supply }
import ./plan { Problem, Request }
import ./pool { Pooling }
import ./samples { in_print, need, out_of_print, pile }
import ./stock { Holding, Place, Stock }

// Any classes with any editions, at up to twelve schools. Some have books in hand, some copies are
// still to come back, and the title may pool those.
fn assigned_district(edit rng: random.Rng) -> Problem {
  editions = List.filled_by(rng.between(1, 3), id => {
    if rng.below(2) == 0 { in_print(id) } else { out_of_print(id) }
  })

  var books = Stock(), requests = List<Request>()
  most_shelved = rng.between(10, 80)
  for school in 0..rng.between(2, 12) {
    for edition in 0..editions.size {
      if rng.below(3) == 0 { continue }
      (place, holding) =
        pile(school, edition, rng.below(most_shelved), rng.below(2) * rng.below(30))
      books[place] = holding
    }

    for _ in 0..rng.below(4) {
      students = rng.below(35)
      class = need(requests.size, school, students, rng.below(2) * rng.below(students + 1))
      requests.push(Request { need: class, edition_id: EditionId(rng.below(editions.size)) })
    }
  }

  pooling: Pooling? = if rng.below(2) == 0 {
    Pooling { margin_percent: rng.below(30) }
  } else {
    none
  }

  Problem { editions, books, requests, pooling }
}

// A transfer, or a purchase if it's from nowhere.
data Row { from: Place?, to: Place }

fn rows_of(found: Supply) -> Map<Row, Int> {
  var rows = Map<Row, Int>()
  for it in found.transfers {
    rows.get_or_insert(Row { from: it.from(), to: it.to() }, 0) += it.copies
  }

  for it in found.purchases {
    rows.get_or_insert(Row { from: none, to: it.place() }, 0) += it.copies
  }

  rows
}

// The piles are also shuffled, since a record can change the order in which they're read.
fn record(edit books: Stock, row: Row, copies: Int, edit rng: random.Rng) {
  if row.from is some(place) { books.get_or_insert(place, Holding {}).on_shelf -= copies }
  books.get_or_insert(row.to, Holding {}).on_shelf += copies

  var piles = books.entry_list().filter(it => it.value != Holding {})
  rng.shuffle(edit piles)
  books = Map.of(piles, it => (it.key, it.value))
}

test "recording all or part of any row takes those copies off it, and changes nothing else" (
  seed: u64,
) {
  var rng = random.new(seed), problem = assigned_district(edit rng)
  first = plan.make(problem).together
  var rows = rows_of(first)
  while not rows.is_empty() {
    row = rows.keys()[rng.below(rows.size)]
    listed = rows.get(row) else panic("it's one of the keys")
    copies = if rng.below(2) == 0 { listed } else { rng.between(1, listed) }
    record(edit problem.books, row, copies, edit rng)
    rows[row] = listed - copies
    rows.retain((_, left) => left > 0)

    next = plan.make(problem).together
    expect rows_of(next) == rows and next.awaited == first.awaited
    expect next.classes.map(class => class.short) == first.classes.map(class => class.short)
  }
}

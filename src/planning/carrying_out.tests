// Rule 15: carrying out one line of an assigned plan never changes another.
import random
import ../access { EditionId }
import ./lists { Supply }
import ./plan { Problem, Request }
import ./pool { Pooling }
import ./samples { in_print, need, out_of_print, pile }
import ./stock { Holding, Place, Stock }

// Any classes with any editions, at up to twelve schools. Some have books in hand, some copies are
// still to come back, and the title may pool those.
fn assigned_district(edit rng: random.Rng) -> Problem {
  editions = List.filled_by(rng.between(1, 3), id => {
    if rng.below(2) == 0 { in_print(id) } else { out_of_print(id) }
  })

  var books = Stock(), requests = List<Request>()
  most_shelved = rng.between(10, 80)
  for school in 0..rng.between(2, 12) {
    for edition in 0..editions.size {
      if rng.below(3) == 0 { continue }
      (place, holding) =
        pile(school, edition, rng.below(most_shelved), rng.below(2) * rng.below(30))
      books[place] = holding
    }

    for _ in 0..rng.below(4) {
      students = rng.below(35)
      class = need(requests.size, school, students, rng.below(2) * rng.below(students + 1))
      requests.push(Request { need: class, edition_id: EditionId(rng.below(editions.size)) })
    }
  }

  pooling: Pooling? = if rng.below(2) == 0 {
    Pooling { margin_percent: rng.below(30) }
  } else {
    none
  }

  Problem { editions, books, requests, pooling }
}

// A transfer, or a purchase if it's from nowhere.
data Line { from: Place?, to: Place }

fn lines_of(found: Supply) -> Map<Line, Int> {
  var lines = Map<Line, Int>()
  for it in found.transfers {
    lines.get_or_insert(Line { from: it.from(), to: it.to() }, 0) += it.copies
  }

  for it in found.purchases {
    lines.get_or_insert(Line { from: none, to: it.place() }, 0) += it.copies
  }

  lines
}

// The piles are also shuffled, since a record can change the order in which they're read.
fn record(edit books: Stock, line: Line, copies: Int, edit rng: random.Rng) {
  if line.from is some(place) { books.get_or_insert(place, Holding {}).on_shelf -= copies }
  books.get_or_insert(line.to, Holding {}).on_shelf += copies

  var piles = books.entry_list().filter(it => it.value != Holding {})
  rng.shuffle(edit piles)
  books = Map.of(piles, it => (it.key, it.value))
}

test "recording all or part of any line takes those copies off it, and changes nothing else" (
  seed: u64,
) {
  var rng = random.new(seed), problem = assigned_district(edit rng)
  first = plan.make(problem).together
  var lines = lines_of(first)
  while not lines.is_empty() {
    line = lines.keys()[rng.below(lines.size)]
    listed = lines.get(line) else panic("it's one of the keys")
    copies = if rng.below(2) == 0 { listed } else { rng.between(1, listed) }
    record(edit problem.books, line, copies, edit rng)
    lines[line] = listed - copies
    lines.retain((_, left) => left > 0)

    next = plan.make(problem).together
    expect lines_of(next) == lines and next.awaited == first.awaited
    expect next.classes.map(class => class.short) == first.classes.map(class => class.short)
  }
}

import ./class_needs { Choice }
import ./model { Score }
import ./plan { Problem, Request }
import ./samples { Sample, in_print, measure, need, out_of_print, pile }
import ./supply { Sharing }

fn cost_of(
  picks: [Pick],
  editions: [Edition],
  books: Stock,
  pooling: Pooling? = none,
) -> (Int, Int, Int, Int) {
  choices = picks.map(pick => Choice { need: pick.need, edition: editions[pick.edition] })
  measure(supply.find(books, choices, Sharing.across_district(pooling)))
}

fn picks_of(sample: Sample) -> List<Pick> {
  needs = sample.needs()
  List.filled_by(needs.size, i => {
    Pick {
      need: needs[i],
      edition: sample.classes[i].edition,
      is_fixed: sample.classes[i].is_fixed,
    }
  })
}

// Counts through every choice, and builds the full lists for each.
fn least_cost(
  picks: [Pick],
  editions: [Edition],
  books: Stock,
  pooling: Pooling? = none,
) -> (Int, Int, Int, Int)? {
  List
    .filled_by(3.pow(picks.size), number => {
      var tried = copy picks
      for i in 0..tried.size {
        if not tried[i].is_fixed { tried[i].edition = number / 3.pow(i) % 3 }
      }

      cost_of(tried, editions, books, pooling)
    })
    .min()
}

test "a few classes get the best choice that there is" (sample: Sample) {
  (editions, books) = (sample.editions(), sample.books())
  var picks = picks_of(sample)
  picks.truncate(5)
  least = least_cost(picks, editions, books, sample.pooling)
  improve(edit picks, editions, books, sample.pooling)
  expect cost_of(picks, editions, books, sample.pooling) == least
}

test "ten free classes of three editions get the best choice, from the exact search" (seed: u64) {
  set_time_limit(2m)
  expect_best_choice(model.tight_sample(seed, free: 10))
}

test "ten free classes whose title pools its returns get the best choice" (seed: u64) {
  set_time_limit(2m)
  expect_best_choice(model.in_spring(model.tight_sample(seed, free: 10), seed))
}

test "among choices that tie, the first in line are short by the fewest" (seed: u64, pools: Bool) {
  sample = model.scarce_sample(seed, free: 1 + Int(seed % 6))
  expect_best_choice(if pools { model.in_spring(sample, seed) } else { sample })
}

test "among ties for ten free classes, the first in line are short by the fewest" (seed: Seed) {
  set_time_limit(2m)
  sample = model.scarce_sample(seed, free: 10)
  expect_best_choice(if seed % 2 == 0 { model.in_spring(sample, seed) } else { sample })
}

fn is_searched_exactly(sample: Sample, pooling: Pooling?) -> Bool {
  var search = Search(picks_of(sample), sample.editions(), sample.books(), pooling)
  var best = Cheapest(search)
  search.try_everything(edit best)
}

fn expect_best_choice(sample: Sample) {
  (editions, books) = (sample.editions(), sample.books())
  var picks = picks_of(sample)
  expect is_searched_exactly(sample, sample.pooling)  // Annealing would often find it too.

  best = model.best_score(sample)
  improve(edit picks, editions, books, sample.pooling)
  expect cost_of(picks, editions, books, sample.pooling) == best.totals

  requests = picks.map(pick => Request {
    need: pick.need,
    edition_id: if pick.is_fixed { editions[pick.edition].id } else { none },
  })

  found = plan.make(Problem { editions, books, requests, pooling: sample.pooling }).together
  expect best == Score {
    totals: measure(found),
    shortages: found.classes.map(class => class.short),
    age: found.classes.sum(class => class.edition_id.value * (class.students - class.in_hand)),
  }
}

// There are steps for every branch of ten classes, even if none could be dropped.
expect List.filled_by(11, depth => 3.pow(depth)).sum() < exact_steps

// With a pool, there are steps for every branch of twelve.
expect List.filled_by(13, depth => 3.pow(depth)).sum() < pooled_exact_steps

type Seed = u8 where it < 24

test "fourteen classes that get the exact search without a pool get it with one" (seed: Seed) {
  set_time_limit(2m)
  sample = model.in_spring(model.tight_sample(seed, free: 14), seed)
  expect not is_searched_exactly(sample, none) or is_searched_exactly(sample, sample.pooling)
}

test "annealing never ends worse than it began" (sample: Sample) {
  (editions, books) = (sample.editions(), sample.books())
  var picks = List.filled(9, picks_of(sample)).flat_map(same => same)
  before = cost_of(picks, editions, books, sample.pooling)
  improve(edit picks, editions, books, sample.pooling)
  expect cost_of(picks, editions, books, sample.pooling) <= before
}

test "a tie goes to the newer edition" {
  var picks = [Pick { need: need(1, 1, 30), edition: 1, is_fixed: false }]
  improve(edit picks, [in_print(2), in_print(1)], Map.of_pairs([pile(1, 1, 30), pile(1, 2, 30)]))
  expect picks[0].edition == 0
}

expect default_edition([in_print(3, 80), in_print(2, 60), out_of_print(1)]) == 1

// A district that has just enough books, if the search finds the editions that they were dealt for.
// About one class in four has its books at another school. Also returns how many copies that is.
fn dealt_district(seed: u64, classes: Size) -> (List<Pick>, Stock, Int) {
  var rng = random.new(seed), picks = List<Pick>(), books = Stock(), misplaced = 0
  for i in 0..classes {
    (school, students) = (i / 5, rng.between(18, 34))
    keeper = if rng.below(4) == 0 { rng.below(classes / 5) } else { school }
    if keeper != school { misplaced += students }
    (place, nothing) = pile(keeper, rng.below(3), 0)
    books.get_or_insert(place, nothing).on_shelf += students
    picks.push(Pick { need: need(i, school, students), edition: 0, is_fixed: false })
  }

  (picks, books, misplaced)
}

test "a large district with just enough books buys none" {
  editions = [in_print(0), out_of_print(1), out_of_print(2)]
  (dealt, books, misplaced) = dealt_district(u64(each(1..4)), each(100, 500))
  var picks = copy dealt
  improve(edit picks, editions, books)
  (short, cents, awaited, transferred) = cost_of(picks, editions, books)
  expect short == 0 and cents == 0 and awaited == 0 and transferred <= misplaced
}

test "a large district with just enough books on loan buys none, if it pools them with no margin" {
  (editions, pooling) =
    ([in_print(0), out_of_print(1), out_of_print(2)], Pooling { margin_percent: 0 })
  (dealt, shelved, misplaced) = dealt_district(u64(each(1..4)), each(100, 500))
  books = Map.of(shelved.entry_list(), it => {
    pile(it.key.school_id.value, it.key.edition_id.value, 0, returning: it.value.on_shelf)
  })

  var picks = copy dealt
  improve(edit picks, editions, books, pooling)
  (short, cents, awaited, transferred) = cost_of(picks, editions, books, pooling)
  expect short == 0 and cents == 0 and awaited <= misplaced and transferred == 0
}

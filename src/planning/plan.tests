import random
import ./model
import ./samples { Sample, SampleClass, in_print, measure, need, out_of_print, pile }

fn free(class: Need) -> Request { Request { need: class, edition_id: none } }

fn problem_of(sample: Sample, requests: List<Request>) -> Problem {
  Problem { editions: sample.editions(), books: sample.books(), requests, pooling: sample.pooling }
}

// Alone, each school has to top up its pile of edition 2, which takes 20 copies and 10.
fn split_district(editions: [Edition]) -> Problem {
  Problem {
    editions: copy editions,
    books: Map.of_pairs([pile(1, 1, 20), pile(1, 2, 10), pile(2, 1, 10), pile(2, 2, 20)]),
    requests: [free(need(1, 1, 30)), free(need(2, 2, 30))],
  }
}

test "two schools swap their smaller piles, and buy nothing" {
  plan = make(split_district([in_print(2), out_of_print(1)]))
  expect plan.together.classes.map(class => class.edition_id.value) == [1, 2]
  expect plan.together.transfers.map(row => row.copies) == [10, 10]
  expect totals([plan])
    == Totals { cost: 0, cost_alone: 1500, savings: 1500, short: 0, short_alone: 0, awaited: 0 }
}

test "with nothing in print, trading saves students from going without" {
  plan = make(split_district([out_of_print(2), out_of_print(1)]))
  expect totals([plan])
    == Totals { cost: 0, cost_alone: 0, savings: 0, short: 0, short_alone: 20, awaited: 0 }
}

test "an edition that the office fixed badly shows as a loss" {
  var problem = split_district([in_print(3, 100), in_print(2), out_of_print(1)])
  problem.requests[0].edition_id = EditionId(3)
  expect totals([make(problem)]).savings == -1500
}

// School 2's class gives up its free copies to one that could get no others.
test "a free plan may cost more than the schools alone, to leave fewer students short" {
  plan = make(Problem {
    editions: [in_print(2), out_of_print(1)],
    books: Map.of_pairs([pile(1, 1, 10), pile(2, 1, 30)]),
    requests: [Request { need: need(1, 1, 41, 1), edition_id: EditionId(1) }, free(need(2, 2, 30))],
  })

  expect totals([plan])
    == Totals { cost: 1500, cost_alone: 0, savings: -1500, short: 0, short_alone: 30, awaited: 0 }
}

test "picks that do worse than the schools alone give way to theirs, which still trade" {
  problem = split_district([in_print(3, 100), in_print(2), out_of_print(1)])
  alone = choose_alone(problem)
  plan = supply_picks(problem, alone.map(pick => Pick { ..pick, edition: 0 }), alone)
  expect plan.together.classes.map(class => class.edition_id.value) == [2, 2]
  expect totals([plan]).savings == 0

  var stocked = copy problem
  stocked.books[pile(3, 2, 0).0] = pile(3, 2, 4).1
  traded = supply_picks(stocked, alone.map(pick => Pick { ..pick, edition: 0 }), alone)
  expect totals([traded]).savings == 200
}

test "an empty class at a school with no books still gets an edition" {
  plan =
    make(Problem { editions: [out_of_print(1)], books: Map(), requests: [free(need(1, 1, 0))] })
  expect plan.together.classes.size == 1 and measure(plan.together) == (0, 0, 0, 0)
}

test "a plan that's free to choose is no worse than each school alone" (sample: Sample) {
  needs = sample.needs()
  requests = List.filled_by(needs.size, i => {
    held = EditionId(sample.classes[i].edition)
    Request { need: needs[i], edition_id: if needs[i].in_hand > 0 { held } else { none } }
  })

  sums = totals([make(problem_of(sample, requests))])
  expect sums.short <= sums.short_alone
  expect sums.savings >= 0 or sums.short < sums.short_alone
}

// A poor choice by a school alone would keep every claim, and overstate the savings.
test "each school alone makes the best of its own books, whatever the office assigned" (seed: u64) {
  sample = model.tight_sample(seed, free: 10)
  needs = sample.needs()
  requests = List.filled_by(needs.size, i => {
    Request { need: needs[i], edition_id: EditionId(sample.classes[i].edition) }
  })

  bests = [0, 1, 2].map(school => model.best_score(Sample {
    offers: sample.offers,
    piles: sample.piles.filter(it => it.school == school),
    classes: sample.classes
      .filter(it => it.school == school)
      .map(it => SampleClass { ..it, is_fixed: it.is_fixed and it.in_hand > 0 }),
  }))

  sums = totals([make(Problem { editions: sample.editions(), books: sample.books(), requests })])
  expect sums.short_alone == bests.sum(best => best.totals.0)
  expect sums.cost_alone.units == bests.sum(best => best.totals.1)
}

test "nobody goes short while an edition can be bought" (sample: Sample) {
  requests = sample.needs().map(class => free(Need { ..class, in_hand: 0 }))
  editions = sample.editions() + [in_print(3, 10_000)]
  sums = totals([make(Problem { ..problem_of(sample, requests), editions })])
  expect sums.short == 0 and sums.savings >= 0
}

// Its size may be entered once the editions are assigned.
test "an empty class in a large school isn't given an edition that's out of print" {
  plan = make(Problem {
    editions: [in_print(2), out_of_print(1)],
    books: Map.of_pairs([pile(1, 1, 300)]),
    requests: List.filled_by(30, i => free(need(i, 1, if i < 20 { 30 } else { 0 }))),
  })

  expect plan.together.classes[20..].map(class => class.edition_id.value) == List.filled(10, 2)
}

// A district on either side of the exact search's limit. Only its newest edition is in print. Some
// classes hold a book of an older one, which is too scarce for them, and some have no students.
fn crowded_district(seed: u64) -> Problem {
  var rng = random.new(seed), books = Stock(), requests = List<Request>()
  editions = [in_print(0), out_of_print(1), out_of_print(2), out_of_print(3)]
  for i in 0..rng.between(3, 60) {
    (school, edition, students) = (i / 5, rng.between(1, 3), rng.between(18, 34))
    requests.push(match rng.below(4) {
      0 => Request { need: need(i, school, students, 1), edition_id: EditionId(edition) }
      1 => free(need(i, school, 0))
      else => free(need(i, school, students))
    })

    (place, nothing) = pile(rng.below(school + 1), edition, 0)
    books.get_or_insert(place, nothing).on_shelf += rng.below(20)
  }

  Problem { editions: copy editions[..], books, requests }
}

type Seed = u8 where it < 24

test "a free class only gets an edition that's out of print to use copies of it" (seed: Seed) {
  set_time_limit(2m)
  problem = crowded_district(seed)
  for i, class in make(problem).together.classes {
    if problem.requests[i].edition_id is none and class.edition_id != EditionId(0) {
      expect class.short == 0 and class.from_school + class.transferred > 0
    }
  }
}

// The claims would permit a free class to take the copies that a class which is tied to them lacks.
test "no more students go short than if every free class bought its books" (seed: Seed) {
  set_time_limit(2m)
  problem = crowded_district(seed)
  buying = problem.requests.map(request => {
    Choice { need: request.need, edition: problem.editions[request.edition_id?.value else 0] }
  })

  plan = make(problem)
  expect measure(plan.together).0 == measure(supply.find(problem.books, buying, :trading)).0
  expect measure(plan.alone).0 == measure(supply.find(problem.books, buying, :alone)).0
}

// ## Pooled returns

test "pooling changes nothing for the schools alone, or for anyone if the margin is 100" (
  sample: Sample,
) {
  // Beyond ten classes, the longer search for a title that pools may find a better choice.
  requests = sample.needs().first_items(10).map(class => free(Need { ..class, in_hand: 0 }))
  problem = problem_of(sample, requests)
  unpooled = make(Problem { ..problem, pooling: none })
  expect make(problem).alone == unpooled.alone
  expect unpooled.together.pools.is_empty() and unpooled.together.awaited.is_empty()

  held_back = make(Problem { ..problem, pooling: Pooling { margin_percent: 100 } }).together
  expect Supply { ..held_back, pools: [] } == unpooled.together
}

test "picks that give way to the schools' own still draw on the pool" {
  var problem = split_district([in_print(3, 100), in_print(2), out_of_print(1)])
  problem.pooling = Pooling { margin_percent: 0 }
  problem.books[pile(3, 2, 0).0] = pile(3, 2, 0, returning: 4).1
  alone = choose_alone(problem)
  plan = supply_picks(problem, alone.map(pick => Pick { ..pick, edition: 0 }), alone)
  expect totals([plan]).savings == 200
}

// A free class could also take its school's returns out of the pool that a tied class awaits.
test "with a pool, no more students go short than if every free class bought" (seed: Seed) {
  set_time_limit(2m)
  var problem = crowded_district(seed)
  problem.pooling = Pooling { margin_percent: 2 }
  problem.books = Map.of(problem.books.entry_list(), it => {
    (place, copies) = (it.key, it.value.on_shelf)
    pile(place.school_id.value, place.edition_id.value, copies / 4, returning: copies)
  })

  buying = problem.requests.map(request => {
    Choice { need: request.need, edition: problem.editions[request.edition_id?.value else 0] }
  })

  least = supply.find(problem.books, buying, Sharing.across_district(problem.pooling))
  expect measure(make(problem).together).0 == measure(least).0
}

// Sixty schools of five classes, with too few books, of which nine in ten are on loan.
fn spring_district(seed: u64) -> Problem {
  var rng = random.new(seed), books = Stock(), requests = List<Request>()
  for school in 0..60 {
    for edition in 0..3 {
      copies = rng.below(55)
      (place, holding) = pile(school, edition, copies / 10, returning: copies - copies / 10)
      books[place] = holding
    }

    for _ in 0..5 {
      requests.push(free(need(requests.size, school, rng.between(18, 34))))
    }
  }

  Problem { editions: [in_print(0), out_of_print(1), out_of_print(2)], books, requests }
}

test "pooling never makes a large district buy more" {
  set_time_limit(2m)
  problem = spring_district(u64(each(0..6)))
  pooled = make(Problem { ..problem, pooling: Pooling { margin_percent: 10 } })
  expect burden(pooled.together) <= burden(make(problem).together)
}

// ## Place in line

// The 5,000 classes before them are served at home or not at all, whatever the free ones get.
test "ten free classes at the back of a long line still go in order" {
  var books = Stock(), requests = List<Request>()
  for school in 0..500 {
    books[pile(school, 0, 0).0] = pile(school, 0, 100).1
    for _ in 0..10 {
      requests.push(Request { need: need(requests.size, school, 30), edition_id: EditionId(0) })
    }
  }

  books[pile(501, 1, 0).0] = pile(501, 1, 60).1
  books[pile(501, 2, 0).0] = pile(501, 2, 70).1
  for _ in 0..10 { requests.push(free(need(requests.size, 500, 30))) }
  plan = make(Problem { editions: [0, 1, 2].map(out_of_print), books, requests })
  expect plan.together.classes[5000..].map(class => class.short)
    == [0, 0, 0, 0, 20, 30, 30, 30, 30, 30]
}

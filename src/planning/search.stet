// Chooses the editions. Packing classes into piles is NP-hard, so a small problem gets an exact
// search and a large one gets simulated annealing. Nothing here can break one of a plan's rules,
// since supply.stet keeps those for any choice. The same input always gives the same answer.
import random
import ../access { SchoolId }
import ./class_needs { Edition, Need }
import ./demand { Cost, Demand }
import ./pool { Pooling }
import ./stock { Stock }

// `edition` is a position in the list of editions.
pub data Pick { need: Need, edition: Size, is_fixed: Bool }

// This is always enough for ten classes and three editions.
const exact_steps = 100_000
const most_exact_classes = 24

// A pool puts off the first purchase, and so the point at which a branch can be dropped.
const pooled_exact_steps = 1_000_000

const least_annealing_steps = 200_000
const annealing_steps_per_class = 1000
const temperatures = 50

// Changes the editions that aren't fixed, if that lowers the cost. `editions` has the newest first.
pub fn improve(edit picks: [Pick], editions: [Edition], books: Stock, pooling: Pooling? = none) {
  var search = Search(picks, editions, books, pooling)
  var best = Cheapest(search)
  if not search.try_everything(edit best) { search.anneal(editions, edit best) }
  search.write(best, edit picks)
}

// The cheapest edition that's in print, or the newest if none is.
pub fn default_edition(editions: [Edition]) -> Size {
  editions.find_min_by(it => if it.in_print { (0, it.price.units) } else { (1, 0) })
    else panic("a class can't be entered until its title has an edition")
}

// A class that needs some copies. `position` is that of its Pick, and `school` and `edition` are
// positions too, as in a Demand.
pub data Class { position: Size, school: Size, copies: Int, edition: Size }

// Returns the schools, in the order that numbers them, and the classes that need copies. Every
// edition costs any other class nothing, so annealing would leave it with any at all.
pub fn number_classes(picks: [Pick]) -> (List<SchoolId>, List<Class>) {
  var schools = Map<SchoolId, Size>(), classes = List<Class>()
  for position, pick in picks {
    school = schools.get_or_insert(pick.need.school_id, schools.size)
    copies = pick.need.students - pick.need.in_hand
    if copies > 0 {
      classes.push(Class { position, school, copies, edition: pick.edition })
    }
  }

  (schools.keys(), classes)
}

// The choice that's being tried. `demand` has every class, and `classes` has those that are free.
pub type Search {
  pub readonly demand: Demand,
  pub readonly classes: List<Class>,
  candidates: List<Size>,
  most_steps: Int,
}

pub fn Search.new(picks: [Pick], editions: [Edition], books: Stock, pooling: Pooling?) -> Search {
  (schools, classes) = number_classes(picks)
  var total = Demand(editions, schools, books, pooling)
  for class in classes { total.add(class.school, class.edition, class.copies) }

  var free = classes.filter(class => not picks[class.position].is_fixed)
  free.sort_by(class => -class.copies)  // The exact search then meets its dead ends sooner.
  Search {
    demand: total,
    classes: free,
    candidates: worth_trying(editions, books),
    most_steps: if pooling is none { exact_steps } else { pooled_exact_steps },
  }
}

// An edition of which there's no copy can't beat the default.
fn worth_trying(editions: [Edition], books: Stock) -> List<Size> {
  var positions: List<Size> = [default_edition(editions)]
  for position, edition in editions {
    if books.any((place, _) => place.edition_id == edition.id) { positions.push_unique(position) }
  }

  positions
}

pub fn Search.write(self, best: Cheapest, edit picks: [Pick]) {
  for i, class in @classes { picks[class.position].edition = best.editions[i] }
}

// Returns the edition that the class had.
fn Search.switch(edit self, at: Size, edition: Size) -> Size {
  edit class = @classes[at]
  @demand.add(class.school, class.edition, -class.copies)
  @demand.add(class.school, edition, class.copies)
  replace(edit class.edition, edition)
}

// ## The best choice so far

// A choice of editions for the free classes, which knows what would be a better one.
pub trait Best {
  // `added` has the first of the free classes, which are the ones that are in `demand`.
  is_beaten_by(self, demand: Demand, added: [Class]) -> Bool
  keep(edit self, demand: Demand, classes: [Class])
}

pub type Cheapest { pub readonly cost: Cost, editions: List<Size> }

// Starts as the choice that the search has now.
pub fn Cheapest.new(search: Search) -> Cheapest {
  Cheapest { cost: search.demand.cost, editions: search.classes.map(class => class.edition) }
}

pub Cheapest is Best {
  fn is_beaten_by(self, demand: Demand, _added: [Class]) -> Bool { demand.cost < @cost }

  fn keep(edit self, demand: Demand, classes: [Class]) {
    @cost = demand.cost
    for i, class in classes { @editions[i] = class.edition }
  }
}

// ## The exact search

// Returns false if it gave up.
pub fn Search.try_everything(edit self, edit best: any Best) -> Bool {
  if @classes.size > most_exact_classes { return false }

  var steps_left = @most_steps
  for class in @classes { @demand.add(class.school, class.edition, -class.copies) }
  @branch(0, edit best, edit steps_left)
  for class in @classes { @demand.add(class.school, class.edition, class.copies) }
  steps_left > 0
}

// The classes before `at` have been added. No edition is free of charge, so adding another class
// never lowers the cost or anyone's shortage, and a branch that's already no better than the best
// can be dropped. (One that takes its school's returns out of a pool may leave fewer awaited, but
// then more are missing.)
fn Search.branch(edit self, at: Size, edit best: any Best, edit steps_left: Int) {
  if steps_left == 0 or not best.is_beaten_by(@demand, @classes[..at]) { return }
  steps_left -= 1
  if at == @classes.size { return best.keep(@demand, @classes) }

  (school, copies) = (@classes[at].school, @classes[at].copies)
  for i in 0..@candidates.size {
    edition = @candidates[i]
    @classes[at].edition = edition
    @demand.add(school, edition, copies)

    // allow(may-not-terminate): each level adds one class, and there are at most most_exact_classes.
    @branch(at + 1, edit best, edit steps_left)
    @demand.add(school, edition, -copies)
  }
}

// ## Annealing

// Annealing needs a cost as one number. These weights only steer it, and the best choice that it
// passes through is still judged by Cost's own order.
fn energy(cost: Cost, book_cents: F64) -> F64 {
  F64(cost.short) * 3.0
    + F64(cost.cents) / book_cents
    + F64(cost.awaited) * 0.3
    + F64(cost.transferred) * 0.05
    + F64(cost.age) * 0.0001
}

fn Search.anneal(edit self, editions: [Edition], edit best: Cheapest) {
  book_cents = F64(editions[default_edition(editions)].price.units)
  steps = max(least_annealing_steps, @classes.size * annealing_steps_per_class) / temperatures
  var rng = random.new(1), temperature = 5.0, current = energy(@demand.cost, book_cents)
  for _ in 0..temperatures {
    for _ in 0..steps {
      limit = current + temperature * rng.float()
      @try_move(edit best, edit rng, cost => {
        tried = energy(cost, book_cents)
        if tried <= limit { current = tried }
        tried <= limit
      })
    }

    temperature *= 0.9
  }

  // Go back to the best choice, and finish with moves that make it no worse.
  for at in 0..@classes.size { _ = @switch(at, best.editions[at]) }
  for _ in 0..steps * 5 {
    limit = best.cost
    @try_move(edit best, edit rng, cost => cost <= limit)
  }
}

// Gives one class another edition, or has two classes swap theirs.
fn Search.try_move(
  edit self,
  edit best: Cheapest,
  edit rng: random.Rng,
  accepts: fn(Cost) -> Bool,
) {
  (first, second) = (rng.below(@classes.size), rng.below(@classes.size))
  is_swap = rng.below(2) == 0
  edition = if is_swap {
    @classes[second].edition
  } else {
    @candidates[rng.below(@candidates.size)]
  }

  if edition == @classes[first].edition { return }

  previous = @switch(first, edition)
  if is_swap { _ = @switch(second, previous) }
  if @demand.cost < best.cost { best.keep(@demand, @classes) }
  if accepts(@demand.cost) { return }

  if is_swap { _ = @switch(second, edition) }
  _ = @switch(first, previous)
}

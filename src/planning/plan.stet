// The plan for one title in one year, beside what each school would do alone.
import json { Json }
import ../access { EditionId, SchoolId }
import ../values { Money }
import ./class_needs { Choice, Edition, Need }
import ./line
import ./lists { Allotment, Supply }
import ./pool { Pooling }
import ./rules { cents_spent, copies_short }
import ./search { Pick }
import ./stock { Place, Stock }
import ./supply { Sharing }

// A class, and the edition that it has to keep, if it has been given one.
pub data Request { need: Need, edition_id: EditionId? }

// `editions` has the newest first. `requests` are in line for scarce copies, with each school's
// together. `pooling` is none if the title doesn't pool its returns.
pub data Problem {
  editions: List<Edition>,
  books: Stock,
  requests: List<Request>,
  pooling: Pooling? = none,
}

pub data Plan { together: Supply, alone: Supply }

pub fn make(problem: Problem) -> Plan {
  // Each class has one edition, and each of its students has a copy or is counted as short.
  claim serves(result.together, problem)
  claim every i, request in problem.requests { keeps_edition(result.together.classes[i], request) }
  claim rules.wastes_nothing(result.together, problem.books)

  // No school sends a copy to itself, or sends one that its own class then has to do without.
  claim rules.sends_only_spares(result.together.classes, result.together.transfers)

  // A school sends only what's on its shelf, and so nothing that's on loan.
  claim every place: Place {
    rules.sent(result.together.transfers, place) <= stock.on_shelf(problem.books, place)
  }

  // The classes await no more than the pools hold, and none buys or goes short until its own is
  // empty.
  claim pool.keeps_to_pools(result.together.classes, problem.books, problem.pooling)
  claim pool.empties_pools_first(result.together.classes, problem.books, problem.pooling)
  claim pool.lists_pools(result.together, problem.books, problem.pooling)

  // However the pools are worked out, the margin's share of the district's returns is never
  // awaited.
  claim every id: EditionId {
    pool.spares_margin(result.together.classes, problem.books, problem.pooling, id)
  } by {
    pool.pool_spares_margin(result.together.classes, problem.books, problem.pooling, id)
  }

  // Alone, the schools serve the same students by the same rules, but from their own books. A class
  // that has been handed some keeps their edition.
  claim serves(result.alone, problem) and rules.has_no_trade(result.alone)
  claim every i, request in problem.requests {
    request.need.in_hand == 0 or keeps_edition(result.alone.classes[i], request)
  }

  // Only an edition that the office assigned can leave the district worse off for trading.
  claim if problem.is_free_to_choose() { is_no_worse(result) }

  picks_alone = choose_alone(problem)
  supply_picks(problem, choose_together(problem, picks_alone), picks_alone)
}

// The claims needn't trust the search. A class's size and own edition are read from its request,
// and picks that do worse than the schools alone give way to the schools' own.
fn supply_picks(problem: Problem, picks: [Pick], picks_alone: [Pick]) -> Plan {
  (editions, books) = (problem.editions, problem.books)
  choices = List.filled_by(problem.requests.size, i => {
    request = problem.requests[i]
    position = request.fixed_position(editions) else picks[i].edition
    Choice { need: request.need, edition: editions[position] }
  })

  choices_alone = List.filled_by(problem.requests.size, i => {
    request = problem.requests[i]
    position = request.position_alone(editions) else picks_alone[i].edition
    Choice { need: request.need, edition: editions[position] }
  })

  alone = supply.find(books, choices_alone, :alone)
  sharing = Sharing.across_district(problem.pooling)
  var together = supply.find(books, choices, sharing)
  if problem.is_free_to_choose() and burden(together) > burden(alone) {
    together = supply.find(books, choices_alone, sharing)
  }

  Plan { together, alone }
}

fn burden(found: Supply) -> (Int, Int) { (shortage_of(found), cost_of(found).units) }

// Trading leaves fewer students without a book, or else as many and costs no more.
pub spec fn is_no_worse(plan: Plan) -> Bool {
  (short, short_alone) = (copies_short(plan.together.classes), copies_short(plan.alone.classes))
  short < short_alone
    or (short == short_alone
      and cents_spent(plan.together.purchases) <= cents_spent(plan.alone.purchases))
}

// The rules that hold with or without trading. Each class has one edition of the title, and each of
// its students has a copy, or is counted as short of one that's out of print.
pub spec fn serves(found: Supply, problem: Problem) -> Bool {
  found.classes.size == problem.requests.size
    and every i, class in found.classes {
      rules.accounts_for(class, problem.requests[i].need) and any edition in problem.editions {
        edition.id == class.edition_id and (class.short == 0 or not edition.in_print)
      }
    }
    and rules.is_backed(found, problem.books)
    and rules.uses_own_books_first(found.classes, problem.books)
    and buys_in_print(found, problem.editions)
}

spec fn keeps_edition(class: Allotment, request: Request) -> Bool {
  (request.edition_id else class.edition_id) == class.edition_id
}

spec fn buys_in_print(found: Supply, editions: [Edition]) -> Bool {
  every purchase in found.purchases {
    any edition in editions { rules.is_on_sale(purchase, edition) }
  }
}

fn Request.fixed_position(self, editions: [Edition]) -> Size? {
  id = try @edition_id
  editions.find_where(edition => edition.id == id)
    else panic("a foreign key keeps a class to the editions of its title")
}

// Whether the class would keep its edition even if its school bought alone. One with no students
// may hold spare copies, and its edition costs nothing.
fn Request.is_committed(self) -> Bool { @need.in_hand > 0 or @need.students == 0 }

fn Request.position_alone(self, editions: [Edition]) -> Size? {
  if @is_committed() { @fixed_position(editions) } else { none }
}

pub fn Problem.is_free_to_choose(self) -> Bool {
  claim result == every request in @requests {
    request.edition_id is none or request.need.in_hand > 0 or request.need.students == 0
  }

  @requests.all(request => request.edition_id is none or request.is_committed())
}

// Each school does the best that it can with its own books. It's only tied to an edition by books
// that it has handed out. Holding it to the district's choices would exaggerate the savings.
fn choose_alone(problem: Problem) -> List<Pick> {
  default = search.default_edition(problem.editions)
  var picks = problem.requests.map(request => {
    fixed = request.position_alone(problem.editions)
    Pick { need: request.need, edition: fixed else default, is_fixed: fixed is not none }
  })

  var schools = Map<SchoolId, School>()
  for i, pick in picks {
    schools.get_or_insert(pick.need.school_id, School {}).positions.push(i)
  }

  for place, holding in problem.books {
    if edit schools.get(place.school_id) is some(school) { school.books[place] = holding }
  }

  for _, school in schools {
    var own = school.positions.map(position => picks[position])
    search.improve(edit own, problem.editions, school.books)
    for i, position in school.positions { picks[position] = own[i] }
  }

  picks
}

// One school's part of a problem. `positions` are those of its requests.
data School { positions: List<Size> = [], books: Stock = Map() }

// This starts from what the schools chose alone, so it's no worse unless editions are fixed.
fn choose_together(problem: Problem, take picks: List<Pick>) -> List<Pick> {
  for i, request in problem.requests {
    if request.fixed_position(problem.editions) is some(edition) {
      picks[i] = Pick { need: request.need, edition, is_fixed: true }
    }
  }

  search_district(edit picks, problem, none)

  // Annealing with a pool can settle on a choice that leaves a whole margin unused, and buys more
  // than if there were no pool. So it starts from the best choice without one.
  if problem.pooling is not none { search_district(edit picks, problem, problem.pooling) }
  picks
}

// A school alone skips the second step, since a plan doesn't show who would go short there.
fn search_district(edit picks: [Pick], problem: Problem, pooling: Pooling?) {
  search.improve(edit picks, problem.editions, problem.books, pooling)
  line.favor_first_in_line(edit picks, problem.editions, problem.books, pooling)
}

pub data Totals is Json {
  cost: Money,
  cost_alone: Money,
  savings: Money,
  short: Int,
  short_alone: Int,
  awaited: Int,
}

pub spec fn adds_up(sums: Totals, plans: [Plan]) -> Bool {
  sums.cost.units == plans.sum(plan => cents_spent(plan.together.purchases))
    and sums.cost_alone.units == plans.sum(plan => cents_spent(plan.alone.purchases))
    and sums.savings.units == sums.cost_alone.units - sums.cost.units
    and sums.short == plans.sum(plan => copies_short(plan.together.classes))
    and sums.short_alone == plans.sum(plan => copies_short(plan.alone.classes))
    and sums.awaited == plans.sum(plan => rules.copies_awaited(plan.together.classes))
}

pub spec fn shows_no_loss(sums: Totals) -> Bool {
  sums.short < sums.short_alone or (sums.short == sums.short_alone and sums.savings >= 0)
}

pub fn totals(plans: [Plan]) -> Totals {
  claim adds_up(result, plans)

  // Nobody is told that they'd save more than they would have spent.
  claim result.savings <= result.cost_alone
  claim if every plan in plans { is_no_worse(plan) } { shows_no_loss(result) }

  cost = plans.sum(plan => cost_of(plan.together))
  cost_alone = plans.sum(plan => cost_of(plan.alone))
  Totals {
    cost,
    cost_alone,
    savings: cost_alone - cost,
    short: plans.sum(plan => shortage_of(plan.together)),
    short_alone: plans.sum(plan => shortage_of(plan.alone)),
    awaited: plans.sum(plan => plan.together.classes.sum(class => class.awaited)),
  }
}

fn cost_of(found: Supply) -> Money {
  claim result.units == cents_spent(found.purchases)

  found.purchases.sum(purchase => purchase.price * purchase.copies)
}

fn shortage_of(found: Supply) -> Int {
  claim result == copies_short(found.classes)

  found.classes.sum(class => class.short)
}

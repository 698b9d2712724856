// A plan is worked out from the current counts each time it's asked for, and its lists are never
// stored. So they can't name books that have since been lent, or have gone out of print.
import error
import json { Json }
import sql { Row }
import server/db { Tx }
import server/http
import server/verbs { Verbs }
import ./access { ClassId, EditionId, Office, SchoolId, TitleId }
import ./catalog { Title }
import ./forecast
import ./planning/class_needs { Edition, Need }
import ./planning/lists { Allotment, Awaited, Purchase, Transfer }
import ./planning/plan { Plan, Problem, Request, Totals }
import ./planning/pool { Pool, Pooling }
import ./planning/rules { cents_spent, copies_short }
import ./scope
import ./values { Students, Year }

pub fn add_routes(edit router: http.Router<access.Bearer>) {
  // The largest districts take some seconds of CPU time, which is more than other routes may use.
  router.with(http.Options { time_limit: 2m }, slow => {
    slow.read("GET /plans/:year", show_plan)

    // The search runs before the transaction, so that it holds up nobody else's writes.
    slow.change_after("POST /plans/:year/assignments", propose, assign)
  })

  router.change("DELETE /plans/:year/assignments", release)
}

data Filter is http.Query { title_id: TitleId? }

data TitleReport is Json {
  title: Title,
  totals: Totals,
  classes: List<Allotment>,
  transfers: List<Transfer>,
  awaited: List<Awaited>,
  purchases: List<Purchase>,
  purchases_alone: List<Purchase>,
  pools: List<Pool>,
}

data Report is Json { year: Year, totals: Totals, titles: List<TitleReport> }

fn show_plan(office: Office, request: http.Request, year: Year, filter: Filter) -> Report {
  problems = db.snapshot(tx => read_problems(edit tx, office, year, filter.title_id))
  request.compute(() => report(year, problems))
}

fn report(year: Year, problems: [(Title, Problem)]) -> Report {
  // The office is shown each title's own plan, and the totals of the lists that it's shown.
  claim result.titles.size == problems.size
  claim every i, part in result.titles {
    part.title == problems[i].0 and shows(part, plan.make(problems[i].1))
  }

  claim result.totals.cost.units == result.titles.sum(part => cents_spent(part.purchases))
  claim result.totals.cost_alone.units
    == result.titles.sum(part => cents_spent(part.purchases_alone))
  claim result.totals.savings == result.totals.cost_alone - result.totals.cost
  claim result.totals.short == result.titles.sum(part => copies_short(part.classes))
  claim result.totals.awaited == result.titles.sum(part => rules.copies_awaited(part.classes))
  claim result.totals.short_alone == result.titles.sum(part => part.totals.short_alone)
  claim if problems.all(((_, problem)) => problem.is_free_to_choose()) {
    plan.shows_no_loss(result.totals)
  }

  plans = problems.map(((_, problem)) => plan.make(problem))
  titles = List.filled_by(plans.size, i => report_title(problems[i].0, plans[i]))
  Report { year, totals: plan.totals(plans), titles }
}

spec fn shows(part: TitleReport, made: Plan) -> Bool {
  part.classes == made.together.classes
    and part.transfers == made.together.transfers
    and part.awaited == made.together.awaited
    and part.pools == made.together.pools
    and part.purchases == made.together.purchases
    and part.purchases_alone == made.alone.purchases
    and plan.adds_up(part.totals, [made])
}

fn report_title(title: Title, made: Plan) -> TitleReport {
  TitleReport {
    title,
    totals: plan.totals([made]),
    classes: made.together.classes,
    transfers: made.together.transfers,
    awaited: made.together.awaited,
    purchases: made.together.purchases,
    purchases_alone: made.alone.purchases,
    pools: made.together.pools,
  }
}

// ## Assigning the editions

// A class that wasn't free only has this edition in the plan because it had it already.
data Assignment { edition_id: EditionId, was_free: Bool }

type Proposal = Map<Assignment, List<ClassId>>
data Changed is Json { classes: Int }

fn propose(
  office: Office,
  take _: http.CallKey,
  request: http.Request,
  year: Year,
  address: scope.InAddress,
  raw_body: http.Body,
  body: http.Later<scope.InBody>,
) -> Proposal {
  title_id = scope.named_title(request, address, raw_body, body)
  problems = db.snapshot(tx => read_problems(edit tx, office, year, title_id))
  request.compute(() => proposal_for(problems))
}

fn proposal_for(problems: [(Title, Problem)]) -> Proposal {
  var proposal = Proposal()
  for (_, problem) in problems {
    for i, class in plan.make(problem).together.classes {
      was_free = problem.requests[i].edition_id is none
      proposal.get_or_insert(Assignment { edition_id: class.edition_id, was_free }, [])
        .push(class.class_id)
    }
  }

  proposal
}

// Later plans keep these editions, so their lists show what's still to be moved and bought.
fn assign(office: Office, edit tx: Tx, proposal: Proposal) -> Changed {
  var classes = 0
  for assignment, ids in proposal {
    Assignment { edition_id, was_free } = assignment
    assigned = tx.execute_and_count("""
      update {access.classes(office.user)} set edition_id = {edition_id}
      where id = any({ids}) and (edition_id = {edition_id} or ({was_free} and edition_id is null))
      """)
    if assigned != ids.size {
      fail error.conflict(
        "A class changed while the plan was made. Try again.",
        code: "plan_changed",
      )
    }

    classes += assigned
  }

  Changed { classes }
}

// Lets the next plan choose afresh, except for the classes that hold books.
fn release(
  office: Office,
  edit tx: Tx,
  request: http.Request,
  year: Year,
  address: scope.InAddress,
  raw_body: http.Body,
  body: http.Later<scope.InBody>,
) -> Changed {
  title_id = scope.named_title(request, address, raw_body, body)
  rows = classes_of(edit tx, office, year, title_id)
  classes = tx.execute_and_count("""
    update {rows} set edition_id = null where edition_id is not null
    and not exists (select 1 from {access.loans(office.user)} where loan.class_id = class.id)
    """)
  Changed { classes }
}

// ## Reading a plan's inputs

fn classes_of(
  edit tx: Tx,
  office: Office,
  year: Year,
  title_id: TitleId?,
) -> sql.Writable<access.Classes, sql.Everyone> {
  rows = access.classes(office.user).where("year = {year}")
  title = catalog.find_title(edit tx, title_id else return rows)
  rows.where("title_id = {title.id}")
}

fn read_problems(
  edit tx: Tx,
  office: Office,
  year: Year,
  title_id: TitleId?,
) -> List<(Title, Problem)> {
  classes = classes_of(edit tx, office, year, title_id)
  titles = tx.all<Title>(
    "select * from {access.titles()} where id in (select title_id from {classes}) order by id"
  )
  titles.map(title => (copy title, read_problem(edit tx, office, title, year)))
}

data ClassSize is Row {
  id: ClassId,
  school_id: SchoolId,
  edition_id: EditionId?,
  students: Students,
  in_hand: Students,
}

fn read_problem(edit tx: Tx, office: Office, title: Title, year: Year) -> Problem {
  // A class may hold spare copies, but those serve no student.
  classes = tx.all<ClassSize>("""
    select id, school_id, edition_id, students, least(students, (
      select coalesce(sum(loan.copies), 0)::bigint from {access.loans(office.user)}
      where loan.class_id = class.id)) as in_hand
    from {access.classes(office.user)}
    where title_id = {title.id} and year = {year} order by school_id, id
    """)
  Problem {
    editions: catalog.editions_newest_first(edit tx, title.id).map(edition => {
      Edition { id: edition.id, price: edition.price, in_print: edition.in_print }
    }),
    books: forecast.read_forecast(edit tx, office, title.id, year).stock,
    requests: classes.map(class => class.request()),
    pooling: if title.pool_returns {
      Pooling { margin_percent: title.margin_percent }
    } else {
      none
    },
  }
}

fn ClassSize.request(self) -> Request {
  need = Need { class_id: @id, school_id: @school_id, students: @students, in_hand: @in_hand }
  Request { need, edition_id: @edition_id }
}

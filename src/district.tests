// Runs a district beside a plain model of its books. The proofs begin at the rows that the queries
// return, so this checks that those are the right rows, and that every valid record is accepted.
import keys
import random
import server/scenarios { Reply }
import ./scene { admin, books, with_server }
import ./values { Wear }

with scenarios
with Keys, keys.KeyChecks = scene.fake_keys()

// Title 1 has editions 1 and 2, and title 2 has 3 and 4.
fn title_of(edition: Int) -> Int { (edition + 1) / 2 }

data Class { id: Int, edition: Int, year: Int }

const students = 6

// The model has an item for each copy. One that's on a shelf has no class.
data Book { school: Int, edition: Int, wear: Wear, class: Class? = none }

// A copy that left a class.
data Outcome { class: Class, wear: Wear, is_returned: Bool }

data Record { id: Int, from: Book?, to: Book?, copies: Int }

data Model {
  classes: List<Class>,
  school_of: Map<Class, Int>,
  books: List<Book> = [],
  records: List<Record> = [],
}

fn set_up(edit rng: random.Rng) -> Model {
  for name in ["North", "South"] { _ = scene.new_school(name) }
  for name in ["Algebra", "Biology"] {
    title = scene.new_title(name)
    for number in [1, 2] {
      _ = scene.new_edition(title, number, price: 10 * title + number, in_print: number == 2)
    }
  }

  var school_of = Map<Class, Int>()
  for i, year in [2025, 2026, 2026, 2026, 2027, 2027, 2027] {
    (school, edition) = (rng.between(1, 2), rng.between(1, 4))
    id = scene.new_class("{i}", school, title_of(edition), year, students)
    school_of[Class { id, edition, year }] = school
  }

  Model { classes: school_of.keys(), school_of }
}

// Half of the time it's one that has been lent, so that loans are often returned in part.
fn Model.draw_pile(self, edit rng: random.Rng) -> (Class, Wear) {
  if rng.below(2) == 0 and rng.choice(@handed_out()) is some(book) and book.class is some(class) {
    return (class, book.wear)
  }

  (@classes[rng.below(@classes.size)], [Wear.good, :poor][rng.below(2)])
}

// Makes a request of one of the six kinds, and sends it again later with the same key.
fn Model.take_step(edit self, edit rng: random.Rng, key: Str) {
  (class, wear) = @draw_pile(edit rng)
  school = @school_of[class]
  (copies, other_school) = (rng.between(1, 4), 3 - school)
  shelved = Book { school, edition: class.edition, wear }
  lent = Book { ..shelved, class }
  (at_school, in_class) = ("/schools/{school}", "/classes/{class.id}")
  steps: List<(Text, Text, Book?, Book?)> = [
    ("{at_school}/receipts", "", none, shelved),
    ("{in_class}/handouts", "", shelved, lent),
    ("{in_class}/returns", `"wear_now":"poor"`, lent, Book { ..shelved, wear: :poor }),
    ("{in_class}/write-offs", `"reason":"lost"`, lent, none),
    ("{at_school}/write-offs", `"reason":"worn_out"`, shelved, none),
    (
      "{at_school}/transfers",
      "\"to_school_id\":{other_school}",
      shelved,
      Book { ..shelved, school: other_school },
    ),
  ]

  // Receipts and hand-outs are likelier, so that there's something for the others to take.
  (path, more, from, to) = steps[[0, 0, 0, 1, 1, 1, 2, 2, 3, 4, 5][rng.below(11)]]
  is_valid = @has(from, copies)
  reply = send_twice(edit rng, key, path, books(class.edition, copies, wear.name, more), is_valid)
  if is_valid {
    @move(from, to, copies)
    @records.push(Record { id: reply.int_at("id"), from, to, copies })
  }
}

// Tries to cancel one of the latest records. The model then forgets that it was ever made.
fn Model.cancel_one(edit self, edit rng: random.Rng, key: Str) {
  record = copy (rng.choice(@records.last_items(6)) else return)
  is_of_class = record.from?.class is not none or record.to?.class is not none
  has_left =
    record.from is some(book) and book.class is some(class) and @school_of[class] != book.school
  is_valid = is_of_class and not has_left and @has(record.to, record.copies)
  _ = send_twice(edit rng, key, "/movements/{record.id}/cancellation", "", is_valid)
  if is_valid {
    @move(record.to, record.from, record.copies)
    @records.retain(it => it.id != record.id)
  }
}

// Tries to move a class to the other school. No copy and no record goes with it.
fn Model.move_class(edit self, edit rng: random.Rng) {
  (class, _) = @draw_pile(edit rng)
  (school, is_valid) = (3 - @school_of[class], @held_by(class) == 0)
  reply = admin().patch("/classes/{class.id}", "\{\"school_id\":{school}}")
  expect reply.status() == (if is_valid { 200 } else { 409 })
  if is_valid { @school_of[class] = school }
}

fn send_twice(edit rng: random.Rng, key: Str, path: Str, body: Str, is_valid: Bool) -> Reply {
  pause = [0h, 0h, 23h, 25h, 24h * 400][rng.below(5)]
  client = admin().with_header("idempotency-key", key)
  first = client.post(path, body)
  scenarios.move_clock(pause)
  again = client.post(path, body)
  expect first.status() == (if is_valid { 201 } else { 409 }) and again.status() == first.status()
  first
}

fn Model.has(self, wanted: Book?, copies: Int) -> Bool {
  wanted is none or @books.count(book => book == wanted) >= copies
}

fn Model.move(edit self, from: Book?, to: Book?, copies: Int) {
  for _ in 0..copies {
    if from is some(book) {
      _ = @books.remove(@books.find(book) else panic("it was counted"))
    }

    if to is some(book) { @books.push(book) }
  }
}

// Each copy that was handed to a class.
fn Model.handed_out(self) -> List<Book> {
  var handed = List<Book>()
  for record in @records {
    if record.to is some(book) and book.class is not none { handed.grow_by(record.copies, book) }
  }

  handed
}

fn Model.outcomes(self) -> List<Outcome> {
  var outcomes = List<Outcome>()
  for record in @records {
    if record.from is some(book) and book.class is some(class) {
      outcome = Outcome { class, wear: book.wear, is_returned: record.to is not none }
      outcomes.grow_by(record.copies, outcome)
    }
  }

  outcomes
}

fn Model.held_by(self, class: Class) -> Int { @books.count(book => book.class == class) }

fn Class.is_overdue_for(self, year: Int) -> Bool { @year + 2 <= year }

// A copy that's overdue has the same outcome as one that was lost.
fn Model.rate(self, title: Int, wear: Wear, year: Int = 2027) -> Int {
  var past = @outcomes().filter(it => @held_by(it.class) == 0 or it.class.is_overdue_for(year))
  for book in @books {
    if book.class is some(class) and class.is_overdue_for(year) {
      past.push(Outcome { class, wear: book.wear, is_returned: false })
    }
  }

  past.retain(it => title_of(it.class.edition) == title and it.wear == wear)

  guess = [970, 920, 800, 500][Int(wear)]
  (100 * guess + 1000 * past.count(it => it.is_returned)) / (100 + past.size)
}

// How many of a class's copies of one wear should still come back, in thousandths of a book.
fn Model.still_expected(self, class: Class, wear: Wear) -> Int {
  rate = @rate(title_of(class.edition), wear)
  on_loan = @books.count(book => book.class == class and book.wear == wear)
  var held = 0, handed_out = 0, returned = 0
  for record in @records {
    if record.to?.class == class and record.to?.wear == wear {
      held += record.copies
      handed_out += record.copies
    } else if record.from?.class == class and record.from?.wear == wear {
      held -= record.copies
      if record.to is not none { returned += record.copies }
    }

    if held == 0 { (handed_out, returned) = (0, 0) }
  }

  max(0, min(on_loan * rate, handed_out * rate - returned * 1000))
}

// For each school and edition that has books: those on the shelf, on loan and expected back.
fn Model.stock(self, title: Int) -> List<List<Int>> {
  var rows = List<List<Int>>()
  for school in [1, 2] {
    for edition in [2 * title - 1, 2 * title] {
      here = @books.filter(book => book.school == school and book.edition == edition)
      due = @classes.filter(it => {
        @school_of[it] == school and it.edition == edition and it.year == 2026
      })

      shelved = here.count(book => book.class is none)
      expected = due.sum(class => Wear.all.sum(wear => @still_expected(class, wear))) / 1000
      if not here.is_empty() {
        rows.push([school, edition, shelved, here.size - shelved, expected])
      }
    }
  }

  rows
}

fn numbers(reply: Reply, list: Str, fields: [Str]) -> List<List<Int>> {
  List.filled_by(
    reply.int_at("{list}.size"),
    i => fields.map(it => reply.int_at("{list}.{i}.{it}")),
  )
}

fn rates(title: Int, year: Int) -> List<Int> {
  forecast = admin().get("/titles/{title}/forecasts/{year}")
  numbers(forecast, "return_rates", ["usable_per_thousand"]).map(row => row[0])
}

fn Model.check_title(self, title: Int) {
  forecast = admin().get("/titles/{title}/forecasts/2027")
  counts: List<Str> = ["school_id", "edition_id", "on_shelf", "on_loan", "expected_back"]
  expect numbers(forecast, "stock", counts).sorted() == @stock(title)
  for year in 2026..=2028 {
    expect rates(title, year) == Wear.all.map(wear => @rate(title, wear, year))
  }

  plan = admin().get("/plans/2027?title_id={title}")
  classes = @classes.filter(class => class.year == 2027 and title_of(class.edition) == title)
  if classes.is_empty() {
    expect plan.json_at("titles") == "[]"
    return
  }

  sizes: List<Str> = ["class_id", "school_id", "students", "in_hand", "edition_id"]
  planned = numbers(plan, "titles.0.classes", sizes).sorted()
  expect planned.size == classes.size
  for i, class in classes {
    expect planned[i][..4]
      == [class.id, @school_of[class], students, min(@held_by(class), students)]
    expect @held_by(class) == 0 or planned[i][4] == class.edition
  }

  for list in ["titles.0.purchases", "titles.0.purchases_alone"] {
    for i in 0..plan.int_at("{list}.size") {
      expect plan.int_at("{list}.{i}.edition_id") == 2 * title
      expect plan.json_at("{list}.{i}.price") == "{10 * title + 2}.00"
    }
  }

  transfers = numbers(plan, "titles.0.transfers", ["from_school_id", "edition_id", "copies"])
  for row in transfers {
    shelved = @books.count(it => [it.school, it.edition] == row[..2] and it.class is none)
    expect row[2] <= shelved
  }
}

// Has the title pool its returns for one plan, whose pools should follow from the model's stock.
fn Model.check_pools(self, title: Int, percent: Int) {
  _ = admin().patch("/titles/{title}", "\{\"pool_returns\":true,\"margin_percent\":{percent}}")
  plan = admin().get("/plans/2027?title_id={title}")
  _ = admin().patch("/titles/{title}", `{"pool_returns":false}`)
  if plan.json_at("titles") == "[]" { return }

  fields: List<Str> = ["school_id", "edition_id", "students", "in_hand", "awaited"]
  planned = numbers(plan, "titles.0.classes", fields)
  var pools = List<List<Int>>()
  for edition in [2 * title - 1, 2 * title] {
    var expected = 0, spare = 0, lacking = 0, shelved = 0
    for school in [1, 2] {
      row = @stock(title).first_where(it => it[..2] == [school, edition])
      (on_shelf, due) = if row is some(it) { (it[2], it[4]) } else { (0, 0) }
      needed = planned.filter(it => it[..2] == [school, edition]).sum(it => it[2] - it[3])
      expected += due
      spare += max(due - needed, 0)
      lacking += max(needed - due, 0)
      shelved += on_shelf
    }

    margin = (expected * percent + 99) / 100
    awaited = max(min(lacking - shelved, spare - margin), 0)
    expect planned.filter(it => it[1] == edition).sum(it => it[4]) == awaited
    if expected > 0 { pools.push([edition, expected, spare, margin, awaited]) }
  }

  counts: List<Str> = ["edition_id", "expected_back", "spare", "margin", "awaited"]
  expect numbers(plan, "titles.0.pools", counts) == pools
}

// Writes off every copy that's on loan. No rate for which one is overdue should change (rule 16).
fn Model.check_write_offs(self) {
  for book in @books {
    class = book.class else continue
    (title, first_year) = (title_of(class.edition), class.year + 2)
    years = [first_year, first_year + 1]
    before = years.map(year => rates(title, year))
    body = books(class.edition, 1, book.wear.name, `"reason":"lost"`)
    expect admin().post("/classes/{class.id}/write-offs", body).status() == 201
    expect years.map(year => rates(title, year)) == before
  }
}

type Seed = u8 where it < 32

test "forecasts and plans agree with a list of every copy, and a retry records nothing" (
  seed: Seed,
) {
  set_time_limit(5m)
  with_server(() => {
    var rng = random.new(seed), model = set_up(edit rng)
    for step in 1..=80 {
      model.take_step(edit rng, "step {step}")
      if rng.below(4) == 0 { model.cancel_one(edit rng, "undo {step}") }
      if rng.below(4) == 0 { model.move_class(edit rng) }
      if step % 20 == 0 {
        for title in [1, 2] {
          model.check_title(title)
          model.check_pools(title, percent: [0, 2, 30][seed % 3])
        }
      }
    }

    model.check_write_offs()
  })
}

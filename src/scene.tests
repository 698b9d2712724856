// Helpers for scenes, which run the real server beside an empty database.
import json
import keys { FakeKeys }
import sql
import tasks
import server/db { Schema }
import server/scenarios { Reply, TestClient, as_user }
import server/test_db
import ./database
import ./main

const admin_token: Str = "the admin's token for tests"

// The test database accepts any client, so its password is empty.
pub fn fake_keys() -> FakeKeys {
  FakeKeys.with_keys([("DATABASE_URL", "".bytes), ("ADMIN_TOKEN", admin_token.bytes)])
}

pub fn with_server(scene: fn()) { test_db.run(main.main, database.Migrations.steps, scene) }

pub fn with_token(name: Str, token: Str) -> TestClient {
  as_user(name).with_header("authorization", "Bearer {token}")
}

pub fn admin() -> TestClient { with_token("admin", admin_token) }

pub fn named(name: Str) -> Text { json.object().put("name", name).finish() }

pub fn new_school(name: Str) -> Int { admin().post("/schools", named(name)).int_at("id") }

pub fn new_teacher(name: Str, school: Int) -> TestClient {
  body = json.object().put("name", name).put("role", "teacher").put("school_id", school).finish()
  id = admin().post("/accounts", body).int_at("id")
  with_token(name, admin().post("/accounts/{id}/token", "").text_at("token"))
}

pub fn new_title(name: Str) -> Int { admin().post("/titles", named(name)).int_at("id") }

pub fn new_edition(title: Int, number: Int, price: Int = 50, in_print: Bool = true) -> Int {
  body = json.object()
    .put("title_id", title)
    .put("number", number)
    .put("price", price)
    .put("in_print", in_print)
    .finish()
  admin().post("/editions", body).int_at("id")
}

pub fn class_body(name: Str, school: Int, title: Int, year: Int, students: Int) -> Text {
  json.object()
    .put("name", name)
    .put("school_id", school)
    .put("title_id", title)
    .put("year", year)
    .put("students", students)
    .finish()
}

pub fn new_class(name: Str, school: Int, title: Int, year: Int = 2027, students: Int = 30) -> Int {
  admin().post("/classes", class_body(name, school, title, year, students)).int_at("id")
}

// ## The usual district

pub const north = 1
pub const south = 2
pub const algebra = 1

// Adds those schools and that title, whose edition 1 costs 50 and edition 2 costs 60. An edition's
// id is its number.
pub fn set_up_district(editions_in_print: [Int] = [1, 2]) {
  expect (new_school("North"), new_school("South"), new_title("Algebra")) == (north, south, algebra)
  for (number, price) in [(1, 50), (2, 60)] {
    expect new_edition(algebra, number, price, editions_in_print.has(number)) == number
  }
}

// ## Recording books

// The body of a request about some copies. `more` has any other members, as JSON.
pub fn books(edition: Int, copies: Int, wear: Str = "good", more: Str = "") -> Text {
  body = json.object().put("edition_id", edition).put("wear", wear).put("copies", copies).finish()
  if more.is_empty() { body } else { body.replace("}", ",{more}}") }
}

// Returns the new record's id, as do the helpers that call it.
pub fn record(path: Str, body: Str) -> ignorable Int {
  reply = admin().post(path, body)
  expect reply.status() == 201
  reply.int_at("id")
}

pub fn receive(school: Int, edition: Int, copies: Int, wear: Str = "good") -> ignorable Int {
  record("/schools/{school}/receipts", books(edition, copies, wear))
}

pub fn hand_out(class: Int, edition: Int, copies: Int, wear: Str = "good") -> ignorable Int {
  record("/classes/{class}/handouts", books(edition, copies, wear))
}

// The school receives these copies, and hands them straight to its class. Returns the hand-out's
// id.
pub fn lend(
  school: Int,
  class: Int,
  edition: Int,
  copies: Int,
  wear: Str = "good",
) -> ignorable Int {
  receive(school, edition, copies, wear)
  hand_out(class, edition, copies, wear)
}

// The class returns copies that were good when they went out.
pub fn take_back(class: Int, edition: Int, copies: Int, now: Str = "good") -> ignorable Int {
  record("/classes/{class}/returns", books(edition, copies, more: "\"wear_now\":\"{now}\""))
}

pub fn lose(class: Int, edition: Int, copies: Int) -> ignorable Int {
  record("/classes/{class}/write-offs", books(edition, copies, more: `"reason":"lost"`))
}

pub fn cancel_record(client: TestClient, id: Int) -> Reply {
  client.post("/movements/{id}/cancellation", "")
}

// ## Reading

pub fn get_plan() -> Reply { admin().get("/plans/2027") }

pub fn get_forecast(year: Int = 2027) -> Reply { admin().get("/titles/{algebra}/forecasts/{year}") }

pub fn good_rate(year: Int = 2027) -> Int {
  get_forecast(year).int_at("return_rates.1.usable_per_thousand")
}

pub fn bodies(paths: [Str]) -> List<Text> { paths.map(path => copy admin().get(path).body) }

// Each pile in a list of shelves or loans, as in "30 good".
pub fn piles(path: Str) -> List<Text> {
  reply = admin().get(path)
  List.filled_by(reply.int_at("items.size"), i => {
    "{reply.int_at("items.{i}.copies")} {reply.text_at("items.{i}.wear")}"
  })
}

// Each class's edition and where its copies come from, as in "edition 2: 90 awaited, 5 purchased".
pub fn classes(plan: Reply, title: Int = 0) -> List<Text> {
  sources: List<Str> = ["in_hand", "from_school", "transferred", "awaited", "purchased", "short"]
  List.filled_by(plan.int_at("titles.{title}.classes.size"), i => {
    class = "titles.{title}.classes.{i}"
    used = sources.filter(source => plan.int_at("{class}.{source}") > 0)
    counts = used.map(source => "{plan.int_at("{class}.{source}")} {source}")
    "edition {plan.int_at("{class}.edition_id")}: {counts.join(", ")}"
  })
}

// The cost together and alone.
pub fn costs(plan: Reply) -> (Text, Text) {
  (plan.json_at("totals.cost"), plan.json_at("totals.cost_alone"))
}

// ## Requests that are refused, or that overlap

// Returns the reply, once it has seen that the request changed no class, count or record.
pub fn without_change(request: fn() -> Reply) -> Reply {
  lists: List<Str> = ["/classes", "/shelves", "/loans", "/movements"]
  before = bodies(lists)
  reply = request()
  expect bodies(lists) == before
  reply
}

pub fn expect_conflict(code: Str, request: fn() -> Reply) {
  reply = without_change(request)
  expect reply.status() == 409 and reply.text_at("code") == code
}

// Sends the second request this long after the first. The database is slow, so that there's time
// between a request's reads and its writes.
pub fn overlap<T: Owned>(
  delay: Duration,
  first: concurrent fn() -> Reply,
  second: concurrent fn() -> T,
) -> (Reply, T) {
  scenarios.set_peer("sql", :slow(10ms))
  replies = tasks.all(first, () => {
    scenarios.wait(delay)
    second()
  })

  scenarios.set_peer("sql", :ok)
  replies
}

// ## Going around the server

// Sends these in one transaction, as another program might. Returns "saved", or else the code with
// which the database refused them.
pub fn try_sql(statements: [sql.Statement]) -> Text {
  with db.Pool = db.new_pool(), db.Db = test_db.of_scene() {
    db.transaction(tx => for statement in statements { tx.execute(statement) }) catch e {
      return "{e.code}"
    }
  }

  "saved"
}

pub const breaks_foreign_key: Str = "23503"
pub const breaks_check: Str = "23514"

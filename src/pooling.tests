// Plans for a title that pools its returns, through the server.
import keys
import server/scenarios { Reply }
import ./scene {
  admin, algebra, books, classes, costs, get_forecast, get_plan, new_class, new_edition, new_title,
  north, receive, set_up_district, south, with_server,
}

with scenarios
with Keys, keys.KeyChecks = scene.fake_keys()

fn change_settings(body: Str) {
  expect admin().patch("/titles/{algebra}", body).status() == 200
}

fn start_pooling() { change_settings(`{"pool_returns":true}`) }
fn set_margin(percent: Int) { change_settings("\{\"margin_percent\":{percent}}") }

// Returns the class that holds the copies.
fn lend_to_new_class(
  school: Int,
  edition: Int,
  copies: Int,
  year: Int = 2026,
  title: Int = algebra,
) -> Int {
  class = new_class("Borrowers", school, title, year, copies)
  scene.lend(school, class, edition, copies)
  class
}

fn set_up_pooling() {
  set_up_district(editions_in_print: [2])
  start_pooling()
}

// South lends 100 of edition 2, and North has a class of 95. Algebra doesn't pool yet. Returns
// South's class.
fn set_up_spring() -> Int {
  set_up_district(editions_in_print: [2])
  _ = new_class("7A", north, algebra, students: 95)
  lend_to_new_class(south, 2, 100)
}

// The copies expected back, spare, held back and awaited, of the only pool.
fn pool(plan: Reply) -> List<Int> {
  expect plan.int_at("titles.0.pools.size") == 1
  fields: List<Str> = ["expected_back", "spare", "margin", "awaited"]
  fields.map(field => plan.int_at("titles.0.pools.0.{field}"))
}

fn has_no_pool(plan: Reply, title: Int = 0) -> Bool {
  plan.json_at("titles.{title}.awaited") == "[]"
    and plan.json_at("titles.{title}.pools") == "[]"
    and plan.int_at("titles.{title}.totals.awaited") == 0
}

test "once a title pools, a class awaits another school's returns, less the margin" {
  with_server(() => {
    _ = set_up_spring()
    (before, forecast) = (get_plan(), get_forecast().body)
    expect classes(before) == ["edition 2: 95 purchased"] and has_no_pool(before)
    expect costs(before) == ("5700.00", "5700.00")

    start_pooling()
    plan = get_plan()
    expect plan.json_at("titles.0.title")
      == `{"id":1,"name":"Algebra","pool_returns":true,"margin_percent":2}`
    expect classes(plan) == ["edition 2: 90 awaited, 5 purchased"]
    expect plan.json_at("totals")
      == `{"cost":300.00,"cost_alone":5700.00,"savings":5400.00,"short":0,"short_alone":0,`
        + `"awaited":90}`
    expect plan.json_at("titles.0.totals") == plan.json_at("totals")
    expect plan.json_at("titles.0.transfers") == "[]"
    expect plan.json_at("titles.0.awaited") == `[{"school_id":1,"edition_id":2,"copies":90}]`
    expect plan.json_at("titles.0.pools")
      == `[{"edition_id":2,"expected_back":92,"spare":92,"margin":2,"awaited":90}]`
    expect plan.json_at("titles.0.purchases_alone") == before.json_at("titles.0.purchases_alone")
    expect get_forecast().body == forecast

    set_margin(0)
    expect classes(get_plan()) == ["edition 2: 92 awaited, 3 purchased"]
    set_margin(100)
    expect classes(get_plan()) == ["edition 2: 95 purchased"]
  })
}

test "an awaited copy is only transferred once it's back on a shelf" {
  with_server(() => {
    borrowers = set_up_spring()
    start_pooling()
    scene.take_back(borrowers, 2, 60)
    plan = get_plan()
    expect classes(plan) == ["edition 2: 60 transferred, 31 awaited, 4 purchased"]
    expect plan.json_at("titles.0.transfers")
      == `[{"edition_id":2,"from_school_id":2,"to_school_id":1,"copies":60}]`
    too_many = books(2, 61, more: `"to_school_id":1`)
    expect admin().post("/schools/{south}/transfers", too_many).status() == 409

    scene.take_back(borrowers, 2, 30)
    scene.lose(borrowers, 2, 10)
    expect classes(get_plan()) == ["edition 2: 90 transferred, 5 purchased"]
    expect has_no_pool(get_plan())
  })
}

test "a school's own class comes before the pool and its margin" {
  with_server(() => {
    set_up_pooling()
    _ = lend_to_new_class(south, 2, 100)
    receive(south, 2, 10)
    own = new_class("7A", south, algebra, students: 50)
    _ = new_class("7A", north, algebra, students: 60)
    plan = get_plan()
    expect classes(plan)
      == ["edition 2: 10 transferred, 40 awaited, 10 purchased", "edition 2: 50 from_school"]
    expect costs(plan) == ("600.00", "3600.00") and pool(plan) == [92, 42, 2, 40]

    set_margin(10)
    expect classes(get_plan())[0] == "edition 2: 10 transferred, 32 awaited, 18 purchased"
    _ = admin().patch("/classes/{own}", `{"students":91}`)
    expect classes(get_plan())
      == ["edition 2: 10 transferred, 50 purchased", "edition 2: 91 from_school"]
    expect pool(get_plan()) == [92, 1, 10, 0]
  })
}

test "an edition that's out of print is awaited, and a class that's assigned it keeps it" {
  with_server(() => {
    set_up_pooling()
    east = scene.new_school("East")
    (_, easts) = (lend_to_new_class(south, 1, 20), lend_to_new_class(east, 1, 20))
    class = new_class("7A", north, algebra, students: 36)
    plan = get_plan()
    expect classes(plan) == ["edition 2: 36 purchased"] and costs(plan).0 == "2160.00"
    expect pool(plan) == [36, 36, 1, 0]

    _ = admin().patch("/classes/{class}", `{"students":35}`)
    expect classes(get_plan()) == ["edition 1: 35 awaited"] and costs(get_plan()).0 == "0.00"

    expect admin().post("/plans/2027/assignments", "").int_at("classes") == 1
    scene.lose(easts, 1, 10)
    expect classes(get_plan()) == ["edition 1: 26 awaited, 9 short"]
    expect get_plan().json_at("titles.0.purchases") == "[]"

    entered = admin().get("/classes").body
    change_settings(`{"pool_returns":false}`)
    expect classes(get_plan()) == ["edition 1: 35 short"] and has_no_pool(get_plan())
    expect admin().get("/classes").body == entered
  })
}

test "a plan would rather transfer an older edition than await a newer one" {
  with_server(() => {
    set_up_pooling()
    east = scene.new_school("East")
    _ = lend_to_new_class(south, 2, 100)
    receive(east, 1, 30, "poor")
    _ = new_class("7A", north, algebra)
    expect classes(get_plan()) == ["edition 1: 30 transferred"]

    worn_out = books(1, 1, "poor", `"reason":"worn_out"`)
    expect admin().post("/schools/{east}/write-offs", worn_out).status() == 201
    expect classes(get_plan()) == ["edition 2: 30 awaited"]
    expect get_plan().json_at("titles.0.transfers") == "[]"
  })
}

test "a small pool goes to the school that was entered first, and has no overdue loan in it" {
  with_server(() => {
    set_up_pooling()
    east = scene.new_school("East")
    _ = lend_to_new_class(east, 2, 50)
    scene.lend(east, new_class("7A", east, algebra, 2025), 2, 50, "fair")  // Good keeps its rate.
    receive(east, 2, 10)
    _ = new_class("7A", south, algebra)
    for name in ["7A", "7B"] { _ = new_class(name, north, algebra, students: 20) }
    plan = get_plan()
    expect [0, 1, 2].map(i => plan.int_at("titles.0.classes.{i}.class_id")) == [4, 5, 3]
    expect classes(plan) == [
      "edition 2: 10 transferred, 10 awaited",
      "edition 2: 20 awaited",
      "edition 2: 15 awaited, 15 purchased",
    ]
    expect costs(plan) == ("900.00", "4200.00")
    expect plan.json_at("titles.0.awaited")
      == `[{"school_id":1,"edition_id":2,"copies":30},{"school_id":2,"edition_id":2,"copies":15}]`
  })
}

test "only the title that pools awaits anything, before a restart and after" {
  with_server(() => {
    _ = set_up_spring()
    start_pooling()
    biology = new_title("Biology")
    _ = lend_to_new_class(south, new_edition(biology, 1, price: 60), 100, title: biology)
    _ = new_class("7A", north, biology, students: 95)
    plan = get_plan()
    expect plan.int_at("totals.awaited") == 90 and plan.int_at("titles.0.totals.awaited") == 90
    expect classes(plan, 1) == ["edition 3: 95 purchased"] and has_no_pool(plan, 1)
    expect costs(plan) == ("6000.00", "11400.00")

    scenarios.kill()
    scenarios.start([])
    expect get_plan().body == plan.body
  })
}

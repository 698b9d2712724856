// Moving a class to another school.
import keys
import tasks
import server/scenarios { Reply, TestClient }
import ./scene {
  admin, algebra, bodies, books, cancel_record, classes, costs, expect_conflict, get_plan, lend,
  new_class, new_edition, new_teacher, north, overlap, piles, receive, set_up_district, south,
  take_back, with_server, without_change,
}

with scenarios
with Keys, keys.KeyChecks = scene.fake_keys()

// Class 1 is North's 7A.
fn set_up(students: Int = 30) {
  set_up_district(editions_in_print: [2])
  _ = new_class("7A", north, algebra, students: students)
}

fn change_7a(body: Str) -> Reply { admin().patch("/classes/1", body) }
fn move_7a(school: Int) -> Reply { change_7a("\{\"school_id\":{school}}") }

test "a moved class is the same class, in the lists and the plan of its new school" {
  with_server(() => {
    set_up()
    receive(south, 1, 30)
    expect get_plan().json_at("titles.0.transfers")
      == `[{"edition_id":1,"from_school_id":2,"to_school_id":1,"copies":30}]`
    expect costs(get_plan()) == ("0.00", "1800.00")

    stock = bodies(["/shelves", "/movements"])
    moved = move_7a(south)
    expect moved.status() == 200
    expect moved.body == `{"id":1,"school_id":2,"title_id":1,"year":2027,"name":"7A","students":30}`
    for is_restarted in [false, true] {
      if is_restarted { scenarios.start([]) }
      plan = get_plan()
      expect classes(plan) == ["edition 1: 30 from_school"]
      expect plan.int_at("titles.0.classes.0.school_id") == south
      expect plan.json_at("titles.0.transfers") == "[]"
      expect costs(plan) == ("0.00", "0.00") and plan.json_at("totals.savings") == "0.00"
      expect admin().get("/classes?school_id={south}").json_at("items") == "[{moved.body}]"
      expect admin().get("/classes?school_id={north}").json_at("items") == "[]"
      expect bodies(["/shelves", "/movements"]) == stock
    }
  })
}

test "a moved class is for the new school's teachers, and not the old one's" {
  with_server(() => {
    set_up()
    receive(south, 1, 30)
    (ann, bo) = (new_teacher("ann", north), new_teacher("bo", south))
    moved = move_7a(south)
    expect ann.get("/classes").json_at("items") == "[]"
    expect ann.post("/classes/1/handouts", books(1, 30)).status() == 404
    expect bo.get("/classes").json_at("items") == "[{moved.body}]"
    expect bo.post("/classes/1/handouts", books(1, 30)).status() == 201
    expect piles("/loans?school_id={south}") == ["30 good"] and piles("/shelves") == []
  })
}

test "a moved class keeps its edition, and its place in line for scarce copies" {
  with_server(() => {
    set_up()
    _ = new_class("7B", south, algebra)
    for id in [1, 2] { _ = admin().patch("/classes/{id}", `{"edition_id":1}`) }
    receive(south, 1, 40)
    expect classes(get_plan())
      == ["edition 1: 10 transferred, 20 short", "edition 1: 30 from_school"]

    expect move_7a(south).int_at("edition_id") == 1
    plan = get_plan()
    expect classes(plan) == ["edition 1: 30 from_school", "edition 1: 10 from_school, 20 short"]
    expect plan.int_at("titles.0.classes.0.class_id") == 1
    expect plan.json_at("titles.0.transfers") == "[]"
  })
}

test "a moved class counts on its new school's returns, and no longer awaits them" {
  with_server(() => {
    set_up(students: 95)
    _ = admin().patch("/titles/{algebra}", `{"pool_returns":true,"margin_percent":2}`)
    lend(south, new_class("7A", south, algebra, 2026, 100), 2, 100)
    expect classes(get_plan()) == ["edition 2: 90 awaited, 5 purchased"]

    expect move_7a(south).status() == 200
    plan = get_plan()
    expect classes(plan) == ["edition 2: 92 from_school, 3 purchased"]
    expect plan.json_at("titles.0.purchases")
      == `[{"school_id":2,"edition_id":2,"price":60.00,"copies":3}]`
    expect plan.json_at("totals.cost") == "180.00" and plan.json_at("titles.0.awaited") == "[]"
    expect plan.json_at("titles.0.pools")
      == `[{"edition_id":2,"expected_back":92,"spare":0,"margin":2,"awaited":0}]`
  })
}

test "a class can only join its namesake's school under another name" {
  with_server(() => {
    set_up()
    _ = new_class("7A", south, algebra)
    expect_conflict("name_taken", () => move_7a(south))
    expect_conflict("name_taken", () => change_7a(`{"school_id":2,"students":25}`))
    moved = change_7a(`{"school_id":2,"name":"7C","students":25}`)
    expect moved.status() == 200
    expect moved.body == `{"id":1,"school_id":2,"title_id":1,"year":2027,"name":"7C","students":25}`
    expect_conflict("name_taken", () => change_7a(`{"name":"7A"}`))
  })
}

test "a name of another year or title is no obstacle, and a class can move back" {
  with_server(() => {
    set_up()
    biology = scene.new_title("Biology")
    _ = new_edition(biology, 1)
    _ = (new_class("7A", south, algebra, year: 2028), new_class("7A", south, biology))
    at_first = bodies(["/classes", "/plans/2027"])
    for school in [south, south, north] {
      moved = move_7a(school)
      expect moved.status() == 200 and moved.int_at("school_id") == school
    }

    expect bodies(["/classes", "/plans/2027"]) == at_first
  })
}

test "a move that's refused changes nothing else that it names" {
  with_server(() => {
    set_up()
    _ = new_edition(scene.new_title("Biology"), 1)
    refusals: List<(Str, Int)> = [
      (`"school_id":null`, 400),
      (`"school_id":"South"`, 400),
      (`"school_id":"2"`, 400),
      (`"school_id":2.5`, 400),
      (`"school_id":99`, 404),
      (`"school_id":0`, 404),
      (`"school_id":-1`, 404),
      (`"school_id":2,"year":2028`, 400),
      (`"school_id":2,"title_id":2`, 400),
      (`"school_id":2,"name":""`, 400),
      (`"school_id":2,"edition_id":99`, 404),
      (`"school_id":2,"edition_id":3`, 409),
    ]
    for (members, status) in refusals {
      expect without_change(() => change_7a("\{\"students\":25,{members}}")).status() == status
    }

    for teacher in [new_teacher("ann", north), new_teacher("bo", south)] {
      expect without_change(() => teacher.patch("/classes/1", `{"students":25,"school_id":2}`))
          .status()
        == 403
    }
  })
}

test "a class only moves once it holds no books, so that no loan changes schools" {
  with_server(() => {
    set_up()
    lend(north, 1, 1, 30)
    take_back(1, 1, 29)
    expect_conflict("books_on_loan", () => change_7a(`{"school_id":2,"students":25}`))
    expect scene.try_sql(["update class set school_id = 2"]) == scene.breaks_foreign_key
    expect change_7a(`{"school_id":1,"students":25}`).int_at("students") == 25

    scene.lose(1, 1, 1)
    paths: List<Str> = ["/shelves", "/movements", "/titles/1/forecasts/2028"]
    before = bodies(paths)
    moved = change_7a(`{"school_id":2,"edition_id":2}`)
    expect moved.int_at("school_id") == south and moved.int_at("edition_id") == 2
    expect bodies(paths) == before
  })
}

// ## The records that a class leaves behind

// 7A moves to South with no books. Returns the ids of its hand-out, return and write-off at North.
fn move_after_a_loan() -> (Int, Int, Int) {
  set_up()
  records = (lend(north, 1, 1, 30), take_back(1, 1, 20), scene.lose(1, 1, 10))
  expect move_7a(south).status() == 200
  records
}

// North's teacher gets the same replies whatever the class now holds, so they learn nothing of it.
test "a moved class's records stay with its old school, and can't be cancelled" {
  edition_at_south = each(none, some(1), some(2))
  with_server(() => {
    (handout, returned, lost) = move_after_a_loan()
    (ann, bo) = (new_teacher("ann", north), new_teacher("bo", south))
    expect bo.get("/movements").json_at("items") == "[]"
    _ = change_7a(`{"edition_id":null}`)
    if edition_at_south is some(edition) { lend(south, 1, edition, 30) }

    expect ann.get("/movements").int_at("items.size") == 4
    for client in [admin(), ann] {
      expect_conflict("not_on_loan", () => cancel_record(client, handout))
      for id in [returned, lost] {
        expect_conflict("other_school", () => cancel_record(client, id))
      }
    }

    for id in [handout, returned, lost] {
      expect without_change(() => cancel_record(bo, id)).status() == 404
    }
  })
}

test "once a class moves back, its records can be cancelled again" {
  with_server(() => {
    (handout, returned, lost) = move_after_a_loan()
    expect move_7a(north).status() == 200
    ann = new_teacher("ann", north)
    for id in [lost, returned, handout] { expect cancel_record(ann, id).status() == 201 }
    expect piles("/shelves?school_id={north}") == ["30 good"] and piles("/loans") == []
  })
}

test "the old school's retry gets its first reply, and records nothing" {
  with_server(() => {
    set_up()
    receive(north, 1, 30)
    ann = new_teacher("ann", north).with_header("idempotency-key", "k")
    first = ann.post("/classes/1/handouts", books(1, 30))
    take_back(1, 1, 30)
    expect move_7a(south).status() == 200
    for pause in [1h, 72h] {
      scenarios.move_clock(pause)
      again = without_change(() => ann.post("/classes/1/handouts", books(1, 30)))
      expect again.status() == 201 and again.body == first.body
    }
  })
}

test "an estimate leaves out what a moved class returned at its old school" {
  with_server(() => {
    set_up()
    lend(north, 1, 1, 100)
    take_back(1, 1, 100)
    expect move_7a(south).status() == 200
    lend(south, 1, 1, 30)
    expect scene.get_forecast(2028).json_at("stock.1")
      == `{"school_id":2,"edition_id":1,"on_shelf":0,"on_loan":30,"expected_back":27}`
  })
}

// ## Requests that overlap

test "when a move overlaps a loan from the old school, just one of them happens" {
  (is_cancellation, delay) = (each(false, true), 30ms * each(0..6))
  with_server(() => {
    set_up()
    lend(north, 1, 1, 30)
    returned = take_back(1, 1, 30)
    ann = new_teacher("ann", north)
    (lent, moved) = overlap(
      delay,
      () => if is_cancellation {
        cancel_record(ann, returned)
      } else {
        ann.post("/classes/1/handouts", books(1, 30))
      },
      () => move_7a(south),
    )

    school = admin().get("/classes").int_at("items.0.school_id")
    if moved.status() == 200 {
      expect school == south and piles("/loans") == [] and piles("/shelves") == ["30 good"]
      expect lent.status() == (if is_cancellation { 409 } else { 404 })
    } else {
      expect school == north and piles("/loans") == ["30 good"] and piles("/shelves") == []
      expect moved.text_at("code") == "books_on_loan" and lent.status() == 201
    }
  })
}

test "when several classes want one name at a school at once, one gets it" {
  with_server(() => {
    set_up()
    _ = (new_class("7A", scene.new_school("East"), algebra), new_class("7B", south, algebra))
    requests: List<Str> = [`{"school_id":2}`, `{"school_id":2}`, `{"name":"7A"}`]
    replies = tasks.map_index(3, i => admin().patch("/classes/{i + 1}", requests[i]))
    expect replies.map(reply => reply.status()).sorted() == [200, 409, 409]
    expect replies.count(reply => reply.contains("name_taken")) == 2
  })
}

test "a plan that overlaps a move is the one from before it or the one from after" {
  with_server(() => {
    set_up()
    receive(south, 1, 30)
    before = get_plan().body
    _ = move_7a(south)
    after = get_plan().body
    for step in 0..10 {
      _ = move_7a(north)
      (plan, moved) = overlap(20ms * step, get_plan, () => move_7a(south))
      expect moved.status() == 200 and (plan.body == before or plan.body == after)
    }
  })
}

test "an assignment that overlaps a move leaves the class moved and assigned" {
  with_server(() => {
    set_up()
    for step in 0..10 {
      _ = change_7a(`{"school_id":1,"edition_id":null}`)
      (assigned, moved) = overlap(
        30ms * step,
        () => admin().post("/plans/2027/assignments", ""),
        () => move_7a(south),
      )

      expect assigned.int_at("classes") == 1 and moved.status() == 200
      class = admin().get("/classes")
      expect class.int_at("items.0.school_id") == south and class.int_at("items.0.edition_id") == 2
    }
  })
}

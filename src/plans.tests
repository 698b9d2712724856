import keys
import tasks
import server/scenarios { Reply }
import ./scene {
  admin, books, get_plan, lend, new_class, new_edition, new_school, new_title, receive, with_server,
}

with scenarios
with Keys, keys.KeyChecks = scene.fake_keys()

// Each school has a class of 30, with the school's id. There are 30 copies of edition 1, which is
// out of print, and 26 of edition 2, which costs 50.
fn set_up() {
  algebra = new_title("Algebra")
  _ = (new_edition(algebra, 1, in_print: false), new_edition(algebra, 2))
  for name in ["North", "South"] { _ = new_class("7A", new_school(name), algebra) }
  for (school, edition, copies) in [(1, 1, 20), (1, 2, 6), (2, 1, 10), (2, 2, 20)] {
    receive(school, edition, copies)
  }
}

test "a plan assigns editions, and lists transfers, purchases and savings" {
  with_server(() => {
    set_up()
    reply = get_plan()
    expect reply.json_at("totals")
      == `{"cost":200.00,"cost_alone":1700.00,"savings":1500.00,"short":0,"short_alone":0,"awaited":0}`
    expect reply.json_at("titles.0.classes.1")
      == `{"class_id":2,"school_id":2,"edition_id":2,"students":30,"in_hand":0,`
        + `"from_school":20,"transferred":6,"awaited":0,"purchased":4,"short":0}`
    expect reply.json_at("titles.0.transfers")
      == `[{"edition_id":1,"from_school_id":2,"to_school_id":1,"copies":10},`
        + `{"edition_id":2,"from_school_id":1,"to_school_id":2,"copies":6}]`
    expect reply.json_at("titles.0.purchases")
      == `[{"school_id":2,"edition_id":2,"price":50.00,"copies":4}]`
    expect scene.new_teacher("ann", 1).get("/plans/2027").status() == 403
  })
}

test "an edition that goes out of print is no longer bought, and the class is reported short" {
  with_server(() => {
    set_up()
    _ = admin().patch("/editions/2", `{"in_print":false}`)
    reply = get_plan()
    expect reply.json_at("titles.0.purchases") == "[]"
    expect reply.int_at("titles.0.classes.1.short") == 4 and reply.int_at("totals.short") == 4
  })
}

test "books leave the transfer list when they're lent, and rejoin it when they're back" {
  with_server(() => {
    set_up()
    _ = admin().patch("/classes/1", `{"edition_id":1}`)
    borrower = new_class("7A", 2, 1, year: 2026)
    _ = admin().post("/classes/{borrower}/handouts", books(1, 10))
    expect get_plan().json_at("titles.0.transfers")
      == `[{"edition_id":2,"from_school_id":1,"to_school_id":2,"copies":6}]`
    expect get_plan().int_at("titles.0.classes.0.short") == 10

    _ = admin().post("/classes/{borrower}/returns", books(1, 9, more: `"wear_now":"fair"`))
    expect get_plan().int_at("titles.0.transfers.0.copies") == 9
    expect get_plan().int_at("titles.0.classes.0.short") == 1
  })
}

test "a school's expected returns lower what it has to buy" {
  with_server(() => {
    set_up()
    lend(2, new_class("7A", 2, 1, year: 2026), 2, 6, "poor")
    expect get_plan().int_at("titles.0.purchases.0.copies") == 1
  })
}

test "a class that already has its books keeps them, and its spare copies too" {
  with_server(() => {
    set_up()
    lend(1, 1, 2, 35)
    reply = get_plan()
    expect reply.int_at("titles.0.classes.0.in_hand") == 30
    expect reply.int_at("titles.0.classes.0.edition_id") == 2
    expect reply.int_at("titles.0.classes.1.edition_id") == 1
  })
}

test "scarce copies go to the school that was entered first, and there to the first class" {
  with_server(() => {
    algebra = new_title("Algebra")
    edition = new_edition(algebra, 1, in_print: false)
    for name in ["North", "South", "Depot"] { _ = new_school(name) }
    for (name, school) in [("7A", 2), ("7C", 1), ("7B", 1)] { _ = new_class(name, school, algebra) }
    receive(3, edition, 40)
    reply = get_plan()
    shortages = [0, 1, 2].map(i => {
      (reply.int_at("titles.0.classes.{i}.class_id"), reply.int_at("titles.0.classes.{i}.short"))
    })

    expect shortages.sorted() == [(1, 30), (2, 0), (3, 20)]
  })
}

test "a plan covers every title that has a class that year, or just one" {
  with_server(() => {
    set_up()
    biology = new_title("Biology")
    _ = (new_edition(biology, 1, price: 10), new_class("7A", 1, biology))
    expect get_plan().json_at("totals.cost") == "500.00"
    expect admin().get("/plans/2027?title_id={biology}").json_at("totals.cost") == "300.00"
    expect admin().get("/plans/2027?title_id=9").status() == 404
    expect admin().get("/plans/9999").json_at("titles") == "[]"
  })
}

test "carrying out a plan puts a copy in every student's hands" {
  with_server(() => {
    set_up()
    proposed = get_plan().body
    expect admin().post("/plans/2027/assignments", "").int_at("classes") == 2
    expect get_plan().body == proposed
    expect admin().post("/classes/1/handouts", books(2, 1)).text_at("code") == "other_edition"

    _ = admin().post("/schools/2/transfers", books(1, 10, more: `"to_school_id":1`))
    expect get_plan().int_at("titles.0.transfers.size") == 1
    _ = admin().post("/schools/1/transfers", books(2, 6, more: `"to_school_id":2`))
    receive(2, 2, 4)
    for id in [1, 2] {
      expect admin().post("/classes/{id}/handouts", books(id, 30)).status() == 201
    }

    reply = get_plan()
    expect reply.json_at("titles.0.transfers") == "[]"
      and reply.json_at("titles.0.purchases") == "[]"
    expect reply.int_at("totals.short") == 0
  })
}

test "a class keeps an assigned edition whose price rises, at a loss, until it's freed" {
  with_server(() => {
    scene.set_up_district()
    _ = new_class("7A", scene.north, scene.algebra)
    expect admin().post("/plans/2027/assignments", "").status() == 200
    expect admin().patch("/editions/1", `{"price":70}`).status() == 200
    assigned = get_plan()
    expect scene.classes(assigned) == ["edition 1: 30 purchased"]
    expect scene.costs(assigned) == ("2100.00", "1800.00")
    expect assigned.json_at("totals.savings") == "-300.00"

    expect admin().delete("/plans/2027/assignments").status() == 200
    freed = get_plan()
    expect scene.classes(freed) == ["edition 2: 30 purchased"]
    expect scene.costs(freed) == ("1800.00", "1800.00")
    expect freed.json_at("totals.savings") == "0.00"
  })
}

test "releasing the assignments spares a class that holds books, and other years" {
  with_server(() => {
    set_up()
    _ = admin().patch("/classes/{new_class("7A", 1, 1, year: 2028)}", `{"edition_id":2}`)
    _ = admin().post("/plans/2027/assignments", "")
    _ = admin().post("/classes/1/handouts", books(1, 1))
    expect admin().delete("/plans/2027/assignments").int_at("classes") == 1
    classes = admin().get("/classes")
    expect [0, 1, 2].map(i => classes.json_at("items.{i}").contains("edition_id"))
      == [true, false, true]
  })
}

test "a hand-out that races an assignment never leaves a class with the wrong books" {
  delay = each(0ms, 5ms, 20ms, 1s)
  with_server(() => {
    set_up()
    statuses = tasks.map_index(2, i => if i == 0 {
      admin().post("/plans/2027/assignments", "").status()
    } else {
      scenarios.wait(delay)
      admin().post("/classes/1/handouts", books(2, 6)).status()
    })

    edition = admin().get("/classes").int_at("items.0.edition_id")
    if statuses[1] == 201 {
      expect edition == 2 and scene.piles("/loans") == ["6 good"] and statuses[0] is 200 | 409
    } else {
      expect edition == 1 and scene.piles("/loans") == [] and statuses == [200, 409]
    }
  })
}

// Tests that cover every route, including those that are added later.
import keys
import server/access_test { Customer }
import server/request_search
import server/scenarios
import server/two_worlds
import ./scene { admin, books, with_server }

with scenarios
with Keys, keys.KeyChecks = scene.fake_keys()

// A school with a teacher, after a request to each route.
fn set_up_school(name: Str) -> Customer {
  (school, title) = (scene.new_school(name), scene.new_title(name))
  (teacher, edition) = (scene.new_teacher(name, school), scene.new_edition(title, 1))
  class = scene.new_class(name, school, title, year: 2026)
  _ = scene.new_class(name, school, title, year: 2027)
  annex = "\"to_school_id\":{scene.new_school("{name} annex")}"
  for wear in ["new", "good", "fair", "poor"] {
    scene.receive(school, edition, 900, wear)
    lost = books(edition, 1, wear, `"reason":"lost"`)
    returned = books(edition, 1, wear, "\"wear_now\":\"{wear}\"")
    _ = teacher.post("/classes/{class}/handouts", books(edition, 30, wear))
    _ = teacher.post("/classes/{class}/returns", returned)
    slip = teacher.post("/classes/{class}/write-offs", lost).int_at("id")
    if wear == "poor" { _ = teacher.post("/movements/{slip}/cancellation", "") }
    _ = teacher.post("/schools/{school}/write-offs", lost)
    _ = admin().post("/schools/{school}/transfers", books(edition, 1, wear, annex))
  }

  _ = admin().post("/accounts", `{"name":"clerk","role":"office"}`)
  _ = admin().patch("/titles/{title}", `{"pool_returns":true}`)
  _ = admin().get("/titles/{title}/forecasts/2027")
  _ = admin().get("/plans/2027")
  _ = admin().post("/plans/2027/assignments", "")
  for list in ["/classes", "/shelves", "/loans", "/movements"] {
    _ = teacher.get("{list}?after={teacher.get("{list}?limit=1").text_at("next")}")
  }

  Customer {
    people: [teacher],
    staff: [admin()],
    staff_only: [
      "/accounts/*",
      "/plans/*",
      "/titles/:id/forecasts/:year",
      "POST /schools",
      "POST /titles",
      "PATCH /titles/:id",
      "POST PATCH /editions/*",
      "POST /classes",
      "PATCH DELETE /classes/:id",
      "/schools/:id/receipts",
      "/schools/:id/transfers",
    ],
  }
}

test "each route keeps schools apart, and the office's routes refuse a teacher" {
  set_time_limit(10m)
  access_test.run(with_server, set_up_school, [
    :shared("GET /schools"),
    :shared("GET /titles"),
    :shared("GET /editions"),
  ])
}

// Both worlds have the same number of records and classes, since ids count those (NOTES.md).
test "nothing that a teacher is sent depends on another school's books or classes" {
  set_time_limit(10m)
  two_worlds.run(with_server, worlds => {
    (north, south) = (scene.new_school("North"), scene.new_school("South"))
    title = scene.new_title("Algebra")
    for number in [1, 2] { _ = scene.new_edition(title, number) }
    (ann, bo) = (scene.new_teacher("ann", north), scene.new_teacher("bo", south))
    scene.lend(south, scene.new_class("7A", south, title), 1, 5)

    secret = worlds.secretly_either(
      owner: ann,
      outsiders: [bo, scenarios.anonymous()],
      () => fill_class(north, title, name: "7A", edition: 1, copies: 20),
      () => fill_class(north, title, name: "8B", edition: 2, copies: 3),
    )

    // Each of these would succeed in only one world, if it were allowed.
    class = secret.int_at("to_class_id")
    _ = bo.post("/classes/{class}/handouts", books(1, 10))
    _ = bo.post("/classes/{class}/returns", books(1, 10, more: `"wear_now":"good"`))
    _ = bo.post("/movements/{secret.int_at("id")}/cancellation", "")
    for owner in ["/classes/{class}", "/schools/{north}"] {
      _ = bo.post("{owner}/write-offs", books(1, 10, more: `"reason":"lost"`))
    }

    for list in ["/classes", "/shelves", "/loans", "/movements"] {
      worlds.also_get(["{list}?limit=1", "{list}?school_id={north}", "{list}?class_id={class}"])
    }
  })
}

// Leaves as many copies on the shelf as it hands to a new class.
fn fill_class(school: Int, title: Int, name: Str, edition: Int, copies: Int) -> scenarios.Reply {
  class = scene.new_class(name, school, title, students: copies)
  scene.receive(school, edition, copies * 2)
  admin().post("/classes/{class}/handouts", books(edition, copies))
}

test "no request makes the server fail" (seed: request_search.Seed) {
  set_time_limit(10m)
  request_search.run(with_server, seed, set_up_school, requests: 200)
}

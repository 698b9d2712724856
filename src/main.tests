// Tests that cover every route, including those that are added later.
import keys
import server/access_test { Customer }
import server/request_search
import server/scenarios
import ./scene { admin, books, with_server }

with scenarios
with Keys, keys.KeyChecks = scene.fake_keys()

// A school with a teacher, after a request to each route.
fn set_up_school(name: Str) -> Customer {
  (school, title) = (scene.new_school(name), scene.new_title(name))
  (teacher, edition) = (scene.new_teacher(name, school), scene.new_edition(title, 1))
  class = scene.new_class(name, school, title, year: 2026)
  _ = scene.new_class(name, school, title, year: 2027)
  annex = "\"to_school_id\":{scene.new_school("{name} annex")}"
  for wear in ["new", "good", "fair", "poor"] {
    scene.receive(school, edition, 900, wear)
    lost = books(edition, 1, wear, `"reason":"lost"`)
    returned = books(edition, 1, wear, "\"wear_now\":\"{wear}\"")
    _ = teacher.post("/classes/{class}/handouts", books(edition, 30, wear))
    _ = teacher.post("/classes/{class}/returns", returned)
    _ = teacher.post("/classes/{class}/write-offs", lost)
    _ = teacher.post("/schools/{school}/write-offs", lost)
    _ = admin().post("/schools/{school}/transfers", books(edition, 1, wear, annex))
  }

  _ = admin().post("/accounts", `{"name":"clerk","role":"office"}`)
  _ = admin().get("/titles/{title}/forecasts/2027")
  _ = admin().get("/plans/2027")
  _ = admin().post("/plans/2027/assignments", "")
  for list in ["/classes", "/shelves", "/loans", "/movements"] {
    _ = teacher.get("{list}?after={teacher.get("{list}?limit=1").text_at("next")}")
  }

  Customer {
    people: [teacher],
    staff: [admin()],
    staff_only: [
      "/accounts/*",
      "/plans/*",
      "/titles/:id/forecasts/:year",
      "POST /schools",
      "POST /titles",
      "POST PATCH /editions/*",
      "POST /classes",
      "PATCH DELETE /classes/:id",
      "/schools/:id/receipts",
      "/schools/:id/transfers",
    ],
  }
}

test "each route keeps schools apart, and the office's routes refuse a teacher" {
  set_time_limit(10m)
  access_test.run(with_server, set_up_school, [
    :shared("GET /schools"),
    :shared("GET /titles"),
    :shared("GET /editions"),
  ])
}

test "no request makes the server fail" (seed: request_search.Seed) {
  set_time_limit(10m)
  request_search.run(with_server, seed, set_up_school, requests: 200)
}

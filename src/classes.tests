import keys
import server/scenarios
import ./scene {
  admin, algebra, class_body, new_class, new_edition, new_school, new_teacher, new_title, north,
  set_up_district, with_server,
}

with scenarios
with Keys, keys.KeyChecks = scene.fake_keys()

test "the office enters, corrects and deletes a class" {
  with_server(() => {
    body = class_body("7A", new_school("North"), new_title("Algebra"), 2027, 30)
    expect admin().post("/classes", body).text_at("code") == "no_edition"
    _ = new_edition(1, 1)
    expect admin().post("/classes", body).status() == 201
    expect admin().post("/classes", body).text_at("code") == "name_taken"
    other = new_class("7B", 1, 1)
    expect admin().patch("/classes/{other}", `{"name":"7A"}`).status() == 409
    expect admin().patch("/classes/1", `{"students":-1}`).status() == 400
    expect admin().patch("/classes/1", `{"students":28}`).status() == 200
    expect admin().delete("/classes/{other}").status() == 204
    expect admin().get("/classes?year=2027&title_id=1").json_at("items")
      == `[{"id":1,"school_id":1,"title_id":1,"year":2027,"name":"7A","students":28}]`
    expect admin().get("/classes?year=2026").int_at("items.size") == 0
  })
}

test "a class has at most 10,000 students, and a name of at most 200 characters" {
  (name_size, students, status) =
    each((1, 10_000, 201), (1, 10_001, 400), (200, 30, 201), (201, 30, 400))
  with_server(() => {
    set_up_district()
    body = class_body("é".repeat(name_size), north, algebra, 2027, students)
    expect admin().post("/classes", body).status() == status
  })
}

test "a class can't be deleted once it has been handed books, even if that's cancelled" {
  with_server(() => {
    set_up_district()
    class = new_class("7A", north, algebra)
    expect scene.cancel_record(admin(), scene.lend(north, class, 1, 30)).status() == 201
    expect admin().delete("/classes/{class}").status() == 409
    expect admin().get("/classes").int_at("items.0.edition_id") == 1
    expect admin().delete("/classes/99").status() == 404
  })
}

test "a class can't take the name of another of its school, title and year" {
  with_server(() => {
    for name in ["North", "South"] { _ = new_school(name) }
    for name in ["Algebra", "Biology"] { _ = new_edition(new_title(name), 1) }
    for name in ["7A", "7B"] { _ = new_class(name, 1, 1) }
    _ = (new_class("7C", 2, 1), new_class("7C", 1, 2), new_class("7C", 1, 1, year: 2028))
    before = admin().get("/classes").body
    refusal = admin().patch("/classes/1", `{"name":"7B","students":25}`)
    expect refusal.status() == 409 and refusal.text_at("code") == "name_taken"
    expect admin().get("/classes").body == before
    for name in ["7A", "7b", "7C"] {
      expect admin().patch("/classes/1", scene.named(name)).text_at("name") == name
    }
  })
}

test "a class can only be given an edition of its own title" {
  with_server(() => {
    for name in ["Algebra", "Biology"] { _ = new_edition(new_title(name), 1) }
    _ = new_class("7A", new_school("North"), 1)
    expect admin().patch("/classes/1", `{"edition_id":2}`).text_at("code") == "other_title"
    expect admin().patch("/classes/1", `{"edition_id":1}`).int_at("edition_id") == 1
    expect admin().patch("/classes/1", `{"edition_id":null}`).status() == 200
    expect not admin().get("/classes").contains("edition_id")
  })
}

test "a teacher sees their own school's classes, and can't change a size" {
  with_server(() => {
    _ = new_edition(new_title("Algebra"), 1)
    for name in ["North", "South"] { _ = new_class("7A", new_school(name), 1) }
    ann = new_teacher("ann", 1)
    expect ann.get("/classes").int_at("items.size") == 1
    expect ann.get("/classes?school_id=2").int_at("items.size") == 0
    expect ann.patch("/classes/1", `{"students":99}`).status() == 403
  })
}

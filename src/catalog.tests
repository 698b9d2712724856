import keys
import tasks
import server/db { Schema }
import server/scenarios
import server/test_db
import ./database { Migrations }
import ./main
import ./scene { admin, named, new_edition, new_title, with_server }

with scenarios
with Keys, keys.KeyChecks = scene.fake_keys()

test "an edition goes out of print, and keeps its price" {
  with_server(() => {
    _ = new_edition(new_title("Biology"), 1)
    id = new_edition(new_title("Algebra"), 3, price: 80)
    expect admin().patch("/editions/{id}", `{"in_print":false}`).status() == 200
    expect admin().get("/editions?title_id=2").json_at("items")
      == `[{"id":2,"title_id":2,"number":3,"price":80.00,"in_print":false}]`
  })
}

test "the catalog refuses duplicates, unknown titles and impossible prices" {
  with_server(() => {
    body = `{"title_id":1,"number":1,"price":9.99,"in_print":true}`
    expect admin().post("/editions", body).status() == 404
    _ = new_title("Algebra")
    expect admin().post("/titles", named("Algebra")).text_at("code") == "name_taken"
    expect admin().get("/titles").int_at("items.size") == 1
    for price in ["0", "-1", "9.999", "10000.01"] {
      expect admin().post("/editions", body.replace("9.99", price)).status() == 400
    }

    expect admin().post("/editions", body).status() == 201
    expect admin().post("/editions", body).text_at("code") == "number_taken"
  })
}

fn algebra(pools: Bool, margin: Int) -> Text {
  "\{\"id\":1,\"name\":\"Algebra\",\"pool_returns\":{pools},\"margin_percent\":{margin}}"
}

fn first_title() -> Text { admin().get("/titles").json_at("items.0") }

test "the office changes either of a title's settings or both, and no other title's" {
  with_server(() => {
    expect admin().post("/titles", named("Algebra")).body == algebra(false, 2)
    biology = admin().post("/titles", named("Biology")).body
    changes: List<(Str, Bool, Int)> = [
      (`{"pool_returns":true}`, true, 2),
      (`{"margin_percent":100}`, true, 100),
      (`{}`, true, 100),
      (`{"pool_returns":false,"margin_percent":0}`, false, 0),
    ]
    for (body, pools, margin) in changes {
      reply = admin().patch("/titles/1", body)
      expect reply.status() == 200 and reply.body == algebra(pools, margin)
      expect first_title() == algebra(pools, margin)
    }

    expect admin().get("/titles").json_at("items.1") == biology
  })
}

test "a title's settings stay as they were after an unknown name, a bad value or a teacher's try" {
  with_server(() => {
    _ = new_title("Algebra")
    bodies: List<Str> = [
      `{"margin_percent":101}`,
      `{"margin_percent":-1}`,
      `{"margin_percent":2.5}`,
      `{"margin_percent":null}`,
      `{"margin_percent":"5"}`,
      `{"pool_returns":"yes"}`,
      `{"pool_returns":1}`,
      `{"pool_returns":null}`,
      `{"pool_returns":true,"margin_percent":101}`,
      `{"pool_returns":true,"name":"Geometry"}`,
      `{"pool_returns":true,"name":null}`,
      `{"pool_returns":true,"id":1}`,
      `{"margin_percent":101,"margin_percent":5}`,
      "[]",
      "null",
      "",
    ]
    for body in bodies {
      expect admin().patch("/titles/1", body).status() == 400
      expect first_title() == algebra(false, 2)
    }

    teacher = scene.new_teacher("ann", scene.new_school("North"))
    expect teacher.patch("/titles/1", `{"pool_returns":true}`).status() == 403
    expect admin().patch("/titles/9", `{"pool_returns":true}`).status() == 404
    expect teacher.get("/titles").json_at("items.0") == algebra(false, 2)
  })
}

test "two clerks who each change a setting at once don't undo each other" {
  with_server(() => {
    _ = new_title("Algebra")
    bodies: List<Str> = [`{"pool_returns":true}`, `{"margin_percent":7}`]
    expect tasks.map_index(2, i => admin().patch("/titles/1", bodies[i]).status()) == [200, 200]
    expect first_title() == algebra(true, 7)
  })
}

test "a title that an older build added doesn't pool, and has a margin of 2" {
  inserts: List<Sql> = ["insert into title (name) values ('Algebra')"]
  before = 18  // The steps before add_pool_settings.
  test_db.run(main.main, Migrations.steps[..before], inserts: inserts, () => {
    expect first_title() == algebra(false, 2)
    expect scene.try_sql(["update title set margin_percent = 101"]) == scene.breaks_check
  })
}

import keys
import server/scenarios
import ./scene { admin, named, new_edition, new_title, with_server }

with scenarios
with Keys, keys.KeyChecks = scene.fake_keys()

test "an edition goes out of print, and keeps its price" {
  with_server(() => {
    _ = new_edition(new_title("Biology"), 1)
    id = new_edition(new_title("Algebra"), 3, price: 80)
    expect admin().patch("/editions/{id}", `{"in_print":false}`).status() == 200
    expect admin().get("/editions?title_id=2").json_at("items")
      == `[{"id":2,"title_id":2,"number":3,"price":80.00,"in_print":false}]`
  })
}

test "the catalog refuses duplicates, unknown titles and impossible prices" {
  with_server(() => {
    body = `{"title_id":1,"number":1,"price":9.99,"in_print":true}`
    expect admin().post("/editions", body).status() == 404
    _ = new_title("Algebra")
    expect admin().post("/titles", named("Algebra")).text_at("code") == "name_taken"
    expect admin().get("/titles").int_at("items.size") == 1
    for price in ["0", "-1", "9.999", "10000.01"] {
      expect admin().post("/editions", body.replace("9.99", price)).status() == 400
    }

    expect admin().post("/editions", body).status() == 201
    expect admin().post("/editions", body).text_at("code") == "number_taken"
  })
}

import keys
import server/scenarios { anonymous, kill, start }
import ./scene { admin, named, new_school, with_server }

with scenarios
with Keys, keys.KeyChecks = scene.fake_keys()

test "a school has its own name, and outlasts a restart" {
  with_server(() => {
    _ = new_school("North")
    expect admin().post("/schools", named("North")).text_at("code") == "name_taken"
    expect admin().post("/schools", named(" ")).status() == 400
    kill()
    start([])
    expect admin().get("/schools").json_at("items") == `[{"id":1,"name":"North"}]`
    expect anonymous().get("/schools").status() == 401
  })
}

import keys
import server/scenarios
import ./scene { admin, with_server, with_token }

with scenarios
with Keys, keys.KeyChecks = scene.fake_keys()

test "only staff hand out tokens, and a new token ends the last one" {
  with_server(() => {
    _ = admin().post("/accounts", `{"name":"ann","role":"member"}`)
    ann = with_token("ann", admin().post("/accounts/2/token", "").text_at("token"))
    expect ann.get("/schools").status() == 200
    expect ann.post("/accounts/2/token", "").status() == 403
    expect admin().post("/accounts/2/token", "").status() == 201
    expect ann.get("/schools").status() == 401
  })
}

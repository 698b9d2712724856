import keys
import tasks
import server/scenarios
import ./scene { admin, named, new_school, new_teacher, with_server }

with scenarios
with Keys, keys.KeyChecks = scene.fake_keys()

test "only the office hands out tokens, and a new token ends the last one" {
  with_server(() => {
    ann = new_teacher("ann", new_school("North"))
    expect ann.get("/schools").status() == 200
    expect ann.post("/schools", named("South")).status() == 403
    expect ann.post("/accounts/2/token", "").status() == 403
    expect admin().post("/accounts/2/token", "").status() == 201
    expect ann.get("/schools").status() == 401
  })
}

test "a teacher who has left can't sign in" {
  with_server(() => {
    ann = new_teacher("ann", new_school("North"))
    expect admin().delete("/accounts/2/token").status() == 204
    expect ann.get("/schools").status() == 401
    expect admin().get("/accounts").json_at("items.1")
      == `{"id":2,"name":"ann","role":"teacher","school_id":1}`
  })
}

test "a teacher has a school, and the office has none" {
  with_server(() => {
    _ = new_school("North")
    expect admin().post("/accounts", `{"name":"a","role":"teacher"}`).status() == 400
    expect admin().post("/accounts", `{"name":"a","role":"teacher","school_id":9}`).status() == 404
    expect admin().post("/accounts", `{"name":"a","role":"office","school_id":1}`).status() == 400
    expect admin().post("/accounts", `{"name":"a","role":"office"}`).status() == 201
  })
}

test "a clerk whose token is revoked can't finish a request for a new one" {
  with_server(() => {
    id = admin().post("/accounts", `{"name":"clerk","role":"office"}`).int_at("id")
    path = "/accounts/{id}/token"
    clerk = scene.with_token("clerk", admin().post(path, "").text_at("token"))
    (slow, revoked) = tasks.all(
      () => clerk.with_slow_body(1s).post(path, "\{  }"),
      () => {
        scenarios.wait(500ms)
        admin().delete(path)
      },
    )

    expect revoked.status() == 204 and slow.status() == 401
  })
}

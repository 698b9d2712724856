import keys
import tasks
import server/scenarios
import server/test_db
import ./record_kinds
import ./scene { admin, algebra, books, named, new_school, new_teacher, north, with_server }

with scenarios
with Keys, keys.KeyChecks = scene.fake_keys()

test "only the office hands out tokens, and a new token ends the last one" {
  with_server(() => {
    ann = new_teacher("ann", new_school("North"))
    expect ann.get("/schools").status() == 200
    expect ann.post("/schools", named("South")).status() == 403
    expect ann.post("/accounts/2/token", "").status() == 403
    expect admin().post("/accounts/2/token", "").status() == 201
    expect ann.get("/schools").status() == 401
  })
}

test "a teacher who has left can't sign in" {
  with_server(() => {
    ann = new_teacher("ann", new_school("North"))
    expect admin().delete("/accounts/2/token").status() == 204
    expect ann.get("/schools").status() == 401
    expect admin().get("/accounts").json_at("items.1")
      == `{"id":2,"name":"ann","role":"teacher","school_id":1}`
  })
}

test "the office isn't told that the admin's token is revoked, since only its setting can end it" {
  with_server(() => {
    expect admin().delete("/accounts/1/token").status() == 409
    expect admin().get("/accounts").status() == 200
  })
}

test "an account that doesn't exist has no token to issue or revoke" {
  with_server(() => {
    expect admin().post("/accounts/99/token", "").status() == 404
    expect admin().delete("/accounts/99/token").status() == 404
  })
}

test "a teacher has a school, and the office has none" {
  with_server(() => {
    _ = new_school("North")
    expect admin().post("/accounts", `{"name":"a","role":"teacher"}`).status() == 400
    expect admin().post("/accounts", `{"name":"a","role":"teacher","school_id":9}`).status() == 404
    expect admin().post("/accounts", `{"name":"a","role":"office","school_id":1}`).status() == 400
    expect admin().post("/accounts", `{"name":"a","role":"office"}`).status() == 201
  })
}

test "a clerk whose token is revoked can't finish a request for a new one" {
  with_server(() => {
    id = admin().post("/accounts", `{"name":"clerk","role":"office"}`).int_at("id")
    path = "/accounts/{id}/token"
    clerk = scene.with_token("clerk", admin().post(path, "").text_at("token"))
    (slow, revoked) = tasks.all(
      () => clerk.with_slow_body(1s).post(path, "\{  }"),
      () => {
        scenarios.wait(500ms)
        admin().delete(path)
      },
    )

    expect revoked.status() == 204 and slow.status() == 401
  })
}

data Write { method: Text = "POST", path: Text, body: Text = "", is_for_office: Bool = true }

// Account 2 is a teacher's, and 3 is a clerk's. Returns a request that works, for every route that
// writes.
fn set_up_writes() -> ignorable List<Write> {
  records = record_kinds.set_up_requests()
  _ = new_teacher("ann", north)
  _ = admin().post("/accounts", `{"name":"clerk","role":"office"}`)
  unused_class = scene.new_class("7B", north, algebra)
  records.map(it => Write { path: it.path, body: it.body, is_for_office: it.is_for_office }) + [
    Write { path: "/schools", body: named("East") },
    Write { path: "/titles", body: named("Biology") },
    Write { method: "PATCH", path: "/titles/1", body: `{"pool_returns":true}` },
    Write { path: "/editions", body: `{"title_id":1,"number":3,"price":50,"in_print":true}` },
    Write { method: "PATCH", path: "/editions/1", body: `{"in_print":false}` },
    Write { path: "/accounts", body: `{"name":"friend","role":"office"}` },
    Write { path: "/accounts/2/token" },
    Write { method: "DELETE", path: "/accounts/2/token" },
    Write { path: "/classes", body: scene.class_body("7C", north, algebra, 2027, 30) },
    Write { method: "PATCH", path: "/classes/1", body: `{"students":20}` },
    Write { path: "/plans/2027/assignments", body: `{"title_id":1}` },
    Write { method: "DELETE", path: "/plans/2027/assignments", body: `{"title_id":1}` },
    Write { method: "DELETE", path: "/classes/{unused_class}" },
  ]
}

fn saved_rows() -> List<List<Text?>> {
  test_db.rows("""
    select account::text from account union all select school::text from school
    union all select title::text from title union all select edition::text from edition
    union all select class::text from class union all select movement::text from movement
    order by 1
    """)
}

fn new_token(account: Int) -> scenarios.TestClient {
  scene.with_token("user", admin().post("/accounts/{account}/token", "").text_at("token"))
}

test "a write that's under way saves nothing once its token is revoked or replaced" {
  (ending, is_teacher) = (each("DELETE", "POST"), each(true, false))
  with_server(() => {
    account = if is_teacher { 2 } else { 3 }
    for write in set_up_writes() {
      Write { method, path, is_for_office, .. } = write
      if is_teacher and is_for_office { continue }

      // An empty body can't arrive slowly.
      body: Str = if write.body.is_empty() { `{  }` } else { write.body }
      user = new_token(account).with_slow_body(1s)
      (slow, before) = tasks.all(
        () => user.call(method, path, body),
        () => {
          scenarios.wait(500ms)
          _ = admin().call(ending, "/accounts/{account}/token", "")
          saved_rows()
        },
      )

      expect slow.status() == 401 and saved_rows() == before

      // It's only the token that was wrong.
      expect new_token(account).with_slow_body(1s).call(method, path, body).status() < 300
    }
  })
}

test "a retry with a new token is still a retry" {
  with_server(() => {
    set_up_writes()
    for _ in 0..2 {
      ann = new_token(2).with_header("idempotency-key", "k")
      expect ann.post("/classes/1/handouts", books(1, 5)).status() == 201
    }

    expect scene.piles("/loans") == ["14 good"]
  })
}

test "an account's last token ends just when the office is told that it has" {
  (account, method) = (each(1, 2, 3), each("DELETE", "POST"))
  with_server(() => {
    set_up_writes()
    last = if account == 1 { admin() } else { new_token(account) }
    is_ended = admin().call(method, "/accounts/{account}/token", "").status() < 300
    expect last.get("/schools").status() == if is_ended { 401 } else { 200 }
    expect is_ended or account == 1
  })
}

test "a token that an older build issued for the admin doesn't work, since it can't be revoked" {
  with_server(() => {
    set_up_writes()
    clerk = new_token(3)
    hash = test_db.rows("select token_hash::text from account where id = 3")[0][0]
    expect scene.try_sql([
      "update account set token_hash = null",
      "update account set token_hash = {hash}::text::bytea where id = 1",
    ]) == "saved"
    expect clerk.get("/schools").status() == 401
  })
}

// Rule 6, for every route that records books.
import keys
import sql
import tasks
import server/scenarios { TestClient, move_clock }
import server/test_db
import ./database { Migrations }
import ./main
import ./record_kinds { Request, set_up_requests }
import ./scene { admin, books, piles, with_server }

with scenarios
with Keys, keys.KeyChecks = scene.fake_keys()

fn with_key(key: Str) -> TestClient { admin().with_header("idempotency-key", key) }
fn record_count() -> Int { test_db.rows("select id from movement").size }

test "a record's key always gets the first reply, and is never taken for another record" {
  with_server(() => {
    requests = set_up_requests()
    Request { path, body, .. } = each(requests)
    first = with_key("k").post(path, body)
    expect first.status() == 201
    for pause in [1h, 25h, 24h * 3650] {
      move_clock(pause)
      scenarios.kill()
      scenarios.start([])
      scenarios.wait(10m)  // Old keys are swept meanwhile.

      // Nor does another kind of write make the server forget it.
      _ = with_key("k").post("/schools", scene.named("School {pause}"))
      others = requests.filter(it => it.path != path).map(it => (copy it.path, copy it.body))
      for (other_path, other_body) in others + [(path + "?again", body), (path, body + " ")] {
        refusal = with_key("k").post(other_path, other_body)
        expect refusal.status() == 409 and refusal.text_at("code") == "key_reused"
      }

      again = with_key("k").post(path, body)
      expect again.status() == 201 and again.body == first.body and record_count() == 5
    }
  })
}

test "a record that's sent several times at once is made once, and its key still lasts" {
  with_server(() => {
    Request { path, body, .. } = each(set_up_requests())
    for pause in [0h, 72h] {
      move_clock(pause)
      replies = tasks.map_index(3, _ => with_key("k").post(path, body))
      expect replies.all(reply => reply.status() == 201 and reply.int_at("id") == 5)
      expect record_count() == 5
    }
  })
}

test "a record whose reply was lost is made once, though it's resent days later" {
  with_server(() => {
    set_up_requests()
    _ = simulate(only: [:lost_reply], () => with_key("k").post("/classes/1/handouts", books(1, 2)))
    move_clock(72h)
    expect with_key("k").post("/classes/1/handouts", books(1, 2)).status() == 201
    expect piles("/loans") == ["11 good"]
  })
}

test "a refused record doesn't use up its key, and a key that another write has is refused" {
  with_server(() => {
    set_up_requests()
    expect with_key("k").post("/classes/1/handouts", books(1, 11)).status() == 409
    expect with_key("k").post("/classes/1/handouts", books(1, 10)).status() == 201

    expect with_key("j").post("/schools", scene.named("East")).status() == 201
    expect with_key("j").post("/schools/1/receipts", books(1, 1)).text_at("code") == "key_reused"
    expect record_count() == 5
  })
}

test "a key may be long, but not blank" {
  (key, status, made) = each(("k".repeat(1000), 201, 1), (" ", 400, 0))
  with_server(() => {
    set_up_requests()
    for pause in [0h, 72h] {
      move_clock(pause)
      expect with_key(key).post("/schools/1/receipts", books(1, 1)).status() == status
    }

    expect record_count() == 4 + made
  })
}

// What a build whose keys all lasted a day saved for the admin's receipt of 5, with the key "k".
const older_key: Sql = """
  insert into acted_once (who, key, sum, status, rank, response) values (
    '1', chr(10) || chr(10) || '5cc9ea7d9d58c026ab3ccd865299e3dba4aebecd44a5e2844426fe9b1281464e',
    decode('89132a1f677830ebb60825b6973737d9a44a7c259e7e16e73689bdbc4b9ba6ef', 'hex'), 201, 1,
    decode('
      6b657074315f320b796752a79d3274c86bdf7bf534ed57459ca91c3939ac5070f29fe325b261ae74fd87579e
      d32f33147d9fb39704b7de8d99dfb8fc19f5b26792f8f2fe28e0df52ba6af737d13445dc10dfd367b7a4f2de
      eef1828b86cfe05e1eb41a81b0c7c2defe8078e081e03bcd2f680bb9c6346f109aa6696c093146998e02b98a
      a880a9f24443d7d944f01bf660eee3e8c053de07adf68f2c14707c40bbdee3a96a9110d4ecae78a3d9322cb7
      8315b0d1dce136bcacf28e7465d3450c1e4c2eeb930aee20168ebb1ad02c1a35aaad4947f127d127715704dd
      0e4e64f44e43ab9067380fa2e36dcff6a28afae2fc884d033e1cb2fe215606634ec758c4216010a17354a0ce
      bcef4511f79d65d881eed934a39bc6164bac4668826af6f9e8989a769c7152ec6f0ead2f1ff817cf9b1ad4bd
      a39023775a4f5abfe5fbab0deec325391b42f007d8f6f70d2afc', 'hex'))
  """

test "a retry gets the first reply within a day, if an older build made the record" {
  inserts: List<Sql> = [
    "insert into school (name) values ('North')",
    "insert into title (name) values ('Algebra')",
    "insert into edition (title_id, number, price, in_print) values (1, 1, 50, true)",
    """
      with shelved as (insert into shelf values (1, 1, 'good', 5))
      insert into movement (kind, edition_id, copies, to_school_id, to_wear, recorded_by)
      values ('received', 1, 5, 1, 'good', 1)
      """,
    older_key,
  ]
  before = 13  // The steps before add_cancellations.
  test_db.run(main.main, Migrations.steps[..before], inserts: inserts, () => {
    move_clock(20h)
    again = with_key("k").post("/schools/1/receipts", books(1, 5))
    expect again.status() == 201 and again.int_at("id") == 1
    expect with_key("k").post("/schools/1/receipts", books(1, 6)).status() == 409
    expect piles("/shelves") == ["5 good"]
  })
}

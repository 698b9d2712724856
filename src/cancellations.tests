import keys
import random
import tasks
import server/scenarios { Reply, TestClient }
import ./record_kinds
import ./scene {
  admin, algebra, books, cancel_record, expect_conflict, get_forecast, get_plan, good_rate, lend,
  new_class, north, piles, set_up_district, south, take_back, with_server,
}

with scenarios
with Keys, keys.KeyChecks = scene.fake_keys()

// North has class 1, and South has class 2, both of 2026. Returns North's teacher.
fn set_up() -> TestClient {
  set_up_district()
  for (name, school) in [("7A", north), ("7B", south)] {
    _ = new_class(name, school, algebra, 2026)
  }

  scene.new_teacher("ann", north)
}

fn edition_of_7a() -> Int { admin().get("/classes").int_at("items.0.edition_id") }

test "a teacher cancels a mistyped hand-out, and no school's estimate changes" {
  with_server(() => {
    ann = set_up()
    lend(2, 2, 1, 100, "poor")
    receipt = scene.receive(1, 1, 300, "poor")
    handout = scene.hand_out(1, 1, 300, "poor")
    listed = ann.get("/movements").json_at("items.0")
    reply = cancel_record(ann, handout)
    expect reply.status() == 201 and reply.text_at("kind") == "cancelled"
    expect reply.int_at("copies") == 300 and reply.int_at("cancels_id") == handout
    expect ann.get("/movements").json_at("items.0") == reply.body
    expect ann.get("/movements").json_at("items.1") == listed

    expect piles("/shelves?school_id=1") == ["300 poor"] and piles("/loans?school_id=1") == []
    expect edition_of_7a() == 1
    expect get_forecast().int_at("return_rates.3.usable_per_thousand") == 500
    expect get_forecast().json_at("stock.1")
      == `{"school_id":2,"edition_id":1,"on_shelf":0,"on_loan":100,"expected_back":50}`

    expect_conflict("already_cancelled", () => cancel_record(ann, handout))
    expect_conflict("not_cancellable", () => cancel_record(ann, reply.int_at("id")))
    expect_conflict("not_cancellable", () => cancel_record(ann, receipt))
    expect cancel_record(scene.new_teacher("bo", 2), handout).status() == 404
    expect cancel_record(admin(), 99).status() == 404
  })
}

test "cancelling a write-off puts the books back on loan" {
  with_server(() => {
    ann = set_up()
    handout = lend(1, 1, 1, 30)
    lost = scene.lose(1, 1, 30)
    expect good_rate() == 707
    expect_conflict("not_on_loan", () => cancel_record(ann, handout))
    expect cancel_record(ann, lost).status() == 201
    expect piles("/loans") == ["30 good"] and good_rate() == 920
    expect get_forecast().int_at("stock.0.expected_back") == 27
  })
}

test "a return is only cancelled if the shelf has its copies, and the class no other edition" {
  with_server(() => {
    ann = set_up()
    lend(1, 1, 1, 30)
    returned = take_back(1, 1, 30, now: "fair")
    expect good_rate() == 938
    _ = admin().patch("/classes/1", `{"edition_id":2}`)
    expect_conflict("other_edition", () => cancel_record(ann, returned))

    _ = admin().patch("/classes/1", `{"edition_id":null}`)
    _ = admin().post("/schools/1/transfers", books(1, 1, "fair", `"to_school_id":2`))
    expect_conflict("not_on_shelf", () => cancel_record(ann, returned))

    _ = admin().post("/schools/2/transfers", books(1, 1, "fair", `"to_school_id":1`))
    expect cancel_record(ann, returned).status() == 201
    expect edition_of_7a() == 1 and good_rate() == 920
    expect piles("/loans") == ["30 good"] and piles("/shelves") == []
  })
}

test "a transfer or a shelf's write-off can't be cancelled, even by the office" {
  with_server(() => {
    ann = set_up()
    scene.receive(1, 1, 30)
    for kind in [record_kinds.Kind.transfer, :lost_from_shelf] {
      id = scene.record(kind.path, kind.body(5))
      for client in [admin(), ann] {
        expect_conflict("not_cancellable", () => cancel_record(client, id))
      }
    }
  })
}

test "when several people cancel a record at once, it's cancelled once" {
  kind = each(record_kinds.cancellable())
  with_server(() => {
    ann = set_up()
    lend(1, 1, 1, 50)
    scene.receive(1, 1, 50)
    id = ann.post(kind.path, kind.body(10)).int_at("id")
    replies = tasks.map_index(3, i => cancel_record(if i == 0 { admin() } else { ann }, id))
    expect replies.map(reply => reply.status()).sorted() == [201, 409, 409]
    expect replies.count(reply => reply.contains("already_cancelled")) == 2
    expect piles("/shelves") == ["50 good"] and piles("/loans") == ["50 good"]
  })
}

test "when a cancellation races another edition's hand-out, the class gets one edition" {
  with_server(() => {
    ann = set_up()
    scene.receive(1, 2, 9)
    lend(1, 1, 1, 30)
    returned = take_back(1, 1, 30)
    _ = admin().patch("/classes/1", `{"edition_id":null}`)
    (cancelled, handed) = tasks.all(
      () => cancel_record(ann, returned).status(),
      () => ann.post("/classes/1/handouts", books(2, 9)).status(),
    )

    outcome = (cancelled, handed, edition_of_7a(), piles("/loans").join(", "))
    expect outcome == (201, 409, 1, "30 good") or outcome == (409, 201, 2, "9 good")
  })
}

// The class holds 10 of 100 good copies, so what it was handed and has returned both matter.
test "a slip that's cancelled leaves a partly returned loan's estimate as it was" {
  (kind, copies) = (each(record_kinds.cancellable()), each(5, 10))
  with_server(() => {
    ann = set_up()
    lend(1, 1, 1, 100)
    take_back(1, 1, 90)
    _ = new_class("8A", 1, 1, students: 100)
    before = (get_forecast().body, get_plan().body)
    slip = ann.post(kind.path, kind.body(copies)).int_at("id")
    expect get_forecast().body != before.0
    expect cancel_record(ann, slip).status() == 201
    expect (get_forecast().body, get_plan().body) == before
  })
}

// ## Requests that say more than "cancel"

fn expect_whole_record_only(request: fn() -> Reply) {
  reply = scene.without_change(request)
  expect reply.status() == 400
  expect reply.text_at("error").contains("Only a whole record can be cancelled")
}

test "a cancellation of some copies is refused, and leaves its key free" {
  with_server(() => {
    ann = set_up().with_header("idempotency-key", "k")
    handout = lend(1, 1, 1, 30)
    path = "/movements/{handout}/cancellation"
    requests: List<(Str, Str)> = [
      ("", `{"copies":2}`),
      ("", `{"copies":30}`),
      ("", "[]"),
      ("?copies=2", ""),
    ]
    for (query, body) in requests { expect_whole_record_only(() => ann.post(path + query, body)) }

    expect ann.post(path, `{}`).status() == 201 and piles("/loans") == []
  })
}

fn draw_text(edit rng: random.Rng, pieces: [Str], most: Int) -> Text {
  List.filled_by(rng.below(most + 1), _ => pieces[rng.below(pieces.size)]).join("")
}

fn draw_body(edit rng: random.Rng) -> Text {
  pieces: List<Str> = [`{}`, "\{", "}", " ", "\n", ",", "[]", "null", `""`, "2", "copies=2"]
  members: List<Str> = [" ", `"copies":1`, `"copies":null`, `"wear":"good"`, `"":{}`]
  if rng.below(2) == 0 { return draw_text(edit rng, pieces, 3) }
  "\{" + draw_text(edit rng, members, 1) + "}"
}

fn draw_query(edit rng: random.Rng) -> Text {
  if rng.below(2) == 0 { return "" }
  "?" + draw_text(edit rng, ["copies", "id", "=", "1", "&", "%20", "?", ";"], 3)
}

// There are two seeds for each kind of record.
type Seed = u8 where it < 10

test "only a request that says nothing more cancels a record, and any other changes nothing" (
  seed: Seed,
) {
  set_time_limit(2m)
  kinds = record_kinds.cancellable()
  kind = kinds[Int(seed) % kinds.size]
  with_server(() => {
    ann = set_up()
    lend(1, 1, 1, 50)
    scene.receive(1, 1, 50)
    var rng = random.new(seed), id = 0
    for _ in 0..60 {
      if id == 0 { id = ann.post(kind.path, kind.body(10)).int_at("id") }

      (query, body) = (draw_query(edit rng), draw_body(edit rng))
      has_no_name = query.trim_prefix("?").replace("&", "").is_empty()
      has_no_member = body.is_empty() or body.replace(" ", "").replace("\n", "") == `{}`
      address = "/movements/{id}/cancellation{query}"
      if has_no_name and has_no_member {
        expect ann.post(address, body).status() == 201 and piles("/loans") == ["50 good"]
        id = 0
      } else {
        expect_whole_record_only(() => ann.post(address, body))
      }
    }
  })
}

import keys
import tasks
import server/scenarios { TestClient }
import ./scene {
  admin, algebra, books, new_class, new_teacher, north, piles, set_up_district, try_sql,
  with_server,
}

with scenarios
with Keys, keys.KeyChecks = scene.fake_keys()

// North has 30 good copies of edition 1, and classes 1 and 2. Returns a teacher there.
fn set_up() -> TestClient {
  set_up_district()
  for name in ["7A", "7B"] { _ = new_class(name, north, algebra) }
  scene.receive(north, 1, 30)
  new_teacher("ann", north)
}

test "books are handed out, and then returned more worn, worn out or lost" {
  with_server(() => {
    ann = set_up()
    expect ann.post("/classes/1/handouts", books(1, 28)).status() == 201
    expect piles("/shelves") == ["2 good"] and piles("/loans") == ["28 good"]
    expect ann.post("/classes/1/returns", books(1, 20, more: `"wear_now":"fair"`)).status() == 201
    for reason in [`"reason":"worn_out"`, `"reason":"lost"`] {
      expect ann.post("/classes/1/write-offs", books(1, 4, more: reason)).status() == 201
    }

    expect piles("/shelves") == ["2 good", "20 fair"] and piles("/loans") == []
    expect ann.get("/movements").int_at("items.size") == 5
    expect admin().delete("/classes/1").status() == 409
  })
}

test "a class can only return what it was handed" {
  with_server(() => {
    (ann, now) = (set_up(), `"wear_now":"good"`)
    _ = ann.post("/classes/1/handouts", books(1, 10))
    for body in [books(1, 11, "good", now), books(2, 1, "good", now), books(1, 1, "new", now)] {
      expect ann.post("/classes/1/returns", body).text_at("code") == "not_on_loan"
    }

    expect ann.post("/classes/2/returns", books(1, 1, "good", now)).status() == 409
    expect piles("/shelves") == ["20 good"] and piles("/loans") == ["10 good"]
  })
}

test "a class never holds two editions" {
  with_server(() => {
    ann = set_up()
    scene.receive(1, 2, 30)
    expect ann.post("/classes/1/handouts", books(2, 31)).status() == 409  // This settles nothing.
    expect ann.post("/classes/1/handouts", books(1, 10)).status() == 201
    expect ann.post("/classes/1/handouts", books(2, 10)).text_at("code") == "other_edition"
    for body in [`{"edition_id":2}`, `{"edition_id":null}`] {
      expect admin().patch("/classes/1", body).text_at("code") == "books_on_loan"
    }

    _ = ann.post("/classes/1/returns", books(1, 10, more: `"wear_now":"good"`))
    expect admin().patch("/classes/1", `{"edition_id":2}`).status() == 200
    expect ann.post("/classes/1/handouts", books(2, 10)).status() == 201
  })
}

test "when two editions are handed to a class at once, it gets one" {
  with_server(() => {
    ann = set_up()
    scene.receive(1, 2, 30)
    statuses = tasks.map_index(2, i => ann.post("/classes/1/handouts", books(i + 1, 9)).status())
    expect statuses.sorted() == [201, 409] and piles("/loans") == ["9 good"]
  })
}

test "books on loan can't be transferred" {
  with_server(() => {
    _ = set_up().post("/classes/1/handouts", books(1, 25))
    south = `"to_school_id":2`
    expect admin().post("/schools/1/transfers", books(1, 6, more: south)).status() == 409
    expect admin().post("/schools/1/transfers", books(1, 5, more: south)).status() == 201
  })
}

test "when two classes and a transfer want the same pile at once, one gets it" {
  with_server(() => {
    ann = set_up()
    statuses = tasks.map_index(3, i => if i == 0 {
      admin().post("/schools/1/transfers", books(1, 20, more: `"to_school_id":2`)).status()
    } else {
      ann.post("/classes/{i}/handouts", books(1, 20)).status()
    })

    expect statuses.sorted() == [201, 409, 409]
    expect piles("/shelves?school_id=1") == ["10 good"]
    expect piles("/shelves?school_id=2") + piles("/loans") == ["20 good"]
  })
}

test "a retry doesn't hand books out twice, even if a reply is lost" {
  with_server(() => {
    ann = set_up().with_header("idempotency-key", "k")
    _ = simulate(only: [:lost_reply], () => ann.post("/classes/1/handouts", books(1, 10)))
    expect ann.post("/classes/1/handouts", books(1, 10)).status() == 201
    expect piles("/shelves") == ["20 good"] and piles("/loans") == ["10 good"]
  })
}

test "a retry gets the first reply however late it comes, even after a restart" {
  with_server(() => {
    ann = set_up().with_header("idempotency-key", "k")
    first = ann.post("/classes/1/handouts", books(1, 10))
    for pause in [0h, 23h, 2h, 24h * 400] {
      if pause > 24h { scenarios.start([]) }
      scenarios.move_clock(pause)
      again = ann.post("/classes/1/handouts", books(1, 10))
      expect again.status() == 201 and again.body == first.body
      expect piles("/loans") == ["10 good"]
    }

    expect ann.post("/classes/1/handouts", books(1, 11)).status() == 409
    office = admin().with_header("idempotency-key", "k")
    for pause in [0h, 72h] {
      scenarios.move_clock(pause)
      expect office.post("/schools/1/receipts", books(1, 5)).status() == 201
      expect piles("/shelves") == ["25 good"] and piles("/loans") == ["10 good"]
    }
  })
}

test "a teacher can't reach another school's loans" {
  with_server(() => {
    _ = set_up().post("/classes/1/handouts", books(1, 10))
    bo = new_teacher("bo", 2)
    expect bo.get("/loans?class_id=1").int_at("items.size") == 0
    expect bo.post("/classes/1/handouts", books(1, 1)).status() == 404
    expect bo.post("/classes/1/returns", books(1, 1, more: `"wear_now":"good"`)).status() == 404
    expect bo.post("/classes/1/write-offs", books(1, 1, more: `"reason":"lost"`)).status() == 404
  })
}

// This keeps the ledger in step with a new loan, so that it isn't why the loan is refused.
fn record_new_loan() -> sql.Statement {
  """
    with taken as (
      update shelf set copies = shelf.copies - loan.copies from loan
      where loan.wear = 'new' and (shelf.edition_id, shelf.wear) = (loan.edition_id, loan.wear)
      returning loan.*)
    insert into movement (
      kind, edition_id, copies, from_school_id, from_wear,
      to_school_id, to_class_id, to_wear, recorded_by)
    select 'handed_out', edition_id, copies, 1, wear, 1, class_id, wear, 1 from taken
    """
}

fn record_overdrafts() -> sql.Statement {
  """
    insert into movement (
      kind, edition_id, copies, from_school_id, from_class_id, from_wear, recorded_by)
    select 'lost', 1, 21, 1, null, wear, 1 from shelf where copies < 0
    union all select 'lost', 1, 11, 1, class_id, wear, 1 from loan where copies < 0
    """
}

test "the database itself refuses a second edition, or a negative count" {
  with_server(() => {
    _ = set_up().post("/classes/1/handouts", books(1, 10))
    for edition in [1, 2] { scene.receive(1, edition, 6, "new") }
    expect try_sql(["insert into loan values (1, 1, 2, 'new', 5)", record_new_loan()])
      == scene.breaks_foreign_key
    expect try_sql(["insert into loan values (1, 1, 1, 'new', 5)", record_new_loan()]) == "saved"
    expect try_sql(["update class set edition_id = 2"]) == scene.breaks_foreign_key
    expect try_sql(["update shelf set copies = -1 where wear = 'good'", record_overdrafts()])
      == scene.breaks_check
    expect try_sql(["update loan set copies = -1 where wear = 'good'", record_overdrafts()])
      == scene.breaks_check
    expect piles("/shelves") == ["1 new", "20 good", "6 new"]
    expect piles("/loans") == ["5 new", "10 good"]
  })
}

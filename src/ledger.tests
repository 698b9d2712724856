import keys
import random
import tasks
import server/scenarios
import server/test_db
import ./database { Migrations }
import ./main
import ./scene { admin, algebra, books, north, piles, set_up_district, try_sql, with_server }

with scenarios
with Keys, keys.KeyChecks = scene.fake_keys()

// There are two schools, editions and wears, so that requests often want the same pile.
fn random_request(edit rng: random.Rng, recorded: Int) -> (Text, Text) {
  (id, edition, wear) = (rng.between(1, 2), rng.between(1, 2), Wear.all[rng.below(2)].name)
  requests: List<(Text, Text)> = [
    ("/schools/{id}/receipts", ""),
    ("/schools/{id}/transfers", "\"to_school_id\":{3 - id}"),
    ("/schools/{id}/write-offs", `"reason":"worn_out"`),
    ("/classes/{id}/handouts", ""),
    ("/classes/{id}/returns", `"wear_now":"good"`),
    ("/classes/{id}/write-offs", `"reason":"lost"`),
  ]
  if rng.below(7) == 0 {
    return ("/movements/{rng.between(1, recorded)}/cancellation", "")
  }

  (path, more) = requests[rng.below(requests.size)]
  (path, books(edition, rng.between(1, 4), wear, more))
}

// The piles whose counts aren't the sum of their movements.
const discrepancies: Sql = """
  select school_id, class_id, edition_id, wear, sum(copies) from (
    select school_id, class_id, edition_id, wear, copies from loan
    union all select school_id, null, edition_id, wear, copies from shelf
    union all select from_school_id, from_class_id, edition_id, from_wear, copies from movement
    union all select to_school_id, to_class_id, edition_id, to_wear, -copies from movement
  ) counted where school_id is not null group by 1, 2, 3, 4 having sum(copies) <> 0
  """

test "the counts match the ledger, after many requests that overlap" {
  set_time_limit(5m)
  with_server(() => {
    title = scene.new_title("Algebra")
    for number in [1, 2] { _ = scene.new_edition(title, number) }
    for name in ["North", "South"] {
      school = scene.new_school(name)
      scene.lend(school, scene.new_class("7A", school, title), edition: school, copies: 20)
      for edition in [1, 2] { scene.receive(school, edition, 20) }
    }

    var rng = random.new(1), recorded = test_db.rows("select id from movement").size
    for _ in 0..60 {
      requests = List.filled_by(3, _ => random_request(edit rng, recorded))
      statuses = tasks.map_index(3, i => admin().post(requests[i].0, requests[i].1).status())
      expect statuses.all(status => status is 201 | 409)
      recorded += statuses.count(status => status == 201)
    }

    expect test_db.rows(discrepancies) == []
    expect test_db.rows("select id from movement").size == recorded
    expect test_db.rows("select distinct kind from movement").size == Kind.all.size
  })
}

// ## What the database refuses by itself

// Of edition 1, school 1 has 20 good copies on its shelf and 10 with class 1. There's also a second
// school, edition and class.
fn set_up() {
  set_up_district()
  for name in ["7A", "7B"] { _ = scene.new_class(name, north, algebra) }
  _ = admin().patch("/classes/2", `{"edition_id":1}`)
  scene.receive(1, 1, 20)
  scene.lend(1, 1, 1, 10)
}

fn five_arrive() -> sql.Statement {
  """
    insert into movement (kind, edition_id, copies, to_school_id, to_wear, recorded_by)
    values ('received', 1, 5, 1, 'good', 1)
    """
}

fn class_loses_ten() -> sql.Statement {
  """
    insert into movement (
      kind, edition_id, copies, from_school_id, from_class_id, from_wear, recorded_by)
    values ('lost', 1, 10, 1, 1, 'good', 1)
    """
}

// Only the ledger's triggers raise a plain exception.
const breaks_ledger: Str = "P0001"

test "a count can't change without a record" {
  with_server(() => {
    set_up()
    writes: List<sql.Statement> = [
      "insert into shelf values (2, 1, 'good', 5)",
      "update shelf set copies = 21",
      "update shelf set school_id = 2",
      "update shelf set edition_id = 2",
      "update shelf set wear = 'new'",
      "delete from shelf",
      "insert into loan values (1, 1, 1, 'fair', 5)",
      "update loan set copies = 9",
      "update loan set class_id = 2",
      "update loan set wear = 'new'",
      "delete from loan",
    ]
    for write in writes {
      expect try_sql([write]) == breaks_ledger
      expect try_sql(["set constraints all immediate", write]) == breaks_ledger
    }

    expect try_sql(["update shelf set copies = 25", "update loan set copies = 5"]) == breaks_ledger
    expect piles("/shelves") == ["20 good"] and piles("/loans") == ["10 good"]
  })
}

test "a record can't be changed, and no table of books can be emptied" {
  with_server(() => {
    set_up()
    writes: List<sql.Statement> = [
      "update movement set copies = copies + 1",
      "update movement set recorded_at = now()",
      "delete from movement",
      "truncate movement cascade",
      "truncate shelf",
      "truncate loan",
    ]
    for write in writes { expect try_sql([write]) == breaks_ledger }
    expect try_sql(["truncate movement"]) == "0A000"  // Another table refers to it.
  })
}

test "a record is only taken along with the very change that it describes" {
  with_server(() => {
    set_up()
    expect try_sql([five_arrive()]) == breaks_ledger
    expect try_sql([class_loses_ten()]) == breaks_ledger
    expect try_sql([five_arrive(), "update shelf set copies = 24"]) == breaks_ledger
    expect try_sql([five_arrive(), "update loan set copies = 15"]) == breaks_ledger
    expect try_sql([five_arrive(), five_arrive(), "update shelf set copies = 25"]) == breaks_ledger
    undone: sql.Statement = """
      do $$ begin update shelf set copies = 25; raise 'undo'; exception when others then end $$
      """
    expect try_sql([undone, five_arrive()]) == breaks_ledger

    expect try_sql([five_arrive(), "update shelf set copies = 25"]) == "saved"
    expect try_sql(["delete from loan", class_loses_ten()]) == "saved"
    expect piles("/shelves") == ["25 good"] and piles("/loans") == []
    expect test_db.rows(discrepancies) == []
  })
}

// Adds a record of one copy, and leaves the counts alone. Each end is a school, a class and a wear.
fn record_only(kind: Str, from: End, to: End) -> Text {
  try_sql([
    """
      insert into movement (
        kind, edition_id, copies, recorded_by,
        from_school_id, from_class_id, from_wear, to_school_id, to_class_id, to_wear)
      values ({kind}, 1, 1, 1, {from.0}, {from.1}, {from.2}, {to.0}, {to.1}, {to.2})
      """,
  ])
}

type End = (Int?, Int?, Wear?)

test "a record's ends have to fit its kind, so a loan is never transferred" {
  with_server(() => {
    set_up()
    ends: List<(Str, End)> = [
      ("outside", (none, none, none)),
      ("shelf", (1, none, :good)),
      ("worn shelf", (1, none, :fair)),
      ("other shelf", (2, none, :good)),
      ("loan", (1, 1, :good)),
      ("no wear", (1, none, none)),
      ("no school", (none, 1, none)),
    ]

    // One that fits gets as far as the check of the counts.
    var fitting = List<Text>()
    for kind in Kind.all.map(it => it.name) + ["borrowed"] {
      for (from_name, from) in ends {
        for (to_name, to) in ends {
          code = record_only(kind, from, to)
          if code == scene.breaks_check { continue }
          expect code == breaks_ledger
          fitting.push("{kind}: {from_name} to {to_name}")
        }
      }
    }

    expect fitting == [
      "received: outside to shelf",
      "received: outside to worn shelf",
      "received: outside to other shelf",
      "transferred: shelf to other shelf",
      "transferred: other shelf to shelf",
      "handed_out: shelf to loan",
      "returned: loan to shelf",
      "returned: loan to worn shelf",
      "worn_out: shelf to outside",
      "worn_out: worn shelf to outside",
      "worn_out: other shelf to outside",
      "worn_out: loan to outside",
      "lost: shelf to outside",
      "lost: worn shelf to outside",
      "lost: other shelf to outside",
      "lost: loan to outside",
    ]
  })
}

// Adds a cancellation of record `id`, along with the changes to the counts that it describes.
fn try_cancelling(id: Int?, from: End, to: End, copies: Int = 5) -> Text {
  var statements: List<sql.Statement> = [
    """
      insert into movement (
        kind, cancels_id, edition_id, copies, recorded_by,
        from_school_id, from_class_id, from_wear, to_school_id, to_class_id, to_wear)
      values (
        'cancelled', {id}, 1, {copies}, 1,
        {from.0}, {from.1}, {from.2}, {to.0}, {to.1}, {to.2})
      """,
  ]
  for ((school, class, wear), change) in [(from, -copies), (to, copies)] {
    statements.push("""
      update shelf set copies = copies + {change}
      where (school_id, edition_id, wear) = ({school}, 1, {wear}) and {class is none}
      """)
    statements.push("""
      update loan set copies = copies + {change}
      where (class_id, wear) = ({class}, {wear})
      """)
  }

  try_sql(statements)
}

test "a cancellation has to be the exact reverse of a class's record, and the only one" {
  with_server(() => {
    set_up()
    (receipt, handout) = (scene.receive(1, 1, 5), scene.hand_out(1, 1, 5))
    scene.lend(1, 2, 1, 10)
    for (school, wear) in [(1, "fair"), (2, "good")] { scene.receive(school, 1, 5, wear) }
    (shelf, loan, outside): (End, End, End) = ((1, none, :good), (1, 1, :good), (none, none, none))

    expect try_cancelling(none, loan, shelf) == scene.breaks_check
    expect try_cancelling(receipt, shelf, outside) == scene.breaks_check
    expect try_cancelling(99, loan, shelf) == scene.breaks_foreign_key
    expect try_cancelling(handout, loan, shelf, copies: 4) == breaks_ledger
    wrong_ends: List<(End, End)> = [
      (shelf, loan),
      (loan, outside),
      (loan, (1, none, :fair)),
      (loan, (2, none, :good)),
      ((1, 2, :good), shelf),
    ]
    for (from, to) in wrong_ends { expect try_cancelling(handout, from, to) == breaks_ledger }

    expect try_cancelling(handout, loan, shelf) == "saved"
    expect try_cancelling(handout, loan, shelf) == breaks_unique_key
    newest = test_db.rows("select max(id) from movement")[0][0]?.to_int()
    expect try_cancelling(newest, shelf, loan) == breaks_ledger
    expect piles("/loans") == ["10 good", "10 good"]
  })
}

const breaks_unique_key: Str = "23505"

test "the server only starts on an older database if its counts match its ledger" {
  is_right = each(true, false)
  before = 10  // The steps before hold_counts_to_ledger.
  shelf: Sql = if is_right {
    "insert into shelf values (1, 1, 'good', 5)"
  } else {
    "insert into shelf values (1, 1, 'fair', 5)"
  }

  inserts: List<Sql> = [
    "insert into school (name) values ('North')",
    "insert into title (name) values ('Algebra')",
    "insert into edition (title_id, number, price, in_print) values (1, 1, 50, true)",
    five_arrive().as_sql(),
    shelf,
  ]
  test_db.run(main.main, Migrations.steps[..before], autostart: false, inserts: inserts, () => {
    if is_right {
      scenarios.start([])
      scenarios.wait(5s)
      scene.receive(1, 1, 2)
      expect piles("/shelves") == ["7 good"]
    } else {
      ended = scenarios.run_command("")
      expect ended.exit_code == 2 and ended.stderr.contains("hold_counts_to_ledger")
    }
  })
}

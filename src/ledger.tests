import keys
import random
import tasks
import server/scenarios
import server/test_db
import ./scene { admin, books, with_server }

with scenarios
with Keys, keys.KeyChecks = scene.fake_keys()

// There are two schools, editions and wears, so that requests often want the same pile.
fn random_request(edit rng: random.Rng) -> (Text, Text) {
  (id, edition, wear) = (rng.between(1, 2), rng.between(1, 2), Wear.all[rng.below(2)].name)
  requests: List<(Text, Text)> = [
    ("/schools/{id}/receipts", ""),
    ("/schools/{id}/transfers", "\"to_school_id\":{3 - id}"),
    ("/schools/{id}/write-offs", `"reason":"worn_out"`),
    ("/classes/{id}/handouts", ""),
    ("/classes/{id}/returns", `"wear_now":"good"`),
    ("/classes/{id}/write-offs", `"reason":"lost"`),
  ]
  (path, more) = requests[rng.below(requests.size)]
  (path, books(edition, rng.between(1, 4), wear, more))
}

// The piles whose counts aren't the sum of their movements.
const discrepancies: Sql = """
  select school_id, class_id, edition_id, wear, sum(copies) from (
    select school_id, class_id, edition_id, wear, copies from loan
    union all select school_id, null, edition_id, wear, copies from shelf
    union all select from_school_id, from_class_id, edition_id, from_wear, copies from movement
    union all select to_school_id, to_class_id, edition_id, to_wear, -copies from movement
  ) counted where school_id is not null group by 1, 2, 3, 4 having sum(copies) <> 0
  """

test "the counts match the ledger, after many requests that overlap" {
  set_time_limit(5m)
  with_server(() => {
    title = scene.new_title("Algebra")
    for number in [1, 2] { _ = scene.new_edition(title, number) }
    for name in ["North", "South"] {
      school = scene.new_school(name)
      scene.lend(school, scene.new_class("7A", school, title), edition: school, copies: 20)
      for edition in [1, 2] { scene.receive(school, edition, 20) }
    }

    var rng = random.new(1), recorded = test_db.rows("select id from movement").size
    for _ in 0..60 {
      requests = List.filled_by(3, _ => random_request(edit rng))
      statuses = tasks.map_index(3, i => admin().post(requests[i].0, requests[i].1).status())
      expect statuses.all(status => status is 201 | 409)
      recorded += statuses.count(status => status == 201)
    }

    expect test_db.rows(discrepancies) == []
    expect test_db.rows("select id from movement").size == recorded
    expect test_db.rows("select distinct kind from movement").size == Kind.all.size
  })
}

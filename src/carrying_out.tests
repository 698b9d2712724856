// Recording an assigned plan's transfers and purchases, a row at a time.
import keys
import server/scenarios
import ./scene { admin, books, get_plan, receive, with_server }

with scenarios
with Keys, keys.KeyChecks = scene.fake_keys()

const school_z = 5

// A has 50 copies of the only edition. X, Y and Z each have a class of 30, which is assigned it.
fn set_up(in_print: Bool, copies_at_b: Int) {
  algebra = scene.new_title("Algebra")
  edition = scene.new_edition(algebra, 1, in_print: in_print)
  receive(scene.new_school("A"), edition, 50)
  receive(scene.new_school("B"), edition, copies_at_b)
  for name in ["X", "Y", "Z"] { _ = scene.new_class("7A", scene.new_school(name), algebra) }
  expect admin().post("/plans/2027/assignments", "").int_at("classes") == 3
}

data Row { from: Int, to: Int, copies: Int }

fn transfers() -> List<Row> {
  plan = get_plan()
  List.filled_by(plan.int_at("titles.0.transfers.size"), i => Row {
    from: plan.int_at("titles.0.transfers.{i}.from_school_id"),
    to: plan.int_at("titles.0.transfers.{i}.to_school_id"),
    copies: plan.int_at("titles.0.transfers.{i}.copies"),
  })
}

fn purchases() -> Text { get_plan().json_at("titles.0.purchases") }

// Records some of a row's copies, and takes them off `rows`, which the next plan has to match.
fn send(edit rows: List<Row>, at: Int, copies: Int) {
  body = books(1, copies, more: "\"to_school_id\":{rows[at].to}")
  expect admin().post("/schools/{rows[at].from}/transfers", body).status() == 201
  rows[at].copies -= copies
  rows.retain(row => row.copies > 0)
  expect transfers() == rows
}

test "recording a transfer, or one copy of it, leaves the others as they were" {
  (first, is_one_copy_first) = (each(0..4), each(false, true))
  with_server(() => {
    set_up(in_print: false, copies_at_b: 40)
    var rows = transfers()
    expect rows.sum(row => row.copies) == 90
    while not rows.is_empty() {
      at = first % rows.size
      if is_one_copy_first { send(edit rows, at, 1) }
      send(edit rows, at, rows[at].copies)
    }
  })
}

test "a transfer leaves a purchase as it was, and a delivery leaves the transfers" {
  first = each(0..4)
  with_server(() => {
    set_up(in_print: true, copies_at_b: 25)
    var rows = transfers()
    to_buy = `[{"school_id":5,"edition_id":1,"price":50.00,"copies":15}]`
    expect rows.sum(row => row.copies) == 75 and purchases() == to_buy
    expect get_plan().json_at("totals.cost") == "750.00"

    send(edit rows, first, rows[first].copies)
    expect purchases() == to_buy
    receive(school_z, 1, 15, "new")
    expect purchases() == "[]" and transfers() == rows
  })
}

import keys
import random
import server/scenarios
import ./scene {
  admin, algebra, books, cancel_record, get_forecast, get_plan, good_rate, hand_out, lend,
  new_class, new_title, north, set_up_district, south, take_back, with_server,
}

with scenarios
with Keys, keys.KeyChecks = scene.fake_keys()

// North has these classes of 2026.
fn set_up_classes(names: [Str]) {
  set_up_district()
  for name in names { _ = new_class(name, north, algebra, 2026) }
}

// Classes 1 and 2 each have 100 good copies.
fn set_up() {
  set_up_classes(["7A", "7B"])
  for class in [1, 2] { lend(north, class, 1, 100) }
}

fn expected_back(year: Int) -> Int { get_forecast(year).int_at("stock.0.expected_back") }

test "a more worn book is less likely to come back usable" {
  with_server(() => {
    set_up()
    lend(1, 1, 1, 11, "poor")
    scene.receive(1, 1, 7)
    expect get_forecast().json_at("stock")
      == `[{"school_id":1,"edition_id":1,"on_shelf":7,"on_loan":211,"expected_back":189}]`
    expect admin().get("/titles/9/forecasts/2027").status() == 404
  })
}

test "books that are in use that year, or a year overdue, aren't expected back" {
  with_server(() => {
    set_up()
    expect [2025, 2026, 2027, 2028].map(expected_back) == [0, 0, 184, 0]
  })
}

test "the estimate learns from a class once it has accounted for every book" {
  with_server(() => {
    set_up()
    _ = admin().post("/classes/1/write-offs", books(1, 50, more: `"reason":"lost"`))
    expect expected_back(2027) == 138  // This is still 92% of 150.
    _ = admin().post("/classes/1/returns", books(1, 50, more: `"wear_now":"fair"`))
    expect expected_back(2027) == 71

    other = admin().get("/titles/{new_title("Biology")}/forecasts/2027")
    expect other.json_at("return_rates.1") == `{"wear":"good","usable_per_thousand":920}`
  })
}

test "a book may come back less worn, and counts in the rate for the wear that it went out with" {
  with_server(() => {
    set_up_classes(["7A"])
    lend(north, 1, 1, 100)
    take_back(1, 1, 100, now: "new")
    expect scene.piles("/shelves") == ["100 new"]
    forecast = get_forecast()
    expect [0, 1, 2, 3].map(i => forecast.int_at("return_rates.{i}.usable_per_thousand"))
      == [970, 960, 800, 500]
  })
}

fn bought() -> Int { get_plan().int_at("titles.0.purchases.0.copies") }

test "the books that a class failed to bring back aren't counted on" {
  with_server(() => {
    set_up_classes(["7A"])
    lend(1, 1, 1, 100)
    _ = new_class("8A", 1, 1, students: 100)
    expect expected_back(2027) == 92 and bought() == 8

    take_back(1, 1, 90, now: "fair")
    expect expected_back(2027) == 2 and bought() == 8
    totals = get_plan()
    expect totals.json_at("totals.cost") == "400.00"
    expect totals.json_at("totals.cost_alone") == "400.00"

    take_back(1, 1, 5, now: "fair")
    expect expected_back(2027) == 0 and bought() == 5
  })
}

test "each class is estimated by itself, and only their sum is rounded down" {
  (returned, lost, expected) = each(([27, 27], 0, 1), ([29, 0], 0, 27), ([0, 0], 10, 46))
  with_server(() => {
    set_up_classes(["7A", "7B"])
    for class in [1, 2] {
      lend(1, class, 1, 30)
      if returned[class - 1] > 0 { take_back(class, 1, returned[class - 1]) }
    }

    if lost > 0 { scene.lose(1, 1, lost) }
    expect expected_back(2027) == expected
  })
}

test "what a class returned of an earlier edition doesn't lower its estimate" {
  with_server(() => {
    set_up_classes(["7A"])
    lend(1, 1, 1, 30)
    take_back(1, 1, 30)
    expect admin().patch("/classes/1", `{"edition_id":2}`).status() == 200
    lend(1, 1, 2, 30)
    forecast = get_forecast()
    expect forecast.int_at("return_rates.1.usable_per_thousand") == 920
    expect forecast.json_at("stock.1")
      == `{"school_id":1,"edition_id":2,"on_shelf":0,"on_loan":30,"expected_back":27}`
  })
}

// ## Overdue books

// For 2027: the rate for good copies, the copies expected back and bought, and their cost.
fn outlook() -> (Int, Int, Int, Text) {
  (good_rate(2027), expected_back(2027), bought(), get_plan().json_at("totals.cost"))
}

test "an overdue book counts as not having come back, until it does" {
  with_server(() => {
    set_up_district()
    for class in 1..=10 {
      lend(1, new_class("7-{class}", 1, 1, 2025), 1, 30)
      take_back(class, 1, if class <= 5 { 30 } else { 20 })
    }

    borrower = new_class("8A", 1, 1, 2026, students: 250)
    hand_out(borrower, 1, 250)
    _ = new_class("9A", 1, 1, students: 250)
    expect outlook() == (855, 213, 37, "1850.00") and good_rate(2026) == 968
    expect scene.piles("/loans")[..5] == List.filled(5, "10 good")

    take_back(6, 1, 10)
    expect outlook() == (880, 220, 20, "1000.00")
    for class in 7..=10 {
      scene.lose(class, 1, 10)
      expect outlook() == (880, 220, 20, "1000.00")
    }
  })
}

test "the books of a cancelled return are overdue again" {
  with_server(() => {
    set_up_district()
    class = new_class("7A", north, algebra, 2025)
    lend(north, class, 1, 100)
    returned = take_back(class, 1, 40)
    expect good_rate(2027) == 660 and expected_back(2027) == 0
    expect cancel_record(admin(), returned).status() == 201
    expect good_rate(2027) == 460 and expected_back(2027) == 0
  })
}

// ## Books that are handed in and out again

test "books that were handed in to move a class, and out again, are still expected back" {
  with_server(() => {
    set_up_classes(["7A"])
    _ = new_class("8A", south, 1, students: 100)
    lend(1, 1, 1, 100, "poor")
    _ = admin().post("/classes/1/returns", books(1, 100, "poor", `"wear_now":"poor"`))
    _ = admin().post("/schools/1/transfers", books(1, 100, "poor", `"to_school_id":2`))
    _ = admin().patch("/classes/1", `{"school_id":2}`)
    hand_out(1, 1, 100, "poor")

    forecast = get_forecast()
    expect forecast.int_at("return_rates.3.usable_per_thousand") == 500
    expect forecast.json_at("stock")
      == `[{"school_id":2,"edition_id":1,"on_shelf":0,"on_loan":100,"expected_back":50}]`
    expect bought() == 50 and get_plan().json_at("totals.cost") == "2500.00"
  })
}

// North has 200 copies, and hands 100 to its class, which returns some. Returns those two records.
fn lend_and_take_back(copies: Int) -> (Int, Int) {
  set_up_classes(["7A"])
  scene.receive(1, 1, 200)
  (hand_out(1, 1, 100), take_back(1, 1, copies))
}

test "an estimate starts afresh once a class holds none, unless that return is cancelled" {
  with_server(() => {
    (_, returned) = lend_and_take_back(100)
    hand_out(1, 1, 100)
    expect expected_back(2027) == 92
    expect cancel_record(admin(), returned).status() == 201
    expect scene.piles("/loans") == ["200 good"] and expected_back(2027) == 184
  })
}

test "a class that's handed more while it still holds some doesn't start afresh" {
  with_server(() => {
    _ = lend_and_take_back(90)
    hand_out(1, 1, 10)
    expect expected_back(2027) == 11
  })
}

test "an estimate doesn't start afresh when a cancelled hand-out takes the count below none" {
  with_server(() => {
    (mistyped, _) = lend_and_take_back(90)
    hand_out(1, 1, 105)
    expect cancel_record(admin(), mistyped).status() == 201
    expect scene.piles("/loans") == ["15 good"] and expected_back(2027) == 6
  })
}

test "a return that the estimate no longer counts still counts in the rates" {
  with_server(() => {
    _ = lend_and_take_back(100)
    hand_out(1, 1, 100)
    scene.lose(1, 1, 100)
    expect good_rate(2027) == 640
  })
}

// Hands out, takes back or writes off some good copies, or cancels a record, if that's allowed. The
// counts are round, so that a class often ends up with none.
fn record_anything(class: Int, edit rng: random.Rng, edit records: List<Int>) {
  (copies, path) = (20 * rng.between(1, 2), "/classes/{class}")
  reply = match rng.below(5) {
    0 | 1 => admin().post("{path}/handouts", books(1, copies))
    2 => admin().post("{path}/returns", books(1, copies, more: `"wear_now":"good"`))
    3 => admin().post("{path}/write-offs", books(1, copies, more: `"reason":"lost"`))
    else => cancel_record(admin(), rng.choice(records) else return)
  }

  expect reply.status() is 201 | 409
  if reply.status() == 201 { records.push(reply.int_at("id")) }
}

type Seed = u8 where it < 16

// The class always holds a poor copy, which adds half a book, and keeps the class out of the rates.
test "whatever a class did before it last held none of a wear, its estimate is a new class's" (
  seed: Seed,
) {
  set_time_limit(2m)
  with_server(() => {
    set_up_classes(["7A"])
    lend(1, 1, 1, 1, "poor")
    scene.receive(1, 1, 10_000)
    var rng = random.new(seed), records = List<Int>()
    for _ in 0..4 {
      for _ in 0..rng.below(8) { record_anything(1, edit rng, edit records) }
      held = get_forecast().int_at("stock.0.on_loan") - 1
      if held > 0 and rng.below(2) == 0 {
        scene.lose(1, 1, held)
      } else if held > 0 {
        take_back(1, 1, held)
      }

      hand_out(1, 1, 100)
      expect expected_back(2027) == 92
      take_back(1, 1, 80)
      expect expected_back(2027) == 12
    }
  })
}

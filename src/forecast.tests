import keys
import server/scenarios
import ./scene { admin, books, lend, new_class, new_edition, new_school, new_title, with_server }

with scenarios
with Keys, keys.KeyChecks = scene.fake_keys()

// Classes 1 and 2, of 2026, each have 100 good copies.
fn set_up() {
  (north, algebra) = (new_school("North"), new_title("Algebra"))
  edition = new_edition(algebra, 1)
  for name in ["7A", "7B"] {
    lend(north, new_class(name, north, algebra, 2026), edition, 100)
  }
}

fn expected_back(year: Int) -> Int {
  admin().get("/titles/1/forecasts/{year}").int_at("stock.0.expected_back")
}

test "a more worn book is less likely to come back usable" {
  with_server(() => {
    set_up()
    lend(1, 1, 1, 11, "poor")
    scene.receive(1, 1, 7)
    expect admin().get("/titles/1/forecasts/2027").json_at("stock")
      == `[{"school_id":1,"edition_id":1,"on_shelf":7,"on_loan":211,"expected_back":189}]`
    expect admin().get("/titles/9/forecasts/2027").status() == 404
  })
}

test "books that are in use that year, or a year overdue, aren't expected back" {
  with_server(() => {
    set_up()
    expect [2025, 2026, 2027, 2028].map(expected_back) == [0, 0, 184, 0]
  })
}

test "the estimate learns from a class once it has accounted for every book" {
  with_server(() => {
    set_up()
    _ = admin().post("/classes/1/write-offs", books(1, 50, more: `"reason":"lost"`))
    expect expected_back(2027) == 138  // This is still 92% of 150.
    _ = admin().post("/classes/1/returns", books(1, 50, more: `"wear_now":"fair"`))
    expect expected_back(2027) == 71

    other = admin().get("/titles/{new_title("Biology")}/forecasts/2027")
    expect other.json_at("return_rates.1") == `{"wear":"good","usable_per_thousand":920}`
  })
}

import keys
import server/scenarios
import ./scene { admin, books, new_teacher, north, piles, set_up_district, south, with_server }

with scenarios
with Keys, keys.KeyChecks = scene.fake_keys()

test "a shelf is counted by wear, and can be read a page at a time" {
  with_server(() => {
    set_up_district()
    for wear in ["poor", "new", "poor"] { scene.receive(1, 1, 10, wear) }
    expect piles("/shelves") == ["10 new", "20 poor"]
    expect piles("/shelves?after={admin().get("/shelves?limit=1").text_at("next")}") == ["20 poor"]
    expect admin().post("/schools/1/receipts", books(1, 0)).status() == 400
    expect admin().post("/schools/1/receipts", books(9, 1)).status() == 404
    expect admin().post("/schools/9/receipts", books(1, 1)).status() == 404
  })
}

test "the shelves can be listed for one edition, and for one school's copies of it" {
  with_server(() => {
    set_up_district()
    for (school, edition, copies) in [(north, 1, 10), (north, 2, 20), (south, 2, 5)] {
      scene.receive(school, edition, copies)
    }

    expect piles("/shelves?edition_id=2") == ["20 good", "5 good"]
    expect piles("/shelves?edition_id=2&school_id={south}") == ["5 good"]
  })
}

test "a receipt has at most 100,000 copies" {
  with_server(() => {
    set_up_district()
    expect admin().post("/schools/{north}/receipts", books(1, 100_000)).status() == 201
    expect admin().post("/schools/{north}/receipts", books(1, 100_001)).status() == 400
  })
}

test "a transfer moves only what's there, and keeps its wear" {
  with_server(() => {
    set_up_district()
    scene.receive(1, 1, 10, "fair")
    pile = books(1, 10, "fair", `"to_school_id":2`)
    expect admin().post("/schools/1/transfers", pile.replace("10", "11")).status() == 409
    expect admin().post("/schools/1/transfers", pile).status() == 201
    expect admin().post("/schools/1/transfers", pile).text_at("code") == "not_on_shelf"
    expect admin().post("/schools/2/transfers", pile).status() == 400
    expect piles("/shelves?school_id=1") == [] and piles("/shelves?school_id=2") == ["10 fair"]
    expect admin().get("/movements").int_at("items.size") == 2
  })
}

test "a teacher writes off their own school's books, and the record names them" {
  with_server(() => {
    set_up_district()
    for school in [1, 2] { scene.receive(school, 1, 10) }
    (ann, damp) = (new_teacher("ann", 1), books(1, 3, more: `"reason":"worn_out"`))
    expect ann.post("/schools/2/write-offs", damp).status() == 403
    expect ann.post("/schools/1/write-offs", damp).status() == 201
    expect piles("/shelves") == ["7 good", "10 good"]

    history = ann.get("/movements")
    expect history.int_at("items.size") == 2 and ann.get("/shelves").int_at("items.size") == 1
    expect history.text_at("items.0.kind") == "worn_out"
    expect history.int_at("items.0.recorded_by") == 2
  })
}

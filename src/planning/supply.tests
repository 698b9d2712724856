import ../values { Students }
import ./class_needs { Edition, Need }
import ./samples { in_print, need, out_of_print, pile }

fn supply_of(edition: Edition, needs: [Need], piles: [(Place, stock.Holding)]) -> Supply {
  find(Map.of_pairs(piles), needs.map(class => Choice { need: class, edition }), :trading)
}

// For each class: from its school, transferred, purchased and short.
fn Supply.sources(self) -> List<(Int, Int, Int, Int)> {
  @classes.map(class => (class.from_school, class.transferred, class.purchased, class.short))
}

fn Supply.routes(self) -> List<Text> {
  @transfers.map(row => "{row.from_school_id.value} to {row.to_school_id.value}: {row.copies}")
}

test "a class uses its own school's books, then another's, and buys the rest" {
  found = supply_of(in_print(1), [need(1, 1, 30, in_hand: 2)], [pile(1, 1, 5, 6), pile(2, 1, 10)])
  expect found.sources() == [(11, 10, 7, 0)] and found.routes() == ["2 to 1: 10"]
}

test "a class is short if its edition is out of print, even with copies on loan elsewhere" {
  found = supply_of(out_of_print(1), [need(1, 1, 30)], [pile(2, 1, 4, returning: 100)])
  expect found.sources() == [(0, 4, 0, 26)] and found.purchases.is_empty()
}

test "a school keeps what its own classes need, and its returns free the rest" {
  found = supply_of(out_of_print(1), [need(1, 1, 30), need(2, 2, 30)], [pile(2, 1, 30, 25)])
  expect found.sources() == [(0, 25, 0, 5), (30, 0, 0, 0)]
}

test "a school's classes share a row in each list, and the earliest school sends first" {
  needs = [need(1, 1, 30), need(2, 1, 30), need(3, 1, 30)]
  found = supply_of(in_print(1), needs, [pile(2, 1, 5), pile(3, 1, 45), pile(3, 2, 99)])
  expect found.routes() == ["2 to 1: 5", "3 to 1: 45"]
  expect found.purchases.map(row => row.copies) == [40]
}

// ## Pooled returns

fn pooled(
  margin_percent: values.Percent,
  choices: [Choice],
  piles: [(Place, stock.Holding)],
) -> Supply {
  find(Map.of_pairs(piles), choices, :pooling(Pooling { margin_percent }))
}

fn choice(class: Int, school: Int, students: Students, edition: Edition) -> Choice {
  Choice { need: need(class, school, students), edition }
}

// For each pool: its edition, and the copies expected back, spare, held back and awaited.
fn Supply.pool_rows(self) -> List<(Int, Int, Int, Int, Int)> {
  @pools.map(it => (it.edition_id.value, it.expected_back, it.spare, it.margin, it.awaited))
}

test "a class awaits copies only after a transfer, and before it buys" {
  found = pooled(2, [choice(1, 1, 60, in_print(1))], [pile(1, 1, 5, 6), pile(2, 1, 10, 30)])
  expect found.sources() == [(11, 10, 10, 0)] and found.classes[0].awaited == 29
  expect found.routes() == ["2 to 1: 10"] and found.pool_rows() == [(1, 36, 30, 1, 29)]
}

test "the margin holds back no shelf copy, and no return that its own school needs" {
  choices = [choice(1, 1, 30, out_of_print(1)), choice(2, 2, 30, out_of_print(1))]
  found = pooled(100, choices, [pile(2, 1, 10, 35)])
  expect found.sources() == [(0, 10, 0, 20), (30, 0, 0, 0)] and found.awaited.is_empty()
  expect found.pool_rows() == [(1, 35, 5, 35, 0)]
}

test "the margin is rounded up once, and not for each school" {
  piles = List.filled_by(5, i => pile(i + 2, 1, 0, 10))
  expect pooled(2, [choice(1, 1, 60, in_print(1))], piles).pool_rows() == [(1, 50, 50, 1, 49)]
}

test "students who have a copy in hand need none of their school's returns" {
  holder = Choice { need: need(2, 2, 30, in_hand: 25), edition: in_print(1) }
  found = pooled(0, [choice(1, 1, 30, in_print(1)), holder], [pile(2, 1, 0, 20)])
  expect found.pool_rows() == [(1, 20, 15, 0, 15)]
}

test "each edition has its own pool, and both lists are in order of id" {
  choices = [(2, 3), (1, 3), (1, 1), (1, 3)].map(((school, edition)) => {
    choice(1, school, 10, in_print(edition))
  })

  found =
    pooled(0, choices, [pile(3, 4, 9), pile(3, 3, 0, 25), pile(3, 2, 0, 7), pile(3, 1, 0, 40)])
  expect found.classes.map(class => class.awaited) == [10, 10, 10, 5]
  expect found.awaited.map(row => (row.school_id.value, row.edition_id.value, row.copies))
    == [(1, 1, 10), (1, 3, 15), (2, 3, 10)]
  expect found.pool_rows() == [(1, 40, 40, 0, 10), (2, 7, 7, 0, 0), (3, 25, 25, 0, 25)]
}

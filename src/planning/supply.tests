import ./samples { in_print, need, out_of_print, pile }

fn supply_of(edition: Edition, needs: [Need], piles: [(Place, stock.Holding)]) -> Supply {
  find(Map.of_pairs(piles), needs.map(class => Choice { need: class, edition }), may_trade: true)
}

// For each class: from its school, transferred, purchased and short.
fn Supply.sources(self) -> List<(Int, Int, Int, Int)> {
  @classes.map(class => (class.from_school, class.transferred, class.purchased, class.short))
}

fn Supply.routes(self) -> List<Text> {
  @transfers.map(line => "{line.from_school_id.value} to {line.to_school_id.value}: {line.copies}")
}

test "a class uses its own school's books, then another's, and buys the rest" {
  found = supply_of(in_print(1), [need(1, 1, 30, in_hand: 2)], [pile(1, 1, 5, 6), pile(2, 1, 10)])
  expect found.sources() == [(11, 10, 7, 0)] and found.routes() == ["2 to 1: 10"]
}

test "a class is short if its edition is out of print, even with copies on loan elsewhere" {
  found = supply_of(out_of_print(1), [need(1, 1, 30)], [pile(2, 1, 4, returning: 100)])
  expect found.sources() == [(0, 4, 0, 26)] and found.purchases.is_empty()
}

test "a school keeps what its own classes need, and its returns free the rest" {
  found = supply_of(out_of_print(1), [need(1, 1, 30), need(2, 2, 30)], [pile(2, 1, 30, 25)])
  expect found.sources() == [(0, 25, 0, 5), (30, 0, 0, 0)]
}

test "a school's classes share a line in each list, and the largest pile goes first" {
  needs = [need(1, 1, 30), need(2, 1, 30), need(3, 1, 30)]
  found = supply_of(in_print(1), needs, [pile(2, 1, 5), pile(3, 1, 45), pile(3, 2, 99)])
  expect found.routes() == ["3 to 1: 45", "2 to 1: 5"]
  expect found.purchases.map(line => line.copies) == [40]
}

import ./class_needs { Choice }
import ./samples { Sample }
import ./supply { Sharing }

test "the running cost is that of the lists, and removing a class undoes adding it" (
  sample: Sample,
) {
  (editions, needs) = (sample.editions(), sample.needs())
  var demand = Demand(editions, List.filled_by(3, i => SchoolId(i)), sample.books(), sample.pooling)
  var choices = List<Choice>()
  for i, class in sample.classes {
    before = demand.cost
    demand.add(class.school, class.edition, needs[i].students - needs[i].in_hand)
    expect demand.cost >= before  // The exact search relies on this to drop a branch.
    choices.push(Choice { need: needs[i], edition: editions[class.edition] })
  }

  found = supply.find(sample.books(), choices, Sharing.across_district(sample.pooling))
  Cost { short, cents, awaited, transferred, .. } = demand.cost
  expect samples.measure(found) == (short, cents, awaited, transferred)
  expect found.transfers.all(row => row.copies > 0 and row.from_school_id != row.to_school_id)

  for i, class in sample.classes {
    demand.add(class.school, class.edition, needs[i].in_hand - needs[i].students)
  }

  expect demand.cost == Cost {}
}

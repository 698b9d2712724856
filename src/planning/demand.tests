import ./samples { Sample }
import ./supply { Choice }

test "the running cost is that of the lists, and removing a class undoes adding it" (
  sample: Sample,
) {
  (editions, needs) = (sample.editions(), sample.needs())
  var demand = Demand(editions, List.filled_by(3, i => SchoolId(i)), sample.books())
  var choices = List<Choice>()
  for i, class in sample.classes {
    demand.add(class.school, class.edition, needs[i].students - needs[i].in_hand)
    choices.push(Choice { need: needs[i], edition: editions[class.edition] })
  }

  found = supply.find(sample.books(), choices, may_trade: true)
  expect samples.measure(found) == (demand.cost.short, demand.cost.cents, demand.cost.transferred)
  expect found.transfers.all(line => line.copies > 0 and line.from_school_id != line.to_school_id)

  for i, class in sample.classes {
    demand.add(class.school, class.edition, needs[i].in_hand - needs[i].students)
  }

  expect demand.cost == Cost {}
}

// Which classes would go short under a choice of editions. A Demand knows how many copies are
// missing, and they fall on the classes at the back of the line, as they do in supply.stet.
import ./demand { Demand }

// `position` is the class's place in line. `school` and `edition` are positions, as in a Demand.
pub data Class { position: Size, school: Size, copies: Int, edition: Size }

// `classes` has the free ones, at `free_slots`, and the fixed ones whose shortage depends on those.
// Any other is short by the same number whatever is chosen. So it's counted in `borne` once, and
// left out, or each tie in the search would have to go through the whole district.
pub type Line { classes: List<Class>, free_slots: List<Size> = [], borne: List<Borne> }

// How many of one edition's missing copies have been put down to a class.
data Borne { in_district: Int = 0, at_school: List<Int> }

// `demand` has all of these classes in it. `fixed` is in line.
pub fn Line.new(take demand: Demand, fixed: [Class], free: [Class]) -> Line {
  (schools, editions) = demand.size()
  nothing = Borne { at_school: List.filled(schools, 0) }
  var line = Line { classes: copy fixed, borne: List.filled(editions, nothing) }

  // A fixed class does best if the free ones take nothing, and worst if they go first for its
  // edition.
  for class in free { demand.add(class.school, class.edition, -class.copies) }
  least = line.shortages(demand, [])
  for class in free {
    for edition in 0..editions { demand.add(class.school, edition, class.copies) }
  }

  most = line.shortages(demand, [])
  var classes = copy free
  for i, class in fixed {
    if least[i] == most[i] { line.bear(class, least[i]) } else { classes.push(class) }
  }

  classes.sort_by(class => class.position)
  free_slots: List<Size> =
    free.map(class => classes.partition_point(it => it.position < class.position))
  Line { classes, free_slots, borne: line.borne }
}

// Returns the shortages that can vary, in line. `added` has the first of the free classes, which
// are the ones that are in `demand`, with the editions that they have there.
pub fn Line.shortages(edit self, demand: Demand, added: [Class]) -> List<Int> {
  for i, slot in @free_slots {
    if i < added.size { @classes[slot] = added[i] } else { @classes[slot].copies = 0 }
  }

  var shortages = List.filled(@classes.size, 0)
  for i in reverse 0..@classes.size {
    Class { school, copies, edition, .. } = @classes[i]
    at_school = demand.beyond_school(school, edition) - @borne[edition].at_school[school]
    in_district = demand.short_of(edition) - @borne[edition].in_district
    shortages[i] = min(copies, min(at_school, in_district))
    @bear(@classes[i], shortages[i])
  }

  for i, copies in shortages { @bear(@classes[i], -copies) }
  shortages
}

fn Line.bear(edit self, class: Class, copies: Int) {
  @borne[class.edition].in_district += copies
  @borne[class.edition].at_school[class.school] += copies
}

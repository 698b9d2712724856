// Place in line, which decides between choices of editions that leave as many students short. A
// Demand knows how many copies are missing, and they fall on the classes at the back of the line,
// as they do in supply.stet.
import ./class_needs { Edition }
import ./demand { Demand }
import ./pool { Pooling }
import ./search { Best, Cheapest, Class, Pick, Search }
import ./stock { Stock }

// Of the choices that tie with this one but for age, finds the one in which the first of `picks` is
// short by the fewest, then the second, and so on. It goes as far as the exact search does.
pub fn favor_first_in_line(
  edit picks: [Pick],
  editions: [Edition],
  books: Stock,
  pooling: Pooling?,
) {
  var exact = Search(picks, editions, books, pooling)
  if exact.demand.cost.short == 0 { return }

  (_, classes) = search.number_classes(picks)
  fixed = classes.filter(class => picks[class.position].is_fixed)
  line = Line(exact.demand, fixed, exact.classes)
  shortages = line.shortages(exact.demand, exact.classes)
  var fairest = Fairest { choice: Cheapest(exact), shortages, line }
  _ = exact.try_everything(edit fairest)
  exact.write(fairest.choice, edit picks)
}

// The best choice so far, when the classes' shortages decide a tie before the editions' age does.
type Fairest { choice: Cheapest, shortages: List<Int>, line: Line }

Fairest is Best {
  fn is_beaten_by(self, demand: Demand, added: [Class]) -> Bool {
    if demand.cost.ties_with(@choice.cost) {
      shortages = @line.shortages(demand, added)
      if shortages != @shortages { return shortages < @shortages }
    }

    @choice.is_beaten_by(demand, added)
  }

  fn keep(edit self, demand: Demand, classes: [Class]) {
    @choice.keep(demand, classes)
    @shortages = @line.shortages(demand, classes)
  }
}

// ## Who goes short

// `members` has the free classes, and the fixed ones whose shortage depends on those, in line. Any
// other is short by the same number whatever is chosen. So it's counted in `settled` once, and left
// out, or each tie in the search would have to go through the whole district.
type Line { members: List<Member>, settled: Borne }

// `row` is its school's in a Borne. A free class also has its position among the free ones.
data Member { class: Class, row: Size, free_at: Size? = none }

// `demand` has all of these classes in it. `fixed` is in line.
fn Line.new(demand: Demand, fixed: [Class], free: [Class]) -> Line {
  (least, most) = least_and_most_short(demand, fixed, free)

  // Only the members' schools get a row, since each tie makes a copy of `settled`.
  var rows = Map<Size, Size>(), members = List<Member>()
  for free_at, class in free {
    members.push(Member { class, row: rows.get_or_insert(class.school, rows.size), free_at })
  }

  for i, class in fixed {
    if least[i] == most[i] { continue }
    members.push(Member { class, row: rows.get_or_insert(class.school, rows.size) })
  }

  var settled = Borne(rows.size, editions: demand.size().1)
  for i, class in fixed {
    if least[i] == most[i] { settled.add(rows.get(class.school), class.edition, least[i]) }
  }

  members.sort_by(member => member.class.position)
  Line { members, settled }
}

// Returns each member's shortage. `added` has the first of the free classes, which are the ones
// that are in `demand`, with the editions that they have there.
fn Line.shortages(self, demand: Demand, added: [Class]) -> List<Int> {
  var borne = copy @settled, shortages = List.filled(@members.size, 0)
  for i, member in reverse @members {
    class = if member.free_at is some(at) { added.get(at) else continue } else { member.class }
    shortages[i] = borne.take_share(demand, class, member.row)
  }

  shortages
}

// A fixed class does best if the free ones take nothing, and worst if they go first for its
// edition.
fn least_and_most_short(
  take demand: Demand,
  fixed: [Class],
  free: [Class],
) -> (List<Int>, List<Int>) {
  for class in free { demand.add(class.school, class.edition, -class.copies) }
  least = shortages_at_back(demand, fixed)
  for class in free {
    for edition in 0..demand.size().1 { demand.add(class.school, edition, class.copies) }
  }

  (least, shortages_at_back(demand, fixed))
}

// Returns these classes' shortages, if they're in line behind all the others in `demand`.
fn shortages_at_back(demand: Demand, classes: [Class]) -> List<Int> {
  (schools, editions) = demand.size()
  var borne = Borne(schools, editions), shortages = List.filled(classes.size, 0)
  for i, class in reverse classes { shortages[i] = borne.take_share(demand, class, class.school) }
  shortages
}

// How many of each edition's missing copies have been put down to a class. `at_school` has a row of
// editions for each school.
type Borne { in_district: List<Int>, at_school: List<Int> }

fn Borne.new(rows: Size, editions: Size) -> Borne {
  Borne { in_district: List.filled(editions, 0), at_school: List.filled(rows * editions, 0) }
}

fn Borne.cell(self, row: Size, edition: Size) -> Size { row * @in_district.size + edition }

fn Borne.add(edit self, row: Size?, edition: Size, copies: Int) {
  @in_district[edition] += copies
  if row is some(at) { @at_school[@cell(at, edition)] += copies }
}

// Puts as many of the remaining copies down to this class as it can lack, and returns that number.
fn Borne.take_share(edit self, demand: Demand, class: Class, row: Size) -> Int {
  Class { school, copies, edition, .. } = class
  at_school = demand.beyond_school(school, edition) - @at_school[@cell(row, edition)]
  in_district = demand.short_of(edition) - @in_district[edition]
  share = min(copies, min(at_school, in_district))
  @add(row, edition, share)
  share
}

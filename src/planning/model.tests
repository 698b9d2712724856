// Finds the best editions by trying every choice. It shares no code with the search or the lists,
// and is quick enough for ten classes, which have 59,049 choices.
import random
import ./pool { Pooling }
import ./samples { Sample, SampleClass, SampleOffer, SamplePile }

// The copies short, the cents spent, and the copies awaited and transferred.
type Totals = (Int, Int, Int, Int)

// The fields are in order of importance. `shortages` has each class's, in line.
pub data Score { totals: Totals, shortages: List<Int>, age: Int }
Score is Ordered

// Three schools by three editions.
type Grid = [[Int; 3]; 3]

data District { shelved: Grid, returning: Grid, cents: [Int?; 3], margin_percent: Int? }

fn district_of(sample: Sample) -> District {
  var district = District {
    shelved: [[0; 3]; 3],
    returning: [[0; 3]; 3],
    cents: [none; 3],
    margin_percent: sample.pooling?.margin_percent,
  }

  for place, holding in sample.books() {
    (school, edition) = (place.school_id.value, place.edition_id.value)
    district.shelved[school][edition] = holding.on_shelf
    district.returning[school][edition] = holding.expected_back
  }

  for i, edition in sample.editions() {
    if edition.in_print { district.cents[i] = edition.price.units }
  }

  district
}

fn District.pool(self, wanted: Grid, edition: Int) -> Int {
  percent = @margin_percent else return 0
  var expected = 0, spare = 0
  for school in 0..3 {
    expected += @returning[school][edition]
    spare += max(@returning[school][edition] - wanted[school][edition], 0)
  }

  max(spare - (percent * expected + 99) / 100, 0)
}

// The shelf copies that schools don't need themselves.
fn District.spare(self, wanted: Grid, edition: Int) -> Int {
  [0, 1, 2].sum(school => {
    shelved = @shelved[school][edition]
    (shelved + @returning[school][edition] - wanted[school][edition]).clamp(0, shelved)
  })
}

fn District.at_home(self, school: Int, edition: Int) -> Int {
  @shelved[school][edition] + @returning[school][edition]
}

fn District.totals(self, wanted: Grid) -> Totals {
  var short = 0, cents = 0, awaited = 0, transferred = 0
  for edition in 0..3 {
    lacking = [0, 1, 2].sum(school => max(wanted[school][edition] - @at_home(school, edition), 0))
    moved = min(lacking, @spare(wanted, edition))
    pooled = min(lacking - moved, @pool(wanted, edition))
    transferred += moved
    awaited += pooled
    match @cents[edition] {
      some(price) => cents += price * (lacking - moved - pooled)
      none => short += lacking - moved - pooled
    }
  }

  (short, cents, awaited, transferred)
}

// Each class in turn takes what's left at its school, and then what's left elsewhere.
fn District.shortages(self, wanted: Grid, classes: [SampleClass]) -> List<Int> {
  var taken: Grid = [[0; 3]; 3]
  var elsewhere = [0, 1, 2].map(edition => @spare(wanted, edition) + @pool(wanted, edition))
  classes.map(class => {
    (school, edition) = (class.school, class.edition)
    own = min(copies_for(class), @at_home(school, edition) - taken[school][edition])
    others = min(copies_for(class) - own, elsewhere[edition])
    taken[school][edition] += own
    elsewhere[edition] -= others
    if @cents[edition] is none { copies_for(class) - own - others } else { 0 }
  })
}

fn copies_for(class: SampleClass) -> Int {
  if class.is_fixed { max(class.students - class.in_hand, 0) } else { class.students }
}

// Returns the best score for any editions of the classes that aren't fixed.
pub fn best_score(sample: Sample) -> Score {
  district = district_of(sample)
  var classes = copy sample.classes, best: Score? = none
  for number in 0..3.pow(classes.count(class => not class.is_fixed)) {
    var wanted: Grid = [[0; 3]; 3], digits = number
    for edit class in classes {
      if not class.is_fixed {
        class.edition = digits % 3
        digits /= 3
      }

      wanted[class.school][class.edition] += copies_for(class)
    }

    totals = district.totals(wanted)
    if best is some(so_far) and totals > so_far.totals { continue }
    age = classes.sum(class => class.edition * copies_for(class))
    score = Score { totals, shortages: district.shortages(wanted, classes), age }
    if best is some(so_far) and score >= so_far { continue }
    best = score
  }

  best else panic("there's always one choice")
}

// A district with this many free classes and up to two fixed ones. Their sizes are real ones, and
// the books are about enough, so that the choice is a hard one.
pub fn tight_sample(seed: u64, free: Size) -> Sample {
  var rng = random.new(seed), piles = List<SamplePile>()
  for school in 0..3 {
    for edition in 0..3 {
      if rng.below(5) == 0 { continue }
      piles.push(SamplePile { school, edition, on_shelf: rng.below(41), returning: rng.below(31) })
    }
  }

  classes = List.filled_by(free + rng.below(3), i => SampleClass {
    school: rng.below(3),
    students: rng.between(18, 34),
    in_hand: rng.below(20),
    edition: rng.below(3),
    is_fixed: i >= free,
  })

  Sample { offers: [any_offer(edit rng), any_offer(edit rng), any_offer(edit rng)], piles, classes }
}

// Nothing is in print, and there are seldom enough copies. The counts are round, so that many
// choices tie. The free classes are scattered among the fixed ones.
pub fn scarce_sample(seed: u64, free: Size) -> Sample {
  var rng = random.new(seed), piles = List<SamplePile>()
  for _ in 0..rng.between(1, 9) {
    piles.push(SamplePile {
      school: rng.below(3),
      edition: rng.below(3),
      on_shelf: 10 * rng.below(5),
      returning: 10 * rng.below(2),
    })
  }

  var classes = List.filled_by(free + rng.below(2) * rng.below(30), i => SampleClass {
    school: rng.below(3),
    students: 5 * rng.below(7),
    in_hand: 5 * rng.below(3),
    edition: rng.below(3),
    is_fixed: i >= free,
  })

  rng.shuffle(edit classes)
  classes.sort_by(class => class.school)
  Sample { offers: [SampleOffer { price: 1, is_in_print: false }; 3], piles, classes }
}

// The same district in spring, when most of its books are on loan, and its title pools them.
pub fn in_spring(sample: Sample, seed: u64) -> Sample {
  var rng = random.new(seed)
  piles = sample.piles.map(pile => {
    lent = min(pile.on_shelf, 40 - pile.returning)
    SamplePile { ..pile, on_shelf: pile.on_shelf - lent, returning: pile.returning + lent }
  })

  Sample { ..sample, piles, pooling: Pooling { margin_percent: [0, 2, 2, 10, 30][rng.below(5)] } }
}

fn any_offer(edit rng: random.Rng) -> SampleOffer {
  SampleOffer { price: rng.below(3), is_in_print: rng.below(2) == 0 }
}

// Finds the best editions by trying every choice. It shares no code with the search or the lists,
// and is quick enough for ten classes, which have 59,049 choices.
import random
import ./pool { Pooling }
import ./samples { Sample, SampleClass, SampleOffer, SamplePile }

// The copies short, the cents spent, the copies awaited and transferred, and the editions' age.
pub type Score = (Int, Int, Int, Int, Int)

// Three schools by three editions.
type Grid = [[Int; 3]; 3]

data District { shelved: Grid, returning: Grid, cents: [Int?; 3], margin_percent: Int? }

fn district_of(sample: Sample) -> District {
  var district = District {
    shelved: [[0; 3]; 3],
    returning: [[0; 3]; 3],
    cents: [none; 3],
    margin_percent: sample.pooling?.margin_percent,
  }

  for place, holding in sample.books() {
    (school, edition) = (place.school_id.value, place.edition_id.value)
    district.shelved[school][edition] = holding.on_shelf
    district.returning[school][edition] = holding.expected_back
  }

  for i, edition in sample.editions() {
    if edition.in_print { district.cents[i] = edition.price.units }
  }

  district
}

fn District.pool(self, wanted: Grid, edition: Int) -> Int {
  percent = @margin_percent else return 0
  var expected = 0, spare = 0
  for school in 0..3 {
    expected += @returning[school][edition]
    spare += max(@returning[school][edition] - wanted[school][edition], 0)
  }

  max(spare - (percent * expected + 99) / 100, 0)
}

fn District.score(self, wanted: Grid) -> Score {
  var short = 0, cents = 0, awaited = 0, transferred = 0, age = 0
  for edition in 0..3 {
    var lacking = 0, spare = 0
    for school in 0..3 {
      shelved = @shelved[school][edition]
      over = shelved + @returning[school][edition] - wanted[school][edition]
      if over < 0 { lacking -= over } else { spare += min(over, shelved) }
      age += edition * wanted[school][edition]
    }

    moved = min(lacking, spare)
    pooled = min(lacking - moved, @pool(wanted, edition))
    transferred += moved
    awaited += pooled
    match @cents[edition] {
      some(price) => cents += price * (lacking - moved - pooled)
      none => short += lacking - moved - pooled
    }
  }

  (short, cents, awaited, transferred, age)
}

// Returns the best score for any editions of the classes that aren't fixed.
pub fn best_score(sample: Sample) -> Score {
  var fixed: Grid = [[0; 3]; 3], free = List<SampleClass>()
  for class in sample.classes {
    if class.is_fixed {
      fixed[class.school][class.edition] += max(class.students - class.in_hand, 0)
    } else {
      free.push(class)
    }
  }

  district = district_of(sample)
  var best: Score? = none
  for number in 0..3.pow(free.size) {
    var wanted = copy fixed, digits = number
    for class in free {
      wanted[class.school][digits % 3] += class.students
      digits /= 3
    }

    score = district.score(wanted)
    best = min(score, best else score)
  }

  best else panic("there's always one choice")
}

// A district with this many free classes and up to two fixed ones. Their sizes are real ones, and
// the books are about enough, so that the choice is a hard one.
pub fn tight_sample(seed: u64, free: Size) -> Sample {
  var rng = random.new(seed), piles = List<SamplePile>()
  for school in 0..3 {
    for edition in 0..3 {
      if rng.below(5) == 0 { continue }
      piles.push(SamplePile { school, edition, on_shelf: rng.below(41), returning: rng.below(31) })
    }
  }

  classes = List.filled_by(free + rng.below(3), i => SampleClass {
    school: rng.below(3),
    students: rng.between(18, 34),
    in_hand: rng.below(20),
    edition: rng.below(3),
    is_fixed: i >= free,
  })

  Sample { offers: [any_offer(edit rng), any_offer(edit rng), any_offer(edit rng)], piles, classes }
}

// The same district in spring, when most of its books are on loan, and its title pools them.
pub fn in_spring(sample: Sample, seed: u64) -> Sample {
  var rng = random.new(seed)
  piles = sample.piles.map(pile => {
    lent = min(pile.on_shelf, 40 - pile.returning)
    SamplePile { ..pile, on_shelf: pile.on_shelf - lent, returning: pile.returning + lent }
  })

  Sample { ..sample, piles, pooling: Pooling { margin_percent: [0, 2, 2, 10, 30][rng.below(5)] } }
}

fn any_offer(edit rng: random.Rng) -> SampleOffer {
  SampleOffer { price: rng.below(3), is_in_print: rng.below(2) == 0 }
}

// Finds the best editions by trying every choice. It shares no code with the search or the lists,
// and is quick enough for ten classes, which have 59,049 choices.
import random
import ./samples { Sample, SampleClass, SampleOffer, SamplePile }

// The copies short, the cents spent, the copies transferred, and how old the editions are.
pub type Score = (Int, Int, Int, Int)

// Three schools by three editions.
type Grid = [[Int; 3]; 3]

data District { shelved: Grid, returning: Grid, cents: [Int?; 3] }

fn district_of(sample: Sample) -> District {
  var district = District { shelved: [[0; 3]; 3], returning: [[0; 3]; 3], cents: [none; 3] }
  for place, holding in sample.books() {
    (school, edition) = (place.school_id.value, place.edition_id.value)
    district.shelved[school][edition] = holding.on_shelf
    district.returning[school][edition] = holding.expected_back
  }

  for i, edition in sample.editions() {
    if edition.in_print { district.cents[i] = edition.price.units }
  }

  district
}

fn District.score(self, wanted: Grid) -> Score {
  var short = 0, cents = 0, transferred = 0, age = 0
  for edition in 0..3 {
    var lacking = 0, spare = 0
    for school in 0..3 {
      shelved = @shelved[school][edition]
      over = shelved + @returning[school][edition] - wanted[school][edition]
      if over < 0 { lacking -= over } else { spare += min(over, shelved) }
      age += edition * wanted[school][edition]
    }

    moved = min(lacking, spare)
    transferred += moved
    match @cents[edition] {
      some(price) => cents += price * (lacking - moved)
      none => short += lacking - moved
    }
  }

  (short, cents, transferred, age)
}

// Returns the best score for any editions of the classes that aren't fixed.
pub fn best_score(sample: Sample) -> Score {
  var fixed: Grid = [[0; 3]; 3], free = List<SampleClass>()
  for class in sample.classes {
    if class.is_fixed {
      fixed[class.school][class.edition] += max(class.students - class.in_hand, 0)
    } else {
      free.push(class)
    }
  }

  district = district_of(sample)
  var best: Score? = none
  for number in 0..3.pow(free.size) {
    var wanted = copy fixed, digits = number
    for class in free {
      wanted[class.school][digits % 3] += class.students
      digits /= 3
    }

    score = district.score(wanted)
    best = min(score, best else score)
  }

  best else panic("there's always one choice")
}

// A district with this many free classes and up to two fixed ones. Their sizes are real ones, and
// the books are about enough, so that the choice is a hard one.
pub fn tight_sample(seed: u64, free: Size) -> Sample {
  var rng = random.new(seed), piles = List<SamplePile>()
  for school in 0..3 {
    for edition in 0..3 {
      if rng.below(5) == 0 { continue }
      piles.push(SamplePile { school, edition, on_shelf: rng.below(41), returning: rng.below(31) })
    }
  }

  classes = List.filled_by(free + rng.below(3), i => SampleClass {
    school: rng.below(3),
    students: rng.between(18, 34),
    in_hand: rng.below(20),
    edition: rng.below(3),
    is_fixed: i >= free,
  })

  Sample { offers: [any_offer(edit rng), any_offer(edit rng), any_offer(edit rng)], piles, classes }
}

fn any_offer(edit rng: random.Rng) -> SampleOffer {
  SampleOffer { price: rng.below(3), is_in_print: rng.below(2) == 0 }
}

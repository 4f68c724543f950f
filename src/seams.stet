// Compares the two sides of a seam. Lengths here are whole micrometres, so the sums are exact.
import ./chart { Centimetres }

// One edge's length along its stitching line, and how much of that each of its darts takes up.
pub data Run { length: Int, intakes: List<Int> }

// `first` and `second` are the sides' lengths with their darts closed. `excess` is how much too
// long the first is once its ease is counted, so it's negative if that side is too short.
pub data Fit {
  first: Centimetres,
  second: Centimetres,
  ease: Centimetres,
  excess: Centimetres,
  agrees: Bool,
}

const tolerance: Centimetres = 0.1

spec fn closed_length(side: [Run]) -> Int { side.sum(run => run.length - run.intakes.sum()) }

// The ease is how much longer the first side is meant to be.
pub fn compare(first: [Run], second: [Run], ease: Int) -> Fit {
  spec gap = closed_length(first) - ease - closed_length(second)

  // The amount that's reported is the real one, to the nearest tenth of a millimetre.
  claim -50 <= result.excess.units * 100 - gap <= 50

  // No seam that's out by a millimetre passes, and none that's within 0.9 mm is flagged.
  claim if gap >= 1000 or gap <= -1000 { not result.agrees }
  claim if -900 <= gap <= 900 { result.agrees }

  (first_length, second_length) = (sewn_length(first), sewn_length(second))
  excess = rounded(first_length - second_length - ease)
  Fit {
    first: rounded(first_length),
    second: rounded(second_length),
    ease: rounded(ease),
    excess,
    agrees: excess.abs() < tolerance,
  }
}

fn sewn_length(side: [Run]) -> Int {
  claim result == closed_length(side)

  var total = 0
  for run in side { total += run.length - run.intakes.sum() }
  total
}

// A half goes away from zero, so that it doesn't matter which side comes first.
fn rounded(micrometres: Int) -> Centimetres {
  Centimetres.units((micrometres + 50 * micrometres.sign()) / 100)
}

pub fn to_micrometres(centimetres: F64) -> Int {
  (centimetres * 10_000.0).round().to_int() else panic("lengths are of things on the paper")
}

// Such as +0.35 or -1.20.
pub fn Fit.signed_excess(self) -> Text {
  if @excess > 0 { "+{@excess}" } else { "{@excess}" }
}

// Finds the two places that meet when a seam is sewn. Lengths here are whole nanometres, so the
// sums are exact, and rounding each part stays far below the tolerance.

// 0.001 mm. A mark that's this near the end of a part is at that end.
const tolerance = 1000

pub type Length = Int where it >= 0

// A place on one side of a seam, which is given as the lengths of its stitched parts, in order.
// It's `within` the part at this position, and `distance` from the start of the side.
pub data Station { part: Size, within: Int, distance: Int }

pub data Pair { first: Station, second: Station }

// The side that a mark falls off.
pub type OffSide = first | second

// Places a notch and its mate. With no ease, the mate is at the same fraction of its side.
pub fn pair(first: [Length], second: [Length], distance: Int, ease: Int?) -> Pair {
  require not first.is_empty() and not second.is_empty()

  // Where the tailor asked for each, from the start of the seam.
  spec own = if distance < 0 { first.sum() + distance } else { distance }
  spec mate = if distance < 0 {
    second.sum() + distance + (ease else 0)
  } else {
    distance - (ease else 0)
  }

  claim succeeds == (is_on(first, own) and (ease is none or is_on(second, mate)))
  claim if succeeds { result.first.is_at(first, own) }
  claim if succeeds and ease is not none { result.second.is_at(second, mate) }
  claim if succeeds and ease is none and first.sum() > 0 {
    result.second.is_at(second, max(0, min(own, first.sum())) * second.sum() / first.sum())
  }

  // Whatever was asked for, neither mark is in a dart or off the end of an edge.
  claim if succeeds {
    result.first.is_stitched(first) and result.second.is_stitched(second)
  }

  (first_length, second_length) = (first.sum(), second.sum())
  along = if distance < 0 { first_length + distance } else { distance }
  notch = locate(first, along) else fail OffSide.first
  mate_along = match ease {
    some(amount) if distance < 0 => second_length + distance + amount
    some(amount) => distance - amount
    none if first_length == 0 => 0
    none => Int(i128(along.clamp(0, first_length)) * second_length / first_length)
  }

  Pair { first: notch, second: locate(second, mate_along) else fail OffSide.second }
}

spec fn is_on(side: [Length], distance: Int) -> Bool { -1000 <= distance <= side.sum() + 1000 }

// Whether it's on a part of the side, with just its distance of stitching before it.
spec fn Station.is_stitched(self, side: [Length]) -> Bool {
  @part < side.size and 0 <= @within <= side[@part] and @distance == side[..@part].sum() + @within
}

// Whether it's within 0.001 mm of that distance, on the first part that comes so near.
spec fn Station.is_at(self, side: [Length], distance: Int) -> Bool {
  @is_stitched(side)
    and -1000 <= @distance - distance <= 1000
    and (@part == 0 or side[..@part].sum() < distance - 1000)
}

fn locate(side: [Length], distance: Int) -> Station? {
  require not side.is_empty()
  claim (result is not none) == is_on(side, distance)
  claim if result is some(found) { found.is_at(side, distance) }

  if not (-tolerance <= distance <= side.sum() + tolerance) { return none }
  var part = 0, passed = 0
  while passed + side[part] < distance - tolerance {
    invariant 0 <= part < side.size and passed == side[..part].sum()

    passed += side[part]
    part += 1
  }

  within = (distance - passed).clamp(0, side[part])
  Station { part, within, distance: passed + within }
}

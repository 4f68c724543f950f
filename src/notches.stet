// Places notches on the edges of a seam.
import ./darts { PlacedDart }
import ./geometry { Point }
import ./matching { Length, OffSide, Station }
import ./refusal { Refusal, refusal }

const nanometres_per_cm = 10_000_000.0

// One edge of a seam, in one size. It's reversed if it's sewn from the end that it was drawn to.
pub data SewnEdge { name: Text, is_reversed: Bool, path: List<Point>, darts: List<PlacedDart> }

// Where a notch is on one side. Its distance is from the seam's start, with darts closed, and its
// heading is the way that the edge was drawn there.
pub data Spot { edge: Text, distance: F64, place: Point, heading: Point }

pub data PlacedNotch { first: Spot, second: Spot }

// Stitching that no dart or join breaks. It's sewn between these distances along the edge that's at
// this position in its side.
data Part { edge: Size, from: F64, to: F64 }

pub fn place(first: [SewnEdge], second: [SewnEdge], distance: F64, ease: F64?) -> PlacedNotch {
  (first_parts, second_parts) = (parts_of(first), parts_of(second))
  pair = matching.pair(
    first_parts.map(part => part.length()),
    second_parts.map(part => part.length()),
    to_nanometres(distance) else fail falls_off(:first),
    if ease is some(amount) { to_nanometres(amount) else fail falls_off(:second) } else { none },
  ) catch OffSide(side) {
    fail falls_off(side)
  }

  PlacedNotch {
    first: spot_at(pair.first, first, first_parts),
    second: spot_at(pair.second, second, second_parts),
  }
}

fn falls_off(side: OffSide) -> Refusal { refusal("it falls off its seam's {side.name} side") }

// It's none for an amount that's far longer than any seam.
fn to_nanometres(centimetres: F64) -> Int? {
  (centimetres * nanometres_per_cm).round().to_int(-(1 << 60), 1 << 60)
}

fn Part.length(self) -> Length {
  to_nanometres((@to - @from).abs()) else panic("lengths are of things on the paper")
}

fn parts_of(side: [SewnEdge]) -> List<Part> {
  var parts = List<Part>()
  for at, edge in side {
    var ends: List<F64> = [0.0]
    for dart in edge.darts { ends += [dart.start, dart.end] }
    ends.push(geometry.length(edge.path))
    if edge.is_reversed { ends.reverse() }
    for i in 0..ends.size by 2 {
      parts.push(Part { edge: at, from: ends[i], to: ends[i + 1] })
    }
  }

  parts
}

fn spot_at(station: Station, side: [SewnEdge], parts: [Part]) -> Spot {
  part = parts[station.part]
  (edge, within) = (side[part.edge], F64(station.within) / nanometres_per_cm)
  along = if edge.is_reversed { part.from - within } else { part.from + within }
  Spot {
    edge: edge.name,
    distance: F64(station.distance) / nanometres_per_cm,
    place: geometry.point_along(edge.path, along),
    heading: geometry.heading_along(edge.path, along),
  }
}

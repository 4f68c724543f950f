// Places notches on the edges of a seam.
import ./edges { Part, PlacedEdge }
import ./geometry { Point }
import ./matching { Length, OffSide, Station }
import ./refusal { Refusal, refusal }

const nanometres_per_cm = 10_000_000.0

// Where a notch is on one side. Its distance is from the seam's start, with darts closed, and its
// heading is the way that the edge was drawn there.
pub data Spot { edge: Text, distance: F64, place: Point, heading: Point }

pub data PlacedNotch { first: Spot, second: Spot }

pub fn place(first: [PlacedEdge], second: [PlacedEdge], distance: F64, ease: F64?) -> PlacedNotch {
  (first_parts, second_parts) = (parts_along(first), parts_along(second))
  pair = matching.pair(
    first_parts.map(((_, part)) => length_of(part)),
    second_parts.map(((_, part)) => length_of(part)),
    to_nanometres(distance) else fail falls_off(:first),
    if ease is some(amount) { to_nanometres(amount) else fail falls_off(:second) } else { none },
  ) catch OffSide(side) {
    fail falls_off(side)
  }

  PlacedNotch {
    first: spot_at(pair.first, first, first_parts),
    second: spot_at(pair.second, second, second_parts),
  }
}

fn falls_off(side: OffSide) -> Refusal { refusal("it falls off its seam's {side.name} side") }

// It's none for an amount that's far longer than any seam.
fn to_nanometres(centimetres: F64) -> Int? {
  (centimetres * nanometres_per_cm).round().to_int(-(1 << 60), 1 << 60)
}

// Every part of a side, in order, with its edge's position in the side.
fn parts_along(side: [PlacedEdge]) -> List<(Size, Part)> {
  var parts = List<(Size, Part)>()
  for at, edge in side { parts += edge.parts().map(part => (at, part)) }
  parts
}

fn length_of(part: Part) -> Length {
  to_nanometres((part.to - part.from).abs()) else panic("lengths are of things on the paper")
}

fn spot_at(station: Station, side: [PlacedEdge], parts: [(Size, Part)]) -> Spot {
  (at, part) = parts[station.part]
  (edge, within) = (side[at], F64(station.within) / nanometres_per_cm)
  along = if edge.is_reversed { part.from - within } else { part.from + within }
  Spot {
    edge: edge.name,
    distance: F64(station.distance) / nanometres_per_cm,
    place: geometry.point_along(edge.path, along),
    heading: geometry.heading_along(edge.path, along),
  }
}

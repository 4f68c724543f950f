// Ways to measure what the program has drawn, and to lay out what it should draw.
import ./geometry { Point, point }
import ./polygons

// How far the place is from a line that runs through these points.
pub fn gap_to(line: [Point], place: Point) -> F64 {
  polygons.open_segments(line).map(side => side.distance_to(place)).min_by(gap => gap)
    else panic("it has a length")
}

// How far the place is outside the ring. It's negative inside.
pub fn outside_by(ring: [Point], place: Point) -> F64 {
  gap = gap_to(copy ring + ring[..1], place)
  if polygons.encloses(ring, place) { -gap } else { gap }
}

pub fn is_near(a: Point, b: Point, slack: F64) -> Bool { (a - b).length() < slack }

// Turns it clockwise about the corner of the paper.
pub fn turned(arm: Point, angle: F64) -> Point {
  arm * angle.cos() + point(-arm.y, arm.x) * angle.sin()
}

pub fn on_circle(angle: F64) -> Point { turned(point(1.0, 0.0), angle) }

pub fn ring_of(corners: [(Int, Int)]) -> List<Point> {
  corners.map(((x, y)) => point(F64(x), F64(y)))
}

// Such as "20,16 21.5,16", to a tenth of a millimetre.
pub fn written(places: [Point]) -> Text {
  places.map(place => "{place.x.round_to(2) + 0.0},{place.y.round_to(2) + 0.0}").join(" ")
}

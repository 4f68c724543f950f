import ./rulers { ring_of }

const square = ring_of([(0, 0), (4, 0), (4, 4), (0, 4)])

test "a clockwise ring has a positive area" {
  expect signed_area(square) == 16.0 and signed_area(square.reversed()) == -16.0
}

test "a ring encloses only what's inside it" {
  notched = ring_of([(0, 0), (2, 3), (4, 0), (4, 4), (0, 4)])
  expect encloses(notched, point(1.0, 3.0)) and not encloses(notched, point(2.0, 1.0))
}

test "crossing, touching and doubling back are all found" {
  expect not crosses_itself(square)
  expect not crosses_itself(ring_of([(0, 0), (2, 0), (4, 0), (6, 0), (4, 4)]))
  expect crosses_itself(ring_of([(0, 0), (4, 0), (0, 4), (4, 4)]))
  expect crosses_itself(ring_of([(0, 0), (2, 4), (4, 0), (4, 4), (0, 4)]))
  expect crosses_itself(ring_of([(0, 0), (4, 0), (2, 0)]))
}

test "a silhouette leaves out a loop that's inside it" {
  looped = ring_of([(0, 0), (3, 0), (3, 4), (1, 4), (1, 2), (6, 2), (6, 6), (0, 6)])
  expect silhouette(looped) == ring_of([(0, 0), (3, 0), (3, 2), (6, 2), (6, 6), (0, 6)])
}

test "trimming keeps the right of the line" {
  line = Segment { start: point(1.0, 9.0), end: point(1.0, 0.0) }
  expect trimmed(square, line) == ring_of([(1, 0), (4, 0), (4, 4), (1, 4)])
}

test "a line is measured where it's in one ring and not another, however often that overlaps" {
  wide = ring_of([(-2, -1), (9, -1), (9, 9), (-2, 9)])
  line = Segment { start: point(-1.0, 2.0), end: point(12.0, 2.0) }
  expect line.length_between(wide, square[..] + square) == 6.0
}

test "a line that runs along a ring, or touches it, doesn't go through it" {
  notched = ring_of([(0, 0), (2, 2), (4, 0), (4, 4), (0, 4)])
  side = Segment { start: point(0.0, 0.0), end: point(0.0, 4.0) }
  expect side.first_goes(each(Region.all), notched) is none
  expect Segment { start: point(0.0, 2.0), end: point(4.0, 2.0) }.first_goes(:outside, notched)
    is none
  expect Segment { start: point(0.0, 1.0), end: point(4.0, 1.0) }.first_goes(:outside, notched)
    == 1.0
  expect Segment { start: point(2.0, 1.0), end: point(9.0, 1.0) }.first_goes(:inside, notched)
    == 1.0
}

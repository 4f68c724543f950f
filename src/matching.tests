const cm = 10_000_000

// A side of 40 cm is sewn to one of 36.
fn eased(distance: Int, ease: Int?) -> (Int, Int) {
  found = pair([40 * cm], [36 * cm], distance * cm, ease.map(amount => amount * cm))
  (found.first.distance, found.second.distance)
}

test "a mate is at the same fraction of its side, or else is short by the ease" {
  expect eased(10, none) == (10 * cm, 9 * cm)
  expect eased(10, 0) == (10 * cm, 10 * cm) and eased(10, 3) == (10 * cm, 7 * cm)
}

test "a negative distance measures both back from the far end" {
  expect eased(-10, none) == (30 * cm, 27 * cm)
  expect eased(-10, 0) == (30 * cm, 26 * cm) and eased(-10, 3) == (30 * cm, 29 * cm)
}

test "a mark may be at the very end of its side, but not past it" {
  expect eased(40, 4) == (40 * cm, 36 * cm) and eased(-40, none) == (0, 0)
  expect eased(each(41, -41), none) fails OffSide.first
  expect eased(each(38, -38), 0) fails OffSide.second
  expect eased(each(2, -2), 3) fails OffSide.second
}

test "a mark within 0.001 mm of a join goes on the part that's nearer the start" {
  side: List<Length> = [8 * cm, 8 * cm]
  back = each(0, 16 * cm)
  expect pair(side, side, 8 * cm + 1000 - back, 0).first
    == Station { part: 0, within: 8 * cm, distance: 8 * cm }
  expect pair(side, side, 8 * cm + 1001 - back, 0).second.part == 1
}

test "a side that's all dart has only its start" {
  expect pair([0, 0], [cm], 0, none).second.distance == 0
}

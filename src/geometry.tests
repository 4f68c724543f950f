const east = point(1.0, 0.0)
const south = point(0.0, 1.0)

test "lines cross unless they're parallel" {
  expect crossing(point(0.0, 5.0), east, point(3.0, 9.0), south) == point(3.0, 5.0)
  expect crossing(point(0.0, 5.0), east, point(3.0, 9.0), -east) is none
}

test "a compass meets a line on the side that the line heads for, if it reaches" {
  origin = point(0.0, 0.0)
  expect swing(origin, 5.0, point(9.0, 3.0), east) == point(4.0, 3.0)
  expect swing(origin, 5.0, point(9.0, 3.0), -east) == point(-4.0, 3.0)
  expect swing(origin, 3.0, point(9.0, 3.0), east) == point(0.0, 3.0)
  expect swing(origin, each(2.9, -5.0), point(9.0, 3.0), east) is none
}

test "going across, left is up the paper" { expect left_of(east) == -south }

test "a curve is as long as the parabola that it follows" (half_width: u8, depth: u8) {
  (w, h) = (F64(half_width) + 1.0, F64(depth) / 4.0 + 0.25)
  slope = 2.0 * h / w
  exact = w * ((1.0 + slope * slope).sqrt() + slope.asinh() / slope)
  path = bezier([point(-w, 0.0), point(0.0, 2.0 * h), point(w, 0.0)])
  expect length(path).is_near(exact, 0.005)
}

test "a curve with two guides can follow a quarter circle" {
  path = bezier([point(10.0, 0.0), point(10.0, 5.523), point(5.523, 10.0), point(0.0, 10.0)])
  expect path.all(place => place.length().is_near(10.0, 0.005))
  expect length(path).is_near(15.708, 0.005)
}

test "distances along a path go round its corners" {
  path = [point(0.0, 0.0), point(4.0, 0.0), point(4.0, 4.0)]
  expect point_along(path, 6.0) == point(4.0, 2.0)
  expect section(path, 1.0, 6.0) == [point(1.0, 0.0), point(4.0, 0.0), point(4.0, 2.0)]
  expect nearest_along(path, point(9.0, 3.0)) == 7.0
}

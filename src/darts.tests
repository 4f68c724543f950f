import ./geometry { point }
import ./refusal { Refusal }

const waist = [point(0.0, 0.0), point(20.0, 0.0)]

test "on a straight edge, the mouth is centred above the tip" {
  dart = place("dart", waist, point(8.0, 10.0), 3.0, [])
  expect dart.start.is_near(6.5, hair) and dart.end.is_near(9.5, hair)
}

test "on a curve, the legs are equally long" (across: u8, bow: i8, width: u8) {
  edge = geometry.bezier([waist[0], point(6.0, F64(bow) / 64.0), waist[1]])
  intake = F64(width) / 64.0
  dart = place("dart", edge, point(7.0 + F64(across) / 50.0, 10.0), intake, [])
  legs = dart.legs(edge)
  expect distance(legs[0], legs[1]).is_near(distance(legs[2], legs[1]), hair)
  expect dart.intake().is_near(intake, hair)
}

test "a dart has to fit on its edge" {
  (across, intake) = each((1.0, 3.0), (19.0, 3.0), (-5.0, 1.0), (10.0, 21.0))
  expect place("dart", waist, point(across, 10.0), intake, []) fails Refusal {
    message: "it runs off the end of its edge",
  }
}

test "a dart needs a length, and can't add cloth" {
  expect place("dart", waist, point(8.0, 0.0), 3.0, []) fails Refusal { .. }
  expect place("dart", waist, point(8.0, 10.0), -0.1, []) fails Refusal { .. }
}

test "darts can't overlap" {
  others = [place("dart 1", waist, point(8.0, 10.0), 3.0, [])]
  _ = place("dart 2", waist, point(11.1, 10.0), 3.0, others)
  expect place("dart 2", waist, point(10.9, 10.0), 3.0, others) fails Refusal {
    message: "it overlaps dart 1",
  }
}

fn run(length: F64, intakes: [F64] = []) -> Run {
  Run { length: to_micrometres(length), intakes: intakes.map(to_micrometres) }
}

test "darts are closed and ease is counted" {
  skirt = [run(21.0, [2.5]), run(23.0, [2.0, 2.5])]
  expect compare(skirt, [run(36.0)], to_micrometres(1.0))
    == Fit { first: 37, second: 36, ease: 1, excess: 0, agrees: true }
}

test "a mismatch has its amount, and says which side is long" {
  expect compare([run(20.35)], [run(20.0)], 0).signed_excess() == "+0.35"
  expect compare([run(20.0)], [run(20.0)], to_micrometres(1.2)).signed_excess() == "-1.20"
}

test "a seam agrees until it shows as a millimetre out" {
  expect compare([run(each(20.0949, 19.9051))], [run(20.0)], 0).agrees
  expect not compare([run(each(20.095, 19.905))], [run(20.0)], 0).agrees
}

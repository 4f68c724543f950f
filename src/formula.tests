import random
import ./chart { Centimetres }
import ./refusal { Refusal }

fn value_of(text: Str) -> F64 {
  var numbers = Map<Text, F64>(), points = Map<Text, Point>()
  numbers["waist"] = 72.0
  points["A"] = geometry.point(1.0, 1.0)
  points["B"] = geometry.point(4.0, -3.0)
  parse(text).evaluate(numbers, points, Map.of_pairs([("AB", 3.5)]))
}

test "arithmetic goes in the usual order" {
  expect value_of("waist / 4 + .5") == 18.5
  expect value_of("10 - 4 - 3") == 3.0 and value_of("24 / 4 / 3") == 2.0
  expect value_of("-(2 + 3) * -2") == 10.0
  expect value_of("min(waist, 3) + max(1, sqrt(16))") == 7.0
}

test "a formula can measure between points" {
  expect value_of("dist(A, B)") == 5.0
  expect value_of("across(A, B)") == 3.0 and value_of("down(A, B)") == -4.0
}

test "a formula lists the names that it uses" {
  parsed = parse("hip / 4 - dist(A, B1) + AB")
  expect parsed.numbers() == ["hip", "AB"] and parsed.points() == ["A", "B1"]
}

test "sewn takes an edge, and is an ordinary name without its brackets" {
  expect value_of("2 * sewn( AB ) + 1") == 8.0
  parsed = parse("sewn(A1B1_2) - sewn * AB")
  expect parsed.sewn_edges() == ["A1B1_2"] and parsed.numbers() == ["sewn", "AB"]
}

test "arithmetic with no answer fails" {
  expect value_of("1 / (waist - 72)") fails Refusal { message: "it divides by zero" }
  expect value_of(each("sqrt(1 - waist)", "9".repeat(400))) fails Refusal { .. }
}

test "decimals that cancel come to zero" {
  expect value_of("0 / (20.6 - 20 - 0.6)") fails Refusal { message: "it divides by zero" }
  expect value_of("sqrt(20 - 19.8 - 0.2)") == 0.0
}

// The model counts whole hundredths, so it's exact.
test "a sum or a span is zero, positive or negative just when it is on paper" (seed: u64) {
  var rng = random.new(seed)
  reach = [100, 10_000, 1_000_000][rng.below(3)]
  terms = List.filled_by(rng.between(2, 8), _ => rng.between(-reach, reach))
  left_over = rng.between(-1, 1)
  sum = terms.map(term => "{Centimetres.units(term)}").join(" + ")
  total = Centimetres.units(terms.sum() - left_over)
  expect side_of_zero(value_of("{sum} - {total}")) == left_over
  expect side_of_zero(value_of("({sum}) / 4 + {-total} / 4")) == left_over

  var points = Map<Text, Point>()
  points["A"] = geometry.point(value_of("{total}"), value_of("{total}"))
  points["B"] = geometry.point(value_of(sum), value_of(sum))
  for span in ["across(A, B)", "down(A, B)"] {
    expect side_of_zero(parse(span).evaluate(Map(), points)) == left_over
  }

  expect side_of_zero(parse("dist(A, B)").evaluate(Map(), points)) == left_over.abs()
}

fn side_of_zero(amount: F64) -> Int {
  if amount == 0.0 { 0 } else if amount > 0.0 { 1 } else { -1 }
}

test "a mistake in typing is refused" {
  expect parse("waist /") fails Refusal { message: "At character 8, expected a number or a name." }
  expect parse(each("", "1,5", "1.2.3", "2 waist", "(1", "cos(1)", "dist(A)")) fails Refusal { .. }
  expect parse("(".repeat(1000)) fails Refusal { .. }
}

test "whatever parses can be worked out, and reads back from its text" (choices: List<u8>) {
  tokens = [
    "1", "waist", "+", "-", "*", "/", "(", ")", "min(", ",", "sqrt(", "dist(A,B)", "sewn(AB)",
  ]
  text = choices.first_items(9).map(choice => "{tokens[choice % tokens.size]}").join(" ")
  parsed = Formula.read(text) else return
  expect Formula.read("{parsed}") == parsed
  expect (value_of(text) catch _ { 0.0 }).is_finite()
}

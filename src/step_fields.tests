import ./formula { parse }
import ./helpers { at, bowed }
import ./refusal { Refusal }
import ./sample

test "a form that's left alone gives back its step" {
  (one, other) = (Line { from: "A", to: "B" }, Line { from: "C", to: "D" })
  others: List<Action> = [
    :toward(Toward { from: "A", to: "B", along: parse("1"), left: parse("2") }),
    :swing(Swing { centre: "C", radius: parse("3"), onto: one }),
    :crossing(Crossing { first: one, second: other }),
    bowed("AB", "0.5").action,
  ]
  for step in sample.skirt().steps + others.map(action => Step { name: "X", action }) {
    expect filled(step, fields_of(step)) == step
  }
}

test "a mistake is refused with the name of its field" {
  step = at("B", "1", "2")
  var typed = fields_of(step)
  typed[1].text = "hip /"
  expect filled(step, typed) fails Refusal {
    message: "Down: At character 6, expected a number or a name.",
  }
}

test "a curve can't be both bowed and pulled" {
  step = bowed("AB", "1")
  var typed = fields_of(step)
  typed[1].text = "C"
  expect filled(step, typed) fails Refusal { .. }
}

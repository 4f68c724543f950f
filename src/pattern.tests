import ./chart { Centimetres }
import ./helpers { remeasured }
import ./sample

test "the sample skirt can be drawn, and its seams agree, in every size" {
  skirt = Pattern(sample.skirt())
  expect skirt.impossible_steps().is_empty() and skirt.mismatches().is_empty()
  expect skirt.drawings.all(drawn => drawn.pieces.size == 3 and drawn.seams.size == 3)
  expect Draft.from_json(skirt.draft.to_json()) == skirt.draft
}

test "the sample fits other bodies" (waist_mm: u16, curve_mm: u16) {
  waist = Centimetres.units(5000 + waist_mm % 900 * 10)
  hip = waist + Centimetres.units(curve_mm % 400 * 10)
  skirt = Pattern(remeasured(remeasured(sample.skirt(), 0, "waist", waist), 0, "hip", hip))
  expect skirt.impossible_steps().is_empty() and skirt.mismatches().is_empty()
}

test "a measurement moves each point that depends on it, and no other" {
  before = Pattern(sample.skirt())
  after = Pattern(remeasured(before.draft, 1, "waist", 76))
  moved = before.drawings[1].points.filter_map((name, place) => {
    if after.drawings[1].points.get(name) == place { none } else { copy name }
  })

  expect moved.join(" ") == "F G I N O Q S T"
  expect after.drawings[0].points == before.drawings[0].points
}

import random
import ./chart { Centimetres, Chart }
import ./geometry
import ./helpers { at, draft_of, remeasured, seam, skirt_with }
import ./outlines { random_outline }
import ./sample

test "the sample skirt can be drawn, and its seams agree, in every size" {
  skirt = Pattern(sample.skirt())
  expect skirt.impossible_steps().is_empty() and skirt.mismatches().is_empty()
  expect skirt.drawings.all(drawn => drawn.pieces.size == 3 and drawn.seams.size == 3)
  expect Draft.from_json(skirt.draft.to_json()) == skirt.draft
}

test "the sample fits other bodies" (waist_mm: u16, curve_mm: u16) {
  waist = Centimetres.units(5000 + waist_mm % 900 * 10)
  hip = waist + Centimetres.units(curve_mm % 400 * 10)
  skirt = Pattern(remeasured(remeasured(sample.skirt(), 0, "waist", waist), 0, "hip", hip))
  expect skirt.impossible_steps().is_empty() and skirt.mismatches().is_empty()
}

test "a measurement moves each point that depends on it, and no other" {
  before = Pattern(sample.skirt())
  after = Pattern(remeasured(before.draft, 1, "waist", 76))
  moved = before.drawings[1].points.filter_map((name, place) => {
    if after.drawings[1].points.get(name) == place { none } else { copy name }
  })

  expect moved.join(" ") == "F G I N O Q S T"
  expect after.drawings[0].points == before.drawings[0].points
}

test "a mismatch is reported with its amount, in just the sizes that have it" {
  // A band of a fixed length only suits size 12.
  skirt = Pattern(skirt_with(at("S", "37", "0", from: "R")))
  expect skirt.mismatches().map(mismatch => mismatch.describe()) == [
    "Waist doesn't match in size 8: its first side is 3.93 cm too short.",
    "Waist doesn't match in size 16: its first side is 4.06 cm too long.",
    "Waist doesn't match in size 20: its first side is 10.05 cm too long.",
    "Waist doesn't match in size Ada: its first side is 1.19 cm too short.",
  ]
}

test "a step that's impossible in one size holds up its piece in all of them" {
  // The last step is the waist's notch, which would hold back the other pieces too.
  notched = skirt_with(at("Q", "-0.5", "sqrt(110 - hip)", from: "O"))
  skirt = Pattern(notched.without_step(notched.steps.size - 1))
  size = each(0..5)
  expect skirt.impossible_steps().map(impossible => impossible.describe())
    == ["Q is impossible in size 20: it takes the square root of a negative number."]
  expect skirt.finished("Back", size) fails Impossible { size: "20", .. }
  expect not skirt.finished("Front", size).cutting.is_empty()
}

// This walks the lines that are exported, and shares nothing with the seam's own arithmetic.
fn stitched_between(shape: Shape, from: Str, to: Str) -> F64 {
  marks = shape.stitching
  first = marks.find_where(mark => mark.label == from) else panic("it has that corner")
  last = marks.find_where(mark => mark.label == to) else panic("it has that corner")
  var total = 0.0
  for i in first..last {
    is_leg = marks[i].label.ends_with("tip") or marks[i + 1].label.ends_with("tip")
    if not is_leg {
      total += geometry.distance(marks[i].place, marks[i + 1].place)
    }
  }

  total
}

test "a seam's length is that of the stitching on its pieces" (rise: u8) {
  skirt = Pattern(skirt_with(at("F", "waist / 4 + 3", "-{rise} / 40", from: "A")))
  size = rise % 5
  front = stitched_between(skirt.finished("Front", size), "A", "F")
  back = stitched_between(skirt.finished("Back", size), "J", "N")
  fit = skirt.drawings[size].seams.get("Waist") else panic("it's measured")
  expect (F64(fit.first.units) / 100.0).is_near(front + back, 0.006)
}

test "a seam's amount is that of the true curves, with their darts closed" (seed: u64) {
  var rng = random.new(seed)
  outline = random_outline(edit rng, "A")
  list = outline.to_steps(edit rng)
  edges = list.filter(step => step.kind() == :edge).map(step => step.name)
  sewn = seam("Round", edges[1..].join(" "), edges[0], "1.5")
  source = Pattern(draft_of(list + [sewn])
    .with_chart(Chart { ..Chart.standard(), sizes: rng.sample(Chart.standard().sizes, 1) }))
  fit = source.drawings[0].seams.get("Round") else {
    expect source.drawings[0].faults["Round"].step.starts_with("dart")
    return
  }

  scale = F64(source.draft.chart.sizes[0].measured["waist"].units) / 6400.0
  var excess = -1.5
  for i, side in outline.sides {
    var closed = side.length_between(0.0, 1.0) * scale
    for each in side.darts { closed -= each.intake }
    excess += if i == 0 { -closed } else { closed }
  }

  expect (F64(fit.excess.units) / 100.0).is_near(excess, 0.01)
}

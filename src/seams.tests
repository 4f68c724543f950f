// A seam's direction, its lengths and the amount that it's out by.
import random
import ./chart { Chart }
import ./desks { Desk, end, erase, shows }
import ./geometry
import ./helpers { at, draft_of, older_skirt, seam, skirt_with }
import ./outlines { random_outline }
import ./pattern { Pattern }
import ./pieces { Shape }
import ./sample
import ./wording

fn run(length: F64, intakes: [F64] = []) -> Run {
  Run { length: to_micrometres(length), intakes: intakes.map(to_micrometres) }
}

test "darts are closed and ease is counted" {
  skirt = [run(21.0, [2.5]), run(23.0, [2.0, 2.5])]
  expect compare(skirt, [run(36.0)], to_micrometres(1.0))
    == Fit { first: 37, second: 36, ease: 1, excess: 0, agrees: true }
}

test "a mismatch has its amount, and says which side is long" {
  expect compare([run(20.35)], [run(20.0)], 0).signed_excess() == "+0.35"
  expect compare([run(20.0)], [run(20.0)], to_micrometres(1.2)).signed_excess() == "-1.20"
}

test "a seam agrees until it shows as a millimetre out" {
  expect compare([run(each(20.0949, 19.9051))], [run(20.0)], 0).agrees
  expect not compare([run(each(20.095, 19.905))], [run(20.0)], 0).agrees
}

test "a mismatch is reported with its amount, in just the sizes that have it" {
  // A band of a fixed length only suits size 12.
  skirt = Pattern(skirt_with(at("S", "37", "0", from: "R")))
  expect skirt.mismatches().map(mismatch => wording.problem(:mismatch(mismatch))) == [
    "Waist doesn't match in size 8: its first side is 3.93 cm too short.",
    "Waist doesn't match in size 16: its first side is 4.06 cm too long.",
    "Waist doesn't match in size 20: its first side is 10.05 cm too long.",
    "Waist doesn't match in size Ada: its first side is 1.19 cm too short.",
  ]
}

// This walks the lines that are exported, and shares nothing with the seam's own arithmetic.
fn stitched_between(shape: Shape, from: Str, to: Str) -> F64 {
  vertices = shape.stitching
  first = vertices.find_where(vertex => vertex.label == from) else panic("it has that corner")
  last = vertices.find_where(vertex => vertex.label == to) else panic("it has that corner")
  var total = 0.0
  for i in first..last {
    is_leg = vertices[i].label.ends_with("tip") or vertices[i + 1].label.ends_with("tip")
    if not is_leg {
      total += geometry.distance(vertices[i].place, vertices[i + 1].place)
    }
  }

  total
}

test "a seam's length is that of the stitching on its pieces" (rise: u8) {
  skirt = Pattern(skirt_with(at("F", "waist / 4 + 3", "-{rise} / 40", from: "A")))
  size = rise % 5
  front = stitched_between(skirt.finished("Front", size), "A", "F")
  back = stitched_between(skirt.finished("Back", size), "J", "N")
  fit = skirt.drawings[size].seams.get("Waist") else panic("it's measured")
  expect (F64(fit.first.units) / 100.0).is_near(front + back, 0.006)
}

test "a seam's amount is that of the true curves, with their darts closed" (seed: u64) {
  var rng = random.new(seed)
  outline = random_outline(edit rng, "A")
  list = outline.to_steps(edit rng)
  edges = list.filter(step => step.kind() == :edge).map(step => step.name)
  sewn = seam("Round", edges[1..].join(" "), edges[0], "1.5")
  source = Pattern(draft_of(list + [sewn])
    .with_chart(Chart { ..Chart.standard(), sizes: rng.sample(Chart.standard().sizes, 1) }))
  fit = source.drawings[0].seams.get("Round") else {
    expect source.drawings[0].faults["Round"].step.starts_with("dart")
    return
  }

  scale = F64(source.draft.chart.sizes[0].measured["waist"].units) / 6400.0
  var excess = -1.5
  for i, side in outline.sides {
    var closed = side.length_between(0.0, 1.0) * scale
    for each in side.darts { closed -= each.intake }
    excess += if i == 0 { -closed } else { closed }
  }

  expect (F64(fit.excess.units) / 100.0).is_near(excess, 0.01)
}

test "a seam's side can jump between pieces" {
  var desk = Desk(sample.skirt())
  expect shows(desk.press("AFNJsRSs\t1\r"), "Seam 1 ok ok ok ok ok")
  expect desk.steps().last() == "Seam 1 sew AF + JN to RS, easing in 1"
}

test "a seam's form shows which way its edges were picked, and can change that" {
  var desk = Desk(sample.skirt())
  screen = desk.press("AFNJsSRs")
  expect shows(screen, "First's edges start at A N") and shows(screen, "Second's edges start at S")
  expect shows(desk.press("\r\r\t\t\t\t\t{erase}R\r\r"), "Second's edges start at R")
  expect shows(desk.press("\x1bu\r"), "Second's edges start at S")
}

test "a direction needs an end of every edge" {
  var desk = Desk(older_skirt())
  (typed, side) =
    each(("A\tR", "first"), ("N A\tR", "first"), ("A N", "second"), ("A N\tR S", "second"))
  screen = desk.press("{end}\r\t\t\t\t{typed}\r")
  expect shows(screen, "Waist's {side} side needs a start for each edge")
  expect desk.state.pattern.draft == older_skirt()
}

test "an older seam can be changed without being given a direction" {
  var desk = Desk(older_skirt())
  expect shows(desk.press("{end}\r\t{erase}2\r"), "Waist sew AF + JN to RS, easing in 2")
  expect not desk.state.pattern.draft.to_json().contains("direction")
}

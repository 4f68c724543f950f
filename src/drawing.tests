import ./formula { parse }
import ./helpers { at, bowed, dart, draft_of, line, piece, seam, value }
import ./steps { Crossing, Swing, Toward }

// In size 8, the waist is 64 and the hip is 88.
fn in_size(size: Size, list: [Step]) -> Drawing {
  source = draft_of(list)
  draw(source, source.chart.sizes[size])
}

fn corner() -> List<Step> { [at("A", "0", "0"), at("B", "16", "0"), at("C", "0", "12")] }

fn through(name: Str) -> Line { Line { from: name[..1], to: name[1..] } }

fn swung(radius: Str) -> Step {
  Step {
    name: "D",
    action: :swing(Swing { centre: "C", radius: parse(radius), onto: through("AB") }),
  }
}

fn crossed(first: Str, second: Str) -> Step {
  Step { name: "E", action: :crossing(Crossing { first: through(first), second: through(second) }) }
}

test "a point lies a quarter of the waist across from another, plus ease" {
  list = [value("ease", "0.5"), at("A", "1", "2"), at("B", "waist / 4 + ease", "0", from: "A")]
  expect in_size(0, list).points.get("B") == point(17.5, 2.0)
  expect in_size(1, list).points.get("B") == point(19.5, 2.0)
}

test "a point can be measured along a line and squared off it" {
  toward = Toward { from: "A", to: "C", along: parse("dist(A, C) / 2"), left: parse("1") }
  drawn = in_size(0, corner() + [Step { name: "D", action: :toward(toward) }])
  expect drawn.points.get("D") == point(1.0, 6.0)
}

test "a point can be swung onto a line, or lie where two cross" {
  drawn = in_size(0, corner() + [swung("13"), crossed("BD", "CA")])
  expect drawn.points.get("D") == point(5.0, 0.0) and drawn.points.get("E") == point(0.0, 0.0)
}

test "a curve bows by its amount, and its name is its length" {
  drawn = in_size(0, corner() + [bowed("AB", "2"), line("BC"), value("both", "AB + BC")])
  path = drawn.edges.get("AB") else panic("it's drawn")
  expect geometry.point_along(path, geometry.length(path) / 2.0).y.is_near(-2.0, 0.003)
  expect drawn.evaluate(parse("both")).is_near(16.644 + 20.0, 0.002)
}

test "an impossible step is named, and holds up only the steps that need it" {
  list = corner() + [swung("waist / 6"), line("AD"), value("x", "AD"), line("AB")]
  drawn = in_size(0, list)
  fault = Fault { step: "D", reason: :refused("10.67 cm doesn't reach the line A–B") }
  expect drawn.impossible_steps() == [fault]
  expect drawn.faults.keys() == ["D", "AD", "x"] and drawn.faults.get("x") == fault
  expect drawn.edges.keys() == ["AB"] and in_size(2, list).faults.is_empty()
}

test "a step is impossible with parallel lines, one place, no answer or no paper" {
  (step, reason) = each(
    (crossed("AB", "BA"), "its two lines are parallel"),
    (line("AA"), "A and A are in the same place"),
    (value("x", "1 / (hip - 88)"), "it divides by zero"),
    (at("D", "hip * hip * 2", "0"), "it lies more than 100 m from the corner of the paper"),
  )
  expect in_size(0, corner() + [step]).impossible_steps()
    == [Fault { step: step.name, reason: :refused(reason) }]
}

test "a measurement that hasn't been taken isn't guessed" {
  drawn = draw(draft_of([at("A", "hip", "0")]), Body { name: "Bo", measured: Map() })
  expect drawn.impossible_steps() == [Fault { step: "A", reason: :refused("hip has no value") }]
}

test "darts are kept in order along their edge, and one with no intake is left out" {
  tips = [line("AB"), at("D", "11", "9"), at("E", "5", "9")]
  list = corner() + tips + [dart("far", "AB", "D", "2"), dart("near", "AB", "E", "waist / 8 - 8")]
  expect in_size(0, list).darts_on("AB").map(placed => placed.name) == ["far"]
  expect in_size(1, list).darts_on("AB").map(placed => placed.name) == ["near", "far"]
}

test "a piece takes in a dart that's added later, and is held up if that's impossible" {
  edges = [line("AB"), line("BC"), line("CA"), piece("Gore", "AB BC CA"), at("D", "4", "5")]
  list = corner() + edges + [dart("tuck", "AB", "D", "waist / 8 - 9")]
  expect in_size(2, list).pieces.get("Gore")?.stitching.size == 6
  expect in_size(0, list).pieces.is_empty()
  expect in_size(0, list).faults.get("Gore")?.step == "tuck"
}

test "a seam is measured round its curves, with darts closed, even ones that are added later" {
  edges = [bowed("AB", "2"), line("BC"), line("CA"), piece("Gore", "AB BC CA")]
  sewn = [seam("Yoke", "AB", "CA", "1"), at("D", "8", "9")]
  list = corner() + edges + sewn + [dart("tuck", "AB", "D", "waist / 8 - 9")]
  expect in_size(1, list).seams.get("Yoke")?.excess == 3.64
  expect in_size(2, list).seams.get("Yoke")?.excess == 2.64
  expect in_size(0, list).seams.is_empty() and in_size(0, list).faults.get("Yoke")?.step == "tuck"
}

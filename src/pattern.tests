import random
import ./chart { Body, Centimetres, Chart }
import ./export
import ./geometry
import ./helpers { at, bowed, draft_of, line, piece, remeasured, seam, skirt_with }
import ./outlines { random_outline }
import ./sample

test "the sample skirt can be drawn, and its seams agree, in every size" {
  skirt = Pattern(sample.skirt())
  expect skirt.impossible_steps().is_empty() and skirt.mismatches().is_empty()
  expect skirt.drawings.all(drawn => drawn.pieces.size == 3 and drawn.seams.size == 3)
  expect Draft.from_json(skirt.draft.to_json()) == skirt.draft
}

test "the sample fits other bodies" (waist_mm: u16, curve_mm: u16) {
  waist = Centimetres.units(5000 + waist_mm % 900 * 10)
  hip = waist + Centimetres.units(curve_mm % 400 * 10)
  skirt = Pattern(remeasured(remeasured(sample.skirt(), 0, "waist", waist), 0, "hip", hip))
  expect skirt.impossible_steps().is_empty() and skirt.mismatches().is_empty()
}

test "a measurement moves each point that depends on it, and no other" {
  before = Pattern(sample.skirt())
  after = Pattern(remeasured(before.draft, 1, "waist", 76))
  moved = before.drawings[1].points.filter_map((name, place) => {
    if after.drawings[1].points.get(name) == place { none } else { copy name }
  })

  expect moved.join(" ") == "F G I N O Q S T"
  expect after.drawings[0].points == before.drawings[0].points
}

test "a mismatch is reported with its amount, in just the sizes that have it" {
  // A band of a fixed length only suits size 12.
  skirt = Pattern(skirt_with(at("S", "37", "0", from: "R")))
  expect skirt.mismatches().map(mismatch => mismatch.describe()) == [
    "Waist doesn't match in size 8: its first side is 3.93 cm too short.",
    "Waist doesn't match in size 16: its first side is 4.06 cm too long.",
    "Waist doesn't match in size 20: its first side is 10.05 cm too long.",
    "Waist doesn't match in size Ada: its first side is 1.19 cm too short.",
  ]
}

test "a step that's impossible in one size holds up its piece in all of them" {
  // The last step is the waist's notch, which would hold back the other pieces too.
  notched = skirt_with(at("Q", "-0.5", "sqrt(110 - hip)", from: "O"))
  skirt = Pattern(notched.without_step(notched.steps.size - 1))
  size = each(0..5)
  expect skirt.impossible_steps().map(impossible => impossible.describe())
    == ["Q is impossible in size 20: it takes the square root of a negative number."]
  expect skirt.finished("Back", size) fails Impossible { size: "20", .. }
  expect not skirt.finished("Front", size).cutting.is_empty()
}

// This walks the lines that are exported, and shares nothing with the seam's own arithmetic.
fn stitched_between(shape: Shape, from: Str, to: Str) -> F64 {
  marks = shape.stitching
  first = marks.find_where(mark => mark.label == from) else panic("it has that corner")
  last = marks.find_where(mark => mark.label == to) else panic("it has that corner")
  var total = 0.0
  for i in first..last {
    is_leg = marks[i].label.ends_with("tip") or marks[i + 1].label.ends_with("tip")
    if not is_leg {
      total += geometry.distance(marks[i].place, marks[i + 1].place)
    }
  }

  total
}

test "a seam's length is that of the stitching on its pieces" (rise: u8) {
  skirt = Pattern(skirt_with(at("F", "waist / 4 + 3", "-{rise} / 40", from: "A")))
  size = rise % 5
  front = stitched_between(skirt.finished("Front", size), "A", "F")
  back = stitched_between(skirt.finished("Back", size), "J", "N")
  fit = skirt.drawings[size].seams.get("Waist") else panic("it's measured")
  expect (F64(fit.first.units) / 100.0).is_near(front + back, 0.006)
}

// A panel's width or depth in one size.
table Span | cm: Int {
  forward  | 9
  backward | -7
  nothing  | 0
}

type Spans = List<(Span, Span)> where 1 <= it.size <= 8

// Panel and Lining have the same corners in opposite orders. Gusset is the same in every size.
fn panels(spans: Spans) -> Draft {
  sizes = List.filled_by(spans.size, i => {
    var measured = Map<Text, chart.Measurement>()
    measured["width"] = Centimetres.units((spans[i].0.cm + 10) * 100)
    measured["depth"] = Centimetres.units((spans[i].1.cm + 10) * 100)
    Body { name: "s{i}", measured }
  })

  corners = [
    at("A", "0", "0"),
    at("B", "width - 10", "0"),
    at("C", "width - 10", "depth - 10"),
    at("D", "0", "depth - 10"),
    at("E", "-5", "0"),
    at("F", "0", "5"),
  ]
  edges = "AB BC CD DA AD DC CB BA AE EF FA".words().map(line)
  made = [
    piece("Panel", "AB BC CD DA"),
    piece("Gusset", "AE EF FA"),
    piece("Lining", "AD DC CB BA"),
    seam("Tube", "BC", "DA", "0"),
  ]
  Draft.of(Chart { measurements: ["width", "depth"], sizes }, corners[..] + edges + made)
}

// The rule in the notes' words. Returns the sizes that are turned over, each with the one to name.
fn turned_sizes(spans: Spans) -> List<(Int, Int)> {
  var clockwise = List<Int>(), anticlockwise = List<Int>()
  for size, (width, depth) in spans {
    if width.cm * depth.cm > 0 { clockwise.push(size) }
    if width.cm * depth.cm < 0 { anticlockwise.push(size) }
  }

  if clockwise.is_empty() or anticlockwise.is_empty() { return [] }
  groups = [clockwise, anticlockwise].sorted_by(sizes => (-sizes.size, sizes[0]))
  groups[1].map(size => (size, groups[0][0]))
}

test "a piece is turned over in just the sizes that the rule gives" (spans: Spans) {
  set_time_limit(120s)
  (source, turned) = (Pattern(panels(spans)), turned_sizes(spans))
  for name in ["Panel", "Lining"] {
    named = source.impossible_steps().filter(impossible => impossible.fault.step == name)
    expect named.map(impossible => impossible.describe()) == turned.map(((size, other)) => {
      "{name} is impossible in size s{size}: it's turned over compared with size s{other}."
    })
  }

  is_sound = turned.is_empty() and spans.all(((width, depth)) => width.cm * depth.cm != 0)
  for size, drawn in source.drawings {
    exported = export.sheet(source, size).plots.map(plot => plot.name).join(" ")
    expect exported == if is_sound { "Panel Gusset Lining" } else { "Gusset" }

    alone = drawing.draw(source.draft, source.draft.chart.sizes[size])
    expect drawn.points == alone.points
      and drawn.edges == alone.edges
      and drawn.seams == alone.seams
  }
}

test "a curved piece isn't turned over by a corner that passes the line between two others" {
  // C is above the line from A to B in sizes 8 and 12, on it in size 16, and always below the
  // curve.
  corners = [at("A", "0", "0"), at("B", "30", "0"), at("C", "15", "skirt_length - 60")]
  edges = [bowed("AB", "10"), line("BC"), line("CA"), piece("Collar", "AB BC CA")]
  expect Pattern(draft_of(corners[..] + edges)).problems().is_empty()
}

test "a seam's amount is that of the true curves, with their darts closed" (seed: u64) {
  var rng = random.new(seed)
  outline = random_outline(edit rng, "A")
  list = outline.to_steps(edit rng)
  edges = list.filter(step => step.kind() == :edge).map(step => step.name)
  sewn = seam("Round", edges[1..].join(" "), edges[0], "1.5")
  source = Pattern(draft_of(list + [sewn])
    .with_chart(Chart { ..Chart.standard(), sizes: rng.sample(Chart.standard().sizes, 1) }))
  fit = source.drawings[0].seams.get("Round") else {
    expect source.drawings[0].faults["Round"].step.starts_with("dart")
    return
  }

  scale = F64(source.draft.chart.sizes[0].measured["waist"].units) / 6400.0
  var excess = -1.5
  for i, side in outline.sides {
    var closed = side.length_between(0.0, 1.0) * scale
    for each in side.darts { closed -= each.intake }
    excess += if i == 0 { -closed } else { closed }
  }

  expect (F64(fit.excess.units) / 100.0).is_near(excess, 0.01)
}

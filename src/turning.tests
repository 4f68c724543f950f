// A piece that's turned over in some sizes is impossible in those.
import server/scenarios { read_file }
import ./chart { Body, Centimetres, Chart }
import ./export
import ./helpers { at, bowed, draft_of, line, piece, seam }
import ./pattern { Pattern }
import ./rulers { written }
import ./terminals { check, no_problem, on_machine, press, problems_by_size, start, table_in }
import ./wording

// In size 8, it's 22 wide.
fn frill_keys(depth: Str) -> Text { "n\rAnhip/4\rBn\t{depth}\rAn\t{depth}\rABCDpFrill\r" }

fn turned_over(size: Str, other: Str) -> Text {
  "Frill is impossible in size {size}: it's turned over compared with size {other}."
}

test "a frill with less than no depth is named, and isn't exported until it's fixed"
    with scenarios {
  on_machine(() => {
    program = start("frill.json")
    press(program, frill_keys("skirt_length-59"), "✗ Frill")
    expect problems_by_size(program) == [turned_over("8", "16"), turned_over("12", "16")]
    press(
      program,
      "\x1b[C\x1b[Ce",
      "Frill can't be exported. Frill is impossible in size 8: it's turned",
    )
    expect read_file("patterns/frill-16.csv") is none and read_file("patterns/frill-16.svg") is none

    // The skirt becomes 60 long in size 12, and then in size 8.
    press(program, "\x1b[Dm\t\t\t\x1560\r".repeat(2), "Size 8")
    check(program, no_problem)
    press(program, "e", "Exported Frill")
    expect written(table_in("patterns/frill-8.csv").labelled("C")) == "22,1"

    program.type_text("u")
    expect problems_by_size(program) == [turned_over("8", "12")]
  })
}

test "the first size settles a tie, among those in which the frill can be drawn" with scenarios {
  on_machine(() => {
    program = start("frill.json")
    program.type_text(frill_keys("skirt_length-60"))
    expect problems_by_size(program) == [
      "BC is impossible in size 16: B and C are in the same place.",
      "DA is impossible in size 16: D and A are in the same place.",
      turned_over("20", "8"),
      turned_over("Ada", "8"),
    ]
  })
}

test "a frill that's drafted upward in every size is sound" with scenarios {
  on_machine(() => {
    program = start("frill.json")
    press(program, frill_keys("-5") + "e", "Exported Frill")
    check(program, no_problem)
    expect written(table_in("patterns/frill-8.csv").labelled("C")) == "22,-5"
  })
}

// A panel's width or depth in one size.
table Span | cm: Int {
  forward  | 9
  backward | -7
  nothing  | 0
}

type Spans = List<(Span, Span)> where 1 <= it.size <= 8

// Panel and Lining have the same corners in opposite orders. Gusset is the same in every size.
fn panels(spans: Spans) -> Draft {
  sizes = List.filled_by(spans.size, i => {
    var measured = Map<Text, chart.Measurement>()
    measured["width"] = Centimetres.units((spans[i].0.cm + 10) * 100)
    measured["depth"] = Centimetres.units((spans[i].1.cm + 10) * 100)
    Body { name: "s{i}", measured }
  })

  corners = [
    at("A", "0", "0"),
    at("B", "width - 10", "0"),
    at("C", "width - 10", "depth - 10"),
    at("D", "0", "depth - 10"),
    at("E", "-5", "0"),
    at("F", "0", "5"),
  ]
  edges = "AB BC CD DA AD DC CB BA AE EF FA".words().map(line)
  made = [
    piece("Panel", "AB BC CD DA"),
    piece("Gusset", "AE EF FA"),
    piece("Lining", "AD DC CB BA"),
    seam("Tube", "BC", "DA", "0"),
  ]
  Draft.of(Chart { measurements: ["width", "depth"], sizes }, corners[..] + edges + made)
}

// The rule in the notes' words. Returns the sizes that are turned over, each with the one to name.
fn turned_sizes(spans: Spans) -> List<(Int, Int)> {
  var clockwise = List<Int>(), anticlockwise = List<Int>()
  for size, (width, depth) in spans {
    if width.cm * depth.cm > 0 { clockwise.push(size) }
    if width.cm * depth.cm < 0 { anticlockwise.push(size) }
  }

  if clockwise.is_empty() or anticlockwise.is_empty() { return [] }
  groups = [clockwise, anticlockwise].sorted_by(sizes => (-sizes.size, sizes[0]))
  groups[1].map(size => (size, groups[0][0]))
}

test "a piece is turned over in just the sizes that the rule gives" (spans: Spans) {
  set_time_limit(120s)
  (source, turned) = (Pattern(panels(spans)), turned_sizes(spans))
  for name in ["Panel", "Lining"] {
    named = source.impossible_steps().filter(impossible => impossible.fault.step == name)
    expect named.map(wording.impossible) == turned.map(((size, other)) => {
      "{name} is impossible in size s{size}: it's turned over compared with size s{other}."
    })
  }

  is_sound = turned.is_empty() and spans.all(((width, depth)) => width.cm * depth.cm != 0)
  for size, drawn in source.drawings {
    exported = export.sheet(source, size).plots.map(plot => plot.name).join(" ")
    expect exported == if is_sound { "Panel Gusset Lining" } else { "Gusset" }

    alone = drawing.draw(source.draft, source.draft.chart.sizes[size])
    expect drawn.points == alone.points
      and drawn.edges == alone.edges
      and drawn.seams == alone.seams
  }
}

test "a curved piece isn't turned over by a corner that passes the line between two others" {
  // C is above the line from A to B in sizes 8 and 12, on it in size 16, and always below the
  // curve.
  corners = [at("A", "0", "0"), at("B", "30", "0"), at("C", "15", "skirt_length - 60")]
  edges = [bowed("AB", "10"), line("BC"), line("CA"), piece("Collar", "AB BC CA")]
  expect Pattern(draft_of(corners[..] + edges)).problems().is_empty()
}

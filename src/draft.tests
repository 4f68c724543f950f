import ./helpers { at, bowed, dart, draft_of, line, piece, value }
import ./refusal { Refusal }

fn small() -> Draft {
  draft_of([
    at("A", "0", "0"),
    at("B", "waist / 4", "0", from: "A"),
    line("AB"),
    value("ease", "2"),
    value("half_ease", "ease / 2"),
  ])
}

fn Draft.order(self) -> Text { @steps.map(step => step.name).join(" ") }

test "a step can only use what's there, for what it is" {
  _ = small().with_step(value("band", "AB + dist(A, B)"))
  expect small().with_step(value("x", each("bust", "A", "dist(A, AB)", "x"))) fails Refusal { .. }
  expect small().with_step(line("AZ")) fails Refusal { .. }
}

test "names are well formed and never shared" {
  expect small().with_step(value(each("ease", "hip", "Ease"), "1")) fails Refusal { .. }
  expect small().with_step(at(each("A", "c", "CD", ""), "1", "1")) fails Refusal { .. }
}

test "an edit may use later steps, which move ahead of it" {
  edited = small().with_step_replaced(1, at("B", "waist / 4 + half_ease", "0", from: "A"))
  expect edited.order() == "A ease half_ease B AB"
}

test "an edit can't make a circle" {
  expect small().with_step_replaced(0, at("A", "AB", "0")) fails Refusal {
    message: "A can't depend on itself.",
  }
}

test "what's in use can't be removed or renamed" {
  expect small().without_step(0) fails Refusal { message: "A is used by B, AB." }
  expect small().without_measurement("waist") fails Refusal { message: "waist is used by B." }
  expect small().with_step_replaced(3, value("slack", "2")) fails Refusal { .. }
  expect small().without_step(2).order() == "A B ease half_ease"
  expect not small().without_measurement("hip").to_json().contains(`"hip"`)
}

test "new points are named A to Z, and then A1" {
  expect small().free_name(names.point_name) == "C"
  expect names.point_name(25) == "Z" and names.point_name(26) == "A1"
}

test "of two edges between the same points, the later counts" {
  expect small().with_step(bowed("BA", "1")).edge_between("A", "B") == "BA"
}

test "a draft reads back as it was saved, and a damaged one is refused" {
  saved = small().to_json()
  expect Draft.from_json(saved) == small()
  expect Draft.from_json(saved.replace("ease / 2", each("ease /", "slack"))) fails Refusal { .. }
  expect Draft.from_json(saved.replace("69.5", "-69.5")) fails Refusal { .. }
}

test "a piece has to be closed" {
  edges = draft_of(small().steps + [at("C", "0", "9"), line("BC"), line("CA"), line("BA")])
  _ = edges.with_step(piece("Gore", "AB BC CA"))
  open = each("AB BA", "AB CA BC", "AB BC CA AB BC CA", "")
  expect edges.with_step(piece("Gore", open)) fails Refusal { .. }
}

test "a file can't have a dart after a step that uses its edge's sewn length" {
  later: List<Step> = [value("band", "sewn(AB)"), at("C", "5", "9"), dart("tuck", "AB", "C", "2")]
  expect draft_of(small().steps + later) fails Refusal {
    message: "band uses sewn(AB), so it has to come after tuck.",
  }
}

test "a new dart moves ahead of the first use of its edge's sewn length, with what it needs" {
  later: List<Step> = [
    value("band", "sewn(AB)"),
    value("depth", "9"),
    value("tie", "sewn(AB)"),
    at("C", "5", "depth"),
    line("AC"),
  ]
  source = draft_of(small().steps + later)
  expect source.with_step(dart("tuck", "AB", "C", "2")).order()
    == "A B AB ease half_ease depth C tuck band tie AC"
  expect source.with_step(dart("tuck", "AC", "B", "2")).order() == "{source.order()} tuck"
}

test "an edit that uses a sewn length moves that edge's darts ahead of it" {
  source = draft_of(small().steps + [at("C", "5", "9"), dart("tuck", "AB", "C", "2")])
  expect source.with_step_replaced(3, value("ease", "sewn(AB) / 10")).order()
    == "A B AB C tuck ease half_ease"
}

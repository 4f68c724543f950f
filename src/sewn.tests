// Sewn lengths in formulas, from the keys to what's shown and exported.
import random
import ./desks { Desk, erase, exported, on, outcomes, point_keys, shows }
import ./draft { Draft }
import ./drawing
import ./export
import ./geometry { distance }
import ./helpers { at, dart, draft_of, line, notch, piece, seam, skirt_with, value }
import ./notches { PlacedNotch }
import ./pattern { Pattern }
import ./sample
import ./steps { Step }

// Front is 20 by 40, and AB is its top.
fn front() -> Desk {
  var desk = Desk(Draft.blank())
  _ = desk.press(point_keys("0,0 20,0 20,40 0,40 10,12") + "ABCDpFront\r")
  desk
}

const dart_keys = "ABEdwaist / 16\r"
const band_keys = "n0\t-15\rFnsewn(AB)\rGn\t5\rFn\t5\rFGHIpBand\rABsIHs\r"

// Adds a value, and returns what it comes to in each size.
fn amounts(edit desk: Desk, formula: Str) -> Text {
  _ = desk.press("v\t{formula}\r")
  outcomes(desk, desk.state.selected()?.name else "").join(" ")
}

fn in_every_size(amount: Str) -> Text { List.filled(5, amount).join(" ") }

test "a sewn length has its dart closed, in each size" {
  var desk = front()
  _ = desk.press(dart_keys)
  expect amounts(edit desk, "sewn(AB)") == "16.00 15.50 15.00 14.25 15.66"
  expect amounts(edit desk, "AB") == in_every_size("20.00")
  expect amounts(edit desk, "sewn(BC)") == in_every_size("40.00")
  expect shows(desk.press("v\tmax(sewn(AB), 10) / 2 + 1\r"), "→ 9.00")
}

test "every dart on the edge is closed, where the size has it" {
  var desk = front()
  _ = desk.press(point_keys("6,12 14,12") + "ABFd2\rABGdmax(0, waist - 80) / 4\r")
  expect amounts(edit desk, "sewn(AB)") == "18.00 18.00 18.00 15.00 18.00"
}

fn expect_band_fits(desk: Desk) {
  expect outcomes(desk, "Seam 1").all(said => said.ends_with("agrees, 0.00"))
  cloth = outcomes(desk, "Band")
  expect cloth[0] == "cut from 19.00 by 8.00" and cloth[3] == "cut from 17.25 by 8.00"
  expect exported(desk, 0) == "Front Band"
}

test "a band that's drafted from a sewn length fits, and still does when it's opened again" {
  var desk = front()
  _ = desk.press(each(dart_keys + band_keys, band_keys + dart_keys))
  expect_band_fits(desk)
  expect_band_fits(Desk(Draft.from_json(desk.state.pattern.draft.to_json())))
}

test "anything but one edge's name in the brackets of sewn is refused" {
  var desk = front()
  before = copy desk.state.pattern.draft
  misspelt = "Formula: At character 6, expected the name of one line or curve."
  (inside, reason) = each(
    ("", misspelt),
    ("AB, BC", misspelt),
    ("AB + BC", misspelt),
    ("(AB)", misspelt),
    ("A", "x needs a line or a curve, and A is a point."),
    ("waist", "x needs a line or a curve, and waist is a measurement or a value."),
    ("Front", "x needs a line or a curve, and Front is a piece."),
    ("BA", "x needs BA, but nothing before it has that name."),
  )
  _ = desk.press("vx\tsewn({inside})\r")
  expect desk.state.form?.error == reason and desk.state.pattern.draft == before
}

test "a value or a measurement may be called sewn" {
  var desk = front()
  _ = desk.press(each("vsewn\t2\r", "\tnsewn\t2\t2\t2\t2\t2\r\x1b[Z"))
  expect amounts(edit desk, "sewn(BC) + sewn") == in_every_size("42.00")
}

test "a dart that's impossible in one size holds back what's drafted from its sewn length" {
  var desk = front()
  failing_dart = "ABEd(90 - waist) / 8\r"
  _ = desk.press(each(failing_dart + band_keys, band_keys + failing_dart))
  expect desk.problems() == ["dart 1 is impossible in size 20: its intake is negative."]
  expect outcomes(desk, "G")[3] == "waiting for dart 1, which is impossible"
  expect exported(desk, 0) == ""
  expect amounts(edit desk, "AB + sewn(BC)") == in_every_size("60.00")
}

test "a form shows a sewn length as it's typed, unless a dart on the edge is impossible" {
  var desk = front()
  intake = each("4", "-4")
  screen = desk.press("ABEd{intake}\rv\tsewn(AB)")
  expect shows(screen, "Formula sewn(AB)")
  expect if intake == "4" {
    shows(screen, "sewn(AB) = 16.00")
  } else {
    not shows(screen, "sewn(AB) =")
  }
}

test "a sewn length keeps its edge, but lets a dart be removed" {
  var desk = front()
  _ = desk.press("ACl" + dart_keys + "vx\tsewn(AB) + 0 * sewn(AC)\r")
  expect shows(on(edit desk, "AC", "k"), "AC is used by x.")
  expect shows(on(edit desk, "dart 1", "k"), "Removed dart 1.")
  expect outcomes(desk, "x").join(" ") == in_every_size("20.00")
}

test "a dart that has moved up the steps is selected, and can be undone" {
  var desk = front()
  _ = desk.press(band_keys)
  before = copy desk.state.pattern.draft
  expect shows(desk.press(dart_keys), "dart 1 in AB to E, intake waist / 16 → takes up 4.00")
  _ = desk.press("u")
  expect desk.state.pattern.draft == before
}

test "a new dart can't depend on the sewn length that it's part of" {
  var desk = front()
  (setup, keys) = each(
    ("", "ABEdsewn(AB) / 10\r"),
    ("vx\tsewn(AB) / 10\r", "ABEdx\r"),
    ("nsewn(AB) / 2\t9\r", "ABFd\r"),
    ("BCEdsewn(AB) / 10\r", "ABEdsewn(BC) / 10\r"),
  )
  _ = desk.press(setup)
  before = copy desk.state.pattern.draft
  expect shows(desk.press(keys), "can't depend on itself. It's part of sewn(AB).")
  expect desk.state.pattern.draft == before
}

test "an edit can't make a circle through a sewn length" {
  var desk = front()
  _ = desk.press(dart_keys + "vx\tsewn(AB)\r")
  (before, step) = (copy desk.state.pattern.draft, each("dart 1", "E", "B", "AB"))
  keys = "\r{erase}{each("sewn(AB)", "x")} / 4\r"
  expect shows(on(edit desk, step, keys), "{step} can't depend on itself.")
  expect desk.state.pattern.draft == before
}

test "the sample exports what it did when its waist notch had a copy of the intake" {
  former = Pattern(skirt_with(notch("waist notch", "Waist", "AF - (dart - 0.5)", "ease / 2")))
  skirt = Pattern(sample.skirt())
  for size in 0..5 {
    expect export.sheet(skirt, size).to_csv() == export.sheet(former, size).to_csv()
  }
}

test "the sample's waist notch stays at the side seam when the front dart changes" {
  var desk = Desk(sample.skirt())
  _ = on(edit desk, "front dart", "\r{erase}4\r")
  for size, drawn in desk.state.pattern.drawings {
    PlacedNotch { first, second } = drawn.notches["waist notch"]
    expect first.edge == "AF" and distance(first.place, drawn.points["F"]) < 0.0001
    if size == 0 {
      expect distance(second.place, drawn.points["R"]).is_near(15.53, 0.01)
    }
  }
}

test "the sample's band can be drafted from its waist as it's sewn" {
  var desk = Desk(sample.skirt())
  _ = on(edit desk, "S", "\r{erase}sewn(AF) + sewn(JN) - ease\r")
  drawings = desk.state.pattern.drawings
  expect drawings[0].numbers["RS"].is_near(33.07, 0.01)
  expect drawings[3].numbers["RS"].is_near(47.05, 0.01)
  expect drawings.all(drawn => drawn.seams["Waist"].agrees and drawn.seams["Waist"].excess == 0)
}

// Random edits to darts and values are checked against a plain model, whose steps have no order.
const edges: List<Text> = ["AB", "CD", "EF"]

// A value, or a dart if it's on an edge. It comes to `base` and a hundredth of what it's `from`,
// which is a value or the sewn length of an edge.
data Amount { on: Text?, base: F64, from: Text? }

type Model { amounts: Map<Text, Amount> = Map() }

fn Model.sources(self, name: Str) -> List<Text> {
  if @amounts.get(name)?.from is some(from) { return [from] }
  @amounts.filter_map((each, amount) => if amount.on == name { copy each } else { none })
}

// Only `goal` may be part of a circle.
fn Model.leads_to(self, name: Str, goal: Str) -> Bool {
  @sources(name).any(next => next == goal or @leads_to(next, goal))
}

// It's none for a dart with a negative intake, and for all that depends on one.
fn Model.work_out(self, name: Str) -> F64? {
  var total = 0.0
  for next in @sources(name) { total += try @work_out(next) }
  amount = @amounts.get(name) else return 100.0 - total
  answer = amount.base + total / 100.0
  if amount.on is not none and answer < 0.0 { none } else { answer }
}

fn Amount.to_step(self, name: Str, tip: Str) -> Step {
  var formula = "{@base}"
  if @from is some(from) {
    formula += if edges.has(from) { " + sewn({from}) / 100" } else { " + {from} / 100" }
  }

  if @on is some(edge) { dart(name, edge, tip, formula) } else { value(name, formula) }
}

// Each edge is 100 long, and has a seam to measure it by, which needs a piece.
fn bare_edges() -> Draft {
  var list: List<Step> = [at("Z", "50", "200")]
  for edge in edges {
    (from, to) = (edge[..1], edge[1..])
    list += [at(from, "0", "0"), at(to, "100", "0"), line(edge), line("{to}Z"), line("Z{from}")]
    list += [piece("Gore {edge}", "{edge} {to}Z Z{from}"), seam("Seam {edge}", edge, edge, "0")]
  }

  draft_of(list)
}

fn expect_agreement(source: Draft, model: Model) {
  drawn = drawing.draw(source, source.chart.sizes[0])
  for name, amount in model.amounts {
    meant = model.work_out(name)
    expect drawn.faults.has(name) == (meant is none)
    if amount.on is none and meant is some(cm) { expect drawn.numbers[name].is_near(cm, 1e-9) }
  }

  for edge in edges {
    cm = model.work_out(edge) else continue
    expect F64(drawn.seams["Seam {edge}"].first.units).is_near(cm * 100.0, 0.55)
  }
}

test "sewn lengths count every dart, in any order of edits, and just circles are refused" (
  seed: u64,
) {
  var rng = random.new(seed), source = bare_edges(), model = Model {}
  for _ in 0..25 {
    slot = rng.between(1, 9)
    (name, tip) = ("n{slot}", "T{slot}")
    usable = edges[..] + model.amounts.keys().filter(each => model.amounts[each].on is none)
    var amount = Amount {
      on: if slot % 2 == 1 { copy edges[slot % 3] } else { none },
      base: if rng.chance(0.05) { -5.0 } else { F64(rng.between(1, 4)) },
      from: if rng.chance(0.7) { copy rng.choice(usable) } else { none },
    }

    if not source.has_point(tip) { source = source.with_step(at(tip, "{slot * 10}", "9")) }
    step = amount.to_step(name, tip)
    var changed = copy model
    changed.amounts[name] = amount
    source = (if source.position_of(name) is some(position) {
      source.with_step_replaced(position, step)
    } else {
      source.with_step(step)
    }) catch e {
      expect changed.leads_to(name, name)
        and e.message.starts_with("{name} can't depend on itself.")
      continue
    }

    expect not changed.leads_to(name, name)
    model = changed
    expect_agreement(source, model)
  }

  expect Draft.from_json(source.to_json()) == source
}

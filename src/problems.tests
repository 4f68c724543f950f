// What's reported, and which pieces are held back.
import random
import server/scenarios { write_file }
import ./chart { Body, Centimetres, Chart }
import ./desks { Desk, end, every_size, on, panel_rows, piece_keys, point_keys, right, shows }
import ./draft { Draft }
import ./export
import ./helpers { at, dart, line, notch, piece, seam, skirt_with, value }
import ./pattern { Impossible, Pattern }
import ./steps { Step }
import ./terminals { on_machine, press, start, words_on }
import ./wording

// It has each kind of problem. Seam 2 and dart 2 are on edges that no piece has.
fn troubled() -> Desk {
  var desk = Desk(Draft.blank())
  _ = desk.press(piece_keys("Panel", "0,0 40,0 40,30 0,30") + "n20\twaist / 16\rABEd6\r")
  _ = desk.press(point_keys("50,0 60,0 50,20") + "FGHpGusset\twaist - 70\rBCsFHs\r")
  _ = desk.press(point_keys("50,30 60,30 50,40") + "IJKpTab\rCDsIJs\r")
  _ = on(edit desk, "Tab", "kAClACEd1\r")
  desk
}

test "Checks lists impossible steps, mismatches, short darts, stray darts and then pieces" {
  var desk = troubled()
  gusset = "the allowance on FG is negative."
  seam_2 = "it's on IJ, which no piece has."
  expected: List<Text> = [
    "Gusset is impossible in size 8: {gusset}",
    "Seam 2 is impossible in size 8: {seam_2}",
    "Seam 2 is impossible in size 12: {seam_2}",
    "Seam 2 is impossible in size 16: {seam_2}",
    "Seam 2 is impossible in size 20: {seam_2}",
    "Gusset is impossible in size Ada: {gusset}",
    "Seam 2 is impossible in size Ada: {seam_2}",
    "Seam 1 doesn't match in size 8: its first side is 10.00 cm too long.",
    "Seam 1 doesn't match in size 12: its first side is 10.00 cm too long.",
    "Seam 1 doesn't match in size 16: its first side is 10.00 cm too long.",
    "Seam 1 doesn't match in size 20: its first side is 10.00 cm too long.",
    "Seam 1 doesn't match in size Ada: its first side is 10.00 cm too long.",
    "dart 1 in Panel won't reach the seam in size 8 when it's pressed.",
    "dart 1 in Panel won't reach the seam in size 12 when it's pressed.",
    "dart 1 in Panel won't reach the seam in size Ada when it's pressed.",
    "dart 2 is on AC, which no piece has.",
    "Gusset can't be exported until Gusset is fixed.",
    "",
  ]
  expect panel_rows(desk.press("\t\t"))[..expected.size] == expected
}

test "an export names pieces held back, strays, and then its size's mismatches and short darts"
    with scenarios {
  saved = troubled().state.pattern.draft.to_json()
  message = [
    "Exported Panel to patterns/d-8.csv and .svg.",
    "Gusset can't be exported. Gusset is impossible in size 8: the allowance on FG is negative.",
    "Seam 2 is on IJ, which no piece has.",
    "dart 2 is on AC, which no piece has.",
    "Seam 1 doesn't match in size 8: its first side is 10.00 cm too long.",
    "dart 1 in Panel won't reach the seam in size 8 when it's pressed.",
  ]
  on_machine(() => {
    write_file("d.json", saved)
    program = start("d.json")
    press(program, "e", "Exported Panel")
    expect words_on(program).contains("{message.join(" ")} A-Z pick")
  })
}

fn expect_sign(edit desk: Desk, step: Str, sign: Str) {
  expect on(edit desk, step, "").contains("│{sign} {step} ")
}

test "a step has a sign if it's impossible, out or held up in any size, whichever is shown" {
  var desk = troubled()
  size = each(0, 2)
  expect shows(desk.press(right.repeat(size)), "Size {every_size[size]}")
  for step in ["Gusset", "Seam 2"] { expect_sign(edit desk, step, "✗") }
  expect_sign(edit desk, "Seam 1", "≠")
  for step in ["Panel", "dart 1", "dart 2"] { expect_sign(edit desk, step, " ") }

  _ = on(edit desk, "Seam 2", "b5\r")
  for step in ["notch 1", "Panel"] { expect_sign(edit desk, step, "·") }
}

// Random garments of three darted panels, with seams and notches, are checked against a plain
// model. A step is impossible only where it has been given a trap, or it's a seam on a panel that
// was never closed, so the model needs no geometry.

// The step is impossible for any waist over `limit`, and for every waist if it has `bare_edges`.
data Planned { step: Step, uses: List<Text>, limit: Int, bare_edges: List<Text> = [] }

// Its top edge is `waist / divisor + extra` long, and its dart takes up `intake`, all in 0.01 cm.
data Panel { top: Text, divisor: Int, extra: Int, intake: Int, is_closed: Bool }

data Sewn { name: Text, first: List<Panel>, second: List<Panel>, ease: Int, notch: Text? }

type Garment { plan: List<Planned> = [], panels: List<Panel> = [], seams: List<Sewn> = [] }

const no_limit = 1000

fn cm(hundredths: Int) -> Text { "{Centimetres.units(hundredths)}" }

// The formula that `make` gets comes to `amount`, but may have a trap, or use an earlier step.
fn Garment.add(edit self, edit rng: random.Rng, amount: Str, uses: Str, make: fn(Str) -> Step) {
  var formula = copy amount, used = uses.words().map(name => copy name), limit = no_limit
  if rng.chance(0.08) {
    limit = rng.between(56, 100)
    formula += " + 0 * sqrt({limit} - waist)"
  }

  usable = @plan.map(each => each.step).filter(step => step.kind() is :number | :point | :edge)
  if rng.chance(0.15) and rng.choice(usable) is some(step) {
    name = step.name
    formula += if step.kind() == :point { " + 0 * dist({name}, {name})" } else { " + 0 * {name}" }
    used.push(name)
  }

  @plan.push(Planned { step: make(formula), uses: used, limit })
}

// The letters name its four corners and its dart's tip.
fn Garment.add_panel(edit self, edit rng: random.Rng, letters: Str) {
  [a, b, c, d, tip] = letters.words().list() else panic("it has five points")
  panel = Panel {
    top: a + b,
    divisor: [2, 4, 4, 4][rng.below(4)],
    extra: rng.between(0, 3) * 5,
    intake: [0, 200, 200, 205][rng.below(4)],
    is_closed: rng.chance(0.9),
  }

  width = "width_{a.lower_ascii()}"
  @add(edit rng, "waist / {panel.divisor} + {cm(panel.extra)}", "", amount => value(width, amount))
  @add(edit rng, "0", "", amount => at(a, amount, "0"))
  @add(edit rng, width, "{a} {width}", amount => at(b, amount, "0", from: a))
  @add(edit rng, "30", b, amount => at(c, "0", amount, from: b))
  @add(edit rng, "30", a, amount => at(d, "0", amount, from: a))
  @add(edit rng, "9", a, amount => at(tip, "7", amount, from: a))
  edges = [a + b, b + c, c + d, d + a]
  for edge in edges {
    @plan.push(Planned { step: line(edge), uses: [edge[..1], edge[1..]], limit: no_limit })
  }

  @panels.push(panel)
  if not panel.is_closed { return }

  tuck = "dart {panel.top}"
  @plan.push(Planned {
    step: piece("Panel {a}", edges.join(" ")),
    uses: edges[..] + [tuck],
    limit: no_limit,
  })
}

fn Garment.add_seam(edit self, edit rng: random.Rng, name: Str) {
  count = rng.between(1, 2)
  (first, second) = (rng.sample(@panels, count), rng.sample(@panels, count))
  ease = rng.between(-1, 1) * 5
  (one, other) = (first.map(panel => panel.top).join(" "), second.map(panel => panel.top).join(" "))
  uses = (first + second).map(panel => "{panel.top}").join(" ")
  @add(edit rng, cm(ease), uses, amount => seam(name, one, other, amount))
  @plan[@plan.size - 1].uses += (first + second).map(panel => "dart {panel.top}")
  for panel in first + second {
    if not panel.is_closed { @plan[@plan.size - 1].bare_edges.push_unique(panel.top) }
  }

  notched: Text? = if rng.chance(0.4) { "notch on {name}" } else { none }
  if notched is some(title) {
    @add(edit rng, "3", "", amount => notch(title, name, amount))
    @plan[@plan.size - 1].uses.push(name)
  }

  @seams.push(Sewn { name, first, second, ease, notch: notched })
}

// Some darts are added after their seams, and the pieces are closed before them all or after.
fn random_garment(edit rng: random.Rng) -> Garment {
  var garment = Garment {}
  for letters in ["A B C D E", "F G H I J", "K L M N O"] { garment.add_panel(edit rng, letters) }

  for i, panel in copy garment.panels {
    garment.add_seam(edit rng, "Seam {i}")
    tip = ["E", "J", "O"][i]
    garment.add(
      edit rng,
      cm(panel.intake),
      "{panel.top} {tip}",
      amount => dart("dart {panel.top}", panel.top, tip, amount),
    )
  }

  if rng.chance(0.3) { garment.plan.sort_by(each => each.step.kind() == :piece) }
  garment
}

fn Garment.is_stuck(self, name: Str, waist: Int) -> Bool {
  planned = @plan.first_where(each => each.step.name == name) else panic("it has that step")
  waist > planned.limit
    or not planned.bare_edges.is_empty()
    or planned.uses.any(used => @is_stuck(used, waist))
}

fn sewn_length(side: [Panel], waist: Int) -> Int {
  side.sum(panel => waist * 100 / panel.divisor + panel.extra - panel.intake)
}

fn Garment.problems(self, waists: [Int]) -> List<Text> {
  bare = @panels.filter(panel => not panel.is_closed)
  var found = bare.map(panel => "dart {panel.top} is on {panel.top}, which no piece has.")
  for size, waist in waists {
    for each in @plan {
      if not each.bare_edges.is_empty() {
        reason = "it's on {each.bare_edges.join(" and ")}, which no piece has"
        found.push("{each.step.name} is impossible in size s{size}: {reason}.")
      } else if waist > each.limit and not each.uses.any(used => @is_stuck(used, waist)) {
        found.push(
          "{each.step.name} is impossible in size s{size}: it takes the square root of a negative number."
        )
      }
    }

    for each in @seams {
      excess = sewn_length(each.first, waist) - each.ease - sewn_length(each.second, waist)
      if excess.abs() >= 10 and not @is_stuck(each.name, waist) {
        amount = "{cm(excess.abs())} cm too {if excess > 0 { "long" } else { "short" }}"
        found.push("{each.name} doesn't match in size s{size}: its first side is {amount}.")
      }
    }
  }

  found
}

fn Garment.drafted(self, waists: [Int]) -> Pattern {
  sizes = List.filled_by(waists.size, i => {
    var measured = Map<Text, chart.Measurement>()
    measured["waist"] = Centimetres.units(waists[i] * 100)
    Body { name: "s{i}", measured }
  })

  Pattern(Draft.of(Chart { measurements: ["waist"], sizes }, @plan.map(each => each.step)))
}

fn random_waists(edit rng: random.Rng) -> List<Int> {
  List.filled_by(rng.between(1, 3), _ => rng.between(60, 100))
}

test "just the impossible steps, the seams that are out and the stray darts are reported" (
  seed: u64,
) {
  var rng = random.new(seed)
  (garment, waists) = (random_garment(edit rng), random_waists(edit rng))
  expect wording.problems(garment.drafted(waists)).sorted() == garment.problems(waists).sorted()
}

test "just the pieces that need no impossible step are exported" (seed: u64) {
  var rng = random.new(seed)
  (garment, waists) = (random_garment(edit rng), random_waists(edit rng))
  size = rng.below(waists.size)
  sheet = export.sheet(garment.drafted(waists), size)
  for top in garment.panels.filter(panel => panel.is_closed).map(panel => panel.top) {
    name = "Panel {top[..1]}"
    seams = garment.seams.filter(each => (each.first + each.second).any(panel => panel.top == top))
    needed = seams.filter_map(each => copy each.notch) + [name]
    is_stuck = waists.any(waist => needed.any(step => garment.is_stuck(step, waist)))
    expect sheet.plots.any(plot => plot.name == name) == not is_stuck
    expect sheet.held_back.any(held => held.piece == name) == is_stuck
  }
}

test "a step that's impossible in one size holds up its piece in all of them" {
  // The last step is the waist's notch, which would hold back the other pieces too.
  notched = skirt_with(at("Q", "-0.5", "sqrt(110 - hip)", from: "O"))
  skirt = Pattern(notched.without_step(notched.steps.size - 1))
  size = each(0..5)
  expect skirt.impossible_steps().map(wording.impossible)
    == ["Q is impossible in size 20: it takes the square root of a negative number."]
  expect skirt.finished("Back", size) fails Impossible { size: "20", .. }
  expect not skirt.finished("Front", size).cutting.is_empty()
}

test "a step that's impossible in another size is named" {
  var desk = Desk(skirt_with(at("Q", "-0.5", "sqrt(110 - hip)", from: "O")))
  screen = desk.press("")
  expect shows(screen, "Q is impossible in size 20") and shows(screen, "Waist ok ok ok ✗ ok")
}

test "the checks list every problem, and each seam's lengths" {
  var desk = Desk(skirt_with(at("Q", "-0.5", "sqrt(110 - hip)", from: "O")))
  screen = desk.press("\t\t")
  expect shows(screen, "Q is impossible in size 20: it takes the square root")
  expect shows(screen, "Back can't be exported until Q is fixed.")
  last_rows = desk.press(end)
  expect shows(last_rows, "12 38.06 to 37.00 with ease 1.00: agrees, +0.06")
  expect shows(last_rows, "20 waiting for Q, which is impossible")
}

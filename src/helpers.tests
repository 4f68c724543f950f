// Short ways to write steps and drafts in tests.
import random
import ./chart { Chart }
import ./draft { Draft }
import ./formula { parse }
import ./sample
import ./steps { Dart, Direction, Edge, Notch, Offset, Piece, Seam, Side, Step, Value }

pub fn draft_of(steps: [Step]) -> Draft { Draft.of(Chart.standard(), steps) }

// It has just size 8, so it's quicker to draw.
pub fn in_one_size(steps: [Step]) -> Draft {
  Draft.of(Chart { ..Chart.standard(), sizes: Chart.standard().sizes[..1] }, steps)
}

pub fn value(name: Str, text: Str) -> Step {
  Step { name, action: :value(Value { formula: parse(text) }) }
}

pub fn at(name: Str, across: Str, down: Str, from: Str? = none) -> Step {
  Step { name, action: :offset(Offset { from, across: parse(across), down: parse(down) }) }
}

// The name is those of its ends, such as "AB".
pub fn line(name: Str) -> Step {
  Step { name, action: :edge(Edge { from: name[..1], to: name[1..2] }) }
}

pub fn bowed(name: Str, bow: Str) -> Step {
  Step { name, action: :edge(Edge { from: name[..1], to: name[1..2], course: :bowed(parse(bow)) }) }
}

pub fn dart(name: Str, edge: Str, tip: Str, intake: Str) -> Step {
  Step { name, action: :dart(Dart { edge, tip, intake: parse(intake) }) }
}

// Each edge is named by its ends, in the order that the outline goes round.
pub fn piece(name: Str, edges: Str) -> Step {
  allowance = parse("1")
  sides = edges.words().map(edge => Side { corner: edge[..1], edge, allowance: :width(allowance) })
  Step { name, action: :piece(Piece { sides }) }
}

// Each edge is sewn from the first point in its name.
pub fn seam(name: Str, first: Str, second: Str, ease: Str) -> Step {
  (one, other) = (first.words().map(edge => copy edge), second.words().map(edge => copy edge))
  direction = Direction { first: one.map(first_point), second: other.map(first_point) }
  Step { name, action: :seam(Seam { first: one, second: other, ease: parse(ease), direction }) }
}

fn first_point(edge: Text) -> Text { edge[..edge.size / 2] }

pub fn notch(name: Str, on: Str, distance: Str, ease: Str? = none) -> Step {
  eased: formula.Formula? = if ease is some(text) { parse(text) } else { none }
  Step { name, action: :notch(Notch { seam: on, distance: parse(distance), ease: eased }) }
}

// Sews each edge to itself, with a notch that's at one of its ends or within 1 cm of it.
pub fn notches_near_ends(list: [Step], edit rng: random.Rng) -> List<Step> {
  var marking = List<Step>()
  for step in list {
    :edge(edge) = step.action else continue
    (name, start) = (step.name, if rng.chance(0.5) { edge.from } else { edge.to })
    direction = Direction { first: [start], second: [start] }
    sewn = Seam { first: [name], second: [name], ease: parse("0"), direction }
    distance = if rng.chance(0.3) { 0.0 } else { rng.float().powi(3) }
    marking.push(Step { name: "Seam {name}", action: :seam(sewn) })
    marking.push(notch("notch {name}", "Seam {name}", distance.to_fixed(9)))
  }

  marking
}

// Replaces the step that has the same name.
pub fn skirt_with(step: Step) -> Draft {
  skirt = sample.skirt()
  skirt.with_step_replaced(skirt.position_of(step.name) else panic("the skirt has that step"), step)
}

pub fn remeasured(source: Draft, size: Size, name: Str, amount: chart.Measurement) -> Draft {
  var changed = copy source.chart
  changed.sizes[size].measured[name] = amount
  source.with_chart(changed)
}

const older_file: [u8] = embed "fixtures/older_skirt.json"

// The sample as it was saved before there were directions, notches, grain lines or counts.
pub fn older_skirt() -> Draft { Draft.from_json(older_file) }

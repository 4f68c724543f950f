// The tools that work on picked points. Each opens a form, or changes the draft at once.
import ./draft { Draft }
import ./forms { Edit, Form }
import ./formula { Formula }
import ./names
import ./refusal { Refusal, refusal }
import ./step_fields { usual_allowance, usual_intake }
import ./steps {
  Action, Course, Crossing, Dart, Direction, Edge, Grain, Line, Notch, Offset, Piece, Seam, Side,
  Step, Swing, Toward, Value,
}

// How many picks a tool takes.
pub type Picks = exactly(Size) | either(Size, Size) | between(Size, Size) | at_least(Size)

pub table Tool | key: Char | title: Str  | picks: Picks   | usage: Str {
  value        | 'v'       | "value"     | :exactly(0)    | "pick nothing, and name a formula"
  offset       | 'n'       | "new point" | :between(0, 1) | "pick the point to measure from, or none"
  toward       | 't'       | "toward"    | :exactly(2)    | "pick a point, then the one to measure toward"
  swing        | 'r'       | "radius"    | :exactly(3)    | "pick a centre, then two points on the line to meet"
  crossing     | 'x'       | "crossing"  | :exactly(4)    | "pick two points on one line, then two on another"
  line         | 'l'       | "line"      | :at_least(2)   | "pick the points to join, in order"
  curve        | 'c'       | "curve"     | :between(2, 4) | "pick its ends, with up to two guide points between"
  dart         | 'd'       | "dart"      | :exactly(3)    | "pick the ends of an edge, then the dart's tip"
  piece        | 'p'       | "piece"     | :at_least(3)   | "pick its corners, in order"
  allowance    | 'a'       | "allowance" | :exactly(2)    | "pick the ends of an edge of a piece"
  seam         | 's'       | "seam"      | :at_least(2)   | "pick along one side, press s, and again for the other"
  notch        | 'b'       | "notch"     | :exactly(0)    | "select a seam, and pick nothing"
  grain        | 'g'       | "grain"     | :either(0, 2)  | "select a piece, and pick two points, or none to remove it"
}

pub type Outcome =
  | form(Form)
  | change(Edit)
  // The first side of a seam, which waits for the second.
  | hold(Hand)

// What the tailor has pointed at. Each held edge has a start, which is the end that was picked
// first.
pub data Hand { picks: List<Text> = [], held_edges: List<Text> = [], held_starts: List<Text> = [] }

pub fn Tool.takes(self, count: Size) -> Bool {
  match @picks {
    :exactly(only) => count == only
    :either(one, other) => count == one or count == other
    :between(fewest, most) => fewest <= count <= most
    :at_least(fewest) => count >= fewest
  }
}

// `selected` names the selected step.
pub fn Tool.apply(self, source: Draft, hand: Hand, selected: Text?) -> Outcome {
  picks = hand.picks
  if not @takes(picks.size) { fail @misused() }
  for i, name in picks {
    if not source.has_point(name) { fail refusal("There's no point {name}.") }
    if i > 0 and picks[i - 1] == name { fail refusal("{name} is picked twice running.") }
  }

  zero = constant("0")
  match self {
    :value => {
      name = source.free_name(attempt => "value_{attempt + 1}")
      :form(forms.add_step("New value", Step { name, action: :value(Value { formula: zero }) }))
    }
    :offset => new_point(source, :offset(Offset { from: picks.first(), across: zero, down: zero }))
    :toward =>
      new_point(source, :toward(Toward { from: picks[0], to: picks[1], along: zero, left: zero }))
    :swing =>
      new_point(source, :swing(Swing { centre: picks[0], radius: zero, onto: through(picks[1..]) }))
    :crossing => {
      lines = Crossing { first: through(picks), second: through(picks[2..]) }
      step = Step { name: source.free_name(names.point_name), action: :crossing(lines) }
      :change(Edit { draft: source.with_step(step), step: step.name })
    }
    :line => :change(lines(source, picks))
    :curve => curve(source, picks)
    :dart => :form(dart(source, picks))
    :piece => :form(piece(source, picks))
    :allowance => :form(allowance(source, picks, selected))
    :seam => seam(source, hand)
    :notch => :form(notch(source, selected))
    :grain => :change(grain(source, picks, selected))
  }
}

fn Tool.misused(self) -> Refusal { refusal("For {@key}, {@usage}.") }

fn constant(text: Str) -> Formula { Formula.read(text) else panic("it's a plain number") }

fn through(picks: [Text]) -> Line { Line { from: picks[0], to: picks[1] } }

fn new_point(source: Draft, action: Action) -> Outcome {
  name = source.free_name(names.point_name)
  :form(forms.add_step("New point {name}", Step { name, action }))
}

fn new_edge(source: Draft, from: Str, to: Str, course: Course) -> Step {
  name =
    source.free_name(attempt => if attempt == 0 { "{from}{to}" } else { "{from}{to}_{attempt}" })
  Step { name, action: :edge(Edge { from, to, course }) }
}

// Points that are joined already are left as they are.
fn with_lines(source: Draft, picks: [Text]) -> Draft {
  var joined = copy source
  for i in 1..picks.size {
    if joined.edge_between(picks[i - 1], picks[i]) is none {
      joined = joined.with_step(new_edge(joined, picks[i - 1], picks[i], :straight))
    }
  }

  joined
}

fn lines(source: Draft, picks: [Text]) -> Edit {
  joined = with_lines(source, picks)
  if joined.steps.size == source.steps.size { fail refusal("Those points are joined already.") }
  Edit { draft: joined, step: joined.steps.last()?.name }
}

// An edge that's there already is reshaped, so that its pieces, darts and seams follow the curve.
fn curve(source: Draft, picks: [Text]) -> Outcome {
  (from, to) = (picks[0], picks[picks.size - 1])
  if from == to { fail refusal("A curve needs two different ends.") }

  joined = with_lines(source, [from, to])
  name = joined.edge_between(from, to) else panic("they've just been joined")
  at = joined.position_of(name) else panic("an edge is a step")
  guides = picks[1..picks.size - 1]
  if guides.is_empty() { return :form(forms.change_step(joined, at)) }

  edge = joined.edge(name) else panic("that names an edge")
  course: Course = :guided(if edge.from == from { copy guides } else { guides.reversed() })
  step = Step { name, action: :edge(Edge { ..edge, course }) }
  :change(Edit { draft: joined.with_step_replaced(at, step), step: name })
}

fn dart(source: Draft, picks: [Text]) -> Form {
  edge = source.edge_between(picks[0], picks[1])
    else fail refusal("No line or curve joins {picks[0]} and {picks[1]}.")
  name = source.free_name(attempt => "dart {attempt + 1}")
  action: Action = :dart(Dart { edge, tip: picks[2], intake: constant(usual_intake) })
  forms.add_step("New dart in {edge}", Step { name, action })
}

// Corners that aren't joined yet get straight lines. The first corner may be picked again at the
// end.
fn piece(source: Draft, picks: [Text]) -> Form {
  corners = if picks[0] == picks[picks.size - 1] { picks[..picks.size - 1] } else { picks }
  joined = with_lines(source, copy corners + [corners[0]])
  sides = List.filled_by(corners.size, i => Side {
    corner: corners[i],
    edge: (joined.edge_between(corners[i], corners[(i + 1) % corners.size])
      else panic("they've just been joined")),
    allowance: :width(constant(usual_allowance)),
  })

  name = joined.free_name(attempt => "Piece {attempt + 1}")
  closed = joined.with_step(Step { name, action: :piece(Piece { sides }) })
  Form { ..forms.change_step(closed, joined.steps.size), title: "New piece: cm, or fold" }
}

// If two pieces share the edge, the selected one is meant.
fn allowance(source: Draft, picks: [Text], selected: Text?) -> Form {
  edge = piece_edge(source, picks[0], picks[1])
    else fail refusal("No piece has an edge from {picks[0]} to {picks[1]}.")
  owners = source.steps.filter(step => step.kind() == :piece and step.edges().has(edge))
  owner = owners.first_where(step => step.name == selected) else owners[0]
  at = source.position_of(owner.name) else panic("a piece is a step")
  side = owner.edges().find(edge) else panic("that's why it was chosen")
  Form { ..forms.change_step(source, at), first_field: side + 1 }
}

fn piece_edge(source: Draft, from: Str, to: Str) -> Text? {
  edges = source.steps.filter(step => step.kind() == :piece).flat_map(step => step.edges())
  edges.last_where(name => source.edge(name) is some(edge) and edge.joins(from, to))
}

// A side may jump from one piece to the next, as a waistband's does from the front to the back.
fn seam(source: Draft, hand: Hand) -> Outcome {
  picks = hand.picks
  joins = List.filled_by(picks.size - 1, i => piece_edge(source, picks[i], picks[i + 1]))
  for i, name in picks {
    if joins[max(i - 1, 0)..min(i + 1, joins.size)].all(edge => edge is none) {
      fail refusal("No edge of a piece joins {name} to the pick before or after it.")
    }
  }

  edges = joins.filter_map(edge => copy edge)
  var starts = List<Text>()
  for i, edge in joins {
    if edge is not none { starts.push(picks[i]) }
  }

  if hand.held_edges.is_empty() {
    return :hold(Hand { held_edges: edges, held_starts: starts })
  }

  name = source.free_name(attempt => "Seam {attempt + 1}")
  direction = Direction { first: hand.held_starts, second: starts }
  action: Action =
    :seam(Seam { first: hand.held_edges, second: edges, ease: constant("0"), direction })
  :form(forms.add_step("New seam", Step { name, action }))
}

fn notch(source: Draft, selected: Text?) -> Form {
  on = selected else fail Tool.notch.misused()
  draft.check_takes_notch(on, source.seam(on) else fail Tool.notch.misused())
  name = source.free_name(attempt => "notch {attempt + 1}")
  action: Action = :notch(Notch { seam: on, distance: constant("0") })
  forms.add_step("New notch on {on}", Step { name, action })
}

fn grain(source: Draft, picks: [Text], selected: Text?) -> Edit {
  at = source.steps.find_where(step => step.name == selected) else fail Tool.grain.misused()
  Step { name, action } = source.steps[at]
  :piece(plain) = action else fail Tool.grain.misused()
  if picks.is_empty() and plain.grain is none {
    fail refusal("{name} has no grain line to remove. Pick two points to give it one.")
  }

  line: Grain? = if picks is [from, to] { Grain { from, to } } else { none }
  step = Step { name, action: :piece(Piece { ..plain, grain: line }) }
  Edit { draft: source.with_step_replaced(at, step), step: name }
}

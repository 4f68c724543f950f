// A draft is a size chart and the steps that draw the garment. Every Draft has passed the checks in
// `Draft.of`, and an edit returns a new one, so an edit that's refused changes nothing.
import json { Json }
import ./chart { Chart }
import ./names
import ./refusal { Refusal, refusal }
import ./steps { Edge, Kind, Piece, Seam, Step }

// Each step uses only measurements and earlier steps. A sewn length uses every dart on its edge.
pub type Draft { pub readonly chart: Chart, pub readonly steps: List<Step> }
  claim not @chart.sizes.is_empty()
  claim names_differ(@steps)
  claim is_in_order(@steps)
  claim has_darts_first(@steps)

spec fn names_differ(list: [Step]) -> Bool {
  every i, step in list {
    every j, other in list { i == j or step.name != other.name }
  }
}

// A step that another uses comes before it, and is a number, a point, an edge or a notch's seam.
spec fn is_in_order(list: [Step]) -> Bool {
  every i, step in list {
    every j, used in list {
      if step.mentions(used.name) { j < i and step.can_use(used.kind()) }
    }
  }
}

// No sewn length is used until every dart on its edge has been placed.
spec fn has_darts_first(list: [Step]) -> Bool {
  every i, step in list {
    every j, other in list {
      if step.counts_dart(other) { j < i }
    }
  }
}

data DraftFile { chart: Chart, steps: List<Step> }

DraftFile is Json { is_saved = true }

pub fn Draft.of(take chart: Chart, take steps: List<Step>) -> Draft {
  claim if succeeds {
    identical(result.chart, old chart) and identical(result.steps, old steps)
  }

  chart.check()
  var kinds = Map.of(chart.measurements, name => (copy name, Kind.number))
  var edges = Map<Text, Edge>(), seams = Map<Text, Seam>()
  for at, step in steps {
    invariant names_differ(steps[..at]) and is_in_order(steps[..at])
    invariant every done in steps[..at] { kinds.get(done.name) == done.kind() }
    invariant every done in steps[..at] {
      every name: Text {
        if done.mentions(name) { kinds.has(name) }
      }
    }

    check_name(step)
    if kinds.has(step.name) { fail refusal("The name {step.name} is taken.") }
    check_needs(step, kinds)
    if step.action is :edge(edge) { edges[step.name] = edge }
    if step.action is :piece(piece) { check_closed(step.name, piece, edges) }
    if step.action is :notch(notch) { check_takes_notch(notch.seam, seams[notch.seam]) }
    if step.action is :seam(seam) {
      check_seam(step.name, seam, edges)
      seams[step.name] = seam
    }

    kinds[step.name] = step.kind()
  }

  check_darts_first(steps)
  Draft { chart, steps }
}

fn check_darts_first(list: [Step]) {
  claim succeeds == has_darts_first(list)

  for at, step in list {
    invariant every i in 0..at {
      every j in i..list.size { not list[i].counts_dart(list[j]) }
    }

    edges = step.sewn_edges()
    if edges.is_empty() { continue }
    for later in list[at..] {
      if later.action is :dart(dart) and edges.has(dart.edge) {
        fail refusal("{step.name} uses sewn({dart.edge}), so it has to come after {later.name}.")
      }
    }
  }
}

fn check_name(step: Step) {
  match step.kind() {
    :number => names.check_word(step.name)
    :point => names.check_point(step.name)
    :edge | :dart | :piece | :seam | :notch => names.check_title(step.name)
  }
}

fn check_needs(step: Step, kinds: Map<Text, Kind>) {
  claim every name: Text {
    if succeeds and step.mentions(name) { kinds.get(name) is some(kind) and step.can_use(kind) }
  }

  for need in step.needs() {
    kind = kinds.get(need.name)
      else fail refusal("{step.name} needs {need.name}, but nothing before it has that name.")
    if not need.is_met_by(kind) {
      fail refusal("{step.name} needs {need.kind.noun}, and {need.name} is {kind.noun}.")
    }
  }
}

fn check_closed(name: Str, piece: Piece, edges: Map<Text, Edge>) {
  corners = Set.of(piece.sides.map(side => side.corner))
  if corners.size < 3 or corners.size < piece.sides.size {
    fail refusal("{name} needs three or more corners, with none repeated.")
  }

  for i, side in piece.sides {
    if not (edges.get(side.edge) is some(edge) and edge.joins(side.corner, piece.far_corner(i))) {
      fail refusal("{name} isn't closed, since {side.edge} doesn't join its corners.")
    }
  }
}

fn check_seam(name: Str, seam: Seam, edges: Map<Text, Edge>) {
  if seam.first.is_empty() or seam.second.is_empty() {
    fail refusal("{name} needs an edge on each side.")
  }

  direction = seam.direction else return
  check_starts("{name}'s first side", seam.first, direction.first, edges)
  check_starts("{name}'s second side", seam.second, direction.second, edges)
}

fn check_starts(title: Str, side: [Text], starts: [Text], edges: Map<Text, Edge>) {
  ends = side.map(name => copy edges.get(name) else panic("a seam's needs have been checked"))
  if starts.size == side.size
      and every i, edge in ends { starts[i] == edge.from or starts[i] == edge.to } {
    return
  }

  choices = ends.map(edge => "{edge.from} or {edge.to}").join(", then ")
  fail refusal("{title} needs a start for each edge: {choices}.")
}

pub fn check_takes_notch(name: Str, seam: Seam) {
  if seam.direction is not none { return }
  how = "Select it, press Enter and give the point that each of its edges starts at."
  fail refusal("{name} needs a direction to have a notch. {how}")
}

pub fn Draft.blank() -> Draft { Draft { chart: Chart.standard(), steps: [] } }

pub fn Draft.from_json(saved: [u8]) -> Draft {
  DraftFile { chart, steps } = json.decode_strict<DraftFile>(saved) catch e { fail refusal("{e}") }

  Draft.of(chart, steps)
}

pub fn Draft.to_json(self) -> Text {
  json.pretty(json.encode(DraftFile { chart: @chart, steps: @steps })) + "\n"
}

pub fn Draft.position_of(self, name: Str) -> Size? { @steps.find_where(step => step.name == name) }

pub spec fn Draft.has_step(self, name: Str, kind: Kind) -> Bool {
  any step in @steps { step.name == name and step.kind() == kind }
}

pub fn Draft.has_point(self, name: Str) -> Bool {
  @steps.any(step => step.name == name and step.kind() == :point)
}

pub fn Draft.edge(self, name: Str) -> Edge? {
  :edge(edge) = @steps[try @position_of(name)].action else return none
  edge
}

pub fn Draft.seam(self, name: Str) -> Seam? {
  :seam(seam) = @steps[try @position_of(name)].action else return none
  seam
}

// The tools join two points only once, but a file may do so again. The later edge then counts.
pub fn Draft.edge_between(self, a: Str, b: Str) -> Text? {
  @steps.last_where(step => step.action is :edge(edge) and edge.joins(a, b))?.name
}

pub fn Draft.darts_on(self, edge: Str) -> List<Text> {
  claim every step in @steps {
    result.has(step.name) == (step.action is :dart(dart) and dart.edge == edge)
  }

  @steps.filter_map(step => if step.action is :dart(dart) and dart.edge == edge {
    copy step.name
  } else {
    none
  })
}

// The names in a step, and the darts that are closed in the sewn lengths that it uses.
pub fn Draft.used_by(self, step: Step) -> List<Text> {
  claim every other in @steps {
    result.has(other.name) == (step.mentions(other.name) or step.counts_dart(other))
  }

  step.needs().map(need => need.name) + step.sewn_edges().flat_map(edge => @darts_on(edge))
}

// Whether it's a seam or a dart on that edge, and no piece has the edge.
pub spec fn Draft.is_stray_edge(self, step: Step, edge: Str) -> Bool {
  ((step.kind() == :seam and step.is_made_of(edge))
      or (step.action is :dart(dart) and dart.edge == edge))
    and every made in @steps { not (made.kind() == :piece and made.is_made_of(edge)) }
}

// Whether a step of that name and kind is on these edges, and no piece has any of them.
pub spec fn Draft.has_stray(self, name: Str, kind: Kind, edges: [Text]) -> Bool {
  not edges.is_empty() and any step in @steps {
    step.name == name and step.kind() == kind and every edge in edges { @is_stray_edge(step, edge) }
  }
}

// Those of a seam's or a dart's edges that no piece has, wherever the piece is in the steps.
pub fn Draft.stray_edges(self, step: Step) -> List<Text> {
  claim every edge: Text { result.has(edge) == @is_stray_edge(step, edge) }

  if step.kind() is not :seam | :dart { return [] }
  var stray = List<Text>()
  for edge in step.edges() {
    if not @has_piece_with(edge) { stray.push_unique(edge) }
  }

  stray
}

fn Draft.has_piece_with(self, edge: Str) -> Bool {
  @steps.any(step => step.action is :piece(piece) and piece.sides.any(side => side.edge == edge))
}

// Whether that's a seam with an edge of that piece.
spec fn Draft.sews(self, seam: Str, piece: Str) -> Bool {
  any sewn in @steps {
    sewn.name == seam and sewn.kind() == :seam and any made in @steps {
      made.name == piece
        and made.action is :piece(outline)
        and any side in outline.sides { sewn.is_made_of(side.edge) }
    }
  }
}

// Whether the step is a notch on a seam that has an edge of the piece.
pub spec fn Draft.is_notch_for(self, step: Step, piece: Str) -> Bool {
  step.action is :notch(notch) and @sews(notch.seam, piece)
}

// The notches on every seam that has an edge of the piece, wherever their marks fall.
pub fn Draft.notches_for(self, piece: Str) -> List<Text> {
  claim every name: Text {
    result.has(name) == any step in @steps { step.name == name and @is_notch_for(step, piece) }
  }

  made = @steps.first_where(step => step.name == piece and step.kind() == :piece) else return []
  edges = made.edges()
  seams = @steps
    .filter(
      step => step.action is :seam(seam)
        and edges.any(edge => seam.first.has(edge) or seam.second.has(edge))
    )
    .map(step => step.name)
  @steps
    .filter(step => step.action is :notch(notch) and seams.has(notch.seam))
    .map(step => step.name)
}

// Returns the first of `candidate(0)`, `candidate(1)` and so on that isn't taken.
pub fn Draft.free_name(self, candidate: fn(Size) -> Text) -> Text {
  taken = Set.of(@steps.map(step => step.name) + @chart.measurements)
  var attempt = 0
  while taken.has(candidate(attempt)) { attempt += 1 }
  candidate(attempt)
}

pub fn Draft.with_chart(self, chart: Chart) -> Draft { Draft.of(chart, @steps) }

// It goes last, but a dart goes ahead of any step that uses its edge's sewn length, along with the
// steps that it needs.
pub fn Draft.with_step(self, step: Step) -> Draft {
  // No other step is lost or changed on the way.
  claim if succeeds {
    every each in @steps + [step] {
      any kept in result.steps { identical(kept, each) }
    }
  }

  :dart(dart) = step.action else return Draft.of(copy @chart, copy @steps + [step])
  at = @steps.find_where(each => each.sewn_edges().has(dart.edge)) else @steps.size
  (moved, rest) = @split_by_need(step, @steps[at..])
  ahead = moved + [step]
  if ahead.any(each => each.sewn_edges().has(dart.edge)) { fail circular(step) }
  Draft.of(copy @chart, copy @steps[..at] + ahead + rest)
}

// Any later steps that the new one needs are moved ahead of it.
pub fn Draft.with_step_replaced(self, at: Size, step: Step) -> Draft {
  require at < @steps.size

  // No other step is lost or changed on the way.
  claim if succeeds {
    every i, each in @steps {
      any kept in result.steps {
        identical(kept, if i == at { step } else { each })
      }
    }
  }

  former = @steps[at].name
  if step.name != former { @check_unused(former) }

  (moved, rest) = @split_by_need(step, @steps[at + 1..])
  ahead = moved + [step]
  if ahead.any(each => @used_by(each).has(former)) { fail circular(@steps[at]) }
  Draft.of(@chart, copy @steps[..at] + ahead + rest)
}

// Returns those of the later steps that this one needs, even through others, and then the rest.
fn Draft.split_by_need(self, step: Step, later: [Step]) -> (List<Step>, List<Step>) {
  var needed = Set.of(@used_by(step))
  for each in reverse later {
    if needed.has(each.name) { needed.extend(@used_by(each)) }
  }

  (later.filter(each => needed.has(each.name)), later.filter(each => not needed.has(each.name)))
}

// No step names a dart, so it can only be reached through its edge's sewn length.
fn circular(step: Step) -> Refusal {
  why = if step.action is :dart(dart) { " It's part of sewn({dart.edge})." } else { "" }
  refusal("{step.name} can't depend on itself.{why}")
}

pub fn Draft.without_step(self, at: Size) -> Draft {
  require at < @steps.size

  @check_unused(@steps[at].name)
  Draft.of(@chart, copy @steps[..at] + @steps[at + 1..])
}

pub fn Draft.without_measurement(self, name: Str) -> Draft {
  @check_unused(name)
  var chart = copy @chart
  chart.measurements.retain(each => each != name)
  for edit body in chart.sizes { body.measured.retain((each, _) => each != name) }
  @with_chart(chart)
}

fn Draft.check_unused(self, name: Str) {
  users = @steps.filter(step => step.uses_name(name)).map(step => step.name)
  if not users.is_empty() { fail refusal("{name} is used by {users.join(", ")}.") }
}

// Works through a draft's steps with one size's measurements.
import ./borders { Border }
import ./chart { Body }
import ./darts { PlacedDart }
import ./draft { Draft }
import ./edges { PlacedEdge }
import ./formula { Formula }
import ./geometry { Point, left_of, paper_reach, point }
import ./marks { Mark }
import ./notches { PlacedNotch, Spot }
import ./pieces { Shape }
import ./polygons { Segment }
import ./refusal { refusal }
import ./seams { Fit, Run, to_micrometres }
import ./steps { Edge, Line, Step }

// A step that's impossible, and why.
pub data Fault { step: Text, reason: Reason }

// A seam is stray if no piece has these edges of it.
pub type Reason = refused(Text) | stray(List<Text>)

// All that the steps give in one size, by their names.
pub type Drawing {
  // Measurements, values and the lengths of edges.
  pub readonly numbers: Map<Text, F64> = Map(),
  pub readonly points: Map<Text, Point> = Map(),
  pub readonly edges: Map<Text, List<Point>> = Map(),
  // These go by the name of their edge, in order along it.
  darts: Map<Text, List<PlacedDart>> = Map(),
  pub readonly pieces: Map<Text, Shape> = Map(),
  pub readonly seams: Map<Text, Fit> = Map(),
  pub readonly notches: Map<Text, PlacedNotch> = Map(),
  // The steps that weren't drawn, each with its own fault or that of a step that it needs.
  pub readonly faults: Map<Text, Fault> = Map(),
}

// Each piece, seam and notch is either drawn or has a fault, and never both.
pub spec fn Drawing.settles(self, step: Step) -> Bool {
  match step.kind() {
    :piece => @pieces.has(step.name) != @faults.has(step.name)
    :seam => @seams.has(step.name) != @faults.has(step.name)
    :notch => @notches.has(step.name) != @faults.has(step.name)
    :number | :point | :edge | :dart => true
  }
}

// A step needs all that it names, and every dart in a sewn length that it uses. A piece or a seam
// needs every dart on its edges too.
pub spec fn depends_on(step: Step, other: Step) -> Bool {
  step.mentions(other.name)
    or step.counts_dart(other)
    or (other.action is :dart(dart) and step.is_made_of(dart.edge))
}

// A fault reaches each step that depends on its step.
pub spec fn Drawing.holds_up(self, step: Step, source: Draft) -> Bool {
  every other in source.steps {
    if depends_on(step, other) and @faults.has(other.name) { @faults.has(step.name) }
  }
}

// A seam with an edge that no piece has is impossible for that reason, whatever else is wrong.
pub spec fn Drawing.blames_if_stray(self, step: Step, source: Draft) -> Bool {
  every edge: Text {
    if step.kind() == :seam and source.is_stray_edge(step, edge) {
      @faults.get(step.name) is some(fault)
        and fault.step == step.name
        and fault.reason is :stray(edges)
        and edges.has(edge)
    }
  }
}

// Nothing else is called stray.
pub spec fn Drawing.blames_only_strays(self, source: Draft) -> Bool {
  every _, fault in @faults {
    if fault.reason is :stray(edges) { source.has_stray(fault.step, :seam, edges) }
  }
}

// Each fault names a step that's impossible itself, for that reason.
pub spec fn Drawing.names_every_cause(self) -> Bool {
  every _, fault in @faults { @faults.get(fault.step) == fault }
}

// No piece, seam, notch or fault has gone missing.
pub spec fn Drawing.accounts_for(self, source: Draft) -> Bool {
  @names_every_cause() and @blames_only_strays(source) and every step in source.steps {
    @settles(step) and @holds_up(step, source) and @blames_if_stray(step, source)
  }
}

pub fn draw(source: Draft, body: Body) -> Drawing {
  claim result.accounts_for(source)
  claim every name, _ in result.pieces {
    any step in source.steps { step.name == name and step.kind() == :piece }
  }

  var drawing = Drawing {}
  for name, amount in body.measured { drawing.numbers[name] = F64(amount.units) / 100.0 }

  // A dart may be added to an edge that's already in a piece, so pieces, seams and notches come
  // last.
  for at, step in source.steps {
    invariant every name: Text { not drawing.pieces.has(name) }
    invariant every i, each in source.steps {
      if i < at and not waits_for_darts(each) {
        drawing.holds_up(each, source)
      } else {
        drawing.is_untried(each.name)
      }
    }

    if not waits_for_darts(step) { drawing.attempt(step, source) }
  }

  for at, step in source.steps {
    invariant drawing.names_every_cause() and drawing.blames_only_strays(source)
    invariant every i, each in source.steps {
      if i < at or not waits_for_darts(each) {
        drawing.holds_up(each, source)
          and drawing.settles(each)
          and drawing.blames_if_stray(each, source)
      } else {
        drawing.is_untried(each.name)
      }
    }

    if waits_for_darts(step) { drawing.attempt(step, source) }
  }

  drawing
}

fn waits_for_darts(step: Step) -> Bool { step.kind() is :piece | :seam | :notch }

// The steps that are impossible themselves, and not just waiting for another.
pub fn Drawing.impossible_steps(self) -> List<Fault> {
  claim every name, fault in @faults {
    if fault.step == name { result.has(fault) }
  }

  claim every listed in result { @faults.get(listed.step) == listed }

  @faults.filter_map((name, fault) => if fault.step == name { copy fault } else { none })
}

// Makes a piece impossible after all. No step is drawn from a piece, so nothing else changes.
pub fn Drawing.reject(edit self, piece: Str, reason: Str) {
  claim every name: Text {
    if name == piece {
      not @pieces.has(name) and @faults.get(name) is some(fault) and fault.step == name
    } else {
      identical(@pieces.get(name), (old @pieces).get(name))
        and @faults.get(name) == (old @faults).get(name)
    }
  }

  claim identical(self, Drawing { ..old self, pieces: @pieces, faults: @faults })
  claim every source: Draft {
    if (old self).accounts_for(source)
        and (old @pieces).has(piece)
        and source.has_step(piece, :piece) {
      @accounts_for(source)
    }
  }

  @pieces.swap_remove(piece)
  @faults[piece] = Fault { step: piece, reason: :refused(reason) }
}

pub fn Drawing.darts_on(self, edge: Str) -> List<PlacedDart> {
  if @darts.get(edge) is some(placed) { placed } else { [] }
}

// Whether one of the marks starts at the spot, or else the piece doesn't have its edge.
pub spec fn covers(marks: [Mark], piece: Step, notch: Str, spot: Spot) -> Bool {
  not piece.is_made_of(spot.edge) or any mark in marks {
    mark.notch == notch and identical(mark.line.start, spot.place)
  }
}

// The marks of the notches on a piece. There are none unless it's drawn.
pub fn Drawing.marks_on(self, piece: Step) -> List<Mark> {
  claim if @pieces.has(piece.name) {
    every name, notch in @notches {
      covers(result, piece, name, notch.first) and covers(result, piece, name, notch.second)
    }
  }

  shape = @pieces.get(piece.name) else return []
  edges = piece.edges()
  var marks = List<Mark>()
  for name, notch in @notches {
    if mark_at(name, notch.first, edges, shape) is some(mark) { marks.push(mark) }
    if mark_at(name, notch.second, edges, shape) is some(mark) { marks.push(mark) }
  }

  marks
}

fn mark_at(notch: Str, spot: Spot, edges: [Text], shape: Shape) -> Mark? {
  end = marks.mark_end(spot, shape, try edges.find(spot.edge))
  Mark { notch, line: Segment { start: spot.place, end } }
}

// Works out a formula that needn't be in any step. It's none if a step with it couldn't be drawn.
pub fn Drawing.preview(self, of: Formula, source: Draft) -> F64? {
  closed = of.sewn_edges().flat_map(edge => source.darts_on(edge))
  if closed.any(dart => @faults.has(dart)) { return none }
  @evaluate(of) catch _ { none }
}

fn Drawing.evaluate(self, of: Formula) -> F64 {
  for name in of.numbers() {
    if not @numbers.has(name) { fail refusal("{name} has no value") }
  }

  for name in of.points() {
    if not @points.has(name) { fail refusal("there's no point {name}") }
  }

  var sewn_lengths = Map<Text, F64>()
  for edge in of.sewn_edges() { sewn_lengths[edge] = @sewn_length(edge) }
  of.evaluate(@numbers, @points, sewn_lengths)
}

fn Drawing.sewn_length(self, edge: Str) -> F64 {
  path = @edges.get(edge) else fail refusal("there's no edge {edge}")
  geometry.length(path) - @darts_on(edge).sum(dart => dart.intake())
}

// Whether the two agree on what has become of this name.
spec fn Drawing.agrees_on(self, other: Drawing, name: Str) -> Bool {
  @faults.get(name) == other.faults.get(name)
    and @pieces.has(name) == other.pieces.has(name)
    and @seams.has(name) == other.seams.has(name)
    and @notches.has(name) == other.notches.has(name)
}

spec fn Drawing.is_untried(self, name: Str) -> Bool {
  not @faults.has(name)
    and not @pieces.has(name)
    and not @seams.has(name)
    and not @notches.has(name)
}

fn Drawing.attempt(edit self, step: Step, source: Draft) {
  proved require @is_untried(step.name) and @names_every_cause()
  claim @settles(step) and @holds_up(step, source) and @names_every_cause()
  claim @blames_if_stray(step, source)
  claim if (old self).blames_only_strays(source)
      and any each in source.steps { identical(each, step) } {
    @blames_only_strays(source)
  }

  claim every name: Text { name == step.name or @agrees_on(old self, name) }
  claim if @pieces.has(step.name) { step.kind() == :piece }

  if step.kind() == :seam {
    stray = source.stray_edges(step)
    if not stray.is_empty() {
      @faults[step.name] = Fault { step: step.name, reason: :stray(stray) }
      return
    }
  }

  var needed = source.used_by(step)
  if waits_for_darts(step) {
    on_edges = step.edges().flat_map(edge => source.darts_on(edge))
    prove every other in source.steps {
      on_edges.has(other.name) == (other.action is :dart(dart) and step.is_made_of(dart.edge))
    }

    needed += on_edges
  }

  // These are just the steps that it depends on.
  prove every other in source.steps { needed.has(other.name) == depends_on(step, other) }
  for name in needed {
    if @faults.get(name) is some(cause) {
      @faults[step.name] = copy cause
      return
    }
  }

  @carry_out(step, source) catch e {
    @faults[step.name] = Fault { step: step.name, reason: :refused(e.message) }
  }
}

fn Drawing.carry_out(edit self, step: Step, source: Draft) {
  claim identical(@faults, old @faults)
  claim every key: Text {
    is_made = succeeds and key == step.name
    @pieces.has(key) == ((old @pieces).has(key) or (is_made and step.kind() == :piece))
      and @seams.has(key) == ((old @seams).has(key) or (is_made and step.kind() == :seam))
      and @notches.has(key) == ((old @notches).has(key) or (is_made and step.kind() == :notch))
  }

  name = step.name
  match step.action {
    :value(value) => @numbers[name] = @evaluate(value.formula)
    :offset(offset) => {
      start = if offset.from is some(from) { @place_of(from) } else { point(0.0, 0.0) }
      @points[name] = on_paper(start + point(@evaluate(offset.across), @evaluate(offset.down)))
    }
    :toward(toward) => {
      heading = @heading(Line { from: toward.from, to: toward.to })
      shift = heading * @evaluate(toward.along) + left_of(heading) * @evaluate(toward.left)
      @points[name] = on_paper(@place_of(toward.from) + shift)
    }
    :swing(swing) => @points[name] = on_paper(@swung(swing))
    :crossing(lines) => @points[name] = on_paper(@crossed(lines.first, lines.second))
    :edge(edge) => {
      path = @path_of(edge)
      @numbers[name] = geometry.length(path)
      @edges[name] = path
    }
    :dart(dart) => @add_dart(name, dart)
    :seam(seam) => @seams[name] = @fit(seam)
    :notch(notch) => @notches[name] = @placed_notch(notch, source)
    :piece(piece) => @pieces[name] = @shape_of(piece, source)
  }
}

fn on_paper(place: Point) -> Point {
  if place.x.abs() <= paper_reach and place.y.abs() <= paper_reach { return place }
  fail refusal("it lies more than 100 m from the corner of the paper")
}

fn Drawing.place_of(self, name: Str) -> Point {
  @points.get(name) else panic("a step is only attempted once its points are drawn")
}

fn Drawing.heading(self, line: Line) -> Point {
  geometry.direction(@place_of(line.from), @place_of(line.to))
    else fail refusal("{line.from} and {line.to} are in the same place")
}

fn Drawing.swung(self, swing: steps.Swing) -> Point {
  (centre, radius, onto) = (@place_of(swing.centre), @evaluate(swing.radius), swing.onto)
  geometry.swing(centre, radius, @place_of(onto.from), @heading(onto))
    else fail refusal("{radius.to_fixed(2)} cm doesn't reach the line {onto.from}–{onto.to}")
}

fn Drawing.crossed(self, first: Line, second: Line) -> Point {
  geometry.crossing(
    @place_of(first.from),
    @heading(first),
    @place_of(second.from),
    @heading(second),
  ) else fail refusal("its two lines are parallel")
}

fn Drawing.path_of(self, edge: Edge) -> List<Point> {
  heading = @heading(Line { from: edge.from, to: edge.to })
  var controls = edge.controls().map(name => @place_of(name))
  if edge.course is :bowed(bow) {
    // A parabola gets halfway to its control point.
    middle = controls[0].mix(controls[1], 0.5)
    controls.insert(1, on_paper(middle + left_of(heading) * (2.0 * @evaluate(bow))))
  }

  geometry.bezier(controls)
}

fn Drawing.edge_path(self, name: Str) -> List<Point> {
  @edges.get(name) else panic("a step is only attempted once its edges are drawn")
}

// A size that needs no intake gets no dart.
fn Drawing.add_dart(edit self, name: Str, dart: steps.Dart) {
  intake = @evaluate(dart.intake)
  if intake.abs() < geometry.hair { return }

  others = @darts_on(dart.edge)
  placed = darts.place(name, @edge_path(dart.edge), @place_of(dart.tip), intake, others)
  @darts[dart.edge] = (others + [placed]).sorted_by(each => each.start)
}

fn Drawing.shape_of(self, piece: steps.Piece, source: Draft) -> Shape {
  grain = piece.grain.map(line => Segment { start: @place_of(line.from), end: @place_of(line.to) })
  pieces.shape(piece.sides.map(side => @border(side, source)), grain)
}

fn Drawing.border(self, side: steps.Side, source: Draft) -> Border {
  Border {
    edge: @edge_from(side.corner, side.edge, source),
    corner: side.corner,
    allowance: if side.allowance is :width(width) { @evaluate(width) } else { none },
  }
}

// The edge with this name, followed from the point `start`.
fn Drawing.edge_from(self, start: Str, name: Str, source: Draft) -> PlacedEdge {
  edge = source.edge(name) else panic("a Draft's pieces and seams are made of its edges")
  PlacedEdge {
    name,
    path: @edge_path(name),
    darts: @darts_on(name),
    is_reversed: edge.from != start,
  }
}

fn Drawing.fit(self, seam: steps.Seam) -> Fit {
  ease = @evaluate(seam.ease)
  if ease.abs() > paper_reach { fail refusal("its ease is over 100 m") }
  (first, second) = (seam.first.map(edge => @run(edge)), seam.second.map(edge => @run(edge)))
  seams.compare(first, second, to_micrometres(ease))
}

fn Drawing.run(self, edge: Str) -> Run {
  Run {
    length: to_micrometres(geometry.length(@edge_path(edge))),
    intakes: @darts_on(edge).map(dart => to_micrometres(dart.intake())),
  }
}

fn Drawing.placed_notch(self, notch: steps.Notch, source: Draft) -> PlacedNotch {
  seam = source.seam(notch.seam) else panic("a Draft's notches are on its seams")
  direction = seam.direction else panic("a seam with a notch has a direction")
  notches.place(
    @seam_side(seam.first, direction.first, source),
    @seam_side(seam.second, direction.second, source),
    @evaluate(notch.distance),
    if notch.ease is some(ease) { @evaluate(ease) } else { none },
  )
}

fn Drawing.seam_side(self, side: [Text], starts: [Text], source: Draft) -> List<PlacedEdge> {
  List.filled_by(side.size, i => @edge_from(starts[i], side[i], source))
}

// The construction steps. Each has a name, by which later steps refer to it.
import json { Json }
import ./formula { Formula }

pub data Step { name: Text, action: Action }

pub type Action =
  | value(Value)
  | offset(Offset)
  | toward(Toward)
  | swing(Swing)
  | crossing(Crossing)
  | edge(Edge)
  | dart(Dart)
  | piece(Piece)
  | seam(Seam)
  | notch(Notch)

pub Step is Json
pub Action is Json { tag = :member("is") }

// A number that other formulas can use, such as an amount of ease.
pub data Value { formula: Formula }

// A point that's measured from another, or from the corner of the paper.
pub data Offset { from: Text?, across: Formula, down: Formula }

// A point that's measured along the line from one point to another, and then squared off to its
// left.
pub data Toward { from: Text, to: Text, along: Formula, left: Formula }

// A point where a compass meets a line.
pub data Swing { centre: Text, radius: Formula, onto: Line }

pub data Crossing { first: Line, second: Line }

// The endless line through two points.
pub data Line { from: Text, to: Text }

pub data Edge { from: Text, to: Text, course: Course = :straight }

// A bowed edge passes this far to the left of its middle. A guided one is pulled toward its points.
pub type Course = straight | bowed(Formula) | guided(List<Text>)

// The intake is how much of the edge the dart takes up when it's closed.
pub data Dart { edge: Text, tip: Text, intake: Formula }

// Each side runs from its corner to the next side's, and the last runs back to the first.
pub data Piece { sides: List<Side>, grain: Grain? = none, count: Count? = none }

// How many of a piece to cut.
pub type Count = Int where 1 <= it <= 99

// The way that a piece is laid on the cloth.
pub data Grain { from: Text, to: Text }

pub data Side { corner: Text, edge: Text, allowance: Allowance }

pub type Allowance = fold | width(Formula)

// Two lists of edges that are sewn together. The first is meant to be longer by the ease. A seam
// from an older draft has no direction.
pub data Seam { first: List<Text>, second: List<Text>, ease: Formula, direction: Direction? = none }

// For each edge of a seam, the end that it's sewn from. The two sides start together.
pub data Direction { first: List<Text>, second: List<Text> }

// A pair of marks that meet when a seam is sewn. The distance is along its first side, and the ease
// is how much less the mate's is. With no ease, the mate is at the same fraction of its side.
pub data Notch { seam: Text, distance: Formula, ease: Formula? = none }

// What a name stands for.
pub table Kind | noun: Str {
  number       | "a measurement or a value"
  point        | "a point"
  edge         | "a line or a curve"
  dart         | "a dart"
  piece        | "a piece"
  seam         | "a seam"
  notch        | "a notch"
}

// A name that a step uses, and what it has to be.
pub data Need { name: Text, kind: Kind }

// In a formula, an edge's name stands for its length.
pub fn Need.is_met_by(self, kind: Kind) -> Bool {
  kind == @kind or (@kind == :number and kind == :edge)
}

pub fn Step.kind(self) -> Kind {
  match @action {
    :value(_) => :number
    :offset(_) | :toward(_) | :swing(_) | :crossing(_) => :point
    :edge(_) => :edge
    :dart(_) => :dart
    :piece(_) => :piece
    :seam(_) => :seam
    :notch(_) => :notch
  }
}

// Whether the name is written anywhere in the step. Claims go by this, so that they don't rely on
// `needs` to have found every name. A seam's direction only repeats what its edges mention.
pub spec fn Step.mentions(self, name: Str) -> Bool {
  match @action {
    :value(value) => value.formula.mentions(name)
    :offset(offset) => (offset.from is some(from) and from == name)
      or offset.across.mentions(name)
      or offset.down.mentions(name)
    :toward(toward) => toward.from == name
      or toward.to == name
      or toward.along.mentions(name)
      or toward.left.mentions(name)
    :swing(swing) =>
      swing.centre == name or swing.radius.mentions(name) or swing.onto.mentions(name)
    :crossing(lines) => lines.first.mentions(name) or lines.second.mentions(name)
    :edge(edge) => edge.from == name or edge.to == name or edge.course.mentions(name)
    :dart(dart) => dart.edge == name or dart.tip == name or dart.intake.mentions(name)
    :piece(piece) => (any side in piece.sides { side.mentions(name) })
      or (piece.grain is some(grain) and (grain.from == name or grain.to == name))
    :seam(seam) => seam.first.has(name) or seam.second.has(name) or seam.ease.mentions(name)
    :notch(notch) => notch.seam == name
      or notch.distance.mentions(name)
      or (notch.ease is some(ease) and ease.mentions(name))
  }
}

spec fn Line.mentions(self, name: Str) -> Bool { @from == name or @to == name }

spec fn Course.mentions(self, name: Str) -> Bool {
  (self is :bowed(bow) and bow.mentions(name)) or (self is :guided(guides) and guides.has(name))
}

spec fn Side.mentions(self, name: Str) -> Bool {
  @corner == name or @edge == name or (@allowance is :width(width) and width.mentions(name))
}

// Whether `sewn(edge)` is written anywhere in the step.
pub spec fn Step.mentions_sewn(self, edge: Str) -> Bool {
  match @action {
    :value(value) => value.formula.mentions_sewn(edge)
    :offset(offset) => offset.across.mentions_sewn(edge) or offset.down.mentions_sewn(edge)
    :toward(toward) => toward.along.mentions_sewn(edge) or toward.left.mentions_sewn(edge)
    :swing(swing) => swing.radius.mentions_sewn(edge)
    :crossing(_) => false
    :edge(drawn) => drawn.course is :bowed(bow) and bow.mentions_sewn(edge)
    :dart(dart) => dart.intake.mentions_sewn(edge)
    :piece(piece) => any side in piece.sides {
      side.allowance is :width(width) and width.mentions_sewn(edge)
    }
    :seam(seam) => seam.ease.mentions_sewn(edge)
    :notch(notch) =>
      notch.distance.mentions_sewn(edge) or (notch.ease is some(ease) and ease.mentions_sewn(edge))
  }
}

// Whether the other step is a dart on an edge whose sewn length this one uses.
pub spec fn Step.counts_dart(self, other: Step) -> Bool {
  other.action is :dart(dart) and @mentions_sewn(dart.edge)
}

pub spec fn lists(needs: [Need], name: Str) -> Bool {
  any need in needs { need.name == name }
}

// Whether it's a piece or a seam that has this edge.
pub spec fn Step.is_made_of(self, edge: Str) -> Bool {
  (@action is :piece(piece) and any side in piece.sides { side.edge == edge })
    or (@action is :seam(seam) and (seam.first.has(edge) or seam.second.has(edge)))
}

pub spec fn Step.is_notch_on(self, seam: Str) -> Bool {
  @action is :notch(notch) and notch.seam == seam
}

// Nothing is drawn from a dart, a piece or a notch, and only a notch is drawn from a seam.
pub spec fn Step.can_use(self, kind: Kind) -> Bool {
  kind is :number | :point | :edge or (kind == :seam and @kind() == :notch)
}

pub fn Step.needs(self) -> List<Need> {
  claim every name: Text { lists(result, name) == @mentions(name) }

  claim every need in result { @can_use(need.kind) }

  var needs = @points().map(name => Need { name, kind: :point })
  needs += @edges().map(name => Need { name, kind: :edge })
  if @action is :notch(notch) { needs.push(Need { name: notch.seam, kind: :seam }) }
  formulas = @formulas()
  for at, each in formulas {
    invariant every name: Text {
      lists(needs, name)
        == (@points().has(name)
          or @edges().has(name)
          or @is_notch_on(name)
          or any done in formulas[..at] { done.mentions(name) })
    }

    needs += formula_needs(each)
  }

  needs
}

pub fn formula_needs(of: Formula) -> List<Need> {
  claim every name: Text { lists(result, name) == of.mentions(name) }

  numbers = of.numbers().map(name => Need { name, kind: :number })
  points = of.points().map(name => Need { name, kind: :point })
  numbers + points + of.sewn_edges().map(name => Need { name, kind: :edge })
}

// The edges whose sewn lengths its formulas use.
pub fn Step.sewn_edges(self) -> List<Text> {
  claim every edge: Text { result.has(edge) == @mentions_sewn(edge) }

  @formulas().flat_map(each => each.sewn_edges())
}

pub fn Step.uses_name(self, name: Str) -> Bool { @needs().any(need => need.name == name) }

// The points that it's drawn from, apart from any in its formulas.
pub fn Step.points(self) -> List<Text> {
  match @action {
    :value(_) | :seam(_) | :notch(_) => []
    :offset(offset) => if offset.from is some(from) { [from] } else { [] }
    :toward(toward) => [toward.from, toward.to]
    :swing(swing) => [swing.centre, swing.onto.from, swing.onto.to]
    :crossing(lines) => [lines.first.from, lines.first.to, lines.second.from, lines.second.to]
    :edge(edge) => edge.controls()
    :dart(dart) => [dart.tip]
    :piece(piece) => {
      corners = piece.sides.map(side => side.corner)
      if piece.grain is some(grain) { corners + [grain.from, grain.to] } else { corners }
    }
  }
}

// The edges that it's placed on or made of.
pub fn Step.edges(self) -> List<Text> {
  claim every edge: Text {
    result.has(edge) == (@is_made_of(edge) or (@action is :dart(dart) and dart.edge == edge))
  }

  match @action {
    :value(_) | :offset(_) | :toward(_) | :swing(_) | :crossing(_) | :edge(_) | :notch(_) => []
    :dart(dart) => [dart.edge]
    :piece(piece) => piece.sides.map(side => side.edge)
    :seam(seam) => seam.first + seam.second
  }
}

fn Step.formulas(self) -> List<Formula> {
  // With its points, its edges and its seam, these have every name that it mentions.
  claim every name: Text {
    @mentions(name)
      == (@points().has(name)
        or @edges().has(name)
        or @is_notch_on(name)
        or any each in result { each.mentions(name) })
  }

  claim every edge: Text {
    @mentions_sewn(edge) == any each in result { each.mentions_sewn(edge) }
  }

  match @action {
    :value(value) => [value.formula]
    :offset(offset) => [offset.across, offset.down]
    :toward(toward) => [toward.along, toward.left]
    :swing(swing) => [swing.radius]
    :crossing(_) => []
    :edge(edge) => if edge.course is :bowed(bow) { [bow] } else { [] }
    :dart(dart) => [dart.intake]
    :seam(seam) => [seam.ease]
    :notch(notch) => if notch.ease is some(ease) {
      [notch.distance, ease]
    } else {
      [notch.distance]
    }
    :piece(piece) => piece.sides.filter_map(side => if side.allowance is :width(width) {
      copy width
    } else {
      none
    })
  }
}

// Its ends, with any guides between them.
pub fn Edge.controls(self) -> List<Text> {
  var controls: List<Text> = [@from]
  if @course is :guided(guides) { controls.extend(guides) }
  controls.push(@to)
  controls
}

pub fn Edge.joins(self, a: Str, b: Str) -> Bool {
  (@from == a and @to == b) or (@from == b and @to == a)
}

pub fn Piece.far_corner(self, side: Size) -> Text { @sides[(side + 1) % @sides.size].corner }

// Such as "cut 2", or "cut 1 on fold".
pub fn Piece.count_label(self) -> Text? {
  count = try @count
  if @sides.any(side => side.allowance is :fold) { "cut {count} on fold" } else { "cut {count}" }
}

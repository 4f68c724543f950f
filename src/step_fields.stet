// Turns a step into the fields of a form, and back. The two go by the same order of fields.
import ./fields { Field, formula_field, text_field }
import ./formula { Formula }
import ./refusal { refusal }
import ./steps {
  Action, Allowance, Course, Crossing, Dart, Direction, Edge, Line, Notch, Offset, Piece, Seam,
  Step, Swing, Toward, Value,
}
import ./wording

pub const usual_allowance = "1.5"
pub const usual_intake = "2"

pub fn fields_of(step: Step) -> List<Field> {
  name = Field { label: "Name", fallback: step.name }
  match step.action {
    :value(value) => [name, formula_field("Formula", value.formula.source)]
    :offset(offset) => [
      formula_field("Across", offset.across.source),
      formula_field("Down", offset.down.source),
      text_field("From", offset.from else ""),
    ]
    :toward(toward) => [
      formula_field("Along", toward.along.source),
      formula_field("To the left", toward.left.source),
      text_field("From, toward", "{toward.from} {toward.to}"),
    ]
    :swing(swing) => [
      formula_field("Radius", swing.radius.source),
      text_field("From", swing.centre),
      line_field("Onto the line", swing.onto),
    ]
    :crossing(lines) => [line_field("One line", lines.first), line_field("The other", lines.second)]
    :edge(edge) => edge_fields(edge)
    :dart(dart) => [
      formula_field("Intake", dart.intake.source, usual_intake),
      text_field("Tip", dart.tip),
    ]
    :piece(piece) => piece_fields(name, piece)
    :seam(seam) => [
      name,
      formula_field("First longer by", seam.ease.source),
      text_field("First side", seam.first.join(" ")),
      text_field("Second side", seam.second.join(" ")),
      text_field("First's edges start at", seam.direction?.first.join(" ") else ""),
      text_field("Second's edges start at", seam.direction?.second.join(" ") else ""),
    ]
    :notch(notch) => [
      formula_field("Distance", notch.distance.source),
      formula_field("Ease before it", notch.ease?.source else "", fallback: ""),
    ]
  }
}

fn line_field(label: Str, line: Line) -> Field { text_field(label, "{line.from} {line.to}") }

fn edge_fields(edge: Edge) -> List<Field> {
  bow = if edge.course is :bowed(amount) { amount.source } else { "0" }
  guides = if edge.course is :guided(points) { points.join(" ") } else { "" }
  [formula_field("Bow left of {edge.from}→{edge.to}", bow), text_field("Or pull toward", guides)]
}

fn piece_fields(name: Field, piece: Piece) -> List<Field> {
  var list: List<Field> = [name]
  for side in piece.sides {
    width = wording.allowance(side.allowance)
    field = formula_field("Allowance on {side.edge}", width, usual_allowance)
    list.push(Field { ..field, content: :allowance })
  }

  list.push(text_field("How many to cut", if piece.count is some(count) { "{count}" } else { "" }))
  list
}

// `typed` has to be the step's own fields.
pub fn filled(step: Step, typed: [Field]) -> Step {
  is_renamable = step.action is :value(_) | :piece(_) | :seam(_)
  name = if is_renamable { typed[0].entry() } else { copy step.name }
  Step { name, action: filled_action(step.action, typed) }
}

fn filled_action(action: Action, typed: [Field]) -> Action {
  match action {
    :value(_) => :value(Value { formula: typed[1].formula() })
    :offset(_) => {
      from: Text? = if typed[2].entry().is_empty() { none } else { typed[2].one_name() }
      :offset(Offset { from, across: typed[0].formula(), down: typed[1].formula() })
    }
    :toward(_) => {
      (from, to) = typed[2].two_names()
      :toward(Toward { from, to, along: typed[0].formula(), left: typed[1].formula() })
    }
    :swing(_) => {
      :swing(Swing {
        radius: typed[0].formula(),
        centre: typed[1].one_name(),
        onto: line(typed[2]),
      })
    }
    :crossing(_) => :crossing(Crossing { first: line(typed[0]), second: line(typed[1]) })
    :edge(edge) => :edge(Edge { ..edge, course: course(typed[0], typed[1]) })
    :dart(dart) => :dart(Dart { ..dart, intake: typed[0].formula(), tip: typed[1].one_name() })
    :piece(piece) => {
      var sides = copy piece.sides
      for i, field in typed[1..typed.size - 1] { sides[i].allowance = allowance(field) }
      :piece(Piece { ..piece, sides, count: typed[typed.size - 1].count() })
    }
    :notch(notch) => {
      ease: Formula? = if typed[1].entry().is_empty() { none } else { typed[1].formula() }
      :notch(Notch { ..notch, distance: typed[0].formula(), ease })
    }
    :seam(_) => {
      :seam(Seam {
        ease: typed[1].formula(),
        first: typed[2].names(),
        second: typed[3].names(),
        direction: direction(typed[4], typed[5]),
      })
    }
  }
}

fn line(field: Field) -> Line {
  (from, to) = field.two_names()
  Line { from, to }
}

fn course(bow: Field, guides: Field) -> Course {
  match (bow.entry() != "0", not guides.names().is_empty()) {
    (false, false) => :straight
    (true, false) => :bowed(bow.formula())
    (false, true) => :guided(guides.names())
    (true, true) => fail refusal("A curve has a bow or points to pull toward, but not both.")
  }
}

fn direction(first: Field, second: Field) -> Direction? {
  if first.entry().is_empty() and second.entry().is_empty() { return none }
  Direction { first: first.names(), second: second.names() }
}

fn allowance(field: Field) -> Allowance {
  if field.is_fold() { :fold } else { :width(field.formula()) }
}

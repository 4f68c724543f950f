// Puts steps, their problems, and how a save or an export went into a tailor's words.
import io
import ./drawing { Drawing, Reason }
import ./export { Sheet }
import ./formula { Formula }
import ./geometry { centimetres }
import ./pattern { Impossible, Mismatch, Pattern, Problem, ShortDart, Stray }
import ./seams { Fit }
import ./steps { Allowance, Edge, Line, Step }
import ./warnings { Warning }

pub fn instruction(step: Step) -> Text {
  match step.action {
    :value(value) => "= {value.formula}"
    :offset(offset) => {
      start = if offset.from is some(from) { "from {from}" } else { "from the corner" }
      start + clause("across", offset.across) + clause("down", offset.down)
    }
    :toward(toward) => {
      start = "from {toward.from} toward {toward.to}"
      start + clause("along", toward.along) + clause("left", toward.left)
    }
    :swing(swing) => "from {swing.centre}, swing {swing.radius} onto {line_name(swing.onto)}"
    :crossing(lines) => "where {line_name(lines.first)} crosses {line_name(lines.second)}"
    :edge(edge) => course(edge)
    :dart(dart) => "in {dart.edge} to {dart.tip}, intake {dart.intake}"
    :piece(piece) => {
      var parts = piece.sides.map(side => "{side.edge} {allowance(side.allowance)}")
      if piece.grain is some(grain) { parts.push("grain {grain.from}→{grain.to}") }
      if piece.count_label() is some(label) { parts.push(label) }
      "piece: " + parts.join(", ")
    }
    :seam(seam) => {
      "sew {seam.first.join(" + ")} to {seam.second.join(" + ")}" + clause("easing in", seam.ease)
    }
    :notch(notch) => {
      eased = if notch.ease is some(ease) { ", easing in {ease}" } else { "" }
      "on {notch.seam} at {notch.distance}{eased}"
    }
  }
}

fn clause(word: Str, amount: Formula) -> Text {
  if amount.source == "0" { "" } else { ", {word} {amount}" }
}

fn line_name(line: Line) -> Text { "{line.from}–{line.to}" }

fn course(edge: Edge) -> Text {
  match edge.course {
    :straight => "line"
    :bowed(bow) => "curve, bowed {bow}"
    :guided(guides) => "curve, pulled toward {guides.join(" and ")}"
  }
}

pub fn allowance(of: Allowance) -> Text {
  if of is :width(width) { "{width}" } else { "fold" }
}

// What the step comes to in one size.
pub fn outcome(step: Step, drawn: Drawing) -> Text {
  name = step.name
  if drawn.faults.get(name) is some(fault) {
    if fault.step == name { return "impossible: {reason(fault.reason)}" }
    return "waiting for {fault.step}, which is impossible"
  }

  if drawn.points.get(name) is some(place) {
    return "{centimetres(place.x)} across, {centimetres(place.y)} down"
  }

  if drawn.numbers.get(name) is some(number) { return centimetres(number) }
  if drawn.seams.get(name) is some(fit) { return comparison(fit) }
  if drawn.notches.get(name) is some(notch) {
    return [notch.first, notch.second]
      .map(spot => "{spot.edge} at {centimetres(spot.distance)}")
      .join(" meets ")
  }

  if drawn.pieces.get(name) is some(shape) and geometry.bounds(shape.cutting) is some(cloth) {
    extent = cloth.high - cloth.low
    return "cut from {centimetres(extent.x)} by {centimetres(extent.y)}"
  }

  :dart(dart) = step.action else panic("every other kind of step has a result or a fault")
  placed =
    drawn.darts_on(dart.edge).first_where(each => each.name == name) else return "no dart is needed"
  "takes up {centimetres(placed.intake())}"
}

pub fn comparison(fit: Fit) -> Text {
  verdict = if fit.agrees { "agrees" } else { "MISMATCH" }
  "{fit.first} to {fit.second} with ease {fit.ease}: {verdict}, {fit.signed_excess()}"
}

pub const no_problems = "No step is impossible and no seam is out, in any size."

// The list of problems, as Checks and the status line give it.
pub fn problems(source: Pattern) -> List<Text> {
  // It has a sentence for each of the pattern's problems, and no other.
  claim result.size == source.problems().size
  claim every at, each in source.problems() { result[at] == problem(each) }

  source.problems().map(problem)
}

pub fn problem(of: Problem) -> Text {
  match of {
    :impossible(step) => impossible(step)
    :mismatch(Mismatch { size, seam, fit }) => {
      way = if fit.excess > 0 { "long" } else { "short" }
      "{seam} doesn't match in size {size}: its first side is {fit.excess.abs()} cm too {way}."
    }
    :short_dart(ShortDart { size, piece, dart }) =>
      "{dart} in {piece} won't reach the seam in size {size} when it's pressed."
    :stray_dart(dart) => stray(dart)
  }
}

pub fn impossible(of: Impossible) -> Text {
  "{of.fault.step} is impossible in size {of.size}: {reason(of.fault.reason)}."
}

pub fn reason(of: Reason) -> Text {
  match of {
    :refused(message) => message
    :stray(edges) => "it's {on_no_piece(edges)}"
  }
}

fn stray(of: Stray) -> Text { "{of.step} is {on_no_piece(of.edges)}." }

fn on_no_piece(edges: [Text]) -> Text { "on {edges.join(" and ")}, which no piece has" }

pub fn held_back_until(piece: Str, cause: Impossible) -> Text {
  "{piece} can't be exported until {cause.fault.step} is fixed."
}

pub fn warning(of: Warning) -> Text {
  match of {
    :no_piece => "There's no piece to export yet."
    :held_back(held) => "{held.piece} can't be exported. {impossible(held.cause)}"
    :stray(step) => stray(step)
    :problem(each) => problem(each)
  }
}

// `points` is the file that has the table.
pub fn exported(sheet: Sheet, points: Path) -> Text {
  "Exported {sheet.plots.map(plot => plot.name).join(", ")} to {points.display()} and .svg."
}

pub fn export_failed(cause: io.Error) -> Text { "The export failed: {cause.unquoted()}" }

pub fn earlier_export(file: Path) -> Text { "{file.display()} is from an earlier export." }

pub fn possible_earlier_export(file: Path) -> Text {
  "If {file.display()} is there, it's from an earlier export."
}

pub fn saved(file: Path) -> Text { "Saved {file.display()}." }

pub fn save_failed(cause: io.Error) -> Text { "Not saved: {cause.unquoted()}" }

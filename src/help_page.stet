// The page that lists the keys.
import extra/term_ui as ui
import extra/tui { Style }
import ./tools { Tool }

const drawing_keys = [
  ("A-Z", "pick a point, with Shift. A digit after it picks A1, A2 and so on"),
  ("Space", "pick the selected point or edge. Backspace unpicks, and Esc clears"),
  ("↑ ↓", "select a step. Enter changes it, and k or Delete removes it"),
  ("+ -", "zoom in on the last pick or the selected step, and out again"),
]

const common_keys = [
  ("← →", "switch size. m changes its measurements"),
  ("u y", "undo and redo"),
  ("w", "save the draft. e exports the finished pieces, in the size that's shown"),
  ("Tab", "turn the page. q quits"),
]

const marking_keys = [
  ("s", "the sides start together, as they were picked. Its form changes that"),
  ("b", "marks both sides, at a distance along the first with its darts closed"),
  ("", "the mate's is less by the ease before it, or in proportion if blank"),
  ("", "a negative distance measures both back from the far end"),
  ("g", "draws an arrow from the first pick to the second, inside the piece"),
  ("Enter", "a piece's form ends with how many to cut, from 1 to 99"),
]

const formula_parts = [
  ("hip", "a measurement or a value, with + - * / ( ) min(a, b) max(a, b) sqrt(a)"),
  ("AB", "the length of that line or curve, with its darts open"),
  ("", "sewn(AB) is its length with its darts closed, as a seam counts it"),
  ("", "dist(A, B), across(A, B) and down(A, B) measure from A to B"),
]

pub fn show() {
  ui.panel("Keys", height: :fill, () => ui.scroll("help", () => {
    section("On the drawing, pick points and then press a tool's key", drawing_keys)
    for tool in Tool.all { entry("{tool.key}", "{tool.title}: {tool.usage}") }
    section("On any page", common_keys)
    section("In a formula", formula_parts)
    section("Marking pieces for cutting", marking_keys)
  }))
}

fn section(title: Str, entries: [(Str, Str)]) {
  ui.label(title, style: Style { color: :cyan, bold: true })
  for (key, meaning) in entries { entry(key, meaning) }
}

fn entry(key: Str, meaning: Str) {
  ui.row(() => {
    ui.label(key, style: Style { bold: true }, width: :fixed(6))
    ui.text(meaning, width: :fill)
  })
}

// The page that lists every problem, and the lengths of every seam in every size.
import extra/term_ui as ui
import extra/tui { Run, Style }
import ./pattern { Pattern }
import ./size_table
import ./wording

const heading_style = Style { bold: true }
const problem_style = Style { color: :red }

pub fn show(source: Pattern) {
  lines = problem_lines(source) + seam_lines(source)
  ui.panel("Checks, in cm", height: :fill, () => {
    ui.scroll_list("report", lines.size, row => ui.styled_text([lines[row]]))
  })
}

fn problem_lines(source: Pattern) -> List<Run> {
  var problems = wording.problems(source)
  for piece in source.names_of(:piece) {
    if source.obstacle(piece) is some(cause) {
      problems.push(wording.held_back_until(piece, cause))
    }
  }

  if problems.is_empty() {
    return [Run { text: wording.no_problems, style: Style { color: :green } }]
  }

  problems.map(text => Run { text, style: problem_style })
}

fn seam_lines(source: Pattern) -> List<Run> {
  sizes = source.draft.chart.sizes.map(body => body.name)
  width = size_table.widest(sizes)
  var lines = List<Run>()
  for step in source.draft.steps {
    if step.kind() != :seam { continue }
    lines.push(Run { text: "" })
    lines.push(Run { text: "{step.name}: {wording.instruction(step)}", style: heading_style })
    for size, drawn in source.drawings {
      style = if drawn.seams.get(step.name)?.agrees == true { Style {} } else { problem_style }
      lines.push(Run {
        text: "  {sizes[size].pad_end(width)}  {wording.outcome(step, drawn)}",
        style,
      })
    }
  }

  lines
}

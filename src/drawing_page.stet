// The main page: the drawing, beside its steps and the table of seams.
import extra/term_ui as ui
import extra/tui { Run, Style }
import ./app { App }
import ./drawing { Drawing }
import ./pattern { Pattern }
import ./picture
import ./size_table { Columns }
import ./steps { Step }
import ./wording

const problem_style = Style { color: :red, bold: true }

pub fn show(edit state: App) {
  ui.with_size((width, height) => ui.row(height: :fill, () => {
    zoomed = if state.zoom > 0 { " ×{1 << state.zoom}" } else { "" }
    ui.panel("Size {state.pattern.size_name(state.size)}{zoomed}", width: :fill, () => {
      if state.pattern.draft.steps.is_empty() {
        return ui.text("Press n to place the first point.")
      }

      ui.canvas((edit frame) => picture.paint(edit frame, state.pattern.value, state.scene()))
    })

    side_width = min((width * 2 / 5).clamp(42, 64), width * 3 / 5 + 2)
    ui.column(width: :fixed(side_width), () => {
      ui.panel("Steps", height: :fill, () => step_list(edit state))
      seam_table(state.pattern.value, state.size, side_width - 2, max(height / 4, 1))
    })
  }))

  selected_step(state)
}

fn step_list(edit state: App) {
  source = state.pattern
  count = source.draft.steps.size
  state.selected_step = ui.list("steps", count, state.selected_step, takes_focus: false, row => {
    step = source.draft.steps[row]
    runs = [
      trouble_sign(source.value, step),
      Run { text: step.name.pad_end(2), style: Style { bold: true } },
      Run { text: " {wording.instruction(step)}" },
    ]
    ui.styled_text(runs, wraps: false)
  })
}

// A step has a sign if it's in trouble in any size, and not just the one that's shown.
fn trouble_sign(source: Pattern, step: Step) -> Run {
  name = step.name
  text = if source.drawings.any(drawn => drawn.faults.get(name)?.step == name) {
    "✗ "
  } else if source.obstacle(name) is not none {
    "· "
  } else if source.drawings.any(drawn => drawn.seams.get(name)?.agrees == false) {
    "≠ "
  } else {
    "  "
  }

  Run { text, style: problem_style }
}

fn selected_step(state: App) {
  ui.column(height: :fixed(2), () => {
    step = state.selected() else return
    drawn = state.pattern.drawings[state.size]
    style = if drawn.faults.has(step.name) { problem_style } else { Style { color: :yellow } }
    ui.styled_text([
      Run { text: step.name, style: Style { bold: true } },
      Run { text: " {wording.instruction(step)}  " },
      Run { text: "→ {wording.outcome(step, drawn)}", style },
    ])
  })
}

// If there are too many seams to show, those in trouble come first.
fn seam_table(source: Pattern, size: Size, width: Size, max_rows: Size) {
  var seams = source.names_of(:seam)
  if seams.is_empty() { return }

  var title = "Seams, cm out"
  if seams.size > max_rows {
    title = "Seams, cm out ({max_rows} of {seams.size})"
    seams.sort_by(seam => source.drawings.all(drawn => drawn.seams.get(seam)?.agrees == true))
    seams.truncate(max_rows)
  }

  cells = seams.flat_map(seam => source.drawings.map(drawn => seam_cell(drawn, seam).text))
  sizes = source.draft.chart.sizes
  columns = Columns(width, seams, sizes, size, max(size_table.widest(cells), "+0.00".size))
  ui.panel(title, () => {
    columns.show_headings(sizes)
    for seam in seams {
      columns.show_row(Run { text: seam }, column => seam_cell(source.drawings[column], seam))
    }
  })
}

fn seam_cell(drawn: Drawing, seam: Str) -> Run {
  fit = drawn.seams.get(seam) else return Run { text: "✗", style: problem_style }
  if fit.agrees { return Run { text: "ok", style: Style { color: :green } } }
  Run { text: fit.signed_excess(), style: problem_style }
}

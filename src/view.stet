// What the screen shows, and what each key does.
import extra/term_ui as ui
import extra/tui { Run, Style }
import ./app { App, Page }
import ./drawing_page
import ./form_dialog
import ./size_table { Columns }

// This runs again after every key, so the state only changes inside a handler.
pub fn show(edit state: App) {
  // A notice lasts until the next key.
  ui.intercept_keys(_ => {
    state.notice = none
    false
  })

  header(state)
  match state.page {
    :drawing => drawing_page.show(edit state)
    :chart => chart_page(edit state)
  }

  status_line(state)
  if state.page == :drawing { drawing_keys(edit state) }
  common_keys(edit state)
  ui.key_help()
  form_dialog.show(edit state)
}

fn header(state: App) {
  var runs = List<Run>()
  for page in Page.all {
    is_open = page == state.page
    runs.push(Run { text: " {page.title} ", style: Style { reverse: is_open, dim: not is_open } })
  }

  ui.styled_text(runs, wraps: false)
}

fn status_line(state: App) {
  if state.notice is some(notice) {
    color: tui.Color = if notice.is_problem { :red } else { :green }
    return ui.text(notice.text, style: Style { color, bold: true })
  }

  impossible = state.pattern.impossible_steps().map(each => each.describe())
  problems = impossible + state.pattern.mismatches().map(each => each.describe())
  first = problems.first() else return ui.label("")
  more = if problems.size > 1 { " (+{problems.size - 1} more)" } else { "" }
  ui.text("{first}{more}", style: Style { color: :red })
}

fn drawing_keys(edit state: App) {
  if ui.is_pressed(:enter, help: "change") { state.change_selected() }
  if ui.is_pressed(:delete) or ui.is_pressed(:char('k')) { state.remove_selected() }
  if ui.is_pressed(:char('+')) or ui.is_pressed(:char('=')) { state.zoom_by(1) }
  if ui.is_pressed(:char('-')) { state.zoom_by(-1) }
}

fn common_keys(edit state: App) {
  if ui.is_pressed(:left) { state.switch_size(-1) }
  if ui.is_pressed(:right, help: "size") { state.switch_size(1) }
  if ui.is_pressed(:tab, help: "page") { state.turn_page() }
  if ui.is_pressed(:char('u'), help: "undo") { state.undo() }
  if ui.is_pressed(:char('y')) { state.redo() }
  if ui.is_pressed(:char('q'), help: "quit") { ui.quit() }
}

fn chart_page(edit state: App) {
  source = state.pattern
  chart = source.draft.chart
  ui.panel("Measurements, in cm", height: :fill, () => ui.with_size((width, _) => {
    columns = Columns(width, chart.measurements, chart.sizes, state.size, "10000.00".size)
    columns.show_headings(chart.sizes)
    (count, selected) = (chart.measurements.size, state.selected_measurement)
    state.selected_measurement = ui.list("chart", count, selected, takes_focus: false, row => {
      name = chart.measurements[row]
      columns.show_row(Run { text: name }, size => Run { text: chart.sizes[size].written(name) })
    })
  }))
}

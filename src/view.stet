// What the screen shows, and what each key does.
import extra/term_ui as ui
import extra/tui { Run }
import ./app { App }
import ./size_table { Columns }

// This runs again after every key, so the state only changes inside a handler.
pub fn show(edit state: App) {
  chart_page(edit state)
  if ui.is_pressed(:left) { state.switch_size(-1) }
  if ui.is_pressed(:right, help: "size") { state.switch_size(1) }
  if ui.is_pressed(:char('q'), help: "quit") { ui.quit() }
  ui.key_help()
}

fn chart_page(edit state: App) {
  chart = state.chart
  ui.panel("Measurements, in cm", height: :fill, () => ui.with_size((width, _) => {
    columns = Columns(width, chart.measurements, chart.sizes, state.size, "10000.00".size)
    columns.show_headings(chart.sizes)
    count = chart.measurements.size
    state.selected_measurement = ui.list("chart", count, state.selected_measurement, row => {
      name = chart.measurements[row]
      columns.show_row(Run { text: name }, size => Run { text: chart.sizes[size].written(name) })
    })
  }))
}

// The page of sizes and their measurements.
import extra/term_ui as ui
import extra/tui { Run, Style }
import ./app { App }
import ./chart { Body }
import ./forms
import ./size_table { Columns }

pub fn show(edit state: App) {
  source = state.pattern
  (measurements, sizes) = (source.draft.chart.measurements, source.draft.chart.sizes)
  ui.panel("Measurements, in cm", height: :fill, () => ui.with_size((width, _) => {
    columns = Columns(width, measurements, sizes, state.size, "10000.00".size)
    columns.show_headings(sizes)
    selected = state.selected_measurement
    state.selected_measurement = ui.list(
      "chart",
      measurements.size,
      selected,
      takes_focus: false,
      row => {
        name = measurements[row]
        columns.show_row(Run { text: name }, size => cell(sizes[size], name, size == state.size))
      },
    )
  }))

  if ui.is_pressed(:enter) { state.measure(state.selected_measurement) }
  if ui.is_pressed(:char('n')) { state.form = forms.add_measurement(source.draft.chart) }
  if ui.is_pressed(:char('c')) { state.form = forms.add_size(source.draft.chart, state.size) }
  if ui.is_pressed(:delete) or ui.is_pressed(:char('k')) { state.remove_measurement() }
  if ui.is_pressed(:char('x')) { state.remove_size() }
}

fn cell(body: Body, measurement: Str, is_current: Bool) -> Run {
  amount = body.written(measurement)
  if amount.is_empty() { return Run { text: "?", style: Style { color: :red } } }
  Run { text: amount, style: Style { bold: is_current } }
}

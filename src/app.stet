// The state of the interface, and what the tailor can do to it. There are no ports here.
import ./chart { Chart }

pub data App {
  chart: Chart,
  // The position in the chart of the size that's shown.
  size: Size = 0,
  selected_measurement: Size = 0,
}

pub fn App.new() -> App { App { chart: Chart.standard() } }

pub fn App.switch_size(edit self, by: Int) { @size = (@size + by).floor_mod(@chart.sizes.size) }

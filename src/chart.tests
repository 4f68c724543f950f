import ./refusal { Refusal }

fn with_size_named(name: Str) -> Chart {
  var chart = Chart.standard()
  chart.sizes.push(Body { name, measured: Map() })
  chart
}

test "a client may have any name, and measurements still to take" {
  with_size_named("Zoë O'Neil").check()
}

test "a size's name has to be its own, and fit in a file's name" {
  expect with_size_named(each("ADA", "12", "10/12", " ", "a\nb")).check() fails Refusal { .. }
}

test "a measurement's name has to be its own, and work in a formula" {
  var chart = Chart.standard()
  chart.measurements.push(each("hip", "Bust", "back length", "2nd", ""))
  expect chart.check() fails Refusal { .. }
}

test "a chart needs a size, and lists every measurement that its sizes have" {
  expect Chart { ..Chart.standard(), sizes: [] }.check() fails Refusal { .. }
  expect Chart { ..Chart.standard(), measurements: ["hip"] }.check() fails Refusal { .. }
}

test "measurements are written without needless zeros" {
  body = Chart.standard().sizes[0]
  expect body.written("hip_depth") == "20" and body.written("bust") == ""
}

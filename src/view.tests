// A Session runs the view with no terminal.

fn frame_after(keys: Str, columns: Int = 80) -> tui.Frame {
  var state = App.new(), session = ui.Session.new((columns, 24))
  session.send_keys(keys)
  session.render((edit provider) => with ui.View = edit provider { show(edit state) })
}

test "the chart has a column for each size" {
  expect frame_after("")
    .text()
    .contains("hip_depth          20     20.6     21.2       22     22.5")
}

test "the arrows go round the sizes, and keep the current one in view" {
  expect ui.highlighted_text(frame_after("\x1b[C")).contains("12")
  expect not frame_after("", 40).text().contains("Ada")
  expect frame_after("\x1b[D", 40).text().contains("Ada")
}

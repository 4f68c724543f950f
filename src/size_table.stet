// A table with a column for each size, as both the chart and the seams need.
import extra/term_ui as ui
import extra/tui { Run, Style }
import ./chart { Body }

const max_title_width = 16
const max_heading_width = 10

// The columns that fit on the screen. They always include the current size's.
pub type Columns { title_width: Size, cell_width: Size, first: Size, end: Size, current: Size }

pub fn Columns.new(
  width: Size,
  titles: [Text],
  sizes: [Body],
  current: Size,
  widest_cell: Size,
) -> Columns {
  title_width = min(widest(titles), max_title_width)
  heading_width = min(widest(sizes.map(body => body.name)), max_heading_width)
  cell_width = max(heading_width, widest_cell) + 1
  count = min(max((width - title_width - 1) / cell_width, 1), sizes.size)
  first = (current - count / 2).clamp(0, sizes.size - count)
  Columns { title_width, cell_width, first, end: first + count, current }
}

pub fn widest(texts: [Text]) -> Size { texts.map(text => tui.display_width(text)).max() else 0 }

// Arrows show that there are more sizes to either side.
pub fn Columns.show_headings(self, sizes: [Body]) {
  var runs: List<Run> = [Run { text: @title_cell(if @first > 0 { "‹" } else { "" }) }]
  for size in @first..@end {
    style = Style { bold: true, reverse: size == @current }
    runs.push(@aligned(Run { text: sizes[size].name, style }))
  }

  if @end < sizes.size { runs.push(Run { text: "›" }) }
  ui.styled_text(runs, wraps: false)
}

pub fn Columns.show_row(self, title: Run, cell: fn(Size) -> Run) {
  var runs: List<Run> = [Run { ..title, text: @title_cell(title.text) }]
  for size in @first..@end { runs.push(@aligned(cell(size))) }
  ui.styled_text(runs, wraps: false)
}

fn Columns.title_cell(self, title: Str) -> Text {
  text = tui.truncate(title, @title_width)
  text + " ".repeat(@title_width - tui.display_width(text))
}

fn Columns.aligned(self, run: Run) -> Run {
  text = tui.truncate(run.text, @cell_width - 1)
  Run { ..run, text: " ".repeat(@cell_width - tui.display_width(text)) + text }
}

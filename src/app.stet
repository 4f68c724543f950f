// The state of the interface, and what the tailor can do to it. There are no ports here.
import ./draft { Draft }
import ./pattern { Pattern }
import ./picture { Scene, Zoom }
import ./steps { Step }

pub table Page | title: Str {
  drawing      | "Drawing"
  chart        | "Sizes"
}

pub data App {
  // It's frozen because the whole App is copied for each key.
  pattern: Frozen<Pattern>,
  page: Page = :drawing,
  // The position in the chart of the size that's shown.
  size: Size = 0,
  zoom: Zoom = 0,
  selected_step: Size = 0,
  selected_measurement: Size = 0,
}

pub fn App.new(source: Draft) -> App { App { pattern: Frozen.of(Pattern(source)) } }

pub fn App.selected(self) -> Step? { @pattern.draft.steps.get(@selected_step) }

pub fn App.scene(self) -> Scene { Scene { size: @size, zoom: @zoom, selected: @selected() } }

pub fn App.switch_size(edit self, by: Int) {
  @size = (@size + by).floor_mod(@pattern.drawings.size)
}

pub fn App.turn_page(edit self) { @page = Page.all[(Int(@page) + 1) % Page.all.size] }

pub fn App.zoom_by(edit self, levels: Int) {
  if Zoom.of(@zoom + levels) is some(zoom) { @zoom = zoom }
}

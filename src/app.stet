// The state of the interface, and what the tailor can do to it. There are no ports here.
import ./draft { Draft }
import ./forms { Edit, Form }
import ./pattern { Pattern }
import ./picture { Scene, Zoom }
import ./steps { Step }
import ./tools { Hand, Tool }

pub table Page | title: Str {
  drawing      | "Drawing"
  chart        | "Sizes"
  report       | "Checks"
  help         | "Keys"
}

// What the last key did, or why it did nothing.
pub data Notice { text: Text, is_problem: Bool }

pub data SaveOptions { overwrites: Bool = false, then_quits: Bool = false }

// Something that needs the disk. It's carried out once the view has handled the key.
pub type Request = save(SaveOptions) | export

pub type Question = save_before_quitting | overwrite(SaveOptions)

pub data App {
  title: Text = "",
  // It's frozen because the whole App is copied for each key.
  pattern: Frozen<Pattern>,
  // The draft as it was opened or last saved.
  saved: Frozen<Draft>,
  undo_stack: List<Frozen<Draft>> = [],
  redo_stack: List<Frozen<Draft>> = [],
  page: Page = :drawing,
  // The position in the chart of the size that's shown.
  size: Size = 0,
  zoom: Zoom = 0,
  selected_step: Size = 0,
  selected_measurement: Size = 0,
  hand: Hand = Hand {},
  form: Form? = none,
  question: Question? = none,
  request: Request? = none,
  notice: Notice? = none,
}

pub fn App.new(source: Draft) -> App {
  App { pattern: Frozen.of(Pattern(source)), saved: Frozen.of(source) }
}

pub fn App.has_unsaved_changes(self) -> Bool { @pattern.draft != @saved.value }

pub fn App.mark_saved(edit self) { @saved = Frozen.of(@pattern.draft) }

pub fn App.selected(self) -> Step? { @pattern.draft.steps.get(@selected_step) }

pub fn App.scene(self) -> Scene {
  Scene {
    size: @size,
    zoom: @zoom,
    selected: @selected(),
    picks: @hand.picks,
    held_edges: @hand.held_edges,
  }
}

pub fn App.switch_size(edit self, by: Int) {
  @size = (@size + by).floor_mod(@pattern.drawings.size)
}

pub fn App.turn_page(edit self, by: Int) {
  @page = Page.all[(Int(@page) + by).floor_mod(Page.all.size)]
}

pub fn App.zoom_by(edit self, levels: Int) {
  if Zoom.of(@zoom + levels) is some(zoom) { @zoom = zoom }
}

pub fn App.tell(edit self, text: Str) { @notice = Notice { text, is_problem: false } }

pub fn App.warn(edit self, text: Str) { @notice = Notice { text, is_problem: true } }

// A letter picks its point, and digits after it make that A1, A2 and so on. So a pick may name no
// point for a moment, and then the next letter replaces it.
pub fn App.pick(edit self, letter: Char) {
  if @hand.picks.last() is some(name) and not @pattern.draft.has_point(name) { @unpick() }
  @hand.picks.push("{letter}")
}

pub fn App.extend_pick(edit self, digit: Char) {
  if not @hand.picks.is_empty() { @hand.picks[@hand.picks.size - 1].push_char(digit) }
}

// Picks the selected point, or the ends of the selected edge.
pub fn App.pick_selected(edit self) {
  step = @selected() else return
  if step.kind() == :point { @hand.picks.push(step.name) }
  if step.action is :edge(edge) { @hand.picks.extend([edge.from, edge.to]) }
}

pub fn App.unpick(edit self) { _ = @hand.picks.pop() }

// If the tool refuses, the picks stay, so that they can be put right.
pub fn App.use_tool(edit self, tool: Tool) {
  outcome = tool.apply(@pattern.draft, @hand, @selected()?.name) catch e { return @warn(e.message) }
  @hand = Hand {}
  match outcome {
    :form(form) => @form = form
    :change(change) => @apply(change)
    :hold(hand) => @hand = hand
  }
}

pub fn App.change_selected(edit self) {
  if @selected() is not none { @form = forms.change_step(@pattern.draft, @selected_step) }
}

pub fn App.remove_selected(edit self) {
  step = @selected() else return
  shorter = @pattern.draft.without_step(@selected_step) catch e { return @warn(e.message) }
  @apply(Edit { draft: shorter })
  @tell("Removed {step.name}. Press u to undo.")
}

// Opens the measurements of the size that's shown, at this one.
pub fn App.measure(edit self, first: Size) {
  @form = forms.change_size(@pattern.draft.chart, @size, first)
}

pub fn App.remove_measurement(edit self) {
  name = copy @pattern.draft.chart.measurements.get(@selected_measurement) else return
  shorter = @pattern.draft.without_measurement(name) catch e { return @warn(e.message) }
  @apply(Edit { draft: shorter })
  @tell("Removed {name}. Press u to undo.")
}

pub fn App.remove_size(edit self) {
  var sizes = copy @pattern.draft.chart
  body = sizes.sizes.remove(@size)
  shorter = @pattern.draft.with_chart(sizes) catch e { return @warn(e.message) }
  @apply(Edit { draft: shorter })
  @tell("Removed size {body.name}. Press u to undo.")
}

// A form that's refused stays open, with the reason.
pub fn App.submit_form(edit self) {
  claim if @form is not none { identical(self, App { ..old self, form: @form }) }

  edit form = @form else return
  change = form.submit(@pattern.draft) catch e {
    form.error = e.message
    return
  }

  @form = none
  @apply(change)
}

fn App.apply(edit self, change: Edit) {
  if change.draft != @pattern.draft {
    @undo_stack.push(Frozen.of(@pattern.draft))
    @redo_stack.clear()
    @redraw(change.draft)
  }

  if change.size is some(size) { @size = size }
  if change.step is some(name) and change.draft.position_of(name) is some(at) {
    @selected_step = at
  }
}

pub fn App.undo(edit self) {
  earlier = @undo_stack.pop() else return @warn("There's nothing to undo.")
  @redo_stack.push(Frozen.of(@pattern.draft))
  @redraw(earlier.value)
}

pub fn App.redo(edit self) {
  later = @redo_stack.pop() else return @warn("There's nothing to redo.")
  @undo_stack.push(Frozen.of(@pattern.draft))
  @redraw(later.value)
}

// The new draft may have fewer sizes or steps than the old.
fn App.redraw(edit self, source: Draft) {
  @pattern = Frozen.of(Pattern(source))
  @hand = Hand {}
  @size = min(@size, source.chart.sizes.size - 1)
  @selected_step = min(@selected_step, max(source.steps.size - 1, 0))
}

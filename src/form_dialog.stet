// Shows the open form above the page.
import extra/term_ui as ui
import extra/tui { Style }
import ./app { App }
import ./draft { Draft }
import ./drawing { Drawing }
import ./fields { Field }
import ./size_table
import ./geometry { centimetres }

// A longer form scrolls, so that its error is always in view.
const max_rows = 14

// A longer label is cut short, so that there's room to type.
const max_label_width = 30

pub fn show(edit state: App) {
  edit form = state.form else return
  source = state.pattern.draft
  drawn = state.pattern.drawings[state.size]
  label_width = min(size_table.widest(form.fields.map(field => field.label)), max_label_width)
  var is_submitted = false, is_cancelled = false
  ui.dialog("form", form.title, width: :fixed(64), () => {
    ui.autofocus("field {form.first_field}")
    height = min(form.fields.size, max_rows)
    ui.scroll("fields", takes_focus: false, height: :fixed(height), () => {
      for i in 0..form.fields.size {
        if field_row("field {i}", edit form.fields[i], label_width, drawn, source) {
          is_submitted = true
        }
      }
    })

    if not form.error.is_empty() {
      ui.text(form.error, style: Style { color: :red, bold: true })
    }

    ui.label("Tab next field   Ctrl-U erase   Enter done   Esc cancel", style: Style { dim: true })
    is_cancelled = ui.is_pressed(:escape)
  })

  if is_cancelled { state.form = none } else if is_submitted { state.submit_form() }
}

// Returns true when Enter is pressed.
fn field_row(
  name: Str,
  edit field: Field,
  label_width: Size,
  drawn: Drawing,
  source: Draft,
) -> Bool {
  var is_submitted = false
  ui.row(gap: 1, () => {
    ui.label(field.label, style: Style { bold: true }, width: :fixed(label_width))
    is_submitted = ui.text_input(name, edit field.text, placeholder: field.fallback)
    ui.label(preview(field, drawn, source), style: Style { color: :yellow }, width: :fixed(10))
  })

  is_submitted
}

// What a formula comes to in the size that's shown. One that's half typed shows nothing.
fn preview(field: Field, drawn: Drawing, source: Draft) -> Text {
  if field.content == :text or field.text.is_empty() { return "" }
  if field.is_fold() { return "= a fold" }
  typed = field.formula() catch _ { return "" }
  amount = drawn.preview(typed, source) else return ""
  "= {centimetres(amount)}"
}

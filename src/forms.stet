// The forms that the tailor fills in. Submitting one gives a new draft.
import ./chart { Body, Chart }
import ./draft { Draft }
import ./fields { Field, text_field }
import ./step_fields
import ./steps { Step }

pub type Purpose =
  // This step is added, once it's filled in.
  | add_step(Step)
  // The step at this position is changed. The draft may have steps that a tool has just added,
  // which are kept only if the form is submitted.
  | change_step(Frozen<Draft>, Size)
  | add_size
  | change_size(Size)
  | add_measurement

pub data Form {
  title: Text,
  purpose: Purpose,
  fields: List<Field>,
  // The field that has the focus when the form opens.
  first_field: Size = 0,
  error: Text = "",
}

// A new draft, and the step or size to select in it.
pub data Edit { draft: Draft, step: Text? = none, size: Size? = none }

pub fn add_step(title: Str, step: Step) -> Form {
  Form { title, purpose: :add_step(step), fields: step_fields.fields_of(step) }
}

pub fn change_step(source: Draft, at: Size) -> Form {
  step = source.steps[at]
  Form {
    title: step.name,
    purpose: :change_step(Frozen.of(source), at),
    fields: step_fields.fields_of(step),
  }
}

// A new size starts with the measurements of the one that it's like.
pub fn add_size(sizes: Chart, like: Size) -> Form {
  body = sizes.sizes[like]
  Form {
    title: "New size or client, like {body.name}",
    purpose: :add_size,
    fields: body_fields(sizes, Body { ..body, name: "" }),
  }
}

pub fn change_size(sizes: Chart, size: Size, first_measurement: Size) -> Form {
  body = sizes.sizes[size]
  Form {
    title: "Size {body.name}, in cm",
    purpose: :change_size(size),
    fields: body_fields(sizes, body),
    first_field: min(first_measurement + 1, sizes.measurements.size),
  }
}

fn body_fields(sizes: Chart, body: Body) -> List<Field> {
  named: List<Field> = [text_field("Name", body.name)]
  named + sizes.measurements.map(name => text_field(name, body.written(name)))
}

pub fn add_measurement(sizes: Chart) -> Form {
  named: List<Field> = [text_field("Name", "")]
  amounts = sizes.sizes.map(body => text_field("Size {body.name}", ""))
  Form { title: "New measurement, in cm", purpose: :add_measurement, fields: named + amounts }
}

// `source` has to be the draft that the form was opened on.
pub fn Form.submit(self, source: Draft) -> Edit {
  match @purpose {
    :add_step(template) => {
      step = step_fields.filled(template, @fields)
      Edit { draft: source.with_step(step), step: step.name }
    }
    :change_step(extended, at) => {
      step = step_fields.filled(extended.steps[at], @fields)
      Edit { draft: extended.with_step_replaced(at, step), step: step.name }
    }
    :add_size => {
      sizes = source.chart.sizes + [@body(source.chart)]
      Edit { draft: source.with_chart(Chart { ..source.chart, sizes }), size: sizes.size - 1 }
    }
    :change_size(size) => {
      var changed = copy source.chart
      changed.sizes[size] = @body(source.chart)
      Edit { draft: source.with_chart(changed) }
    }
    :add_measurement => Edit { draft: source.with_chart(@with_measurement(source.chart)) }
  }
}

fn Form.body(self, sizes: Chart) -> Body {
  var body = Body { name: @fields[0].entry(), measured: Map() }
  for i, name in sizes.measurements {
    if @fields[i + 1].measurement() is some(amount) { body.measured[name] = amount }
  }

  body
}

fn Form.with_measurement(self, sizes: Chart) -> Chart {
  name = @fields[0].entry()
  var changed = copy sizes
  changed.measurements.push(name)
  for i, field in @fields[1..] {
    if field.measurement() is some(amount) { changed.sizes[i].measured[name] = amount }
  }

  changed
}

// The forms that the tailor fills in. Submitting one gives a new draft.
import ./draft { Draft }
import ./fields { Field }
import ./step_fields
import ./steps { Step }

pub type Purpose =
  // This step is added, once it's filled in.
  | add_step(Step)
  // The step at this position is changed. The draft may have steps that a tool has just added,
  // which are kept only if the form is submitted.
  | change_step(Frozen<Draft>, Size)

pub data Form {
  title: Text,
  purpose: Purpose,
  fields: List<Field>,
  // The field that has the focus when the form opens.
  first_field: Size = 0,
  error: Text = "",
}

// A new draft, and the step to select in it.
pub data Edit { draft: Draft, step: Text? = none }

pub fn add_step(title: Str, step: Step) -> Form {
  Form { title, purpose: :add_step(step), fields: step_fields.fields_of(step) }
}

pub fn change_step(source: Draft, at: Size) -> Form {
  step = source.steps[at]
  Form {
    title: step.name,
    purpose: :change_step(Frozen.of(source), at),
    fields: step_fields.fields_of(step),
  }
}

// `source` has to be the draft that the form was opened on.
pub fn Form.submit(self, source: Draft) -> Edit {
  match @purpose {
    :add_step(template) => {
      step = step_fields.filled(template, @fields)
      Edit { draft: source.with_step(step), step: step.name }
    }
    :change_step(extended, at) => {
      step = step_fields.filled(extended.steps[at], @fields)
      Edit { draft: extended.with_step_replaced(at, step), step: step.name }
    }
  }
}

// The forms that the tailor fills in. Submitting one gives a new draft.
import ./draft { Draft }
import ./fields { Field }
import ./step_fields
import ./steps { Step }

pub type Purpose =
  // The step at this position is changed to this one, as it's filled in.
  | change_step(Size, Step)

pub data Form {
  title: Text,
  purpose: Purpose,
  fields: List<Field>,
  // The field that has the focus when the form opens.
  first_field: Size = 0,
  error: Text = "",
}

// A new draft, and the step to select in it.
pub data Edit { draft: Draft, step: Text? = none }

pub fn change_step(at: Size, step: Step) -> Form {
  Form {
    title: "Change {step.name}",
    purpose: :change_step(at, step),
    fields: step_fields.fields_of(step),
  }
}

// `source` has to be the draft that the form was opened on.
pub fn Form.submit(self, source: Draft) -> Edit {
  match @purpose {
    :change_step(at, template) => {
      step = step_fields.filled(template, @fields)
      Edit { draft: source.with_step_replaced(at, step), step: step.name }
    }
  }
}

// The fields of a form, and how what's typed in them is read.
import unicode
import ./chart { Centimetres, Measurement }
import ./formula { Formula }
import ./refusal { refusal }
import ./steps { Count }

// An allowance is a formula, or the word fold.
pub type Content = text | formula | allowance

// A field that's left blank stands for its fallback.
pub data Field { label: Text, text: Text = "", fallback: Text = "", content: Content = :text }

pub fn text_field(label: Str, text: Str) -> Field { Field { label, text } }

// A field that holds its fallback starts blank, so that there's nothing to erase before typing.
pub fn formula_field(label: Str, source: Str, fallback: Str = "0") -> Field {
  Field { label, text: if source == fallback { "" } else { source }, fallback, content: :formula }
}

pub fn Field.entry(self) -> Text {
  typed = unicode.trim(@text)
  if typed.is_empty() { @fallback } else { typed }
}

// The word means a fold even if a value or a measurement has that name.
pub fn Field.is_fold(self) -> Bool { @content == :allowance and @entry() == "fold" }

pub fn Field.formula(self) -> Formula {
  formula.parse(@entry()) catch e { fail refusal("{@label}: {e.message}") }
}

// Names with spaces between them.
pub fn Field.names(self) -> List<Text> { @entry().words().map(name => copy name) }

pub fn Field.one_name(self) -> Text {
  [name] = @names() else fail refusal("{@label}: this needs one name.")
  name
}

pub fn Field.two_names(self) -> (Text, Text) {
  [first, second] = @names() else fail refusal("{@label}: this needs two points, such as A B.")
  (first, second)
}

// A blank field is a measurement that hasn't been taken.
pub fn Field.measurement(self) -> Measurement? {
  if @entry().is_empty() { return none }
  if Centimetres.read(@entry()) is some(number) and Measurement.of(number) is some(amount) {
    return amount
  }

  fail refusal("{@label}: this needs a number from 0 to 10000, with up to two decimals.")
}

pub fn Field.count(self) -> Count? {
  if @entry().is_empty() { return none }
  if @entry().to_int() is some(number) and Count.of(number) is some(count) { return count }
  fail refusal("{@label}: this needs a whole number from 1 to 99.")
}

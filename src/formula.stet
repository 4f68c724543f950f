// Formulas, such as `waist / 4 + 0.5`, as the tailor types them.
import scan { Scanner }
import ./geometry { Point }
import ./refusal { refusal }

const digits = ascii_set("0123456789.")
const name_letters = ascii_set_where(c => c is 'a'..='z' | 'A'..='Z' | '0'..='9' | '_')

// Far above the rounding of any length on the paper, and far below any that a tailor means.
const rounding = 1e-9

type Operator = add | subtract | multiply | divide | min | max

// What can be measured from one point to another.
type Span = dist | across | down

type Operation =
  | number(F64)
  | named(Text)
  | sewn(Text)
  | span(Span, Text, Text)
  | negate
  | square_root
  | combine(Operator)

// The operations are in postfix order, so a long sum needs no recursion.
pub type Formula { pub readonly source: Text, operations: List<Operation> }

pub Formula is Shown {
  fn text(self) -> Text { @source }
}

pub Formula is FromText {
  misfit = "must be a formula"

  fn read(text: Str) -> Formula? {
    parse(text) catch _ { none }
  }
}

pub fn parse(text: Str) -> Formula {
  var input = scan.new(text), operations = List<Operation>()
  parse_sum(edit input, edit operations) catch e {
    match e {
      scan.ParseError(error) => fail refusal("At character {error.column}, {error.message}.")
      TooDeep(_) => fail refusal("It has too many brackets inside one another.")
    }
  }

  if input.skip_to_token() is not none {
    fail refusal("Expected + - * or / before \"{input.rest}\".")
  }

  Formula { source: text.trim(), operations }
}

fn parse_sum(edit input: Scanner, edit operations: List<Operation>) {
  parse_product(edit input, edit operations)
  loop {
    operator: Operator = if input.eat_token("+") {
      :add
    } else if input.eat_token("-") {
      :subtract
    } else {
      return
    }

    parse_product(edit input, edit operations)
    operations.push(:combine(operator))
  }
}

fn parse_product(edit input: Scanner, edit operations: List<Operation>) {
  parse_factor(edit input, edit operations)
  loop {
    operator: Operator = if input.eat_token("*") {
      :multiply
    } else if input.eat_token("/") {
      :divide
    } else {
      return
    }

    parse_factor(edit input, edit operations)
    operations.push(:combine(operator))
  }
}

fn parse_factor(edit input: Scanner, edit operations: List<Operation>) {
  max_depth 200

  if input.eat_token("-") {
    parse_factor(edit input, edit operations)
    operations.push(:negate)
  } else if input.eat_token("(") {
    parse_sum(edit input, edit operations)
    input.expect_token(")")
  } else if input.skip_to_token() is some(next) and digits.has(next) {
    start = input.offset()
    number = input.eat_while(digits).to_float() else fail input.error_at(start, "expected a number")
    operations.push(:number(number))
  } else {
    start = input.offset()
    name = input.eat_word(name_letters)
    if name.is_empty() { fail input.error("expected a number or a name") }
    if not input.eat_token("(") { return operations.push(:named(name)) }

    operation = parse_arguments(name, edit input, edit operations)
      else fail input.error_at(start, "expected sewn, dist, across, down, min, max or sqrt")
    input.expect_token(")")
    operations.push(operation)
  }
}

// Returns the function's own operation, or none if there's no such function.
fn parse_arguments(
  function: Str,
  edit input: Scanner,
  edit operations: List<Operation>,
) -> Operation? {
  if function == "sewn" { return :sewn(parse_edge(edit input)) }
  if Span.from_name(function) is some(span) {
    from = parse_point(edit input)
    input.expect_token(",")
    return :span(span, from, parse_point(edit input))
  }

  if function is not "sqrt" | "min" | "max" { return none }
  parse_sum(edit input, edit operations)
  if function == "sqrt" { return :square_root }

  input.expect_token(",")
  parse_sum(edit input, edit operations)
  :combine(if function == "min" { :min } else { :max })
}

fn parse_point(edit input: Scanner) -> Text {
  name = input.eat_word(name_letters)
  if name.is_empty() { fail input.error("expected a point") }
  name
}

// The name has to be all that's in the brackets.
fn parse_edge(edit input: Scanner) -> Text {
  start = input.offset()
  name = input.eat_word(name_letters)
  if name.is_empty() or (input.skip_to_token() is some(next) and next != ')') {
    fail input.error_at(start, "expected the name of one line or curve")
  }

  name
}

pub spec fn Formula.mentions_number(self, name: Str) -> Bool {
  any operation in @operations { operation is :named(number) and number == name }
}

pub spec fn Formula.mentions_point(self, name: Str) -> Bool {
  any operation in @operations {
    operation is :span(_, from, to) and (from == name or to == name)
  }
}

pub spec fn Formula.mentions_sewn(self, name: Str) -> Bool {
  any operation in @operations { operation is :sewn(edge) and edge == name }
}

pub spec fn Formula.mentions(self, name: Str) -> Bool {
  @mentions_number(name) or @mentions_point(name) or @mentions_sewn(name)
}

// The names that it uses as numbers.
pub fn Formula.numbers(self) -> List<Text> {
  claim every name: Text { result.has(name) == @mentions_number(name) }

  @operations.filter_map(operation => if operation is :named(name) { copy name } else { none })
}

// The points that it measures between.
pub fn Formula.points(self) -> List<Text> {
  claim every name: Text { result.has(name) == @mentions_point(name) }

  var points = List<Text>()
  for operation in @operations {
    if operation is :span(_, from, to) { points.extend([from, to]) }
  }

  points
}

// The edges whose sewn lengths it uses.
pub fn Formula.sewn_edges(self) -> List<Text> {
  claim every name: Text { result.has(name) == @mentions_sewn(name) }

  @operations.filter_map(operation => if operation is :sewn(edge) { copy edge } else { none })
}

// The maps have to hold all of `numbers()`, `points()` and `sewn_edges()`. Fails if the arithmetic
// has no answer.
pub fn Formula.evaluate(
  self,
  numbers: Map<Text, F64>,
  points: Map<Text, Point>,
  sewn_lengths: Map<Text, F64> = Map(),
) -> F64 {
  var stack = List<F64>()
  for operation in @operations {
    answer = match operation {
      :number(number) => number
      :named(name) => numbers.get(name) else panic("the caller has every number")
      :sewn(edge) => sewn_lengths.get(edge) else panic("the caller has every sewn length")
      :span(span, from, to) => cancelled(span.between(place_of(points, from), place_of(points, to)))
      :negate => -operand(edit stack)
      :square_root => square_root(operand(edit stack))
      :combine(operator) => {
        right = operand(edit stack)
        operator.apply(operand(edit stack), right)
      }
    }

    if not answer.is_finite() { fail refusal("a number is too large") }
    stack.push(answer)
  }

  operand(edit stack)
}

fn operand(edit stack: List<F64>) -> F64 { stack.pop() else panic("the parser gave it operands") }

fn place_of(points: Map<Text, Point>, name: Str) -> Point {
  points.get(name) else panic("the caller has every point")
}

// Decimals that cancel on paper may leave a speck of either sign in a float, which would decide
// whether a step is impossible.
fn cancelled(amount: F64) -> F64 {
  if amount.abs() < rounding { 0.0 } else { amount }
}

fn square_root(square: F64) -> F64 {
  if square < 0.0 {
    fail refusal("it takes the square root of a negative number")
  }

  square.sqrt()
}

fn Span.between(self, from: Point, to: Point) -> F64 {
  match self {
    :dist => geometry.distance(from, to)
    :across => to.x - from.x
    :down => to.y - from.y
  }
}

fn Operator.apply(self, left: F64, right: F64) -> F64 {
  match self {
    :add => cancelled(left + right)
    :subtract => cancelled(left - right)
    :multiply => left * right
    :divide => if right == 0.0 { fail refusal("it divides by zero") } else { left / right }
    :min => min(left, right)
    :max => max(left, right)
  }
}

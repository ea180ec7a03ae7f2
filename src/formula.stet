// The formulas that provisions use for their conditions and their values, and how they're read.
import ./tokens { Tokens }
import ./value { Value }

// `is_function` is set for those that are written as `min(a, b)`.
pub table Operator | text: Str       | is_function: Bool {
  either           | "or"            | false
  both             | "and"           | false
  equal            | "is"            | false
  unequal          | "is not"        | false
  below            | "<"             | false
  at_most          | "<="            | false
  above            | ">"             | false
  at_least         | ">="            | false
  add              | "+"             | false
  subtract         | "-"             | false
  multiply         | "*"             | false
  divide           | "/"             | false
  least            | "min"           | true
  greatest         | "max"           | true
  round            | "round"         | true
  round_up         | "round_up"      | true
  round_down       | "round_down"    | true
  days_between     | "days_between"  | true
  years_between    | "years_between" | true
}

pub type Step =
  | literal(Value)
  | percentage(Value)
  | name(Text)
  | today
  | invert
  | negate
  | apply(Operator)

// The steps are in postfix order, so that a long formula needs no deep recursion to work out.
pub data Formula { steps: List<Step>, text: Text, line: Int }

// The facts and values that the formula mentions.
pub fn Formula.names(self) -> List<Text> {
  @steps.filter_map(step => if step is :name(name) { some(copy name) } else { none })
}

pub fn parse(text: Str, line: Int) -> Formula {
  var input = Tokens.new(text, line), steps = List<Step>()
  read_logic(edit input, edit steps) catch TooDeep(_) {
    fail input.mistake("the brackets are nested too deeply")
  }

  input.need_end()
  Formula { steps, text: text.trim(), line }
}

fn eat_operator(edit input: Tokens, choices: [Operator]) -> Operator? {
  for operator in choices {
    if input.eat(operator.text) { return operator }
  }

  none
}

// Readers disagree over what "a and b or c" means, so it has to have brackets.
fn read_logic(edit input: Tokens, edit steps: List<Step>) {
  max_depth 200  // This only keeps the stack from overflowing.

  read_inversion(edit input, edit steps)
  joiner: Operator = if input.is_next("or") { :either } else { :both }
  while input.eat(joiner.text) {
    read_inversion(edit input, edit steps)
    steps.push(:apply(joiner))
  }

  if input.is_next("and") or input.is_next("or") {
    fail input.mistake("use brackets to mix `and` with `or`")
  }
}

fn read_inversion(edit input: Tokens, edit steps: List<Step>) {
  is_inverted = input.eat("not")
  read_comparison(edit input, edit steps)
  if is_inverted { steps.push(:invert) }
}

fn read_comparison(edit input: Tokens, edit steps: List<Step>) {
  read_sum(edit input, edit steps)
  found = eat_operator(edit input, [:equal, :below, :at_most, :above, :at_least]) else return
  operator: Operator = if found is :equal and input.eat("not") { :unequal } else { found }
  read_sum(edit input, edit steps)
  steps.push(:apply(operator))
}

fn read_sum(edit input: Tokens, edit steps: List<Step>) {
  read_product(edit input, edit steps)
  while eat_operator(edit input, [:add, :subtract]) is some(operator) {
    read_product(edit input, edit steps)
    steps.push(:apply(operator))
  }
}

fn read_product(edit input: Tokens, edit steps: List<Step>) {
  read_signed(edit input, edit steps)
  while eat_operator(edit input, [:multiply, :divide]) is some(operator) {
    read_signed(edit input, edit steps)
    steps.push(:apply(operator))
  }
}

fn read_signed(edit input: Tokens, edit steps: List<Step>) {
  is_negated = input.eat("-")
  read_operand(edit input, edit steps)
  if is_negated { steps.push(:negate) }
}

fn read_operand(edit input: Tokens, edit steps: List<Step>) {
  if input.eat_literal() is some(literal) {
    given = literal.value
    return steps.push(if literal.is_percentage { :percentage(given) } else { :literal(given) })
  }

  if input.eat("today") { return steps.push(:today) }
  if input.eat("(") {
    read_logic(edit input, edit steps)
    return input.need(")")
  }

  name = input.eat_name() else fail input.expected("a number, a date, a choice or a name")
  if not input.eat("(") { return steps.push(:name(name)) }

  function = Operator.all.first_where(each => each.is_function and each.text == name)
    else fail input.mistake("there's no function called {name}")
  read_logic(edit input, edit steps)
  input.need(",")
  read_logic(edit input, edit steps)
  input.need(")")
  steps.push(:apply(function))
}

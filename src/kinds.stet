// Checks that a formula makes sense, before any case is run through it.
import ./formula { Formula, Operator }
import ./tokens { Mistake }
import ./value { Kind, Value }

fn is_numeric(kind: Kind) -> Bool { kind is :number | :whole_number | :money }

// Whether some value is of both kinds. This is what catches a misspelled choice.
fn overlap(one: Kind, other: Kind) -> Bool {
  if one is :one_of(choices) and other is :one_of(others) {
    return choices.any(choice => others.has(choice))
  }

  one == other or (is_numeric(one) and is_numeric(other))
}

fn literal_kind(literal: Value) -> Kind {
  match literal {
    :number(_) => :number
    :truth(_) => :yes_or_no
    :date(_) => :date
    :choice(choice) => :one_of([choice])
  }
}

// Returns none if the operator can't take such operands.
fn result_kind(operator: Operator, left: Kind, right: Kind) -> Kind? {
  if not overlap(left, right) { return none }
  is_ordered = is_numeric(left) or left is :date
  match operator {
    :either | :both => if left is :yes_or_no { :yes_or_no } else { none }
    :equal | :unequal => :yes_or_no
    :below | :at_most | :above | :at_least => if is_ordered { :yes_or_no } else { none }
    :least | :greatest => if is_ordered { left } else { none }
    :add | :subtract | :multiply | :divide | :round | :round_up | :round_down => if is_numeric(
      left
    ) {
      :number
    } else {
      none
    }
    :days_between | :years_between => if left is :date { :number } else { none }
  }
}

fn short_description(kind: Kind) -> Text {
  if is_numeric(kind) { "a number" } else { kind.description() }
}

// Fails unless the formula is sound, and can give the `wanted` kind.
pub fn check(checked: Formula, wanted: Kind, declared: Map<Text, Kind>) {
  line = checked.line
  var stack = List<Kind>()
  for step in checked.steps {
    match step {
      :literal(literal) => stack.push(literal_kind(literal))
      :today => stack.push(:date)
      :name(name) => stack.push(declared.get(name)
        else fail Mistake { line, message: "there's no fact or value called {name}" })
      :invert => expect_kind(stack[stack.size - 1], :yes_or_no, line)
      :negate => expect_kind(stack[stack.size - 1], :number, line)
      :apply(operator) => {
        right = stack.remove(stack.size - 1)
        left = stack.remove(stack.size - 1)
        kind = result_kind(operator, left, right) else {
          operands = "{short_description(left)} and {short_description(right)}"
          fail Mistake { line, message: "`{operator.text}` can't be used on {operands}" }
        }

        stack.push(kind)
      }
    }
  }

  expect_kind(stack[0], wanted, line)
}

fn expect_kind(found: Kind, wanted: Kind, line: Int) {
  if overlap(found, wanted) { return }
  fail Mistake {
    line,
    message: "expected {short_description(wanted)}, but found {short_description(found)}",
  }
}

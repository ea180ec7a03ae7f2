// Checks that a formula makes sense, before any case is run through it.
import ./formula { Formula, Operator }
import ./number
import ./tokens { Mistake }
import ./value { Kind, Value }

fn is_numeric(kind: Kind) -> Bool { kind is :number | :whole_number | :money }

// Whether some value is of both kinds. This is what catches a misspelled choice.
fn overlap(one: Kind, other: Kind) -> Bool {
  if one is :one_of(choices) and other is :one_of(others) {
    return choices.any(choice => others.has(choice))
  }

  one == other or (is_numeric(one) and is_numeric(other))
}

fn literal_kind(literal: Value) -> Kind {
  match literal {
    :number(_) => :number
    :truth(_) => :yes_or_no
    :date(_) => :date
    :choice(choice) => :one_of([choice])
  }
}

// Returns none if the operator can't take such operands.
fn result_kind(operator: Operator, left: Kind, right: Kind) -> Kind? {
  if not overlap(left, right) { return none }
  is_ordered = is_numeric(left) or left is :date
  match operator {
    :either | :both => if left is :yes_or_no { :yes_or_no } else { none }
    :equal | :unequal => :yes_or_no
    :below | :at_most | :above | :at_least => if is_ordered { :yes_or_no } else { none }
    :least | :greatest => if is_ordered { left } else { none }
    :add | :subtract | :multiply | :divide | :round | :round_up | :round_down => if is_numeric(
      left
    ) {
      :number
    } else {
      none
    }
    :days_between | :years_between => if left is :date { :number } else { none }
  }
}

fn short_description(kind: Kind) -> Text {
  if is_numeric(kind) { "a number" } else { kind.description() }
}

// Fails unless the formula is sound, and can give the `wanted` kind.
pub fn check(checked: Formula, wanted: Kind, declared: Map<Text, Kind>) {
  line = checked.line
  var stack = List<Kind>()
  for step in checked.steps {
    match step {
      :literal(literal) | :percentage(literal) => stack.push(literal_kind(literal))
      :today => stack.push(:date)
      :name(name) => stack.push(declared.get(name)
        else fail Mistake { line, message: "there's no fact or value called {name}" })
      :invert => expect_kind(stack[stack.size - 1], :yes_or_no, line)
      :negate => expect_kind(stack[stack.size - 1], :number, line)
      :apply(operator) => {
        right = stack.remove(stack.size - 1)
        left = stack.remove(stack.size - 1)
        kind = result_kind(operator, left, right) else {
          operands = "{short_description(left)} and {short_description(right)}"
          fail Mistake { line, message: "`{operator.text}` can't be used on {operands}" }
        }

        stack.push(kind)
      }
    }
  }

  expect_kind(stack[0], wanted, line)
  check_percentages(checked, declared)
}

// What a sum has among its terms, through any brackets and signs. An amount is any term but a
// percentage, 1, or a name of kind `number`.
data Terms { has_percentage: Bool = false, has_amount: Bool = false }

// `standard - 25%` reads as a quarter off, but would take off 0.25.
fn check_percentages(checked: Formula, declared: Map<Text, Kind>) {
  var stack = List<Terms>()
  for step in checked.steps {
    terms = match step {
      :percentage(_) => Terms { has_percentage: true }
      :literal(literal) => Terms { has_amount: literal != :number(number.whole(1)) }
      :name(name) => Terms { has_amount: declared.get(name) is not some(:number) }
      :today => Terms { has_amount: true }
      :invert | :negate => continue
      :apply(operator) => {
        right = stack.remove(stack.size - 1)
        left = stack.remove(stack.size - 1)
        if operator is :add | :subtract { left.joined(right) } else { Terms { has_amount: true } }
      }
    }

    if terms.has_percentage and terms.has_amount {
      fail Mistake {
        line: checked.line,
        message: "a percentage can't be added to an amount or taken from it: multiply, as in `amount * (1 - 25%)` or `amount * (1 + 20%)`",
      }
    }

    stack.push(terms)
  }
}

fn Terms.joined(self, other: Terms) -> Terms {
  Terms {
    has_percentage: @has_percentage or other.has_percentage,
    has_amount: @has_amount or other.has_amount,
  }
}

fn expect_kind(found: Kind, wanted: Kind, line: Int) {
  if overlap(found, wanted) { return }
  fail Mistake {
    line,
    message: "expected {short_description(wanted)}, but found {short_description(found)}",
  }
}

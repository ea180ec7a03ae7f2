// Works out a formula that has passed `kinds.check`.
import time { Date }
import ./formula { Formula, Operator }
import ./number { Number }
import ./value { Outcome, Value }

// `known` has to have an outcome for each name in the formula.
pub fn outcome_of(calculated: Formula, known: Map<Text, Outcome>, today: Date) -> Outcome {
  var stack = List<Outcome>()
  for step in calculated.steps {
    outcome: Outcome = match step {
      :literal(literal) | :percentage(literal) => :known(literal)
      :today => :known(:date(today))
      :name(name) => known.get(name) else panic("values are settled after those that they use")
      :invert => apply(:equal, pop(edit stack), :known(:truth(false)))
      :negate => apply(:subtract, :known(:number(number.whole(0))), pop(edit stack))
      :apply(operator) => {
        right = pop(edit stack)
        apply(operator, pop(edit stack), right)
      }
    }

    stack.push(outcome)
  }

  pop(edit stack)
}

fn pop(edit stack: List<Outcome>) -> Outcome { stack.pop() else panic("an operator has operands") }

// One side can settle an `and` or an `or`, whichever side that is. Otherwise both are needed.
fn apply(operator: Operator, left: Outcome, right: Outcome) -> Outcome {
  if operator is :either | :both {
    decisive: Outcome = :known(:truth(operator is :either))
    if left == decisive or right == decisive { return decisive }
  }

  :known(a) = left else return left
  :known(b) = right else return right
  match operator {
    :either | :both => :known(a)
    :equal => truth(a == b)
    :unequal => truth(a != b)
    :below => truth(order(a, b) < 0)
    :at_most => truth(order(a, b) <= 0)
    :above => truth(order(a, b) > 0)
    :at_least => truth(order(a, b) >= 0)
    :least => if order(a, b) <= 0 { left } else { right }
    :greatest => if order(a, b) >= 0 { left } else { right }
    :add => amount(as_number(a).plus(as_number(b)))
    :subtract => amount(as_number(a).minus(as_number(b)))
    :multiply => amount(as_number(a).times(as_number(b)))
    :divide => amount(as_number(a).divided_by(as_number(b)) else return :unknown(:division_by_zero))
    :round => rounded(a, b, :half_up)
    :round_up => rounded(a, b, :ceiling)
    :round_down => rounded(a, b, :floor)
    :days_between => amount(number.whole(time.days_between(as_date(a), as_date(b))))
    :years_between => amount(number.whole(completed_years(as_date(a), as_date(b))))
  }
}

fn truth(is_true: Bool) -> Outcome { :known(:truth(is_true)) }
fn amount(size: Number) -> Outcome { :known(:number(size)) }

fn as_number(operand: Value) -> Number {
  :number(size) = operand else panic("the formula was checked")
  size
}

fn as_date(operand: Value) -> Date {
  :date(day) = operand else panic("the formula was checked")
  day
}

fn order(a: Value, b: Value) -> Int {
  if a is :date(day) { day.compare(as_date(b)) } else { as_number(a).compare(as_number(b)) }
}

fn rounded(exact: Value, step: Value, rounding: Round) -> Outcome {
  amount(
    as_number(exact).rounded(as_number(step), rounding) else return :unknown(:bad_rounding_step)
  )
}

// In a year with no 29 February, that day's anniversary is 1 March.
fn completed_years(start: Date, end: Date) -> Int {
  is_before_anniversary = (end.month, end.day) < (start.month, start.day)
  end.year - start.year - if is_before_anniversary { 1 } else { 0 }
}

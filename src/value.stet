// The values that facts and provisions have, and the reasons why one may be unknown.
import time { Date }
import ./number { Number }

pub type Value = number(Number) | truth(Bool) | date(Date) | choice(Text)

// What a fact or a value is declared to be.
pub type Kind = number | whole_number | money | yes_or_no | date | one_of(List<Text>)

// Why there's no answer. It's passed on unchanged by whatever needs that answer, so it always
// gives the first cause.
pub type Problem =
  | missing_fact(name: Text)
  | conflict(name: Text)
  | no_provision(name: Text)
  | circular(name: Text)  // Only in a mix of two days' law.
  | misfit(name: Text, Value, Kind)
  | division_by_zero
  | bad_rounding_step

pub type Outcome = known(Value) | unknown(Problem)

// The kinds as README.md gives them.
pub spec fn is_of_kind(value: Value, kind: Kind) -> Bool {
  match value {
    :number(amount) => kind is :number
      or (kind is :whole_number and amount.top() >= 0 and amount.top() % amount.bottom() == 0)
      or (kind is :money and amount.top() >= 0 and amount.top() * 100 % amount.bottom() == 0)
    :truth(_) => kind is :yes_or_no
    :date(_) => kind is :date
    :choice(choice) => kind is :one_of(choices) and choices.has(choice)
  }
}

// Whether the outcome's value, if it has one, is of the kind.
pub spec fn fits(outcome: Outcome, kind: Kind) -> Bool {
  if outcome is :known(given) { is_of_kind(given, kind) } else { true }
}

pub fn Kind.admits(self, value: Value) -> Bool {
  claim result == is_of_kind(value, self)

  match self {
    :number => value is :number(_)
    :whole_number => value is :number(amount) and not amount.is_negative() and amount.fits_places(0)
    :money => value is :number(amount) and not amount.is_negative() and amount.fits_places(2)
    :yes_or_no => value is :truth(_)
    :date => value is :date(_)
    :one_of(choices) => value is :choice(choice) and choices.has(choice)
  }
}

pub fn Kind.description(self) -> Text {
  match self {
    :number => "a number"
    :whole_number => "a whole number (0 or more)"
    :money => "money (0 or more, with at most two decimal places)"
    :yes_or_no => "yes or no"
    :date => "a date"
    :one_of(choices) => "one of " + choices.map(choice => "\"{choice}\"").join(", ")
  }
}

pub fn Value.written(self, kind: Kind) -> Text {
  match self {
    :number(amount) => amount.written(if kind is :money { 2 } else { 0 })
    :truth(is_true) => if is_true { "yes" } else { "no" }
    :date(day) => "{day}"
    :choice(choice) => "\"{choice}\""
  }
}

pub fn Problem.description(self) -> Text {
  match self {
    :missing_fact(name) => "the case doesn't give {name}"
    :conflict(name) => "provisions conflict over {name}"
    :no_provision(name) => "no provision for {name} applies"
    :circular(name) => "{name} depends on itself"
    :misfit(name, value, kind) =>
      "{name} would be {value.written(kind)}, which isn't {kind.description()}"
    :division_by_zero => "a formula divides by zero"
    :bad_rounding_step => "a formula rounds to a step that isn't above zero"
  }
}

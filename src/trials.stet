// Reads a trials file, which is like a case but has lines such as `age = 0 to 17, 65`.
import time
import ./draft { Declaration }
import ./facts
import ./layout
import ./number { Number }
import ./tokens { Literal, Mistake, Tokens }
import ./value { Kind, Value }

// A range gives `first`, and then a value after each of its steps. It's only spelled out on demand,
// since it may be vast.
type Item = single(Value) | range(first: Value, step: Number, steps: Number)

// A range as it's written, which may not make sense. A part is none if it isn't a literal.
data WrittenRange { first: Literal, end: Literal?, has_step: Bool, step: Literal? }

// Why a range is refused.
type Flaw =
  | unordered_kind
  | wrong_kind
  | percentages_without_step
  | backward
  | step_not_number
  | step_not_whole_days
  | step_not_above_zero
  | shorter_than_step

pub type Trials { lines: Map<Text, List<Item>> }

const digits = ascii_set("0123456789")

pub fn parse(source: Str, declared: [Declaration]) -> Trials {
  kinds = facts.kinds_of(declared)
  var lines = Map<Text, List<Item>>()
  for block in layout.blocks(source) {
    clause = block.joined()
    if has_thousands_comma(clause.text) {
      fail clause.mistake(
        "a comma seems to mark thousands: leave it out, or put a space after it if it parts two values"
      )
    }

    var input = Tokens.new(clause.text, clause.line)
    (name, kind) = facts.read_subject(edit input, kinds)
    var items: List<Item> = [read_item(edit input, name, kind)]
    while input.eat(",") { items.push(read_item(edit input, name, kind)) }
    input.need_end()
    if lines.has(name) { fail input.mistake("{name} is given twice") }
    lines[name] = items
  }

  Trials { lines }
}

// Whether a comma outside quotation marks has a digit straight before it and exactly three straight
// after. Read as a list, 16,000 would try 16 and 0.
fn has_thousands_comma(text: Str) -> Bool {
  var is_quoted = false
  for at, byte in text.bytes {
    if byte == '"' { is_quoted = not is_quoted }
    if is_quoted or byte != ',' { continue }
    digits_after = text.skip(at + 1, digits) - (at + 1)
    if at > 0 and digits.has(text[at - 1]) and digits_after == 3 { return true }
  }

  false
}

fn read_item(edit input: Tokens, name: Str, kind: Kind) -> Item {
  first = facts.need_literal(edit input, name, kind)
  if not input.eat("to") { return :single(first.value) }

  end = facts.read_literal(edit input)
  has_step = input.eat("by")
  step = if has_step { facts.read_literal(edit input) } else { none }
  written = WrittenRange { first, end, has_step, step }
  written.checked(kind) catch flaw { fail flaw.mistake(input, name, kind) }
}

// Fails with the first flaw that the range has, for a fact of this kind.
fn WrittenRange.checked(self, kind: Kind) -> Item {
  first = @first.value
  if first is :truth(_) | :choice(_) { fail Flaw.unordered_kind }

  end = @end else fail Flaw.wrong_kind
  length = distance(first, end.value) else fail Flaw.wrong_kind
  if (@first.is_percentage or end.is_percentage) and not @has_step {
    fail Flaw.percentages_without_step
  }

  if length.is_negative() { fail Flaw.backward }

  step = @step_size(kind)
  reach = length.rounded(step, :floor) else fail Flaw.step_not_above_zero
  steps = reach.divided_by(step) else panic("the step is above zero")
  is_one_value = steps == number.whole(0)
  if is_one_value and end.value != first { fail Flaw.shorter_than_step }

  // If the first two values are whole numbers, or whole pennies, then so are the rest.
  if not is_one_value and not kind.admits(advanced(first, step)) { fail Flaw.wrong_kind }

  :range(first, step, steps)
}

fn WrittenRange.step_size(self, kind: Kind) -> Number {
  if not @has_step { return number.whole(1) }
  some(:number(step)) = @step?.value else fail Flaw.step_not_number
  if kind is :date and not step.fits_places(0) { fail Flaw.step_not_whole_days }
  step
}

fn Flaw.mistake(self, input: Tokens, name: Str, kind: Kind) -> Mistake {
  message: Text = match self {
    :unordered_kind => "only numbers and dates have ranges"
    :wrong_kind => return facts.wrong_kind(input, name, kind)
    :percentages_without_step => "a range of percentages needs a step, such as `by 1%`"
    :backward => "this range of {name} runs backward"
    :step_not_number => "a step has to be a number"
    :step_not_whole_days => "a step between dates has to be in whole days"
    :step_not_above_zero => "a step has to be above zero"
    :shorter_than_step =>
      "this range of {name} is shorter than one step, so give a smaller step with `by`"
  }

  input.mistake(message)
}

// Returns none unless both are numbers, or both are dates.
fn distance(start: Value, end: Value) -> Number? {
  match (start, end) {
    (:number(low), :number(high)) => high.minus(low)
    (:date(earlier), :date(later)) => number.whole(time.days_between(earlier, later))
    else => none
  }
}

fn advanced(start: Value, step: Number) -> Value {
  match start {
    :number(amount) => :number(amount.plus(step))
    :date(day) => {
      days = step.to_int() else panic("a step that's taken is shorter than its range")
      :date(day.plus_days(days) else panic("a range doesn't pass its end"))
    }
    :truth(_) | :choice(_) => panic("only numbers and dates have ranges")
  }
}

// Whether the fact has a line, or is of a kind that needs none.
pub fn Trials.covers(self, fact: Declaration) -> Bool {
  @lines.has(fact.name) or fact.kind is :yes_or_no | :one_of(_)
}

// The values to try for the fact, in order and without repeats, or none if they're over the limit.
pub fn Trials.values(self, fact: Declaration, limit: Size) -> List<Value>? {
  require @covers(fact)

  var found = Set<Value>()
  for item in @lines.get(fact.name) else every_choice(fact.kind) {
    match item {
      :single(given) => found.add(given)
      :range(first, step, steps) => {
        count = try steps.to_int()
        if count >= limit { return none }
        var latest = copy first
        found.add(latest)
        for _ in 0..count {
          latest = advanced(latest, step)
          found.add(latest)
        }
      }
    }

    if found.size > limit { return none }
  }

  found.keys()
}

fn every_choice(kind: Kind) -> List<Item> {
  match kind {
    :yes_or_no => [:single(:truth(false)), :single(:truth(true))]
    :one_of(choices) => choices.map(choice => Item.single(:choice(choice)))
    :number | :whole_number | :money | :date => panic("only a line can give these")
  }
}

import ./helpers { or_complaint }

// The values of the fact `x`, if there are at most eight, or else what's wrong.
fn tried(kind: Str, text: Str) -> Text {
  declared = draft.parse("fact x: {kind}").facts
  or_complaint(() => {
    parsed = parse(text, declared)
    if not parsed.covers(declared[0]) { return "left out" }
    values = parsed.values(declared[0], 8) else return "too many"
    values.map(each => each.written(declared[0].kind)).join(" ")
  })
}

test tried {
  "number", "x = 3, -1, 50%"                                     => "3 -1 0.5"
  "number", "# Lengths.\nx = 3,\n  4"                            => "3 4"
  "number", "x = -2 to 1"                                        => "-2 -1 0 1"
  "number", "x = 9.5 to 11.2 by 0.5, 10.0, 30"                   => "9.5 10 10.5 11 30"
  "number", "x = 0 to 0.3 by 0.1"                                => "0 0.1 0.2 0.3"
  "number", "x = 2, 1 to 3, 5 to 5"                              => "2 1 3 5"
  "whole number", "x = 0 to 2.5"                                 => "0 1 2"
  "money", "x = 7.5 to 9"                                        => "7.50 8.50"
  "date", "x = 2024-02-28 to 2024-03-01"                         => "2024-02-28 2024-02-29 2024-03-01"
  "date", "x = 9999-12-20 to 9999-12-31 by 7"                    => "9999-12-20 9999-12-27"
  "date", "x = 2024-01-01 to 2025-01-01 by 99999999999999999999" => "1: this range of x is shorter than one step, so give a smaller step with `by`"
  "date", "x = 2024-01-01 to 2024-01-01 by 99999999999999999999" => "2024-01-01"
  "yes or no", "x = yes, no, yes"                                => "yes no"
  `one of "b", "a"`, `x = "a"`                                   => `"a"`
}

test "only a fact with choices can be left out" {
  expect tried("yes or no", "") == "no yes"
  expect tried(`one of "b", "a", "b"`, "") == `"b" "a"`
  expect tried(each("number", "whole number", "money", "date"), "") == "left out"
}

test "the limit is on different values" {
  expect tried("number", each("x = 1 to 8", "x = 1 to 8, 1 to 8, 3")) == "1 2 3 4 5 6 7 8"
  expect tried("number", each("x = 0 to 8", "x = 1 to 8, 9", "x = 1 to 5, 5 to 9")) == "too many"
  expect tried("number", "x = 0 to 1000000000000000000000000 by 0.01") == "too many"
}

test "a value of the wrong kind is refused, wherever it comes" {
  expect tried("whole number", each("x = 1, -1", "x = -1 to 1", "x = 0 to 9999999999 by 0.5"))
    == "1: x has to be a whole number (0 or more)"
  expect tried("money", "x = 0 to 1 by 0.001")
    == "1: x has to be money (0 or more, with at most two decimal places)"
  expect tried("number", each("x =", "x = 1,", "x = 1 to", "x = 1 to 2026-01-01", "x = yes"))
    == "1: x has to be a number"
  expect tried("date", "x = 2026-01-01 to 5") == "1: x has to be a date"
  expect tried(`one of "a"`, `x = "a", "b"`) == `1: x has to be one of "a"`
}

test "a range has to go forward, by a step that's above zero" {
  january = "x = 2026-01-01 to 2026-01-31"
  expect tried("number", "x = 2 to 1.9") == "1: this range of x runs backward"
  expect tried("date", "x = 2026-01-02 to 2026-01-01") == "1: this range of x runs backward"
  expect tried("number", each("x = 1 to 2 by 0", "x = 1 to 2 by -1", "x = 1 to 1 by 0"))
    == "1: a step has to be above zero"
  expect tried("date", "{january} by 0") == "1: a step has to be above zero"
  expect tried("date", "{january} by 1.5") == "1: a step between dates has to be in whole days"
  expect tried("date", "{january} by 2026-01-02") == "1: a step has to be a number"
  expect tried("yes or no", "x = no to yes") == "1: only numbers and dates have ranges"
}

test "a range with several flaws is refused for the first, from the left" {
  expect tried("yes or no", "x = no to by") == "1: only numbers and dates have ranges"
  expect tried("number", "x = 10% to by") == "1: x has to be a number"
  expect tried("number", each("x = 90% to 10%", "x = 1 to -50%"))
    == "1: a range of percentages needs a step, such as `by 1%`"
  expect tried("number", each("x = 2 to 1 by yes", "x = 2% to 1% by"))
    == "1: this range of x runs backward"
}

test "the lines are held to a case's rules" {
  expect tried("number", "y = 1") == "1: the rules have no fact called y"
  expect tried("number", "x = 1\nx = 2") == "2: x is given twice"
  expect tried("number", "x = 1 by 2") == "1: expected the end of the line, but found `by`"
}

test "a comma that seems to mark thousands is refused, ahead of the mistakes that it would cause" {
  items =
    each("16,000", "100,200", "5, 1,000", "1,000,000", "1,250.50", "-1,000", "5,10,150", "£1,000")
  range = each("", "500 to ", "0 to 9 by ", "1,\n  ")
  expect tried("money", "x = {range}{items}").starts_with("1: a comma seems to mark thousands")
  expect tried(`one of "a"`, `x = "a", 1,000`).starts_with("1: a comma")
}

test "a comma that doesn't seem to mark thousands parts two values, or is just text" {
  expect tried("number", each("x = 100, 200", "x = 100 ,200", "x = 100,\n  200")) == "100 200"
  expect tried("number", "x = 5,10,15,2000,1.250,-100") == "5 10 15 2000 1.25 -100"
  expect tried("number", "x = 50%,100") == "0.5 100"
  expect tried("number", "# Up to 16,000.\nx = 1") == "1"
  expect tried("date", "x = 2024-01-01,2024-01-02") == "2024-01-01 2024-01-02"
  expect tried(`one of "a", "16,000"`, `x = "a","16,000"`) == `"a" "16,000"`
}

type Quarters = Int where -12 <= it <= 12
type Stride = Int where 1 <= it <= 9

test "a range stops at the last value that isn't past its end" (
  one: Quarters,
  other: Quarters,
  stride: Stride,
) {
  (low, high) = (min(one, other), max(one, other))
  var expected = List<Text>(), at: Int = low
  while at <= high {
    expected.push("{F64(at) / 4}")
    at += stride
  }

  said = tried("number", "x = {low * 25}% to {high * 25}% by {stride * 25}%")
  if low < high and expected.size == 1 {
    expect said.starts_with("1: this range of x is shorter than one step")
  } else {
    expect said == if expected.size > 8 { "too many" } else { expected.join(" ") }
  }
}

test "no range is taken for just its first value, or steps through percentages unasked" {
  ends = [
    ("-50%", -50),
    ("0", 0),
    ("0%", 0),
    ("0.1", 10),
    ("90%", 90),
    ("1", 100),
    ("100%", 100),
    ("2.5", 250),
  ]
  (low, high) = (each(ends), each(ends))
  (by, step) = each(("", 100), (" by 1", 100), (" by 100%", 100), (" by 50%", 50), (" by 0.9", 90))
  if high.1 < low.1 { return }

  range = "{low.0} to {high.0}"
  said = tried("number", "x = {range}{by}")
  if (range.has('%') and by.is_empty()) or 0 < high.1 - low.1 < step {
    expect said.starts_with("1: ") and said.contains("step")
  } else {
    expect said.words().count() == 1 + (high.1 - low.1) / step and not said.has(':')
  }
}

test "a range of dates or of whole numbers is refused just if it's shorter than its step" {
  (length, step) = (each(0..8), each(1..8))
  said = each(
    tried("date", "x = 2026-01-01 to 2026-01-0{1 + length} by {step}"),
    tried("whole number", "x = 5 to {5 + length} by {step}"),
  )
  expect said.contains("shorter than one step") == (0 < length < step)
}

import ./tokens { Mistake }

test "a provision is read with all its clauses, in any order" {
  draft = parse("""
    provision reg  4(1)
      then fee = base / 2
      says "A child pays half, # even
        on a Sunday."
      through 2026-03-31
      from 2024-04-01 by "Fees Order 2024"
      overrides reg 3,  Sch 1 para 2
      when age < 18
    """)
  expect draft.provisions == [
    Provision {
      label: "reg 4(1)",
      line: 1,
      wording: "A child pays half, # even on a Sunday.",
      first: Boundary { day: Date { year: 2024, month: 4, day: 1 }, instrument: "Fees Order 2024" },
      last: Boundary { day: Date { year: 2026, month: 3, day: 31 } },
      overrides: ["reg 3", "Sch 1 para 2"],
      condition: formula.parse("age < 18", 8),
      target: "fee",
      formula: formula.parse("base / 2", 2),
    },
  ]
}

fn declared_kind(text: Str) -> Kind { parse("fact x: {text}").facts[0].kind }

test declared_kind {
  "number"                   => :number
  "whole number"             => :whole_number
  "money"                    => :money
  "date"                     => :date
  "yes or no"                => :yes_or_no
  "one of \"a\",\n  \"b c\"" => :one_of(["a", "b c"])
}

fn complaint(source: Str) -> Text {
  _ = parse(source) catch Mistake(mistake) { return "{mistake.line}: {mistake.message}" }
  "accepted"
}

test complaint {
  "when x"                                 => "1: expected `fact`, `value` or `provision` at the margin"
  "fact today: date"                       => "1: expected a name, but found `today`"
  "fact x: one of a"                       => "1: expected text in quotation marks, but found `a`"
  "provision"                              => "1: expected a label, such as reg 3(1)"
  "provision 1, 2"                         => "1: a label can't have a comma"
  "provision 1\n then x = 1"               => "1: 1 needs a `from` line"
  "provision 1\n from 2026-01-01"          => "1: 1 needs a `then` line"
  "provision 1\n from 2026\n then x = 1"   => "2: expected a date, but found `2026`"
  "provision 1\n from 2026-01-01\n then x" => "3: expected `then VALUE = FORMULA`"
  "provision 1\n when a\n when b"          => "3: this provision already has a `when` line"
}

test "a provision can last for one day, and no less" {
  start = "provision 1\n from 2026-01-02\n then x = 1\n"
  expect complaint(start + " through 2026-01-02") == "accepted"
  expect complaint(start + " through 2026-01-01") == "1: 1 ends before it begins"
}

test "a misspelled or misplaced clause is never ignored" {
  start = "provision 1\n from 2026-01-01\n then x = 1\n says \"Hello\"\n"
  expect complaint(start + " overides 2")
    == "5: expected one of says, from, through, overrides, when, then, but found `overides`"
  expect complaint(start + "   overrides 2")
    == "4: expected the end of the line, but found `overrides`"
}

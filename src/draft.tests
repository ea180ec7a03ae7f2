import unicode
import ./helpers { complaint_of }
import ./tokens { Mistake }

test "a provision is read with all its clauses, in any order" {
  draft = parse("""
    provision reg  4(1)
      then fee = base / 2
      says "A child pays half, # even
        on a Sunday."
      through 2026-03-31
      from 2024-04-01 by "Fees Order 2024"
      overrides reg 3,  Sch 1 para 2
      when age < 18
    """)
  expect draft.provisions == [
    Provision {
      label: "reg 4(1)",
      line: 1,
      wording: "A child pays half, # even on a Sunday.",
      first: Boundary { day: Date { year: 2024, month: 4, day: 1 }, instrument: "Fees Order 2024" },
      last: Boundary { day: Date { year: 2026, month: 3, day: 31 } },
      overrides: ["reg 3", "Sch 1 para 2"],
      condition: formula.parse("age < 18", 8),
      target: "fee",
      formula: formula.parse("base / 2", 2),
    },
  ]
}

// Each of Unicode's spaces and invisible characters, with what a reader takes it for.
fn unseen_characters() -> List<(Char, Text)> {
  var found = List<(Char, Text)>()
  for code in 0..=0x10ffff {
    char = Char.of(u32(code)) else continue
    if char.is_space() { found.push((char, " ")) }
    if unicode.is_default_ignorable(char) { found.push((char, "")) }
  }

  found
}

// The label as it's read from a heading, and from an `overrides` line.
fn read_both_ways(label: Str) -> List<Text> {
  draft = parse("provision {label}\n overrides {label}\n from 2026-01-01\n then x = 1")
  [copy draft.provisions[0].label] + draft.provisions[0].overrides
}

test "nothing that a reader can't see tells two labels apart" {
  for (char, seen) in unseen_characters() {
    label = "{char}reg{char}3 {char} A{char}"
    if char.is_unsafe_to_print() and char != '\t' {
      expect read_both_ways(label) fails Mistake { .. }
    } else {
      expect read_both_ways(label) == ["reg{seen}3 A", "reg{seen}3 A"]
      expect read_both_ways("{char}") fails Mistake { .. }
    }
  }

  expect read_both_ways(each("r\u{e8}gle", "re\u{300}gle", "re\u{200b}\u{300}gle"))
    == ["r\u{e8}gle", "r\u{e8}gle"]
}

fn declared_kind(text: Str) -> Kind { parse("fact x: {text}").facts[0].kind }

test declared_kind {
  "number"                   => :number
  "whole number"             => :whole_number
  "money"                    => :money
  "date"                     => :date
  "yes or no"                => :yes_or_no
  "one of \"a\",\n  \"b c\"" => :one_of(["a", "b c"])
}

fn complaint(source: Str) -> Text { complaint_of(() => parse(source)) }

test complaint {
  "when x"                                 => "1: expected `fact`, `value` or `provision` at the margin"
  "fact today: date"                       => "1: expected a name, but found `today`"
  "fact x: one of a"                       => "1: expected text in quotation marks, but found `a`"
  "provision"                              => "1: expected a label, such as reg 3(1)"
  "provision 1, 2"                         => "1: a label can't have a comma"
  "provision 1\n then x = 1"               => "1: 1 needs a `from` line"
  "provision 1\n from 2026-01-01"          => "1: 1 needs a `then` line"
  "provision 1\n from 2026\n then x = 1"   => "2: expected a date, but found `2026`"
  "provision 1\n from 2026-01-01\n then x" => "3: expected `then VALUE = FORMULA`"
  "provision 1\n when a\n when b"          => "3: this provision already has a `when` line"
}

test "a provision can last for one day, and no less" {
  start = "provision 1\n from 2026-01-02\n then x = 1\n"
  expect complaint(start + " through 2026-01-02") == "accepted"
  expect complaint(start + " through 2026-01-01") == "1: 1 ends before it begins"
}

test "a misspelled or misplaced clause is never ignored" {
  start = "provision 1\n from 2026-01-01\n then x = 1\n says \"Hello\"\n"
  expect complaint(start + " overides 2")
    == "5: expected one of says, from, through, overrides, when, otherwise, then, but found `overides`"
  expect complaint(start + "   overrides 2")
    == "4: expected the end of the line, but found `overrides`"
}

test "a last resort has no condition, and is an exception to nothing" {
  start = "provision 1\n from 2026-01-01\n then x = 1\n"
  expect parse(start + " otherwise").provisions[0].is_last_resort
  expect complaint(start + " otherwise\n when yes")
    == "4: a provision can't have both `otherwise` and `when`"
  expect complaint(start + " overrides 2\n otherwise")
    == "5: a provision can't have both `otherwise` and `overrides`"
  expect complaint(start + each(" otherwise x = 2", " otherwise\n   when yes"))
    == "4: `otherwise` has to be alone on its line"
}

test "otherwise can still be a name" {
  draft = parse("fact otherwise: yes or no\nprovision 1\n from 2026-01-01\n then x =\n  otherwise")
  expect draft.provisions[0].names() == ["otherwise"] and not draft.provisions[0].is_last_resort
}

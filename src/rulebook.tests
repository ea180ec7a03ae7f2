import random
import ./helpers { complaint_of, day, source }

fn with_values(lines: [Str]) -> Text {
  source(["value fee: money", "value base: money", "fact age: number", source(lines)])
}

fn complaint(lines: [Str]) -> Text { complaint_of(() => parse(with_values(lines))) }

test "versions share a paragraph, and an exception can come before what it names" {
  book = parse(with_values([
    "provision 2; from 2020-01-01; overrides 1; then fee = 0",
    "provision 1; from 2025-02-01; then fee = base",
    "provision 1; from 2020-01-01; through 2024-12-31; then fee = 5",
  ]))
  [exception, general] = book.definitions[0].paragraphs else panic("there are two labels")
  expect exception.versions[0].overrides == [1]
  expect general.version_on(day(each("2019-12-31", "2025-01-01", "2025-01-31"))) is none
  expect general.version_on(day(each("2020-01-01", "2024-12-31"))) == 0
  expect general.version_on(day(each("2025-02-01", "9999-12-31"))) == 1
  expect book.needed_for(0) == [1, 0] and book.needed_for(1) == [1] and book.results() == [0]
}

test "names have to resolve" {
  expect complaint(["value age: date"]) == "4: age is declared twice"
  expect complaint(["provision 1; from 2020-01-01; then age = 1"])
    == "6: `age` isn't declared as a value"
  expect complaint(["provision 1; from 2020-01-01; overrides 9; then fee = 1"])
    == "4: 1 overrides 9, which isn't in the file"
}

test "formulas are checked" {
  expect complaint(["provision 1; from 2020-01-01; when age; then fee = 1"])
    == "6: expected yes or no, but found a number"
  expect complaint(["provision 1; from 2020-01-01; then fee = today"])
    == "6: expected a number, but found a date"
}

test "a label and its exceptions keep to one value" {
  first = "provision 1; from 2020-01-01; through 2020-12-31; then base = 1"
  expect complaint([first, "provision 1; from 2021-01-01; then fee = 1"])
    == "10: 1 already defines base, so give this another label"
  expect complaint([first, "provision 2; from 2020-01-01; overrides 1; then fee = 1"])
    == "8: 2 overrides 1, which doesn't define fee"
}

test "two versions can't share a day" {
  expect complaint([
    "provision 1; from 2021-01-01; then fee = 2",
    each(
      "provision 1; from 2020-01-01; through 2021-01-01; then fee = 1",
      "provision 1; from 2020-01-01; then fee = 1",
    ),
  ]) == "4: the version of 1 at line 7 is still in force on 2021-01-01"
}

test "a value's last resorts can't share a day, whatever their labels" {
  label = each("1", "2")
  later = "provision {label}; from 2021-01-01; otherwise; then fee = 2"
  earlier = "provision 1; from 2020-01-01; otherwise; then fee = 1"
  expect complaint([later, earlier + each("", "; through 2021-01-01")])
    == "4: on 2021-01-01, fee already has an `otherwise`, in 1 at line 8"
  expect complaint([later, earlier + "; through 2020-12-31"]) == "accepted"
  expect complaint([later, "provision 3; from 2020-01-01; otherwise; then base = 1"]) == "accepted"
}

test "last resorts are refused just if two for one value share a day" (seed: u64) {
  var rng = random.new(seed), taken = Set<(Text, Int)>(), is_shared = false, text = ""
  for label in 0..2 + rng.below(4) {
    (name, first) = (["fee", "base"][rng.below(2)], 1 + rng.below(8))
    last = min(first + rng.below(4), 9)
    text.add("provision {label}\n from 2026-01-0{first}\n then {name} = 1\n")
    if last < 9 { text.add(" through 2026-01-0{last}\n") }
    if rng.below(4) == 0 { continue }

    text.add(" otherwise\n")
    for today in first..=last {
      if taken.has((name, today)) { is_shared = true }
      taken.add((name, today))
    }
  }

  found = complaint([text])
  expect if is_shared { found.contains("`otherwise`") } else { found == "accepted" }
}

test "overrides can't form a circle on any one day" {
  first = "provision 1; from 2020-01-01; through 2020-12-31; overrides 2; then fee = 1"
  expect complaint([first, "provision 2; from 2020-12-31; overrides 1; then fee = 2"])
    == "4: on 2020-12-31, 1 overrides 2 overrides 1, which is a circle"
  expect complaint([first, "provision 2; from 2021-01-01; overrides 1; then fee = 2"]) == "accepted"
  expect complaint(["provision 1; from 2020-01-01; overrides 1; then fee = 1"])
    == "4: on 2020-01-01, 1 overrides 1, which is a circle"
}

test "a value can't depend on itself" {
  expect complaint([
    "provision 1; from 2020-01-01; then fee = base",
    "provision 2; from 2020-01-01; when fee > 0; then base = 1",
  ]) == "1: on 2020-01-01, a value depends on itself: fee uses base uses fee"
}

data Sketch { label: Int, first: Int, last: Int, named: Int? }

// Whether following `overrides` from the sketch never comes to an end.
fn goes_round(law: [Sketch], from: Sketch, links: Int) -> Bool {
  links > law.size or law.any(next => from.named == next.label and goes_round(law, next, links + 1))
}

test "a file is refused just if it has a stray label, an overlap or a circle" (seed: u64) {
  var rng = random.new(seed), sketches = List<Sketch>(), text = "value fee: money\n"
  for at in 0..2 + rng.below(4) {
    (label, first) = (at % 3, 1 + rng.below(5))
    last = first + rng.below(4)
    named = if rng.below(4) == 0 { none } else { some((label + 1 + rng.below(2)) % 3) }
    sketches.push(Sketch { label, first, last, named })
    text.add("provision {label}\n from 2026-01-0{first}\n through 2026-01-0{last}\n then fee = 1\n")
    if named is some(other) { text.add(" overrides {other}\n") }
  }

  var is_sound =
    sketches.all(one => one.named is none or sketches.any(other => one.named == other.label))
  for today in 1..=8 {
    law = sketches.filter(one => one.first <= today <= one.last)
    if law.any(one => law.count(other => other.label == one.label) > 1 or goes_round(law, one, 0)) {
      is_sound = false
    }
  }

  if is_sound { expect parse(text) succeeds } else { expect parse(text) fails Mistake { .. } }
}

// Here a sketch's label is the value that it defines, and it names a value that it uses.
test "values are only circular if they are on one day, and the earliest is named" (seed: u64) {
  var rng = random.new(seed), sketches = List<Sketch>(), text = ""
  count = 2 + rng.below(4)
  for number in 0..count { text.add("value v{number}: number\n") }
  for at in 0..2 + rng.below(7) {
    (label, first) = (rng.below(count), 1 + rng.below(7))
    last = min(first + rng.below(4), 9)
    named = if rng.below(30) == 0 { label } else { (label + 1 + rng.below(count - 1)) % count }
    sketches.push(Sketch { label, first, last, named })
    text.add("provision {at}\n from 2026-01-0{first}\n")
    if last < 9 { text.add(" through 2026-01-0{last}\n") }
    text.add(match rng.below(3) {
      0 => " then v{label} = v{named}\n"
      1 => " when no\n then v{label} = v{named}\n"
      else => " when no and v{named} > 0\n then v{label} = 1\n"
    })
  }

  for today in 1..=9 {
    law = sketches.filter(one => one.first <= today <= one.last)
    if law.any(one => goes_round(law, one, 0)) {
      expect complaint([text]).contains(": on 2026-01-0{today}, a value depends on itself: ")
      return
    }
  }

  expect complaint([text]) == "accepted"
}

import random
import ./helpers { day, describe, source }
import ./model

fn question(rules: Str, case: Str) -> Question {
  book = rulebook.parse(rules)
  given = facts.parse(case, book.facts)
  Question { book, case: given, target: 0 }
}

fn blamed(asked: Question, amendments: [Amendment]) -> List<Text> {
  amendments.map(
    each => copy asked.book.definitions[each.place.definition].paragraphs[each.place.paragraph].label
  )
}

// How the fee changed over 2026.
fn story(provisions: [Str]) -> List<Text> {
  asked = question(source(["value fee: number", "value base: number", source(provisions)]), "")
  changes(asked, day("2026-01-01"), day("2026-12-31")).map(change => {
    outcomes = "{describe(change.before)} to {describe(change.after)}"
    "{change.since}..{change.day}: {outcomes} [{blamed(asked, change.amendments).join(" ")}]"
  })
}

const general: Str = "provision G; from 2020-01-01; then fee = base"
const old_base: Str = "provision B; from 2020-01-01; through 2026-03-31; then base = 100"
const new_base: Str = "provision B; from 2026-04-01; then base = 120"

test "an amendment to a value that the result uses is blamed" {
  expect story([general, old_base, new_base]) == ["2026-03-31..2026-04-01: 100 to 120 [B]"]
  expect story([general, old_base])
    == ["2026-03-31..2026-04-01: 100 to no provision for base applies [B]"]
}

test "an amendment that a waiver hides isn't blamed until it shows" {
  waiver = "provision W; from 2026-04-01; through 2026-06-30; overrides G; then fee = 0"
  expect story([general, old_base, new_base, waiver])
    == ["2026-03-31..2026-04-01: 100 to 0 [W]", "2026-06-30..2026-07-01: 0 to 120 [W]"]
}

test "amendments that are both needed are both blamed" {
  waiver = "provision W; from 2020-01-01; through 2026-03-31; overrides G; then fee = 0"
  expect story([general, old_base, new_base, waiver]) == ["2026-03-31..2026-04-01: 0 to 120 [W B]"]
}

test "of two that would each do, the one that prevails is blamed" {
  (upper, lower) = each(("X", "Y"), ("Y", "X"))
  expect story([
    "provision G; from 2020-01-01; then fee = 100",
    "provision {lower}; from 2026-04-01; overrides G; then fee = 0",
    "provision {upper}; from 2026-04-01; overrides G, {lower}; then fee = 0",
  ]) == ["2026-03-31..2026-04-01: 100 to 0 [{upper}]"]
}

test "no amendment is blamed for the passing of time" {
  for (birthday, eve) in [("2026-04-01", "2026-03-31"), ("2026-02-10", "2026-02-09")] {
    child = "provision C; from 2020-01-01; overrides G; when today < {birthday}; then fee = 50"
    expect story([general, old_base, new_base, child])
      == ["{eve}..{birthday}: 50 to 100 []", "2026-03-31..2026-04-01: 100 to 120 [B]"]
  }

  expect story([
    "provision G; from 2020-01-01; through 9999-12-31; then fee = days_between(2026-01-01, today)",
  ]) == ["2026-01-01..2026-12-31: 0 to 364 []"]
}

// What the fee would be at the end of 2026 without the amendments that only told later.
fn late_story(provisions: [Str]) -> Text? {
  asked = question(source(["value fee: number", "value base: number", source(provisions)]), "")
  (start, end) = (day("2026-01-01"), day("2026-12-31"))
  late = try delayed(asked, start, end, changes(asked, start, end))
  "{describe(late.without)} without {blamed(asked, late.amendments).join(" ")}"
}

test "an amendment that only tells later is still named" {
  expect late_story([general, old_base, new_base]) is none

  waiver = "provision W; from 2020-01-01; through 2026-06-30; overrides G; then fee = 0"
  expect late_story([general, old_base, new_base, waiver]) == "100 without B"

  expect late_story([
    "provision G; from 2020-01-01; then fee = 100",
    "provision C; from 2020-01-01; through 2026-03-31; overrides G; when today < 2030-01-01; then fee = 50",
    "provision C; from 2026-04-01; overrides G; when today < 2026-08-15; then fee = 50",
  ]) == "50 without C"
}

// The model's answer if, of the day's amendments, only those to these labels had been made.
fn answer_with(rules: [model.Rule], number: Int, labels: [Text]) -> Text {
  model.answer(with_versions(model.in_force(rules, number - 1), rules, number, labels))
}

// The law, with these labels brought up to the given day.
fn with_versions(
  law: [model.Rule],
  rules: [model.Rule],
  number: Int,
  labels: [Text],
) -> List<model.Rule> {
  model.in_force(rules, number).filter(rule => labels.has("{rule.label}"))
    + law.filter(rule => not labels.has("{rule.label}"))
}

test "every change is found, and what's blamed is enough, with none to spare" (seed: u64) {
  var rng = random.new(seed)
  rules = model.random_rules(edit rng)
  start = 1 + rng.below(3)
  end = model.last_day - rng.below(4)
  asked = question(model.rules_text(rules), model.case_text)
  var found = changes(asked, day(model.date_text(start)), day(model.date_text(end)))
  for number in start + 1..=end {
    before = model.answer(model.in_force(rules, number - 1))
    after = model.answer(model.in_force(rules, number))
    if before == after { continue }

    change = found.remove(0)
    expect change.day.day == number
      and describe(change.before) == before
      and describe(change.after) == after
    labels = blamed(asked, change.amendments)
    expect answer_with(rules, number, labels) == after
    for label in labels {
      expect answer_with(rules, number, labels.filter(other => other != label)) != after
    }
  }

  expect found.is_empty()
}

test "all the amendments that are named turn the first day's result into the last's" (seed: u64) {
  var rng = random.new(seed)
  rules = model.random_rules(edit rng)
  asked = question(model.rules_text(rules), model.case_text)
  (start, end) = (day(model.date_text(2)), day(model.date_text(model.last_day)))
  found = changes(asked, start, end)
  var law = model.in_force(rules, 2)
  for change in found {
    law = with_versions(law, rules, change.day.day, blamed(asked, change.amendments))
  }

  if delayed(asked, start, end, found) is some(late) {
    expect model.answer(law) == describe(late.without) and not late.amendments.is_empty()
    law = with_versions(law, rules, model.last_day, blamed(asked, late.amendments))
  }

  expect model.answer(law) == model.answer(model.in_force(rules, model.last_day))
}

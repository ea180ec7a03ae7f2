import random
import ./helpers { describe, january, question, question_about, source }
import ./model

// The fee on 1 January 2026, for a case that only gives `child = yes`.
fn fee(provisions: [Str]) -> Text {
  declarations = "value fee: money\nvalue base: number\nfact child: yes or no\nfact income: money"
  asked = question([declarations, source(provisions)], "child = yes")
  describe(final_outcome(asked.on_day(january(1))), :money)
}

const general: Str = "provision 1; from 2020-01-01; then fee = base"
const base: Str = "provision B; from 2020-01-01; then base = 100"

test "an exception can build on another value" {
  half = "provision 2; from 2020-01-01; overrides 1; when child; then fee = base / 2"
  expect fee([general, base, half]) == "50.00" and fee([half, base, general]) == "50.00"
}

test "an exception defeats a new version whose label was pasted with a no-break space" {
  expect fee([
    "provision reg 3; from 2020-01-01; through 2024-12-31; then fee = 100",
    "provision reg\u{a0}3; from 2025-01-01; then fee = 120",
    "provision reg 4; from 2020-01-01; overrides reg 3; when child; then fee = 5",
  ]) == "5.00"
}

test "a conflict over a value only matters where that value is needed" {
  rival = "provision C; from 2020-01-01; then base = 90"
  expect fee([general, base, rival]) == "provisions conflict over base"
  expect fee([general, base, rival, "provision 2; from 2020-01-01; overrides 1; then fee = 0"])
    == "0.00"
}

test "a missing fact is never assumed" {
  waiver = "provision 2; from 2020-01-01; overrides 1; when income < 10; then fee = 0"
  expect fee([general, base, waiver]) == "the case doesn't give income"
  expect fee([general, base, waiver, "provision 3; from 2020-01-01; overrides 2; then fee = 7"])
    == "7.00"
}

test "a conflict isn't hidden by a missing fact or a failed formula that can't settle it" {
  rival = "provision 2; from 2020-01-01; then fee = 20"
  bystander = each(
    "provision 3; from 2020-01-01; when income < 10; then fee = 0",
    "provision 3; from 2020-01-01; then fee = income",
    "provision 3; from 2020-01-01; then fee = 1 / 0",
  )
  expect fee([general, base, rival, bystander]) == "provisions conflict over fee"
}

test "a fee is never rounded by accident, or negative" {
  rule = "which isn't money (0 or more, with at most two decimal places)"
  expect fee([base, "provision 1; from 2020-01-01; then fee = base / 3"])
    == "fee would be 100/3, {rule}"
  expect fee([base, "provision 1; from 2020-01-01; then fee = 5 - base"])
    == "fee would be -95.00, {rule}"
  expect fee([base, "provision 1; from 2020-01-01; then fee = round(base / 3, 0.01)"]) == "33.33"
}

test "outside its dates, a provision can't even block an answer" {
  dates = each("from 2026-01-02", "from 2020-01-01; through 2025-12-31")
  expect fee([
    general,
    base,
    "provision 2; {dates}; overrides 1; when income > 0; then fee = 1 / 0",
  ]) == "100.00"
}

test "the answer and its citations match the model's, in any order of the file" (
  seed: u64,
  may_reverse: Bool,
  has_last_resorts: Bool,
) {
  var rng = random.new(seed), world = model.random_world(edit rng, may_reverse, has_last_resorts)
  for name in [model.Name.fee, :fee, :rate, :base] {
    rng.shuffle(edit world.file)
    asked = question_about(world, name)
    paragraphs = asked.book.definitions[asked.target].paragraphs
    for number in 1..=model.last_day {
      settled = on_day(asked.book, asked.case, asked.target, january(number))
      cited = target_of(settled).ruling.standing.map(at => copy paragraphs[at].label)
      expect describe(final_outcome(settled)) == world.on(number).described(name)
      expect cited == world.on(number).standing(name).map(rule => copy rule.label)
    }
  }
}

test "a last resort changes no answer, and gives one only in place of a gap" (
  seed: u64,
  may_reverse: Bool,
) {
  var rng = random.new(seed)
  world = model.random_world(edit rng, may_reverse, true)
  var file = world.file.filter(rule => rule.condition is not :otherwise or rng.below(3) == 0)
  labels = file.map(rule => copy rule.label)
  for edit rule in file { rule.names.retain(label => labels.has(label)) }

  name = each(model.Name.all)
  (asked, bare) = (question_about(world, name), question_about(model.World { ..world, file }, name))
  for number in 1..=model.last_day {
    without = bare.on_day(january(number))
    has_gap = without.any(settled => settled.ruling.outcome is :unknown(:no_provision(_)))
    outcome = final_outcome(asked.on_day(january(number)))
    if final_outcome(without) is :known(_) { expect outcome == final_outcome(without) }
    if not has_gap {
      expect (outcome is :known(_)) == (final_outcome(without) is :known(_))
    }
  }
}

const last_resort: Str = "provision L; from 2020-01-01; otherwise; then fee = 50"

// The fee with the last resort, which has to be the same whether that comes first or last.
fn fee_with_last_resort(others: [Str]) -> Text {
  found = fee([last_resort, source(others)])
  expect fee([source(others), last_resort]) == found
  found
}

test "a last resort fills a gap" {
  expect fee_with_last_resort([
    each(
      "",
      "provision 1; from 2020-01-01; overrides L; when not child; then fee = 1",
      "provision 1; from 2020-01-01; when not child and income > 0; then fee = 1",
      "provision 1; from 2026-01-02; then fee = 1",
    ),
  ]) == "50.00"
}

test "a last resort gives way to any provision that applies, named or not" {
  names = each("", "; overrides L")
  expect fee_with_last_resort(["provision 1; from 2020-01-01{names}; then fee = 1"]) == "1.00"
  expect fee_with_last_resort([
    "provision 1; from 2020-01-01{names}; when income > 0; then fee = 1",
    "provision 2; from 2020-01-01; overrides 1; then fee = 2",
  ]) == "2.00"
}

test "a last resort doesn't cover up a conflict, a missing fact or a failure" {
  first = "provision 1; from 2020-01-01"
  expect fee_with_last_resort([
    "{first}; then fee = 1",
    "provision 2; from 2020-01-01; then fee = 2",
  ]) == "provisions conflict over fee"
  expect fee_with_last_resort([
    first + each("; when income > 0; then fee = 50", "; then fee = income"),
  ]) == "the case doesn't give income"
  expect fee_with_last_resort([
    first + each("; when 1 / 0 > 0; then fee = 1", "; then fee = 1 / 0"),
  ]) == "a formula divides by zero"
  expect fee_with_last_resort([general]) == "no provision for base applies"
}

test "a last resort's own formula only matters if it applies" {
  failing = "provision L; from 2020-01-01; otherwise; then fee = 1 / 0"
  expect fee([failing]) == "a formula divides by zero"
  expect fee([failing, general, base]) == "100.00"
  expect fee([failing, "provision 1; from 2020-01-01; when income > 0; then fee = 1"])
    == "the case doesn't give income"
}

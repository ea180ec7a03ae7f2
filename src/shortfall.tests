import random
import ./blame { blamed, day_made }
import ./changes { general, new_base, old_base }
import ./helpers { day, describe, january, question, source }
import ./history { Delayed, events }
import ./model

fn delayed(asked: Question, start: Date, end: Date) -> List<Delayed> {
  events(asked, start, end)
    .filter_map(event => if event is :delayed(late) { some(copy late) } else { none })
}

// What the fee would have been in 2026 without the amendments that only told later.
fn late_story(provisions: [Str]) -> Text? {
  asked = question(["value fee: number", "value base: number", source(provisions)])
  (start, end) = (day("2026-01-01"), day("2026-12-31"))
  found = delayed(asked, start, end)
  expect found.size <= 1
  late = try found.first()
  "{describe(late.result_without)} without {blamed(asked, late.remedy.amendments).join(" ")}"
}

test "an amendment that only tells later is still named" {
  expect late_story([general, old_base, new_base]) is none

  waiver = "provision W; from 2020-01-01; through 2026-06-30; overrides G; then fee = 0"
  expect late_story([general, old_base, new_base, waiver]) == "100 without B"

  expect late_story([
    "provision G; from 2020-01-01; then fee = 100",
    "provision C; from 2020-01-01; through 2026-03-31; overrides G; when today < 2030-01-01; then fee = 50",
    "provision C; from 2026-04-01; overrides G; when today < 2026-08-15; then fee = 50",
  ]) == "50 without C"
}

test "a later amendment isn't left out on the strength of another that's left out too" {
  late = "overrides G; when today > 2026-09-01"
  asked = question([
    "value fee: number",
    "value base: number",
    "provision G; from 2020-01-01; then fee = 100",
    "provision B; from 2020-01-01; through 2026-01-31; then base = 0",
    "provision B; from 2026-02-01; through 2026-02-28; then base = 1",
    "provision B; from 2026-03-01; then base = 2",
    "provision E; from 2026-04-01; through 2026-04-30; {late}; then fee = min(base + 1, 3)",
    "provision E; from 2026-05-01; {late}; then fee = min(base + 2, 3)",
  ])
  (start, end) = (day("2026-01-01"), day("2026-12-31"))
  [found] = delayed(asked, start, end) else panic("the fee falls to 3")
  expect blamed(asked, found.remedy.amendments) == ["B", "E", "E"]
}

test "of a paragraph's amendments that tell later, none that are named cancel out" {
  // The exception's fee from each day in turn, where 100 means that it isn't in force.
  choices = [100, 50, 40]
  fees = [each(choices), each(choices), each(choices), each(choices), each(choices)]
  var rules = "value fee: number\nprovision G; from 2020-01-01; then fee = 100"
  for at, fee in fees {
    last = if at == fees.size - 1 { model.last_day } else { at + 1 }
    if fee == 100 { continue }
    rules.add("\nprovision E; from {january(at + 1)}; through {january(last)}; overrides G")
    rules.add("; when today > {january(fees.size)}; then fee = {fee}")
  }

  asked = question([rules])
  (start, end) = (january(1), january(model.last_day))
  var reached: List<Int> = [fees[0]]
  for late in delayed(asked, start, end) {
    for step in late.remedy.amendments { reached.push(fees[day_made(asked, step).day - 1]) }
  }

  expect reached.last() == fees.last()
  expect Set.of(reached).size == reached.size
}

test "a version that's named for a birthday's discount would have begun it on no other day" {
  // Each day in turn has a new version of the discount, with the day that it begins and its fee.
  (earlier, birthday, later) = ("2026-03-01", "2026-09-01", "2031-09-01")
  choices = [earlier, birthday, later].flat_map(begins => [(begins, 50), (begins, 40)])
  versions = [each(choices), each(choices), each(choices), each(choices), (birthday, 50)]
  var rules = "value fee: number\nprovision G; from 2020-01-01; then fee = 100"
  for at, (begins, fee) in versions {
    rules.add("\nprovision E; from {january(at + 1)}; overrides G; when today >= {begins}")
    rules.add("; then fee = {fee}")
    if at < versions.size - 1 { rules.add("; through {january(at + 1)}") }
  }

  asked = question([rules])
  for late in delayed(asked, january(1), day("2026-12-31")) {
    if late.checkpoint.dated != day(birthday) { continue }
    made = late.remedy.amendments.map(step => day_made(asked, step).day - 1)
    expect made.last() is some(last) and versions[last] == (birthday, 50)
    for at in made {
      expect versions[at].0 == birthday and versions[at] != versions[at - 1]
    }
  }
}

// A paragraph that has its `before` lines until the day `made`, and its `after` lines from then on.
// It's also enacted afresh on the day `reworded`.
fn amended_paragraph(label: Str, before: Str, after: Str, made: Int, reworded: Int) -> Text {
  starts = Set.of([1, made, reworded]).keys().sorted()
  var text = ""
  for at, first in starts {
    text.add(
      "\nprovision {label}; from {january(first)}; {if first < made { before } else { after }}"
    )
    if starts.get(at + 1) is some(next) { text.add("; through {january(next - 1)}") }
  }

  text
}

test "of several amendments that would each do, the one that took effect first is listed" (
  seed: u64,
) {
  // While the fee is waived, it comes down from 110 to 100 in up to four ways.
  ways = [
    ("then fee = 100 + base", "then fee = 100"),
    ("then base = extra", "then base = 0"),
    ("then extra = 10", "then extra = 0"),
    ("overrides A; when no; then fee = 100", "overrides A; then fee = 100"),
  ]
  labels = ["A", "B", "C", "D"]
  var rng = random.new(seed), days: List<Int> = [2, 3, 4, 5, 6, 7, 30, 31]
  rng.shuffle(edit days)
  var rules = "value fee: number\nvalue base: number\nvalue extra: number"
  rules.add("\nprovision W; from 2020-01-01; through {january(7)}; overrides A, D; then fee = 0")
  for at, (before, after) in ways {
    rules.add(amended_paragraph(labels[at], before, after, days[at], 1 + rng.below(7)))
  }

  asked = question([rules])
  [late] = delayed(asked, january(1), january(8)) else panic("the waiver ends once")
  first = days[..4].find_min_by(made => made) else panic("there are four")
  expect blamed(asked, late.remedy.amendments) == [labels[first]]
  expect day_made(asked, late.remedy.amendments[0]) == january(days[first])
}

test "of two amendments that would each do, the first is listed though the second repealed it" {
  waiver = "provision W; from 2020-01-01; through 2026-06-30; overrides G; then fee = 0"
  expect late_story([
    waiver,
    "provision G; from 2020-01-01; through 2026-04-30; then fee = 100 + base",
    "provision G; from 2026-05-01; then fee = 100",
    old_base,
    "provision B; from 2026-04-01; through 2026-04-30; then base = 0",
  ]) == "200 without B"
}

test "a discount that's renumbered is listed under its first label to begin it on the day" {
  (earlier, birthday) = ("2026-03-01", "2026-09-01")
  begins = [each(earlier, birthday), each(earlier, birthday), each(earlier, birthday), birthday]
  labels = each(["A", "B", "C", "D"], ["D", "C", "B", "A"])
  var rules = "provision G; from 2020-01-01; then fee = 100"
  for at, label in labels {
    rules.add("\nprovision {label}; from {january(at + 2)}; overrides G")
    rules.add("; when today >= {begins[at]}; then fee = 50")
    if at < labels.size - 1 { rules.add("; through {january(at + 2)}") }
  }

  first = (begins.find_last_where(each => each != birthday) else -1) + 1
  expect late_story([rules]) == "100 without {labels[first]}"
}

test "an earlier amendment that only gives the result by chance isn't listed for one that's needed" {
  expect late_story([
    "provision W; from 2020-01-01; through 2026-06-30; overrides G, F; then fee = 0",
    "{general}; through 2026-05-31",
    "provision G; from 2026-06-01; then fee = base * 2",
    old_base,
    new_base,
    "provision F; from 2026-05-01; overrides G; then fee = 120",
  ]) == "100 without F"
}

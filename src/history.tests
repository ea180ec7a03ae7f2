import random
import ./blame {
  blamed, day_made, days_amended, decisive_labels, expect_no_scapegoat, expect_to_blame, labels_of,
}
import ./changes { general, new_base, old_base }
import ./helpers { day, describe, january, question, question_about, source }
import ./model { World }
import ./rare_worlds

fn delayed(asked: Question, start: Date, end: Date) -> List<Delayed> {
  events(asked, start, end)
    .filter_map(event => if event is :delayed(late) { some(copy late) } else { none })
}

// What the fee would have been in 2026 without the amendments that only told later.
fn late_story(provisions: [Str]) -> Text? {
  asked = question(["value fee: number", "value base: number", source(provisions)])
  (start, end) = (day("2026-01-01"), day("2026-12-31"))
  found = delayed(asked, start, end)
  expect found.size <= 1
  late = try found.first()
  "{describe(late.result_without)} without {blamed(asked, late.remedy.amendments).join(" ")}"
}

test "an amendment that only tells later is still named" {
  expect late_story([general, old_base, new_base]) is none

  waiver = "provision W; from 2020-01-01; through 2026-06-30; overrides G; then fee = 0"
  expect late_story([general, old_base, new_base, waiver]) == "100 without B"

  expect late_story([
    "provision G; from 2020-01-01; then fee = 100",
    "provision C; from 2020-01-01; through 2026-03-31; overrides G; when today < 2030-01-01; then fee = 50",
    "provision C; from 2026-04-01; overrides G; when today < 2026-08-15; then fee = 50",
  ]) == "50 without C"
}

test "a later amendment isn't left out on the strength of another that's left out too" {
  late = "overrides G; when today > 2026-09-01"
  asked = question([
    "value fee: number",
    "value base: number",
    "provision G; from 2020-01-01; then fee = 100",
    "provision B; from 2020-01-01; through 2026-01-31; then base = 0",
    "provision B; from 2026-02-01; through 2026-02-28; then base = 1",
    "provision B; from 2026-03-01; then base = 2",
    "provision E; from 2026-04-01; through 2026-04-30; {late}; then fee = min(base + 1, 3)",
    "provision E; from 2026-05-01; {late}; then fee = min(base + 2, 3)",
  ])
  (start, end) = (day("2026-01-01"), day("2026-12-31"))
  [found] = delayed(asked, start, end) else panic("the fee falls to 3")
  expect blamed(asked, found.remedy.amendments) == ["B", "E", "E"]
}

test "of a paragraph's amendments that tell later, none that are named cancel out" {
  // The exception's fee from each day in turn, where 100 means that it isn't in force.
  choices = [100, 50, 40]
  fees = [each(choices), each(choices), each(choices), each(choices), each(choices)]
  var rules = "value fee: number\nprovision G; from 2020-01-01; then fee = 100"
  for at, fee in fees {
    last = if at == fees.size - 1 { model.last_day } else { at + 1 }
    if fee == 100 { continue }
    rules.add("\nprovision E; from {january(at + 1)}; through {january(last)}; overrides G")
    rules.add("; when today > {january(fees.size)}; then fee = {fee}")
  }

  asked = question([rules])
  (start, end) = (january(1), january(model.last_day))
  var reached: List<Int> = [fees[0]]
  for late in delayed(asked, start, end) {
    for step in late.remedy.amendments { reached.push(fees[day_made(asked, step).day - 1]) }
  }

  expect reached.last() == fees.last()
  expect Set.of(reached).size == reached.size
}

test "a version that's named for a birthday's discount would have begun it on no other day" {
  // Each day in turn has a new version of the discount, with the day that it begins and its fee.
  (earlier, birthday, later) = ("2026-03-01", "2026-09-01", "2031-09-01")
  choices = [earlier, birthday, later].flat_map(begins => [(begins, 50), (begins, 40)])
  versions = [each(choices), each(choices), each(choices), each(choices), (birthday, 50)]
  var rules = "value fee: number\nprovision G; from 2020-01-01; then fee = 100"
  for at, (begins, fee) in versions {
    rules.add("\nprovision E; from {january(at + 1)}; overrides G; when today >= {begins}")
    rules.add("; then fee = {fee}")
    if at < versions.size - 1 { rules.add("; through {january(at + 1)}") }
  }

  asked = question([rules])
  for late in delayed(asked, january(1), day("2026-12-31")) {
    if late.checkpoint.dated != day(birthday) { continue }
    made = late.remedy.amendments.map(step => day_made(asked, step).day - 1)
    expect made.last() is some(last) and versions[last] == (birthday, 50)
    for at in made {
      expect versions[at].0 == birthday and versions[at] != versions[at - 1]
    }
  }
}

// A paragraph that has its `before` lines until the day `made`, and its `after` lines from then on.
// It's also enacted afresh on the day `reworded`.
fn amended_paragraph(label: Str, before: Str, after: Str, made: Int, reworded: Int) -> Text {
  starts = Set.of([1, made, reworded]).keys().sorted()
  var text = ""
  for at, first in starts {
    text.add(
      "\nprovision {label}; from {january(first)}; {if first < made { before } else { after }}"
    )
    if starts.get(at + 1) is some(next) { text.add("; through {january(next - 1)}") }
  }

  text
}

test "of several amendments that would each do, the one that took effect first is listed" (
  seed: u64,
) {
  // While the fee is waived, it comes down from 110 to 100 in up to four ways.
  ways = [
    ("then fee = 100 + base", "then fee = 100"),
    ("then base = extra", "then base = 0"),
    ("then extra = 10", "then extra = 0"),
    ("overrides A; when no; then fee = 100", "overrides A; then fee = 100"),
  ]
  labels = ["A", "B", "C", "D"]
  var rng = random.new(seed), days: List<Int> = [2, 3, 4, 5, 6, 7, 30, 31]
  rng.shuffle(edit days)
  var rules = "value fee: number\nvalue base: number\nvalue extra: number"
  rules.add("\nprovision W; from 2020-01-01; through {january(7)}; overrides A, D; then fee = 0")
  for at, (before, after) in ways {
    rules.add(amended_paragraph(labels[at], before, after, days[at], 1 + rng.below(7)))
  }

  asked = question([rules])
  [late] = delayed(asked, january(1), january(8)) else panic("the waiver ends once")
  first = days[..4].find_min_by(made => made) else panic("there are four")
  expect blamed(asked, late.remedy.amendments) == [labels[first]]
  expect day_made(asked, late.remedy.amendments[0]) == january(days[first])
}

test "of two amendments that would each do, the first is listed though the second repealed it" {
  waiver = "provision W; from 2020-01-01; through 2026-06-30; overrides G; then fee = 0"
  expect late_story([
    waiver,
    "provision G; from 2020-01-01; through 2026-04-30; then fee = 100 + base",
    "provision G; from 2026-05-01; then fee = 100",
    old_base,
    "provision B; from 2026-04-01; through 2026-04-30; then base = 0",
  ]) == "200 without B"
}

test "a discount that's renumbered is listed under its first label to begin it on the day" {
  (earlier, birthday) = ("2026-03-01", "2026-09-01")
  begins = [each(earlier, birthday), each(earlier, birthday), each(earlier, birthday), birthday]
  labels = each(["A", "B", "C", "D"], ["D", "C", "B", "A"])
  var rules = "provision G; from 2020-01-01; then fee = 100"
  for at, label in labels {
    rules.add("\nprovision {label}; from {january(at + 2)}; overrides G")
    rules.add("; when today >= {begins[at]}; then fee = 50")
    if at < labels.size - 1 { rules.add("; through {january(at + 2)}") }
  }

  first = (begins.find_last_where(each => each != birthday) else -1) + 1
  expect late_story([rules]) == "100 without {labels[first]}"
}

test "an earlier amendment that only gives the result by chance isn't listed for one that's needed" {
  expect late_story([
    "provision W; from 2020-01-01; through 2026-06-30; overrides G, F; then fee = 0",
    "{general}; through 2026-05-31",
    "provision G; from 2026-06-01; then fee = base * 2",
    old_base,
    new_base,
    "provision F; from 2026-05-01; overrides G; then fee = 120",
  ]) == "100 without F"
}

// Expects that no listed paragraph could give way to one whose amendments were all made before it.
fn expect_none_sooner(unamended: World, asked: Question, late: Delayed, law_day: Int) {
  listed = labels_of(asked, late.remedy.differences)

  // A repealed paragraph that has taken one's place was judged under another law.
  if not blamed(asked, late.remedy.amendments).all(label => listed.has(label)) { return }

  actual = unamended.amended(listed, law_day).described()
  decisive = decisive_labels(unamended, law_day)
  for rival in model.Name.all.flat_map(name => unamended.labels(name)) {
    made = days_amended(unamended, rival, law_day).last() else continue
    for step in late.remedy.amendments {
      label = blamed(asked, [step])[0]
      if made >= day_made(asked, step).day or listed.has(rival) { continue }
      if decisive.has(label) and not decisive.has(rival) { continue }
      swapped = listed.filter(other => other != label) + [rival]
      expect unamended.amended(swapped, law_day).described() != actual
    }
  }
}

fn with_steps(take world: World, asked: Question, steps: [Amendment]) -> World {
  for step in steps {
    world = world.amended(blamed(asked, [step]), day_made(asked, step).day)
  }

  world
}

// Expects that none of these versions, had it stayed in force, would have ended the old result
// early.
fn expect_none_early(world: World, asked: Question, steps: [Amendment], change: Change) {
  for step in steps {
    kept = with_steps(world.on(change.since.day), asked, [step])
    expect kept.described() == describe(change.before)
  }
}

fn expect_all_explained(world: World) {
  asked = question_about(world)
  (start, end) = (january(2), january(model.last_day))
  var named = world.on(2), passing: Change? = none
  told = events(asked, start, end)
  for at, event in told {
    if event is :delayed(late) {
      named.today = late.checkpoint.today.day

      // A change through time comes before its day's amendments.
      var law_day = late.checkpoint.dated.day
      if passing is some(change) and change.day == late.checkpoint.dated {
        law_day -= 1
        expect_none_early(world, asked, late.remedy.amendments, change)
      }

      // A list is only about a later day than its date if that's what the next change starts from.
      if late.checkpoint.today != late.checkpoint.dated {
        some(:change(next)) = told.get(at + 1) else panic("it comes before a change")
        expect next.since == late.checkpoint.dated and next.day == late.checkpoint.today
        expect world.on(law_day).described() != describe(next.before)
      }

      actual = World { ..world.on(law_day), today: named.today }.described()
      expect named.described() == describe(late.result_without)
        and not late.remedy.differences.is_empty()
      expect_to_blame(named, labels_of(asked, late.remedy.differences), law_day)
      expect_no_scapegoat(
        named,
        labels_of(asked, late.remedy.differences),
        law_day,
        is_delayed: true,
      )
      expect_none_sooner(named, asked, late, law_day)

      // The steps are what's printed, so they too have to be enough, with no paragraph to spare.
      expect with_steps(named, asked, late.remedy.amendments).described() == actual
      for step in late.remedy.amendments {
        expect start < day_made(asked, step) <= january(law_day)
        others =
          late.remedy.amendments.filter(other => other.difference.place != step.difference.place)
        expect with_steps(named, asked, others).described() != actual
      }
    }

    named = with_steps(named, asked, event.named())
    passing = none
    if event is :change(change) and change.amendments.is_empty() { passing = change }
  }

  named.today = model.last_day
  expect named.described() == world.on(model.last_day).described()
}

test "all the amendments that are named turn the first day's result into the last's" (
  seed: u64,
  may_reverse: Bool,
  has_last_resorts: Bool,
) {
  expect_all_explained(model.world_from(seed, may_reverse, has_last_resorts))
}

test "the named amendments give the last day's result in each of the first 2,000 worlds" {
  set_time_limit(120s)
  may_reverse = each(false, true)
  has_last_resorts = each(false, true)
  for seed in 0..2000 {
    expect_all_explained(model.world_from(u64(seed), may_reverse, has_last_resorts))
  }
}

test "a list is right where paragraphs are amended twice, and only tell later" {
  expect_all_explained(rare_worlds.amended_twice)
}

test "a list is right where a sooner amendment would do, but not with the others of its time" {
  expect_all_explained(rare_worlds.sooner_rival)
}

test "a list is right where two repealed paragraphs only bring the change on its day together" {
  expect_all_explained(rare_worlds.repealed_pair)
}

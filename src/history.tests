import random
import ./helpers { day, describe, january, question_about, source }
import ./model { World }
import ./facts

fn question(rules: Str, case: Str) -> Question {
  book = rulebook.parse(rules)
  given = facts.parse(case, book.facts)
  Question { book, case: given, target: 0 }
}

fn blamed(asked: Question, amendments: [Amendment]) -> List<Text> {
  amendments.map(
    each => copy asked.book.definitions[each.place.definition].paragraphs[each.place.paragraph].label
  )
}

// How the fee changed over 2026.
fn story(provisions: [Str]) -> List<Text> {
  asked = question(source(["value fee: number", "value base: number", source(provisions)]), "")
  changes(asked, day("2026-01-01"), day("2026-12-31")).map(change => {
    outcomes = "{describe(change.before)} to {describe(change.after)}"
    "{change.since}..{change.day}: {outcomes} [{blamed(asked, change.amendments).join(" ")}]"
  })
}

const general: Str = "provision G; from 2020-01-01; then fee = base"
const old_base: Str = "provision B; from 2020-01-01; through 2026-03-31; then base = 100"
const new_base: Str = "provision B; from 2026-04-01; then base = 120"

test "an amendment to a value that the result uses is blamed" {
  expect story([general, old_base, new_base]) == ["2026-03-31..2026-04-01: 100 to 120 [B]"]
  expect story([general, old_base])
    == ["2026-03-31..2026-04-01: 100 to no provision for base applies [B]"]
}

test "an amendment that a waiver hides isn't blamed until it shows" {
  waiver = "provision W; from 2026-04-01; through 2026-06-30; overrides G; then fee = 0"
  expect story([general, old_base, new_base, waiver])
    == ["2026-03-31..2026-04-01: 100 to 0 [W]", "2026-06-30..2026-07-01: 0 to 120 [W]"]
}

test "amendments that are both needed are both blamed" {
  waiver = "provision W; from 2020-01-01; through 2026-03-31; overrides G; then fee = 0"
  expect story([general, old_base, new_base, waiver]) == ["2026-03-31..2026-04-01: 0 to 120 [W B]"]
}

test "of two that would each do, the one that prevails is blamed" {
  (upper, lower) = each(("X", "Y"), ("Y", "X"))
  expect story([
    "provision G; from 2020-01-01; then fee = 100",
    "provision {lower}; from 2026-04-01; overrides G; then fee = 0",
    "provision {upper}; from 2026-04-01; overrides G, {lower}; then fee = 0",
  ]) == ["2026-03-31..2026-04-01: 100 to 0 [{upper}]"]
}

test "where one last resort takes over from another, the repeal is blamed too" {
  expect story([
    "provision A; from 2020-01-01; through 2026-03-31; otherwise; then fee = 50",
    "provision B; from 2026-04-01; otherwise; then fee = 55",
  ]) == ["2026-03-31..2026-04-01: 50 to 55 [A B]"]
}

test "an amendment isn't blamed for what it would have done without the day's others" {
  second_waiver = each("", "provision 1A; from 2026-04-01; overrides 4; then fee = 0")
  asked = question(
    source([
      "value fee: number\nvalue age_limit: number\nvalue income_limit: number",
      "fact age: number\nfact income: number",
      "provision 1; from 2020-01-01; through 2026-03-31; then age_limit = 25",
      "provision 1; from 2026-04-01; then age_limit = 18",
      "provision 2; from 2026-04-01; overrides 4; then fee = 0",
      second_waiver,
      "provision 3; from 2020-01-01; through 2026-03-31; then income_limit = 10",
      "provision 3; from 2026-04-01; then income_limit = 20",
      "provision 4; from 2020-01-01; then fee = 100",
      "provision 5; from 2020-01-01; overrides 4; when age < age_limit and income < income_limit; then fee = 0",
    ]),
    "age = 20\nincome = 15",
  )
  found = changes(asked, day("2026-01-01"), day("2026-12-31"))
  expect found.map(change => blamed(asked, change.amendments)) == [["2"]]
}

test "a new rate that the applicant doesn't pay isn't blamed in place of the one that they do" {
  label = each("A", "Z")
  flat = "provision {label}; from 2026-04-01; overrides G; then fee = 120"
  expect story([general, old_base, new_base, flat])
    == ["2026-03-31..2026-04-01: 100 to 120 [{label}]"]
}

test "no amendment is blamed for the passing of time" {
  for (birthday, eve) in [("2026-04-01", "2026-03-31"), ("2026-02-10", "2026-02-09")] {
    child = "provision C; from 2020-01-01; overrides G; when today < {birthday}; then fee = 50"
    expect story([general, old_base, new_base, child])
      == ["{eve}..{birthday}: 50 to 100 []", "2026-03-31..2026-04-01: 100 to 120 [B]"]
  }

  expect story([
    "provision G; from 2020-01-01; through 9999-12-31; then fee = days_between(2026-01-01, today)",
  ]) == ["2026-01-01..2026-12-31: 0 to 364 []"]
}

fn delayed(asked: Question, start: Date, end: Date) -> List<Delayed> {
  events(asked, start, end)
    .filter_map(event => if event is :delayed(late) { some(copy late) } else { none })
}

// What the fee would have been in 2026 without the amendments that only told later.
fn late_story(provisions: [Str]) -> Text? {
  asked = question(source(["value fee: number", "value base: number", source(provisions)]), "")
  (start, end) = (day("2026-01-01"), day("2026-12-31"))
  found = delayed(asked, start, end)
  expect found.size <= 1
  late = try found.first()
  "{describe(late.without)} without {blamed(asked, late.steps).join(" ")}"
}

test "an amendment that only tells later is still named" {
  expect late_story([general, old_base, new_base]) is none

  waiver = "provision W; from 2020-01-01; through 2026-06-30; overrides G; then fee = 0"
  expect late_story([general, old_base, new_base, waiver]) == "100 without B"

  expect late_story([
    "provision G; from 2020-01-01; then fee = 100",
    "provision C; from 2020-01-01; through 2026-03-31; overrides G; when today < 2030-01-01; then fee = 50",
    "provision C; from 2026-04-01; overrides G; when today < 2026-08-15; then fee = 50",
  ]) == "50 without C"
}

test "a later amendment isn't left out on the strength of another that's left out too" {
  late = "overrides G; when today > 2026-09-01"
  asked = question(
    source([
      "value fee: number",
      "value base: number",
      "provision G; from 2020-01-01; then fee = 100",
      "provision B; from 2020-01-01; through 2026-01-31; then base = 0",
      "provision B; from 2026-02-01; through 2026-02-28; then base = 1",
      "provision B; from 2026-03-01; then base = 2",
      "provision E; from 2026-04-01; through 2026-04-30; {late}; then fee = min(base + 1, 3)",
      "provision E; from 2026-05-01; {late}; then fee = min(base + 2, 3)",
    ]),
    "",
  )
  (start, end) = (day("2026-01-01"), day("2026-12-31"))
  [found] = delayed(asked, start, end) else panic("the fee falls to 3")
  expect blamed(asked, found.steps) == ["B", "E", "E"]
}

test "of a paragraph's amendments that tell later, none that are named cancel out" {
  // The exception's fee from each day in turn, where 100 means that it isn't in force.
  choices = [100, 50, 40]
  fees = [each(choices), each(choices), each(choices), each(choices), each(choices)]
  var rules = "value fee: number\nprovision G; from 2020-01-01; then fee = 100"
  for at, fee in fees {
    last = if at == fees.size - 1 { model.last_day } else { at + 1 }
    if fee == 100 { continue }
    rules.add("\nprovision E; from {january(at + 1)}; through {january(last)}; overrides G")
    rules.add("; when today > {january(fees.size)}; then fee = {fee}")
  }

  asked = question(source([rules]), "")
  (start, end) = (january(1), january(model.last_day))
  var reached: List<Int> = [fees[0]]
  for late in delayed(asked, start, end) {
    for step in late.steps { reached.push(fees[day_made(asked, step).day - 1]) }
  }

  expect reached.last() == fees.last()
  expect Set.of(reached).size == reached.size
}

test "a version that's named for a birthday's discount would have begun it on no other day" {
  // Each day in turn has a new version of the discount, with the day that it begins and its fee.
  (earlier, birthday, later) = ("2026-03-01", "2026-09-01", "2031-09-01")
  choices = [earlier, birthday, later].flat_map(begins => [(begins, 50), (begins, 40)])
  versions = [each(choices), each(choices), each(choices), each(choices), (birthday, 50)]
  var rules = "value fee: number\nprovision G; from 2020-01-01; then fee = 100"
  for at, (begins, fee) in versions {
    rules.add("\nprovision E; from {january(at + 1)}; overrides G; when today >= {begins}")
    rules.add("; then fee = {fee}")
    if at < versions.size - 1 { rules.add("; through {january(at + 1)}") }
  }

  asked = question(source([rules]), "")
  for late in delayed(asked, january(1), day("2026-12-31")) {
    if late.day != day(birthday) { continue }
    made = late.steps.map(step => day_made(asked, step).day - 1)
    expect made.last() is some(last) and versions[last] == (birthday, 50)
    for at in made {
      expect versions[at].0 == birthday and versions[at] != versions[at - 1]
    }
  }
}

// A paragraph that has its `before` lines until the day `made`, and its `after` lines from then on.
// It's also enacted afresh on the day `reworded`.
fn amended_paragraph(label: Str, before: Str, after: Str, made: Int, reworded: Int) -> Text {
  starts = Set.of([1, made, reworded]).keys().sorted()
  var text = ""
  for at, first in starts {
    text.add(
      "\nprovision {label}; from {january(first)}; {if first < made { before } else { after }}"
    )
    if starts.get(at + 1) is some(next) { text.add("; through {january(next - 1)}") }
  }

  text
}

test "of several amendments that would each do, the one that took effect first is listed" (
  seed: u64,
) {
  // While the fee is waived, it comes down from 110 to 100 in up to four ways.
  ways = [
    ("then fee = 100 + base", "then fee = 100"),
    ("then base = extra", "then base = 0"),
    ("then extra = 10", "then extra = 0"),
    ("overrides A; when no; then fee = 100", "overrides A; then fee = 100"),
  ]
  labels = ["A", "B", "C", "D"]
  var rng = random.new(seed), days: List<Int> = [2, 3, 4, 5, 6, 7, 30, 31]
  rng.shuffle(edit days)
  var rules = "value fee: number\nvalue base: number\nvalue extra: number"
  rules.add("\nprovision W; from 2020-01-01; through {january(7)}; overrides A, D; then fee = 0")
  for at, (before, after) in ways {
    rules.add(amended_paragraph(labels[at], before, after, days[at], 1 + rng.below(7)))
  }

  asked = question(source([rules]), "")
  [late] = delayed(asked, january(1), january(8)) else panic("the waiver ends once")
  first = days[..4].find_min_by(made => made) else panic("there are four")
  expect blamed(asked, late.steps) == [labels[first]]
  expect day_made(asked, late.steps[0]) == january(days[first])
}

test "the first is listed even if it was repealed as the second took effect" {
  waiver = "provision W; from 2020-01-01; through 2026-06-30; overrides G; then fee = 0"
  expect late_story([
    waiver,
    "provision G; from 2020-01-01; through 2026-04-30; then fee = 100 + base",
    "provision G; from 2026-05-01; then fee = 100",
    old_base,
    "provision B; from 2026-04-01; through 2026-04-30; then base = 0",
  ]) == "200 without B"
}

test "a discount that's renumbered is listed under its first label to begin it on the day" {
  (earlier, birthday) = ("2026-03-01", "2026-09-01")
  begins = [each(earlier, birthday), each(earlier, birthday), each(earlier, birthday), birthday]
  labels = each(["A", "B", "C", "D"], ["D", "C", "B", "A"])
  var rules = "provision G; from 2020-01-01; then fee = 100"
  for at, label in labels {
    rules.add("\nprovision {label}; from {january(at + 2)}; overrides G")
    rules.add("; when today >= {begins[at]}; then fee = 50")
    if at < labels.size - 1 { rules.add("; through {january(at + 2)}") }
  }

  first = (begins.find_last_where(each => each != birthday) else -1) + 1
  expect late_story([rules]) == "100 without {labels[first]}"
}

test "but one that only gives the result by chance isn't listed for one that the result needs" {
  expect late_story([
    "provision W; from 2020-01-01; through 2026-06-30; overrides G, F; then fee = 0",
    "{general}; through 2026-05-31",
    "provision G; from 2026-06-01; then fee = base * 2",
    old_base,
    new_base,
    "provision F; from 2026-05-01; overrides G; then fee = 120",
  ]) == "100 without F"
}

// Also expects that this is one amendment, and not several that have been run together.
fn day_made(asked: Question, amendment: Amendment) -> Date {
  paragraph =
    asked.book.definitions[amendment.place.definition].paragraphs[amendment.place.paragraph]
  for number in 2..=model.last_day {
    versions = (paragraph.version_on(january(number - 1)), paragraph.version_on(january(number)))
    if versions == (amendment.before, amendment.after) { return january(number) }
  }

  panic("no such amendment was made")
}

// Expects that bringing these labels up to `law_day` gives that law's result, and each is needed.
fn expect_to_blame(unamended: World, labels: [Text], law_day: Int) {
  actual = World { ..unamended.on(law_day), today: unamended.today }.described()
  expect unamended.amended(labels, law_day).described() == actual
  for label in labels {
    expect unamended.amended(labels.filter(other => other != label), law_day).described() != actual
  }
}

// The labels whose amendments the result under `law_day`'s law can't do without.
fn decisive_labels(unamended: World, law_day: Int) -> List<Text> {
  now = World { ..unamended.on(law_day), today: unamended.today }
  all = model.Name.all.flat_map(name => now.labels(name))
  all.filter(label => {
    unamended.amended(all.filter(other => other != label), law_day).described() != now.described()
  })
}

// The days on which the label's amendments were made, since the version that `unamended` has.
fn days_amended(unamended: World, label: Str, law_day: Int) -> List<Int> {
  var days = List<Int>()
  for number in 2..=law_day {
    was = unamended.on(number - 1).version(label)
    is_untold = not days.is_empty() or was == unamended.version(label)
    if is_untold and was != unamended.on(number).version(label) { days.push(number) }
  }

  if unamended.version(label) == unamended.on(law_day).version(label) { [] } else { days }
}

// Others may give the same result by chance. So they're only blamed if it takes more than the
// amendments that the new law can't do without, then the result's sources, and then all that's
// cited. In a list of delayed amendments, those last two give way to any that were made before
// them.
fn expect_no_scapegoat(unamended: World, labels: [Text], law_day: Int, is_delayed: Bool = false) {
  now = World { ..unamended.on(law_day), today: unamended.today }
  decisive = decisive_labels(unamended, law_day)
  sources = now.sources().map(rule => copy rule.label)
  cited = now.relied_on().flat_map(name => now.standing(name)).map(rule => copy rule.label)
  for likely in [decisive, decisive + sources, decisive + cited] {
    if unamended.amended(likely, law_day).described() != now.described() { continue }
    optional = likely.filter(label => not decisive.has(label))
    days = optional.flat_map(label => days_amended(unamended, label, law_day))
    for label in labels {
      expect likely.has(label)
        or (is_delayed and days.any(made => days_amended(unamended, label, law_day)[0] < made))
    }
  }
}

// Expects that no listed paragraph could give way to one whose amendments were all made before it.
fn expect_none_sooner(unamended: World, asked: Question, late: Delayed, law_day: Int) {
  listed = blamed(asked, late.amendments)

  // A repealed paragraph that has taken one's place was judged under another law.
  if not blamed(asked, late.steps).all(label => listed.has(label)) { return }

  actual = unamended.amended(listed, law_day).described()
  decisive = decisive_labels(unamended, law_day)
  for rival in model.Name.all.flat_map(name => unamended.labels(name)) {
    made = days_amended(unamended, rival, law_day).last() else continue
    for step in late.steps {
      label = blamed(asked, [step])[0]
      if made >= day_made(asked, step).day or listed.has(rival) { continue }
      if decisive.has(label) and not decisive.has(rival) { continue }
      swapped = listed.filter(other => other != label) + [rival]
      expect unamended.amended(swapped, law_day).described() != actual
    }
  }
}

fn expect_changes_explained(seed: u64, may_reverse: Bool, has_last_resorts: Bool) {
  var rng = random.new(seed)
  world = model.random_world(edit rng, may_reverse, has_last_resorts)
  start = 1 + rng.below(3)
  expect_right_changes(world, start, model.last_day - rng.below(6))
}

fn expect_right_changes(world: World, start: Int, end: Int) {
  asked = question_about(world)
  var found = changes(asked, january(start), january(end))
  found.retain(change => not change.amendments.is_empty())
  for number in start + 1..=end {
    unamended = World { ..world.on(number - 1), today: number }
    before = unamended.described()
    after = world.on(number).described()
    if before == after { continue }

    change = found.remove(0)
    expect change.since == january(number - 1) and change.day == january(number)
    expect describe(change.before) == before and describe(change.after) == after
    expect change.amendments.all(each => day_made(asked, each) == change.day)
    expect_to_blame(unamended, blamed(asked, change.amendments), number)
    expect_no_scapegoat(unamended, blamed(asked, change.amendments), number)
  }

  expect found.is_empty()
}

test "every change is found, and what's blamed is enough, with none to spare" (
  seed: u64,
  may_reverse: Bool,
  has_last_resorts: Bool,
) {
  expect_changes_explained(seed, may_reverse, has_last_resorts)
}

// Few worlds have an amendment that gives the day's result by chance.
test "the right amendments are blamed in each of the first 1,000 worlds" {
  set_time_limit(120s)
  may_reverse = each(false, true)
  has_last_resorts = each(false, true)
  for seed in 0..1000 {
    expect_changes_explained(u64(seed), may_reverse, has_last_resorts)
  }
}

test "the right amendments are blamed when a concession's limits move as waivers begin" {
  standard = model.Rule {
    label: "G",
    first: 1,
    last: 2,
    names: [],
    condition: :always,
    defines: :fee,
    amount: :fixed(2),
  }

  waiver = model.Rule { ..standard, names: ["G"], amount: :fixed(0) }
  (one, other) = (model.Test.above(:rate, 0), model.Test.above(:base, 0))
  condition = each(model.Condition.both(one, other), model.Condition.either(one, other))
  var file: List<model.Rule> = [standard, model.Rule { ..waiver, label: "C", condition }]
  for (label, defines) in [("A", model.Name.rate), (each("B", "Z"), model.Name.base)] {
    for number in 1..=2 {
      file.push(model.Rule {
        ..standard,
        label,
        first: number,
        last: number,
        defines,
        amount: :fixed(each(0, 1)),
      })
    }
  }

  for number in 0..each(0..3) {
    file.push(model.Rule { ..waiver, label: "W{number}", first: 2 })
  }

  expect_right_changes(World { file, case: model.Case { member: none, boats: none } }, 1, 2)
}

test "time is blamed for just what it did, and the changes join up" (
  seed: u64,
  may_reverse: Bool,
  has_last_resorts: Bool,
) {
  var rng = random.new(seed)
  world = model.random_world(edit rng, may_reverse, has_last_resorts)
  start = 1 + rng.below(3)
  end = model.last_day - rng.below(3)
  var reached = start, is_amended = true, outcome = world.on(start).described()
  for change in changes(question_about(world), january(start), january(end)) {
    // Two changes only share a day if time moves on, and then that day's amendments are made.
    is_same_day = not is_amended and not change.amendments.is_empty() and change.day.day == reached
    expect (is_same_day or reached <= change.since.day) and change.since.day < change.day.day <= end
    expect describe(change.before) == outcome and describe(change.after) != outcome
    if change.amendments.is_empty() {
      earlier = world.on(change.since.day)
      for number in change.since.day..change.day.day {
        expect World { ..earlier, today: number }.described() == world.on(number).described()
      }

      expect earlier.described() == outcome
      expect World { ..earlier, today: change.day.day }.described() == describe(change.after)

      // It's only left as a span of days if the result was something else again on one of them.
      between = List.filled_by(
        change.day.day - change.since.day - 1,
        at => world.on(change.since.day + 1 + at).described(),
      )
      expect between.is_empty()
        or between.any(other => other != outcome and other != describe(change.after))
    }

    reached = change.day.day
    is_amended = not change.amendments.is_empty()
    outcome = describe(change.after)
  }

  expect outcome == world.on(end).described()
}

fn with_steps(take world: World, asked: Question, steps: [Amendment]) -> World {
  for step in steps {
    world = world.amended(blamed(asked, [step]), day_made(asked, step).day)
  }

  world
}

// Expects that none of these versions, had it stayed in force, would have ended the old result
// early.
fn expect_none_early(world: World, asked: Question, steps: [Amendment], change: Change) {
  for step in steps {
    kept = with_steps(world.on(change.since.day), asked, [step])
    expect kept.described() == describe(change.before)
  }
}

fn expect_all_explained(seed: u64, may_reverse: Bool, has_last_resorts: Bool) {
  var rng = random.new(seed)
  world = model.random_world(edit rng, may_reverse, has_last_resorts)
  asked = question_about(world)
  (start, end) = (january(2), january(model.last_day))
  var named = world.on(2), passing: Change? = none
  told = events(asked, start, end)
  for at, event in told {
    if event is :delayed(late) {
      named.today = late.today.day

      // A change through time comes before its day's amendments.
      var law_day = late.day.day
      if passing is some(change) and change.day == late.day {
        law_day -= 1
        expect_none_early(world, asked, late.steps, change)
      }

      // A list is only about a later day than its date if that's what the next change starts from.
      if late.today != late.day {
        some(:change(next)) = told.get(at + 1) else panic("it comes before a change")
        expect next.since == late.day and next.day == late.today
        expect world.on(law_day).described() != describe(next.before)
      }

      actual = World { ..world.on(law_day), today: named.today }.described()
      expect named.described() == describe(late.without) and not late.amendments.is_empty()
      expect_to_blame(named, blamed(asked, late.amendments), law_day)
      expect_no_scapegoat(named, blamed(asked, late.amendments), law_day, is_delayed: true)
      expect_none_sooner(named, asked, late, law_day)

      // The steps are what's printed, so they too have to be enough, with no paragraph to spare.
      expect with_steps(named, asked, late.steps).described() == actual
      for step in late.steps {
        expect start < day_made(asked, step) <= january(law_day)
        others = late.steps.filter(other => other.place != step.place)
        expect with_steps(named, asked, others).described() != actual
      }
    }

    named = with_steps(named, asked, event.named())
    passing = none
    if event is :change(change) and change.amendments.is_empty() { passing = change }
  }

  named.today = model.last_day
  expect named.described() == world.on(model.last_day).described()
}

test "all the amendments that are named turn the first day's result into the last's" (
  seed: u64,
  may_reverse: Bool,
  has_last_resorts: Bool,
) {
  expect_all_explained(seed, may_reverse, has_last_resorts)
}

// Few worlds have a paragraph that's amended twice and only tells later. Number 48 is one.
test "that holds in each of the first 2,000 worlds" {
  set_time_limit(120s)
  may_reverse = each(false, true)
  has_last_resorts = each(false, true)
  for seed in 0..2000 {
    expect_all_explained(u64(seed), may_reverse, has_last_resorts)
  }
}

test "that holds where a sooner amendment would do, but not along with the others of its time" {
  expect_all_explained(21250, false, true)
}

test "that holds where two repealed paragraphs would only bring the change on its day together" {
  expect_all_explained(14449, true, true)
}

import random
import ./blame { blamed, day_made, expect_no_scapegoat, expect_to_blame }
import ./helpers { day, describe, january, question, question_about, source }
import ./model { World }

// How the fee changed over 2026.
fn story(provisions: [Str]) -> List<Text> {
  asked = question(["value fee: number", "value base: number", source(provisions)])
  between(asked, day("2026-01-01"), day("2026-12-31")).map(change => {
    outcomes = "{describe(change.before)} to {describe(change.after)}"
    "{change.since}..{change.day}: {outcomes} [{blamed(asked, change.amendments).join(" ")}]"
  })
}

pub const general: Str = "provision G; from 2020-01-01; then fee = base"
pub const old_base: Str = "provision B; from 2020-01-01; through 2026-03-31; then base = 100"
pub const new_base: Str = "provision B; from 2026-04-01; then base = 120"

test "an amendment to a value that the result uses is blamed" {
  expect story([general, old_base, new_base]) == ["2026-03-31..2026-04-01: 100 to 120 [B]"]
  expect story([general, old_base])
    == ["2026-03-31..2026-04-01: 100 to no provision for base applies [B]"]
}

test "an amendment that a waiver hides isn't blamed until it shows" {
  waiver = "provision W; from 2026-04-01; through 2026-06-30; overrides G; then fee = 0"
  expect story([general, old_base, new_base, waiver])
    == ["2026-03-31..2026-04-01: 100 to 0 [W]", "2026-06-30..2026-07-01: 0 to 120 [W]"]
}

test "amendments that are both needed are both blamed" {
  waiver = "provision W; from 2020-01-01; through 2026-03-31; overrides G; then fee = 0"
  expect story([general, old_base, new_base, waiver]) == ["2026-03-31..2026-04-01: 0 to 120 [W B]"]
}

test "of two amendments that would each do, the one that prevails is blamed" {
  (upper, lower) = each(("X", "Y"), ("Y", "X"))
  expect story([
    "provision G; from 2020-01-01; then fee = 100",
    "provision {lower}; from 2026-04-01; overrides G; then fee = 0",
    "provision {upper}; from 2026-04-01; overrides G, {lower}; then fee = 0",
  ]) == ["2026-03-31..2026-04-01: 100 to 0 [{upper}]"]
}

test "where one last resort takes over from another, the repeal is blamed too" {
  expect story([
    "provision A; from 2020-01-01; through 2026-03-31; otherwise; then fee = 50",
    "provision B; from 2026-04-01; otherwise; then fee = 55",
  ]) == ["2026-03-31..2026-04-01: 50 to 55 [A B]"]
}

test "an amendment isn't blamed for what it would have done without the day's others" {
  second_waiver = each("", "provision 1A; from 2026-04-01; overrides 4; then fee = 0")
  asked = question(
    [
      "value fee: number\nvalue age_limit: number\nvalue income_limit: number",
      "fact age: number\nfact income: number",
      "provision 1; from 2020-01-01; through 2026-03-31; then age_limit = 25",
      "provision 1; from 2026-04-01; then age_limit = 18",
      "provision 2; from 2026-04-01; overrides 4; then fee = 0",
      second_waiver,
      "provision 3; from 2020-01-01; through 2026-03-31; then income_limit = 10",
      "provision 3; from 2026-04-01; then income_limit = 20",
      "provision 4; from 2020-01-01; then fee = 100",
      "provision 5; from 2020-01-01; overrides 4; when age < age_limit and income < income_limit; then fee = 0",
    ],
    "age = 20\nincome = 15",
  )
  found = between(asked, day("2026-01-01"), day("2026-12-31"))
  expect found.map(change => blamed(asked, change.amendments)) == [["2"]]
}

test "a new rate that the applicant doesn't pay isn't blamed in place of the one that they do" {
  label = each("A", "Z")
  flat = "provision {label}; from 2026-04-01; overrides G; then fee = 120"
  expect story([general, old_base, new_base, flat])
    == ["2026-03-31..2026-04-01: 100 to 120 [{label}]"]
}

test "no amendment is blamed for the passing of time" {
  for (birthday, eve) in [("2026-04-01", "2026-03-31"), ("2026-02-10", "2026-02-09")] {
    child = "provision C; from 2020-01-01; overrides G; when today < {birthday}; then fee = 50"
    expect story([general, old_base, new_base, child])
      == ["{eve}..{birthday}: 50 to 100 []", "2026-03-31..2026-04-01: 100 to 120 [B]"]
  }

  expect story([
    "provision G; from 2020-01-01; through 9999-12-31; then fee = days_between(2026-01-01, today)",
  ]) == ["2026-01-01..2026-12-31: 0 to 364 []"]
}

fn expect_changes_explained(seed: u64, may_reverse: Bool, has_last_resorts: Bool) {
  var rng = random.new(seed)
  world = model.random_world(edit rng, may_reverse, has_last_resorts)
  start = 1 + rng.below(3)
  expect_right_changes(world, start, model.last_day - rng.below(6))
}

fn expect_right_changes(world: World, start: Int, end: Int) {
  asked = question_about(world)
  var found = between(asked, january(start), january(end))
  found.retain(change => not change.amendments.is_empty())
  for number in start + 1..=end {
    unamended = World { ..world.on(number - 1), today: number }
    before = unamended.described()
    after = world.on(number).described()
    if before == after { continue }

    change = found.remove(0)
    expect change.since == january(number - 1) and change.day == january(number)
    expect describe(change.before) == before and describe(change.after) == after
    expect change.amendments.all(each => day_made(asked, each) == change.day)
    expect_to_blame(unamended, blamed(asked, change.amendments), number)
    expect_no_scapegoat(unamended, blamed(asked, change.amendments), number)
  }

  expect found.is_empty()
}

test "every change is found, and what's blamed is enough, with none to spare" (
  seed: u64,
  may_reverse: Bool,
  has_last_resorts: Bool,
) {
  expect_changes_explained(seed, may_reverse, has_last_resorts)
}

// Few worlds have an amendment that gives the day's result by chance.
test "the right amendments are blamed in each of the first 1,000 worlds" {
  set_time_limit(120s)
  may_reverse = each(false, true)
  has_last_resorts = each(false, true)
  for seed in 0..1000 {
    expect_changes_explained(u64(seed), may_reverse, has_last_resorts)
  }
}

test "the right amendments are blamed when a concession's limits move as waivers begin" {
  standard = model.Rule {
    label: "G",
    first: 1,
    last: 2,
    names: [],
    condition: :always,
    defines: :fee,
    amount: :fixed(2),
  }

  waiver = model.Rule { ..standard, names: ["G"], amount: :fixed(0) }
  (one, other) = (model.Test.above(:rate, 0), model.Test.above(:base, 0))
  condition = each(model.Condition.both(one, other), model.Condition.either(one, other))
  var file: List<model.Rule> = [standard, model.Rule { ..waiver, label: "C", condition }]
  for (label, defines) in [("A", model.Name.rate), (each("B", "Z"), model.Name.base)] {
    for number in 1..=2 {
      file.push(model.Rule {
        ..standard,
        label,
        first: number,
        last: number,
        defines,
        amount: :fixed(each(0, 1)),
      })
    }
  }

  for number in 0..each(0..3) {
    file.push(model.Rule { ..waiver, label: "W{number}", first: 2 })
  }

  expect_right_changes(World { file, case: model.Case { member: none, boats: none } }, 1, 2)
}

test "time is blamed for just what it did, and the changes join up" (
  seed: u64,
  may_reverse: Bool,
  has_last_resorts: Bool,
) {
  var rng = random.new(seed)
  world = model.random_world(edit rng, may_reverse, has_last_resorts)
  start = 1 + rng.below(3)
  end = model.last_day - rng.below(3)
  var reached = start, is_amended = true, outcome = world.on(start).described()
  for change in between(question_about(world), january(start), january(end)) {
    // Two changes only share a day if time moves on, and then that day's amendments are made.
    is_same_day = not is_amended and not change.amendments.is_empty() and change.day.day == reached
    expect (is_same_day or reached <= change.since.day) and change.since.day < change.day.day <= end
    expect describe(change.before) == outcome and describe(change.after) != outcome
    if change.amendments.is_empty() {
      earlier = world.on(change.since.day)
      for number in change.since.day..change.day.day {
        expect World { ..earlier, today: number }.described() == world.on(number).described()
      }

      expect earlier.described() == outcome
      expect World { ..earlier, today: change.day.day }.described() == describe(change.after)

      // It's only left as a span of days if the result was something else again on one of them.
      between = List.filled_by(
        change.day.day - change.since.day - 1,
        at => world.on(change.since.day + 1 + at).described(),
      )
      expect between.is_empty()
        or between.any(other => other != outcome and other != describe(change.after))
    }

    reached = change.day.day
    is_amended = not change.amendments.is_empty()
    outcome = describe(change.after)
  }

  expect outcome == world.on(end).described()
}

// These tests run the real main on a simulated machine.
import random
import server/scenarios { CommandResult, run_command, write_file }
import ./commands/samples { any_other, long_band, short_band, taxes, vessels }
import ./helpers { january, question_about, sections }
import ./model { World }

const permits: [u8] = embed "../examples/permits.rules"
const ana: [u8] = embed "../examples/ana.case"
const ben: [u8] = embed "../examples/ben.case"

pub fn with_tool(scene: fn()) {
  files: [(Str, [u8])] = [("permits", permits), ("ana", ana), ("ben", ben), ("empty", "")]
  scenarios.run(main, autostart: false, files: files, scene)
}

// Saves the rules, and a case or trials, as the two files that the command names, and runs it.
pub fn run_on(rules: [Str], given: Str, command: Str) -> CommandResult {
  [_, rules_file, given_file, ..] = command.words().list() else panic("it names two files")
  write_file(rules_file, helpers.source(rules))
  write_file(given_file, given)
  run_command(command)
}

pub fn expect_run(rules: [Str], given: Str, command: Str, expected: CommandResult) {
  with_tool(() => { expect run_on(rules, given, command) == expected })
}

// The exit code, and the first line of output.
pub fn summary(arguments: Str) -> Text {
  ran = run_command(arguments)
  "{ran.exit_code} {ran.stdout.cut('\n').0}"
}

pub fn refused(message: Str) -> CommandResult {
  CommandResult { exit_code: 2, stderr: "proviso: {message}\n" }
}

test "input that can't be used is refused" with scenarios {
  with_tool(() => {
    write_file("two", "value a: money\nvalue b: money")
    write_file("latin", [0xa3])
    expect run_command("eval none ana --on 2026-01-01") == refused("none: no such file or folder")
    expect run_command("eval latin ana --on 2026-01-01").exit_code == 2
    expect run_command("eval ana permits --on 2026-01-01")
      == refused("ana:2: expected `fact`, `value` or `provision` at the margin")
    expect run_command("eval two ana --on 2026-01-01")
      == refused("ana:2: the rules have no fact called born")
    expect run_command("eval empty empty --on 2026-01-01") == refused("the rules declare no values")
    expect run_command("eval two empty --on 2026-01-01")
      == refused("the rules have several results, so choose one with --value: a, b")
    expect run_command("eval two empty --on 2026-01-01 --value c")
      == refused("the rules have no value called c")
    expect run_command("eval permits ana --on 2026-02-30").exit_code == 2
    expect run_command("eval permits ana").exit_code == 2
  })
}

test "compare tells an amendment from a birthday" with scenarios {
  with_tool(() => {
    expect run_command("compare permits ana --from 2025-06-01 --to 2027-01-01") == CommandResult {
      stdout: """
        fee on 2025-06-01: 60.00
          citing reg 2, reg 5(1), reg 4(1), reg 1, reg 3(1)
        fee on 2027-01-01: 135.00
          citing reg 2, reg 5(1), reg 3(2), reg 1, reg 3(1)

        On 2026-04-01: 60.00 -> 67.00
          reg 3(1) was replaced on 2026-04-01 (Amendment Regulations 2026, reg 2)
            was: "The standard charge is £120."
              then standard_charge = 120
            now: "The standard charge is £135."
              then standard_charge = 135

        On 2026-08-15: 67.00 -> 135.00
          through the passing of time

        """,
    }
  })
}

test "compare shows a repeal, and an amendment that brings in a conflict" with scenarios {
  with_tool(() => {
    ran = run_command("compare permits ben --from 2026-03-31 --to 2026-10-01")
    expect ran.exit_code == 1
    expect ran.stdout.lines().filter(line => not line.starts_with("    "))[5..] == [
      "On 2026-04-01: 67.50 -> 67.00",
      "  reg 5(2) ceased to have effect after 2026-03-31 (Amendment Regulations 2026, reg 4)",
      "  reg 3(1) was replaced on 2026-04-01 (Amendment Regulations 2026, reg 2)",
      "",
      "On 2026-10-01: 67.00 -> no answer, because provisions conflict over permit_charge",
      "  reg 4A came into force on 2026-10-01 (Amendment Regulations 2026, reg 3)",
    ]
  })
}

test "compare takes any two days in order" with scenarios {
  with_tool(() => {
    expect run_command("compare permits ana --from 2026-04-01 --to 2026-04-01").stdout
      .ends_with("\nNo amendment changed the result.\n")
    expect run_command("compare permits ana --from 2025-01-01 --to 2030-01-01 --value age").stdout
      .contains("\nBetween 2025-01-01 and 2030-01-01: 23 -> 28\n")
    expect run_command("compare permits ana --from 0000-01-01 --to 9999-12-31").exit_code == 1
    backward = run_command("compare permits ana --from 2026-04-02 --to 2026-04-01")
    expect backward.exit_code == 2 and backward.stderr.contains("--from is after --to")
  })
}

test "compare names an amendment that kept the fee from rising" with scenarios {
  rules: [Str] = [
    "value fee: money",
    "provision 1; from 2020-01-01; then fee = 100",
    "provision 2; from 2026-04-01; overrides 1; then fee = 50",
    "provision 3; from 2020-01-01; overrides 1; when today < 2026-06-01; then fee = 50",
  ]
  expected = CommandResult {
    stdout: """
      fee on 2026-01-01: 50.00
        citing 3
      fee on 2026-12-31: 50.00
        citing 2

      These amendments made no difference at first, but do by 2026-12-31.
      Without them: 100.00
        2 came into force on 2026-04-01
          now:
            overrides 1
            then fee = 50

      """,
  }

  expect_run(rules, "", "compare rules case --from 2026-01-01 --to 2026-12-31", expected)
}

// The amendments that compare names over 2026, given the versions of an exception to a fee of 100.
fn amendments_named(versions: [Str]) -> List<Text> {
  general = "value fee: money\nprovision G; from 2020-01-01; then fee = 100"
  exception = versions.map(each => "provision E; overrides G; when today > 2026-09-01; {each}")
  command = "compare rules case --from 2026-01-01 --to 2026-12-31"
  printed = run_on([general, exception.join("\n")], "", command).stdout
  printed.lines().filter(line => line.starts_with("  E ")).map(line => "{line.trim()}")
}

test "of a paragraph's amendments that only tell later, compare names those that mattered"
    with scenarios {
  with_tool(() => {
    expect amendments_named([
      `from 2026-02-01 by "Discount Act"; through 2026-03-31; then fee = 50`,
      `from 2026-04-01 by "Wording Act"; then fee = 50`,
    ]) == ["E came into force on 2026-02-01 (Discount Act)"]
    expect amendments_named([
      `from 2020-01-01; through 2026-03-31 by "Wording Act"; then fee = 50`,
      `from 2026-04-01; through 2026-05-31 by "Repeal Act"; then fee = 50`,
    ]) == ["E ceased to have effect after 2026-05-31 (Repeal Act)"]
    expect amendments_named([
      `from 2026-02-01; through 2026-03-31; then fee = 50`,
      `from 2026-04-01; then fee = 40`,
    ]) == ["E came into force on 2026-02-01", "E was replaced on 2026-04-01"]
  })
}

test "an amendment that has been named isn't listed again with one that tells later"
    with scenarios {
  with_tool(() => {
    expect amendments_named([
      "from 2026-10-01; through 2026-10-31; then fee = 50",
      "from 2026-11-01; then fee = 50 + days_between(2026-11-01, today)",
    ]) == ["E came into force on 2026-10-01", "E was replaced on 2026-11-01"]
  })
}

test "a discount that was repealed before it told isn't blamed" with scenarios {
  with_tool(() => {
    expect amendments_named([
      "from 2026-02-01; through 2026-02-28; then fee = 50",
      "from 2026-06-01; then fee = 40",
    ]) == ["E came into force on 2026-06-01"]
  })
}

test "an amendment that told later is named even if its paragraph is then amended again"
    with scenarios {
  with_tool(() => {
    expect amendments_named([
      `from 2026-02-01 by "Discount Act"; through 2026-10-31; then fee = 50`,
      `from 2026-11-01 by "Uprating Act"; then fee = 51`,
    ])
      == [
        "E came into force on 2026-02-01 (Discount Act)",
        "E was replaced on 2026-11-01 (Uprating Act)",
      ]
  })
}

test "an Act that tells on a birthday is named, though it's amended that very day" with scenarios {
  pensioner = "overrides reg 1; when years_between(born, today) >= 65"
  rules: [Str] = [
    "fact born: date\nvalue fee: money",
    "provision reg 1; from 2024-01-01; then fee = 100",
    `provision reg 2; from 2025-03-01 by "Pensioners Act"; through 2025-08-31`,
    "  {pensioner}; then fee = 50",
    `provision reg 2; from 2025-09-01 by "Uprating Order"`,
    "  {pensioner}; then fee = 51",
  ]
  expected = CommandResult {
    stdout: """
      fee on 2025-01-01: 100.00
        citing reg 1
      fee on 2025-12-31: 51.00
        citing reg 2

      On 2025-09-01: 100.00 -> 50.00
        through the passing of time, before the amendments of 2025-09-01

      These amendments made no difference at first, but do by 2025-09-01.
      Without them: 100.00
        reg 2 came into force on 2025-03-01 (Pensioners Act)
          now:
            overrides reg 1
            when years_between(born, today) >= 65
            then fee = 50

      On 2025-09-01: 50.00 -> 51.00
        reg 2 was replaced on 2025-09-01 (Uprating Order)
          was:
            overrides reg 1
            when years_between(born, today) >= 65
            then fee = 50
          now:
            overrides reg 1
            when years_between(born, today) >= 65
            then fee = 51

      """,
  }

  expect_run(
    rules,
    "born = 1960-09-01",
    "compare rules case --from 2025-01-01 --to 2025-12-31",
    expected,
  )
}

test "a span of time says so if amendments change the result on its last day" with scenarios {
  rules: [Str] = [
    "fact due: date\nvalue penalty: money",
    "provision reg 1; from 2024-01-01; through 2025-03-31",
    "  then penalty = days_between(due, today)",
    `provision reg 1; from 2025-04-01 by "Penalties Order"`,
    "  then penalty = days_between(due, today) * 2",
  ]
  expected = CommandResult {
    stdout: """
      penalty on 2025-03-11: 10.00
        citing reg 1
      penalty on 2025-04-11: 82.00
        citing reg 1

      Between 2025-03-11 and 2025-04-01: 10.00 -> 31.00
        through the passing of time, before the amendments of 2025-04-01

      On 2025-04-01: 31.00 -> 62.00
        reg 1 was replaced on 2025-04-01 (Penalties Order)
          was:
            then penalty = days_between(due, today)
          now:
            then penalty = days_between(due, today) * 2

      Between 2025-04-01 and 2025-04-11: 62.00 -> 82.00
        through the passing of time

      """,
  }

  expect_run(
    rules,
    "due = 2025-03-01",
    "compare rules case --from 2025-03-11 --to 2025-04-11",
    expected,
  )
}

test "amendments that only work together are blamed together" with scenarios {
  expected = CommandResult {
    stdout: """
      tax on 2024-06-01: 20.00
        citing reg 1, reg 3, reg 2
      tax on 2025-06-01: 25.00
        citing reg 1, reg 2, reg 3

      On 2025-01-01: 20.00 -> 25.00
        reg 2 was replaced on 2025-01-01 (Pricing Order)
          was:
            then net = 100
          now:
            then net = gross / 120%
        reg 3 was replaced on 2025-01-01 (Pricing Order)
          was:
            then gross = net * 120%
          now:
            then gross = 150

      """,
  }

  expect_run([taxes], "", "compare rules case --from 2024-06-01 --to 2025-06-01", expected)
}

test "a reversal that changed nothing is named once a later amendment needs it" with scenarios {
  with_tool(() => {
    rules: [Str] = [
      taxes.replace("= 150", "= 120").replace("/ 120%", "/ 120%; through 2025-05-31"),
      "provision reg 2; from 2025-06-01; then net = gross / 125%",
    ]
    printed = run_on(rules, "", "compare rules case --from 2024-06-01 --to 2025-12-31").stdout
    expect printed.lines().filter(line => not line.starts_with("    "))[5..] == [
      "On 2025-06-01: 20.00 -> 24.00",
      "  reg 2 was replaced on 2025-06-01",
      "",
      "These amendments made no difference at first, but do by 2025-06-01.",
      "Without them: no answer, because gross depends on itself",
      "  reg 3 was replaced on 2025-01-01 (Pricing Order)",
    ]
  })
}

// The last of the model's days that the text mentions.
fn day_in(text: Str) -> Int {
  (text.words().filter_map(word => Date.parse(word)).last() else panic("it has a date")).day
}

// The day that an entry in a comparison's timeline ends on.
fn day_of(entry: Str) -> Int { day_in(entry.cut('\n').0.cut(':').0.trim_suffix(".")) }

fn is_change(entry: Str) -> Bool { entry.cut(' ').0 is "On" | "Between" }

// The label and the day of each amendment that the entry names.
fn amendments_in(entry: Str) -> List<(Text, Int)> {
  var found = List<(Text, Int)>()
  for line in entry.lines() {
    if line.words().list() is [label, verb, ..] and verb is "came" | "was" | "ceased" {
      found.push((label, day_in(line) + if verb == "ceased" { 1 } else { 0 }))
    }
  }

  found
}

fn old_result(change: Str) -> Text {
  results = change.cut_text(": ").1 else panic("a change has results")
  results.cut_text(" -> ").0.trim_prefix("no answer, because ")
}

// Expects that the law which a reader has followed so far gives the result that a change starts
// from.
fn expect_old_result(world: World, followed: World, heading: Str, is_second_of_day: Bool) {
  (dates, before) = (heading.cut(':').0, old_result(heading))
  day = day_in(dates)
  eve = if dates.starts_with("On") { day - 1 } else { day_in(dates.cut_text(" and ").0) }

  // If time moved the result that very day, it's what the day's amendments started from.
  today = if is_second_of_day or world.on(eve).described() != before { day } else { eve }
  expect World { ..followed, today }.described() == before
}

// Reads a comparison from the top, and makes each amendment that it names to the first day's law.
fn expect_reader_can_follow(seed: u64, may_reverse: Bool, has_last_resorts: Bool) {
  var rng = random.new(seed)
  world = model.random_world(edit rng, may_reverse, has_last_resorts)
  entries = sections(compare(question_about(world), january(2), january(model.last_day)).text)[1..]
  var followed = world.on(2), shown = ""
  for at, entry in entries {
    if entry == "No amendment changed the result." { continue }

    // A list for an old result has the day before's date, even if that day's result came and went
    // unseen.
    is_eve_unseen = at > 0
      and not is_change(entries[at - 1])
      and is_change(entry)
      and old_result(entry) != world.on(followed.today).described()
      and day_of(entry) == followed.today + 1
    if day_of(entry) > followed.today and not is_eve_unseen {
      expect followed.described() == world.on(followed.today).described()
    }

    followed.today = day_of(entry)
    if is_change(entry) {
      shown = entry.lines()[0]
      is_second_of_day =
        entries[..at].any(earlier => is_change(earlier) and day_of(earlier) == followed.today)
      expect_old_result(world, followed, shown, is_second_of_day)
    }

    next_change = entries[at + 1..].first_where(later => is_change(later))
    is_interim = next_change is some(next) and day_of(next) == followed.today
    for (label, made) in amendments_in(entry) {
      expect if is_interim { made < followed.today } else { made <= followed.today }
      followed = followed.amended([label], made)
    }

    // An amount that was never payable has to say so, and no other may.
    expect entry.ends_with(", before the amendments of {january(followed.today)}")
      == (is_change(entry) and is_interim)

    // A change's result has to follow by the end of its entry, or of a delayed one just after it.
    is_continued =
      entries.get(at + 1) is some(next) and not is_change(next) and day_of(next) == followed.today
    if not shown.is_empty() and not is_continued {
      expect shown.replace("no answer, because ", "").ends_with(" -> {followed.described()}")
      shown = ""
    }
  }

  for today in [followed.today, model.last_day] {
    expect World { ..followed, today }.described() == world.on(today).described()
  }
}

test "each result that compare shows follows from the amendments that it has named" (
  seed: u64,
  may_reverse: Bool,
  has_last_resorts: Bool,
) {
  expect_reader_can_follow(seed, may_reverse, has_last_resorts)
}

test "a reader can follow the comparison in each of the first 1,000 worlds" {
  set_time_limit(120s)
  may_reverse = each(false, true)
  has_last_resorts = each(false, true)
  for seed in 0..1000 {
    expect_reader_can_follow(u64(seed), may_reverse, has_last_resorts)
  }
}

test "a reader can follow a comparison with delayed lists after its last change, and at its end" {
  expect_reader_can_follow(18048319356877062534, false, false)
}

test "a reader can follow a comparison whose result came and went on the eve of an amendment" {
  expect_reader_can_follow(3210, false, false)
}

test "compare shows a last resort taking over, and being amended" with scenarios {
  expected = CommandResult {
    stdout: """
      fee on 2024-01-01: 90.00
        citing reg 1(b)
      fee on 2025-06-01: 55.00
        citing reg 1(c)

      On 2024-07-01: 90.00 -> 50.00
        reg 1(b) ceased to have effect after 2024-06-30
          was: "A vessel over 20 metres pays £90."
            when length > 20
            then fee = 90

      On 2025-01-01: 50.00 -> 55.00
        reg 1(c) was replaced on 2025-01-01
          was: "In any other case, the fee is £50."
            otherwise
            then fee = 50
          now: "In any other case, the fee is £55."
            otherwise
            then fee = 55

      """,
  }

  rules: [Str] = [
    vessels,
    short_band,
    "{long_band}; through 2024-06-30",
    "{any_other}; through 2024-12-31",
    any_other.replace("50", "55").replace("2024", "2025"),
  ]
  expect_run(
    rules,
    "length = 25\n",
    "compare rules case --from 2024-01-01 --to 2025-06-01",
    expected,
  )
}

const full_fee: Str =
  "fact born: date\nvalue fee: money\nprovision reg 1; from 2018-01-01; otherwise; then fee = 100"

// A version of reg 2, which halves the fee from an age.
fn concession(dates: Str, age: Str) -> Text {
  "provision reg 2; {dates}; when years_between(born, today) >= {age}; then fee = 50"
}

test "a birthday's discount isn't credited to an Order that would have begun it years before"
    with scenarios {
  expected = CommandResult {
    stdout: """
      fee on 2019-01-01: 100.00
        citing reg 1
      fee on 2026-12-31: 50.00
        citing reg 2

      On 2026-09-01: 100.00 -> 50.00
        through the passing of time

      These amendments made no difference at first, but do by 2026-09-01.
      Without them: 100.00
        reg 2 was replaced on 2021-01-01 (Concessions Act)
          was:
            when years_between(born, today) >= 60
            then fee = 50
          now:
            when years_between(born, today) >= 65
            then fee = 50

      """,
  }

  expect_run(
    [
      full_fee,
      concession("from 2018-01-01; through 2019-12-31", "70"),
      concession(`from 2020-01-01 by "Emergency Order"; through 2020-12-31`, "60"),
      concession(`from 2021-01-01 by "Concessions Act"`, "65"),
    ],
    "born = 1961-09-01\n",
    "compare rules case --from 2019-01-01 --to 2026-12-31",
    expected,
  )
}

test "a birthday's discount isn't credited to a later Order that altered neither day nor amount"
    with scenarios {
  expected = CommandResult {
    stdout: """
      fee on 2019-01-01: 100.00
        citing reg 1
      fee on 2026-12-31: 50.00
        citing reg 2

      On 2026-09-01: 100.00 -> 50.00
        through the passing of time

      These amendments made no difference at first, but do by 2026-09-01.
      Without them: 100.00
        reg 2 was replaced on 2020-01-01 (Concessions Act)
          was:
            when years_between(born, today) >= 70
            then fee = 50
          now:
            when years_between(born, today) >= 65
            then fee = 50

      """,
  }

  expect_run(
    [
      "fact disabled: yes or no",
      full_fee,
      concession("from 2018-01-01; through 2019-12-31", "70"),
      concession(`from 2020-01-01 by "Concessions Act"; through 2020-12-31`, "65"),
      concession(`from 2021-01-01 by "Disability Order"`, "65 or disabled"),
    ],
    "born = 1961-09-01\ndisabled = no\n",
    "compare rules case --from 2019-01-01 --to 2026-12-31",
    expected,
  )
}

const pension_age: Text = helpers.source([
  "fact born: date\nvalue fee: money",
  "provision reg 1; from 2024-01-01; then fee = 100",
  concession("from 2024-01-01; through 2025-02-28; overrides reg 1", "65"),
  concession(`from 2025-03-01 by "Pension Age Act"; overrides reg 1`, "66"),
])

test "compare names an Act that put a discount off, just before the discount begins"
    with scenarios {
  expected = CommandResult {
    stdout: """
      fee on 2025-01-01: 100.00
        citing reg 1
      fee on 2026-12-31: 50.00
        citing reg 2

      These amendments made no difference at first, but do by 2026-08-31.
      Without them: 50.00
        reg 2 was replaced on 2025-03-01 (Pension Age Act)
          was:
            overrides reg 1
            when years_between(born, today) >= 65
            then fee = 50
          now:
            overrides reg 1
            when years_between(born, today) >= 66
            then fee = 50

      On 2026-09-01: 100.00 -> 50.00
        through the passing of time

      """,
  }

  expect_run(
    [pension_age],
    "born = 1960-09-01\n",
    "compare rules case --from 2025-01-01 --to 2026-12-31",
    expected,
  )
}

// The timeline over 2025 and 2026 for someone who turns 65 in the first, without the quoted
// versions.
fn pensioner_timeline(rules: [Str]) -> List<Text> {
  command = "compare rules case --from 2025-01-01 --to 2026-12-31"
  printed = run_on(rules, "born = 1960-09-01", command).stdout
  printed.lines()[4..]
    .filter(line => not line.is_empty() and not line.starts_with("    "))
    .map(line => "{line}")
}

test "a list for an amendment's old result is dated the day before, even if a waiver ends then"
    with scenarios {
  waiver = each(
    "",
    "provision W; from 2024-01-01; overrides reg 1, reg 2; when today > 2026-01-01 and today < 2026-02-01; then fee = 0",
  )
  with_tool(() => {
    rise = "provision reg 3; from 2026-02-01; overrides reg 2; then fee = 110"
    expect pensioner_timeline([pension_age, waiver, rise]) == [
      "These amendments made no difference at first, but do by 2026-01-31.",
      "Without them: 50.00",
      "  reg 2 was replaced on 2025-03-01 (Pension Age Act)",
      "On 2026-02-01: 100.00 -> 110.00",
      "  reg 3 came into force on 2026-02-01",
    ]
  })
}

test "a list for a span's old result has the span's first date" with scenarios {
  with_tool(() => {
    growing = "provision reg 3; from 2026-02-01; overrides reg 2; when today > 2026-03-01; then fee = days_between(2026-03-01, today)"
    expect pensioner_timeline([pension_age, growing]) == [
      "These amendments made no difference at first, but do by 2026-02-01.",
      "Without them: 50.00",
      "  reg 2 was replaced on 2025-03-01 (Pension Age Act)",
      "Between 2026-02-01 and 2026-12-31: 100.00 -> 305.00",
      "  through the passing of time",
      "These amendments made no difference at first, but do by 2026-12-31.",
      "Without them: 50.00",
      "  reg 3 came into force on 2026-02-01",
    ]
  })
}

test "compare names the Act that ended a charge, and not the Order that tidied it away"
    with scenarios {
  expected = CommandResult {
    stdout: """
      fee on 2023-06-01: 120.00
        citing reg 1, reg 3, reg 2
      fee on 2026-06-01: 125.00
        citing reg 1, reg 2

      On 2026-01-01: 120.00 -> 125.00
        reg 2 was replaced on 2026-01-01 (Uprating Order)
          was:
            then standard = 120
          now:
            then standard = 125

      These amendments made no difference at first, but do by 2026-01-01.
      Without them: 135.00
        reg 3 was replaced on 2024-01-01 (Single Charge Act)
          was:
            then handling = 10
          now:
            then handling = 0

      """,
  }

  rules: [Str] = [
    "value fee: money\nvalue standard: money\nvalue handling: money",
    "provision reg 1; from 2023-01-01; through 2024-12-31; then fee = standard + handling",
    `provision reg 1; from 2025-01-01 by "Tidying Order"; then fee = standard`,
    "provision reg 2; from 2023-01-01; through 2023-12-31; then standard = 110",
    `provision reg 2; from 2024-01-01 by "Single Charge Act"; through 2025-12-31; then standard = 120`,
    `provision reg 2; from 2026-01-01 by "Uprating Order"; then standard = 125`,
    "provision reg 3; from 2023-01-01; through 2023-12-31; then handling = 10",
    `provision reg 3; from 2024-01-01 by "Single Charge Act"; then handling = 0`,
  ]
  expect_run(rules, "", "compare rules case --from 2023-06-01 --to 2026-06-01", expected)
}

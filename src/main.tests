// These tests run the real main on a simulated machine.
import random
import server/scenarios { CommandResult, run_command, write_file }
import ./helpers { january, question_about, sections }
import ./model { World }

const permits: [u8] = embed "../examples/permits.rules"
const ana: [u8] = embed "../examples/ana.case"
const ben: [u8] = embed "../examples/ben.case"

fn with_tool(scene: fn()) {
  files: [(Str, [u8])] = [("permits", permits), ("ana", ana), ("ben", ben), ("empty", "")]
  scenarios.run(main, autostart: false, files: files, scene)
}

// Saves the rules, and a case or trials, as the two files that the command names, and runs it.
fn run_on(rules: [Str], given: Str, command: Str) -> CommandResult {
  [_, rules_file, given_file, ..] = command.words().list() else panic("it names two files")
  write_file(rules_file, helpers.source(rules))
  write_file(given_file, given)
  run_command(command)
}

fn expect_run(rules: [Str], given: Str, command: Str, expected: CommandResult) {
  with_tool(() => { expect run_on(rules, given, command) == expected })
}

// The exit code, and the first line of output.
fn summary(arguments: Str) -> Text {
  ran = run_command(arguments)
  "{ran.exit_code} {ran.stdout.cut('\n').0}"
}

fn refused(message: Str) -> CommandResult {
  CommandResult { exit_code: 2, stderr: "proviso: {message}\n" }
}

test "eval follows the amendments, to the day" with scenarios {
  with_tool(() => {
    expect summary("eval permits ben --on 2024-03-31")
      == "1 fee on 2024-03-31: no answer, because no provision for fee applies"
    expect summary("eval permits ben --on 2024-04-01") == "0 fee on 2024-04-01: 67.50"
    expect summary("eval permits ben --on 2026-03-31") == "0 fee on 2026-03-31: 67.50"
    expect summary("eval permits ben --on 2026-04-01") == "0 fee on 2026-04-01: 67.00"
    expect summary("eval permits ben --on 2028-02-10") == "0 fee on 2028-02-10: 40.00"
    expect summary("eval permits ana --on 2026-08-15 --value age") == "0 age on 2026-08-15: 25"
  })
}

test "a conflict cites both sides, and gives no answer" with scenarios {
  with_tool(() => {
    expect run_command("eval permits ben --on 2026-10-01 --value permit_charge") == CommandResult {
      exit_code: 1,
      stdout: """
        permit_charge on 2026-10-01: no answer, because provisions conflict over permit_charge

        permit_charge: no answer, because provisions conflict over permit_charge
          reg 4(1) applies, and gives 67.00
            "An applicant under 25 pays half, rounded down to a whole pound."
            in force from 2024-04-01 (Mooring Fees Regulations 2024)
          reg 4A applies, and gives 40.00
            "A veteran pays £40."
            in force from 2026-10-01 (Amendment Regulations 2026, reg 3)
          reg 3(2) applies, but is overridden by reg 4(1), reg 4A

        age: 23
          reg 1 prevails
            "An applicant's age is counted in completed years."
            in force from 2024-04-01 (Mooring Fees Regulations 2024)

        standard_charge: 135.00
          reg 3(1) prevails
            "The standard charge is £135."
            in force from 2026-04-01 (Amendment Regulations 2026, reg 2)

        """,
    }
  })
}

test "a citation keeps wording that wraps just before a #, and leaves out comments" with scenarios {
  berths = """
    value fee: money
    provision reg 1
      says "The fee for berths other than
        #3 and #4
        is £100."
      from 2024-01-01
      then fee = 100
    """
  comments = """
    value fee: money
    provision reg 1
      says "The fee is £100
    # Check the 6" sign.
      # Check the berth.
        for berth
        #7."
        # Agreed in May.
      from 2024-01-01
      then fee = 60
        # The levy.
        + 40
    """
  (rules, wording) = each(
    (berths, "The fee for berths other than #3 and #4 is £100."),
    (comments, "The fee is £100 for berth #7."),
  )
  expected = CommandResult {
    stdout: """
      fee on 2024-06-01: 100.00

      fee: 100.00
        reg 1 prevails
          "{wording}"
          in force from 2024-01-01

      """,
  }

  expect_run([rules], "", "eval rules case --on 2024-06-01", expected)
}

test "input that can't be used is refused" with scenarios {
  with_tool(() => {
    write_file("two", "value a: money\nvalue b: money")
    write_file("latin", [0xa3])
    expect run_command("eval none ana --on 2026-01-01") == refused("none: no such file or folder")
    expect run_command("eval latin ana --on 2026-01-01").exit_code == 2
    expect run_command("eval ana permits --on 2026-01-01")
      == refused("ana:2: expected `fact`, `value` or `provision` at the margin")
    expect run_command("eval two ana --on 2026-01-01")
      == refused("ana:2: the rules have no fact called born")
    expect run_command("eval empty empty --on 2026-01-01") == refused("the rules declare no values")
    expect run_command("eval two empty --on 2026-01-01")
      == refused("the rules have several results, so choose one with --value: a, b")
    expect run_command("eval two empty --on 2026-01-01 --value c")
      == refused("the rules have no value called c")
    expect run_command("eval permits ana --on 2026-02-30").exit_code == 2
    expect run_command("eval permits ana").exit_code == 2
  })
}

test "explain gives eval's result, and the paragraphs that eval leaves out" with scenarios {
  with_tool(() => {
    for asked in ["ana --on 2026-01-01", "ben --on 2026-10-01"] {
      expect summary("explain permits {asked}") == summary("eval permits {asked}")
      expect run_command("explain permits {asked}").stdout.contains("reg 4(3) doesn't apply")
    }
  })
}

test "compare tells an amendment from a birthday" with scenarios {
  with_tool(() => {
    expect run_command("compare permits ana --from 2025-06-01 --to 2027-01-01") == CommandResult {
      stdout: """
        fee on 2025-06-01: 60.00
          citing reg 2, reg 5(1), reg 4(1), reg 1, reg 3(1)
        fee on 2027-01-01: 135.00
          citing reg 2, reg 5(1), reg 3(2), reg 1, reg 3(1)

        On 2026-04-01: 60.00 -> 67.00
          reg 3(1) was replaced on 2026-04-01 (Amendment Regulations 2026, reg 2)
            was: "The standard charge is £120."
              then standard_charge = 120
            now: "The standard charge is £135."
              then standard_charge = 135

        On 2026-08-15: 67.00 -> 135.00
          through the passing of time

        """,
    }
  })
}

test "compare shows a repeal, and an amendment that brings in a conflict" with scenarios {
  with_tool(() => {
    ran = run_command("compare permits ben --from 2026-03-31 --to 2026-10-01")
    expect ran.exit_code == 1
    expect ran.stdout.lines().filter(line => not line.starts_with("    "))[5..] == [
      "On 2026-04-01: 67.50 -> 67.00",
      "  reg 5(2) ceased to have effect after 2026-03-31 (Amendment Regulations 2026, reg 4)",
      "  reg 3(1) was replaced on 2026-04-01 (Amendment Regulations 2026, reg 2)",
      "",
      "On 2026-10-01: 67.00 -> no answer, because provisions conflict over permit_charge",
      "  reg 4A came into force on 2026-10-01 (Amendment Regulations 2026, reg 3)",
    ]
  })
}

test "compare takes any two days in order" with scenarios {
  with_tool(() => {
    expect run_command("compare permits ana --from 2026-04-01 --to 2026-04-01").stdout
      .ends_with("\nNo amendment changed the result.\n")
    expect run_command("compare permits ana --from 2025-01-01 --to 2030-01-01 --value age").stdout
      .contains("\nBetween 2025-01-01 and 2030-01-01: 23 -> 28\n")
    expect run_command("compare permits ana --from 0000-01-01 --to 9999-12-31").exit_code == 1
    backward = run_command("compare permits ana --from 2026-04-02 --to 2026-04-01")
    expect backward.exit_code == 2 and backward.stderr.contains("--from is after --to")
  })
}

test "compare names an amendment that kept the fee from rising" with scenarios {
  rules: [Str] = [
    "value fee: money",
    "provision 1; from 2020-01-01; then fee = 100",
    "provision 2; from 2026-04-01; overrides 1; then fee = 50",
    "provision 3; from 2020-01-01; overrides 1; when today < 2026-06-01; then fee = 50",
  ]
  expected = CommandResult {
    stdout: """
      fee on 2026-01-01: 50.00
        citing 3
      fee on 2026-12-31: 50.00
        citing 2

      These amendments made no difference at first, but do by 2026-12-31.
      Without them: 100.00
        2 came into force on 2026-04-01
          now:
            overrides 1
            then fee = 50

      """,
  }

  expect_run(rules, "", "compare rules case --from 2026-01-01 --to 2026-12-31", expected)
}

// The amendments that compare names over 2026, given the versions of an exception to a fee of 100.
fn amendments_named(versions: [Str]) -> List<Text> {
  general = "value fee: money\nprovision G; from 2020-01-01; then fee = 100"
  exception = versions.map(each => "provision E; overrides G; when today > 2026-09-01; {each}")
  command = "compare rules case --from 2026-01-01 --to 2026-12-31"
  printed = run_on([general, exception.join("\n")], "", command).stdout
  printed.lines().filter(line => line.starts_with("  E ")).map(line => "{line.trim()}")
}

test "of a paragraph's amendments that only tell later, compare names those that mattered"
    with scenarios {
  with_tool(() => {
    expect amendments_named([
      `from 2026-02-01 by "Discount Act"; through 2026-03-31; then fee = 50`,
      `from 2026-04-01 by "Wording Act"; then fee = 50`,
    ]) == ["E came into force on 2026-02-01 (Discount Act)"]
    expect amendments_named([
      `from 2020-01-01; through 2026-03-31 by "Wording Act"; then fee = 50`,
      `from 2026-04-01; through 2026-05-31 by "Repeal Act"; then fee = 50`,
    ]) == ["E ceased to have effect after 2026-05-31 (Repeal Act)"]
    expect amendments_named([
      `from 2026-02-01; through 2026-03-31; then fee = 50`,
      `from 2026-04-01; then fee = 40`,
    ]) == ["E came into force on 2026-02-01", "E was replaced on 2026-04-01"]
  })
}

test "an amendment that has been named isn't listed again with one that tells later"
    with scenarios {
  with_tool(() => {
    expect amendments_named([
      "from 2026-10-01; through 2026-10-31; then fee = 50",
      "from 2026-11-01; then fee = 50 + days_between(2026-11-01, today)",
    ]) == ["E came into force on 2026-10-01", "E was replaced on 2026-11-01"]
  })
}

test "a discount that was repealed before it told isn't blamed" with scenarios {
  with_tool(() => {
    expect amendments_named([
      "from 2026-02-01; through 2026-02-28; then fee = 50",
      "from 2026-06-01; then fee = 40",
    ]) == ["E came into force on 2026-06-01"]
  })
}

test "an amendment that told later is named even if its paragraph is then amended again"
    with scenarios {
  with_tool(() => {
    expect amendments_named([
      `from 2026-02-01 by "Discount Act"; through 2026-10-31; then fee = 50`,
      `from 2026-11-01 by "Uprating Act"; then fee = 51`,
    ])
      == [
        "E came into force on 2026-02-01 (Discount Act)",
        "E was replaced on 2026-11-01 (Uprating Act)",
      ]
  })
}

test "an Act that tells on a birthday is named, though it's amended that very day" with scenarios {
  pensioner = "overrides reg 1; when years_between(born, today) >= 65"
  rules: [Str] = [
    "fact born: date\nvalue fee: money",
    "provision reg 1; from 2024-01-01; then fee = 100",
    `provision reg 2; from 2025-03-01 by "Pensioners Act"; through 2025-08-31`,
    "  {pensioner}; then fee = 50",
    `provision reg 2; from 2025-09-01 by "Uprating Order"`,
    "  {pensioner}; then fee = 51",
  ]
  expected = CommandResult {
    stdout: """
      fee on 2025-01-01: 100.00
        citing reg 1
      fee on 2025-12-31: 51.00
        citing reg 2

      On 2025-09-01: 100.00 -> 50.00
        through the passing of time, before the amendments of 2025-09-01

      These amendments made no difference at first, but do by 2025-09-01.
      Without them: 100.00
        reg 2 came into force on 2025-03-01 (Pensioners Act)
          now:
            overrides reg 1
            when years_between(born, today) >= 65
            then fee = 50

      On 2025-09-01: 50.00 -> 51.00
        reg 2 was replaced on 2025-09-01 (Uprating Order)
          was:
            overrides reg 1
            when years_between(born, today) >= 65
            then fee = 50
          now:
            overrides reg 1
            when years_between(born, today) >= 65
            then fee = 51

      """,
  }

  expect_run(
    rules,
    "born = 1960-09-01",
    "compare rules case --from 2025-01-01 --to 2025-12-31",
    expected,
  )
}

test "a span of time says so if amendments change the result on its last day" with scenarios {
  rules: [Str] = [
    "fact due: date\nvalue penalty: money",
    "provision reg 1; from 2024-01-01; through 2025-03-31",
    "  then penalty = days_between(due, today)",
    `provision reg 1; from 2025-04-01 by "Penalties Order"`,
    "  then penalty = days_between(due, today) * 2",
  ]
  expected = CommandResult {
    stdout: """
      penalty on 2025-03-11: 10.00
        citing reg 1
      penalty on 2025-04-11: 82.00
        citing reg 1

      Between 2025-03-11 and 2025-04-01: 10.00 -> 31.00
        through the passing of time, before the amendments of 2025-04-01

      On 2025-04-01: 31.00 -> 62.00
        reg 1 was replaced on 2025-04-01 (Penalties Order)
          was:
            then penalty = days_between(due, today)
          now:
            then penalty = days_between(due, today) * 2

      Between 2025-04-01 and 2025-04-11: 62.00 -> 82.00
        through the passing of time

      """,
  }

  expect_run(
    rules,
    "due = 2025-03-01",
    "compare rules case --from 2025-03-11 --to 2025-04-11",
    expected,
  )
}

// In 2024 gross is worked out from net, and from 2025 net is worked out from gross.
const prices: Text = helpers.source([
  "value net: money\nvalue gross: money",
  "provision reg 2; from 2024-01-01; through 2024-12-31; then net = 100",
  "provision reg 3; from 2024-01-01; through 2024-12-31; then gross = net * 120%",
  `provision reg 2; from 2025-01-01 by "Pricing Order"; then net = gross / 120%`,
  `provision reg 3; from 2025-01-01 by "Pricing Order"; then gross = 150`,
])

const taxes: Text = helpers.source([
  "value tax: money\nprovision reg 1; from 2024-01-01; then tax = gross - net",
  prices,
])

test "next year's amendment may reverse which value is worked out from which" with scenarios {
  expected = CommandResult {
    stdout: """
      tax on 2024-06-01: 20.00

      tax: 20.00
        reg 1 prevails
          in force from 2024-01-01

      gross: 120.00
        reg 3 prevails
          in force from 2024-01-01 through 2024-12-31

      net: 100.00
        reg 2 prevails
          in force from 2024-01-01 through 2024-12-31

      """,
  }

  expect_run([taxes], "", "eval rules case --on 2024-06-01", expected)
}

test "amendments that only work together are blamed together" with scenarios {
  expected = CommandResult {
    stdout: """
      tax on 2024-06-01: 20.00
        citing reg 1, reg 3, reg 2
      tax on 2025-06-01: 25.00
        citing reg 1, reg 2, reg 3

      On 2025-01-01: 20.00 -> 25.00
        reg 2 was replaced on 2025-01-01 (Pricing Order)
          was:
            then net = 100
          now:
            then net = gross / 120%
        reg 3 was replaced on 2025-01-01 (Pricing Order)
          was:
            then gross = net * 120%
          now:
            then gross = 150

      """,
  }

  expect_run([taxes], "", "compare rules case --from 2024-06-01 --to 2025-06-01", expected)
}

test "a reversal that changed nothing is named once a later amendment needs it" with scenarios {
  with_tool(() => {
    rules: [Str] = [
      taxes.replace("= 150", "= 120").replace("/ 120%", "/ 120%; through 2025-05-31"),
      "provision reg 2; from 2025-06-01; then net = gross / 125%",
    ]
    printed = run_on(rules, "", "compare rules case --from 2024-06-01 --to 2025-12-31").stdout
    expect printed.lines().filter(line => not line.starts_with("    "))[5..] == [
      "On 2025-06-01: 20.00 -> 24.00",
      "  reg 2 was replaced on 2025-06-01",
      "",
      "These amendments made no difference at first, but do by 2025-06-01.",
      "Without them: no answer, because gross depends on itself",
      "  reg 3 was replaced on 2025-01-01 (Pricing Order)",
    ]
  })
}

test "a circle that lasts one day is refused, whichever day is asked about" with scenarios {
  overlapping = taxes
    .replace("2024-12-31\n  then gross", "2025-01-01\n  then gross")
    .replace("reg 3\n  from 2025-01-01", "reg 3\n  from 2025-01-02")
  expect_run(
    [overlapping],
    "",
    "eval rules case --on 2024-06-01",
    refused("rules:6: on 2025-01-01, a value depends on itself: gross uses net uses gross"),
  )
}

test "if every value is used in some version, one has to be chosen" with scenarios {
  with_tool(() => {
    write_file("prices", prices)
    expect run_command("eval prices empty --on 2024-06-01")
      == refused("every value is used by another, so choose one with --value: net, gross")
    expect summary("eval prices empty --on 2024-06-01 --value net") == "0 net on 2024-06-01: 100.00"
    expect summary("eval prices empty --on 2025-06-01 --value net") == "0 net on 2025-06-01: 125.00"
  })
}

// The last of the model's days that the text mentions.
fn day_in(text: Str) -> Int {
  (text.words().filter_map(word => Date.parse(word)).last() else panic("it has a date")).day
}

// The day that an entry in a comparison's timeline ends on.
fn day_of(entry: Str) -> Int { day_in(entry.cut('\n').0.cut(':').0.trim_suffix(".")) }

fn is_change(entry: Str) -> Bool { entry.cut(' ').0 is "On" | "Between" }

// The label and the day of each amendment that the entry names.
fn amendments_in(entry: Str) -> List<(Text, Int)> {
  var found = List<(Text, Int)>()
  for line in entry.lines() {
    if line.words().list() is [label, verb, ..] and verb is "came" | "was" | "ceased" {
      found.push((label, day_in(line) + if verb == "ceased" { 1 } else { 0 }))
    }
  }

  found
}

fn old_result(change: Str) -> Text {
  results = change.cut_text(": ").1 else panic("a change has results")
  results.cut_text(" -> ").0.trim_prefix("no answer, because ")
}

// Expects that the law which a reader has followed so far gives the result that a change starts
// from.
fn expect_old_result(world: World, followed: World, heading: Str, is_second_of_day: Bool) {
  (dates, before) = (heading.cut(':').0, old_result(heading))
  day = day_in(dates)
  eve = if dates.starts_with("On") { day - 1 } else { day_in(dates.cut_text(" and ").0) }

  // If time moved the result that very day, it's what the day's amendments started from.
  today = if is_second_of_day or world.on(eve).described() != before { day } else { eve }
  expect World { ..followed, today }.described() == before
}

// Reads a comparison from the top, and makes each amendment that it names to the first day's law.
fn expect_reader_can_follow(seed: u64, may_reverse: Bool, has_last_resorts: Bool) {
  var rng = random.new(seed)
  world = model.random_world(edit rng, may_reverse, has_last_resorts)
  entries = sections(compare(question_about(world), january(2), january(model.last_day)).text)[1..]
  var followed = world.on(2), shown = ""
  for at, entry in entries {
    if entry == "No amendment changed the result." { continue }

    // A list for an old result has the day before's date, even if that day's result came and went
    // unseen.
    is_eve_unseen = at > 0
      and not is_change(entries[at - 1])
      and is_change(entry)
      and old_result(entry) != world.on(followed.today).described()
      and day_of(entry) == followed.today + 1
    if day_of(entry) > followed.today and not is_eve_unseen {
      expect followed.described() == world.on(followed.today).described()
    }

    followed.today = day_of(entry)
    if is_change(entry) {
      shown = entry.lines()[0]
      is_second_of_day =
        entries[..at].any(earlier => is_change(earlier) and day_of(earlier) == followed.today)
      expect_old_result(world, followed, shown, is_second_of_day)
    }

    next_change = entries[at + 1..].first_where(later => is_change(later))
    is_interim = next_change is some(next) and day_of(next) == followed.today
    for (label, made) in amendments_in(entry) {
      expect if is_interim { made < followed.today } else { made <= followed.today }
      followed = followed.amended([label], made)
    }

    // An amount that was never payable has to say so, and no other may.
    expect entry.ends_with(", before the amendments of {january(followed.today)}")
      == (is_change(entry) and is_interim)

    // A change's result has to follow by the end of its entry, or of a delayed one just after it.
    is_continued =
      entries.get(at + 1) is some(next) and not is_change(next) and day_of(next) == followed.today
    if not shown.is_empty() and not is_continued {
      expect shown.replace("no answer, because ", "").ends_with(" -> {followed.described()}")
      shown = ""
    }
  }

  for today in [followed.today, model.last_day] {
    expect World { ..followed, today }.described() == world.on(today).described()
  }
}

test "each result that compare shows follows from the amendments that it has named" (
  seed: u64,
  may_reverse: Bool,
  has_last_resorts: Bool,
) {
  expect_reader_can_follow(seed, may_reverse, has_last_resorts)
}

test "a reader can follow the comparison in each of the first 1,000 worlds" {
  set_time_limit(120s)
  may_reverse = each(false, true)
  has_last_resorts = each(false, true)
  for seed in 0..1000 {
    expect_reader_can_follow(u64(seed), may_reverse, has_last_resorts)
  }
}

test "a reader can follow a comparison with delayed lists after its last change, and at its end" {
  expect_reader_can_follow(18048319356877062534, false, false)
}

test "a reader can follow a comparison whose result came and went on the eve of an amendment" {
  expect_reader_can_follow(3210, false, false)
}

test "check finds the young veterans, until the last of them turns 25" with scenarios {
  rules: [Str] = [
    "fact born: date",
    "fact veteran: yes or no",
    "fact lifeboat: yes or no",
    "value fee: money",
    "provision reg 1; from 2024-01-01; then fee = 120",
    "provision reg 2; from 2024-01-01; overrides reg 1; when years_between(born, today) < 25; then fee = 60",
    "provision reg 3; from 2026-10-01; overrides reg 1; when veteran; then fee = 40",
    "provision reg 4; from 2024-01-01; overrides reg 2, reg 3; when lifeboat; then fee = 0",
  ]
  expected = CommandResult {
    exit_code: 1,
    stdout: """
      fee from 2026-01-01 through 2026-12-31
        cases tried: 12
        with no answer on some day: 2

      Conflict over fee: reg 2, reg 3
        cases: 2, first on 2026-10-01, last on 2026-11-14
        fee on 2026-10-01: no answer, because provisions conflict over fee
          born = 2001-11-15
          veteran = yes
          lifeboat = no

      """,
  }

  expect_run(
    rules,
    "born = 1970-05-05, 2001-11-15, 2001-10-10\n",
    "check rules trials --from 2026-01-01 --to 2026-12-31",
    expected,
  )
}

test "check finds a gap between two bands, and a day between two versions" with scenarios {
  rules: [Str] = [
    "fact length: number",
    "value fee: money",
    "value band: money",
    "value handling: money",
    "provision reg 1; from 2024-01-01; then fee = band + handling",
    "provision reg 2(a); from 2024-01-01; when length < 10; then band = 50",
    "provision reg 2(b); from 2024-01-01; when length > 10; then band = 80",
    "provision reg 3; from 2024-01-01; through 2025-03-30; then handling = 5",
    "provision reg 3; from 2025-04-01; then handling = 6",
    "provision reg 4; from 2026-01-01; overrides reg 3; then handling = 9",
  ]
  expected = CommandResult {
    exit_code: 1,
    stdout: """
      fee from 2025-01-01 through 2025-12-31
        cases tried: 5
        with no answer on some day: 5

      Gap in band
        cases: 1, first on 2025-01-01, last on 2025-12-31
        fee on 2025-01-01: no answer, because no provision for band applies
          length = 10

      Gap in handling
        cases: 4, first on 2025-03-31, last on 2025-03-31
        fee on 2025-03-31: no answer, because no provision for handling applies
          length = 9.5

      """,
  }

  expect_run(
    rules,
    "length = 9.5 to 11.2 by 0.5, 10.0, 30\n",
    "check rules trials --from 2025-01-01 --to 2025-12-31",
    expected,
  )
}

test "check puts each failure under the provision where it began" with scenarios {
  rules: [Str] = [
    "fact owners: whole number",
    "fact charity: yes or no",
    "fact deposit: money",
    "value fee: money",
    "value share: number",
    "provision reg 1; from 2024-01-01; then share = 100 / owners",
    "provision reg 2; from 2024-01-01; then fee = share + deposit",
    "provision reg 3; from 2024-01-01; overrides reg 2; when charity; then fee = 0",
  ]
  expected = CommandResult {
    exit_code: 1,
    stdout: """
      fee from 2025-06-01 through 2025-06-01
        cases tried: 14
        with no answer on some day: 3

      Failure in reg 1
        cases: 1, first on 2025-06-01, last on 2025-06-01
        fee on 2025-06-01: no answer, because a formula divides by zero
          owners = 0
          charity = no
          deposit = 7.50

      Failure in reg 2
        cases: 2, first on 2025-06-01, last on 2025-06-01
        fee on 2025-06-01: no answer, because fee would be 245/6, which isn't money (0 or more, with at most two decimal places)
          owners = 3
          charity = no
          deposit = 7.50

      """,
  }

  expect_run(
    rules,
    "deposit = 7.5\nowners = 0 to 6\n",
    "check rules trials --from 2025-06-01 --to 2025-06-01",
    expected,
  )
}

test "check has a heading for each pair that disagrees, and only varies the facts used"
    with scenarios {
  rules: [Str] = [
    `fact route: one of "post", "online"`,
    "fact student: yes or no",
    "fact carer: yes or no",
    "fact length: number",
    "fact resident: yes or no",
    "value fee: money",
    "value levy: money",
    "provision reg 1; from 2024-01-01; then fee = 100",
    `provision reg 2; from 2024-01-01; overrides reg 1; when route is "online"; then fee = 90`,
    "provision reg 3; from 2024-01-01; overrides reg 1; when student; then fee = 50",
    "provision reg 4; from 2024-01-01; overrides reg 1; when carer; then fee = 50",
    "provision reg 5; from 2024-01-01; when resident; then levy = length",
  ]
  expected = CommandResult {
    exit_code: 1,
    stdout: """
      fee from 2025-01-01 through 2025-01-31
        cases tried: 8
        with no answer on some day: 3

      Conflict over fee: reg 2, reg 3
        cases: 2, first on 2025-01-01, last on 2025-01-31
        fee on 2025-01-01: no answer, because provisions conflict over fee
          route = "online"
          student = yes
          carer = yes

      Conflict over fee: reg 2, reg 4
        cases: 2, first on 2025-01-01, last on 2025-01-31
        fee on 2025-01-01: no answer, because provisions conflict over fee
          route = "online"
          student = yes
          carer = yes

      """,
  }

  expect_run(
    rules,
    "resident = yes, no\nstudent = yes, no\ncarer = yes, no\n",
    "check rules trials --from 2025-01-01 --to 2025-01-31 --value fee",
    expected,
  )
}

const means_test: [Str] = [
  "fact income: money",
  "fact applied: date",
  "value fee: money",
  "provision reg 1; from 2024-01-01; through 2049-12-31; then fee = 100",
  "provision reg 1; from 2050-01-01; then fee = 110",
  "provision reg 2; from 2024-01-01; overrides reg 1; when income <= 16000; then fee = 0",
  "provision reg 3; from 2030-01-01; through 2060-06-30; overrides reg 1; when (income >= 16000) and (applied >= 2024-02-29); then fee = 25",
]

test "check tries 15,003 cases over a century" with scenarios {
  expected = CommandResult {
    exit_code: 1,
    stdout: """
      fee from 2024-01-01 through 2123-12-31
        cases tried: 15003
        with no answer on some day: 2

      Conflict over fee: reg 2, reg 3
        cases: 2, first on 2030-01-01, last on 2060-06-30
        fee on 2030-01-01: no answer, because provisions conflict over fee
          income = 16000.00
          applied = 2024-02-29

      """,
  }

  expect_run(
    means_test,
    "income = 0 to 50000 by 10\napplied = 2024-02-28 to 2024-03-01\n",
    "check rules trials --from 2024-01-01 --to 2123-12-31",
    expected,
  )
}

test "check refuses trials that it can't use" with scenarios {
  (tried, message) = each(
    ("", "trials: the trials have to give income, applied"),
    (
      "income = 0 to 1000000000000 by 0.01\napplied = 2025-01-01\n",
      "trials: too many cases: the most is 1,000,000",
    ),
    (
      "applied = 2025-01-01\nincome = 5, 1,000\n",
      "trials:2: a comma seems to mark thousands: leave it out, or put a space after it if it parts two values",
    ),
    ("income = 1\napplied = 5", "trials:2: applied has to be a date"),
  )
  expect_run(
    means_test,
    tried,
    "check rules trials --from 2025-01-01 --to 2025-12-31",
    refused(message),
  )
}

test "check refuses a range that would only try its first value" with scenarios {
  (tried, message) = each(
    ("share = 10% to 90%\n", "a range of percentages needs a step, such as `by 1%`"),
    (
      "share = 0.1 to 0.9\n",
      "this range of share is shorter than one step, so give a smaller step with `by`",
    ),
  )
  rules: [Str] = [
    "fact share: number\nvalue fee: money",
    "provision reg 1; from 2024-01-01; when share < 50%; then fee = 10",
  ]
  expect_run(
    rules,
    tried,
    "check rules trials --from 2024-01-01 --to 2024-12-31",
    refused("trials:1: {message}"),
  )
}

test "check takes its days and its result as compare does" with scenarios {
  with_tool(() => {
    write_file("two", "value a: money\nvalue b: money")
    for options in [
      "--from 2026-01-01 --to 2026-01-01",
      "--from 2026-01-01 --to 2026-01-01 --value c",
      "--from 2026-01-02 --to 2026-01-01 --value a",
    ] {
      ran = run_command("check two empty {options}")
      compared = run_command("compare two empty {options}")
      expect ran.exit_code == 2 and ran.stderr == compared.stderr.replace("compare", "check")
    }

    expect summary("check permits ana --from 2025-01-01 --to 2025-01-02 --value age")
      == "0 age from 2025-01-01 through 2025-01-02"
  })
}

test "check lists the provisions that never prevailed, and still exits with 0" with scenarios {
  rules: [Str] = [
    "fact born: date",
    "fact veteran: yes or no",
    "fact lifeboat: yes or no",
    "value fee: money",
    "provision reg 1; from 2024-01-01; then fee = 120",
    "provision reg 2; from 2024-01-01; overrides reg 1; when years_between(born, today) < 25; then fee = 60",
    "provision reg 3; from 2026-10-01; overrides reg 1, reg 2; when veteran; then fee = 40",
    "provision reg 4; from 2024-01-01; overrides reg 2, reg 3; when lifeboat; then fee = 0",
  ]
  expected = CommandResult {
    stdout: """
      fee from 2026-01-01 through 2026-12-31
        cases tried: 2
        with no answer on some day: 0

      Never prevailed
        reg 2 from 2024-01-01
        reg 4 from 2024-01-01

      """,
  }

  expect_run(
    rules,
    "# An ordinary case will do.\nborn = 1970-05-05\nlifeboat = no\n",
    "check rules trials --from 2026-01-01 --to 2026-12-31",
    expected,
  )
}

test "a version has only prevailed if eval cites it for an answer" with scenarios {
  rules: [Str] = [
    "value fee: money",
    "value old_rate: money",
    "value limit: number",
    "value other: number",
    "provision R; from 2020-01-01; then old_rate = 9",  // Only a loser uses it.
    "provision B; from 2026-01-31; overrides A; then fee = 1 / 0",
    "provision A; from 2020-01-01; then fee = old_rate",
    "provision B; from 2026-01-01; through 2026-01-30; overrides A; then fee = 5",
    "provision B; from 2020-01-01; through 2025-12-31; overrides A; then fee = 4",
    "provision C; from 2020-01-01; through 2026-01-01; when limit > 3; then fee = 0",
    "provision L; from 2020-01-01; through 2026-01-30; then limit = 3",  // It rules out C.
    "provision L; from 2026-01-31; then limit = 3",
    "provision D; from 2026-02-01; then fee = 0",
    "provision O; from 2020-01-01; then other = 1",
  ]
  expected = CommandResult {
    exit_code: 1,
    stdout: """
      fee from 2026-01-01 through 2026-01-31
        cases tried: 1
        with no answer on some day: 1

      Failure in B
        cases: 1, first on 2026-01-31, last on 2026-01-31
        fee on 2026-01-31: no answer, because a formula divides by zero

      Never prevailed
        R from 2020-01-01
        B from 2026-01-31
        A from 2020-01-01
        C from 2020-01-01
        L from 2026-01-31

      """,
  }

  expect_run(
    rules,
    "",
    "check rules trials --from 2026-01-01 --to 2026-01-31 --value fee",
    expected,
  )
}

const permit_trials: [u8] = embed "../examples/permits.trials"
const readme: [u8] = embed "../README.md"

test "checking the sample prints what README.md shows" with scenarios {
  with_tool(() => {
    write_file("trials", permit_trials)
    ran = run_command("check permits trials --from 2026-01-01 --to 2026-12-31")
    expect ran.exit_code == 1 and readme.contains("```\n{ran.stdout}```")
  })
}

const boats_tried: [Int] = [2, 0, 1]

fn check_fee(world: World, first: Int, last: Int) -> Output {
  asked = question_about(world)
  given = trials.parse("boats = 2, 0 to 2\nholds = yes", asked.book.facts)
  period = Span { first: january(first), last: january(last) }
  try_cases(asked.book, asked.target, Cases(asked.book, asked.target, given), period)
}

// Saves the example under a heading, and runs `eval` on it.
fn expect_eval_shows(world: World, block: Str) {
  lines = block.lines()
  var asked = question_about(world)
  asked.case = facts.parse(lines[3..].map(line => line.trim()).join("\n"), asked.book.facts)
  shown = sections(eval(asked, helpers.day(lines[2].trim().trim_prefix("fee on ")[..10])).text)
  expect shown[0] == lines[2].trim()

  if lines[0].strip_prefix("Gap in ") is some(name) {
    expect shown[0].ends_with("no provision for {name} applies")
  } else if lines[0].strip_prefix("Failure in ") is some(label) {
    why = shown[0].cut_text("because ").1 else panic("there's a reason")
    expect shown.any(part => part.contains("\n  {label} applies, but {why}\n"))
  } else {
    (name, some(labels)) =
      lines[0].trim_prefix("Conflict over ").cut_text(": ") else panic("it's a conflict")
    expect shown[0].ends_with("provisions conflict over {name}")
    all = shown.join("\n")
    amounts = labels.split_text(", ").filter_map(label => {
      all.lines()
        .filter_map(line => line.strip_prefix("  {label} applies, and gives ")?.to_int())
        .first()
    })

    expect amounts.size == 2 and amounts[0] != amounts[1]
  }
}

// Returns the report.
fn expect_true_check(seed: u64, may_reverse: Bool, has_last_resorts: Bool) -> Text {
  var rng = random.new(seed), world = model.random_world(edit rng, may_reverse, has_last_resorts)
  first = 1 + rng.below(4)
  last = first + rng.below(model.last_day)
  output = check_fee(world, first, last)
  expect output.text == world.checked(boats_tried, first, last)

  problems = sections(output.text)[1..].filter(block => not block.starts_with("Never prevailed"))
  for block in problems { expect_eval_shows(world, block) }

  var is_all_answered = true
  for member in [false, true] {
    for boats in boats_tried {
      asked = question_about(World { ..world, case: model.Case { member, boats } })
      for day in first..=last {
        if not eval(asked, january(day)).has_answer { is_all_answered = false }
      }
    }
  }

  expect output.has_answer == is_all_answered and problems.is_empty() == is_all_answered
  output.text
}

test "check prints what the model does, and eval bears it out" (
  seed: u64,
  may_reverse: Bool,
  has_last_resorts: Bool,
) {
  _ = expect_true_check(seed, may_reverse, has_last_resorts)
}

test "check is right about the first 300 worlds, which have every kind of report" {
  set_time_limit(120s)
  may_reverse = each(false, true)
  has_last_resorts = each(false, true)
  reports = List.filled_by(300, seed => expect_true_check(u64(seed), may_reverse, has_last_resorts))
  for words in [
    "some day: 0", "Conflict over fee", "Conflict over base", "Gap in rate", "Failure",
  ] {
    expect reports.count(text => text.contains(words)) >= 3
  }

  expect reports.any(text => text.count("Conflict over fee") > 1)
}

const vessels: Str = "fact length: number\nvalue fee: money"
const short_band: Str = `provision reg 1(a); says "A vessel under 10 metres pays £20."; from 2024-01-01; when length < 10; then fee = 20`
const long_band: Str = `provision reg 1(b); says "A vessel over 20 metres pays £90."; from 2024-01-01; when length > 20; then fee = 90`
const any_other: Str = `provision reg 1(c); says "In any other case, the fee is £50."; from 2024-01-01; otherwise; then fee = 50`

test "a last resort is cited as usual when it applies" with scenarios {
  expected = CommandResult {
    stdout: """
      fee on 2024-06-01: 50.00

      fee: 50.00
        reg 1(c) prevails
          "In any other case, the fee is £50."
          in force from 2024-01-01

      """,
  }

  rules: [Str] = [vessels, short_band, long_band, any_other]
  expect_run(rules, "length = 10\n", "eval rules case --on 2024-06-01", expected)
}

test "a last resort goes unmentioned when another prevails, even if it comes first" with scenarios {
  expected = CommandResult {
    stdout: """
      fee on 2024-06-01: 90.00

      fee: 90.00
        reg 1(b) prevails
          "A vessel over 20 metres pays £90."
          in force from 2024-01-01

      """,
  }

  rules: [Str] = [vessels, any_other, short_band, long_band]
  expect_run(rules, "length = 20.5\n", "eval rules case --on 2024-06-01", expected)
}

test "explain says that a last resort doesn't apply, even if an exception names it" with scenarios {
  expected = CommandResult {
    stdout: """
      fee on 2024-06-01: 20.00

      The case
        length = 8

      fee: 20.00
        reg 1(a) prevails
          "A vessel under 10 metres pays £20."
          in force from 2024-01-01
          overrides reg 1(c)
          when length < 10
          then fee = 20
        reg 1(b) doesn't apply
          "A vessel over 20 metres pays £90."
          in force from 2024-01-01
          when length > 20
          then fee = 90
        reg 1(c) doesn't apply
          "In any other case, the fee is £50."
          in force from 2024-01-01
          otherwise
          then fee = 50

      """,
  }

  rules: [Str] = [vessels, "{short_band}; overrides reg 1(c)", long_band, any_other]
  expect_run(rules, "length = 8\n", "explain rules case --on 2024-06-01", expected)
}

test "while a fact is missing, a last resort may apply, but isn't cited" with scenarios {
  with_tool(() => {
    rules: [Str] = [vessels, any_other, short_band, long_band]
    expect run_on(rules, "", "eval rules case --on 2024-06-01")
      == run_on([vessels, short_band, long_band], "", "eval rules case --on 2024-06-01")
    expect run_on(rules, "", "explain rules case --on 2024-06-01").stdout
      .contains("\n  reg 1(c) may apply, but the case doesn't give length\n")
  })
}

test "compare shows a last resort taking over, and being amended" with scenarios {
  expected = CommandResult {
    stdout: """
      fee on 2024-01-01: 90.00
        citing reg 1(b)
      fee on 2025-06-01: 55.00
        citing reg 1(c)

      On 2024-07-01: 90.00 -> 50.00
        reg 1(b) ceased to have effect after 2024-06-30
          was: "A vessel over 20 metres pays £90."
            when length > 20
            then fee = 90

      On 2025-01-01: 50.00 -> 55.00
        reg 1(c) was replaced on 2025-01-01
          was: "In any other case, the fee is £50."
            otherwise
            then fee = 50
          now: "In any other case, the fee is £55."
            otherwise
            then fee = 55

      """,
  }

  rules: [Str] = [
    vessels,
    short_band,
    "{long_band}; through 2024-06-30",
    "{any_other}; through 2024-12-31",
    any_other.replace("50", "55").replace("2024", "2025"),
  ]
  expect_run(
    rules,
    "length = 25\n",
    "compare rules case --from 2024-01-01 --to 2025-06-01",
    expected,
  )
}

test "check only reports a gap on the days before a last resort fills it" with scenarios {
  expected = CommandResult {
    exit_code: 1,
    stdout: """
      fee from 2024-01-01 through 2024-12-31
        cases tried: 4
        with no answer on some day: 3

      Gap in fee
        cases: 3, first on 2024-01-01, last on 2024-02-29
        fee on 2024-01-01: no answer, because no provision for fee applies
          length = 10

      Never prevailed
        reg 1(b) from 2024-01-01

      """,
  }

  rules: [Str] = [vessels, short_band, long_band, any_other.replace("2024-01-01", "2024-03-01")]
  expect_run(
    rules,
    "length = 5,10,15, 20\n",
    "check rules trials --from 2024-01-01 --to 2024-12-31",
    expected,
  )
}

test "check lists a last resort that was never needed" with scenarios {
  expected = CommandResult {
    stdout: """
      fee from 2024-01-01 through 2024-12-31
        cases tried: 2
        with no answer on some day: 0

      Never prevailed
        reg 1(c) from 2024-01-01

      """,
  }

  rules: [Str] = [vessels, short_band, long_band, any_other]
  expect_run(
    rules,
    "length = 5, 25\n",
    "check rules trials --from 2024-01-01 --to 2024-12-31",
    expected,
  )
}

test "a last resort with a condition is refused" with scenarios {
  conditional = "provision reg 1(c); from 2024-01-01; otherwise; when length > 0; then fee = 50"
  expect_run(
    [vessels, short_band, long_band, conditional],
    "length = 10\n",
    "eval rules case --on 2024-06-01",
    refused("rules:15: a provision can't have both `otherwise` and `when`"),
  )
}

test "two last resorts are refused if they share a day, whichever is asked about" with scenarios {
  rival = "provision reg 2; from 2024-12-31; otherwise; then fee = 50"
  expect_run(
    [vessels, short_band, long_band, "{any_other}; through 2024-12-31", rival],
    "length = 10\n",
    "eval rules case --on 2024-06-01",
    refused("rules:19: on 2024-12-31, fee already has an `otherwise`, in reg 1(c) at line 13"),
  )
}

test "a percentage can't be taken from money" with scenarios {
  expect_run(
    [
      "value fee: money\nvalue standard: money",
      "provision reg 1; from 2024-01-01; then standard = 120",
      `provision reg 2; says "The fee is the standard charge, reduced by 25%."`,
      "  from 2024-01-01; then fee = standard - 25%",
    ],
    "",
    "eval rules case --on 2024-06-01",
    refused(
      "rules:9: a percentage can't be added to an amount or taken from it: multiply, as in `amount * (1 - 25%)` or `amount * (1 + 20%)`"
    ),
  )
}

test "a percentage can be taken from 1, or added to a rate" with scenarios {
  wording = "The fee is the standard charge, reduced by 25%, plus interest at 2% above the rate."
  expected = CommandResult {
    stdout: """
      fee on 2024-06-01: 94.50

      fee: 94.50
        reg 2 prevails
          "{wording}"
          in force from 2024-01-01

      standard: 120.00
        reg 1 prevails
          in force from 2024-01-01

      """,
  }

  rules: [Str] = [
    "fact rate: number\nvalue fee: money\nvalue standard: money",
    "provision reg 1; from 2024-01-01; then standard = 120",
    "provision reg 2; says \"{wording}\"; from 2024-01-01",
    "  then fee = standard * (1 - 25%) * (100% + rate + 2%)",
  ]
  expect_run(rules, "rate = 3%\n", "eval rules case --on 2024-06-01", expected)
}

const full_fee: Str =
  "fact born: date\nvalue fee: money\nprovision reg 1; from 2018-01-01; otherwise; then fee = 100"

// A version of reg 2, which halves the fee from an age.
fn concession(dates: Str, age: Str) -> Text {
  "provision reg 2; {dates}; when years_between(born, today) >= {age}; then fee = 50"
}

test "a birthday's discount isn't credited to an Order that would have begun it years before"
    with scenarios {
  expected = CommandResult {
    stdout: """
      fee on 2019-01-01: 100.00
        citing reg 1
      fee on 2026-12-31: 50.00
        citing reg 2

      On 2026-09-01: 100.00 -> 50.00
        through the passing of time

      These amendments made no difference at first, but do by 2026-09-01.
      Without them: 100.00
        reg 2 was replaced on 2021-01-01 (Concessions Act)
          was:
            when years_between(born, today) >= 60
            then fee = 50
          now:
            when years_between(born, today) >= 65
            then fee = 50

      """,
  }

  expect_run(
    [
      full_fee,
      concession("from 2018-01-01; through 2019-12-31", "70"),
      concession(`from 2020-01-01 by "Emergency Order"; through 2020-12-31`, "60"),
      concession(`from 2021-01-01 by "Concessions Act"`, "65"),
    ],
    "born = 1961-09-01\n",
    "compare rules case --from 2019-01-01 --to 2026-12-31",
    expected,
  )
}

test "a birthday's discount isn't credited to a later Order that altered neither day nor amount"
    with scenarios {
  expected = CommandResult {
    stdout: """
      fee on 2019-01-01: 100.00
        citing reg 1
      fee on 2026-12-31: 50.00
        citing reg 2

      On 2026-09-01: 100.00 -> 50.00
        through the passing of time

      These amendments made no difference at first, but do by 2026-09-01.
      Without them: 100.00
        reg 2 was replaced on 2020-01-01 (Concessions Act)
          was:
            when years_between(born, today) >= 70
            then fee = 50
          now:
            when years_between(born, today) >= 65
            then fee = 50

      """,
  }

  expect_run(
    [
      "fact disabled: yes or no",
      full_fee,
      concession("from 2018-01-01; through 2019-12-31", "70"),
      concession(`from 2020-01-01 by "Concessions Act"; through 2020-12-31`, "65"),
      concession(`from 2021-01-01 by "Disability Order"`, "65 or disabled"),
    ],
    "born = 1961-09-01\ndisabled = no\n",
    "compare rules case --from 2019-01-01 --to 2026-12-31",
    expected,
  )
}

const pension_age: Text = helpers.source([
  "fact born: date\nvalue fee: money",
  "provision reg 1; from 2024-01-01; then fee = 100",
  concession("from 2024-01-01; through 2025-02-28; overrides reg 1", "65"),
  concession(`from 2025-03-01 by "Pension Age Act"; overrides reg 1`, "66"),
])

test "compare names an Act that put a discount off, just before the discount begins"
    with scenarios {
  expected = CommandResult {
    stdout: """
      fee on 2025-01-01: 100.00
        citing reg 1
      fee on 2026-12-31: 50.00
        citing reg 2

      These amendments made no difference at first, but do by 2026-08-31.
      Without them: 50.00
        reg 2 was replaced on 2025-03-01 (Pension Age Act)
          was:
            overrides reg 1
            when years_between(born, today) >= 65
            then fee = 50
          now:
            overrides reg 1
            when years_between(born, today) >= 66
            then fee = 50

      On 2026-09-01: 100.00 -> 50.00
        through the passing of time

      """,
  }

  expect_run(
    [pension_age],
    "born = 1960-09-01\n",
    "compare rules case --from 2025-01-01 --to 2026-12-31",
    expected,
  )
}

// The timeline over 2025 and 2026 for someone who turns 65 in the first, without the quoted
// versions.
fn pensioner_timeline(rules: [Str]) -> List<Text> {
  command = "compare rules case --from 2025-01-01 --to 2026-12-31"
  printed = run_on(rules, "born = 1960-09-01", command).stdout
  printed.lines()[4..]
    .filter(line => not line.is_empty() and not line.starts_with("    "))
    .map(line => "{line}")
}

test "a list for an amendment's old result is dated the day before, even if a waiver ends then"
    with scenarios {
  waiver = each(
    "",
    "provision W; from 2024-01-01; overrides reg 1, reg 2; when today > 2026-01-01 and today < 2026-02-01; then fee = 0",
  )
  with_tool(() => {
    rise = "provision reg 3; from 2026-02-01; overrides reg 2; then fee = 110"
    expect pensioner_timeline([pension_age, waiver, rise]) == [
      "These amendments made no difference at first, but do by 2026-01-31.",
      "Without them: 50.00",
      "  reg 2 was replaced on 2025-03-01 (Pension Age Act)",
      "On 2026-02-01: 100.00 -> 110.00",
      "  reg 3 came into force on 2026-02-01",
    ]
  })
}

test "a list for a span's old result has the span's first date" with scenarios {
  with_tool(() => {
    growing = "provision reg 3; from 2026-02-01; overrides reg 2; when today > 2026-03-01; then fee = days_between(2026-03-01, today)"
    expect pensioner_timeline([pension_age, growing]) == [
      "These amendments made no difference at first, but do by 2026-02-01.",
      "Without them: 50.00",
      "  reg 2 was replaced on 2025-03-01 (Pension Age Act)",
      "Between 2026-02-01 and 2026-12-31: 100.00 -> 305.00",
      "  through the passing of time",
      "These amendments made no difference at first, but do by 2026-12-31.",
      "Without them: 50.00",
      "  reg 3 came into force on 2026-02-01",
    ]
  })
}

test "compare names the Act that ended a charge, and not the Order that tidied it away"
    with scenarios {
  expected = CommandResult {
    stdout: """
      fee on 2023-06-01: 120.00
        citing reg 1, reg 3, reg 2
      fee on 2026-06-01: 125.00
        citing reg 1, reg 2

      On 2026-01-01: 120.00 -> 125.00
        reg 2 was replaced on 2026-01-01 (Uprating Order)
          was:
            then standard = 120
          now:
            then standard = 125

      These amendments made no difference at first, but do by 2026-01-01.
      Without them: 135.00
        reg 3 was replaced on 2024-01-01 (Single Charge Act)
          was:
            then handling = 10
          now:
            then handling = 0

      """,
  }

  rules: [Str] = [
    "value fee: money\nvalue standard: money\nvalue handling: money",
    "provision reg 1; from 2023-01-01; through 2024-12-31; then fee = standard + handling",
    `provision reg 1; from 2025-01-01 by "Tidying Order"; then fee = standard`,
    "provision reg 2; from 2023-01-01; through 2023-12-31; then standard = 110",
    `provision reg 2; from 2024-01-01 by "Single Charge Act"; through 2025-12-31; then standard = 120`,
    `provision reg 2; from 2026-01-01 by "Uprating Order"; then standard = 125`,
    "provision reg 3; from 2023-01-01; through 2023-12-31; then handling = 10",
    `provision reg 3; from 2024-01-01 by "Single Charge Act"; then handling = 0`,
  ]
  expect_run(rules, "", "compare rules case --from 2023-06-01 --to 2026-06-01", expected)
}

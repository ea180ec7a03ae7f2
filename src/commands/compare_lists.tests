// Runs `compare` on rules with amendments that "made no difference at first".
import server/scenarios { CommandResult }
import ../helpers
import ../main { expect_run, run_on, with_tool }
import ./samples { taxes }

test "compare names an amendment that kept the fee from rising" with scenarios {
  rules: [Str] = [
    "value fee: money",
    "provision 1; from 2020-01-01; then fee = 100",
    "provision 2; from 2026-04-01; overrides 1; then fee = 50",
    "provision 3; from 2020-01-01; overrides 1; when today < 2026-06-01; then fee = 50",
  ]
  expected = CommandResult {
    stdout: """
      fee on 2026-01-01: 50.00
        citing 3
      fee on 2026-12-31: 50.00
        citing 2

      These amendments made no difference at first, but do by 2026-12-31.
      Without them: 100.00
        2 came into force on 2026-04-01
          now:
            overrides 1
            then fee = 50

      """,
  }

  expect_run(rules, "", "compare rules case --from 2026-01-01 --to 2026-12-31", expected)
}

test "an Act that tells on a birthday is named, though it's amended that very day" with scenarios {
  pensioner = "overrides reg 1; when years_between(born, today) >= 65"
  rules: [Str] = [
    "fact born: date\nvalue fee: money",
    "provision reg 1; from 2024-01-01; then fee = 100",
    `provision reg 2; from 2025-03-01 by "Pensioners Act"; through 2025-08-31`,
    "  {pensioner}; then fee = 50",
    `provision reg 2; from 2025-09-01 by "Uprating Order"`,
    "  {pensioner}; then fee = 51",
  ]
  expected = CommandResult {
    stdout: """
      fee on 2025-01-01: 100.00
        citing reg 1
      fee on 2025-12-31: 51.00
        citing reg 2

      On 2025-09-01: 100.00 -> 50.00
        through the passing of time, before the amendments of 2025-09-01

      These amendments made no difference at first, but do by 2025-09-01.
      Without them: 100.00
        reg 2 came into force on 2025-03-01 (Pensioners Act)
          now:
            overrides reg 1
            when years_between(born, today) >= 65
            then fee = 50

      On 2025-09-01: 50.00 -> 51.00
        reg 2 was replaced on 2025-09-01 (Uprating Order)
          was:
            overrides reg 1
            when years_between(born, today) >= 65
            then fee = 50
          now:
            overrides reg 1
            when years_between(born, today) >= 65
            then fee = 51

      """,
  }

  expect_run(
    rules,
    "born = 1960-09-01",
    "compare rules case --from 2025-01-01 --to 2025-12-31",
    expected,
  )
}

test "a reversal that changed nothing is named once a later amendment needs it" with scenarios {
  with_tool(() => {
    rules: [Str] = [
      taxes.replace("= 150", "= 120").replace("/ 120%", "/ 120%; through 2025-05-31"),
      "provision reg 2; from 2025-06-01; then net = gross / 125%",
    ]
    printed = run_on(rules, "", "compare rules case --from 2024-06-01 --to 2025-12-31").stdout
    expect printed.lines().filter(line => not line.starts_with("    "))[5..] == [
      "On 2025-06-01: 20.00 -> 24.00",
      "  reg 2 was replaced on 2025-06-01",
      "",
      "These amendments made no difference at first, but do by 2025-06-01.",
      "Without them: no answer, because gross depends on itself",
      "  reg 3 was replaced on 2025-01-01 (Pricing Order)",
    ]
  })
}

test "compare names the Act that ended a charge, and not the Order that tidied it away"
    with scenarios {
  expected = CommandResult {
    stdout: """
      fee on 2023-06-01: 120.00
        citing reg 1, reg 3, reg 2
      fee on 2026-06-01: 125.00
        citing reg 1, reg 2

      On 2026-01-01: 120.00 -> 125.00
        reg 2 was replaced on 2026-01-01 (Uprating Order)
          was:
            then standard = 120
          now:
            then standard = 125

      These amendments made no difference at first, but do by 2026-01-01.
      Without them: 135.00
        reg 3 was replaced on 2024-01-01 (Single Charge Act)
          was:
            then handling = 10
          now:
            then handling = 0

      """,
  }

  rules: [Str] = [
    "value fee: money\nvalue standard: money\nvalue handling: money",
    "provision reg 1; from 2023-01-01; through 2024-12-31; then fee = standard + handling",
    `provision reg 1; from 2025-01-01 by "Tidying Order"; then fee = standard`,
    "provision reg 2; from 2023-01-01; through 2023-12-31; then standard = 110",
    `provision reg 2; from 2024-01-01 by "Single Charge Act"; through 2025-12-31; then standard = 120`,
    `provision reg 2; from 2026-01-01 by "Uprating Order"; then standard = 125`,
    "provision reg 3; from 2023-01-01; through 2023-12-31; then handling = 10",
    `provision reg 3; from 2024-01-01 by "Single Charge Act"; then handling = 0`,
  ]
  expect_run(rules, "", "compare rules case --from 2023-06-01 --to 2026-06-01", expected)
}

test "compare names the Act that gave a discount, and not the Order that renumbered it"
    with scenarios {
  rules: [Str] = [
    "fact born: date\nvalue fee: money",
    "provision reg 1; from 2018-01-01; then fee = 100",
    `provision reg 2; from 2020-01-01 by "Concessions Act"; through 2022-12-31 by "Consolidation Order"; overrides reg 1; when years_between(born, today) >= 65; then fee = 50`,
    `provision reg 7; from 2023-01-01 by "Consolidation Order"; overrides reg 1; when years_between(born, today) >= 65; then fee = 50`,
  ]
  expected = CommandResult {
    stdout: """
      fee on 2019-01-01: 100.00
        citing reg 1
      fee on 2026-12-31: 50.00
        citing reg 7

      On 2025-09-01: 100.00 -> 50.00
        through the passing of time

      These amendments made no difference at first, but do by 2025-09-01.
      Without them: 100.00
        reg 2 came into force on 2020-01-01 (Concessions Act)
          now:
            overrides reg 1
            when years_between(born, today) >= 65
            then fee = 50

      """,
  }

  expect_run(
    rules,
    "born = 1960-09-01\n",
    "compare rules case --from 2019-01-01 --to 2026-12-31",
    expected,
  )
}

test "compare names the later of two Acts if the fee only needs that one" with scenarios {
  rules: [Str] = [
    "value fee: money\nvalue rate: money",
    "provision reg 1; from 2020-01-01; through 2026-05-31; then fee = rate",
    `provision reg 1; from 2026-06-01 by "Doubling Order"; then fee = rate * 2`,
    "provision reg 2; from 2020-01-01; through 2026-03-31; then rate = 100",
    `provision reg 2; from 2026-04-01 by "Uprating Order"; then rate = 120`,
    `provision reg 3; from 2026-05-01 by "Flat Fee Act"; overrides reg 1; then fee = 120`,
    "provision reg 4; from 2020-01-01; through 2026-06-30; overrides reg 1, reg 3; then fee = 0",
  ]
  expected = CommandResult {
    stdout: """
      fee on 2026-01-01: 0.00
        citing reg 4
      fee on 2026-12-31: 120.00
        citing reg 3

      On 2026-07-01: 0.00 -> 120.00
        reg 4 ceased to have effect after 2026-06-30
          was:
            overrides reg 1, reg 3
            then fee = 0

      These amendments made no difference at first, but do by 2026-07-01.
      Without them: 100.00
        reg 3 came into force on 2026-05-01 (Flat Fee Act)
          now:
            overrides reg 1
            then fee = 120

      """,
  }

  expect_run(rules, "", "compare rules case --from 2026-01-01 --to 2026-12-31", expected)
}

// The amendments that compare names over 2026, given the versions of an exception to a fee of 100.
fn amendments_named(versions: [Str]) -> List<Text> {
  general = "value fee: money\nprovision G; from 2020-01-01; then fee = 100"
  exception = versions.map(each => "provision E; overrides G; when today > 2026-09-01; {each}")
  command = "compare rules case --from 2026-01-01 --to 2026-12-31"
  printed = run_on([general, exception.join("\n")], "", command).stdout
  printed.lines().filter(line => line.starts_with("  E ")).map(line => "{line.trim()}")
}

test "of a paragraph's amendments that only tell later, compare names those that mattered"
    with scenarios {
  with_tool(() => {
    expect amendments_named([
      `from 2026-02-01 by "Discount Act"; through 2026-03-31; then fee = 50`,
      `from 2026-04-01 by "Wording Act"; then fee = 50`,
    ]) == ["E came into force on 2026-02-01 (Discount Act)"]
    expect amendments_named([
      `from 2020-01-01; through 2026-03-31 by "Wording Act"; then fee = 50`,
      `from 2026-04-01; through 2026-05-31 by "Repeal Act"; then fee = 50`,
    ]) == ["E ceased to have effect after 2026-05-31 (Repeal Act)"]
    expect amendments_named([
      `from 2026-02-01; through 2026-03-31; then fee = 50`,
      `from 2026-04-01; then fee = 40`,
    ]) == ["E came into force on 2026-02-01", "E was replaced on 2026-04-01"]
  })
}

test "an amendment that has been named isn't listed again with one that tells later"
    with scenarios {
  with_tool(() => {
    expect amendments_named([
      "from 2026-10-01; through 2026-10-31; then fee = 50",
      "from 2026-11-01; then fee = 50 + days_between(2026-11-01, today)",
    ]) == ["E came into force on 2026-10-01", "E was replaced on 2026-11-01"]
  })
}

test "a discount that was repealed before it told isn't blamed" with scenarios {
  with_tool(() => {
    expect amendments_named([
      "from 2026-02-01; through 2026-02-28; then fee = 50",
      "from 2026-06-01; then fee = 40",
    ]) == ["E came into force on 2026-06-01"]
  })
}

test "an amendment that told later is named even if its paragraph is then amended again"
    with scenarios {
  with_tool(() => {
    expect amendments_named([
      `from 2026-02-01 by "Discount Act"; through 2026-10-31; then fee = 50`,
      `from 2026-11-01 by "Uprating Act"; then fee = 51`,
    ])
      == [
        "E came into force on 2026-02-01 (Discount Act)",
        "E was replaced on 2026-11-01 (Uprating Act)",
      ]
  })
}

const full_fee: Str =
  "fact born: date\nvalue fee: money\nprovision reg 1; from 2018-01-01; otherwise; then fee = 100"

// A version of reg 2, which halves the fee from an age.
fn concession(dates: Str, age: Str) -> Text {
  "provision reg 2; {dates}; when years_between(born, today) >= {age}; then fee = 50"
}

test "a birthday's discount isn't credited to an Order that would have begun it years before"
    with scenarios {
  expected = CommandResult {
    stdout: """
      fee on 2019-01-01: 100.00
        citing reg 1
      fee on 2026-12-31: 50.00
        citing reg 2

      On 2026-09-01: 100.00 -> 50.00
        through the passing of time

      These amendments made no difference at first, but do by 2026-09-01.
      Without them: 100.00
        reg 2 was replaced on 2021-01-01 (Concessions Act)
          was:
            when years_between(born, today) >= 60
            then fee = 50
          now:
            when years_between(born, today) >= 65
            then fee = 50

      """,
  }

  expect_run(
    [
      full_fee,
      concession("from 2018-01-01; through 2019-12-31", "70"),
      concession(`from 2020-01-01 by "Emergency Order"; through 2020-12-31`, "60"),
      concession(`from 2021-01-01 by "Concessions Act"`, "65"),
    ],
    "born = 1961-09-01\n",
    "compare rules case --from 2019-01-01 --to 2026-12-31",
    expected,
  )
}

test "a birthday's discount isn't credited to a later Order that altered neither day nor amount"
    with scenarios {
  expected = CommandResult {
    stdout: """
      fee on 2019-01-01: 100.00
        citing reg 1
      fee on 2026-12-31: 50.00
        citing reg 2

      On 2026-09-01: 100.00 -> 50.00
        through the passing of time

      These amendments made no difference at first, but do by 2026-09-01.
      Without them: 100.00
        reg 2 was replaced on 2020-01-01 (Concessions Act)
          was:
            when years_between(born, today) >= 70
            then fee = 50
          now:
            when years_between(born, today) >= 65
            then fee = 50

      """,
  }

  expect_run(
    [
      "fact disabled: yes or no",
      full_fee,
      concession("from 2018-01-01; through 2019-12-31", "70"),
      concession(`from 2020-01-01 by "Concessions Act"; through 2020-12-31`, "65"),
      concession(`from 2021-01-01 by "Disability Order"`, "65 or disabled"),
    ],
    "born = 1961-09-01\ndisabled = no\n",
    "compare rules case --from 2019-01-01 --to 2026-12-31",
    expected,
  )
}

test "an Order that had gone is passed over, even if its amount was different" with scenarios {
  rules: [Str] = [
    "fact born: date\nvalue fee: money",
    "provision reg 1; from 2018-01-01; then fee = 100",
    "provision reg 2; from 2018-01-01; through 2019-12-31; overrides reg 1; when years_between(born, today) >= 70; then fee = 50",
    `provision reg 2; from 2020-01-01 by "Emergency Order"; through 2020-12-31; overrides reg 1; when years_between(born, today) >= 60; then fee = 40`,
    `provision reg 2; from 2021-01-01 by "Concessions Act"; overrides reg 1; when years_between(born, today) >= 65; then fee = 50`,
  ]
  expected = CommandResult {
    stdout: """
      fee on 2019-01-01: 100.00
        citing reg 1
      fee on 2026-12-31: 50.00
        citing reg 2

      On 2026-09-01: 100.00 -> 50.00
        through the passing of time

      These amendments made no difference at first, but do by 2026-09-01.
      Without them: 100.00
        reg 2 was replaced on 2021-01-01 (Concessions Act)
          was:
            overrides reg 1
            when years_between(born, today) >= 60
            then fee = 40
          now:
            overrides reg 1
            when years_between(born, today) >= 65
            then fee = 50

      """,
  }

  expect_run(
    rules,
    "born = 1961-09-01\n",
    "compare rules case --from 2019-01-01 --to 2026-12-31",
    expected,
  )
}

const pension_age: Text = helpers.source([
  "fact born: date\nvalue fee: money",
  "provision reg 1; from 2024-01-01; then fee = 100",
  concession("from 2024-01-01; through 2025-02-28; overrides reg 1", "65"),
  concession(`from 2025-03-01 by "Pension Age Act"; overrides reg 1`, "66"),
])

test "compare names an Act that put a discount off, just before the discount begins"
    with scenarios {
  expected = CommandResult {
    stdout: """
      fee on 2025-01-01: 100.00
        citing reg 1
      fee on 2026-12-31: 50.00
        citing reg 2

      These amendments made no difference at first, but do by 2026-08-31.
      Without them: 50.00
        reg 2 was replaced on 2025-03-01 (Pension Age Act)
          was:
            overrides reg 1
            when years_between(born, today) >= 65
            then fee = 50
          now:
            overrides reg 1
            when years_between(born, today) >= 66
            then fee = 50

      On 2026-09-01: 100.00 -> 50.00
        through the passing of time

      """,
  }

  expect_run(
    [pension_age],
    "born = 1960-09-01\n",
    "compare rules case --from 2025-01-01 --to 2026-12-31",
    expected,
  )
}

// The timeline over 2025 and 2026 for someone who turns 65 in the first, without the quoted
// versions.
fn pensioner_timeline(rules: [Str]) -> List<Text> {
  command = "compare rules case --from 2025-01-01 --to 2026-12-31"
  printed = run_on(rules, "born = 1960-09-01", command).stdout
  printed.lines()[4..]
    .filter(line => not line.is_empty() and not line.starts_with("    "))
    .map(line => "{line}")
}

test "a list for an amendment's old result is dated the day before, even if a waiver ends then"
    with scenarios {
  waiver = each(
    "",
    "provision W; from 2024-01-01; overrides reg 1, reg 2; when today > 2026-01-01 and today < 2026-02-01; then fee = 0",
  )
  with_tool(() => {
    rise = "provision reg 3; from 2026-02-01; overrides reg 2; then fee = 110"
    expect pensioner_timeline([pension_age, waiver, rise]) == [
      "These amendments made no difference at first, but do by 2026-01-31.",
      "Without them: 50.00",
      "  reg 2 was replaced on 2025-03-01 (Pension Age Act)",
      "On 2026-02-01: 100.00 -> 110.00",
      "  reg 3 came into force on 2026-02-01",
    ]
  })
}

test "a list for a span's old result has the span's first date" with scenarios {
  with_tool(() => {
    growing = "provision reg 3; from 2026-02-01; overrides reg 2; when today > 2026-03-01; then fee = days_between(2026-03-01, today)"
    expect pensioner_timeline([pension_age, growing]) == [
      "These amendments made no difference at first, but do by 2026-02-01.",
      "Without them: 50.00",
      "  reg 2 was replaced on 2025-03-01 (Pension Age Act)",
      "Between 2026-02-01 and 2026-12-31: 100.00 -> 305.00",
      "  through the passing of time",
      "These amendments made no difference at first, but do by 2026-12-31.",
      "Without them: 50.00",
      "  reg 3 came into force on 2026-02-01",
    ]
  })
}

// Runs `compare` on a simulated machine. compare_lists.tests has its "no difference at first"
// lists.
import server/scenarios { CommandResult, run_command }
import ../main { expect_run, with_tool }
import ./samples { any_other, long_band, short_band, taxes, vessels }

test "compare tells an amendment from a birthday" with scenarios {
  with_tool(() => {
    expect run_command("compare permits ana --from 2025-06-01 --to 2027-01-01") == CommandResult {
      stdout: """
        fee on 2025-06-01: 60.00
          citing reg 2, reg 5(1), reg 4(1), reg 1, reg 3(1)
        fee on 2027-01-01: 135.00
          citing reg 2, reg 5(1), reg 3(2), reg 1, reg 3(1)

        On 2026-04-01: 60.00 -> 67.00
          reg 3(1) was replaced on 2026-04-01 (Amendment Regulations 2026, reg 2)
            was: "The standard charge is £120."
              then standard_charge = 120
            now: "The standard charge is £135."
              then standard_charge = 135

        On 2026-08-15: 67.00 -> 135.00
          through the passing of time

        """,
    }
  })
}

test "compare shows a repeal, and an amendment that brings in a conflict" with scenarios {
  with_tool(() => {
    ran = run_command("compare permits ben --from 2026-03-31 --to 2026-10-01")
    expect ran.exit_code == 1
    expect ran.stdout.lines().filter(line => not line.starts_with("    "))[5..] == [
      "On 2026-04-01: 67.50 -> 67.00",
      "  reg 5(2) ceased to have effect after 2026-03-31 (Amendment Regulations 2026, reg 4)",
      "  reg 3(1) was replaced on 2026-04-01 (Amendment Regulations 2026, reg 2)",
      "",
      "On 2026-10-01: 67.00 -> no answer, because provisions conflict over permit_charge",
      "  reg 4A came into force on 2026-10-01 (Amendment Regulations 2026, reg 3)",
    ]
  })
}

test "compare takes any two days in order" with scenarios {
  with_tool(() => {
    expect run_command("compare permits ana --from 2026-04-01 --to 2026-04-01").stdout
      .ends_with("\nNo amendment changed the result.\n")
    expect run_command("compare permits ana --from 2025-01-01 --to 2030-01-01 --value age").stdout
      .contains("\nBetween 2025-01-01 and 2030-01-01: 23 -> 28\n")
    expect run_command("compare permits ana --from 0000-01-01 --to 9999-12-31").exit_code == 1
    backward = run_command("compare permits ana --from 2026-04-02 --to 2026-04-01")
    expect backward.exit_code == 2 and backward.stderr.contains("--from is after --to")
  })
}

test "a span of time says so if amendments change the result on its last day" with scenarios {
  rules: [Str] = [
    "fact due: date\nvalue penalty: money",
    "provision reg 1; from 2024-01-01; through 2025-03-31",
    "  then penalty = days_between(due, today)",
    `provision reg 1; from 2025-04-01 by "Penalties Order"`,
    "  then penalty = days_between(due, today) * 2",
  ]
  expected = CommandResult {
    stdout: """
      penalty on 2025-03-11: 10.00
        citing reg 1
      penalty on 2025-04-11: 82.00
        citing reg 1

      Between 2025-03-11 and 2025-04-01: 10.00 -> 31.00
        through the passing of time, before the amendments of 2025-04-01

      On 2025-04-01: 31.00 -> 62.00
        reg 1 was replaced on 2025-04-01 (Penalties Order)
          was:
            then penalty = days_between(due, today)
          now:
            then penalty = days_between(due, today) * 2

      Between 2025-04-01 and 2025-04-11: 62.00 -> 82.00
        through the passing of time

      """,
  }

  expect_run(
    rules,
    "due = 2025-03-01",
    "compare rules case --from 2025-03-11 --to 2025-04-11",
    expected,
  )
}

test "amendments that only work together are blamed together" with scenarios {
  expected = CommandResult {
    stdout: """
      tax on 2024-06-01: 20.00
        citing reg 1, reg 3, reg 2
      tax on 2025-06-01: 25.00
        citing reg 1, reg 2, reg 3

      On 2025-01-01: 20.00 -> 25.00
        reg 2 was replaced on 2025-01-01 (Pricing Order)
          was:
            then net = 100
          now:
            then net = gross / 120%
        reg 3 was replaced on 2025-01-01 (Pricing Order)
          was:
            then gross = net * 120%
          now:
            then gross = 150

      """,
  }

  expect_run([taxes], "", "compare rules case --from 2024-06-01 --to 2025-06-01", expected)
}

test "compare shows a last resort taking over, and being amended" with scenarios {
  expected = CommandResult {
    stdout: """
      fee on 2024-01-01: 90.00
        citing reg 1(b)
      fee on 2025-06-01: 55.00
        citing reg 1(c)

      On 2024-07-01: 90.00 -> 50.00
        reg 1(b) ceased to have effect after 2024-06-30
          was: "A vessel over 20 metres pays £90."
            when length > 20
            then fee = 90

      On 2025-01-01: 50.00 -> 55.00
        reg 1(c) was replaced on 2025-01-01
          was: "In any other case, the fee is £50."
            otherwise
            then fee = 50
          now: "In any other case, the fee is £55."
            otherwise
            then fee = 55

      """,
  }

  rules: [Str] = [
    vessels,
    short_band,
    "{long_band}; through 2024-06-30",
    "{any_other}; through 2024-12-31",
    any_other.replace("50", "55").replace("2024", "2025"),
  ]
  expect_run(
    rules,
    "length = 25\n",
    "compare rules case --from 2024-01-01 --to 2025-06-01",
    expected,
  )
}

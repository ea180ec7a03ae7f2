// Runs `eval` and `explain` on a simulated machine.
import server/scenarios { CommandResult, run_command, write_file }
import ../main { expect_run, refused, run_on, summary, with_tool }
import ./samples { any_other, long_band, prices, short_band, taxes, vessels }

test "eval follows the amendments, to the day" with scenarios {
  with_tool(() => {
    expect summary("eval permits ben --on 2024-03-31")
      == "1 fee on 2024-03-31: no answer, because no provision for fee applies"
    expect summary("eval permits ben --on 2024-04-01") == "0 fee on 2024-04-01: 67.50"
    expect summary("eval permits ben --on 2026-03-31") == "0 fee on 2026-03-31: 67.50"
    expect summary("eval permits ben --on 2026-04-01") == "0 fee on 2026-04-01: 67.00"
    expect summary("eval permits ben --on 2028-02-10") == "0 fee on 2028-02-10: 40.00"
    expect summary("eval permits ana --on 2026-08-15 --value age") == "0 age on 2026-08-15: 25"
  })
}

test "a conflict cites both sides, and gives no answer" with scenarios {
  with_tool(() => {
    expect run_command("eval permits ben --on 2026-10-01 --value permit_charge") == CommandResult {
      exit_code: 1,
      stdout: """
        permit_charge on 2026-10-01: no answer, because provisions conflict over permit_charge

        permit_charge: no answer, because provisions conflict over permit_charge
          reg 4(1) applies, and gives 67.00
            "An applicant under 25 pays half, rounded down to a whole pound."
            in force from 2024-04-01 (Mooring Fees Regulations 2024)
          reg 4A applies, and gives 40.00
            "A veteran pays £40."
            in force from 2026-10-01 (Amendment Regulations 2026, reg 3)
          reg 3(2) applies, but is overridden by reg 4(1), reg 4A

        age: 23
          reg 1 prevails
            "An applicant's age is counted in completed years."
            in force from 2024-04-01 (Mooring Fees Regulations 2024)

        standard_charge: 135.00
          reg 3(1) prevails
            "The standard charge is £135."
            in force from 2026-04-01 (Amendment Regulations 2026, reg 2)

        """,
    }
  })
}

const concessions: [Str] = [
  "fact student: yes or no\nfact carer: yes or no\nvalue fee: money",
  "provision reg 1; from 2024-01-01; then fee = 100",
  "provision reg 2; from 2024-01-01; through 2025-03-31; overrides reg 1; when student; then fee = 50",
  "provision reg 3; from 2024-01-01; overrides reg 2; when carer; then fee = 0",
]

test "rank passes through an exception that the case doesn't meet, up to its last day"
    with scenarios {
  expected = CommandResult {
    stdout: """
      fee on 2025-03-31: 0.00

      fee: 0.00
        reg 3 prevails
          in force from 2024-01-01
        reg 1 applies, but is outranked by an exception to reg 2

      """,
  }

  expect_run(
    concessions,
    "student = no\ncarer = yes\n",
    "eval rules case --on 2025-03-31",
    expected,
  )
}

test "once an exception has ended, those above and below it conflict" with scenarios {
  expected = CommandResult {
    exit_code: 1,
    stdout: """
      fee on 2025-04-01: no answer, because provisions conflict over fee

      fee: no answer, because provisions conflict over fee
        reg 1 applies, and gives 100.00
          in force from 2024-01-01
        reg 3 applies, and gives 0.00
          in force from 2024-01-01

      """,
  }

  expect_run(
    concessions,
    "student = no\ncarer = yes\n",
    "eval rules case --on 2025-04-01",
    expected,
  )
}

test "overrides that form a circle on just one day are refused" with scenarios {
  rules: [Str] = [
    "value fee: money",
    "provision reg 1; from 2024-01-01; through 2025-01-01; overrides reg 2; then fee = 100",
    "provision reg 2; from 2025-01-01; overrides reg 1; then fee = 50",
  ]
  expect_run(
    rules,
    "",
    "eval rules case --on 2024-06-01",
    refused("rules:2: on 2025-01-01, reg 1 overrides reg 2 overrides reg 1, which is a circle"),
  )
}

test "a citation keeps wording that wraps just before a #, and leaves out comments" with scenarios {
  berths = """
    value fee: money
    provision reg 1
      says "The fee for berths other than
        #3 and #4
        is £100."
      from 2024-01-01
      then fee = 100
    """
  comments = """
    value fee: money
    provision reg 1
      says "The fee is £100
    # Check the 6" sign.
      # Check the berth.
        for berth
        #7."
        # Agreed in May.
      from 2024-01-01
      then fee = 60
        # The levy.
        + 40
    """
  (rules, wording) = each(
    (berths, "The fee for berths other than #3 and #4 is £100."),
    (comments, "The fee is £100 for berth #7."),
  )
  expected = CommandResult {
    stdout: """
      fee on 2024-06-01: 100.00

      fee: 100.00
        reg 1 prevails
          "{wording}"
          in force from 2024-01-01

      """,
  }

  expect_run([rules], "", "eval rules case --on 2024-06-01", expected)
}

test "explain gives eval's result, and the paragraphs that eval leaves out" with scenarios {
  with_tool(() => {
    for asked in ["ana --on 2026-01-01", "ben --on 2026-10-01"] {
      expect summary("explain permits {asked}") == summary("eval permits {asked}")
      expect run_command("explain permits {asked}").stdout.contains("reg 4(3) doesn't apply")
    }
  })
}

test "next year's amendment may reverse which value is worked out from which" with scenarios {
  expected = CommandResult {
    stdout: """
      tax on 2024-06-01: 20.00

      tax: 20.00
        reg 1 prevails
          in force from 2024-01-01

      gross: 120.00
        reg 3 prevails
          in force from 2024-01-01 through 2024-12-31

      net: 100.00
        reg 2 prevails
          in force from 2024-01-01 through 2024-12-31

      """,
  }

  expect_run([taxes], "", "eval rules case --on 2024-06-01", expected)
}

test "a circle that lasts one day is refused, whichever day is asked about" with scenarios {
  overlapping = taxes
    .replace("2024-12-31\n  then gross", "2025-01-01\n  then gross")
    .replace("reg 3\n  from 2025-01-01", "reg 3\n  from 2025-01-02")
  expect_run(
    [overlapping],
    "",
    "eval rules case --on 2024-06-01",
    refused("rules:6: on 2025-01-01, a value depends on itself: gross uses net uses gross"),
  )
}

test "if every value is used in some version, one has to be chosen" with scenarios {
  with_tool(() => {
    write_file("prices", prices)
    expect run_command("eval prices empty --on 2024-06-01")
      == refused("every value is used by another, so choose one with --value: net, gross")
    expect summary("eval prices empty --on 2024-06-01 --value net") == "0 net on 2024-06-01: 100.00"
    expect summary("eval prices empty --on 2025-06-01 --value net") == "0 net on 2025-06-01: 125.00"
  })
}

test "a last resort is cited as usual when it applies" with scenarios {
  expected = CommandResult {
    stdout: """
      fee on 2024-06-01: 50.00

      fee: 50.00
        reg 1(c) prevails
          "In any other case, the fee is £50."
          in force from 2024-01-01

      """,
  }

  rules: [Str] = [vessels, short_band, long_band, any_other]
  expect_run(rules, "length = 10\n", "eval rules case --on 2024-06-01", expected)
}

test "a last resort goes unmentioned when another prevails, even if it comes first" with scenarios {
  expected = CommandResult {
    stdout: """
      fee on 2024-06-01: 90.00

      fee: 90.00
        reg 1(b) prevails
          "A vessel over 20 metres pays £90."
          in force from 2024-01-01

      """,
  }

  rules: [Str] = [vessels, any_other, short_band, long_band]
  expect_run(rules, "length = 20.5\n", "eval rules case --on 2024-06-01", expected)
}

test "explain says that a last resort doesn't apply, even if an exception names it" with scenarios {
  expected = CommandResult {
    stdout: """
      fee on 2024-06-01: 20.00

      The case
        length = 8

      fee: 20.00
        reg 1(a) prevails
          "A vessel under 10 metres pays £20."
          in force from 2024-01-01
          overrides reg 1(c)
          when length < 10
          then fee = 20
        reg 1(b) doesn't apply
          "A vessel over 20 metres pays £90."
          in force from 2024-01-01
          when length > 20
          then fee = 90
        reg 1(c) doesn't apply
          "In any other case, the fee is £50."
          in force from 2024-01-01
          otherwise
          then fee = 50

      """,
  }

  rules: [Str] = [vessels, "{short_band}; overrides reg 1(c)", long_band, any_other]
  expect_run(rules, "length = 8\n", "explain rules case --on 2024-06-01", expected)
}

test "while a fact is missing, a last resort may apply, but isn't cited" with scenarios {
  with_tool(() => {
    rules: [Str] = [vessels, any_other, short_band, long_band]
    expect run_on(rules, "", "eval rules case --on 2024-06-01")
      == run_on([vessels, short_band, long_band], "", "eval rules case --on 2024-06-01")
    expect run_on(rules, "", "explain rules case --on 2024-06-01").stdout
      .contains("\n  reg 1(c) may apply, but the case doesn't give length\n")
  })
}

test "a last resort with a condition is refused" with scenarios {
  conditional = "provision reg 1(c); from 2024-01-01; otherwise; when length > 0; then fee = 50"
  expect_run(
    [vessels, short_band, long_band, conditional],
    "length = 10\n",
    "eval rules case --on 2024-06-01",
    refused("rules:15: a provision can't have both `otherwise` and `when`"),
  )
}

test "two last resorts are refused if they share a day, whichever is asked about" with scenarios {
  rival = "provision reg 2; from 2024-12-31; otherwise; then fee = 50"
  expect_run(
    [vessels, short_band, long_band, "{any_other}; through 2024-12-31", rival],
    "length = 10\n",
    "eval rules case --on 2024-06-01",
    refused("rules:19: on 2024-12-31, fee already has an `otherwise`, in reg 1(c) at line 13"),
  )
}

test "a percentage can't be taken from money" with scenarios {
  expect_run(
    [
      "value fee: money\nvalue standard: money",
      "provision reg 1; from 2024-01-01; then standard = 120",
      `provision reg 2; says "The fee is the standard charge, reduced by 25%."`,
      "  from 2024-01-01; then fee = standard - 25%",
    ],
    "",
    "eval rules case --on 2024-06-01",
    refused(
      "rules:9: a percentage can't be added to an amount or taken from it: multiply, as in `amount * (1 - 25%)` or `amount * (1 + 20%)`"
    ),
  )
}

test "a percentage can be taken from 1, or added to a rate" with scenarios {
  wording = "The fee is the standard charge, reduced by 25%, plus interest at 2% above the rate."
  expected = CommandResult {
    stdout: """
      fee on 2024-06-01: 94.50

      fee: 94.50
        reg 2 prevails
          "{wording}"
          in force from 2024-01-01

      standard: 120.00
        reg 1 prevails
          in force from 2024-01-01

      """,
  }

  rules: [Str] = [
    "fact rate: number\nvalue fee: money\nvalue standard: money",
    "provision reg 1; from 2024-01-01; then standard = 120",
    "provision reg 2; says \"{wording}\"; from 2024-01-01",
    "  then fee = standard * (1 - 25%) * (100% + rate + 2%)",
  ]
  expect_run(rules, "rate = 3%\n", "eval rules case --on 2024-06-01", expected)
}

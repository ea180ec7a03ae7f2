// Runs `check` on a simulated machine.
import server/scenarios { CommandResult, run_command, write_file }
import ../main { expect_run, refused, summary, with_tool }
import ./samples { any_other, long_band, short_band, vessels }

test "check finds the young veterans, until the last of them turns 25" with scenarios {
  rules: [Str] = [
    "fact born: date",
    "fact veteran: yes or no",
    "fact lifeboat: yes or no",
    "value fee: money",
    "provision reg 1; from 2024-01-01; then fee = 120",
    "provision reg 2; from 2024-01-01; overrides reg 1; when years_between(born, today) < 25; then fee = 60",
    "provision reg 3; from 2026-10-01; overrides reg 1; when veteran; then fee = 40",
    "provision reg 4; from 2024-01-01; overrides reg 2, reg 3; when lifeboat; then fee = 0",
  ]
  expected = CommandResult {
    exit_code: 1,
    stdout: """
      fee from 2026-01-01 through 2026-12-31
        cases tried: 12
        with no answer on some day: 2

      Conflict over fee: reg 2, reg 3
        cases: 2, first on 2026-10-01, last on 2026-11-14
        fee on 2026-10-01: no answer, because provisions conflict over fee
          born = 2001-11-15
          veteran = yes
          lifeboat = no

      """,
  }

  expect_run(
    rules,
    "born = 1970-05-05, 2001-11-15, 2001-10-10\n",
    "check rules trials --from 2026-01-01 --to 2026-12-31",
    expected,
  )
}

test "check finds a gap between two bands, and a day between two versions" with scenarios {
  rules: [Str] = [
    "fact length: number",
    "value fee: money",
    "value band: money",
    "value handling: money",
    "provision reg 1; from 2024-01-01; then fee = band + handling",
    "provision reg 2(a); from 2024-01-01; when length < 10; then band = 50",
    "provision reg 2(b); from 2024-01-01; when length > 10; then band = 80",
    "provision reg 3; from 2024-01-01; through 2025-03-30; then handling = 5",
    "provision reg 3; from 2025-04-01; then handling = 6",
    "provision reg 4; from 2026-01-01; overrides reg 3; then handling = 9",
  ]
  expected = CommandResult {
    exit_code: 1,
    stdout: """
      fee from 2025-01-01 through 2025-12-31
        cases tried: 5
        with no answer on some day: 5

      Gap in band
        cases: 1, first on 2025-01-01, last on 2025-12-31
        fee on 2025-01-01: no answer, because no provision for band applies
          length = 10

      Gap in handling
        cases: 4, first on 2025-03-31, last on 2025-03-31
        fee on 2025-03-31: no answer, because no provision for handling applies
          length = 9.5

      """,
  }

  expect_run(
    rules,
    "length = 9.5 to 11.2 by 0.5, 10.0, 30\n",
    "check rules trials --from 2025-01-01 --to 2025-12-31",
    expected,
  )
}

test "check only reports a gap on the days before a last resort fills it" with scenarios {
  expected = CommandResult {
    exit_code: 1,
    stdout: """
      fee from 2024-01-01 through 2024-12-31
        cases tried: 4
        with no answer on some day: 3

      Gap in fee
        cases: 3, first on 2024-01-01, last on 2024-02-29
        fee on 2024-01-01: no answer, because no provision for fee applies
          length = 10

      Never prevailed
        reg 1(b) from 2024-01-01

      """,
  }

  rules: [Str] = [vessels, short_band, long_band, any_other.replace("2024-01-01", "2024-03-01")]
  expect_run(
    rules,
    "length = 5,10,15, 20\n",
    "check rules trials --from 2024-01-01 --to 2024-12-31",
    expected,
  )
}

test "check puts each failure under the provision where it began" with scenarios {
  rules: [Str] = [
    "fact owners: whole number",
    "fact charity: yes or no",
    "fact deposit: money",
    "value fee: money",
    "value share: number",
    "provision reg 1; from 2024-01-01; then share = 100 / owners",
    "provision reg 2; from 2024-01-01; then fee = share + deposit",
    "provision reg 3; from 2024-01-01; overrides reg 2; when charity; then fee = 0",
  ]
  expected = CommandResult {
    exit_code: 1,
    stdout: """
      fee from 2025-06-01 through 2025-06-01
        cases tried: 14
        with no answer on some day: 3

      Failure in reg 1
        cases: 1, first on 2025-06-01, last on 2025-06-01
        fee on 2025-06-01: no answer, because a formula divides by zero
          owners = 0
          charity = no
          deposit = 7.50

      Failure in reg 2
        cases: 2, first on 2025-06-01, last on 2025-06-01
        fee on 2025-06-01: no answer, because fee would be 245/6, which isn't money (0 or more, with at most two decimal places)
          owners = 3
          charity = no
          deposit = 7.50

      """,
  }

  expect_run(
    rules,
    "deposit = 7.5\nowners = 0 to 6\n",
    "check rules trials --from 2025-06-01 --to 2025-06-01",
    expected,
  )
}

test "check has a heading for each pair that disagrees, and only varies the facts used"
    with scenarios {
  rules: [Str] = [
    `fact route: one of "post", "online"`,
    "fact student: yes or no",
    "fact carer: yes or no",
    "fact length: number",
    "fact resident: yes or no",
    "value fee: money",
    "value levy: money",
    "provision reg 1; from 2024-01-01; then fee = 100",
    `provision reg 2; from 2024-01-01; overrides reg 1; when route is "online"; then fee = 90`,
    "provision reg 3; from 2024-01-01; overrides reg 1; when student; then fee = 50",
    "provision reg 4; from 2024-01-01; overrides reg 1; when carer; then fee = 50",
    "provision reg 5; from 2024-01-01; when resident; then levy = length",
  ]
  expected = CommandResult {
    exit_code: 1,
    stdout: """
      fee from 2025-01-01 through 2025-01-31
        cases tried: 8
        with no answer on some day: 3

      Conflict over fee: reg 2, reg 3
        cases: 2, first on 2025-01-01, last on 2025-01-31
        fee on 2025-01-01: no answer, because provisions conflict over fee
          route = "online"
          student = yes
          carer = yes

      Conflict over fee: reg 2, reg 4
        cases: 2, first on 2025-01-01, last on 2025-01-31
        fee on 2025-01-01: no answer, because provisions conflict over fee
          route = "online"
          student = yes
          carer = yes

      """,
  }

  expect_run(
    rules,
    "resident = yes, no\nstudent = yes, no\ncarer = yes, no\n",
    "check rules trials --from 2025-01-01 --to 2025-01-31 --value fee",
    expected,
  )
}

const means_test: [Str] = [
  "fact income: money",
  "fact applied: date",
  "value fee: money",
  "provision reg 1; from 2024-01-01; through 2049-12-31; then fee = 100",
  "provision reg 1; from 2050-01-01; then fee = 110",
  "provision reg 2; from 2024-01-01; overrides reg 1; when income <= 16000; then fee = 0",
  "provision reg 3; from 2030-01-01; through 2060-06-30; overrides reg 1; when (income >= 16000) and (applied >= 2024-02-29); then fee = 25",
]

test "check tries 15,003 cases over a century" with scenarios {
  expected = CommandResult {
    exit_code: 1,
    stdout: """
      fee from 2024-01-01 through 2123-12-31
        cases tried: 15003
        with no answer on some day: 2

      Conflict over fee: reg 2, reg 3
        cases: 2, first on 2030-01-01, last on 2060-06-30
        fee on 2030-01-01: no answer, because provisions conflict over fee
          income = 16000.00
          applied = 2024-02-29

      """,
  }

  expect_run(
    means_test,
    "income = 0 to 50000 by 10\napplied = 2024-02-28 to 2024-03-01\n",
    "check rules trials --from 2024-01-01 --to 2123-12-31",
    expected,
  )
}

test "check lists the provisions that never prevailed, and still exits with 0" with scenarios {
  rules: [Str] = [
    "fact born: date",
    "fact veteran: yes or no",
    "fact lifeboat: yes or no",
    "value fee: money",
    "provision reg 1; from 2024-01-01; then fee = 120",
    "provision reg 2; from 2024-01-01; overrides reg 1; when years_between(born, today) < 25; then fee = 60",
    "provision reg 3; from 2026-10-01; overrides reg 1, reg 2; when veteran; then fee = 40",
    "provision reg 4; from 2024-01-01; overrides reg 2, reg 3; when lifeboat; then fee = 0",
  ]
  expected = CommandResult {
    stdout: """
      fee from 2026-01-01 through 2026-12-31
        cases tried: 2
        with no answer on some day: 0

      Never prevailed
        reg 2 from 2024-01-01
        reg 4 from 2024-01-01

      """,
  }

  expect_run(
    rules,
    "# An ordinary case will do.\nborn = 1970-05-05\nlifeboat = no\n",
    "check rules trials --from 2026-01-01 --to 2026-12-31",
    expected,
  )
}

test "check lists a last resort that was never needed" with scenarios {
  expected = CommandResult {
    stdout: """
      fee from 2024-01-01 through 2024-12-31
        cases tried: 2
        with no answer on some day: 0

      Never prevailed
        reg 1(c) from 2024-01-01

      """,
  }

  rules: [Str] = [vessels, short_band, long_band, any_other]
  expect_run(
    rules,
    "length = 5, 25\n",
    "check rules trials --from 2024-01-01 --to 2024-12-31",
    expected,
  )
}

test "a version has only prevailed if eval cites it for an answer" with scenarios {
  rules: [Str] = [
    "value fee: money",
    "value old_rate: money",
    "value limit: number",
    "value other: number",
    "provision R; from 2020-01-01; then old_rate = 9",  // Only a loser uses it.
    "provision B; from 2026-01-31; overrides A; then fee = 1 / 0",
    "provision A; from 2020-01-01; then fee = old_rate",
    "provision B; from 2026-01-01; through 2026-01-30; overrides A; then fee = 5",
    "provision B; from 2020-01-01; through 2025-12-31; overrides A; then fee = 4",
    "provision C; from 2020-01-01; through 2026-01-01; when limit > 3; then fee = 0",
    "provision L; from 2020-01-01; through 2026-01-30; then limit = 3",  // It rules out C.
    "provision L; from 2026-01-31; then limit = 3",
    "provision D; from 2026-02-01; then fee = 0",
    "provision O; from 2020-01-01; then other = 1",
  ]
  expected = CommandResult {
    exit_code: 1,
    stdout: """
      fee from 2026-01-01 through 2026-01-31
        cases tried: 1
        with no answer on some day: 1

      Failure in B
        cases: 1, first on 2026-01-31, last on 2026-01-31
        fee on 2026-01-31: no answer, because a formula divides by zero

      Never prevailed
        R from 2020-01-01
        B from 2026-01-31
        A from 2020-01-01
        C from 2020-01-01
        L from 2026-01-31

      """,
  }

  expect_run(
    rules,
    "",
    "check rules trials --from 2026-01-01 --to 2026-01-31 --value fee",
    expected,
  )
}

const shares: [Str] = [
  "fact share: number\nvalue fee: money",
  "provision reg 1; from 2024-01-01; when share < 50%; then fee = 10",
  "provision reg 2; from 2024-01-01; when share > 50%; then fee = 20",
  "provision reg 3; from 2024-01-01; through 2024-12-31; overrides reg 2; when share > 95%; then fee = 30",
  "provision reg 4; from 2024-01-01; through 2025-01-01; overrides reg 1; when share < 5%; then fee = 0",
]

test "a version is only listed as never prevailing if it has a day in the period" with scenarios {
  expected = CommandResult {
    exit_code: 1,
    stdout: """
      fee from 2025-01-01 through 2025-12-31
        cases tried: 5
        with no answer on some day: 1

      Gap in fee
        cases: 1, first on 2025-01-01, last on 2025-12-31
        fee on 2025-01-01: no answer, because no provision for fee applies
          share = 0.5

      Never prevailed
        reg 4 from 2024-01-01

      """,
  }

  expect_run(
    shares,
    "share = 10% to 90% by 20%\n",
    "check rules trials --from 2025-01-01 --to 2025-12-31",
    expected,
  )
}

test "check refuses a range with no step, even if only its end is a percentage" with scenarios {
  expect_run(
    shares,
    "share = 0 to 100%\n",
    "check rules trials --from 2025-01-01 --to 2025-12-31",
    refused("trials:1: a range of percentages needs a step, such as `by 1%`"),
  )
}

test "check refuses trials that it can't use" with scenarios {
  (tried, message) = each(
    ("", "trials: the trials have to give income, applied"),
    (
      "income = 0 to 1000000000000 by 0.01\napplied = 2025-01-01\n",
      "trials: too many cases: the most is 1,000,000",
    ),
    (
      "applied = 2025-01-01\nincome = 5, 1,000\n",
      "trials:2: a comma seems to mark thousands: leave it out, or put a space after it if it parts two values",
    ),
    ("income = 1\napplied = 5", "trials:2: applied has to be a date"),
  )
  expect_run(
    means_test,
    tried,
    "check rules trials --from 2025-01-01 --to 2025-12-31",
    refused(message),
  )
}

test "check refuses a range that would only try its first value" with scenarios {
  (tried, message) = each(
    ("share = 10% to 90%\n", "a range of percentages needs a step, such as `by 1%`"),
    (
      "share = 0.1 to 0.9\n",
      "this range of share is shorter than one step, so give a smaller step with `by`",
    ),
  )
  rules: [Str] = [
    "fact share: number\nvalue fee: money",
    "provision reg 1; from 2024-01-01; when share < 50%; then fee = 10",
  ]
  expect_run(
    rules,
    tried,
    "check rules trials --from 2024-01-01 --to 2024-12-31",
    refused("trials:1: {message}"),
  )
}

test "check takes its days and its result as compare does" with scenarios {
  with_tool(() => {
    write_file("two", "value a: money\nvalue b: money")
    for options in [
      "--from 2026-01-01 --to 2026-01-01",
      "--from 2026-01-01 --to 2026-01-01 --value c",
      "--from 2026-01-02 --to 2026-01-01 --value a",
    ] {
      ran = run_command("check two empty {options}")
      compared = run_command("compare two empty {options}")
      expect ran.exit_code == 2 and ran.stderr == compared.stderr.replace("compare", "check")
    }

    expect summary("check permits ana --from 2025-01-01 --to 2025-01-02 --value age")
      == "0 age from 2025-01-01 through 2025-01-02"
  })
}

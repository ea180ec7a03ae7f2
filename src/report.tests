import ./helpers { day, source }

fn report_for(lines: [Str]) -> Text {
  book = rulebook.parse(source(lines))
  on = day("2026-01-01")
  citations(book, evaluate.on_day(book, facts.parse("", book.facts), 0, on), on)
}

test "rank that passes through an exception is spelled out" {
  expect report_for([
    "value fee: money",
    "provision A; from 2020-01-01; then fee = 9",
    "provision B; from 2020-01-01; overrides A; when no; then fee = 5",
    `provision C; says "Free."; from 2020-01-01 by "Act"; through 2030-01-01; overrides B; then fee = 0`,
  ]) == """
    fee on 2026-01-01: 0.00

    fee: 0.00
      C prevails
        "Free."
        in force from 2020-01-01 (Act) through 2030-01-01
      A applies, but is outranked by an exception to B

    """
}

test "an undecided exception is cited beside the provision that it might defeat" {
  expect report_for([
    "value fee: money",
    "fact child: yes or no",
    "provision A; from 2020-01-01; then fee = 9",
    "provision B; from 2020-01-01; overrides A; when child; then fee = 5",
  ]) == """
    fee on 2026-01-01: no answer, because the case doesn't give child

    fee: no answer, because the case doesn't give child
      A applies, and gives 9.00
        in force from 2020-01-01
      B may apply, but the case doesn't give child
        in force from 2020-01-01

    """
}

test "a value is cited if it ruled out an exception, but not if only a loser used it" {
  text = report_for([
    "value fee: money",
    "value limit: number",
    "value old_rate: money",
    "value gap: number",
    "provision A; from 2020-01-01; then fee = old_rate",
    "provision B; from 2020-01-01; overrides A; then fee = 5",
    "provision C; from 2020-01-01; overrides B; when limit > 3 and gap > 0; then fee = 0",
    "provision L; from 2020-01-01; then limit = 3",
    "provision R; from 2020-01-01; then old_rate = 9",
  ])
  expect text.lines().filter(line => line.ends_with("prevails")) == ["  B prevails", "  L prevails"]
  expect not text.contains("no answer")
}

test "an explanation accounts for every fact, paragraph and version" {
  book = rulebook.parse(source([
    "value fee: money",
    "fact child: yes or no",
    "fact income: money",
    "provision A; from 2020-01-01; through 2024-12-31; then fee = 8",
    `provision A; says "Nine."; from 2025-01-01; then fee = 9`,
    "provision B; from 2020-01-01; overrides A; when child; then fee = 5",
    "provision C; from 2020-01-01; overrides A, B; when income < 10; then fee = income / 2",
    "provision D; from 2020-01-01; when income < 1; then fee = 0",
    "provision E; from 2030-01-01; then fee = 0",
  ]))
  case = facts.parse("income = 4", book.facts)
  on = day("2026-01-01")
  expect explanation(book, case, evaluate.on_day(book, case, 0, on), on) == """
    fee on 2026-01-01: 2.00

    The case
      child isn't given
      income = 4.00

    fee: 2.00
      A applies, but is overridden by C
        "Nine."
        in force from 2025-01-01
        then fee = 9
        (the version at line 4 runs from 2020-01-01 through 2024-12-31)
      B may apply, but is overridden by C
        in force from 2020-01-01
        overrides A
        when child
        then fee = 5
      C prevails
        in force from 2020-01-01
        overrides A, B
        when income < 10
        then fee = income / 2
      D doesn't apply
        in force from 2020-01-01
        when income < 1
        then fee = 0
      E isn't in force
        (the version at line 26 runs from 2030-01-01)

    """
}

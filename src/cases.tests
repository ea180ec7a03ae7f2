import ./helpers { describe, source }

const rules: List<Text> = [
  "fact route: one of \"post\", \"online\"",
  "fact length: number",
  "fact unused: date",
  "fact boats: whole number",
  "fact member: yes or no",
  "value fee: money",
  "value rate: money",
  "value flat: money",
  "value other: date",
  "provision 1; from 2020-01-01; when member; then fee = rate",
  "provision 2; from 2020-01-01; through 2020-12-31; then rate = boats * length",
  "provision 2; from 2021-01-01; when route is \"post\"; then rate = 5",
  "provision 3; from 2020-01-01; then flat = 5",
  "provision 4; from 2020-01-01; then other = unused",
]

fn cases_for(name: Str, lines: [Str]) -> Cases {
  book = rulebook.parse(source(rules.map(line => line[..])))
  target = book.position_of(name) else panic("the rules declare it")
  Cases(book, target, trials.parse(source(lines), book.facts))
}

fn Cases.listed(self) -> List<Text> {
  List.filled_by(@count, number => {
    @at(number)
      .filter((_, outcome) => outcome is :known(_))
      .values()
      .map(outcome => describe(outcome))
      .join(" ")
  })
}

test "the first fact that's declared changes slowest, whatever the order of the trials" {
  expect cases_for("fee", ["boats = 2, 1", "length = 7"]).listed() == [
    `"post" 7 2 no`,
    `"post" 7 2 yes`,
    `"post" 7 1 no`,
    `"post" 7 1 yes`,
    `"online" 7 2 no`,
    `"online" 7 2 yes`,
    `"online" 7 1 no`,
    `"online" 7 1 yes`,
  ]
}

test "a fact that the result doesn't use isn't varied, however many values it has" {
  expect cases_for("flat", ["length = 0 to 1000000000000", "member = yes, no"]).listed() == [""]
}

test "every used fact that's left out is named, unless it has choices" {
  expect cases_for("fee", []) fails :left_out(["length", "boats"])
  expect cases_for("fee", ["length = 0 to 1000000000000"]) fails :left_out(["boats"])
}

test "the limit is on all the combinations" {
  expect cases_for("fee", ["length = 1 to 500", "boats = 1 to 500, 500"]).count == 1_000_000
  expect cases_for("fee", ["length = 1 to 500", "boats = 0 to 500"]) fails :too_many
  expect cases_for("rate", [
    `route = "post"`,
    "length = 1 to 101",
    "boats = 1 to 9901",
  ]) fails :too_many
}

import ./helpers { day, source }

fn spans_of(provisions: [Str], first: Str, last: Str) -> List<Text> {
  book = rulebook.parse(source([
    "value fee: money",
    "value base: money",
    "value other: date",
    "provision F; from 2020-01-01; then fee = base",
    source(provisions),
  ]))
  within(book, 0, Span { first: day(first), last: day(last) })
    .map(span => "{span.first} {span.last}")
}

test "the days between amendments are one span" {
  versions: [Str] = [
    "provision B; from 2020-01-01; through 2025-03-30; then base = 5",
    "provision B; from 2025-04-01; through 9999-12-31; then base = 6",
  ]
  expect spans_of(versions, "0000-01-01", "9999-12-31") == [
    "0000-01-01 2019-12-31",
    "2020-01-01 2025-03-30",
    "2025-03-31 2025-03-31",
    "2025-04-01 9999-12-31",
  ]
  expect spans_of(versions, "2025-03-30", "2025-03-30") == ["2025-03-30 2025-03-30"]
  expect spans_of(versions, "2025-03-31", "2025-04-01")
    == ["2025-03-31 2025-03-31", "2025-04-01 2025-04-01"]
}

test "each day is a span while a provision that uses today is in force" {
  logic = each("when today > 2020-01-01; then base = 1", "then base = days_between(today, today)")
  provision = "provision B; from 2025-06-01; through 2025-06-02; {logic}"
  expect spans_of([provision], "2025-01-01", "2025-12-31") == [
    "2025-01-01 2025-05-31",
    "2025-06-01 2025-06-01",
    "2025-06-02 2025-06-02",
    "2025-06-03 2025-12-31",
  ]
}

test "a value that the result doesn't use splits nothing" {
  expect spans_of(["provision O; from 2025-06-01; then other = today"], "2025-01-01", "2025-12-31")
    == ["2025-01-01 2025-12-31"]
}

fn of(text: Str) -> Number { parse(text) else panic("not a number") }

fn ratio(numerator: Int, denominator: Int) -> Number {
  whole(numerator).divided_by(whole(denominator)) else panic("a zero denominator")
}

test "decimals are exact" {
  expect of("0.1").plus(of("0.2")) == of("0.30")
  expect ratio(100, 3).times(whole(3)) == whole(100)
  expect of("9223372036854775807").plus(whole(1)).written() == "9223372036854775808"
}

test "only plain decimals are read" {
  expect parse(each("", ".", "1.", ".5", "1.2.3", "-1", "+1", "1e3", "1,000", "1.-5")) is none
}

test "a number is written exactly" {
  expect of("120").written() == "120" and of("120").written(2) == "120.00"
  expect of("0.125").written(2) == "0.125" and of("0.50").negated().written() == "-0.5"
  expect whole(0).written() == "0" and whole(0).negated().written(2) == "0.00"
  expect ratio(100, -3).written(2) == "-100/3"
  expect ratio(1, 1024).written() == "0.0009765625"
}

test "rounding goes to a multiple of the step" {
  expect of("2.345").rounded(of("0.01"), :half_up) == of("2.35")
  expect of("2.344").rounded(of("0.01"), :half_up) == of("2.34")
  expect of("101").rounded(of("5"), :ceiling) == of("105")
  expect of("100").rounded(of("5"), :ceiling) == of("100")
  expect whole(-101).rounded(of("5"), :floor) == whole(-105)
  expect whole(1).rounded(whole(each(0, -1)), :floor) is none
}

expect whole(1).divided_by(whole(0)) is none

type Denominator = Int where 1 <= it <= 1000

test "arithmetic agrees with the schoolbook's" (
  top: i16,
  b: Denominator,
  other_top: i16,
  d: Denominator,
) {
  a = Int(top)
  c = Int(other_top)
  left = ratio(a, b)
  right = ratio(c, d)
  expect left.plus(right) == ratio(a * d + c * b, b * d)
  expect left.minus(right) == ratio(a * d - c * b, b * d)
  expect left.times(right) == ratio(a * c, b * d)
  expect left.compare(right) == (a * d - c * b).sign()
  expect (left == right) == (a * d == c * b)
  if c != 0 { expect left.divided_by(right) == ratio(a * d, b * c) }
}

test "an amount reads back as it was written" (cents: u32) {
  text = "{cents / 100}.{Int(cents % 100).zero_pad(2)}"
  expect of(text).written(2) == text and of(text).fits_places(2)
}

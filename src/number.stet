// Exact fractions of any size, so that a fee never overflows and is never rounded by accident.
import big { Integer }

// It's kept in lowest terms with a positive denominator, so that `==` compares values.
pub type Number { numerator: Integer, denominator: Integer }
  claim @denominator.value() > 0

pub spec fn Number.top(self) -> Int { @numerator.value() }
pub spec fn Number.bottom(self) -> Int { @denominator.value() }

// Whether the number is exactly `top / bottom`.
pub spec fn Number.is_ratio(self, top: Int, bottom: Int) -> Bool {
  bottom != 0 and @top() * bottom == top * @bottom()
}

fn reduced(numerator: Integer, denominator: Integer) -> Number {
  require not denominator.is_zero()
  claim result.is_ratio(numerator.value(), denominator.value())

  common = Integer.from_sign_and_magnitude(
    denominator.negative,
    numerator.magnitude.gcd(denominator.magnitude),
  )
  Number {
    numerator: without_factor(numerator, common),
    denominator: without_factor(denominator, common),
  }
}

// The library's `gcd` isn't proved, so this checks that it found a factor.
fn without_factor(product: Integer, factor: Integer) -> Integer {
  claim result.value() * factor.value() == product.value()

  division = product.div_rem_truncated(factor) else panic("a common factor is never zero")
  if not division.remainder.is_zero() { panic("a common factor leaves no remainder") }
  division.quotient
}

fn quotient(dividend: Integer, divisor: Integer, rounding: Round) -> Integer {
  dividend.div_rounded(divisor, rounding) else panic("a denominator is never zero")
}

fn power_of_ten(exponent: Size) -> Integer {
  claim result.value() == 10.power(exponent)

  proof powers_agree(exponent)
  Integer.from_int(10).pow(exponent)
}

proof fn powers_agree(exponent: Int) {
  require exponent >= 0
  claim big.power(10, exponent) == 10.power(exponent)
}

fn from_integer(whole: Integer) -> Number {
  Number { numerator: whole, denominator: Integer.from_int(1) }
}

pub fn whole(value: Int) -> Number { from_integer(Integer.from_int(value)) }

// Reads digits, with an optional decimal point that has digits on both sides.
pub fn parse(text: Str) -> Number? {
  (before, after) = text.cut('.')
  if before.is_empty() or after == "" { return none }
  places = after else ""
  digits = try big.Nat.parse_decimal("{before}{places}", text.size)
  reduced(digits.to_integer(), power_of_ten(places.size))
}

// Returns none unless the number is whole, and fits in an Int.
pub fn Number.to_int(self) -> Int? {
  if @denominator.to_int() == 1 { @numerator.to_int() } else { none }
}

pub fn Number.negated(self) -> Number { Number { ..self, numerator: @numerator.neg() } }

pub fn Number.plus(self, other: Number) -> Number {
  claim result.is_ratio(
    @top() * other.bottom() + other.top() * @bottom(),
    @bottom() * other.bottom(),
  )

  reduced(
    @numerator.mul(other.denominator).add(other.numerator.mul(@denominator)),
    @denominator.mul(other.denominator),
  )
}

pub fn Number.minus(self, other: Number) -> Number {
  claim result.is_ratio(
    @top() * other.bottom() - other.top() * @bottom(),
    @bottom() * other.bottom(),
  )

  @plus(other.negated())
}

pub fn Number.times(self, other: Number) -> Number {
  claim result.is_ratio(@top() * other.top(), @bottom() * other.bottom())

  reduced(@numerator.mul(other.numerator), @denominator.mul(other.denominator))
}

// Returns none if `divisor` is zero.
pub fn Number.divided_by(self, divisor: Number) -> Number? {
  claim (result is none) == (divisor.top() == 0)
  claim if result is some(share) {
    share.is_ratio(@top() * divisor.bottom(), @bottom() * divisor.top())
  }

  if divisor.numerator.is_zero() { return none }
  reduced(@numerator.mul(divisor.denominator), @denominator.mul(divisor.numerator))
}

// Rounds to a multiple of `step`. Returns none unless the step is above zero.
pub fn Number.rounded(self, step: Number, rounding: Round) -> Number? {
  if step.numerator.sign() <= 0 { return none }
  steps = try @divided_by(step)
  from_integer(quotient(steps.numerator, steps.denominator, rounding)).times(step)
}

// Returns -1, 0 or 1, as this number is below, equal to or above the other.
pub fn Number.compare(self, other: Number) -> Int {
  claim (result < 0) == (@top() * other.bottom() < other.top() * @bottom())
  claim (result > 0) == (@top() * other.bottom() > other.top() * @bottom())

  @numerator.mul(other.denominator).compare(other.numerator.mul(@denominator))
}

pub fn Number.is_negative(self) -> Bool {
  claim result == (@top() < 0)

  proof @numerator.equals_by_value(Integer.from_int(0))
  @numerator.negative
}

// Whether the number can be written exactly with this many decimal places.
pub fn Number.fits_places(self, places: Size) -> Bool {
  claim if @top() >= 0 { result == (@top() * 10.power(places) % @bottom() == 0) }

  scaled = @numerator.mul(power_of_ten(places))
  division = scaled.div_rem_floor(@denominator) else panic("a denominator is never zero")
  prove if @top() >= 0 { scaled.value() % @bottom() == division.remainder.value() }

  division.remainder.is_zero()
}

// Writes the number exactly: as a decimal with at least `min_places` places, or else as "100/3".
pub fn Number.written(self, min_places: Size = 0) -> Text {
  // A denominator that divides any power of ten divides this one.
  enough = max(min_places, @denominator.magnitude.bit_length())
  if not @fits_places(enough) { return "{@numerator}/{@denominator}" }

  scaled = @times(from_integer(power_of_ten(enough))).numerator
  digits = scaled.magnitude.decimal().pad_start(enough + 1, '0')
  point = digits.size - enough
  var end = digits.size
  while end > point + min_places and digits[end - 1] == '0' { end -= 1 }

  sign = if @is_negative() { "-" } else { "" }
  if end == point {
    "{sign}{digits[..point]}"
  } else {
    "{sign}{digits[..point]}.{digits[point..end]}"
  }
}

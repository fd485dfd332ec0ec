// Exact fractions of any size, so that no amount is ever rounded.
import big { Nat }

// It isn't kept in lowest terms, so compare two with `equals`.
pub data Ratio { numerator: Nat, denominator: Nat } where not denominator.is_zero()

// A ratio as a whole number and a proper fraction in lowest terms.
pub data Mixed { whole: Nat, numerator: Nat, denominator: Nat }

// The digits on each side of the decimal point. `places` doesn't end with a zero.
pub data Digits { whole: Text, places: Text }

pub fn of(number: u64) -> Ratio { fraction(number, 1) }

pub fn fraction(numerator: u64, denominator: u64) -> Ratio {
  require denominator > 0

  Ratio { numerator: Nat.from_u64(numerator), denominator: Nat.from_u64(denominator) }
}

pub fn power_of_ten(exponent: Size) -> Ratio {
  Ratio { numerator: Nat.from_u64(10).pow(exponent), denominator: Nat.from_u64(1) }
}

// Reads the digits before and after a decimal point. Either may be empty, but not both.
pub fn from_digits(whole: Str, places: Str = "") -> Ratio? {
  numerator = try Nat.parse_decimal(whole + places)
  Ratio { numerator, denominator: Nat.from_u64(10).pow(places.size) }
}

// Whether a / a_parts equals b / b_parts, in ordinary arithmetic with no rounding.
pub spec fn is_same_value(a: Ratio, a_parts: Int, b: Ratio, b_parts: Int) -> Bool {
  a.numerator.value() * (b.denominator.value() * b_parts)
    == b.numerator.value() * (a.denominator.value() * a_parts)
}

pub fn Ratio.equals(self, other: Ratio) -> Bool {
  claim result == is_same_value(self, 1, other, 1)

  @compare(other) == 0
}

pub fn Ratio.is_below(self, other: Ratio) -> Bool { @compare(other) < 0 }

fn Ratio.compare(self, other: Ratio) -> Int {
  @numerator.mul(other.denominator).compare(other.numerator.mul(@denominator))
}

pub fn Ratio.plus(self, other: Ratio) -> Ratio {
  Ratio {
    numerator: @numerator.mul(other.denominator).add(other.numerator.mul(@denominator)),
    denominator: @denominator.mul(other.denominator),
  }
}

pub fn Ratio.times(self, other: Ratio) -> Ratio {
  Ratio {
    numerator: @numerator.mul(other.numerator),
    denominator: @denominator.mul(other.denominator),
  }
}

// Returns none if `other` is zero.
pub fn Ratio.over(self, other: Ratio) -> Ratio? {
  if other.numerator.is_zero() { return none }
  @times(Ratio { numerator: other.denominator, denominator: other.numerator })
}

pub fn Ratio.divided_by(self, parts: u64) -> Ratio {
  require parts > 0

  Ratio { numerator: @numerator, denominator: @denominator.mul(Nat.from_u64(parts)) }
}

pub fn Ratio.is_whole(self) -> Bool { divide(@numerator, @denominator).remainder.is_zero() }

pub fn Ratio.mixed(self) -> Mixed {
  division = divide(@numerator, @denominator)
  common = division.remainder.gcd(@denominator)
  Mixed {
    whole: division.quotient,
    numerator: divide(division.remainder, common).quotient,
    denominator: divide(@denominator, common).quotient,
  }
}

// Returns none if the decimal would never end, as for a third.
pub fn Ratio.digits(self) -> Digits? {
  mixed = @mixed()

  // A denominator that's made of twos and fives has fewer of each than it has bits.
  count = mixed.denominator.bit_length()
  places = divide(mixed.numerator.mul(Nat.from_u64(10).pow(count)), mixed.denominator)
  if not places.remainder.is_zero() { return none }

  padded = places.quotient.decimal().pad_start(count, '0')
  last = padded.bytes.find_last_where(digit => digit != '0')
  Digits {
    whole: mixed.whole.decimal(),
    places: if last is some(at) { padded[..at + 1] } else { "" },
  }
}

// Writes it exactly, as in "1,250.5" or "33 1/3". A decimal gets at least `min_places` places.
pub fn Ratio.show(self, min_places: Size = 0) -> Text {
  if @digits() is some(digits) {
    places = digits.places.pad_end(min_places, '0')
    whole = with_commas(digits.whole)
    return if places.is_empty() { whole } else { "{whole}.{places}" }
  }

  mixed = @mixed()
  part = "{mixed.numerator.decimal()}/{mixed.denominator.decimal()}"
  if mixed.whole.is_zero() { part } else { "{with_commas(mixed.whole.decimal())} {part}" }
}

fn with_commas(digits: Str) -> Text {
  var grouped = ""
  for at, digit in digits.bytes {
    if at > 0 and (digits.size - at) % 3 == 0 { grouped.push(',') }
    grouped.push_char(Char(digit))
  }

  grouped
}

fn divide(dividend: Nat, divisor: Nat) -> big.NatDivision {
  dividend.div_rem(divisor) else panic("a denominator is never zero")
}

test "a ratio is shown without rounding" {
  expect of(0).show() == "0"
  expect fraction(2501, 2).show(2) == "1,250.50"
  expect fraction(1, 1024).show(2) == "0.0009765625"
  expect fraction(200, 6).show() == "33 1/3"
  expect fraction(2, 3).show(2) == "2/3"
  expect power_of_ten(21).plus(fraction(1, 100)).show() == "1,000,000,000,000,000,000,000.01"
}

test "a decimal reads back as the ratio that it came from" (numerator: u64, twos: u8, fives: u8) {
  value = fraction(numerator, u64(2.pow(twos % 20) * 5.pow(fives % 12)))
  digits = value.digits() else panic("the decimal ends")
  expect from_digits(digits.whole, digits.places) is some(back) and back.equals(value)
}

// Exact fractions of any size, so that no error builds up as recipes are scaled level by level.
import big { Nat }
import unicode

// Always above zero, so dividing by one can't fail, and in lowest terms, so `==` compares values.
pub type Fraction { numerator: Nat, denominator: Nat }
pub Fraction is Equal

pub fn whole(number: Int) -> Fraction { ratio(number, 1) }

pub fn ratio(numerator: Int, denominator: Int) -> Fraction {
  require numerator > 0, denominator > 0

  in_lowest_terms(Nat.from_u64(u64(numerator)), Nat.from_u64(u64(denominator)))
}

fn in_lowest_terms(numerator: Nat, denominator: Nat) -> Fraction {
  common = numerator.gcd(denominator)
  Fraction { numerator: quotient(numerator, common), denominator: quotient(denominator, common) }
}

fn quotient(dividend: Nat, divisor: Nat) -> Nat {
  dividend.div_rem(divisor)?.quotient else panic("no part of a Fraction is zero")
}

fn power_of_ten(exponent: Size) -> Nat { Nat.from_u64(10).pow(exponent) }

// Reads a number such as 12, 0.5, .5 or 3/4. Returns none for zero, and for anything else.
pub fn parse(text: Str) -> Fraction? {
  (above, below) = text.cut('/')
  (numerator, denominator) = if below is some(digits) {
    (try Nat.parse_decimal(above), try Nat.parse_decimal(digits))
  } else {
    (units, after_point) = text.cut('.')
    decimals = after_point else ""
    (try Nat.parse_decimal("{units}{decimals}"), power_of_ten(decimals.size))
  }

  if numerator.is_zero() or denominator.is_zero() { return none }
  in_lowest_terms(numerator, denominator)
}

pub fn Fraction.plus(self, other: Fraction) -> Fraction {
  in_lowest_terms(
    @numerator.mul(other.denominator).add(other.numerator.mul(@denominator)),
    @denominator.mul(other.denominator),
  )
}

pub fn Fraction.times(self, other: Fraction) -> Fraction {
  // Canceling first is much quicker than reducing the product, when one side has grown long.
  left = in_lowest_terms(@numerator, other.denominator)
  right = in_lowest_terms(other.numerator, @denominator)
  Fraction {
    numerator: left.numerator.mul(right.numerator),
    denominator: left.denominator.mul(right.denominator),
  }
}

pub fn Fraction.over(self, other: Fraction) -> Fraction {
  @times(Fraction { numerator: other.denominator, denominator: other.numerator })
}

pub fn Fraction.is_below(self, other: Fraction) -> Bool {
  @numerator.mul(other.denominator).compare(other.numerator.mul(@denominator)) < 0
}

const significant_digits = 4

// Writes the number to four significant digits, with a half rounded up. It keeps every digit before
// the point, and never gives 0.
pub fn Fraction.rounded(self) -> Text {
  smallest_in_full = @denominator.mul(power_of_ten(significant_digits - 1))
  var scaled = @numerator, places = 0
  while scaled.compare(smallest_in_full) < 0 {
    scaled = scaled.mul(Nat.from_u64(10))
    places += 1
  }

  nearest = quotient(scaled.shl(1).add(@denominator), @denominator.shl(1))
  digits = nearest.decimal().pad_start(places + 1, '0')
  point = digits.size - places
  (decimals, _) = unicode.split_suffix_where(digits[point..], c => c == '0')
  if decimals.is_empty() { digits[..point] } else { "{digits[..point]}.{decimals}" }
}

// Exact fractions of any size, so that no error builds up as recipes are scaled level by level.
import big { Nat }
import unicode
import ./rational { Rational }

// Always above zero, so dividing by one can't fail, and in lowest terms, so `==` compares values.
pub type Fraction { numerator: Nat, denominator: Nat }
  claim @numerator.value() > 0 and @denominator.value() > 0

pub Fraction is Equal

pub spec fn Fraction.value(self) -> Rational {
  opaque

  claim result.above > 0

  rational.ratio(@numerator.value(), @denominator.value())
}

// A Fraction can't be zero, so none stands for that.
pub spec fn or_zero(number: Fraction?) -> Rational { number?.value() else rational.zero() }

pub fn whole(number: Int) -> Fraction {
  claim result.value() == rational.ratio(number, 1)

  ratio(number, 1)
}

pub fn ratio(numerator: Int, denominator: Int) -> Fraction {
  require numerator > 0, denominator > 0
  claim result.value() == rational.ratio(numerator, denominator)

  in_lowest_terms(Nat.from_u64(u64(numerator)), Nat.from_u64(u64(denominator)))
}

fn in_lowest_terms(numerator: Nat, denominator: Nat) -> Fraction {
  proved require numerator.value() > 0, denominator.value() > 0
  claim result.numerator.value() * denominator.value()
    == numerator.value() * result.denominator.value()
  claim result.value() == rational.ratio(numerator.value(), denominator.value())

  common = numerator.gcd(denominator)
  above = exact_quotient(numerator, common)
  below = exact_quotient(denominator, common)
  proof rational.equal_ratios(above.value(), below.value(), numerator.value(), denominator.value())
  Fraction { numerator: above, denominator: below }
}

// `Nat.gcd` isn't proved, so this checks that its answer really divides.
fn exact_quotient(dividend: Nat, divisor: Nat) -> Nat {
  claim result.value() * divisor.value() == dividend.value()

  if dividend.div_rem(divisor) is some(division) and division.remainder.is_zero() {
    return division.quotient
  }

  panic("a common divisor leaves no remainder")
}

fn power_of_ten(exponent: Size) -> Nat { Nat.from_u64(10).pow(exponent) }

// Reads a number such as 12, 0.5, .5 or 3/4. Returns none for zero, and for anything else.
pub fn parse(text: Str) -> Fraction? {
  (above, below) = text.cut('/')
  (numerator, denominator) = if below is some(digits) {
    (try Nat.parse_decimal(above), try Nat.parse_decimal(digits))
  } else {
    (units, after_point) = text.cut('.')
    decimals = after_point else ""
    (try Nat.parse_decimal("{units}{decimals}"), power_of_ten(decimals.size))
  }

  if numerator.is_zero() or denominator.is_zero() { return none }
  in_lowest_terms(numerator, denominator)
}

proof fn arithmetic(a: Fraction, b: Fraction) {
  spec p = a.numerator.value()
  spec q = a.denominator.value()
  spec r = b.numerator.value()
  spec s = b.denominator.value()
  claim a.value().plus(b.value()) == rational.ratio(p * s + r * q, q * s)
  claim a.value().times(b.value()) == rational.ratio(p * r, q * s)
  claim a.value().over(b.value()) == rational.ratio(p * s, q * r)

  rational.arithmetic(p, q, r, s)
}

proof fn ordering(a: Fraction, b: Fraction) {
  spec p = a.numerator.value()
  spec q = a.denominator.value()
  spec r = b.numerator.value()
  spec s = b.denominator.value()
  claim a.value().is_at_most(b.value()) == (p * s <= r * q)

  rational.ordering(p, q, r, s)
}

pub fn Fraction.plus(self, other: Fraction) -> Fraction {
  claim result.value() == @value().plus(other.value())

  proof arithmetic(self, other)
  in_lowest_terms(
    @numerator.mul(other.denominator).add(other.numerator.mul(@denominator)),
    @denominator.mul(other.denominator),
  )
}

// Returns how far this number is above the other, or none if it isn't.
pub fn Fraction.excess_over(self, other: Fraction) -> Fraction? {
  claim match result {
    some(excess) => other.value().plus(excess.value()) == @value()
      and excess.value() == @value().minus(other.value())
      and not @value().is_at_most(other.value())
    none => @value().is_at_most(other.value())
  }

  proof ordering(self, other)
  difference = try @numerator.mul(other.denominator).checked_sub(other.numerator.mul(@denominator))
  if difference.is_zero() { return none }
  proof rational.subtracting(
    @numerator.value(),
    @denominator.value(),
    other.numerator.value(),
    other.denominator.value(),
  )
  in_lowest_terms(difference, @denominator.mul(other.denominator))
}

pub fn Fraction.times(self, other: Fraction) -> Fraction {
  claim result.value() == @value().times(other.value())

  // Canceling first is much quicker than reducing the product, when one side has grown long.
  left = in_lowest_terms(@numerator, other.denominator)
  right = in_lowest_terms(other.numerator, @denominator)
  numerator = left.numerator.mul(right.numerator)
  denominator = left.denominator.mul(right.denominator)
  proof arithmetic(self, other)
  proof rational.equal_ratios(
    numerator.value(),
    denominator.value(),
    @numerator.value() * other.numerator.value(),
    @denominator.value() * other.denominator.value(),
  )
  Fraction { numerator, denominator }
}

pub fn Fraction.over(self, other: Fraction) -> Fraction {
  claim result.value() == @value().over(other.value())

  inverse = Fraction { numerator: other.denominator, denominator: other.numerator }
  proof arithmetic(self, other)
  proof arithmetic(self, inverse)
  @times(inverse)
}

pub fn Fraction.is_below(self, other: Fraction) -> Bool {
  claim result == not other.value().is_at_most(@value())

  proof ordering(other, self)
  @numerator.mul(other.denominator).compare(other.numerator.mul(@denominator)) < 0
}

// Returns the smallest whole number that isn't below this one.
pub fn Fraction.ceiling(self) -> Fraction {
  claim result.value() == @value().ceiling()

  proof rational.ceiling_of_ratio(@numerator.value(), @denominator.value())
  one = Nat.from_u64(1)
  division = @numerator.div_rem(@denominator) else panic("no part of a Fraction is zero")
  numerator = if division.remainder.is_zero() {
    division.quotient
  } else {
    division.quotient.add(one)
  }

  Fraction { numerator, denominator: one }
}

const significant_digits = 4

// Writes the number to four significant digits, with a half rounded up. It keeps every digit before
// the point, and never gives 0.
pub fn Fraction.rounded(self) -> Text {
  (nearest, places) = @rounded_digits()
  digits = nearest.decimal().pad_start(places + 1, '0')
  point = digits.size - places
  (decimals, _) = unicode.split_suffix_where(digits[point..], c => c == '0')
  if decimals.is_empty() { digits[..point] } else { "{digits[..point]}.{decimals}" }
}

// Returns the rounded number's digits, and how many of them come after the point.
fn Fraction.rounded_digits(self) -> (Nat, Size) {
  spec exact = @numerator.value() * 10.power(result.1)
  spec printed = result.0.value() * @denominator.value()

  // It's the nearest number with that many places, and has at least four digits.
  claim 2 * (printed - exact).abs() <= @denominator.value() and result.0.value() >= 1000

  // So it's never out by more than 0.05%.
  claim 2000 * (printed - exact).abs() <= exact

  smallest_in_full = @denominator.mul(power_of_ten(significant_digits - 1))
  var scaled = @numerator, places: Size = 0
  while scaled.compare(smallest_in_full) < 0 {
    invariant scaled.value() == @numerator.value() * 10.power(places)

    scaled = scaled.mul(Nat.from_u64(10))
    places += 1
  }

  nearest = scaled.shl(1).add(@denominator).div_rem(@denominator.shl(1))?.quotient
    else panic("no part of a Fraction is zero")
  (nearest, places)
}

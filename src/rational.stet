// Rational numbers from zero up, for claims about quantities. None of this is built.
part proofs/rational

// Each number has one form, so `==` compares values.
pub spec type Rational { pub readonly above: Int, pub readonly below: Int }
  claim @above >= 0 and @below > 0
  claim lowest_terms(@above, @below) == (@above, @below)

// This follows Euclid's algorithm, which takes the same steps for any two equal fractions.
spec fn lowest_terms(above: Int, below: Int) -> (Int, Int) {
  decreases below
  claim result.0 >= 0 and result.1 > 0
  claim if above >= 0 and below > 0 { result.0 * below == above * result.1 }

  if above < 0 or below <= 0 { return (0, 1) }
  if above % below == 0 { return (above / below, 1) }
  (top, bottom) = lowest_terms(below, above % below)
  (above / below * top + bottom, top)
}

// Returns zero if the arguments are out of range.
pub spec fn ratio(above: Int, below: Int) -> Rational {
  opaque

  proof lowest_terms_are_final(above, below)

  (top, bottom) = lowest_terms(above, below)
  Rational { above: top, below: bottom }
}

pub spec fn zero() -> Rational {
  claim result.above == 0

  ratio(0, 1)
}

pub spec fn Rational.plus(self, other: Rational) -> Rational {
  opaque

  ratio(@above * other.below + other.above * @below, @below * other.below)
}

// Returns zero if the other is larger.
pub spec fn Rational.minus(self, other: Rational) -> Rational {
  opaque

  ratio(@above * other.below - other.above * @below, @below * other.below)
}

pub spec fn Rational.times(self, other: Rational) -> Rational {
  opaque

  ratio(@above * other.above, @below * other.below)
}

pub spec fn Rational.over(self, other: Rational) -> Rational {
  opaque

  ratio(@above * other.below, @below * other.above)
}

pub spec fn Rational.is_at_most(self, other: Rational) -> Bool {
  opaque

  @above * other.below <= other.above * @below
}

pub spec fn Rational.is_whole(self) -> Bool { @below == 1 }

// The smallest whole number that isn't below this one.
pub spec fn Rational.ceiling(self) -> Rational {
  opaque

  ratio(@above.ceil_div(@below), 1)
}

// Two ratios are the same Rational just when they're the same number.
pub proof fn equal_ratios(a: Int, b: Int, c: Int, d: Int) {
  require a >= 0, b > 0, c >= 0, d > 0
  claim (ratio(a, b) == ratio(c, d)) == (a * d == c * b)

  equal_fractions(a, b, c, d)
}

// The operations follow the usual rules, whether or not a ratio is in lowest terms.
pub proof fn arithmetic(a: Int, b: Int, c: Int, d: Int) {
  require a >= 0, b > 0, c >= 0, d > 0
  claim ratio(a, b).plus(ratio(c, d)) == ratio(a * d + c * b, b * d)
  claim ratio(a, b).times(ratio(c, d)) == ratio(a * c, b * d)
  claim if c > 0 { ratio(a, b).over(ratio(c, d)) == ratio(a * d, b * c) }

  x = ratio(a, b)
  y = ratio(c, d)
  prove x.above * b == a * x.below and y.above * d == c * y.below
  equal_ratios(x.above * y.below + y.above * x.below, x.below * y.below, a * d + c * b, b * d)
  equal_ratios(x.above * y.above, x.below * y.below, a * c, b * d)
  if c > 0 {
    equal_ratios(x.above * y.below, x.below * y.above, a * d, b * c)
  }
}

pub proof fn subtracting(a: Int, b: Int, c: Int, d: Int) {
  require a >= 0, b > 0, c >= 0, d > 0, a * d >= c * b
  claim ratio(c, d).plus(ratio(a * d - c * b, b * d)) == ratio(a, b)
  claim ratio(a, b).minus(ratio(c, d)) == ratio(a * d - c * b, b * d)

  x = ratio(a, b)
  y = ratio(c, d)
  prove x.above * b == a * x.below and y.above * d == c * y.below
  equal_ratios(x.above * y.below - y.above * x.below, x.below * y.below, a * d - c * b, b * d)
  arithmetic(c, d, a * d - c * b, b * d)
}

pub proof fn ordering(a: Int, b: Int, c: Int, d: Int) {
  require a >= 0, b > 0, c >= 0, d > 0
  claim ratio(a, b).is_at_most(ratio(c, d)) == (a * d <= c * b)

  x = ratio(a, b)
  y = ratio(c, d)
  prove x.above * b == a * x.below and y.above * d == c * y.below
}

pub proof fn comparing(x: Rational, y: Rational) {
  claim x.is_at_most(y) or y.is_at_most(x)
  claim (x.is_at_most(y) and y.is_at_most(x)) == (x == y)

  equal_ratios(x.above, x.below, y.above, y.below)
}

pub proof fn chaining(x: Rational, y: Rational, z: Rational) {
  claim if x.is_at_most(y) and y.is_at_most(z) { x.is_at_most(z) }
}

pub proof fn dividing(x: Rational, y: Rational, divisor: Rational) {
  require divisor.above > 0
  claim x.over(divisor).is_at_most(y.over(divisor)) == x.is_at_most(y)

  ordering(
    x.above * divisor.below,
    x.below * divisor.above,
    y.above * divisor.below,
    y.below * divisor.above,
  )
}

pub proof fn canceling(x: Rational, factor: Rational) {
  require factor.above > 0
  claim x.times(factor).over(factor) == x

  prove x == ratio(x.above, x.below) and factor == ratio(factor.above, factor.below)

  arithmetic(x.above * factor.above, x.below * factor.below, factor.above, factor.below)
  equal_ratios(
    x.above * factor.above * factor.below,
    x.below * factor.below * factor.above,
    x.above,
    x.below,
  )
}

pub proof fn ceiling_of_ratio(a: Int, b: Int) {
  require a >= 0, b > 0
  claim ratio(a, b).ceiling() == ratio(a.ceil_div(b), 1)

  x = ratio(a, b)
  same_ceiling(x.above, x.below, a, b)
}

// A ceiling is whole and covers its number, and no smaller whole number does.
pub proof fn ceiling_is_least(x: Rational, other: Rational) {
  claim x.ceiling().is_whole() and x.is_at_most(x.ceiling())
  claim if other.is_whole() and x.is_at_most(other) { x.ceiling().is_at_most(other) }
}

pub proof fn adding_zero(x: Rational, y: Rational) {
  about x.plus(y)
  claim if y == zero() { x.plus(y) == x }
  claim if x == zero() { x.plus(y) == y }
}

pub proof fn comparing_with_zero(x: Rational) {
  claim zero().is_at_most(x) and x.is_at_most(zero()) == (x.above == 0)
  claim x.minus(zero()) == x
}

pub proof fn multiplying_zero(x: Rational, y: Rational) {
  about x.times(y)
  claim if x == zero() { x.times(y) == zero() }
}

pub proof fn swapping(x: Rational, y: Rational) {
  about x.plus(y)
  claim x.plus(y) == y.plus(x)
}

pub proof fn regrouping(x: Rational, y: Rational, z: Rational) {
  about x.plus(y).plus(z)
  claim x.plus(y).plus(z) == x.plus(y.plus(z))

  prove x == ratio(x.above, x.below) and z == ratio(z.above, z.below)
  arithmetic(x.above * y.below + y.above * x.below, x.below * y.below, z.above, z.below)
  arithmetic(x.above, x.below, y.above * z.below + z.above * y.below, y.below * z.below)
}

part of limits

// To cover both the need and the minimum is to cover the larger.
proof fn larger_of_two(limits: Limits, needed: Rational, larger: Rational) {
  spec minimum = limits.minimum?.value() else needed

  require larger == if minimum.is_at_most(needed) { needed } else { minimum }

  claim larger.is_at_most(larger)
  claim every made: Rational {
    larger.is_at_most(made) == (needed.is_at_most(made) and minimum.is_at_most(made))
  } by {
    rational.chaining(needed, minimum, made)
    rational.chaining(minimum, needed, made)  // Either may be the larger.
  }
}

proof fn next_multiple(least: Rational, multiple: Rational) {
  require multiple.above > 0

  spec count = least.over(multiple).ceiling()
  spec made = count.times(multiple)
  claim least.is_at_most(made) and made.over(multiple).is_whole()
  claim every other: Rational {
    if least.is_at_most(other) and other.over(multiple).is_whole() { made.is_at_most(other) }
  } by {
    rational.ceiling_is_least(least.over(multiple), other.over(multiple))
    rational.dividing(made, other, multiple)
  }

  rational.canceling(count, multiple)
  rational.ceiling_is_least(least.over(multiple), count)
  rational.dividing(least, made, multiple)
}

// A recipe's minimum and multiple, and how they raise what a step makes.
part proofs/limits

import ./fraction { Fraction }
import ./rational { Rational }

// Both are in batches.
pub data Limits { minimum: Fraction?, multiple: Fraction? }

// Whether `made` covers the need, reaches the minimum and is a whole number of multiples.
pub spec fn Limits.is_enough(self, made: Rational, needed: Rational) -> Bool {
  needed.is_at_most(made)
    and (if @minimum is some(minimum) { minimum.value().is_at_most(made) })
    and (if @multiple is some(multiple) { made.over(multiple.value()).is_whole() })
}

pub spec fn Limits.is_just_enough(self, made: Rational, needed: Rational) -> Bool {
  @is_enough(made, needed) and every other: Rational {
    if @is_enough(other, needed) { made.is_at_most(other) }
  }
}

pub fn Limits.raised(self, needed: Fraction) -> Fraction {
  claim @is_just_enough(result.value(), needed.value())

  // Nothing extra is made unless the chef asks for it.
  claim if @minimum is none and @multiple is none { result.value() == needed.value() }

  least = if @minimum is some(minimum) and needed.is_below(minimum) { minimum } else { needed }
  proof larger_of_two(self, needed.value(), least.value())
  multiple = @multiple else return least
  proof next_multiple(least.value(), multiple.value())
  least.over(multiple).ceiling().times(multiple)
}

// How a step meets its need: from what's on hand first, and then by making the rest.
import ./fraction { Fraction, or_zero }
import ./limits { Limits }
import ./rational { Rational }

// All are in batches. `left_over` is how much of what's made isn't drawn.
pub data Sourcing { used_on_hand: Fraction?, made: Fraction?, left_over: Fraction? }

// Whether all that can be is taken from what's on hand, and just enough is made for any rest.
pub spec fn Sourcing.is_least(self, needed: Rational, on_hand: Rational, limits: Limits) -> Bool {
  if needed.is_at_most(on_hand) { return or_zero(@used_on_hand) == needed and @made is none }
  or_zero(@used_on_hand) == on_hand and limits.is_just_enough(or_zero(@made), needed.minus(on_hand))
}

// Whether nothing runs short, the rest is left over, and no more is used than there is on hand.
pub spec fn Sourcing.adds_up(self, needed: Rational, on_hand: Fraction?) -> Bool {
  or_zero(@used_on_hand).plus(or_zero(@made)) == needed.plus(or_zero(@left_over))
    and if @used_on_hand is some(used) {
      on_hand is some(there) and used.value().is_at_most(there.value())
    }
}

pub fn for_need(needed: Fraction?, on_hand: Fraction?, limits: Limits) -> Sourcing {
  claim result.is_least(or_zero(needed), or_zero(on_hand), limits)
  claim result.adds_up(or_zero(needed), on_hand)

  proof rational.comparing_with_zero(or_zero(needed))
  proof rational.comparing(or_zero(on_hand), or_zero(on_hand))
  all_on_hand = Sourcing { used_on_hand: needed, made: none, left_over: none }
  need = needed else return all_on_hand
  rest = if on_hand is some(there) { need.excess_over(there) else return all_on_hand } else { need }
  made = limits.raised(rest)
  proof rational.comparing(rest.value(), made.value())
  proof rational.regrouping(or_zero(on_hand), rest.value(), or_zero(made.excess_over(rest)))
  Sourcing { used_on_hand: on_hand, made, left_over: made.excess_over(rest) }
}

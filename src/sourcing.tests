type Sixths = Int where 0 <= it <= 24

fn sixths(count: Int) -> Fraction? {
  if count == 0 { none } else { fraction.ratio(count, 6) }
}

test "what's on hand is used first, and only the rest is raised" (
  minimum: Sixths,
  multiple: Sixths,
) {
  limits = Limits { minimum: sixths(minimum), multiple: sixths(multiple) }
  for need in 0..8 {
    for on_hand in 0..8 {
      used = min(need, on_hand)
      var made = need - used
      while made > 0 and (made < minimum or made % max(multiple, 1) != 0) { made += 1 }

      expect for_need(sixths(need), sixths(on_hand), limits) == Sourcing {
        used_on_hand: sixths(used),
        made: sixths(made),
        left_over: sixths(used + made - need),
      }
    }
  }
}

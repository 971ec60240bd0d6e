type Sixths = Int where 1 <= it <= 60

fn sixths(count: Int) -> Fraction { fraction.ratio(count, 6) }

test "a need is raised to the first amount that will do" (
  need: Sixths,
  minimum: Sixths?,
  multiple: Sixths?,
) {
  var made: Int = need
  while made < (minimum else 0) or made % (multiple else 1) != 0 { made += 1 }

  limits = Limits {
    minimum: minimum.map(count => sixths(count)),
    multiple: multiple.map(count => sixths(count)),
  }

  expect limits.raised(sixths(need)) == sixths(made)
}

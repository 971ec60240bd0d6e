part of rational

proof fn common_factor(above: Int, below: Int, factor: Int) {
  require above >= 0, below > 0, factor > 0
  decreases below
  claim lowest_terms(above * factor, below * factor) == lowest_terms(above, below)

  prove (above * factor) / (below * factor) == above / below

  if above % below != 0 { common_factor(below, above % below, factor) }
}

proof fn equal_fractions(a: Int, b: Int, c: Int, d: Int) {
  require a >= 0, b > 0, c >= 0, d > 0
  claim (lowest_terms(a, b) == lowest_terms(c, d)) == (a * d == c * b)

  common_factor(a, b, d)
  common_factor(c, d, b)
}

proof fn lowest_terms_are_final(above: Int, below: Int) {
  spec lowest = lowest_terms(above, below)
  claim lowest_terms(lowest.0, lowest.1) == lowest

  if above >= 0 and below > 0 { equal_fractions(lowest.0, lowest.1, above, below) }
}

proof fn same_order(a: Int, b: Int, left: Int, c: Int, d: Int, right: Int) {
  require left > 0, right > 0, a * left == c * right, b * left == d * right
  claim (a <= b) == (c <= d)
}

proof fn same_ceiling(a: Int, b: Int, c: Int, d: Int) {
  require a >= 0, b > 0, c >= 0, d > 0, a * d == c * b
  claim a.ceil_div(b) == c.ceil_div(d)

  whole = a.ceil_div(b)
  same_order(a, whole * b, d, c, whole * d, b)
  same_order(a, (whole - 1) * b, d, c, (whole - 1) * d, b)
}

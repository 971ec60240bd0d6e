part of rational

proof fn common_factor(above: Int, below: Int, factor: Int) {
  require above >= 0, below > 0, factor > 0
  decreases below
  claim lowest_terms(above * factor, below * factor) == lowest_terms(above, below)

  prove (above * factor) / (below * factor) == above / below

  if above % below != 0 { common_factor(below, above % below, factor) }
}

proof fn equal_fractions(a: Int, b: Int, c: Int, d: Int) {
  require a >= 0, b > 0, c >= 0, d > 0
  claim (lowest_terms(a, b) == lowest_terms(c, d)) == (a * d == c * b)

  common_factor(a, b, d)
  common_factor(c, d, b)
}

proof fn lowest_terms_are_final(above: Int, below: Int) {
  spec lowest = lowest_terms(above, below)
  claim lowest_terms(lowest.0, lowest.1) == lowest

  if above >= 0 and below > 0 { equal_fractions(lowest.0, lowest.1, above, below) }
}

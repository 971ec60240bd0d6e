type Small = Int where 1 <= it <= 1_000_000

test "numbers are read as cooks write them" {
  expect parse("12") == whole(12)
  expect parse(each("0.5", ".5", "0.500", "1/2", "4/8")) == ratio(1, 2)
}

test "zero and anything that's unclear are refused" {
  expect parse(
    each("", ".", "0", "0.0", "0/3", "3/0", "-1", "1,5", "1.2.3", "1/2/3", "1.5/2", "1e3")
  ) is none
}

test "arithmetic agrees with whole numbers" (a: Small, b: Small, c: Small, d: Small) {
  expect ratio(a, b).plus(ratio(c, d)) == ratio(a * d + c * b, b * d)
  expect ratio(a, b).times(ratio(c, d)) == ratio(a * c, b * d)
  expect ratio(a, b).over(ratio(c, d)) == ratio(a * d, b * c)
  expect ratio(a, b).is_below(ratio(c, d)) == (a * d < c * b)
  expect ratio(a, b).plus(ratio(c, d)).excess_over(ratio(c, d)) == ratio(a, b)
  expect ratio(a, b).excess_over(ratio(a + each(0, c), b)) is none
  expect ratio(a, b).ceiling() == whole(a.ceil_div(b))
  expect ratio(a * b, b).ceiling() == whole(a)
}

test "rounding keeps four digits, and all of those before the point" {
  expect whole(100).rounded() == "100"
  expect ratio(2, 3).rounded() == "0.6667"
  expect ratio(5, 2).rounded() == "2.5"
  expect ratio(12_345, 1000).rounded() == "12.35"
  expect ratio(99_999, 10_000).rounded() == "10"
  expect ratio(1_234_567, 10).rounded() == "123457"
  expect ratio(1, 3_000_000).rounded() == "0.0000003333"
}

test "a rounded number is within 0.05% of the exact one" (a: Small, b: Small) {
  exact = ratio(a, b)
  printed = parse(exact.rounded()) else panic("it was rounded to nothing")
  expect not printed.is_below(exact.times(ratio(9995, 10_000)))
  expect not exact.times(ratio(10_005, 10_000)).is_below(printed)
}

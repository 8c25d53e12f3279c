test "a strength is read in lowest terms" {
  expect Strength.read("20/5000") == Strength(1, 250)
  expect "{Strength(20, 5_000)}" == "1/250"
  expect Strength.read(each("1", "7/7")) == neat and "{neat}" == "1"
}

test "only a fraction above 0 and at most 1 is a strength" {
  text = each("", "0", "0/5", "1/0", "3/2", "-1/2", "0.5", "1/", "1/2/3", "1/1000000000000000001")
  expect Strength.read(text) is none
}

test "thirds stay exact, and what's too fine is refused" {
  expect Strength(1, 3).times(Strength(3, 7)) == Strength(1, 7)
  expect Strength(1, 1_000_000_000).times(Strength(1, 1_000_000_000)) == Strength(1, max_term)
  expect Strength(1, max_term).times(each(Strength(1, 2), Strength(1, max_term))) is none
  expect Strength(1, 2).over(Strength(1, 3)) is none
}

type Small = Int where 1 <= it <= 1_000_000

test "products are in lowest terms, and divide back" (a: Small, b: Small, c: Small, d: Small) {
  (source, factor) = (Strength(a, a + b), Strength(c, c + d))
  product = Strength(a * c, (a + b) * (c + d))
  expect source.times(factor) == product
  expect product.over(source) == factor
  expect product.is_weaker_than(source) and not source.is_weaker_than(source)
  expect Strength.read("{product}") == product
}

import ./testing/fixtures { usual_limits }
import ./strength { neat }

// Tries every draw and diluent that a tube could get.
fn smallest_tube(factor: Strength, limits: Limits) -> Int? {
  for volume in 1..=limits.tube_capacity_ul {
    for drawn in limits.min_draw_ul..=volume - limits.min_draw_ul {
      if drawn * factor.denominator == volume * factor.numerator { return volume }
    }
  }

  none
}

test "the least multiple agrees with trying every tube" {
  limits = Limits { min_draw_ul: 3, tube_capacity_ul: 40, tube_residue_ul: 2, bottle_residue_ul: 0 }
  for q in 1..=45 {
    for p in 1..=q {
      factor = Strength(p, q)
      volume = recipe_for(factor, limits).map(recipe => recipe.least_multiple * factor.denominator)
      expect volume == smallest_tube(factor, limits)
    }
  }
}

// Returns whether a series was found, after checking each of its tubes.
fn finds_a_series(target: Strength) -> Bool {
  var weaker = target
  for rung in (rungs(target, usual_limits) else return false) + [neat] {
    expect weaker.over(rung) is some(factor) and recipe_for(factor, usual_limits) is not none
    weaker = rung
  }

  true
}

test "one tube makes 1/1000, and anything weaker takes more" {
  expect rungs(Strength(1, 1_000), usual_limits) == some([])
  expect rungs(Strength(1, 1_001), usual_limits)?.size == 1
  expect rungs(Strength(1, 1_000_000), usual_limits) == some([Strength(1, 1_000)])
}

test "every strength with three significant digits is found" {
  for power in [3, 4, 5, 6, 9, 12, 18] {
    for digits in 1..1_000 { expect finds_a_series(Strength(digits, 10.pow(power))) }
  }
}

test "1/n is found whenever a tube can hold n's prime factors" {
  for n in 2..=10_000 { expect finds_a_series(Strength(1, n)) }
  expect finds_a_series(Strength(1, 9_973 * 9_967 * 1_009))
  expect not finds_a_series(Strength(1, each(10_007, 10_007 * 1_000)))
}

test "a dilution that needs too little diluent can't be made" {
  expect not finds_a_series(Strength(9_999, 10_000))
}

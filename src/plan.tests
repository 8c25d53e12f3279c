import random
import ./bench { Test, Tube }
import ./course { Course }
import ./measures { Limits }
import ./strength { Strength, Term }
import ./testing/by_hand { follow_by_hand }
import ./testing/fixtures {
  bottle, describe, dilution, limits_of, needs, new_sample, old_stock, portion, tube, usual_bench,
  usual_limits,
}
import ./testing/generators { Few, Some, random_limits }
import ./testing/plans { outlooks, planned }

test "with enough in the bottle, every pending test is planned" {
  var bench = usual_bench(1_000, [bottle(1_565)], [needs(300, 1), needs(9_000, 1), needs(600, 10)])
  bench.cancel(2)
  plan = for_bench(bench)
  expect plan.tests.map(test => test.test) == [1, 3] and outlooks(plan) == [:planned, :planned]
  expect plan.shortfall_ul == 0
  expect plan.steps.map(step => describe(step))
    == ["65 of #1 + 585 -> #2 at 1/10", "300 of #1 -> test 1", "600 of #2 -> test 3"]
}

test "earlier tests come first, and a later one that fits isn't held up" {
  tests = [needs(300, 1), needs(300, 1), needs(501, 1), needs(100, 10_007), needs(200, 1)]
  plan = for_bench(usual_bench(1_000, [bottle(1_700)], tests))
  expect outlooks(plan) == [:planned, :crowded_out, :short, :beyond_limits, :planned]

  // The tests need 1,301 uL, and 500 are free. The new bottle keeps its own residue.
  expect plan.shortfall_ul == 1_301 - 500 + 200
}

test "a test that fits on what the others leave isn't crowded out" {
  tubes = [bottle(700), tube(101, 2), tube(1_004, 25), bottle(217)]
  plan = for_bench(usual_bench(500, tubes, [needs(12_000, 200), needs(100, 200), needs(250, 200)]))
  expect planned(plan) == [1, 2, 3] and plan.shortfall_ul == 0
}

test "nothing is asked for a test that more material wouldn't help" {
  too_many_tubes = needs(1_000_000, 2)
  limits = Limits { ..usual_limits, tube_capacity_ul: 1_000 }
  plan = for_bench(Bench(limits, 1_000, [bottle(1_200)], [needs(100, 1_009), too_many_tubes]))
  expect outlooks(plan) == [:beyond_limits, :beyond_limits] and plan.shortfall_ul == 0
}

// A bottle would only help if it came before the first step, which takes the last of the 500 tubes.
test "nothing is asked for a test that the plan's own steps would put beyond the limits" {
  tubes = [bottle(1_260)] + List.filled(499, tube(0, 2))
  plan = for_bench(usual_bench(1_000, tubes, [needs(500, 10), needs(500, 10)]))
  expect outlooks(plan) == [:planned, :beyond_limits] and plan.shortfall_ul == 0
}

test "a spilled reserve is a shortfall, while dilutions in stock can still be tested" {
  plan = for_bench(usual_bench(1_000, [bottle(900), tube(500, 10)], [needs(400, 20)]))
  expect outlooks(plan) == [:planned] and plan.shortfall_ul == 300 + 200
  expect for_bench(usual_bench(1_000, [bottle(1_199)])).shortfall_ul == 10 + 200
  expect for_bench(usual_bench(1_000, [bottle(1_200)])).shortfall_ul == 0
}

// ## Against an analyst who shares nothing

// What an analyst draws from the bottle for one test, if they share nothing and give it a tube of
// its own. It's none if one tube won't do.
fn drawn_without_sharing(volume: Int, part: Int, whole: Int) -> Int? {
  given = max(volume, 10)
  if part == whole { return given }

  for drawn in 10..=10_000 {
    total = drawn * whole / part
    if total > 10_000 { return none }
    if drawn * whole % part == 0 and total - drawn >= 10 and total - 50 >= given { return drawn }
  }

  none
}

// Each test is a volume, and the two parts of its strength.
fn check_is_no_worse_than_not_sharing(wanted: [(Int, Int, Int)]) {
  var tests = List<Test>(), drawn = 0
  for (volume_ul, part, whole) in wanted {
    drawn += drawn_without_sharing(volume_ul, part, whole) else continue
    tests.push(Test { volume_ul, strength: Strength(part, whole) })
  }

  plan = for_bench(usual_bench(1_000, [bottle(drawn + 1_000 + 200)], tests))
  expect plan.shortfall_ul == 0 and outlooks(plan).all(outlook => outlook == :planned)
}

test "nothing is asked for if an analyst who shared nothing would have enough" (seed: u32) {
  var rng = random.new(seed)
  check_is_no_worse_than_not_sharing(List.filled_by(1 + rng.below(30), _ => {
    whole = 1 + rng.below([10, 100, 1_000][rng.below(3)])
    volume = 1 + rng.below([30, 1_000, 9_000][rng.below(3)])
    (volume, 1 + rng.below(2) * rng.below(whole), whole)
  }))
}

// The last two can share a 1/10, which takes 2 uL more, and moving either one alone doesn't help.
test "nothing is asked for where sharing a dilution takes more than not sharing" {
  check_is_no_worse_than_not_sharing([
    (271, 7, 8),
    (4, 31, 75),
    (882, 785, 881),
    (7, 1, 2),
    (7_470, 2, 3),
    (436, 341, 377),
    (785, 1, 98),
    (1_686, 4, 445),
  ])
}

// ## Awkward strengths

// Returns how much undiluted product the plan takes.
fn check_all_planned(bench: Bench) -> Int {
  plan = for_bench(bench)
  expect planned(plan) == bench.pending_tests() and plan.shortfall_ul == 0
  _ = follow_by_hand(bench, plan)
  Course { steps: plan.steps }.cost(bench).0
}

test "a strength of three or four digits doesn't waste the bottle" {
  expect check_all_planned(new_sample(10_000, [(100, 6_667, 10_000), (3_000, 1, 1)])) < 3_354
  expect check_all_planned(new_sample(3_000, [(100, 6_667, 10_000)])) < 354
  expect check_all_planned(new_sample(1_400, [(100, 333, 1_000)])) < 144
}

test "a tube that can only give one draw still serves a test" {
  plan = for_bench(new_sample(3_000, [(5, 1, 2)], limits_of(50, 105, 5, 200)))
  expect plan.steps.map(step => describe(step))
    == ["50 of #1 + 50 -> #2 at 1/2", "50 of #2 -> test 1"]
}

// The least of a source that one tube needs, to give `given` at `part`/`whole` of it.
fn drawn_for_one_tube(given: Int, part: Int, whole: Int, limits: Limits) -> Int? {
  unit = whole / part.gcd(whole)
  for total in (given + limits.tube_residue_ul).round_up(unit)..=limits.tube_capacity_ul by unit {
    drawn = total * part / whole
    if min(drawn, total - drawn) >= limits.min_draw_ul { return drawn }
  }

  none
}

// Tries every first tube that takes up to `most_ul` of the product, under the starting limits.
fn two_tubes_would_do(given: Int, part: Int, whole: Int, most_ul: Int) -> Bool {
  limits = usual_limits
  for drawn in max(10, given * part / whole)..=most_ul {
    if given > 9_950 { break }
    for total in drawn + 10..=min(10_000, drawn * whole / part) {
      passed_on = if drawn * whole == total * part {
        given
      } else {
        drawn_for_one_tube(given, part * total, whole * drawn, limits) else continue
      }

      if passed_on + 50 <= total { return true }
    }
  }

  // The two may also stand side by side.
  for first in 10..=min(given - 10, 9_950) {
    one = drawn_for_one_tube(first, part, whole, limits) else break
    if drawn_for_one_tube(given - first, part, whole, limits) is some(other)
        and one + other <= most_ul {
      return true
    }
  }

  false
}

test "a lone test takes under twice the product of the best way through one or two tubes" (
  seed: u32,
) {
  var rng = random.new(seed)
  whole = [100, 1_000, 10_000, 10_000][rng.below(4)]
  (volume, part) = (1 + rng.below([200, 2_000, 20_000][rng.below(3)]), 1 + rng.below(whole - 1))
  bench = new_sample(100_000, [(volume, part, whole)])
  half_ul = if for_bench(bench).steps.is_empty() { 20_000 } else { check_all_planned(bench) / 2 }
  expect not two_tubes_would_do(max(volume, 10), part, whole, half_ul)
}

test "under any limits, a lone test is planned if one tube from the bottle can serve it" (
  min_draw: Some,
  extras: (Few, Some, Few),
  residue: Some,
  volume: Some,
) {
  drawn = min_draw + extras.0 - 1
  total = drawn + min_draw + extras.1 - 1
  capacity = total + extras.2 - 1
  residue_ul = (residue - 1) % (min(capacity - 2 * min_draw, total - min_draw) + 1)
  limits = limits_of(min_draw, capacity, residue_ul, 200)
  _ = check_all_planned(
    new_sample(100_000, [(min(volume, total - residue_ul), drawn, total)], limits)
  )
}

// ## Tubes that are on the bench

test "two portions that are each just enough for one test cover both" {
  var bench = new_sample(1_695, [(200, 1, 1), (195, 1, 1)])
  for volume_ul in [245, 250] { bench.perform(portion(1, volume_ul)) }
  _ = check_all_planned(bench)
  expect for_bench(bench).steps.map(step => describe(step))
    == ["200 of #3 -> test 1", "195 of #2 -> test 2"]
}

test "tests are all planned if each has a tube of its own, however close the fit" (seed: u32) {
  var rng = random.new(seed)
  (limits, reserve_ul) = (random_limits(edit rng), 12 + rng.below(100))
  var tubes = List<Tube>(), tests = List<Test>()
  for _ in 0..=rng.below(12) {
    (volume_ul, factor) = (1 + rng.below(60), [1, 2, old_stock][rng.below(3)])
    free_ul = max(volume_ul, limits.min_draw_ul) + rng.below(2) * rng.below(5)
    tubes.push(tube(free_ul + limits.tube_residue_ul, factor))
    if rng.below(8) > 0 { tests.push(needs(volume_ul, factor)) }
  }

  rng.shuffle(edit tubes)
  tubes.insert(0, bottle(reserve_ul + limits.bottle_residue_ul))
  bench = Bench(limits, reserve_ul, tubes, tests)
  _ = check_all_planned(bench)

  // That's so even if the later tests came once a plan for the others was under way.
  earlier = Bench(limits, reserve_ul, tubes, copy tests[..rng.below(tests.size + 1)])
  expect planned(for_bench(bench, for_bench(earlier).steps)) == bench.pending_tests()
}

test "a strength is made from a second stock when the first runs out" {
  var large = new_sample(1_350, [(14_100, 1, 100)])
  large.perform(dilution(1, 100, 900))
  large.perform(dilution(1, 50, 950))
  _ = check_all_planned(large)

  var small = new_sample(1_220, [(440, 1, 100), (680, 1, 100)])
  for diluent_ul in [90, 190] { small.perform(dilution(1, 10, diluent_ul)) }
  _ = check_all_planned(small)
}

// An analyst would make one tube from each stock, and pool them for the run.
test "a test is planned if the stronger stocks together make enough for it" (seed: u32) {
  var rng = random.new(seed)
  var factors: List<Term> = [10, 12, 15, 20, 24, 30, 40, 60], tubes: List<Tube> = [bottle(1_200)]
  var made_ul = 0, tests = List<Test>()
  rng.shuffle(edit factors)
  for factor in factors[..2 + rng.below(4)] {
    (spare_ul, own_test_ul) = (100 + rng.below(700), rng.below(2) * (10 + rng.below(500)))
    tubes.push(tube(spare_ul + own_test_ul + 50, factor))
    if own_test_ul > 0 { tests.push(needs(own_test_ul, factor)) }
    made_ul += spare_ul * 120 / factor - 50
  }

  tests.push(needs(made_ul - rng.below(2) * rng.below(200), 120))
  rng.shuffle(edit tests)
  _ = check_all_planned(usual_bench(1_000, tubes, tests))
}

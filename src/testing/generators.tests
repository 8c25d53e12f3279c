// Draws samples at random.
import random
import ../bench { Bench, Test, Tube }
import ../measures { BenchVolume, Limits }
import ../plan { shortfall_ul }
import ../strength { Strength, Term }
import ./fixtures { bottle, limits_of, needs, new_sample, tube, usual_bench, usual_limits }

// Small numbers, so that volumes often meet the limits.
pub type Few = Int where 1 <= it <= 12
pub type Some = Int where 1 <= it <= 400

const usual_factors: List<Term> = [
  1, 2, 3, 4, 5, 8, 10, 12, 20, 25, 40, 50, 75, 100, 125, 200, 250, 500, 1_000, 5_000, 100_000,
]

const usual_volumes: List<BenchVolume> = [5, 20, 50, 100, 250, 500, 1_000, 2_000, 5_000, 12_000]

// A sample as a lab might have it, with up to two dilutions in stock, and an empty bottle.
pub fn random_bench(edit rng: random.Rng, most_tests: Int) -> Bench {
  var tubes: List<Tube> = [bottle(0)], tests = List<Test>()
  for _ in 0..rng.below(3) {
    tubes.push(tube(1 + rng.below(2_000), usual_factors[rng.below(usual_factors.size)]))
  }

  for _ in 0..=rng.below(most_tests) {
    volume_ul = usual_volumes[rng.below(usual_volumes.size)]
    tests.push(needs(volume_ul, usual_factors[rng.below(usual_factors.size)]))
  }

  usual_bench(500, tubes, tests)
}

// A usual sample, with anything from none to all of the product that its tests need.
pub fn scarce_bench(edit rng: random.Rng) -> Bench {
  var bench = random_bench(edit rng, most_tests: 8)
  bench.receive(700)  // This holds the reserve.
  bench.receive(200 + rng.below(max(shortfall_ul(bench) - 200, 0) + 1))
  bench
}

pub fn random_limits(edit rng: random.Rng) -> Limits {
  (min_draw, residue) = (1 + rng.below(12), rng.below(12))
  Limits {
    min_draw_ul: min_draw,
    tube_capacity_ul: residue + 2 * min_draw + rng.below(400),
    tube_residue_ul: residue,
    bottle_residue_ul: rng.below(12),
  }
}

fn random_strength(edit rng: random.Rng) -> Strength {
  part = 1 + rng.below(12)
  Strength(part, part + rng.below([1, 20, 400][rng.below(3)]))
}

pub fn small_bench(edit rng: random.Rng) -> Bench {
  var tubes: List<Tube> = [bottle(rng.below(400))], tests = List<Test>()
  for _ in 0..rng.below(4) { tubes.push(tube(1 + rng.below(400), 1 + rng.below(12))) }
  for _ in 0..=rng.below(6) {
    tests.push(Test { volume_ul: 1 + rng.below(400), strength: random_strength(edit rng) })
  }

  Bench(random_limits(edit rng), rng.below(100), tubes, tests)
}

// Its tests often take several tubes of one strength, and it has just enough for them, or less.
pub fn tight_sample(edit rng: random.Rng) -> Bench {
  limits = [
    usual_limits,
    limits_of(100, 2_000, 0, 0),
    limits_of(10, 200, 20, 100),
    limits_of(50, 200, 100, 300),
    random_limits(edit rng),
  ][rng.below(5)]
  tests = List.filled_by(2 + rng.below(6), _ => {
    whole = [2, 3, 4, 5, 10, 20, 25, 50, 100, 250][rng.below(10)]
    (1 + rng.below(2 * limits.tube_capacity_ul), 1 + rng.below(min(whole, 3)), whole)
  })

  var bench = new_sample(1_000 + limits.bottle_residue_ul, tests, limits)
  needed_ul = shortfall_ul(bench) - limits.bottle_residue_ul
  if needed_ul > 0 {
    lacking_ul = rng.below([1, min(needed_ul, 20), needed_ul][rng.below(3)])
    bench.receive(limits.bottle_residue_ul + needed_ul - lacking_ul)
  }

  bench
}

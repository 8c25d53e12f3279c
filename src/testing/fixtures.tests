// Builds the samples and steps that tests work with.
import random
import ../bench { Bench, Level, Test, Tube }
import ../measures { BenchVolume, Limits, Volume }
import ../steps { Dilution, Draw, Portion, Run, Step }
import ../strength { Strength, Term, neat }

pub const usual_limits = Limits {
  min_draw_ul: 10,
  tube_capacity_ul: 10_000,
  tube_residue_ul: 50,
  bottle_residue_ul: 200,
}

pub fn bottle(volume_ul: Level) -> Tube { Tube { container: :bottle, strength: neat, volume_ul } }

// A tube that's diluted to 1/`factor`.
pub fn tube(volume_ul: Level, factor: Term) -> Tube {
  Tube { container: :tube, strength: Strength(1, factor), volume_ul }
}

pub fn needs(volume_ul: BenchVolume, factor: Term) -> Test {
  Test { volume_ul, strength: Strength(1, factor) }
}

pub fn usual_bench(
  reserve_ul: Level,
  take tubes: List<Tube>,
  take tests: List<Test> = [],
) -> Bench {
  Bench(usual_limits, reserve_ul, tubes, tests)
}

// The tests' numbers, from 1.
pub fn numbers(bench: Bench) -> List<Int> { List.filled_by(bench.tests.size, at => at + 1) }

// Each part is a tube and a volume.
pub fn draws(parts: [(Int, Volume)]) -> List<Draw> {
  parts.map(((from, volume_ul)) => Draw { tube: from, volume_ul })
}

pub fn pooled_portion(parts: [(Int, Volume)]) -> Step { :portion(Portion { draws: draws(parts) }) }

pub fn portion(from: Int, volume_ul: Volume) -> Step { pooled_portion([(from, volume_ul)]) }

pub fn dilution(from: Int, volume_ul: Volume, diluent_ul: Volume) -> Step {
  :dilution(Dilution { draws: draws([(from, volume_ul)]), diluent_ul })
}

pub fn run(test: Int, parts: [(Int, Volume)]) -> Step { :run(Run { test, draws: draws(parts) }) }

pub fn describe(step: Step) -> Text {
  drawn = step.draws().map(draw => "{draw.volume_ul} of #{draw.tube}").join(", ")
  match step {
    :portion(_) => "{drawn} -> a portion"
    :dilution(made) => {
      (number, strength) =
        (made.new_tube else panic("no tube"), made.strength else panic("no strength"))
      "{drawn} + {made.diluent_ul} -> #{number} at {strength}"
    }
    :run(run) => "{drawn} -> test {run.test}"
  }
}

const usual_factors: List<Term> = [
  1, 2, 3, 4, 5, 8, 10, 12, 20, 25, 40, 50, 75, 100, 125, 200, 250, 500, 1_000, 5_000, 100_000,
]

const usual_volumes: List<BenchVolume> = [5, 20, 50, 100, 250, 500, 1_000, 2_000, 5_000, 12_000]

// A sample as a lab might have it, with up to two dilutions in stock, and an empty bottle.
pub fn random_bench(edit rng: random.Rng, most_tests: Int) -> Bench {
  var tubes: List<Tube> = [bottle(0)], tests = List<Test>()
  for _ in 0..rng.below(3) {
    tubes.push(tube(1 + rng.below(2_000), usual_factors[rng.below(usual_factors.size)]))
  }

  for _ in 0..=rng.below(most_tests) {
    volume_ul = usual_volumes[rng.below(usual_volumes.size)]
    tests.push(needs(volume_ul, usual_factors[rng.below(usual_factors.size)]))
  }

  usual_bench(500, tubes, tests)
}

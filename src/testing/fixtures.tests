// Builds the samples and steps that tests work with.
import ../bench { Bench, Level, Test, Tube }
import ../measures { BenchVolume, Limits, Volume }
import ../steps { Dilution, Draw, Portion, Run, Step }
import ../strength { Strength, Term, neat }

pub const usual_limits = Limits {
  min_draw_ul: 10,
  tube_capacity_ul: 10_000,
  tube_residue_ul: 50,
  bottle_residue_ul: 200,
}

pub fn limits_of(min_draw: Int, capacity: Int, in_tube: Int, in_bottle: Int) -> Limits {
  Limits {
    min_draw_ul: min_draw,
    tube_capacity_ul: capacity,
    tube_residue_ul: in_tube,
    bottle_residue_ul: in_bottle,
  }
}

pub fn bottle(volume_ul: Level) -> Tube { Tube { container: :bottle, strength: neat, volume_ul } }

// A tube that's diluted to 1/`factor`.
pub fn tube(volume_ul: Level, factor: Term) -> Tube {
  Tube { container: :tube, strength: Strength(1, factor), volume_ul }
}

// A dilution that these limits can't make again, as if it dated from before they changed.
pub const old_stock = 10_007

pub fn needs(volume_ul: BenchVolume, factor: Term) -> Test {
  Test { volume_ul, strength: Strength(1, factor) }
}

pub fn usual_bench(
  reserve_ul: Level,
  take tubes: List<Tube>,
  take tests: List<Test> = [],
) -> Bench {
  Bench(usual_limits, reserve_ul, tubes, tests)
}

// Each test is a volume, and the two parts of its strength.
pub fn tests_of(wanted: [(Int, Int, Int)]) -> List<Test> {
  wanted.map(((volume_ul, part, whole)) => Test { volume_ul, strength: Strength(part, whole) })
}

pub fn new_sample(
  bottle_ul: Int,
  wanted: [(Int, Int, Int)],
  limits: Limits = usual_limits,
) -> Bench {
  Bench(limits, 1_000, [bottle(bottle_ul)], tests_of(wanted))
}

// The tests' numbers, from 1.
pub fn numbers(bench: Bench) -> List<Int> { List.filled_by(bench.tests.size, at => at + 1) }

// Each part is a tube and a volume.
pub fn draws(parts: [(Int, Volume)]) -> List<Draw> {
  parts.map(((from, volume_ul)) => Draw { tube: from, volume_ul })
}

pub fn pooled_portion(parts: [(Int, Volume)]) -> Step { :portion(Portion { draws: draws(parts) }) }

pub fn portion(from: Int, volume_ul: Volume) -> Step { pooled_portion([(from, volume_ul)]) }

pub fn dilution(from: Int, volume_ul: Volume, diluent_ul: Volume) -> Step {
  :dilution(Dilution { draws: draws([(from, volume_ul)]), diluent_ul })
}

pub fn run(test: Int, parts: [(Int, Volume)]) -> Step { :run(Run { test, draws: draws(parts) }) }

pub fn describe(step: Step) -> Text {
  drawn = step.draws().map(draw => "{draw.volume_ul} of #{draw.tube}").join(", ")
  match step {
    :portion(_) => "{drawn} -> a portion"
    :dilution(made) => {
      (number, strength) =
        (made.new_tube else panic("no tube"), made.strength else panic("no strength"))
      "{drawn} + {made.diluent_ul} -> #{number} at {strength}"
    }
    :run(run) => "{drawn} -> test {run.test}"
  }
}

// Helpers for the tests of the rules and the planner.
import ./bench { Bench, Level, Test, Tube }
import ./measures { BenchVolume, Limits }
import ./steps { Step }
import ./strength { Strength, Term, neat }

pub const usual_limits = Limits {
  min_draw_ul: 10,
  tube_capacity_ul: 10_000,
  tube_residue_ul: 50,
  bottle_residue_ul: 200,
}

pub fn bottle(volume_ul: Level) -> Tube { Tube { container: :bottle, strength: neat, volume_ul } }

// A tube that's diluted to 1/`factor`.
pub fn tube(volume_ul: Level, factor: Term) -> Tube {
  Tube { container: :tube, strength: Strength(1, factor), volume_ul }
}

pub fn needs(volume_ul: BenchVolume, factor: Term) -> Test {
  Test { volume_ul, strength: Strength(1, factor) }
}

pub fn usual_bench(
  reserve_ul: Level,
  take tubes: List<Tube>,
  take tests: List<Test> = [],
) -> Bench {
  Bench(usual_limits, reserve_ul, tubes, tests)
}

pub fn describe(step: Step) -> Text {
  drawn = step.draws().map(draw => "{draw.volume_ul} of #{draw.tube}").join(", ")
  match step {
    :portion(_) => "{drawn} -> a portion"
    :dilution(made) => {
      (number, strength) =
        (made.new_tube else panic("no tube"), made.strength else panic("no strength"))
      "{drawn} + {made.diluent_ul} -> #{number} at {strength}"
    }
    :run(run) => "{drawn} -> test {run.test}"
  }
}

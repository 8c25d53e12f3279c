// What an analyst does with a pipette. A plan lists these, and analysts record them, in one format.
import json { Json }
import ./measures { Volume }
import ./strength { Strength }

pub data Draw { tube: Int, volume_ul: Volume }

// A step may pool several tubes of one strength.
pub type Draws = List<Draw> where not it.is_empty(), "needs at least one draw"

// `new_tube` and `strength` say what the step is expected to make, and it's refused if it wouldn't.
// That catches a slip of the pen, or a plan that someone else's work has overtaken.
pub data Portion { draws: Draws, new_tube: Int? = none }

pub data Dilution {
  draws: Draws,
  diluent_ul: Volume,
  new_tube: Int? = none,
  strength: Strength? = none,
}

pub data Run { draws: Draws, test: Int }

pub type Step = portion(Portion) | dilution(Dilution) | run(Run)
pub Step is Json { tag = :member("kind") }

pub fn Step.draws(self) -> [Draw] {
  match self {
    :portion(portion) => portion.draws
    :dilution(dilution) => dilution.draws
    :run(run) => run.draws
  }
}

pub fn Step.diluent_ul(self) -> Int {
  if self is :dilution(dilution) { dilution.diluent_ul } else { 0 }
}

// Returns the step as it reads once a bottle has taken this number, and later tubes have moved up.
pub fn Step.skipping(self, number: Int) -> Step {
  draws = @draws().map(draw => Draw { ..draw, tube: moved_up(draw.tube, number) })
  match self {
    :portion(portion) => {
      :portion(Portion { draws, new_tube: portion.new_tube.map(tube => moved_up(tube, number)) })
    }
    :dilution(dilution) => {
      new_tube = dilution.new_tube.map(tube => moved_up(tube, number))
      :dilution(Dilution { ..dilution, draws, new_tube })
    }
    :run(run) => :run(Run { draws, test: run.test })
  }
}

fn moved_up(tube: Int, taken: Int) -> Int {
  if tube >= taken { tube + 1 } else { tube }
}

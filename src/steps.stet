// What an analyst does with a pipette. A plan lists these, and analysts record them, in one format.
import json { Json }
import ./measures { Volume }
import ./strength { Strength }

pub data Draw { tube: Int, volume_ul: Volume }

// A step may pool several tubes of one strength.
pub type Draws = List<Draw> where not it.is_empty(), "needs at least one draw"

// `new_tube` and `strength` say what the step is expected to make, and it's refused if it wouldn't.
// That catches a slip of the pen, or a plan that someone else's work has overtaken.
pub data Portion { draws: Draws, new_tube: Int? = none }

pub data Dilution {
  draws: Draws,
  diluent_ul: Volume,
  new_tube: Int? = none,
  strength: Strength? = none,
}

pub data Run { draws: Draws, test: Int }

pub type Step = portion(Portion) | dilution(Dilution) | run(Run)
pub Step is Json { tag = :member("kind") }

pub fn Step.draws(self) -> [Draw] {
  match self {
    :portion(portion) => portion.draws
    :dilution(dilution) => dilution.draws
    :run(run) => run.draws
  }
}

pub fn Step.diluent_ul(self) -> Int {
  if self is :dilution(dilution) { dilution.diluent_ul } else { 0 }
}

pub fn Step.new_tube(self) -> Int? {
  match self {
    :portion(portion) => portion.new_tube
    :dilution(dilution) => dilution.new_tube
    :run(_) => none
  }
}

pub fn Step.test(self) -> Int? {
  if self is :run(run) { run.test } else { none }
}

pub fn Step.drawn_from(self, tube: Int) -> Int {
  @draws().sum(draw => if draw.tube == tube { draw.volume_ul } else { 0 })
}

pub fn Step.with_draws(self, take draws: Draws) -> Step {
  match self {
    :portion(portion) => :portion(Portion { ..portion, draws })
    :dilution(dilution) => :dilution(Dilution { ..dilution, draws })
    :run(run) => :run(Run { ..run, draws })
  }
}

// A tube that isn't in `numbers` keeps its own.
pub fn Step.renumbered(self, numbers: Map<Int, Int>) -> Step {
  draws = @draws().map(draw => Draw { ..draw, tube: numbers.get(draw.tube) else draw.tube })
  new_tube = @new_tube().map(tube => numbers.get(tube) else tube)
  match self {
    :portion(_) => :portion(Portion { draws, new_tube })
    :dilution(dilution) => :dilution(Dilution { ..dilution, draws, new_tube })
    :run(run) => :run(Run { draws, test: run.test })
  }
}

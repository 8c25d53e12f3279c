// A plain model, which follows a plan as an analyst would, and calls none of the program's rules.
import big
import ../bench { Bench }
import ../plan { Plan }
import ./plans { planned }

data ModelTube { volume: Int, residue: Int, top: big.Nat, bottom: big.Nat }

fn nat(number: Int) -> big.Nat { big.Nat.from_u64(u64(number)) }

fn ModelTube.has_strength(self, top: big.Nat, bottom: big.Nat) -> Bool {
  @top.mul(bottom) == top.mul(@bottom)
}

fn for_a_retest(tubes: [ModelTube], min_draw: Int) -> Int {
  tubes
    .filter(tube => tube.top == tube.bottom and tube.volume - tube.residue >= min_draw)
    .sum(tube => tube.volume - tube.residue)
}

// Returns how much is left for a retest.
pub fn follow_by_hand(bench: Bench, plan: Plan, runs_in_order: Bool = true) -> Int {
  limits = bench.limits
  var tubes = bench.tubes.map(tube => ModelTube {
    volume: tube.volume_ul,
    residue: if tube.container == :bottle {
      limits.bottle_residue_ul
    } else {
      limits.tube_residue_ul
    },
    top: nat(tube.strength.numerator),
    bottom: nat(tube.strength.denominator),
  })

  before = for_a_retest(tubes, limits.min_draw_ul)

  var done = List<Int>()
  for step in plan.steps {
    source = copy tubes[step.draws()[0].tube - 1]
    drawn = step.draws().sum(draw => draw.volume_ul)
    for draw in step.draws() {
      edit from = tubes[draw.tube - 1]
      from.volume -= draw.volume_ul
      expect draw.volume_ul >= limits.min_draw_ul and from.volume >= from.residue
      expect from.has_strength(source.top, source.bottom)
    }

    if step is :run(run) {
      test = bench.tests[run.test - 1]
      expect drawn >= test.volume_ul
      expect source.has_strength(nat(test.strength.numerator), nat(test.strength.denominator))
      done.push(run.test)
    } else {
      volume = drawn + step.diluent_ul()
      expect step.diluent_ul() >= limits.min_draw_ul and volume <= limits.tube_capacity_ul
      (top, bottom) = (source.top.mul(nat(drawn)), source.bottom.mul(nat(volume)))
      tubes.push(ModelTube { volume, residue: limits.tube_residue_ul, top, bottom })
    }
  }

  for made in bench.tubes.size + 1..=tubes.size {
    expect plan.steps.any(step => step.draws().any(draw => draw.tube == made))
  }

  if not runs_in_order { done.sort() }  // Work that's under way may come before earlier tests.
  expect done == planned(plan)
  after = for_a_retest(tubes, limits.min_draw_ul)
  expect after >= min(before, bench.reserve_ul)
  after
}

import random
import ./testing/fixtures { dilution, portion, tube, usual_bench }
import ./testing/generators { random_bench }
import ./plan
import ./steps { Dilution }
import ./strength

// Does something that takes a tube's number, and nothing that the plan needs.
fn interrupt(edit rng: random.Rng, edit bench: Bench) {
  match rng.below(3) {
    0 => bench.receive(1 + rng.below(500))
    1 => bench.perform(portion(1, 10))
    else => bench.perform(dilution(1, 10, 90))
  }
}

// Returns the steps that could be done now, without their tubes' numbers. Tubes of one strength
// stay in order, which is all that `remaining` knows of them. plan.tests tries the other orders.
fn ready(steps: [Step], bench: Bench) -> List<Step> {
  var found = List<Step>(), strengths = Set<strength.Strength?>()
  for step in steps {
    if step is :dilution(made) {
      if not strengths.has(made.strength) {
        found.push(:dilution(Dilution { ..made, new_tube: none }))
      }

      strengths.add(made.strength)
    } else {
      found.push(step)
    }
  }

  found.filter(step => step.draws().all(draw => draw.tube <= bench.tubes.size))
}

test "what's left of a plan works, in any order and whatever is done in between" (seed: u32) {
  var rng = random.new(seed)
  usual = random_bench(edit rng, most_tests: 8)
  var bench = usual_bench(500, [tube(5_000, 10_007)] + usual.tubes, usual.tests)
  bench.receive(plan.shortfall_ul(bench) + 1)

  var left = plan.for_bench(bench).steps
  while not left.is_empty() {
    var count: Int = left.size
    if rng.below(3) == 0 {
      interrupt(edit rng, edit bench)
    } else {
      bench.perform(rng.choice(ready(left, bench)) else panic("the first step is always ready"))
      count -= 1
    }

    left = remaining(left, bench)
    expect left.size == count and bench.is_covered_by(left, bench.pending_tests())
  }
}

test "a dilution that turns out to be void is still to do, in the next tube" {
  tests: List<bench.Test> = [fixtures.needs(100, 10)]
  planned = plan.for_bench(usual_bench(500, [fixtures.bottle(5_000)], tests)).steps
  voided = usual_bench(500, [fixtures.bottle(5_000), bench.void_tube(:tube)], tests)
  expect remaining(planned, voided).map(step => fixtures.describe(step))
    == ["15 of #1 + 135 -> #3 at 1/10", "100 of #3 -> test 1"]
}

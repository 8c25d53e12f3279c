// Works out what's left of a plan, from the sample as it now stands. The caller has to rehearse the
// result, since a spill or another step may have taken what it needs.
import ./bench { Bench }
import ./steps { Step }

// Returns the runs of tests that are still pending, and the dilutions that those still need. New
// tubes have the numbers that they'd get now.
pub fn remaining(planned: [Step], bench: Bench) -> List<Step> {
  pending = bench.pending_tests()
  var numbers = made_so_far(planned, bench), drawn_on = Set<Int>(), to_do = List<Step>()
  for step in reverse planned {
    is_needed = if step is :run(run) {
      pending.has(run.test)
    } else {
      step.new_tube() is some(tube) and drawn_on.has(tube) and not numbers.has(tube)
    }

    if not is_needed { continue }
    for draw in step.draws() { drawn_on.add(draw.tube) }
    to_do.push(step)
  }

  to_do.reverse()
  for at, tube in to_do.filter_map(step => step.new_tube()) {
    numbers[tube] = bench.tubes.size + 1 + at
  }

  to_do.map(step => step.renumbered(numbers))
}

// For each of the plan's new tubes that has been made, gives the number that it got. They're known
// by their strengths, since a bottle or other work may have taken a number in between.
fn made_so_far(planned: [Step], bench: Bench) -> Map<Int, Int> {
  var numbers = Map<Int, Int>()
  var to_make = planned.filter_map(step => {
    if step is :dilution(dilution) { (try dilution.new_tube, try dilution.strength) } else { none }
  })

  (first_new, _) = to_make.first() else return numbers
  for tube in first_new..=bench.tubes.size {
    if bench.tubes[tube - 1].is_void { continue }
    at = to_make.find_where(((_, strength)) => strength == bench.tubes[tube - 1].strength)
      else continue
    numbers[to_make.remove(at).0] = tube
  }

  numbers
}

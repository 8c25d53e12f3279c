// Works out what's left of a plan, from the sample as it now stands. The caller has to rehearse the
// result, since a spill or another step may have taken what it needs.
import ./bench { Bench }
import ./steps { Draw, Step }
import ./twins

// Rewrites the plan so that it still works once `recorded` has been done on `before`. An analyst
// may make its tubes in any order, and may mix up those that are made just alike.
pub fn in_line_with(recorded: Step, take planned: List<Step>, before: Bench) -> List<Step> {
  numbered_for(before, starting_with(recorded, with_twins_swapped(recorded, planned, before)))
}

// If `recorded` is one of the plan's steps but for which tubes it draws on, swaps those tubes'
// uses, so long as the plan then still works.
fn with_twins_swapped(recorded: Step, take planned: List<Step>, before: Bench) -> List<Step> {
  if planned.any(step => pours_the_same(step, recorded)) { return planned }

  swapped = twins.swapped_for(recorded, planned, before) else return planned
  if before.after(numbered_for(before, swapped)) is none { planned } else { swapped }
}

// If `recorded` is one of the plan's dilutions, moves that one to the front.
fn starting_with(recorded: Step, take planned: List<Step>) -> List<Step> {
  var reordered = planned
  if recorded is :dilution(_)
      and reordered.find_where(step => pours_the_same(step, recorded)) is some(at) {
    first = reordered.remove(at)
    reordered.insert(0, first)
  }

  reordered
}

// An analyst may list the draws in another order.
fn pours_the_same(one: Step, other: Step) -> Bool {
  one.diluent_ul() == other.diluent_ul()
    and one.test() == other.test()
    and sorted_draws(one) == sorted_draws(other)
}

fn sorted_draws(step: Step) -> List<Draw> {
  step.draws().sorted_by(draw => (draw.tube, draw.volume_ul))
}

// Returns the runs of tests that are still pending, and the dilutions that those still need. New
// tubes have the numbers that they'd get now.
pub fn remaining(planned: [Step], bench: Bench) -> List<Step> {
  pending = bench.pending_tests()
  numbers = made_so_far(planned, bench)
  var drawn_on = Set<Int>(), to_do = List<Step>()
  for step in reverse planned {
    is_needed = if step is :run(run) {
      pending.has(run.test)
    } else {
      step.new_tube() is some(tube) and drawn_on.has(tube) and not numbers.has(tube)
    }

    if not is_needed { continue }
    for draw in step.draws() { drawn_on.add(draw.tube) }
    to_do.push(step)
  }

  to_do.reverse()
  numbered_for(bench, to_do, numbers)
}

// `made` has the numbers of the plan's tubes that already exist.
fn numbered_for(bench: Bench, to_do: [Step], take made: Map<Int, Int> = Map()) -> List<Step> {
  var numbers = made
  for at, tube in to_do.filter_map(step => step.new_tube()) {
    numbers[tube] = bench.tubes.size + 1 + at
  }

  to_do.map(step => step.renumbered(numbers))
}

// For each of the plan's new tubes that has been made, gives the number that it got. They're known
// by their strengths, since a bottle or other work may have taken a number in between. Of several
// with one strength, `starting_with` has put the right one first.
fn made_so_far(planned: [Step], bench: Bench) -> Map<Int, Int> {
  var numbers = Map<Int, Int>()
  var to_make = planned.filter_map(step => {
    if step is :dilution(dilution) { (try dilution.new_tube, try dilution.strength) } else { none }
  })

  (first_new, _) = to_make.first() else return numbers
  for tube in first_new..=bench.tubes.size {
    if bench.tubes[tube - 1].is_void { continue }
    at = to_make.find_where(((_, strength)) => strength == bench.tubes[tube - 1].strength)
      else continue
    numbers[to_make.remove(at).0] = tube
  }

  numbers
}

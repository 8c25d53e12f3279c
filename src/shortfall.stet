// Sizes the bottle that would cover a plan's waiting tests and the reserve, and tries it out.
import ./bench { Bench, retestable, runs }
import ./course { Ending, Outset }
import ./layout { Job }
import ./measures { Volume }
import ./progress
import ./search
import ./steps { Step }

pub spec fn has_whole_reserve(bench: Bench) -> Bool {
  retestable(bench.tubes, bench.limits) >= bench.reserve_ul
}

pub fn with_bottle(bench: Bench, volume_ul: Int) -> Bench? {
  var after = copy bench
  after.receive(try Volume.of(volume_ul))
  after
}

// Older tubes are drawn on first, and hold the reserve first. So a new bottle has to hold just what
// they leave unmet, above its own residue. That's often more once the plan's steps have been done,
// since the tests that waited can no longer share its dilutions.
pub fn bottle_for(bench: Bench, outset: Outset, ending: Ending) -> Int {
  claim result >= 0
    and (result == 0) == (has_whole_reserve(bench) and ending.waiting.tests.is_empty())
  claim if result > 0 {
    with_bottle(bench, result) is some(supplied)
      and has_whole_reserve(supplied)
      and any steps: [Step] {
        supplied.after(steps) is not none
          and every test in ending.course.tests { runs(steps, test) }
          and every test in ending.waiting.tests { runs(steps, test) }
      }
  }

  // It's enough with the plan's own steps done first.
  claim if result > 0 {
    with_bottle(bench, result) is some(supplied) and is_enough(supplied, ending)
  }

  missing = bench.reserve_missing()
  if missing == 0 and ending.waiting.tests.is_empty() { return 0 }

  // It also covers planning them all at once, unless that would ask for a test beyond the limits.
  var for_tests = ending.lacking_ul()
  if outset.makeable.tests.all(test => ending.reaches(test)) {
    for_tests = max(for_tests, outset.lacking_ul())
  }

  for_reserve = if missing > 0 { max(missing, bench.limits.min_draw_ul) } else { 0 }
  volume_ul = for_tests + for_reserve + bench.limits.bottle_residue_ul
  supplied = with_bottle(bench, volume_ul) else panic("the shortfall isn't a bottle's volume")
  if not is_enough(supplied, ending) { panic("the shortfall wouldn't be enough") }

  volume_ul
}

fn is_enough(supplied: Bench, ending: Ending) -> Bool {
  steps = steps_once_supplied(supplied, ending)
  supplied.reserve_missing() == 0
    and supplied.is_covered_by(steps, ending.course.tests + ending.waiting.tests)
}

fn steps_once_supplied(supplied: Bench, ending: Ending) -> List<Step> {
  first = progress.remaining(ending.course.steps, supplied)
  left = supplied.after(first) else panic("a new bottle spoils the work under way")
  tests = ending.waiting.tests
  first + search.best_layout(Job(left), tests).steps(tests, left.tubes.size + 1)
}

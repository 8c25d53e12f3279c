// Decides which plan is under way: what's kept at each change to a sample, and when that stands.
//
// An analyst may be working from a printout, and the search may not find the rest of its own plan
// again once part is done. So the steps that were last kept stand for as long as they still work,
// and other tests are planned on what they leave.
import ./bench { Bench, is_pending, spare_in }
import ./course { Course, Ending, Outset, choose, or_cheaper, topped_up }
import ./layout { Job, is_in_stock, needed_for }
import ./measures { Volume }
import ./progress
import ./shortfall { bottle_for }
import ./steps { Step }
import ./strength { Strength }

// ## What's kept at a change

// A spill, a release, a move and new limits leave the kept steps as they are.
pub type Change = step(Step) | bottle(Volume) | new_test | cancel | void_or_correction

// `change` took the sample from `before` to `after`. Returns the steps to save in place of `kept`,
// or none if there's nothing to save.
pub fn kept_after(change: Change, before: Bench, after: Bench, kept: [Step]) -> List<Step>? {
  match change {
    :step(step) => progress.in_line_with(step, ending_for(before, kept).course.steps, before)
    :bottle(volume_ul) => steps_if_made_up_by(volume_ul, before, kept)
    :new_test => replacement(after, kept, :more_tests)

    // The search may do worse without a dilution that was for a test which has now ended, so the
    // plan is kept. But if other tests were waiting, they're free to take that one's place.
    :cancel => or_better(after, steps_if_none_wait(before, kept) else kept)
    :void_or_correction =>
      steps_if_none_wait(after, or_better(after, try steps_if_none_wait(before, kept)))
  }
}

fn ending_for(bench: Bench, kept: [Step]) -> Ending { choose(bench, outset_for(Job(bench), kept)) }

fn steps_if_none_wait(bench: Bench, kept: [Step]) -> List<Step>? {
  ending = ending_for(bench, kept)
  if ending.waiting.tests.is_empty() { ending.course.steps } else { none }
}

// A bottle that makes up the shortfall was sized for the plan's steps, which may have been printed.
fn steps_if_made_up_by(volume_ul: Volume, bench: Bench, kept: [Step]) -> List<Step>? {
  outset = outset_for(Job(bench), kept)
  ending = choose(bench, outset)
  if 0 < bottle_for(bench, outset, ending) <= volume_ul { ending.course.steps } else { none }
}

fn or_better(bench: Bench, kept: [Step]) -> List<Step> {
  replacement(bench, kept, :more_tests_or_less_cost) else kept
}

// What another plan has to offer, once the list of pending tests has changed.
type Gain = more_tests | more_tests_or_less_cost

// Returns the steps of a plan that offers it, runs the same tests and calls for no larger a bottle.
fn replacement(bench: Bench, kept: [Step], gain: Gain) -> List<Step>? {
  rest = try rest_of(kept, bench)
  standing = choose(bench, Outset.after(rest, bench))
  if gain == :more_tests and standing.course.runs_all(bench.pending_tests()) { return none }

  afresh = Outset.afresh(Job(bench))
  var other = choose(bench, afresh)
  if not other.course.runs_all(standing.course.tests) {
    other = topped_up(bench, afresh, or_cheaper(standing.course, afresh.job))
  }

  is_better = not standing.course.runs_all(other.course.tests)
    or (gain == :more_tests_or_less_cost and other.course.cost(bench) < standing.course.cost(bench))
  if is_better and other.lacking_ul() <= standing.lacking_ul() { other.course.steps } else { none }
}

// ## When the kept steps stand

// Returns the steps that are still to do, or none if there are none, or they no longer work.
pub fn rest_of(kept: [Step], bench: Bench) -> Course? {
  claim if result is some(rest) { bench.is_covered_by(rest.steps, rest.tests) }

  steps = progress.remaining(kept, bench)
  if steps.is_empty() { return none }

  tests = steps.filter_map(step => if step is :run(run) { run.test } else { none })
  if bench.is_covered_by(steps, tests) { Course { steps, tests } } else { none }
}

// Work under way only gives way if it leaves a test out, though there's a tube ready for each.
// Neither way of being ready covers the other. Tubes of their own may each be just large enough,
// and one ample tube may have to serve several tests. Rule 14 in NOTES.md asks for the first, and
// the claim of `for_bench` about tests that are in stock asks for the second.
pub fn outset_for(job: Job, kept: [Step]) -> Outset {
  claim every test in result.makeable.tests { is_pending(test, job.bench.tests) }
  claim if rest_of(kept, job.bench) is some(rest) {
    result.settled == rest or result.has_enough_for(job.bench.pending_tests())
  }

  claim if is_in_stock(job.bench.pending_tests(), job.bench) {
    result.has_enough_for(job.bench.pending_tests())
  }

  pending = job.bench.pending_tests()
  rest = rest_of(kept, job.bench) else return Outset.afresh(job)
  carrying_on = Outset.after(rest, job.bench)
  if not carrying_on.has_enough_for(pending)
      and (have_own_tubes(pending, job.bench) or have_ample_tubes(pending, job.bench)) {
    afresh = Outset.afresh(job)
    if afresh.has_enough_for(pending) { return afresh }
  }

  carrying_on
}

// Whether each test can be given a tube of its own. That's so if the tubes that could serve it are
// as many as the tests that need at least as much of that strength.
fn have_own_tubes(tests: [Int], bench: Bench) -> Bool {
  (free, wanted) = (bench.free(), tests.map(test => bench.tests[test - 1]))
  tubes = List.filled_by(free.size, at => (bench.tubes[at].strength, free[at]))
  wanted.all(test => {
    tubes.count(((strength, free_ul)) => strength == test.strength and free_ul >= test.volume_ul)
      >= wanted.count(
        rival => rival.strength == test.strength and rival.volume_ul >= test.volume_ul
      )
  })
}

// Whether each test has a tube that could give as much as they all need.
fn have_ample_tubes(tests: [Int], bench: Bench) -> Bool {
  claim if is_in_stock(tests, bench) { result }

  var total_ul = 0
  for at, test in tests {
    invariant total_ul == needed_for(tests[..at], bench)

    total_ul += max(bench.tests[test - 1].volume_ul, bench.limits.min_draw_ul)
  }

  tests.all(test => has_free(bench, bench.tests[test - 1].strength, total_ul))
}

fn has_free(bench: Bench, strength: Strength, volume_ul: Int) -> Bool {
  claim every tube in bench.tubes {
    if tube.strength == strength
        and spare_in(tube, bench) >= volume_ul >= bench.limits.min_draw_ul {
      result
    }
  }

  for at, free_ul in bench.free() {
    if bench.tubes[at].strength == strength and free_ul >= volume_ul { return true }
  }

  false
}

// Plans how to cover a sample's pending tests, and says how much more material that would take.
//
// The search only proposes. Each answer is rehearsed under the Bench's rules before it's returned.
//
// `under_way` is the plan that was last kept, as it is at each step. An analyst may be working from
// a printout of it, and the search may not find the rest of its own plan again once part is done.
// So it stands for as long as it still works, and other tests are planned on what it leaves.
import json { Json }
import ./bench { Bench, is_pending, runs, spare_in }
import ./course { Course, Outset, choose, or_cheaper, topped_up }
import ./layout { Job, is_in_stock, needed_for }
import ./progress
import ./search
import ./shortfall { bottle_for, has_whole_reserve, with_bottle }
import ./steps { Step }
import ./strength { Strength }

pub type Outlook =
  | planned        // The plan's steps run it.
  | crowded_out    // There's enough for it, but not after the earlier tests.
  | short          // There isn't enough for it, even by itself.
  | beyond_limits  // No exact way to make it was found, so more material wouldn't help.

pub data TestOutlook { test: Int, outlook: Outlook }

pub data Plan is Json {
  tests: List<TestOutlook>,
  // The size of a further bottle that would cover the tests and the reserve. 0 if none is needed.
  shortfall_ul: Int,
  steps: List<Step>,
}

pub fn Plan.leaves_a_test_waiting(self) -> Bool {
  @tests.any(shown => shown.outlook is :crowded_out | :short)
}

// ## Terms for the claims

pub spec fn falls_short(bench: Bench, plan: Plan) -> Bool {
  not has_whole_reserve(bench) or any shown in plan.tests { shown.outlook is :crowded_out | :short }
}

// ## Plans

pub fn for_bench(bench: Bench, under_way: [Step] = []) -> Plan {
  claim result.tests.map(shown => shown.test) == bench.pending_tests()
  claim bench.after(result.steps) is not none
  claim every shown in result.tests {
    if shown.outlook == :planned { runs(result.steps, shown.test) }
  }

  // There's a shortfall just when the reserve isn't whole, or a test waits for material.
  claim result.shortfall_ul >= 0 and (result.shortfall_ul > 0) == falls_short(bench, result)

  // With a bottle of that size the reserve is whole, and the rules allow some steps that run every
  // test that isn't beyond the limits.
  claim if result.shortfall_ul > 0 {
    with_bottle(bench, result.shortfall_ul) is some(supplied)
      and has_whole_reserve(supplied)
      and any steps: [Step] {
        supplied.after(steps) is not none and every shown in result.tests {
          shown.outlook == :beyond_limits or runs(steps, shown.test)
        }
      }
  }

  // No test is called short while a tube can spare what it needs. And if that's so of all the
  // tests together, then they're all planned.
  claim every shown in result.tests {
    if is_in_stock([shown.test], bench) { shown.outlook != :short }
  }

  claim if is_in_stock(bench.pending_tests(), bench) {
    every shown in result.tests { shown.outlook == :planned }
  }

  // While the rest of the plan under way works, each test that it runs stays planned.
  claim if rest_of(under_way, bench) is some(rest) {
    every shown in result.tests {
      if rest.tests.has(shown.test) { shown.outlook == :planned }
    }
  }

  job = Job(bench)
  outset = outset_for(job, under_way)
  ending = choose(bench, outset)
  tests = bench.pending_tests().map(test => {
    outlook: Outlook = if ending.course.tests.has(test) {
      :planned
    } else if not ending.waiting.tests.has(test) {
      :beyond_limits
    } else if search.best_layout(job, [test]).is_complete() {
      :crowded_out
    } else {
      :short
    }

    TestOutlook { test, outlook }
  })

  // A test waits for material just when it could still be made after the plan's steps.
  prove every shown in tests {
    (shown.outlook is :crowded_out | :short) == ending.waiting.tests.has(shown.test)
  }

  prove every test in ending.waiting.tests {
    any shown in tests { shown.test == test }
  }

  prove if not ending.waiting.tests.is_empty() {
    any shown in tests { shown.test == ending.waiting.tests[0] }
  }

  prove if not ending.waiting.tests.is_empty() {
    any shown in tests { shown.outlook is :crowded_out | :short }
  }

  Plan { tests, shortfall_ul: bottle_for(bench, outset, ending), steps: ending.course.steps }
}

// These two return parts of the plan, without the work of the rest.

pub fn steps_for(bench: Bench, under_way: [Step]) -> List<Step> {
  choose(bench, outset_for(Job(bench), under_way)).course.steps
}

pub fn shortfall_ul(bench: Bench, under_way: [Step] = []) -> Int {
  claim if for_bench(bench, under_way) returns plan { result == plan.shortfall_ul }

  outset = outset_for(Job(bench), under_way)
  bottle_for(bench, outset, choose(bench, outset))
}

// ## When the plan under way changes
// Each of these returns the steps to keep in its place, or none if it stays as it is.

// A bottle that makes up the shortfall was sized for the plan's steps, which may have been printed.
pub fn kept_for_bottle(before: Bench, under_way: [Step], volume_ul: Int) -> List<Step>? {
  outset = outset_for(Job(before), under_way)
  ending = choose(before, outset)
  if 0 < bottle_for(before, outset, ending) <= volume_ul { ending.course.steps } else { none }
}

// What another plan has to offer, once the list of pending tests has changed.
pub type Gain = more_tests | more_tests_or_less_cost

// It also has to run the same tests, and call for no larger a bottle.
pub fn replacement(bench: Bench, under_way: [Step], gain: Gain) -> List<Step>? {
  rest = try rest_of(under_way, bench)
  kept = choose(bench, Outset.after(rest, bench))
  if gain == :more_tests and kept.course.runs_all(bench.pending_tests()) { return none }

  afresh = Outset.afresh(Job(bench))
  var other = choose(bench, afresh)
  if not other.course.runs_all(kept.course.tests) {
    other = topped_up(bench, afresh, or_cheaper(kept.course, afresh.job))
  }

  is_better = not kept.course.runs_all(other.course.tests)
    or (gain == :more_tests_or_less_cost and other.course.cost(bench) < kept.course.cost(bench))
  if is_better and other.lacking_ul() <= kept.lacking_ul() { other.course.steps } else { none }
}

// Work under way only gives way if it leaves a test out, though there's a tube ready for each.
// Neither way of being ready covers the other. Tubes of their own may each be just large enough,
// and one ample tube may have to serve several tests. Rule 15 in NOTES.md asks for the first, and
// the claim of `for_bench` about tests that are in stock asks for the second.
fn outset_for(job: Job, under_way: [Step]) -> Outset {
  claim every test in result.makeable.tests { is_pending(test, job.bench.tests) }
  claim if rest_of(under_way, job.bench) is some(kept) {
    result.settled == kept or result.has_enough_for(job.bench.pending_tests())
  }

  claim if is_in_stock(job.bench.pending_tests(), job.bench) {
    result.has_enough_for(job.bench.pending_tests())
  }

  pending = job.bench.pending_tests()
  rest = rest_of(under_way, job.bench) else return Outset.afresh(job)
  carrying_on = Outset.after(rest, job.bench)
  if not carrying_on.has_enough_for(pending)
      and (have_own_tubes(pending, job.bench) or have_ample_tubes(pending, job.bench)) {
    afresh = Outset.afresh(job)
    if afresh.has_enough_for(pending) { return afresh }
  }

  carrying_on
}

// Whether each test can be given a tube of its own. That's so if the tubes that could serve it are
// as many as the tests that need at least as much of that strength.
fn have_own_tubes(tests: [Int], bench: Bench) -> Bool {
  (free, wanted) = (bench.free(), tests.map(test => bench.tests[test - 1]))
  tubes = List.filled_by(free.size, at => (bench.tubes[at].strength, free[at]))
  wanted.all(test => {
    tubes.count(((strength, free_ul)) => strength == test.strength and free_ul >= test.volume_ul)
      >= wanted.count(
        rival => rival.strength == test.strength and rival.volume_ul >= test.volume_ul
      )
  })
}

// Whether each test has a tube that could give as much as they all need.
fn have_ample_tubes(tests: [Int], bench: Bench) -> Bool {
  claim if is_in_stock(tests, bench) { result }

  var total_ul = 0
  for at, test in tests {
    invariant total_ul == needed_for(tests[..at], bench)

    total_ul += max(bench.tests[test - 1].volume_ul, bench.limits.min_draw_ul)
  }

  tests.all(test => has_free(bench, bench.tests[test - 1].strength, total_ul))
}

fn has_free(bench: Bench, strength: Strength, volume_ul: Int) -> Bool {
  claim every tube in bench.tubes {
    if tube.strength == strength
        and spare_in(tube, bench) >= volume_ul >= bench.limits.min_draw_ul {
      result
    }
  }

  for at, free_ul in bench.free() {
    if bench.tubes[at].strength == strength and free_ul >= volume_ul { return true }
  }

  false
}

// Returns the steps that are still to do, or none if there are none, or they no longer work.
fn rest_of(under_way: [Step], bench: Bench) -> Course? {
  claim if result is some(rest) { bench.is_covered_by(rest.steps, rest.tests) }

  steps = progress.remaining(under_way, bench)
  if steps.is_empty() { return none }

  tests = steps.filter_map(step => if step is :run(run) { run.test } else { none })
  if bench.is_covered_by(steps, tests) { Course { steps, tests } } else { none }
}

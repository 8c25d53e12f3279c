// Plans how to cover a sample's pending tests, and says how much more material that would take.
//
// The search only proposes. Each answer is rehearsed under the Bench's rules before it's returned.
import json { Json }
import ./bench { Bench }
import ./layout { Job, Layout }
import ./measures { Volume }
import ./search
import ./steps { Step }

pub type Outlook =
  | planned        // The plan's steps run it.
  | crowded_out    // There's enough for it, but not after the earlier tests.
  | short          // There isn't enough for it, even by itself.
  | beyond_limits  // No exact way to make it was found, so more material wouldn't help.

pub data TestOutlook { test: Int, outlook: Outlook }

pub data Plan is Json {
  tests: List<TestOutlook>,
  // The size of a further bottle that would cover the tests and the reserve. 0 if none is needed.
  shortfall_ul: Int,
  steps: List<Step>,
}

pub fn for_bench(bench: Bench) -> Plan {
  job = Job(bench)
  makeable = makeable_tests(job)
  covered = earliest_that_fit(job, makeable.tests, layout => layout.is_complete())
  steps = covered.layout.steps(covered.tests, bench.tubes.size + 1)
  if not bench.is_covered_by(steps, covered.tests) { panic("the plan breaks a rule") }

  tests = bench.pending_tests().map(test => {
    outlook: Outlook = if covered.tests.has(test) {
      :planned
    } else if not makeable.tests.has(test) {
      :beyond_limits
    } else if search.best_layout(job, [test]).is_complete() {
      :crowded_out
    } else {
      :short
    }

    TestOutlook { test, outlook }
  })

  Plan { tests, shortfall_ul: bottle_for(bench, makeable), steps }
}

// The same as the plan's, without the work of choosing among the tests.
pub fn shortfall_ul(bench: Bench) -> Int { bottle_for(bench, makeable_tests(Job(bench))) }

data Selection { tests: List<Int>, layout: Layout }

// The pending tests that could be run if there were no end of neat product.
fn makeable_tests(job: Job) -> Selection {
  candidates =
    job.bench.pending_tests().filter(test => search.best_layout(job, [test]).unmakeable_ul == 0)
  earliest_that_fit(job, candidates, layout => layout.unmakeable_ul == 0)
}

// Takes all of the tests if it can. Otherwise it takes them in order, and skips any that won't fit
// beside those it has.
fn earliest_that_fit(job: Job, tests: [Int], fits: fn(Layout) -> Bool) -> Selection {
  whole = search.best_layout(job, tests)
  if fits(whole) { return Selection { tests: copy tests, layout: whole } }

  var chosen = Selection { tests: [], layout: Layout {} }
  for test in tests {
    more = chosen.tests + [test]
    layout = search.best_layout(job, more)
    if fits(layout) { chosen = Selection { tests: more, layout } }
  }

  chosen
}

// Older tubes are drawn on first, and hold the reserve first. So a new bottle has to hold just what
// they leave unmet, above its own residue.
fn bottle_for(bench: Bench, wanted: Selection) -> Int {
  missing = bench.reserve_missing()
  if missing == 0 and wanted.layout.is_complete() { return 0 }

  for_reserve = if missing > 0 { max(missing, bench.limits.min_draw_ul) } else { 0 }
  volume_ul = wanted.layout.lacking_ul + for_reserve + bench.limits.bottle_residue_ul
  if not is_enough(bench, volume_ul, wanted.tests) { panic("the shortfall wouldn't be enough") }
  volume_ul
}

fn is_enough(bench: Bench, bottle_ul: Volume, tests: [Int]) -> Bool {
  var after = copy bench
  after.receive(bottle_ul)
  layout = search.best_layout(Job(after), tests)
  after.reserve_missing() == 0
    and layout.is_complete()
    and after.is_covered_by(layout.steps(tests, after.tubes.size + 1), tests)
}

// Plans how to cover a sample's pending tests, and says how much more material that would take.
//
// The search only proposes. Each answer is rehearsed under the Bench's rules before it's returned.
//
// `under_way` is the plan that stood when the last step was recorded. The search may not find the
// rest of its own plan again once part of it is done, and with a bottle that's just large enough,
// that would mean asking the client for more. So that plan stands for as long as it still works,
// unless the search finds one that's plainly better.
import json { Json }
import ./bench { Bench }
import ./layout { Job, Layout }
import ./measures { Volume }
import ./search
import ./steps { Step }

pub type Outlook =
  | planned        // The plan's steps run it.
  | crowded_out    // There's enough for it, but not after the earlier tests.
  | short          // There isn't enough for it, even by itself.
  | beyond_limits  // No exact way to make it was found, so more material wouldn't help.

pub data TestOutlook { test: Int, outlook: Outlook }

pub data Plan is Json {
  tests: List<TestOutlook>,
  // The size of a further bottle that would cover the tests and the reserve. 0 if none is needed.
  shortfall_ul: Int,
  steps: List<Step>,
}

pub fn for_bench(bench: Bench, under_way: [Step] = []) -> Plan {
  claim bench.after(result.steps) is not none
  claim every shown in result.tests {
    if shown.outlook == :planned {
      any step in result.steps { step is :run(run) and run.test == shown.test }
    }
  }

  job = Job(bench)
  outset = Outset(job, under_way)
  covered = choose(bench, outset)
  tests = bench.pending_tests().map(test => {
    outlook: Outlook = if covered.tests.has(test) {
      :planned
    } else if not outset.makeable.tests.has(test) {
      :beyond_limits
    } else if search.best_layout(job, [test]).is_complete() {
      :crowded_out
    } else {
      :short
    }

    TestOutlook { test, outlook }
  })

  Plan { tests, shortfall_ul: bottle_for(bench, outset), steps: covered.steps }
}

// These two return parts of the plan, without the work of the rest.

pub fn steps_for(bench: Bench, under_way: [Step]) -> List<Step> {
  choose(bench, Outset(Job(bench), under_way)).steps
}

pub fn shortfall_ul(bench: Bench, under_way: [Step] = []) -> Int {
  bottle_for(bench, Outset(Job(bench), under_way))
}

// Some steps, and the tests that they run.
data Course { steps: List<Step> = [], tests: List<Int> = [] }

fn Course.runs_all(self, tests: [Int]) -> Bool { tests.all(test => @tests.has(test)) }

// Less is better: more tests, then less neat product, and then fewer steps.
fn Course.cost(self, bench: Bench) -> (Int, Int, Int) {
  neat_ul = @steps.sum(step => step.draws().sum(draw => {
    is_neat = bench.tubes.get(draw.tube - 1) is some(tube) and tube.strength.is_neat()
    if is_neat { draw.volume_ul } else { 0 }
  }))

  (-@tests.size, neat_ul, @steps.size)
}

// What the search starts from.
data Outset {
  settled: Course,  // The plan begins with this, whatever the search finds.
  job: Job,         // The sample as that leaves it.
  makeable: Selection,
  rest: Course?,  // Work under way, which the search may better.
}

// If the work under way runs a test that the search would leave out, however much product there
// was, then no fresh plan can replace it. So the other tests are planned on what it leaves.
fn Outset.new(job: Job, under_way: [Step]) -> Outset {
  makeable = makeable_tests(job)
  rest = rest_of(under_way, job.bench)
  if rest is some(kept) and not kept.tests.all(test => makeable.tests.has(test)) {
    later = Job(job.bench.after(kept.steps) else panic("rest_of rehearsed these steps"))
    return Outset { settled: kept, makeable: makeable_tests(later), job: later, rest: none }
  }

  Outset { settled: Course {}, job, makeable, rest }
}

// Returns the steps that are still to do, or none if they no longer work.
fn rest_of(under_way: [Step], bench: Bench) -> Course? {
  claim if result is some(rest) { bench.is_covered_by(rest.steps, rest.tests) }

  pending = bench.pending_tests()
  steps = renumbered(under_way, bench).filter(step => match step {
    :portion(_) => false
    :dilution(dilution) => dilution.new_tube is some(number) and number > bench.tubes.size
    :run(run) => pending.has(run.test)
  })

  tests = steps.filter_map(step => if step is :run(run) { run.test } else { none })
  if bench.is_covered_by(steps, tests) { Course { steps, tests } } else { none }
}

// A bottle that has arrived since the steps were planned may have a number that they gave a new
// tube.
fn renumbered(planned: [Step], bench: Bench) -> List<Step> {
  var steps = copy planned
  for at, tube in bench.tubes {
    if tube.container == :bottle
        and steps.any(step => step is :dilution(dilution) and dilution.new_tube == at + 1) {
      steps = steps.map(step => step.skipping(at + 1))
    }
  }

  steps
}

fn choose(bench: Bench, outset: Outset) -> Course {
  claim outset.rest == result or bench.is_covered_by(result.steps, result.tests)

  Outset { settled, job, makeable, rest } = outset
  found = earliest_that_fit(job, makeable.tests, layout => layout.is_complete())
  fresh = Course {
    steps: settled.steps + found.layout.steps(found.tests, job.bench.tubes.size + 1),
    tests: settled.tests + found.tests,
  }

  if not bench.is_covered_by(fresh.steps, fresh.tests) { panic("the plan breaks a rule") }

  kept = rest else return fresh
  if fresh.runs_all(kept.tests) and fresh.cost(bench) < kept.cost(bench) { fresh } else { kept }
}

data Selection { tests: List<Int>, layout: Layout }

// The pending tests that could be run if there were no end of neat product.
fn makeable_tests(job: Job) -> Selection {
  candidates =
    job.bench.pending_tests().filter(test => search.best_layout(job, [test]).unmakeable_ul == 0)
  earliest_that_fit(job, candidates, layout => layout.unmakeable_ul == 0)
}

// Takes all of the tests if it can. Otherwise it takes them in order, and skips any that won't fit
// beside those it has.
fn earliest_that_fit(job: Job, tests: [Int], fits: fn(Layout) -> Bool) -> Selection {
  whole = search.best_layout(job, tests)
  if fits(whole) { return Selection { tests: copy tests, layout: whole } }

  var chosen = Selection { tests: [], layout: Layout {} }
  for test in tests {
    more = chosen.tests + [test]
    layout = search.best_layout(job, more)
    if fits(layout) { chosen = Selection { tests: more, layout } }
  }

  chosen
}

// Older tubes are drawn on first, and hold the reserve first. So a new bottle has to hold just what
// they leave unmet, above its own residue.
fn bottle_for(bench: Bench, outset: Outset) -> Int {
  (wanted, rest) = (outset.makeable, outset.rest)
  missing = bench.reserve_missing()
  is_covered = wanted.layout.is_complete() or (rest is some(kept) and kept.runs_all(wanted.tests))
  if missing == 0 and is_covered { return 0 }

  for_reserve = if missing > 0 { max(missing, bench.limits.min_draw_ul) } else { 0 }
  volume_ul = wanted.layout.lacking_ul() + for_reserve + bench.limits.bottle_residue_ul
  if not is_enough(bench, volume_ul, outset.settled, wanted.tests) {
    panic("the shortfall wouldn't be enough")
  }

  volume_ul
}

fn is_enough(bench: Bench, bottle_ul: Volume, settled: Course, tests: [Int]) -> Bool {
  var after = copy bench
  after.receive(bottle_ul)
  first = renumbered(settled.steps, after)
  left = after.after(first) else return false
  layout = search.best_layout(Job(left), tests)
  after.reserve_missing() == 0
    and layout.is_complete()
    and after.is_covered_by(first + layout.steps(tests, left.tubes.size + 1), settled.tests + tests)
}

// Plans how to cover a sample's pending tests, and says how much more material that would take.
//
// The search only proposes. Each answer is rehearsed under the Bench's rules before it's returned.
//
// `under_way` is the plan that was kept at the last step, cancel or correction. The search may not
// find the rest of its own plan again once part of it is done, and with a bottle that's just large
// enough, that would mean asking the client for more. So that plan stands for as long as it still
// works, unless the search finds one that's plainly better.
import json { Json }
import ./bench { Bench, is_pending, is_rising, retestable, runs }
import ./layout { Job, Layout, is_in_stock }
import ./measures { Volume }
import ./progress
import ./search
import ./steps { Step }

pub type Outlook =
  | planned        // The plan's steps run it.
  | crowded_out    // There's enough for it, but not after the earlier tests.
  | short          // There isn't enough for it, even by itself.
  | beyond_limits  // No exact way to make it was found, so more material wouldn't help.

pub data TestOutlook { test: Int, outlook: Outlook }

pub data Plan is Json {
  tests: List<TestOutlook>,
  // The size of a further bottle that would cover the tests and the reserve. 0 if none is needed.
  shortfall_ul: Int,
  steps: List<Step>,
}

pub fn Plan.leaves_a_test_waiting(self) -> Bool {
  @tests.any(shown => shown.outlook is :crowded_out | :short)
}

// ## Terms for the claims

spec fn has_whole_reserve(bench: Bench) -> Bool {
  retestable(bench.tubes, bench.limits) >= bench.reserve_ul
}

pub spec fn falls_short(bench: Bench, plan: Plan) -> Bool {
  not has_whole_reserve(bench) or any shown in plan.tests { shown.outlook is :crowded_out | :short }
}

fn with_bottle(bench: Bench, volume_ul: Int) -> Bench? {
  var after = copy bench
  after.receive(try Volume.of(volume_ul))
  after
}

// ## Plans

pub fn for_bench(bench: Bench, under_way: [Step] = []) -> Plan {
  claim result.tests.map(shown => shown.test) == bench.pending_tests()
  claim bench.after(result.steps) is not none
  claim every shown in result.tests {
    if shown.outlook == :planned { runs(result.steps, shown.test) }
  }

  // There's a shortfall just when the reserve isn't whole, or a test waits for material.
  claim result.shortfall_ul >= 0 and (result.shortfall_ul > 0) == falls_short(bench, result)

  // With a bottle of that size the reserve is whole, and the rules allow some steps that run every
  // test that isn't beyond the limits.
  claim if result.shortfall_ul > 0 {
    with_bottle(bench, result.shortfall_ul) is some(supplied)
      and has_whole_reserve(supplied)
      and any steps: [Step] {
        supplied.after(steps) is not none and every shown in result.tests {
          shown.outlook == :beyond_limits or runs(steps, shown.test)
        }
      }
  }

  // No test is called short while a tube can spare what it needs. And if that's so of all the
  // tests together, then they're all planned.
  claim every shown in result.tests {
    if is_in_stock([shown.test], bench) { shown.outlook != :short }
  }

  claim if is_in_stock(bench.pending_tests(), bench) {
    every shown in result.tests { shown.outlook == :planned }
  }

  // While the rest of the plan under way works, each test that it runs stays planned.
  claim if rest_of(under_way, bench) is some(rest) {
    every shown in result.tests {
      if rest.tests.has(shown.test) { shown.outlook == :planned }
    }
  }

  job = Job(bench)
  outset = Outset(job, under_way)
  covered = choose(bench, outset)
  tests = bench.pending_tests().map(test => {
    outlook: Outlook = if covered.tests.has(test) {
      :planned
    } else if not outset.makeable.tests.has(test) {
      :beyond_limits
    } else if search.best_layout(job, [test]).is_complete() {
      :crowded_out
    } else {
      :short
    }

    TestOutlook { test, outlook }
  })

  // A test waits for material just when it could be made, and the course leaves it out.
  prove every shown in tests {
    (shown.outlook is :crowded_out | :short)
      == (outset.makeable.tests.has(shown.test) and not covered.tests.has(shown.test))
  }

  prove every test in outset.makeable.tests {
    any shown in tests { shown.test == test }
  }

  Plan { tests, shortfall_ul: bottle_for(bench, outset, covered), steps: covered.steps }
}

// These two return parts of the plan, without the work of the rest.

pub fn steps_for(bench: Bench, under_way: [Step]) -> List<Step> {
  choose(bench, Outset(Job(bench), under_way)).steps
}

pub fn shortfall_ul(bench: Bench, under_way: [Step] = []) -> Int {
  claim if for_bench(bench, under_way) returns plan { result == plan.shortfall_ul }

  outset = Outset(Job(bench), under_way)
  bottle_for(bench, outset, choose(bench, outset))
}

// Some steps, and the tests that they run.
data Course { steps: List<Step> = [], tests: List<Int> = [] }

fn Course.runs_all(self, tests: [Int]) -> Bool { tests.all(test => @tests.has(test)) }

// The dilutions still come first, and then the runs in the order of their tests.
fn Course.add(edit self, next: Course) {
  @steps.extend(next.steps)
  @steps.sort_by(step => if step is :run(run) { run.test } else { 0 })
  @tests.extend(next.tests)
}

fn Course.done_on(self, bench: Bench) -> Bench {
  bench.after(@steps) else panic("the plan breaks a rule")
}

// Less is better: less neat product, then fewer steps, and then less diluent.
fn Course.cost(self, bench: Bench) -> (Int, Int, Int) {
  neat_ul = @steps.sum(step => step.draws().sum(draw => {
    is_neat = bench.tubes.get(draw.tube - 1) is some(tube) and tube.strength.is_neat()
    if is_neat { draw.volume_ul } else { 0 }
  }))

  (neat_ul, @steps.size, @steps.sum(step => step.diluent_ul()))
}

// What the search starts from.
type Outset {
  settled: Course,      // The plan begins with this, whatever the search finds.
  job: Job,             // The sample as that leaves it.
  makeable: Selection,  // The other tests that are worth planning, or asking for.
  rest: Course?,        // Work under way, which the search may better.
}
  claim is_rising(@makeable.tests)
  claim every test in @makeable.tests { not @settled.tests.has(test) }
  claim if @rest is some(kept) {
    @settled.tests.is_empty() and every test in kept.tests { @makeable.tests.has(test) }
  }

fn Outset.reaches(self, test: Int) -> Bool { @settled.tests.has(test) or @makeable.tests.has(test) }

fn Outset.lacking_ul(self) -> Int { @makeable.layout.lacking_ul() }

// If the work under way runs a test that the search would leave out, however much product there
// was, then no fresh plan can replace it. So the other tests are planned on what it leaves.
fn Outset.new(job: Job, under_way: [Step]) -> Outset {
  claim every test in result.makeable.tests { is_pending(test, job.bench.tests) }
  claim if rest_of(under_way, job.bench) is some(kept) {
    result.rest == kept or (result.settled.tests == kept.tests and result.rest is none)
  }

  claim if is_in_stock(job.bench.pending_tests(), job.bench) {
    result.makeable.layout.is_complete() and result.makeable.tests == job.bench.pending_tests()
  }

  pending = job.bench.pending_tests()
  makeable = makeable_among(job, pending)
  rest = rest_of(under_way, job.bench)
  if rest is some(kept) and not kept.tests.all(test => makeable.tests.has(test)) {
    other = or_cheaper(kept, job)
    settled = if other.should_replace(kept, job, pending) { other } else { kept }
    return Outset.after(settled, job.bench, pending)
  }

  Outset { settled: Course {}, job, makeable, rest }
}

// For those of the wanted tests that `settled` doesn't run.
fn Outset.after(settled: Course, bench: Bench, wanted: [Int]) -> Outset {
  proved require is_rising(wanted)
  claim result.settled == settled and result.rest is none
  claim every test in result.makeable.tests { wanted.has(test) }

  job = Job(settled.done_on(bench))
  makeable = makeable_among(job, wanted.filter(test => not settled.tests.has(test)))
  Outset { settled, job, makeable, rest: none }
}

// Returns the steps that are still to do, or none if there are none, or they no longer work.
fn rest_of(under_way: [Step], bench: Bench) -> Course? {
  claim if result is some(rest) { bench.is_covered_by(rest.steps, rest.tests) }

  steps = progress.remaining(under_way, bench)
  if steps.is_empty() { return none }

  tests = steps.filter_map(step => if step is :run(run) { run.test } else { none })
  if bench.is_covered_by(steps, tests) { Course { steps, tests } } else { none }
}

fn choose(bench: Bench, outset: Outset) -> Course {
  claim bench.is_covered_by(result.steps, result.tests)
  claim every test in result.tests {
    outset.settled.tests.has(test) or outset.makeable.tests.has(test)
  }

  claim result.runs_all(outset.settled.tests)
  claim if outset.rest is some(begun) { result.runs_all(begun.tests) }
  claim if outset.makeable.layout.is_complete() { result.runs_all(outset.makeable.tests) }

  Outset { settled, job, makeable, rest } = outset
  var best = topped_up(what_fits(job, makeable), job, makeable.tests)
  if rest is some(begun) {
    if not best.runs_all(begun.tests) {
      best = topped_up(or_cheaper(begun, job), job, makeable.tests)
    }

    kept = topped_up(begun, job, makeable.tests)
    if not best.should_replace(kept, job, makeable.tests) { best = kept }
  }

  var whole = copy settled
  whole.add(best)
  if not bench.is_covered_by(whole.steps, whole.tests) { panic("the plan breaks a rule") }
  whole
}

// It has to be better, and not call for a larger bottle than the one that may be on its way.
fn Course.should_replace(self, kept: Course, job: Job, wanted: [Int]) -> Bool {
  proved require is_rising(wanted)
  claim if @runs_all(wanted) and not kept.runs_all(wanted) { result }

  is_better =
    not kept.runs_all(@tests) or (@runs_all(kept.tests) and @cost(job.bench) < kept.cost(job.bench))
  if not is_better or @runs_all(wanted) { return is_better }
  Outset.after(self, job.bench, wanted).lacking_ul()
    <= Outset.after(kept, job.bench, wanted).lacking_ul()
}

// Runs all of the tests if there's enough for them, and otherwise the earliest that fit.
fn what_fits(job: Job, wanted: Selection) -> Course {
  proved require is_rising(wanted.tests)
  claim every test in result.tests { wanted.tests.has(test) }
  claim if wanted.layout.is_complete() { result.tests == wanted.tests }

  found = if wanted.layout.is_complete() {
    wanted
  } else {
    earliest_that_fit(job, wanted.tests, layout => layout.is_complete())
  }

  Course { steps: found.layout.steps(found.tests, job.bench.tubes.size + 1), tests: found.tests }
}

// Adds each of the wanted tests that can be run on what the course leaves.
fn topped_up(start: Course, job: Job, wanted: [Int]) -> Course {
  proved require is_rising(wanted)
  claim result.runs_all(start.tests)
  claim every test in result.tests { start.tests.has(test) or wanted.has(test) }

  var course = copy start
  while not course.runs_all(wanted) {
    later = Job(course.done_on(job.bench))
    tests = wanted.filter(test => not course.tests.has(test))
    more = what_fits(later, Selection { layout: search.best_layout(later, tests), tests })
    if more.tests.is_empty() { break }
    course.add(more)
    course = or_cheaper(course, job)
  }

  course
}

// Plans the same tests afresh, if that's better. A dilution may have been sized for a test that has
// since been canceled, or could be shared with one that has been added.
fn or_cheaper(take course: Course, job: Job) -> Course {
  claim result.tests == old course.tests

  tests = course.tests.sorted()
  layout = search.best_layout(job, tests)
  if not layout.is_complete() { return course }

  other = Course { steps: layout.steps(tests, job.bench.tubes.size + 1), tests: course.tests }
  if other.cost(job.bench) < course.cost(job.bench) { other } else { course }
}

data Selection { tests: List<Int>, layout: Layout }

// Those of these pending tests that could be run if there were no end of neat product.
fn makeable_among(job: Job, tests: [Int]) -> Selection {
  proved require is_rising(tests)
  claim is_rising(result.tests) and every test in result.tests { tests.has(test) }
  claim if is_in_stock(tests, job.bench) { result.layout.is_complete() and result.tests == tests }

  prove if is_in_stock(tests, job.bench) {
    every test in tests { is_in_stock([test], job.bench) }
  }

  candidates = tests.filter(test => search.best_layout(job, [test]).unmakeable_ul == 0)
  if candidates.is_empty() { return Selection { tests: [], layout: Layout {} } }

  whole = search.best_layout(job, candidates)
  if whole.unmakeable_ul == 0 { return Selection { tests: candidates, layout: whole } }
  earliest_that_fit(job, candidates, layout => layout.unmakeable_ul == 0)
}

// For tests that don't all fit. It takes them in order, and skips any that won't fit beside those
// it has.
fn earliest_that_fit(job: Job, tests: [Int], fits: fn(Layout) -> Bool) -> Selection {
  proved require is_rising(tests)
  claim is_rising(result.tests) and every test in result.tests { tests.has(test) }

  var chosen = Selection { tests: [], layout: Layout {} }
  for at, test in tests {
    // Each test is later than all that have been taken, so they stay in order.
    invariant is_rising(chosen.tests) and every taken in chosen.tests { tests[..at].has(taken) }

    more = chosen.tests + [test]
    if more.size == tests.size { break }
    layout = search.best_layout(job, more)
    if fits(layout) { chosen = Selection { tests: more, layout } }
  }

  chosen
}

// Older tubes are drawn on first, and hold the reserve first. So a new bottle has to hold just what
// they leave unmet, above its own residue. That's often more once the course has been done, since
// the tests that waited can no longer share its dilutions.
fn bottle_for(bench: Bench, outset: Outset, course: Course) -> Int {
  claim result >= 0
    and (result == 0) == (has_whole_reserve(bench) and course.runs_all(outset.makeable.tests))
  claim if result > 0 {
    with_bottle(bench, result) is some(supplied)
      and has_whole_reserve(supplied)
      and any steps: [Step] {
        supplied.after(steps) is not none
          and every test in outset.settled.tests { runs(steps, test) }
          and every test in outset.makeable.tests { runs(steps, test) }
      }
  }

  // It's also enough for each test that can still be made once the course has been done.
  claim if result > 0 {
    with_bottle(bench, result) is some(supplied)
      and is_enough(supplied, Outset.after(course, bench, outset.makeable.tests))
  }

  missing = bench.reserve_missing()
  if missing == 0 and course.runs_all(outset.makeable.tests) { return 0 }

  (early, late) = (if_supplied_now(outset), Outset.after(course, bench, outset.makeable.tests))
  for_tests = max(early.lacking_ul(), late.lacking_ul())
  for_reserve = if missing > 0 { max(missing, bench.limits.min_draw_ul) } else { 0 }
  volume_ul = for_tests + for_reserve + bench.limits.bottle_residue_ul
  supplied = with_bottle(bench, volume_ul) else panic("the shortfall isn't a bottle's volume")
  if not (is_enough(supplied, early) and is_enough(supplied, late)) {
    panic("the shortfall wouldn't be enough")
  }

  volume_ul
}

// The tests can all be planned afresh, or after the work under way. This picks what lacks less.
fn if_supplied_now(outset: Outset) -> Outset {
  claim every test: Int {
    if outset.reaches(test) { result.reaches(test) }
  }

  wanted = outset.makeable.tests
  carrying_on = Outset.after(outset.rest else return outset, outset.job.bench, wanted)
  is_better =
    wanted.all(test => carrying_on.reaches(test)) and carrying_on.lacking_ul() < outset.lacking_ul()
  if is_better { carrying_on } else { outset }
}

fn is_enough(supplied: Bench, outset: Outset) -> Bool {
  steps = steps_once_supplied(supplied, outset)
  supplied.reserve_missing() == 0
    and supplied.is_covered_by(steps, outset.settled.tests + outset.makeable.tests)
}

fn steps_once_supplied(supplied: Bench, outset: Outset) -> List<Step> {
  first = progress.remaining(outset.settled.steps, supplied)
  left = supplied.after(first) else panic("a new bottle spoils the work under way")
  tests = outset.makeable.tests
  first + search.best_layout(Job(left), tests).steps(tests, left.tubes.size + 1)
}

// Plans how to cover a sample's pending tests, and says how much more material that would take.
//
// The search only proposes. Each answer is rehearsed under the Bench's rules before it's returned.
//
// `under_way` is the plan that was last kept, as it is at each step. An analyst may be working from
// a printout of it, and the search may not find the rest of its own plan again once part is done.
// So it stands for as long as it still works, and other tests are planned on what it leaves.
import json { Json }
import ./bench { Bench, is_pending, is_rising, retestable, runs, spare_in }
import ./layout { Job, Layout, is_in_stock, needed_for }
import ./measures { Volume }
import ./progress
import ./search
import ./steps { Step }
import ./strength { Strength }

pub type Outlook =
  | planned        // The plan's steps run it.
  | crowded_out    // There's enough for it, but not after the earlier tests.
  | short          // There isn't enough for it, even by itself.
  | beyond_limits  // No exact way to make it was found, so more material wouldn't help.

pub data TestOutlook { test: Int, outlook: Outlook }

pub data Plan is Json {
  tests: List<TestOutlook>,
  // The size of a further bottle that would cover the tests and the reserve. 0 if none is needed.
  shortfall_ul: Int,
  steps: List<Step>,
}

pub fn Plan.leaves_a_test_waiting(self) -> Bool {
  @tests.any(shown => shown.outlook is :crowded_out | :short)
}

// ## Terms for the claims

spec fn has_whole_reserve(bench: Bench) -> Bool {
  retestable(bench.tubes, bench.limits) >= bench.reserve_ul
}

pub spec fn falls_short(bench: Bench, plan: Plan) -> Bool {
  not has_whole_reserve(bench) or any shown in plan.tests { shown.outlook is :crowded_out | :short }
}

fn with_bottle(bench: Bench, volume_ul: Int) -> Bench? {
  var after = copy bench
  after.receive(try Volume.of(volume_ul))
  after
}

// ## Plans

pub fn for_bench(bench: Bench, under_way: [Step] = []) -> Plan {
  claim result.tests.map(shown => shown.test) == bench.pending_tests()
  claim bench.after(result.steps) is not none
  claim every shown in result.tests {
    if shown.outlook == :planned { runs(result.steps, shown.test) }
  }

  // There's a shortfall just when the reserve isn't whole, or a test waits for material.
  claim result.shortfall_ul >= 0 and (result.shortfall_ul > 0) == falls_short(bench, result)

  // With a bottle of that size the reserve is whole, and the rules allow some steps that run every
  // test that isn't beyond the limits.
  claim if result.shortfall_ul > 0 {
    with_bottle(bench, result.shortfall_ul) is some(supplied)
      and has_whole_reserve(supplied)
      and any steps: [Step] {
        supplied.after(steps) is not none and every shown in result.tests {
          shown.outlook == :beyond_limits or runs(steps, shown.test)
        }
      }
  }

  // No test is called short while a tube can spare what it needs. And if that's so of all the
  // tests together, then they're all planned.
  claim every shown in result.tests {
    if is_in_stock([shown.test], bench) { shown.outlook != :short }
  }

  claim if is_in_stock(bench.pending_tests(), bench) {
    every shown in result.tests { shown.outlook == :planned }
  }

  // While the rest of the plan under way works, each test that it runs stays planned.
  claim if rest_of(under_way, bench) is some(rest) {
    every shown in result.tests {
      if rest.tests.has(shown.test) { shown.outlook == :planned }
    }
  }

  job = Job(bench)
  outset = Outset(job, under_way)
  ending = choose(bench, outset)
  tests = bench.pending_tests().map(test => {
    outlook: Outlook = if ending.course.tests.has(test) {
      :planned
    } else if not ending.waiting.tests.has(test) {
      :beyond_limits
    } else if search.best_layout(job, [test]).is_complete() {
      :crowded_out
    } else {
      :short
    }

    TestOutlook { test, outlook }
  })

  // A test waits for material just when it could still be made after the plan's steps.
  prove every shown in tests {
    (shown.outlook is :crowded_out | :short) == ending.waiting.tests.has(shown.test)
  }

  prove every test in ending.waiting.tests {
    any shown in tests { shown.test == test }
  }

  prove if not ending.waiting.tests.is_empty() {
    any shown in tests { shown.test == ending.waiting.tests[0] }
  }

  prove if not ending.waiting.tests.is_empty() {
    any shown in tests { shown.outlook is :crowded_out | :short }
  }

  Plan { tests, shortfall_ul: bottle_for(bench, outset, ending), steps: ending.course.steps }
}

// These two return parts of the plan, without the work of the rest.

pub fn steps_for(bench: Bench, under_way: [Step]) -> List<Step> {
  choose(bench, Outset(Job(bench), under_way)).course.steps
}

pub fn shortfall_ul(bench: Bench, under_way: [Step] = []) -> Int {
  claim if for_bench(bench, under_way) returns plan { result == plan.shortfall_ul }

  outset = Outset(Job(bench), under_way)
  bottle_for(bench, outset, choose(bench, outset))
}

// ## When the plan under way changes
// Each of these returns the steps to keep in its place, or none if it stays as it is.

// A bottle that makes up the shortfall was sized for the plan's steps, which may have been printed.
pub fn kept_for_bottle(before: Bench, under_way: [Step], volume_ul: Int) -> List<Step>? {
  outset = Outset(Job(before), under_way)
  ending = choose(before, outset)
  if 0 < bottle_for(before, outset, ending) <= volume_ul { ending.course.steps } else { none }
}

// What another plan has to offer, once the list of pending tests has changed.
pub type Gain = more_tests | more_tests_or_less_cost

// It also has to run the same tests, and call for no larger a bottle.
pub fn replacement(bench: Bench, under_way: [Step], gain: Gain) -> List<Step>? {
  rest = try rest_of(under_way, bench)
  kept = choose(bench, Outset.after(rest, bench))
  if gain == :more_tests and kept.course.runs_all(bench.pending_tests()) { return none }

  afresh = Outset.afresh(Job(bench))
  var other = choose(bench, afresh)
  if not other.course.runs_all(kept.course.tests) {
    other = topped_up(bench, afresh, or_cheaper(kept.course, afresh.job))
  }

  is_better = not kept.course.runs_all(other.course.tests)
    or (gain == :more_tests_or_less_cost and other.course.cost(bench) < kept.course.cost(bench))
  if is_better and other.lacking_ul() <= kept.lacking_ul() { other.course.steps } else { none }
}

// ## Choosing the steps

// Some steps, and the tests that they run.
data Course { steps: List<Step> = [], tests: List<Int> = [] }

fn Course.runs_all(self, tests: [Int]) -> Bool { tests.all(test => @tests.has(test)) }

// The dilutions still come first, and then the runs in the order of their tests.
fn Course.add(edit self, next: Course) {
  @steps.extend(next.steps)
  @steps.sort_by(step => if step is :run(run) { run.test } else { 0 })
  @tests.extend(next.tests)
}

fn Course.done_on(self, bench: Bench) -> Bench {
  bench.after(@steps) else panic("the plan breaks a rule")
}

// Less is better: less neat product, then fewer steps, and then less diluent.
fn Course.cost(self, bench: Bench) -> (Int, Int, Int) {
  neat_ul = @steps.sum(step => step.draws().sum(draw => {
    is_neat = bench.tubes.get(draw.tube - 1) is some(tube) and tube.strength.is_neat()
    if is_neat { draw.volume_ul } else { 0 }
  }))

  (neat_ul, @steps.size, @steps.sum(step => step.diluent_ul()))
}

// What a search starts from.
type Outset {
  settled: Course,      // The plan begins with this, whatever the search finds.
  job: Job,             // The sample as that leaves it.
  makeable: Selection,  // The other tests that are worth planning, or asking for.
}
  claim is_rising(@makeable.tests)
  claim every test in @makeable.tests { not @settled.tests.has(test) }

fn Outset.reaches(self, test: Int) -> Bool { @settled.tests.has(test) or @makeable.tests.has(test) }

fn Outset.has_enough_for(self, tests: [Int]) -> Bool {
  @makeable.layout.is_complete() and tests.all(test => @reaches(test))
}

fn Outset.lacking_ul(self) -> Int { @makeable.layout.lacking_ul() }

// Where a plan ends.
type Ending {
  course: Course,      // All of its steps.
  waiting: Selection,  // The tests that more material would make possible after those.
}
  claim is_rising(@waiting.tests)
  claim every test in @waiting.tests { not @course.tests.has(test) }

// For an outset from which no more tests can be run.
fn Ending.at(outset: Outset) -> Ending {
  Ending { course: outset.settled, waiting: outset.makeable }
}

fn Ending.reaches(self, test: Int) -> Bool { @course.tests.has(test) or @waiting.tests.has(test) }

fn Ending.lacking_ul(self) -> Int { @waiting.layout.lacking_ul() }

// Work under way only gives way if it leaves a test out, though there's a tube ready for each.
// Neither way of being ready covers the other. Tubes of their own may each be just large enough,
// and one ample tube may have to serve several tests. Rule 15 in NOTES.md asks for the first, and
// the claim of `for_bench` about tests that are in stock asks for the second.
fn Outset.new(job: Job, under_way: [Step]) -> Outset {
  claim every test in result.makeable.tests { is_pending(test, job.bench.tests) }
  claim if rest_of(under_way, job.bench) is some(kept) {
    result.settled == kept or result.has_enough_for(job.bench.pending_tests())
  }

  claim if is_in_stock(job.bench.pending_tests(), job.bench) {
    result.has_enough_for(job.bench.pending_tests())
  }

  pending = job.bench.pending_tests()
  rest = rest_of(under_way, job.bench) else return Outset.afresh(job)
  carrying_on = Outset.after(rest, job.bench)
  if not carrying_on.has_enough_for(pending)
      and (have_own_tubes(pending, job.bench) or have_ample_tubes(pending, job.bench)) {
    afresh = Outset.afresh(job)
    if afresh.has_enough_for(pending) { return afresh }
  }

  carrying_on
}

fn Outset.afresh(job: Job) -> Outset {
  claim every test in result.makeable.tests { is_pending(test, job.bench.tests) }
  claim if is_in_stock(job.bench.pending_tests(), job.bench) {
    result.has_enough_for(job.bench.pending_tests())
  }

  Outset { settled: Course {}, job, makeable: makeable_among(job, job.bench.pending_tests()) }
}

fn Outset.after(settled: Course, bench: Bench) -> Outset {
  claim result.settled == settled
  claim every test in result.makeable.tests { is_pending(test, bench.tests) }

  job = Job(settled.done_on(bench))
  others = bench.pending_tests().filter(test => not settled.tests.has(test))
  Outset { settled, job, makeable: makeable_among(job, others) }
}

// Whether each test can be given a tube of its own. That's so if the tubes that could serve it are
// as many as the tests that need at least as much of that strength.
fn have_own_tubes(tests: [Int], bench: Bench) -> Bool {
  (free, wanted) = (bench.free(), tests.map(test => bench.tests[test - 1]))
  tubes = List.filled_by(free.size, at => (bench.tubes[at].strength, free[at]))
  wanted.all(test => {
    tubes.count(((strength, free_ul)) => strength == test.strength and free_ul >= test.volume_ul)
      >= wanted.count(
        rival => rival.strength == test.strength and rival.volume_ul >= test.volume_ul
      )
  })
}

// Whether each test has a tube that could give as much as they all need.
fn have_ample_tubes(tests: [Int], bench: Bench) -> Bool {
  claim if is_in_stock(tests, bench) { result }

  var total_ul = 0
  for at, test in tests {
    invariant total_ul == needed_for(tests[..at], bench)

    total_ul += max(bench.tests[test - 1].volume_ul, bench.limits.min_draw_ul)
  }

  tests.all(test => has_free(bench, bench.tests[test - 1].strength, total_ul))
}

fn has_free(bench: Bench, strength: Strength, volume_ul: Int) -> Bool {
  claim every tube in bench.tubes {
    if tube.strength == strength
        and spare_in(tube, bench) >= volume_ul >= bench.limits.min_draw_ul {
      result
    }
  }

  for at, free_ul in bench.free() {
    if bench.tubes[at].strength == strength and free_ul >= volume_ul { return true }
  }

  false
}

// Returns the steps that are still to do, or none if there are none, or they no longer work.
fn rest_of(under_way: [Step], bench: Bench) -> Course? {
  claim if result is some(rest) { bench.is_covered_by(rest.steps, rest.tests) }

  steps = progress.remaining(under_way, bench)
  if steps.is_empty() { return none }

  tests = steps.filter_map(step => if step is :run(run) { run.test } else { none })
  if bench.is_covered_by(steps, tests) { Course { steps, tests } } else { none }
}

fn choose(bench: Bench, outset: Outset) -> Ending {
  proved require every test in outset.makeable.tests { is_pending(test, bench.tests) }
  claim bench.is_covered_by(result.course.steps, result.course.tests)
  claim every test in result.waiting.tests { is_pending(test, bench.tests) }
  claim result.course.runs_all(outset.settled.tests)
  claim if outset.makeable.layout.is_complete() { result.course.runs_all(outset.makeable.tests) }

  ending = topped_up(bench, outset, what_fits(outset.job, outset.makeable))
  if not bench.is_covered_by(ending.course.steps, ending.course.tests) {
    panic("the plan breaks a rule")
  }

  ending
}

// Settles `start`, and then each test that can be run on what's left. The search that finds no more
// is the very one that's made again after each of the plan's steps, so the plan doesn't change.
fn topped_up(bench: Bench, outset: Outset, start: Course) -> Ending {
  proved require every test in outset.makeable.tests { is_pending(test, bench.tests) }
  claim every test in result.waiting.tests { is_pending(test, bench.tests) }
  claim result.course.runs_all(outset.settled.tests) and result.course.runs_all(start.tests)

  if start.tests.is_empty() { return Ending.at(outset) }

  var course = copy start
  loop {
    var whole = copy outset.settled
    whole.add(course)
    left = Outset.after(whole, bench)
    more = what_fits(left.job, left.makeable)
    if more.tests.is_empty() { return Ending.at(left) }

    course.add(more)
    course = or_cheaper(course, outset.job)
  }
}

// Runs all of the tests if there's enough for them, and otherwise the earliest that fit.
fn what_fits(job: Job, wanted: Selection) -> Course {
  proved require is_rising(wanted.tests)
  claim every test in result.tests { wanted.tests.has(test) }
  claim if wanted.layout.is_complete() { result.tests == wanted.tests }

  found = if wanted.layout.is_complete() {
    wanted
  } else {
    earliest_that_fit(job, wanted.tests, layout => layout.is_complete())
  }

  Course { steps: found.layout.steps(found.tests, job.bench.tubes.size + 1), tests: found.tests }
}

// Plans the same tests afresh, if that's better. A dilution may have been sized for a test that has
// since been canceled, or could be shared with one that has been added.
fn or_cheaper(take course: Course, job: Job) -> Course {
  claim result.tests == old course.tests

  tests = course.tests.sorted()
  layout = search.best_layout(job, tests)
  if not layout.is_complete() { return course }

  other = Course { steps: layout.steps(tests, job.bench.tubes.size + 1), tests: course.tests }
  if other.cost(job.bench) < course.cost(job.bench) { other } else { course }
}

data Selection { tests: List<Int>, layout: Layout }

// Those of these pending tests that could be run if there were no end of neat product.
fn makeable_among(job: Job, tests: [Int]) -> Selection {
  proved require is_rising(tests)
  claim is_rising(result.tests) and every test in result.tests { tests.has(test) }
  claim if is_in_stock(tests, job.bench) { result.layout.is_complete() and result.tests == tests }

  prove if is_in_stock(tests, job.bench) {
    every test in tests { is_in_stock([test], job.bench) }
  }

  candidates = tests.filter(test => search.best_layout(job, [test]).unmakeable_ul == 0)
  if candidates.is_empty() { return Selection { tests: [], layout: Layout {} } }

  whole = search.best_layout(job, candidates)
  if whole.unmakeable_ul == 0 { return Selection { tests: candidates, layout: whole } }
  earliest_that_fit(job, candidates, layout => layout.unmakeable_ul == 0)
}

// For tests that don't all fit. It takes them in order, and skips any that won't fit beside those
// it has.
fn earliest_that_fit(job: Job, tests: [Int], fits: fn(Layout) -> Bool) -> Selection {
  proved require is_rising(tests)
  claim is_rising(result.tests) and every test in result.tests { tests.has(test) }

  var chosen = Selection { tests: [], layout: Layout {} }
  for at, test in tests {
    // Each test is later than all that have been taken, so they stay in order.
    invariant is_rising(chosen.tests) and every taken in chosen.tests { tests[..at].has(taken) }

    more = chosen.tests + [test]
    if more.size == tests.size { break }
    layout = search.best_layout(job, more)
    if fits(layout) { chosen = Selection { tests: more, layout } }
  }

  chosen
}

// Older tubes are drawn on first, and hold the reserve first. So a new bottle has to hold just what
// they leave unmet, above its own residue. That's often more once the plan's steps have been done,
// since the tests that waited can no longer share its dilutions.
fn bottle_for(bench: Bench, outset: Outset, ending: Ending) -> Int {
  claim result >= 0
    and (result == 0) == (has_whole_reserve(bench) and ending.waiting.tests.is_empty())
  claim if result > 0 {
    with_bottle(bench, result) is some(supplied)
      and has_whole_reserve(supplied)
      and any steps: [Step] {
        supplied.after(steps) is not none
          and every test in ending.course.tests { runs(steps, test) }
          and every test in ending.waiting.tests { runs(steps, test) }
      }
  }

  // It's enough with the plan's own steps done first.
  claim if result > 0 {
    with_bottle(bench, result) is some(supplied) and is_enough(supplied, ending)
  }

  missing = bench.reserve_missing()
  if missing == 0 and ending.waiting.tests.is_empty() { return 0 }

  // It also covers planning them all at once, unless that would ask for a test beyond the limits.
  var for_tests = ending.lacking_ul()
  if outset.makeable.tests.all(test => ending.reaches(test)) {
    for_tests = max(for_tests, outset.lacking_ul())
  }

  for_reserve = if missing > 0 { max(missing, bench.limits.min_draw_ul) } else { 0 }
  volume_ul = for_tests + for_reserve + bench.limits.bottle_residue_ul
  supplied = with_bottle(bench, volume_ul) else panic("the shortfall isn't a bottle's volume")
  if not is_enough(supplied, ending) { panic("the shortfall wouldn't be enough") }

  volume_ul
}

fn is_enough(supplied: Bench, ending: Ending) -> Bool {
  steps = steps_once_supplied(supplied, ending)
  supplied.reserve_missing() == 0
    and supplied.is_covered_by(steps, ending.course.tests + ending.waiting.tests)
}

fn steps_once_supplied(supplied: Bench, ending: Ending) -> List<Step> {
  first = progress.remaining(ending.course.steps, supplied)
  left = supplied.after(first) else panic("a new bottle spoils the work under way")
  tests = ending.waiting.tests
  first + search.best_layout(Job(left), tests).steps(tests, left.tubes.size + 1)
}

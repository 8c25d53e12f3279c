// Chooses a plan's steps. From an outset, it settles all the tests that there's enough for, and
// ends with those that have to wait for more material.
import ./bench { Bench, is_pending, is_rising }
import ./layout { Job, Layout, is_in_stock }
import ./search
import ./steps { Step }

// Some steps, and the tests that they run.
pub data Course { steps: List<Step> = [], tests: List<Int> = [] }

pub fn Course.runs_all(self, tests: [Int]) -> Bool { tests.all(test => @tests.has(test)) }

// The dilutions still come first, and then the runs in the order of their tests.
fn Course.add(edit self, next: Course) {
  @steps.extend(next.steps)
  @steps.sort_by(step => if step is :run(run) { run.test } else { 0 })
  @tests.extend(next.tests)
}

pub fn Course.done_on(self, bench: Bench) -> Bench {
  bench.after(@steps) else panic("the plan breaks a rule")
}

// Less is better: less neat product, then fewer steps, and then less diluent.
pub fn Course.cost(self, bench: Bench) -> (Int, Int, Int) {
  neat_ul = @steps.sum(step => step.draws().sum(draw => {
    is_neat = bench.tubes.get(draw.tube - 1) is some(tube) and tube.strength.is_neat()
    if is_neat { draw.volume_ul } else { 0 }
  }))

  (neat_ul, @steps.size, @steps.sum(step => step.diluent_ul()))
}

// Some tests, and the layout that the search found for them.
pub data Selection { tests: List<Int>, layout: Layout }

// What a search starts from.
pub type Outset {
  pub readonly settled: Course,      // The plan begins with this, whatever the search finds.
  pub readonly job: Job,             // The sample as that leaves it.
  pub readonly makeable: Selection,  // The other tests that are worth planning, or asking for.
}
  claim is_rising(@makeable.tests)
  claim every test in @makeable.tests { not @settled.tests.has(test) }

pub fn Outset.reaches(self, test: Int) -> Bool {
  @settled.tests.has(test) or @makeable.tests.has(test)
}

pub fn Outset.has_enough_for(self, tests: [Int]) -> Bool {
  @makeable.layout.is_complete() and tests.all(test => @reaches(test))
}

pub fn Outset.lacking_ul(self) -> Int { @makeable.layout.lacking_ul() }

// Where a plan ends.
pub type Ending {
  pub readonly course: Course,      // All of its steps.
  pub readonly waiting: Selection,  // The tests that more material would make possible after those.
}
  claim is_rising(@waiting.tests)
  claim every test in @waiting.tests { not @course.tests.has(test) }

// For an outset from which no more tests can be run.
fn Ending.at(outset: Outset) -> Ending {
  Ending { course: outset.settled, waiting: outset.makeable }
}

pub fn Ending.reaches(self, test: Int) -> Bool {
  @course.tests.has(test) or @waiting.tests.has(test)
}

pub fn Ending.lacking_ul(self) -> Int { @waiting.layout.lacking_ul() }

pub fn Outset.afresh(job: Job) -> Outset {
  claim every test in result.makeable.tests { is_pending(test, job.bench.tests) }
  claim if is_in_stock(job.bench.pending_tests(), job.bench) {
    result.has_enough_for(job.bench.pending_tests())
  }

  Outset { settled: Course {}, job, makeable: makeable_among(job, job.bench.pending_tests()) }
}

pub fn Outset.after(settled: Course, bench: Bench) -> Outset {
  claim result.settled == settled
  claim every test in result.makeable.tests { is_pending(test, bench.tests) }

  job = Job(settled.done_on(bench))
  others = bench.pending_tests().filter(test => not settled.tests.has(test))
  Outset { settled, job, makeable: makeable_among(job, others) }
}

// ## Choosing the steps

pub fn choose(bench: Bench, outset: Outset) -> Ending {
  proved require every test in outset.makeable.tests { is_pending(test, bench.tests) }
  claim bench.is_covered_by(result.course.steps, result.course.tests)
  claim every test in result.waiting.tests { is_pending(test, bench.tests) }
  claim result.course.runs_all(outset.settled.tests)
  claim if outset.makeable.layout.is_complete() { result.course.runs_all(outset.makeable.tests) }

  ending = topped_up(bench, outset, what_fits(outset.job, outset.makeable))
  if not bench.is_covered_by(ending.course.steps, ending.course.tests) {
    panic("the plan breaks a rule")
  }

  ending
}

// Settles `start`, and then each test that can be run on what's left. The search that finds no more
// is the very one that's made again after each of the plan's steps, so the plan doesn't change.
pub fn topped_up(bench: Bench, outset: Outset, start: Course) -> Ending {
  proved require every test in outset.makeable.tests { is_pending(test, bench.tests) }
  claim every test in result.waiting.tests { is_pending(test, bench.tests) }
  claim result.course.runs_all(outset.settled.tests) and result.course.runs_all(start.tests)

  if start.tests.is_empty() { return Ending.at(outset) }

  var course = copy start
  loop {
    var whole = copy outset.settled
    whole.add(course)
    left = Outset.after(whole, bench)
    more = what_fits(left.job, left.makeable)
    if more.tests.is_empty() { return Ending.at(left) }

    course.add(more)
    course = or_cheaper(course, outset.job)
  }
}

// Runs all of the tests if there's enough for them, and otherwise the earliest that fit.
fn what_fits(job: Job, wanted: Selection) -> Course {
  proved require is_rising(wanted.tests)
  claim every test in result.tests { wanted.tests.has(test) }
  claim if wanted.layout.is_complete() { result.tests == wanted.tests }

  found = if wanted.layout.is_complete() {
    wanted
  } else {
    earliest_that_fit(job, wanted.tests, layout => layout.is_complete())
  }

  Course { steps: found.layout.steps(found.tests, job.bench.tubes.size + 1), tests: found.tests }
}

// Plans the same tests afresh, if that's better. A dilution may have been sized for a test that has
// since been canceled, or could be shared with one that has been added.
pub fn or_cheaper(take course: Course, job: Job) -> Course {
  claim result.tests == old course.tests

  tests = course.tests.sorted()
  layout = search.best_layout(job, tests)
  if not layout.is_complete() { return course }

  other = Course { steps: layout.steps(tests, job.bench.tubes.size + 1), tests: course.tests }
  if other.cost(job.bench) < course.cost(job.bench) { other } else { course }
}

// Those of these pending tests that could be run if there were no end of neat product.
pub fn makeable_among(job: Job, tests: [Int]) -> Selection {
  proved require is_rising(tests)
  claim is_rising(result.tests) and every test in result.tests { tests.has(test) }
  claim if is_in_stock(tests, job.bench) { result.layout.is_complete() and result.tests == tests }

  prove if is_in_stock(tests, job.bench) {
    every test in tests { is_in_stock([test], job.bench) }
  }

  candidates = tests.filter(test => search.best_layout(job, [test]).unmakeable_ul == 0)
  if candidates.is_empty() { return Selection { tests: [], layout: Layout {} } }

  whole = search.best_layout(job, candidates)
  if whole.unmakeable_ul == 0 { return Selection { tests: candidates, layout: whole } }
  earliest_that_fit(job, candidates, layout => layout.unmakeable_ul == 0)
}

// For tests that don't all fit. It takes them in order, and skips any that won't fit beside those
// it has.
fn earliest_that_fit(job: Job, tests: [Int], fits: fn(Layout) -> Bool) -> Selection {
  proved require is_rising(tests)
  claim is_rising(result.tests) and every test in result.tests { tests.has(test) }

  var chosen = Selection { tests: [], layout: Layout {} }
  for at, test in tests {
    // Each test is later than all that have been taken, so they stay in order.
    invariant is_rising(chosen.tests) and every taken in chosen.tests { tests[..at].has(taken) }

    more = chosen.tests + [test]
    if more.size == tests.size { break }
    layout = search.best_layout(job, more)
    if fits(layout) { chosen = Selection { tests: more, layout } }
  }

  chosen
}

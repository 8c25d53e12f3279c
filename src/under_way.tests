import json
import random
import ./measures { Volume }
import ./plan as planner { for_bench, shortfall_ul }
import ./search
import ./strength { neat }
import ./testing/by_hand { follow_by_hand }
import ./testing/fixtures {
  bottle, describe, needs, new_sample, old_stock, portion, tube, usual_bench,
}
import ./testing/generators { random_bench, scarce_bench }
import ./testing/memory_lab { Lab }
import ./testing/plans { done_with, outlooks, planned }

// Follows the plan a step at a time, and plans again after each.
fn Lab.work_through(edit self) {
  loop {
    plan = @plan()
    expect plan.shortfall_ul == 0 and shortfall_ul(@bench, @kept) == 0
    _ = follow_by_hand(@bench, plan)
    @record(plan.steps.first() else return)
    expect @kept == plan.steps
  }
}

test "a bottle that's just large enough lasts until every test is done" {
  var rng = random.new(3)
  for _ in 0..100 {
    var bench = random_bench(edit rng, most_tests: 8)
    if Volume.of(shortfall_ul(bench)) is some(volume_ul) { bench.receive(volume_ul) }
    var lab = Lab { bench }
    lab.work_through()
    expect lab.bench.pending_tests().is_empty()
  }
}

test "a plan that's under way gives way when it no longer works, or wastes product" {
  tests = [needs(300, 10), needs(9_000, 20), needs(900, 3)]
  var lab = Lab { bench: usual_bench(0, [bottle(5_000)], tests) }
  printed = lab.plan()
  lab.record(printed.steps[0])
  expect lab.plan().steps == printed.steps[1..]

  if each(true, false) { lab.bench.spill(2, 1) } else { lab.cancel(2) }
  expect lab.plan() == for_bench(lab.bench)
}

// Once test 1 is canceled, a fresh plan would run test 2 in place of test 3, so it isn't taken.
test "work under way doesn't go on to make a canceled test's dilution" {
  tests = [needs(5_950, 10), needs(900, 1), needs(200, 1), needs(10, 1)]
  var lab = Lab { bench: usual_bench(1_000, [bottle(2_200)], tests) }
  lab.record(lab.plan().steps[3])
  lab.cancel(1)
  expect lab.plan().steps.map(step => describe(step)) == ["200 of #1 -> test 3"]
}

// Returns the tests whose cancel leaves a plan that takes more product than a fresh one would.
fn check_each_cancel(bench: Bench) -> List<Int> {
  var begun = Lab { bench }, costlier = List<Int>()
  if not begun.take_a_step() { return [] }

  for test in begun.bench.pending_tests() {
    var lab = copy begun
    lab.cancel(test)
    (fewer, plan) = (lab.bench, lab.plan())
    _ = follow_by_hand(fewer, plan, runs_in_order: false)

    afresh = search.best_layout(Job(fewer), planned(plan))
    if afresh.is_complete() and Course { steps: plan.steps }.cost(fewer).0 > afresh.neat_ul {
      // The rest has to be of use to the tests that wait.
      frugal = Course { steps: afresh.steps(planned(plan), fewer.tubes.size + 1) }
      expect shortfall_ul(done_with(fewer, plan)) < shortfall_ul(frugal.done_on(fewer))
      costlier.push(test)
    }
  }

  costlier
}

test "whichever test is canceled during the work, no more is spent on it" (seed: u32) {
  var rng = random.new(seed)
  _ = check_each_cancel(scarce_bench(edit rng))
}

// In this sample, test 6 waits for the 1/4 that test 8 would have used.
test "a canceled test's share of a dilution is only kept if that makes the bottle smaller" {
  tests = [(250, 250), (20, 10), (250, 12), (5, 4), (5, 3), (2_000, 4), (20, 75), (5_000, 200)]
  tubes = [bottle(0), bottle(700), bottle(756)]
  bench = usual_bench(500, tubes, tests.map(((volume, factor)) => needs(volume, factor)))
  expect check_each_cancel(bench) == [8]
}

test "no test is left waiting that could be run once the plan is done" (seed: u32) {
  var rng = random.new(seed)
  for _ in 0..10 {
    var lab = Lab { bench: scarce_bench(edit rng) }
    for _ in 0..12 {
      expect planned(for_bench(done_with(lab.bench, lab.plan()))) == []
      match rng.below(4) {
        0 => lab.cancel(rng.choice(lab.bench.pending_tests()) else break)
        1 => lab.receive(210 + rng.below(300))
        2 => {
          volume_ul = 1 + rng.below(50)
          lab.add_test(volume_ul, lab.bench.tubes[rng.below(lab.bench.tubes.size)].strength)
        }
        else => _ = lab.take_a_step()
      }
    }
  }
}

// A sample with just enough for its plan, two steps into that. No test can use tube 2.
fn tight_spot() -> Lab {
  tests = [(20, 2), (20_000, 250), (100, 3)]
  var bench = usual_bench(
    500,
    [bottle(700), tube(5_000, old_stock)],
    tests.map(((volume, factor)) => needs(volume, factor)),
  )
  bench.receive(shortfall_ul(bench))
  var lab = Lab { bench }
  for step in for_bench(bench).steps[..2] { lab.record(step) }
  lab
}

test "a plan stands where a fresh search would ask for more" {
  lab = tight_spot()
  expect shortfall_ul(lab.bench) > 0 and shortfall_ul(lab.bench, lab.kept) == 0
}

test "a plan stands once a portion has been drawn from a tube that it doesn't use" {
  var lab = tight_spot()
  lab.record(portion(2, 100))
  expect shortfall_ul(lab.bench, lab.kept) == 0
}

test "a new test is planned beside work under way, on a tube that the work doesn't use" {
  var lab = tight_spot()
  lab.add_test(100, Strength(1, old_stock))
  plan = lab.plan()
  expect planned(plan) == lab.bench.pending_tests() and plan.shortfall_ul == 0
}

fn with_plan_kept(bench: Bench) -> Lab { Lab { bench, kept: for_bench(bench).steps } }

// There's stock for only two of the first three tests. Once test 1 is canceled, a fresh search
// would give it to test 2, but test 3 is under way.
test "a bottle is enough beside work under way that a fresh search would leave out" {
  tests = [needs(100, old_stock), needs(200, old_stock), needs(each(150, 9_950), 100 * old_stock)]
  var lab = with_plan_kept(usual_bench(0, [bottle(200), tube(255, old_stock)], tests))
  lab.cancel(1)
  lab.add_test(300, neat)
  plan = lab.plan()
  expect outlooks(plan) == [:beyond_limits, :planned, :short] and plan.shortfall_ul == 300 + 200

  lab.receive(plan.shortfall_ul)
  next = lab.plan()
  expect outlooks(next) == [:beyond_limits, :planned, :planned] and next.shortfall_ul == 0
  _ = follow_by_hand(lab.bench, next)
}

test "work that a fresh search would leave out doesn't keep a canceled test's share of a dilution" {
  tests = [
    needs(100, old_stock),
    needs(200, old_stock),
    needs(150, 100 * old_stock),
    needs(100, 10),
    needs(5_000, 10),
  ]
  var lab = with_plan_kept(usual_bench(0, [bottle(1_000), tube(255, old_stock)], tests))
  for test in [1, 5] { lab.cancel(test) }
  plan = lab.plan()
  expect planned(plan) == [3, 4] and Course { steps: plan.steps }.cost(lab.bench).0 == 15
}

// This is what the last version saved at the first step. A fresh plan would take two tubes.
test "a plan that was under way before the upgrade stands" {
  saved = json.decode<List<Step>>(
    `[{"kind":"dilution","draws":[{"tube":1,"volume_ul":333}],"diluent_ul":667,"new_tube":2,"strength":"333/1000"},`
      + `{"kind":"run","draws":[{"tube":2,"volume_ul":100}],"test":1},`
      + `{"kind":"run","draws":[{"tube":1,"volume_ul":50}],"test":2}]`
  )
  var bench = new_sample(3_000, [(100, 333, 1_000), (50, 1, 1)])
  bench.perform(saved[2])
  expect for_bench(bench, saved).steps == saved[..2]
}

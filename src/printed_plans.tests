// An analyst gets a plan once, and records its steps without looking at it again.
import random
import ./bench { Bench }
import ./plan as planner { Plan, for_bench }
import ./testing/by_hand { follow_by_hand }
import ./testing/fixtures {
  bottle, describe, limits_of, needs, new_sample, tests_of, tube, usual_bench,
}
import ./testing/generators { scarce_bench, tight_sample }
import ./testing/memory_lab { Lab }
import ./testing/plans { done_with, outlooks, planned }
import ./under_way { rest_of }

// Records the plan's steps at these positions, and then the bottle that it asked for.
fn check_is_fulfilled_after(bench: Bench, positions: [Int]) {
  var lab = Lab { bench }
  printed = lab.plan()
  for at in positions {
    step = printed.steps[at]
    lab.record(step.renumbered(Map.of_pairs([(step.new_tube() else 0, lab.bench.tubes.size + 1)])))
  }

  if printed.shortfall_ul > 0 { lab.receive(printed.shortfall_ul) }
  expect planned(lab.plan()) == lab.bench.pending_tests() and lab.plan().shortfall_ul == 0
  expect done_with(lab.bench, lab.plan()).pending_tests() == []
}

test "the bottle is enough after four steps of a printed plan" {
  tests = [
    (100, 1, 4),
    (500, 2, 3),
    (10_000, 1, 5_000),
    (2_000, 1, 100),
    (10_000, 7, 200),
    (1_000, 1, 50),
  ]
  check_is_fulfilled_after(new_sample(1_570, tests, limits_of(100, 2_000, 0, 0)), [0, 1, 2, 3])
}

test "the bottle is enough after two steps of a printed plan, in small tubes" {
  tests = [
    (50, 1, 2),
    (400, 1, 100),
    (400, 1, 4),
    (400, 1, 250),
    (400, 1, 50),
    (400, 1, 10),
    (50, 1, 2),
    (400, 1, 50),
    (250, 1, 50),
    (400, 1, 250),
  ]
  check_is_fulfilled_after(new_sample(1_160, tests, limits_of(10, 200, 20, 100)), [0, 1])
}

test "the bottle is enough after one step of a printed plan, where a test takes five tubes in series" {
  tests = [(50, 1, 250), (400, 1, 2), (50, 1, 4)]
  var bench = new_sample(1_315, tests, limits_of(50, 200, 100, 300))
  bench.receive(461)
  check_is_fulfilled_after(bench, [0])
  expect not outlooks(for_bench(bench)).has(:beyond_limits)
}

// The lab's plan has to run what the printed one does, and ask for no more.
fn Lab.check_keeps_to(self, printed: Plan, has_bottle: Bool) {
  (now, pending) = (@plan(), @bench.pending_tests())
  for shown in printed.tests {
    is_due = shown.outlook == :planned or (has_bottle and shown.outlook != :beyond_limits)
    if is_due and pending.has(shown.test) { expect planned(now).has(shown.test) }
  }

  if not has_bottle {
    expect now.shortfall_ul <= printed.shortfall_ul
    expect (now.shortfall_ul > 0) == (printed.shortfall_ul > 0)
  } else if not outlooks(printed).has(:beyond_limits) {
    expect now.shortfall_ul == 0
  }
}

// Gets the plan once, and records the steps at these positions, which are all of them. The bottle
// that it asks for comes after `steps_before_bottle` of those.
fn check_printed_plan(bench: Bench, order: [Int], steps_before_bottle: Int) {
  var lab = Lab { bench }, numbers = Map<Int, Int>(), has_bottle = false
  printed = lab.plan()
  expect order.sorted() == List.filled_by(printed.steps.size, at => at)
  for done in 0..=order.size {
    if done == steps_before_bottle and printed.shortfall_ul > 0 {
      lab.receive(printed.shortfall_ul)
      has_bottle = true
      lab.check_keeps_to(printed, has_bottle)
    }

    step = printed.steps[order.get(done) else return]
    if step.new_tube() is some(number) { numbers[number] = lab.bench.tubes.size + 1 }
    lab.record(step.renumbered(numbers))
    lab.check_keeps_to(printed, has_bottle)
  }
}

// Each step comes after those that make its tubes, and the bottle comes at any point.
fn check_in_any_order(bench: Bench, edit rng: random.Rng) {
  printed = for_bench(bench).steps
  var to_do = List.filled_by(printed.size, at => at), order = List<Int>(), made = Set<Int>()
  steps_before_bottle = printed.size - rng.below(printed.size + 1)
  while not to_do.is_empty() {
    rng.shuffle(edit to_do)
    ready = to_do.find_where(next => {
      printed[next].draws().all(draw => draw.tube <= bench.tubes.size or made.has(draw.tube))
    })

    at = to_do.remove(ready else panic("the earliest step is always ready"))
    if printed[at].new_tube() is some(number) { made.add(number) }
    order.push(at)
  }

  check_printed_plan(bench, order, steps_before_bottle)
}

test "a printed plan loses no test, and its bottle is enough whenever it comes" (seed: u32) {
  var rng = random.new(seed)
  for _ in 0..10 { check_in_any_order(tight_sample(edit rng), edit rng) }
  check_in_any_order(scarce_bench(edit rng), edit rng)
}

test "two tubes of one strength can be made in the other order" {
  tests = [(100, 3, 100), (10_000, 1, 2), (2_000, 1, 4), (1_000, 1, 3), (5_000, 3, 4)]
  enough = new_sample(10_905, tests)
  plan = for_bench(enough)
  expect planned(plan) == enough.pending_tests() and plan.shortfall_ul == 0
  _ = follow_by_hand(enough, plan)
  check_is_fulfilled_after(enough, [0, 2])
  check_is_fulfilled_after(new_sample(2_100, [(12_000, 1, 25), (10_000, 1, 20), (200, 1, 5)]), [
    0, 2,
  ])
}

test "of two tubes that are made alike, either may be the one that was made first" {
  var lab = Lab { bench: new_sample(11_200, [(9_950, 1, 2), (9_000, 1, 2), (950, 1, 2)]) }
  printed = lab.plan()
  swapped = Map.of_pairs([(2, 3), (3, 2)])
  for at in [1, 3] { lab.record(printed.steps[at].renumbered(swapped)) }
  expect rest_of(lab.kept, lab.bench) is not none
  expect lab.plan().steps.map(step => describe(step))
    == ["5000 of #1 + 5000 -> #3 at 1/2", "9950 of #3 -> test 1", "950 of #2 -> test 3"]
}

// More than two of its 17 tubes of 1/12 have to swap their uses.
test "of very many tubes that are made alike, any may be the one that was made first" {
  limits = limits_of(3, 28, 8, 3)
  wanted = [(167, 1, 1), (385, 5, 126), (67, 1, 4), (181, 2, 127), (366, 9, 10), (282, 1, 1)]
  bench = Bench(limits, 70, [bottle(199), tube(183, 8)], tests_of(wanted))
  expect for_bench(bench).steps.count(step => describe(step).ends_with(" at 1/12")) == 17

  order = [
    5, 8, 21, 9, 6, 23, 12, 15, 3, 28, 4, 53, 11, 34, 0, 1, 14, 2, 17, 42, 19, 13, 46, 20, 22, 38,
    16, 39, 47, 49, 52, 55, 36, 32, 35, 27, 33, 10, 29, 18, 26, 7, 25, 24, 45, 30, 40, 31, 50, 43,
    37, 44, 48, 51, 41, 54,
  ]
  check_printed_plan(bench, order, steps_before_bottle: 23)
}

test "a printed plan of many small tubes stands out of order, with its bottle after one step" {
  wanted = [
    (338, 1, 25),
    (208, 1, 100),
    (172, 3, 250),
    (333, 1, 20),
    (339, 3, 100),
    (361, 1, 1),
    (60, 2, 3),
  ]
  var bench = new_sample(1_300, wanted, limits_of(50, 200, 100, 300))
  bench.receive(708)
  order = [
    2, 0, 4, 9, 7, 1, 11, 5, 8, 6, 15, 13, 16, 3, 10, 12, 17, 19, 18, 14, 21, 26, 23, 20, 24, 22,
    28, 25, 27,
  ]
  check_printed_plan(bench, order, steps_before_bottle: 1)
}

test "a printed plan that only draws on stock stands with its runs out of order" {
  tubes = [bottle(0), tube(97, 3), tube(1_753, 5), bottle(700), bottle(200)]
  tests = [(2_000, 40), (50, 5_000), (1_000, 1_000), (250, 75), (20, 125), (5, 500)]
  bench = usual_bench(500, tubes, tests.map(((volume, factor)) => needs(volume, factor)))
  check_printed_plan(bench, [0, 1, 2, 3, 4, 5, 8, 9, 6, 7, 11, 10], steps_before_bottle: 8)
}

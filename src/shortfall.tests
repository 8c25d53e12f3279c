import random
import ./bench { Test, Tube }
import ./course { makeable_among }
import ./measures { Limits }
import ./plan as planner { for_bench, shortfall_ul }
import ./strength { Strength, Term, neat }
import ./testing/by_hand { follow_by_hand }
import ./testing/fixtures { bottle, limits_of, needs, new_sample, tube, usual_bench }
import ./testing/generators { Few, Some, random_bench, random_limits, scarce_bench, small_bench }
import ./testing/memory_lab { Lab }
import ./testing/plans { done_with, outlooks, planned }
import ./under_way { outset_for }

// Returns the shortfall.
fn check_is_enough(bench: Bench, under_way: [Step], extra_ul: Int) -> Int {
  plan = for_bench(bench, under_way)
  is_short = follow_by_hand(bench, plan, under_way.is_empty()) < bench.reserve_ul
    or outlooks(plan).any(outlook => outlook is :crowded_out | :short)
  expect (plan.shortfall_ul > 0) == is_short and shortfall_ul(bench, under_way) == plan.shortfall_ul
  if not is_short { return 0 }

  var lab = Lab { bench, kept: under_way }
  lab.receive(plan.shortfall_ul + extra_ul)
  next = lab.plan()
  expect follow_by_hand(lab.bench, next, under_way.is_empty()) >= bench.reserve_ul
  var needs_a_second_bottle = false
  for at, outlook in outlooks(next) {
    if outlooks(plan)[at] != :beyond_limits {
      expect outlook == :planned
    } else if outlook != :beyond_limits {
      // The bottle alone doesn't make it possible, but what the other tests leave over can.
      with_the_bottle = outset_for(Job(lab.bench), lab.kept)
      expect not with_the_bottle.reaches(next.tests[at].test)
      if outlook != :planned { needs_a_second_bottle = true }
    }
  }

  expect (next.shortfall_ul > 0) == needs_a_second_bottle
  plan.shortfall_ul
}

// Whether this bottle makes the reserve whole, and one search then covers each test that it can.
fn would_do(bench: Bench, tests: [Int], volume_ul: Volume) -> Bool {
  var supplied = copy bench
  supplied.receive(volume_ul)
  supplied.reserve_missing() == 0 and makeable_among(Job(supplied), tests).layout.is_complete()
}

fn check_plan_and_shortfall(bench: Bench, extra_ul: Int) {
  less_ul = Volume.of(check_is_enough(bench, [], extra_ul) - 1) else return
  plan = for_bench(bench)
  waiting = plan.tests.filter(test => test.outlook is :crowded_out | :short).map(test => test.test)
  expect not would_do(bench, bench.pending_tests(), less_ul)
    or not would_do(done_with(bench, plan), waiting, less_ul)
}

data AnyLiquid { volume: Some, part: Few, rest: Some, is_neat: Bool }
type Liquids = List<AnyLiquid> where it.size <= 6

fn AnyLiquid.strength(self) -> Strength {
  if @is_neat { neat } else { Strength(@part, @part + @rest) }
}

test "under any limits, a plan can be followed by hand, and its shortfall is just enough" (
  min_draw: Few,
  residues: (Few, Few),
  spare_capacity: Some,
  reserve: Some,
  stock: Liquids,
  wanted: Liquids,
  extra: Few,
) {
  limits = Limits {
    min_draw_ul: min_draw,
    tube_capacity_ul: residues.0 - 1 + 2 * min_draw + spare_capacity - 1,
    tube_residue_ul: residues.0 - 1,
    bottle_residue_ul: residues.1 - 1,
  }

  tubes = stock.map(liquid => Tube {
    container: if liquid.is_neat { :bottle } else { :tube },
    strength: liquid.strength(),
    volume_ul: liquid.volume,
  })

  tests = wanted.map(liquid => Test { volume_ul: liquid.volume, strength: liquid.strength() })
  check_plan_and_shortfall(Bench(limits, reserve - 1, tubes, tests), extra - 1)
}

test "a usual sample's plan can be followed by hand, and has no test beyond the limits" {
  var rng = random.new(2)
  for _ in 0..100 {
    var bench = random_bench(edit rng, most_tests: 8)
    bench.receive(1 + rng.below(4_000))
    check_plan_and_shortfall(bench, rng.below(30))
    expect not outlooks(for_bench(bench)).has(:beyond_limits)
  }
}

test "a test that was beyond the limits may be planned on what another leaves over" {
  bench = new_sample(1_000, [(1, 1, 3), (1, 1, 12)], limits_of(11, 32, 10, 0))
  var lab = Lab { bench }
  expect outlooks(lab.plan()) == [:short, :beyond_limits]
  lab.receive(check_is_enough(bench, [], 0))
  expect outlooks(lab.plan()) == [:planned, :planned]
}

test "a test that was beyond the limits may need a second bottle, beside what another leaves over" {
  bench = new_sample(1_000, [(1, 5, 6), (1, 5, 16)], limits_of(2, 12, 8, 0))
  var lab = Lab { bench }
  expect outlooks(lab.plan()) == [:short, :beyond_limits]
  lab.receive(check_is_enough(bench, [], 0))
  expect outlooks(lab.plan()) == [:planned, :short] and lab.plan().shortfall_ul == 15
  lab.receive(15)
  expect outlooks(lab.plan()) == [:planned, :planned]
}

// ## While work is under way

fn check_is_enough_at_each_step(bench: Bench) {
  var lab = Lab { bench }
  asked_ul = Volume.of(shortfall_ul(bench)) else return
  loop {
    expect shortfall_ul(lab.bench, lab.kept) <= asked_ul
    var supplied = copy lab
    supplied.receive(asked_ul)

    // It's enough even without the steps that are kept when it arrives.
    for next in [supplied.plan(), for_bench(supplied.bench, lab.kept)] {
      expect next.shortfall_ul == 0 and planned(next) == lab.bench.pending_tests()
      _ = follow_by_hand(supplied.bench, next)
    }

    if not lab.take_a_step() { return }
  }
}

test "the bottle that's asked for is enough, at whichever step of the plan it arrives" (seed: u32) {
  var rng = random.new(seed)
  check_is_enough_at_each_step(scarce_bench(edit rng))
}

test "the bottle is enough where a fresh search partway through would need more" {
  tubes = [bottle(700), tube(122, 2), bottle(308)]
  check_is_enough_at_each_step(usual_bench(500, tubes, [needs(1_000, 20), needs(500, 8)]))
}

test "the bottle is enough where a fresh search would save diluent on stock that others need" {
  tubes = [tube(646, 5), tube(595, 25), bottle(700), bottle(289)]
  tests = [
    (100, 5),
    (250, 125),
    (100, 10),
    (12_000, 50),
    (250, 1),
    (12_000, 500),
    (2_000, 4),
    (250, 500),
  ]
  check_is_enough_at_each_step(
    usual_bench(500, tubes, tests.map(((volume, factor)) => needs(volume, factor)))
  )
}

fn Lab.random_event(edit self, edit rng: random.Rng, stock: Term) {
  match rng.below(11) {
    0..=4 => {
      factor = [1, stock][rng.below(2)] * [1, 2, 3, 4, 5, 6, 8, 10, 12, 24, 60, 120][rng.below(12)]
      @add_test(1 + rng.below(300), Strength(1, factor))
    }
    5..=7 => _ = @take_a_step()
    8 => @cancel(rng.choice(@bench.pending_tests()) else return)
    9 => @receive(1 + rng.below(100))
    else => {
      at = rng.below(@bench.tubes.size)
      if @bench.tubes[at].volume_ul >= 10 { @bench.spill(at + 1, 1 + rng.below(10)) }
    }
  }
}

test "whatever happens during the work, a shortfall means a test is left out, and is enough" (
  seed: u32,
) {
  var rng = random.new(seed)
  (limits, stock) = (random_limits(edit rng), [1, 1_009][rng.below(2)])
  var tubes: List<Tube> = [bottle(rng.below(400))]
  for _ in 0..rng.below(4) {
    tubes.push(tube(1 + rng.below(100), stock * (1 + rng.below(4))))
  }

  var lab = Lab { bench: Bench(limits, rng.below(100), tubes, []) }
  for _ in 0..25 {
    lab.random_event(edit rng, stock)
    _ = check_is_enough(lab.bench, lab.kept, rng.below(2) * rng.below(30))
  }
}

// ## Padded requests
// One search sizes the bottle, but the plan searches again on what the first leaves, and now and
// then gets by with less. No margin is known to hold for every sample. So these samples are fixed,
// and each margin is the smallest that they pass.

// How much can be taken off the bottle before the plan falls short, at once or after its steps.
fn padding_ul(bench: Bench) -> Int {
  plan = for_bench(bench)
  arrivals = [bench, done_with(bench, plan)]
  var enough_ul = plan.shortfall_ul
  while arrivals.all(then => gets_by_with(then, enough_ul - 1)) { enough_ul -= 1 }
  plan.shortfall_ul - enough_ul
}

fn gets_by_with(bench: Bench, bottle_ul: Int) -> Bool {
  with_bottle(bench, bottle_ul) is some(supplied) and for_bench(supplied).shortfall_ul == 0
}

// The total catches a little padding on many requests, which the margin would let through. Padding
// also grows when the plan gets by with less, so what's asked for in all is held too. If a better
// search lowers that, lower it here.
fn check_padding(
  margin_ul: Int,
  total_ul: Int,
  asked_ul: Int,
  sample: fn(edit random.Rng) -> Bench,
) {
  var padded_ul = 0, shortfalls_ul = 0
  for seed in 0..2_000 {
    var rng = random.new(u32(seed))
    bench = sample(edit rng)
    shortfalls_ul += shortfall_ul(bench)
    over_ul = padding_ul(bench)
    padded_ul += over_ul
    expect over_ul <= margin_ul and padded_ul <= total_ul
  }

  expect shortfalls_ul == asked_ul
}

test "a client is asked for hardly more than the plan needs, at once or after its steps" {
  set_time_limit(120s)
  check_padding(margin_ul: 8, total_ul: 79, asked_ul: 1_547_256, rng => scarce_bench(edit rng))
}

test "a client is asked for hardly more than the plan needs, under other limits" {
  set_time_limit(120s)
  check_padding(margin_ul: 12, total_ul: 135, asked_ul: 481_526, rng => small_bench(edit rng))
}

// It's cheaper to give the 1/10 all of the stock than to make it from the 1/4.
test "a request isn't padded where a stock is best used up on the weaker test" {
  bench = usual_bench(500, [bottle(718), tube(287, 2)], [needs(1_100, 10), needs(100, 4)])
  expect shortfall_ul(bench) == 220 and padding_ul(bench) == 0
}

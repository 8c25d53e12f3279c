import big
import error
import random
import ./bench { Test, Tube }
import ./course { Course, makeable_among }
import ./steps
import ./strength { Strength, Term, neat }
import ./under_way { Change, kept_after }
import ./measures
import ./testing/fixtures { bottle, describe, dilution, needs, portion, tube, usual_bench }

fn Plan.outlooks(self) -> List<Outlook> { @tests.map(test => test.outlook) }

fn Plan.planned(self) -> List<Int> {
  @tests.filter(test => test.outlook == :planned).map(test => test.test)
}

// A sample and its plan under way, as the server keeps them.
data Lab { bench: Bench, kept: List<Step> = [] }

fn Lab.plan(self) -> Plan { for_bench(@bench, @kept) }

fn Lab.make(edit self, change: Change, action: fn(edit Bench) fails error.Error) {
  before = copy @bench
  action(edit @bench)
  if kept_after(change, before, @bench, @kept) is some(steps) { @kept = steps }
}

fn Lab.record(edit self, step: Step) { @make(:step(step), bench => bench.perform(step)) }

fn Lab.receive(edit self, volume_ul: measures.Volume) {
  @make(:bottle(volume_ul), bench => bench.receive(volume_ul))
}

fn Lab.add_test(edit self, volume_ul: measures.BenchVolume, strength: Strength) {
  @make(:new_test, bench => bench.add_test(volume_ul, strength))
}

fn Lab.cancel(edit self, test: Int) { @make(:cancel, bench => bench.cancel(test)) }

// Records the plan's first step, or returns false if it has none.
fn Lab.take_a_step(edit self) -> Bool {
  step = copy (@plan().steps.first() else return false)
  @record(step)
  true
}

test "with enough in the bottle, every pending test is planned" {
  var bench = usual_bench(1_000, [bottle(1_565)], [needs(300, 1), needs(9_000, 1), needs(600, 10)])
  bench.cancel(2)
  plan = for_bench(bench)
  expect plan.tests.map(test => test.test) == [1, 3] and plan.outlooks() == [:planned, :planned]
  expect plan.shortfall_ul == 0
  expect plan.steps.map(step => describe(step))
    == ["65 of #1 + 585 -> #2 at 1/10", "300 of #1 -> test 1", "600 of #2 -> test 3"]
}

test "earlier tests come first, and a later one that fits isn't held up" {
  tests = [needs(300, 1), needs(300, 1), needs(501, 1), needs(100, 10_007), needs(200, 1)]
  plan = for_bench(usual_bench(1_000, [bottle(1_700)], tests))
  expect plan.outlooks() == [:planned, :crowded_out, :short, :beyond_limits, :planned]

  // The tests need 1,301 uL, and 500 are free. The new bottle keeps its own residue.
  expect plan.shortfall_ul == 1_301 - 500 + 200
}

test "a test that fits on what the others leave isn't crowded out" {
  tubes = [bottle(700), tube(101, 2), tube(1_004, 25), bottle(217)]
  plan = for_bench(usual_bench(500, tubes, [needs(12_000, 200), needs(100, 200), needs(250, 200)]))
  expect plan.planned() == [1, 2, 3] and plan.shortfall_ul == 0
}

test "nothing is asked for a test that more material wouldn't help" {
  too_many_tubes = needs(1_000_000, 2)
  limits = measures.Limits { ..fixtures.usual_limits, tube_capacity_ul: 1_000 }
  plan = for_bench(Bench(limits, 1_000, [bottle(1_200)], [needs(100, 1_009), too_many_tubes]))
  expect plan.outlooks() == [:beyond_limits, :beyond_limits] and plan.shortfall_ul == 0
}

test "a spilled reserve is a shortfall, while dilutions in stock can still be tested" {
  plan = for_bench(usual_bench(1_000, [bottle(900), tube(500, 10)], [needs(400, 20)]))
  expect plan.outlooks() == [:planned] and plan.shortfall_ul == 300 + 200
  expect for_bench(usual_bench(1_000, [bottle(1_199)])).shortfall_ul == 10 + 200
  expect for_bench(usual_bench(1_000, [bottle(1_200)])).shortfall_ul == 0
}

// ## A plain model
// This follows a plan as an analyst would, and calls none of the program's rules.

data ModelTube { volume: Int, residue: Int, top: big.Nat, bottom: big.Nat }

fn nat(number: Int) -> big.Nat { big.Nat.from_u64(u64(number)) }

fn ModelTube.has_strength(self, top: big.Nat, bottom: big.Nat) -> Bool {
  @top.mul(bottom) == top.mul(@bottom)
}

fn for_a_retest(tubes: [ModelTube], min_draw: Int) -> Int {
  tubes
    .filter(tube => tube.top == tube.bottom and tube.volume - tube.residue >= min_draw)
    .sum(tube => tube.volume - tube.residue)
}

// Returns how much is left for a retest.
fn follow_by_hand(bench: Bench, plan: Plan, runs_in_order: Bool = true) -> Int {
  limits = bench.limits
  var tubes = bench.tubes.map(tube => ModelTube {
    volume: tube.volume_ul,
    residue: if tube.container == :bottle {
      limits.bottle_residue_ul
    } else {
      limits.tube_residue_ul
    },
    top: nat(tube.strength.numerator),
    bottom: nat(tube.strength.denominator),
  })

  before = for_a_retest(tubes, limits.min_draw_ul)

  var done = List<Int>()
  for step in plan.steps {
    source = copy tubes[step.draws()[0].tube - 1]
    drawn = step.draws().sum(draw => draw.volume_ul)
    for draw in step.draws() {
      edit from = tubes[draw.tube - 1]
      from.volume -= draw.volume_ul
      expect draw.volume_ul >= limits.min_draw_ul and from.volume >= from.residue
      expect from.has_strength(source.top, source.bottom)
    }

    if step is :run(run) {
      test = bench.tests[run.test - 1]
      expect drawn >= test.volume_ul
      expect source.has_strength(nat(test.strength.numerator), nat(test.strength.denominator))
      done.push(run.test)
    } else {
      volume = drawn + step.diluent_ul()
      expect step.diluent_ul() >= limits.min_draw_ul and volume <= limits.tube_capacity_ul
      (top, bottom) = (source.top.mul(nat(drawn)), source.bottom.mul(nat(volume)))
      tubes.push(ModelTube { volume, residue: limits.tube_residue_ul, top, bottom })
    }
  }

  for made in bench.tubes.size + 1..=tubes.size {
    expect plan.steps.any(step => step.draws().any(draw => draw.tube == made))
  }

  if not runs_in_order { done.sort() }  // Work that's under way may come before earlier tests.
  expect done == plan.planned()
  after = for_a_retest(tubes, limits.min_draw_ul)
  expect after >= min(before, bench.reserve_ul)
  after
}

// Returns the shortfall.
fn check_is_enough(bench: Bench, under_way: [Step], extra_ul: Int) -> Int {
  plan = for_bench(bench, under_way)
  is_short = follow_by_hand(bench, plan, under_way.is_empty()) < bench.reserve_ul
    or plan.outlooks().any(outlook => outlook is :crowded_out | :short)
  expect (plan.shortfall_ul > 0) == is_short and shortfall_ul(bench, under_way) == plan.shortfall_ul
  if not is_short { return 0 }

  var lab = Lab { bench, kept: under_way }
  lab.receive(plan.shortfall_ul + extra_ul)
  next = lab.plan()
  expect follow_by_hand(lab.bench, next, under_way.is_empty()) >= bench.reserve_ul
  var needs_a_second_bottle = false
  for at, outlook in next.outlooks() {
    if plan.outlooks()[at] != :beyond_limits {
      expect outlook == :planned
    } else if outlook != :beyond_limits {
      // The bottle alone doesn't make it possible, but what the other tests leave over can.
      with_the_bottle = outset_for(Job(lab.bench), lab.kept)
      expect not with_the_bottle.reaches(next.tests[at].test)
      if outlook != :planned { needs_a_second_bottle = true }
    }
  }

  expect (next.shortfall_ul > 0) == needs_a_second_bottle
  plan.shortfall_ul
}

// Whether this bottle makes the reserve whole, and one search then covers each test that it can.
fn would_do(bench: Bench, tests: [Int], volume_ul: measures.Volume) -> Bool {
  var supplied = copy bench
  supplied.receive(volume_ul)
  supplied.reserve_missing() == 0 and makeable_among(Job(supplied), tests).layout.is_complete()
}

fn check_plan_and_shortfall(bench: Bench, extra_ul: Int) {
  less_ul = measures.Volume.of(check_is_enough(bench, [], extra_ul) - 1) else return
  plan = for_bench(bench)
  waiting = plan.tests.filter(test => test.outlook is :crowded_out | :short).map(test => test.test)
  expect not would_do(bench, bench.pending_tests(), less_ul)
    or not would_do(done_with(bench, plan), waiting, less_ul)
}

// Small numbers, so that volumes often meet the limits.
type Few = Int where 1 <= it <= 12
type Some = Int where 1 <= it <= 400
data AnyLiquid { volume: Some, part: Few, rest: Some, is_neat: Bool }
type Liquids = List<AnyLiquid> where it.size <= 6

fn AnyLiquid.strength(self) -> Strength {
  if @is_neat { neat } else { Strength(@part, @part + @rest) }
}

test "under any limits, a plan can be followed by hand, and its shortfall is just enough" (
  min_draw: Few,
  residues: (Few, Few),
  spare_capacity: Some,
  reserve: Some,
  stock: Liquids,
  wanted: Liquids,
  extra: Few,
) {
  limits = measures.Limits {
    min_draw_ul: min_draw,
    tube_capacity_ul: residues.0 - 1 + 2 * min_draw + spare_capacity - 1,
    tube_residue_ul: residues.0 - 1,
    bottle_residue_ul: residues.1 - 1,
  }

  tubes = stock.map(liquid => Tube {
    container: if liquid.is_neat { :bottle } else { :tube },
    strength: liquid.strength(),
    volume_ul: liquid.volume,
  })

  tests = wanted.map(liquid => Test { volume_ul: liquid.volume, strength: liquid.strength() })
  check_plan_and_shortfall(Bench(limits, reserve - 1, tubes, tests), extra - 1)
}

test "a usual sample's plan can be followed by hand, and has no test beyond the limits" {
  var rng = random.new(2)
  for _ in 0..100 {
    var bench = fixtures.random_bench(edit rng, most_tests: 8)
    bench.receive(1 + rng.below(4_000))
    check_plan_and_shortfall(bench, rng.below(30))
    expect not for_bench(bench).outlooks().has(:beyond_limits)
  }
}

// What an analyst draws from the bottle for one test, if they share nothing and give it a tube of
// its own. It's none if one tube won't do.
fn drawn_without_sharing(volume: Int, part: Int, whole: Int) -> Int? {
  given = max(volume, 10)
  if part == whole { return given }

  for drawn in 10..=10_000 {
    total = drawn * whole / part
    if total > 10_000 { return none }
    if drawn * whole % part == 0 and total - drawn >= 10 and total - 50 >= given { return drawn }
  }

  none
}

// Each test is a volume, and the two parts of its strength.
fn check_is_no_worse_than_not_sharing(wanted: [(Int, Int, Int)]) {
  var tests = List<Test>(), drawn = 0
  for (volume_ul, part, whole) in wanted {
    drawn += drawn_without_sharing(volume_ul, part, whole) else continue
    tests.push(Test { volume_ul, strength: Strength(part, whole) })
  }

  plan = for_bench(usual_bench(1_000, [bottle(drawn + 1_000 + 200)], tests))
  expect plan.shortfall_ul == 0 and plan.outlooks().all(outlook => outlook == :planned)
}

test "nothing is asked for if an analyst who shared nothing would have enough" (seed: u32) {
  var rng = random.new(seed)
  check_is_no_worse_than_not_sharing(List.filled_by(1 + rng.below(30), _ => {
    whole = 1 + rng.below([10, 100, 1_000][rng.below(3)])
    volume = 1 + rng.below([30, 1_000, 9_000][rng.below(3)])
    (volume, 1 + rng.below(2) * rng.below(whole), whole)
  }))
}

// The last two can share a 1/10, which takes 2 uL more, and moving either one alone doesn't help.
test "nothing is asked for where sharing a dilution takes more than not sharing" {
  check_is_no_worse_than_not_sharing([
    (271, 7, 8),
    (4, 31, 75),
    (882, 785, 881),
    (7, 1, 2),
    (7_470, 2, 3),
    (436, 341, 377),
    (785, 1, 98),
    (1_686, 4, 445),
  ])
}

// ## A plan that's under way

// Follows the plan a step at a time, and plans again after each.
fn Lab.work_through(edit self) {
  loop {
    plan = @plan()
    expect plan.shortfall_ul == 0 and shortfall_ul(@bench, @kept) == 0
    _ = follow_by_hand(@bench, plan)
    @record(plan.steps.first() else return)
    expect @kept == plan.steps
  }
}

test "a bottle that's just large enough lasts until every test is done" {
  var rng = random.new(3)
  for _ in 0..100 {
    var bench = fixtures.random_bench(edit rng, most_tests: 8)
    if measures.Volume.of(shortfall_ul(bench)) is some(volume_ul) { bench.receive(volume_ul) }
    var lab = Lab { bench }
    lab.work_through()
    expect lab.bench.pending_tests().is_empty()
  }
}

test "a plan that's under way gives way when it no longer works, or wastes product" {
  tests = [needs(300, 10), needs(9_000, 20), needs(900, 3)]
  var lab = Lab { bench: usual_bench(0, [bottle(5_000)], tests) }
  printed = lab.plan()
  lab.record(printed.steps[0])
  expect lab.plan().steps == printed.steps[1..]

  if each(true, false) { lab.bench.spill(2, 1) } else { lab.cancel(2) }
  expect lab.plan() == for_bench(lab.bench)
}

// Once test 1 is canceled, a fresh plan would run test 2 in place of test 3, so it isn't taken.
test "work under way doesn't go on to make a canceled test's dilution" {
  tests = [needs(5_950, 10), needs(900, 1), needs(200, 1), needs(10, 1)]
  var lab = Lab { bench: usual_bench(1_000, [bottle(2_200)], tests) }
  lab.record(lab.plan().steps[3])
  lab.cancel(1)
  expect lab.plan().steps.map(step => describe(step)) == ["200 of #1 -> test 3"]
}

// A usual sample, with anything from none to all of the product that its tests need.
fn scarce_bench(edit rng: random.Rng) -> Bench {
  var bench = fixtures.random_bench(edit rng, most_tests: 8)
  bench.receive(700)  // This holds the reserve.
  bench.receive(200 + rng.below(max(shortfall_ul(bench) - 200, 0) + 1))
  bench
}

// Returns the tests whose cancel leaves a plan that takes more product than a fresh one would.
fn check_each_cancel(bench: Bench) -> List<Int> {
  var begun = Lab { bench }, costlier = List<Int>()
  if not begun.take_a_step() { return [] }

  for test in begun.bench.pending_tests() {
    var lab = copy begun
    lab.cancel(test)
    (fewer, plan) = (lab.bench, lab.plan())
    _ = follow_by_hand(fewer, plan, runs_in_order: false)

    afresh = search.best_layout(Job(fewer), plan.planned())
    if afresh.is_complete() and Course { steps: plan.steps }.cost(fewer).0 > afresh.neat_ul {
      // The rest has to be of use to the tests that wait.
      frugal = Course { steps: afresh.steps(plan.planned(), fewer.tubes.size + 1) }
      expect shortfall_ul(done_with(fewer, plan)) < shortfall_ul(frugal.done_on(fewer))
      costlier.push(test)
    }
  }

  costlier
}

test "whichever test is canceled during the work, no more is spent on it" (seed: u32) {
  var rng = random.new(seed)
  _ = check_each_cancel(scarce_bench(edit rng))
}

// In this sample, test 6 waits for the 1/4 that test 8 would have used.
test "a canceled test's share of a dilution is only kept if that makes the bottle smaller" {
  tests = [(250, 250), (20, 10), (250, 12), (5, 4), (5, 3), (2_000, 4), (20, 75), (5_000, 200)]
  tubes = [bottle(0), bottle(700), bottle(756)]
  bench = usual_bench(500, tubes, tests.map(((volume, factor)) => needs(volume, factor)))
  expect check_each_cancel(bench) == [8]
}

fn done_with(bench: Bench, plan: Plan) -> Bench {
  bench.after(plan.steps) else panic("the rules refuse the plan")
}

test "no test is left waiting that could be run once the plan is done" (seed: u32) {
  var rng = random.new(seed)
  for _ in 0..10 {
    var lab = Lab { bench: scarce_bench(edit rng) }
    for _ in 0..12 {
      expect for_bench(done_with(lab.bench, lab.plan())).planned() == []
      match rng.below(4) {
        0 => lab.cancel(rng.choice(lab.bench.pending_tests()) else break)
        1 => lab.receive(210 + rng.below(300))
        2 => {
          volume_ul = 1 + rng.below(50)
          lab.add_test(volume_ul, lab.bench.tubes[rng.below(lab.bench.tubes.size)].strength)
        }
        else => _ = lab.take_a_step()
      }
    }
  }
}

fn check_is_enough_at_each_step(bench: Bench) {
  var lab = Lab { bench }
  asked_ul = measures.Volume.of(shortfall_ul(bench)) else return
  loop {
    expect shortfall_ul(lab.bench, lab.kept) <= asked_ul
    var supplied = copy lab
    supplied.receive(asked_ul)

    // It's enough even without the steps that are kept when it arrives.
    for next in [supplied.plan(), for_bench(supplied.bench, lab.kept)] {
      expect next.shortfall_ul == 0 and next.planned() == lab.bench.pending_tests()
      _ = follow_by_hand(supplied.bench, next)
    }

    if not lab.take_a_step() { return }
  }
}

test "the bottle that's asked for is enough, at whichever step of the plan it arrives" (seed: u32) {
  var rng = random.new(seed)
  check_is_enough_at_each_step(scarce_bench(edit rng))
}

test "the bottle is enough where a fresh search partway through would need more" {
  tubes = [bottle(700), tube(122, 2), bottle(308)]
  check_is_enough_at_each_step(usual_bench(500, tubes, [needs(1_000, 20), needs(500, 8)]))
}

test "the bottle is enough where a fresh search would save diluent on stock that others need" {
  tubes = [tube(646, 5), tube(595, 25), bottle(700), bottle(289)]
  tests = [
    (100, 5),
    (250, 125),
    (100, 10),
    (12_000, 50),
    (250, 1),
    (12_000, 500),
    (2_000, 4),
    (250, 500),
  ]
  check_is_enough_at_each_step(
    usual_bench(500, tubes, tests.map(((volume, factor)) => needs(volume, factor)))
  )
}

// A sample with just enough for its plan, two steps into that. No test can use tube 2.
fn tight_spot() -> Lab {
  tests = [(20, 2), (20_000, 250), (100, 3)]
  var bench = usual_bench(
    500,
    [bottle(700), tube(5_000, old_stock)],
    tests.map(((volume, factor)) => needs(volume, factor)),
  )
  bench.receive(shortfall_ul(bench))
  var lab = Lab { bench }
  for step in for_bench(bench).steps[..2] { lab.record(step) }
  lab
}

test "a plan stands where a fresh search would ask for more" {
  lab = tight_spot()
  expect shortfall_ul(lab.bench) > 0 and shortfall_ul(lab.bench, lab.kept) == 0
}

test "a plan stands once a portion has been drawn from a tube that it doesn't use" {
  var lab = tight_spot()
  lab.record(portion(2, 100))
  expect shortfall_ul(lab.bench, lab.kept) == 0
}

test "a new test is planned beside work under way, on a tube that the work doesn't use" {
  var lab = tight_spot()
  lab.add_test(100, Strength(1, old_stock))
  plan = lab.plan()
  expect plan.planned() == lab.bench.pending_tests() and plan.shortfall_ul == 0
}

// A dilution that these limits can't make again, as if it dated from before they changed.
const old_stock = 10_007

fn with_plan_kept(bench: Bench) -> Lab { Lab { bench, kept: for_bench(bench).steps } }

// There's stock for only two of the first three tests. Once test 1 is canceled, a fresh search
// would give it to test 2, but test 3 is under way.
test "a bottle is enough beside work under way that a fresh search would leave out" {
  tests = [needs(100, old_stock), needs(200, old_stock), needs(each(150, 9_950), 100 * old_stock)]
  var lab = with_plan_kept(usual_bench(0, [bottle(200), tube(255, old_stock)], tests))
  lab.cancel(1)
  lab.add_test(300, neat)
  plan = lab.plan()
  expect plan.outlooks() == [:beyond_limits, :planned, :short] and plan.shortfall_ul == 300 + 200

  lab.receive(plan.shortfall_ul)
  next = lab.plan()
  expect next.outlooks() == [:beyond_limits, :planned, :planned] and next.shortfall_ul == 0
  _ = follow_by_hand(lab.bench, next)
}

test "work that a fresh search would leave out doesn't keep a canceled test's share of a dilution" {
  tests = [
    needs(100, old_stock),
    needs(200, old_stock),
    needs(150, 100 * old_stock),
    needs(100, 10),
    needs(5_000, 10),
  ]
  var lab = with_plan_kept(usual_bench(0, [bottle(1_000), tube(255, old_stock)], tests))
  for test in [1, 5] { lab.cancel(test) }
  plan = lab.plan()
  expect plan.planned() == [3, 4] and Course { steps: plan.steps }.cost(lab.bench).0 == 15
}

fn random_limits(edit rng: random.Rng) -> measures.Limits {
  (min_draw, residue) = (1 + rng.below(12), rng.below(12))
  measures.Limits {
    min_draw_ul: min_draw,
    tube_capacity_ul: residue + 2 * min_draw + rng.below(400),
    tube_residue_ul: residue,
    bottle_residue_ul: rng.below(12),
  }
}

fn Lab.random_event(edit self, edit rng: random.Rng, stock: Term) {
  match rng.below(11) {
    0..=4 => {
      factor = [1, stock][rng.below(2)] * [1, 2, 3, 4, 5, 6, 8, 10, 12, 24, 60, 120][rng.below(12)]
      @add_test(1 + rng.below(300), Strength(1, factor))
    }
    5..=7 => _ = @take_a_step()
    8 => @cancel(rng.choice(@bench.pending_tests()) else return)
    9 => @receive(1 + rng.below(100))
    else => {
      at = rng.below(@bench.tubes.size)
      if @bench.tubes[at].volume_ul >= 10 { @bench.spill(at + 1, 1 + rng.below(10)) }
    }
  }
}

test "whatever happens during the work, a shortfall means a test is left out, and is enough" (
  seed: u32,
) {
  var rng = random.new(seed)
  (limits, stock) = (random_limits(edit rng), [1, 1_009][rng.below(2)])
  var tubes: List<Tube> = [bottle(rng.below(400))]
  for _ in 0..rng.below(4) {
    tubes.push(tube(1 + rng.below(100), stock * (1 + rng.below(4))))
  }

  var lab = Lab { bench: Bench(limits, rng.below(100), tubes, []) }
  for _ in 0..25 {
    lab.random_event(edit rng, stock)
    _ = check_is_enough(lab.bench, lab.kept, rng.below(2) * rng.below(30))
  }
}

// ## Padded requests
// One search sizes the bottle, but the plan searches again on what the first leaves, and now and
// then gets by with less. No margin is known to hold for every sample. So these samples are fixed,
// and each margin is the smallest that they pass.

// How much can be taken off the bottle before the plan falls short, at once or after its steps.
fn padding_ul(bench: Bench) -> Int {
  plan = for_bench(bench)
  arrivals = [bench, done_with(bench, plan)]
  var enough_ul = plan.shortfall_ul
  while arrivals.all(then => gets_by_with(then, enough_ul - 1)) { enough_ul -= 1 }
  plan.shortfall_ul - enough_ul
}

fn gets_by_with(bench: Bench, bottle_ul: Int) -> Bool {
  with_bottle(bench, bottle_ul) is some(supplied) and for_bench(supplied).shortfall_ul == 0
}

// The total catches a little padding on many requests, which the margin would let through. Padding
// also grows when the plan gets by with less, so what's asked for in all is held too. If a better
// search lowers that, lower it here.
fn check_padding(
  margin_ul: Int,
  total_ul: Int,
  asked_ul: Int,
  sample: fn(edit random.Rng) -> Bench,
) {
  var padded_ul = 0, shortfalls_ul = 0
  for seed in 0..2_000 {
    var rng = random.new(u32(seed))
    bench = sample(edit rng)
    shortfalls_ul += shortfall_ul(bench)
    over_ul = padding_ul(bench)
    padded_ul += over_ul
    expect over_ul <= margin_ul and padded_ul <= total_ul
  }

  expect shortfalls_ul == asked_ul
}

test "a client is asked for hardly more than the plan needs, at once or after its steps" {
  set_time_limit(120s)
  check_padding(margin_ul: 8, total_ul: 79, asked_ul: 1_547_256, rng => scarce_bench(edit rng))
}

fn random_strength(edit rng: random.Rng) -> Strength {
  part = 1 + rng.below(12)
  Strength(part, part + rng.below([1, 20, 400][rng.below(3)]))
}

fn small_bench(edit rng: random.Rng) -> Bench {
  var tubes: List<Tube> = [bottle(rng.below(400))], tests = List<Test>()
  for _ in 0..rng.below(4) { tubes.push(tube(1 + rng.below(400), 1 + rng.below(12))) }
  for _ in 0..=rng.below(6) {
    tests.push(Test { volume_ul: 1 + rng.below(400), strength: random_strength(edit rng) })
  }

  Bench(random_limits(edit rng), rng.below(100), tubes, tests)
}

test "a client is asked for hardly more than the plan needs, under other limits" {
  set_time_limit(120s)
  check_padding(margin_ul: 12, total_ul: 135, asked_ul: 481_526, rng => small_bench(edit rng))
}

// It's cheaper to give the 1/10 all of the stock than to make it from the 1/4.
test "a request isn't padded where a stock is best used up on the weaker test" {
  bench = usual_bench(500, [bottle(718), tube(287, 2)], [needs(1_100, 10), needs(100, 4)])
  expect shortfall_ul(bench) == 220 and padding_ul(bench) == 0
}

// ## Awkward strengths

fn limits_of(min_draw: Int, capacity: Int, in_tube: Int, in_bottle: Int) -> measures.Limits {
  measures.Limits {
    min_draw_ul: min_draw,
    tube_capacity_ul: capacity,
    tube_residue_ul: in_tube,
    bottle_residue_ul: in_bottle,
  }
}

// Each test is a volume, and the two parts of its strength.
fn tests_of(wanted: [(Int, Int, Int)]) -> List<Test> {
  wanted.map(((volume_ul, part, whole)) => Test { volume_ul, strength: Strength(part, whole) })
}

fn new_sample(
  bottle_ul: Int,
  wanted: [(Int, Int, Int)],
  limits: measures.Limits = fixtures.usual_limits,
) -> Bench {
  Bench(limits, 1_000, [bottle(bottle_ul)], tests_of(wanted))
}

// Returns how much undiluted product the plan takes.
fn check_all_planned(bench: Bench) -> Int {
  plan = for_bench(bench)
  expect plan.planned() == bench.pending_tests() and plan.shortfall_ul == 0
  _ = follow_by_hand(bench, plan)
  Course { steps: plan.steps }.cost(bench).0
}

test "a strength of three or four digits doesn't waste the bottle" {
  expect check_all_planned(new_sample(10_000, [(100, 6_667, 10_000), (3_000, 1, 1)])) < 3_354
  expect check_all_planned(new_sample(3_000, [(100, 6_667, 10_000)])) < 354
  expect check_all_planned(new_sample(1_400, [(100, 333, 1_000)])) < 144
}

test "a tube that can only give one draw still serves a test" {
  plan = for_bench(new_sample(3_000, [(5, 1, 2)], limits_of(50, 105, 5, 200)))
  expect plan.steps.map(step => describe(step))
    == ["50 of #1 + 50 -> #2 at 1/2", "50 of #2 -> test 1"]
}

// The least of a source that one tube needs, to give `given` at `part`/`whole` of it.
fn drawn_for_one_tube(given: Int, part: Int, whole: Int, limits: measures.Limits) -> Int? {
  unit = whole / part.gcd(whole)
  for total in (given + limits.tube_residue_ul).round_up(unit)..=limits.tube_capacity_ul by unit {
    drawn = total * part / whole
    if min(drawn, total - drawn) >= limits.min_draw_ul { return drawn }
  }

  none
}

// Tries every first tube that takes up to `most_ul` of the product, under the starting limits.
fn two_tubes_would_do(given: Int, part: Int, whole: Int, most_ul: Int) -> Bool {
  limits = fixtures.usual_limits
  for drawn in max(10, given * part / whole)..=most_ul {
    if given > 9_950 { break }
    for total in drawn + 10..=min(10_000, drawn * whole / part) {
      passed_on = if drawn * whole == total * part {
        given
      } else {
        drawn_for_one_tube(given, part * total, whole * drawn, limits) else continue
      }

      if passed_on + 50 <= total { return true }
    }
  }

  // The two may also stand side by side.
  for first in 10..=min(given - 10, 9_950) {
    one = drawn_for_one_tube(first, part, whole, limits) else break
    if drawn_for_one_tube(given - first, part, whole, limits) is some(other)
        and one + other <= most_ul {
      return true
    }
  }

  false
}

test "a lone test takes under twice the product of the best way through one or two tubes" (
  seed: u32,
) {
  var rng = random.new(seed)
  whole = [100, 1_000, 10_000, 10_000][rng.below(4)]
  (volume, part) = (1 + rng.below([200, 2_000, 20_000][rng.below(3)]), 1 + rng.below(whole - 1))
  bench = new_sample(100_000, [(volume, part, whole)])
  half_ul = if for_bench(bench).steps.is_empty() { 20_000 } else { check_all_planned(bench) / 2 }
  expect not two_tubes_would_do(max(volume, 10), part, whole, half_ul)
}

test "under any limits, a lone test is planned if one tube from the bottle can serve it" (
  min_draw: Some,
  extras: (Few, Some, Few),
  residue: Some,
  volume: Some,
) {
  drawn = min_draw + extras.0 - 1
  total = drawn + min_draw + extras.1 - 1
  capacity = total + extras.2 - 1
  residue_ul = (residue - 1) % (min(capacity - 2 * min_draw, total - min_draw) + 1)
  limits = limits_of(min_draw, capacity, residue_ul, 200)
  _ = check_all_planned(
    new_sample(100_000, [(min(volume, total - residue_ul), drawn, total)], limits)
  )
}

// ## Tubes that are on the bench

test "two portions that are each just enough for one test cover both" {
  var bench = new_sample(1_695, [(200, 1, 1), (195, 1, 1)])
  for volume_ul in [245, 250] { bench.perform(portion(1, volume_ul)) }
  _ = check_all_planned(bench)
  expect for_bench(bench).steps.map(step => describe(step))
    == ["200 of #3 -> test 1", "195 of #2 -> test 2"]
}

test "tests are all planned if each has a tube of its own, however close the fit" (seed: u32) {
  var rng = random.new(seed)
  (limits, reserve_ul) = (random_limits(edit rng), 12 + rng.below(100))
  var tubes = List<Tube>(), tests = List<Test>()
  for _ in 0..=rng.below(12) {
    (volume_ul, factor) = (1 + rng.below(60), [1, 2, old_stock][rng.below(3)])
    free_ul = max(volume_ul, limits.min_draw_ul) + rng.below(2) * rng.below(5)
    tubes.push(tube(free_ul + limits.tube_residue_ul, factor))
    if rng.below(8) > 0 { tests.push(needs(volume_ul, factor)) }
  }

  rng.shuffle(edit tubes)
  tubes.insert(0, bottle(reserve_ul + limits.bottle_residue_ul))
  bench = Bench(limits, reserve_ul, tubes, tests)
  _ = check_all_planned(bench)

  // That's so even if the later tests came once a plan for the others was under way.
  earlier = Bench(limits, reserve_ul, tubes, copy tests[..rng.below(tests.size + 1)])
  expect for_bench(bench, for_bench(earlier).steps).planned() == bench.pending_tests()
}

test "a strength is made from a second stock when the first runs out" {
  var large = new_sample(1_350, [(14_100, 1, 100)])
  large.perform(dilution(1, 100, 900))
  large.perform(dilution(1, 50, 950))
  _ = check_all_planned(large)

  var small = new_sample(1_220, [(440, 1, 100), (680, 1, 100)])
  for diluent_ul in [90, 190] { small.perform(dilution(1, 10, diluent_ul)) }
  _ = check_all_planned(small)
}

// An analyst would make one tube from each stock, and pool them for the run.
test "a test is planned if the stronger stocks together make enough for it" (seed: u32) {
  var rng = random.new(seed)
  var factors: List<Term> = [10, 12, 15, 20, 24, 30, 40, 60], tubes: List<Tube> = [bottle(1_200)]
  var made_ul = 0, tests = List<Test>()
  rng.shuffle(edit factors)
  for factor in factors[..2 + rng.below(4)] {
    (spare_ul, own_test_ul) = (100 + rng.below(700), rng.below(2) * (10 + rng.below(500)))
    tubes.push(tube(spare_ul + own_test_ul + 50, factor))
    if own_test_ul > 0 { tests.push(needs(own_test_ul, factor)) }
    made_ul += spare_ul * 120 / factor - 50
  }

  tests.push(needs(made_ul - rng.below(2) * rng.below(200), 120))
  rng.shuffle(edit tests)
  _ = check_all_planned(usual_bench(1_000, tubes, tests))
}

// ## Working from a printed plan

// Records the plan's steps at these positions, and then the bottle that it asked for.
fn check_is_fulfilled_after(bench: Bench, positions: [Int]) {
  var lab = Lab { bench }
  printed = lab.plan()
  for at in positions {
    step = printed.steps[at]
    lab.record(step.renumbered(Map.of_pairs([(step.new_tube() else 0, lab.bench.tubes.size + 1)])))
  }

  if printed.shortfall_ul > 0 { lab.receive(printed.shortfall_ul) }
  expect lab.plan().planned() == lab.bench.pending_tests() and lab.plan().shortfall_ul == 0
  expect done_with(lab.bench, lab.plan()).pending_tests() == []
}

test "the bottle is enough after four steps of a printed plan" {
  tests = [
    (100, 1, 4),
    (500, 2, 3),
    (10_000, 1, 5_000),
    (2_000, 1, 100),
    (10_000, 7, 200),
    (1_000, 1, 50),
  ]
  check_is_fulfilled_after(new_sample(1_570, tests, limits_of(100, 2_000, 0, 0)), [0, 1, 2, 3])
}

test "the bottle is enough after two steps of a printed plan, in small tubes" {
  tests = [
    (50, 1, 2),
    (400, 1, 100),
    (400, 1, 4),
    (400, 1, 250),
    (400, 1, 50),
    (400, 1, 10),
    (50, 1, 2),
    (400, 1, 50),
    (250, 1, 50),
    (400, 1, 250),
  ]
  check_is_fulfilled_after(new_sample(1_160, tests, limits_of(10, 200, 20, 100)), [0, 1])
}

test "the bottle is enough after one step of a printed plan, where a test takes five tubes in series" {
  tests = [(50, 1, 250), (400, 1, 2), (50, 1, 4)]
  var bench = new_sample(1_315, tests, limits_of(50, 200, 100, 300))
  bench.receive(461)
  check_is_fulfilled_after(bench, [0])
  expect not for_bench(bench).outlooks().has(:beyond_limits)
}

// The lab's plan has to run what the printed one does, and ask for no more.
fn Lab.check_keeps_to(self, printed: Plan, has_bottle: Bool) {
  (now, pending) = (@plan(), @bench.pending_tests())
  for shown in printed.tests {
    is_due = shown.outlook == :planned or (has_bottle and shown.outlook != :beyond_limits)
    if is_due and pending.has(shown.test) { expect now.planned().has(shown.test) }
  }

  if not has_bottle {
    expect now.shortfall_ul <= printed.shortfall_ul
    expect (now.shortfall_ul > 0) == (printed.shortfall_ul > 0)
  } else if not printed.outlooks().has(:beyond_limits) {
    expect now.shortfall_ul == 0
  }
}

// Gets the plan once, and records the steps at these positions, which are all of them. The bottle
// that it asks for comes after `steps_before_bottle` of those.
fn check_printed_plan(bench: Bench, order: [Int], steps_before_bottle: Int) {
  var lab = Lab { bench }, numbers = Map<Int, Int>(), has_bottle = false
  printed = lab.plan()
  expect order.sorted() == List.filled_by(printed.steps.size, at => at)
  for done in 0..=order.size {
    if done == steps_before_bottle and printed.shortfall_ul > 0 {
      lab.receive(printed.shortfall_ul)
      has_bottle = true
      lab.check_keeps_to(printed, has_bottle)
    }

    step = printed.steps[order.get(done) else return]
    if step.new_tube() is some(number) { numbers[number] = lab.bench.tubes.size + 1 }
    lab.record(step.renumbered(numbers))
    lab.check_keeps_to(printed, has_bottle)
  }
}

// Each step comes after those that make its tubes, and the bottle comes at any point.
fn check_in_any_order(bench: Bench, edit rng: random.Rng) {
  printed = for_bench(bench).steps
  var to_do = List.filled_by(printed.size, at => at), order = List<Int>(), made = Set<Int>()
  steps_before_bottle = printed.size - rng.below(printed.size + 1)
  while not to_do.is_empty() {
    rng.shuffle(edit to_do)
    ready = to_do.find_where(next => {
      printed[next].draws().all(draw => draw.tube <= bench.tubes.size or made.has(draw.tube))
    })

    at = to_do.remove(ready else panic("the earliest step is always ready"))
    if printed[at].new_tube() is some(number) { made.add(number) }
    order.push(at)
  }

  check_printed_plan(bench, order, steps_before_bottle)
}

// Its tests often take several tubes of one strength, and it has just enough for them, or less.
fn tight_sample(edit rng: random.Rng) -> Bench {
  limits = [
    fixtures.usual_limits,
    limits_of(100, 2_000, 0, 0),
    limits_of(10, 200, 20, 100),
    limits_of(50, 200, 100, 300),
    random_limits(edit rng),
  ][rng.below(5)]
  tests = List.filled_by(2 + rng.below(6), _ => {
    whole = [2, 3, 4, 5, 10, 20, 25, 50, 100, 250][rng.below(10)]
    (1 + rng.below(2 * limits.tube_capacity_ul), 1 + rng.below(min(whole, 3)), whole)
  })

  var bench = new_sample(1_000 + limits.bottle_residue_ul, tests, limits)
  needed_ul = shortfall_ul(bench) - limits.bottle_residue_ul
  if needed_ul > 0 {
    lacking_ul = rng.below([1, min(needed_ul, 20), needed_ul][rng.below(3)])
    bench.receive(limits.bottle_residue_ul + needed_ul - lacking_ul)
  }

  bench
}

test "a printed plan loses no test, and its bottle is enough whenever it comes" (seed: u32) {
  var rng = random.new(seed)
  for _ in 0..10 { check_in_any_order(tight_sample(edit rng), edit rng) }
  check_in_any_order(scarce_bench(edit rng), edit rng)
}

test "two tubes of one strength can be made in the other order" {
  tests = [(100, 3, 100), (10_000, 1, 2), (2_000, 1, 4), (1_000, 1, 3), (5_000, 3, 4)]
  enough = new_sample(10_905, tests)
  _ = check_all_planned(enough)
  check_is_fulfilled_after(enough, [0, 2])
  check_is_fulfilled_after(new_sample(2_100, [(12_000, 1, 25), (10_000, 1, 20), (200, 1, 5)]), [
    0, 2,
  ])
}

test "of two tubes that are made alike, either may be the one that was made first" {
  var lab = Lab { bench: new_sample(11_200, [(9_950, 1, 2), (9_000, 1, 2), (950, 1, 2)]) }
  printed = lab.plan()
  swapped = Map.of_pairs([(2, 3), (3, 2)])
  for at in [1, 3] { lab.record(printed.steps[at].renumbered(swapped)) }
  expect rest_of(lab.kept, lab.bench) is not none
  expect lab.plan().steps.map(step => describe(step))
    == ["5000 of #1 + 5000 -> #3 at 1/2", "9950 of #3 -> test 1", "950 of #2 -> test 3"]
}

// More than two of its 17 tubes of 1/12 have to swap their uses.
test "of very many tubes that are made alike, any may be the one that was made first" {
  limits = limits_of(3, 28, 8, 3)
  wanted = [(167, 1, 1), (385, 5, 126), (67, 1, 4), (181, 2, 127), (366, 9, 10), (282, 1, 1)]
  bench = Bench(limits, 70, [bottle(199), tube(183, 8)], tests_of(wanted))
  expect for_bench(bench).steps.count(step => describe(step).ends_with(" at 1/12")) == 17

  order = [
    5, 8, 21, 9, 6, 23, 12, 15, 3, 28, 4, 53, 11, 34, 0, 1, 14, 2, 17, 42, 19, 13, 46, 20, 22, 38,
    16, 39, 47, 49, 52, 55, 36, 32, 35, 27, 33, 10, 29, 18, 26, 7, 25, 24, 45, 30, 40, 31, 50, 43,
    37, 44, 48, 51, 41, 54,
  ]
  check_printed_plan(bench, order, steps_before_bottle: 23)
}

test "a printed plan of many small tubes stands out of order, with its bottle after one step" {
  wanted = [
    (338, 1, 25),
    (208, 1, 100),
    (172, 3, 250),
    (333, 1, 20),
    (339, 3, 100),
    (361, 1, 1),
    (60, 2, 3),
  ]
  var bench = new_sample(1_300, wanted, limits_of(50, 200, 100, 300))
  bench.receive(708)
  order = [
    2, 0, 4, 9, 7, 1, 11, 5, 8, 6, 15, 13, 16, 3, 10, 12, 17, 19, 18, 14, 21, 26, 23, 20, 24, 22,
    28, 25, 27,
  ]
  check_printed_plan(bench, order, steps_before_bottle: 1)
}

test "a printed plan that only draws on stock stands with its runs out of order" {
  tubes = [bottle(0), tube(97, 3), tube(1_753, 5), bottle(700), bottle(200)]
  tests = [(2_000, 40), (50, 5_000), (1_000, 1_000), (250, 75), (20, 125), (5, 500)]
  bench = usual_bench(500, tubes, tests.map(((volume, factor)) => needs(volume, factor)))
  check_printed_plan(bench, [0, 1, 2, 3, 4, 5, 8, 9, 6, 7, 11, 10], steps_before_bottle: 8)
}

// A bottle would only help if it came before the first step, which takes the last of the 500 tubes.
test "nothing is asked for a test that the plan's own steps would put beyond the limits" {
  tubes = [bottle(1_260)] + List.filled(499, tube(0, 2))
  plan = for_bench(usual_bench(1_000, tubes, [needs(500, 10), needs(500, 10)]))
  expect plan.outlooks() == [:planned, :beyond_limits] and plan.shortfall_ul == 0
}

// This is what the last version saved at the first step. A fresh plan would take two tubes.
test "a plan that was under way before the upgrade stands" {
  saved = json.decode<List<Step>>(
    `[{"kind":"dilution","draws":[{"tube":1,"volume_ul":333}],"diluent_ul":667,"new_tube":2,"strength":"333/1000"},`
      + `{"kind":"run","draws":[{"tube":2,"volume_ul":100}],"test":1},`
      + `{"kind":"run","draws":[{"tube":1,"volume_ul":50}],"test":2}]`
  )
  var bench = new_sample(3_000, [(100, 333, 1_000), (50, 1, 1)])
  bench.perform(saved[2])
  expect for_bench(bench, saved).steps == saved[..2]
}

test "a test that was beyond the limits may be planned on what another leaves over" {
  bench = new_sample(1_000, [(1, 1, 3), (1, 1, 12)], limits_of(11, 32, 10, 0))
  var lab = Lab { bench }
  expect lab.plan().outlooks() == [:short, :beyond_limits]
  lab.receive(check_is_enough(bench, [], 0))
  expect lab.plan().outlooks() == [:planned, :planned]
}

test "a test that was beyond the limits may need a second bottle, beside what another leaves over" {
  bench = new_sample(1_000, [(1, 5, 6), (1, 5, 16)], limits_of(2, 12, 8, 0))
  var lab = Lab { bench }
  expect lab.plan().outlooks() == [:short, :beyond_limits]
  lab.receive(check_is_enough(bench, [], 0))
  expect lab.plan().outlooks() == [:planned, :short] and lab.plan().shortfall_ul == 15
  lab.receive(15)
  expect lab.plan().outlooks() == [:planned, :planned]
}

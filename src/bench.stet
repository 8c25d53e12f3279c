// One sample as it stands: its tubes, its tests and its retest reserve, and the rules for changing
// them. Tubes and tests are numbered from 1, in the order that they were added.
import error
import json { Json }
import sql { Row }
import ./measures { BenchVolume, Container, Limits, Volume, max_volume }
import ./steps { Draw, Step }
import ./strength { Strength, max_term, neat }

// A quota on one sample's portions and dilutions, which plans keep to as well.
const max_tubes = 500

pub type Level = Int where 0 <= it <= max_volume

pub data Tube is Row {
  container: Container,
  strength: Strength,
  volume_ul: Level,
  // It was never filled, and only keeps its number and its place in a quota.
  is_void: Bool = false,
} where not is_void or volume_ul == 0

pub fn void_tube(container: Container) -> Tube {
  Tube { container, strength: neat, volume_ul: 0, is_void: true }
}

pub type TestStatus = pending | done | canceled
pub TestStatus is Json
pub TestStatus is Row

pub data Test is Row { volume_ul: BenchVolume, strength: Strength, status: TestStatus = :pending }

pub type Bench {
  pub readonly limits: Limits,
  pub readonly reserve_ul: Level,  // What's to be kept for a retest, and hasn't been released.
  pub readonly tubes: List<Tube>,
  pub readonly tests: List<Test>,
}
  claim every method except [release] { @reserve_ul == old @reserve_ul }
  claim every method except [receive, spill, perform] { @tubes == old @tubes }
  claim every method except [add_test, cancel, perform] { @tests == old @tests }
  claim every method { @limits == old @limits }

pub fn Bench.new(
  limits: Limits,
  reserve_ul: Level,
  take tubes: List<Tube>,
  take tests: List<Test>,
) -> Bench {
  claim result.limits == limits and result.reserve_ul == reserve_ul
  claim result.tubes == old tubes and result.tests == old tests

  Bench { limits, reserve_ul, tubes, tests }
}

// ## Terms for the claims

pub spec fn total(tubes: [Tube]) -> Int { tubes.sum(tube => tube.volume_ul) }

pub spec fn drawn(draws: [Draw]) -> Int { draws.sum(draw => draw.volume_ul) }

pub spec fn drawn_from(tube: Int, draws: [Draw]) -> Int {
  draws.sum(draw => if draw.tube == tube { draw.volume_ul } else { 0 })
}

pub spec fn residue_of(tube: Tube, limits: Limits) -> Int {
  if tube.container == :bottle { limits.bottle_residue_ul } else { limits.tube_residue_ul }
}

// The undiluted product that a pipette could get for a retest.
spec fn retestable_in(tube: Tube, limits: Limits) -> Int {
  spare = tube.volume_ul - residue_of(tube, limits)
  if tube.strength.numerator == tube.strength.denominator and spare >= limits.min_draw_ul {
    spare
  } else {
    0
  }
}

pub spec fn retestable(tubes: [Tube], limits: Limits) -> Int {
  tubes.sum(tube => retestable_in(tube, limits))
}

// What a tube has above its residue, even if it has to hold the whole reserve.
pub spec fn spare_in(tube: Tube, bench: Bench) -> Int {
  is_reserved = tube.strength.numerator == tube.strength.denominator and bench.reserve_ul > 0
  tube.volume_ul
    - residue_of(tube, bench.limits)
    - if is_reserved { max(bench.reserve_ul, bench.limits.min_draw_ul) } else { 0 }
}

pub spec fn is_measurable(step: Step, limits: Limits) -> Bool {
  every draw in step.draws() { draw.volume_ul >= limits.min_draw_ul }
    and if step is :dilution(dilution) { dilution.diluent_ul >= limits.min_draw_ul }
}

spec fn only_gives_what_is_free(
  before: [Tube],
  after: [Tube],
  held: [Level],
  limits: Limits,
) -> Bool {
  held.size == before.size <= after.size and every at in 0..before.size {
    after[at].strength == before[at].strength
      and after[at].container == before[at].container
      and (after[at].volume_ul == before[at].volume_ul
        or residue_of(before[at], limits) + held[at] <= after[at].volume_ul < before[at].volume_ul)
  }
}

// The tube's volume times its strength equals `drawn_ul` times the source's strength.
pub spec fn is_diluted_from(tube: Tube, source: Strength, drawn_ul: Int) -> Bool {
  tube.volume_ul * tube.strength.numerator * source.denominator
    == drawn_ul * source.numerator * tube.strength.denominator
}

pub spec fn is_pending(test: Int, tests: [Test]) -> Bool {
  1 <= test <= tests.size and tests[test - 1].status == :pending
}

pub spec fn is_rising(numbers: [Int]) -> Bool {
  every later in 0..numbers.size {
    every earlier in 0..later { numbers[earlier] < numbers[later] }
  }
}

pub spec fn runs(steps: [Step], test: Int) -> Bool {
  any step in steps { step is :run(run) and run.test == test }
}

// This test has the new status, and nothing else about any test has changed.
spec fn only_ends(test: Int, status: TestStatus, before: [Test], after: [Test]) -> Bool {
  after.size == before.size and every at in 0..before.size {
    after[at].volume_ul == before[at].volume_ul
      and after[at].strength == before[at].strength
      and after[at].status == if at == test - 1 { status } else { before[at].status }
  }
}

// The draws can be measured, are of one strength, and leave each tube its residue and reserve.
spec fn can_be_drawn(draws: [Draw], tubes: [Tube], held: [Level], limits: Limits) -> Bool {
  held.size == tubes.size
    and every draw in draws { 1 <= draw.tube <= tubes.size }
    and every draw in draws {
      draw.volume_ul >= limits.min_draw_ul
        and tubes[draw.tube - 1].strength == tubes[draws[0].tube - 1].strength
        and drawn_from(draw.tube, draws)
            + residue_of(tubes[draw.tube - 1], limits)
            + held[draw.tube - 1]
          <= tubes[draw.tube - 1].volume_ul
    }
}

spec fn has_room(bench: Bench, volume_ul: Int, new_tube: Int?) -> Bool {
  bench.tubes.count(tube => tube.container == :tube) < max_tubes
    and volume_ul <= bench.limits.tube_capacity_ul
    and if new_tube is some(number) { number == bench.tubes.size + 1 }
}

// There's a tube or a test that can take what the step draws, which has the strength `source`.
spec fn can_be_poured(step: Step, source: Strength, bench: Bench) -> Bool {
  match step {
    :portion(portion) => has_room(bench, drawn(portion.draws), portion.new_tube)
    :dilution(dilution) => {
      volume_ul = drawn(dilution.draws) + dilution.diluent_ul
      has_room(bench, volume_ul, dilution.new_tube)
        and dilution.diluent_ul >= bench.limits.min_draw_ul
        and source.denominator * volume_ul <= max_term
        and if dilution.strength is some(named) {
          volume_ul * named.numerator * source.denominator
            == drawn(dilution.draws) * source.numerator * named.denominator
        }
    }
    :run(run) => is_pending(run.test, bench.tests)
      and bench.tests[run.test - 1].strength == source
      and bench.tests[run.test - 1].volume_ul <= drawn(run.draws)
  }
}

// ## The reserve

// What a pipette can get out of the tube.
fn Tube.reachable(self, limits: Limits) -> Level {
  above_residue = @volume_ul - limits.residue(@container)
  if above_residue >= limits.min_draw_ul { above_residue } else { 0 }
}

// Returns how much of the reserve each tube holds. It's kept in the oldest undiluted tubes, so it
// starts in the first bottle, and moves on only if that's spilled. Each part can be pipetted.
pub fn Bench.held(self) -> List<Level> {
  claim result.size == @tubes.size
  claim every at in 0..@tubes.size {
    result[at] == 0 or @limits.min_draw_ul <= result[at] <= retestable_in(@tubes[at], @limits)
  }

  claim result.sum() >= min(@reserve_ul, retestable(@tubes, @limits))

  claim every at in 0..@tubes.size {
    result[at] == 0
      or result[at]
        <= @tubes[at].volume_ul - residue_of(@tubes[at], @limits) - spare_in(@tubes[at], self)
  }

  // No more is held back than the reserve, apart from rounding its last part up to a draw.
  claim result.sum() < @reserve_ul + @limits.min_draw_ul

  var held = List<Level>(), left: Int = @reserve_ul
  for at, tube in @tubes {
    invariant held.size == at and left == @reserve_ul - held.sum()

    // Until the reserve is met, each tube holds all that it could give a retest.
    invariant left <= 0 or held.sum() == retestable(@tubes[..at], @limits)

    part: Level = if left > 0 and tube.strength.is_neat() {
      min(max(left, @limits.min_draw_ul), tube.reachable(@limits))
    } else {
      0
    }

    held.push(part)
    left -= part
  }

  held
}

// How much of the reserve no tube holds, because of a spill or a bottle that was too small.
pub fn Bench.reserve_missing(self) -> Int {
  claim result == max(@reserve_ul - retestable(@tubes, @limits), 0)

  max(@reserve_ul - @held().sum(), 0)
}

// Returns how much may be drawn from each tube.
pub fn Bench.free(self) -> List<Level> {
  claim result.size == @tubes.size and every at in 0..@tubes.size {
    if spare_in(@tubes[at], self) >= @limits.min_draw_ul {
      result[at] >= spare_in(@tubes[at], self)
    }
  }

  // A step may draw all of it.
  claim every at in 0..@tubes.size {
    if result[at] > 0 {
      can_be_drawn([Draw { tube: at + 1, volume_ul: result[at] }], @tubes, @held(), @limits)
    }
  }

  held = @held()
  List.filled_by(@tubes.size, at => {
    spare = @tubes[at].reachable(@limits) - held[at]
    if spare >= @limits.min_draw_ul { spare } else { 0 }
  })
}

pub fn Bench.release(edit self, volume_ul: Volume) {
  claim fails == (volume_ul > old @reserve_ul)
  claim @reserve_ul == old @reserve_ul - if succeeds { volume_ul } else { 0 }

  if volume_ul > @reserve_ul {
    fail error.conflict("The reserve is only {@reserve_ul} uL.", code: "over_reserve")
  }

  @reserve_ul -= volume_ul
}

// ## Bottles and spills

pub fn Bench.receive(edit self, volume_ul: Volume) {
  claim total(@tubes) == total(old @tubes) + volume_ul

  // It's one new bottle of undiluted product, and the other tubes stay as they were.
  spec bottle = (old @tubes).size
  claim @tubes.size == bottle + 1 and @tubes[..bottle] == old @tubes
  claim @tubes[bottle].container == :bottle and @tubes[bottle].volume_ul == volume_ul
  claim @tubes[bottle].strength.numerator == 1 and @tubes[bottle].strength.denominator == 1

  @tubes.push(Tube { container: :bottle, strength: neat, volume_ul })
}

// A spill has already happened, so it may take the residue and the reserve.
pub fn Bench.spill(edit self, tube: Int, volume_ul: Volume) {
  claim succeeds == (1 <= tube <= @tubes.size and volume_ul <= (old @tubes)[tube - 1].volume_ul)
  claim total(@tubes) == total(old @tubes) - if succeeds { volume_ul } else { 0 }

  // Only that tube changes, and only in volume.
  claim @tubes.size == old @tubes.size and every at in 0..@tubes.size {
    @tubes[at].strength == (old @tubes)[at].strength
      and @tubes[at].container == (old @tubes)[at].container
      and @tubes[at].volume_ul
        == (old @tubes)[at].volume_ul - if succeeds and at == tube - 1 { volume_ul } else { 0 }
  }

  edit spilled = @tubes[position_of(tube, @tubes)]
  if volume_ul > spilled.volume_ul {
    fail error.conflict("Tube {tube} only holds {spilled.volume_ul} uL.", code: "not_enough")
  }

  spilled.volume_ul -= volume_ul
}

fn position_of(tube: Int, tubes: [Tube]) -> Size {
  if not (1 <= tube <= tubes.size) or tubes[tube - 1].is_void {
    fail error.conflict("This sample has no tube {tube}.", code: "no_such_tube")
  }

  tube - 1
}

// ## Tests

pub fn Bench.add_test(edit self, volume_ul: BenchVolume, strength: Strength) {
  claim @tests == old @tests + [Test { volume_ul, strength, status: :pending }]

  @tests.push(Test { volume_ul, strength })
}

pub fn Bench.cancel(edit self, test: Int) {
  claim succeeds == is_pending(test, old @tests)
  claim if succeeds { only_ends(test, :canceled, old @tests, @tests) } else { @tests == old @tests }

  @tests[pending_position(test, @tests)].status = :canceled
}

pub fn Bench.pending_tests(self) -> List<Int> {
  claim every test: Int { result.has(test) == is_pending(test, @tests) }
  claim is_rising(result)

  List.filled_by(@tests.size, at => at + 1).filter(test => @tests[test - 1].status == :pending)
}

fn pending_position(test: Int, tests: [Test]) -> Size {
  if not (1 <= test <= tests.size) {
    fail error.conflict("This sample has no test {test}.", code: "no_such_test")
  }

  status = tests[test - 1].status
  if status != :pending {
    fail error.conflict("Test {test} is {status}.", code: "not_pending")
  }

  test - 1
}

// ## Steps

pub fn Bench.room_for_tubes(self) -> Int {
  max_tubes - @tubes.count(tube => tube.container == :tube)
}

// Carries out the step, or fails and changes nothing. Recorded steps and planned ones both have to
// get through here.
pub fn Bench.perform(edit self, step: Step) {
  claim if fails { self == old self }

  // A step that keeps to the rules isn't refused.
  claim if can_be_drawn(step.draws(), old @tubes, (old self).held(), @limits)
      and can_be_poured(step, (old @tubes)[step.draws()[0].tube - 1].strength, old self) {
    succeeds
  }

  // Volumes balance, in each tube and in all.
  claim if succeeds {
    every at in 0..old @tubes.size {
      @tubes[at].volume_ul == (old @tubes)[at].volume_ul - drawn_from(at + 1, step.draws())
    }
  }

  claim if succeeds {
    total(@tubes)
      == total(old @tubes)
        + step.diluent_ul()
        - if step is :run(_) { drawn(step.draws()) } else { 0 }
  }

  // Everything can be measured, and each tube keeps its residue and its part of the reserve.
  claim if succeeds { is_measurable(step, @limits) }
  claim if succeeds {
    only_gives_what_is_free(old @tubes, @tubes, (old self).held(), @limits)
  }

  // Whichever tubes are said to hold the reserve, a retest can still have it.
  claim retestable(@tubes, @limits) >= min(@reserve_ul, retestable(old @tubes, @limits))

  // A new tube isn't overfull, and has exactly the product that went into it.
  claim if succeeds and step is not :run(_) {
    @tubes.size == old @tubes.size + 1
      and @tubes[@tubes.size - 1].container == :tube
      and @tubes[@tubes.size - 1].volume_ul == drawn(step.draws()) + step.diluent_ul()
      and @tubes[@tubes.size - 1].volume_ul <= @limits.tube_capacity_ul
      and every draw in step.draws() {
        is_diluted_from(
          @tubes[@tubes.size - 1],
          (old @tubes)[draw.tube - 1].strength,
          drawn(step.draws()),
        )
      }
  }

  // A test is run once, on enough liquid of its own strength.
  claim if succeeds and step is :run(run) {
    (old @tests)[run.test - 1].status == :pending
      and @tests[run.test - 1].status == :done
      and drawn(run.draws) >= @tests[run.test - 1].volume_ul
      and every draw in run.draws {
        (old @tubes)[draw.tube - 1].strength == @tests[run.test - 1].strength
      }
  }

  // A run makes no tube, and leaves the other tests alone. Other steps leave them all alone.
  claim if succeeds and step is :run(run) {
    @tubes.size == old @tubes.size and only_ends(run.test, :done, old @tests, @tests)
  }

  claim if step is not :run(_) { @tests == old @tests }

  if step is not :run(_) and @room_for_tubes() <= 0 {
    fail error.conflict("A sample can have {max_tubes} tubes.", code: "too_many_tubes")
  }

  var tubes = copy @tubes
  held = @held()
  liquid = draw_all(edit tubes, step.draws(), held, @limits)
  proof held_parts_add_up(tubes, held, @limits)
  match step {
    :portion(portion) => fill(edit tubes, liquid, portion.new_tube, @limits)
    :dilution(dilution) => {
      diluted = dilute(liquid, dilution.diluent_ul, @limits)
      if dilution.strength is some(expected) and expected != diluted.strength {
        proof one_strength_fits(liquid, diluted.volume_ul, diluted.strength, expected)
        Strength { numerator, denominator } = diluted.strength
        fail error.conflict("That makes {numerator}/{denominator}.", code: "wrong_strength")
      }

      fill(edit tubes, diluted, dilution.new_tube, @limits)
    }
    :run(run) => use_in_test(edit @tests, run.test, liquid)
  }

  @tubes = tubes
}

// For a step that has already been done, so it's only held to the pipette and the size of a tube.
pub fn check_fits(step: Step, limits: Limits) {
  claim succeeds
    == (is_measurable(step, limits)
      and (step is :run(_) or drawn(step.draws()) + step.diluent_ul() <= limits.tube_capacity_ul))

  for draw in step.draws() { check_measurable(draw.volume_ul, limits) }
  if step is :dilution(dilution) { check_measurable(dilution.diluent_ul, limits) }
  if step is not :run(_) {
    _ = fitting_a_tube(step.draws().sum(draw => Int(draw.volume_ul)) + step.diluent_ul(), limits)
  }
}

// Whether the rules allow each of the steps in turn, and those run each of these tests.
pub fn Bench.is_covered_by(self, steps: [Step], tests: [Int]) -> Bool {
  claim result == (@after(steps) is not none and every test in tests { runs(steps, test) })

  @after(steps) is not none
    and tests.all(test => steps.any(step => step is :run(run) and run.test == test))
}

// Returns the sample as these steps would leave it, or none if the rules refuse any of them.
pub fn Bench.after(self, steps: [Step]) -> Bench? {
  claim if result is some(left) {
    every step in steps { is_measurable(step, @limits) }
      and retestable(left.tubes, @limits) >= min(@reserve_ul, retestable(@tubes, @limits))
  }

  // Each step gets through `perform`, and no tube that's there now is drawn into its residue.
  claim if result is some(left) {
    Bench.perform never failed
      and Bench.perform.calls.size == steps.size
      and left.tubes.size >= @tubes.size
      and every at in 0..@tubes.size {
        left.tubes[at].volume_ul >= min(@tubes[at].volume_ul, residue_of(@tubes[at], @limits))
      }
  }

  // They run only pending tests, and those are the ones that stop being pending.
  claim if result is some(left) {
    every test: Int {
      if runs(steps, test) {
        is_pending(test, @tests) and not is_pending(test, left.tests)
      } else {
        is_pending(test, left.tests) == is_pending(test, @tests)
      }
    }
  }

  var bench = copy self
  for at, step in steps {
    invariant every i in 0..@tubes.size {
      bench.tubes[i].container == @tubes[i].container
        and bench.tubes[i].volume_ul >= min(@tubes[i].volume_ul, residue_of(@tubes[i], @limits))
    }

    invariant every test: Int {
      if runs(steps[..at], test) {
        is_pending(test, @tests) and not is_pending(test, bench.tests)
      } else {
        is_pending(test, bench.tests) == is_pending(test, @tests)
      }
    }

    bench.perform(step) catch _ { return none }
  }

  bench
}

// If each tube can still give its part of the reserve, then together they can give all of it.
proof fn held_parts_add_up(tubes: [Tube], held: [Level], limits: Limits) {
  require held.size == tubes.size
  require every at in 0..tubes.size { held[at] <= retestable_in(tubes[at], limits) }
  claim held.sum() <= retestable(tubes, limits)

  if tubes.size > 0 {
    held_parts_add_up(tubes[..tubes.size - 1], held[..held.size - 1], limits)
  }
}

// Only one strength is what the liquid has when it's made up to this volume.
proof fn one_strength_fits(liquid: Liquid, volume_ul: Int, made: Strength, other: Strength) {
  spec (top, bottom) =
    (liquid.volume_ul * liquid.strength.numerator, volume_ul * liquid.strength.denominator)

  require volume_ul > 0, other != made, bottom * made.numerator == top * made.denominator

  claim bottom * other.numerator != top * other.denominator

  strength.differ_in_value(other, made)
  prove if bottom * other.numerator == top * other.denominator {
    bottom * other.numerator * made.denominator == bottom * made.numerator * other.denominator
  }
}

// What's in the pipette, on its way to a tube or a test.
data Liquid { strength: Strength, volume_ul: Int }

fn draw_all(edit tubes: List<Tube>, draws: [Draw], held: [Level], limits: Limits) -> Liquid {
  require not draws.is_empty(), held.size == tubes.size
  claim tubes.size == old tubes.size
  claim if can_be_drawn(draws, old tubes, held, limits) { succeeds }
  claim if succeeds {
    every at in 0..tubes.size {
      tubes[at].volume_ul == (old tubes)[at].volume_ul - drawn_from(at + 1, draws)
    }
  }

  claim if succeeds {
    result.volume_ul == drawn(draws)
      and total(tubes) == total(old tubes) - drawn(draws)
      and only_gives_what_is_free(old tubes, tubes, held, limits)
      and every draw in draws {
        draw.volume_ul >= limits.min_draw_ul
          and 1 <= draw.tube <= tubes.size
          and (old tubes)[draw.tube - 1].strength == result.strength
      }
  }

  strength = tubes[position_of(draws[0].tube, tubes)].strength
  var volume_ul = 0
  for draw in draws {
    at = position_of(draw.tube, tubes)
    if tubes[at].strength != strength {
      fail error.conflict("Only tubes of one strength can be pooled.", code: "mixed_strengths")
    }

    draw_from(edit tubes[at], draw, held[at], limits)
    volume_ul += draw.volume_ul
  }

  Liquid { strength, volume_ul }
}

fn draw_from(edit tube: Tube, draw: Draw, held: Level, limits: Limits) {
  check_measurable(draw.volume_ul, limits)
  reachable = tube.reachable(limits)
  if draw.volume_ul > reachable {
    fail error.conflict(
      "A pipette can only get {reachable} uL out of tube {draw.tube}.",
      code: "not_enough",
    )
  }

  if draw.volume_ul > reachable - held {
    fail error.conflict(
      "Tube {draw.tube} holds {held} uL of the retest reserve, which a supervisor has to release.",
      code: "reserved",
    )
  }

  tube.volume_ul -= draw.volume_ul
}

fn check_measurable(volume_ul: Volume, limits: Limits) {
  if volume_ul < limits.min_draw_ul {
    fail error.conflict("A pipette can't measure under {limits.min_draw_ul} uL.", code: "too_small")
  }
}

fn dilute(liquid: Liquid, diluent_ul: Volume, limits: Limits) -> Liquid {
  require liquid.volume_ul >= 1
  claim if succeeds {
    result.volume_ul == liquid.volume_ul + diluent_ul
      and result.volume_ul * result.strength.numerator * liquid.strength.denominator
        == liquid.volume_ul * liquid.strength.numerator * result.strength.denominator
  }

  check_measurable(diluent_ul, limits)
  volume_ul = fitting_a_tube(liquid.volume_ul + diluent_ul, limits)
  strength = liquid.strength.times(Strength(liquid.volume_ul, volume_ul))
    else fail error.conflict("That strength's fraction is too long to keep.", code: "too_fine")
  Liquid { strength, volume_ul }
}

fn fitting_a_tube(volume_ul: Int, limits: Limits) -> BenchVolume {
  require volume_ul >= 1

  if volume_ul > limits.tube_capacity_ul {
    fail error.conflict("A tube only holds {limits.tube_capacity_ul} uL.", code: "overfull")
  }

  volume_ul
}

fn fill(edit tubes: List<Tube>, liquid: Liquid, expected_number: Int?, limits: Limits) {
  volume_ul = fitting_a_tube(liquid.volume_ul, limits)
  number = tubes.size + 1
  if expected_number is some(expected) and expected != number {
    fail error.conflict("The next tube is number {number}.", code: "wrong_tube")
  }

  tubes.push(Tube { container: :tube, strength: liquid.strength, volume_ul })
}

fn use_in_test(edit tests: List<Test>, number: Int, liquid: Liquid) {
  edit test = tests[pending_position(number, tests)]
  if liquid.strength != test.strength {
    fail error.conflict("Test {number} needs another strength.", code: "wrong_strength")
  }

  if liquid.volume_ul < test.volume_ul {
    fail error.conflict("Test {number} needs {test.volume_ul} uL.", code: "too_little")
  }

  test.status = :done
}

// Works a sample out again from its entries, to see what a correction leads to. The work has
// happened, so unlike the Bench, this knows nothing of pipettes, residues or where the reserve is
// held. It only refuses a history that can't have happened.
import ./bench {
  Level, Test, TestStatus, Tube, drawn, drawn_from, is_diluted_from, total, void_tube,
}
import ./measures { Container, Volume }
import ./steps { Draw, Draws, Run, Step }
import ./strength { Strength, neat }

pub type Event =
  | bottle(Volume)
  | step(Step)
  | spill(Draws)
  | cancel(Int)
  | release(Volume)
  | void(Container?)  // It never happened. If it was to fill a container, that keeps its number.

// An entry, with its latest figures.
pub data Entry { number: Int, event: Event }

pub type Fault =
  | overdrawn
  | no_such_tube
  | no_such_test
  | mixed_strengths
  | too_fine
  | over_reserve
  | ended_twice

// The first entry that can't have happened.
pub data Broken { entry: Int, fault: Fault }

pub data Books { reserve_ul: Level, tubes: List<Tube>, tests: List<Test> }

// ## Terms for the claims

// What was received or added as diluent, less what was spilled or given to a test.
spec fn Event.gain_ul(self) -> Int {
  match self {
    :bottle(volume_ul) => volume_ul
    :step(step) => if step is :run(run) { -drawn(run.draws) } else { step.diluent_ul() }
    :spill(draws) => -drawn(draws)
    :cancel(_) | :release(_) | :void(_) => 0
  }
}

spec fn Event.taken_from(self, tube: Int) -> Int {
  match self {
    :step(step) => drawn_from(tube, step.draws())
    :spill(draws) => drawn_from(tube, draws)
    :bottle(_) | :cancel(_) | :release(_) | :void(_) => 0
  }
}

spec fn Event.only_draws_on(self, first_tubes: Int) -> Bool {
  if self is :step(step) {
    every draw in step.draws() { 1 <= draw.tube <= first_tubes }
  }
}

spec fn Event.released_ul(self) -> Int {
  if self is :release(volume_ul) { volume_ul } else { 0 }
}

spec fn Event.takes_a_number(self) -> Bool {
  self is :bottle(_) | :step(:portion(_)) | :step(:dilution(_)) | :void(some(_))
}

spec fn are_enough(draws: [Draw], test: Test, tubes: [Tube]) -> Bool {
  drawn(draws) >= test.volume_ul and every draw in draws {
    1 <= draw.tube <= tubes.size and tubes[draw.tube - 1].strength == test.strength
  }
}

// It's a run that gave this test exactly its strength, and at least its volume.
spec fn Event.completes(self, number: Int, test: Test, tubes: [Tube]) -> Bool {
  self is :step(:run(run)) and run.test == number and are_enough(run.draws, test, tubes)
}

spec fn Event.cancels(self, number: Int) -> Bool { self is :cancel(test) and test == number }

// ## Replaying

// `reserve_ul` is the reserve as it was registered. The tests' statuses are ignored.
pub fn work_out(reserve_ul: Level, tests: [Test], entries: [Entry]) -> Books {
  // Volumes balance, only a release shrinks the reserve, and no tube's number goes to another.
  claim if succeeds {
    total(result.tubes) == entries.sum(entry => entry.event.gain_ul())
      and result.reserve_ul == reserve_ul - entries.sum(entry => entry.event.released_ul())
      and result.tubes.size == entries.count(entry => entry.event.takes_a_number())
  }

  // A test is done just if some run gave it enough liquid, of its own strength.
  claim if succeeds {
    result.tests.size == tests.size and every at in 0..tests.size {
      (result.tests[at].status == :done)
        == any entry in entries { entry.event.completes(at + 1, tests[at], result.tubes) }
    }
  }

  var books = Books {
    reserve_ul,
    tubes: [],
    tests: tests.map(test => Test { ..test, status: :pending }),
  }

  for done, entry in entries {
    // A run only draws on tubes that are there already, so a later one can't complete it.
    invariant every earlier in entries[..done] { earlier.event.only_draws_on(books.tubes.size) }
    invariant books.tests.size == tests.size and every at in 0..tests.size {
      books.tests[at].volume_ul == tests[at].volume_ul
        and books.tests[at].strength == tests[at].strength
        and (books.tests[at].status == :done) == any earlier in entries[..done] {
          earlier.event.completes(at + 1, tests[at], books.tubes)
        }
    }

    books.apply(entry.event) catch fault { fail Broken { entry: entry.number, fault } }
  }

  books
}

fn Books.apply(edit self, event: Event) {
  spec count = (old @tubes).size
  claim if succeeds {
    total(@tubes) == total(old @tubes) + event.gain_ul()
      and @reserve_ul == old @reserve_ul - event.released_ul()
      and @tubes.size == count + if event.takes_a_number() { 1 } else { 0 }
  }

  // Each tube loses just what was taken from it, and keeps its strength.
  claim if succeeds {
    every at in 0..count {
      @tubes[at].volume_ul == (old @tubes)[at].volume_ul - event.taken_from(at + 1)
        and @tubes[at].strength == (old @tubes)[at].strength
    }
  }

  // A new tube has exactly the product and the diluent that went into it.
  claim if succeeds and event is :step(step) and step is not :run(_) {
    @tubes[count].volume_ul == drawn(step.draws()) + step.diluent_ul()
      and every draw in step.draws() {
        is_diluted_from(@tubes[count], (old @tubes)[draw.tube - 1].strength, drawn(step.draws()))
      }
  }

  // A test ends at most once, and just by a cancel or by a run that isn't spoiled.
  claim if succeeds {
    @tests.size == old @tests.size and every at in 0..@tests.size {
      was = (old @tests)[at]
      @tests[at].volume_ul == was.volume_ul
        and @tests[at].strength == was.strength
        and if event.completes(at + 1, was, old @tubes) {
          was.status == :pending and @tests[at].status == :done
        } else if event.cancels(at + 1) {
          was.status == :pending and @tests[at].status == :canceled
        } else {
          @tests[at].status == was.status
        }
    }
  }

  match event {
    :bottle(volume_ul) => @tubes.push(Tube { container: :bottle, strength: neat, volume_ul })
    :step(:run(run)) => @run(run)
    :step(step) => fill(edit @tubes, step.draws(), step.diluent_ul())
    :spill(draws) => _ = draw_all(edit @tubes, draws)
    :cancel(test) => end(edit @tests[position_of(test, @tests)], :canceled)
    :release(volume_ul) =>
      @reserve_ul = Level.of(@reserve_ul - volume_ul) else fail Fault.over_reserve
    :void(container) => if container is some(unfilled) { @tubes.push(void_tube(unfilled)) }
  }
}

// A spoiled run still takes its liquid, but ends no test.
fn Books.run(edit self, run: Run) {
  drawn_ul = draw_all(edit @tubes, run.draws)
  at = position_of(run.test, @tests)
  if drawn_ul >= @tests[at].volume_ul
      and run.draws.all(draw => @tubes[draw.tube - 1].strength == @tests[at].strength) {
    end(edit @tests[at], :done)
  }
}

fn position_of(test: Int, tests: [Test]) -> Size {
  if not (1 <= test <= tests.size) { fail Fault.no_such_test }
  test - 1
}

fn end(edit test: Test, status: TestStatus) {
  if test.status != :pending { fail Fault.ended_twice }
  test.status = status
}

fn fill(edit tubes: List<Tube>, draws: [Draw], diluent_ul: Int) {
  require not draws.is_empty()

  drawn_ul = draw_all(edit tubes, draws)
  source = tubes[draws[0].tube - 1].strength
  if draws.any(draw => tubes[draw.tube - 1].strength != source) { fail Fault.mixed_strengths }

  tubes.push(made_up(source, drawn_ul, drawn_ul + diluent_ul))
}

fn made_up(source: Strength, drawn_ul: Volume, volume_ul: Volume) -> Tube {
  claim if succeeds {
    result.volume_ul == volume_ul and is_diluted_from(result, source, drawn_ul)
  }

  strength = source.times(Strength(drawn_ul, volume_ul)) else fail Fault.too_fine
  Tube { container: :tube, strength, volume_ul }
}

// Returns how much was drawn.
fn draw_all(edit tubes: List<Tube>, draws: [Draw]) -> Int {
  claim tubes.size == old tubes.size
  claim if succeeds {
    result == drawn(draws)
      and total(tubes) == total(old tubes) - result
      and every draw in draws { 1 <= draw.tube <= tubes.size }
      and every at in 0..tubes.size {
        tubes[at].volume_ul == (old tubes)[at].volume_ul - drawn_from(at + 1, draws)
          and tubes[at].strength == (old tubes)[at].strength
      }
  }

  var drawn_ul = 0
  for draw in draws {
    if not (1 <= draw.tube <= tubes.size) or tubes[draw.tube - 1].is_void {
      fail Fault.no_such_tube
    }

    edit tube = tubes[draw.tube - 1]
    if draw.volume_ul > tube.volume_ul { fail Fault.overdrawn }
    tube.volume_ul -= draw.volume_ul
    drawn_ul += draw.volume_ul
  }

  drawn_ul
}

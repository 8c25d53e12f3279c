// Puts a mistyped entry right, by adding another. The sample is first worked out again with the
// true figures in the old entry's place, and nothing is saved unless the rules allow the outcome.
import error
import json { Json }
import server/db { Tx }
import ./access { Staff, Supervisor }
import ./actions { max_pending_tests }
import ./bench { Bench, check_fits, drawn, is_measurable, is_pending, is_rising, retestable }
import ./entries { Figures, Kind, NewEntry, Target }
import ./latest { History }
import ./ledger
import ./measures { Volume }
import ./replay { Broken }
import ./requests
import ./steps { Draw, Draws }
import ./stored

pub data Corrected is Json { entry: Int, reopened_tests: List<Int> }

pub fn void(
  edit tx: Tx,
  supervisor: Supervisor,
  sample_id: Int,
  entry: Int,
  reason: Str,
) -> Corrected {
  target = find_target(edit tx, supervisor.staff, sample_id, entry)
  if entry == 1 or target.is_void {
    fail error.conflict("Entry {entry} can't be voided.", code: "not_correctable")
  }

  put_right(edit tx, supervisor, sample_id, target, NewEntry { kind: :void, note: reason })
}

pub fn correct(
  edit tx: Tx,
  supervisor: Supervisor,
  sample_id: Int,
  entry: Int,
  given: GivenFigures,
  reason: Str,
) -> Corrected {
  target = find_target(edit tx, supervisor.staff, sample_id, entry)
  new = NewEntry { kind: :correction, figures: figures_for(target.kind, given), note: reason }
  put_right(edit tx, supervisor, sample_id, target, new)
}

// What really happened. Which of these it takes depends on the entry's kind.
pub data GivenFigures is Json {
  volume_ul: Volume? = none,
  tube: Int? = none,
  draws: Draws? = none,
  diluent_ul: Volume? = none,
  test: Int? = none,
}

fn figures_for(kind: Kind, given: GivenFigures) -> Figures {
  var unused = copy given, figures = Figures {}
  match kind {
    :bottle => figures.filled_ul = needed("volume_ul", edit unused.volume_ul)
    :release => figures.released_ul = needed("volume_ul", edit unused.volume_ul)
    :spill => figures.draws = [
      Draw {
        tube: needed("tube", edit unused.tube),
        volume_ul: needed("volume_ul", edit unused.volume_ul),
      },
    ]
    :portion | :dilution => {
      figures.draws = needed("draws", edit unused.draws)
      if kind == :dilution {
        figures.diluent_ul = needed("diluent_ul", edit unused.diluent_ul)
      }

      figures.filled_ul =
        figures.draws.sum(draw => Int(draw.volume_ul)) + (figures.diluent_ul else 0)
    }
    :run => {
      figures.draws = needed("draws", edit unused.draws)
      figures.test = needed("test", edit unused.test)
    }
    :cancel => fail error.conflict("A cancel has no figures to correct.", code: "not_correctable")
    :void | :correction | :move => panic("a void, a correction or a move is never a target")
  }

  if unused != (GivenFigures {}) {
    fail error.bad_request("A {kind} doesn't have all of those figures.")
  }

  figures
}

// Takes the figure out, or fails with 400 if it wasn't given.
fn needed<T>(field: Str, edit figure: T?) -> T {
  error.check_field(field, figure.take(), "is needed for this kind of entry")
}

// Fails with 404 if there's no such sample.
fn find_target(edit tx: Tx, staff: Staff, sample_id: Int, entry: Int) -> Target {
  _ = ledger.lock_sample(edit tx, staff, sample_id)
  kind = tx.one<Kind>(
    "select kind from {access.entries(staff)} where sample_id = {sample_id} and number = {entry}"
  ) else fail error.conflict("This sample has no entry {entry}.", code: "no_such_entry")
  if kind == :move {
    fail error.conflict("Entry {entry} is a move. Move the sample again.", code: "not_correctable")
  }

  tx.one<Target>("""
    select number, kind, source, is_void from {latest.entries(staff, sample_id)} entry where number = {entry}
    """)
    else fail error.conflict(
      "Entry {entry} is itself a void or a correction.",
      code: "not_correctable",
    )
}

fn put_right(
  edit tx: Tx,
  supervisor: Supervisor,
  sample_id: Int,
  target: Target,
  new: NewEntry,
) -> Corrected {
  staff = supervisor.staff
  before = stored.load(edit tx, staff, sample_id)
  after = judge(before, latest.history(edit tx, staff, sample_id), target, new)
  entry = save(edit tx, supervisor, sample_id, target, new, before, after)

  // Every other route adds the sample up in SQL, which no proof can see.
  if stored.load(edit tx, staff, sample_id) != after {
    panic("the saved sample isn't what its entries give")
  }

  ledger.keep_plan(edit tx, staff, sample_id, :void_or_correction, before, after)
  requests.review(edit tx, staff, sample_id)
  Corrected { entry, reopened_tests: reopened(before, after) }
}

// Returns the sample as it is once `new` has put the target right, or fails if that's refused.
fn judge(before: Bench, history: History, target: Target, new: NewEntry) -> Bench {
  claim if succeeds {
    last replay.work_out(reserve_ul, tests, replayed) returned books
      and reserve_ul == history.reserve_ul
      and tests == before.tests
      and replayed.size == history.entries.size
      and every at in 0..replayed.size {
        replayed[at].event
          == if history.entries[at].number == target.number {
            new.event_at(target)
          } else {
            history.entries[at].event
          }
      }
      and result.reserve_ul == books.reserve_ul
      and result.tubes == books.tubes
      and result.tests == books.tests
  }

  claim if succeeds and new.event_at(target) is :step(step) {
    is_measurable(step, before.limits)
      and (step is :run(_)
        or drawn(step.draws()) + step.diluent_ul() <= before.limits.tube_capacity_ul)
  }

  // Only a bottle or a spill can leave a retest with less than it's owed, or with less still.
  claim if succeeds and target.kind is not :bottle | :spill {
    result.reserve_ul - retestable(result.tubes, before.limits)
      <= max(before.reserve_ul - retestable(before.tubes, before.limits), 0)
  }

  claim if succeeds { result.pending_tests().size <= 100 }

  event = new.event_at(target)
  if event is :step(step) { check_fits(step, before.limits) }

  true_entries = history.entries.map(entry => {
    if entry.number == target.number { replay.Entry { number: entry.number, event } } else { entry }
  })

  true_books = replay.work_out(history.reserve_ul, before.tests, true_entries) catch broken {
    fail error.conflict(explain(broken), code: "breaks_history")
  }

  after = Bench(before.limits, true_books.reserve_ul, true_books.tubes, true_books.tests)
  if target.kind is not :bottle | :spill and after.reserve_missing() > before.reserve_missing() {
    fail error.conflict("More of the retest reserve would be missing.", code: "reserved")
  }

  if after.pending_tests().size > max_pending_tests {
    fail error.conflict("Over {max_pending_tests} tests would be pending.", code: "too_many_tests")
  }

  after
}

fn explain(broken: Broken) -> error.Sentence {
  entry = broken.entry
  match broken.fault {
    :overdrawn => "Then entry {entry} would overdraw a tube."
    :no_such_tube => "Then entry {entry} would use a tube that doesn't exist."
    :no_such_test => "Then entry {entry} would use a test that doesn't exist."
    :mixed_strengths => "Then entry {entry} would pool different strengths."
    :too_fine => "Then entry {entry} would make a strength that's too fine to keep."
    :over_reserve => "Then entry {entry} would release more than is left of the reserve."
    :ended_twice => "Then entry {entry} would end a test that has already ended."
  }
}

fn reopened(before: Bench, after: Bench) -> List<Int> {
  claim is_rising(result) and every test: Int {
    result.has(test) == (is_pending(test, after.tests) and not is_pending(test, before.tests))
  }

  were_pending = before.pending_tests()
  after.pending_tests().filter(test => not were_pending.has(test))
}

// Returns the new entry's number.
fn save(
  edit tx: Tx,
  supervisor: Supervisor,
  sample_id: Int,
  target: Target,
  new: NewEntry,
  before: Bench,
  after: Bench,
) -> Int {
  entry = ledger.insert(edit tx, supervisor.staff, sample_id, new, target)
  for at, tube in after.tubes {
    was = before.tubes[at]
    if tube.container == :tube
        and not tube.is_void
        and (was.is_void or was.strength != tube.strength) {
      tx.execute("""
        insert into {access.strengths_to_revise(supervisor)} (sample_id, tube, entry, strength)
        values ({sample_id}, {at + 1}, {entry}, {tube.strength})
        on conflict (sample_id, tube) do update set entry = excluded.entry, strength = excluded.strength
        """)
    }
  }

  entry
}

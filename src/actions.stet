// What the lab does to a sample. Each function tries its change on the Bench first, and saves it
// only if the rules allow it. Corrections and moves have modules of their own.
import error
import server/db { Tx }
import ./access { Staff, Supervisor }
import ./entries { Figures, NewEntry }
import ./ledger { Recorded }
import ./measures { BenchVolume, Volume }
import ./requests
import ./steps { Draw, Step }
import ./stored
import ./strength { Strength }

const max_bottles = 100
const max_tests = 1_000
pub const max_pending_tests = 100

// Returns the test's number.
pub fn add_test(
  edit tx: Tx,
  staff: Staff,
  sample_id: Int,
  name: Str,
  volume_ul: BenchVolume,
  strength: Strength,
) -> Int {
  before = stored.load(edit tx, staff, sample_id)
  var bench = copy before
  bench.add_test(volume_ul, strength)
  number = bench.tests.size
  if number > max_tests or bench.pending_tests().size > max_pending_tests {
    fail error.conflict(
      "A sample can have {max_tests} tests, with {max_pending_tests} of them pending.",
      code: "too_many_tests",
    )
  }

  ledger.keep_plan(edit tx, staff, sample_id, :new_test, before, bench)
  ledger.insert_test(edit tx, staff, sample_id, number, name, bench.tests[number - 1])
  requests.review(edit tx, staff, sample_id)
  number
}

pub fn receive(
  edit tx: Tx,
  staff: Staff,
  sample_id: Int,
  volume_ul: Volume,
  note: Str?,
) -> Recorded {
  before = stored.load(edit tx, staff, sample_id)
  if before.tubes.count(tube => tube.container == :bottle) >= max_bottles
      and not (requests.asked_ul(edit tx, staff, sample_id) is some(asked_ul)
        and asked_ul <= volume_ul) {
    fail error.conflict("A sample can have {max_bottles} bottles.", code: "too_many_bottles")
  }

  var bench = copy before
  bench.receive(volume_ul)
  ledger.keep_plan(edit tx, staff, sample_id, :bottle(volume_ul), before, bench)
  ledger.append(edit tx, staff, sample_id, NewEntry { kind: :bottle, note }, bench)
}

pub fn perform(edit tx: Tx, staff: Staff, sample_id: Int, step: Step) -> Recorded {
  before = stored.load(edit tx, staff, sample_id)
  var bench = copy before
  bench.perform(step)
  ledger.keep_plan(edit tx, staff, sample_id, :step(step), before, bench)
  ledger.append(edit tx, staff, sample_id, NewEntry.for_step(step), bench)
}

pub fn spill(edit tx: Tx, staff: Staff, sample_id: Int, lost: Draw, note: Str?) -> Recorded {
  var bench = stored.load(edit tx, staff, sample_id)
  bench.spill(lost.tube, lost.volume_ul)
  entry = NewEntry { kind: :spill, figures: Figures { draws: [lost] }, note }
  ledger.append(edit tx, staff, sample_id, entry, bench)
}

pub fn release(
  edit tx: Tx,
  supervisor: Supervisor,
  sample_id: Int,
  volume_ul: Volume,
  reason: Str,
) -> Recorded {
  var bench = stored.load(edit tx, supervisor.staff, sample_id)
  bench.release(volume_ul)
  entry = NewEntry { kind: :release, figures: Figures { released_ul: volume_ul }, note: reason }
  ledger.append(edit tx, supervisor.staff, sample_id, entry, bench)
}

pub fn cancel(
  edit tx: Tx,
  supervisor: Supervisor,
  sample_id: Int,
  test: Int,
  reason: Str,
) -> Recorded {
  staff = supervisor.staff
  before = stored.load(edit tx, staff, sample_id)
  var bench = copy before
  bench.cancel(test)
  ledger.keep_plan(edit tx, staff, sample_id, :cancel, before, bench)
  entry = NewEntry { kind: :cancel, figures: Figures { test }, note: reason }
  ledger.append(edit tx, staff, sample_id, entry, bench)
}

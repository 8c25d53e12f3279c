// A sample's history is a list of entries that only grows, and its Bench is derived from that. Each
// function here tries its change on the Bench first, and saves it only if the rules allow it.
import error
import json { Json }
import sql { Row }
import server/db { Tx }
import server/row
import ./access { Staff, Supervisor }
import ./accounts
import ./bench { Bench, Level, Test, Tube }
import ./entries { Figures, NewEntry, Target }
import ./lab
import ./latest
import ./measures { BenchVolume, Volume }
import ./requests
import ./steps { Draw, Step }
import ./strength { Strength }
import ./under_way { Change, kept_after }

const max_bottles = 100
const max_tests = 1_000
pub const max_pending_tests = 100

// Fails with 404 if there's no such sample.
pub fn load(edit tx: Tx, staff: Staff, sample_id: Int) -> Bench {
  reserve_ul = error.found(tx.one<Level>("""
    select (reserve_ul - (
      select coalesce(sum(released_ul), 0) from {latest.entries(staff, sample_id)} entry
    ))::bigint
    from {access.samples(staff)} where id = {sample_id}
    """))
  tubes = tx.all<Tube>("select * from {latest.tubes(staff, sample_id)} tube order by number")
  tests = named_tests(edit tx, staff, sample_id).map(named => named.test)
  Bench(lab.current_limits(staff, edit tx), reserve_ul, tubes, tests)
}

// The plan that was last kept. It's only a proposal, so it's no entry.
pub fn plan_under_way(edit tx: Tx, staff: Staff, sample_id: Int) -> List<Step> {
  row.required(
    tx.one<json.AsText<List<Step>>>(
      "select plan_under_way from {access.samples(staff)} where id = {sample_id}"
    )
  ).value
}

// `change` took the sample from `before` to `after`.
pub fn keep_plan(
  edit tx: Tx,
  staff: Staff,
  sample_id: Int,
  change: Change,
  before: Bench,
  after: Bench,
) {
  kept = plan_under_way(edit tx, staff, sample_id)
  steps = json.AsText(kept_after(change, before, after, kept) else return)
  tx.execute("update {access.samples(staff)} set plan_under_way = {steps} where id = {sample_id}")
}

pub data NamedTest is Row { name: Text, test: Test }

// A test is pending until an entry runs or cancels it. A spoiled run doesn't count.
pub fn named_tests(edit tx: Tx, staff: Staff, sample_id: Int) -> List<NamedTest> {
  tx.all<NamedTest>("""
    select test.name, test.volume_ul, test.strength,
      case entry.kind when 'run' then 'done' when 'cancel' then 'canceled' else 'pending' end as status
    from {access.tests(staff)}
    left join {latest.entries(staff, sample_id)} entry on entry.test = test.number
      and entry.source not in (select run.source from {latest.spoiled_runs(staff, sample_id)} run)
    where test.sample_id = {sample_id} order by test.number
    """)
}

// Returns the test's number.
pub fn add_test(
  edit tx: Tx,
  staff: Staff,
  sample_id: Int,
  name: Str,
  volume_ul: BenchVolume,
  strength: Strength,
) -> Int {
  before = load(edit tx, staff, sample_id)
  var bench = copy before
  bench.add_test(volume_ul, strength)
  number = bench.tests.size
  if number > max_tests or bench.pending_tests().size > max_pending_tests {
    fail error.conflict(
      "A sample can have {max_tests} tests, with {max_pending_tests} of them pending.",
      code: "too_many_tests",
    )
  }

  keep_plan(edit tx, staff, sample_id, :new_test, before, bench)
  tx.execute("""
    insert into {access.tests_to_add(staff)} (sample_id, number, name, volume_ul, strength, added_by)
    values ({sample_id}, {number}, {name}, {volume_ul}, {strength}, {staff.id})
    """)
  requests.review(edit tx, staff, sample_id)
  number
}

pub data Recorded is Json { entry: Int, new_tube: Int? }

pub fn receive(
  edit tx: Tx,
  staff: Staff,
  sample_id: Int,
  volume_ul: Volume,
  note: Str?,
) -> Recorded {
  before = load(edit tx, staff, sample_id)
  if before.tubes.count(tube => tube.container == :bottle) >= max_bottles
      and not (requests.asked_ul(edit tx, staff, sample_id) is some(asked_ul)
        and asked_ul <= volume_ul) {
    fail error.conflict("A sample can have {max_bottles} bottles.", code: "too_many_bottles")
  }

  var bench = copy before
  bench.receive(volume_ul)
  keep_plan(edit tx, staff, sample_id, :bottle(volume_ul), before, bench)
  append(edit tx, staff, sample_id, NewEntry { kind: :bottle, note }, bench)
}

pub fn perform(edit tx: Tx, staff: Staff, sample_id: Int, step: Step) -> Recorded {
  before = load(edit tx, staff, sample_id)
  var bench = copy before
  bench.perform(step)
  keep_plan(edit tx, staff, sample_id, :step(step), before, bench)
  append(edit tx, staff, sample_id, NewEntry.for_step(step), bench)
}

pub fn spill(edit tx: Tx, staff: Staff, sample_id: Int, lost: Draw, note: Str?) -> Recorded {
  var bench = load(edit tx, staff, sample_id)
  bench.spill(lost.tube, lost.volume_ul)
  entry = NewEntry { kind: :spill, figures: Figures { draws: [lost] }, note }
  append(edit tx, staff, sample_id, entry, bench)
}

pub fn release(
  edit tx: Tx,
  supervisor: Supervisor,
  sample_id: Int,
  volume_ul: Volume,
  reason: Str,
) -> Recorded {
  var bench = load(edit tx, supervisor.staff, sample_id)
  bench.release(volume_ul)
  entry = NewEntry { kind: :release, figures: Figures { released_ul: volume_ul }, note: reason }
  append(edit tx, supervisor.staff, sample_id, entry, bench)
}

pub fn cancel(
  edit tx: Tx,
  supervisor: Supervisor,
  sample_id: Int,
  test: Int,
  reason: Str,
) -> Recorded {
  staff = supervisor.staff
  before = load(edit tx, staff, sample_id)
  var bench = copy before
  bench.cancel(test)
  keep_plan(edit tx, staff, sample_id, :cancel, before, bench)
  entry = NewEntry { kind: :cancel, figures: Figures { test }, note: reason }
  append(edit tx, staff, sample_id, entry, bench)
}

pub fn move(
  edit tx: Tx,
  supervisor: Supervisor,
  sample_id: Int,
  to_client_id: Int,
  reason: Str,
) -> Recorded {
  // Its one entry has the supervisor, the new client and the reason, and no figures.
  claim before insert(_, by, id, new, puts_right) {
    by.id == supervisor.staff.id
      and id == sample_id
      and puts_right is none
      and new == (NewEntry {
        kind: :move,
        from_client_id: new.from_client_id,
        to_client_id,
        note: reason,
      })
  }

  claim if succeeds { insert.calls.size == 1 and requests.withdraw returned _ }

  claim before requests.withdraw(_, _, id) { id == sample_id }

  // Nor does it save a tube, a strength, a test or a plan.
  claim access.tubes_to_add never called
  claim never uses access.strengths_to_revise
  claim never uses access.tests_to_add
  claim never uses keep_plan

  staff = supervisor.staff
  bench = load(edit tx, staff, sample_id)
  accounts.check_is_client(edit tx, staff, to_client_id)

  // To avoid a deadlock, this takes the sample, its next entry and its request in a step's order.
  samples = access.samples(staff)
  from_client_id = row.required(
    tx.one<Int>("select client_id from {samples} where id = {sample_id} for no key update")
  )
  if from_client_id == to_client_id {
    fail error.conflict("The sample is already that client's.", code: "same_client")
  }

  entry = NewEntry { kind: :move, from_client_id, to_client_id, note: reason }
  recorded = append(edit tx, staff, sample_id, entry, bench)
  tx.execute("""
    update {samples} set client_id = {to_client_id}, last_move = {recorded.entry} where id = {sample_id}
    """)

  // An open request follows the sample, which the old client may no longer learn about.
  requests.withdraw(edit tx, staff, sample_id)
  recorded
}

// `after` is the sample with the entry applied.
fn append(edit tx: Tx, staff: Staff, sample_id: Int, new: NewEntry, after: Bench) -> Recorded {
  entry = insert(edit tx, staff, sample_id, new)
  var new_tube: Int? = none
  if new.kind is :bottle | :portion | :dilution {
    number = after.tubes.size
    tube = after.tubes[number - 1]
    tx.execute("""
      insert into {access.tubes_to_add(staff)} (sample_id, number, entry, container, strength, filled_ul)
      values ({sample_id}, {number}, {entry}, {tube.container}, {tube.strength}, {tube.volume_ul})
      """)
    new_tube = number
  }

  requests.review(
    edit tx,
    staff,
    sample_id,
    if new.kind == :bottle { :fulfilled } else { :withdrawn },
  )
  Recorded { entry, new_tube }
}

data DrawRow is Row { sample_id: Int, entry: Int, position: Int, tube: Int, volume_ul: Int }

// Saves an entry and its draws, and returns its number. A void or a correction `puts_right`
// another.
pub fn insert(
  edit tx: Tx,
  staff: Staff,
  sample_id: Int,
  new: NewEntry,
  puts_right: Target? = none,
) -> Int {
  Figures { draws, diluent_ul, filled_ul, released_ul, test } = new.figures
  (corrects, replaces) = (puts_right?.number, puts_right?.source)
  entries = access.entries_to_add(staff)
  entry = 1 + row.required(
    tx.one<Int>("select coalesce(max(number), 0) from {entries} where sample_id = {sample_id}")
  )
  tx.execute("""
    insert into {entries}
      (sample_id, number, kind, diluent_ul, released_ul, test, note, recorded_by,
      filled_ul, corrects, replaces, from_client_id, to_client_id)
    values ({sample_id}, {entry}, {new.kind}, {diluent_ul}, {released_ul}, {test},
      {new.note}, {staff.id}, {filled_ul}, {corrects}, {replaces},
      {new.from_client_id}, {new.to_client_id})
    """)
  _ = tx.insert_all(
    access.draws_to_add(staff),
    List.filled_by(draws.size, position => {
      Draw { tube, volume_ul } = draws[position]
      DrawRow { sample_id, entry, position, tube, volume_ul }
    }),
  )

  entry
}

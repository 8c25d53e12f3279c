// Saves a sample's entries, tubes, tests and plan. The callers have judged each change already, and
// the claims in src/main.stet hold them to that.
import error
import json { Json }
import sql { Row }
import server/db { Tx }
import server/row
import ./access { Staff }
import ./bench { Bench, Test }
import ./entries { Figures, NewEntry, Target }
import ./requests
import ./steps { Draw }
import ./stored
import ./under_way { Change, kept_after }

// Locks the sample's row and returns its client, or fails with 404 if there's no such sample. Work
// that updates the row after saving its entry calls this first. It then takes the sample, its next
// entry and its request in the same order as a step does, so they don't deadlock.
pub fn lock_sample(edit tx: Tx, staff: Staff, sample_id: Int) -> Int {
  samples = access.samples(staff)
  error.found(
    tx.one<Int>("select client_id from {samples} where id = {sample_id} for no key update")
  )
}

// `change` took the sample from `before` to `after`.
pub fn keep_plan(
  edit tx: Tx,
  staff: Staff,
  sample_id: Int,
  change: Change,
  before: Bench,
  after: Bench,
) {
  kept = stored.plan_under_way(edit tx, staff, sample_id)
  steps = json.AsText(kept_after(change, before, after, kept) else return)
  tx.execute("update {access.samples(staff)} set plan_under_way = {steps} where id = {sample_id}")
}

pub fn insert_test(edit tx: Tx, staff: Staff, sample_id: Int, number: Int, name: Str, test: Test) {
  tx.execute("""
    insert into {access.tests_to_add(staff)} (sample_id, number, name, volume_ul, strength, added_by)
    values ({sample_id}, {number}, {name}, {test.volume_ul}, {test.strength}, {staff.id})
    """)
}

pub data Recorded is Json { entry: Int, new_tube: Int? }

// Saves an entry and any tube that it fills, and brings an open request up to date. `after` is the
// sample with the entry applied.
pub fn append(edit tx: Tx, staff: Staff, sample_id: Int, new: NewEntry, after: Bench) -> Recorded {
  entry = insert(edit tx, staff, sample_id, new)
  var new_tube: Int? = none
  if new.kind is :bottle | :portion | :dilution {
    number = after.tubes.size
    tube = after.tubes[number - 1]
    tx.execute("""
      insert into {access.tubes_to_add(staff)} (sample_id, number, entry, container, strength, filled_ul)
      values ({sample_id}, {number}, {entry}, {tube.container}, {tube.strength}, {tube.volume_ul})
      """)
    new_tube = number
  }

  requests.review(
    edit tx,
    staff,
    sample_id,
    if new.kind == :bottle { :fulfilled } else { :withdrawn },
  )
  Recorded { entry, new_tube }
}

data DrawRow is Row { sample_id: Int, entry: Int, position: Int, tube: Int, volume_ul: Int }

// Saves an entry and its draws, and returns its number. Only a void or a correction has a target.
pub fn insert(
  edit tx: Tx,
  staff: Staff,
  sample_id: Int,
  new: NewEntry,
  target: Target? = none,
) -> Int {
  Figures { draws, diluent_ul, filled_ul, released_ul, test } = new.figures
  (corrects, replaces) = (target?.number, target?.source)
  entries = access.entries_to_add(staff)
  entry = 1 + row.required(
    tx.one<Int>("select coalesce(max(number), 0) from {entries} where sample_id = {sample_id}")
  )
  tx.execute("""
    insert into {entries}
      (sample_id, number, kind, diluent_ul, released_ul, test, note, recorded_by,
      filled_ul, corrects, replaces, from_client_id, to_client_id)
    values ({sample_id}, {entry}, {new.kind}, {diluent_ul}, {released_ul}, {test},
      {new.note}, {staff.id}, {filled_ul}, {corrects}, {replaces},
      {new.from_client_id}, {new.to_client_id})
    """)
  _ = tx.insert_all(
    access.draws_to_add(staff),
    List.filled_by(draws.size, position => {
      Draw { tube, volume_ul } = draws[position]
      DrawRow { sample_id, entry, position, tube, volume_ul }
    }),
  )

  entry
}

// A sample's history is a list of entries that only grows, and its Bench is derived from that. Each
// function here tries its change on the Bench first, and saves it only if the rules allow it.
import error
import json { Json }
import sql { Row }
import server/db { Tx }
import server/row
import ./access { Staff }
import ./bench { Bench, Level, Tube }
import ./lab
import ./measures { Volume }

const max_tubes = 1_000

pub type Kind = bottle | portion | dilution | spill | run | cancel | release
pub Kind is Json
pub Kind is Row

// Fails with 404 if there's no such sample.
pub fn load(edit tx: Tx, staff: Staff, sample_id: Int) -> Bench {
  reserve_ul = error.found(
    tx.one<Level>("select reserve_ul from {access.samples(staff)} where id = {sample_id}")
  )
  tubes = tx.all<Tube>("""
    select container, strength, filled_ul as volume_ul
    from {access.tubes(staff)} where sample_id = {sample_id} order by number
    """)
  Bench(lab.current_limits(staff, edit tx), reserve_ul, tubes, [])
}

pub data Recorded is Json { entry: Int, new_tube: Int? }

pub fn receive(
  edit tx: Tx,
  staff: Staff,
  sample_id: Int,
  volume_ul: Volume,
  note: Str?,
) -> Recorded {
  var bench = load(edit tx, staff, sample_id)
  bench.receive(volume_ul)
  append(edit tx, staff, sample_id, NewEntry { kind: :bottle, note }, bench)
}

data NewEntry { kind: Kind, note: Str? }

// `after` is the sample with the entry applied.
fn append(edit tx: Tx, staff: Staff, sample_id: Int, new: NewEntry, after: Bench) -> Recorded {
  entries = access.entries(staff)
  entry = 1 + row.required(
    tx.one<Int>("select coalesce(max(number), 0) from {entries} where sample_id = {sample_id}")
  )
  tx.execute("""
    insert into {entries} (sample_id, number, kind, note, recorded_by)
    values ({sample_id}, {entry}, {new.kind}, {new.note}, {staff.id})
    """)

  if new.kind is not (:bottle | :portion | :dilution) { return Recorded { entry, new_tube: none } }

  number = after.tubes.size
  if number > max_tubes {
    fail error.conflict("A sample can have {max_tubes} tubes.", code: "too_many_tubes")
  }

  tube = after.tubes[number - 1]
  tx.execute("""
    insert into {access.tubes(staff)} (sample_id, number, entry, container, strength, filled_ul)
    values ({sample_id}, {number}, {entry}, {tube.container}, {tube.strength}, {tube.volume_ul})
    """)
  Recorded { entry, new_tube: number }
}

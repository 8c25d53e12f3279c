// Gives a sample to another client, by an entry that names both.
import error
import server/db { Tx }
import ./access { Supervisor }
import ./accounts
import ./entries { NewEntry }
import ./ledger { Recorded }
import ./requests
import ./stored

pub fn move(
  edit tx: Tx,
  supervisor: Supervisor,
  sample_id: Int,
  to_client_id: Int,
  reason: Str,
) -> Recorded {
  // Its one entry has the supervisor, the new client and the reason, and no figures.
  claim before ledger.insert(_, by, id, new, target) {
    by.id == supervisor.staff.id
      and id == sample_id
      and target is none
      and new == (NewEntry {
        kind: :move,
        from_client_id: new.from_client_id,
        to_client_id,
        note: reason,
      })
  }

  claim if succeeds {
    ledger.insert.calls.size == 1 and requests.withdraw returned _
  }

  claim before requests.withdraw(_, _, id) { id == sample_id }

  // Nor does it save a tube, a strength, a test or a plan.
  claim access.tubes_to_add never called
  claim never uses access.strengths_to_revise
  claim never uses access.tests_to_add
  claim never uses ledger.keep_plan

  staff = supervisor.staff
  bench = stored.load(edit tx, staff, sample_id)
  accounts.check_is_client(edit tx, staff, to_client_id)

  from_client_id = ledger.lock_sample(edit tx, staff, sample_id)
  if from_client_id == to_client_id {
    fail error.conflict("The sample is already that client's.", code: "same_client")
  }

  entry = NewEntry { kind: :move, from_client_id, to_client_id, note: reason }
  recorded = ledger.append(edit tx, staff, sample_id, entry, bench)
  tx.execute("""
    update {access.samples(staff)} set client_id = {to_client_id}, last_move = {recorded.entry}
    where id = {sample_id}
    """)

  // An open request follows the sample, which the old client may no longer learn about.
  requests.withdraw(edit tx, staff, sample_id)
  recorded
}

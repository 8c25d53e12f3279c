// The routes that record what happens to a sample.
import format
import json { Json }
import server/db { Tx }
import server/http { Created }
import server/verbs { Verbs }
import ./access { Staff, Supervisor }
import ./actions
import ./corrections { Corrected, GivenFigures }
import ./ledger { Recorded }
import ./measures { Volume }
import ./moves
import ./steps { Draw, Step }

pub fn add_routes(edit router: http.Router<access.Login>) {
  router.change("POST /samples/:id/steps", record_step)
  router.change("POST /samples/:id/spills", record_spill)
  router.change("POST /samples/:id/bottles", receive_bottle)
  router.change("POST /samples/:id/releases", release_reserve)
  router.change("POST /samples/:id/tests/:test/cancel", cancel_test)
  router.change("POST /samples/:id/entries/:entry/void", void_entry)
  router.change("POST /samples/:id/entries/:entry/correct", correct_entry)
  router.change("POST /samples/:id/move", move_sample)
}

type Note = Text
  where not it.is_blank() and it.char_count() <= 1_000, "must be 1 to 1,000 characters"

fn record_step(staff: Staff, edit tx: Tx, id: Int, step: Step) -> Created<Recorded> {
  Created(actions.perform(edit tx, staff, id, step))
}

data Spill is Json { tube: Int, volume_ul: Volume, note: Note? = none }

fn record_spill(staff: Staff, edit tx: Tx, id: Int, spill: Spill) -> Created<Recorded> {
  lost = Draw { tube: spill.tube, volume_ul: spill.volume_ul }
  Created(actions.spill(edit tx, staff, id, lost, spill.note))
}

data Bottle is Json { volume_ul: Volume, note: Note? = none }

fn receive_bottle(staff: Staff, edit tx: Tx, id: Int, bottle: Bottle) -> Created<Recorded> {
  Created(actions.receive(edit tx, staff, id, bottle.volume_ul, bottle.note))
}

data Release is Json { volume_ul: Volume, reason: Note }

fn release_reserve(
  supervisor: Supervisor,
  edit tx: Tx,
  id: Int,
  release: Release,
) -> Created<Recorded> {
  Created(actions.release(edit tx, supervisor, id, release.volume_ul, release.reason))
}

data Reason is Json { reason: Note }

fn cancel_test(
  supervisor: Supervisor,
  edit tx: Tx,
  id: Int,
  test: Int,
  why: Reason,
) -> Created<Recorded> {
  Created(actions.cancel(edit tx, supervisor, id, test, why.reason))
}

fn void_entry(
  supervisor: Supervisor,
  edit tx: Tx,
  id: Int,
  entry: Int,
  why: Reason,
) -> Created<Corrected> {
  Created(corrections.void(edit tx, supervisor, id, entry, why.reason))
}

data Correction is Json { reason: Note, figures: format.Flat<GivenFigures> }

fn correct_entry(
  supervisor: Supervisor,
  edit tx: Tx,
  id: Int,
  entry: Int,
  correction: Correction,
) -> Created<Corrected> {
  Correction { reason, figures } = correction
  Created(corrections.correct(edit tx, supervisor, id, entry, figures.value, reason))
}

data Move is Json { client_id: Int, reason: Note }

fn move_sample(supervisor: Supervisor, edit tx: Tx, id: Int, move: Move) -> Created<Recorded> {
  Created(moves.move(edit tx, supervisor, id, move.client_id, move.reason))
}

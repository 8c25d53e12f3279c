// The lab's measuring limits, which apply to every sample.
import server/db { Tx }
import server/http
import server/row
import server/verbs { Verbs }
import ./access { Staff, Supervisor }
import ./measures { Limits }
import ./requests

pub fn add_routes(edit router: http.Router<access.Login>) {
  router.query("GET /limits", current_limits)
  router.change("PUT /limits", set_limits)
}

pub fn current_limits(staff: Staff, edit tx: Tx) -> Limits {
  row.required(tx.one<Limits>("select * from {access.limits(staff)} order by id desc limit 1"))
}

// The earlier limits are kept, to show what applied when a step was recorded.
fn set_limits(supervisor: Supervisor, edit tx: Tx, new: Limits) -> Limits {
  tx.execute("""
    insert into {access.limits_to_set(supervisor)}
      (min_draw_ul, tube_capacity_ul, tube_residue_ul, bottle_residue_ul, set_by)
    values ({new.min_draw_ul}, {new.tube_capacity_ul}, {new.tube_residue_ul},
      {new.bottle_residue_ul}, {supervisor.staff.id})
    """)
  requests.review_all(edit tx, supervisor.staff)
  new
}

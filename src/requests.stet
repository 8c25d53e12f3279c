// Requests to a client for more material. A supervisor opens one, and from then on it follows the
// plan's shortfall, until there's none or the sample is moved to another client.
import error
import json { Json }
import sql { Row }
import server/db { Db, Page, Tx }
import server/http { Created, SignedIn }
import server/owned
import server/row_ids { Id }
import server/verbs { Verbs }
import ./access { Requests, Staff, Supervisor }
import ./plan
import ./stored

pub fn add_routes(edit router: http.Router<access.Login>) {
  router.read("GET /requests", list_requests)
  router.change("POST /samples/:id/requests", ask_client)
}

pub type Status = open | fulfilled | withdrawn
Status is Json
Status is Row

pub data Request is Json, Row {
  id: Id<Requests>,
  sample_id: Int,
  client_id: Int,  // Who was asked.
  volume_ul: Int,
  status: Status,
  asked_at: Moment,
}

data Filter is http.Query { status: Status? = none }

fn list_requests(
  user: SignedIn<access.Login>,
  filter: Filter,
  paging: owned.Wanted<100>,
) -> Page<Request> {
  claim if succeeds {
    every request in result.items { access.may_see(user, request.client_id) }
  }

  claim if succeeds {
    last db.page<Request, sql.Rows<Requests>>(_, _, _) returned page
      and result.items == page.items
      and result.next == page.next
  }

  // Nothing else is read, so there's nothing else that the reply could give away.
  claim never uses Db except [db.page]
  claim db.page.calls.size <= 1
  claim before access.visible_requests(reader) { identical(reader, user) }

  var rows = access.visible_requests(user)
  if filter.status is some(status) { rows = rows.where("status = {status}") }
  page = db.page<Request>(rows, "asked_at, id", paging.page())
  for request in page.items { access.check_may_see(user, request.client_id) }
  page
}

fn ask_client(supervisor: Supervisor, edit tx: Tx, id: Int) -> Created<Request> {
  staff = supervisor.staff
  volume_ul = shortfall_ul(edit tx, staff, id)
  if volume_ul == 0 {
    fail error.conflict("The plan doesn't fall short.", code: "not_short")
  }

  Created(add(edit tx, staff, id, volume_ul))
}

fn add(edit tx: Tx, staff: Staff, sample_id: Int, volume_ul: Int) -> Request {
  tx.execute_one<Request>("""
    insert into {access.requests_to_save(staff)} (id, sample_id, volume_ul, asked_by, client_id)
    values ({access.new_id()}, {sample_id}, {volume_ul}, {staff.id},
      (select sample.client_id from {access.samples(staff)} where sample.id = {sample_id}))
    on conflict (sample_id) where status = 'open' do nothing returning *
    """)
    else fail error.conflict("The client has been asked already.", code: "already_asked")
}

fn set_volume(edit tx: Tx, staff: Staff, sample_id: Int, volume_ul: Int) {
  tx.execute("""
    update {access.requests_to_save(staff)} set volume_ul = {volume_ul}
    where sample_id = {sample_id} and status = 'open'
    """)
}

fn close(edit tx: Tx, staff: Staff, sample_id: Int, ending: Status) {
  tx.execute("""
    update {access.requests_to_save(staff)} set status = {ending}
    where sample_id = {sample_id} and status = 'open'
    """)
}

// For a move. Unlike `close`, this may be done while the plan falls short.
pub fn withdraw(edit tx: Tx, staff: Staff, sample_id: Int) {
  tx.execute("""
    update {access.requests_to_save(staff)} set status = 'withdrawn'
    where sample_id = {sample_id} and status = 'open'
    """)
}

// This is the shortfall of the sample as it was last loaded, with its plan that's under way.
pub spec fn is_shortfall(sample_id: Int, volume_ul: Int) -> Bool {
  last stored.load(_, _, loaded_id) returned bench
    and last stored.plan_under_way(_, _, planned_id) returned under_way
    and loaded_id == sample_id
    and planned_id == sample_id
    and plan.shortfall_ul(bench, under_way) == volume_ul
}

fn shortfall_ul(edit tx: Tx, staff: Staff, sample_id: Int) -> Int {
  bench = stored.load(edit tx, staff, sample_id)
  plan.shortfall_ul(bench, stored.plan_under_way(edit tx, staff, sample_id))
}

// The volume of the sample's open request, if it has one.
pub fn asked_ul(edit tx: Tx, staff: Staff, sample_id: Int) -> Int? {
  requests = access.requests(staff)
  tx.one<Int>("select volume_ul from {requests} where sample_id = {sample_id} and status = 'open'")
}

// Brings the sample's open request up to date, if it has one. Every change to a sample ends with
// this. `ending` is the status that the request gets if nothing more is needed.
pub fn review(edit tx: Tx, staff: Staff, sample_id: Int, ending: Status = :withdrawn) {
  _ = asked_ul(edit tx, staff, sample_id) else return
  volume_ul = shortfall_ul(edit tx, staff, sample_id)
  if volume_ul == 0 {
    close(edit tx, staff, sample_id, ending)
  } else {
    set_volume(edit tx, staff, sample_id, volume_ul)
  }
}

pub fn review_all(edit tx: Tx, staff: Staff) {
  asked_for = tx.all<Int>(
    "select sample_id from {access.requests(staff)} where status = 'open' order by sample_id"
  )
  for sample_id in asked_for { review(edit tx, staff, sample_id) }
}

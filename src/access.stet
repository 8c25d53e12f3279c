// Who is calling, and which rows they may reach. A statement takes each table from one of these
// functions, so a handler can't forget the rule.

import clock
import error
import json { Json }
import keys
import sql { Row }
import server/auth
import server/db { Tx }
import server/http { SignedIn }
import server/row_ids
import server/tables
import server/verbs

// ## Callers

// In order of rank, since the library knows a role by its number. Analysts and supervisors are the
// lab's staff.
pub type Role = client | analyst | supervisor
pub Role is Json
pub Role is Row

// Who signed in, and with which stored token. The admin's isn't one.
pub type Login { account_id: Int, token_hash: [u8; 32]? }

fn Login.name(self) -> Text { "{@account_id}" }

// An analyst or a supervisor.
pub check Staff { pub readonly id: Int }

pub Staff is verbs.Caller<Login> {
  checks = ["staff"]
  role = Int(Role.analyst)

  fn admit(take by: SignedIn<Login>, _given: (), edit _tx: verbs.NoDatabase) -> Staff {
    claim if succeeds {
      by.role >= Int(Role.analyst) and by.id.account_id == result.id
    }

    check_role(by, :analyst)
    Staff { id: by.id.account_id }
  }
}

pub check Supervisor { pub readonly staff: Staff, token_hash: [u8; 32]? }

pub Supervisor is verbs.Caller<Login> {
  checks = ["staff", "supervisor"]
  role = Int(Role.supervisor)

  fn admit(take by: SignedIn<Login>, _given: (), edit _tx: verbs.NoDatabase) -> Supervisor {
    claim if succeeds {
      by.role >= Int(Role.supervisor) and by.id.account_id == result.staff.id
    }

    check_role(by, :supervisor)
    Supervisor { staff: Staff { id: by.id.account_id }, token_hash: by.id.token_hash }
  }
}

// The library has refused a lower role already, but a proof can't see that.
fn check_role(user: SignedIn<Login>, least: Role) {
  if user.role < Int(least) { fail error.forbidden() }
}

// The first migration adds this account, which is a supervisor's.
pub const admin_id = 1

data TokenOwner is Row { id: Int, role: Role }

// The admin's token is a setting. Every other is stored, as its hash.
pub fn sign_in(request: http.SignInRequest, admin_token: keys.Key) -> auth.SignIn<Login> {
  proof = auth.verify_key("ADMIN_TOKEN", request.bearer(), admin_token) catch e {
    return auth.key_unavailable(e)
  }

  if proof is not none {
    admin = Login { account_id: admin_id, token_hash: none }
    return auth.by_proof_lookup_with_id(proof, _ => :found(admin, Int(Role.supervisor)), Login.name)
  }

  auth.by_hash_with_id(request.bearer(), hash => find_login(hash), Login.name)
}

fn find_login(hash: [u8; 32]) -> auth.LookupResult<Login> {
  owner = Accounts.whole().find_by_token<TokenOwner>("token_hash", hash) else return :unknown
  :found(Login { account_id: owner.id, token_hash: hash }, Int(owner.role))
}

// A caller is signed in before their transaction begins, so their token may have ended since.
pub fn check_still_signed_in(edit tx: Tx, caller: Supervisor) {
  hash = caller.token_hash else return
  if tx.one<Int>("select id from {Accounts.rows()} where token_hash = {hash}") is none {
    fail error.new(401, "sign in to do this")
  }
}

// Work is recorded in the name of a token's account. A client records none.
pub fn check_may_get_token(caller: Supervisor, id: Int, role: Role) {
  if caller.staff.id != admin_id and id != caller.staff.id and role != :client {
    fail error.forbidden()
  }

  if id == admin_id {
    fail error.conflict("The admin only signs in with ADMIN_TOKEN.", code: "admin_account")
  }
}

// ## Tables

// JavaScript reads numbers of this many digits exactly.
const max_id = 999_999_999_999_999

// For a row that a client sees. Gaps in a counter would tell them how many rows the others have.
pub fn new_id() -> Int { 1 + clock.random_id(max_id) }

pub type Accounts {}
Accounts is tables.Shared { name = "account" }

pub fn accounts(_: Staff) -> sql.Rows<Accounts> { Accounts.rows().read_only() }

pub fn accounts_to_manage(_: Supervisor) -> sql.Writable<Accounts, sql.Everyone> { Accounts.rows() }

pub type LimitRows {}
LimitRows is tables.Shared { name = "limits" }

pub fn limits(_: Staff) -> sql.Rows<LimitRows> { LimitRows.rows().read_only() }

pub fn limits_to_set(_: Supervisor) -> sql.Writable<LimitRows, sql.Everyone> { LimitRows.rows() }

pub type Samples {}
Samples is tables.Shared { name = "sample" }

pub Samples is row_ids.Table {
  Key = Int
  fn column() -> row_ids.Column { Samples.whole().ids_in("id") }
}

pub fn samples(_: Staff) -> sql.Writable<Samples, sql.Everyone> { Samples.rows() }

pub spec fn may_see(user: SignedIn<Login>, client_id: Int) -> Bool {
  user.role >= Int(Role.analyst) or user.id.account_id == client_id
}

// A proof can't see which rows a statement returns, so each is checked before it's shown.
pub fn check_may_see(user: SignedIn<Login>, client_id: Int) {
  claim may_see(user, client_id)

  if user.role < Int(Role.analyst) and client_id != user.id.account_id {
    panic("a client's query found another's row")
  }
}

// Staff see every sample, and a client only their own.
pub fn visible_samples(user: SignedIn<Login>) -> sql.Rows<Samples> {
  all = Samples.rows().read_only()
  if user.role >= Int(Role.analyst) { all } else { all.where("client_id = {user.id.account_id}") }
}

pub type Entries {}
Entries is tables.Shared { name = "entry" }

pub fn entries(_: Staff) -> sql.Rows<Entries> { Entries.rows().read_only() }

pub fn entries_to_add(_: Staff) -> sql.Writable<Entries, sql.Everyone> { Entries.rows() }

pub type Tubes {}
Tubes is tables.Shared { name = "tube" }

pub fn tubes(_: Staff) -> sql.Rows<Tubes> { Tubes.rows().read_only() }

pub fn tubes_to_add(_: Staff) -> sql.Writable<Tubes, sql.Everyone> { Tubes.rows() }

pub type RevisedStrengths {}
RevisedStrengths is tables.Shared { name = "revised_strength" }

pub fn revised_strengths(_: Staff) -> sql.Rows<RevisedStrengths> {
  RevisedStrengths.rows().read_only()
}

pub fn strengths_to_revise(_: Supervisor) -> sql.Writable<RevisedStrengths, sql.Everyone> {
  RevisedStrengths.rows()
}

pub type Draws {}
Draws is tables.Shared { name = "draw" }

pub fn draws(_: Staff) -> sql.Rows<Draws> { Draws.rows().read_only() }

pub fn draws_to_add(_: Staff) -> sql.Writable<Draws, sql.Everyone> { Draws.rows() }

pub type Tests {}
Tests is tables.Shared { name = "test" }

pub fn tests(_: Staff) -> sql.Rows<Tests> { Tests.rows().read_only() }

pub fn tests_to_add(_: Staff) -> sql.Writable<Tests, sql.Everyone> { Tests.rows() }

pub type Requests {}
Requests is tables.Shared { name = "request" }

pub Requests is row_ids.Table {
  Key = Int
  fn column() -> row_ids.Column { Requests.whole().ids_in("id") }
}

pub fn requests(_: Staff) -> sql.Rows<Requests> { Requests.rows().read_only() }

pub fn requests_to_save(_: Staff) -> sql.Writable<Requests, sql.Everyone> { Requests.rows() }

// A client sees what they were asked for, whoever has the sample now.
pub fn visible_requests(user: SignedIn<Login>) -> sql.Rows<Requests> {
  all = Requests.rows().read_only()
  if user.role >= Int(Role.analyst) { all } else { all.where("client_id = {user.id.account_id}") }
}

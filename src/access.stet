// Who is calling, and which rows they may reach. A statement takes each table from one of these
// functions, so a handler can't forget the rule.

import json { Json }
import keys
import sql { Row }
import server/auth
import server/http { MaybeStaff, SignedIn, Staff }
import server/tables
import server/verbs

// ## Callers

// In order of rank, since the library knows a role by its number. Analysts and supervisors are the
// lab's staff.
pub type Role = client | analyst | supervisor
pub Role is Json
pub Role is Row

pub type Supervisor = verbs.HasRole<Text, 2>
expect Int(Role.supervisor) == 2

// The first migration adds this account, which is a supervisor's.
const admin_id: Str = "1"

data TokenOwner is Row { id: Int, role: Role }

// The admin's token is a setting. Every other is stored, as its hash.
pub fn sign_in(request: http.SignInRequest, admin_token: keys.Key) -> auth.SignIn<Text> {
  proof = auth.verify_key("ADMIN_TOKEN", request.bearer(), admin_token) catch e {
    return auth.key_unavailable(e)
  }

  if proof is not none {
    return auth.by_proof_lookup(proof, _ => :found(copy admin_id, Int(Role.supervisor)))
  }

  auth.by_hash(request.bearer(), hash => {
    owner = Accounts.whole().find_by_token<TokenOwner>("token_hash", hash) else return :unknown
    :found("{owner.id}", Int(owner.role))
  })
}

pub fn account_id(user: SignedIn<Text>) -> Int {
  user.id.to_int() else panic("sign_in only gives out the ids of accounts")
}

// ## Tables

pub type Accounts {}
Accounts is tables.Shared { name = "account" }

pub fn accounts(_: Staff<Text>) -> sql.Rows<Accounts> { Accounts.rows().read_only() }

pub fn accounts_to_manage(_: Supervisor) -> sql.Writable<Accounts, sql.Everyone> { Accounts.rows() }

pub type LimitRows {}
LimitRows is tables.Shared { name = "limits" }

pub fn limits(_: Staff<Text>) -> sql.Rows<LimitRows> { LimitRows.rows().read_only() }

pub fn limits_to_set(_: Supervisor) -> sql.Writable<LimitRows, sql.Everyone> { LimitRows.rows() }

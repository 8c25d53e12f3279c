// Supervisors add accounts, and hand out clients' tokens. The admin hands out the staff's.
import error
import json { Json }
import sql { Row }
import server/auth
import server/db { Tx }
import server/http { Created }
import server/owned
import server/row
import server/verbs { Verbs }
import ./access { Role, Staff, Supervisor }

pub fn add_routes(edit router: http.Router<access.Login>) {
  router.read("GET /accounts", list_accounts)
  router.change("POST /accounts", add_account)

  // A token is never stored, so a retry can't be sent the same one. It gets a new one.
  router.change("POST /accounts/:id/token", replace_token, key: :ignored)
}

type Name = Text where not it.is_blank() and it.char_count() <= 100, "must have 1 to 100 characters"

// An account from an earlier version may have a blank name.
data Account is Json, Row { id: Int, name: Text, role: Role }

fn list_accounts(staff: Staff, paging: owned.Wanted<100>) -> db.Page<Account> {
  db.page<Account>(access.accounts(staff), "id", paging.page())
}

data NewAccount is Json { name: Name, role: Role }
data Added is Json, Row { id: Int }

fn add_account(supervisor: Supervisor, edit tx: Tx, new: NewAccount) -> Created<Added> {
  claim never uses auth.new_token  // Adding an account gives no way to sign in as it.

  Created(row.required(tx.execute_one<Added>("""
    insert into {access.accounts_to_manage(supervisor)} (name, role) values ({new.name}, {new.role})
    returning *
    """)))
}

fn replace_token(supervisor: Supervisor, edit tx: Tx, id: Int) -> http.Response {
  access.check_still_signed_in(edit tx, supervisor)
  account = find_account(edit tx, supervisor.staff, id)
  access.check_may_get_token(supervisor, account.id, account.role)
  issue_token(edit tx, supervisor, account)
}

// Fails with 404 if there's no such account.
fn find_account(edit tx: Tx, staff: Staff, id: Int) -> Account {
  error.found(tx.find<Account>(access.accounts(staff), id))
}

pub fn check_is_client(edit tx: Tx, staff: Staff, id: Int) {
  if tx.one<Role>("select role from {access.accounts(staff)} where id = {id}") != :client {
    fail error.conflict("That isn't a client's account.", code: "no_such_client")
  }
}

// The account's last token stops working.
fn issue_token(edit tx: Tx, supervisor: Supervisor, account: Account) -> http.Response {
  token = auth.new_token()
  accounts = access.accounts_to_manage(supervisor)
  tx.must_change("update {accounts} set token_hash = {token.hash} where id = {account.id}")
  http.json_with_token(201, "token", token)
}

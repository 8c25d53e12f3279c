// Tracks a testing lab's liquid samples, and plans how to cover each one's tests. Any number of
// copies can share the database. NOTES.md lists the rules that must always hold, and README.md says
// what checks each of them.

import cores
import keys
import settings
import system
import server/config
import server/db { Db, Tx }
import server/http
import ./access
import ./accounts
import ./actions
import ./corrections
import ./database
import ./history
import ./lab
import ./latest
import ./ledger
import ./moves
import ./records
import ./requests
import ./samples
import ./stored

// Every other way to a table takes a Staff, so these two lists are all that a client can reach.
claim never uses access.visible_samples except [samples.list_samples]
claim never uses access.visible_requests except [requests.list_requests]

// Only the admin is given a token that passes as another member of staff, and nobody is given one
// for the admin's account.
claim before accounts.issue_token(_, caller, account) inside db.change {
  last accounts.find_account(_, _, _) returned found
    and found == account
    and account.id != access.admin_id
    and if Int(account.role) >= Int(access.Role.analyst) and account.id != caller.staff.id {
      caller.staff.id == access.admin_id
    }
}

// A token that has ended can't be used to get another, even by a request that was already open.
claim before accounts.issue_token(_, caller, _) inside db.change {
  last access.check_still_signed_in(_, checked) returned _ and identical(checked, caller)
}

claim never uses access.accounts_to_manage except [accounts.add_account, accounts.issue_token]

// Each entry that's saved is a change that the rules allowed, to the sample as that same
// transaction found it.
claim before ledger.append(_, _, sample_id, entry, after) inside db.change {
  last stored.load(_, _, loaded_id) returned before
    and loaded_id == sample_id
    and entry.leads(before, after)
}

// So is each void or correction, with the history that the same transaction read.
claim before corrections.save(_, _, sample_id, target, entry, before, after) inside db.change {
  last stored.load(_, _, loaded_id) returned loaded
    and last latest.history(_, _, read_id) returned recorded
    and last corrections.judge(bench, entries, judged_target, judged_entry) returned allowed
    and loaded_id == sample_id
    and read_id == sample_id
    and bench == loaded
    and entries == recorded
    and judged_target == target
    and judged_entry == entry
    and before == loaded
    and after == allowed
}

claim never uses ledger.insert except [ledger.append, corrections.save]
claim never uses access.strengths_to_revise except [corrections.save]
claim never uses access.entries_to_add except [ledger.insert]
claim never uses access.draws_to_add except [ledger.insert]
claim never uses access.tubes_to_add except [ledger.append]
claim never uses access.tests_to_add except [ledger.insert_test]
claim never uses ledger.insert_test except [actions.add_test]

// A request is only ever for the shortfall that its transaction found. It only closes at none,
// unless a move withdraws it.
claim before requests.add(_, _, sample_id, volume_ul) inside db.change {
  volume_ul > 0 and requests.is_shortfall(sample_id, volume_ul)
}

claim before requests.set_volume(_, _, sample_id, volume_ul) inside db.change {
  volume_ul > 0 and requests.is_shortfall(sample_id, volume_ul)
}

claim before requests.close(_, _, sample_id, _) inside db.change {
  requests.is_shortfall(sample_id, 0)
}

claim never uses requests.withdraw except [moves.move]

claim never uses access.requests_to_save except [
  requests.add,
  requests.set_volume,
  requests.close,
  requests.withdraw,
]

// Those rules count on transactions behaving as if they ran one at a time.
claim never uses db.all_read_committed

fn add_routes(edit router: http.Router<access.Login>) {
  // Every caller has to be signed in, apart from the readiness check's.
  claim before http.Router.adds(_, route, _) {
    route.entry is :credential or route.text == "GET /healthz"
  }

  accounts.add_routes(edit router)
  lab.add_routes(edit router)
  samples.add_routes(edit router)
  records.add_routes(edit router)
  history.add_routes(edit router)
  requests.add_routes(edit router)
  router.health("/healthz", () => true)
}

// HOSTS lists the names that the server answers to, and DATABASE_URL names the database.
fn main() {
  system.private_file_modes()  // so that this machine's other users can't read what it saves
  host = settings.host("HOST") else "127.0.0.1"
  port = settings.port("PORT") else 8080
  admin_token = Keys.get("ADMIN_TOKEN") else fail config.invalid("ADMIN_TOKEN", "it isn't set")
  if not keys.has_min_size(admin_token, 16) {
    fail config.invalid("ADMIN_TOKEN", "it's under 16 bytes, so it could be guessed")
  }

  // Most changes plan again inside their transaction. At the quotas, that takes a second or two.
  http_config = http.Config { max_body: 65_536, cpu: 10s }

  // Check the settings first, since a migration can't be undone.
  http_config.validate(host)

  // Transactions behave as if they ran one at a time, across all copies of the server. So what a
  // handler has checked is still true when it commits.
  var opened = db.open_from_settings(db.all_serializable())

  // A transaction is idle while it plans, and the usual 3 s isn't enough on a busy machine.
  opened.idle_transaction_timeout = http_config.cpu
  opened.migrate<database.Migrations>()

  // Up to four cores serve requests. They share what's created above, and the database's
  // connections. Each has its own copy of anything that's created inside this call
  // (`stet doc SERVICE.cores`).
  cores.each(config.core_count(port), _ => {
    with Db = opened {
      http.serve(
        host,
        port,
        http_config,
        request => access.sign_in(request, admin_token),
        http.json_errors,
        add_routes,
      )
    }
  })
}

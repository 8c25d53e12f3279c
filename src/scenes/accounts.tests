// Accounts, and who may get a token for each.
import keys { KeyChecks }
import tasks
import server/scenarios { TestClient, anonymous, start, wait }
import ../access { Role }
import ../testing/api {
  Person, add_account, add_person, admin, ask_for_token, early_migrations, register, release,
  sample_id, server_keys, the_sample, with_new_token, with_sample, with_server, with_token,
  with_upgrade,
}

with scenarios
with Keys, KeyChecks = server_keys()

test "only supervisors hand out tokens, and a new token ends the last one" {
  with_server(() => {
    (asha, acme) = (add_person("asha", :analyst), add_person("acme", :client))
    expect asha.http.get("/accounts").text_at("items.2.role") == "client"
    expect acme.http.get("/accounts").status() == 403
    expect anonymous().get("/accounts").status() == 401
    expect asha.http.post("/accounts", `{"name":"me","role":"supervisor"}`).status() == 403
    expect asha.http.post("/accounts/1/token", "").status() == 403
    expect admin().post("/accounts/{asha.id}/token", "").status() == 201
    expect asha.http.get("/accounts").status() == 401
  })
}

test "a supervisor gets no token for other staff, whose own go on working" {
  with_server(() => {
    sita = add_person("sita", :supervisor)
    others = [
      add_person("tara", :supervisor),
      add_person("asha", :analyst),
      Person { id: 1, http: admin() },
    ]

    for other in others {
      expect ask_for_token(sita.http, other.id).status() == 403
      expect other.http.get("/samples").status() == 200
    }
  })
}

// Makes a release, and returns the account that its entry names.
fn name_on_release(by: TestClient) -> Int {
  entry = release(by, 1).int_at("entry")
  admin().get("{the_sample()}/entries").int_at("items.{entry - 1}.recorded_by")
}

test "a supervisor gets a client's token, and their own" {
  with_server(() => {
    (sita, acme) = (add_person("sita", :supervisor), add_person("acme", :client))
    _ = register(admin(), acme.id, 5_000, 1_000)
    new_acme = with_new_token("acme", sita.http, acme.id)
    expect new_acme.get("/samples").int_at("items.0.id") == sample_id()
    expect acme.http.get("/samples").status() == 401

    expect name_on_release(with_new_token("sita", sita.http, sita.id)) == sita.id
    expect sita.http.get("/samples").status() == 401
  })
}

test "the first token of staff whom a supervisor added comes from the admin" {
  with_sample(5_000, 1_000, (_, _) => {
    sita = add_person("sita", :supervisor)
    added = add_account(sita.http, "uma", :supervisor)
    expect added.status() == 201
    id = added.int_at("id")
    expect ask_for_token(sita.http, id).status() == 403
    expect name_on_release(with_new_token("uma", admin(), id)) == id
  })
}

test "there's no token for the admin's account or an unknown one, or for other roles to ask for" {
  with_server(() => {
    refused = ask_for_token(admin(), 1)
    expect refused.status() == 409 and refused.text_at("code") == "admin_account"
    for by in [admin(), add_person("sita", :supervisor).http] {
      expect ask_for_token(by, 99_999_999).status() == 404
    }

    for person in [add_person("asha", :analyst), add_person("acme", :client)] {
      expect ask_for_token(person.http, person.id).status() == 403
    }
  })
}

// Accounts 2 to 7 have these roles. Each row is a caller, from account 1 on, and each column is the
// account that they ask for.
const roles: List<Role> = [:supervisor, :supervisor, :analyst, :analyst, :client, :client]

const token_answers: List<List<Int>> = [
  [409, 201, 201, 201, 201, 201, 201],
  [403, 201, 403, 403, 403, 201, 201],
  [403, 403, 201, 403, 403, 201, 201],
  [403, 403, 403, 403, 403, 403, 403],
  [403, 403, 403, 403, 403, 403, 403],
  [403, 403, 403, 403, 403, 403, 403],
  [403, 403, 403, 403, 403, 403, 403],
]

test "whoever asks for whichever token, it ends just that account's last one, or none if refused" {
  with_server(() => {
    var holders: List<TestClient> = [admin()]
    for role in roles { holders.push(add_person(role.name, role).http) }
    for caller, answers in token_answers {
      for asked, answer in answers {
        reply = ask_for_token(holders[caller], asked + 1)
        expect reply.status() == answer
        for at, holder in holders {
          is_ended = at == asked and answer == 201
          expect holder.get("/samples").status() == if is_ended { 401 } else { 200 }
        }

        if answer == 201 {
          holders[asked] = with_token("holder", reply.text_at("token"))
        }
      }
    }
  })
}

test "when several ask for one account's token at once, just one works, and a rival gets none" {
  with_server(() => {
    (sita, tara) = (add_person("sita", :supervisor), add_person("tara", :supervisor))
    callers = [admin(), admin(), sita.http]
    replies = tasks.map_index(3, at => ask_for_token(callers[at], tara.id))
    expect replies.map(reply => reply.status()) == [201, 201, 403]
    holders = replies[..2].map(reply => with_token("tara", reply.text_at("token")))
    expect holders.map(holder => holder.get("/samples").status()).sorted() == [200, 401]
  })
}

// The renewal is signed in before the admin's call, and its body arrives afterwards.
test "whoever has taken a token can't renew it once the admin has replaced it" {
  with_server(() => {
    tara = add_person("tara", :supervisor)
    (renewal, replaced) = tasks.all(
      () => tara.http.with_slow_body(1s).post("/accounts/{tara.id}/token", `{   }`),
      () => {
        wait(500ms)
        with_new_token("tara", admin(), tara.id)
      },
    )

    expect renewal.status() == 401 and replaced.get("/samples").status() == 200
  })
}

fn with_upgraded_server(scene: fn()) {
  with_upgrade(
    early_migrations,
    [
      "update account set token_hash = sha256('a-token-for-account-1') where id = 1",
      """
        insert into account (name, role, token_hash)
        values (' ', 'analyst', sha256('a-token-for-account-2'))
        """,
    ],
    scene,
  )
}

test "the upgrade ends a token for the admin's account, and no other" {
  with_upgraded_server(() => {
    expect with_token("analyst", "a-token-for-account-2").get("/samples").status() == 200
    expect with_token("impostor", "a-token-for-account-1").get("/samples").status() == 401
    expect admin().get("/samples").status() == 200
  })
}

test "a new ADMIN_TOKEN ends the last one" {
  with_server(() => {
    expect admin().get("/samples").status() == 200
    next_token = "the admin's next token"
    Keys.put("ADMIN_TOKEN", next_token.bytes)
    start([])
    expect admin().get("/samples").status() == 401
    expect with_token("admin", next_token).get("/samples").status() == 200
  })
}

test "an account needs a name" {
  with_server(() => {
    for name in ["   ", "\t"] {
      refused = add_account(admin(), name, :analyst)
      expect refused.status() == 400 and refused.text_at("field") == "name"
    }

    expect admin().get("/accounts").int_at("items.size") == 1
    expect add_account(admin(), "QC 2", :analyst).status() == 201
    expect add_account(admin(), "é".repeat(100), :analyst).status() == 201
    expect add_account(admin(), "é".repeat(101), :analyst).status() == 400
  })
}

test "an account that already has a blank name is listed, signs in, and can be given a new token" {
  with_upgraded_server(() => {
    listed = with_token("analyst", "a-token-for-account-2").get("/accounts")
    expect listed.json_at("items.1") == `{"id":2,"name":" ","role":"analyst"}`
    expect with_new_token("analyst", admin(), 2).get("/samples").status() == 200
  })
}

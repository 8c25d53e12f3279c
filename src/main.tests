// These tests run the real server beside an empty database, on a simulated network and clock.
import error
import json
import keys { FakeKeys }
import random
import sql
import tasks
import server/access_test { Customer }
import server/db { Schema }
import server/request_search
import server/scenarios {
  Reply, TestClient, anonymous, as_user, becomes_true, day, kill, start, wait,
}
import server/test_db
import server/two_worlds
import ./bench { Bench }
import ./testing/fixtures
import ./measures { Limits }
import ./steps
import ./strength { Strength }
import ./plan

with scenarios

const admin_token: Str = "the admin's token for tests"

// The test database accepts any client, so its password is empty.
with Keys, KeyChecks =
  FakeKeys.with_keys([("DATABASE_URL", "".bytes), ("ADMIN_TOKEN", admin_token.bytes)])

fn with_server(scene: fn()) { test_db.run(main, database.Migrations.steps, scene) }

fn with_token(name: Str, token: Str) -> TestClient {
  as_user(name).with_header("authorization", "Bearer {token}")
}

fn admin() -> TestClient { with_token("admin", admin_token) }

// For a test whose runs are too slow to try every seed.
type SmallSeed = u8 where it < 32

data Person { id: Int, http: TestClient }

fn add_account(by: TestClient, name: Str, role: access.Role) -> Reply {
  by.post("/accounts", json.object().text("name", name).text("role", role.name).finish())
}

fn ask_for_token(by: TestClient, id: Int) -> Reply { by.post("/accounts/{id}/token", "") }

fn with_new_token(name: Str, by: TestClient, id: Int) -> TestClient {
  reply = ask_for_token(by, id)
  expect reply.status() == 201
  with_token(name, reply.text_at("token"))
}

fn add_person(name: Str, role: access.Role) -> Person {
  id = add_account(admin(), name, role).int_at("id")
  Person { id, http: with_new_token(name, admin(), id) }
}

// ## Accounts

test "only supervisors hand out tokens, and a new token ends the last one" {
  with_server(() => {
    (asha, acme) = (add_person("asha", :analyst), add_person("acme", :client))
    expect asha.http.get("/accounts").text_at("items.2.role") == "client"
    expect acme.http.get("/accounts").status() == 403
    expect anonymous().get("/accounts").status() == 401
    expect asha.http.post("/accounts", `{"name":"me","role":"supervisor"}`).status() == 403
    expect asha.http.post("/accounts/1/token", "").status() == 403
    expect admin().post("/accounts/{asha.id}/token", "").status() == 201
    expect asha.http.get("/accounts").status() == 401
  })
}

test "a supervisor gets no token for other staff, whose own go on working" {
  with_server(() => {
    sita = add_person("sita", :supervisor)
    others = [
      add_person("tara", :supervisor),
      add_person("asha", :analyst),
      Person { id: 1, http: admin() },
    ]

    for other in others {
      expect ask_for_token(sita.http, other.id).status() == 403
      expect other.http.get("/samples").status() == 200
    }
  })
}

// Makes a release, and returns the account that its entry names.
fn name_on_release(by: TestClient) -> Int {
  entry = release(by, 1).int_at("entry")
  admin().get("{the_sample()}/entries").int_at("items.{entry - 1}.recorded_by")
}

test "a supervisor gets a client's token, and their own" {
  with_server(() => {
    (sita, acme) = (add_person("sita", :supervisor), add_person("acme", :client))
    _ = register(admin(), acme.id, 5_000, 1_000)
    new_acme = with_new_token("acme", sita.http, acme.id)
    expect new_acme.get("/samples").int_at("items.0.id") == sample_id()
    expect acme.http.get("/samples").status() == 401

    expect name_on_release(with_new_token("sita", sita.http, sita.id)) == sita.id
    expect sita.http.get("/samples").status() == 401
  })
}

test "the first token of staff whom a supervisor added comes from the admin" {
  with_sample(5_000, 1_000, (_, _) => {
    sita = add_person("sita", :supervisor)
    added = add_account(sita.http, "uma", :supervisor)
    expect added.status() == 201
    id = added.int_at("id")
    expect ask_for_token(sita.http, id).status() == 403
    expect name_on_release(with_new_token("uma", admin(), id)) == id
  })
}

test "there's no token for the admin's account or an unknown one, or for other roles to ask for" {
  with_server(() => {
    refused = ask_for_token(admin(), 1)
    expect refused.status() == 409 and refused.text_at("code") == "admin_account"
    for by in [admin(), add_person("sita", :supervisor).http] {
      expect ask_for_token(by, 99_999_999).status() == 404
    }

    for person in [add_person("asha", :analyst), add_person("acme", :client)] {
      expect ask_for_token(person.http, person.id).status() == 403
    }
  })
}

// Accounts 2 to 7 have these roles. Each row is a caller, from account 1 on, and each column is the
// account that they ask for.
const roles: List<access.Role> = [:supervisor, :supervisor, :analyst, :analyst, :client, :client]

const token_answers: List<List<Int>> = [
  [409, 201, 201, 201, 201, 201, 201],
  [403, 201, 403, 403, 403, 201, 201],
  [403, 403, 201, 403, 403, 201, 201],
  [403, 403, 403, 403, 403, 403, 403],
  [403, 403, 403, 403, 403, 403, 403],
  [403, 403, 403, 403, 403, 403, 403],
  [403, 403, 403, 403, 403, 403, 403],
]

test "whoever asks for whichever token, it ends just that account's last one, or none if refused" {
  with_server(() => {
    var holders: List<TestClient> = [admin()]
    for role in roles { holders.push(add_person(role.name, role).http) }
    for caller, answers in token_answers {
      for asked, answer in answers {
        reply = ask_for_token(holders[caller], asked + 1)
        expect reply.status() == answer
        for at, holder in holders {
          is_ended = at == asked and answer == 201
          expect holder.get("/samples").status() == if is_ended { 401 } else { 200 }
        }

        if answer == 201 {
          holders[asked] = with_token("holder", reply.text_at("token"))
        }
      }
    }
  })
}

test "when several ask for one account's token at once, just one works, and a rival gets none" {
  with_server(() => {
    (sita, tara) = (add_person("sita", :supervisor), add_person("tara", :supervisor))
    callers = [admin(), admin(), sita.http]
    replies = tasks.map_index(3, at => ask_for_token(callers[at], tara.id))
    expect replies.map(reply => reply.status()) == [201, 201, 403]
    holders = replies[..2].map(reply => with_token("tara", reply.text_at("token")))
    expect holders.map(holder => holder.get("/samples").status()).sorted() == [200, 401]
  })
}

// The renewal is signed in before the admin's call, and its body arrives afterwards.
test "whoever has taken a token can't renew it once the admin has replaced it" {
  with_server(() => {
    tara = add_person("tara", :supervisor)
    (renewal, replaced) = tasks.all(
      () => tara.http.with_slow_body(1s).post("/accounts/{tara.id}/token", `{   }`),
      () => {
        wait(500ms)
        with_new_token("tara", admin(), tara.id)
      },
    )

    expect renewal.status() == 401 and replaced.get("/samples").status() == 200
  })
}

// Under these migrations, the admin's account could be given a token, and a name could be blank.
const early_migrations = 30

fn with_upgraded_server(scene: fn()) {
  test_db.run(
    main,
    database.Migrations.steps[..early_migrations],
    inserts: [
      "update account set token_hash = sha256('a-token-for-account-1') where id = 1",
      """
        insert into account (name, role, token_hash)
        values (' ', 'analyst', sha256('a-token-for-account-2'))
        """,
    ],
    scene,
  )
}

test "the upgrade ends a token for the admin's account, and no other" {
  with_upgraded_server(() => {
    expect with_token("analyst", "a-token-for-account-2").get("/samples").status() == 200
    expect with_token("impostor", "a-token-for-account-1").get("/samples").status() == 401
    expect admin().get("/samples").status() == 200
  })
}

test "a new ADMIN_TOKEN ends the last one" {
  with_server(() => {
    expect admin().get("/samples").status() == 200
    next_token = "the admin's next token"
    Keys.put("ADMIN_TOKEN", next_token.bytes)
    start([])
    expect admin().get("/samples").status() == 401
    expect with_token("admin", next_token).get("/samples").status() == 200
  })
}

test "an account needs a name" {
  with_server(() => {
    for name in ["   ", "\t"] {
      refused = add_account(admin(), name, :analyst)
      expect refused.status() == 400 and refused.text_at("field") == "name"
    }

    expect admin().get("/accounts").int_at("items.size") == 1
    expect add_account(admin(), "QC 2", :analyst).status() == 201
    expect add_account(admin(), "é".repeat(100), :analyst).status() == 201
    expect add_account(admin(), "é".repeat(101), :analyst).status() == 400
  })
}

test "an account that already has a blank name is listed, signs in, and can be given a new token" {
  with_upgraded_server(() => {
    listed = with_token("analyst", "a-token-for-account-2").get("/accounts")
    expect listed.json_at("items.1") == `{"id":2,"name":" ","role":"analyst"}`
    expect with_new_token("analyst", admin(), 2).get("/samples").status() == 200
  })
}

// ## Limits

fn set_limits(by: TestClient, min_draw: Int, capacity: Int = 10_000, residue: Int = 50) -> Reply {
  body = json.object()
    .put("min_draw_ul", min_draw)
    .put("tube_capacity_ul", capacity)
    .put("tube_residue_ul", residue)
    .put("bottle_residue_ul", 200)
  by.put("/limits", body.finish())
}

test "only a supervisor sets the limits, and they have to leave room for a dilution" {
  with_server(() => {
    asha = add_person("asha", :analyst).http
    expect asha.get("/limits").int_at("min_draw_ul") == 10
    expect set_limits(asha, 20).status() == 403
    expect set_limits(admin(), 0).status() == 400
    expect set_limits(admin(), 20, capacity: 89).status() == 400
    expect set_limits(admin(), 20, capacity: 90).status() == 200
    expect asha.get("/limits").int_at("min_draw_ul") == 20
  })
}

// ## Samples

fn register(
  by: TestClient,
  client_id: Int,
  volume: Int,
  reserve: Int,
  product: Str = "Syrup",
) -> Reply {
  body = json.object()
    .put("client_id", client_id)
    .put("product", product)
    .put("volume_ul", volume)
    .put("reserve_ul", reserve)
  by.post("/samples", body.finish())
}

// The id and the path of the scene's only sample.
fn sample_id() -> Int {
  [[some(id)]] = test_db.rows("select id from sample") else panic("there isn't just one sample")
  id.to_int() else panic("an id is a number")
}

fn the_sample() -> Text { "/samples/{sample_id()}" }

// An analyst, a client, and the client's sample.
fn with_sample(volume: Int, reserve: Int, scene: fn(TestClient, TestClient)) {
  with_server(() => {
    (asha, acme) = (add_person("asha", :analyst), add_person("acme", :client))
    expect register(asha.http, acme.id, volume, reserve).int_at("id") == sample_id()
    scene(asha.http, acme.http)
  })
}

test "a new sample is one bottle, which holds the reserve" {
  with_sample(5_000, 1_000, (asha, _) => {
    expect asha.get(the_sample()).json_at("tubes")
      == `[{"tube":1,"container":"bottle","strength":"1","volume_ul":5000,"reserved_ul":1000,"free_ul":3800}]`
    expect asha.get("/samples/2").status() == 404
  })
}

test "a sample needs a client, a name, a volume and a reserve" {
  with_server(() => {
    acme = add_person("acme", :client)
    for not_a_client in [1, 99] {
      expect register(admin(), not_a_client, 5_000, 1_000).text_at("code") == "no_such_client"
    }

    expect register(admin(), acme.id, 0, 1_000).status() == 400
    expect register(admin(), acme.id, 5_000, 0).status() == 400
    expect register(admin(), acme.id, 5_000, 1_000, " ").status() == 400
    expect register(acme.http, acme.id, 5_000, 1_000).status() == 403
  })
}

test "a client lists only their own samples" {
  with_sample(5_000, 1_000, (asha, acme) => {
    expect asha.get("/samples").int_at("items.size") == 1
    expect acme.get("/samples").text_at("items.0.product") == "Syrup"
    expect add_person("rival", :client).http.get("/samples").int_at("items.size") == 0
  })
}

test "samples and requests are listed in the order that they came, a page at a time" {
  with_server(() => {
    acme = add_person("acme", :client)
    asked = List.filled_by(5, _ => register_and_ask(acme))
    for (list, field) in [("/samples", "sample_id"), ("/requests", "id")] {
      first = acme.http.get("{list}?limit=3")
      rest = acme.http.get("{list}?after={first.text_at("next")}")
      listed = [0, 1, 2].map(at => first.int_at("items.{at}.id"))
        + [0, 1].map(at => rest.int_at("items.{at}.id"))
      expect listed == asked.map(reply => reply.int_at(field))
    }
  })
}

// ## Records

fn record(by: TestClient, step: steps.Step) -> Reply {
  by.post("{the_sample()}/steps", json.encode(step))
}

fn portion(by: TestClient, tube: Int, volume: Int) -> Reply {
  record(by, fixtures.portion(tube, volume))
}

fn dilute(by: TestClient, tube: Int, volume: Int, diluent: Int) -> Reply {
  record(by, fixtures.dilution(tube, volume, diluent))
}

fn spill(by: TestClient, tube: Int, volume: Int) -> Reply {
  by.post(
    "{the_sample()}/spills",
    json.object().put("tube", tube).put("volume_ul", volume).finish(),
  )
}

fn receive(by: TestClient, volume: Int) -> Reply {
  by.post("{the_sample()}/bottles", json.object().put("volume_ul", volume).finish())
}

fn release(by: TestClient, volume: Int) -> Reply {
  body = json.object().put("volume_ul", volume).put("reason", "Assay out of specification")
  by.post("{the_sample()}/releases", body.finish())
}

fn volumes() -> List<Int> {
  sample = admin().get(the_sample())
  List.filled_by(sample.int_at("tubes.size"), at => sample.int_at("tubes.{at}.volume_ul"))
}

test "what remains follows from portions, dilutions, spills and bottles" {
  with_sample(5_000, 1_000, (asha, _) => {
    expect portion(asha, 1, 500).int_at("new_tube") == 2
    expect dilute(asha, 2, 100, 200).int_at("new_tube") == 3
    expect dilute(asha, 3, 60, 150).int_at("new_tube") == 4
    expect spill(asha, 2, 390).status() == 201
    expect spill(asha, 2, 11).text_at("code") == "not_enough"
    expect portion(asha, 1, 9).text_at("code") == "too_small"
    expect receive(asha, 700).int_at("new_tube") == 5
    expect volumes() == [4_500, 10, 240, 210, 700]
    expect asha.get(the_sample()).text_at("tubes.3.strength") == "2/21"
  })
}

test "the reserve can be drawn only after a supervisor's release" {
  with_sample(1_200, 1_000, (asha, _) => {
    expect portion(asha, 1, 400).text_at("code") == "reserved"
    expect portion(admin(), 1, 400).text_at("code") == "reserved"
    expect release(asha, 400).status() == 403
    expect release(admin(), 1_001).text_at("code") == "over_reserve"
    expect release(admin(), 400).status() == 201
    expect portion(asha, 1, 401).text_at("code") == "reserved"
    expect portion(asha, 1, 400).status() == 201
    expect asha.get(the_sample()).int_at("reserve_ul") == 600
  })
}

test "when analysts draw at once, they don't get into the reserve together" {
  with_sample(2_200, 1_000, (asha, _) => {
    analysts = [asha, add_person("bala", :analyst).http, add_person("charu", :analyst).http]
    statuses = tasks.map_index(3, at => portion(analysts[at], 1, 400).status())
    expect statuses.sorted() == [201, 201, 409]
    expect volumes() == [1_400, 400, 400]
  })
}

test "a retry doesn't draw twice, even if a reply is lost" {
  set_time_limit(5m)
  with_sample(5_000, 1_000, (asha, _) => {
    keyed = asha.with_header("idempotency-key", "k")
    _ = simulate(only: [:lost_reply], () => portion(keyed, 1, 400))
    expect portion(keyed, 1, 400).int_at("new_tube") == 2
    expect volumes() == [4_600, 400]
  })
}

// ## Tests

fn add_test(by: TestClient, volume: Int, strength: Str, name: Str = "Assay") -> Reply {
  body = json.object().put("name", name).put("volume_ul", volume).put("strength", strength)
  by.post("{the_sample()}/tests", body.finish())
}

fn run(by: TestClient, test: Int, tube: Int, volume: Int) -> Reply {
  record(by, fixtures.run(test, [(tube, volume)]))
}

fn cancel(by: TestClient, test: Int) -> Reply {
  by.post("{the_sample()}/tests/{test}/cancel", `{"reason":"The client withdrew it"}`)
}

test "a test is run or canceled, once" {
  with_sample(5_000, 1_000, (asha, _) => {
    for number in 1..=3 { expect add_test(asha, 100, "2/20").int_at("test") == number }
    expect add_test(asha, 100, "3/2").status() == 400
    expect run(asha, 1, 1, 100).text_at("code") == "wrong_strength"
    expect dilute(asha, 1, 50, 450).status() == 201
    expect run(asha, 1, 2, 100).status() == 201
    expect cancel(asha, 2).status() == 403 and cancel(admin(), 2).status() == 201
    for ended in 1..=2 {
      expect run(asha, ended, 2, 100).text_at("code") == "not_pending"
      expect cancel(admin(), ended).text_at("code") == "not_pending"
    }

    sample = asha.get(the_sample())
    expect [0, 1, 2].map(at => sample.text_at("tests.{at}.status"))
      == ["done", "canceled", "pending"]
    expect sample.text_at("tests.0.strength") == "1/10"
    expect volumes() == [4_950, 400]
  })
}

test "when two analysts record the same test at once, it's run once" {
  with_sample(5_000, 1_000, (asha, _) => {
    _ = add_test(asha, 100, "1")
    analysts = [asha, add_person("bala", :analyst).http]
    expect tasks.map_index(2, at => run(analysts[at], 1, 1, 100).status()).sorted() == [201, 409]
    expect volumes() == [4_900]
  })
}

// ## History

test "the entries say who did what, and the books balance" {
  with_sample(5_000, 1_000, (asha, _) => {
    _ = add_test(asha, 100, "1/10")
    _ = dilute(asha, 1, 50, 450)
    _ = spill(asha, 2, 30)
    _ = run(asha, 1, 2, 110)
    _ = release(admin(), 5)
    expect asha.get(the_sample()).json_at("balance")
      == `{"received_ul":5000,"diluent_ul":450,"spilled_ul":30,"tested_ul":110}`
    expect volumes().sum() == 5_000 + 450 - 30 - 110

    page = asha.get("{the_sample()}/entries?limit=4")
    expect [0, 1, 2, 3].map(at => page.text_at("items.{at}.kind"))
      == ["bottle", "dilution", "spill", "run"]
    expect page.json_at("items.1.draws") == `[{"tube":1,"volume_ul":50}]`
    expect page.int_at("items.1.new_tube") == 2 and page.int_at("items.1.recorded_by") == 2
    rest = asha.get("{the_sample()}/entries?after={page.text_at("next")}")
    expect rest.text_at("items.0.note") == "Assay out of specification"
    expect rest.int_at("items.0.released_ul") == 5 and rest.int_at("items.0.recorded_by") == 1
    expect asha.get("/samples/2/entries").status() == 404
  })
}

test "the database itself refuses to unbalance the books, or to rewrite them" {
  with_sample(5_000, 1_000, (asha, _) => {
    _ = dilute(asha, 1, 50, 450)
    _ = release(admin(), 5)
    _ = spill(asha, 2, 30)
    _ = receive(asha, 700)
    id = sample_id()
    with db.Pool = db.new_pool(), db.Db = test_db.of_scene() {
      expect db.execute("insert into draw values ({id}, 4, 1, 2, 471)") fails error.Error { .. }
      expect db.execute("insert into draw values ({id}, 2, 1, 1, 10)") fails error.Error { .. }
      expect db.execute("update sample set reserve_ul = 1") fails error.Error { .. }
      expect db.execute("update entry set note = 'x'") fails error.Error { .. }
      expect db.execute("update draw set volume_ul = 1 where entry = 4") fails error.Error { .. }
      expect db.execute("update tube set strength = '1'") fails error.Error { .. }
      expect db.execute("delete from entry where number = 3") fails error.Error { .. }
      expect db.execute("delete from draw where entry = 4") fails error.Error { .. }
      expect db.execute("delete from tube where number = 3") fails error.Error { .. }
      expect db.execute("insert into draw values ({id}, 4, 1, 2, 470)") == 1
    }
  })
}

// ## Plans

fn outlooks() -> List<Text> {
  plan = admin().get("{the_sample()}/plan")
  List.filled_by(plan.int_at("tests.size"), at => plan.text_at("tests.{at}.outlook"))
}

// Records each of the plan's steps, just as it was sent.
fn follow_plan(by: TestClient) {
  plan = by.get("{the_sample()}/plan")
  for at in 0..plan.int_at("steps.size") {
    expect by.post("{the_sample()}/steps", plan.json_at("steps.{at}")).status() == 201
  }
}

test "a plan's steps can be recorded as they are, and leave the reserve" {
  with_sample(1_565, 1_000, (asha, acme) => {
    for (volume, strength) in [(300, "1"), (300, "1/10"), (200, "1/10"), (450, "1/50")] {
      _ = add_test(asha, volume, strength)
    }

    expect asha.get("{the_sample()}/plan").json_at("steps.0")
      == `{"kind":"dilution","draws":[{"tube":1,"volume_ul":65}],"diluent_ul":585,"new_tube":2,"strength":"1/10"}`
    expect acme.get("{the_sample()}/plan").status() == 403
    expect asha.get("/samples/2/plan").status() == 404
    follow_plan(asha)
    expect volumes() == [1_200, 50, 50]
    expect asha.get("{the_sample()}/plan").body == `{"tests":[],"shortfall_ul":0,"steps":[]}`
  })
}

test "which tests can still be run follows spills, releases and the lab's limits" {
  with_sample(1_600, 1_000, (asha, _) => {
    for (volume, strength) in [(200, "1"), (190, "1"), (100, "1/100")] {
      _ = add_test(asha, volume, strength)
    }

    expect outlooks() == ["planned", "planned", "planned"]
    _ = set_limits(admin(), 20)
    expect outlooks() == ["planned", "planned", "crowded_out"]
    _ = spill(asha, 1, 205)
    expect outlooks() == ["short", "planned", "crowded_out"]
    _ = release(admin(), 215)
    expect outlooks() == ["planned", "planned", "planned"]
  })
}

// Planned afresh after its second step, this sample would seem to be short.
test "a plan that's under way outlasts a restart" {
  with_sample(700, 500, (asha, _) => {
    for (volume, factor) in [(20, 2), (20_000, 250), (100, 3)] {
      _ = add_test(asha, volume, "1/{factor}")
    }

    _ = receive(asha, asha.get("{the_sample()}/plan").int_at("shortfall_ul"))
    first = asha.get("{the_sample()}/plan")
    for at in 0..first.int_at("steps.size") {
      plan = asha.get("{the_sample()}/plan")
      expect plan.int_at("shortfall_ul") == 0
      expect plan.json_at("steps.0") == first.json_at("steps.{at}")
      expect asha.post("{the_sample()}/steps", plan.json_at("steps.0")).status() == 201
      if at == 1 {
        kill()
        start([])
      }
    }
  })
}

// This sample has just enough. The 1/250 is made by way of the 1/75, and the search finds nothing
// as good without that test.
test "changes that take nothing which the plan needs never leave a test short" {
  with_sample(737, 500, (asha, _) => {
    for (volume, factor) in [(20, 250), (50, 3), (100, 75)] {
      _ = add_test(asha, volume, "1/{factor}")
    }

    for change in [each(1..=6), each(1..=6)] {
      _ = match change {
        1..=3 => cancel(admin(), change)
        4 => release(admin(), 1)
        5 => receive(asha, 200)
        else => set_limits(admin(), 9)
      }

      expect outlooks().all(outlook => outlook == "planned")
      expect ask(admin()).text_at("code") == "not_short"
    }
  })
}

// ## Requests for more material

fn ask(by: TestClient) -> Reply { by.post("{the_sample()}/requests", "") }

fn requests_seen(by: TestClient) -> List<Text> {
  page = by.get("/requests")
  List.filled_by(page.int_at("items.size"), at => {
    "{page.text_at("items.{at}.status")} {page.int_at("items.{at}.volume_ul")}"
  })
}

test "a client is asked only when the plan falls short, and for just enough" {
  with_sample(1_500, 1_000, (asha, acme) => {
    _ = add_test(asha, 300, "1")
    expect ask(admin()).text_at("code") == "not_short"
    _ = add_test(asha, 950, "1/10")
    expect requests_seen(acme).is_empty()
    expect ask(asha).status() == 403
    expect ask(admin()).int_at("volume_ul") == 100 + 200
    expect ask(admin()).text_at("code") == "already_asked"
    expect requests_seen(acme) == ["open 300"] and requests_seen(asha) == ["open 300"]
    expect requests_seen(add_person("rival", :client).http).is_empty()

    _ = receive(asha, 300)
    expect requests_seen(acme) == ["fulfilled 300"]
    expect acme.get("/requests?status=open").int_at("items.size") == 0
    follow_plan(asha)
    expect volumes() == [1_200, 200, 50]
  })
}

test "the bottle is enough, though the planned tests were run while it was on its way" {
  with_sample(1_260, 1_000, (asha, acme) => {
    for _ in 0..2 { _ = add_test(asha, 500, "1/10") }
    asked_ul = ask(admin()).int_at("volume_ul")
    follow_plan(asha)
    _ = receive(asha, asked_ul)
    expect requests_seen(acme) == ["fulfilled {asked_ul}"] and outlooks() == ["planned"]
  })
}

test "a printed plan stands when the bottle comes before its first step" {
  with_sample(1_260, 1_000, (asha, acme) => {
    for _ in 0..2 { _ = add_test(asha, 500, "1/10") }
    printed = asha.get("{the_sample()}/plan")
    _ = receive(asha, ask(admin()).int_at("volume_ul"))
    expect requests_seen(acme) == ["fulfilled 255"] and outlooks() == ["planned", "planned"]
    expect asha.get("{the_sample()}/plan").json_at("steps.0.draws")
      == printed.json_at("steps.0.draws")
  })
}

test "the bottle is enough, though two tubes of one strength were made in the other order" {
  with_sample(2_100, 1_000, (asha, acme) => {
    for (volume, factor) in [(12_000, 25), (10_000, 20), (200, 5)] {
      _ = add_test(asha, volume, "1/{factor}")
    }

    expect ask(admin()).int_at("volume_ul") == 344
    _ = dilute(asha, 1, 534, 2_136)
    _ = dilute(asha, 2, 420, 1_680)
    _ = receive(asha, 344)
    expect requests_seen(acme) == ["fulfilled 344"]
    follow_plan(asha)
    expect statuses() == ["done", "done", "done"]
  })
}

test "a new test changes a plan that's under way only if it would otherwise wait" {
  (bottle_ul, drawn_ul) = each((1_320, 55), (1_315, 105))
  with_sample(bottle_ul, 1_000, (asha, _) => {
    _ = add_test(asha, 10, "1")
    _ = add_test(asha, 500, "1/10")
    _ = run(asha, 1, 1, 10)
    _ = add_test(asha, 500, "1/10")
    expect outlooks() == ["planned", "planned"]
    expect asha.get("{the_sample()}/plan").int_at("steps.0.draws.0.volume_ul") == drawn_ul
  })
}

test "a bottle of 260 uL is enough before or after the plan's steps, and 6 uL less isn't" {
  with_sample(1_260, 1_000, (asha, _) => {
    for (volume, strength) in [(50, "1"), (100, "1/10"), (50, "1/2")] {
      _ = add_test(asha, volume, strength)
    }

    expect ask(admin()).int_at("volume_ul") == 260
    (sent_ul, is_late) = (each(260, 254), each(false, true))
    if is_late { follow_plan(asha) }
    _ = receive(asha, sent_ul)
    expect (asha.get("{the_sample()}/plan").int_at("shortfall_ul") == 0) == (sent_ul == 260)
  })
}

test "a bottle that was asked for is accepted even past the quota, and no other is" {
  set_time_limit(5m)
  with_sample(1_200, 1_000, (asha, acme) => {
    for _ in 1..each(97..=100) { expect receive(asha, 1).status() == 201 }
    for round in 1..=3 {
      _ = add_test(asha, 100, "1")
      asked_ul = ask(admin()).int_at("volume_ul")
      has_room = volumes().size < 100
      expect receive(asha, 1).status() == if has_room { 201 } else { 409 }
      expect receive(asha, asked_ul + round - 1).status() == 201
      expect requests_seen(acme) == List.filled_by(round, _ => "fulfilled {asked_ul}")
      follow_plan(asha)
    }

    expect receive(asha, 300).text_at("code") == "too_many_bottles"
  })
}

test "an open request follows the shortfall" {
  with_sample(1_500, 1_000, (asha, acme) => {
    _ = add_test(asha, 400, "1")
    _ = ask(admin())
    _ = spill(asha, 1, 50)
    expect requests_seen(acme) == ["open 350"]
    _ = add_test(asha, 25, "1")
    expect requests_seen(acme) == ["open 375"]
    _ = portion(asha, 1, 100)  // Its tube has a residue too.
    expect requests_seen(acme) == ["open 425"]
    _ = receive(asha, 300)
    expect requests_seen(acme) == ["open 325"]
  })
}

test "a request is withdrawn once a release, a canceled test or a finer pipette ends the need" {
  with_sample(1_205, 1_000, (asha, acme) => {
    _ = add_test(asha, 5, "1")
    expect ask(admin()).int_at("volume_ul") == 210
    _ = match each(0..3) {
      0 => release(admin(), 5)
      1 => cancel(admin(), 1)
      else => set_limits(admin(), 5)
    }

    expect requests_seen(acme) == ["withdrawn 210"]
  })
}

fn shortfall() -> Int { admin().get("{the_sample()}/plan").int_at("shortfall_ul") }

fn planned_steps() -> List<steps.Step> {
  json.decode<plan.Plan>(admin().get("{the_sample()}/plan").body).steps
}

// The plan's first run leaves tests 2 and 3 a tube each. The scene gets the second as it's printed.
fn with_own_tubes_midway(scene: fn(TestClient, TestClient, steps.Step)) {
  with_sample(2_015, 1_000, (asha, acme) => {
    for volume in [255, 255, 150, 155] { _ = portion(asha, 1, volume) }
    for volume in [410, 105, 100] { _ = add_test(asha, volume, "1") }
    printed = planned_steps()
    expect outlooks() == ["planned", "planned", "crowded_out"]
    expect printed.map(step => fixtures.describe(step))
      == ["205 of #2, 205 of #3 -> test 1", "95 of #4, 10 of #5 -> test 2"]
    expect ask(admin()).int_at("volume_ul") == 210
    expect record(asha, printed[0]).status() == 201
    scene(asha, acme, printed[1])
  })
}

test "once each pending test has a tube of its own, the plan uses those and asks for nothing" {
  with_own_tubes_midway((_, acme, _) => {
    expect requests_seen(acme) == ["withdrawn 210"]
    expect planned_steps().map(step => fixtures.describe(step))
      == ["105 of #5 -> test 2", "100 of #4 -> test 3"]
  })
}

test "going on with a printed plan that has given way leaves a test short, and nobody asked" {
  with_own_tubes_midway((asha, acme, second_run) => {
    expect record(asha, second_run).status() == 201
    expect outlooks() == ["short"] and shortfall() == 210
    expect requests_seen(acme) == ["withdrawn 210"]
    _ = receive(asha, 210)
    expect outlooks() == ["planned"]
  })
}

test "once a bottle has taken a printed step's tube number, the step is only accepted without it" {
  with_sample(1_260, 1_000, (asha, _) => {
    for _ in 0..2 { _ = add_test(asha, 500, "1/10") }
    printed = planned_steps()[0]
    expect fixtures.describe(printed) == "55 of #1 + 495 -> #2 at 1/10" and shortfall() == 255
    _ = receive(asha, 255)
    refused = record(asha, printed)
    expect refused.status() == 409 and refused.text_at("code") == "wrong_tube"
    expect dilute(asha, 1, 55, 495).int_at("new_tube") == 3
    expect run(asha, 1, 3, 500).status() == 201
    expect outlooks() == ["planned"] and shortfall() == 0
  })
}

test "a request that a mistyped limit or bottle closed stays closed" {
  with_sample(1_500, 1_000, (asha, acme) => {
    _ = add_test(asha, 400, "1")
    expect ask(admin()).int_at("volume_ul") == 300
    for bottle_residue_ul in [20, 200] {
      limits = Limits { ..fixtures.usual_limits, bottle_residue_ul }
      expect admin().put("/limits", json.encode(limits)).status() == 200
    }

    expect requests_seen(acme) == ["withdrawn 300"] and shortfall() == 300
    expect ask(admin()).int_at("volume_ul") == 300
    expect void(receive(asha, 300).int_at("entry")).status() == 201
    expect requests_seen(acme) == ["withdrawn 300", "fulfilled 300"]
    expect outlooks() == ["short"] and shortfall() == 300
  })
}

// The `client_id` of each item in a list.
fn clients_in(list: Str, by: TestClient) -> List<Int> {
  page = by.get(list)
  List.filled_by(page.int_at("items.size"), at => page.int_at("items.{at}.client_id"))
}

test "a request shows the client who was asked" {
  with_server(() => {
    (acme, bolt) = (add_person("acme", :client), add_person("bolt", :client))
    for client in [acme, bolt] {
      expect register_and_ask(client).int_at("client_id") == client.id
      expect clients_in("/requests", client.http) == [client.id]
    }

    expect clients_in("/requests", admin()) == [acme.id, bolt.id]
  })
}

// Under these migrations, a request had no client of its own.
const migrations_before_moves = 52

// The first client's sample 1 has a fulfilled request, and the second's sample 2 an open one.
fn with_old_requests(scene: fn(Person, Person)) {
  rows: sql.Sql = """
    with clients as (insert into account (name, role, token_hash) values
        ('acme', 'client', sha256('a-token-for-account-2')), ('bolt', 'client', sha256('a-token-for-account-3'))),
      samples as (insert into sample values (1, 2, 'Syrup', 1000), (2, 3, 'Tea', 1000)),
      entries as (insert into entry (sample_id, number, kind, recorded_by) values
        (1, 1, 'bottle', 1), (1, 2, 'bottle', 1), (2, 1, 'bottle', 1)),
      tubes as (insert into tube values
        (1, 1, 1, 'bottle', '1', 1000), (1, 2, 2, 'bottle', '1', 400), (2, 1, 1, 'bottle', '1', 700))
    insert into request values (1, 1, 400, 'fulfilled', 1), (2, 2, 700, 'open', 1)
    """
  test_db.run(main, database.Migrations.steps[..migrations_before_moves], inserts: [rows], () => {
    scene(
      Person { id: 2, http: with_token("acme", "a-token-for-account-2") },
      Person { id: 3, http: with_token("bolt", "a-token-for-account-3") },
    )
  })
}

test "a request from before the upgrade is for its sample's client" {
  with_old_requests((acme, bolt) => {
    expect clients_in("/requests", admin()) == [acme.id, bolt.id]
    expect requests_seen(acme.http) == ["fulfilled 400"]
      and requests_seen(bolt.http) == ["open 700"]
  })
}

// Each input is run in another order of the server's tasks. requests.tests has more such races.
test "a request that races with a release or new limits isn't left open" (
  is_release: Bool,
  _order: u32,
) {
  set_time_limit(5m)
  with_sample(1_205, 1_000, (asha, acme) => {
    _ = add_test(asha, 5, "1")
    (asked, changed) = simulate(
      only: [],
      () => tasks.all(
        () => ask(admin()).status(),
        () => if is_release {
          release(admin(), 5).status()
        } else {
          set_limits(admin(), 5).status()
        },
      ),
    )

    expect changed == if is_release { 201 } else { 200 }
    expect outlooks() == ["planned"]
    expect (asked, requests_seen(acme)) is (409, []) | (201, ["withdrawn 210"])
  })
}

// ## Voids and corrections

fn void(entry: Int, by: TestClient = admin()) -> Reply {
  by.post("{the_sample()}/entries/{entry}/void", `{"reason":"It never happened"}`)
}

// `figures` has the members of a JSON object.
fn correct(entry: Int, figures: Str, by: TestClient = admin()) -> Reply {
  by.post("{the_sample()}/entries/{entry}/correct", `{"reason":"Mistyped",` + figures + "}")
}

fn drawing(tube: Int, volume: Int) -> Text {
  `"draws":[{"tube":` + "{tube}" + `,"volume_ul":` + "{volume}}]"
}

fn correct_dilution(entry: Int, tube: Int, volume: Int, diluent: Int) -> Reply {
  correct(entry, drawing(tube, volume) + `,"diluent_ul":` + "{diluent}")
}

fn correct_run(entry: Int, test: Int, tube: Int, volume: Int) -> Reply {
  correct(entry, drawing(tube, volume) + `,"test":` + "{test}")
}

// One part of the sample, as JSON.
fn part_of_sample(path: Str) -> Text { admin().get(the_sample()).json_at(path) }

fn tubes() -> List<Text> {
  sample = admin().get(the_sample())
  List.filled_by(sample.int_at("tubes.size"), at => {
    (number, volume) = (sample.int_at("tubes.{at}.tube"), sample.int_at("tubes.{at}.volume_ul"))
    "#{number}: {volume} at {sample.text_at("tubes.{at}.strength")}"
  })
}

fn statuses() -> List<Text> {
  sample = admin().get(the_sample())
  List.filled_by(sample.int_at("tests.size"), at => sample.text_at("tests.{at}.status"))
}

// The entry as it's listed, apart from its time.
fn entry_json(entry: Int) -> Text {
  whole = admin().get("{the_sample()}/entries").json_at("items.{entry - 1}")
  whole.cut_text(`,"recorded_at"`).0 + "}"
}

// Returns the entry that the refusal names.
fn broken_at(reply: Reply) -> Int? {
  expect reply.status() == 409 and reply.text_at("code") == "breaks_history"
  reply.text_at("error").words().filter_map(word => word.to_int()).first()
}

test "a void entry's tube is gone until it's corrected, and nothing is renumbered" {
  with_sample(3_000, 1_000, (asha, _) => {
    for (tube, diluent) in [(1, 900), (1, 900), (2, 400)] { _ = dilute(asha, tube, 100, diluent) }
    expect broken_at(void(2)) == 4
    voided = void(3)
    expect voided.status() == 201 and voided.body == `{"entry":5,"reopened_tests":[]}`
    expect tubes() == ["#1: 2900 at 1", "#2: 900 at 1/10", "#4: 500 at 1/50"]
    expect part_of_sample("balance")
      == `{"received_ul":3000,"diluent_ul":1300,"spilled_ul":0,"tested_ul":0}`
    expect entry_json(3)
      == `{"entry":3,"kind":"dilution","draws":[{"tube":1,"volume_ul":100}],"diluent_ul":900,"new_tube":3,"filled_ul":1000,"corrected_by":5,"recorded_by":2}`
    expect entry_json(5)
      == `{"entry":5,"kind":"void","draws":[],"corrects":3,"note":"It never happened","recorded_by":1}`

    expect void(3).text_at("code") == "not_correctable"
    expect spill(asha, 3, 1).text_at("code") == "no_such_tube"
    expect portion(asha, 1, 100).int_at("new_tube") == 5

    expect correct_dilution(3, 1, 50, 50).status() == 201
    expect tubes()
      == ["#1: 2750 at 1", "#2: 900 at 1/10", "#3: 100 at 1/2", "#4: 500 at 1/50", "#5: 100 at 1"]
  })
}

test "a void run or cancel reopens its test, which can then be ended again" {
  with_sample(3_000, 1_000, (asha, _) => {
    _ = add_test(asha, 100, "1")
    _ = if each(true, false) { run(asha, 1, 1, 100) } else { cancel(admin(), 1) }
    expect void(2).json_at("reopened_tests") == "[1]"
    expect volumes() == [3_000] and outlooks() == ["planned"]
    follow_plan(asha)
    expect statuses() == ["done"] and part_of_sample("balance.tested_ul") == "100"
  })
}

test "a void bottle may take the reserve with it, and still counts toward the quota" {
  set_time_limit(5m)
  with_sample(700, 1_000, (asha, _) => {
    for bottle in 2..=100 {
      _ = receive(asha, if bottle == 2 { 700 } else { 1 })
    }

    expect void(2).status() == 201
    expect part_of_sample("reserve_missing_ul") == "500"
      and part_of_sample("balance.received_ul") == "798"
    expect receive(asha, 700).text_at("code") == "too_many_bottles"
  })
}

test "no test is reopened while 100 are pending" {
  set_time_limit(5m)
  with_sample(3_000, 1_000, (asha, _) => {
    _ = add_test(asha, 10, "1")
    _ = cancel(admin(), 1)
    for _ in 0..100 { _ = add_test(asha, 10, "1") }
    expect void(2).text_at("code") == "too_many_tests"
    _ = cancel(admin(), 2)
    expect void(2).body == `{"entry":4,"reopened_tests":[1]}`
  })
}

test "a corrected spill gives back what wasn't lost, and both figures stay listed" {
  with_sample(6_000, 1_000, (asha, acme) => {
    _ = add_test(asha, 500, "1")
    _ = spill(asha, 1, 5_000)
    expect ask(admin()).int_at("volume_ul") == 900
    corrected = correct(2, `"tube":1,"volume_ul":50`, add_person("sita", :supervisor).http)
    expect corrected.status() == 201 and corrected.body == `{"entry":3,"reopened_tests":[]}`
    expect volumes() == [5_950] and part_of_sample("balance.spilled_ul") == "50"
    expect outlooks() == ["planned"] and requests_seen(acme) == ["withdrawn 900"]
    expect entry_json(2)
      == `{"entry":2,"kind":"spill","draws":[{"tube":1,"volume_ul":5000}],"corrected_by":3,"recorded_by":2}`
    expect entry_json(3)
      == `{"entry":3,"kind":"correction","draws":[{"tube":1,"volume_ul":50}],"corrects":2,"note":"Mistyped","recorded_by":4}`

    _ = correct(2, `"tube":1,"volume_ul":5000`)
    expect entry_json(2).contains(`"corrected_by":4`) and not entry_json(3).contains("corrected_by")
    expect outlooks() == ["short"] and requests_seen(acme) == ["withdrawn 900"]
  })
}

// Entry 4 ran a test on a 1/50, which turns out to have been a 1/45.
fn with_spoiled_run(scene: fn(TestClient)) {
  with_sample(3_000, 1_000, (asha, _) => {
    _ = add_test(asha, 400, "1/50")
    _ = dilute(asha, 1, 100, 900)
    _ = dilute(asha, 2, 100, 400)
    _ = run(asha, 1, 3, 400)
    expect correct_dilution(2, 1, 100, 800).body == `{"entry":5,"reopened_tests":[1]}`
    scene(asha)
  })
}

test "a run is spoiled for as long as a correction leaves its tube at another strength" {
  with_spoiled_run(_ => {
    expect tubes() == ["#1: 2900 at 1", "#2: 800 at 1/9", "#3: 100 at 1/45"]
    expect entry_json(4).contains(`"spoiled":true`) and statuses() == ["pending"]
    expect part_of_sample("balance")
      == `{"received_ul":3000,"diluent_ul":1200,"spilled_ul":400,"tested_ul":0}`

    expect correct_dilution(2, 1, 100, 900).body == `{"entry":6,"reopened_tests":[]}`
    expect not entry_json(4).contains("spoiled") and statuses() == ["done"]
    expect part_of_sample("balance")
      == `{"received_ul":3000,"diluent_ul":1300,"spilled_ul":0,"tested_ul":400}`
  })
}

test "a spoiled run can't be made good once its test has been run again" {
  with_spoiled_run(asha => {
    expect dilute(asha, 1, 10, 490).int_at("entry") == 6
    expect run(asha, 1, 4, 400).int_at("entry") == 7
    expect broken_at(correct_dilution(2, 1, 100, 900)) == 7
    expect statuses() == ["done"] and part_of_sample("tubes.1.strength") == `"1/9"`
  })
}

test "a corrected bottle has to cover what was drawn from it, but not the reserve" {
  with_sample(15_000, 1_000, (asha, acme) => {
    _ = add_test(asha, 500, "1")
    _ = run(asha, 1, 1, 500)
    expect broken_at(correct(1, `"volume_ul":499`)) == 2
    expect correct(1, `"volume_ul":1500`).int_at("entry") == 3
    expect volumes() == [1_000] and statuses() == ["done"]
    expect part_of_sample("reserve_missing_ul") == "200" and ask(admin()).int_at("volume_ul") == 400
    expect entry_json(1).contains(`"filled_ul":15000,`)
      and entry_json(3).contains(`"filled_ul":1500,`)
    for refused in [void(1), void(3), correct(3, `"volume_ul":1`)] {
      expect refused.text_at("code") == "not_correctable"
    }

    for refused in [void(99), void(0), correct(99, `"volume_ul":1`)] {
      expect refused.status() == 409 and refused.text_at("code") == "no_such_entry"
    }

    _ = correct(1, `"volume_ul":1600`)
    expect requests_seen(acme) == ["open 300"]
    _ = correct(1, `"volume_ul":1700`)
    expect requests_seen(acme) == ["withdrawn 300"]
  })
}

test "a corrected step gets no more of the reserve than was released" {
  with_sample(1_500, 1_000, (asha, _) => {
    _ = add_test(asha, 200, "1")
    _ = run(asha, 1, 1, 200)
    expect correct_run(2, 1, 1, 400).text_at("code") == "reserved"
    expect release(admin(), 100).int_at("entry") == 3
    expect correct_run(2, 1, 1, 400).status() == 201 and volumes() == [1_100]
    expect void(3).text_at("code") == "reserved"
    expect broken_at(correct(3, `"volume_ul":1001`)) == 3
    expect correct(3, `"volume_ul":1000`).status() == 201 and part_of_sample("reserve_ul") == "0"
  })
}

test "a correction can't raise the reserve" {
  with_sample(3_000, 1_000, (_, _) => {
    refused = correct(1, `"volume_ul":3000,"reserve_ul":2000`)
    expect refused.status() == 400 and refused.text_at("field") == "reserve_ul"
    expect part_of_sample("reserve_ul") == "1000"
  })
}

test "a correction may draw a tube dry" {
  with_sample(3_000, 1_000, (asha, _) => {
    _ = add_test(asha, 900, "1/10")
    _ = dilute(asha, 1, 100, 900)
    _ = run(asha, 1, 2, 900)
    expect correct_run(3, 1, 2, 1_000).json_at("reopened_tests") == "[]"
    expect volumes() == [2_900, 0] and part_of_sample("balance.tested_ul") == "1000"
  })
}

test "a void can't be undone while its figures don't fit the limits" {
  with_sample(3_000, 1_000, (asha, _) => {
    _ = dilute(asha, 1, 10, 990)
    _ = set_limits(admin(), 20)
    expect void(2).status() == 201
    refused = correct_dilution(2, 1, 10, 990)
    expect refused.status() == 409 and refused.text_at("code") == "too_small"
    _ = set_limits(admin(), 10)
    expect correct_dilution(2, 1, 10, 990).status() == 201
    expect tubes() == ["#1: 2990 at 1", "#2: 1000 at 1/100"]
  })
}

test "a run can be moved to another test, unless that one ends anyway" {
  with_sample(3_000, 1_000, (asha, _) => {
    for _ in 0..3 { _ = add_test(asha, 100, "1") }
    _ = run(asha, 1, 1, 100)
    _ = cancel(admin(), 3)
    expect broken_at(correct_run(2, 3, 1, 100)) == 3 and broken_at(correct_run(2, 4, 1, 100)) == 2
    expect correct_run(2, 2, 1, 100).json_at("reopened_tests") == "[1]"
    expect statuses() == ["pending", "done", "canceled"]
    expect correct(3, `"test":1`).text_at("code") == "not_correctable"
    expect void(3).json_at("reopened_tests") == "[3]" and outlooks() == ["planned", "planned"]
  })
}

test "only a step's new figures are judged by today's limits, and before its history" {
  with_sample(3_000, 1_000, (asha, _) => {
    _ = spill(asha, 1, 30)
    _ = dilute(asha, 1, 10, 90)
    _ = set_limits(admin(), 20)
    expect correct(2, `"tube":1,"volume_ul":3`).status() == 201 and volumes() == [2_987, 100]
    for (volume, diluent) in [(15, 90), (20, 19), (19, 10_000)] {
      expect correct_dilution(3, 1, volume, diluent).text_at("code") == "too_small"
    }

    expect correct_dilution(3, 9, 20, 9_981).text_at("code") == "overfull"
    expect correct_dilution(3, 1, 20, 9_980).status() == 201
  })
}

test "only a supervisor puts an entry right, with a reason and just its kind's figures" {
  with_sample(3_000, 1_000, (asha, acme) => {
    _ = add_test(asha, 10, "1")
    _ = [
      spill(asha, 1, 30),
      dilute(asha, 1, 10, 90),
      portion(asha, 1, 10),
      run(asha, 1, 1, 10),
      release(admin(), 1),
    ]
    figures: List<Text> = [
      `"volume_ul":900`,
      `"tube":1`,
      drawing(1, 10),
      `"diluent_ul":90`,
      `"test":1`,
    ]

    // Each bit stands for one of those, from the lowest.
    for (entry, wanted) in [(2, 0b00011), (3, 0b01100), (4, 0b00100), (5, 0b10100), (6, 0b00001)] {
      for given in 1..32 {
        members = [0, 1, 2, 3, 4].filter(at => ((given >> at) & 1) == 1).map(at => figures[at])
        expect correct(entry, members.join(",")).status() == if given == wanted { 201 } else { 400 }
      }
    }

    expect correct(1, `"volume_ul":3000,"tube":1`).status() == 400
    expect correct(3, drawing(1, 10)).text_at("field") == "diluent_ul"
    expect correct(4, `"draws":[]`).status() == 400 and correct(1, `"volume_ul":0`).status() == 400
    expect correct(1, `"volume_ul":3000,"note":"x"`).status() == 400
    for by in [asha, acme] {
      expect void(2, by).status() == 403 and correct(1, `"volume_ul":3000`, by).status() == 403
    }

    for route in ["void", "correct"] {
      expect admin().post("/samples/2/entries/1/{route}", `{"reason":"x"}`).status() == 404
    }
  })
}

// As when it's canceled, the search finds nothing as good without the test at 1/75.
test "a correction that ends a test doesn't leave the others short" {
  with_sample(747, 500, (asha, _) => {
    _ = add_test(asha, 700, "1/75")
    _ = dilute(asha, 1, 10, 740)
    _ = run(asha, 1, 2, 700)
    _ = correct_run(3, 1, 2, 699)
    _ = cancel(admin(), 1)
    for (volume, factor) in [(20, 250), (50, 3), (100, 75)] {
      _ = add_test(asha, volume, "1/{factor}")
    }

    expect outlooks() == ["planned", "planned", "planned"]
    expect correct_run(3, 4, 2, 699).status() == 201
    expect outlooks() == ["planned", "planned"]
  })
}

test "a reopened test comes before later ones on which no work has begun" {
  with_sample(1_300, 1_000, (asha, _) => {
    for _ in 0..2 { _ = add_test(asha, 100, "1") }
    _ = cancel(admin(), 1)
    _ = void(2)
    expect outlooks() == ["planned", "crowded_out"]
  })
}

test "supervisors and an analyst who act on one tube at once end as if they took turns" (
  _order: SmallSeed,
) {
  set_time_limit(5m)
  with_sample(3_000, 1_000, (asha, _) => {
    _ = dilute(asha, 1, 100, 900)
    (voided, corrected, diluted) = simulate(
      only: [],
      () => tasks.all(
        () => void(2).status(),
        () => correct_dilution(2, 1, 100, 800).status(),
        () => dilute(asha, 2, 100, 400).status(),
      ),
    )

    expect corrected == 201
    expect (voided, diluted, tubes()) is (201, 409, ["#1: 3000 at 1"])
      | (201, 409, ["#1: 2900 at 1", "#2: 900 at 1/9"])
      | (201 | 409, 201, ["#1: 2900 at 1", "#2: 800 at 1/9", "#3: 500 at 1/45"])
  })
}

test "a retry corrects once, and is told of the same reopened tests" {
  with_sample(3_000, 1_000, (asha, _) => {
    _ = add_test(asha, 100, "1")
    _ = run(asha, 1, 1, 100)
    keyed = admin().with_header("idempotency-key", "k")
    for _ in 0..2 {
      expect correct(2, drawing(1, 99) + `,"test":1`, keyed).body
        == `{"entry":3,"reopened_tests":[1]}`
    }
  })
}

test "an entry from before the upgrade can be corrected" {
  rows: sql.Sql = """
    with syrup as (insert into sample values (1, 1, 'Syrup', 1000)),
      assay as (insert into test values (1, 1, 'Assay', 100, '1/10', 1)),
      entries as (insert into entry (sample_id, number, kind, diluent_ul, test, recorded_by) values
        (1, 1, 'bottle', null, null, 1), (1, 2, 'dilution', 450, null, 1), (1, 3, 'run', null, 1, 1)),
      tubes as (insert into tube values (1, 1, 1, 'bottle', '1', 5000), (1, 2, 2, 'tube', '1/10', 500))
    insert into draw values (1, 2, 0, 1, 50), (1, 3, 0, 2, 100)
    """
  test_db.run(main, database.Migrations.steps[..early_migrations], inserts: [rows], () => {
    expect tubes() == ["#1: 4950 at 1", "#2: 400 at 1/10"] and statuses() == ["done"]
    expect correct_dilution(2, 1, 50, 400).json_at("reopened_tests") == "[1]"
    follow_plan(admin())
    expect statuses() == ["done"] and part_of_sample("balance.spilled_ul") == "100"
  })
}

// ## Moves

fn move(client_id: Int, by: TestClient = admin(), sample: Str? = none) -> Reply {
  body = json.object().put("client_id", client_id).put("reason", "Wrong client")
  by.post("{sample else the_sample()}/move", body.finish())
}

// An analyst and two clients, the first of whom has the sample.
fn with_two_clients(volume: Int, scene: fn(TestClient, Person, Person)) {
  with_server(() => {
    asha = add_person("asha", :analyst).http
    (acme, bolt) = (add_person("acme", :client), add_person("bolt", :client))
    expect register(asha, acme.id, volume, 1_000).status() == 201
    scene(asha, acme, bolt)
  })
}

fn samples_seen(by: Person) -> List<Int> {
  page = by.http.get("/samples")
  List.filled_by(page.int_at("items.size"), at => page.int_at("items.{at}.id"))
}

test "a moved sample is listed for its new client alone, and its entry says who moved it and why" {
  with_two_clients(3_000, (asha, acme, bolt) => {
    listed = acme.http.get("/samples")
    wait(1m)
    moved = move(bolt.id, add_person("sita", :supervisor).http)
    expect moved.status() == 201 and moved.body == `{"entry":2}`
    expect samples_seen(acme).is_empty()
    expect bolt.http.get("/samples").body == listed.body.replace(`"client_id":3`, `"client_id":4`)
    expect entry_json(2)
      == `{"entry":2,"kind":"move","draws":[],"from_client_id":3,"to_client_id":4,"note":"Wrong client","recorded_by":5}`
    expect asha.get("{the_sample()}/entries").text_at("items.1.recorded_at")
      > listed.text_at("items.0.registered_at")
  })
}

test "a move changes only the client, and earlier entries can still be corrected" {
  with_two_clients(3_000, (asha, _, bolt) => {
    _ = add_test(asha, 400, "1/50")
    _ = dilute(asha, 1, 100, 900)
    (sample, plan) = (asha.get(the_sample()), asha.get("{the_sample()}/plan"))
    expect move(bolt.id).int_at("entry") == 3
    expect asha.get(the_sample()).body == sample.body.replace(`"client_id":3`, `"client_id":4`)
    expect asha.get("{the_sample()}/plan").body == plan.body

    expect correct_dilution(2, 1, 100, 800).int_at("entry") == 4
    expect tubes() == ["#1: 2900 at 1", "#2: 900 at 1/9"]
    expect part_of_sample("client_id") == "{bolt.id}"
  })
}

test "a sample joins a list in its place, and a move is only undone by another" {
  with_two_clients(3_000, (asha, acme, bolt) => {
    (first, sample) = (sample_id(), the_sample())
    second = register(asha, bolt.id, 3_000, 1_000).int_at("id")
    _ = move(bolt.id, sample: sample)
    expect samples_seen(bolt) == [first, second]
    expect move(acme.id, sample: sample).int_at("entry") == 3
    expect samples_seen(acme) == [first] and samples_seen(bolt) == [second]

    listed = asha.get("{sample}/entries")
    for (entry, from, to) in [(2, acme.id, bolt.id), (3, bolt.id, acme.id)] {
      expect listed.int_at("items.{entry - 1}.from_client_id") == from
      expect listed.int_at("items.{entry - 1}.to_client_id") == to
      for (route, figures) in [("void", ""), ("correct", ""), ("correct", `,"volume_ul":1`)] {
        refused = admin().post("{sample}/entries/{entry}/{route}", `{"reason":"x"` + figures + "}")
        expect refused.status() == 409 and refused.text_at("code") == "not_correctable"
      }
    }
  })
}

// The first client has been asked for 400 uL.
fn with_open_request(scene: fn(TestClient, Person, Person)) {
  with_two_clients(1_500, (asha, acme, bolt) => {
    _ = add_test(asha, 500, "1")
    expect ask(admin()).int_at("volume_ul") == 400
    scene(asha, acme, bolt)
  })
}

test "a request stays with the client who was asked, and later ones go to the new client" {
  with_open_request((asha, acme, bolt) => {
    _ = cancel(admin(), 1)
    _ = move(bolt.id)
    _ = add_test(asha, 600, "1")
    expect ask(admin()).int_at("client_id") == bolt.id
    expect requests_seen(acme.http) == ["withdrawn 400"]
    expect requests_seen(bolt.http) == ["open 500"]
    expect clients_in("/requests", asha) == [acme.id, bolt.id]
  })
}

test "a move withdraws an open request for good, and the new client can then be asked" {
  with_open_request((asha, acme, bolt) => {
    _ = move(bolt.id)
    expect requests_seen(acme.http) == ["withdrawn 400"] and requests_seen(bolt.http).is_empty()
    expect ask(admin()).int_at("volume_ul") == 400
    _ = spill(asha, 1, 50)
    expect requests_seen(bolt.http) == ["open 450"]

    _ = move(acme.id)
    _ = receive(asha, 450)
    expect requests_seen(acme.http) == ["withdrawn 400"]
    expect requests_seen(bolt.http) == ["withdrawn 450"]
  })
}

test "a move needs a supervisor, another client and a reason, and a refused one changes nothing" {
  with_open_request((asha, acme, bolt) => {
    for id in [1, 2, 99, 0, acme.id] {
      refused = move(id)
      expect refused.status() == 409
      expect refused.text_at("code") == if id == acme.id { "same_client" } else { "no_such_client" }
    }

    for body in [`{"client_id":4,"reason":" "}`, `{"client_id":4}`, `{"reason":"x"}`] {
      expect admin().post("{the_sample()}/move", body).status() == 400
    }

    for by in [asha, acme.http, bolt.http] { expect move(bolt.id, by).status() == 403 }
    for id in [bolt.id, 99] { expect move(id, sample: "/samples/2").status() == 404 }

    expect samples_seen(acme) == [sample_id()] and requests_seen(acme.http) == ["open 400"]
    expect asha.get("{the_sample()}/entries").int_at("items.size") == 1
  })
}

test "two moves, a request and a step that come at once end as if they took turns" (
  _order: SmallSeed,
) {
  set_time_limit(5m)
  with_two_clients(1_500, (asha, acme, bolt) => {
    _ = add_test(asha, 500, "1")
    answers = simulate(only: [], () => tasks.map_index(4, at => match at {
      0 => ask(admin()).status()
      1 => portion(asha, 1, 100).status()
      else => move(bolt.id).status()
    }))

    expect answers is [201, 201, 201, 409] | [201, 201, 409, 201]
    expect samples_seen(bolt) == [sample_id()] and volumes() == [1_400, 100]
    expect (requests_seen(acme.http), requests_seen(bolt.http)) is (
      ["withdrawn 400" | "withdrawn 450"],
      [],
    ) | ([], ["open 450"])
  })
}

test "a retry moves nothing, even if the sample has since been moved back" {
  with_two_clients(3_000, (_, acme, bolt) => {
    keyed = admin().with_header("idempotency-key", "k")
    expect move(bolt.id, keyed).int_at("entry") == 2 and move(acme.id).int_at("entry") == 3
    expect move(bolt.id, keyed).int_at("entry") == 2 and samples_seen(acme) == [sample_id()]
  })
}

test "a sample from before the upgrade can be moved, and its requests stay behind" {
  with_old_requests((acme, bolt) => {
    expect move(bolt.id, sample: "/samples/1").int_at("entry") == 3
    expect samples_seen(acme).is_empty() and samples_seen(bolt) == [1, 2]
    expect clients_in("/requests", acme.http) == [acme.id]
    expect requests_seen(acme.http) == ["fulfilled 400"]
    expect requests_seen(bolt.http) == ["open 700"]
  })
}

// ## Saving and loading
// A Bench that stays in memory is the model, since its rules are proved and the SQL isn't. There
// are two samples, so that a statement which mixes them up shows.

data Modeled { id: Int, bench: Bench, requests: List<Text> = [] }

fn Modeled.post(self, route: Str, body: Str) -> Int {
  admin().post("/samples/{@id}/{route}", body).status()
}

fn Modeled.plan(self) -> Reply { admin().get("/samples/{@id}/plan") }

// The server has to accept the change just if the Bench does.
fn Modeled.attempt(edit self, route: Str, body: Str, change: fn(edit Bench) fails error.Error) {
  status = @post(route, body)
  change(edit @bench) catch _ {
    expect status == 409
    return
  }

  expect status == 201
}

fn Modeled.record(edit self, step: steps.Step) {
  @attempt("steps", json.encode(step), bench => bench.perform(step))
}

// Returns the status that an open request gets if this ends the need for it.
fn Modeled.act(edit self, edit rng: random.Rng) -> Str {
  (tube, volume) = (1 + rng.below(@bench.tubes.size), 1 + rng.below(300))
  body = json.object().put("volume_ul", volume)
  match rng.below(12) {
    0..=2 => {
      strength = Strength(1, [1, 2, 10][rng.below(3)])
      test = body.put("name", "Assay").put("strength", "{strength}").finish()
      @attempt("tests", test, bench => bench.add_test(volume, strength))
    }
    3..=5 => if json.decode<plan.Plan>(@plan().body).steps.first() is some(step) { @record(step) }
    6 => @record(fixtures.pooled_portion([(tube, volume), (1, 10)]))
    7 => @record(fixtures.dilution(tube, volume, 60))
    8 => @attempt("spills", body.put("tube", tube).finish(), bench => bench.spill(tube, volume))
    9 => @attempt("releases", body.put("reason", "Retest").finish(), bench => bench.release(volume))
    10 => {
      test = rng.below(@bench.tests.size + 1)
      @attempt("tests/{test}/cancel", `{"reason":"Withdrawn"}`, bench => bench.cancel(test))
    }
    else => {
      @attempt("bottles", json.object().put("volume_ul", 2 * volume).finish(), bench => {
        bench.receive(2 * volume)
      })

      return "fulfilled"
    }
  }

  "withdrawn"
}

fn Modeled.check_books(self) {
  shown = admin().get("/samples/{@id}")
  expect shown.int_at("reserve_ul") == @bench.reserve_ul
  expect shown.int_at("tubes.size") == @bench.tubes.size
  for at, tube in @bench.tubes {
    expect shown.int_at("tubes.{at}.volume_ul") == tube.volume_ul
    expect shown.text_at("tubes.{at}.strength") == "{tube.strength}"
    expect shown.text_at("tubes.{at}.container") == tube.container.name
    expect shown.int_at("tubes.{at}.free_ul") == @bench.free()[at]
  }

  expect List.filled_by(shown.int_at("tests.size"), at => shown.text_at("tests.{at}.status"))
    == @bench.tests.map(test => "{test.status}")
  expect shown.int_at("balance.received_ul")
      + shown.int_at("balance.diluent_ul")
      - shown.int_at("balance.spilled_ul")
      - shown.int_at("balance.tested_ul")
    == @bench.tubes.sum(tube => tube.volume_ul)
}

// Checks that an open request has followed the shortfall, and then asks for more.
fn Modeled.check_requests(edit self, ending: Str) {
  shortfall = @plan().int_at("shortfall_ul")
  was_open = @requests.last() is some(last) and last.starts_with("open")
  if was_open {
    last = @requests.remove(@requests.size - 1)
    @requests.push(if shortfall > 0 { "open {shortfall}" } else { last.replace("open", ending) })
  }

  is_asked = shortfall > 0 and not was_open
  expect @post("requests", "") == if is_asked { 201 } else { 409 }
  if is_asked { @requests.push("open {shortfall}") }

  listed = json.decode<db.Page<requests.Request>>(admin().get("/requests").body).items
  expect listed
      .filter(request => request.sample_id == @id)
      .map(request => "{request.status} {request.volume_ul}")
    == @requests
}

test "the saved samples agree with the rules, and their requests with their plans" (
  seed: SmallSeed,
) {
  set_time_limit(5m)
  with_server(() => {
    var rng = random.new(seed)
    acme = add_person("acme", :client)
    var samples = [900, 1_300].map(volume => Modeled {
      id: register(admin(), acme.id, volume, 500).int_at("id"),
      bench: fixtures.usual_bench(500, [fixtures.bottle(volume)]),
    })

    for _ in 0..40 {
      var ending = "withdrawn"
      if rng.below(10) == 0 {
        limits = Limits {
          ..fixtures.usual_limits,
          min_draw_ul: 1 + rng.below(40),
          tube_residue_ul: rng.below(80),
        }

        expect admin().put("/limits", json.encode(limits)).status() == 200
        for edit sample in samples {
          sample.bench =
            Bench(limits, sample.bench.reserve_ul, sample.bench.tubes, sample.bench.tests)
        }
      } else {
        ending = samples[rng.below(2)].act(edit rng)
      }

      for edit sample in samples {
        sample.check_books()
        sample.check_requests(ending)
      }
    }
  })
}

// ## Every route

test "no name, note or reason can be blank" {
  with_sample(5_000, 1_000, (asha, _) => {
    _ = add_test(asha, 100, "1")
    sample = the_sample()
    texts: List<(Text, Str, Str)> = [
      ("/accounts", "name", `{"name":TEXT,"role":"client"}`),
      ("/samples", "product", `{"product":TEXT,"client_id":3,"volume_ul":900,"reserve_ul":1}`),
      ("{sample}/tests", "name", `{"name":TEXT,"volume_ul":10,"strength":"1"}`),
      ("{sample}/spills", "note", `{"note":TEXT,"tube":1,"volume_ul":1}`),
      ("{sample}/bottles", "note", `{"note":TEXT,"volume_ul":1}`),
      ("{sample}/releases", "reason", `{"reason":TEXT,"volume_ul":1}`),
      ("{sample}/tests/1/cancel", "reason", `{"reason":TEXT}`),
      ("{sample}/entries/2/void", "reason", `{"reason":TEXT}`),
      ("{sample}/entries/1/correct", "reason", `{"reason":TEXT,"volume_ul":1}`),
      ("{sample}/move", "reason", `{"reason":TEXT,"client_id":4}`),
    ]

    for (path, field, body) in texts {
      for blank in ["", " ", "\t", " \r\n ", "\u{a0}", "\u{3000}", "\u{200b}"] {
        refused = admin().post(path, body.replace("TEXT", json.quote(blank)))
        expect refused.status() == 400 and refused.text_at("field") == field
      }

      expect admin().post(path, body.replace("TEXT", `" x "`)).status() == 201
    }
  })
}

// The tests that follow try each route with this as an example. Where they have none, they spend
// minutes on starting new servers, to find a request that works.
const busy_history: List<(Text, Text)> = [
  ("tests", `{"name":"Assay","volume_ul":20,"strength":"1/10"}`),
  ("tests", `{"name":"Assay","volume_ul":20,"strength":"1/10"}`),
  ("tests", `{"name":"Assay","volume_ul":2000,"strength":"1"}`),
  (
    "steps",
    `{"kind":"dilution","draws":[{"tube":1,"volume_ul":20}],"diluent_ul":180,"new_tube":2,"strength":"1/10"}`,
  ),
  ("spills", `{"tube":1,"volume_ul":5,"note":"Dropped"}`),
  ("releases", `{"volume_ul":5,"reason":"Retest"}`),
  ("steps", `{"kind":"run","draws":[{"tube":2,"volume_ul":20}],"test":1}`),
  ("tests/2/cancel", `{"reason":"Withdrawn"}`),
  ("entries/2/correct", `{"reason":"Typo","draws":[{"tube":1,"volume_ul":21}],"diluent_ul":189}`),
  ("entries/3/correct", `{"reason":"Typo","tube":1,"volume_ul":6}`),
  ("entries/5/correct", `{"reason":"Typo","draws":[{"tube":2,"volume_ul":19}],"test":1}`),
  ("entries/6/void", `{"reason":"Typo"}`),
  ("requests", ""),
]

// It's registered to the wrong client at first.
fn add_busy_sample(name: Str, client: Person, analyst: TestClient) {
  wrong_id = add_account(admin(), "Another company", :client).int_at("id")
  sample = "/samples/{register(analyst, wrong_id, 1_500, 1_000, "{name}'s syrup").int_at("id")}"
  for (route, body) in busy_history {
    by = if route is "tests" | "steps" | "spills" | "bottles" { analyst } else { admin() }
    expect by.post("{sample}/{route}", body).status() == 201
  }

  expect move(client.id, sample: sample).status() == 201
  expect admin().post("{sample}/requests", "").status() == 201
}

// A client with two samples.
fn set_up_client(name: Str) -> Customer {
  (client, analyst) = (add_person(name, :client), add_person("{name}'s analyst", :analyst).http)
  for _ in 0..2 { add_busy_sample(name, client, analyst) }
  for list in ["/samples", "/requests"] {
    _ = client.http.get("{list}?after={client.http.get("{list}?limit=1").text_at("next")}")
  }

  Customer {
    people: [client.http],
    staff: [admin(), analyst],
    staff_only: ["/accounts/*", "/limits", "POST /samples", "/samples/:id/*"],
    refused: [
      (analyst, "POST /accounts/*"),
      (analyst, "PUT /limits"),
      (analyst, "POST /samples/:id/entries/* /samples/:id/move"),
      (analyst, "POST /samples/:id/releases /samples/:id/requests /samples/:id/tests/:test/cancel"),
    ],
  }
}

// This finds each route by itself, and fails if one client can see or change another's data.
test "each route keeps clients apart, and keeps them out of the lab's records" {
  set_time_limit(5m)
  access_test.run(with_server, set_up_client)
}

// Returns the reply to the request for more.
fn register_and_ask(client: Person) -> Reply {
  id = register(admin(), client.id, 700, 1_000).int_at("id")
  admin().post("/samples/{id}/requests", "")
}

// The rival has samples and requests from before and after, so gaps in their ids would show too.
test "a client can't tell that another has sent a sample, or been asked for more" {
  set_time_limit(5m)
  two_worlds.run(with_server, worlds => {
    (acme, rival) = (add_person("acme", :client), add_person("rival", :client))
    expect register_and_ask(rival).status() == 201
    _ = worlds.secretly(
      owner: acme.http,
      outsiders: [rival.http, anonymous()],
      () => register_and_ask(acme),
    )
    expect register_and_ask(rival).status() == 201
    worlds.also_get(["/samples?limit=1", "/requests?limit=1", "/requests?status=open&limit=1"])
  })
}

test "a client can't tell what becomes of a sample once it's been moved away" {
  set_time_limit(5m)
  two_worlds.run(with_server, worlds => {
    (acme, bolt) = (add_person("acme", :client), add_person("bolt", :client))
    expect register_and_ask(acme).status() == 201 and move(bolt.id).status() == 201
    _ = worlds.secretly(owner: bolt.http, outsiders: [acme.http], () => {
      _ = add_test(admin(), 500, "1")
      receive(admin(), ask(admin()).int_at("volume_ul"))
    })

    worlds.also_get(["/requests?status=open", "/requests?status=fulfilled"])
  })
}

// The search sends its requests as a customer's people, and it's the lab's staff who can write.
fn set_up_lab(name: Str) -> Customer {
  (client, analyst) = (add_person(name, :client), add_person("{name}'s analyst", :analyst).http)
  add_busy_sample(name, client, analyst)
  Customer { people: [admin(), analyst, client.http] }
}

// Each seed takes some seconds on Postgres, so this tries 8 and not all 128.
type FewSeeds = request_search.Seed where it < 8

test "no sequence of requests gets a 500" (seed: FewSeeds) {
  set_time_limit(5m)
  request_search.run(with_server, seed, set_up_lab, requests: 400)
}

// Runs the real server beside an empty database, on a simulated network and clock, and calls its
// routes.
import json
import keys { FakeKeys }
import sql
import server/db { Schema }
import server/scenarios { Reply, TestClient, as_user }
import server/test_db
import ../access { Role }
import ../database { Migrations }
import ../main
import ../steps { Step }
import ./fixtures

const admin_token: Str = "the admin's token for tests"

// The test database accepts any client, so its password is empty.
pub fn server_keys() -> FakeKeys {
  FakeKeys.with_keys([("DATABASE_URL", "".bytes), ("ADMIN_TOKEN", admin_token.bytes)])
}

pub fn with_server(scene: fn()) { test_db.run(main.main, Migrations.steps, scene) }

// For a test whose runs are too slow to try every seed.
pub type SmallSeed = u8 where it < 32

// ## Accounts

pub fn with_token(name: Str, token: Str) -> TestClient {
  as_user(name).with_header("authorization", "Bearer {token}")
}

pub fn admin() -> TestClient { with_token("admin", admin_token) }

pub data Person { id: Int, http: TestClient }

pub fn add_account(by: TestClient, name: Str, role: Role) -> Reply {
  by.post("/accounts", json.object().text("name", name).text("role", role.name).finish())
}

pub fn ask_for_token(by: TestClient, id: Int) -> Reply { by.post("/accounts/{id}/token", "") }

pub fn with_new_token(name: Str, by: TestClient, id: Int) -> TestClient {
  reply = ask_for_token(by, id)
  expect reply.status() == 201
  with_token(name, reply.text_at("token"))
}

pub fn add_person(name: Str, role: Role) -> Person {
  id = add_account(admin(), name, role).int_at("id")
  Person { id, http: with_new_token(name, admin(), id) }
}

// ## Limits

pub fn set_limits(
  by: TestClient,
  min_draw: Int,
  capacity: Int = 10_000,
  residue: Int = 50,
) -> Reply {
  body = json.object()
    .put("min_draw_ul", min_draw)
    .put("tube_capacity_ul", capacity)
    .put("tube_residue_ul", residue)
    .put("bottle_residue_ul", 200)
  by.put("/limits", body.finish())
}

// ## Samples

pub fn register(
  by: TestClient,
  client_id: Int,
  volume: Int,
  reserve: Int,
  product: Str = "Syrup",
) -> Reply {
  body = json.object()
    .put("client_id", client_id)
    .put("product", product)
    .put("volume_ul", volume)
    .put("reserve_ul", reserve)
  by.post("/samples", body.finish())
}

// The id and the path of the scene's only sample.
pub fn sample_id() -> Int {
  [[some(id)]] = test_db.rows("select id from sample") else panic("there isn't just one sample")
  id.to_int() else panic("an id is a number")
}

pub fn the_sample() -> Text { "/samples/{sample_id()}" }

// An analyst, a client, and the client's sample.
pub fn with_sample(volume: Int, reserve: Int, scene: fn(TestClient, TestClient)) {
  with_server(() => {
    (asha, acme) = (add_person("asha", :analyst), add_person("acme", :client))
    expect register(asha.http, acme.id, volume, reserve).int_at("id") == sample_id()
    scene(asha.http, acme.http)
  })
}

// ## Records

pub fn record(by: TestClient, step: Step) -> Reply {
  by.post("{the_sample()}/steps", json.encode(step))
}

pub fn portion(by: TestClient, tube: Int, volume: Int) -> Reply {
  record(by, fixtures.portion(tube, volume))
}

pub fn dilute(by: TestClient, tube: Int, volume: Int, diluent: Int) -> Reply {
  record(by, fixtures.dilution(tube, volume, diluent))
}

pub fn spill(by: TestClient, tube: Int, volume: Int) -> Reply {
  by.post(
    "{the_sample()}/spills",
    json.object().put("tube", tube).put("volume_ul", volume).finish(),
  )
}

pub fn receive(by: TestClient, volume: Int) -> Reply {
  by.post("{the_sample()}/bottles", json.object().put("volume_ul", volume).finish())
}

pub fn release(by: TestClient, volume: Int) -> Reply {
  body = json.object().put("volume_ul", volume).put("reason", "Assay out of specification")
  by.post("{the_sample()}/releases", body.finish())
}

pub fn volumes() -> List<Int> {
  sample = admin().get(the_sample())
  List.filled_by(sample.int_at("tubes.size"), at => sample.int_at("tubes.{at}.volume_ul"))
}

// ## Tests

pub fn add_test(by: TestClient, volume: Int, strength: Str, name: Str = "Assay") -> Reply {
  body = json.object().put("name", name).put("volume_ul", volume).put("strength", strength)
  by.post("{the_sample()}/tests", body.finish())
}

pub fn run(by: TestClient, test: Int, tube: Int, volume: Int) -> Reply {
  record(by, fixtures.run(test, [(tube, volume)]))
}

pub fn cancel(by: TestClient, test: Int) -> Reply {
  by.post("{the_sample()}/tests/{test}/cancel", `{"reason":"The client withdrew it"}`)
}

// ## Plans

pub fn outlooks() -> List<Text> {
  plan = admin().get("{the_sample()}/plan")
  List.filled_by(plan.int_at("tests.size"), at => plan.text_at("tests.{at}.outlook"))
}

// Records each of the plan's steps, just as it was sent.
pub fn follow_plan(by: TestClient) {
  plan = by.get("{the_sample()}/plan")
  for at in 0..plan.int_at("steps.size") {
    expect by.post("{the_sample()}/steps", plan.json_at("steps.{at}")).status() == 201
  }
}

// ## Requests for more material

pub fn ask(by: TestClient) -> Reply { by.post("{the_sample()}/requests", "") }

// Returns the reply to the request for more.
pub fn register_and_ask(client: Person) -> Reply {
  id = register(admin(), client.id, 700, 1_000).int_at("id")
  admin().post("/samples/{id}/requests", "")
}

pub fn requests_seen(by: TestClient) -> List<Text> {
  page = by.get("/requests")
  List.filled_by(page.int_at("items.size"), at => {
    "{page.text_at("items.{at}.status")} {page.int_at("items.{at}.volume_ul")}"
  })
}

// The `client_id` of each item in a list.
pub fn clients_in(list: Str, by: TestClient) -> List<Int> {
  page = by.get(list)
  List.filled_by(page.int_at("items.size"), at => page.int_at("items.{at}.client_id"))
}

// ## Voids and corrections

pub fn void(entry: Int, by: TestClient = admin()) -> Reply {
  by.post("{the_sample()}/entries/{entry}/void", `{"reason":"It never happened"}`)
}

// `figures` has the members of a JSON object.
pub fn correct(entry: Int, figures: Str, by: TestClient = admin()) -> Reply {
  by.post("{the_sample()}/entries/{entry}/correct", `{"reason":"Mistyped",` + figures + "}")
}

pub fn drawing(tube: Int, volume: Int) -> Text {
  `"draws":[{"tube":` + "{tube}" + `,"volume_ul":` + "{volume}}]"
}

pub fn correct_dilution(entry: Int, tube: Int, volume: Int, diluent: Int) -> Reply {
  correct(entry, drawing(tube, volume) + `,"diluent_ul":` + "{diluent}")
}

// One part of the sample, as JSON.
pub fn part_of_sample(path: Str) -> Text { admin().get(the_sample()).json_at(path) }

pub fn tubes() -> List<Text> {
  sample = admin().get(the_sample())
  List.filled_by(sample.int_at("tubes.size"), at => {
    (number, volume) = (sample.int_at("tubes.{at}.tube"), sample.int_at("tubes.{at}.volume_ul"))
    "#{number}: {volume} at {sample.text_at("tubes.{at}.strength")}"
  })
}

pub fn statuses() -> List<Text> {
  sample = admin().get(the_sample())
  List.filled_by(sample.int_at("tests.size"), at => sample.text_at("tests.{at}.status"))
}

// The entry as it's listed, apart from its time.
pub fn entry_json(entry: Int) -> Text {
  whole = admin().get("{the_sample()}/entries").json_at("items.{entry - 1}")
  whole.cut_text(`,"recorded_at"`).0 + "}"
}

// ## Moves

pub fn move(client_id: Int, by: TestClient = admin(), sample: Str? = none) -> Reply {
  body = json.object().put("client_id", client_id).put("reason", "Wrong client")
  by.post("{sample else the_sample()}/move", body.finish())
}

// ## Upgrades

// The server starts on a database that has these rows, and has had only the first `migrations`.
pub fn with_upgrade(migrations: Size, rows: List<sql.Sql>, scene: fn()) {
  test_db.run(main.main, Migrations.steps[..migrations], inserts: rows, scene)
}

// Under these migrations, the admin's account could be given a token, and a name could be blank.
pub const early_migrations = 30

// Under these migrations, a request had no client of its own.
const migrations_before_moves = 52

// The first client's sample 1 has a fulfilled request, and the second's sample 2 an open one.
pub fn with_old_requests(scene: fn(Person, Person)) {
  rows: sql.Sql = """
    with clients as (insert into account (name, role, token_hash) values
        ('acme', 'client', sha256('a-token-for-account-2')), ('bolt', 'client', sha256('a-token-for-account-3'))),
      samples as (insert into sample values (1, 2, 'Syrup', 1000), (2, 3, 'Tea', 1000)),
      entries as (insert into entry (sample_id, number, kind, recorded_by) values
        (1, 1, 'bottle', 1), (1, 2, 'bottle', 1), (2, 1, 'bottle', 1)),
      tubes as (insert into tube values
        (1, 1, 1, 'bottle', '1', 1000), (1, 2, 2, 'bottle', '1', 400), (2, 1, 1, 'bottle', '1', 700))
    insert into request values (1, 1, 400, 'fulfilled', 1), (2, 2, 700, 'open', 1)
    """
  with_upgrade(migrations_before_moves, [rows], () => {
    scene(
      Person { id: 2, http: with_token("acme", "a-token-for-account-2") },
      Person { id: 3, http: with_token("bolt", "a-token-for-account-3") },
    )
  })
}

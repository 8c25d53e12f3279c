// These try every route. The tests of each feature are in src/scenes.
import json
import server/access_test { Customer }
import server/request_search
import server/scenarios { TestClient, anonymous }
import server/two_worlds
import ./testing/api {
  Person, add_account, add_person, add_test, admin, ask, move, receive, register, register_and_ask,
  server_keys, the_sample, with_sample, with_server,
}

with scenarios
with Keys, KeyChecks = server_keys()

test "no name, note or reason can be blank" {
  with_sample(5_000, 1_000, (asha, _) => {
    _ = add_test(asha, 100, "1")
    sample = the_sample()
    texts: List<(Text, Str, Str)> = [
      ("/accounts", "name", `{"name":TEXT,"role":"client"}`),
      ("/samples", "product", `{"product":TEXT,"client_id":3,"volume_ul":900,"reserve_ul":1}`),
      ("{sample}/tests", "name", `{"name":TEXT,"volume_ul":10,"strength":"1"}`),
      ("{sample}/spills", "note", `{"note":TEXT,"tube":1,"volume_ul":1}`),
      ("{sample}/bottles", "note", `{"note":TEXT,"volume_ul":1}`),
      ("{sample}/releases", "reason", `{"reason":TEXT,"volume_ul":1}`),
      ("{sample}/tests/1/cancel", "reason", `{"reason":TEXT}`),
      ("{sample}/entries/2/void", "reason", `{"reason":TEXT}`),
      ("{sample}/entries/1/correct", "reason", `{"reason":TEXT,"volume_ul":1}`),
      ("{sample}/move", "reason", `{"reason":TEXT,"client_id":4}`),
    ]

    for (path, field, body) in texts {
      for blank in ["", " ", "\t", " \r\n ", "\u{a0}", "\u{3000}", "\u{200b}"] {
        refused = admin().post(path, body.replace("TEXT", json.quote(blank)))
        expect refused.status() == 400 and refused.text_at("field") == field
      }

      expect admin().post(path, body.replace("TEXT", `" x "`)).status() == 201
    }
  })
}

// The tests that follow try each route with this as an example. Where they have none, they spend
// minutes on starting new servers, to find a request that works.
const busy_history: List<(Text, Text)> = [
  ("tests", `{"name":"Assay","volume_ul":20,"strength":"1/10"}`),
  ("tests", `{"name":"Assay","volume_ul":20,"strength":"1/10"}`),
  ("tests", `{"name":"Assay","volume_ul":2000,"strength":"1"}`),
  (
    "steps",
    `{"kind":"dilution","draws":[{"tube":1,"volume_ul":20}],"diluent_ul":180,"new_tube":2,"strength":"1/10"}`,
  ),
  ("spills", `{"tube":1,"volume_ul":5,"note":"Dropped"}`),
  ("releases", `{"volume_ul":5,"reason":"Retest"}`),
  ("steps", `{"kind":"run","draws":[{"tube":2,"volume_ul":20}],"test":1}`),
  ("tests/2/cancel", `{"reason":"Withdrawn"}`),
  ("entries/2/correct", `{"reason":"Typo","draws":[{"tube":1,"volume_ul":21}],"diluent_ul":189}`),
  ("entries/3/correct", `{"reason":"Typo","tube":1,"volume_ul":6}`),
  ("entries/5/correct", `{"reason":"Typo","draws":[{"tube":2,"volume_ul":19}],"test":1}`),
  ("entries/6/void", `{"reason":"Typo"}`),
  ("requests", ""),
]

// It's registered to the wrong client at first.
fn add_busy_sample(name: Str, client: Person, analyst: TestClient) {
  wrong_id = add_account(admin(), "Another company", :client).int_at("id")
  sample = "/samples/{register(analyst, wrong_id, 1_500, 1_000, "{name}'s syrup").int_at("id")}"
  for (route, body) in busy_history {
    by = if route is "tests" | "steps" | "spills" | "bottles" { analyst } else { admin() }
    expect by.post("{sample}/{route}", body).status() == 201
  }

  expect move(client.id, sample: sample).status() == 201
  expect admin().post("{sample}/requests", "").status() == 201
}

// A client with two samples.
fn set_up_client(name: Str) -> Customer {
  (client, analyst) = (add_person(name, :client), add_person("{name}'s analyst", :analyst).http)
  for _ in 0..2 { add_busy_sample(name, client, analyst) }
  for list in ["/samples", "/requests"] {
    _ = client.http.get("{list}?after={client.http.get("{list}?limit=1").text_at("next")}")
  }

  Customer {
    people: [client.http],
    staff: [admin(), analyst],
    staff_only: ["/accounts/*", "/limits", "POST /samples", "/samples/:id/*"],
    refused: [
      (analyst, "POST /accounts/*"),
      (analyst, "PUT /limits"),
      (analyst, "POST /samples/:id/entries/* /samples/:id/move"),
      (analyst, "POST /samples/:id/releases /samples/:id/requests /samples/:id/tests/:test/cancel"),
    ],
  }
}

// This finds each route by itself, and fails if one client can see or change another's data.
test "each route keeps clients apart, and keeps them out of the lab's records" {
  set_time_limit(5m)
  access_test.run(with_server, set_up_client)
}

// The rival has samples and requests from before and after, so gaps in their ids would show too.
test "a client can't tell that another has sent a sample, or been asked for more" {
  set_time_limit(5m)
  two_worlds.run(with_server, worlds => {
    (acme, rival) = (add_person("acme", :client), add_person("rival", :client))
    expect register_and_ask(rival).status() == 201
    _ = worlds.secretly(
      owner: acme.http,
      outsiders: [rival.http, anonymous()],
      () => register_and_ask(acme),
    )
    expect register_and_ask(rival).status() == 201
    worlds.also_get(["/samples?limit=1", "/requests?limit=1", "/requests?status=open&limit=1"])
  })
}

test "a client can't tell what becomes of a sample once it's been moved away" {
  set_time_limit(5m)
  two_worlds.run(with_server, worlds => {
    (acme, bolt) = (add_person("acme", :client), add_person("bolt", :client))
    expect register_and_ask(acme).status() == 201 and move(bolt.id).status() == 201
    _ = worlds.secretly(owner: bolt.http, outsiders: [acme.http], () => {
      _ = add_test(admin(), 500, "1")
      receive(admin(), ask(admin()).int_at("volume_ul"))
    })

    worlds.also_get(["/requests?status=open", "/requests?status=fulfilled"])
  })
}

// The search sends its requests as a customer's people, and it's the lab's staff who can write.
fn set_up_lab(name: Str) -> Customer {
  (client, analyst) = (add_person(name, :client), add_person("{name}'s analyst", :analyst).http)
  add_busy_sample(name, client, analyst)
  Customer { people: [admin(), analyst, client.http] }
}

// Each seed takes some seconds on Postgres, so this tries 8 and not all 128.
type FewSeeds = request_search.Seed where it < 8

test "no sequence of requests gets a 500" (seed: FewSeeds) {
  set_time_limit(5m)
  request_search.run(with_server, seed, set_up_lab, requests: 400)
}

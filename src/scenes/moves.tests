// Moving a sample to another client.
import keys { KeyChecks }
import tasks
import server/scenarios { TestClient, wait }
import ../testing/api {
  Person, SmallSeed, add_person, add_test, admin, ask, cancel, clients_in, correct_dilution, dilute,
  entry_json, move, part_of_sample, portion, receive, register, requests_seen, sample_id,
  server_keys, spill, the_sample, tubes, volumes, with_old_requests, with_server,
}

with scenarios
with Keys, KeyChecks = server_keys()

// An analyst and two clients, the first of whom has the sample.
fn with_two_clients(volume: Int, scene: fn(TestClient, Person, Person)) {
  with_server(() => {
    asha = add_person("asha", :analyst).http
    (acme, bolt) = (add_person("acme", :client), add_person("bolt", :client))
    expect register(asha, acme.id, volume, 1_000).status() == 201
    scene(asha, acme, bolt)
  })
}

fn samples_seen(by: Person) -> List<Int> {
  page = by.http.get("/samples")
  List.filled_by(page.int_at("items.size"), at => page.int_at("items.{at}.id"))
}

test "a moved sample is listed for its new client alone, and its entry says who moved it and why" {
  with_two_clients(3_000, (asha, acme, bolt) => {
    listed = acme.http.get("/samples")
    wait(1m)
    moved = move(bolt.id, add_person("sita", :supervisor).http)
    expect moved.status() == 201 and moved.body == `{"entry":2}`
    expect samples_seen(acme).is_empty()
    expect bolt.http.get("/samples").body == listed.body.replace(`"client_id":3`, `"client_id":4`)
    expect entry_json(2)
      == `{"entry":2,"kind":"move","draws":[],"from_client_id":3,"to_client_id":4,"note":"Wrong client","recorded_by":5}`
    expect asha.get("{the_sample()}/entries").text_at("items.1.recorded_at")
      > listed.text_at("items.0.registered_at")
  })
}

test "a move changes only the client, and earlier entries can still be corrected" {
  with_two_clients(3_000, (asha, _, bolt) => {
    _ = add_test(asha, 400, "1/50")
    _ = dilute(asha, 1, 100, 900)
    (sample, plan) = (asha.get(the_sample()), asha.get("{the_sample()}/plan"))
    expect move(bolt.id).int_at("entry") == 3
    expect asha.get(the_sample()).body == sample.body.replace(`"client_id":3`, `"client_id":4`)
    expect asha.get("{the_sample()}/plan").body == plan.body

    expect correct_dilution(2, 1, 100, 800).int_at("entry") == 4
    expect tubes() == ["#1: 2900 at 1", "#2: 900 at 1/9"]
    expect part_of_sample("client_id") == "{bolt.id}"
  })
}

test "a sample joins a list in its place, and a move is only undone by another" {
  with_two_clients(3_000, (asha, acme, bolt) => {
    (first, sample) = (sample_id(), the_sample())
    second = register(asha, bolt.id, 3_000, 1_000).int_at("id")
    _ = move(bolt.id, sample: sample)
    expect samples_seen(bolt) == [first, second]
    expect move(acme.id, sample: sample).int_at("entry") == 3
    expect samples_seen(acme) == [first] and samples_seen(bolt) == [second]

    listed = asha.get("{sample}/entries")
    for (entry, from, to) in [(2, acme.id, bolt.id), (3, bolt.id, acme.id)] {
      expect listed.int_at("items.{entry - 1}.from_client_id") == from
      expect listed.int_at("items.{entry - 1}.to_client_id") == to
      for (route, figures) in [("void", ""), ("correct", ""), ("correct", `,"volume_ul":1`)] {
        refused = admin().post("{sample}/entries/{entry}/{route}", `{"reason":"x"` + figures + "}")
        expect refused.status() == 409 and refused.text_at("code") == "not_correctable"
      }
    }
  })
}

// The first client has been asked for 400 uL.
fn with_open_request(scene: fn(TestClient, Person, Person)) {
  with_two_clients(1_500, (asha, acme, bolt) => {
    _ = add_test(asha, 500, "1")
    expect ask(admin()).int_at("volume_ul") == 400
    scene(asha, acme, bolt)
  })
}

test "a request stays with the client who was asked, and later ones go to the new client" {
  with_open_request((asha, acme, bolt) => {
    _ = cancel(admin(), 1)
    _ = move(bolt.id)
    _ = add_test(asha, 600, "1")
    expect ask(admin()).int_at("client_id") == bolt.id
    expect requests_seen(acme.http) == ["withdrawn 400"]
    expect requests_seen(bolt.http) == ["open 500"]
    expect clients_in("/requests", asha) == [acme.id, bolt.id]
  })
}

test "a move withdraws an open request for good, and the new client can then be asked" {
  with_open_request((asha, acme, bolt) => {
    _ = move(bolt.id)
    expect requests_seen(acme.http) == ["withdrawn 400"] and requests_seen(bolt.http).is_empty()
    expect ask(admin()).int_at("volume_ul") == 400
    _ = spill(asha, 1, 50)
    expect requests_seen(bolt.http) == ["open 450"]

    _ = move(acme.id)
    _ = receive(asha, 450)
    expect requests_seen(acme.http) == ["withdrawn 400"]
    expect requests_seen(bolt.http) == ["withdrawn 450"]
  })
}

test "a move needs a supervisor, another client and a reason, and a refused one changes nothing" {
  with_open_request((asha, acme, bolt) => {
    for id in [1, 2, 99, 0, acme.id] {
      refused = move(id)
      expect refused.status() == 409
      expect refused.text_at("code") == if id == acme.id { "same_client" } else { "no_such_client" }
    }

    for body in [`{"client_id":4,"reason":" "}`, `{"client_id":4}`, `{"reason":"x"}`] {
      expect admin().post("{the_sample()}/move", body).status() == 400
    }

    for by in [asha, acme.http, bolt.http] { expect move(bolt.id, by).status() == 403 }
    for id in [bolt.id, 99] { expect move(id, sample: "/samples/2").status() == 404 }

    expect samples_seen(acme) == [sample_id()] and requests_seen(acme.http) == ["open 400"]
    expect asha.get("{the_sample()}/entries").int_at("items.size") == 1
  })
}

test "two moves, a request and a step that come at once end as if they took turns" (
  _order: SmallSeed,
) {
  set_time_limit(5m)
  with_two_clients(1_500, (asha, acme, bolt) => {
    _ = add_test(asha, 500, "1")
    answers = simulate(only: [], () => tasks.map_index(4, at => match at {
      0 => ask(admin()).status()
      1 => portion(asha, 1, 100).status()
      else => move(bolt.id).status()
    }))

    expect answers is [201, 201, 201, 409] | [201, 201, 409, 201]
    expect samples_seen(bolt) == [sample_id()] and volumes() == [1_400, 100]
    expect (requests_seen(acme.http), requests_seen(bolt.http)) is (
      ["withdrawn 400" | "withdrawn 450"],
      [],
    ) | ([], ["open 450"])
  })
}

test "a retry moves nothing, even if the sample has since been moved back" {
  with_two_clients(3_000, (_, acme, bolt) => {
    keyed = admin().with_header("idempotency-key", "k")
    expect move(bolt.id, keyed).int_at("entry") == 2 and move(acme.id).int_at("entry") == 3
    expect move(bolt.id, keyed).int_at("entry") == 2 and samples_seen(acme) == [sample_id()]
  })
}

test "a sample from before the upgrade can be moved, and its requests stay behind" {
  with_old_requests((acme, bolt) => {
    expect move(bolt.id, sample: "/samples/1").int_at("entry") == 3
    expect samples_seen(acme).is_empty() and samples_seen(bolt) == [1, 2]
    expect clients_in("/requests", acme.http) == [acme.id]
    expect requests_seen(acme.http) == ["fulfilled 400"]
    expect requests_seen(bolt.http) == ["open 700"]
  })
}

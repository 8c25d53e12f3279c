// Asking a client for more material.
import json
import keys { KeyChecks }
import tasks
import server/scenarios { TestClient }
import ../measures { Limits }
import ../plan { Plan }
import ../steps { Step }
import ../testing/api {
  add_person, add_test, admin, ask, cancel, clients_in, dilute, follow_plan, outlooks, portion,
  receive, record, register_and_ask, release, requests_seen, run, server_keys, set_limits, spill,
  statuses, the_sample, void, volumes, with_old_requests, with_sample, with_server,
}
import ../testing/fixtures { describe }

with scenarios
with Keys, KeyChecks = server_keys()

test "a client is asked only when the plan falls short, and for just enough" {
  with_sample(1_500, 1_000, (asha, acme) => {
    _ = add_test(asha, 300, "1")
    expect ask(admin()).text_at("code") == "not_short"
    _ = add_test(asha, 950, "1/10")
    expect requests_seen(acme).is_empty()
    expect ask(asha).status() == 403
    expect ask(admin()).int_at("volume_ul") == 100 + 200
    expect ask(admin()).text_at("code") == "already_asked"
    expect requests_seen(acme) == ["open 300"] and requests_seen(asha) == ["open 300"]
    expect requests_seen(add_person("rival", :client).http).is_empty()

    _ = receive(asha, 300)
    expect requests_seen(acme) == ["fulfilled 300"]
    expect acme.get("/requests?status=open").int_at("items.size") == 0
    follow_plan(asha)
    expect volumes() == [1_200, 200, 50]
  })
}

test "the bottle is enough, though the planned tests were run while it was on its way" {
  with_sample(1_260, 1_000, (asha, acme) => {
    for _ in 0..2 { _ = add_test(asha, 500, "1/10") }
    asked_ul = ask(admin()).int_at("volume_ul")
    follow_plan(asha)
    _ = receive(asha, asked_ul)
    expect requests_seen(acme) == ["fulfilled {asked_ul}"] and outlooks() == ["planned"]
  })
}

test "a printed plan stands when the bottle comes before its first step" {
  with_sample(1_260, 1_000, (asha, acme) => {
    for _ in 0..2 { _ = add_test(asha, 500, "1/10") }
    printed = asha.get("{the_sample()}/plan")
    _ = receive(asha, ask(admin()).int_at("volume_ul"))
    expect requests_seen(acme) == ["fulfilled 255"] and outlooks() == ["planned", "planned"]
    expect asha.get("{the_sample()}/plan").json_at("steps.0.draws")
      == printed.json_at("steps.0.draws")
  })
}

test "the bottle is enough, though two tubes of one strength were made in the other order" {
  with_sample(2_100, 1_000, (asha, acme) => {
    for (volume, factor) in [(12_000, 25), (10_000, 20), (200, 5)] {
      _ = add_test(asha, volume, "1/{factor}")
    }

    expect ask(admin()).int_at("volume_ul") == 344
    _ = dilute(asha, 1, 534, 2_136)
    _ = dilute(asha, 2, 420, 1_680)
    _ = receive(asha, 344)
    expect requests_seen(acme) == ["fulfilled 344"]
    follow_plan(asha)
    expect statuses() == ["done", "done", "done"]
  })
}

test "a new test changes a plan that's under way only if it would otherwise wait" {
  (bottle_ul, drawn_ul) = each((1_320, 55), (1_315, 105))
  with_sample(bottle_ul, 1_000, (asha, _) => {
    _ = add_test(asha, 10, "1")
    _ = add_test(asha, 500, "1/10")
    _ = run(asha, 1, 1, 10)
    _ = add_test(asha, 500, "1/10")
    expect outlooks() == ["planned", "planned"]
    expect asha.get("{the_sample()}/plan").int_at("steps.0.draws.0.volume_ul") == drawn_ul
  })
}

test "a bottle of 260 uL is enough before or after the plan's steps, and 6 uL less isn't" {
  with_sample(1_260, 1_000, (asha, _) => {
    for (volume, strength) in [(50, "1"), (100, "1/10"), (50, "1/2")] {
      _ = add_test(asha, volume, strength)
    }

    expect ask(admin()).int_at("volume_ul") == 260
    (sent_ul, is_late) = (each(260, 254), each(false, true))
    if is_late { follow_plan(asha) }
    _ = receive(asha, sent_ul)
    expect (asha.get("{the_sample()}/plan").int_at("shortfall_ul") == 0) == (sent_ul == 260)
  })
}

test "a bottle that was asked for is accepted even past the quota, and no other is" {
  set_time_limit(5m)
  with_sample(1_200, 1_000, (asha, acme) => {
    for _ in 1..each(97..=100) { expect receive(asha, 1).status() == 201 }
    for round in 1..=3 {
      _ = add_test(asha, 100, "1")
      asked_ul = ask(admin()).int_at("volume_ul")
      has_room = volumes().size < 100
      expect receive(asha, 1).status() == if has_room { 201 } else { 409 }
      expect receive(asha, asked_ul + round - 1).status() == 201
      expect requests_seen(acme) == List.filled_by(round, _ => "fulfilled {asked_ul}")
      follow_plan(asha)
    }

    expect receive(asha, 300).text_at("code") == "too_many_bottles"
  })
}

test "an open request follows the shortfall" {
  with_sample(1_500, 1_000, (asha, acme) => {
    _ = add_test(asha, 400, "1")
    _ = ask(admin())
    _ = spill(asha, 1, 50)
    expect requests_seen(acme) == ["open 350"]
    _ = add_test(asha, 25, "1")
    expect requests_seen(acme) == ["open 375"]
    _ = portion(asha, 1, 100)  // Its tube has a residue too.
    expect requests_seen(acme) == ["open 425"]
    _ = receive(asha, 300)
    expect requests_seen(acme) == ["open 325"]
  })
}

test "a request is withdrawn once a release, a canceled test or a finer pipette ends the need" {
  with_sample(1_205, 1_000, (asha, acme) => {
    _ = add_test(asha, 5, "1")
    expect ask(admin()).int_at("volume_ul") == 210
    _ = match each(0..3) {
      0 => release(admin(), 5)
      1 => cancel(admin(), 1)
      else => set_limits(admin(), 5)
    }

    expect requests_seen(acme) == ["withdrawn 210"]
  })
}

fn shortfall() -> Int { admin().get("{the_sample()}/plan").int_at("shortfall_ul") }

fn planned_steps() -> List<Step> {
  json.decode<Plan>(admin().get("{the_sample()}/plan").body).steps
}

// The plan's first run leaves tests 2 and 3 a tube each. The scene gets the second as it's printed.
fn with_own_tubes_midway(scene: fn(TestClient, TestClient, Step)) {
  with_sample(2_015, 1_000, (asha, acme) => {
    for volume in [255, 255, 150, 155] { _ = portion(asha, 1, volume) }
    for volume in [410, 105, 100] { _ = add_test(asha, volume, "1") }
    printed = planned_steps()
    expect outlooks() == ["planned", "planned", "crowded_out"]
    expect printed.map(step => describe(step))
      == ["205 of #2, 205 of #3 -> test 1", "95 of #4, 10 of #5 -> test 2"]
    expect ask(admin()).int_at("volume_ul") == 210
    expect record(asha, printed[0]).status() == 201
    scene(asha, acme, printed[1])
  })
}

test "once each pending test has a tube of its own, the plan uses those and asks for nothing" {
  with_own_tubes_midway((_, acme, _) => {
    expect requests_seen(acme) == ["withdrawn 210"]
    expect planned_steps().map(step => describe(step))
      == ["105 of #5 -> test 2", "100 of #4 -> test 3"]
  })
}

test "going on with a printed plan that has given way leaves a test short, and nobody asked" {
  with_own_tubes_midway((asha, acme, second_run) => {
    expect record(asha, second_run).status() == 201
    expect outlooks() == ["short"] and shortfall() == 210
    expect requests_seen(acme) == ["withdrawn 210"]
    _ = receive(asha, 210)
    expect outlooks() == ["planned"]
  })
}

test "once a bottle has taken a printed step's tube number, the step is only accepted without it" {
  with_sample(1_260, 1_000, (asha, _) => {
    for _ in 0..2 { _ = add_test(asha, 500, "1/10") }
    printed = planned_steps()[0]
    expect describe(printed) == "55 of #1 + 495 -> #2 at 1/10" and shortfall() == 255
    _ = receive(asha, 255)
    refused = record(asha, printed)
    expect refused.status() == 409 and refused.text_at("code") == "wrong_tube"
    expect dilute(asha, 1, 55, 495).int_at("new_tube") == 3
    expect run(asha, 1, 3, 500).status() == 201
    expect outlooks() == ["planned"] and shortfall() == 0
  })
}

test "a request that a mistyped limit or bottle closed stays closed" {
  with_sample(1_500, 1_000, (asha, acme) => {
    _ = add_test(asha, 400, "1")
    expect ask(admin()).int_at("volume_ul") == 300
    for bottle_residue_ul in [20, 200] {
      limits = Limits { ..fixtures.usual_limits, bottle_residue_ul }
      expect admin().put("/limits", json.encode(limits)).status() == 200
    }

    expect requests_seen(acme) == ["withdrawn 300"] and shortfall() == 300
    expect ask(admin()).int_at("volume_ul") == 300
    expect void(receive(asha, 300).int_at("entry")).status() == 201
    expect requests_seen(acme) == ["withdrawn 300", "fulfilled 300"]
    expect outlooks() == ["short"] and shortfall() == 300
  })
}

test "a request shows the client who was asked" {
  with_server(() => {
    (acme, bolt) = (add_person("acme", :client), add_person("bolt", :client))
    for client in [acme, bolt] {
      expect register_and_ask(client).int_at("client_id") == client.id
      expect clients_in("/requests", client.http) == [client.id]
    }

    expect clients_in("/requests", admin()) == [acme.id, bolt.id]
  })
}

test "a request from before the upgrade is for its sample's client" {
  with_old_requests((acme, bolt) => {
    expect clients_in("/requests", admin()) == [acme.id, bolt.id]
    expect requests_seen(acme.http) == ["fulfilled 400"]
      and requests_seen(bolt.http) == ["open 700"]
  })
}

// Each input is run in another order of the server's tasks. src/requests.tests has more of these.
test "a request that races with a release or new limits isn't left open" (
  is_release: Bool,
  _order: u32,
) {
  set_time_limit(5m)
  with_sample(1_205, 1_000, (asha, acme) => {
    _ = add_test(asha, 5, "1")
    (asked, changed) = simulate(
      only: [],
      () => tasks.all(
        () => ask(admin()).status(),
        () => if is_release {
          release(admin(), 5).status()
        } else {
          set_limits(admin(), 5).status()
        },
      ),
    )

    expect changed == if is_release { 201 } else { 200 }
    expect outlooks() == ["planned"]
    expect (asked, requests_seen(acme)) is (409, []) | (201, ["withdrawn 210"])
  })
}

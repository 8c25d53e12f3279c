// The lab's limits, and registering and listing samples.
import keys { KeyChecks }
import server/scenarios
import ../testing/api {
  add_person, admin, register, register_and_ask, server_keys, set_limits, the_sample, with_sample,
  with_server,
}

with scenarios
with Keys, KeyChecks = server_keys()

// ## Limits

test "only a supervisor sets the limits, and they have to leave room for a dilution" {
  with_server(() => {
    asha = add_person("asha", :analyst).http
    expect asha.get("/limits").int_at("min_draw_ul") == 10
    expect set_limits(asha, 20).status() == 403
    expect set_limits(admin(), 0).status() == 400
    expect set_limits(admin(), 20, capacity: 89).status() == 400
    expect set_limits(admin(), 20, capacity: 90).status() == 200
    expect asha.get("/limits").int_at("min_draw_ul") == 20
  })
}

// ## Samples

test "a new sample is one bottle, which holds the reserve" {
  with_sample(5_000, 1_000, (asha, _) => {
    expect asha.get(the_sample()).json_at("tubes")
      == `[{"tube":1,"container":"bottle","strength":"1","volume_ul":5000,"reserved_ul":1000,"free_ul":3800}]`
    expect asha.get("/samples/2").status() == 404
  })
}

test "a sample needs a client, a name, a volume and a reserve" {
  with_server(() => {
    acme = add_person("acme", :client)
    for not_a_client in [1, 99] {
      expect register(admin(), not_a_client, 5_000, 1_000).text_at("code") == "no_such_client"
    }

    expect register(admin(), acme.id, 0, 1_000).status() == 400
    expect register(admin(), acme.id, 5_000, 0).status() == 400
    expect register(admin(), acme.id, 5_000, 1_000, " ").status() == 400
    expect register(acme.http, acme.id, 5_000, 1_000).status() == 403
  })
}

test "a client lists only their own samples" {
  with_sample(5_000, 1_000, (asha, acme) => {
    expect asha.get("/samples").int_at("items.size") == 1
    expect acme.get("/samples").text_at("items.0.product") == "Syrup"
    expect add_person("rival", :client).http.get("/samples").int_at("items.size") == 0
  })
}

test "samples and requests are listed in the order that they came, a page at a time" {
  with_server(() => {
    acme = add_person("acme", :client)
    asked = List.filled_by(5, _ => register_and_ask(acme))
    for (list, field) in [("/samples", "sample_id"), ("/requests", "id")] {
      first = acme.http.get("{list}?limit=3")
      rest = acme.http.get("{list}?after={first.text_at("next")}")
      listed = [0, 1, 2].map(at => first.int_at("items.{at}.id"))
        + [0, 1].map(at => rest.int_at("items.{at}.id"))
      expect listed == asked.map(reply => reply.int_at(field))
    }
  })
}

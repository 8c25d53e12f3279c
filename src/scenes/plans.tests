// The plan that the server shows as a sample changes.
import keys { KeyChecks }
import server/scenarios { kill, start }
import ../testing/api {
  add_test, admin, ask, cancel, follow_plan, outlooks, receive, release, server_keys, set_limits,
  spill, the_sample, volumes, with_sample,
}

with scenarios
with Keys, KeyChecks = server_keys()

test "a plan's steps can be recorded as they are, and leave the reserve" {
  with_sample(1_565, 1_000, (asha, acme) => {
    for (volume, strength) in [(300, "1"), (300, "1/10"), (200, "1/10"), (450, "1/50")] {
      _ = add_test(asha, volume, strength)
    }

    expect asha.get("{the_sample()}/plan").json_at("steps.0")
      == `{"kind":"dilution","draws":[{"tube":1,"volume_ul":65}],"diluent_ul":585,"new_tube":2,"strength":"1/10"}`
    expect acme.get("{the_sample()}/plan").status() == 403
    expect asha.get("/samples/2/plan").status() == 404
    follow_plan(asha)
    expect volumes() == [1_200, 50, 50]
    expect asha.get("{the_sample()}/plan").body == `{"tests":[],"shortfall_ul":0,"steps":[]}`
  })
}

test "which tests can still be run follows spills, releases and the lab's limits" {
  with_sample(1_600, 1_000, (asha, _) => {
    for (volume, strength) in [(200, "1"), (190, "1"), (100, "1/100")] {
      _ = add_test(asha, volume, strength)
    }

    expect outlooks() == ["planned", "planned", "planned"]
    _ = set_limits(admin(), 20)
    expect outlooks() == ["planned", "planned", "crowded_out"]
    _ = spill(asha, 1, 205)
    expect outlooks() == ["short", "planned", "crowded_out"]
    _ = release(admin(), 215)
    expect outlooks() == ["planned", "planned", "planned"]
  })
}

// Planned afresh after its second step, this sample would seem to be short.
test "a plan that's under way outlasts a restart" {
  with_sample(700, 500, (asha, _) => {
    for (volume, factor) in [(20, 2), (20_000, 250), (100, 3)] {
      _ = add_test(asha, volume, "1/{factor}")
    }

    _ = receive(asha, asha.get("{the_sample()}/plan").int_at("shortfall_ul"))
    first = asha.get("{the_sample()}/plan")
    for at in 0..first.int_at("steps.size") {
      plan = asha.get("{the_sample()}/plan")
      expect plan.int_at("shortfall_ul") == 0
      expect plan.json_at("steps.0") == first.json_at("steps.{at}")
      expect asha.post("{the_sample()}/steps", plan.json_at("steps.0")).status() == 201
      if at == 1 {
        kill()
        start([])
      }
    }
  })
}

// This sample has just enough. The 1/250 is made by way of the 1/75, and the search finds nothing
// as good without that test.
test "changes that take nothing which the plan needs never leave a test short" {
  with_sample(737, 500, (asha, _) => {
    for (volume, factor) in [(20, 250), (50, 3), (100, 75)] {
      _ = add_test(asha, volume, "1/{factor}")
    }

    for change in [each(1..=6), each(1..=6)] {
      _ = match change {
        1..=3 => cancel(admin(), change)
        4 => release(admin(), 1)
        5 => receive(asha, 200)
        else => set_limits(admin(), 9)
      }

      expect outlooks().all(outlook => outlook == "planned")
      expect ask(admin()).text_at("code") == "not_short"
    }
  })
}

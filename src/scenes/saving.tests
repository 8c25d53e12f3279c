// Saving and loading. A Bench that stays in memory is the model, since its rules are proved and the
// SQL isn't. There are two samples, so that a statement which mixes them up shows.
import error
import json
import keys { KeyChecks }
import random
import server/db
import server/scenarios { Reply }
import ../bench { Bench }
import ../measures { Limits }
import ../plan { Plan }
import ../requests { Request }
import ../steps { Step }
import ../strength { Strength }
import ../testing/api { SmallSeed, add_person, admin, register, server_keys, with_server }
import ../testing/fixtures

with scenarios
with Keys, KeyChecks = server_keys()

data Modeled { id: Int, bench: Bench, requests: List<Text> = [] }

fn Modeled.post(self, route: Str, body: Str) -> Int {
  admin().post("/samples/{@id}/{route}", body).status()
}

fn Modeled.plan(self) -> Reply { admin().get("/samples/{@id}/plan") }

// The server has to accept the change just if the Bench does.
fn Modeled.attempt(edit self, route: Str, body: Str, change: fn(edit Bench) fails error.Error) {
  status = @post(route, body)
  change(edit @bench) catch _ {
    expect status == 409
    return
  }

  expect status == 201
}

fn Modeled.record(edit self, step: Step) {
  @attempt("steps", json.encode(step), bench => bench.perform(step))
}

// Returns the status that an open request gets if this ends the need for it.
fn Modeled.act(edit self, edit rng: random.Rng) -> Str {
  (tube, volume) = (1 + rng.below(@bench.tubes.size), 1 + rng.below(300))
  body = json.object().put("volume_ul", volume)
  match rng.below(12) {
    0..=2 => {
      strength = Strength(1, [1, 2, 10][rng.below(3)])
      test = body.put("name", "Assay").put("strength", "{strength}").finish()
      @attempt("tests", test, bench => bench.add_test(volume, strength))
    }
    3..=5 => if json.decode<Plan>(@plan().body).steps.first() is some(step) { @record(step) }
    6 => @record(fixtures.pooled_portion([(tube, volume), (1, 10)]))
    7 => @record(fixtures.dilution(tube, volume, 60))
    8 => @attempt("spills", body.put("tube", tube).finish(), bench => bench.spill(tube, volume))
    9 => @attempt("releases", body.put("reason", "Retest").finish(), bench => bench.release(volume))
    10 => {
      test = rng.below(@bench.tests.size + 1)
      @attempt("tests/{test}/cancel", `{"reason":"Withdrawn"}`, bench => bench.cancel(test))
    }
    else => {
      @attempt("bottles", json.object().put("volume_ul", 2 * volume).finish(), bench => {
        bench.receive(2 * volume)
      })

      return "fulfilled"
    }
  }

  "withdrawn"
}

fn Modeled.check_books(self) {
  shown = admin().get("/samples/{@id}")
  expect shown.int_at("reserve_ul") == @bench.reserve_ul
  expect shown.int_at("tubes.size") == @bench.tubes.size
  for at, tube in @bench.tubes {
    expect shown.int_at("tubes.{at}.volume_ul") == tube.volume_ul
    expect shown.text_at("tubes.{at}.strength") == "{tube.strength}"
    expect shown.text_at("tubes.{at}.container") == tube.container.name
    expect shown.int_at("tubes.{at}.free_ul") == @bench.free()[at]
  }

  expect List.filled_by(shown.int_at("tests.size"), at => shown.text_at("tests.{at}.status"))
    == @bench.tests.map(test => "{test.status}")
  expect shown.int_at("balance.received_ul")
      + shown.int_at("balance.diluent_ul")
      - shown.int_at("balance.spilled_ul")
      - shown.int_at("balance.tested_ul")
    == @bench.tubes.sum(tube => tube.volume_ul)
}

// Checks that an open request has followed the shortfall, and then asks for more.
fn Modeled.check_requests(edit self, ending: Str) {
  shortfall = @plan().int_at("shortfall_ul")
  was_open = @requests.last() is some(last) and last.starts_with("open")
  if was_open {
    last = @requests.remove(@requests.size - 1)
    @requests.push(if shortfall > 0 { "open {shortfall}" } else { last.replace("open", ending) })
  }

  is_asked = shortfall > 0 and not was_open
  expect @post("requests", "") == if is_asked { 201 } else { 409 }
  if is_asked { @requests.push("open {shortfall}") }

  listed = json.decode<db.Page<Request>>(admin().get("/requests").body).items
  expect listed
      .filter(request => request.sample_id == @id)
      .map(request => "{request.status} {request.volume_ul}")
    == @requests
}

test "the saved samples agree with the rules, and their requests with their plans" (
  seed: SmallSeed,
) {
  set_time_limit(5m)
  with_server(() => {
    var rng = random.new(seed)
    acme = add_person("acme", :client)
    var samples = [900, 1_300].map(volume => Modeled {
      id: register(admin(), acme.id, volume, 500).int_at("id"),
      bench: fixtures.usual_bench(500, [fixtures.bottle(volume)]),
    })

    for _ in 0..40 {
      var ending = "withdrawn"
      if rng.below(10) == 0 {
        limits = Limits {
          ..fixtures.usual_limits,
          min_draw_ul: 1 + rng.below(40),
          tube_residue_ul: rng.below(80),
        }

        expect admin().put("/limits", json.encode(limits)).status() == 200
        for edit sample in samples {
          sample.bench =
            Bench(limits, sample.bench.reserve_ul, sample.bench.tubes, sample.bench.tests)
        }
      } else {
        ending = samples[rng.below(2)].act(edit rng)
      }

      for edit sample in samples {
        sample.check_books()
        sample.check_requests(ending)
      }
    }
  })
}

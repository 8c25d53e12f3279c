// Voids and corrections.
import keys { KeyChecks }
import sql
import tasks
import server/scenarios { Reply, TestClient }
import ../testing/api {
  SmallSeed, add_person, add_test, admin, ask, cancel, correct, correct_dilution, dilute, drawing,
  early_migrations, entry_json, follow_plan, outlooks, part_of_sample, portion, receive, release,
  requests_seen, run, server_keys, set_limits, spill, statuses, tubes, void, volumes, with_sample,
  with_upgrade,
}

with scenarios
with Keys, KeyChecks = server_keys()

fn correct_run(entry: Int, test: Int, tube: Int, volume: Int) -> Reply {
  correct(entry, drawing(tube, volume) + `,"test":` + "{test}")
}

// Returns the entry that the refusal names.
fn broken_at(reply: Reply) -> Int? {
  expect reply.status() == 409 and reply.text_at("code") == "breaks_history"
  reply.text_at("error").words().filter_map(word => word.to_int()).first()
}

test "a void entry's tube is gone until it's corrected, and nothing is renumbered" {
  with_sample(3_000, 1_000, (asha, _) => {
    for (tube, diluent) in [(1, 900), (1, 900), (2, 400)] { _ = dilute(asha, tube, 100, diluent) }
    expect broken_at(void(2)) == 4
    voided = void(3)
    expect voided.status() == 201 and voided.body == `{"entry":5,"reopened_tests":[]}`
    expect tubes() == ["#1: 2900 at 1", "#2: 900 at 1/10", "#4: 500 at 1/50"]
    expect part_of_sample("balance")
      == `{"received_ul":3000,"diluent_ul":1300,"spilled_ul":0,"tested_ul":0}`
    expect entry_json(3)
      == `{"entry":3,"kind":"dilution","draws":[{"tube":1,"volume_ul":100}],"diluent_ul":900,"new_tube":3,"filled_ul":1000,"corrected_by":5,"recorded_by":2}`
    expect entry_json(5)
      == `{"entry":5,"kind":"void","draws":[],"corrects":3,"note":"It never happened","recorded_by":1}`

    expect void(3).text_at("code") == "not_correctable"
    expect spill(asha, 3, 1).text_at("code") == "no_such_tube"
    expect portion(asha, 1, 100).int_at("new_tube") == 5

    expect correct_dilution(3, 1, 50, 50).status() == 201
    expect tubes()
      == ["#1: 2750 at 1", "#2: 900 at 1/10", "#3: 100 at 1/2", "#4: 500 at 1/50", "#5: 100 at 1"]
  })
}

test "a void run or cancel reopens its test, which can then be ended again" {
  with_sample(3_000, 1_000, (asha, _) => {
    _ = add_test(asha, 100, "1")
    _ = if each(true, false) { run(asha, 1, 1, 100) } else { cancel(admin(), 1) }
    expect void(2).json_at("reopened_tests") == "[1]"
    expect volumes() == [3_000] and outlooks() == ["planned"]
    follow_plan(asha)
    expect statuses() == ["done"] and part_of_sample("balance.tested_ul") == "100"
  })
}

test "a void bottle may take the reserve with it, and still counts toward the quota" {
  set_time_limit(5m)
  with_sample(700, 1_000, (asha, _) => {
    for bottle in 2..=100 {
      _ = receive(asha, if bottle == 2 { 700 } else { 1 })
    }

    expect void(2).status() == 201
    expect part_of_sample("reserve_missing_ul") == "500"
      and part_of_sample("balance.received_ul") == "798"
    expect receive(asha, 700).text_at("code") == "too_many_bottles"
  })
}

test "no test is reopened while 100 are pending" {
  set_time_limit(5m)
  with_sample(3_000, 1_000, (asha, _) => {
    _ = add_test(asha, 10, "1")
    _ = cancel(admin(), 1)
    for _ in 0..100 { _ = add_test(asha, 10, "1") }
    expect void(2).text_at("code") == "too_many_tests"
    _ = cancel(admin(), 2)
    expect void(2).body == `{"entry":4,"reopened_tests":[1]}`
  })
}

test "a corrected spill gives back what wasn't lost, and both figures stay listed" {
  with_sample(6_000, 1_000, (asha, acme) => {
    _ = add_test(asha, 500, "1")
    _ = spill(asha, 1, 5_000)
    expect ask(admin()).int_at("volume_ul") == 900
    corrected = correct(2, `"tube":1,"volume_ul":50`, add_person("sita", :supervisor).http)
    expect corrected.status() == 201 and corrected.body == `{"entry":3,"reopened_tests":[]}`
    expect volumes() == [5_950] and part_of_sample("balance.spilled_ul") == "50"
    expect outlooks() == ["planned"] and requests_seen(acme) == ["withdrawn 900"]
    expect entry_json(2)
      == `{"entry":2,"kind":"spill","draws":[{"tube":1,"volume_ul":5000}],"corrected_by":3,"recorded_by":2}`
    expect entry_json(3)
      == `{"entry":3,"kind":"correction","draws":[{"tube":1,"volume_ul":50}],"corrects":2,"note":"Mistyped","recorded_by":4}`

    _ = correct(2, `"tube":1,"volume_ul":5000`)
    expect entry_json(2).contains(`"corrected_by":4`) and not entry_json(3).contains("corrected_by")
    expect outlooks() == ["short"] and requests_seen(acme) == ["withdrawn 900"]
  })
}

// Entry 4 ran a test on a 1/50, which turns out to have been a 1/45.
fn with_spoiled_run(scene: fn(TestClient)) {
  with_sample(3_000, 1_000, (asha, _) => {
    _ = add_test(asha, 400, "1/50")
    _ = dilute(asha, 1, 100, 900)
    _ = dilute(asha, 2, 100, 400)
    _ = run(asha, 1, 3, 400)
    expect correct_dilution(2, 1, 100, 800).body == `{"entry":5,"reopened_tests":[1]}`
    scene(asha)
  })
}

test "a run is spoiled for as long as a correction leaves its tube at another strength" {
  with_spoiled_run(_ => {
    expect tubes() == ["#1: 2900 at 1", "#2: 800 at 1/9", "#3: 100 at 1/45"]
    expect entry_json(4).contains(`"spoiled":true`) and statuses() == ["pending"]
    expect part_of_sample("balance")
      == `{"received_ul":3000,"diluent_ul":1200,"spilled_ul":400,"tested_ul":0}`

    expect correct_dilution(2, 1, 100, 900).body == `{"entry":6,"reopened_tests":[]}`
    expect not entry_json(4).contains("spoiled") and statuses() == ["done"]
    expect part_of_sample("balance")
      == `{"received_ul":3000,"diluent_ul":1300,"spilled_ul":0,"tested_ul":400}`
  })
}

test "a spoiled run can't be made good once its test has been run again" {
  with_spoiled_run(asha => {
    expect dilute(asha, 1, 10, 490).int_at("entry") == 6
    expect run(asha, 1, 4, 400).int_at("entry") == 7
    expect broken_at(correct_dilution(2, 1, 100, 900)) == 7
    expect statuses() == ["done"] and part_of_sample("tubes.1.strength") == `"1/9"`
  })
}

test "a corrected bottle has to cover what was drawn from it, but not the reserve" {
  with_sample(15_000, 1_000, (asha, acme) => {
    _ = add_test(asha, 500, "1")
    _ = run(asha, 1, 1, 500)
    expect broken_at(correct(1, `"volume_ul":499`)) == 2
    expect correct(1, `"volume_ul":1500`).int_at("entry") == 3
    expect volumes() == [1_000] and statuses() == ["done"]
    expect part_of_sample("reserve_missing_ul") == "200" and ask(admin()).int_at("volume_ul") == 400
    expect entry_json(1).contains(`"filled_ul":15000,`)
      and entry_json(3).contains(`"filled_ul":1500,`)
    for refused in [void(1), void(3), correct(3, `"volume_ul":1`)] {
      expect refused.text_at("code") == "not_correctable"
    }

    for refused in [void(99), void(0), correct(99, `"volume_ul":1`)] {
      expect refused.status() == 409 and refused.text_at("code") == "no_such_entry"
    }

    _ = correct(1, `"volume_ul":1600`)
    expect requests_seen(acme) == ["open 300"]
    _ = correct(1, `"volume_ul":1700`)
    expect requests_seen(acme) == ["withdrawn 300"]
  })
}

test "a corrected step gets no more of the reserve than was released" {
  with_sample(1_500, 1_000, (asha, _) => {
    _ = add_test(asha, 200, "1")
    _ = run(asha, 1, 1, 200)
    expect correct_run(2, 1, 1, 400).text_at("code") == "reserved"
    expect release(admin(), 100).int_at("entry") == 3
    expect correct_run(2, 1, 1, 400).status() == 201 and volumes() == [1_100]
    expect void(3).text_at("code") == "reserved"
    expect broken_at(correct(3, `"volume_ul":1001`)) == 3
    expect correct(3, `"volume_ul":1000`).status() == 201 and part_of_sample("reserve_ul") == "0"
  })
}

test "a correction can't raise the reserve" {
  with_sample(3_000, 1_000, (_, _) => {
    refused = correct(1, `"volume_ul":3000,"reserve_ul":2000`)
    expect refused.status() == 400 and refused.text_at("field") == "reserve_ul"
    expect part_of_sample("reserve_ul") == "1000"
  })
}

test "a correction may draw a tube dry" {
  with_sample(3_000, 1_000, (asha, _) => {
    _ = add_test(asha, 900, "1/10")
    _ = dilute(asha, 1, 100, 900)
    _ = run(asha, 1, 2, 900)
    expect correct_run(3, 1, 2, 1_000).json_at("reopened_tests") == "[]"
    expect volumes() == [2_900, 0] and part_of_sample("balance.tested_ul") == "1000"
  })
}

test "a void can't be undone while its figures don't fit the limits" {
  with_sample(3_000, 1_000, (asha, _) => {
    _ = dilute(asha, 1, 10, 990)
    _ = set_limits(admin(), 20)
    expect void(2).status() == 201
    refused = correct_dilution(2, 1, 10, 990)
    expect refused.status() == 409 and refused.text_at("code") == "too_small"
    _ = set_limits(admin(), 10)
    expect correct_dilution(2, 1, 10, 990).status() == 201
    expect tubes() == ["#1: 2990 at 1", "#2: 1000 at 1/100"]
  })
}

test "a run can be moved to another test, unless that one ends anyway" {
  with_sample(3_000, 1_000, (asha, _) => {
    for _ in 0..3 { _ = add_test(asha, 100, "1") }
    _ = run(asha, 1, 1, 100)
    _ = cancel(admin(), 3)
    expect broken_at(correct_run(2, 3, 1, 100)) == 3 and broken_at(correct_run(2, 4, 1, 100)) == 2
    expect correct_run(2, 2, 1, 100).json_at("reopened_tests") == "[1]"
    expect statuses() == ["pending", "done", "canceled"]
    expect correct(3, `"test":1`).text_at("code") == "not_correctable"
    expect void(3).json_at("reopened_tests") == "[3]" and outlooks() == ["planned", "planned"]
  })
}

test "only a step's new figures are judged by today's limits, and before its history" {
  with_sample(3_000, 1_000, (asha, _) => {
    _ = spill(asha, 1, 30)
    _ = dilute(asha, 1, 10, 90)
    _ = set_limits(admin(), 20)
    expect correct(2, `"tube":1,"volume_ul":3`).status() == 201 and volumes() == [2_987, 100]
    for (volume, diluent) in [(15, 90), (20, 19), (19, 10_000)] {
      expect correct_dilution(3, 1, volume, diluent).text_at("code") == "too_small"
    }

    expect correct_dilution(3, 9, 20, 9_981).text_at("code") == "overfull"
    expect correct_dilution(3, 1, 20, 9_980).status() == 201
  })
}

test "only a supervisor puts an entry right, with a reason and just its kind's figures" {
  with_sample(3_000, 1_000, (asha, acme) => {
    _ = add_test(asha, 10, "1")
    _ = [
      spill(asha, 1, 30),
      dilute(asha, 1, 10, 90),
      portion(asha, 1, 10),
      run(asha, 1, 1, 10),
      release(admin(), 1),
    ]
    figures: List<Text> = [
      `"volume_ul":900`,
      `"tube":1`,
      drawing(1, 10),
      `"diluent_ul":90`,
      `"test":1`,
    ]

    // Each bit stands for one of those, from the lowest.
    for (entry, wanted) in [(2, 0b00011), (3, 0b01100), (4, 0b00100), (5, 0b10100), (6, 0b00001)] {
      for given in 1..32 {
        members = [0, 1, 2, 3, 4].filter(at => ((given >> at) & 1) == 1).map(at => figures[at])
        expect correct(entry, members.join(",")).status() == if given == wanted { 201 } else { 400 }
      }
    }

    expect correct(1, `"volume_ul":3000,"tube":1`).status() == 400
    expect correct(3, drawing(1, 10)).text_at("field") == "diluent_ul"
    expect correct(4, `"draws":[]`).status() == 400 and correct(1, `"volume_ul":0`).status() == 400
    expect correct(1, `"volume_ul":3000,"note":"x"`).status() == 400
    for by in [asha, acme] {
      expect void(2, by).status() == 403 and correct(1, `"volume_ul":3000`, by).status() == 403
    }

    for route in ["void", "correct"] {
      expect admin().post("/samples/2/entries/1/{route}", `{"reason":"x"}`).status() == 404
    }
  })
}

// As when it's canceled, the search finds nothing as good without the test at 1/75.
test "a correction that ends a test doesn't leave the others short" {
  with_sample(747, 500, (asha, _) => {
    _ = add_test(asha, 700, "1/75")
    _ = dilute(asha, 1, 10, 740)
    _ = run(asha, 1, 2, 700)
    _ = correct_run(3, 1, 2, 699)
    _ = cancel(admin(), 1)
    for (volume, factor) in [(20, 250), (50, 3), (100, 75)] {
      _ = add_test(asha, volume, "1/{factor}")
    }

    expect outlooks() == ["planned", "planned", "planned"]
    expect correct_run(3, 4, 2, 699).status() == 201
    expect outlooks() == ["planned", "planned"]
  })
}

test "a reopened test comes before later ones on which no work has begun" {
  with_sample(1_300, 1_000, (asha, _) => {
    for _ in 0..2 { _ = add_test(asha, 100, "1") }
    _ = cancel(admin(), 1)
    _ = void(2)
    expect outlooks() == ["planned", "crowded_out"]
  })
}

test "supervisors and an analyst who act on one tube at once end as if they took turns" (
  _order: SmallSeed,
) {
  set_time_limit(5m)
  with_sample(3_000, 1_000, (asha, _) => {
    _ = dilute(asha, 1, 100, 900)
    (voided, corrected, diluted) = simulate(
      only: [],
      () => tasks.all(
        () => void(2).status(),
        () => correct_dilution(2, 1, 100, 800).status(),
        () => dilute(asha, 2, 100, 400).status(),
      ),
    )

    expect corrected == 201
    expect (voided, diluted, tubes()) is (201, 409, ["#1: 3000 at 1"])
      | (201, 409, ["#1: 2900 at 1", "#2: 900 at 1/9"])
      | (201 | 409, 201, ["#1: 2900 at 1", "#2: 800 at 1/9", "#3: 500 at 1/45"])
  })
}

test "a retry corrects once, and is told of the same reopened tests" {
  with_sample(3_000, 1_000, (asha, _) => {
    _ = add_test(asha, 100, "1")
    _ = run(asha, 1, 1, 100)
    keyed = admin().with_header("idempotency-key", "k")
    for _ in 0..2 {
      expect correct(2, drawing(1, 99) + `,"test":1`, keyed).body
        == `{"entry":3,"reopened_tests":[1]}`
    }
  })
}

test "an entry from before the upgrade can be corrected" {
  rows: sql.Sql = """
    with syrup as (insert into sample values (1, 1, 'Syrup', 1000)),
      assay as (insert into test values (1, 1, 'Assay', 100, '1/10', 1)),
      entries as (insert into entry (sample_id, number, kind, diluent_ul, test, recorded_by) values
        (1, 1, 'bottle', null, null, 1), (1, 2, 'dilution', 450, null, 1), (1, 3, 'run', null, 1, 1)),
      tubes as (insert into tube values (1, 1, 1, 'bottle', '1', 5000), (1, 2, 2, 'tube', '1/10', 500))
    insert into draw values (1, 2, 0, 1, 50), (1, 3, 0, 2, 100)
    """
  with_upgrade(early_migrations, [rows], () => {
    expect tubes() == ["#1: 4950 at 1", "#2: 400 at 1/10"] and statuses() == ["done"]
    expect correct_dilution(2, 1, 50, 400).json_at("reopened_tests") == "[1]"
    follow_plan(admin())
    expect statuses() == ["done"] and part_of_sample("balance.spilled_ul") == "100"
  })
}

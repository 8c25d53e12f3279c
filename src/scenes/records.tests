// Recording work on a sample, and what its entries then show.
import error
import keys { KeyChecks }
import tasks
import server/db
import server/scenarios
import server/test_db
import ../testing/api {
  add_person, add_test, admin, cancel, dilute, portion, receive, release, run, sample_id,
  server_keys, spill, the_sample, volumes, with_sample,
}

with scenarios
with Keys, KeyChecks = server_keys()

// ## Records

test "what remains follows from portions, dilutions, spills and bottles" {
  with_sample(5_000, 1_000, (asha, _) => {
    expect portion(asha, 1, 500).int_at("new_tube") == 2
    expect dilute(asha, 2, 100, 200).int_at("new_tube") == 3
    expect dilute(asha, 3, 60, 150).int_at("new_tube") == 4
    expect spill(asha, 2, 390).status() == 201
    expect spill(asha, 2, 11).text_at("code") == "not_enough"
    expect portion(asha, 1, 9).text_at("code") == "too_small"
    expect receive(asha, 700).int_at("new_tube") == 5
    expect volumes() == [4_500, 10, 240, 210, 700]
    expect asha.get(the_sample()).text_at("tubes.3.strength") == "2/21"
  })
}

test "the reserve can be drawn only after a supervisor's release" {
  with_sample(1_200, 1_000, (asha, _) => {
    expect portion(asha, 1, 400).text_at("code") == "reserved"
    expect portion(admin(), 1, 400).text_at("code") == "reserved"
    expect release(asha, 400).status() == 403
    expect release(admin(), 1_001).text_at("code") == "over_reserve"
    expect release(admin(), 400).status() == 201
    expect portion(asha, 1, 401).text_at("code") == "reserved"
    expect portion(asha, 1, 400).status() == 201
    expect asha.get(the_sample()).int_at("reserve_ul") == 600
  })
}

test "when analysts draw at once, they don't get into the reserve together" {
  with_sample(2_200, 1_000, (asha, _) => {
    analysts = [asha, add_person("bala", :analyst).http, add_person("charu", :analyst).http]
    statuses = tasks.map_index(3, at => portion(analysts[at], 1, 400).status())
    expect statuses.sorted() == [201, 201, 409]
    expect volumes() == [1_400, 400, 400]
  })
}

test "a retry doesn't draw twice, even if a reply is lost" {
  set_time_limit(5m)
  with_sample(5_000, 1_000, (asha, _) => {
    keyed = asha.with_header("idempotency-key", "k")
    _ = simulate(only: [:lost_reply], () => portion(keyed, 1, 400))
    expect portion(keyed, 1, 400).int_at("new_tube") == 2
    expect volumes() == [4_600, 400]
  })
}

// ## Tests

test "a test is run or canceled, once" {
  with_sample(5_000, 1_000, (asha, _) => {
    for number in 1..=3 { expect add_test(asha, 100, "2/20").int_at("test") == number }
    expect add_test(asha, 100, "3/2").status() == 400
    expect run(asha, 1, 1, 100).text_at("code") == "wrong_strength"
    expect dilute(asha, 1, 50, 450).status() == 201
    expect run(asha, 1, 2, 100).status() == 201
    expect cancel(asha, 2).status() == 403 and cancel(admin(), 2).status() == 201
    for ended in 1..=2 {
      expect run(asha, ended, 2, 100).text_at("code") == "not_pending"
      expect cancel(admin(), ended).text_at("code") == "not_pending"
    }

    sample = asha.get(the_sample())
    expect [0, 1, 2].map(at => sample.text_at("tests.{at}.status"))
      == ["done", "canceled", "pending"]
    expect sample.text_at("tests.0.strength") == "1/10"
    expect volumes() == [4_950, 400]
  })
}

test "when two analysts record the same test at once, it's run once" {
  with_sample(5_000, 1_000, (asha, _) => {
    _ = add_test(asha, 100, "1")
    analysts = [asha, add_person("bala", :analyst).http]
    expect tasks.map_index(2, at => run(analysts[at], 1, 1, 100).status()).sorted() == [201, 409]
    expect volumes() == [4_900]
  })
}

// ## History

test "the entries say who did what, and the books balance" {
  with_sample(5_000, 1_000, (asha, _) => {
    _ = add_test(asha, 100, "1/10")
    _ = dilute(asha, 1, 50, 450)
    _ = spill(asha, 2, 30)
    _ = run(asha, 1, 2, 110)
    _ = release(admin(), 5)
    expect asha.get(the_sample()).json_at("balance")
      == `{"received_ul":5000,"diluent_ul":450,"spilled_ul":30,"tested_ul":110}`
    expect volumes().sum() == 5_000 + 450 - 30 - 110

    page = asha.get("{the_sample()}/entries?limit=4")
    expect [0, 1, 2, 3].map(at => page.text_at("items.{at}.kind"))
      == ["bottle", "dilution", "spill", "run"]
    expect page.json_at("items.1.draws") == `[{"tube":1,"volume_ul":50}]`
    expect page.int_at("items.1.new_tube") == 2 and page.int_at("items.1.recorded_by") == 2
    rest = asha.get("{the_sample()}/entries?after={page.text_at("next")}")
    expect rest.text_at("items.0.note") == "Assay out of specification"
    expect rest.int_at("items.0.released_ul") == 5 and rest.int_at("items.0.recorded_by") == 1
    expect asha.get("/samples/2/entries").status() == 404
  })
}

test "the database itself refuses to unbalance the books, or to rewrite them" {
  with_sample(5_000, 1_000, (asha, _) => {
    _ = dilute(asha, 1, 50, 450)
    _ = release(admin(), 5)
    _ = spill(asha, 2, 30)
    _ = receive(asha, 700)
    id = sample_id()
    with db.Pool = db.new_pool(), db.Db = test_db.of_scene() {
      expect db.execute("insert into draw values ({id}, 4, 1, 2, 471)") fails error.Error { .. }
      expect db.execute("insert into draw values ({id}, 2, 1, 1, 10)") fails error.Error { .. }
      expect db.execute("update sample set reserve_ul = 1") fails error.Error { .. }
      expect db.execute("update entry set note = 'x'") fails error.Error { .. }
      expect db.execute("update draw set volume_ul = 1 where entry = 4") fails error.Error { .. }
      expect db.execute("update tube set strength = '1'") fails error.Error { .. }
      expect db.execute("delete from entry where number = 3") fails error.Error { .. }
      expect db.execute("delete from draw where entry = 4") fails error.Error { .. }
      expect db.execute("delete from tube where number = 3") fails error.Error { .. }
      expect db.execute("insert into draw values ({id}, 4, 1, 2, 470)") == 1
    }
  })
}

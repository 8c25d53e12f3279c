// These write to the tables directly, as a route with a bug would, or another program.
import fake_net
import sql
import server/db { Db, Schema }
import server/row
import server/test_db

with fake_net.Network = test_db.network(),
  Net = fake_net.FakeNet {},
  test_db.TestDb = test_db.new(Migrations.steps)

// Account 1 is a supervisor's. The sample has a bottle, a 1/10 made from that, and 600 uL left of
// its reserve. Its next entry is number 4.
fn with_rows(scene: fn(take db.Database)) {
  test_db.connect(database => {
    with db.Pool = db.new_pool(), Db = database {
      db.transaction(tx => {
        tx.execute(
          "insert into account (name, role) values ('asha', 'analyst'), ('acme', 'client'), ('bolt', 'client'), ('crest', 'client')"
        )
        tx.execute("insert into sample (client_id, product, reserve_ul) values (3, 'Syrup', 1000)")
        tx.execute("insert into test values (1, 1, 'Assay', 100, '1/10', 2)")
        tx.execute("""
          insert into entry (sample_id, number, kind, diluent_ul, released_ul, recorded_by) values
            (1, 1, 'bottle', null, null, 2), (1, 2, 'dilution', 450, null, 2),
            (1, 3, 'release', null, 400, 1)
          """)
        tx.execute(
          "insert into tube values (1, 1, 1, 'bottle', '1', 5000), (1, 2, 2, 'tube', '1/10', 500)"
        )
        tx.execute("insert into draw values (1, 2, 0, 1, 50)")
      })
    }

    scene(database)
  })
}

data Entry {
  kind: Text,
  by: Int = 2,
  draws: List<(Int, Int)> = [],  // Each is a tube and a volume.
  diluent_ul: Int? = none,
  released_ul: Int? = none,
  test: Int? = none,
  makes: (Text, Text, Int)? = none,  // A container, a strength and a volume.
  corrects: Int? = none,
  replaces: Int? = none,
  filled_ul: Int? = none,
  note: Text? = none,
  revises: List<(Int, Text)> = [],  // Each is a tube and its new strength.
  from_client_id: Int? = none,
  to_client_id: Int? = none,
  gives_to: Int? = none,  // The client that the sample's row is given.
}

// Returns why the database refuses this as the next entry, or "" if it's saved.
fn refusal(entry: Entry) -> Text {
  db.transaction(tx => {
    number = 1 + row.required(tx.one<Int>("select count(*) from entry"))
    tx.execute("""
      insert into entry (sample_id, number, kind, diluent_ul, released_ul, test, recorded_by,
        corrects, replaces, filled_ul, note, from_client_id, to_client_id)
      values (1, {number}, {entry.kind}, {entry.diluent_ul}, {entry.released_ul}, {entry.test},
        {entry.by}, {entry.corrects}, {entry.replaces}, {entry.filled_ul}, {entry.note},
        {entry.from_client_id}, {entry.to_client_id})
      """)
    if entry.gives_to is some(client_id) {
      tx.execute("update sample set client_id = {client_id}, last_move = {number}")
    }

    if entry.makes is some((container, strength, volume_ul)) {
      tx.execute("""
        insert into tube select 1, count(*) + 1, {number}, {container}, {strength}, {volume_ul} from tube
        """)
    }

    for position, (tube, volume_ul) in entry.draws {
      tx.execute("insert into draw values (1, {number}, {position}, {tube}, {volume_ul})")
    }

    for (tube, strength) in entry.revises {
      tx.execute("delete from revised_strength where tube = {tube}")
      tx.execute("insert into revised_strength values (1, {tube}, {number}, {strength})")
    }
  }) catch e {
    return "{e.detail()}"
  }

  ""
}

// Returns why the database refuses the statement, or "" if it doesn't.
fn refusal_of(statement: sql.Statement) -> Text {
  _ = db.execute(statement) catch e { return "{e.detail()}" }
  ""
}

// Each of the bad entries has to break this very rule, and then the good one has to be saved. Where
// a rule is in two parts, `rule` is what their names share.
fn check_rule(rule: Str, bad: [Entry], good: Entry, after: [Entry] = []) {
  with_rows(database => with db.Pool = db.new_pool(), Db = database {
    for entry in after { expect refusal(entry) == "" }
    for entry in bad { expect refusal(entry).contains(rule) }
    expect refusal(good) == ""
  })
}

fn release(volume_ul: Int, by: Int = 1) -> Entry {
  Entry { kind: "release", released_ul: volume_ul, by }
}

test "no more of the reserve is released than is left" {
  check_rule("reserve_covers_releases_now", [release(601)], release(600))
}

test "only a supervisor releases or cancels, and a client records nothing" {
  bad = [
    release(1, by: 2),
    release(1, by: 3),
    Entry { kind: "cancel", test: 1 },
    Entry { kind: "spill", draws: [(1, 5)], by: 3 },
  ]

  check_rule("entry_is_by_someone_who_may", bad, release(1))
}

test "no other kind of entry shrinks the reserve, adds diluent or ends a test" {
  spill = Entry { kind: "spill", draws: [(1, 5)] }
  bad = [
    Entry { ..spill, released_ul: 1 },
    Entry { ..spill, diluent_ul: 10 },
    Entry { ..spill, test: 1 },
    Entry { ..spill, kind: "leak" },
  ]

  check_rule("entry_fits_its_kind", bad, spill)
}

// 100 uL of the 1/10, made up to 300 uL.
fn dilution(strength: Text, draws: List<(Int, Int)> = [(2, 100)]) -> Entry {
  Entry { kind: "dilution", draws, diluent_ul: 200, makes: ("tube", strength, 300) }
}

test "a tube has exactly the strength that its draws give" {
  bad = [
    dilution("1/3"),
    dilution("1/10"),
    dilution("33333333333333333/1000000000000000000"),
    dilution("1/30", [(2, 50), (1, 50)]),
    Entry { kind: "portion", draws: [(2, 100)], makes: ("tube", "1", 100) },
    Entry { kind: "portion", draws: [(3, 100)], makes: ("tube", "1", 100) },  // From itself.
  ]

  check_rule("tube_strength_is_exact_now", bad, dilution("1/30", [(2, 60), (2, 40)]))
}

fn bottle(strength: Text = "1") -> Entry {
  Entry { kind: "bottle", makes: ("bottle", strength, 700) }
}

test "a strength is a fraction in lowest terms, and a bottle is undiluted" {
  bad = ["2/60", "1/1", "30/1", "0/30", "0.03", ""].map(text => dilution(text)) + [bottle("1/2")]
  check_rule("tube_has_a_strength", bad, bottle())
}

test "liquid neither comes from nowhere nor vanishes" {
  bad = [
    Entry { kind: "portion", draws: [(1, 100)] },
    Entry { kind: "dilution", diluent_ul: 100, makes: ("tube", "1", 100) },
    Entry { kind: "portion", draws: [(1, 100)], makes: ("bottle", "1", 100) },
    Entry { kind: "spill", draws: [(1, 100)], makes: ("tube", "1", 100) },
    Entry { ..release(1), draws: [(1, 100)] },
    Entry { kind: "bottle" },
  ]

  good = Entry { kind: "portion", draws: [(1, 100)], makes: ("tube", "1", 100) }
  check_rule("entry_has_its_draws_and_tube_now", bad, good)
}

fn run(draws: List<(Int, Int)>) -> Entry { Entry { kind: "run", test: 1, draws } }

test "a run has its test's whole volume, at its strength" {
  bad = [run([(2, 99)]), run([(1, 100)]), run([(2, 100), (1, 10)])]
  check_rule("run_gets_what_its_test_needs_at_first", bad, run([(2, 60), (2, 40)]))
}

test "a test is never edited or removed" {
  with_rows(database => with db.Pool = db.new_pool(), Db = database {
    expect refusal_of("update test set strength = '1'").contains("test_is_final")
    expect refusal_of("delete from test").contains("test_is_kept")
  })
}

fn refusal_to_ask(client_id: Int) -> Text {
  refusal_of(
    "insert into request (sample_id, client_id, volume_ul, asked_by) values (1, {client_id}, 300, 1)"
  )
}

test "only a sample's client is asked for more, and the request stays theirs" {
  with_rows(database => with db.Pool = db.new_pool(), Db = database {
    expect refusal_to_ask(2).contains("open_request_is_to_samples_client")
    expect refusal_to_ask(3) == ""
    expect refusal_of("update request set status = 'withdrawn', client_id = 2")
      .contains("request_changes_only_while_open_now")
  })
}

test "a sample stays its client's, and a closed request stays as it ended" {
  with_rows(database => with db.Pool = db.new_pool(), Db = database {
    expect refusal_of("update sample set client_id = 2").contains("sample_changes_client_by_a_move")
    expect refusal_to_ask(3) == ""
    expect refusal_of("insert into sample (client_id, product, reserve_ul) values (2, 'Tea', 1)")
      == ""
    rule = "request_changes_only_while_open_now"
    expect refusal_of("update request set sample_id = 2").contains(rule)
    expect refusal_of("update request set status = 'withdrawn'") == ""
    expect refusal_of("update request set status = 'open'").contains(rule)
    expect refusal_of("update request set volume_ul = 1").contains(rule)
  })
}

test "the admin's account never has a token" {
  with_rows(database => with db.Pool = db.new_pool(), Db = database {
    expect refusal_of("update account set token_hash = 'x' where id = 1")
      .contains("admin_has_no_token")
    expect refusal_of("update account set token_hash = 'x' where id = 2") == ""
  })
}

// ## Voids and corrections

fn void(number: Int) -> Entry {
  Entry { kind: "void", by: 1, corrects: number, replaces: number, note: "Mistyped" }
}

fn correction(number: Int) -> Entry { Entry { ..void(number), kind: "correction" } }

fn true_release(volume_ul: Int) -> Entry { Entry { ..correction(3), released_ul: volume_ul } }

// Corrects tube 2, which stays a 1/10.
fn true_tenth(drawn_ul: Int) -> Entry {
  Entry {
    ..correction(2),
    draws: [(1, drawn_ul)],
    diluent_ul: 9 * drawn_ul,
    filled_ul: 10 * drawn_ul,
  }
}

test "only a supervisor voids or corrects" {
  bad = [Entry { ..void(3), by: 2 }, Entry { ..true_release(1), by: 2 }]
  check_rule("correction_is_by_a_supervisor", bad, void(3))
}

test "a void has a reason and no figures, and no other kind of entry replaces one" {
  bad = [
    Entry { ..void(3), note: none },
    Entry { ..void(3), released_ul: 1 },
    Entry { ..void(2), filled_ul: 1 },
    Entry { ..void(3), corrects: none, replaces: none },
    Entry { ..void(3), replaces: none },
    Entry { ..void(3), replaces: 4 },
    Entry { ..true_release(1), kind: "release" },
    Entry { ..release(1), replaces: 3 },
  ]

  check_rule("entry_fits_its_kind", bad, void(3))
}

test "a void takes no liquid, and a correction makes no tube" {
  more = Entry { ..correction(1), filled_ul: 700 }
  bad = [Entry { ..void(3), draws: [(1, 5)] }, Entry { ..more, makes: ("bottle", "1", 700) }]
  check_rule("entry_has_its_draws_and_tube_now", bad, more)
}

test "a correction has the figures of its entry's kind" {
  bad = [
    correction(1),
    Entry { ..true_tenth(40), draws: [] },
    Entry { ..true_tenth(40), test: 1 },
    Entry { ..true_tenth(40), released_ul: 1 },
    Entry { ..correction(1), filled_ul: 700, diluent_ul: 1 },
  ]

  check_rule("correction_fits_its_entry", bad, true_tenth(40))
}

test "a void or a correction names an entry that can be put right, and replaces that one's figures" {
  bad = [
    correction(4),
    void(1),
    void(5),
    Entry { ..void(3), replaces: 5 },
    Entry { ..true_tenth(40), replaces: 4 },
  ]

  after = [cancel(), void(3)]
  check_rule("correction_fits_its_entry", bad, Entry { ..true_release(1), replaces: 5 }, after)
}

test "an entry never has two sets of figures that count" {
  good = Entry { ..true_release(2), replaces: 4 }
  check_rule("entry_is_replaced_once", [true_release(2)], good, after: [true_release(1)])
}

test "a corrected tube holds what was drawn for it, and its diluent" {
  bad = [Entry { ..true_tenth(40), draws: [(1, 39)] }, Entry { ..true_tenth(40), draws: [(1, 41)] }]
  check_rule("correction_got_what_was_drawn", bad, true_tenth(40))
}

test "a correction draws on no tube that was made later" {
  after = [spill(1, 5), bottle()]
  (bad, good) =
    (Entry { ..correction(4), draws: [(3, 5)] }, Entry { ..correction(4), draws: [(2, 5)] })
  check_rule("correction_draws_on_earlier_tubes", [bad], good, after)
}

test "only a correction revises a strength, and never a bottle's" {
  bad = [
    Entry { ..release(1), revises: [(2, "1/10")] },
    Entry { ..true_tenth(40), revises: [(3, "1/2")] },
  ]

  good = Entry { ..true_tenth(40), revises: [(2, "1/10")] }
  check_rule("only_a_correction_revises_a_tube", bad, good, after: [bottle()])
}

test "a revised strength is a fraction in lowest terms" {
  bad = ["2/20", "1/1", "10/1", "0/10", "0.1", ""].map(text => {
    Entry { ..true_tenth(40), revises: [(2, text)] }
  })

  check_rule("revised_tube_has_a_strength", bad, true_tenth(40))
}

fn spill(tube: Int, volume_ul: Int) -> Entry { Entry { kind: "spill", draws: [(tube, volume_ul)] } }

test "a correction overdraws no tube" {
  bad = [
    void(2),
    true_tenth(39),
    Entry { ..correction(1), filled_ul: 49 },
    Entry { ..correction(4), draws: [(2, 501)] },
  ]

  check_rule("tube_is_not_overdrawn_by", bad, true_tenth(40), after: [spill(2, 400)])
}

test "a tube can give just what its latest figures leave, and a void one nothing" {
  after = [
    spill(2, 400),
    Entry { ..correction(4), draws: [(2, 4)] },
    true_tenth(90),
    Entry { ..true_tenth(60), replaces: 6 },
    bottle(),
    void(8),
  ]

  check_rule(
    "tube_is_not_overdrawn_by",
    [spill(2, 597), spill(1, 4_941), spill(3, 1)],
    spill(2, 596),
    after,
  )
}

test "releases are added up by their latest figures" {
  bad = [release(901), Entry { ..true_release(1_001), replaces: 4 }]
  check_rule("reserve_covers_releases_now", bad, release(900), after: [true_release(100)])
}

// Corrects tube 2 to a 1/5.
fn true_fifth(revises: List<(Int, Text)> = [(2, "1/5")]) -> Entry {
  Entry { ..correction(2), draws: [(1, 100)], diluent_ul: 400, filled_ul: 500, revises }
}

test "a correction gives its tube, and each one made from that, its exact strength" {
  bad = [
    true_fifth([]),
    true_fifth([(2, "1/5")]),
    true_fifth([(2, "1/4"), (3, "1/12")]),
    true_fifth([(2, "1/5"), (3, "1/16")]),
  ]

  good = true_fifth([(2, "1/5"), (3, "1/15")])
  check_rule("tube_strength_is_exact", bad, good, after: [dilution("1/30")])
}

test "a new tube goes by its source's revised strength" {
  check_rule("tube_strength_is_exact_now", [dilution("1/30")], dilution("1/15"), after: [
    true_fifth(),
  ])
}

test "a revised strength can't be changed or dropped by itself" {
  with_rows(database => with db.Pool = db.new_pool(), Db = database {
    expect refusal(true_fifth()) == ""
    rule = "tube_strength_is_exact"
    expect refusal_of("update revised_strength set strength = '1/10'").contains(rule)
    expect refusal_of("delete from revised_strength").contains(rule)
  })
}

test "a new run goes by its tubes' revised strengths" {
  tenth = Entry {
    kind: "dilution",
    draws: [(1, 20)],
    diluent_ul: 180,
    makes: ("tube", "1/10", 200),
  }

  after = [true_fifth(), tenth]
  check_rule("run_gets_what_its_test_needs_at_first", [run([(2, 100)])], run([(3, 100)]), after)
}

fn cancel() -> Entry { Entry { kind: "cancel", by: 1, test: 1 } }

test "a test ends once" {
  check_rule("test_ends_once_by", [run([(2, 100)]), cancel()], void(4), [
    each(run([(2, 100)]), cancel()),
  ])
}

test "a spoiled or void run leaves its test to be ended, and then can't be made good again" {
  true_run = Entry { ..correction(4), test: 1, draws: [(2, 100)], replaces: 5 }
  (spoiling, undoing) = each(
    (true_fifth(), Entry { ..true_tenth(50), replaces: 5, revises: [(2, "1/10")] }),
    (Entry { ..true_run, draws: [(2, 99)], replaces: 4 }, true_run),
    (Entry { ..true_run, draws: [(2, 100), (1, 1)], replaces: 4 }, true_run),
    (void(4), true_run),
  )

  check_rule("test_ends_once_by", [undoing], void(6), after: [run([(2, 100)]), spoiling, cancel()])
}

test "a draw that's added to an old entry is checked too" {
  with_rows(database => with db.Pool = db.new_pool(), Db = database {
    for entry in [
      run([(2, 100)]),
      Entry { ..correction(4), test: 1, draws: [(2, 99)] },
      run([(2, 100)]),
    ] {
      expect refusal(entry) == ""
    }

    expect refusal_of("insert into draw values (1, 5, 1, 2, 1)").contains("test_ends_once_by")
    expect refusal_of("insert into draw values (1, 5, 1, 1, 4951)")
      .contains("tube_is_not_overdrawn_by")
    expect refusal_of("insert into draw values (1, 6, 1, 1, 1)")
      .contains("run_gets_what_its_test_needs_at_first")
  })
}

// ## Moves

// Accounts 3 to 5 are clients', and the sample starts with the first.
fn move(from: Int, to: Int) -> Entry {
  Entry {
    kind: "move",
    by: 1,
    note: "Wrong client",
    from_client_id: from,
    to_client_id: to,
    gives_to: to,
  }
}

test "a sample's client only changes with an entry that names both clients" {
  bad = [
    Entry { ..release(1), gives_to: 4 },
    move(5, 4),
    Entry { ..move(3, 4), gives_to: 5 },
    move(4, 3),
  ]
  check_rule("sample_changes_client_by_a_move", bad, move(3, 4))
}

test "a move's entry can't be used twice" {
  with_rows(database => with db.Pool = db.new_pool(), Db = database {
    expect refusal(move(3, 4)) == "" and refusal(move(4, 3)) == ""
    rule = "sample_changes_client_by_a_move"
    expect refusal_of("update sample set client_id = 4").contains(rule)
    expect refusal_of("update sample set client_id = 4, last_move = 4").contains(rule)
    expect refusal_of("update sample set last_move = null").contains(rule)
  })
}

test "no move is recorded that didn't happen" {
  bad = [move(3, 4), move(4, 3)].map(entry => Entry { ..entry, gives_to: none })
  check_rule("move_is_allowed_and_stands", bad, move(3, 4))
}

test "only a supervisor moves a sample, and only to a client" {
  bad = [Entry { ..move(3, 4), by: 2 }, move(3, 1), move(3, 2)]
  check_rule("move_is_allowed_and_stands", bad, move(3, 4))
}

test "a move has two clients, a reason and no figures, and no other kind of entry has a client" {
  bad = [
    move(3, 3),
    Entry { ..move(3, 4), from_client_id: none },
    Entry { ..move(3, 4), to_client_id: none },
    Entry { ..move(3, 4), note: none },
    Entry { ..move(3, 4), released_ul: 1 },
    Entry { ..move(3, 4), test: 1 },
    Entry { ..release(1), from_client_id: 3 },
    Entry { ..true_release(1), to_client_id: 4 },
  ]

  check_rule("entry_fits_its_kind", bad, move(3, 4))
}

test "a move takes no liquid, and brings none" {
  bad = [
    Entry { ..move(3, 4), draws: [(1, 5)] },
    Entry { ..move(3, 4), makes: ("bottle", "1", 700) },
  ]
  check_rule("entry_has_its_draws_and_tube_now", bad, move(3, 4))
}

test "a move isn't voided or corrected" {
  check_rule("move_is_allowed_and_stands", [void(4), correction(4)], void(3), after: [move(3, 4)])
}

test "a move leaves no request open to the old client" {
  with_rows(database => with db.Pool = db.new_pool(), Db = database {
    expect refusal_to_ask(3) == ""
    expect refusal(move(3, 4)).contains("open_request_is_to_samples_client")
    expect refusal_of("update request set status = 'withdrawn'") == ""
    expect refusal(move(3, 4)) == ""
  })
}

// Races with a request. These call the handlers with no server, since the shorter a run is, the
// more orders a simulation tries.
import fake_net
import sim
import tasks
import server/db { Schema }
import server/test_db
import ./actions
import ./corrections
import ./database { Migrations }
import ./steps { Draw }
import ./strength { neat }

with fake_net.Network = test_db.network(),
  Net = fake_net.FakeNet {},
  test_db.TestDb = test_db.new(Migrations.steps)

// Sample 1 has nothing to spare for its test of 100 uL, so it takes a bottle of 300 uL.
fn add_short_sample() {
  _ = db.execute("""
    with acme as (insert into account (name, role) values ('acme', 'client') returning id),
      syrup as (insert into sample select 1, id, 'Syrup', 1000 from acme),
      arrival as (insert into entry (sample_id, number, kind, recorded_by) values (1, 1, 'bottle', 1)),
      bottle as (insert into tube values (1, 1, 1, 'bottle', '1', 1200))
    insert into test values (1, 1, 'Assay', 100, '1', 1)
    """)
}

// Returns the code that the request is refused with, or "" if it's made.
fn ask() -> Text {
  _ = db.transaction(tx => ask_client(access.first_supervisor(), edit tx, 1)) catch e {
    return "{e.code}"
  }

  ""
}

type Change = release | cancel | bottle | spill | new_test | correction

fn make(change: Change) {
  boss = access.first_supervisor()
  db.transaction(tx => match change {
    :release => _ = actions.release(edit tx, boss, 1, 100, "Retest")
    :cancel => _ = actions.cancel(edit tx, boss, 1, 1, "Withdrawn")
    :bottle => _ = actions.receive(edit tx, boss.staff, 1, 300, note: none)
    :spill => _ = actions.spill(edit tx, boss.staff, 1, Draw { tube: 1, volume_ul: 50 }, note: none)
    :new_test => _ = actions.add_test(edit tx, boss.staff, 1, "pH", 25, neat)
    :correction => _ = corrections.correct(
      edit tx,
      boss,
      1,
      1,
      corrections.GivenFigures { volume_ul: 1_300 },
      "Typo",
    )
  })
}

// Returns how the request was answered, and the requests that are then saved.
fn race_with(change: Change) -> (Text, List<Text>) {
  test_db.connect(database => with db.Pool = db.new_pool(), Db = database {
    add_short_sample()
    (refusal, _) = simulate(only: [], () => tasks.all(() => ask(), () => make(change)))
    (refusal, db.all<Text>("select status || ' ' || volume_ul from request"))
  })
}

// Each input of a test is run in another order of its tasks.
test "a request that races with a release is refused or withdrawn" (_order: u32) {
  set_time_limit(5m)
  expect race_with(:release) is ("not_short", []) | ("", ["withdrawn 300"])
}

test "a request that races with any other change ends as if they took turns" (
  change: Change,
  _order: u32,
) {
  set_time_limit(5m)
  outcome = race_with(change)
  match change {
    :release | :cancel | :correction =>
      expect outcome is ("not_short", []) | ("", ["withdrawn 300"])
    :bottle => expect outcome is ("not_short", []) | ("", ["fulfilled 300"])
    :spill => expect outcome is ("", ["open 350"])
    :new_test => expect outcome is ("", ["open 325"])
  }
}

// The routes that register samples and their tests, and show them and their plans.
import error
import format
import json { Json }
import sql { Row }
import server/db { Db, Page, Tx }
import server/http { Created, SignedIn }
import server/owned
import server/row
import server/row_ids { Id }
import server/verbs { Verbs }
import ./access { Samples, Staff }
import ./accounts
import ./actions
import ./bench { TestStatus }
import ./history
import ./measures { BenchVolume, Container, Volume }
import ./plan { Plan }
import ./stored
import ./strength { Strength }

pub fn add_routes(edit router: http.Router<access.Login>) {
  router.read("GET /samples", list_samples)
  router.change("POST /samples", register)
  router.query("GET /samples/:id", show_sample)
  router.change("POST /samples/:id/tests", add_test)
  router.read("GET /samples/:id/plan", show_plan)
}

data Sample is Json, Row { id: Id<Samples>, client_id: Int, product: Text, registered_at: Moment }

fn list_samples(user: SignedIn<access.Login>, paging: owned.Wanted<100>) -> Page<Sample> {
  claim if succeeds {
    every sample in result.items { access.may_see(user, sample.client_id) }
  }

  // Nothing else is read, so there's nothing else that the reply could give away.
  claim never uses Db except [db.page]
  claim db.page.calls.size <= 1
  claim before db.page<Sample, sql.Rows<Samples>>(rows, _, _) {
    last access.visible_samples(reader) returned visible
      and identical(reader, user)
      and identical(rows, visible)
  }

  page = db.page<Sample>(access.visible_samples(user), "registered_at, id", paging.page())
  for sample in page.items { access.check_may_see(user, sample.client_id) }
  page
}

type Name = Text where not it.is_blank() and it.char_count() <= 200, "must be 1 to 200 characters"

data NewSample is Json { client_id: Int, product: Name, volume_ul: Volume, reserve_ul: BenchVolume }

fn register(staff: Staff, edit tx: Tx, new: NewSample) -> Created<Sample> {
  accounts.check_is_client(edit tx, staff, new.client_id)
  sample = row.required(tx.execute_one<Sample>("""
    insert into {access.samples(staff)} (id, client_id, product, reserve_ul)
    values ({access.new_id()}, {new.client_id}, {new.product}, {new.reserve_ul}) returning *
    """))
  _ = actions.receive(edit tx, staff, sample.id.value, new.volume_ul, note: none)
  Created(sample)
}

data NewTest is Json { name: Name, volume_ul: BenchVolume, strength: Strength }
data AddedTest is Json { test: Int }

fn add_test(staff: Staff, edit tx: Tx, id: Int, new: NewTest) -> Created<AddedTest> {
  test = actions.add_test(edit tx, staff, id, new.name, new.volume_ul, new.strength)
  Created(AddedTest { test })
}

data TestView { test: Int, name: Text, volume_ul: Int, strength: Strength, status: TestStatus }

data TubeView {
  tube: Int,
  container: Container,
  strength: Strength,
  volume_ul: Int,
  reserved_ul: Int,
  free_ul: Int,
}

data SampleView is Json {
  sample: format.Flat<Sample>,
  reserve_ul: Int,
  reserve_missing_ul: Int,
  balance: history.Balance,
  tubes: List<TubeView>,
  tests: List<TestView>,
}

fn show_sample(staff: Staff, edit tx: Tx, id: Int) -> SampleView {
  sample = error.found(tx.find<Sample>(access.samples(staff), id))
  bench = stored.load(edit tx, staff, id)
  tests = stored.named_tests(edit tx, staff, id)
  (held, free) = (bench.held(), bench.free())
  SampleView {
    sample: format.Flat(sample),
    reserve_ul: bench.reserve_ul,
    reserve_missing_ul: bench.reserve_missing(),
    balance: history.balance(edit tx, staff, id),
    tubes: List
      .filled_by(bench.tubes.size, at => TubeView {
        tube: at + 1,
        container: bench.tubes[at].container,
        strength: bench.tubes[at].strength,
        volume_ul: bench.tubes[at].volume_ul,
        reserved_ul: held[at],
        free_ul: free[at],
      })
      .filter(shown => not bench.tubes[shown.tube - 1].is_void),
    tests: List.filled_by(tests.size, at => TestView {
      test: at + 1,
      name: tests[at].name,
      volume_ul: tests[at].test.volume_ul,
      strength: tests[at].test.strength,
      status: tests[at].test.status,
    }),
  }
}

// The search runs after the snapshot has ended, so that it doesn't hold a connection.
fn show_plan(staff: Staff, request: http.Request, id: Int) -> Plan {
  claim if succeeds {
    any plan.for_bench(_, _) returned made { result == made }
  }

  claim before plan.for_bench(given, begun) {
    last stored.load(_, _, loaded_id) returned loaded
      and last stored.plan_under_way(_, _, planned_id) returned kept
      and loaded_id == id
      and planned_id == id
      and given == loaded
      and begun == kept
  }

  (bench, under_way) = db.snapshot(tx => {
    (stored.load(edit tx, staff, id), stored.plan_under_way(edit tx, staff, id))
  })

  request.compute(() => plan.for_bench(bench, under_way))
}

// Loads a sample as it stands. Its Bench is derived from its entries, by their latest figures.
import error
import json
import sql { Row }
import server/db { Tx }
import server/row
import ./access { Staff }
import ./bench { Bench, Level, Test, Tube }
import ./lab
import ./latest
import ./steps { Step }

// Fails with 404 if there's no such sample.
pub fn load(edit tx: Tx, staff: Staff, sample_id: Int) -> Bench {
  reserve_ul = error.found(tx.one<Level>("""
    select (reserve_ul - (
      select coalesce(sum(released_ul), 0) from {latest.entries(staff, sample_id)} entry
    ))::bigint
    from {access.samples(staff)} where id = {sample_id}
    """))
  tubes = tx.all<Tube>("select * from {latest.tubes(staff, sample_id)} tube order by number")
  tests = named_tests(edit tx, staff, sample_id).map(named => named.test)
  Bench(lab.current_limits(staff, edit tx), reserve_ul, tubes, tests)
}

// The plan that was last kept. It's only a proposal, so it's no entry.
pub fn plan_under_way(edit tx: Tx, staff: Staff, sample_id: Int) -> List<Step> {
  row.required(
    tx.one<json.AsText<List<Step>>>(
      "select plan_under_way from {access.samples(staff)} where id = {sample_id}"
    )
  ).value
}

pub data NamedTest is Row { name: Text, test: Test }

// A test is pending until an entry runs or cancels it. A spoiled run doesn't count.
pub fn named_tests(edit tx: Tx, staff: Staff, sample_id: Int) -> List<NamedTest> {
  tx.all<NamedTest>("""
    select test.name, test.volume_ul, test.strength,
      case entry.kind when 'run' then 'done' when 'cancel' then 'canceled' else 'pending' end as status
    from {access.tests(staff)}
    left join {latest.entries(staff, sample_id)} entry on entry.test = test.number
      and entry.source not in (select run.source from {latest.spoiled_runs(staff, sample_id)} run)
    where test.sample_id = {sample_id} order by test.number
    """)
}

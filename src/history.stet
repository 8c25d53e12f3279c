// Shows a sample's entries, and where its liquid has gone.
import error
import json { Json }
import sql { Row }
import server/db { Page, Tx }
import server/http
import server/owned
import server/row
import server/verbs { Verbs }
import ./access { Staff }
import ./entries { Kind }
import ./latest
import ./steps { Draw }

pub fn add_routes(edit router: http.Router<access.Login>) {
  router.query("GET /samples/:id/entries", list_entries)
}

data Entry is Json, Row {
  entry: Int,
  kind: Kind,
  draws: json.AsText<List<Draw>>,
  diluent_ul: Int?,
  new_tube: Int?,
  filled_ul: Int?,
  released_ul: Int?,
  test: Int?,
  from_client_id: Int?,
  to_client_id: Int?,
  spoiled: Bool?,  // It's left out unless it's true.
  corrects: Int?,
  corrected_by: Int?,
  note: Text?,
  recorded_by: Int,
  recorded_at: Moment,
}

fn list_entries(staff: Staff, edit tx: Tx, id: Int, paging: owned.Wanted<100>) -> Page<Entry> {
  _ = error.found(tx.one<Int>("select id from {access.samples(staff)} where id = {id}"))
  entries: sql.Rows<Entry> = """
    select entry.number as entry, kind, diluent_ul, tube.number as new_tube,
      coalesce(tube.filled_ul, entry.filled_ul) as filled_ul, released_ul, test, note,
      recorded_by, recorded_at, corrects, from_client_id, to_client_id,
      (select max(later.number) from {access.entries(staff)} later
        where later.sample_id = entry.sample_id and later.corrects = entry.number) as corrected_by,
      case when entry.number in (select run.number from {latest.spoiled_runs(staff, id)} run)
        then true end as spoiled,
      (select coalesce(jsonb_agg(
          jsonb_build_object('tube', draw.tube, 'volume_ul', draw.volume_ul) order by position), '[]')
        from {access.draws(staff)}
        where draw.sample_id = entry.sample_id and draw.entry = entry.number) as draws
    from {access.entries(staff)}
    left join {access.tubes(staff)} on tube.sample_id = entry.sample_id and tube.entry = entry.number
    where entry.sample_id = {id}
    """
  tx.page<Entry>(entries, "entry", paging.page())
}

// What came in, less what went out, is what the tubes hold.
pub data Balance is Json, Row { received_ul: Int, diluent_ul: Int, spilled_ul: Int, tested_ul: Int }

pub fn balance(edit tx: Tx, staff: Staff, sample_id: Int) -> Balance {
  entries = latest.entries(staff, sample_id)
  row.required(tx.one<Balance>("""
    select
      (select coalesce(sum(filled_ul), 0) from {latest.tubes(staff, sample_id)} tube
        where container = 'bottle')::bigint as received_ul,
      (select coalesce(sum(diluent_ul), 0) from {entries} entry)::bigint as diluent_ul,
      coalesce(sum(volume_ul) filter (where is_spill or is_spoiled), 0)::bigint as spilled_ul,
      coalesce(sum(volume_ul) filter (where is_run and not is_spoiled), 0)::bigint as tested_ul
    from (
      select draw.volume_ul,
        draw.entry in (select entry.source from {entries} entry where entry.kind = 'spill') as is_spill,
        draw.entry in (select entry.source from {entries} entry where entry.kind = 'run') as is_run,
        draw.entry in (select run.source from {latest.spoiled_runs(staff, sample_id)} run) as is_spoiled
      from {access.draws(staff)} where draw.sample_id = {sample_id}
    ) drawn
    """))
}

// A sample's rows by their latest figures. The tables also keep all that's been voided or corrected
// since, so whatever adds up a sample reads these instead.
import json
import sql { Row }
import server/db { Tx }
import server/row
import ./access { Staff }
import ./bench { Level, Tube }
import ./entries { Figures, Kind, void_event }
import ./replay
import ./steps { Draw }

pub data EntryRow is Row {
  number: Int,
  kind: Kind,
  source: Int,  // The entry that has its figures: its last void or correction, or else itself.
  is_void: Bool,
  diluent_ul: Int?,
  released_ul: Int?,
  test: Int?,
}

// One for each entry that isn't a void, a correction or a move.
pub fn entries(staff: Staff, sample_id: Int) -> sql.Rows<EntryRow> {
  """
    select * from (
      select number, kind, number as source, false as is_void, diluent_ul, released_ul, test
      from {access.entries(staff)} where sample_id = {sample_id} and corrects is null and kind <> 'move'
      union all
      select entry.corrects, (
          select original.kind from {access.entries(staff)} original
          where original.sample_id = entry.sample_id and original.number = entry.corrects
        ), entry.number, entry.kind = 'void', entry.diluent_ul, entry.released_ul, entry.test
      from {access.entries(staff)} where entry.sample_id = {sample_id} and entry.corrects is not null
    ) figures
    where source not in (select * from {replaced(staff, sample_id)} replaced)
    """
}

data Replaced is Row { replaces: Int? }

fn replaced(staff: Staff, sample_id: Int) -> sql.Rows<Replaced> {
  "select replaces from {access.entries(staff)} where sample_id = {sample_id} and replaces is not null"
}

pub data SpoiledRun is Row { number: Int, source: Int }

// A run was right when it was recorded, so its draws are only looked at if it has been corrected,
// or some strength has changed.
pub fn spoiled_runs(staff: Staff, sample_id: Int) -> sql.Rows<SpoiledRun> {
  revised = access.revised_strengths(staff)
  """
    select coalesce(entry.corrects, entry.number) as number, entry.number as source
    from {access.entries(staff)}
    where entry.sample_id = {sample_id} and entry.test is not null and case
      when entry.number in (select * from {replaced(staff, sample_id)} replaced) then false
      when entry.kind = 'correction' or exists (select 1 from {revised} revised where revised.sample_id = {sample_id}) then (
        select sum(draw.volume_ul) < min(test.volume_ul) or bool_or(test.strength <> coalesce(
          (select revised.strength from {revised} revised
            where revised.sample_id = draw.sample_id and revised.tube = draw.tube),
          (select tube.strength from {access.tubes(staff)}
            where tube.sample_id = draw.sample_id and tube.number = draw.tube)))
        from {access.tests(staff)}, {access.draws(staff)}
        where test.sample_id = entry.sample_id and test.number = entry.test
          and draw.sample_id = entry.sample_id and draw.entry = entry.number
      ) end
    """
}

pub data TubeRow is Row { number: Int, entry: Int, filled_ul: Int, tube: Tube }

pub fn tubes(staff: Staff, sample_id: Int) -> sql.Rows<TubeRow> {
  """
    select tube.number, tube.entry, tube.container, now.filled_ul, now.filled_ul = 0 as is_void,
      case when now.filled_ul = 0 then '1' else coalesce((
        select revised.strength from {access.revised_strengths(staff)} revised
        where revised.sample_id = tube.sample_id and revised.tube = tube.number
      ), tube.strength) end as strength,
      (now.filled_ul - (
        select coalesce(sum(draw.volume_ul), 0) from {access.draws(staff)}
        where draw.sample_id = tube.sample_id and draw.tube = tube.number
          and draw.entry not in (select * from {replaced(staff, sample_id)} replaced)
      ))::bigint as volume_ul
    from {access.tubes(staff)}
    left join lateral (
      select coalesce(entry.filled_ul, 0) as filled_ul from {access.entries(staff)}
      where entry.sample_id = tube.sample_id and entry.corrects = tube.entry
      order by entry.number desc limit 1
    ) corrected on true
    cross join lateral (select coalesce(corrected.filled_ul, tube.filled_ul) as filled_ul) now
    where tube.sample_id = {sample_id}
    """
}

// The reserve as it was registered, and the entries in their order.
pub data History { reserve_ul: Level, entries: List<replay.Entry> }

data WholeEntry is Row { entry: EntryRow, draws: json.AsText<List<Draw>>, filled_ul: Int? }

pub fn history(edit tx: Tx, staff: Staff, sample_id: Int) -> History {
  reserve_ul = row.required(
    tx.one<Level>("select reserve_ul from {access.samples(staff)} where id = {sample_id}")
  )
  rows = tx.all<WholeEntry>("""
    select entry.*,
      (select coalesce(json_agg(json_build_object('tube', draw.tube, 'volume_ul', draw.volume_ul) order by position), '[]')
        from {access.draws(staff)}
        where draw.sample_id = {sample_id} and draw.entry = entry.source) as draws,
      case when entry.kind = 'bottle' then (
        select tube.filled_ul from {tubes(staff, sample_id)} tube where tube.entry = entry.number
      ) end as filled_ul
    from {entries(staff, sample_id)} entry order by entry.number
    """)
  History { reserve_ul, entries: rows.map(whole => whole.replayed()) }
}

fn WholeEntry.replayed(self) -> replay.Entry {
  EntryRow { number, kind, is_void, diluent_ul, released_ul, test, .. } = @entry
  figures = Figures { draws: @draws.value, diluent_ul, filled_ul: @filled_ul, released_ul, test }
  replay.Entry { number, event: if is_void { void_event(kind) } else { figures.event(kind) } }
}

// Rules that the database no longer has. Each is still a step of the migrations in
// src/database.stet, which later drop it, so none of them may be edited or removed.
import server/db_rules

// A correction can change what a tube was filled with, and what was drawn from it. So this was
// replaced by `tube_is_not_overdrawn_by_a_draw` and `tube_is_not_overdrawn_by_a_correction`.
pub const tube_is_not_overdrawn = db_rules.always(
  "tube_is_not_overdrawn",
  "tube",
  """
    filled_ul >= (select coalesce(sum(volume_ul), 0) from draw
      where draw.sample_id = tube.sample_id and draw.tube = tube.number)
    """,
)

// A release can be voided or corrected. So this was replaced by `reserve_covers_releases_now`.
pub const reserve_covers_releases = db_rules.always(
  "reserve_covers_releases",
  "sample",
  "reserve_ul >= (select coalesce(sum(released_ul), 0) from entry where sample_id = sample.id)",
)

// A correction can revise a tube's strength. So this was replaced by `tube_strength_is_exact_now`
// and `corrected_tube_strength_is_exact`.
pub const tube_strength_is_exact = db_rules.always(
  "tube_strength_is_exact",
  "tube",
  """
    not exists (select 1 from draw
      join entry on entry.sample_id = draw.sample_id and entry.number = draw.entry
      join tube source on source.sample_id = draw.sample_id and source.number = draw.tube
      where draw.sample_id = tube.sample_id and draw.entry = tube.entry
        and (source.entry >= tube.entry
          or tube.filled_ul
            * split_part(tube.strength, '/', 1)::numeric
            * split_part(source.strength || '/1', '/', 2)::numeric
          <> (tube.filled_ul - coalesce(entry.diluent_ul, 0))
            * split_part(source.strength, '/', 1)::numeric
            * split_part(tube.strength || '/1', '/', 2)::numeric))
    """,
)

// A correction may have draws. So this was replaced by `entry_has_its_draws_and_tube_now`.
pub const entry_has_its_draws_and_tube = db_rules.always(
  "entry_has_its_draws_and_tube",
  "entry",
  """
    (kind in ('portion', 'dilution', 'spill', 'run')) = exists (select 1 from draw
      where draw.sample_id = entry.sample_id and draw.entry = entry.number)
    and (case when kind = 'bottle' then 'bottle' when kind in ('portion', 'dilution') then 'tube' end)
      is not distinct from (select container from tube
        where tube.sample_id = entry.sample_id and tube.entry = entry.number)
    """,
)

// A correction can spoil a run. So this was replaced by `run_gets_what_its_test_needs_at_first`.
pub const run_gets_what_its_test_needs = db_rules.always(
  "run_gets_what_its_test_needs",
  "entry",
  """
    entry.kind <> 'run' or exists (select 1 from test
      where test.sample_id = entry.sample_id and test.number = entry.test
        and test.volume_ul <= (select coalesce(sum(draw.volume_ul), 0) from draw
          where draw.sample_id = entry.sample_id and draw.entry = entry.number)
        and not exists (select 1 from draw
          join tube on tube.sample_id = draw.sample_id and tube.number = draw.tube
          where draw.sample_id = entry.sample_id and draw.entry = entry.number
            and tube.strength <> test.strength))
    """,
)

// A sample can be moved. So this was replaced by `sample_changes_client_by_a_move`.
pub const sample_keeps_its_client =
  db_rules.on_update("sample_keeps_its_client", "sample", "new.client_id = old.client_id")

// Closed requests had to be given their client. So this was replaced by
// `request_changes_only_while_open_now`.
pub const request_changes_only_while_open = db_rules.on_update(
  "request_changes_only_while_open",
  "request",
  "old.status = 'open' and new.sample_id = old.sample_id",
)

// The tables, and the database's own rules. `stet test` checks every statement in the program
// against them.
//
// Every `db_rules` rule that's written out in this file is in force today. One that has been
// dropped keeps its place in the list, but its text is in src/dropped_rules.stet, which says what
// replaced it. Two constraints have been replaced as well, and the steps that have them say by
// what.
import server/db
import server/db_rules
import server/idempotency_sql
import ./dropped_rules

pub type Migrations {}

// At startup the server runs any of these that it hasn't run before. To change a table, add a step
// at the end, and never edit one that has run. For a rule that spans rows, such as a total, add a
// step from server/db_rules (`stet doc SQL-RULES.checked`). When you drop one, move its text to
// src/dropped_rules.stet.
pub Migrations is db.Schema {
  steps = [
    db.app_id("b849bd43ee12ef28"),
    idempotency_sql.create_table,
    db.step(
      "create_account",
      """
        create table account (
          id bigserial primary key,
          name text not null,
          role text not null check (role in ('client', 'analyst', 'supervisor')),
          token_hash bytea unique);
        insert into account (name, role) values ('admin', 'supervisor')
        """,
    ),
    db.step(
      "create_limits",
      """
        create table limits (
          id bigserial primary key,
          min_draw_ul bigint not null,
          tube_capacity_ul bigint not null,
          tube_residue_ul bigint not null,
          bottle_residue_ul bigint not null,
          set_by bigint not null references account,
          set_at timestamptz not null default now());
        insert into limits (min_draw_ul, tube_capacity_ul, tube_residue_ul, bottle_residue_ul, set_by)
        values (10, 10000, 50, 200, 1)
        """,
    ),
    db.step(
      "create_sample",
      """
        create table sample (
          id bigserial primary key,
          client_id bigint not null references account,
          product text not null,
          reserve_ul bigint not null check (reserve_ul > 0),
          registered_at timestamptz not null default now());
        create index sample_by_client on sample (client_id, id);
        create table entry (
          sample_id bigint not null references sample,
          number bigint not null,
          kind text not null,
          note text,
          recorded_by bigint not null references account,
          recorded_at timestamptz not null default now(),
          primary key (sample_id, number));
        create table tube (
          sample_id bigint not null,
          number bigint not null,
          entry bigint not null,
          container text not null,
          strength text not null,
          filled_ul bigint not null check (filled_ul > 0),
          primary key (sample_id, number),
          unique (sample_id, entry),
          foreign key (sample_id, entry) references entry)
        """,
    ),
    db.step(
      "create_draw",
      """
        alter table entry
          add diluent_ul bigint check (diluent_ul > 0),
          add released_ul bigint check (released_ul > 0);
        create table draw (
          sample_id bigint not null,
          entry bigint not null,
          position bigint not null,
          tube bigint not null,
          volume_ul bigint not null check (volume_ul > 0),
          primary key (sample_id, entry, position),
          foreign key (sample_id, entry) references entry,
          foreign key (sample_id, tube) references tube);
        create index draw_by_tube on draw (sample_id, tube)
        """,
    ),
    // The constraint `test_ends_once` has since been dropped. It was replaced by the rules
    // `test_ends_once_by_an_entry` and `test_ends_once_by_a_draw`.
    db.step(
      "create_test",
      """
        create table test (
          sample_id bigint not null references sample,
          number bigint not null,
          name text not null,
          volume_ul bigint not null check (volume_ul > 0),
          strength text not null,
          added_by bigint not null references account,
          primary key (sample_id, number));
        alter table entry
          add test bigint,
          add foreign key (sample_id, test) references test,
          add constraint test_ends_once unique (sample_id, test)
        """,
    ),
    dropped_rules.tube_is_not_overdrawn,
    // The Bench refuses these first. The database refuses them too, whoever writes the rows.
    db_rules.always(
      "tube_got_what_was_drawn",
      "tube",
      """
        container = 'bottle' or filled_ul =
          (select coalesce(sum(volume_ul), 0) from draw
            where draw.sample_id = tube.sample_id and draw.entry = tube.entry)
          + (select coalesce(sum(diluent_ul), 0) from entry
            where entry.sample_id = tube.sample_id and entry.number = tube.entry)
        """,
    ),
    db_rules.on_update("sample_reserve_is_fixed", "sample", "new.reserve_ul = old.reserve_ul"),
    db_rules.on_update("entry_is_final", "entry", "false"),
    db_rules.on_delete("entry_is_kept", "entry", "false"),
    db_rules.on_update("draw_is_final", "draw", "false"),
    db_rules.on_delete("draw_is_kept", "draw", "false"),
    db_rules.on_update("tube_is_final", "tube", "false"),
    db_rules.on_delete("tube_is_kept", "tube", "false"),
    db.step("add_plan", "alter table sample add plan_under_way jsonb not null default '[]'"),
    db.step(
      "create_request",
      """
        create table request (
          id bigserial primary key,
          sample_id bigint not null references sample,
          volume_ul bigint not null check (volume_ul > 0),
          status text not null default 'open',
          asked_by bigint not null references account,
          asked_at timestamptz not null default now());
        create index request_by_sample on request (sample_id);
        create unique index one_open_request on request (sample_id) where status = 'open'
        """,
    ),
    // This `entry_fits_its_kind` has since been replaced. The one in force is in `add_moves`.
    db.step(
      "check_entry_kind",
      """
        alter table entry add constraint entry_fits_its_kind check (
          kind in ('bottle', 'portion', 'dilution', 'spill', 'run', 'cancel', 'release')
          and (kind = 'dilution') = (diluent_ul is not null)
          and (kind = 'release') = (released_ul is not null)
          and (kind in ('run', 'cancel')) = (test is not null))
        """,
    ),
    dropped_rules.reserve_covers_releases,
    // It's the role at the time that counts, so this is only about new entries.
    db_rules.on_insert(
      "entry_is_by_someone_who_may",
      "entry",
      """
        exists (select 1 from account where account.id = new.recorded_by
          and (role = 'supervisor' or (role = 'analyst' and new.kind not in ('release', 'cancel'))))
        """,
    ),
    // A strength is saved as "1" or as "numerator/denominator", in lowest terms.
    db.step(
      "check_tube_strength",
      """
        alter table tube add constraint tube_has_a_strength check (case
          when strength = '1' then container in ('bottle', 'tube')
          when container = 'tube' and strength ~ '^[1-9][0-9]*/[1-9][0-9]*$' then
            split_part(strength, '/', 1)::numeric < split_part(strength, '/', 2)::numeric
            and gcd(split_part(strength, '/', 1)::numeric, split_part(strength, '/', 2)::numeric) = 1
          else false end)
        """,
    ),
    dropped_rules.tube_strength_is_exact,
    dropped_rules.entry_has_its_draws_and_tube,
    dropped_rules.run_gets_what_its_test_needs,
    db_rules.on_update("test_is_final", "test", "false"),
    db_rules.on_delete("test_is_kept", "test", "false"),
    // New samples and requests have random ids, so their lists go by time.
    db.step(
      "index_by_time",
      """
        create index sample_by_time on sample (registered_at, id);
        create index sample_by_client_and_time on sample (client_id, registered_at, id);
        create index request_by_time on request (asked_at, id)
        """,
    ),
    dropped_rules.sample_keeps_its_client,
    dropped_rules.request_changes_only_while_open,
    // So whoever is signed in as account 1 holds ADMIN_TOKEN.
    db.step(
      "end_admins_stored_token",
      """
        update account set token_hash = null where id = 1;
        alter table account add constraint admin_has_no_token check (id <> 1 or token_hash is null)
        """,
    ),
    // A void or a correction `corrects` an entry. It `replaces` the last one that did so, or else
    // that entry itself, so the figures that count are those of the entries that nothing replaces.
    // A tube's row stays as it was recorded, and `revised_strength` has what corrections have made
    // of it. An older build would count both the old draws and the new.
    //
    // This `entry_fits_its_kind` has since been replaced. The one in force is in `add_moves`.
    db.step(
      "add_corrections",
      """
        alter table entry
          add corrects bigint,
          add replaces bigint,
          add filled_ul bigint check (filled_ul > 0),
          add foreign key (sample_id, corrects) references entry,
          add foreign key (sample_id, replaces) references entry,
          drop constraint entry_fits_its_kind,
          add constraint entry_fits_its_kind check (
            (kind = 'correction'
              or (kind in ('bottle', 'portion', 'dilution', 'spill', 'run', 'cancel', 'release', 'void')
                and (kind = 'dilution') = (diluent_ul is not null)
                and (kind = 'release') = (released_ul is not null)
                and (kind in ('run', 'cancel')) = (test is not null)
                and filled_ul is null))
            and (kind in ('void', 'correction')) = (corrects is not null)
            and (corrects is null) = (replaces is null)
            and (corrects is null or (note is not null and replaces < number)));
        create unique index entry_is_replaced_once on entry (sample_id, replaces)
          where replaces is not null;
        create index entry_by_corrected on entry (sample_id, corrects, number)
          where corrects is not null;
        create index entry_by_test on entry (sample_id, test) where test is not null;
        create table revised_strength (
          sample_id bigint not null,
          tube bigint not null,
          entry bigint not null,
          strength text not null,
          primary key (sample_id, tube),
          foreign key (sample_id, tube) references tube,
          foreign key (sample_id, entry) references entry,
          constraint revised_tube_has_a_strength check (case
            when strength ~ '^[1-9][0-9]*/[1-9][0-9]*$' then
              split_part(strength, '/', 1)::numeric < split_part(strength, '/', 2)::numeric
              and gcd(split_part(strength, '/', 1)::numeric, split_part(strength, '/', 2)::numeric) = 1
            else strength = '1' end))
        """,
    ).block_rollback(),
    db_rules.on_insert(
      "correction_is_by_a_supervisor",
      "entry",
      """
        new.corrects is null
        or exists (select 1 from account where account.id = new.recorded_by and role = 'supervisor')
        """,
    ),
    db_rules.always(
      "correction_fits_its_entry",
      "entry",
      """
        entry.corrects is null or exists (select 1 from entry original
          join entry replaced on replaced.sample_id = entry.sample_id and replaced.number = entry.replaces
          where original.sample_id = entry.sample_id and original.number = entry.corrects
            and coalesce(replaced.corrects, replaced.number) = original.number
            and case when entry.kind = 'void' then original.number > 1 and replaced.kind <> 'void'
              else original.kind <> 'cancel'
                and (original.kind = 'dilution') = (entry.diluent_ul is not null)
                and (original.kind = 'release') = (entry.released_ul is not null)
                and (original.kind = 'run') = (entry.test is not null)
                and (original.kind in ('bottle', 'portion', 'dilution')) = (entry.filled_ul is not null)
                and (original.kind in ('portion', 'dilution', 'spill', 'run')) = exists (select 1 from draw
                  where draw.sample_id = entry.sample_id and draw.entry = entry.number)
            end)
        """,
    ),
    db_rules.always(
      "correction_got_what_was_drawn",
      "entry",
      """
        entry.filled_ul is null or (entry.filled_ul - coalesce(entry.diluent_ul, 0) =
          (select sum(volume_ul) from draw
            where draw.sample_id = entry.sample_id and draw.entry = entry.number)) is not false
        """,
    ),
    db_rules.always(
      "correction_draws_on_earlier_tubes",
      "entry",
      """
        entry.corrects is null or not exists (select 1 from draw
          join tube on tube.sample_id = draw.sample_id and tube.number = draw.tube
          where draw.sample_id = entry.sample_id and draw.entry = entry.number
            and tube.entry >= entry.corrects)
        """,
    ),
    db_rules.always(
      "only_a_correction_revises_a_tube",
      "revised_strength",
      """
        exists (select 1 from tube
          join entry on entry.sample_id = revised_strength.sample_id and entry.number = revised_strength.entry
          where tube.sample_id = revised_strength.sample_id and tube.number = revised_strength.tube
            and tube.container = 'tube' and entry.kind = 'correction' and entry.number > tube.entry)
        """,
    ),
    // So liquid can't come from nowhere, or leave without being spilled or tested.
    db_rules.always(
      "entry_has_its_draws_and_tube_now",
      "entry",
      """
        (kind = 'correction' or (kind in ('portion', 'dilution', 'spill', 'run')) = exists (select 1 from draw
          where draw.sample_id = entry.sample_id and draw.entry = entry.number))
        and (case when kind = 'bottle' then 'bottle' when kind in ('portion', 'dilution') then 'tube' end)
          is not distinct from (select container from tube
            where tube.sample_id = entry.sample_id and tube.entry = entry.number)
        """,
    ),
    db_rules.drop("entry_has_its_draws_and_tube"),
    // The rules that follow go by each entry's latest figures. Entries and draws are only ever
    // added, so some are checked as that happens. With `always`, a step's draws would all be read
    // again for each one of them.
    db_rules.on_insert(
      "tube_is_not_overdrawn_by_a_draw",
      "draw",
      """
        (select coalesce((select coalesce(entry.filled_ul, 0) from entry
            where entry.sample_id = tube.sample_id and entry.corrects = tube.entry
            order by entry.number desc limit 1), tube.filled_ul)
          from tube where tube.sample_id = new.sample_id and tube.number = new.tube)
        >= (select coalesce(sum(draw.volume_ul), 0) from draw
          where draw.sample_id = new.sample_id and draw.tube = new.tube
            and draw.entry not in (select entry.replaces from entry
              where entry.sample_id = new.sample_id and entry.replaces is not null))
        """,
    ),
    db_rules.on_insert(
      "tube_is_not_overdrawn_by_a_correction",
      "entry",
      """
        new.corrects is null or coalesce(new.filled_ul, 0) >= (select coalesce(sum(draw.volume_ul), 0) from draw
          where draw.sample_id = new.sample_id
            and draw.tube = (select tube.number from tube
              where tube.sample_id = new.sample_id and tube.entry = new.corrects)
            and draw.entry not in (select entry.replaces from entry
              where entry.sample_id = new.sample_id and entry.replaces is not null))
        """,
    ),
    db_rules.drop("tube_is_not_overdrawn"),
    db_rules.on_insert(
      "reserve_covers_releases_now",
      "entry",
      """
        new.released_ul is null or (select sample.reserve_ul from sample where sample.id = new.sample_id)
          >= (select coalesce(sum(entry.released_ul), 0) from entry
            where entry.sample_id = new.sample_id
              and entry.number not in (select later.replaces from entry later
                where later.sample_id = new.sample_id and later.replaces is not null))
        """,
    ),
    db_rules.drop("reserve_covers_releases"),
    // A tube's volume times its strength equals what was drawn for it, times the strength of each
    // source. The first rule is for a tube whose own entry stands, and the second for one that's
    // been corrected. As one rule they couldn't be tied by `=`, and each new tube would check its
    // whole sample.
    db_rules.always(
      "tube_strength_is_exact_now",
      "draw",
      """
        exists (select 1 from entry later where later.sample_id = draw.sample_id and later.replaces = draw.entry)
        or not exists (select 1 from entry
          join tube made on made.sample_id = entry.sample_id and made.entry = entry.number
          join tube source on source.sample_id = draw.sample_id and source.number = draw.tube
          left join revised_strength made_now on made_now.sample_id = made.sample_id and made_now.tube = made.number
          left join revised_strength source_now on source_now.sample_id = draw.sample_id and source_now.tube = draw.tube
          where entry.sample_id = draw.sample_id and entry.number = draw.entry
            and (source.entry >= made.entry
              or made.filled_ul
                * split_part(coalesce(made_now.strength, made.strength), '/', 1)::numeric
                * split_part(coalesce(source_now.strength, source.strength) || '/1', '/', 2)::numeric
              <> (made.filled_ul - coalesce(entry.diluent_ul, 0))
                * split_part(coalesce(source_now.strength, source.strength), '/', 1)::numeric
                * split_part(coalesce(made_now.strength, made.strength) || '/1', '/', 2)::numeric))
        """,
    ),
    db_rules.always(
      "corrected_tube_strength_is_exact",
      "draw",
      """
        exists (select 1 from entry later where later.sample_id = draw.sample_id and later.replaces = draw.entry)
        or not exists (select 1 from entry
          join tube made on made.sample_id = entry.sample_id and made.entry = entry.corrects
          join tube source on source.sample_id = draw.sample_id and source.number = draw.tube
          left join revised_strength made_now on made_now.sample_id = made.sample_id and made_now.tube = made.number
          left join revised_strength source_now on source_now.sample_id = draw.sample_id and source_now.tube = draw.tube
          where entry.sample_id = draw.sample_id and entry.number = draw.entry
            and (source.entry >= made.entry
              or entry.filled_ul
                * split_part(coalesce(made_now.strength, made.strength), '/', 1)::numeric
                * split_part(coalesce(source_now.strength, source.strength) || '/1', '/', 2)::numeric
              <> (entry.filled_ul - coalesce(entry.diluent_ul, 0))
                * split_part(coalesce(source_now.strength, source.strength), '/', 1)::numeric
                * split_part(coalesce(made_now.strength, made.strength) || '/1', '/', 2)::numeric))
        """,
    ),
    db_rules.drop("tube_strength_is_exact"),
    // A run is right when it's recorded, so only a later correction can spoil it.
    db_rules.on_insert(
      "run_gets_what_its_test_needs_at_first",
      "draw",
      """
        not exists (select 1 from entry
          join test on test.sample_id = entry.sample_id and test.number = entry.test
          where entry.sample_id = new.sample_id and entry.number = new.entry and entry.kind = 'run' and not (
            select sum(draw.volume_ul) >= test.volume_ul and bool_and(test.strength = coalesce(
              (select revised.strength from revised_strength revised
                where revised.sample_id = draw.sample_id and revised.tube = draw.tube),
              (select tube.strength from tube where tube.sample_id = draw.sample_id and tube.number = draw.tube)))
            from draw where draw.sample_id = entry.sample_id and draw.entry = entry.number))
        """,
    ),
    db_rules.drop("run_gets_what_its_test_needs"),
    // A spoiled run ends no test. A correction may make any of them good again, and so may a draw
    // that's added to one.
    db_rules.on_insert(
      "test_ends_once_by_an_entry",
      "entry",
      """
        (new.test is null and new.kind <> 'correction') or not exists (select 1 from test
          where test.sample_id = new.sample_id and (test.number = new.test or new.kind = 'correction')
            and 1 < (select count(*) from entry
              where entry.sample_id = test.sample_id and entry.test = test.number
                and entry.number not in (select later.replaces from entry later
                  where later.sample_id = new.sample_id and later.replaces is not null)
                and (entry.kind = 'cancel' or (
                  select sum(draw.volume_ul) >= test.volume_ul and bool_and(test.strength = coalesce(
                    (select revised.strength from revised_strength revised
                      where revised.sample_id = draw.sample_id and revised.tube = draw.tube),
                    (select tube.strength from tube where tube.sample_id = draw.sample_id and tube.number = draw.tube)))
                  from draw where draw.sample_id = entry.sample_id and draw.entry = entry.number))))
        """,
    ),
    db_rules.on_insert(
      "test_ends_once_by_a_draw",
      "draw",
      """
        not exists (select 1 from test
          where test.sample_id = new.sample_id and test.number = (select drawing.test from entry drawing
              where drawing.sample_id = new.sample_id and drawing.number = new.entry and drawing.kind = 'correction')
            and 1 < (select count(*) from entry
              where entry.sample_id = test.sample_id and entry.test = test.number
                and entry.number not in (select later.replaces from entry later
                  where later.sample_id = new.sample_id and later.replaces is not null)
                and (entry.kind = 'cancel' or (
                  select sum(draw.volume_ul) >= test.volume_ul and bool_and(test.strength = coalesce(
                    (select revised.strength from revised_strength revised
                      where revised.sample_id = draw.sample_id and revised.tube = draw.tube),
                    (select tube.strength from tube where tube.sample_id = draw.sample_id and tube.number = draw.tube)))
                  from draw where draw.sample_id = entry.sample_id and draw.entry = entry.number))))
        """,
    ),
    db.step("let_a_test_be_run_again", "alter table entry drop constraint test_ends_once"),
    // No sample has changed its client until now, so that's who was asked. The rule would keep a
    // closed request from being filled in. An older build would list a request by its sample.
    db_rules.drop("request_changes_only_while_open"),
    db.step(
      "add_request_client",
      """
        alter table request add client_id bigint references account;
        update request set client_id = (select client_id from sample where sample.id = request.sample_id);
        alter table request alter client_id set not null;
        create index request_by_client_and_time on request (client_id, asked_at, id)
        """,
    ).block_rollback(),
    db_rules.on_update(
      "request_changes_only_while_open_now",
      "request",
      "old.status = 'open' and new.sample_id = old.sample_id and new.client_id = old.client_id",
    ),
    // An open request follows its sample, so it would tell any other client about that.
    db_rules.always(
      "open_request_is_to_samples_client",
      "request",
      """
        request.status <> 'open'
        or request.client_id = (select sample.client_id from sample where sample.id = request.sample_id)
        """,
    ),
    // A move is an entry, and a sample's `last_move` is the one that gave it its client. That pairs
    // each change of client with an entry of its own. An older build can't read one.
    //
    // This has the `entry_fits_its_kind` that's in force.
    db.step(
      "add_moves",
      """
        alter table sample add last_move bigint, add foreign key (id, last_move) references entry;
        alter table entry
          add from_client_id bigint references account,
          add to_client_id bigint references account,
          drop constraint entry_fits_its_kind,
          add constraint entry_fits_its_kind check (
            (kind = 'correction'
              or (kind in ('bottle', 'portion', 'dilution', 'spill', 'run', 'cancel', 'release', 'void', 'move')
                and (kind = 'dilution') = (diluent_ul is not null)
                and (kind = 'release') = (released_ul is not null)
                and (kind in ('run', 'cancel')) = (test is not null)
                and filled_ul is null))
            and (kind in ('void', 'correction')) = (corrects is not null)
            and (corrects is null) = (replaces is null)
            and (corrects is null or (note is not null and replaces < number))
            and (kind = 'move') = (from_client_id is not null)
            and (kind = 'move') = (to_client_id is not null)
            and (kind <> 'move' or (note is not null and from_client_id <> to_client_id)))
        """,
    ).block_rollback(),
    db_rules.on_update(
      "sample_changes_client_by_a_move",
      "sample",
      """
        (new.client_id = old.client_id and new.last_move is not distinct from old.last_move)
        or exists (select 1 from entry
          where entry.sample_id = new.id and entry.number = new.last_move
            and entry.number > coalesce(old.last_move, 0)
            and entry.from_client_id = old.client_id and entry.to_client_id = new.client_id)
        """,
    ),
    // A move is carried out, by a supervisor and to a client, and is never put right. Each rule on
    // entries slows every write, so those are one.
    db_rules.on_insert(
      "move_is_allowed_and_stands",
      "entry",
      """
        case when new.kind = 'move' then
          exists (select 1 from sample where sample.id = new.sample_id and sample.last_move = new.number)
          and exists (select 1 from account where account.id = new.recorded_by and role = 'supervisor')
          and exists (select 1 from account where account.id = new.to_client_id and role = 'client')
        else not exists (select 1 from entry
          where entry.sample_id = new.sample_id and entry.number = new.corrects and entry.kind = 'move')
        end
        """,
    ),
    db_rules.drop("sample_keeps_its_client"),
  ]
}

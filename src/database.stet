// The tables. `stet test` checks every statement in the program against them.
import server/db
import server/db_rules
import server/idempotency_sql

pub type Migrations {}

// At startup the server runs any of these that it hasn't run before. To change a table, add a step
// at the end, and never edit one that has run. For a rule that spans rows, such as a total, add a
// step from server/db_rules (`stet doc SQL-RULES.checked`).
pub Migrations is db.Schema {
  steps = [
    db.app_id("b849bd43ee12ef28"),
    idempotency_sql.create_table,
    db.step(
      "create_account",
      """
        create table account (
          id bigserial primary key,
          name text not null,
          role text not null check (role in ('client', 'analyst', 'supervisor')),
          token_hash bytea unique);
        insert into account (name, role) values ('admin', 'supervisor')
        """,
    ),
    db.step(
      "create_limits",
      """
        create table limits (
          id bigserial primary key,
          min_draw_ul bigint not null,
          tube_capacity_ul bigint not null,
          tube_residue_ul bigint not null,
          bottle_residue_ul bigint not null,
          set_by bigint not null references account,
          set_at timestamptz not null default now());
        insert into limits (min_draw_ul, tube_capacity_ul, tube_residue_ul, bottle_residue_ul, set_by)
        values (10, 10000, 50, 200, 1)
        """,
    ),
    db.step(
      "create_sample",
      """
        create table sample (
          id bigserial primary key,
          client_id bigint not null references account,
          product text not null,
          reserve_ul bigint not null check (reserve_ul > 0),
          registered_at timestamptz not null default now());
        create index sample_by_client on sample (client_id, id);
        create table entry (
          sample_id bigint not null references sample,
          number bigint not null,
          kind text not null,
          note text,
          recorded_by bigint not null references account,
          recorded_at timestamptz not null default now(),
          primary key (sample_id, number));
        create table tube (
          sample_id bigint not null,
          number bigint not null,
          entry bigint not null,
          container text not null,
          strength text not null,
          filled_ul bigint not null check (filled_ul > 0),
          primary key (sample_id, number),
          unique (sample_id, entry),
          foreign key (sample_id, entry) references entry)
        """,
    ),
    db.step(
      "create_draw",
      """
        alter table entry
          add diluent_ul bigint check (diluent_ul > 0),
          add released_ul bigint check (released_ul > 0);
        create table draw (
          sample_id bigint not null,
          entry bigint not null,
          position bigint not null,
          tube bigint not null,
          volume_ul bigint not null check (volume_ul > 0),
          primary key (sample_id, entry, position),
          foreign key (sample_id, entry) references entry,
          foreign key (sample_id, tube) references tube);
        create index draw_by_tube on draw (sample_id, tube)
        """,
    ),
    db.step(
      "create_test",
      """
        create table test (
          sample_id bigint not null references sample,
          number bigint not null,
          name text not null,
          volume_ul bigint not null check (volume_ul > 0),
          strength text not null,
          added_by bigint not null references account,
          primary key (sample_id, number));
        alter table entry
          add test bigint,
          add foreign key (sample_id, test) references test,
          add constraint test_ends_once unique (sample_id, test)
        """,
    ),
    // The Bench refuses these first. The database refuses them too, whoever writes the rows.
    db_rules.always(
      "tube_is_not_overdrawn",
      "tube",
      """
        filled_ul >= (select coalesce(sum(volume_ul), 0) from draw
          where draw.sample_id = tube.sample_id and draw.tube = tube.number)
        """,
    ),
    db_rules.always(
      "tube_got_what_was_drawn",
      "tube",
      """
        container = 'bottle' or filled_ul =
          (select coalesce(sum(volume_ul), 0) from draw
            where draw.sample_id = tube.sample_id and draw.entry = tube.entry)
          + (select coalesce(sum(diluent_ul), 0) from entry
            where entry.sample_id = tube.sample_id and entry.number = tube.entry)
        """,
    ),
    db_rules.on_update("sample_reserve_is_fixed", "sample", "new.reserve_ul = old.reserve_ul"),
    db_rules.on_update("entry_is_final", "entry", "false"),
    db_rules.on_delete("entry_is_kept", "entry", "false"),
    db_rules.on_update("draw_is_final", "draw", "false"),
    db_rules.on_delete("draw_is_kept", "draw", "false"),
    db_rules.on_update("tube_is_final", "tube", "false"),
    db_rules.on_delete("tube_is_kept", "tube", "false"),
    db.step("add_plan", "alter table sample add plan_under_way jsonb not null default '[]'"),
    db.step(
      "create_request",
      """
        create table request (
          id bigserial primary key,
          sample_id bigint not null references sample,
          volume_ul bigint not null check (volume_ul > 0),
          status text not null default 'open',
          asked_by bigint not null references account,
          asked_at timestamptz not null default now());
        create index request_by_sample on request (sample_id);
        create unique index one_open_request on request (sample_id) where status = 'open'
        """,
    ),
    db.step(
      "check_entry_kind",
      """
        alter table entry add constraint entry_fits_its_kind check (
          kind in ('bottle', 'portion', 'dilution', 'spill', 'run', 'cancel', 'release')
          and (kind = 'dilution') = (diluent_ul is not null)
          and (kind = 'release') = (released_ul is not null)
          and (kind in ('run', 'cancel')) = (test is not null))
        """,
    ),
    db_rules.always(
      "reserve_covers_releases",
      "sample",
      "reserve_ul >= (select coalesce(sum(released_ul), 0) from entry where sample_id = sample.id)",
    ),
    // It's the role at the time that counts, so this is only about new entries.
    db_rules.on_insert(
      "entry_is_by_someone_who_may",
      "entry",
      """
        exists (select 1 from account where account.id = new.recorded_by
          and (role = 'supervisor' or (role = 'analyst' and new.kind not in ('release', 'cancel'))))
        """,
    ),
  ]
}

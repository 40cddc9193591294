// The tables. `stet test` checks every statement in the program against them.
import server/db
import server/db_rules
import server/idempotency_sql

pub type Migrations {}

// At startup the server runs any of these that it hasn't run before. To change a table, add a step
// at the end, and never edit one that has run. For a rule that spans rows, such as a total, add a
// step from server/db_rules (`stet doc SQL-RULES.checked`).
pub Migrations is db.Schema {
  steps = [
    // Another app has another id, so neither starts on the other's database. Only change it if you
    // copy this project to begin a new app.
    db.app_id("5cf0376ae246f600"),
    idempotency_sql.create_table,
    db.step(
      "create_account",
      """
        create table account (
          id bigserial primary key,
          name text not null,
          role text not null,
          token_hash bytea unique);
        insert into account (name, role) values ('admin', 'admin')
        """,
    ),
    db.step(
      "create_district",
      """
        create table district (
          code text collate "C" primary key,
          name text not null,
          region text not null,
          is_on_first_map boolean not null)
        """,
    ),
    db.step(
      "create_boundary_change",
      """
        create table boundary_change (
          id bigserial primary key,
          year integer not null check (year between 1000 and 9999),
          kind text not null);
        create table flow (
          change_id bigint not null references boundary_change on delete cascade,
          from_district text collate "C" not null references district,
          to_district text collate "C" not null references district,
          share_of_from numeric(7, 6) not null check (share_of_from > 0 and share_of_from <= 1),
          share_of_to numeric(7, 6) not null check (share_of_to > 0 and share_of_to <= 1),
          primary key (change_id, from_district, to_district))
        """,
    ),
    db.step(
      "add_account_region",
      """
        alter table account
          add region text,
          add constraint reporters_have_a_region check ((role = 'reporter') = (region is not null))
        """,
    ),
    db.step(
      "create_report",
      """
        create table measure (code text collate "C" primary key, name text not null);
        create table report (
          measure text collate "C" not null references measure,
          year integer not null check (year between 1000 and 9999),
          district text collate "C" not null references district,
          count bigint not null check (count between 0 and 1000000000000),
          submitted_by bigint not null references account,
          submitted_at timestamptz not null,
          primary key (measure, year, district));
        create index report_by_district on report (district, year)
        """,
    ),

    // A change accounts for all of each district that it names, both before and after. Handlers
    // check first, to tell the caller what's wrong. One that forgets to fails with 500.
    db_rules.always(
      "shares_add_up",
      "boundary_change",
      """
        exists (select 1 from flow where flow.change_id = boundary_change.id)
        and not exists (
          select 1 from flow where flow.change_id = boundary_change.id
          group by from_district having sum(share_of_from) <> 1)
        and not exists (
          select 1 from flow where flow.change_id = boundary_change.id
          group by to_district having sum(share_of_to) <> 1)
        """,
    ),

    // Its only token is ADMIN_TOKEN, so changing that setting shuts out everyone who had one.
    db.step(
      "first_admin_stores_no_token",
      """
        update account set token_hash = null where id = 1;
        alter table account
          add constraint first_admin_stores_no_token check (id <> 1 or token_hash is null)
        """,
    ),
    db.step(
      "add_flow_people",
      """
        alter table flow
          alter share_of_from drop not null,
          alter share_of_to drop not null,
          add people bigint check (people between 1 and 10000000000),
          add constraint flows_have_shares_or_people check (
            (share_of_from is null) = (people is not null) and (share_of_to is null) = (people is not null))
        """,
    ),

    // The same rule, now that a redrawing's flows have head counts, whose shares can't fail to add
    // up. It has no more subqueries than it had, since each one slows every row that's written.
    db_rules.drop("shares_add_up"),
    db_rules.always(
      "shares_add_up_or_are_counted",
      "boundary_change",
      """
        exists (
          select 1 from flow where flow.change_id = boundary_change.id
          having bool_and((people is not null) = (boundary_change.kind = 'redrawing')))
        and not exists (
          select 1 from flow where flow.change_id = boundary_change.id
          group by from_district having sum(share_of_from) <> 1)
        and not exists (
          select 1 from flow where flow.change_id = boundary_change.id
          group by to_district having sum(share_of_to) <> 1)
        """,
    ),
  ]
}

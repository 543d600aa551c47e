// The tables. Every statement in the program is checked against them.
import server/db
import server/db_group
import server/db_rules
import server/idempotency_sql
import server/jobs_sql
import server/members_sql
import server/session_sql

pub type Migrations {}

// At startup the server runs any of these that it hasn't run before. To change a table, add a step
// at the end, and never edit one that has run.
pub Migrations is db.Schema {
  steps = [
    db.app_id("498a69f78259494b"),
    idempotency_sql.create_table,
    members_sql.create_table,
    session_sql.create_table,
    jobs_sql.create_calls_table,
    members_sql.create_reset_table,
    db.step(
      "create_driver",
      """
        create table driver (
          id text primary key references st_member,
          name text not null,
          time_zone text not null)
        """,
    ),
    db.step(
      "create_log_day",
      """
        create table log_day (
          driver_id text not null references driver,
          date date not null,
          starts_at timestamptz not null,
          ends_at timestamptz not null,
          timeline jsonb not null,
          version bigint not null,
          state text not null,
          certified_at timestamptz,
          primary key (driver_id, date))
        """,
    ),
    db_group.create_table,
    db.step(
      "index_log_day_by_time",
      "create index log_day_by_time on log_day (driver_id, ends_at)",
    ),
    db.step(
      "index_log_day_for_lists",
      """
        create index log_day_by_date on log_day (date, driver_id);
        create index log_day_by_state on log_day (state, date, driver_id)
        """,
    ),
    db.step(
      "create_proposal",
      """
        create table proposal (
          id bigserial primary key,
          driver_id text not null references driver,
          starts_at timestamptz not null,
          ends_at timestamptz not null,
          status text not null,
          reason text not null,
          first_day date not null,
          last_day date not null,
          replaces jsonb not null,
          author_id text not null references st_member,
          proposed_at timestamptz not null default now(),
          state text not null default 'pending',
          settled_at timestamptz);
        create index proposal_by_driver on proposal (driver_id, id);
        create index proposal_by_driver_and_state on proposal (driver_id, state, id);
        create index proposal_by_state on proposal (state, id)
        """,
    ),

    // Whichever route or program tries, a proposal is never born accepted or answered twice.
    db_rules.on_insert("proposal_begins_pending", "proposal", "new.state = 'pending'"),
    db_rules.on_update("answer_is_final", "proposal", "old.state = 'pending'"),

    // Nor is the last admin disabled or demoted. 2 is the number of `Role.admin`.
    db_rules.on_update(
      "an_admin_stays",
      "st_member",
      "old.role <> 2 or exists (select 1 from st_member where role = 2 and not disabled)",
    ),

    // An older build would change a day and leave it with the last version's origin.
    db.step(
      "add_log_day_origin",
      """
        alter table log_day
          add column source text not null default 'earlier',
          add column made_at timestamptz,
          add column proposal_id bigint
        """,
    ).block_rollback(),

    // Each row is a row of log_day as it stood when the next version replaced it.
    db.step(
      "create_past_day",
      """
        create table past_day (
          like log_day,
          primary key (driver_id, date, version),
          foreign key (driver_id, date) references log_day)
        """,
    ),

    // No version is altered or removed. A day can be certified once, or move on to its next
    // version.
    db_rules.on_update(
      "version_is_final",
      "log_day",
      """
        (new.driver_id, new.date) = (old.driver_id, old.date) and (
          new.version = old.version + 1
          or (new.version, new.timeline, new.source, new.made_at, new.proposal_id)
              is not distinct from (old.version, old.timeline, old.source, old.made_at, old.proposal_id)
            and (old.certified_at is null or new.certified_at = old.certified_at))
        """,
    ),
    db_rules.on_delete("day_stays", "log_day", "false"),
    db_rules.on_update("past_day_is_final", "past_day", "false"),
    db_rules.on_delete("past_day_stays", "past_day", "false"),

    // This stops an older build that's still serving from losing a version. It leaves out the
    // timeline, since a rule with a subquery that reads that doubles the cost of a large day.
    db_rules.on_update(
      "replaced_version_is_kept",
      "log_day",
      """
        new.version = old.version or exists (
          select 1 from past_day
          where driver_id = old.driver_id and date = old.date and version = old.version
            and certified_at is not distinct from old.certified_at)
        """,
    ),
    db.step("add_proposal_note", "alter table proposal add column note text"),

    // A proposal that's already stale has no cause, since none was kept.
    db.step("add_proposal_stale_because", "alter table proposal add column stale_because jsonb"),
    db_rules.on_update(
      "stale_says_why",
      "proposal",
      "(new.state = 'stale') = (new.stale_because is not null)",
    ),

    // From here on, `starts_at` and `ends_at` run from a proposal's first part to its last, and it
    // has a `status` only if it has one part. An older build can't read one that has several.
    //
    // Each stored proposal gets its span as its one part. `replaces` covers exactly that span, and
    // has its times as the server writes them. `answer_is_final` would refuse this for an answered
    // one, so the table's rules are off for this one transaction, which has the table locked.
    db.step(
      "add_proposal_parts",
      """
        alter table proposal add column parts jsonb, alter column status drop not null;
        alter table proposal disable trigger user;
        update proposal set parts = jsonb_build_object('items', jsonb_build_array(jsonb_build_object(
          'span', jsonb_build_object(
            'start', replaces -> 'periods' -> 0 -> 'start',
            'end', replaces -> 'periods' -> -1 -> 'end'),
          'status', status)));
        alter table proposal enable trigger user;
        alter table proposal alter column parts set not null
        """,
    ).block_rollback(),

    // An older build can't read a proposal that's `superseded`.
    db.step("add_proposal_superseded_by", "alter table proposal add column superseded_by bigint")
      .block_rollback(),
    db_rules.on_update(
      "superseded_says_by_which",
      "proposal",
      "(new.state = 'superseded') = (new.superseded_by is not null)",
    ),

    // A code that's already out has no row, since nobody kept who made it. An older build would
    // make more of those.
    db.step(
      "create_invitation",
      """
        create table invitation (
          member_id text primary key references st_member,
          admin_id text not null references st_member);
        create index invitation_by_admin on invitation (admin_id)
        """,
    ).block_rollback(),
    db_rules.always(
      "inviter_is_not_disabled",
      "invitation",
      "not exists (select 1 from st_member where id = invitation.admin_id and disabled)",
    ),

    // A driver may have a proposal open that a restore has lost, so its number mustn't be reused.
    // The backup can't say how far the numbers had got, but this count of the clock's outruns them.
    // It has 15 digits, which any reader of JSON keeps exact.
    db.clear_in_copies("""
      select setval('proposal_id_seq',
        greatest(nextval('proposal_id_seq'), (extract(epoch from now()) * 100000)::bigint))
      """),
  ]
}

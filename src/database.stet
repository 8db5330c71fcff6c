// The tables, and the rules that the database keeps whoever writes to it.
import server/db
import server/db_rules
import server/idempotency_sql

pub type Migrations {}

// At startup the server runs any of these that it hasn't run before. To change a table, add a step
// at the end, and never edit one that has run.
pub Migrations is db.Schema {
  steps = [
    db.app_id("41b281b333d7e4c4"),
    idempotency_sql.create_table,
    db.step(
      "create_account",
      """
        create table account (
          id bigserial primary key,
          name text not null,
          role text not null check (role in ('installer', 'client', 'designer', 'admin')),
          token_hash bytea unique);
        insert into account (name, role) values ('admin', 'admin')
        """,
    ),
    db.step(
      "create_plant",
      """
        create table plant (
          id bigserial primary key,
          name text not null,
          name_key text not null unique,
          spacing_cm bigint not null check (spacing_cm between 1 and 10000),
          lights text[] not null,
          soils text[] not null,
          traits text[] not null,
          is_available boolean not null)
        """,
    ),
    // A revision's beds are one document, since they're written once and always read together.
    // `plant_ids` lists the plants in it, to find the plans that use one.
    db.step(
      "create_plan_and_revision",
      """
        create table plan (
          id bigserial primary key,
          name text not null,
          designer_id bigint not null references account,
          client_id bigint not null references account);
        create index plan_by_designer on plan (designer_id, id);
        create index plan_by_client on plan (client_id, id);

        create table revision (
          id bigserial primary key,
          plan_id bigint not null references plan,
          status text not null check (
            status in ('proposed', 'approved', 'rejected', 'withdrawn', 'superseded', 'retired')),
          layout jsonb not null,
          plant_ids bigint[] not null,
          created_at timestamptz not null default now());
        create index revision_by_plan on revision (plan_id, id);
        create unique index one_current_revision on revision (plan_id, status)
          where status in ('proposed', 'approved')
        """,
    ),
    db.step(
      "record_acceptance",
      """
        alter table revision
          add accepted_by bigint references account,
          add accepted_at timestamptz
        """,
    ),
    db_rules.on_insert("revision_starts_as_proposal", "revision", "new.status = 'proposed'"),
    db_rules.on_delete("revision_is_kept", "revision", "false"),
    db_rules.on_update(
      "revision_keeps_its_beds",
      "revision",
      "new.plan_id = old.plan_id and new.layout = old.layout and new.plant_ids = old.plant_ids",
    ),
    db_rules.on_update(
      "only_its_client_approves",
      "revision",
      """
        new.status <> 'approved'
          or new.accepted_by = (select client_id from plan where plan.id = new.plan_id)
        """,
    ),
    db_rules.on_update(
      "decision_is_final",
      "revision",
      """
        (old.status = 'proposed' and new.status <> 'retired')
          or (old.status = 'approved' and new.status = 'retired' and exists (
            select 1 from revision later
            where later.plan_id = new.plan_id and later.id > new.id and later.status = 'approved'))
        """,
    ),
    db.step(
      "create_exclusions",
      """
        create table exclusions (
          client_id bigint primary key references account,
          plant_ids bigint[] not null,
          traits text[] not null)
        """,
    ),
    db.step(
      "add_installer",
      """
        alter table plan add installer_id bigint references account;
        create index plan_by_installer on plan (installer_id, id)
        """,
    ),
    // Otherwise `only_its_client_approves` could be met by changing who the client is.
    db_rules.on_update(
      "plan_keeps_its_people",
      "plan",
      "new.client_id = old.client_id and new.designer_id = old.designer_id",
    ),
    // Their token is ADMIN_TOKEN, and a stored one would still work after that was changed.
    db.step(
      "first_admin_has_no_stored_token",
      """
        update account set token_hash = null where id = 1;
        alter table account add constraint first_admin_has_no_stored_token
          check (id <> 1 or token_hash is null)
        """,
    ),
    // Otherwise another row could take a plan's place, with another client.
    db_rules.on_delete("plan_is_kept", "plan", "false"),
    db_rules.on_update("plan_keeps_its_id", "plan", "new.id = old.id"),
    // A substitution or a swap always leaves a patch that replaces something, and a drawing never
    // has one.
    db.step(
      "add_is_drawing",
      """
        alter table revision add is_drawing boolean not null generated always as (
          not jsonb_path_exists(layout, '$.beds[*].patches[*].replaces[*]')) stored
        """,
    ),
    // Once a substitution or a swap is turned down, its plan has an approved revision or an open
    // drawing. This doesn't compare their beds, since a rule that reads `layout` slows every
    // update.
    db_rules.on_update(
      "drawing_outlives_substitution",
      "revision",
      """
        new.status not in ('rejected', 'withdrawn') or new.is_drawing or exists (
          select 1 from revision kept
          where kept.plan_id = new.plan_id
            and (kept.status = 'approved' or (kept.status = 'proposed' and kept.is_drawing)))
        """,
    ),
    // This only records that `name_key` has a new meaning. `catalog.update_name_keys` does the
    // work.
    db.step("name_keys_ignore_what_is_unseen", "select 1 as name_keys_ignore_what_is_unseen"),
  ]
}

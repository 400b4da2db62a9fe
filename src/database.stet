// The tables. Every statement in the program is checked against them.
import server/db
import server/db_rules
import server/idempotency_sql

pub type Migrations {}

// At startup the server runs any of these that it hasn't run before. To change a table, add a step
// at the end, and never edit one that has run.
pub Migrations is db.Schema {
  steps = [
    // Another app has another id, so neither starts on the other's database.
    db.app_id("f906ae375dcc838d"),
    idempotency_sql.create_table,
    db.step(
      "create_branch",
      """
        create table branch (
          id bigserial primary key,
          name text not null unique,
          time_zone text not null)
        """,
    ),
    db.step(
      "create_account",
      """
        create table account (
          id bigserial primary key,
          name text not null,
          role text not null,
          branch_id bigint references branch,
          token_hash bytea unique);
        insert into account (name, role) values ('admin', 'manager')
        """,
    ),
    db.step(
      "create_ingredient",
      """
        create table ingredient (
          id bigserial primary key,
          name text not null,
          supplier text not null,
          unique (supplier, name));
        create table declaration (
          id bigserial primary key,
          ingredient_id bigint not null references ingredient,
          effective_from date not null,
          contains text[] not null,
          may_contain text[] not null,
          recorded_by bigint not null references account,
          recorded_at timestamptz not null default now());
        create index declaration_by_ingredient on declaration (ingredient_id, id)
        """,
    ),
    db.step(
      "create_equipment",
      """
        create table equipment (
          id bigserial primary key,
          branch_id bigint not null references branch,
          name text not null,
          unique (branch_id, name),
          unique (branch_id, id));
        create table cleaning (
          id bigserial primary key,
          branch_id bigint not null,
          equipment_id bigint not null,
          kind text not null,
          finished_at timestamptz not null,
          logged_by bigint not null references account,
          logged_at timestamptz not null default now(),
          retracted_by bigint references account,
          foreign key (branch_id, equipment_id) references equipment (branch_id, id));
        create index cleaning_by_branch on cleaning (branch_id, id);
        create index cleaning_by_time on cleaning (branch_id, finished_at)
        """,
    ),
    db.step(
      "create_product",
      """
        create table product (id bigserial primary key, name text not null unique)
        """,
    ),
    db.step(
      "create_batch",
      """
        create table batch (
          id bigserial primary key,
          branch_id bigint not null references branch,
          product_id bigint not null references product,
          day date not null,
          first_day date not null,
          last_day date not null,
          logged_by bigint not null references account,
          logged_at timestamptz not null default now(),
          unique (branch_id, id),
          check (first_day <= last_day and first_day <= day));
        create index batch_by_day on batch (branch_id, day);
        create table batch_ingredient (
          branch_id bigint not null,
          batch_id bigint not null,
          ingredient_id bigint not null references ingredient,
          primary key (batch_id, ingredient_id),
          foreign key (branch_id, batch_id) references batch (branch_id, id));
        create table step (
          id bigserial primary key,
          branch_id bigint not null,
          batch_id bigint not null,
          equipment_id bigint not null,
          started_at timestamptz not null,
          ended_at timestamptz not null,
          check (started_at <= ended_at),
          foreign key (branch_id, batch_id) references batch (branch_id, id),
          foreign key (branch_id, equipment_id) references equipment (branch_id, id));
        create index step_by_batch on step (batch_id);
        create index step_by_time on step (branch_id, ended_at)
        """,
    ),
    db.step("index_step_by_equipment", "create index on step (equipment_id, ended_at)"),
    db.step("add_batch_status", "alter table batch add status text not null default 'on_sale'"),

    // One mixer under two spellings would hide the contact between its batches.
    db.step(
      "ignore_case_in_equipment_names",
      "create unique index equipment_name on equipment (branch_id, lower(btrim(name)))",
    ),

    // A batch with no ingredients or no steps would pass for "no recorded contact".
    db_rules.on_insert(
      "batch_has_an_ingredient",
      "batch",
      "exists (select 1 from batch_ingredient where batch_id = new.id)",
    ).ignorable(),
    db_rules.on_insert(
      "batch_has_a_step",
      "batch",
      "exists (select 1 from step where batch_id = new.id)",
    ).ignorable(),

    // Nothing can be taken out of a batch, so those two stay true.
    db_rules.on_update("batch_ingredient_is_final", "batch_ingredient", "false").ignorable(),
    db_rules.on_delete("batch_ingredient_stays", "batch_ingredient", "false").ignorable(),
    db_rules.on_update("step_is_final", "step", "false").ignorable(),
    db_rules.on_delete("step_stays", "step", "false").ignorable(),

    // A batch's days pick its declarations, so they have to cover its steps. Each step says which
    // days it's on, since Postgres's time zones can be years older than ours. The columns are null
    // in a step that an older build saved, and that build may still be serving.
    db.step("add_step_days", "alter table step add first_day date, add last_day date").ignorable(),
    db_rules.on_insert(
      "batch_days_cover_its_steps",
      "step",
      """
        new.first_day is null or exists (select 1 from batch where batch.id = new.batch_id
          and batch.first_day <= new.first_day and new.last_day <= batch.last_day)
        """,
    ).ignorable(),
    db_rules.on_update(
      "batch_days_never_shrink",
      "batch",
      "new.first_day <= old.first_day and old.last_day <= new.last_day",
    ).ignorable(),

    // A stored token of the admin's would outlast a change of ADMIN_TOKEN.
    db.step(
      "admin_has_no_stored_token",
      """
        update account set token_hash = null where id = 1;
        alter table account add constraint admin_has_no_stored_token check (id <> 1 or token_hash is null)
        """,
    ).ignorable(),

    // Dates that are further apart have a slip in them, which would hide the batch's real contacts.
    // The rule is on new steps, so a batch that's already saved with such dates stays as it is.
    db_rules.on_insert(
      "batch_dates_stay_close",
      "step",
      """
        exists (select 1 from batch where batch.id = new.batch_id
          and greatest(batch.day, batch.last_day) - batch.first_day <= 180)
        """,
    ).ignorable(),

    // Each row is a use, and `day` is its date by the branch's clock. A build that doesn't read
    // them would pass a tart whatever is in its custard, so it mustn't start again.
    db.step(
      "create_batch_component",
      """
        create table batch_component (
          branch_id bigint not null,
          batch_id bigint not null,
          component_id bigint not null,
          used_at timestamptz not null,
          day date not null,
          primary key (batch_id, component_id, used_at),
          foreign key (branch_id, batch_id) references batch (branch_id, id),
          foreign key (branch_id, component_id) references batch (branch_id, id));
        create index use_by_component on batch_component (component_id);
        create index use_by_time on batch_component (branch_id, used_at)
        """,
    ).block_rollback(),
    db_rules.on_update("use_is_final", "batch_component", "false"),
    db_rules.on_delete("use_stays", "batch_component", "false"),

    // A use's day is among the dates of both batches, as a step's is among its own batch's.
    db_rules.on_insert(
      "use_fits_its_batch",
      "batch_component",
      """
        exists (select 1 from batch where batch.id = new.batch_id
          and new.day between batch.first_day and batch.last_day
          and greatest(batch.day, batch.last_day) - batch.first_day <= 180)
        """,
    ),
    db_rules.on_insert(
      "use_fits_its_component",
      "batch_component",
      """
        exists (select 1 from batch where batch.id = new.component_id
          and new.day between batch.first_day and batch.last_day
          and greatest(batch.day, batch.last_day) - batch.first_day <= 180)
        """,
    ),
    db_rules.on_insert(
      "no_batch_is_inside_itself",
      "batch_component",
      """
        not exists (
          with recursive holder (id) as (
            select new.batch_id
            union select used.batch_id from batch_component used
              join holder on used.component_id = holder.id)
          select 1 from holder where holder.id = new.component_id)
        """,
    ),

    // A batch with a component needs no ingredients or steps of its own.
    db_rules.on_insert(
      "batch_has_an_ingredient_or_component",
      "batch",
      """
        exists (select 1 from batch_ingredient where batch_id = new.id)
          or exists (select 1 from batch_component where batch_id = new.id)
        """,
    ),
    db_rules.on_insert(
      "batch_has_a_step_or_component",
      "batch",
      """
        exists (select 1 from step where batch_id = new.id)
          or exists (select 1 from batch_component where batch_id = new.id)
        """,
    ),
    db_rules.drop("batch_has_an_ingredient"),
    db_rules.drop("batch_has_a_step"),

    // A build that doesn't read this would offer retracted batches, so it mustn't start again.
    // Until the column is analyzed, Postgres plans as if nearly every batch were retracted.
    db.step(
      "add_batch_retracted_by",
      """
        alter table batch add retracted_by bigint references account;
        create index retracted_batch on batch (branch_id, id) where retracted_by is not null;
        analyze batch (retracted_by)
        """,
    ).block_rollback(),
    db_rules.on_update("retracted_batch_is_final", "batch", "old.retracted_by is null"),

    // A search doesn't see a retracted batch, so a tart would pass whatever was in its custard. The
    // handler refuses to retract one that's in use, since a rule for that slows all logging.
    db_rules.on_insert(
      "component_is_not_retracted",
      "batch_component",
      "exists (select 1 from batch where batch.id = new.component_id and batch.retracted_by is null)",
    ),
    db.step(
      "index_declaration_by_date",
      "create index concurrently if not exists declaration_by_date on declaration (ingredient_id, effective_from, id)",
    ),
  ]
}

"""Loads years of a busy branch's records by SQL, and reads the replies to its searches."""
import datetime
from harness import call, psql

# Ingredients 1 to 200 have every allergen but sesame between them. Products 1 to 40 are made daily.
DAY = datetime.date(2027, 1, 6)
FLOUR, SEEDS = 201, 202
STARTER, LOAF = 41, 42


def years_ago(years):
    return DAY - datetime.timedelta(days=365 * years - 1)


def stock_pantry():
    other = f"(array{[name for name in call('/allergens')['items'] if name != 'sesame']})[1 + id % 13]"
    psql(f"""
        insert into product (name) select 'product ' || n from generate_series(1, {LOAF}) n;
        insert into ingredient (name, supplier) select 'ingredient ' || n, 'mill' from generate_series(1, {SEEDS}) n;
        insert into declaration (ingredient_id, effective_from, contains, may_contain, recorded_by)
          select id, '2010-01-01',
            case when id = {FLOUR} then '{{gluten}}' when id = {SEEDS} then '{{sesame}}'
              when id % 4 = 0 then array[{other}] else '{{}}' end,
            case when id % 7 = 0 then array[{other}] else '{{}}' end, 1
          from ingredient order by id""")


def add_branch(name, since, per_day, starter_since=None, cleans_ovens=True):
    """Adds a branch with records from `since` through DAY, and returns its id.

    Each daily batch has flour, 7 of the 200 other ingredients, and a step on a mixer, a bench, a rack
    and an oven, of which there are 3 each. They're fully cleaned each night. If the ovens never are,
    the very first batch also has seeds. The starter is refreshed daily in a jar of its own, and goes
    into 6 loaves. Only its first batch has seeds.
    """
    branch = call("/branches", {"name": name, "time_zone": "UTC"})["id"]
    mixer = min(call(f"/branches/{branch}/equipment", {"name": f"piece {n}"})["id"] for n in range(13))
    starter_since = starter_since or DAY + datetime.timedelta(days=1)

    # The rules about batches are off until it's loaded, since they'd need it all in one
    # transaction. So are the largest tables' foreign keys, which would take most of the time.
    tables = ["batch", "step", "batch_component"]
    psql(f"""
        set time zone 'UTC';
        {"".join(f"alter table {table} disable trigger user;" for table in tables)}
        create temp table link as
          select conrelid::regclass as owner, conname, pg_get_constraintdef(oid) as definition from pg_constraint
          where contype = 'f' and conrelid in ('step'::regclass, 'batch_ingredient'::regclass);
        select format('alter table %s drop constraint %I', owner, conname) from link \\gexec

        -- A day's batches are numbered by n: -7 for the starter, then the loaves, and the rest from 0.
        create temp table plan as
          select nextval('batch_id_seq') as id, day::date, n, day + interval '5 min' * (36 + n) as at from (
            select day, n from generate_series(date '{since}', '{DAY}', '1 day') day, generate_series(0, {per_day - 1}) n
            union all
            select day, n from generate_series(date '{starter_since}', '{DAY}', '1 day') day, generate_series(-7, -1) n
            order by day, n) as made;
        analyze plan;
        insert into batch (id, branch_id, product_id, day, first_day, last_day, status, logged_by)
          select id, {branch}, case when n = -7 then {STARTER} when n < 0 then {LOAF} else 1 + n % 40 end,
            day, day, least(day + (n = -7)::int, '{DAY}'), case when n = -7 then 'kitchen' else 'on_sale' end, 1
          from plan;
        insert into batch_ingredient
          select {branch}, id, case when k = 0 then {FLOUR} else 1 + (id * 7 + k * 13) % 200 end
          from plan, generate_series(0, 7) k where n >= 0 or k = 0;
        insert into batch_ingredient
          select {branch}, min(id), {SEEDS} from plan where n = -7 or (n = 0 and not {cleans_ovens}) group by n;
        insert into step (branch_id, batch_id, equipment_id, started_at, ended_at)
          select {branch}, id, {mixer} + stage * 3 + n / (stage + 1) % 3, began, began + '25 min'
          from plan, generate_series(0, 3) stage, lateral (select at + interval '30 min' * stage) as start (began)
          where n >= 0 order by id, stage;
        insert into step (branch_id, batch_id, equipment_id, started_at, ended_at)
          select {branch}, id, {mixer + 12}, at, at + '4 min' from plan where n = -7;
        insert into batch_component
          select {branch}, made.id, starter.id, made.at, made.day
          from plan made join plan starter on starter.n = -7 and starter.day = made.day - (made.n = -7)::int
          where made.n < 0;
        insert into cleaning (branch_id, equipment_id, kind, finished_at, logged_by)
          select {branch}, {mixer} + n, 'full', day + '20 hours', 1
          from generate_series(date '{since}', '{DAY}', '1 day') day, generate_series(0, {11 if cleans_ovens else 8}) n;

        select format('alter table %s add constraint %I %s', owner, conname, definition) from link \\gexec
        {"".join(f"alter table {table} enable trigger user;" for table in tables)}
        analyze batch, batch_ingredient, step, batch_component, cleaning""")
    return branch


def first_batch(branch):
    return int(psql(f"select min(id) from batch where branch_id = {branch}"))


def batches_in(reply, group):
    return [batch for product in reply[group] for batch in product["batches"]]


def sizes(reply):
    return [len(batches_in(reply, group)) for group in ["contains", "possibly_exposed", "no_recorded_contact"]]


def sources(batch):
    return [(warning.get("via") or warning["component"])["source_batch"]["id"] for warning in batch["warnings"]]

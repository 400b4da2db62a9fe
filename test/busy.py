"""Loads years of a made-up bakery's records by SQL, and reads the replies to its searches."""
import dataclasses, datetime, time
from harness import call, psql

# The last day that's loaded. The two after it are left for batches that a check logs itself.
DAY = datetime.date.today() - datetime.timedelta(days=2)

# The fillings are ingredients 1 to 200, and have every allergen but sesame between them.
FILLINGS, FLOUR, SEEDS = 200, 201, 202
FILLINGS_EACH = 7

# Products 1 to 40 are made daily.
DAILY_PRODUCTS, STARTER, LOAF = 40, 41, 42
LOAVES = 6

# A daily batch goes through one piece of each kind, in this order.
STAGES = ["mixer", "bench", "rack", "oven"]
PIECES_EACH = 3


@dataclasses.dataclass
class Branch:
    id: int
    mixers: list
    first_batch: int  # It has seeds. If the branch's starter is as old as its records, it's that.

    @property
    def path(self):
        return f"/branches/{self.id}"


def days_ago(days):
    return DAY - datetime.timedelta(days=days)


def years_ago(years):
    """The first day of so many years that end with DAY."""
    return days_ago(365 * years - 1)


def stock_pantry():
    # Every fourth filling contains an allergen, and every seventh may contain one.
    others = [name for name in call("/allergens")["items"] if name != "sesame"]
    allergen = f"(array{others})[1 + id % {len(others)}]"
    psql(f"""
        insert into product (name) select 'product ' || n from generate_series(1, {LOAF}) n;
        insert into ingredient (name, supplier) select 'ingredient ' || n, 'mill' from generate_series(1, {SEEDS}) n;
        insert into declaration (ingredient_id, effective_from, contains, may_contain, recorded_by)
          select id, '1970-01-01',
            case when id = {FLOUR} then '{{gluten}}' when id = {SEEDS} then '{{sesame}}'
              when id % 4 = 0 then array[{allergen}] else '{{}}' end,
            case when id % 7 = 0 then array[{allergen}] else '{{}}' end, 1
          from ingredient order by id""")


def declare_fillings_again(since, every_days):
    psql(f"""
        insert into declaration (ingredient_id, effective_from, contains, may_contain, recorded_by)
          select ingredient_id, day, contains, may_contain, 1
          from declaration, generate_series(date '{since}', '{DAY}', '{every_days} days') day
          where ingredient_id <= {FILLINGS} order by day;
        analyze declaration""")


def add_branch(name, since, per_day, starter_since=None, cleans_ovens=True):
    """Adds a branch with records from `since` through DAY.

    Each daily batch has flour and fillings, and the very first has seeds too. The equipment of the
    STAGES is fully cleaned each night. The starter is refreshed daily in a jar of its own, and goes
    into LOAVES loaves. Only its first batch has seeds.
    """
    start = time.monotonic()
    id = call("/branches", {"name": name, "time_zone": "UTC"})["id"]
    names = [f"{stage} {n}" for stage in STAGES for n in range(PIECES_EACH)] + ["jar"]
    pieces = [call(f"/branches/{id}/equipment", {"name": name})["id"] for name in names]
    psql(unchecked(batches_sql(id, since, per_day, starter_since or days_ago(-1), pieces)))
    first_batch = int(psql(f"select min(id) from batch where branch_id = {id}"))
    branch = Branch(id, pieces[:PIECES_EACH], first_batch)
    clean_nightly(branch, since, [stage for stage in STAGES if cleans_ovens or stage != "oven"])
    print(f"loading {name}: {time.monotonic() - start:.0f} s", flush=True)
    return branch


def clean_nightly(branch, since, stages):
    psql(f"""
        set time zone 'UTC';
        insert into cleaning (branch_id, equipment_id, kind, finished_at, logged_by)
          select branch_id, id, 'full', day + '20 hours', 1
          from generate_series(date '{since}', '{DAY}', '1 day') day, equipment
          where branch_id = {branch.id} and split_part(name, ' ', 1) = any(array{stages}) order by day, id;
        analyze cleaning""")


def batches_sql(branch_id, since, per_day, starter_since, pieces):
    # A day's batches are numbered by n, and start 5 minutes apart. The daily ones count up from 0, at
    # 03:00. The loaves come just before them, and the starter before those.
    starter = -LOAVES - 1
    return f"""
        set time zone 'UTC';
        create temp table plan as
          select nextval('batch_id_seq') as id, day::date, n, day + '3 hours' + interval '5 min' * n as at from (
            select day, n from generate_series(date '{since}', '{DAY}', '1 day') day, generate_series(0, {per_day - 1}) n
            union all
            select day, n from generate_series(date '{starter_since}', '{DAY}', '1 day') day, generate_series({starter}, -1) n
            order by day, n) as made;
        analyze plan;

        -- A starter's last day is the next, when it's refreshed.
        insert into batch (id, branch_id, product_id, day, first_day, last_day, status, logged_by)
          select id, {branch_id},
            case when n = {starter} then {STARTER} when n < 0 then {LOAF} else 1 + n % {DAILY_PRODUCTS} end,
            day, day, least(day + (n = {starter})::int, '{DAY}'),
            case when n = {starter} then 'kitchen' else 'on_sale' end, 1
          from plan;

        -- The two primes scatter the fillings, and give no batch the same one twice.
        insert into batch_ingredient
          select {branch_id}, id, case when k = 0 then {FLOUR} else 1 + (id * 7 + k * 13) % {FILLINGS} end
          from plan, generate_series(0, {FILLINGS_EACH}) k where n >= 0 or k = 0;
        insert into batch_ingredient
          select {branch_id}, min(id), {SEEDS} from plan where n in ({starter}, 0) group by n;

        -- Each stage changes pieces at its own pace, so batches that shared a mixer go to different ovens.
        insert into step (branch_id, batch_id, equipment_id, started_at, ended_at)
          select {branch_id}, id, (array{pieces})[1 + stage * {PIECES_EACH} + n / (stage + 1) % {PIECES_EACH}],
            began, began + '25 min'
          from plan, generate_series(0, {len(STAGES) - 1}) stage,
            lateral (select at + interval '30 min' * stage) as start (began)
          where n >= 0 order by id, stage;
        insert into step (branch_id, batch_id, equipment_id, started_at, ended_at)
          select {branch_id}, id, {pieces[-1]}, at, at + '4 min' from plan where n = {starter};

        -- A loaf uses that day's starter, and a starter uses the day before's.
        insert into batch_component
          select {branch_id}, made.id, starter.id, made.at, made.day
          from plan made join plan starter
            on starter.n = {starter} and starter.day = made.day - (made.n = {starter})::int
          where made.n < 0"""


def unchecked(statements):
    """Turns off the rules and foreign keys of the batches' tables while these statements run.

    The rules would need it all in one transaction. The keys would take most of the time, or hours:
    until a new branch has been analyzed, Postgres may go through all of its batches to check one row.
    They come back as `not valid`, which checks only the rows that are added later.
    """
    tables = ["batch", "batch_ingredient", "step", "batch_component"]
    return f"""
        {"".join(f"alter table {table} disable trigger user;" for table in tables)}
        create temp table link as
          select conrelid::regclass as owner, conname, replace(pg_get_constraintdef(oid), ' NOT VALID', '') as definition
          from pg_constraint where contype = 'f' and conrelid = any(array{tables}::regclass[]);
        select format('alter table %s drop constraint %I', owner, conname) from link \\gexec
        {statements};
        select format('alter table %s add constraint %I %s not valid', owner, conname, definition) from link \\gexec
        {"".join(f"alter table {table} enable trigger user;" for table in tables)}
        analyze {", ".join(tables)}"""


def batches_in(reply, group):
    return [batch for product in reply[group] for batch in product["batches"]]


def sizes(reply):
    return [len(batches_in(reply, group)) for group in ["contains", "possibly_exposed", "no_recorded_contact"]]


def sources(batch):
    return [(warning.get("via") or warning["component"])["source_batch"]["id"] for warning in batch["warnings"]]

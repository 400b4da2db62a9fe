#!/usr/bin/env python3
"""Runs the built server on years of records, and on the largest and longest batches it takes.

One branch cleans everything every night. The others never clean their ovens, so a search has to
read all of their records, as it does once the first keeps a starter. YEARS and BRANCHES set the size.
"""
import concurrent.futures, datetime, os, time, urllib.error
from harness import call, every_allergen, psql, serving, timed

YEARS, BRANCHES = int(os.environ.get("YEARS", 1)), int(os.environ.get("BRANCHES", 3))
DAY = datetime.date.today() - datetime.timedelta(days=2)
FIRST_DAY = DAY - datetime.timedelta(days=365 * YEARS)


def fill():
    # A branch makes 60 batches a day, each with 8 ingredients and 4 steps. Its 12 pieces of
    # equipment are 3 each of mixers, benches, racks and ovens. Only its very first batch has
    # ingredient 201, which is the only one with peanuts.
    # The rules about batches are off until it's loaded, since they'd need it all in one
    # transaction, and years of it are too much for that.
    psql(f"""
        set time zone 'UTC';
        alter table batch disable trigger user;
        alter table step disable trigger user;
        insert into branch (name, time_zone) select 'branch ' || n, 'UTC' from generate_series(1, {BRANCHES}) n;
        insert into product (name) select 'product ' || n from generate_series(1, 40) n;
        insert into ingredient (name, supplier) select 'ingredient ' || n, 'mill' from generate_series(1, 201) n;
        insert into declaration (ingredient_id, effective_from, contains, may_contain, recorded_by)
          select id, date '{FIRST_DAY}' + 365 * year,
            case when id = 201 then '{{peanuts}}' when id % 20 = 0 then '{{gluten,milk}}'
              when id % 33 = 0 then '{{eggs,sesame,soya}}' else '{{}}' end::text[],
            case when id % 47 = 0 then '{{tree_nuts,mustard}}' else '{{}}' end::text[], 1
          from ingredient, generate_series(0, {YEARS}) year;
        insert into equipment (branch_id, name)
          select id, n from branch, generate_series(0, 11) n order by id, n;
        insert into batch (branch_id, product_id, day, first_day, last_day, logged_by)
          select branch.id, 1 + n % 40, day, day, day, 1
          from generate_series(date '{FIRST_DAY}', '{DAY}', '1 day') day, branch, generate_series(0, 59) n
          order by day, branch.id, n;
        insert into batch_ingredient
          select branch_id, id, 1 + (id * 7 + n * 13) % 200 from batch, generate_series(0, 7) n;
        insert into batch_ingredient select branch_id, min(id), 201 from batch group by branch_id;
        insert into step (branch_id, batch_id, equipment_id, started_at, ended_at)
          select branch_id, id, branch_id * 12 - 11 + stage * 3 + (id / (stage + 1)) % 3, at, at + '25 min'
          from batch, generate_series(0, 3) stage,
            lateral (select day + interval '1 min' * (180 + (id - 1) % 60 * 10 + stage * 30) as at) start
          order by id, stage;
        insert into cleaning (branch_id, equipment_id, kind, finished_at, logged_by)
          select branch_id, id, 'full', day + '20 hours', 1
          from generate_series(date '{FIRST_DAY}', '{DAY}', '1 day') day, equipment
          where branch_id = 1 or name::int < 9;
        alter table batch enable trigger user;
        alter table step enable trigger user;
        analyze batch, batch_ingredient, step, cleaning""")


def check_searches():
    everything = every_allergen()
    clean = timed("cleaned nightly", f"/branches/1/search?day={DAY}&avoid=peanuts")
    assert len(clean["no_recorded_contact"]) == 40
    timed("cleaned nightly, 14 allergens", f"/branches/1/search?day={DAY}&{everything}")

    dirty = timed("ovens never cleaned", f"/branches/2/search?day={DAY}&avoid=peanuts")
    assert dirty["possibly_exposed"]
    for product in dirty["possibly_exposed"]:
        for batch in product["batches"]:
            assert all(warning["via"]["source_batch"]["id"] == 61 for warning in batch["warnings"])
    timed("ovens never cleaned, 14 allergens", f"/branches/2/search?day={DAY}&{everything}")

    others = timed("other branches", f"/branches/2/alternatives?day={DAY}&avoid=peanuts")
    assert len(others["branches"][0]["products"]) == 40
    timed("other branches, 14 allergens", f"/branches/1/alternatives?day={DAY}&{everything}")


def check_largest_batch():
    day = DAY + datetime.timedelta(days=1)
    step = {"equipment_id": 1, "started_at": f"{day}T05:00:00Z", "ended_at": f"{day}T06:00:00Z"}
    batch = {"product_id": 1, "day": str(day), "ingredient_ids": list(range(1, 202)), "steps": [step] * 720}
    added = call("/branches/1/batches", batch)
    assert len(call(f"/branches/1/batches/{added['id']}")["steps"]) == 720
    assert len(timed("largest batch", f"/branches/1/search?day={day}&avoid=peanuts")["contains"]) == 1
    try:
        call("/branches/1/batches", batch | {"steps": [step] * 800})
        raise SystemExit("a body of over 64 KiB was accepted")
    except urllib.error.HTTPError as refusal:
        assert refusal.code == 413

    timed("retracting the largest batch", f"/branches/1/batches/{added['id']}/retract", {})
    assert len(call(f"/branches/1/batches/{added['id']}")["steps"]) == 720
    assert call(f"/branches/1/search?day={day}&avoid=peanuts")["contains"] == []


def check_longest_batch():
    # It's worked on for as long as a batch may be, and one ingredient's recipe changes every day.
    sale = DAY + datetime.timedelta(days=2)
    days = [sale - datetime.timedelta(days=n) for n in range(180, -1, -1)]
    glaze = call("/ingredients", {"name": "glaze", "supplier": "mill"})["id"]
    for day in days:
        declared = {"effective_from": str(day), "contains": ["lupin"] if day == sale else [], "may_contain": []}
        call(f"/ingredients/{glaze}/declarations", declared)

    steps = [{"equipment_id": 2, "started_at": f"{day}T01:00:00Z", "ended_at": f"{day}T02:00:00Z"} for day in days[:-1]]
    added = call("/branches/1/batches", {"product_id": 1, "day": str(sale), "ingredient_ids": [1], "steps": steps[-1:]})
    call(f"/branches/1/batches/{added['id']}/additions", {"ingredient_ids": [glaze], "steps": steps * 4})
    assert len(timed("longest batch", f"/branches/1/search?day={sale}&avoid=lupin")["contains"]) == 1


def stock(name, allergen):
    id = call("/ingredients", {"name": name, "supplier": "mill"})["id"]
    call(f"/ingredients/{id}/declarations", {"effective_from": str(FIRST_DAY), "contains": [allergen], "may_contain": []})
    return id


def check_starter():
    # It's refreshed each day, as a new batch. Only the first had seeds.
    flour, seeds = stock("flour", "gluten"), stock("seeds", "sesame")
    starter, loaf = (call("/products", {"name": name})["id"] for name in ["starter", "loaf"])
    ids = []
    for day in [DAY - datetime.timedelta(days=n) for n in reversed(range(365 * YEARS))]:
        ids.append(call("/branches/1/batches", {
            "product_id": starter, "day": str(day), "status": "kitchen",
            "ingredient_ids": [flour] if ids else [flour, seeds],
            "steps": [{"equipment_id": 1, "started_at": f"{day}T02:00:00Z", "ended_at": f"{day}T02:10:00Z"}],
            "components": [{"batch_id": id, "used_at": f"{day}T02:00:00Z"} for id in ids[-1:]],
        })["id"])

    raised = {"product_id": loaf, "day": str(DAY), "ingredient_ids": [flour],
              "components": [{"batch_id": ids[-1], "used_at": f"{DAY}T03:00:00Z"}]}
    call("/branches/1/batches", raised)
    reply = timed("starter", f"/branches/1/search?day={DAY}&avoid=sesame&avoid=gluten", limit=3 * YEARS)
    [[batch]] = [shown["batches"] for shown in reply["contains"] if shown["product"]["id"] == loaf]
    named = [(warning["ingredient"]["id"], warning.get("component", {}).get("source_batch", {}).get("id"))
             for warning in batch["warnings"]]
    assert named == [(flour, None), (seeds, ids[0])], named

    with concurrent.futures.ThreadPoolExecutor(30) as bakers:
        list(bakers.map(lambda _: call("/branches/1/batches", raised), range(300)))
    assert len(call(f"/branches/1/batches/{ids[-1]}")["used_in"]) == 301
    timed("starter in 301 loaves, 14 allergens", f"/branches/1/search?day={DAY}&{every_allergen()}")
    return ids


def check_most_components(starter_ids):
    # A body has room for about 1,200. A use in an old starter has the most batches to check for a loop.
    first_day = DAY - datetime.timedelta(days=365 * YEARS - 1)
    early = call(f"/branches/1/batches?day={FIRST_DAY}")["items"]
    uses = [{"batch_id": batch["id"], "used_at": f"{first_day}T01:{n:02}:00Z"} for batch in early for n in range(20)]
    timed("largest addition of components", f"/branches/1/batches/{starter_ids[0]}/additions", {"components": uses})

    days = [DAY - datetime.timedelta(days=n) for n in range(1, 20)]
    recent = [batch for day in days for batch in call(f"/branches/1/batches?day={day}")["items"]]
    uses = [{"batch_id": batch["id"], "used_at": f"{DAY}T21:00:00Z"} for batch in recent]
    added = timed("most components", "/branches/1/batches", {"product_id": 1, "day": str(DAY), "components": uses})
    assert len(call(f"/branches/1/batches/{added['id']}")["components"]) == len(uses) > 1150
    timed("most components, 14 allergens", f"/branches/1/search?day={DAY}&{every_allergen()}")
    timed("most components, from another branch", f"/branches/2/alternatives?day={DAY}&{every_allergen()}")
    timed("retracting the most components", f"/branches/1/batches/{added['id']}/retract", {})
    assert len(call(f"/branches/1/batches/{added['id']}")["components"]) == len(uses)


def check_many_retractions():
    # Branch 2 retracts the oldest batch of every day, so its peanuts go with the first.
    search = f"/branches/2/search?day={DAY}&avoid=peanuts"
    assert call(search)["possibly_exposed"]
    for n in range(365 * YEARS + 1):
        oldest = call(f"/branches/2/batches?day={FIRST_DAY + datetime.timedelta(days=n)}")["items"][-1]
        call(f"/branches/2/batches/{oldest['id']}/retract", {})

    reply = timed("a retraction every day", search)
    assert sum(len(shown["batches"]) for shown in reply["no_recorded_contact"]) == 59


def status_of(path, body):
    try:
        call(path, body)
        return "saved"
    except urllib.error.HTTPError as refusal:
        return refusal.code


def check_use_during_retraction():
    # If both were saved, the tart would pass whatever was in its custard.
    step = {"equipment_id": 1, "started_at": f"{DAY}T22:00:00Z", "ended_at": f"{DAY}T22:10:00Z"}
    batch = {"product_id": 1, "day": str(DAY), "ingredient_ids": [1], "steps": [step]}
    with concurrent.futures.ThreadPoolExecutor(2) as bakers:
        for n in range(200):
            custard = call("/branches/1/batches", batch)["id"]
            tart = batch | {"components": [{"batch_id": custard, "used_at": step["ended_at"]}]}
            use = bakers.submit(status_of, "/branches/1/batches", tart)
            time.sleep(n % 20 / 2000)
            retraction = bakers.submit(status_of, f"/branches/1/batches/{custard}/retract", {})
            outcome = (use.result(), retraction.result())
            assert outcome in [("saved", 409), (400, "saved")], outcome


with serving():
    fill()
    check_searches()
    check_largest_batch()
    check_longest_batch()
    check_most_components(check_starter())
    check_many_retractions()
    check_use_during_retraction()

#!/usr/bin/env python3
"""Runs the built server on years of records, and on the largest and longest batches it takes.

One branch cleans everything every night. The others never clean their ovens, so a search has to
read all of their records, as it does once the first keeps a starter. YEARS and BRANCHES set the size.
"""
import concurrent.futures, datetime, os, time, urllib.error
from busy import (DAILY_PRODUCTS, DAY, FLOUR, LOAF, SEEDS, STARTER, add_branch, batches_in, days_ago,
                  declare_fillings_again, sizes, sources, stock_pantry, years_ago)
from harness import call, every_allergen, serving, timed

YEARS, BRANCHES = int(os.environ.get("YEARS", 1)), int(os.environ.get("BRANCHES", 3))
FIRST_DAY = days_ago(365 * YEARS)
PER_DAY = 60


def check_searches(clean, dirty):
    everything = every_allergen()
    reply = timed("cleaned nightly", f"{clean.path}/search?day={DAY}&avoid=sesame")
    assert len(reply["no_recorded_contact"]) == DAILY_PRODUCTS
    timed("cleaned nightly, 14 allergens", f"{clean.path}/search?day={DAY}&{everything}")

    reply = timed("ovens never cleaned", f"{dirty.path}/search?day={DAY}&avoid=sesame")
    exposed = batches_in(reply, "possibly_exposed")
    assert exposed and all(sources(batch) == [dirty.first_batch] for batch in exposed)
    timed("ovens never cleaned, 14 allergens", f"{dirty.path}/search?day={DAY}&{everything}")

    others = timed("other branches", f"{dirty.path}/alternatives?day={DAY}&avoid=sesame")
    assert len(others["branches"][0]["products"]) == DAILY_PRODUCTS
    timed("other branches, 14 allergens", f"{clean.path}/alternatives?day={DAY}&{everything}")


def check_largest_batch(branch):
    # It has every ingredient, and about as many steps as fit in a body.
    day = DAY + datetime.timedelta(days=1)
    step = {"equipment_id": branch.mixers[0], "started_at": f"{day}T05:00:00Z", "ended_at": f"{day}T06:00:00Z"}
    batch = {"product_id": 1, "day": str(day), "ingredient_ids": list(range(1, SEEDS + 1)), "steps": [step] * 720}
    added = call(f"{branch.path}/batches", batch)
    assert len(call(f"{branch.path}/batches/{added['id']}")["steps"]) == 720
    assert len(timed("largest batch", f"{branch.path}/search?day={day}&avoid=sesame")["contains"]) == 1
    try:
        call(f"{branch.path}/batches", batch | {"steps": [step] * 800})
        raise SystemExit("a body of over 64 KiB was accepted")
    except urllib.error.HTTPError as refusal:
        assert refusal.code == 413

    timed("retracting the largest batch", f"{branch.path}/batches/{added['id']}/retract", {})
    assert len(call(f"{branch.path}/batches/{added['id']}")["steps"]) == 720
    assert call(f"{branch.path}/search?day={day}&avoid=sesame")["contains"] == []


def check_longest_batch(branch):
    # It's worked on for as long as a batch may be, and one ingredient's recipe changes every day.
    sale = DAY + datetime.timedelta(days=2)
    days = [sale - datetime.timedelta(days=n) for n in range(180, -1, -1)]
    glaze = call("/ingredients", {"name": "glaze", "supplier": "mill"})["id"]
    for day in days:
        declared = {"effective_from": str(day), "contains": ["lupin"] if day == sale else [], "may_contain": []}
        call(f"/ingredients/{glaze}/declarations", declared)

    steps = [{"equipment_id": branch.mixers[1], "started_at": f"{day}T01:00:00Z", "ended_at": f"{day}T02:00:00Z"} for day in days[:-1]]
    added = call(f"{branch.path}/batches", {"product_id": 1, "day": str(sale), "ingredient_ids": [FLOUR], "steps": steps[-1:]})
    call(f"{branch.path}/batches/{added['id']}/additions", {"ingredient_ids": [glaze], "steps": steps * 4})
    assert len(timed("longest batch", f"{branch.path}/search?day={sale}&avoid=lupin")["contains"]) == 1


def check_starter(branch):
    # It's refreshed each day, as a new batch, on a mixer that others share. Only the first had seeds.
    ids = []
    for day in [days_ago(n) for n in reversed(range(365 * YEARS))]:
        ids.append(call(f"{branch.path}/batches", {
            "product_id": STARTER, "day": str(day), "status": "kitchen",
            "ingredient_ids": [FLOUR] if ids else [FLOUR, SEEDS],
            "steps": [{"equipment_id": branch.mixers[0], "started_at": f"{day}T02:00:00Z", "ended_at": f"{day}T02:10:00Z"}],
            "components": [{"batch_id": id, "used_at": f"{day}T02:00:00Z"} for id in ids[-1:]],
        })["id"])

    raised = {"product_id": LOAF, "day": str(DAY), "ingredient_ids": [FLOUR],
              "components": [{"batch_id": ids[-1], "used_at": f"{DAY}T03:00:00Z"}]}
    call(f"{branch.path}/batches", raised)
    reply = timed("starter", f"{branch.path}/search?day={DAY}&avoid=sesame&avoid=gluten", limit=3 * YEARS)
    [[batch]] = [shown["batches"] for shown in reply["contains"] if shown["product"]["id"] == LOAF]
    named = [(warning["ingredient"]["id"], warning.get("component", {}).get("source_batch", {}).get("id"))
             for warning in batch["warnings"]]
    assert named == [(FLOUR, None), (SEEDS, ids[0])], named

    more = 300
    with concurrent.futures.ThreadPoolExecutor(30) as bakers:
        list(bakers.map(lambda _: call(f"{branch.path}/batches", raised), range(more)))
    assert len(call(f"{branch.path}/batches/{ids[-1]}")["used_in"]) == 1 + more
    timed(f"starter in {1 + more} loaves, 14 allergens", f"{branch.path}/search?day={DAY}&{every_allergen()}")
    return ids


def check_most_components(branch, starter_ids, other):
    # A body has room for about 1,200. A use in an old starter has the most batches to check for a loop.
    first_day = years_ago(YEARS)
    early = call(f"{branch.path}/batches?day={FIRST_DAY}")["items"]
    uses = [{"batch_id": batch["id"], "used_at": f"{first_day}T01:{n:02}:00Z"} for batch in early for n in range(20)]
    timed("largest addition of components", f"{branch.path}/batches/{starter_ids[0]}/additions", {"components": uses})

    days = [days_ago(n) for n in range(1, 20)]
    recent = [batch for day in days for batch in call(f"{branch.path}/batches?day={day}")["items"]]
    uses = [{"batch_id": batch["id"], "used_at": f"{DAY}T21:00:00Z"} for batch in recent]
    added = timed("most components", f"{branch.path}/batches", {"product_id": 1, "day": str(DAY), "components": uses})
    assert len(call(f"{branch.path}/batches/{added['id']}")["components"]) == len(uses) > 1150
    timed("most components, 14 allergens", f"{branch.path}/search?day={DAY}&{every_allergen()}")
    timed("most components, from another branch", f"{other.path}/alternatives?day={DAY}&{every_allergen()}")
    timed("retracting the most components", f"{branch.path}/batches/{added['id']}/retract", {})
    assert len(call(f"{branch.path}/batches/{added['id']}")["components"]) == len(uses)


def check_many_retractions(branch):
    # It retracts the oldest batch of every day, so its sesame goes with the first.
    search = f"{branch.path}/search?day={DAY}&avoid=sesame"
    assert call(search)["possibly_exposed"]
    for n in range(365 * YEARS + 1):
        oldest = call(f"{branch.path}/batches?day={FIRST_DAY + datetime.timedelta(days=n)}")["items"][-1]
        call(f"{branch.path}/batches/{oldest['id']}/retract", {})

    reply = timed("a retraction every day", search)
    assert sizes(reply) == [0, 0, PER_DAY - 1]


def status_of(path, body):
    try:
        call(path, body)
        return "saved"
    except urllib.error.HTTPError as refusal:
        return refusal.code


def check_use_during_retraction(branch):
    # If both were saved, the tart would pass whatever was in its custard.
    step = {"equipment_id": branch.mixers[0], "started_at": f"{DAY}T22:00:00Z", "ended_at": f"{DAY}T22:10:00Z"}
    batch = {"product_id": 1, "day": str(DAY), "ingredient_ids": [FLOUR], "steps": [step]}
    with concurrent.futures.ThreadPoolExecutor(2) as bakers:
        for n in range(200):
            custard = call(f"{branch.path}/batches", batch)["id"]
            tart = batch | {"components": [{"batch_id": custard, "used_at": step["ended_at"]}]}
            use = bakers.submit(status_of, f"{branch.path}/batches", tart)
            time.sleep(n % 20 / 2000)  # Up to 10 ms, so that each of them sometimes comes first.
            retraction = bakers.submit(status_of, f"{branch.path}/batches/{custard}/retract", {})
            outcome = (use.result(), retraction.result())
            assert outcome in [("saved", 409), (400, "saved")], outcome


with serving():
    stock_pantry()
    declare_fillings_again(FIRST_DAY, every_days=365)
    clean = add_branch("cleaned nightly", FIRST_DAY, PER_DAY)
    dirty, *_ = [add_branch(f"dirty ovens {n}", FIRST_DAY, PER_DAY, cleans_ovens=False) for n in range(1, BRANCHES)]
    check_searches(clean, dirty)
    check_largest_batch(clean)
    check_longest_batch(clean)
    starter_ids = check_starter(clean)
    check_most_components(clean, starter_ids, dirty)
    check_many_retractions(dirty)
    check_use_during_retraction(clean)

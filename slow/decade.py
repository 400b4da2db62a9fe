#!/usr/bin/env python3
"""Runs the built server on ten years and more of busy branches.

It took about 5 minutes on four idle cores, of which 2 went on loading, and needs 4 GB of disk.
It prints how long each load and each search took.

    stet build && DATA=$(mktemp -d) kit/bin/with-database slow/decade.py
"""
import os, pathlib, sys

TOP = pathlib.Path(__file__).resolve().parent.parent
sys.path.append(str(TOP / "test"))
os.environ.setdefault("PROGRAM", str(TOP / "tmp/main"))
os.environ.setdefault("URL", "http://127.0.0.1:" + os.environ.setdefault("PORT", "8080"))

from busy import (DAY, FLOUR, LOAVES, add_branch, batches_in, clean_nightly, days_ago, declare_fillings_again,
                  sizes, sources, stock_pantry, years_ago)
from harness import best_time, call, every_allergen, psql, serving, timed

# Batches a day, besides the starter and its loaves.
BUSY, QUIET = 150, 60


def check_starter(small):
    branch = add_branch("starter", years_ago(10), BUSY, starter_since=years_ago(10))
    for years in [5, 10]:
        question = f"avoid=sesame&day={days_ago(365 * (10 - years))}"
        reply = timed(f"a starter for {years} years", f"{branch.path}/search?{question}")
        assert sizes(reply) == [LOAVES, 0, BUSY]
        assert all(sources(loaf) == [branch.first_batch] for loaf in batches_in(reply, "contains"))

        [other] = timed("  from another branch", f"{small.path}/alternatives?{question}")["branches"]
        offered = [id for offer in other["products"] for id in offer["batch_ids"]]
        assert offered == [batch["id"] for batch in batches_in(reply, "no_recorded_contact")]
    return branch


def check_ovens():
    branch = add_branch("ovens", years_ago(10), BUSY, cleans_ovens=False)
    for years in [6, 10]:
        question = f"avoid=sesame&day={days_ago(365 * (10 - years))}"
        reply = timed(f"ovens not cleaned for {years} years", f"{branch.path}/search?{question}")

        # On the first day, the batches that followed it on the mixer took sesame to the other ovens.
        assert sizes(reply) == [0, BUSY, 0]
        assert all(sources(batch) == [branch.first_batch] for batch in batches_in(reply, "possibly_exposed"))
    return branch


def check_hardest_question(label, branch):
    assert sizes(timed(f"{label}, 14 allergens", f"{branch.path}/search?day={DAY}&{every_allergen()}"))[0] >= BUSY


def check_other_ways_back(branch):
    # Here the ovens are cleaned after all, but each day's last batch goes back on a mixer next morning.
    clean_nightly(branch, years_ago(10), ["oven"])
    next_morning = "(day + 1 + time '02:00') at time zone 'UTC'"
    psql(f"""
        insert into step (branch_id, batch_id, equipment_id, started_at, ended_at)
          select {branch.id}, max(id), {branch.mixers[0]}, {next_morning}, {next_morning}
          from batch where branch_id = {branch.id} group by day""")
    for label in ["a dough kept each night", "nothing ever cleaned"]:
        reply = timed(label, f"{branch.path}/search?day={DAY}&avoid=sesame")
        exposed = batches_in(reply, "possibly_exposed")

        # A few batches may be through before the dough's sesame has reached their equipment.
        assert len(exposed) > BUSY - 10 and all(sources(batch) == [branch.first_batch] for batch in exposed)
        check_hardest_question(label, branch)
        psql(f"update cleaning set retracted_by = 1 where branch_id = {branch.id}")


def check_records_before_the_starter():
    # A look-back that jumped at a power of two would take in the nine years before the starter.
    branch = add_branch("twelve years", years_ago(12), QUIET, starter_since=days_ago(1024))
    seconds = []
    for day in [days_ago(1), DAY]:
        reply, best = best_time(f"a starter after nine years, on {day}", f"{branch.path}/search?avoid=sesame&day={day}")
        assert sizes(reply) == [LOAVES, 0, QUIET]
        seconds.append(best)
    assert seconds[1] < 2 * seconds[0]


def check_repeated_declarations():
    branch = add_branch("five years", years_ago(5), QUIET, starter_since=years_ago(5))
    search = f"{branch.path}/search?avoid=gluten&day={DAY}"
    reply, before = best_time("flour declared once", search)
    assert sizes(reply) == [LOAVES + QUIET, 0, 0]

    path = f"/ingredients/{FLOUR}/declarations"
    days = [days_ago(n) for n in reversed(range(365 * 5))]
    for day in days:
        call(path, {"effective_from": str(day), "contains": ["gluten"], "may_contain": []})
    same_reply, after = best_time("flour declared daily", search)
    assert same_reply == reply and after < 2 * before

    pages = [call(path)]
    while pages[-1].get("next"):
        pages.append(call(f"{path}?after={pages[-1]['next']}"))
    assert sum(len(page["items"]) for page in pages) == 1 + len(days)
    return branch


def check_weekly_declarations(branches):
    searches = {label: f"{branch.path}/search?day={DAY}&{every_allergen()}" for label, branch in branches.items()}
    once = {label: best_time(f"{label}, 14 allergens", search) for label, search in searches.items()}
    declare_fillings_again(years_ago(10), every_days=7)
    for label, (reply, before) in once.items():
        same_reply, after = best_time(f"{label}, 200 ingredients declared weekly", searches[label])
        assert same_reply == reply and after < 2 * before


with serving():
    stock_pantry()
    small = add_branch("small", DAY, 1)
    with_starter, with_ovens = check_starter(small), check_ovens()
    check_hardest_question("a starter", with_starter)
    check_hardest_question("ovens not cleaned", with_ovens)
    timed("both, from another branch, 14 allergens", f"{small.path}/alternatives?day={DAY}&{every_allergen()}")
    check_other_ways_back(with_ovens)
    check_records_before_the_starter()
    five_years = check_repeated_declarations()
    check_weekly_declarations({"one day": small, "a starter": five_years, "nothing ever cleaned": with_ovens})

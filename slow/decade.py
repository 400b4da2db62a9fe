#!/usr/bin/env python3
"""Runs the built server on ten years and more of busy branches. It takes several minutes, and 4 GB of disk.

    stet build && DATA=$(mktemp -d) kit/bin/with-database slow/decade.py
"""
import datetime, os, pathlib, sys

TOP = pathlib.Path(__file__).resolve().parent.parent
sys.path.append(str(TOP / "test"))
os.environ.setdefault("PROGRAM", str(TOP / "tmp/main"))
os.environ.setdefault("URL", "http://127.0.0.1:" + os.environ.setdefault("PORT", "8080"))

from busy import DAY, FLOUR, add_branch, batches_in, first_batch, sizes, sources, stock_pantry, years_ago
from harness import best_time, call, every_allergen, psql, serving, timed


def check_starter(small):
    branch = add_branch("starter", years_ago(10), 150, starter_since=years_ago(10))
    for years in [5, 10]:
        question = f"avoid=sesame&day={DAY - datetime.timedelta(days=365 * (10 - years))}"
        reply = timed(f"a starter for {years} years", f"/branches/{branch}/search?{question}")
        assert sizes(reply) == [6, 0, 150]
        assert all(sources(loaf) == [first_batch(branch)] for loaf in batches_in(reply, "contains"))

        [other] = timed("  from another branch", f"/branches/{small}/alternatives?{question}")["branches"]
        offered = [id for offer in other["products"] for id in offer["batch_ids"]]
        assert offered == [batch["id"] for batch in batches_in(reply, "no_recorded_contact")]
    return branch


def check_ovens():
    branch = add_branch("ovens", years_ago(10), 150, cleans_ovens=False)
    for years in [6, 10]:
        question = f"avoid=sesame&day={DAY - datetime.timedelta(days=365 * (10 - years))}"
        reply = timed(f"ovens not cleaned for {years} years", f"/branches/{branch}/search?{question}")

        # On the first day, the batches that followed it on the mixer took sesame to the other ovens.
        assert sizes(reply) == [0, 150, 0]
        assert all(sources(batch) == [first_batch(branch)] for batch in batches_in(reply, "possibly_exposed"))
    return branch


def check_hardest_question(label, branch):
    assert sizes(timed(f"{label}, 14 allergens", f"/branches/{branch}/search?day={DAY}&{every_allergen()}"))[0] >= 150


def check_other_ways_back(branch):
    # Here the ovens are cleaned after all, but each day's last batch goes back on a mixer next morning.
    psql(f"""
        insert into cleaning (branch_id, equipment_id, kind, finished_at, logged_by)
          select branch_id, equipment_id + 3, kind, finished_at, 1 from cleaning where branch_id = {branch};
        insert into step (branch_id, batch_id, equipment_id, started_at, ended_at)
          select {branch}, max(id), (select min(id) from equipment where branch_id = {branch}),
            (day + interval '26 hours') at time zone 'UTC', (day + interval '26 hours') at time zone 'UTC'
          from batch where branch_id = {branch} group by day""")
    for label in ["a dough kept each night", "nothing ever cleaned"]:
        reply = timed(label, f"/branches/{branch}/search?day={DAY}&avoid=sesame")
        exposed = batches_in(reply, "possibly_exposed")
        assert len(exposed) > 140 and all(sources(batch) == [first_batch(branch)] for batch in exposed)
        check_hardest_question(label, branch)
        psql(f"update cleaning set retracted_by = 1 where branch_id = {branch}")


def check_records_before_the_starter():
    branch = add_branch("twelve years", years_ago(12), 60, starter_since=datetime.date(2024, 3, 18))
    seconds = []
    for day in ["2027-01-05", "2027-01-06"]:
        reply, best = best_time(f"a starter after nine years, on {day}", f"/branches/{branch}/search?avoid=sesame&day={day}")
        assert sizes(reply) == [6, 0, 60]
        seconds.append(best)
    assert seconds[1] < 2 * seconds[0]


def check_repeated_declarations():
    branch = add_branch("five years", years_ago(5), 60, starter_since=years_ago(5))
    search = f"/branches/{branch}/search?avoid=gluten&day={DAY}"
    reply, before = best_time("flour declared once", search)
    assert sizes(reply) == [66, 0, 0]

    path = f"/ingredients/{FLOUR}/declarations"
    for n in range(1825):
        call(path, {"effective_from": str(years_ago(5) + datetime.timedelta(days=n)), "contains": ["gluten"], "may_contain": []})
    same_reply, after = best_time("flour declared daily", search)
    assert same_reply == reply and after < 2 * before

    pages = [call(path)]
    while pages[-1].get("next"):
        pages.append(call(f"{path}?after={pages[-1]['next']}"))
    assert sum(len(page["items"]) for page in pages) == 1826
    return branch


def check_weekly_declarations(branches):
    searches = {label: f"/branches/{id}/search?day={DAY}&{every_allergen()}" for label, id in branches.items()}
    once = {label: best_time(f"{label}, 14 allergens", search) for label, search in searches.items()}
    psql(f"""
        insert into declaration (ingredient_id, effective_from, contains, may_contain, recorded_by)
          select ingredient_id, week, contains, may_contain, 1
          from declaration, generate_series(date '{years_ago(10)}', '{DAY}', '7 days') week
          where ingredient_id < {FLOUR} order by week;
        analyze declaration""")
    for label, (reply, before) in once.items():
        same_reply, after = best_time(f"{label}, 200 ingredients declared weekly", searches[label])
        assert same_reply == reply and after < 2 * before


with serving():
    stock_pantry()
    small = add_branch("small", DAY, 1)
    with_starter, with_ovens = check_starter(small), check_ovens()
    check_hardest_question("a starter", with_starter)
    check_hardest_question("ovens not cleaned", with_ovens)
    timed("both, from another branch, 14 allergens", f"/branches/{small}/alternatives?day={DAY}&{every_allergen()}")
    check_other_ways_back(with_ovens)
    check_records_before_the_starter()
    five_years = check_repeated_declarations()
    check_weekly_declarations({"one day": small, "a starter": five_years, "nothing ever cleaned": with_ovens})

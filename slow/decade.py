#!/usr/bin/env python3
"""Runs the built server on ten years and more of busy branches. It takes several minutes, and 4 GB of disk.

    stet build && DATA=$(mktemp -d) kit/bin/with-database slow/decade.py
"""
import datetime, os, pathlib, sys

TOP = pathlib.Path(__file__).resolve().parent.parent
sys.path.append(str(TOP / "test"))
os.environ.setdefault("PROGRAM", str(TOP / "tmp/main"))
os.environ.setdefault("URL", "http://127.0.0.1:" + os.environ.setdefault("PORT", "8080"))

from busy import DAY, add_branch, batches_in, first_batch, sizes, sources, stock_pantry, years_ago
from harness import serving, timed


def check_starter(small):
    branch = add_branch("starter", years_ago(10), 150, starter_since=years_ago(10))
    for years in [5, 10]:
        question = f"avoid=sesame&day={DAY - datetime.timedelta(days=365 * (10 - years))}"
        reply = timed(f"a starter for {years} years", f"/branches/{branch}/search?{question}")
        assert sizes(reply) == [6, 0, 150]
        assert all(sources(loaf) == [first_batch(branch)] for loaf in batches_in(reply, "contains"))

        [other] = timed("  from another branch", f"/branches/{small}/alternatives?{question}")["branches"]
        offered = [id for offer in other["products"] for id in offer["batch_ids"]]
        assert offered == [batch["id"] for batch in batches_in(reply, "no_recorded_contact")]
    return branch


def check_ovens():
    branch = add_branch("ovens", years_ago(10), 150, cleans_ovens=False)
    for years in [6, 10]:
        question = f"avoid=sesame&day={DAY - datetime.timedelta(days=365 * (10 - years))}"
        reply = timed(f"ovens not cleaned for {years} years", f"/branches/{branch}/search?{question}")

        # Nothing is used after the oven, so the other two ovens never get sesame.
        assert sizes(reply) == [0, 52, 98]
        assert all(sources(batch) == [first_batch(branch)] for batch in batches_in(reply, "possibly_exposed"))
    return branch


with serving():
    stock_pantry()
    small = add_branch("small", DAY, 1)
    check_starter(small)
    check_ovens()

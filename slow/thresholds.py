#!/usr/bin/env python3
# Changes a threshold that 100,000 traps cross, alone and among crews, and prints the times for
# NOTES.md. It takes minutes, so the gate leaves it out. After `stet build`, run it on an empty
# database:
#
#     PROGRAM=tmp/main PORT=8080 DATABASE_URL=postgres://... slow/thresholds.py
import pathlib
import sys
import time

sys.path.insert(0, str(pathlib.Path(__file__).parent.parent / "test"))
from crews import MOTH, add_flagged_sites, change_threshold_among_crews, run
from service import run_sql

SITES, TRAPS = 1000, 100


def seconds_in_plain_sql():
    """What the database itself needs to save the change and its reverse, and check its rules."""
    began = time.monotonic()
    for threshold, is_over, traps in [(5, False, 0), (2, True, TRAPS)]:
        run_sql(f"""
            update species set threshold = {threshold} where id = {MOTH};
            update trap set is_over_threshold = {is_over}, has_untreated_alarm = {is_over};
            update site set traps_over = {traps}, traps_untreated = {traps},
              is_flagged = {is_over}, needs_treatment = {is_over}
            where id in (select site_id from trap)""")
    return time.monotonic() - began


def scenes():
    sites = add_flagged_sites(SITES, TRAPS)
    alone = change_threshold_among_crews(sites, crews=2, pause=0.5)
    change_threshold_among_crews(sites[::-1], crews=30, pause=2)

    least = seconds_in_plain_sql()
    print(f"both changes in plain SQL: {least}")
    assert sum(alone) < 1.5 * least


run(scenes)

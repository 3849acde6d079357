#!/usr/bin/env python3
# Has many clients write at once, through two copies of the built server.
import collections
import datetime
import itertools
import random
import statistics
import threading
import time
from concurrent.futures import ThreadPoolExecutor

from service import PORTS, add_counts, call, check_body, kill_all, run_sql, send, start, without_rules

MOTH = 1


def timed(log, *request):
    """Sends the request, adds its status, code and seconds to the log, and returns its reply."""
    began = time.monotonic()
    status, reply = send(*request)
    log.append((status, reply.get("code"), time.monotonic() - began))
    return reply


def outcomes(log):
    return collections.Counter((status, code) for status, code, _ in log)


def record_and_withdraw_at_once(has_others):
    """For five seconds, six clients record and withdraw checks at two traps of one site. With
    `has_others`, they also correct those traps, and record and withdraw treatments."""
    site_id = call("POST", "/sites", {"name": "Busy", "trigger_level": 1})["id"]
    site = f"/sites/{site_id}"
    traps = [call("POST", f"{site}/traps", {"label": label, "set_on": "2026-06-01"})["id"] for label in "AB"]
    days = [f"2026-06-{day:02}" for day in range(2, 31)] + ["2026-07-01"]
    log, end = [], time.monotonic() + 5

    def client(n):
        rng, port = random.Random(n), PORTS[n % 2]
        while time.monotonic() < end:
            trap, day = f"{site}/traps/{rng.choice(traps)}", rng.choice(days)
            path, body = f"{trap}/checks", check_body(day, [MOTH], rng.randrange(30))
            if has_others and rng.random() < 0.3:
                timed(log, "PATCH", trap, {"set_on": f"2026-05-{rng.randint(20, 31)}"}, port)
            if has_others and rng.random() < 0.3:
                path = f"{site}/treatments"
                body = {"treated_on": day, "product": "Spinosad", "species_ids": [MOTH], "days_protected": 3}

            saved = timed(log, "POST", path, body, port)
            if "id" in saved:
                timed(log, "DELETE", f"{path}/{saved['id']}", None, port)

    with ThreadPoolExecutor(6) as pool:
        list(pool.map(client, range(6)))

    assert set(outcomes(log)) <= {(201, None), (200, None), (409, "already_checked")}, outcomes(log)

    # A deadlock costs a second. A busy machine may hold up one request for as long, but not many.
    slowest_in_100 = statistics.quantiles([seconds for _, _, seconds in log], n=100)[-1]
    assert slowest_in_100 < 1, (len(log), slowest_in_100)

    assert call("GET", f"/checks?site_id={site_id}")["items"] == []
    assert call("GET", f"{site}/treatments")["items"] == []
    assert not call("GET", site)["is_flagged"]


def add_flagged_sites(sites, traps):
    """Adds sites whose traps each had 9 moths in 3 nights. Returns each one's id and its first trap's."""
    first = call("POST", "/sites", {"name": "Empty", "trigger_level": 1})["id"] + 1
    run_sql(without_rules(["site", "trap", "trap_check"], f"""
        insert into site (name, trigger_level, traps_over, is_flagged, traps_untreated, needs_treatment)
        select n, 1, {traps}, true, {traps}, true from generate_series(1, {sites}) n;
        insert into trap (site_id, label, set_on, is_over_threshold, has_untreated_alarm, is_retired)
        select id, n, '2026-06-01', true, true, false
        from site, generate_series(1, {traps}) n where id >= {first} order by id, n;
        analyze site, trap;
        insert into trap_check (site_id, trap_id, checked_on, nights, lure_replaced, recorded_by)
        select site_id, id, '2026-06-04', 3, false, 1 from trap where site_id >= {first}"""))
    run_sql(add_counts(f"select id, {MOTH}, 9 from trap_check where site_id >= {first}"))
    first_trap = call("GET", f"/sites/{first}/traps")["items"][0]["id"]
    return [(first + n, first_trap + n * traps) for n in range(sites)]


def count_flagged():
    count, after = 0, ""
    while after is not None:
        page = call("GET", f"/sites?is_flagged=true&after={after}")
        count, after = count + len(page["items"]), page.get("next")
    return count


def unflag_and_flag(sites):
    """Changes the moths' threshold and changes it back. Returns the seconds that each took. There's
    a pause before each, so that a check's wait is for one change, and not for both."""
    log = []
    for threshold, flagged in [(5, 0), (2, len(sites))]:
        time.sleep(2)
        timed(log, "PATCH", f"/species/{MOTH}", {"threshold": threshold})
        assert log[-1][0] == 200 and count_flagged() == flagged, log
    return [seconds for _, _, seconds in log]


def change_threshold_among_crews(sites, crews, pause):
    """Each crew sends a check of another species at a site of its own, with a pause after each."""
    fly = call("POST", "/species", {"name": f"Fly for {crews} crews", "threshold": 2})["id"]
    checks, lists, is_done = [], [], threading.Event()

    def crew(n):
        site, trap = sites[n]
        is_done.wait(pause * n / crews)
        for nights in itertools.count(1):
            body = check_body(str(datetime.date(2026, 6, 4) + datetime.timedelta(nights)), [fly], 0)
            timed(checks, "POST", f"/sites/{site}/traps/{trap}/checks", body, PORTS[n % 2])
            if is_done.wait(pause):
                return

    def viewer():
        while not is_done.wait(0.2):
            timed(lists, "GET", "/sites")

    alone = unflag_and_flag(sites)
    with ThreadPoolExecutor(crews + 1) as pool:
        running = [pool.submit(crew, n) for n in range(crews)] + [pool.submit(viewer)]
        try:
            busy = unflag_and_flag(sites)
        finally:
            is_done.set()
        for each in running:
            each.result()

    waited = max(seconds for _, _, seconds in checks)
    print(f"{crews} crews: alone {alone}, among them {busy}, longest wait {waited}")
    assert set(outcomes(checks)) == {(201, None)} and set(outcomes(lists)) == {(200, None)}
    assert sum(busy) < 2 * sum(alone) and waited < max(busy) + 2
    return alone


def run(scenes):
    try:
        for port in PORTS:
            start(port)
        assert call("POST", "/species", {"name": "Codling moth", "threshold": 2})["id"] == MOTH
        scenes()
    finally:
        kill_all()


def quick_scenes():
    record_and_withdraw_at_once(has_others=False)
    record_and_withdraw_at_once(has_others=True)
    change_threshold_among_crews(add_flagged_sites(200, 100), crews=30, pause=2)


if __name__ == "__main__":
    run(quick_scenes)

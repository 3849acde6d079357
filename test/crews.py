#!/usr/bin/env python3
# Has many clients write at once, through two copies of the built server.
import collections
import random
import statistics
import time
from concurrent.futures import ThreadPoolExecutor

from service import PORTS, call, kill_all, send, start

MOTH = 1


def timed(log, *request):
    """Sends the request, adds its status, code and seconds to the log, and returns its reply."""
    began = time.monotonic()
    status, reply = send(*request)
    log.append((status, reply.get("code"), time.monotonic() - began))
    return reply


def outcomes(log):
    return collections.Counter((status, code) for status, code, _ in log)


def check_body(day, species, count):
    return {"checked_on": day, "counts": [{"species_id": species, "count": count}], "lure_replaced": False}


def record_and_withdraw_at_once(has_others):
    """For five seconds, six clients record and withdraw checks at two traps of one site. With
    `has_others`, they also correct those traps, and record and withdraw treatments."""
    site_id = call("POST", "/sites", {"name": "Busy", "trigger_level": 1})["id"]
    site = f"/sites/{site_id}"
    traps = [call("POST", f"{site}/traps", {"label": label, "set_on": "2026-06-01"})["id"] for label in "AB"]
    days = [f"2026-06-{day:02}" for day in range(2, 31)] + ["2026-07-01"]
    log, end = [], time.monotonic() + 5

    def client(n):
        rng, port = random.Random(n), PORTS[n % 2]
        while time.monotonic() < end:
            trap, day = f"{site}/traps/{rng.choice(traps)}", rng.choice(days)
            path, body = f"{trap}/checks", check_body(day, MOTH, rng.randrange(30))
            if has_others and rng.random() < 0.3:
                timed(log, "PATCH", trap, {"set_on": f"2026-05-{rng.randint(20, 31)}"}, port)
            if has_others and rng.random() < 0.3:
                path = f"{site}/treatments"
                body = {"treated_on": day, "product": "Spinosad", "species_ids": [MOTH], "days_protected": 3}

            saved = timed(log, "POST", path, body, port)
            if "id" in saved:
                timed(log, "DELETE", f"{path}/{saved['id']}", None, port)

    with ThreadPoolExecutor(6) as pool:
        list(pool.map(client, range(6)))

    assert set(outcomes(log)) <= {(201, None), (200, None), (409, "already_checked")}, outcomes(log)

    # A deadlock costs a second. A busy machine may hold up one request for as long, but not many.
    slowest_in_100 = statistics.quantiles([seconds for _, _, seconds in log], n=100)[-1]
    assert slowest_in_100 < 1, (len(log), slowest_in_100)

    assert call("GET", f"/checks?site_id={site_id}")["items"] == []
    assert call("GET", f"{site}/treatments")["items"] == []
    assert not call("GET", site)["is_flagged"]


try:
    for port in PORTS:
        start(port)
    assert call("POST", "/species", {"name": "Codling moth", "threshold": 2})["id"] == MOTH
    record_and_withdraw_at_once(has_others=False)
    record_and_withdraw_at_once(has_others=True)
finally:
    kill_all()

#!/usr/bin/env python3
# Runs two copies of the built server on one database, and gives them the largest input.
import collections
import datetime
import statistics
import threading
import time
import unicodedata
from concurrent.futures import ThreadPoolExecutor

from service import PORTS, add_counts, call, check_body, kill_all, run_sql, send, start, without_rules

MAX_TRAPS, MAX_SPECIES, MAX_COUNT = 2000, 100, 1_000_000
MANY_SITES, MANY_CHECKS, MANY_TREATMENTS = 2000, 1000, 3650


def june(day):
    return f"2026-06-{day:02}"


def treatment_body(day, species, days_protected):
    return {"treated_on": day, "product": "é" * 100, "species_ids": species,
            "days_protected": days_protected}


def untreated(site):
    shown = call("GET", f"/sites/{site}")
    return shown["traps_untreated"], shown["needs_treatment"]


def standing(site):
    shown = call("GET", f"/sites/{site}")
    return shown["traps_over"], shown["is_flagged"]


def race_two_copies(moth):
    """Both copies are sent every check at once, in no order of dates."""
    site = call("POST", "/sites", {"name": "Raced", "trigger_level": 4})["id"]
    traps = [
        call("POST", f"/sites/{site}/traps", {"label": label, "set_on": "2026-06-01"})["id"]
        for label in "ABCD"
    ]

    # 3 moths are over the threshold only if the nights are as few as they end up.
    requests = [
        ("POST", f"/sites/{site}/traps/{trap}/checks", check_body(june(day), [moth], 3), port)
        for trap in traps for day in (11, 5, 9, 3, 7) for port in PORTS
    ]
    with ThreadPoolExecutor(8) as pool:
        statuses = collections.Counter(pool.map(lambda request: send(*request)[0], requests))
    assert statuses == {201: 20, 409: 20}, statuses

    kill_all()
    start(PORTS[0])
    checks = call("GET", f"/checks?site_id={site}")["items"]
    assert [check["nights"] for check in checks] == [2] * 20, checks
    assert standing(site) == (4, True)


def fill_largest_site(species):
    """A site has all the traps that it can, and each check counts all the species that it can."""
    site = call("POST", "/sites", {"name": "Largest", "trigger_level": MAX_TRAPS})["id"]
    run_sql(f"""
        insert into trap (site_id, label, set_on, is_over_threshold, is_retired)
        select {site}, n::text, '2026-06-01', false, false from generate_series(2, {MAX_TRAPS}) n;
        insert into trap_check (site_id, trap_id, checked_on, nights, lure_replaced, recorded_by)
        select site_id, id, '2026-06-02', 1, false, 1 from trap where site_id = {site};
        {add_counts(f"select trap_check.id, species.id, 1 from trap_check, species where site_id = {site}")}
        """)

    traps = f"/sites/{site}/traps"
    last = call("POST", traps, {"label": "é" * 100, "set_on": "2026-06-01"})["id"]
    assert send("POST", traps, {"label": "more", "set_on": "2026-06-01"})[1]["code"] == "too_many_traps"

    checks = f"{traps}/{last}/checks"
    assert send("POST", checks, check_body(june(2), species + [add_species("Extra")], 1))[0] == 400
    recorded = call("POST", checks, check_body(june(2), species, MAX_COUNT))
    assert [catch["per_trap_night"] for catch in recorded["catches"]] == [MAX_COUNT] * MAX_SPECIES
    assert standing(site) == (1, False)

    call("PATCH", f"/species/{species[-1]}", {"threshold": 0.999})
    assert standing(site) == (MAX_TRAPS, True)

    page = call("GET", f"/checks?species_id={species[-1]}")["items"]
    assert [len(check["catches"]) for check in page] == [MAX_SPECIES] * 100

    assert call("DELETE", f"{checks}/{recorded['id']}") == {
        "is_site_flagged": False, "site_needs_treatment": False}
    assert standing(site) == (MAX_TRAPS - 1, False)
    assert call("POST", checks, check_body(june(2), species, 1))["is_site_flagged"]
    return site


def treat_largest_site(site, species):
    """Every trap has an alarm for every species, and one treatment answers them all."""
    # This moves no flag, since each trap with a catch is over threshold already.
    run_sql(without_rules(["species"], "update species set threshold = 0.999"))

    def pests():
        page = call("GET", f"/sites/{site}/pests")["items"]
        return [(pest["traps_over"], pest["traps_untreated"]) for pest in page]

    treatments = f"/sites/{site}/treatments"
    assert send("POST", treatments, treatment_body(june(2), species + [species[-1] + 1], 0))[0] == 400
    recorded = call("POST", treatments, treatment_body(june(2), species[::-1], 365))
    assert recorded["species_ids"] == species and untreated(site) == (0, False)
    assert pests() == [(MAX_TRAPS, 0)] * MAX_SPECIES

    assert call("DELETE", f"{treatments}/{recorded['id']}") == {"site_needs_treatment": True}
    assert untreated(site) == standing(site) == (MAX_TRAPS, True)


def correct_at_largest_site(site):
    """Every trap has the longest label, and one's first check is given the most nights that it can."""
    run_sql(f"update trap set label = repeat('É', 95) || lpad(id::text, 5, '0') where site_id = {site}")
    first, second = call("GET", f"/sites/{site}/traps?limit=2")["items"]
    path = f"/sites/{site}/traps/{first['id']}"
    assert send("PATCH", path, {"label": second["label"].lower()})[1]["code"] == "label_taken"

    correction = {"label": "É" * 100, "set_on": "2000-01-01"}
    assert call("PATCH", path, correction) == {**first, **correction, "is_over_threshold": False}
    assert untreated(site) == standing(site) == (MAX_TRAPS - 1, False)
    assert call("PATCH", path, {"set_on": "2026-06-01"})["is_over_threshold"]
    assert untreated(site) == standing(site) == (MAX_TRAPS, True)


def fill_with_labels(stem):
    """A site's last ten traps are added, and one corrected, when each label is the stem and 4 digits."""
    site = call("POST", "/sites", {"name": "Long labels", "trigger_level": 1})["id"]
    traps = f"/sites/{site}/traps"
    first = call("POST", traps, {"label": "Row 5", "set_on": "2026-06-01"})["id"]
    run_sql(f"""
        insert into trap (site_id, label, set_on, is_over_threshold, is_retired)
        select {site}, '{stem}' || lpad(n::text, 4, '0'), '2026-06-01', false, false
        from generate_series(1, {MAX_TRAPS - 11}) n""")

    for n in range(MAX_TRAPS - 10, MAX_TRAPS):
        call("POST", traps, {"label": f"{stem}{n}", "set_on": "2026-06-01"})
    call("PATCH", f"{traps}/{first}", {"label": stem + stem[:4]})
    assert send("PATCH", f"{traps}/{first}", {"label": f"{stem}1999"})[1]["code"] == "label_taken"


def costliest_characters():
    """Returns one of each size that normalizing and folding case can make a character grow to."""
    by_size = {}
    for code in range(0x80, 0x20000):
        character = chr(code)
        if unicodedata.category(character)[0] in "LMS":
            grown = unicodedata.normalize("NFD", character.casefold())
            by_size[len(grown), len(grown.encode())] = character
    return [character for (characters, _), character in by_size.items() if characters >= 3]


def compare_names_with_time_to_spare():
    """Each route that compares names is given four times as many as a site can have, as a stand-in
    for a machine that's four times slower. The species are as an older build stored them."""
    costly = costliest_characters()
    for stem in [character * 95 for character in costly] + [("".join(costly) * 95)[:95]]:
        site = call("POST", "/sites", {"name": stem, "trigger_level": 1})["id"]
        traps = f"/sites/{site}/traps"
        first = call("POST", traps, {"label": stem, "set_on": "2026-06-01"})["id"]
        run_sql(f"""
            insert into trap (site_id, label, set_on, is_over_threshold, is_retired)
            select {site}, '{stem}' || n, '2026-06-01', false, false
            from generate_series(1, {4 * MAX_TRAPS}) n""")
        call("PATCH", f"{traps}/{first}", {"label": stem + "new"})

        run_sql(without_rules(["species"], f"""
            update species set has_old_key = false;
            insert into species (name, name_key, threshold)
            select label, id, 1 from trap where site_id = {site} and id <> {first}"""))
        add_species(stem + "new")


def check_after_long_history(species):
    """A trap has years of checks that each count all that they can, and an alarm from its first."""
    site = call("POST", "/sites", {"name": "Oldest", "trigger_level": 1})["id"]
    trap = call("POST", f"/sites/{site}/traps", {"label": "A", "set_on": "2020-01-01"})["id"]
    checks = f"/sites/{site}/traps/{trap}/checks"
    call("POST", checks, check_body("2020-01-02", species[:1], MAX_COUNT))
    others = f"""
        select trap_check.id, species.id, 0 from trap_check, species
        where trap_id = {trap} and checked_on > '2020-01-02'
          and species.id between {species[1]} and {species[-1]}"""
    run_sql(f"""
        insert into trap_check (site_id, trap_id, checked_on, nights, lure_replaced, recorded_by)
        select {site}, {trap}, date '2020-01-02' + n, 1, false, 1 from generate_series(1, {MANY_CHECKS}) n;
        {add_counts(others)}
        """)

    assert call("POST", checks, check_body(june(1), species[1:], 0))["is_site_flagged"]
    cleared = call("POST", checks, check_body(june(2), species, 0))
    assert not cleared["is_site_flagged"]
    assert call("DELETE", f"{checks}/{cleared['id']}")["is_site_flagged"]

    call("PATCH", f"/sites/{site}/traps/{trap}", {"set_on": "2019-12-31"})
    first = call("GET", f"/checks?trap_id={trap}&to=2020-01-02")["items"][0]
    assert first["catches"][0]["per_trap_night"] == MAX_COUNT / 2


def check_after_years_of_treatments(species):
    """A site that was treated daily for ten years takes checks about as fast as one that never was."""
    sites = [call("POST", "/sites", {"name": name, "trigger_level": 1})["id"] for name in "AB"]
    traps = [
        call("POST", f"/sites/{site}/traps", {"label": "A", "set_on": "2020-01-01"})["id"]
        for site in sites
    ]
    run_sql(f"""
        with added as (
          insert into treatment (site_id, treated_on, product, days_protected, protected_until, recorded_by)
          select {sites[0]}, date '2026-01-01' - n, 'Spinosad', 0, date '2026-01-01' - n, 1
          from generate_series(1, {MANY_TREATMENTS}) n returning *)
        insert into treated_species
        select id, unnest(array{species[1:]}), site_id, protected_until from added;
        analyze treatment, treated_species""")

    # The first species was never treated, and the others' alarms have years of treatments on each side.
    seconds = [[], []]
    for n in range(1, 31):
        day = str(datetime.date(2020, 1, 1) + datetime.timedelta(n))
        body = check_body(day, species, 5)
        for site, trap, taken in zip(sites, traps, seconds):
            began = time.monotonic()
            assert call("POST", f"/sites/{site}/traps/{trap}/checks", body)["site_needs_treatment"]
            taken.append(time.monotonic() - began)

    treated, never = map(statistics.median, seconds)
    assert treated < 2 * never, (treated, never)
    assert not call("POST", f"/sites/{sites[0]}/treatments", treatment_body(june(1), species, 0))["site_needs_treatment"]
    assert len(call("GET", f"/sites/{sites[0]}/treatments")["items"]) == 100


def change_threshold_while_busy():
    """A new threshold flags every one of many sites, while two crews go on sending checks."""
    beetle = add_species("Beetle")
    first, last = 1000, 1000 + MANY_SITES - 1
    run_sql(f"""
        insert into site (id, name, trigger_level) select n, n, 5 from generate_series({first}, {last}) n;
        insert into trap (id, site_id, label, set_on, is_over_threshold, is_retired)
        select 10 * id + n, id, n, '2026-06-01', false, false
        from site, generate_series(1, 5) n where id >= {first};
        alter sequence site_id_seq restart {last + 1};
        alter sequence trap_id_seq restart {10 * (last + 1)};
        insert into trap_check (site_id, trap_id, checked_on, nights, lure_replaced, recorded_by)
        select site_id, id, '2026-06-02', 1, false, 1 from trap where site_id >= {first};
        {add_counts(f"select id, {beetle}, 1 from trap_check where site_id >= {first}")}
        """)

    is_done = threading.Event()

    def crew(trap):
        for site in range(last, first, -1):
            call("POST", f"/sites/{site}/traps/{10 * site + trap}/checks", check_body(june(3), [beetle], 1))
            if is_done.wait(0.1):
                return

    with ThreadPoolExecutor(2) as pool:
        crews = [pool.submit(crew, trap) for trap in (1, 2)]
        try:
            call("PATCH", f"/species/{beetle}", {"threshold": 0.5})
        finally:
            is_done.set()
        for each in crews:
            each.result()

    assert call("GET", "/sites?is_flagged=false")["items"] == []


def add_species(name):
    return call("POST", "/species", {"name": name, "threshold": 1})["id"]


try:
    for port in PORTS:
        start(port)
    all_species = [add_species(f"Species {n}") for n in range(MAX_SPECIES)]
    race_two_copies(all_species[0])
    largest = fill_largest_site(all_species)
    treat_largest_site(largest, all_species)
    correct_at_largest_site(largest)
    change_threshold_while_busy()
    check_after_long_history(all_species)
    check_after_years_of_treatments(all_species[:10])
    for character in "\U0001d160\u1f82":
        fill_with_labels(character * 96)
    compare_names_with_time_to_spare()
finally:
    kill_all()

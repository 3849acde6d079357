# Pest trap monitoring

This HTTP service tells pest-control crews and orchard managers which of their sites need to be treated, and for which pest. Managers set up the species, sites and traps. Technicians record what they find in each trap, and what they spray, at the sites that they're assigned to. The data is kept in Postgres.

## How it decides

- A **check** is one visit to a trap, with a count of each species. Its **catch per trap-night** is a count divided by the nights since the trap's previous check, or since the trap was set.
- Each species has a **threshold**, which is the same at every site. A trap in use has an **alarm** for a species when its latest catch of that species is more than the threshold.
- Each site has a **trigger level**. It's **flagged** when at least that many of its traps have an alarm.
- A **treatment** lists some species, and protects its site for some days after its date. An alarm is **treated** if a treatment of that site lists its species, and the protection ends on or after the date of the alarm's check.
- A site **needs treatment** when the number of its traps with an untreated alarm reaches its trigger level. So a treatment can end that need, but the site stays flagged.

## Running it

You need Stet, and an empty database on Postgres 14 or later. The server creates its own tables. Put your database's address in the first line:

    export DATABASE_URL=postgres://user:password@localhost/traps
    export ADMIN_TOKEN=$(openssl rand -hex 16)
    stet build
    tmp/main &

It listens on 127.0.0.1:8080. ADMIN_TOKEN signs in the first manager, whose account is number 1.

## An example

Run these in the same bash shell, with curl 7.82 or later. The replies that matter are shown as comments. First wait for the server, and define a command that calls it as the manager:

    curl -s -o /dev/null --retry 5 --retry-connrefused 127.0.0.1:8080/healthz
    call() { curl -s -H "Authorization: Bearer $1" "127.0.0.1:8080$2" "${@:3}"; echo; }
    manager() { call "$ADMIN_TOKEN" "$@"; }

The manager adds a species, a site and a trap. Each gets the id 1.

    manager /species --json '{"name": "Codling moth", "threshold": 2}'
    manager /sites --json '{"name": "North orchard", "trigger_level": 1}'
    manager /sites/1/traps --json '{"label": "Row 4", "set_on": "2026-06-01"}'

The manager then adds Ann as a technician, gets her a token, and assigns her to the site. A token is only shown once.

    manager /accounts --json '{"name": "Ann", "role": "technician"}'
    # {"id":2}
    ANN_TOKEN=$(manager /accounts/2/token -X POST | cut -d '"' -f 4)  # from {"token":"..."}
    manager /sites/1/technicians/2 -X PUT
    ann() { call "$ANN_TOKEN" "$@"; }

Ann finds 10 moths after 4 nights. That's 2.5 a night, which is over the threshold, so the site is flagged and needs treatment.

    ann /sites/1/traps/1/checks --json '{"checked_on": "2026-06-05", "lure_replaced": false,
      "counts": [{"species_id": 1, "count": 10}]}'
    # {"id":1,"site_id":1,"trap_id":1,"checked_on":"2026-06-05","nights":4,
    #  "lure_replaced":false,"recorded_by":2,
    #  "catches":[{"species_id":1,"count":10,"per_trap_night":2.500,"is_over_threshold":true}],
    #  "is_site_flagged":true,"site_needs_treatment":true}

The manager can search for that check, and ask which sites need treatment, and for which pest.

    manager '/checks?site_id=1&species_id=1&from=2026-06-01&to=2026-06-30'
    manager '/sites?needs_treatment=true'
    # {"items":[{"id":1,"name":"North orchard","trigger_level":1,"traps_over":1,
    #  "is_flagged":true,"traps_untreated":1,"needs_treatment":true}]}
    manager /sites/1/pests
    # {"items":[{"species_id":1,"traps_over":1,"traps_untreated":1,
    #  "latest_alarm_on":"2026-06-05","protected_until":null}]}

Ann sprays the next day. That treats the alarm, and any other for moths up to June 20. The site is still flagged, but no longer needs treatment.

    ann /sites/1/treatments --json '{"treated_on": "2026-06-06", "product": "Spinosad",
      "species_ids": [1], "days_protected": 14}'
    # {"id":1,"site_id":1,"treated_on":"2026-06-06","product":"Spinosad","species_ids":[1],
    #  "days_protected":14,"protected_until":"2026-06-20","recorded_by":2,
    #  "site_needs_treatment":false}
    ann /sites/1
    # {"id":1,"name":"North orchard","trigger_level":1,"traps_over":1,
    #  "is_flagged":true,"traps_untreated":0,"needs_treatment":false}

## Routes

A manager may use every route. A technician may use those marked *, and only for the sites they're assigned to. NOTES.md has the finer rules, such as which refusal comes first.

| Route | What it takes or does |
|-|-|
| `GET`, `POST /accounts` | `name`, and a `role` of `technician` or `manager` |
| `POST /accounts/:id/token` | Gives the account a bearer token, and ends its last one. Account 1 gets 409 |
| `GET`*, `POST /species` | `name`, and a `threshold` in insects per trap-night |
| `PATCH /species/:id` | `threshold` |
| `GET`*, `POST /sites` | `name` and `trigger_level`. The list takes `is_flagged` and `needs_treatment`, as `true` or `false` |
| `GET`*, `PATCH /sites/:id` | Shows `traps_over`, `is_flagged`, `traps_untreated` and `needs_treatment`. Changes `name` or `trigger_level` |
| `GET /sites/:id/technicians` | Lists who is assigned |
| `PUT`, `DELETE /sites/:id/technicians/:account_id` | Assigns or unassigns a technician |
| `GET`*, `POST /sites/:id/traps` | `label` and `set_on` |
| `PATCH /sites/:id/traps/:trap_id` | Corrects `label`, `set_on` or both, at a trap in use. Its first check then counts from the new date, and the flags follow |
| `POST /sites/:id/traps/:trap_id/retire` | Takes a trap out of use |
| `POST /sites/:id/traps/:trap_id/checks`* | `checked_on`, `counts` and `lure_replaced`. Shows `is_site_flagged` and `site_needs_treatment` |
| `DELETE /sites/:id/traps/:trap_id/checks/:check_id` | Withdraws a check, as if it had never been entered. Shows `is_site_flagged` and `site_needs_treatment` |
| `GET`*, `POST /sites/:id/treatments`* | `treated_on`, `product`, `species_ids` and `days_protected`. Shows `protected_until`, and once recorded, `site_needs_treatment`. The newest come first |
| `DELETE /sites/:id/treatments/:treatment_id` | Withdraws a treatment, as if it had never been entered. Shows `site_needs_treatment` |
| `GET /sites/:id/pests`* | Each species that has an alarm, with its `traps_over`, `traps_untreated`, `latest_alarm_on` and `protected_until` |
| `GET /checks`* | Any of `site_id`, `trap_id`, `species_id`, `from` and `to`. The newest come first |

A list has up to 100 `items`, or `?limit=`. Pass its `next` as `?after=` for the following page. A query key that a list doesn't take, or a filter with no value, gets 400, with that key as the error's `field`. To retry a write safely, send it with an `idempotency-key` header. `GET /healthz` needs no token. It doesn't test the database, so it answers 200 even while that's away.

## Keeping it running

Set HOST or PORT to listen elsewhere. HOSTS lists the names that the server answers to. To replace ADMIN_TOKEN, change the setting and restart every copy of the server, since the old token works at any that hasn't restarted.

Several copies can share a database. Each uses up to 16 connections, or as many as SQL_POOL says. With fewer than 13, lists may have to wait while a threshold is changed.

Stop every older copy before you upgrade. The new one brings the stored flags up to date before it serves, and an older one can't record checks properly after that, or start again.

Restoring a backup brings back any token that has been replaced since it was taken. So replace those again before you let anyone in.

## Limits

- A site has one flag for all species, and it doesn't expire. To clear a species' alarm, record a check that lists it, even with a count of 0.
- Every check counts as emptying the trap, even one that counts nothing or only replaces a lure. The next check's nights run from it.
- While a treatment protects, it answers even a huge catch. So a slip in `days_protected`, such as 140 for 14, can keep a site from needing treatment for months. The site is still flagged.
- An alarm that's treated stays so when the protection ends. It takes a catch with a later date for the site to need treatment again.
- The date that a trap was set has to stay before its first check. To move it further, withdraw that check first.
- A retired trap takes no checks, even late ones, and its checks can't be withdrawn. Nor can it be corrected.
- Sites have no time zones, so a check can often be dated tomorrow. Its counts then stand in place of today's, until a manager withdraws it.
- A date that's recorded can't be before 2000, or in the future. Any other slip in a year is accepted.
- Species' names and traps' labels are compared without regard to case, invisible characters, or the kind and number of spaces between words. Letters that look alike across alphabets, such as a Latin and a Cyrillic o, still differ.
- Dates and names that an older build stored stay as they are, even if they'd now be refused, or two now count as the same.
- Changes wait while a threshold is changed, which takes about 10 s if 100,000 traps cross it. NOTES.md has the measured times.
- A site can have 2,000 traps, including retired ones.
- Managers are trusted. Each sees every site, and can get a token for any account but the admin's. To end someone's access, replace their token and throw the new one away. When a manager leaves, replace every token that they may have handed out.
- Ids are in order across all sites, so their gaps tell a technician how many sites, traps, checks and treatments there are elsewhere.

## What's proved, and what's only tested

A proof can't see what a SQL statement does. So each starts from the rows that the database returned, and stops at the values that are saved or sent. None is about requests that arrive at once. `stet prove` checks the proofs, and `stet test --scripts` runs the tests.

**Proved**
- A check has exactly the nights since its trap's previous check, or since the trap was set, and is refused if there are none. A late entry, a withdrawal or a corrected date neither loses a night nor counts one twice.
- A check shows its own counts and no other's. Each catch is its count divided by those nights, to the nearest thousandth, and is marked exactly when it's over threshold.
- Whether a trap has an alarm or an untreated one, and whether a site is flagged or needs treatment, are worked out as "How it decides" says. Finding the latest counts and the end of a protection is only tested.
- No change loses a trap, brings back a retired one, or gives two of a site's traps in use the same label. Two that an older build stored may stay so. Which labels count as the same is only tested.
- Only a correction moves the date that a trap was set. It sets just the label or date that it's given, and changes no other trap.
- A technician with a current token is let into a site exactly when it's found among their assignments, and as their own account. Nobody is let in until a test that their token hasn't been replaced has passed. That test itself, signing in, and keeping to the site's rows afterward are only tested.

**Checked on each call**
- A list of sites or a search fails if its page has a site that the technician isn't assigned to. It's proved that neither returns a page which hasn't passed that check.

**Checked by the compiler**
- Only those two routes use the SQL for all of a technician's sites.
- Changing a site's traps or flags takes a manager, except in the code that reassesses alarms at the site that the caller was let into. Only the saving of a new threshold uses the functions that give direct write access to flags.
- No route for treatments uses the functions that give write access to checks and counts.

**Checked by the database at each commit,** whoever sends it
- No trap has two checks on one date, and each check has the right nights, and at least one.
- Whether each site is flagged, and whether it needs treatment, agree with its traps' latest counts, the thresholds and its treatments. So nothing can be saved without the flag that it changes.
- A treatment's `protected_until` is its date plus its days.

**Only tested**
- Each route finds the right rows, takes each step that it should, and saves the answer. What's recorded, withdrawn, corrected, listed and searched is compared with a plain model, and so is the list of pests.
- A new threshold finds the traps that cross it, and saves their flags. The database checks the result, as above.
- Only managers set things up, and only an account's newest token works. No list, cursor or refusal tells a technician about another site, apart from the gaps in ids. What timing gives away isn't tested.
- Bad dates, names, query keys and other input are refused.
- Changes that arrive at once take turns, and a crash or a retry saves none in part or twice. Two traps can't get one label that way, though the database would let a row that's written by hand repeat one.
- An upgrade repairs the stored flags, and what an older build stored can still be used.
- The server copes with the largest allowed site, years of checks and treatments, and a new threshold for 20,000 traps while checks keep coming. slow/thresholds.py, which is run by hand, tries 100,000.

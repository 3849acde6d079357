# Pest trap monitoring

An HTTP service on Postgres. Technicians record checks of pest traps, and it works out each catch per trap-night, and flags a site for treatment when enough of its traps are over threshold. They record treatments too, and it shows which sites still need one, and for which pest. NOTES.md has the rules that SPEC.md leaves open.

## Running it

Build it with `stet build`, which writes tmp/main. It needs Postgres 14 or later, and creates its own tables.

    export DATABASE_URL=postgres://user:password@localhost/traps
    export ADMIN_TOKEN=$(openssl rand -hex 16)
    tmp/main &

It listens on 127.0.0.1:8080, unless you set HOST or PORT. HOSTS lists the names that it answers to. ADMIN_TOKEN signs in the first manager, whose account is number 1. To replace that token, change the setting and restart.

Each copy uses up to 16 connections, or SQL_POOL. With fewer than 13, lists may have to wait while a threshold is changed.

Restoring a backup brings back any token that has been replaced since it was taken. So replace those again before you let anyone in.

Stop every older copy before you upgrade. The new one brings the stored flags up to date before it serves, and an older one can't record checks properly after that, or start again.

    call() { curl -s "127.0.0.1:8080$1" -H "Authorization: Bearer $ADMIN_TOKEN" "${@:2}"; echo; }
    call /species --json '{"name": "Codling moth", "threshold": 2}'
    call /sites --json '{"name": "North orchard", "trigger_level": 1}'
    call /sites/1/traps --json '{"label": "Row 4", "set_on": "2026-06-01"}'
    call /sites/1/traps/1/checks --json '{"checked_on": "2026-06-05", "lure_replaced": false,
      "counts": [{"species_id": 1, "count": 10}]}'
    call '/sites?is_flagged=true'
    call '/checks?site_id=1&species_id=1&from=2026-06-01&to=2026-06-30'
    call '/sites?needs_treatment=true'
    call /sites/1/pests
    call /sites/1/treatments --json '{"treated_on": "2026-06-06", "product": "Spinosad",
      "species_ids": [1], "days_protected": 14}'

That check is of 10 moths in 4 nights, so its reply has a `per_trap_night` of 2.500, and `is_site_flagged` is true. The treatment answers that catch, and any other of moths up to June 20. So the site is still flagged, but `site_needs_treatment` is false.

## Routes

A manager may use every route. A technician may use those marked *, and only for the sites they're assigned to.

| Route | What it takes or does |
|-|-|
| `GET`, `POST /accounts` | `name`, and a `role` of `technician` or `manager` |
| `POST /accounts/:id/token` | Gives the account a bearer token, and ends its last one. Account 1 gets 409 |
| `GET`*, `POST /species` | `name`, and a `threshold` in insects per trap-night |
| `PATCH /species/:id` | `threshold` |
| `GET`*, `POST /sites` | `name` and `trigger_level`. The list takes `is_flagged` and `needs_treatment`, as `true` or `false` |
| `GET`*, `PATCH /sites/:id` | Shows `traps_over`, `is_flagged`, `traps_untreated` and `needs_treatment`. Changes `name` or `trigger_level` |
| `GET /sites/:id/technicians` | Lists who is assigned |
| `PUT`, `DELETE /sites/:id/technicians/:account_id` | Assigns or unassigns a technician |
| `GET`*, `POST /sites/:id/traps` | `label` and `set_on` |
| `PATCH /sites/:id/traps/:trap_id` | Corrects `label`, `set_on` or both, at a trap in use. Its first check then counts from the new date, and the flags follow |
| `POST /sites/:id/traps/:trap_id/retire` | Takes a trap out of use |
| `POST /sites/:id/traps/:trap_id/checks`* | `checked_on`, `counts` and `lure_replaced`. Shows `is_site_flagged` and `site_needs_treatment` |
| `DELETE /sites/:id/traps/:trap_id/checks/:check_id` | Withdraws a check, as if it had never been entered. Shows `is_site_flagged` and `site_needs_treatment` |
| `GET`*, `POST /sites/:id/treatments`* | `treated_on`, `product`, `species_ids` and `days_protected`. Shows `protected_until`, and once recorded, `site_needs_treatment`. The newest come first |
| `DELETE /sites/:id/treatments/:treatment_id` | Withdraws a treatment, as if it had never been entered. Shows `site_needs_treatment` |
| `GET /sites/:id/pests`* | Each species that has an alarm, with its `traps_over`, `traps_untreated`, `latest_alarm_on` and `protected_until` |
| `GET /checks`* | Any of `site_id`, `trap_id`, `species_id`, `from` and `to`. The newest come first |

A list has up to 100 `items`, or `?limit=`. Pass its `next` as `?after=` for the following page. A query key that a list doesn't take, or a filter with no value, gets 400, with that key as the error's `field`. To retry a write safely, send it with an `idempotency-key` header. `GET /healthz` needs no token. It doesn't test the database, so it answers 200 even while that's away.

## Limits

- A site has one flag for all species, and it doesn't expire. To clear a species' alarm, record a check that lists it, even with a count of 0.
- Every check counts as emptying the trap, even one that counts nothing or only replaces a lure. The next check's nights run from it.
- While a treatment protects, it answers even a huge catch. So a slip in `days_protected`, such as 140 for 14, can keep a site from needing treatment for months. The site is still flagged.
- An alarm that's treated stays so when the protection ends. It takes a catch with a later date for the site to need treatment again.
- The date that a trap was set has to stay before its first check. To move it further, withdraw that check first.
- A retired trap takes no checks, even late ones, and its checks can't be withdrawn. Nor can it be corrected.
- Sites have no time zones, so a check can often be dated tomorrow. Its counts then stand in place of today's, until a manager withdraws it.
- A date that's recorded can't be before 2000, or in the future. Any other slip in a year is accepted.
- Species' names and traps' labels are compared without regard to case, invisible characters, or the kind and number of spaces between words. Letters that look alike across alphabets, such as a Latin and a Cyrillic o, still differ.
- Dates and names that an older build stored stay as they are, even if they'd now be refused, or two now count as the same.
- Changes wait while a threshold is changed, which takes about 10 s if 100,000 traps cross it. NOTES.md has the measured times.
- A site can have 2,000 traps, including retired ones.
- Managers are trusted. Each sees every site, and can get a token for any account but the admin's. To end someone's access, replace their token and throw the new one away. When a manager leaves, replace every token that they may have handed out.
- Ids are in order across all sites, so their gaps tell a technician how many sites, traps, checks and treatments there are elsewhere.

## What's proved, and what isn't

A proof can't see what a SQL statement does. So each one starts from the rows that the database returned, and stops at the values that are saved, or written as JSON. For the most part, it isn't proved that a route finds the right rows, passes on what was sent, calls each step that it should, or saves the answer. Nor is anything proved about requests that arrive at once. Those are tested, and the database checks the rules that are listed for it below.

**Proved**

Nights and catches:
- A check's nights run from its trap's previous check, or from the date that the trap was set if there's none. It's refused as too early exactly when that leaves it no nights.
- A late entry neither loses a night nor counts one twice. When a check is withdrawn, the next one takes over its nights.
- When the date that a trap was set is corrected, its first check gets exactly the nights since the new date. If that leaves none, the correction is refused.
- Each catch in a reply is its count divided by that check's nights, to the nearest thousandth. A check shows all of its own counts and no other's, and marks exactly those that are over threshold.

Alarms and flags:
- A trap has an alarm for a species when its latest count of it, divided by that check's nights, is more than the threshold. It's over threshold exactly when it has an alarm. A count of zero never raises one.
- An alarm is untreated exactly when the site has never been treated for that species, or the protection ended before the date of the alarm's check.
- A site is flagged exactly when the number of its traps in use that are over threshold reaches its trigger level. It needs treatment exactly when the number with an untreated alarm does.
- Working out a trap's alarms changes no other trap. Working out a site's flags changes none of its traps, nor its name or trigger level.

Traps:
- No change loses a trap or brings back a retired one. Only a correction moves the date that a trap was set.
- No change gives two of a site's traps in use the same label, though two that an older build stored may stay so. Which labels count as the same is only tested.
- A correction sets the label or date that it's given, and keeps whichever is left out. It changes no other trap. A label is refused as taken exactly when another of the site's traps in use has it. Refusing bad values and retired traps is only tested.

Access:
- A technician with a current token is let into a site exactly when it's found among their assignments, and is let in as their own account. They have to be let in to see the site, its traps, treatments or pests, or to record a check or a treatment there. Signing in, and keeping to that site's rows afterward, are only tested.
- Nobody is let in until a check that their token hasn't been replaced has passed. The check itself, and that it's in the request's own transaction, are only tested. ADMIN_TOKEN always passes it, so an old one works until every copy of the server has been restarted with the new one.

**Checked on each call**
- A list of sites or a search fails if its page has a site that the technician isn't assigned to. It's proved that neither returns a page which hasn't passed that check.

**Checked by the compiler**
- Only those two routes use the SQL for all of a technician's sites.
- Changing a site's traps or flags takes a manager, except to reassess traps at the site that the caller was let into. Only src/flags.stet can update either.
- No route for treatments uses the functions that give write access to checks and counts.

**Checked by the database at each commit,** whoever sends it
- No trap has two checks on one date.
- Each check has the nights since its trap's previous check, or since the trap was set, and at least one. That includes when a check is deleted, or that date is moved.
- Each site's flag agrees with the thresholds and its traps' latest count of each species. So a check can't be saved without the flag that it changes, or clear the alarm of a species that it doesn't list.
- Whether each site needs treatment agrees with those counts, the thresholds and its treatments. So nothing that changes it can be saved without it.
- A treatment's `protected_until` is its date plus its days.

**Only tested**
- What a manager and two technicians can record, withdraw, correct, list and search at two sites agrees with a plain model, as assignments and settings change. That includes treatments, and the list of pests, which is worked out in SQL.
- No list, cursor or refusal tells a technician anything about another site. Gaps in ids do tell how many rows there are elsewhere, and timing isn't tested.
- Every list refuses a query key that it doesn't take, and a filter with no value.
- Only managers set things up, bad input is refused, and only an account's newest token works.
- A trap whose checks were withdrawn shows what it would if they had never been entered. So does a site whose treatment was.
- Which dates and names are refused, and which names count as the same, for every route and every Unicode character. What an older build stored can still be read and used.
- Changes that arrive at once take turns, and none has to be run again. Those that wait for a new threshold are saved, and reading goes on.
- A new threshold finds the traps that cross it, and saves the flags that have changed. The database checks the result, as above.
- Two traps can't get one label from requests that arrive at once. The database doesn't check labels, so a row that's written by hand can repeat one.
- Checks, treatments, withdrawals and corrections that arrive at once, crashes and retries, an upgrade's repair of stored flags, the largest allowed site, a trap with 1,000 checks, a site with ten years of daily treatments, the costliest labels at a full site, and a new threshold for 2,000 sites, or 20,000 traps, while checks keep coming. slow/thresholds.py, which is run by hand, does that for 100,000 traps.

# Pest trap monitoring

An HTTP service on Postgres. Technicians record checks of pest traps, and it works out each catch per trap-night, and flags a site for treatment when enough of its traps are over threshold. NOTES.md has the rules that SPEC.md leaves open.

## Running it

Build it with `stet build`, which writes tmp/main. It needs Postgres 14 or later, and creates its own tables.

    export DATABASE_URL=postgres://user:password@localhost/traps
    export ADMIN_TOKEN=$(openssl rand -hex 16)
    tmp/main &

It listens on 127.0.0.1:8080, unless you set HOST or PORT. HOSTS lists the names that it answers to. ADMIN_TOKEN signs in the first manager.

    call() { curl -s "127.0.0.1:8080$1" -H "Authorization: Bearer $ADMIN_TOKEN" "${@:2}"; echo; }
    call /species --json '{"name": "Codling moth", "threshold": 2}'
    call /sites --json '{"name": "North orchard", "trigger_level": 1}'
    call /sites/1/traps --json '{"label": "Row 4", "set_on": "2026-06-01"}'
    call /sites/1/traps/1/checks --json '{"checked_on": "2026-06-05", "lure_replaced": false,
      "counts": [{"species_id": 1, "count": 10}]}'
    call '/sites?is_flagged=true'
    call '/checks?site_id=1&species_id=1&from=2026-06-01&to=2026-06-30'

That check is of 10 moths in 4 nights, so its reply has a `per_trap_night` of 2.500, and `is_site_flagged` is true.

## Routes

A manager may use every route. A technician may use those marked *, and only for the sites they're assigned to.

| Route | What it takes or does |
|-|-|
| `GET`, `POST /accounts` | `name`, and a `role` of `technician` or `manager` |
| `POST /accounts/:id/token` | Gives the account a bearer token, and ends its last one |
| `GET`*, `POST /species` | `name`, and a `threshold` in insects per trap-night |
| `PATCH /species/:id` | `threshold` |
| `GET`*, `POST /sites` | `name` and `trigger_level`. The list takes `?is_flagged=` |
| `GET`*, `PATCH /sites/:id` | Shows `traps_over` and `is_flagged`. Changes `name` or `trigger_level` |
| `GET /sites/:id/technicians` | Lists who is assigned |
| `PUT`, `DELETE /sites/:id/technicians/:account_id` | Assigns or unassigns a technician |
| `GET`*, `POST /sites/:id/traps` | `label` and `set_on` |
| `POST /sites/:id/traps/:trap_id/retire` | Takes a trap out of use |
| `POST /sites/:id/traps/:trap_id/checks`* | `checked_on`, `counts` and `lure_replaced` |
| `GET /checks`* | Any of `site_id`, `trap_id`, `species_id`, `from` and `to`. The newest come first |

A list has up to 100 `items`, or `?limit=`. Pass its `next` as `?after=` for the following page. To retry a write safely, send it with an `idempotency-key` header. `GET /healthz` needs no token.

## What's proved, and what isn't

**Proved**
- Given the dates on either side of a check, it's accepted exactly when it's at least one night after the previous check, or after the trap was set, and it gets exactly those nights. A late entry neither loses a night nor counts one twice.
- The catch that's worked out from a count and its nights is right to the nearest thousandth.
- Given the counts of its latest check, a trap is over threshold exactly when some count divided by the nights is more than that species' threshold. A count of zero never is.
- After a change to a site's traps or trigger level, it's flagged exactly when the number of its traps that are in use and over threshold reaches that level.

Finding those dates and counts, and saving the answers, isn't proved.

**Checked by the database at each commit**
- No trap has two checks on one date.
- A check that's added or changed has the nights since its trap's previous check, and at least one.
- Each site's flag agrees with its traps' latest checks and the thresholds, so a check can't be saved without the flag that it changes.

**Only tested**
- A technician reaches only their own sites, and only managers set things up.
- Searches, the contents of replies, and refusals of bad input.
- Checks that arrive at once, crashes and retries, and the largest allowed site.

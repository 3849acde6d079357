// The traps at a site.
import error
import json { Json }
import maps
import sql { Row }
import time { Date }
import server/db { Page, Tx }
import server/http { Created }
import server/row
import server/row_ids { Id }
import server/verbs { Verbs }
import ./access { AtSite, Login, Manager, Traps }
import ./alarms
import ./calendar
import ./checks
import ./flags
import ./lists { KnownKeys, NoFilter, Paging }
import ./names { Name }

pub fn add_routes(edit router: http.Router<Login>) {
  router.query("GET /sites/:site_id/traps", list_traps)
  router.with(names.compares_many, group => {
    group.change("POST /sites/:site_id/traps", add_trap)
    group.change("PATCH /sites/:site_id/traps/:trap_id", correct_trap)
  })

  router.change("POST /sites/:site_id/traps/:trap_id/retire", retire_trap)
}

data ShownTrap is Json, Row {
  id: Id<Traps>,
  label: Text,
  set_on: Date,
  is_over_threshold: Bool,
  is_retired: Bool,
}

fn list_traps(
  at: AtSite,
  edit tx: Tx,
  keys: KnownKeys<NoFilter>,
  paging: Paging,
) -> Page<ShownTrap> {
  tx.page<ShownTrap>(at.traps(), "id", keys.page(paging))
}

data NewTrap is Json { label: Name, set_on: Date }

fn add_trap(manager: Manager, edit tx: Tx, site_id: Int, new: NewTrap) -> Created<ShownTrap> {
  calendar.refuse_impossible("set_on", new.set_on)
  at = manager.at_site(edit tx, site_id)
  saved = flags.update(manager, at, edit tx, group => {
    if group.traps.size >= flags.max_traps {
      fail error.conflict("The site has as many traps as it can.", code: "too_many_traps")
    }

    group.refuse_taken(new.label, own_id: none)
    maps.add(edit group.traps, flags.Trap { label: new.label, set_on: new.set_on })
  })

  Created(row.required(tx.find<ShownTrap>(at.traps(), maps.last_key(saved.traps))))
}

// A field that's left out stays as it is.
data Correction { label: Name?, set_on: Date? }
Correction is Json { null_is_none = false }

fn correct_trap(
  manager: Manager,
  edit tx: Tx,
  site_id: Int,
  trap_id: Int,
  body: http.Later<Correction>,
) -> ShownTrap {
  at = manager.at_site(edit tx, site_id)
  stored = checks.find_trap_in_use(edit tx, at, trap_id)
  correction = body.read()
  if correction.set_on is some(day) { calendar.refuse_impossible("set_on", day) }

  flags.correct(manager, at, edit tx, trap_id, correction.label, correction.set_on)

  if correction.set_on is some(set_on) and checks.first_date(edit tx, at, stored) is some(day) {
    checks.recount_first(edit tx, at, stored, day, set_on)
    _ = alarms.reassess_trap(at, edit tx, trap_id, [])
  }

  row.required(tx.find<ShownTrap>(at.traps(), trap_id))
}

// A trap that's been taken down keeps its checks, but no longer counts toward the flag.
fn retire_trap(manager: Manager, edit tx: Tx, site_id: Int, trap_id: Int) {
  at = manager.at_site(edit tx, site_id)
  _ = flags.update(manager, at, edit tx, group => {
    edit trap = group.traps.get(trap_id) else fail error.not_found()
    trap.is_retired = true
  })
}

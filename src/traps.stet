// The traps at a site.
import error
import json { Json }
import maps
import sql { Row }
import time { Date }
import server/db { Page, Tx }
import server/http { Created }
import server/row
import server/row_ids { Id }
import server/verbs { Verbs }
import ./access { AtSite, Login, Manager, Traps }
import ./calendar
import ./checks
import ./flags
import ./lists { KnownKeys, NoFilter, Paging }
import ./names { Name }

pub fn add_routes(edit router: http.Router<Login>) {
  router.query("GET /sites/:site_id/traps", list_traps)
  router.change("POST /sites/:site_id/traps", add_trap)
  router.change("PATCH /sites/:site_id/traps/:trap_id", correct_trap)
  router.change("POST /sites/:site_id/traps/:trap_id/retire", retire_trap)
}

data ShownTrap is Json, Row {
  id: Id<Traps>,
  label: Text,
  set_on: Date,
  is_over_threshold: Bool,
  is_retired: Bool,
}

fn list_traps(
  at: AtSite,
  edit tx: Tx,
  keys: KnownKeys<NoFilter>,
  paging: Paging,
) -> Page<ShownTrap> {
  tx.page<ShownTrap>(at.traps(), "id", keys.page(paging))
}

data NewTrap is Json { label: Name, set_on: Date }

fn add_trap(manager: Manager, edit tx: Tx, site_id: Int, new: NewTrap) -> Created<ShownTrap> {
  calendar.refuse_future("set_on", new.set_on)
  saved = flags.update(manager, edit tx, site_id, group => {
    if group.traps.size >= flags.max_traps {
      fail error.conflict("The site has as many traps as it can.", code: "too_many_traps")
    }

    refuse_taken(group, new.label, own_id: none)
    maps.add(edit group.traps, flags.Trap { label: new.label, set_on: new.set_on })
  })

  Created(row.required(tx.find<ShownTrap>(access.all_traps(manager), maps.last_key(saved.traps))))
}

// Fails with 409 if a trap in use has this label, other than the one that it's for.
fn refuse_taken(group: flags.SiteWithTraps, label: Str, own_id: Int?) {
  is_taken = group.traps.any((id, trap) => {
    own_id != id and not trap.is_retired and names.are_same(trap.label, label)
  })

  if is_taken {
    fail error.conflict("A trap at the site has that label already.", code: "label_taken")
  }
}

data Details is Json, Row { label: Name }

fn correct_trap(
  manager: Manager,
  edit tx: Tx,
  site_id: Int,
  trap_id: Int,
  patch: http.Patch<Details>,
) -> ShownTrap {
  at = manager.at_site(site_id)
  _ = checks.find_trap_in_use(edit tx, at, trap_id)
  details = patch.applied_to(
    row.required(tx.one<Details>("select label from {at.traps()} where id = {trap_id}"))
  )
  _ = flags.update(manager, edit tx, site_id, group => {
    refuse_taken(group, details.label, own_id: trap_id)
    edit trap = group.traps.get(trap_id) else panic("it was just found at this site")
    trap.label = details.label
  })

  row.required(tx.find<ShownTrap>(at.traps(), trap_id))
}

// A trap that's been taken down keeps its checks, but no longer counts toward the flag.
fn retire_trap(manager: Manager, edit tx: Tx, site_id: Int, trap_id: Int) {
  _ = flags.update(manager, edit tx, site_id, group => {
    edit trap = group.traps.get(trap_id) else fail error.not_found()
    trap.is_retired = true
  })
}

// A site's traps: listing, finding, adding, correcting and retiring them.
import error
import json { Json }
import maps
import sql { Row }
import time { Date }
import server/db { Page, Tx }
import server/http { Created }
import server/row
import server/row_ids { Id }
import server/verbs { Verbs }
import ./access { AtSite, Login, Manager, Traps }
import ./calendar
import ./checks
import ./flags { SiteWithTraps, Trap }
import ./lists { KnownKeys, NoFilter, Paging }
import ./names { Name }

pub fn add_routes(edit router: http.Router<Login>) {
  router.query("GET /sites/:site_id/traps", list_traps)
  router.with(names.compares_many, group => {
    group.change("POST /sites/:site_id/traps", add_trap)
    group.change("PATCH /sites/:site_id/traps/:trap_id", correct_trap)
  })

  router.change("POST /sites/:site_id/traps/:trap_id/retire", retire_trap)
}

data ShownTrap is Json, Row {
  id: Id<Traps>,
  label: Text,
  set_on: Date,
  is_over_threshold: Bool,
  is_retired: Bool,
}

fn list_traps(
  at: AtSite,
  edit tx: Tx,
  keys: KnownKeys<NoFilter>,
  paging: Paging,
) -> Page<ShownTrap> {
  tx.page<ShownTrap>(at.traps(), "id", keys.page(paging))
}

pub data FoundTrap is Row { id: Int, set_on: Date, is_retired: Bool }

// Fails with 404 unless the trap is of this site, and with 409 if it's retired.
pub fn find_in_use(edit tx: Tx, at: AtSite, trap_id: Int) -> FoundTrap {
  trap = error.found(tx.find<FoundTrap>(at.traps(), trap_id))
  if trap.is_retired {
    fail error.conflict("The trap has been retired.", code: "trap_retired")
  }

  trap
}

// ## Adding

// Fails with 409 if a trap in use has this label, other than the one that it's for.
fn refuse_taken(group: SiteWithTraps, label: Str, own_id: Int?) {
  wanted = names.key(label)
  is_taken = group.traps.any((id, trap) => {
    own_id != id and not trap.is_retired and names.key(trap.label) == wanted
  })

  if is_taken {
    fail error.conflict("A trap at the site has that label already.", code: "label_taken")
  }
}

data NewTrap is Json { label: Name, set_on: Date }

fn add_trap(manager: Manager, edit tx: Tx, site_id: Int, new: NewTrap) -> Created<ShownTrap> {
  calendar.refuse_impossible("set_on", new.set_on)
  at = manager.at_site(edit tx, site_id)
  saved = flags.update(manager, at, edit tx, group => {
    if group.traps.size >= flags.max_traps {
      fail error.conflict("The site has as many traps as it can.", code: "too_many_traps")
    }

    refuse_taken(group, new.label, own_id: none)
    maps.add(edit group.traps, Trap { label: new.label, set_on: new.set_on })
  })

  Created(row.required(tx.find<ShownTrap>(at.traps(), maps.last_key(saved.traps))))
}

// ## Correcting

// A field that's left out stays as it is.
data Correction { label: Name?, set_on: Date? }
Correction is Json { null_is_none = false }

fn correct_trap(
  manager: Manager,
  edit tx: Tx,
  site_id: Int,
  trap_id: Int,
  body: http.Later<Correction>,
) -> ShownTrap {
  at = manager.at_site(edit tx, site_id)
  trap = find_in_use(edit tx, at, trap_id)
  correction = body.read()
  if correction.set_on is some(day) { calendar.refuse_impossible("set_on", day) }

  _ = flags.update_with_dates(manager, at, edit tx, group => {
    correct(edit group, trap_id, correction.label, correction.set_on)
  })

  if correction.set_on is some(day) { checks.recount_first(edit tx, at, trap, day) }
  row.required(tx.find<ShownTrap>(at.traps(), trap_id))
}

fn correct(edit group: SiteWithTraps, trap_id: Int, label: Str?, set_on: Date?) {
  // The trap gets the fields that were sent, and keeps the rest.
  claim if succeeds and (old group).traps.get(trap_id) is some(was) {
    group.traps.get(trap_id) is some(now)
      and now == Trap { ..was, label: label else was.label, set_on: set_on else was.set_on }
  }

  // No other trap changes, and nor does the site.
  claim every id: Int {
    id == trap_id or group.traps.get(id) == (old group).traps.get(id)
  }

  claim group.site == (old group).site

  // It's refused exactly when another trap in use has the label.
  claim fails
    == (label is some(wanted) and any id, other in (old group).traps {
      id != trap_id and not other.is_retired and names.are_same(other.label, wanted)
    })

  if label is some(wanted) { refuse_taken(group, wanted, own_id: trap_id) }

  edit trap = group.traps.get(trap_id) else panic("the caller found the trap at this site")
  if label is some(wanted) { trap.label = wanted }
  if set_on is some(day) { trap.set_on = day }
}

// ## Retiring

// A trap that's been taken down keeps its checks, but no longer counts toward the flag.
fn retire_trap(manager: Manager, edit tx: Tx, site_id: Int, trap_id: Int) {
  at = manager.at_site(edit tx, site_id)
  _ = flags.update(manager, at, edit tx, group => {
    edit trap = group.traps.get(trap_id) else fail error.not_found()
    trap.is_retired = true
  })
}

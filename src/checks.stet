// Recording a check.
import error
import format
import json { Json }
import sql { Row }
import time { Date }
import server/db { Tx }
import server/http { Created }
import server/row
import server/verbs { Verbs }
import ./access { AtSite }
import ./calendar
import ./catch_rate { Count, Nights }
import ./catches { Check, CheckWithCatches }
import ./flags

pub fn add_routes(edit router: http.Router<Text>) {
  router.change("POST /sites/:site_id/traps/:trap_id/checks", record_check)
}

data SpeciesCount is Json, Row { species_id: Int, count: Count }
type SpeciesCounts = List<SpeciesCount> where it.size <= 100

data NewCheck is Json { checked_on: Date, counts: SpeciesCounts, lure_replaced: Bool }

// `is_site_flagged` is as this check left it.
data Recorded is Json { check: format.Flat<CheckWithCatches>, is_site_flagged: Bool }

fn record_check(at: AtSite, edit tx: Tx, trap_id: Int, new: NewCheck) -> Created<Recorded> {
  trap = find_trap_in_use(edit tx, at, trap_id)
  calendar.refuse_future("checked_on", new.checked_on)
  refuse_bad_species(edit tx, new.counts)

  previous = tx.one<Date>("""
    select checked_on from {at.checks()} where trap_id = {trap_id} order by checked_on desc limit 1
    """)
  nights = catch_rate.nights_between(previous else trap.set_on, new.checked_on)
    else fail error.conflict("The trap was set or checked on that date, or later.")

  check = insert_check(edit tx, at, trap_id, new, nights)
  site = flags.reassess(edit tx, at.site_id, [trap_id])

  shown = catches.add_to(edit tx, [check], at.counts().read_only())[0]
  Created(Recorded { check: format.Flat(shown), is_site_flagged: site.is_flagged })
}

data StoredTrap is Row { id: Int, set_on: Date, is_retired: Bool }

fn find_trap_in_use(edit tx: Tx, at: AtSite, trap_id: Int) -> StoredTrap {
  trap = error.found(tx.find<StoredTrap>(at.traps(), trap_id))
  if trap.is_retired {
    fail error.conflict("The trap has been retired.", code: "trap_retired")
  }

  trap
}

fn refuse_bad_species(edit tx: Tx, counts: [SpeciesCount]) {
  ids = counts.map(count => count.species_id)
  if Set.of(ids).size < ids.size {
    fail error.bad_request("A species is counted twice.", code: "repeated_species")
  }

  known = tx.all<Int>("select id from {access.species()} where id = any({ids})")
  if known.size < ids.size {
    fail error.bad_request("There's no such species.", code: "unknown_species")
  }
}

fn insert_check(edit tx: Tx, at: AtSite, trap_id: Int, new: NewCheck, nights: Nights) -> Check {
  check = row.required(tx.execute_one<Check>("""
    insert into {at.checks()} (site_id, trap_id, checked_on, nights, lure_replaced, recorded_by)
    values ({at.site_id}, {trap_id}, {new.checked_on}, {nights}, {new.lure_replaced}, {at.account_id})
    returning *
    """))
  _ = tx.insert_all(at.counts().under_parent(check.id), new.counts)
  check
}

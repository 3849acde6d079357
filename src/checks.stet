// Recording a check.
import error
import format
import json { Json }
import sql { Row }
import time { Date }
import server/db { Tx }
import server/http { Created }
import server/row
import server/verbs { Verbs }
import ./access { AtSite, Login }
import ./calendar
import ./catch_rate { Count, Nights }
import ./catches { Check, CheckWithCatches }
import ./flags
import ./intervals

pub fn add_routes(edit router: http.Router<Login>) {
  router.change("POST /sites/:site_id/traps/:trap_id/checks", record_check)
}

data SpeciesCount is Json, Row { species_id: Int, count: Count }
type SpeciesCounts = List<SpeciesCount> where it.size <= 100

data NewCheck is Json { checked_on: Date, counts: SpeciesCounts, lure_replaced: Bool }

// `is_site_flagged` is as this check left it.
data Recorded is Json { check: format.Flat<CheckWithCatches>, is_site_flagged: Bool }

fn record_check(at: AtSite, edit tx: Tx, trap_id: Int, new: NewCheck) -> Created<Recorded> {
  // The reply shows the check as it was saved, and the flag as it was saved after that.
  claim if succeeds {
    last insert_check returned saved and result.value.check.value.check.value == saved
  }

  claim before flags.reassess_trap { insert_check returned _ }
  claim if succeeds {
    last flags.reassess_trap returned saved and result.value.is_site_flagged == saved.is_flagged
  }

  trap = find_trap_in_use(edit tx, at, trap_id)
  calendar.refuse_future("checked_on", new.checked_on)
  refuse_bad_species(edit tx, new.counts)

  nights = make_room(edit tx, at, trap, new.checked_on)
  check = insert_check(edit tx, at, trap_id, new, nights)
  site = flags.reassess_trap(at, edit tx, trap_id, new.counts.map(count => count.species_id))

  shown = catches.add_to(edit tx, [check], at.counts().read_only())[0]
  Created(Recorded { check: format.Flat(shown), is_site_flagged: site.is_flagged })
}

data StoredTrap is Row { id: Int, set_on: Date, is_retired: Bool }

fn find_trap_in_use(edit tx: Tx, at: AtSite, trap_id: Int) -> StoredTrap {
  trap = error.found(tx.find<StoredTrap>(at.traps(), trap_id))
  if trap.is_retired {
    fail error.conflict("The trap has been retired.", code: "trap_retired")
  }

  trap
}

fn refuse_bad_species(edit tx: Tx, counts: [SpeciesCount]) {
  ids = counts.map(count => count.species_id)
  if Set.of(ids).size < ids.size {
    fail error.bad_request("A species is counted twice.", code: "repeated_species")
  }

  known = tx.all<Int>("select id from {access.species()} where id = any({ids})")
  if known.size < ids.size {
    fail error.bad_request("There's no such species.", code: "unknown_species")
  }
}

// Returns the nights that a check on this date has, and takes them from the check after it, if any.
fn make_room(edit tx: Tx, at: AtSite, trap: StoredTrap, day: Date) -> Nights {
  checks = at.checks().where("trap_id = {trap.id}")
  around = intervals.Neighbors {
    set_on: trap.set_on,
    previous: tx.one<Date>(
      "select checked_on from {checks} where checked_on <= {day} order by checked_on desc limit 1"
    ),
    next: tx.one<Date>(
      "select checked_on from {checks} where checked_on > {day} order by checked_on limit 1"
    ),
  }

  split = intervals.split(around, day) catch refusal { fail conflict_for(refusal) }
  if split.next_nights is some(nights) {
    tx.must_change("update {checks} set nights = {nights} where checked_on = {around.next}")
  }

  split.nights
}

fn conflict_for(refusal: intervals.Refusal) -> error.Error {
  match refusal {
    :not_yet_set =>
      error.conflict("A check has to be after the date its trap was set.", code: "not_yet_set")
    :already_checked =>
      error.conflict("The trap has a check on that date already.", code: "already_checked")
  }
}

fn insert_check(edit tx: Tx, at: AtSite, trap_id: Int, new: NewCheck, nights: Nights) -> Check {
  check = row.required(tx.execute_one<Check>("""
    insert into {at.checks()} (site_id, trap_id, checked_on, nights, lure_replaced, recorded_by)
    values ({at.site_id}, {trap_id}, {new.checked_on}, {nights}, {new.lure_replaced}, {at.account_id})
    returning *
    """))
  _ = tx.insert_all(at.counts().under_parent(check.id), new.counts)
  check
}

// Recording a check, withdrawing one, and keeping their nights right.
import error
import format
import json { Json }
import sql { Row }
import time { Date }
import server/db { Tx }
import server/http { Created }
import server/row
import server/verbs { Verbs }
import ./access { AtSite, Login, Manager }
import ./alarms
import ./calendar
import ./catch_rate { Count, Nights }
import ./catches { Check, CheckWithCatches }
import ./intervals
import ./species
import ./traps { FoundTrap }

pub fn add_routes(edit router: http.Router<Login>) {
  router.change("POST /sites/:site_id/traps/:trap_id/checks", record_check)
  router.change("DELETE /sites/:site_id/traps/:trap_id/checks/:check_id", withdraw_check)
}

data SpeciesCount is Json, Row { species_id: Int, count: Count }
type SpeciesCounts = List<SpeciesCount> where it.size <= 100

data NewCheck is Json { checked_on: Date, counts: SpeciesCounts, lure_replaced: Bool }

// The site's flags are as this check left them.
data Recorded is Json {
  check: format.Flat<CheckWithCatches>,
  is_site_flagged: Bool,
  site_needs_treatment: Bool,
}

fn record_check(at: AtSite, edit tx: Tx, trap_id: Int, new: NewCheck) -> Created<Recorded> {
  // The reply shows the check as it was saved, and the flags as they were saved after that.
  claim if succeeds {
    last insert_check returned saved and result.value.check.value.check.value == saved
  }

  claim before alarms.reassess_trap { insert_check returned _ }
  claim if succeeds {
    last alarms.reassess_trap returned saved
      and result.value.is_site_flagged == saved.is_flagged
      and result.value.site_needs_treatment == saved.needs_treatment
  }

  trap = traps.find_in_use(edit tx, at, trap_id)
  calendar.refuse_impossible("checked_on", new.checked_on)
  species_ids = new.counts.map(count => count.species_id)
  species.refuse_repeated_or_unknown(edit tx, species_ids, "A species is counted twice.")

  nights = make_room(edit tx, at, trap, new.checked_on)
  check = insert_check(edit tx, at, trap_id, new, nights)
  site = alarms.reassess_trap(at, edit tx, trap_id, species_ids)

  shown = catches.add_to(edit tx, [check], at.counts().read_only())[0]
  Created(Recorded {
    check: format.Flat(shown),
    is_site_flagged: site.is_flagged,
    site_needs_treatment: site.needs_treatment,
  })
}

fn neighbors(edit tx: Tx, at: AtSite, trap: FoundTrap, day: Date) -> intervals.Neighbors {
  checks = at.checks().where("trap_id = {trap.id}")
  intervals.Neighbors {
    set_on: trap.set_on,
    previous: tx.one<Date>(
      "select checked_on from {checks} where checked_on <= {day} order by checked_on desc limit 1"
    ),
    next: tx.one<Date>(
      "select checked_on from {checks} where checked_on > {day} order by checked_on limit 1"
    ),
  }
}

fn set_nights(edit tx: Tx, at: AtSite, trap: FoundTrap, day: Date?, nights: Nights) {
  tx.must_change(
    "update {at.checks()} set nights = {nights} where trap_id = {trap.id} and checked_on = {day}"
  )
}

// Returns the nights that a check on this date has, and takes them from the check after it, if any.
fn make_room(edit tx: Tx, at: AtSite, trap: FoundTrap, day: Date) -> Nights {
  around = neighbors(edit tx, at, trap, day)
  split = intervals.split(around, day) catch refusal { fail conflict_for(refusal) }
  if split.next_nights is some(nights) { set_nights(edit tx, at, trap, around.next, nights) }
  split.nights
}

fn conflict_for(refusal: intervals.Refusal) -> error.Error {
  match refusal {
    :not_yet_set =>
      error.conflict("A check has to be after the date its trap was set.", code: "not_yet_set")
    :already_checked =>
      error.conflict("The trap has a check on that date already.", code: "already_checked")
  }
}

fn insert_check(edit tx: Tx, at: AtSite, trap_id: Int, new: NewCheck, nights: Nights) -> Check {
  check = row.required(tx.execute_one<Check>("""
    insert into {at.checks()} (site_id, trap_id, checked_on, nights, lure_replaced, recorded_by)
    values ({at.site_id}, {trap_id}, {new.checked_on}, {nights}, {new.lure_replaced}, {at.account_id})
    returning *
    """))
  _ = tx.insert_all(at.counts().under_parent(check.id.value), new.counts)
  check
}

// ## Withdrawing

// The site's flags are as the withdrawal left them.
data Withdrawn is Json { is_site_flagged: Bool, site_needs_treatment: Bool }

fn withdraw_check(
  manager: Manager,
  edit tx: Tx,
  site_id: Int,
  trap_id: Int,
  check_id: Int,
) -> Withdrawn {
  // The reply shows the flags as they were saved once the check had gone, and its nights had moved.
  claim before close_gap { delete_check returned _ }
  claim before alarms.reassess_trap { close_gap returned _ }
  claim if succeeds {
    last alarms.reassess_trap returned saved
      and result.is_site_flagged == saved.is_flagged
      and result.site_needs_treatment == saved.needs_treatment
  }

  at = manager.at_site(edit tx, site_id)
  check = error.found(tx.find<Check>(at.checks().where("trap_id = {trap_id}"), check_id))
  trap = traps.find_in_use(edit tx, at, trap_id)

  species_ids = delete_check(edit tx, at, check_id)
  close_gap(edit tx, at, trap, check.checked_on)
  site = alarms.reassess_trap(at, edit tx, trap_id, species_ids)
  Withdrawn { is_site_flagged: site.is_flagged, site_needs_treatment: site.needs_treatment }
}

// Returns the species that it listed.
fn delete_check(edit tx: Tx, at: AtSite, check_id: Int) -> List<Int> {
  listed = tx.execute_all<Int>(
    "delete from {at.counts()} where check_id = {check_id} returning species_id"
  )
  tx.must_change("delete from {at.checks()} where id = {check_id}")
  listed
}

// Gives the nights of the check that was on this date to the one after it, if any.
fn close_gap(edit tx: Tx, at: AtSite, trap: FoundTrap, day: Date) {
  around = neighbors(edit tx, at, trap, day)
  if intervals.join(around) is some(nights) { set_nights(edit tx, at, trap, around.next, nights) }
}

// ## Moving the date that a trap was set

// Call this once the date that the trap was set has been moved to `set_on`. Its first check, if it
// has one, then counts from that date, and its alarms and the site's flags follow.
pub fn recount_first(edit tx: Tx, at: AtSite, trap: FoundTrap, set_on: Date) {
  first_day = tx.one<Date>(
    "select checked_on from {at.checks()} where trap_id = {trap.id} order by checked_on limit 1"
  )
  if first_day is some(day) {
    count_from(edit tx, at, trap, day, set_on)
    _ = alarms.reassess_trap(at, edit tx, trap.id, species_ids: [])
  }
}

// Has the check on `day` count its nights from `set_on`. Fails with 409 if that would leave it
// none.
fn count_from(edit tx: Tx, at: AtSite, trap: FoundTrap, day: Date, set_on: Date) {
  // It gets exactly the nights since that date, and is never left with none.
  claim before set_nights(_, _, of, on, nights) {
    of == trap and on == day and nights == day.day_number() - set_on.day_number()
  }

  claim succeeds == set_nights returned _
  claim set_nights called == (set_on.day_number() < day.day_number())

  nights = catch_rate.nights_between(set_on, day) else fail conflict_for(:not_yet_set)
  set_nights(edit tx, at, trap, day, nights)
}

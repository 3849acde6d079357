// A trap has an alarm for each species whose latest count there is over threshold. This works out
// whether a trap has any, and whether any is untreated.
import server/db { Tx }
import ./access { AtSite, LatestCount }
import ./catch_rate
import ./flags { Site, SiteWithTraps, Trap }

fn is_alarm(found: LatestCount) -> Bool {
  catch_rate.is_over(found.count, found.nights, found.threshold)
}

// A spray answers the catches before it, and those made while it protects.
fn is_treated(found: LatestCount) -> Bool {
  found.protected_until is some(last_day) and last_day >= found.checked_on
}

// An alarm is untreated if its species has no protection at the site, or that ended before its
// date.
spec fn is_untreated_alarm(found: LatestCount) -> Bool {
  found.count * 1000 > found.threshold.units * found.nights
    and (found.protected_until is not some(last_day)
      or last_day.day_number() < found.checked_on.day_number())
}

fn assess_trap(edit trap: Trap, latest: [LatestCount]) {
  // A trap is over threshold exactly when its catch of some species is.
  claim trap.is_over_threshold
    == any found in latest { found.count * 1000 > found.threshold.units * found.nights }
  claim trap.has_untreated_alarm == any found in latest { is_untreated_alarm(found) }

  // Nobody is sent to spray for a trap that isn't over threshold, and a spray for one pest never
  // hides another that has had none.
  claim if trap.has_untreated_alarm { trap.is_over_threshold }
  claim every found in latest {
    if is_alarm(found) and found.protected_until is none { trap.has_untreated_alarm }
  }

  claim trap == Trap {
    ..old trap,
    is_over_threshold: trap.is_over_threshold,
    has_untreated_alarm: trap.has_untreated_alarm,
  }

  trap.is_over_threshold = latest.any(found => is_alarm(found))
  trap.has_untreated_alarm = latest.any(found => is_alarm(found) and not is_treated(found))
}

// `latest` has these traps' latest count of each species, in any order.
pub fn assess(edit group: SiteWithTraps, trap_ids: [Int], latest: [LatestCount]) {
  // Each of them is judged by its own counts, and not by another trap's.
  claim every id in trap_ids {
    group.traps.get(id) is some(trap)
      and trap.is_over_threshold == any found in latest {
        found.trap_id == id and found.count * 1000 > found.threshold.units * found.nights
      }
  }

  claim every id in trap_ids {
    group.traps.get(id) is some(trap)
      and trap.has_untreated_alarm
        == any found in latest { found.trap_id == id and is_untreated_alarm(found) }
  }

  // Nothing else changes.
  claim group.site == (old group).site
  claim every id: Int {
    trap_ids.has(id) or group.traps.get(id) == (old group).traps.get(id)
  }

  claim every id: Int {
    if (old group).traps.get(id) is some(was) {
      group.traps.get(id) is some(now)
        and now == Trap {
          ..was,
          is_over_threshold: now.is_over_threshold,
          has_untreated_alarm: now.has_untreated_alarm,
        }
    }
  }

  by_trap = latest.group_by(found => found.trap_id)
  for id in trap_ids {
    edit trap = group.traps.get(id) else panic("the caller found the trap at this site")
    assess_trap(edit trap, by_trap.get(id) else [])  // It may never have had a count.
  }
}

pub fn read_latest(edit tx: Tx, trap_ids: [Int]) -> List<LatestCount> {
  // A request is stopped if it goes 250 ms without a wait, as it could in reading a whole site's.
  var latest = List<LatestCount>()
  for ids in trap_ids.chunks(100) {
    latest.append(
      tx.all<LatestCount>("select * from {access.latest_counts()} where trap_id = any({ids})")
    )
  }

  latest
}

// Brings these traps, and so their site's flags, up to date with their latest counts, the
// thresholds and the treatments. Call it in the transaction that changed any of those.
fn reassess(at: AtSite, edit tx: Tx, trap_ids: [Int]) -> Site {
  latest = read_latest(edit tx, trap_ids)
  flags.save_change(at, edit tx, group => assess(edit group, trap_ids, latest)).site
}

// Reassesses a trap once a check that lists these species has been recorded or withdrawn. If only
// a check's nights have changed, there are no species to pass.
pub fn reassess_trap(at: AtSite, edit tx: Tx, trap_id: Int, species_ids: [Int]) -> Site {
  // A technician's check can only change the site that they were let into.
  claim before flags.save_change(changed, _, _) { changed.site_id == at.site_id }

  access.update_latest_counts(edit tx, trap_id, species_ids)
  reassess(at, edit tx, [trap_id])
}

// Reassesses the traps that are over threshold for any of these species, once a treatment that
// lists them has been recorded or withdrawn.
pub fn reassess_treated(at: AtSite, edit tx: Tx, species_ids: [Int]) -> Site {
  // A technician's treatment can only change the site that they were let into.
  claim before flags.save_change(changed, _, _) { changed.site_id == at.site_id }

  trap_ids = tx.all<Int>("""
    select distinct trap_id from {at.counts_over_threshold()} where species_id = any({species_ids})
    """)
  reassess(at, edit tx, trap_ids)
}

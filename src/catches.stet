// Reads checks' counts, and works out what they come to.
import format
import json { Json }
import sql { Row }
import time { Date }
import server/db { Tx }
import server/row_ids { Id }
import ./access { Checks, Counts }
import ./catch_rate { Count, Nights, Rate }

pub data Check is Json, Row {
  id: Id<Checks>,  // so that a retry isn't told of a check that has since been withdrawn
  site_id: Int,
  trap_id: Int,
  checked_on: Date,
  nights: Nights,
  lure_replaced: Bool,
  recorded_by: Int,
}

pub data Catch is Json {
  species_id: Int,
  count: Count,
  per_trap_night: Rate,
  is_over_threshold: Bool,
}

// Every reply that shows a catch has one of these, and only this module can make or change one.
pub type CheckWithCatches {
  pub readonly check: format.Flat<Check>,
  pub readonly catches: List<Catch>,
}
  // Each catch is the count beside it over this check's nights, to the nearest thousandth.
  claim every shown in @catches {
    nights = @check.value.nights
    -nights <= 2 * (shown.per_trap_night.units * nights - shown.count * 1000) <= nights
  }

pub CheckWithCatches is Json

data StoredCount is Row { check_id: Int, species_id: Int, count: Count, threshold: Rate }

fn StoredCount.over_nights(self, nights: Nights) -> Catch {
  Catch {
    species_id: @species_id,
    count: @count,
    per_trap_night: catch_rate.per_trap_night(@count, nights),
    is_over_threshold: catch_rate.is_over(@count, nights, @threshold),
  }
}

// Whether `shown` has all of this check's counts and no other's, each judged by this check's
// nights.
spec fn shows(shown: CheckWithCatches, check: Check, stored: [StoredCount]) -> Bool {
  own = stored.filter(count => count.check_id == check.id.value)
  shown.check.value == check
    and shown.catches.size == own.size
    and every i, found in shown.catches {
      found.species_id == own[i].species_id
        and found.count == own[i].count
        and found.is_over_threshold == (own[i].count * 1000 > own[i].threshold.units * check.nights)
    }
}

fn Check.with_catches(self, stored: [StoredCount]) -> CheckWithCatches {
  claim shows(result, self, stored)

  own = stored.filter(count => count.check_id == @id.value)
  CheckWithCatches {
    check: format.Flat(self),
    catches: own.map(count => count.over_nights(@nights)),
  }
}

fn read_counts(edit tx: Tx, checks: [Check], counts: sql.Rows<Counts>) -> List<StoredCount> {
  tx.all<StoredCount>("""
    select check_id, species_id, count, threshold
    from {counts} join {access.species()} on species.id = species_id
    where check_id = any({checks.map(check => check.id.value)}) order by species_id
    """)
}

// Returns the checks in the same order. `counts` has to include all of theirs.
pub fn add_to(edit tx: Tx, checks: [Check], counts: sql.Rows<Counts>) -> List<CheckWithCatches> {
  claim if succeeds {
    result.size == checks.size
      and last read_counts returned stored
      and every i, check in checks { shows(result[i], check, stored) }
  }

  stored = read_counts(edit tx, checks, counts)
  checks.map(check => check.with_catches(stored))
}

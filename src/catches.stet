// Reads checks' counts, and works out what they come to.
import format
import json { Json }
import sql { Row }
import time { Date }
import server/db { Tx }
import ./access { Counts }
import ./catch_rate { Count, Nights, Rate }

pub data Check is Json, Row {
  id: Int,
  site_id: Int,
  trap_id: Int,
  checked_on: Date,
  nights: Nights,
  lure_replaced: Bool,
  recorded_by: Int,
}

pub data Catch is Json {
  species_id: Int,
  count: Count,
  per_trap_night: Rate,
  is_over_threshold: Bool,
}

pub data CheckWithCatches is Json { check: format.Flat<Check>, catches: List<Catch> }

data StoredCount is Row { check_id: Int, species_id: Int, count: Count, threshold: Rate }

fn StoredCount.over_nights(self, nights: Nights) -> Catch {
  Catch {
    species_id: @species_id,
    count: @count,
    per_trap_night: catch_rate.per_trap_night(@count, nights),
    is_over_threshold: catch_rate.is_over(@count, nights, @threshold),
  }
}

// Returns the checks in the same order. `counts` has to include all of theirs.
pub fn add_to(edit tx: Tx, checks: [Check], counts: sql.Rows<Counts>) -> List<CheckWithCatches> {
  stored = tx.all<StoredCount>("""
    select check_id, species_id, count, threshold
    from {counts} join {access.species()} on species.id = species_id
    where check_id = any({checks.map(check => check.id)}) order by species_id
    """)

  checks.map(check => {
    own = stored.filter(count => count.check_id == check.id)
    CheckWithCatches {
      check: format.Flat(check),
      catches: own.map(count => count.over_nights(check.nights)),
    }
  })
}

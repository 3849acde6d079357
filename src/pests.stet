// Which species have an alarm at a site, and how many of those are still untreated.
import json { Json }
import sql { Row }
import time { Date }
import server/db { Page, Tx }
import server/http
import server/verbs { Verbs }
import ./access { AtSite, Login }
import ./lists { KnownKeys, NoFilter, Paging }

pub fn add_routes(edit router: http.Router<Login>) {
  router.query("GET /sites/:site_id/pests", list_pests)
}

data Pest is Row {
  species_id: Int,
  traps_over: Int,
  traps_untreated: Int,
  latest_alarm_on: Date,
  protected_until: Date?,
}

Pest is Json { writes_null = true }

fn list_pests(at: AtSite, edit tx: Tx, keys: KnownKeys<NoFilter>, paging: Paging) -> Page<Pest> {
  // All of a species' alarms at one site have the same protected_until.
  pests: sql.Rows<Pest> = """
    select species_id, count(*) as traps_over,
      count(*) filter (where (protected_until >= checked_on) is not true) as traps_untreated,
      max(checked_on) as latest_alarm_on, max(protected_until) as protected_until
    from {at.counts_over_threshold()}
    where trap_id in (select trap.id from {at.traps()} where not trap.is_retired)
    group by species_id
    """
  tx.page<Pest>(pests, "species_id", keys.page(paging))
}

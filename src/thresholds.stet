// Changing a species' threshold, which may move the flags of every site.
//
// Any other change is saved by `flags.save_change`, which sends a statement for each trap. Here
// that would take three times as long. So this file loads and saves many sites at once, and still
// has `flags.keep_rules` change each of them.
import error
import json { Json }
import sql { Row }
import server/db { Tx }
import server/http
import server/verbs { Verbs }
import ./access { Login, Manager }
import ./alarms
import ./catch_rate { Rate }
import ./flags { Site, SiteWithTraps, Trap }
import ./queue
import ./species { Species }
import ./turns

pub fn add_routes(edit router: http.Router<Login>) {
  router.with(http.Options { time_limit: queue.threshold_limit }, group => {
    group.change("PATCH /species/:species_id", change_threshold)
  })
}

data NewThreshold is Json { threshold: Rate }

fn change_threshold(manager: Manager, edit tx: Tx, species_id: Int, new: NewThreshold) -> Species {
  claim before reassess_species { turns.take_every_site returned _ }

  turns.take_every_site(edit tx)
  editable = access.editable_species(manager)
  before = error.found(tx.find<Species>(editable, species_id))
  after = Species { ..copy before, threshold: new.threshold }
  tx.save(editable, before, after)
  reassess_species(manager, edit tx, species_id, before.threshold)
  after
}

// `size` counts all of the site's traps, and not only these.
data TrapsOfSite is Row { site_id: Int, trap_ids: List<Int>, size: Int }

// Reassesses each trap whose latest catch of this species has crossed the threshold, now that it's
// no longer `previous`. It has to be the caller's turn at every site.
fn reassess_species(manager: Manager, edit tx: Tx, species_id: Int, previous: Rate) {
  crossed = tx.all<TrapsOfSite>("""
    select site_id, array_agg(trap_id) as trap_ids,
      (select count(*) from {access.all_traps(manager)} where trap.site_id = latest.site_id) as size
    from (select * from {access.latest_counts()}) latest
    where species_id = {species_id} and (count > threshold * nights) <> (count > {previous} * nights)
    group by site_id order by site_id
    """)
  for batch in batches(crossed) { reassess_together(manager, edit tx, batch) }
}

// No batch has more traps than the largest site, so none needs more memory or CPU time.
fn batches(sites: [TrapsOfSite]) -> List<List<TrapsOfSite>> {
  var full = List<List<TrapsOfSite>>(), batch = List<TrapsOfSite>(), size = 0
  for site in sites {
    if size + site.size > flags.max_traps {
      full.push(replace(edit batch, []))
      size = 0
    }

    batch.push(site)
    size += site.size
  }

  if not batch.is_empty() { full.push(batch) }
  full
}

data StoredSite is Row { id: Int, site: Site }
data StoredTrap is Row { id: Int, site_id: Int, trap: Trap }

fn reassess_together(manager: Manager, edit tx: Tx, batch: [TrapsOfSite]) {
  groups = load_sites(manager, edit tx, batch.map(site => site.site_id))
  latest = alarms.read_latest(edit tx, batch.flat_map(site => site.trap_ids))
    .group_by(found => found.site_id)

  var changed = ChangedFlags {}
  for site in batch {
    before = groups.get(site.site_id) else panic("no site is ever deleted")
    counts = latest.get(site.site_id) else panic("one of its counts has crossed the threshold")
    var after = copy before
    flags.keep_rules(edit after, group => alarms.assess(edit group, site.trap_ids, counts))
    changed.add(site.site_id, before, after)
  }

  changed.save(manager, edit tx)
}

fn load_sites(manager: Manager, edit tx: Tx, ids: [Int]) -> Map<Int, SiteWithTraps> {
  sites = tx.all<StoredSite>("select * from {access.all_sites(manager)} where id = any({ids})")
  var groups =
    Map.of(sites, stored => (stored.id, SiteWithTraps { site: stored.site, traps: Map() }))
  traps = tx.all<StoredTrap>("select * from {access.all_traps(manager)} where site_id = any({ids})")
  for stored in take traps {
    edit group = groups.get(stored.site_id) else panic("a trap's site exists")
    group.traps[stored.id] = stored.trap
  }

  groups
}

// The ids of the rows whose flags have changed, by their new values.
type ChangedFlags {
  sites: Map<(Int, Bool, Int, Bool), List<Int>> = Map(),
  traps: Map<(Bool, Bool), List<Int>> = Map(),
}

fn ChangedFlags.add(edit self, site_id: Int, before: SiteWithTraps, after: SiteWithTraps) {
  site = after.site
  if site != before.site {
    values = (site.traps_over, site.is_flagged, site.traps_untreated, site.needs_treatment)
    @sites.get_or_insert(values, []).push(site_id)
  }

  for id, trap in after.traps {
    if before.traps.get(id) != trap {
      @traps.get_or_insert((trap.is_over_threshold, trap.has_untreated_alarm), []).push(id)
    }
  }
}

// This is the only place that writes flags without `flags.save_change`.
fn ChangedFlags.save(self, manager: Manager, edit tx: Tx) {
  for (is_over, is_untreated), ids in @traps {
    tx.must_change("""
      update {access.trap_flags(manager)}
      set is_over_threshold = {is_over}, has_untreated_alarm = {is_untreated}
      where id = any({ids})
      """)
  }

  for (over, is_flagged, untreated, needs_treatment), ids in @sites {
    tx.must_change("""
      update {access.site_flags(manager)} set traps_over = {over}, is_flagged = {is_flagged},
        traps_untreated = {untreated}, needs_treatment = {needs_treatment}
      where id = any({ids})
      """)
  }
}

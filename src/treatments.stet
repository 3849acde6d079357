// A site's spray book: listing its treatments, recording one and withdrawing one.
import error
import format
import json { Json }
import sql { Row }
import time { Date }
import server/db { Page, Tx }
import server/http { Created }
import server/row
import server/row_ids { Id }
import server/verbs { Verbs }
import ./access { AtSite, Login, Manager, Treatments }
import ./alarms
import ./calendar
import ./lists { KnownKeys, NoFilter, Paging }
import ./names { Name }
import ./species

pub fn add_routes(edit router: http.Router<Login>) {
  // None of these routes can write a check or a count.
  claim never uses access.AtSite.checks
  claim never uses access.AtSite.counts
  claim never uses access.update_latest_counts

  router.query("GET /sites/:site_id/treatments", list_treatments)
  router.change("POST /sites/:site_id/treatments", record_treatment)
  router.change("DELETE /sites/:site_id/treatments/:treatment_id", withdraw_treatment)
}

data Treatment is Json, Row {
  id: Id<Treatments>,
  site_id: Int,
  treated_on: Date,
  product: Text,
  species_ids: List<Int>,
  days_protected: Int,
  protected_until: Date,
  recorded_by: Int,
}

fn treatments_at(at: AtSite) -> sql.Rows<Treatment> {
  """
    select treatment.*, array(
      select species_id from {at.treated_species()}
      where treatment_id = treatment.id order by species_id) as species_ids
    from {at.treatments()}
    """
}

fn list_treatments(
  at: AtSite,
  edit tx: Tx,
  keys: KnownKeys<NoFilter>,
  paging: Paging,
) -> Page<Treatment> {
  tx.page<Treatment>(treatments_at(at), "treated_on desc, id desc", keys.page(paging))
}

// ## Recording

type SpeciesIds = List<Int> where 1 <= it.size <= 100
type DaysProtected = Int where 0 <= it <= 365

data NewTreatment is Json {
  treated_on: Date,
  product: Name,
  species_ids: SpeciesIds,
  days_protected: DaysProtected,
}

// `site_needs_treatment` is as this treatment left it.
data Recorded is Json { treatment: format.Flat<Treatment>, site_needs_treatment: Bool }

fn record_treatment(at: AtSite, edit tx: Tx, new: NewTreatment) -> Created<Recorded> {
  // The reply shows whether the site needs treatment as that was saved, after the treatment was.
  claim before alarms.reassess_treated { insert_treatment returned _ }
  claim if succeeds {
    last alarms.reassess_treated returned saved
      and result.value.site_needs_treatment == saved.needs_treatment
  }

  calendar.refuse_impossible("treated_on", new.treated_on)
  species.refuse_repeated_or_unknown(edit tx, new.species_ids, "A species is listed twice.")

  id = insert_treatment(edit tx, at, new)
  site = alarms.reassess_treated(at, edit tx, new.species_ids)

  shown = row.required(tx.find<Treatment>(treatments_at(at), id))
  Created(Recorded { treatment: format.Flat(shown), site_needs_treatment: site.needs_treatment })
}

// Returns its id.
fn insert_treatment(edit tx: Tx, at: AtSite, new: NewTreatment) -> Int {
  protected_until =
    new.treated_on.plus_days(new.days_protected) else panic("it isn't in the future")
  id = row.required(tx.execute_one<Int>("""
    insert into {at.treatments()}
      (site_id, treated_on, product, days_protected, protected_until, recorded_by)
    values ({at.site_id}, {new.treated_on}, {new.product}, {new.days_protected}, {protected_until},
      {at.account_id})
    returning id
    """))

  tx.execute("""
    insert into {at.treated_species()} (treatment_id, species_id, site_id, protected_until)
    select {id}, unnest({new.species_ids}::bigint[]), {at.site_id}, {protected_until}::date
    """)
  id
}

// ## Withdrawing

// `site_needs_treatment` is as the withdrawal left it.
data Withdrawn is Json { site_needs_treatment: Bool }

fn withdraw_treatment(manager: Manager, edit tx: Tx, site_id: Int, treatment_id: Int) -> Withdrawn {
  // As for recording one, the reply shows what was saved once the treatment had gone.
  claim before alarms.reassess_treated { delete_treatment returned _ }
  claim if succeeds {
    last alarms.reassess_treated returned saved
      and result.site_needs_treatment == saved.needs_treatment
  }

  at = manager.at_site(edit tx, site_id)
  species_ids = delete_treatment(edit tx, at, treatment_id)
  site = alarms.reassess_treated(at, edit tx, species_ids)
  Withdrawn { site_needs_treatment: site.needs_treatment }
}

// Returns the species that it listed, whose rows the database deletes with it.
fn delete_treatment(edit tx: Tx, at: AtSite, id: Int) -> List<Int> {
  treatment = error.found(tx.find<Treatment>(treatments_at(at), id))
  tx.must_change("delete from {at.treatments()} where id = {id}")
  treatment.species_ids
}

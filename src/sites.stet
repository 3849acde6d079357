// Sites, and the technicians who are assigned to them.
import error
import json { Json }
import sql { Row }
import server/db { Page, Tx }
import server/http { Created }
import server/row
import server/row_ids { Id }
import server/verbs { Verbs }
import ./access { AtSite, Login, Manager, Role, Sites, User }
import ./accounts { Account }
import ./flags { TriggerLevel }
import ./lists { KnownKeys, NoFilter, Paging }
import ./names { Name }

pub fn add_routes(edit router: http.Router<Login>) {
  router.query("GET /sites", list_sites)
  router.change("POST /sites", add_site)
  router.query("GET /sites/:site_id", show_site)
  router.change("PATCH /sites/:site_id", change_site)
  router.query("GET /sites/:site_id/technicians", list_technicians)
  router.change("PUT /sites/:site_id/technicians/:account_id", assign)
  router.change("DELETE /sites/:site_id/technicians/:account_id", unassign)
}

data ShownSite is Json, Row {
  id: Id<Sites>,
  name: Text,
  trigger_level: Int,
  traps_over: Int,
  is_flagged: Bool,
  traps_untreated: Int,
  needs_treatment: Bool,
}

data SiteFilter is http.Query { is_flagged: Bool? = none, needs_treatment: Bool? = none }

fn list_sites(
  user: User,
  edit tx: Tx,
  keys: KnownKeys<SiteFilter>,
  filter: SiteFilter,
  paging: Paging,
) -> Page<ShownSite> {
  claim if succeeds {
    every site in result.items { access.may_see(user, site.id.value) }
  }

  var sites = access.visible_sites(user)
  if filter.is_flagged is some(is_flagged) { sites = sites.where("is_flagged = {is_flagged}") }
  if filter.needs_treatment is some(needs) { sites = sites.where("needs_treatment = {needs}") }
  page = tx.page<ShownSite>(sites, "id", keys.page(paging))
  access.confirm_visible(user, edit tx, page.items.map(site => site.id.value))
  page
}

fn show_site(at: AtSite, edit tx: Tx) -> ShownSite {
  row.required(tx.find<ShownSite>(at.site(), at.site_id))
}

data NewSite is Json { name: Name, trigger_level: TriggerLevel }

fn add_site(manager: Manager, edit tx: Tx, new: NewSite) -> Created<ShownSite> {
  id = access.insert_site(manager, edit tx, new.name, new.trigger_level)
  Created(row.required(tx.find<ShownSite>(access.all_sites(manager), id)))
}

// A field that's left out stays as it is, even if it couldn't be sent now.
data Changes { name: Name?, trigger_level: TriggerLevel? }
Changes is Json { null_is_none = false }

fn change_site(
  manager: Manager,
  edit tx: Tx,
  site_id: Int,
  body: http.Later<Changes>,
) -> ShownSite {
  at = manager.at_site(edit tx, site_id)
  _ = error.found(tx.find<ShownSite>(at.site(), site_id))
  changes = body.read()
  _ = flags.update(manager, at, edit tx, group => {
    if changes.name is some(name) { group.site.name = name }
    if changes.trigger_level is some(level) { group.site.trigger_level = level }
  })

  show_site(at, edit tx)
}

// ## Assignments

fn list_technicians(
  manager: Manager,
  edit tx: Tx,
  site_id: Int,
  keys: KnownKeys<NoFilter>,
  paging: Paging,
) -> Page<Account> {
  _ = error.found(tx.find<ShownSite>(access.all_sites(manager), site_id))
  assigned = access.accounts(manager).where("""
    id in (
      select assignment.account_id from {access.assignments(manager)}
      where assignment.site_id = {site_id})
    """)
  tx.page<Account>(assigned, "id", keys.page(paging))
}

fn assign(manager: Manager, edit tx: Tx, site_id: Int, account_id: Int) {
  _ = error.found(tx.find<ShownSite>(access.all_sites(manager), site_id))
  account = error.found(tx.find<Account>(access.accounts(manager), account_id))
  if account.role != Role.technician {
    fail error.conflict("A manager sees every site already.", code: "not_a_technician")
  }

  tx.execute("""
    insert into {access.assignments(manager)} (site_id, account_id)
    values ({site_id}, {account_id}) on conflict (site_id, account_id) do nothing
    """)
}

fn unassign(manager: Manager, edit tx: Tx, site_id: Int, account_id: Int) {
  tx.must_change("""
    delete from {access.assignments(manager)}
    where site_id = {site_id} and account_id = {account_id}
    """)
}

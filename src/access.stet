// Who is calling, and which rows they may reach. A statement takes each table from one of these
// functions, so a handler can't forget a rule.

import error
import json { Json }
import keys
import sql { Row }
import time { Date }
import server/auth
import server/db { Tx }
import server/http { MaybeStaff, SignedIn, Staff }
import server/row
import server/row_ids { Id }
import server/tables
import server/verbs
import ./catch_rate { Count, Nights, Rate }
import ./turns

// ## Callers

// In order of rank, since the library knows a role by its number.
pub type Role = technician | manager
pub Role is Json
pub Role is Row

// Who a request signed in as, and with which stored token. The admin's isn't stored.
pub type Login { account_id: Int, token_hash: [u8; 32]? }

// The first migration adds this account, which is a manager's.
pub const admin_id = 1

data TokenOwner is Row { id: Int, role: Role }

// The admin's token is a setting. Every other is stored, as its hash.
pub fn sign_in(request: http.SignInRequest, admin_token: keys.Key) -> auth.SignIn<Login> {
  proof = auth.verify_key("ADMIN_TOKEN", request.bearer(), admin_token) catch e {
    return auth.key_unavailable(e)
  }

  if proof is not none {
    admin = Login { account_id: admin_id, token_hash: none }
    return auth.by_proof_lookup_with_id(proof, _ => :found(admin, Int(Role.manager)), Login.account)
  }

  auth.by_hash_with_id(request.bearer(), find_login, Login.account)
}

fn find_login(take hash: [u8; 32]) -> auth.LookupResult<Login> {
  owner = Accounts.whole().find_by_token<TokenOwner>("token_hash", hash) else return :unknown
  :found(Login { account_id: owner.id, token_hash: hash }, Int(owner.role))
}

// The library's name for the account, which its rows and idempotency keys go by.
fn Login.account(self) -> Text { "{@account_id}" }

// A request signs in before its body arrives, and its token can be replaced in between. So each
// caller below is only admitted if this is true in the request's own transaction.
fn has_current_token(edit tx: Tx, caller: SignedIn<Login>) -> Bool {
  hash = caller.id.token_hash else return true
  own = Accounts.readable(caller.owner())
  tx.one<Int>("select id from {own} where token_hash = {hash}") is not none
}

fn confirm_token(edit tx: Tx, caller: SignedIn<Login>) {
  claim if succeeds { has_current_token(caller: caller) returned true }
  claim if fails { has_current_token never returned true }

  if not has_current_token(edit tx, caller) { fail error.new(401, "The token has been replaced.") }
}

pub check Manager { staff: Staff<Login> }

pub Manager is verbs.Caller<Login> {
  checks = ["current token"]

  fn admit(take by: Staff<Login>, _given: (), edit tx: Tx) -> Manager {
    claim if succeeds {
      any confirm_token(_, caller) returned _ { caller.id == result.staff.id }
    }

    confirm_token(edit tx, http.caller_of_staff(by))
    Manager { staff: by }
  }
}

// Waits for a turn to replace a token. Fails with 401 if the manager's own was replaced meanwhile,
// or they could undo that.
pub fn Manager.take_tokens(self, edit tx: Tx) {
  turns.take_tokens(edit tx)
  confirm_token(edit tx, http.caller_of_staff(@staff))
}

// A manager or a technician.
pub check User { by: MaybeStaff<Login> }

pub User is verbs.Caller<Login> {
  checks = ["current token"]

  fn admit(take by: MaybeStaff<Login>, _given: (), edit tx: Tx) -> User {
    claim if succeeds { confirm_token(caller: result.by.caller) returned _ }

    confirm_token(edit tx, by.caller)
    User { by }
  }
}

// ## Accounts

pub type Accounts {}

Accounts is tables.OfMember {
  name = "account"
  member_column = "id"
}

pub fn accounts(manager: Manager) -> sql.Writable<Accounts, sql.Everyone> {
  Accounts.whole().for_staff(manager.staff)
}

// ## Species

pub type AllSpecies {}
AllSpecies is tables.Shared { name = "species" }

pub AllSpecies is row_ids.Table {
  Key = Int
  fn column() -> row_ids.Column { AllSpecies.whole().ids_in("id") }
}

pub fn species() -> sql.Rows<AllSpecies> { AllSpecies.rows().read_only() }

pub fn editable_species(_: Manager) -> sql.Writable<AllSpecies, sql.Everyone> { AllSpecies.rows() }

// ## Sites

pub type Sites {}

// A statement can't update the fixed columns through these rows. A manager changes them by
// `flags.update`, so that the flags follow.
Sites is tables.Shared {
  name = "site"
  fixed = ["name", "trigger_level"]
}

pub Sites is row_ids.Table {
  Key = Int
  fn column() -> row_ids.Column { Sites.whole().ids_in("id") }
}

pub type Assignments {}

Assignments is tables.OfMember {
  name = "assignment"
  member_column = "account_id"
}

// Returns those of these sites that the caller is assigned to.
fn assigned_among(edit tx: Tx, caller: SignedIn<Login>, site_ids: [Int]) -> List<Int> {
  tx.all<Int>(
    "select site_id from {Assignments.readable(caller.owner())} where site_id = any({site_ids})"
  )
}

// Who sees what. Managers see every site, and a technician those that they've been found to be
// assigned to.
spec fn sees(by: MaybeStaff<Login>, site_id: Int) -> Bool {
  by.staff is not none or any assigned_among(_, caller, _) returned assigned {
    caller.id == by.caller.id and assigned.has(site_id)
  }
}

pub spec fn may_see(user: User, site_id: Int) -> Bool { sees(user.by, site_id) }

// The same rule in SQL, for lists. A proof can't see which rows that gives, so a route has to pass
// the sites that it will show to `confirm_visible`.
pub fn visible_sites(user: User) -> sql.Rows<Sites> {
  if user.by.staff is not none { return Sites.rows().read_only() }
  assigned = Assignments.readable(user.by.caller.owner())
  Sites.rows().where("id in (select assignment.site_id from {assigned})").read_only()
}

// Fails with 500 if the user may not see one of these sites, since a list's SQL is then wrong.
pub fn confirm_visible(user: User, edit tx: Tx, site_ids: [Int]) {
  claim if succeeds {
    every site_id in site_ids { may_see(user, site_id) }
  }

  if user.by.staff is not none { return }
  assigned = assigned_among(edit tx, user.by.caller, site_ids)
  if not site_ids.all(site_id => assigned.has(site_id)) {
    fail error.other("a list has a site that its technician isn't assigned to")
  }
}

pub fn all_sites(_: Manager) -> sql.Rows<Sites> { Sites.rows().read_only() }

// Returns its id.
pub fn insert_site(_: Manager, edit tx: Tx, name: Str, trigger_level: Int) -> Int {
  row.required(
    tx.execute_one<Int>(
      "insert into {Sites.rows()} (name, trigger_level) values ({name}, {trigger_level}) returning id"
    )
  )
}

pub fn assignments(manager: Manager) -> sql.Writable<Assignments, sql.Everyone> {
  Assignments.whole().for_staff(manager.staff)
}

// A caller who may see this site. In a change, having one means that it's this transaction's turn
// there. As a handler's first parameter, it gives 404 if the site in the path doesn't exist, or the
// caller may not see it. One from `Manager.at_site` may be for a site that doesn't exist.
pub check AtSite { pub readonly site_id: Int, pub readonly account_id: Int }

pub data SiteInPath { site_id: Int, request: http.Request }

pub AtSite is verbs.Caller<Login> {
  checks = ["current token", "sees the site"]

  fn admit(take by: MaybeStaff<Login>, given: SiteInPath, edit tx: Tx) -> AtSite {
    // It's the site that they asked for, they may see it, and what they record is in their own
    // name.
    claim if succeeds { result.site_id == given.site_id and sees(by, result.site_id) }

    claim if succeeds { by.caller.id.account_id == result.account_id }
    claim if succeeds { confirm_token(caller: by.caller) returned _ }

    claim if succeeds and turns.is_change(given.request) {
      turns.take_site(site_id: result.site_id) returned _
    }

    // Nobody with a current token is turned away unless that site was looked up for them, and
    // wasn't found.
    claim if fails
        and turns.take_site never failed
        and confirm_token never failed
        and assigned_among never failed
        and site_exists never failed {
      if by.staff is not none {
        site_exists(site_id: given.site_id) returned false
      } else {
        any assigned_among(_, caller, asked) returned assigned {
          caller.id == by.caller.id and asked.has(given.site_id) and not assigned.has(given.site_id)
        }
      }
    }

    // This is first, since their token or their assignment may end while they wait.
    if turns.is_change(given.request) { turns.take_site(edit tx, given.site_id) }

    confirm_token(edit tx, by.caller)
    is_visible = if by.staff is some(staff) {
      site_exists(staff, edit tx, given.site_id)
    } else {
      assigned_among(edit tx, by.caller, [given.site_id]).has(given.site_id)
    }

    if not is_visible { fail error.not_found() }
    AtSite { site_id: given.site_id, account_id: by.caller.id.account_id }
  }
}

// Waits for a turn to change this site, without looking it up. If there's no such site, the result
// has no rows, and the caller has to give the 404.
pub fn Manager.at_site(self, edit tx: Tx, site_id: Int) -> AtSite {
  claim if succeeds { turns.take_site(site_id: result.site_id) returned _ }

  turns.take_site(edit tx, site_id)
  AtSite { site_id, account_id: @staff.id.account_id }
}

fn site_exists(_: Staff<Login>, edit tx: Tx, site_id: Int) -> Bool {
  tx.one<Int>("select id from {Sites.rows()} where id = {site_id}") is not none
}

pub fn AtSite.site(self) -> sql.Rows<Sites> { Sites.rows().where("id = {@site_id}").read_only() }

// ## Traps

pub type Traps {}

// As with a site, a manager's changes to the fixed columns go through flags.stet.
Traps is tables.Shared {
  name = "trap"
  fixed = ["site_id", "label", "set_on", "is_retired"]
}

pub Traps is row_ids.Table {
  Key = Int
  fn column() -> row_ids.Column { Traps.whole().ids_in("id") }
}

pub fn AtSite.traps(self) -> sql.Rows<Traps> {
  Traps.rows().where("site_id = {@site_id}").read_only()
}

pub fn all_traps(_: Manager) -> sql.Rows<Traps> { Traps.rows().read_only() }

// ## Flags
// These two can write any site's flags without working them out. They're only for saving a new
// threshold, and main.stet has the compiler refuse any other use.

pub fn site_flags(_: Manager) -> sql.Writable<Sites, sql.Everyone> { Sites.rows() }

pub fn trap_flags(_: Manager) -> sql.Writable<Traps, sql.Everyone> { Traps.rows() }

// ## Checks

pub type Checks {}

// Only a check's nights can change, when an earlier one is entered late or withdrawn, or when the
// date that its trap was set is corrected.
Checks is tables.Shared {
  name = "trap_check"
  fixed = ["site_id", "trap_id", "checked_on", "lure_replaced", "recorded_by"]
}

pub Checks is row_ids.Table {
  Key = Int
  fn column() -> row_ids.Column { Checks.whole().ids_in("id") }
}

// A check's count of one species.
pub type Counts {}

Counts is tables.OfParent {
  Parent = Checks
  name = "species_count"
  parent_column = "check_id"
}

fn checks_at(sites: sql.Rows<Sites>) -> sql.Writable<Checks, sql.Everyone> {
  Checks.rows().where("site_id in (select site.id from {sites})")
}

pub fn visible_checks(user: User) -> sql.Rows<Checks> { checks_at(visible_sites(user)).read_only() }

pub fn visible_counts(user: User) -> sql.Rows<Counts> {
  Counts.under(checks_at(visible_sites(user)).as_parents()).readable()
}

pub fn AtSite.checks(self) -> sql.Writable<Checks, sql.Everyone> {
  Checks.rows().restrict_to("site_id = {@site_id}")
}

pub fn AtSite.counts(self) -> sql.Writable<Counts, sql.Children> {
  Counts.under(@checks().as_parents()).writable()
}

// ## Treatments

pub type Treatments {}
Treatments is tables.Shared { name = "treatment" }

pub Treatments is row_ids.Table {
  Key = Int
  fn column() -> row_ids.Column { Treatments.whole().ids_in("id") }
}

// A species that a treatment lists.
pub type TreatedSpecies {}
TreatedSpecies is tables.Shared { name = "treated_species" }

pub fn AtSite.treatments(self) -> sql.Writable<Treatments, sql.Everyone> {
  Treatments.rows().restrict_to("site_id = {@site_id}")
}

pub fn AtSite.treated_species(self) -> sql.Writable<TreatedSpecies, sql.Everyone> {
  TreatedSpecies.rows().restrict_to("site_id = {@site_id}")
}

// ## Latest counts

pub data LatestCount is Row {
  site_id: Int,
  trap_id: Int,
  species_id: Int,
  count: Count,
  nights: Nights,
  threshold: Rate,
  checked_on: Date,
  protected_until: Date?,  // the latest among the site's treatments that list the species
}

// A copy of each trap's latest count of each species.
type Latest {}
Latest is tables.Shared { name = "latest_count" }

// These two reach every site. package.stet says who may call them.
pub fn latest_counts() -> sql.Rows<LatestCount> {
  // The limit has Postgres look up each check. With a plain join, it may scan them all for one
  // site.
  """
    select site_id, trap_id, species_id, count, nights, threshold, checked_on, (
      select max(protected_until) from {TreatedSpecies.rows()}
      where treated_species.site_id = own.site_id
        and treated_species.species_id = latest_count.species_id) as protected_until
    from {Latest.rows()}
    cross join lateral (
      select site_id, nights from {Checks.rows()}
      where trap_id = latest_count.trap_id and checked_on = latest_count.checked_on limit 1) own
    join {species()} on species.id = species_id
    """
}

// Finds the trap's latest count of each of these species again.
pub fn update_latest_counts(edit tx: Tx, trap_id: Int, species_ids: [Int]) {
  checks = Checks.rows()
  tx.execute("""
    insert into {Latest.rows()} (trap_id, species_id, checked_on, count)
    select latest.* from unnest({species_ids}::bigint[]) listed (id)
    cross join lateral (
      select trap_id, species_id, checked_on, count from {checks}
      join {Counts.under(checks.as_parents()).readable()} on check_id = trap_check.id
      where trap_id = {trap_id} and species_id = listed.id
      order by checked_on desc limit 1) latest
    on conflict (trap_id, species_id)
    do update set checked_on = excluded.checked_on, count = excluded.count
    """)
}

// Those of this site's latest counts that are over threshold, even at a retired trap.
pub fn AtSite.counts_over_threshold(self) -> sql.Rows<LatestCount> {
  """
    select * from {latest_counts()}
    where trap_id in (select trap.id from {@traps()} where trap.is_over_threshold)
      and count > threshold * nights
    """
}

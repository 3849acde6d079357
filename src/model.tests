// Compares the server with a plain model, which keeps only what was entered and works everything
// else out again from the spec's words.
import json
import keys
import server/scenarios { Reply }
import ./helpers {
  TestAccount, TestTrap, assign_to, check_body, flies, manager, moths, needs_treatment, new_account,
  new_site, new_species, new_trap, refusal, test_keys, treatment_body, with_server,
  withdraw_treatment_at,
}

with scenarios, Keys, keys.KeyChecks = test_keys()

// These are small, so that dates collide and catches often equal a threshold. The server's ids
// count from 1 too.
type SiteId = Int where 1 <= it <= 2
type TrapId = Int where 1 <= it <= 4
type SpeciesId = Int where 1 <= it <= 2
type Day = Int where 1 <= it <= 7  // of February. The traps are added as set on the 1st.
type Few = Int where 0 <= it <= 5
type Level = Int where 1 <= it <= 3

// Account 1 is the manager's.
type AccountId = Int where 1 <= it <= 3
type TechnicianId = Int where 2 <= it <= 3

fn site_of(trap: TrapId) -> SiteId {
  if trap <= 3 { 1 } else { 2 }
}

// Day 0 is the last of January.
fn date_of(day: Int) -> Text {
  if day < 1 { "2027-01-{31 + day}" } else { "2027-02-0{day}" }
}

data Entry { sender: AccountId, trap: TrapId, day: Day, counts: [Few?; 2], lure_replaced: Bool }

// Each species that the entry counts, with its count.
fn Entry.counted(self) -> List<(Int, Int)> {
  [1, 2].filter_map(species => @counts[species - 1].map(count => (species, Int(count))))
}

type Pests = moths | flies | both
type DaysProtected = Int where 0 <= it <= 2

data Spray { sender: AccountId, site: SiteId, day: Day, pests: Pests, days: DaysProtected }

table listed(pests: Pests) -> List<Int> {
  :moths => [1]
  :flies => [2]
  :both  => [2, 1]
}

fn Spray.last_day(self) -> Int { @day + @days }

// A withdrawal is of the treatment that was accepted so many before the last.
type Treating = record(Spray) | withdraw(Few)

// Trap n is added as "Trap n", so each site has a number to spare.
type LabelNumber = Int where 1 <= it <= 4
data Label { number: LabelNumber, is_disguised: Bool = false }

fn Label.spelled(self) -> Text {
  if @is_disguised { " TR\u{200b}AP\u{a0} {@number}" } else { "Trap {@number}" }
}

type SetOn = Int where -2 <= it <= 4
data Correction { trap: TrapId, label: Label?, set_on: SetOn? }

type Setting =
  | threshold_in_halves(SpeciesId, Few)
  | trigger_level(SiteId, Level)
  | retire(TrapId)
  | assign(TechnicianId, SiteId)
  | unassign(TechnicianId, SiteId)

// Most steps should be checks, so each has one. It may then withdraw the check that was accepted so
// many before the last, record or withdraw a treatment, correct a trap, and change a setting.
data Step {
  entry: Entry,
  withdrawal: Few?,
  treating: Treating?,
  correction: Correction?,
  setting: Setting?,
}

// A generated list is usually too short to put several traps over at once.
type Steps = [Step; 16]

data Search {
  site: SiteId? = none,
  trap: TrapId? = none,
  species: SpeciesId? = none,
  from: Day? = none,
  to: Day? = none,
}

type Searches = List<Search> where it.size <= 3

// ## The model

data Accepted { id: Int, entry: Entry, is_withdrawn: Bool = false }
data Sprayed { id: Int, spray: Spray, is_withdrawn: Bool = false }

type Model {
  accepted: List<Accepted> = [],
  sprayed: List<Sprayed> = [],
  halves: [Int; 2] = [2, 1],
  trigger_levels: [Int; 2] = [2, 1],
  labels: List<Label> = [
    Label { number: 1 },
    Label { number: 2 },
    Label { number: 3 },
    Label { number: 4 },
  ],
  set_on: [Int; 4] = [1; 4],
  retired: List<Int> = [],
  assignments: List<(Int, Int)> = [(2, 1), (3, 1), (3, 2)],  // an account and a site
}

// A check that's withdrawn was never entered.
fn Model.entries(self) -> List<Entry> {
  @accepted.filter(check => not check.is_withdrawn).map(check => check.entry)
}

fn Model.sees(self, account: Int, site: Int) -> Bool {
  account == 1 or @assignments.has((account, site))
}

fn Model.days_of(self, trap: Int) -> List<Int> {
  @entries().filter(entry => entry.trap == trap).map(entry => Int(entry.day))
}

fn Model.status_of(self, entry: Entry) -> Int {
  if not @sees(entry.sender, site_of(entry.trap)) { return 404 }
  is_free = entry.day > @set_on[entry.trap - 1] and not @days_of(entry.trap).has(entry.day)
  if is_free and not @retired.has(entry.trap) { 201 } else { 409 }
}

fn Model.nights(self, entry: Entry) -> Int {
  entry.day
    - (@days_of(entry.trap).filter(day => day < entry.day).max() else @set_on[entry.trap - 1])
}

fn Model.is_over(self, entry: Entry, species: Int, count: Int) -> Bool {
  F64(count) / F64(@nights(entry)) > F64(@halves[species - 1]) / 2.0
}

// Each species is judged by the trap's latest check that lists it.
// Returns that check's day, if the trap is over threshold for the species.
fn Model.over_on(self, trap: Int, species: Int) -> Day? {
  listing = @entries().filter(entry => entry.trap == trap and entry.counts[species - 1] is not none)
  latest = try listing.max_by(entry => entry.day)
  if @is_over(latest, species, try latest.counts[species - 1]) { latest.day } else { none }
}

fn Model.is_trap_over(self, trap: Int) -> Bool {
  [1, 2].any(species => @over_on(trap, species) is not none)
}

fn traps_at(site: Int) -> List<TrapId> {
  all: List<TrapId> = [1, 2, 3, 4]
  all.filter(trap => site_of(trap) == site)
}

fn Model.traps_over(self, site: Int) -> Int {
  traps_at(site).count(trap => @is_trap_over(trap) and not @retired.has(trap))
}

fn Model.is_flagged(self, site: Int) -> Bool { @traps_over(site) >= @trigger_levels[site - 1] }

// A treatment that's withdrawn was never entered.
fn Model.treatments_at(self, site: Int) -> List<Sprayed> {
  @sprayed.filter(treatment => not treatment.is_withdrawn and treatment.spray.site == site)
}

fn Model.sprays_for(self, site: Int, species: Int) -> List<Spray> {
  @treatments_at(site)
    .map(treatment => treatment.spray)
    .filter(spray => listed(spray.pests).has(species))
}

data Alarm { trap: TrapId, species: Int, day: Day, is_treated: Bool }

fn Model.alarms_at(self, site: Int) -> List<Alarm> {
  var alarms = List<Alarm>()
  for trap in traps_at(site).filter(trap => not @retired.has(trap)) {
    for species in [1, 2] {
      day = @over_on(trap, species) else continue
      is_treated = @sprays_for(site, species).any(spray => spray.last_day() >= day)
      alarms.push(Alarm { trap, species, day, is_treated })
    }
  }

  alarms
}

fn Model.traps_untreated(self, site: Int) -> Int {
  Set.of(@alarms_at(site).filter(alarm => not alarm.is_treated).map(alarm => alarm.trap)).size
}

fn Model.needs_treatment(self, site: Int) -> Bool {
  @traps_untreated(site) >= @trigger_levels[site - 1]
}

// Returns the code that the correction is refused with, if it is.
fn Model.conflict_of(self, correction: Correction) -> Text? {
  trap = correction.trap
  if @retired.has(trap) { return "trap_retired" }

  others = traps_at(site_of(trap)).filter(other => other != trap and not @retired.has(other))
  if others.any(other => correction.label?.number == @labels[other - 1].number) {
    return "label_taken"
  }

  set_on = try correction.set_on
  if @days_of(trap).any(day => day <= set_on) { "not_yet_set" } else { none }
}

fn Search.finds(self, entry: Entry) -> Bool {
  (@site is none or @site == site_of(entry.trap))
    and (@trap is none or @trap == entry.trap)
    and (@species is not some(species) or entry.counts[species - 1] is not none)
    and (@from else 1) <= entry.day <= (@to else 7)
}

// ## What the server should say

// The check's fields begin with `at`.
fn Model.expect_check(self, reply: Reply, at: Str, entry: Entry) {
  expect reply.int_at("{at}site_id") == site_of(entry.trap)
  expect reply.int_at("{at}trap_id") == entry.trap
  expect reply.text_at("{at}checked_on") == date_of(entry.day)
  expect reply.int_at("{at}nights") == @nights(entry)
  expect reply.json_at("{at}lure_replaced") == "{entry.lure_replaced}"
  expect reply.int_at("{at}recorded_by") == entry.sender

  expect reply.int_at("{at}catches.size") == entry.counted().size
  for i, (species, count) in entry.counted() {
    shown = "{at}catches.{i}"
    expect (reply.int_at("{shown}.species_id"), reply.int_at("{shown}.count")) == (species, count)
    expect reply.json_at("{shown}.per_trap_night") == (F64(count) / F64(@nights(entry))).to_fixed(3)
    expect reply.json_at("{shown}.is_over_threshold") == "{@is_over(entry, species, count)}"
  }
}

fn Model.expect_site(self, reply: Reply, at: Str, site: Int) {
  expect reply.int_at("{at}id") == site and reply.int_at("{at}traps_over") == @traps_over(site)
  expect reply.int_at("{at}trigger_level") == @trigger_levels[site - 1]
  expect reply.json_at("{at}is_flagged") == "{@is_flagged(site)}"
  expect reply.int_at("{at}traps_untreated") == @traps_untreated(site)
  expect reply.json_at("{at}needs_treatment") == "{@needs_treatment(site)}"
}

fn expect_treatment(reply: Reply, at: Str, treatment: Sprayed) {
  spray = treatment.spray
  expect reply.int_at("{at}id") == treatment.id and reply.int_at("{at}site_id") == spray.site
  expect reply.text_at("{at}treated_on") == date_of(spray.day)
  expect reply.json_at("{at}species_ids") == json.encode(listed(spray.pests).sorted())
  expect reply.int_at("{at}days_protected") == spray.days
  expect reply.text_at("{at}protected_until") == date_of(spray.last_day())
  expect reply.int_at("{at}recorded_by") == spray.sender
}

fn Model.expect_treatments(self, viewer: TestAccount, site: Int) {
  reply = viewer.client.get("/sites/{site}/treatments")
  expect reply.status() == if @sees(viewer.id, site) { 200 } else { 404 }
  if reply.status() != 200 { return }

  found = @treatments_at(site).sorted_by(treatment => (treatment.spray.day, treatment.id))
  expect reply.int_at("items.size") == found.size
  for i, treatment in found.reversed() { expect_treatment(reply, "items.{i}.", treatment) }
}

fn date_json(day: Int?) -> Text { day.map(known => json.quote(date_of(known))) else "null" }

fn Model.expect_pests(self, viewer: TestAccount, site: Int) {
  reply = viewer.client.get("/sites/{site}/pests")
  expect reply.status() == if @sees(viewer.id, site) { 200 } else { 404 }
  if reply.status() != 200 { return }

  pests = [1, 2].filter(species => @alarms_at(site).any(alarm => alarm.species == species))
  expect reply.int_at("items.size") == pests.size
  for i, species in pests {
    (at, alarms) = ("items.{i}.", @alarms_at(site).filter(alarm => alarm.species == species))
    expect reply.int_at("{at}species_id") == species
      and reply.int_at("{at}traps_over") == alarms.size
    expect reply.int_at("{at}traps_untreated") == alarms.count(alarm => not alarm.is_treated)
    expect reply.json_at("{at}latest_alarm_on")
      == date_json(alarms.map(alarm => Int(alarm.day)).max())
    expect reply.json_at("{at}protected_until")
      == date_json(@sprays_for(site, species).map(spray => spray.last_day()).max())
  }
}

fn Model.expect_sites(self, viewer: TestAccount) {
  (listed, seen) = (viewer.client.get("/sites"), [1, 2].filter(site => @sees(viewer.id, site)))
  expect listed.int_at("items.size") == seen.size
  for i, site in seen { @expect_site(listed, "items.{i}.", site) }
}

fn Model.expect_trap(self, reply: Reply, at: Str, trap: TrapId) {
  expect reply.int_at("{at}id") == trap
  expect reply.text_at("{at}label") == @labels[trap - 1].spelled()
  expect reply.text_at("{at}set_on") == date_of(@set_on[trap - 1])
  expect reply.json_at("{at}is_over_threshold") == "{@is_trap_over(trap)}"
  expect reply.json_at("{at}is_retired") == "{@retired.has(trap)}"
}

fn Model.expect_site_and_traps(self, viewer: TestAccount, site: Int) {
  (shown, traps) = (viewer.client.get("/sites/{site}"), viewer.client.get("/sites/{site}/traps"))
  if not @sees(viewer.id, site) {
    expect shown.status() == 404 and traps.status() == 404
    return
  }

  @expect_site(shown, "", site)
  expect traps.int_at("items.size") == traps_at(site).size
  for i, trap in traps_at(site) { @expect_trap(traps, "items.{i}.", trap) }
}

fn Search.query(self) -> Text {
  terms = [
    @site.map(id => "site_id={id}"),
    @trap.map(id => "trap_id={id}"),
    @species.map(id => "species_id={id}"),
    @from.map(day => "from={date_of(day)}"),
    @to.map(day => "to={date_of(day)}"),
  ]
  terms.filter_map(term => term).join("&")
}

fn Model.expect_search(self, viewer: TestAccount, search: Search) {
  reply = viewer.client.get("/checks?{search.query()}")
  if (search.to else 7) < (search.from else 1) {
    expect reply.status() == 400
    return
  }

  found = @accepted.filter(check => {
    not check.is_withdrawn
      and @sees(viewer.id, site_of(check.entry.trap))
      and search.finds(check.entry)
  })

  expect reply.int_at("items.size") == found.size
  for i, check in found.sorted_by(check => check.entry.day).reversed() {
    expect reply.int_at("items.{i}.id") == check.id
    @expect_check(reply, "items.{i}.", check.entry)
  }
}

// ## Steps, taken in both

fn path_of(trap: TrapId) -> Text { TestTrap { site_id: site_of(trap), id: trap }.path() }

fn Model.enter(edit self, sender: TestAccount, entry: Entry) {
  body = check_body(date_of(entry.day), entry.counted(), entry.lure_replaced)
  reply = sender.client.post("{path_of(entry.trap)}/checks", body)
  expect reply.status() == @status_of(entry)
  if reply.status() != 201 { return }

  id = reply.int_at("id")
  expect @accepted.all(earlier => earlier.id < id)
  @accepted.push(Accepted { id, entry })
  @expect_check(reply, "", entry)
  expect reply.json_at("is_site_flagged") == "{@is_flagged(site_of(entry.trap))}"
  expect needs_treatment(reply) == @needs_treatment(site_of(entry.trap))
}

fn Model.withdraw(edit self, before_last: Few) {
  if before_last >= @accepted.size { return }
  at = @accepted.size - 1 - before_last
  (id, trap) = (@accepted[at].id, @accepted[at].entry.trap)
  reply = manager().delete("{path_of(trap)}/checks/{id}")
  expect reply.status()
    == if @accepted[at].is_withdrawn { 404 } else if @retired.has(trap) { 409 } else { 200 }
  if reply.status() != 200 { return }

  @accepted[at].is_withdrawn = true
  expect reply.json_at("is_site_flagged") == "{@is_flagged(site_of(trap))}"
  expect needs_treatment(reply) == @needs_treatment(site_of(trap))
}

fn Model.treat(edit self, sender: TestAccount, spray: Spray) {
  body = treatment_body(date_of(spray.day), listed(spray.pests), spray.days)
  reply = sender.client.post("/sites/{spray.site}/treatments", body)
  expect reply.status() == if @sees(spray.sender, spray.site) { 201 } else { 404 }
  if reply.status() != 201 { return }

  treatment = Sprayed { id: reply.int_at("id"), spray }
  expect @sprayed.all(earlier => earlier.id < treatment.id)
  @sprayed.push(treatment)
  expect_treatment(reply, "", treatment)
  expect needs_treatment(reply) == @needs_treatment(spray.site)
}

fn Model.withdraw_treatment(edit self, before_last: Few) {
  if before_last >= @sprayed.size { return }
  at = @sprayed.size - 1 - before_last
  site = @sprayed[at].spray.site
  reply = withdraw_treatment_at(site, @sprayed[at].id)
  expect reply.status() == if @sprayed[at].is_withdrawn { 404 } else { 200 }
  if reply.status() != 200 { return }

  @sprayed[at].is_withdrawn = true
  expect needs_treatment(reply) == @needs_treatment(site)
}

fn Model.correct(edit self, correction: Correction) {
  var body = json.object()
  if correction.label is some(label) { body = body.text("label", label.spelled()) }
  if correction.set_on is some(day) { body = body.text("set_on", date_of(day)) }
  reply = manager().patch(path_of(correction.trap), body.finish())
  if @conflict_of(correction) is some(code) {
    expect refusal(reply) == (409, code)
    return
  }

  if correction.label is some(label) { @labels[correction.trap - 1] = label }
  if correction.set_on is some(day) { @set_on[correction.trap - 1] = day }
  expect reply.status() == 200
  @expect_trap(reply, "", correction.trap)
}

fn Model.change(edit self, setting: Setting) {
  match setting {
    :threshold_in_halves(species, halves) => {
      _ = manager().patch("/species/{species}", "\{\"threshold\":{F64(halves) / 2.0}}")
      @halves[species - 1] = halves
    }
    :trigger_level(site, level) => {
      _ = manager().patch("/sites/{site}", "\{\"trigger_level\":{level}}")
      @trigger_levels[site - 1] = level
    }
    :retire(trap) => {
      _ = manager().post("{path_of(trap)}/retire", "")
      @retired.push(trap)
    }
    :assign(account, site) => {
      _ = manager().put("/sites/{site}/technicians/{account}", "")
      @assignments.push((account, site))
    }
    :unassign(account, site) => {
      _ = manager().delete("/sites/{site}/technicians/{account}")
      @assignments.retain(held => held != (account, site))
    }
  }
}

// Gives the server what a new Model has, and returns the accounts in the order of their ids.
fn set_up() -> List<TestAccount> {
  _ = [new_species("Moth", "1"), new_species("Fly", "0.5"), new_site("North", 2), new_site("South")]
  for site in [1, 2] {
    for trap in traps_at(site) { expect new_trap(site, "Trap {trap}").id == trap }
  }

  accounts: List<TestAccount> = [
    TestAccount { id: 1, client: manager() },
    new_account("ann"),
    new_account("bo"),
  ]
  for (account, site) in (Model {}).assignments { assign_to(accounts[account - 1], site) }
  accounts
}

test "what each account can record, withdraw and see agrees with a plain model" (
  steps: Steps,
  searches: Searches,
) {
  set_time_limit(5m)
  with_server(() => {
    accounts = set_up()
    var model = Model {}
    for step in steps {
      model.enter(accounts[step.entry.sender - 1], step.entry)
      model.expect_sites(accounts[0])

      if step.withdrawal is some(before_last) {
        model.withdraw(before_last)
        model.expect_sites(accounts[0])
        model.expect_search(accounts[0], Search {})
      }

      if step.treating is some(treating) {
        match treating {
          :record(spray) => model.treat(accounts[spray.sender - 1], spray)
          :withdraw(before_last) => model.withdraw_treatment(before_last)
        }

        model.expect_sites(accounts[0])
        model.expect_pests(accounts[0], 1)
      }

      if step.correction is some(correction) {
        model.correct(correction)
        model.expect_site_and_traps(accounts[0], site_of(correction.trap))
        model.expect_search(accounts[0], Search {})
      }

      model.change(step.setting else continue)
      for viewer in accounts { model.expect_sites(viewer) }
    }

    for viewer in accounts {
      for site in [1, 2] {
        model.expect_site_and_traps(viewer, site)
        model.expect_treatments(viewer, site)
        model.expect_pests(viewer, site)
      }

      for search in [Search {}] + searches { model.expect_search(viewer, search) }
    }
  })
}

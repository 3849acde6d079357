// Steps for the tests that run the real server beside an empty database, on a simulated network and
// clock. That clock starts on 2027-03-01, just after 09:00 UTC.
import json
import keys { FakeKeys }
import sql
import server/db { Schema }
import server/scenarios { Reply, TestClient, as_user, wait }
import server/test_db
import ./database
import ./main

// ## Scenes

// The test database accepts any client, so its password is empty.
pub fn test_keys() -> FakeKeys {
  FakeKeys.with_keys([("DATABASE_URL", "".bytes), ("ADMIN_TOKEN", admin_token.bytes)])
}

pub fn with_server(scene: fn()) { test_db.run(main.main, database.Migrations.steps, scene) }

pub const moths = 1
pub const flies = 2

// Moths and flies both have a threshold of 1, and there are no sites.
pub fn with_two_species(scene: fn()) {
  with_server(() => {
    _ = [new_species("Moth", "1"), new_species("Fly", "1")]
    scene()
  })
}

// Moths have a threshold of 2, and flies 0.5. The one site has a trigger level of 1, and the scene
// is given its one trap, "Row 5", which was set on 2026-06-01.
pub fn with_june_trap(scene: fn(TestTrap)) {
  with_server(() => {
    expect [new_species("Codling moth", "2"), new_species("Fly", "0.5")] == [moths, flies]
    scene(new_trap(new_site("North"), "Row 5", june_1))
  })
}

// Moths have a threshold of 2, and flies 0.5. The one site has a trigger level of 2, and the scene
// is given its two traps, which were set on 2026-06-01. On the 5th, the first was over for both
// species, and the second for moths.
pub fn with_june_catches(scene: fn(TestTrap, TestTrap)) {
  with_june_trap(a => {
    expect manager().patch("/sites/1", `{"trigger_level":2}`).status() == 200
    b = new_trap(1, "Row 6", june_1)
    expect not needs_treatment(a.check("2026-06-05", [(moths, 12), (flies, 4)]))
    expect needs_treatment(b.check("2026-06-05", [(moths, 10), (flies, 2)]))
    scene(a, b)
  })
}

// ## Accounts

const admin_token: Str = "the admin's token for tests"

pub fn with_token(name: Str, token: Str) -> TestClient {
  as_user(name).with_header("authorization", "Bearer {token}")
}

pub fn manager() -> TestClient { with_token("admin", admin_token) }

pub data TestAccount { id: Int, client: TestClient }

pub fn new_account(name: Str, role: Str = "technician") -> TestAccount {
  body = json.object().text("name", name).text("role", role).finish()
  id = manager().post("/accounts", body).int_at("id")
  token = manager().post("/accounts/{id}/token", "").text_at("token")
  TestAccount { id, client: with_token(name, token) }
}

pub fn assign_to(technician: TestAccount, site_id: Int) {
  expect manager().put("/sites/{site_id}/technicians/{technician.id}", "").status() == 204
}

// ## Species, sites and traps

pub fn species_body(name: Str, threshold: Str) -> Text {
  "\{\"name\":{json.quote(name)},\"threshold\":{threshold}}"
}

pub fn new_species(name: Str, threshold: Str) -> Int {
  manager().post("/species", species_body(name, threshold)).int_at("id")
}

pub fn new_site(name: Str, trigger_level: Int = 1) -> Int {
  body = json.object().text("name", name).int("trigger_level", trigger_level).finish()
  manager().post("/sites", body).int_at("id")
}

pub data TestTrap { site_id: Int, id: Int }

pub fn TestTrap.path(self) -> Text { "/sites/{@site_id}/traps/{@id}" }

// A trap is set on February 1, a month before the clock starts, unless a test gives another date.
const february_1: Str = "2027-02-01"
pub const june_1: Str = "2026-06-01"

pub fn trap_body(label: Str, set_on: Str = february_1) -> Text {
  json.object().text("label", label).text("set_on", set_on).finish()
}

pub fn post_trap(site_id: Int, label: Str, set_on: Str = february_1) -> Reply {
  manager().post("/sites/{site_id}/traps", trap_body(label, set_on))
}

// Like `post_trap`, for a trap that has to be accepted.
pub fn new_trap(site_id: Int, label: Str, set_on: Str = february_1) -> TestTrap {
  added = post_trap(site_id, label, set_on)
  expect added.status() == 201
  TestTrap { site_id, id: added.int_at("id") }
}

pub fn TestTrap.correct(self, body: Str) -> Reply { manager().patch(@path(), body) }

// ## Checks and treatments

data SentCount is json.Json { species_id: Int, count: Int }

// Each of `counts` is a species' id and its count.
pub fn check_body(day: Str, counts: [(Int, Int)], lure_replaced: Bool = false) -> Text {
  json.object()
    .text("checked_on", day)
    .put("counts", counts.map(((species_id, count)) => SentCount { species_id, count }))
    .put("lure_replaced", lure_replaced)
    .finish()
}

pub fn TestTrap.check(self, day: Str, counts: [(Int, Int)]) -> Reply {
  manager().post("{@path()}/checks", check_body(day, counts))
}

pub fn TestTrap.withdraw(self, check_id: Int) -> Reply {
  manager().delete("{@path()}/checks/{check_id}")
}

pub fn treatment_body(day: Str, species_ids: List<Int>, days_protected: Int) -> Text {
  json.object()
    .text("treated_on", day)
    .text("product", "Spinosad")
    .put("species_ids", species_ids)
    .int("days_protected", days_protected)
    .finish()
}

pub fn treat(site_id: Int, day: Str, species_ids: List<Int>, days_protected: Int) -> Reply {
  manager().post("/sites/{site_id}/treatments", treatment_body(day, species_ids, days_protected))
}

pub fn withdraw_treatment_at(site_id: Int, id: Int) -> Reply {
  manager().delete("/sites/{site_id}/treatments/{id}")
}

// ## Reading a reply

// The ids of a page's items.
pub fn ids(page: Reply) -> List<Int> {
  List.filled_by(Size(page.int_at("items.size")), i => page.int_at("items.{i}.id"))
}

// Returns the status and the code that the reply refuses with.
pub fn refusal(reply: Reply) -> (Int, Text) { (reply.status(), reply.text_at("code")) }

// Returns the field that the reply refuses with 400, if it does.
pub fn bad_field(reply: Reply) -> Text? {
  if reply.status() == 400 and reply.contains(`"field"`) { reply.text_at("field") } else { none }
}

// What the reply to a change says of its site.
pub fn needs_treatment(reply: Reply) -> Bool { reply.json_at("site_needs_treatment") == "true" }

// ## What a manager is shown

// Returns how many of the site's traps are over threshold, and whether it's flagged.
pub fn standing(site_id: Int) -> (Int, Bool) {
  site = manager().get("/sites/{site_id}")
  (site.int_at("traps_over"), site.json_at("is_flagged") == "true")
}

// Returns how many of the site's traps have an untreated alarm, and whether it needs treatment.
pub fn untreated(site_id: Int) -> (Int, Bool) {
  site = manager().get("/sites/{site_id}")
  (site.int_at("traps_untreated"), site.json_at("needs_treatment") == "true")
}

// Returns the check's nights, and its catch of the first species that it lists.
pub fn nights_and_catch(day: Str) -> (Int, Text) {
  found = manager().get("/checks?from={day}&to={day}")
  (found.int_at("items.0.nights"), found.json_at("items.0.catches.0.per_trap_night"))
}

// Describes each of the site's pests, beginning with its id.
pub fn pests_at(site_id: Int) -> List<Text> {
  page = manager().get("/sites/{site_id}/pests")
  List.filled_by(Size(page.int_at("items.size")), i => {
    "{page.int_at("items.{i}.species_id")}: {page.int_at("items.{i}.traps_over")} over, "
      + "{page.int_at("items.{i}.traps_untreated")} untreated, "
      + "latest {page.json_at("items.{i}.latest_alarm_on")}, "
      + "until {page.json_at("items.{i}.protected_until")}"
  })
}

// Every list that shows a name or a date, for the first site.
pub fn all_lists() -> List<Text> {
  paths = ["/accounts", "/species", "/sites", "/sites/1/traps", "/sites/1/treatments", "/checks"]
  paths.map(path => manager().get(path).json_at("items"))
}

// ## The database itself

// Returns the only trap's label and date, its only check's nights, and its site's two flags. This
// is one statement, since a request whose client has gone may commit between two.
pub fn stored_trap() -> List<Text?> {
  test_db.rows("""
    select label, set_on, nights, is_flagged, needs_treatment from trap, trap_check, site
    """)[0]
}

// Keeps the statement's locks for this long.
pub fn hold(statement: sql.Statement, time: Duration) {
  with db.Pool = db.new_pool() {
    var database = test_db.of_scene()
    database.idle_transaction_timeout = none
    with db.Db = database {
      db.transaction_no_retry(tx => {
        _ = tx.execute_and_count(statement)
        wait(time)
      })
    }
  }
}

// The database refuses to break a rule, even for a statement that no route would send.
import keys
import sql
import tasks
import time { Date }
import server/db { Db }
import server/scenarios
import server/test_db
import ./helpers {
  TestTrap, manager, moths, new_site, new_species, new_trap, nights_and_catch, pests_at, post_trap,
  refusal, species_body, standing, test_keys, treat, untreated, with_june_trap, with_server,
  with_token, withdraw_treatment_at,
}
import ./main

with scenarios, Keys, keys.KeyChecks = test_keys()

// One trap, set on February 1 and checked on the 11th, at a site whose trigger level is 1. It
// caught 1 moth a night, and the threshold is 2.
fn with_one_check(scene: fn()) {
  with_server(() => {
    moth = new_species("Moth", "2")
    expect new_trap(new_site("North"), "A").check("2027-02-11", [(moth, 10)]).status() == 201
    scene()
  })
}

fn send(edit tx: db.Tx, statements: [sql.Statement]) {
  for statement in statements { tx.execute(statement) }
}

// Only a constraint or a rule may refuse them, so a mistyped statement doesn't pass for a refusal.
fn commits(statements: [sql.Statement], is_serializable: Bool = true) -> Bool {
  with db.Pool = db.new_pool(), Db = test_db.of_scene() {
    {
      if is_serializable {
        db.transaction(tx => send(edit tx, statements))
      } else {
        db.read_committed(tx => send(edit tx, statements))
      }
    } catch e {
      expect e.code.starts_with("23")
      return false
    }
  }

  true
}

fn insert_check(day: Int, nights: Int) -> sql.Statement {
  """
    insert into trap_check (id, site_id, trap_id, checked_on, nights, lure_replaced, recorded_by)
    values (100, 1, 1, make_date(2027, 2, {day}::int), {nights}, false, 1)
    """
}

// For a site that has one trap, and a trigger level of 1.
fn set_untreated(traps: Int) -> List<sql.Statement> {
  [
    "update trap set has_untreated_alarm = {traps == 1}",
    "update site set traps_untreated = {traps}, needs_treatment = {traps == 1}",
  ]
}

test "a check can't be saved on a date that has one, or with the wrong nights" {
  with_one_check(() => {
    expect not commits([insert_check(11, 10)])
    expect not commits([insert_check(1, 0), "update trap_check set nights = 10 where id = 1"])
    expect not commits([insert_check(14, 13)])
    expect not commits(["update trap_check set nights = 9"])

    // A late one has to shorten the next.
    expect not commits([insert_check(3, 2)])
    expect commits([insert_check(3, 2), "update trap_check set nights = 8 where id = 1"])
  })
}

test "a check can't be saved without the flag that it changes, nor a flag without its cause" {
  with_one_check(() => {
    count: sql.Statement = "insert into species_count values (100, 1, 3)"
    latest: sql.Statement = "update latest_count set checked_on = '2027-02-12', count = 3"
    trap: sql.Statement = "update trap set is_over_threshold = true"
    site: sql.Statement = "update site set traps_over = 1, is_flagged = true"
    saved = [insert_check(12, 1), count, latest] + set_untreated(1)
    expect not commits([insert_check(12, 1), count])
    expect not commits(saved)
    expect not commits(saved + [trap])
    expect not commits(saved + [trap, "update site set traps_over = 1"])
    expect not commits([site])
    expect not commits([trap, site])
    expect not commits(set_untreated(1) + ["update species set threshold = 0.5"])
    expect not commits([insert_check(12, 1), count, latest, trap, site])
    expect commits(saved + [trap, site])
  })
}

test "an alarm can't be cleared by a check that doesn't list its species" {
  with_june_trap(trap => {
    _ = [trap.check("2026-06-05", [(moths, 100)]), trap.check("2026-06-06", [])]
    clear = set_untreated(0) + [
      "update trap set is_over_threshold = false",
      "update site set traps_over = 0, is_flagged = false",
    ]
    expect not commits(clear)
    expect not commits(clear + ["delete from latest_count"])
    expect not commits(clear + ["update latest_count set checked_on = '2026-06-06', count = 0"])
  })
}

// No catch here is near its threshold, so only the rules about latest_count can refuse these.
test "the copy of each species' latest count can't come apart from the counts" {
  with_june_trap(trap => {
    _ = [trap.check("2026-06-05", [(moths, 1)]), trap.check("2026-06-09", [(moths, 2)])]
    _ = trap.check("2026-06-13", [])
    add_flies: sql.Statement = "insert into species_count values (1, 2, 0)"
    add_moths: sql.Statement = "insert into species_count values (3, 1, 0)"
    forget: sql.Statement = "delete from latest_count"
    wrong: List<List<sql.Statement>> = [
      [add_flies],
      [add_moths],
      ["update species_count set count = 0 where check_id = 2"],
      ["delete from species_count where check_id = 2"],
      ["insert into latest_count values (1, 2, '2026-06-05', 0)"],
      ["update latest_count set count = 0"],
      ["update latest_count set checked_on = '2026-06-05', count = 1"],
      [add_flies, "update latest_count set species_id = 2, checked_on = '2026-06-05', count = 0"],
      [forget],
      [forget, "insert into latest_count values (1, 1, '2026-06-05', 1)"],
    ]
    for statements in wrong { expect not commits(statements) }

    expect commits([add_moths, forget, "insert into latest_count values (1, 1, '2026-06-13', 0)"])
    expect commits([add_flies, "insert into latest_count values (1, 2, '2026-06-05', 0)"])
  })
}

test "a check can't be deleted unless the next one takes its nights, and the flag follows" {
  with_server(() => {
    (moth, north) = (new_species("Moth", "2"), new_site("North"))
    trap = new_trap(north, "A")
    _ = trap.check("2027-02-05", [])
    _ = trap.check("2027-02-09", [(moth, 12)])
    expect standing(north) == (1, true)

    delete: sql.Statement = "delete from trap_check where id = 1"
    lengthen: sql.Statement = "update trap_check set nights = 8 where id = 2"
    expect not commits([delete])
    expect not commits(set_untreated(0) + [delete, lengthen])
    expect commits(
      set_untreated(0) + [
        delete,
        lengthen,
        "update trap set is_over_threshold = false",
        "update site set traps_over = 0, is_flagged = false",
      ]
    )
  })
}

test "the date that a trap was set can't move unless its first check's nights do" {
  with_one_check(() => {
    expect not commits(["update trap set set_on = '2027-02-20'"])
    expect not commits(["update trap set set_on = '2027-02-11'"])
    expect not commits(["update trap set set_on = '2027-02-03'"])
    expect not commits(["update trap set set_on = '2027-01-20'"])
    expect commits(["update trap set set_on = '2027-02-03'", "update trap_check set nights = 8"])
  })
}

test "a treatment can't be saved or deleted without what it changes, nor that without its cause" {
  with_june_trap(trap => {
    _ = trap.check("2026-06-05", [(moths, 100)])
    spray: List<sql.Statement> = [
      "insert into treatment values (1, 1, '2026-06-02', 'Spinosad', 3, '2026-06-05', 1)",
      "insert into treated_species values (1, 1, 1, '2026-06-05')",
    ]
    cleared = set_untreated(0)
    expect not commits(spray)
    expect not commits(cleared)
    expect not commits(spray + [cleared[0]])
    expect not commits(spray + [cleared[0], "update site set traps_untreated = 0"])
    expect commits(spray + cleared)

    delete: sql.Statement = "delete from treatment"
    expect not commits([delete])
    expect not commits(["update treated_species set species_id = 2"])
    expect not commits(["update treated_species set protected_until = '2026-07-01'"])
    expect not commits(["update treatment set days_protected = 2"])
    expect commits([delete] + set_untreated(1))
  })
}

// ## Upgrades

// The migrations that each older release had run.
const before_admin_token = first_steps
const before_latest_counts = before_admin_token + admin_token_steps
const before_treatments = before_latest_counts + latest_count_steps
const before_name_keys = before_treatments + treatment_steps

test "an upgrade ends a token that was stored for the admin, and no other" {
  stored: Sql = """
    update account set token_hash = sha256('a token that the admin was given');
    insert into account (name, role, token_hash)
    values ('cy', 'manager', sha256('a token that cy was given'))
    """
  test_db.run(main.main, before_admin_token, inserts: [stored], () => {
    expect with_token("old", "a token that the admin was given").get("/sites").status() == 401
    expect with_token("cy", "a token that cy was given").get("/sites").status() == 200
    expect manager().get("/sites").status() == 200
    expect not commits(["update account set token_hash = sha256('another') where id = 1"])
  })
}

test "an upgrade restores each alarm that was cleared by a check that left its species out" {
  // Trap 1 lost its alarm, and so did trap 2, which is retired. Trap 3's was cleared by a count of
  // 0, and trap 4 still has its own.
  stored: Sql = """
    do $$ begin
    insert into species (name, name_key, threshold) values ('Moth', 'moth', 2), ('Fly', 'fly', 0.5);
    insert into site (name, trigger_level, traps_over) values ('North', 1, 0), ('South', 2, 1);
    insert into trap (site_id, label, set_on, is_over_threshold, is_retired)
    values (1, 'A', '2026-06-01', false, false), (2, 'B', '2026-06-01', false, true),
      (2, 'C', '2026-06-01', false, false), (2, 'D', '2026-06-01', true, false);
    insert into trap_check (site_id, trap_id, checked_on, nights, lure_replaced, recorded_by)
    values (1, 1, '2026-06-05', 4, false, 1), (1, 1, '2026-06-06', 1, true, 1),
      (2, 2, '2026-06-05', 4, false, 1), (2, 2, '2026-06-06', 1, false, 1),
      (2, 3, '2026-06-06', 1, false, 1), (2, 3, '2026-06-05', 4, false, 1),
      (2, 4, '2026-06-05', 4, false, 1);
    insert into species_count
    values (1, 1, 100), (3, 1, 100), (4, 2, 0), (5, 1, 0), (6, 1, 100), (7, 2, 3);
    end $$
    """
  test_db.run(main.main, before_latest_counts, inserts: [stored], () => {
    expect standing(1) == (1, true) and standing(2) == (1, false)
    expect manager().get("/sites/1/traps").json_at("items.0.is_over_threshold") == "true"
    expect test_db.rows("select is_over_threshold from trap order by id")
      == [["t"], ["t"], ["f"], ["t"]]

    checks = manager().get("/checks?site_id=1")
    expect checks.int_at("items.size") == 2
    expect checks.int_at("items.0.nights") == 1 and checks.json_at("items.0.catches") == "[]"
    expect checks.int_at("items.1.nights") == 4
      and checks.json_at("items.1.catches")
        == `[{"species_id":1,"count":100,"per_trap_night":25.000,"is_over_threshold":true}]`
  })
}

test "after an upgrade, every stored alarm is untreated" {
  // North has the catches of `with_june_catches`. At South, C is over threshold but retired, D is
  // over, and E isn't.
  stored: Sql = """
    do $$ begin
    insert into species (name, name_key, threshold) values ('Moth', 'moth', 2), ('Fly', 'fly', 0.5);
    insert into site (name, trigger_level, traps_over, is_flagged)
    values ('North', 2, 2, true), ('South', 2, 1, false);
    insert into trap (site_id, label, set_on, is_over_threshold, is_retired)
    values (1, 'A', '2026-06-01', true, false), (1, 'B', '2026-06-01', true, false),
      (2, 'C', '2026-06-01', true, true), (2, 'D', '2026-06-01', true, false),
      (2, 'E', '2026-06-01', false, false);
    insert into trap_check (site_id, trap_id, checked_on, nights, lure_replaced, recorded_by)
    select site_id, id, '2026-06-05', 4, false, 1 from trap order by id;
    insert into species_count
    values (1, 1, 12), (1, 2, 4), (2, 1, 10), (2, 2, 2), (3, 1, 9), (4, 1, 9), (5, 1, 8);
    insert into latest_count select check_id, species_id, '2026-06-05', count from species_count;
    end $$
    """
  test_db.run(main.main, before_treatments, inserts: [stored], () => {
    expect standing(1) == (2, true) and untreated(1) == (2, true)
    expect standing(2) == (1, false) and untreated(2) == (1, false)
    expect pests_at(1) == [
      `1: 2 over, 2 untreated, latest "2026-06-05", until null`,
      `2: 1 over, 1 untreated, latest "2026-06-05", until null`,
    ]
    expect treat(1, "2026-06-06", [moths], 14).status() == 201 and untreated(1) == (1, false)
  })
}

// An older build accepted all of these. Trap 2 is "Old", and its catch is lost in its nights.
const odd_names_and_dates: Sql = """
  do $$ begin
  insert into account (name, role) values (chr(8203), 'technician');
  insert into species (name, name_key, threshold)
  select name, lower(name), 2
  from unnest(array['Codling moth', 'Codling moth' || chr(8203), 'Pear' || chr(160) || 'psylla']) name;
  insert into site (name, trigger_level) values ('North' || chr(9) || 'orchard', 1);
  insert into trap (site_id, label, set_on, is_over_threshold, is_retired)
  values (1, 'Row 5', '2026-06-01', false, false), (1, 'Old', '0026-06-01', false, false),
    (1, 'Row' || chr(160) || '5', '2026-06-01', false, false),
    (1, 'a' || chr(10) || 'b', '2026-06-01', false, false);
  insert into trap_check (site_id, trap_id, checked_on, nights, lure_replaced, recorded_by)
  values (1, 2, '2026-06-05', date '2026-06-05' - date '0026-06-01', false, 1);
  insert into species_count values (1, 1, 500);
  insert into latest_count values (2, 1, '2026-06-05', 500);
  insert into treatment (site_id, treated_on, product, days_protected, protected_until, recorded_by)
  values (1, '0026-06-06', chr(8203), 14, '0026-06-20', 1);
  insert into treated_species values (1, 1, 1, '0026-06-20');
  end $$
  """

fn with_odd_names_and_dates(scene: fn()) {
  test_db.run(main.main, before_name_keys, inserts: [odd_names_and_dates], scene)
}

fn shown(path: Str, field: Str) -> List<Text> {
  page = manager().get(path)
  List.filled_by(Size(page.int_at("items.size")), i => page.text_at("items.{i}.{field}"))
}

test "after an upgrade, names and dates that would now be refused are shown as they were" {
  with_odd_names_and_dates(() => {
    expect shown("/accounts", "name") == ["admin", "\u{200b}"]
    expect shown("/species", "name") == ["Codling moth", "Codling moth\u{200b}", "Pear\u{a0}psylla"]
    expect shown("/sites", "name") == ["North\torchard"]
    expect shown("/sites/1/traps", "label") == ["Row 5", "Old", "Row\u{a0}5", "a\nb"]
    expect shown("/sites/1/traps", "set_on")[1] == "0026-06-01"
    expect shown("/sites/1/treatments", "treated_on") == ["0026-06-06"]
    expect shown("/sites/1/treatments", "product") == ["\u{200b}"]
    expect nights_and_catch("2026-06-05") == (730_489, "0.001")
  })
}

test "after an upgrade, those can still be used, and new names are compared with them" {
  with_odd_names_and_dates(() => {
    for id in [1, 3, 4] {
      trap = TestTrap { site_id: 1, id }
      expect trap.check("2026-06-05", [(1, 0), (2, 0)]).status() == 201
      expect trap.correct(`{"set_on":"2026-05-30"}`).status() == 200
    }

    pear = manager().post("/species", species_body("Pear psylla", "2"))
    expect refusal(pear) == (409, "name_taken")
    expect post_trap(1, "a b").text_at("code") == "label_taken"
      and post_trap(1, "Row 7").status() == 201

    expect manager().patch("/sites/1", `{"trigger_level":1}`).text_at("name") == "North\torchard"
    expect manager().patch("/species/2", `{"threshold":3}`).status() == 200
    expect manager().put("/sites/1/technicians/2", "").status() == 204

    oldest = TestTrap { site_id: 1, id: 2 }
    expect oldest.correct(`{"label":"Row 6"}`).text_at("set_on") == "0026-06-01"
    expect oldest.correct(`{"set_on":"2026-06-01"}`).status() == 200
    found = manager().get("/checks?trap_id=2")
    expect found.int_at("items.0.nights") == 4
    expect found.json_at("items.0.catches.0.per_trap_night") == "125.000"
    expect standing(1) == (1, true) and untreated(1) == (1, true)
    expect withdraw_treatment_at(1, 1).status() == 200
  })
}

test "after an upgrade, a trap can't be sent its own label while another's clashes with it" {
  with_odd_names_and_dates(() => {
    (five, twin) = (TestTrap { site_id: 1, id: 1 }, TestTrap { site_id: 1, id: 3 })
    for reply in [five.correct(`{"label":"Row 5"}`), twin.correct(`{"label":"Row\u00a05"}`)] {
      expect refusal(reply) == (409, "label_taken")
    }

    expect twin.correct(`{"label":"Row 6"}`).status() == 200
    expect five.correct(`{"label":"Row 5"}`).status() == 200
  })
}

// ## Any edit to a trap's history

// One trap, set on February 2 and checked on the 4th, the 6th and the 8th. It caught nothing.
fn with_three_checks(scene: fn()) {
  with_server(() => {
    trap = new_trap(new_site("North"), "A", "2027-02-02")
    for day in [4, 6, 8] { expect trap.check("2027-02-0{day}", []).status() == 201 }

    scene()
  })
}

// Rules 1 to 3, from the stored rows.
fn expect_right_nights() {
  var previous = test_db.rows("select extract(day from set_on) from trap")[0][0]
  for check in test_db.rows("""
    select extract(day from checked_on), extract(day from checked_on - nights), nights >= 1
    from trap_check order by checked_on
    """) {
    expect check[1] == previous and check[2] == "t"
    previous = check[0]
  }
}

type Day = Int where 1 <= it <= 9  // of February
type FewNights = Int where 0 <= it <= 4

type Edit =
  | add(Day, FewNights)
  | delete(Day)
  | set_nights(Day, FewNights)
  | move_check(Day, Day)
  | move_set_on(Day)
  | recount

fn feb(day: Day) -> Date { Date.of(2027, 2, day) else panic("that's a date") }

fn Edit.statement(self) -> sql.Statement {
  match self {
    :add(day, nights) => """
      insert into trap_check (site_id, trap_id, checked_on, nights, lure_replaced, recorded_by)
      values (1, 1, {feb(day)}, {nights}, false, 1)
      """
    :delete(day) => "delete from trap_check where checked_on = {feb(day)}"
    :set_nights(day, nights) =>
      "update trap_check set nights = {nights} where checked_on = {feb(day)}"
    :move_check(day, to) =>
      "update trap_check set checked_on = {feb(to)} where checked_on = {feb(day)}"
    :move_set_on(day) => "update trap set set_on = {feb(day)}"
    :recount => """
      update trap_check set nights = checked_on - coalesce(
        (select max(checked_on) from trap_check other where other.checked_on < trap_check.checked_on),
        (select set_on from trap))
      """
  }
}

fn edits_commit(edits: [Edit], is_serializable: Bool = true) -> Bool {
  commits(edits.map(one => one.statement()), is_serializable)
}

type Edits = List<Edit> where it.size <= 3
type Transactions = [Edits; 12]

test "whatever is sent, no commit leaves a check with the wrong nights" (sent: Transactions) {
  set_time_limit(5m)
  with_three_checks(() => {
    for edits in sent {
      _ = edits_commit(edits)
      expect_right_nights()
    }
  })
}

test "any checks can be deleted, but a later one has to be given their nights" {
  days: List<Day> = each([4], [6], [8], [4, 6], [4, 8], [6, 8], [4, 6, 8])
  with_three_checks(() => {
    deletes = days.map(day => Edit.delete(day))
    has_no_later = days[0] + 2 * days.size == 10
    expect edits_commit(deletes) == has_no_later
    expect edits_commit(deletes + [:recount])
    expect_right_nights()
  })
}

test "edits that are each right can't overlap to leave the wrong nights" {
  set_time_limit(5m)
  is_serializable = each(true, false)  // Another program may use either level.
  pair: List<List<Edit>> = each(
    [[:delete(8)], [:add(9, 1)]],
    [[:delete(4), :set_nights(6, 4)], [:move_set_on(1), :set_nights(4, 3)]],
    [[:move_set_on(3), :set_nights(4, 1)], [:add(3, 1), :set_nights(4, 1)]],
  )
  with_three_checks(() => {
    saved =
      simulate(only: [], () => tasks.map_index(2, i => edits_commit(pair[i], is_serializable)))
    expect saved.has(true)
    expect_right_nights()
  })
}

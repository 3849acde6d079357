// Changes that arrive at the same time. Those that replace tokens are in accounts.tests.
import keys
import sql
import tasks
import server/scenarios { Reply }
import server/test_db
import ./helpers {
  TestTrap, assign_to, check_body, flies, manager, moths, needs_treatment, new_account, new_site,
  new_species, new_trap, nights_and_catch, post_trap, species_body, standing, stored_trap,
  test_keys, trap_body, treat, untreated, with_june_catches, with_june_trap, with_server,
  withdraw_treatment_at,
}

with scenarios, Keys, keys.KeyChecks = test_keys()

test "when a trap's check is sent twice at once, only one is saved" {
  with_server(() => {
    trap = new_trap(new_site("North"), "A")
    statuses = tasks.map_index(2, _ => trap.check("2027-02-05", []).status())
    expect statuses.sorted() == [201, 409]
  })
}

test "when a check is sent twice at once under one key, it's saved once and both are told so" {
  with_june_trap(trap => {
    (client, body) = (manager().with_header("idempotency-key", "k"), check_body("2026-06-05", []))
    replies =
      simulate(only: [], () => tasks.map_index(2, _ => client.post("{trap.path()}/checks", body)))
    expect replies.all(reply => reply.status() == 201 and reply.int_at("id") == 1)
  })
}

test "when two species that look the same are added at once, only one is" {
  with_server(() => {
    bodies = [species_body("Pear psylla", "1"), species_body("Pear\u{a0}psylla", "1")]
    statuses = simulate(
      only: [],
      () => tasks.map_index(2, i => manager().post("/species", bodies[i]).status()),
    )
    expect statuses.sorted() == [201, 409]
  })
}

test "checks of one trap that arrive at once each count from the one before" {
  with_server(() => {
    (trap, days) =
      (new_trap(new_site("North"), "A"), ["2027-02-11", "2027-02-02", "2027-02-07", "2027-02-04"])
    expect tasks.map_index(4, i => trap.check(days[i], []).status()).all(status => status == 201)
    expect test_db.rows("select nights from trap_check order by checked_on")
      == [["1"], ["2"], ["3"], ["4"]]
  })
}

test "traps that go over at once are all counted" {
  with_server(() => {
    (moth, north) = (new_species("Moth", "1"), new_site("North", trigger_level: 3))
    hung = [new_trap(north, "A"), new_trap(north, "B"), new_trap(north, "C")]
    replies = tasks.map_index(3, i => hung[i].check("2027-02-02", [(moth, 5)]))
    expect replies.count(reply => reply.json_at("is_site_flagged") == "true") == 1
    expect standing(north) == (3, true)
  })
}

test "a check that races a new threshold ends up judged by it" {
  with_server(() => {
    (moth, north) = (new_species("Moth", "9"), new_site("North"))
    trap = new_trap(north, "A")
    statuses = simulate(only: [], () => tasks.map_index(2, i => {
      if i == 0 { return trap.check("2027-02-02", [(moth, 5)]).status() }
      manager().patch("/species/{moth}", `{"threshold":1}`).status()
    }))

    expect statuses == [201, 200] and standing(north) == (1, true)
  })
}

test "a check that races its technician's removal is saved with its flag, or not at all" {
  with_server(() => {
    (ann, moth, north) = (new_account("ann"), new_species("Moth", "1"), new_site("North"))
    (path, body) = ("{new_trap(north, "A").path()}/checks", check_body("2027-02-02", [(moth, 5)]))
    assign_to(ann, north)
    statuses = simulate(only: [], () => tasks.map_index(2, i => {
      if i == 0 { return ann.client.post(path, body).status() }
      manager().delete("/sites/{north}/technicians/{ann.id}").status()
    }))

    saved = manager().get("/checks").int_at("items.size")
    expect statuses == [if saved == 1 { 201 } else { 404 }, 204]
    expect standing(north) == (saved, saved == 1)
    expect ann.client.get("/checks").int_at("items.size") == 0
  })
}

test "withdrawals and a late entry that arrive at once leave the nights of the checks that remain" {
  with_june_trap(trap => {
    for (day, count) in [(5, 0), (7, 0), (9, 13)] {
      _ = trap.check("2026-06-0{day}", [(moths, count)])
    }

    statuses = simulate(only: [], () => tasks.map_index(4, i => {
      if i == 0 { return trap.check("2026-06-02", []).status() }
      trap.withdraw(min(i, 2)).status()
    }))

    expect statuses[..2] == [201, 200] and statuses[2..].sorted() == [200, 404]
    expect nights_and_catch("2026-06-09") == (7, "1.857") and standing(1) == (0, false)
  })
}

test "a withdrawal that races its trap's retirement is made in full, or refused" {
  with_june_trap(trap => {
    _ = trap.check("2026-06-05", [(moths, 40)])
    statuses = simulate(only: [], () => tasks.map_index(2, i => {
      if i == 0 {
        trap.withdraw(1).status()
      } else {
        manager().post("{trap.path()}/retire", "").status()
      }
    }))

    is_kept = manager().get("/checks").int_at("items.size") == 1
    expect statuses == [if is_kept { 409 } else { 200 }, 204] and standing(1) == (0, false)
    expect manager().get("/sites/1/traps").json_at("items.0.is_over_threshold") == "{is_kept}"
  })
}

test "treatments that arrive at once are all counted" {
  with_june_catches((_, _) => {
    replies = simulate(only: [], () => tasks.map_index(2, i => treat(1, "2026-06-06", [i + 1], 14)))
    expect replies.all(reply => reply.status() == 201) and untreated(1) == (0, false)
  })
}

test "when two treatments that answer the same alarms are withdrawn at once, those come back" {
  with_june_catches((_, _) => {
    for day in [6, 7] { _ = treat(1, "2026-06-0{day}", [moths, flies], 0) }
    replies = simulate(only: [], () => tasks.map_index(2, i => withdraw_treatment_at(1, i + 1)))
    expect replies.count(reply => needs_treatment(reply)) == 1 and untreated(1) == (2, true)
  })
}

test "an alarm that's raised while its treatment is recorded or withdrawn ends up judged by that" {
  (is_withdrawal, is_by_threshold) = (each(false, true), each(false, true))
  with_june_trap(trap => {
    _ = trap.check("2026-06-05", [(moths, 8)])
    if is_withdrawal { _ = treat(1, "2026-06-06", [moths], 14) }

    statuses = simulate(only: [], () => tasks.map_index(2, i => {
      reply = if i == 0 {
        if is_withdrawal {
          withdraw_treatment_at(1, 1)
        } else {
          treat(1, "2026-06-06", [moths], 14)
        }
      } else if is_by_threshold {
        manager().patch("/species/{moths}", `{"threshold":1}`)
      } else {
        trap.check("2026-06-09", [(moths, 40)])
      }

      reply.status()
    }))

    expect statuses
      == [if is_withdrawal { 200 } else { 201 }, if is_by_threshold { 200 } else { 201 }]
    expect standing(1) == (1, true)
    expect untreated(1) == if is_withdrawal { (1, true) } else { (0, false) }
  })
}

test "a corrected date that races an earlier check leaves that check some nights, or refuses it" {
  day = each(2, 4)
  with_june_trap(trap => {
    _ = trap.check("2026-06-09", [(flies, 1)])
    statuses = simulate(only: [], () => tasks.map_index(2, i => {
      if i == 0 { return trap.correct(`{"set_on":"2026-06-03"}`).status() }
      trap.check("2026-06-0{day}", [(moths, 3)]).status()
    }))

    nights = test_db.rows("select nights from trap_check order by checked_on")
    if day == 4 {
      expect statuses == [200, 201] and nights == [["1"], ["5"]] and standing(1) == (1, true)
    } else if statuses[0] == 200 {
      expect statuses[1] == 409 and nights == [["6"]] and standing(1) == (0, false)
    } else {
      expect statuses == [409, 201] and nights == [["1"], ["7"]] and standing(1) == (1, true)
    }
  })
}

test "a corrected date that races the first check's withdrawal ends up with the check after it" {
  with_june_trap(trap => {
    _ = [trap.check("2026-06-05", []), trap.check("2026-06-09", [(moths, 13)])]
    statuses = simulate(only: [], () => tasks.map_index(2, i => {
      if i == 0 {
        trap.correct(`{"set_on":"2026-06-03"}`).status()
      } else {
        trap.withdraw(1).status()
      }
    }))

    expect statuses == [200, 200]
    expect nights_and_catch("2026-06-09") == (6, "2.167") and standing(1) == (1, true)
  })
}

test "corrections of a trap's label and of its date that arrive at once are both kept" {
  with_june_trap(trap => {
    _ = trap.check("2026-06-05", [(moths, 8)])
    bodies = [`{"label":"B"}`, `{"set_on":"2026-06-03"}`]
    statuses = simulate(only: [], () => tasks.map_index(2, i => trap.correct(bodies[i]).status()))
    expect statuses == [200, 200] and stored_trap() == ["B", "2026-06-03", "2", "t", "t"]
  })
}

// ## Any changes at once

pub type JuneDay = Int where 2 <= it <= 9
pub type OneOfTwo = Int where 1 <= it <= 2

// Every kind of change that reaches a site's flags. A number is a trap's or a treatment's id,
// except that a check is withdrawn by its own. Checks 1 and 3 are trap 1's.
pub type Change =
  | record(OneOfTwo, JuneDay)
  | withdraw(OneOfTwo, is_later: Bool)
  | treat(JuneDay)
  | withdraw_treatment(OneOfTwo)
  | correct(OneOfTwo, JuneDay)
  | add_trap(OneOfTwo)
  | retire
  | trigger_level(OneOfTwo)
  | threshold(OneOfTwo)

pub fn Change.send(self) -> Reply {
  match self {
    :record(id, day) => (TestTrap { site_id: 1, id }).check("2026-06-0{day}", [(moths, 6)])
    :withdraw(id, is_later) =>
      (TestTrap { site_id: 1, id }).withdraw(if is_later { id + 2 } else { id })
    :treat(day) => treat(1, "2026-06-0{day}", [moths, flies], 1)
    :withdraw_treatment(id) => withdraw_treatment_at(1, id)
    :correct(id, day) => (TestTrap { site_id: 1, id }).correct(trap_body("{day}", "2026-05-2{day}"))
    :add_trap(label) => post_trap(1, "{label + 1}")
    :retire => manager().post("/sites/1/traps/2/retire", "")
    :trigger_level(level) => manager().patch("/sites/1", "\{\"trigger_level\":{level}}")
    :threshold(n) => manager().patch("/species/{moths}", "\{\"threshold\":{4 * n - 3}}")
  }
}

// A change that conflicts or deadlocks with another is undone and run again, which is what stalls
// it, and in the end fails it with 503. A sequence isn't rolled back, so this one counts each try
// that gets as far as a write, and the table counts those that are committed.
const count_tries: Sql = """
  do $$ declare name text; begin
  create table committed (try bigserial);
  create function count_try() returns trigger language plpgsql as $body$ begin
    if current_setting('test.is_counted', true) is distinct from 'yes' then
      perform set_config('test.is_counted', 'yes', true);
      insert into committed default values;
    end if;
    return null;
  end $body$;
  foreach name in array array['site', 'trap', 'trap_check', 'species_count', 'treatment', 'species'] loop
    execute format('create trigger count_try before insert or update or delete on %I
      execute function count_try()', name);
  end loop;
  end $$
  """

test "any changes that arrive at once take turns, and none has to be undone and run again" (
  changes: [Change; 6],
) {
  set_time_limit(5m)
  with_june_catches((a, b) => {
    _ = [a.check("2026-06-08", [(moths, 9)]), b.check("2026-06-08", [(flies, 9)])]
    for day in [4, 6] { _ = treat(1, "2026-06-0{day}", [moths], 1) }
    with db.Pool = db.new_pool(), db.Db = test_db.of_scene() { _ = db.execute("{count_tries}") }

    statuses = tasks.map_index(6, i => changes[i].send().status())
    expect statuses.all(status => status is 200 | 201 | 204 | 404 | 409)
    expect test_db.rows("""
      select (select count(*) from committed) = coalesce(pg_sequence_last_value('committed_try_seq'), 0)
      """)
      == [["t"]]
  })
}

import sql
import tasks
import server/access_test { Customer }
import server/db
import server/request_search
import server/scenarios { Reply, TestClient, anonymous, fill_in_path, served_routes, wait }
import server/test_db
import ./helpers {
  Account, add_account, assign_to, check_body, manager, new_site, new_species, new_trap, standing,
  test_keys, with_server, with_token, with_june_trap, moths, nights_and_catch, treatment_body,
  with_june_catches, flies, treat, untreated, needs_treatment, withdraw_at, trap_body, TestTrap,
  species_body, add_trap,
}

with scenarios, Keys, KeyChecks = test_keys()

test "only managers hand out tokens, and a new token ends the last one" {
  with_server(() => {
    ann = add_account("ann")
    expect anonymous().post("/accounts/{ann.id}/token", "").status() == 401
    expect ann.client.post("/accounts/{ann.id}/token", "").status() == 403
    expect manager().post("/accounts/{ann.id}/token", "").status() == 201
    expect ann.client.post("/accounts/{ann.id}/token", "").status() == 401
  })
}

test "only managers list the accounts" {
  with_server(() => {
    ann = add_account("ann")
    expect ann.client.get("/accounts").status() == 403
    expect manager().get("/accounts").json_at("items.1")
      == `{"id":2,"name":"ann","role":"technician"}`
  })
}

// ## Tokens that have ended

test "the admin can't be given a token that would outlast ADMIN_TOKEN" {
  with_server(() => {
    reply = add_account("cy", "manager").client.post("/accounts/1/token", "")
    expect reply.status() == 409 and reply.text_at("code") == "token_is_a_setting"
    expect manager().get("/accounts").status() == 200
  })
}

// Account 1 is the admin's, 2 is another manager's, and 3 is a technician's.
type AccountId = Int where 1 <= it <= 3
data Replacement { sender: AccountId, of: AccountId }

test "only the newest of the tokens that an account has been given signs in" (
  replacements: [Replacement; 6],
) {
  with_server(() => {
    var given: List<List<TestClient>> = [
      [manager()],
      [add_account("cy", "manager").client],
      [add_account("ann").client],
    ]
    for replacement in replacements {
      sender = given[replacement.sender - 1].last() else panic("each account began with a token")
      reply = sender.post("/accounts/{replacement.of}/token", "")
      status = if replacement.sender == 3 { 403 } else if replacement.of == 1 { 409 } else { 201 }
      expect reply.status() == status
      if status == 201 {
        given[replacement.of - 1].push(with_token("new", reply.text_at("token")))
      }
    }

    for clients in given {
      for i, client in clients {
        expect client.get("/sites").status() == if i == clients.size - 1 { 200 } else { 401 }
      }
    }
  })
}

// The request signs in with its headers, but its token is replaced before its body has arrived.
// With a body that took a few seconds more, the library would sign it in again.
fn send_while_replaced(sender: Account, send: fn(TestClient) -> Reply) -> Reply {
  replies = tasks.map_index(2, i => {
    if i == 0 { return send(sender.client.with_slow_body(2s)) }
    wait(1s)
    manager().post("/accounts/{sender.id}/token", "")
  })

  expect replies[1].status() == 201
  replies[0]
}

test "a manager whose token is replaced can't get another with a request that they began earlier" {
  with_server(() => {
    cy = add_account("cy", "manager")
    reply = send_while_replaced(cy, client => client.post("/accounts/{cy.id}/token", `{}`))
    expect reply.status() == 401
  })
}

test "whichever comes first, a manager who races their token's replacement is shut out" {
  with_server(() => {
    cy = add_account("cy", "manager")
    senders = [manager(), cy.client]
    replies = simulate(
      only: [],
      () => tasks.map_index(2, i => senders[i].post("/accounts/{cy.id}/token", "")),
    )

    expect with_token("new", replies[0].text_at("token")).get("/accounts").status() == 200
    if replies[1].status() != 401 {
      expect with_token("cy", replies[1].text_at("token")).get("/accounts").status() == 401
    }
  })
}

test "when two managers replace each other's tokens at once, only one does" {
  with_server(() => {
    both = [add_account("cy", "manager"), add_account("di", "manager")]
    statuses = simulate(only: [], () => tasks.map_index(2, i => {
      both[i].client.post("/accounts/{both[1 - i].id}/token", "").status()
    }))

    expect statuses.sorted() == [201, 401]
  })
}

test "a manager can't undo their token's replacement with a request that's waiting behind it" {
  with_server(() => {
    cy = add_account("cy", "manager")
    senders = [manager(), cy.client]
    statuses = tasks.map_index(3, i => {
      if i == 2 {
        hold("select from account where id = {cy.id} for no key update", 5s)
        return 0
      }

      wait(1s * (i + 1))
      senders[i].post("/accounts/{cy.id}/token", "").status()
    })

    expect statuses[..2] == [201, 401]
  })
}

// This finds each route by itself, including any that's added later. Each id in a path is 1.
test "no route reads or writes for a token that was replaced while its request was arriving" {
  set_time_limit(5m)
  role = each("manager", "technician")
  with_two_species(() => {
    _ = new_trap(new_site("North"), "A")
    routes = served_routes().filter(((_, pattern)) => pattern != "/healthz")
    expect not routes.is_empty()

    for (method, pattern) in routes {
      sender = add_account("ann", role)
      if role == "technician" { assign_to(sender, 1) }
      path = fill_in_path(pattern, ["1"])[0]
      is_forbidden = sender.client.call(method, path, `{}`).status() == 403
      reply = send_while_replaced(sender, client => client.call(method, path, `{}`))
      expect (method, pattern, reply.status())
        == (method, pattern, if is_forbidden { 403 } else { 401 })
    }
  })
}

// ## Callers at the same time

test "when a trap's check is sent twice at once, only one is saved" {
  with_server(() => {
    trap = new_trap(new_site("North"), "A")
    statuses = tasks.map_index(2, _ => trap.check("2027-02-05", []).status())
    expect statuses.sorted() == [201, 409]
  })
}

test "when a check is sent twice at once under one key, it's saved once and both are told so" {
  with_june_trap(trap => {
    (client, body) = (manager().with_header("idempotency-key", "k"), check_body("2026-06-05", []))
    replies =
      simulate(only: [], () => tasks.map_index(2, _ => client.post("{trap.path()}/checks", body)))
    expect replies.all(reply => reply.status() == 201 and reply.int_at("id") == 1)
  })
}

test "when two species that look the same are added at once, only one is" {
  with_server(() => {
    bodies = [species_body("Pear psylla", "1"), species_body("Pear\u{a0}psylla", "1")]
    statuses = simulate(
      only: [],
      () => tasks.map_index(2, i => manager().post("/species", bodies[i]).status()),
    )
    expect statuses.sorted() == [201, 409]
  })
}

test "checks of one trap that arrive at once each count from the one before" {
  with_server(() => {
    (trap, days) =
      (new_trap(new_site("North"), "A"), ["2027-02-11", "2027-02-02", "2027-02-07", "2027-02-04"])
    expect tasks.map_index(4, i => trap.check(days[i], []).status()).all(status => status == 201)
    expect test_db.rows("select nights from trap_check order by checked_on")
      == [["1"], ["2"], ["3"], ["4"]]
  })
}

test "traps that go over at once are all counted" {
  with_server(() => {
    (moth, north) = (new_species("Moth", "1"), new_site("North", trigger_level: 3))
    hung = [new_trap(north, "A"), new_trap(north, "B"), new_trap(north, "C")]
    replies = tasks.map_index(3, i => hung[i].check("2027-02-02", [(moth, 5)]))
    expect replies.count(reply => reply.json_at("is_site_flagged") == "true") == 1
    expect standing(north) == (3, true)
  })
}

test "a check that races a new threshold ends up judged by it" {
  with_server(() => {
    (moth, north) = (new_species("Moth", "9"), new_site("North"))
    trap = new_trap(north, "A")
    statuses = simulate(only: [], () => tasks.map_index(2, i => {
      if i == 0 { return trap.check("2027-02-02", [(moth, 5)]).status() }
      manager().patch("/species/{moth}", `{"threshold":1}`).status()
    }))

    expect statuses == [201, 200] and standing(north) == (1, true)
  })
}

test "a check that races its technician's removal is saved with its flag, or not at all" {
  with_server(() => {
    (ann, moth, north) = (add_account("ann"), new_species("Moth", "1"), new_site("North"))
    (path, body) = ("{new_trap(north, "A").path()}/checks", check_body("2027-02-02", [(moth, 5)]))
    assign_to(ann, north)
    statuses = simulate(only: [], () => tasks.map_index(2, i => {
      if i == 0 { return ann.client.post(path, body).status() }
      manager().delete("/sites/{north}/technicians/{ann.id}").status()
    }))

    saved = manager().get("/checks").int_at("items.size")
    expect statuses == [if saved == 1 { 201 } else { 404 }, 204]
    expect standing(north) == (saved, saved == 1)
    expect ann.client.get("/checks").int_at("items.size") == 0
  })
}

test "withdrawals and a late entry that arrive at once leave the nights of the checks that remain" {
  with_june_trap(trap => {
    for (day, count) in [(5, 0), (7, 0), (9, 13)] {
      _ = trap.check("2026-06-0{day}", [(moths, count)])
    }

    statuses = simulate(only: [], () => tasks.map_index(4, i => {
      if i == 0 { return trap.check("2026-06-02", []).status() }
      trap.withdraw(min(i, 2)).status()
    }))

    expect statuses[..2] == [201, 200] and statuses[2..].sorted() == [200, 404]
    expect nights_and_catch("2026-06-09") == (7, "1.857") and standing(1) == (0, false)
  })
}

test "a withdrawal that races its trap's retirement is made in full, or refused" {
  with_june_trap(trap => {
    _ = trap.check("2026-06-05", [(moths, 40)])
    statuses = simulate(only: [], () => tasks.map_index(2, i => {
      if i == 0 {
        trap.withdraw(1).status()
      } else {
        manager().post("{trap.path()}/retire", "").status()
      }
    }))

    is_kept = manager().get("/checks").int_at("items.size") == 1
    expect statuses == [if is_kept { 409 } else { 200 }, 204] and standing(1) == (0, false)
    expect manager().get("/sites/1/traps").json_at("items.0.is_over_threshold") == "{is_kept}"
  })
}

test "treatments that arrive at once are all counted" {
  with_june_catches((_, _) => {
    replies = simulate(only: [], () => tasks.map_index(2, i => treat(1, "2026-06-06", [i + 1], 14)))
    expect replies.all(reply => reply.status() == 201) and untreated(1) == (0, false)
  })
}

test "when two treatments that answer the same alarms are withdrawn at once, those come back" {
  with_june_catches((_, _) => {
    for day in [6, 7] { _ = treat(1, "2026-06-0{day}", [moths, flies], 0) }
    replies = simulate(only: [], () => tasks.map_index(2, i => withdraw_at(1, i + 1)))
    expect replies.count(reply => needs_treatment(reply)) == 1 and untreated(1) == (2, true)
  })
}

test "an alarm that's raised while its treatment is recorded or withdrawn ends up judged by that" {
  (is_withdrawal, is_by_threshold) = (each(false, true), each(false, true))
  with_june_trap(trap => {
    _ = trap.check("2026-06-05", [(moths, 8)])
    if is_withdrawal { _ = treat(1, "2026-06-06", [moths], 14) }

    statuses = simulate(only: [], () => tasks.map_index(2, i => {
      reply = if i == 0 {
        if is_withdrawal { withdraw_at(1, 1) } else { treat(1, "2026-06-06", [moths], 14) }
      } else if is_by_threshold {
        manager().patch("/species/{moths}", `{"threshold":1}`)
      } else {
        trap.check("2026-06-09", [(moths, 40)])
      }

      reply.status()
    }))

    expect statuses
      == [if is_withdrawal { 200 } else { 201 }, if is_by_threshold { 200 } else { 201 }]
    expect standing(1) == (1, true)
    expect untreated(1) == if is_withdrawal { (1, true) } else { (0, false) }
  })
}

test "a corrected date that races an earlier check leaves that check some nights, or refuses it" {
  day = each(2, 4)
  with_june_trap(trap => {
    _ = trap.check("2026-06-09", [(flies, 1)])
    statuses = simulate(only: [], () => tasks.map_index(2, i => {
      if i == 0 { return trap.correct(`{"set_on":"2026-06-03"}`).status() }
      trap.check("2026-06-0{day}", [(moths, 3)]).status()
    }))

    nights = test_db.rows("select nights from trap_check order by checked_on")
    if day == 4 {
      expect statuses == [200, 201] and nights == [["1"], ["5"]] and standing(1) == (1, true)
    } else if statuses[0] == 200 {
      expect statuses[1] == 409 and nights == [["6"]] and standing(1) == (0, false)
    } else {
      expect statuses == [409, 201] and nights == [["1"], ["7"]] and standing(1) == (1, true)
    }
  })
}

test "a corrected date that races the first check's withdrawal ends up with the check after it" {
  with_june_trap(trap => {
    _ = [trap.check("2026-06-05", []), trap.check("2026-06-09", [(moths, 13)])]
    statuses = simulate(only: [], () => tasks.map_index(2, i => {
      if i == 0 {
        trap.correct(`{"set_on":"2026-06-03"}`).status()
      } else {
        trap.withdraw(1).status()
      }
    }))

    expect statuses == [200, 200]
    expect nights_and_catch("2026-06-09") == (6, "2.167") and standing(1) == (1, true)
  })
}

test "corrections of a trap's label and of its date that arrive at once are both kept" {
  with_june_trap(trap => {
    _ = trap.check("2026-06-05", [(moths, 8)])
    bodies = [`{"label":"B"}`, `{"set_on":"2026-06-03"}`]
    statuses = simulate(only: [], () => tasks.map_index(2, i => trap.correct(bodies[i]).status()))
    expect statuses == [200, 200] and stored_trap() == ["B", "2026-06-03", "2", "t", "t"]
  })
}

// This is one statement, since a request whose client has gone may commit between two.
fn stored_trap() -> List<Text?> {
  test_db.rows("""
    select label, set_on, nights, is_flagged, needs_treatment from trap, trap_check, site
    """)[0]
}

type JuneDay = Int where 2 <= it <= 9
type OneOfTwo = Int where 1 <= it <= 2

// Every kind of change that reaches a site's flags. A number is a trap's or a treatment's id,
// except that a check is withdrawn by its own. Checks 1 and 3 are trap 1's.
type Change =
  | record(OneOfTwo, JuneDay)
  | withdraw(OneOfTwo, is_later: Bool)
  | treat(JuneDay)
  | withdraw_treatment(OneOfTwo)
  | correct(OneOfTwo, JuneDay)
  | add_trap(OneOfTwo)
  | retire
  | trigger_level(OneOfTwo)
  | threshold(OneOfTwo)

fn Change.send(self) -> Reply {
  match self {
    :record(id, day) => (TestTrap { site_id: 1, id }).check("2026-06-0{day}", [(moths, 6)])
    :withdraw(id, is_later) =>
      (TestTrap { site_id: 1, id }).withdraw(if is_later { id + 2 } else { id })
    :treat(day) => treat(1, "2026-06-0{day}", [moths, flies], 1)
    :withdraw_treatment(id) => withdraw_at(1, id)
    :correct(id, day) => (TestTrap { site_id: 1, id }).correct(trap_body("{day}", "2026-05-2{day}"))
    :add_trap(label) => add_trap("{label + 1}")
    :retire => manager().post("/sites/1/traps/2/retire", "")
    :trigger_level(level) => manager().patch("/sites/1", "\{\"trigger_level\":{level}}")
    :threshold(n) => manager().patch("/species/{moths}", "\{\"threshold\":{4 * n - 3}}")
  }
}

// A change that conflicts or deadlocks with another is undone and run again, which is what stalls
// it, and in the end fails it with 503. A sequence isn't rolled back, so this one counts each try
// that gets as far as a write, and the table counts those that are committed.
const count_tries: Sql = """
  do $$ declare name text; begin
  create table committed (try bigserial);
  create function count_try() returns trigger language plpgsql as $body$ begin
    if current_setting('test.is_counted', true) is distinct from 'yes' then
      perform set_config('test.is_counted', 'yes', true);
      insert into committed default values;
    end if;
    return null;
  end $body$;
  foreach name in array array['site', 'trap', 'trap_check', 'species_count', 'treatment', 'species'] loop
    execute format('create trigger count_try before insert or update or delete on %I
      execute function count_try()', name);
  end loop;
  end $$
  """

test "any changes that arrive at once take turns, and none has to be undone and run again" (
  changes: [Change; 6],
) {
  set_time_limit(5m)
  with_june_catches((a, b) => {
    _ = [a.check("2026-06-08", [(moths, 9)]), b.check("2026-06-08", [(flies, 9)])]
    for day in [4, 6] { _ = treat(1, "2026-06-0{day}", [moths], 1) }
    with db.Pool = db.new_pool(), db.Db = test_db.of_scene() { _ = db.execute("{count_tries}") }

    statuses = tasks.map_index(6, i => changes[i].send().status())
    expect statuses.all(status => status is 200 | 201 | 204 | 404 | 409)
    expect test_db.rows("""
      select (select count(*) from committed) = coalesce(pg_sequence_last_value('committed_try_seq'), 0)
      """)
      == [["t"]]
  })
}

// Keeps the statement's locks for this long.
fn hold(statement: sql.Statement, time: Duration) {
  with db.Pool = db.new_pool() {
    var database = test_db.of_scene()
    database.idle_transaction_timeout = none
    with db.Db = database {
      db.transaction_no_retry(tx => {
        _ = tx.execute_and_count(statement)
        wait(time)
      })
    }
  }
}

test "every kind of change that waits for a slow new threshold is saved, and reading goes on" {
  set_time_limit(5m)
  time = each(5s, 55s)  // A request usually has 30 s.
  with_june_catches((a, _) => {
    _ = new_trap(new_site("South"), "A").check("2027-02-02", [(moths, 3)])
    _ = treat(1, "2026-06-06", [moths], 1)
    changes: List<Change> = [
      :treat(7),
      :withdraw_treatment(1),
      :withdraw(2, is_later: false),
      :correct(2, 2),
      :add_trap(2),
      :trigger_level(1),
    ]

    // There are more checks than the server has connections.
    statuses = tasks.map_index(30, i => {
      if i == 0 {
        // The threshold has to reach this site, so it takes as long as with very many traps.
        hold("select from site where id = 2 for no key update", time)
        return 200
      }

      wait(if i == 1 { 1s } else { 2s })
      if i == 1 { return Change.threshold(2).send().status() }
      if i == 2 {
        wait(1s)
        began = Clock.monotonic()
        expect standing(2) == (1, true) and Clock.monotonic() - began < 1s
        return 200
      }

      if changes.get(i - 3) is some(change) { return change.send().status() }
      a.check("2026-07-{i.zero_pad(2)}", [(flies, 0)]).status()
    })

    expect statuses[..9] == [200, 200, 200, 201, 200, 200, 200, 201, 200]
    expect statuses[9..].all(status => status == 201)
    expect standing(1) == (0, false) and standing(2) == (0, false)
  })
}

test "a read that the database holds up is given up on after 30 s" {
  with_june_trap(_ => {
    _ = tasks.map_index(2, i => {
      if i == 0 { return hold("lock table trap", 1m) }
      wait(1s)
      began = Clock.monotonic()
      expect manager().get("/sites/1/traps").status() == 504 and Clock.monotonic() - began < 31s
    })
  })
}

test "clients that are slow to send their changes don't hold up another" {
  with_june_trap(trap => {
    statuses = tasks.map_index(21, i => {
      if i > 0 {
        body = check_body("2026-07-{i.zero_pad(2)}", [])
        return manager().with_slow_body(20s).post("{trap.path()}/checks", body).status()
      }

      wait(1s)
      began = Clock.monotonic()
      status = trap.check("2026-06-05", []).status()
      expect Clock.monotonic() - began < 1s
      status
    })

    expect statuses.all(status => status == 201)
  })
}

test "a body that's too large gets 413, unless an id in its path can't be read" {
  with_june_trap(_ => {
    body = trap_body("x".repeat(max_body))
    expect manager().post("/sites/1/traps", body).status() == 413
    expect manager().post("/sites/north/traps", body).status() == 404
  })
}

// ## Failures

test "whatever fails, a check and its flag are saved together, and a retry saves them once" {
  set_time_limit(5m)
  with_server(() => {
    (moth, north) = (new_species("Moth", "1"), new_site("North"))
    (path, body) = ("{new_trap(north, "A").path()}/checks", check_body("2027-02-02", [(moth, 5)]))
    client = manager().with_header("idempotency-key", "k")

    reply = simulate(() => client.post(path, body))
    saved = manager().get("/checks").int_at("items.size")
    expect standing(north) == (saved, saved == 1)
    if reply.end is :status(201) { expect saved == 1 }

    expect client.post(path, body).status() == 201
    expect manager().get("/checks").int_at("items.size") == 1 and standing(north) == (1, true)
  })
}

test "whatever fails, a withdrawal, the next check's nights and the flag are saved together" {
  set_time_limit(5m)
  with_june_trap(trap => {
    _ = [trap.check("2026-06-07", [(moths, 0)]), trap.check("2026-06-09", [(moths, 6)])]
    (client, path) = (manager().with_header("idempotency-key", "k"), "{trap.path()}/checks/1")

    reply = simulate(() => client.delete(path))

    // This is one statement, since a request whose client has gone may commit between two.
    stored = test_db.rows("""
      select (select count(*) from trap_check), (select nights from trap_check where id = 2),
        traps_over, is_flagged
      from site
      """)
    is_kept = stored[0][0] == "2"
    expect stored[0] == if is_kept { ["2", "2", "1", "t"] } else { ["1", "8", "0", "f"] }
    if reply.end is :status(200) { expect not is_kept }

    expect client.delete(path).json_at("is_site_flagged") == "false"
    expect nights_and_catch("2026-06-09") == (8, "0.750") and standing(1) == (0, false)
  })
}

test "whatever fails, a correction, the first check's nights and the flags are saved together" {
  set_time_limit(5m)
  with_june_trap(trap => {
    _ = trap.check("2026-06-05", [(moths, 8)])
    (client, body) = (manager().with_header("idempotency-key", "k"), trap_body("B", "2026-06-03"))
    before: List<Text?> = ["A", "2026-06-01", "4", "f", "f"]
    after: List<Text?> = ["B", "2026-06-03", "2", "t", "t"]

    reply = simulate(() => client.patch(trap.path(), body))
    stored = stored_trap()
    expect stored == after or (stored == before and reply.end is not :status(200))

    expect client.patch(trap.path(), body).status() == 200 and stored_trap() == after
  })
}

test "whatever fails, a treatment or its withdrawal is saved with what it changes, and only once" {
  set_time_limit(5m)
  is_withdrawal = each(false, true)
  with_june_catches((_, _) => {
    if is_withdrawal { _ = treat(1, "2026-06-06", [moths, flies], 14) }
    treated: List<Text?> = ["1", "2", "0", "f"]
    unanswered: List<Text?> = ["0", "0", "2", "t"]
    (before, after) = if is_withdrawal { (treated, unanswered) } else { (unanswered, treated) }

    reply = simulate(() => change_treatment(is_withdrawal))
    stored = stored_treatments()
    expect stored == after or (stored == before and reply.end is not :status(200 | 201))

    expect needs_treatment(change_treatment(is_withdrawal)) == is_withdrawal
    expect stored_treatments() == after
  })
}

// Each call is a retry of the first.
fn change_treatment(is_withdrawal: Bool) -> Reply {
  client = manager().with_header("idempotency-key", "k")
  if is_withdrawal { return client.delete("/sites/1/treatments/1") }
  client.post("/sites/1/treatments", treatment_body("2026-06-06", [moths, flies], 14))
}

// This is one statement, since a request whose client has gone may commit between two.
fn stored_treatments() -> List<Text?> {
  test_db.rows("""
    select (select count(*) from treatment), (select count(*) from treated_species),
      traps_untreated, needs_treatment
    from site
    """)[0]
}

// ## Who may reach what

test "a technician who's been unassigned can't get a check's reply again" {
  with_server(() => {
    (ann, north) = (add_account("ann"), new_site("North"))
    (path, body) = ("{new_trap(north, "A").path()}/checks", check_body("2027-02-02", []))
    client = ann.client.with_header("idempotency-key", "k")
    assign_to(ann, north)
    expect client.post(path, body).status() == 201
    expect manager().delete("/sites/{north}/technicians/{ann.id}").status() == 204
    repeat = client.post(path, body)
    expect repeat.status() == 409 and repeat.text_at("code") == "already_done"
    expect ann.client.post(path, check_body("2027-02-03", [])).status() == 404
  })
}

fn with_two_species(scene: fn()) {
  with_server(() => {
    _ = [new_species("Moth", "1"), new_species("Fly", "1")]
    scene()
  })
}

fn set_up_crew(name: Str) -> Customer {
  (technician, spare, site_id) = (add_account(name), add_account("{name} spare"), new_site(name))
  assign_to(technician, site_id)
  assign_to(spare, site_id)
  for label in ["{name} A", "{name} B"] {
    path = "{new_trap(site_id, label).path()}/checks"
    _ = technician.client.post(path, check_body("2027-02-05", [(1, 9)]))
    _ = technician.client.post(
      "/sites/{site_id}/treatments",
      treatment_body("2027-02-03", [1, 2], 1),
    )
  }

  Customer {
    people: [technician.client],
    staff: [manager()],
    staff_only: [
      "/accounts/*",
      "POST /species",
      "PATCH /species/:species_id",
      "POST /sites",
      "PATCH /sites/:site_id",
      "/sites/:site_id/technicians/*",
      "POST /sites/:site_id/traps",
      "PATCH /sites/:site_id/traps/:trap_id",
      "POST /sites/:site_id/traps/:trap_id/retire",
      "DELETE /sites/:site_id/traps/:trap_id/checks/:check_id",
      "DELETE /sites/:site_id/treatments/:treatment_id",
    ],
    leavers: [
      (
        spare.client,
        manager().new_request("DELETE", "/sites/{site_id}/technicians/{spare.id}", ""),
      ),
    ],
  }
}

// This finds each route by itself, including any that's added later.
test "no route lets a technician reach another crew's site" {
  set_time_limit(5m)
  access_test.run(with_two_species, set_up_crew, [:shared("GET /species")])
}

// The database's rules refuse a commit with 500, so this finds a route that would break one.
test "no generated request breaks a rule, or gets a 500" (seed: request_search.Seed) {
  set_time_limit(5m)
  request_search.run(with_two_species, seed, set_up_crew, requests: 250)
}

// ## Query keys

fn expect_refused(path: Str, key: Str) {
  reply = manager().get(path)
  expect (path, reply.status()) == (path, 400)
  expect reply.text_at("field") == key and reply.text_at("error").contains(key)
}

test "a misspelt filter is refused, by name" {
  with_june_trap(_ => {
    expect_refused("/checks?site=1", "site")
    expect_refused("/checks?site_id=1&form=2026-06-01", "form")
    expect_refused("/sites?flagged=true", "flagged")
    expect_refused("/sites/1/traps?is_retired=false", "is_retired")
    expect_refused("/sites/1/pests?species_id=1", "species_id")

    listed = manager().get("/sites?is_flagged=false&limit=1")
    expect listed.status() == 200 and listed.int_at("items.0.id") == 1
  })
}

test "a filter with no value is refused by name, but an empty `after` is the first page" {
  with_june_trap(trap => {
    _ = [trap.check("2026-06-05", []), trap.check("2026-06-06", [])]
    expect_refused("/checks?site_id=", "site_id")
    expect_refused("/sites?is_flagged", "is_flagged")
    expect_refused("/sites?needs_treatment=", "needs_treatment")
    expect_refused("/checks?site_id=1&to=&after=", "to")
    expect_refused("/checks?site_id=&typo=1", "typo")
    for query in ["after=", "after"] {
      expect manager().get("/checks?{query}").int_at("items.size") == 2
    }
  })
}

// Each key that some list takes, with a value that suits it.
const list_keys: List<(Text, Text)> = [
  ("limit", "1"),
  ("after", ""),
  ("is_flagged", "false"),
  ("needs_treatment", "false"),
  ("site_id", "1"),
  ("trap_id", "1"),
  ("species_id", "1"),
  ("from", "2026-06-01"),
  ("to", "2026-06-30"),
]

fn takes(list: Str, key: Str) -> Bool {
  match key {
    "limit" | "after" => true
    "is_flagged" | "needs_treatment" => list == "/sites"
    else => list == "/checks"
  }
}

// This finds each list by itself, including any that's added later. Each id in a path is 1.
test "every list takes its own keys however they're escaped, and refuses any other by name" {
  set_time_limit(5m)
  with_june_trap(_ => {
    lists = served_routes()
      .filter(((method, _)) => method == "GET")
      .map(((_, pattern)) => fill_in_path(pattern, ["1"])[0])
      .filter(path => manager().get(path).contains(`"items"`))
    expect lists.size >= 8

    for list in lists {
      for (key, value) in list_keys {
        for sent in [key, "%{Int(key[0]).hex(2)}{key[1..]}"] {
          if takes(list, key) {
            expect manager().get("{list}?&{sent}={value}&").status() == 200
            if key != "after" {
              for empty in [sent, "{sent}="] { expect_refused("{list}?{empty}", key) }
            }
          } else {
            expect_refused("{list}?{sent}={value}", key)
          }
        }

        for near in [key.upper_ascii(), "{key}s", key[1..], "{key}[]", "?{key}"] {
          expect_refused("{list}?{near}={value}", near)
        }
      }

      // It's named even if it has no value, or another key's value is wrong.
      for query in ["typo", "typo=", "limit=1&typo=1&after=", "limit=0&typo=1"] {
        expect_refused("{list}?{query}", "typo")
      }

      for query in ["=1", "%ff=1", "%zz=1", "%00=1", "limit+=1"] {
        expect manager().get("{list}?{query}").status() == 400
      }
    }

    expect_refused("/checks?from=soon&typo=1", "typo")
  })
}

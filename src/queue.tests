import keys
import tasks
import server/scenarios { wait }
import ./helpers {
  check_body, flies, hold, manager, moths, new_site, new_trap, standing, test_keys, trap_body,
  treat, with_june_catches, with_june_trap,
}
import ./main
import ./turns { Change }

with scenarios, Keys, keys.KeyChecks = test_keys()

test "every kind of change that waits for a slow new threshold is saved, and reading goes on" {
  set_time_limit(5m)
  time = each(5s, 55s)  // A request usually has 30 s.
  with_june_catches((a, _) => {
    _ = new_trap(new_site("South"), "A").check("2027-02-02", [(moths, 3)])
    _ = treat(1, "2026-06-06", [moths], 1)
    changes: List<Change> = [
      :treat(7),
      :withdraw_treatment(1),
      :withdraw(2, is_later: false),
      :correct(2, 2),
      :add_trap(2),
      :trigger_level(1),
    ]

    // There are more checks than the server has connections.
    statuses = tasks.map_index(30, i => {
      if i == 0 {
        // The threshold has to reach this site, so it takes as long as with very many traps.
        hold("select from site where id = 2 for no key update", time)
        return 200
      }

      wait(if i == 1 { 1s } else { 2s })
      if i == 1 { return Change.threshold(2).send().status() }
      if i == 2 {
        wait(1s)
        began = Clock.monotonic()
        expect standing(2) == (1, true) and Clock.monotonic() - began < 1s
        return 200
      }

      if changes.get(i - 3) is some(change) { return change.send().status() }
      a.check("2026-07-{i.zero_pad(2)}", [(flies, 0)]).status()
    })

    expect statuses[..9] == [200, 200, 200, 201, 200, 200, 200, 201, 200]
    expect statuses[9..].all(status => status == 201)
    expect standing(1) == (0, false) and standing(2) == (0, false)
  })
}

test "a read that the database holds up is given up on after 30 s" {
  with_june_trap(_ => {
    _ = tasks.map_index(2, i => {
      if i == 0 { return hold("lock table trap", 1m) }
      wait(1s)
      began = Clock.monotonic()
      expect manager().get("/sites/1/traps").status() == 504 and Clock.monotonic() - began < 31s
    })
  })
}

test "clients that are slow to send their changes don't hold up another" {
  with_june_trap(trap => {
    statuses = tasks.map_index(21, i => {
      if i > 0 {
        body = check_body("2026-07-{i.zero_pad(2)}", [])
        return manager().with_slow_body(20s).post("{trap.path()}/checks", body).status()
      }

      wait(1s)
      began = Clock.monotonic()
      status = trap.check("2026-06-05", []).status()
      expect Clock.monotonic() - began < 1s
      status
    })

    expect statuses.all(status => status == 201)
  })
}

test "a body that's too large gets 413, unless an id in its path can't be read" {
  with_june_trap(_ => {
    body = trap_body("x".repeat(main.max_body))
    expect manager().post("/sites/1/traps", body).status() == 413
    expect manager().post("/sites/north/traps", body).status() == 404
  })
}

// Rule 6, including what a count, an order, a cursor or a refusal could give away. Each test plays
// a scene with a secret at another site and without it, and Ann has to be sent the same bytes in
// both.
import keys
import server/scenarios { TestClient, anonymous }
import server/two_worlds
import ./helpers {
  TestTrap, assign_to, check_body, manager, new_account, new_site, new_species, new_trap, test_keys,
  treat, with_server,
}

with scenarios, Keys, keys.KeyChecks = test_keys()

data Crews { ann: TestClient, bo: TestClient, own: TestTrap, hidden: TestTrap }

// Ann works at North, and used to work at South. Bo works at both. Species 1 is a moth and 2 a fly.
fn set_up(edit worlds: two_worlds.Worlds) -> Crews {
  _ = [new_species("Moth", "1"), new_species("Fly", "1")]
  (ann, bo, north, south) =
    (new_account("ann"), new_account("bo"), new_site("North"), new_site("South"))
  for site in [north, south] {
    for technician in [ann, bo] { assign_to(technician, site) }
  }

  (own, hidden) = (new_trap(north, "A"), new_trap(south, "B"))
  for (trap, day) in [(own, "2027-02-03"), (own, "2027-02-09"), (hidden, "2027-02-02")] {
    expect ann.client.post("{trap.path()}/checks", check_body(day, [(1, 1)])).status() == 201
  }

  expect manager().delete("/sites/{south}/technicians/{ann.id}").status() == 204
  worlds.also_get([
    "/sites?limit=1",
    "/sites?is_flagged=true",
    "/sites?is_flagged=false",
    "/sites?needs_treatment=true",
    "/sites?needs_treatment=false",
    "/checks?limit=1",
    "/checks?limit=2",
    "/checks?species_id=2",
    "/checks?site_id={south}&from=2027-02-05&to=2027-02-05",
    "/checks?trap_id={hidden.id}&species_id=2",
  ])
  Crews { ann: ann.client, bo: bo.client, own, hidden }
}

// Ann tries to record a check, through the trap's own site and through hers.
fn Crews.try_check(self, trap: TestTrap, day: Str) {
  for path in [trap.path(), TestTrap { ..trap, site_id: @own.site_id }.path()] {
    expect @ann.post("{path}/checks", check_body(day, [])).status() == 404
  }
}

test "a technician can't tell what was caught at another site, or when" {
  set_time_limit(5m)
  two_worlds.run(with_server, worlds => {
    crews = set_up(edit worlds)
    _ = worlds.secretly_either(
      owner: crews.bo,
      outsiders: [crews.ann, anonymous()],
      () => crews.hidden.check("2027-02-05", [(1, 50), (2, 50)]),
      () => crews.hidden.check("2027-02-20", []),
    )
    crews.try_check(crews.hidden, "2027-02-05")

    body = check_body("2027-02-05", [(2, 1)])
    expect crews.ann.post("{crews.own.path()}/checks", body).status() == 201
  })
}

test "a technician can't tell what was treated at another site, or when" {
  set_time_limit(5m)
  two_worlds.run(with_server, worlds => {
    crews = set_up(edit worlds)
    for trap in [crews.own, crews.hidden] { _ = trap.check("2027-02-12", [(1, 50)]) }
    _ = worlds.secretly_either(
      owner: crews.bo,
      outsiders: [crews.ann, anonymous()],
      () => treat(crews.hidden.site_id, "2027-02-12", [1, 2], 14),
      () => treat(crews.hidden.site_id, "2027-02-03", [2], 0),
    )
  })
}

// She records no check of her own afterward, since its id would count the hidden ones (NOTES.md).
test "a technician isn't shown that another site, or a trap or a check there, exists" {
  set_time_limit(5m)
  two_worlds.run(with_server, worlds => {
    crews = set_up(edit worlds)
    _ = worlds.secretly(owner: manager(), outsiders: [crews.ann, anonymous()], () => {
      trap = new_trap(new_site("East"), "C")
      _ = new_trap(crews.hidden.site_id, "D")
      _ = manager().post("{crews.hidden.path()}/retire", "")
      trap.check("2027-02-05", [(2, 50)])
    })

    crews.try_check(crews.hidden, "2027-02-05")
    crews.try_check(TestTrap { site_id: 3, id: 3 }, "2027-02-05")
  })
}

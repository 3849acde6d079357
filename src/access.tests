// Who may reach what. privacy.tests has what a technician could infer about another site.
import keys
import server/access_test { Customer }
import server/request_search
import server/scenarios
import ./helpers {
  assign_to, check_body, manager, new_account, new_site, new_trap, refusal, test_keys,
  treatment_body, with_server, with_two_species,
}

with scenarios, Keys, keys.KeyChecks = test_keys()

test "a technician who's been unassigned can't get a check's reply again" {
  with_server(() => {
    (ann, north) = (new_account("ann"), new_site("North"))
    (path, body) = ("{new_trap(north, "A").path()}/checks", check_body("2027-02-02", []))
    client = ann.client.with_header("idempotency-key", "k")
    assign_to(ann, north)
    expect client.post(path, body).status() == 201
    expect manager().delete("/sites/{north}/technicians/{ann.id}").status() == 204
    repeat = client.post(path, body)
    expect refusal(repeat) == (409, "already_done")
    expect ann.client.post(path, check_body("2027-02-03", [])).status() == 404
  })
}

fn set_up_crew(name: Str) -> Customer {
  (technician, spare, site_id) = (new_account(name), new_account("{name} spare"), new_site(name))
  assign_to(technician, site_id)
  assign_to(spare, site_id)
  for label in ["{name} A", "{name} B"] {
    path = "{new_trap(site_id, label).path()}/checks"
    _ = technician.client.post(path, check_body("2027-02-05", [(1, 9)]))
    _ = technician.client.post(
      "/sites/{site_id}/treatments",
      treatment_body("2027-02-03", [1, 2], 1),
    )
  }

  Customer {
    people: [technician.client],
    staff: [manager()],
    staff_only: [
      "/accounts/*",
      "POST /species",
      "PATCH /species/:species_id",
      "POST /sites",
      "PATCH /sites/:site_id",
      "/sites/:site_id/technicians/*",
      "POST /sites/:site_id/traps",
      "PATCH /sites/:site_id/traps/:trap_id",
      "POST /sites/:site_id/traps/:trap_id/retire",
      "DELETE /sites/:site_id/traps/:trap_id/checks/:check_id",
      "DELETE /sites/:site_id/treatments/:treatment_id",
    ],
    leavers: [
      (
        spare.client,
        manager().new_request("DELETE", "/sites/{site_id}/technicians/{spare.id}", ""),
      ),
    ],
  }
}

// This finds each route by itself, including any that's added later.
test "no route lets a technician reach another crew's site" {
  set_time_limit(5m)
  access_test.run(with_two_species, set_up_crew, [:shared("GET /species")])
}

// The database's rules refuse a commit with 500, so this finds a route that would break one.
test "no generated request breaks a rule, or gets a 500" (seed: request_search.Seed) {
  set_time_limit(5m)
  request_search.run(with_two_species, seed, set_up_crew, requests: 250)
}

import keys
import server/scenarios { Reply }
import ./helpers {
  bad_field, manager, moths, new_account, new_species, refusal, species_body, test_keys, treat,
  with_june_trap, with_server,
}

with scenarios, Keys, keys.KeyChecks = test_keys()

test "only a manager adds a species, and each only once" {
  with_server(() => {
    body = species_body("Codling moth", "0.5")
    expect new_account("ann").client.post("/species", body).status() == 403
    expect manager().post("/species", body).body
      == `{"id":1,"name":"Codling moth","threshold":0.500}`
    expect manager().post("/species", species_body(" codling MOTH", "2")).status() == 409
  })
}

test "a species needs a name, and a threshold that can be stored exactly" {
  with_server(() => {
    for threshold in ["-0.001", "1000000.001", "0.0005", "null"] {
      expect manager().post("/species", species_body("Moth", threshold)).status() == 400
    }

    for name in ["", "  ", "x".repeat(101)] {
      expect manager().post("/species", species_body(name, "1")).status() == 400
    }

    expect manager().post("/species", species_body("Medfly", "0")).status() == 201
    expect manager().post("/species", species_body("Thrips", "1000000")).status() == 201
  })
}

test "a technician can look up the species to count" {
  with_server(() => {
    moth = new_species("Moth", "2")
    expect new_account("ann").client.get("/species").int_at("items.0.id") == moth
  })
}

// ## The species that a check or a treatment lists

test "a species that's listed twice is refused as that, even if it's unknown" {
  with_june_trap(trap => {
    counted = trap.check("2026-06-05", [(99, 1), (99, 1)])
    expect refusal(counted) == (400, "repeated_species")
    expect counted.text_at("error") == "A species is counted twice."

    listed = treat(1, "2026-06-05", [99, 99], 14)
    expect refusal(listed) == (400, "repeated_species")
    expect listed.text_at("error") == "A species is listed twice."

    expect refusal(trap.check("2026-06-05", [(moths, 1), (99, 1)])) == (400, "unknown_species")
    expect refusal(treat(1, "2026-06-05", [moths, 99], 14)) == (400, "unknown_species")
  })
}

test "a repeated species is refused after an impossible date, and before a date with no nights" {
  with_june_trap(trap => {
    expect bad_field(trap.check("1999-12-31", [(99, 1), (99, 1)])) == "checked_on"
    expect bad_field(treat(1, "1999-12-31", [99, 99], 14)) == "treated_on"
    expect refusal(trap.check("2026-06-01", [(moths, 1), (moths, 1)])) == (400, "repeated_species")
  })
}

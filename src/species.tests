import keys
import server/scenarios
import ./helpers { add_account, manager, species_body, test_keys, with_server }

with scenarios, Keys, keys.KeyChecks = test_keys()

test "only a manager adds a species, and each only once" {
  with_server(() => {
    body = species_body("Codling moth", "0.5")
    expect add_account("ann").client.post("/species", body).status() == 403
    expect manager().post("/species", body).body
      == `{"id":1,"name":"Codling moth","threshold":0.500}`
    expect manager().post("/species", species_body(" codling MOTH", "2")).status() == 409
  })
}

test "a species needs a name, and a threshold that can be stored exactly" {
  with_server(() => {
    for threshold in ["-0.001", "1000000.001", "0.0005", "null"] {
      expect manager().post("/species", species_body("Moth", threshold)).status() == 400
    }

    for name in ["", "  ", "x".repeat(101)] {
      expect manager().post("/species", species_body(name, "1")).status() == 400
    }

    expect manager().post("/species", species_body("Medfly", "0")).status() == 201
    expect manager().post("/species", species_body("Thrips", "1000000")).status() == 201
  })
}

test "a technician can look up the species to count" {
  with_server(() => {
    moth = helpers.new_species("Moth", "2")
    expect add_account("ann").client.get("/species").int_at("items.0.id") == moth
  })
}

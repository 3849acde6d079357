import keys
import server/scenarios
import ./helpers {
  add_account, manager, new_site, new_species, new_trap, species_body, standing, test_keys,
  with_server,
}

with scenarios, Keys, keys.KeyChecks = test_keys()

test "only a manager adds a species, and each only once" {
  with_server(() => {
    body = species_body("Codling moth", "0.5")
    expect add_account("ann").client.post("/species", body).status() == 403
    expect manager().post("/species", body).body
      == `{"id":1,"name":"Codling moth","threshold":0.500}`
    expect manager().post("/species", species_body(" codling MOTH", "2")).status() == 409
  })
}

test "a species needs a name, and a threshold that can be stored exactly" {
  with_server(() => {
    for threshold in ["-0.001", "1000000.001", "0.0005", "null"] {
      expect manager().post("/species", species_body("Moth", threshold)).status() == 400
    }

    for name in ["", "  ", "x".repeat(101)] {
      expect manager().post("/species", species_body(name, "1")).status() == 400
    }

    expect manager().post("/species", species_body("Medfly", "0")).status() == 201
    expect manager().post("/species", species_body("Thrips", "1000000")).status() == 201
  })
}

test "a technician can look up the species to count" {
  with_server(() => {
    moth = new_species("Moth", "2")
    expect add_account("ann").client.get("/species").int_at("items.0.id") == moth
  })
}

test "a new threshold applies at once to every site's flag" {
  with_server(() => {
    (moth, fly) = (new_species("Moth", "5"), new_species("Fly", "1"))
    (north, south) = (new_site("North"), new_site("South"))
    _ = new_trap(north, "A").check("2027-02-03", [(moth, 8)])
    _ = new_trap(south, "A").check("2027-02-03", [(moth, 6)])
    _ = new_trap(south, "B").check("2027-02-03", [(moth, 8), (fly, 3)])
    expect standing(north) == (0, false) and standing(south) == (1, true)

    expect add_account("ann").client.patch("/species/{moth}", `{"threshold":0}`).status() == 403
    expect manager().patch("/species/99", `{"threshold":0}`).status() == 404
    expect manager().patch("/species/{moth}", `{"threshold":2.999}`).status() == 200
    expect standing(north) == (1, true) and standing(south) == (2, true)

    // South's second trap is still over for flies.
    expect manager().patch("/species/{moth}", `{"threshold":4}`).status() == 200
    expect standing(north) == (0, false) and standing(south) == (1, true)
  })
}

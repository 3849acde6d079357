import keys
import server/scenarios
import ./helpers {
  assign_to, manager, new_account, new_site, new_species, new_trap, standing, test_keys,
  with_server,
}

with scenarios, Keys, keys.KeyChecks = test_keys()

test "only a manager adds a site, and its trigger level is at least 1" {
  with_server(() => {
    body = `{"name":"North","trigger_level":1}`
    expect new_account("ann").client.post("/sites", body).status() == 403
    expect manager().post("/sites", body.replace("1", "0")).status() == 400
    expect manager().post("/sites", body).status() == 201
    expect manager().get("/sites/1").text_at("name") == "North"
    expect manager().get("/sites/2").status() == 404
  })
}

test "a technician sees a site only while they're assigned to it" {
  with_server(() => {
    (ann, bo) = (new_account("ann"), new_account("bo"))
    (north, south) = (new_site("North"), new_site("South"))
    assign_to(ann, north)
    assign_to(bo, south)

    expect manager().get("/sites").int_at("items.size") == 2
    listed = ann.client.get("/sites")
    expect listed.int_at("items.size") == 1 and listed.int_at("items.0.id") == north
    expect ann.client.get("/sites/{north}").status() == 200
    expect ann.client.get("/sites/{south}").status() == 404

    expect manager().delete("/sites/{north}/technicians/{ann.id}").status() == 204
    expect ann.client.get("/sites").int_at("items.size") == 0
    expect ann.client.get("/sites/{north}").status() == 404
    expect bo.client.get("/sites/{south}").status() == 200
  })
}

test "unassigning a technician from a site leaves every other assignment" {
  with_server(() => {
    crew = [new_account("ann"), new_account("bo"), new_account("cy")]
    for site in [new_site("North"), new_site("South"), new_site("East")] {
      for technician in crew { assign_to(technician, site) }
    }

    expect manager().delete("/sites/2/technicians/{crew[1].id}").status() == 204
    expect crew.map(technician => technician.client.get("/sites").int_at("items.size")) == [3, 2, 3]
    expect crew[1].client.get("/sites/2").status() == 404
  })
}

test "only a manager assigns, and only a technician to a site that exists" {
  with_server(() => {
    (ann, cy, north) = (new_account("ann"), new_account("cy", "manager"), new_site("North"))
    expect ann.client.put("/sites/{north}/technicians/{ann.id}", "").status() == 403
    expect cy.client.put("/sites/{north}/technicians/{cy.id}", "").status() == 409
    expect cy.client.put("/sites/{north}/technicians/99", "").status() == 404
    expect cy.client.put("/sites/99/technicians/{ann.id}", "").status() == 404

    assign_to(ann, north)
    assign_to(ann, north)
    assign_to(new_account("bo"), new_site("South"))
    listed = cy.client.get("/sites/{north}/technicians")
    expect listed.int_at("items.size") == 1 and listed.text_at("items.0.name") == "ann"
  })
}

test "a new trigger level applies at once, and sites can be listed by their flag" {
  with_server(() => {
    (ann, moth) = (new_account("ann"), new_species("Moth", "1"))
    (north, south) = (new_site("North", trigger_level: 2), new_site("South"))
    assign_to(ann, north)
    _ = new_trap(north, "A").check("2027-02-02", [(moth, 2)])
    expect ann.client.patch("/sites/{north}", `{"trigger_level":1}`).status() == 403
    for body in [`{"trigger_level":0}`, `{"is_flagged":true}`, `{"needs_treatment":false}`] {
      expect manager().patch("/sites/{north}", body).status() == 400
    }

    expect manager().patch("/sites/{north}", `{"trigger_level":1}`).body
      == `{"id":1,"name":"North","trigger_level":1,"traps_over":1,"is_flagged":true,`
        + `"traps_untreated":1,"needs_treatment":true}`
    for (is_flagged, id) in [(true, north), (false, south)] {
      listed = manager().get("/sites?is_flagged={is_flagged}")
      expect listed.int_at("items.size") == 1 and listed.int_at("items.0.id") == id
    }

    expect manager().patch("/sites/{north}", `{"name":"Top","trigger_level":2}`).text_at("name")
      == "Top"
    expect standing(north) == (1, false)
  })
}

test "a change to a site keeps what it leaves out, and a missing site gets 404 whatever is sent" {
  with_server(() => {
    north = new_site("North", trigger_level: 2)
    renamed = manager().patch("/sites/{north}", `{"name":"Top"}`)
    expect (renamed.text_at("name"), renamed.int_at("trigger_level")) == ("Top", 2)

    for body in [`{"name":null}`, `{"trigger_level":null}`, `{"name":"New","id":1}`] {
      expect manager().patch("/sites/{north}", body).status() == 400
      expect manager().patch("/sites/99", body).status() == 404
    }

    expect manager().patch("/sites/{north}", `{}`).body == renamed.body
  })
}

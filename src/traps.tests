import keys
import server/scenarios { wait }
import ./helpers {
  add_account, assign_to, manager, new_site, new_trap, test_keys, trap_body, with_server,
}

with scenarios, Keys, keys.KeyChecks = test_keys()

test "a manager adds and retires traps, and an assigned technician sees them" {
  with_server(() => {
    (ann, north, south) = (add_account("ann"), new_site("North"), new_site("South"))
    assign_to(ann, north)
    (first, elsewhere) = (new_trap(north, "A"), new_trap(south, "A"))
    expect ann.client.post("/sites/{north}/traps", trap_body("B")).status() == 403
    expect ann.client.post("{first.path()}/retire", "").status() == 403
    expect manager().post("/sites/99/traps", trap_body("B")).status() == 404
    expect manager().post("/sites/{north}/traps/{elsewhere.id}/retire", "").status() == 404
    expect manager().post("{first.path()}/retire", "").status() == 204

    listed = ann.client.get("/sites/{north}/traps")
    expect listed.int_at("items.size") == 1 and listed.json_at("items.0.is_retired") == "true"
    expect ann.client.get("/sites/{south}/traps").status() == 404
  })
}

test "a label is free again once its trap is retired" {
  with_server(() => {
    north = new_site("North")
    first = new_trap(north, "A")
    expect manager().post("/sites/{north}/traps", trap_body("a ")).status() == 409
    expect manager().post("{first.path()}/retire", "").status() == 204
    expect new_trap(north, "A").id != first.id
  })
}

test "a trap can't be set on a date that hasn't begun anywhere" {
  with_server(() => {
    path = "/sites/{new_site("North")}/traps"
    expect manager().post(path, trap_body("A", "2027-03-02")).status() == 400
    expect manager().post(path, trap_body("A", "0000-01-01")).status() == 400
    wait(1h)  // It's now past midnight at UTC+14.
    expect manager().post(path, trap_body("A", "2027-03-02")).status() == 201
    expect manager().post(path, trap_body("B", "2027-03-03")).status() == 400
  })
}

import keys
import server/scenarios { Reply }
import ./helpers {
  assign_to, ids, manager, new_account, new_site, new_species, new_trap, test_keys, with_server,
}

with scenarios, Keys, keys.KeyChecks = test_keys()

// Species 1 is a moth and 2 a fly. Site 1 has traps 1 and 2, and site 2 has trap 3.
fn record_five_checks() {
  (moth, fly) = (new_species("Moth", "2"), new_species("Fly", "1"))
  (north, south) = (new_site("North"), new_site("South"))
  (a, b, c) = (new_trap(north, "A"), new_trap(north, "B"), new_trap(south, "C"))
  _ = a.check("2027-02-05", [(moth, 4), (fly, 0)])
  _ = b.check("2027-02-05", [(moth, 9)])
  _ = c.check("2027-02-09", [(fly, 2)])
  _ = a.check("2027-02-12", [])
  _ = c.check("2027-02-03", [(moth, 1)])
}

fn found(query: Str) -> List<Int> { ids(manager().get("/checks?{query}")) }

test "a manager searches by site, trap, species and dates, newest first" {
  with_server(() => {
    record_five_checks()
    expect found("") == [4, 3, 2, 1, 5]
    expect found("site_id=2") == [3, 5]
    expect found("trap_id=1") == [4, 1]
    expect found("species_id=2") == [3, 1]
    expect found("from=2027-02-09") == [4, 3]
    expect found("to=2027-02-05") == [2, 1, 5]
    expect found("from=2027-02-05&to=2027-02-05") == [2, 1]
    expect found("site_id=1&species_id=1&from=2027-02-04&to=9999-12-31") == [2, 1]
    expect found("site_id=99").is_empty() and found("species_id=99").is_empty()

    for query in ["from=2027-02-06&to=2027-02-05", "from=soon", "site_id=north", "to=0000-01-01"] {
      expect manager().get("/checks?{query}").status() == 400
    }
  })
}

test "a check that's found has all of its catches, over its nights as they now are" {
  with_server(() => {
    record_five_checks()
    flies = manager().get("/checks?species_id=2")
    expect flies.int_at("items.0.nights") == 6
    expect flies.json_at("items.0.catches.0.per_trap_night") == "0.333"
    expect flies.int_at("items.1.catches.size") == 2
  })
}

test "pages go on between two checks of one date" {
  with_server(() => {
    record_five_checks()
    first = manager().get("/checks?limit=3")
    expect ids(first) == [4, 3, 2]
    expect found("limit=3&after={first.text_at("next")}") == [1, 5]
  })
}

test "a technician finds only the checks at their own sites" {
  with_server(() => {
    record_five_checks()
    ann = new_account("ann")
    expect ids(ann.client.get("/checks")).is_empty()
    assign_to(ann, 2)
    expect ids(ann.client.get("/checks")) == [3, 5]
    expect ids(ann.client.get("/checks?species_id=1")) == [5]
    expect ids(ann.client.get("/checks?site_id=1")).is_empty()
    expect ids(ann.client.get("/checks?trap_id=1")).is_empty()
  })
}

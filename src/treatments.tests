import keys
import server/scenarios { Reply }
import ./helpers {
  assign_to, flies, ids, manager, moths, needs_treatment, new_account, new_site, refusal, standing,
  test_keys, treat, treatment_body, untreated, with_june_catches, withdraw_treatment_at,
}

with scenarios, Keys, keys.KeyChecks = test_keys()

test "an assigned technician records a treatment in their own name, and can list it" {
  with_june_catches((_, _) => {
    ann = new_account("ann")
    assign_to(ann, 1)
    recorded =
      ann.client.post("/sites/1/treatments", treatment_body("2026-06-06", [flies, moths], 365))
    fields = `"id":1,"site_id":1,"treated_on":"2026-06-06","product":"Spinosad",`
      + `"species_ids":[1,2],"days_protected":365,"protected_until":"2027-06-06","recorded_by":2`
    expect recorded.status() == 201
      and recorded.body == "\{{fields},\"site_needs_treatment\":false}"
    expect ann.client.get("/sites/1/treatments").json_at("items") == "[\{{fields}}]"
  })
}

test "a treatment needs a product, known species, up to a year and a date that has begun" {
  with_june_catches((_, _) => {
    good = treatment_body("2026-06-06", [moths], 14)
    changes: List<(Text, List<Text>)> = [
      ("[1]", ["[]", "[1,1]", "[1,99]", "[1,9223372036854775807]", "null"]),
      ("14", ["-1", "366", "1.5", "null"]),
      ("Spinosad", ["", " ", "x".repeat(101)]),
      ("2026-06-06", ["9999-12-31", "2027-03-02", "2026-02-30", "0000-01-01"]),
      (`"product"`, [`"protected_until":"2030-01-01","product"`]),
      (`,"days_protected":14`, [""]),
    ]
    for (part, wrong) in changes {
      for sent in wrong {
        reply = manager().post("/sites/1/treatments", good.replace(part, sent))
        expect (sent, reply.status()) == (sent, 400)
      }
    }

    expect manager().get("/sites/1/treatments").json_at("items") == "[]"
    expect treat(1, "2027-03-01", [moths], 365).text_at("protected_until") == "2028-02-29"
    expect treat(1, "2000-01-01", [moths], 0).text_at("protected_until") == "2000-01-01"
  })
}

test "treatments are listed by newest date and then highest id, across pages too" {
  with_june_catches((_, _) => {
    for day in [2, 2, 3, 1] { _ = treat(1, "2026-06-0{day}", [moths], 9 - day) }
    _ = treat(new_site("South"), "2026-06-02", [moths], 0)
    expect ids(manager().get("/sites/1/treatments")) == [3, 2, 1, 4]

    var after = ""
    for id in [3, 2, 1, 4] {
      page = manager().get("/sites/1/treatments?limit=1&after={after}")
      expect ids(page) == [id]
      if id != 4 { after = page.text_at("next") }
    }
  })
}

test "treatments get 404 at a site that doesn't exist, or isn't the technician's" {
  with_june_catches((_, _) => {
    (ann, south) = (new_account("ann"), new_site("South"))
    assign_to(ann, 1)
    for (client, site_id) in [(ann.client, south), (ann.client, 9), (manager(), 9)] {
      path = "/sites/{site_id}/treatments"
      expect client.post(path, treatment_body("2026-06-06", [moths], 14)).status() == 404
      expect client.get(path).status() == 404
    }

    expect manager().get("/sites/{south}/treatments").json_at("items") == "[]"
  })
}

// ## What's still untreated

test "a treatment answers only the species that it lists, and settings apply at once" {
  with_june_catches((_, _) => {
    ann = new_account("ann")
    assign_to(ann, 1)
    expect standing(1) == (2, true) and untreated(1) == (2, true)
    expect ids(manager().get("/sites?needs_treatment=true")) == [1]

    recorded = ann.client.post("/sites/1/treatments", treatment_body("2026-06-06", [moths], 14))
    expect recorded.text_at("protected_until") == "2026-06-20" and not needs_treatment(recorded)
    expect standing(1) == (2, true) and untreated(1) == (1, false)
    expect ids(manager().get("/sites?is_flagged=true&needs_treatment=false")) == [1]
    for query in ["needs_treatment=true", "is_flagged=false&needs_treatment=false"] {
      expect ids(manager().get("/sites?{query}")).is_empty()
    }

    expect manager().patch("/species/{flies}", `{"threshold":0.4}`).status() == 200
    expect untreated(1) == (2, true)
    expect manager().patch("/species/{flies}", `{"threshold":0.5}`).status() == 200
    expect untreated(1) == (1, false)
    expect manager().patch("/sites/1", `{"trigger_level":1}`).json_at("needs_treatment") == "true"
  })
}

test "a catch is treated up to the last day of protection, and a later one calls for another" {
  with_june_catches((a, b) => {
    _ = treat(1, "2026-06-06", [moths, flies], 14)
    _ = a.check("2026-06-20", [(moths, 45)])
    expect untreated(1) == (0, false)
    _ = b.check("2026-06-21", [(moths, 48)])
    expect untreated(1) == (1, false)
    last = a.check("2026-06-21", [(moths, 3)])
    expect needs_treatment(last)

    expect a.withdraw(last.int_at("id")).body
      == `{"is_site_flagged":true,"site_needs_treatment":false}`
  })
}

test "an alarm has the date of the check that it rests on, and goes with its trap" {
  with_june_catches((a, b) => {
    _ = treat(1, "2026-06-05", [moths, flies], 0)
    expect untreated(1) == (0, false)
    _ = a.check("2026-06-09", [])
    expect untreated(1) == (0, false)
    _ = [a.check("2026-06-13", [(moths, 6)]), b.check("2026-06-13", [(moths, 24)])]
    expect untreated(1) == (1, false)
    expect needs_treatment(a.check("2026-06-11", []))

    expect manager().post("{b.path()}/retire", "").status() == 204
    expect standing(1) == (1, false) and untreated(1) == (1, false)
    expect treat(1, "2026-06-14", [moths], 0).status() == 201 and untreated(1) == (0, false)
  })
}

test "a treatment does nothing for another site" {
  with_june_catches((_, _) => {
    recorded = treat(new_site("South"), "2026-06-06", [moths, flies], 14)
    expect recorded.status() == 201 and not needs_treatment(recorded)
    expect untreated(1) == (2, true)
  })
}

// ## Withdrawing

test "the longest protection counts, until its treatment is withdrawn" {
  with_june_catches((_, _) => {
    _ = treat(1, "2026-06-02", [moths, flies], 2)
    expect untreated(1) == (2, true)
    _ = treat(1, "2026-06-02", [moths, flies], 3)
    expect untreated(1) == (0, false)
    _ = treat(1, "2026-06-03", [moths], 0)
    expect untreated(1) == (0, false)
    expect ids(manager().get("/sites/1/treatments")) == [3, 2, 1]

    withdrawn = withdraw_treatment_at(1, 2)
    expect withdrawn.status() == 200 and withdrawn.body == `{"site_needs_treatment":true}`
    expect untreated(1) == (2, true) and ids(manager().get("/sites/1/treatments")) == [3, 1]
    expect withdraw_treatment_at(1, 2).status() == 404
  })
}

// All that a manager is shown of the checks, the traps and the flag.
fn catches_and_flag() -> List<Text> {
  [manager().get("/checks").body, manager().get("/sites/1/traps").body, "{standing(1)}"]
}

test "no treatment changes a check or a flag, and withdrawing it leaves no trace" {
  species_ids: List<Int> = each([moths], [flies], [moths, flies])
  (day, days) = each(("2020-01-01", 0), ("2026-06-04", 1), ("2027-03-01", 365))
  with_june_catches((_, _) => {
    paths = ["/sites", "/sites/1/pests", "/sites/1/treatments"]
    (caught, shown) = (catches_and_flag(), paths.map(path => manager().get(path).body))

    id = treat(1, day, species_ids, days).int_at("id")
    expect catches_and_flag() == caught
    expect withdraw_treatment_at(1, id).status() == 200
    expect catches_and_flag() == caught and paths.map(path => manager().get(path).body) == shown
  })
}

test "only a manager withdraws a treatment, and by its own site's path" {
  with_june_catches((_, _) => {
    (ann, south) = (new_account("ann"), new_site("South"))
    assign_to(ann, 1)
    _ = [treat(1, "2026-06-06", [moths], 14), treat(south, "2026-06-06", [moths, flies], 14)]

    for path in ["1/treatments/1", "1/treatments/9", "2/treatments/2"] {
      expect ann.client.delete("/sites/{path}").status() == 403
    }

    for (site_id, id) in [(1, 2), (south, 1), (9, 1), (1, 9)] {
      expect withdraw_treatment_at(site_id, id).status() == 404
    }

    expect withdraw_treatment_at(south, 2).status() == 200
    expect untreated(1) == (1, false) and ids(manager().get("/sites/1/treatments")) == [1]
  })
}

test "a retry neither brings back a withdrawn treatment nor says that it's recorded" {
  with_june_catches((_, _) => {
    (path, body) = ("/sites/1/treatments", treatment_body("2026-06-06", [moths], 14))
    client = manager().with_header("idempotency-key", "k")
    expect withdraw_treatment_at(1, client.post(path, body).int_at("id")).status() == 200

    repeat = client.post(path, body)
    expect refusal(repeat) == (409, "already_done")
    expect untreated(1) == (2, true) and ids(manager().get(path)).is_empty()
  })
}

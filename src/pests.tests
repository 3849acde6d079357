import keys
import server/scenarios
import ./helpers {
  assign_to, flies, manager, moths, new_account, new_site, pests_at, test_keys, treat,
  with_june_catches, withdraw_treatment_at,
}

with scenarios, Keys, keys.KeyChecks = test_keys()

test "a site's pests are the species that have an alarm, a page at a time" {
  with_june_catches((_, _) => {
    first = manager().get("/sites/1/pests?limit=1")
    expect first.json_at("items")
      == `[{"species_id":1,"traps_over":2,"traps_untreated":2,"latest_alarm_on":"2026-06-05",`
        + `"protected_until":null}]`

    second = manager().get("/sites/1/pests?limit=1&after={first.text_at("next")}")
    expect second.json_at("items")
      == `[{"species_id":2,"traps_over":1,"traps_untreated":1,"latest_alarm_on":"2026-06-05",`
        + `"protected_until":null}]`
  })
}

test "a pest's alarms are untreated if they're later than its protection" {
  with_june_catches((a, b) => {
    _ = treat(1, "2026-06-06", [moths, flies], 14)
    _ = [a.check("2026-06-20", [(moths, 45)]), b.check("2026-06-21", [(moths, 48)])]
    _ = a.withdraw(a.check("2026-06-21", [(moths, 3)]).int_at("id"))
    expect pests_at(1) == [
      `1: 2 over, 1 untreated, latest "2026-06-21", until "2026-06-20"`,
      `2: 1 over, 0 untreated, latest "2026-06-05", until "2026-06-20"`,
    ]
  })
}

test "a pest is protected until the last day of any treatment that lists it" {
  with_june_catches((_, _) => {
    for days in [2, 3] { _ = treat(1, "2026-06-02", [moths, flies], days) }
    _ = treat(1, "2026-06-03", [moths], 0)
    expect pests_at(1)[0] == `1: 2 over, 0 untreated, latest "2026-06-05", until "2026-06-05"`
    _ = withdraw_treatment_at(1, 2)
    expect pests_at(1)[0] == `1: 2 over, 2 untreated, latest "2026-06-05", until "2026-06-04"`
  })
}

test "a retired trap has no alarms" {
  with_june_catches((a, b) => {
    _ = treat(1, "2026-06-05", [moths, flies], 0)
    _ = [a.check("2026-06-09", []), a.check("2026-06-13", [(moths, 6)])]
    _ = [b.check("2026-06-13", [(moths, 24)]), a.check("2026-06-11", [])]
    _ = manager().post("{b.path()}/retire", "")
    expect pests_at(1)[0] == `1: 1 over, 1 untreated, latest "2026-06-13", until "2026-06-05"`
    _ = manager().post("{a.path()}/retire", "")
    expect pests_at(1).is_empty()
  })
}

test "each site has its own pests, which a technician sees only if they're assigned to it" {
  with_june_catches((_, _) => {
    (ann, south) = (new_account("ann"), new_site("South"))
    assign_to(ann, 1)
    _ = treat(south, "2026-06-06", [moths, flies], 14)
    expect pests_at(south).is_empty()
    expect ann.client.get("/sites/1/pests").json_at("items.0.protected_until") == "null"
    expect ann.client.get("/sites/{south}/pests").status() == 404
    expect manager().get("/sites/9/pests").status() == 404
  })
}

import keys
import server/scenarios
import server/test_db
import ./helpers {
  TestTrap, assign_to, check_body, flies, june_1, manager, moths, new_account, new_site,
  new_species, new_trap, nights_and_catch, refusal, standing, test_keys, with_june_trap,
  with_server,
}

with scenarios, Keys, keys.KeyChecks = test_keys()

test "a catch is over the nights since that trap's previous check, or since it was set" {
  with_server(() => {
    (moth, fly, north) = (new_species("Moth", "2"), new_species("Fly", "0.5"), new_site("North"))
    (a, b, ann) = (new_trap(north, "A"), new_trap(north, "B"), new_account("ann"))
    assign_to(ann, north)

    body = check_body("2027-02-05", [(fly, 3), (moth, 8)], lure_replaced: true)
    first = ann.client.post("{a.path()}/checks", body)
    expect first.status() == 201 and first.int_at("nights") == 4
    expect first.text_at("checked_on") == "2027-02-05" and first.json_at("lure_replaced") == "true"
    expect first.int_at("recorded_by") == ann.id and first.int_at("trap_id") == a.id
    expect first.json_at("catches.0")
      == `{"species_id":1,"count":8,"per_trap_night":2.000,"is_over_threshold":false}`
    expect first.json_at("catches.1")
      == `{"species_id":2,"count":3,"per_trap_night":0.750,"is_over_threshold":true}`

    expect b.check("2027-02-07", []).int_at("nights") == 6
    second = a.check("2027-02-08", [(moth, 1)])
    expect second.int_at("nights") == 3 and second.json_at("catches.0.per_trap_night") == "0.333"
  })
}

test "a check needs a date of its own, after the trap was set and not in the future" {
  with_server(() => {
    trap = new_trap(new_site("North"), "A")
    expect trap.check("2027-01-31", []).status() == 409
    expect trap.check("2027-02-01", []).status() == 409
    expect trap.check("2027-02-02", []).status() == 201
    expect trap.check("2027-02-02", []).status() == 409
    for day in ["2027-03-02", "9999-12-31", "2027-02-30"] {
      expect trap.check(day, []).status() == 400
    }

    expect trap.check("2027-03-01", []).int_at("nights") == 27
  })
}

test "a check counts known species, each once, and within range" {
  with_server(() => {
    (moth, trap) = (new_species("Moth", "2"), new_trap(new_site("North"), "A"))
    expect trap.check("2027-02-02", [(moth, 1), (moth, 2)]).status() == 400
    expect trap.check("2027-02-02", [(moth, 1), (99, 2)]).status() == 400
    expect trap.check("2027-02-02", [(moth, -1)]).status() == 400
    expect trap.check("2027-02-02", [(moth, 1_000_001)]).status() == 400
    expect trap.check("2027-02-02", [(moth, 1_000_000)]).status() == 201
  })
}

test "a check is refused at another's site, and at a retired trap" {
  with_server(() => {
    (ann, north, south) = (new_account("ann"), new_site("North"), new_site("South"))
    (own, other, body) = (new_trap(north, "A"), new_trap(south, "A"), check_body("2027-02-02", []))
    assign_to(ann, north)
    expect ann.client.post("{other.path()}/checks", body).status() == 404
    expect ann.client.post("/sites/{north}/traps/{other.id}/checks", body).status() == 404

    expect manager().post("{own.path()}/retire", "").status() == 204
    expect ann.client.post("{own.path()}/checks", body).status() == 409
  })
}

test "a site is flagged while enough traps' latest checks are over threshold" {
  with_server(() => {
    (moth, fly) = (new_species("Moth", "2"), new_species("Fly", "0.5"))
    (north, south) = (new_site("North", trigger_level: 2), new_site("South"))
    (a, b) = (new_trap(north, "A"), new_trap(north, "B"))

    // A trap that's over for two species, or at two checks, counts once.
    expect a.check("2027-02-02", [(moth, 3), (fly, 1)]).json_at("is_site_flagged") == "false"
    _ = a.check("2027-02-03", [(moth, 3), (fly, 0)])
    _ = b.check("2027-02-03", [(moth, 4), (fly, 1)])  // exactly at both thresholds
    expect standing(north) == (1, false)

    expect b.check("2027-02-05", [(moth, 0), (fly, 2)]).json_at("is_site_flagged") == "true"
    expect standing(north) == (2, true) and standing(south) == (0, false)

    expect a.check("2027-02-06", [(moth, 0)]).json_at("is_site_flagged") == "false"
    expect standing(north) == (1, false)
  })
}

test "retiring a trap takes it out of the count" {
  with_server(() => {
    (moth, north) = (new_species("Moth", "2"), new_site("North"))
    trap = new_trap(north, "A")
    _ = trap.check("2027-02-02", [(moth, 3)])
    expect standing(north) == (1, true)
    expect manager().post("{trap.path()}/retire", "").status() == 204
    expect standing(north) == (0, false)
  })
}

test "a late entry splits the next check's nights, which can put that one over threshold" {
  with_server(() => {
    (moth, north) = (new_species("Moth", "2"), new_site("North"))
    trap = new_trap(north, "A")
    _ = trap.check("2027-02-11", [(moth, 12)])

    // This one's own catch is over, but it isn't the latest.
    expect trap.check("2027-02-03", [(moth, 50)]).int_at("nights") == 2
    expect standing(north) == (0, false)

    expect trap.check("2027-02-08", [(moth, 0)]).int_at("nights") == 5
    expect standing(north) == (1, true)
    expect test_db.rows("select nights from trap_check order by checked_on")
      == [["2"], ["5"], ["3"]]
    expect trap.check("2027-02-03", []).contains("already_checked")
  })
}

// ## Species that a check leaves out

test "a species' alarm stands until a check counts that species again" {
  with_june_trap(trap => {
    expect trap.check("2026-06-05", [(moths, 100)]).json_at("is_site_flagged") == "true"

    lure_only = trap.check("2026-06-06", [])
    expect lure_only.int_at("nights") == 1 and lure_only.json_at("is_site_flagged") == "true"
    expect standing(1) == (1, true)
    expect manager().get("/sites/1/traps").json_at("items.0.is_over_threshold") == "true"

    expect trap.check("2026-06-08", [(flies, 0)]).json_at("is_site_flagged") == "true"
    expect standing(1) == (1, true)
    expect manager().get("/sites/1/traps").json_at("items.0.is_over_threshold") == "true"

    expect trap.check("2026-06-10", [(moths, 4)]).json_at("is_site_flagged") == "false"
    expect nights_and_catch("2026-06-10") == (2, "2.000") and standing(1) == (0, false)
  })
}

test "a new threshold reaches a count that later checks left out" {
  with_june_trap(trap => {
    _ = [trap.check("2026-06-05", [(moths, 10)]), trap.check("2026-06-09", [(flies, 0)])]
    expect nights_and_catch("2026-06-05") == (4, "2.500") and standing(1) == (1, true)

    expect manager().patch("/species/{moths}", `{"threshold":2.5}`).status() == 200
    expect standing(1) == (0, false)
    expect manager().patch("/species/{moths}", `{"threshold":2}`).status() == 200
    expect standing(1) == (1, true)
  })
}

test "a late entry can put a count over threshold that later checks left out, until it's withdrawn" {
  with_june_trap(trap => {
    _ = [trap.check("2026-06-05", [(moths, 6)]), trap.check("2026-06-09", [(flies, 0)])]
    expect nights_and_catch("2026-06-05") == (4, "1.500") and standing(1) == (0, false)

    expect trap.check("2026-06-03", []).json_at("is_site_flagged") == "true"
    expect nights_and_catch("2026-06-05") == (2, "3.000") and standing(1) == (1, true)

    withdrawn = trap.withdraw(3)
    expect withdrawn.status() == 200 and withdrawn.json_at("is_site_flagged") == "false"
    expect nights_and_catch("2026-06-05") == (4, "1.500") and standing(1) == (0, false)
  })
}

type OtherDay = Int where 2 <= it <= 9 and it != 5
type MothsOverThreshold = Int where 9 <= it <= 20

data Visit { day: OtherDay, lists_flies: Bool }

test "in any order of dates, no check clears the alarm of a species that it doesn't list" (
  count: MothsOverThreshold,
  visits: [Visit; 6],
) {
  with_june_trap(trap => {
    _ = trap.check("2026-06-05", [(moths, count)])
    for i, visit in visits {
      counts: List<(Int, Int)> = if visit.lists_flies { [(flies, 0)] } else { [] }
      is_free = visits[..i].all(earlier => earlier.day != visit.day)
      expect trap.check("2026-06-0{visit.day}", counts).status() == if is_free { 201 } else { 409 }
      expect standing(1) == (1, true)
    }
  })
}

// ## Withdrawing a check

test "a withdrawn check frees its date, but not its id" {
  with_june_trap(trap => {
    mistyped = trap.check("2026-06-05", [(moths, 40)]).int_at("id")
    expect standing(1) == (1, true)

    withdrawn = trap.withdraw(mistyped)
    expect withdrawn.status() == 200
      and withdrawn.body == `{"is_site_flagged":false,"site_needs_treatment":false}`
    expect manager().get("/checks?site_id=1").int_at("items.size") == 0
    expect trap.withdraw(mistyped).status() == 404

    right = trap.check("2026-06-05", [(moths, 4)])
    expect right.status() == 201 and right.int_at("id") != mistyped
    expect nights_and_catch("2026-06-05") == (4, "1.000")
  })
}

test "a withdrawn check gives its nights to the next, and an earlier count can stand again" {
  with_june_trap(trap => {
    for (day, count) in [(5, 12), (7, 0), (9, 6)] {
      _ = trap.check("2026-06-0{day}", [(moths, count)])
    }

    expect nights_and_catch("2026-06-09") == (2, "3.000") and standing(1) == (1, true)

    expect trap.withdraw(2).json_at("is_site_flagged") == "false"
    expect nights_and_catch("2026-06-09") == (4, "1.500") and standing(1) == (0, false)

    expect trap.withdraw(3).json_at("is_site_flagged") == "true"
    expect nights_and_catch("2026-06-05") == (4, "3.000") and standing(1) == (1, true)
  })
}

test "only a manager withdraws a check, by its own path, and not from a retired trap" {
  with_june_trap(trap => {
    (ann, beside, elsewhere) =
      (new_account("ann"), new_trap(1, "B"), new_trap(new_site("South"), "A"))
    assign_to(ann, 1)
    id = ann.client.post("{trap.path()}/checks", check_body("2026-06-05", [(moths, 40)]))
      .int_at("id")
    wrong_paths = [
      beside,
      elsewhere,
      TestTrap { ..trap, site_id: 2 },
      TestTrap { ..trap, site_id: 9 },
    ]

    expect ann.client.delete("{trap.path()}/checks/{id}").status() == 403
    for other in wrong_paths { expect other.withdraw(id).status() == 404 }
    expect standing(1) == (1, true)

    for retired in [trap, beside] {
      expect manager().post("{retired.path()}/retire", "").status() == 204
    }

    refused = trap.withdraw(id)
    expect refusal(refused) == (409, "trap_retired")
    for other in wrong_paths { expect other.withdraw(id).status() == 404 }
    expect trap.withdraw(id + 1).status() == 404
    expect nights_and_catch("2026-06-05") == (4, "10.000")
  })
}

test "a retry neither brings back a withdrawn check nor says that it's recorded" {
  with_june_trap(trap => {
    (path, body) = ("{trap.path()}/checks", check_body("2026-06-05", [(moths, 40)]))
    client = manager().with_header("idempotency-key", "k")
    expect trap.withdraw(client.post(path, body).int_at("id")).status() == 200

    repeat = client.post(path, body)
    expect refusal(repeat) == (409, "already_done")
    expect standing(1) == (0, false) and manager().get("/checks").int_at("items.size") == 0
  })
}

// What a manager is shown of a trap that's alone at its site, apart from ids.
fn TestTrap.picture(self) -> List<Text> {
  found = manager().get("/checks?trap_id={@id}")
  var shown: List<Text> = ["{standing(@site_id)}"]
  for i in 0..found.int_at("items.size") {
    for field in ["checked_on", "nights", "catches"] {
      shown.push(found.json_at("items.{i}.{field}"))
    }
  }

  shown
}

// Each of these checks would change the flag, or the nights that a catch is over threshold by.
const june_checks: List<(Text, List<(Int, Int)>)> = [
  ("2026-06-03", [(moths, 5), (flies, 0)]),
  ("2026-06-05", [(flies, 2)]),
  ("2026-06-07", []),
  ("2026-06-09", [(moths, 5), (flies, 0)]),
]

test "whichever checks are withdrawn, a trap ends up like one where they were never entered" {
  is_mistake = [each(false, true), each(false, true), each(false, true), each(false, true)]
  order: List<Int> = each([0, 1, 2, 3], [3, 2, 1, 0])
  with_june_trap(trap => {
    twin = new_trap(new_site("South"), "Row 5", june_1)
    ids = june_checks.map(((day, counts)) => trap.check(day, counts).int_at("id"))
    for i in order {
      if is_mistake[i] {
        expect trap.withdraw(ids[i]).status() == 200
      } else {
        expect twin.check(june_checks[i].0, june_checks[i].1).status() == 201
      }
    }

    expect trap.picture() == twin.picture()
  })
}

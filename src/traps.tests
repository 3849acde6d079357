import json
import keys
import tasks
import server/db
import server/scenarios { Reply, wait }
import server/test_db
import ./helpers {
  TestTrap, assign_to, bad_field, june_1, manager, moths, new_account, new_site, new_trap,
  nights_and_catch, pests_at, post_trap, refusal, standing, test_keys, trap_body, treat, untreated,
  with_june_trap, with_server,
}

with scenarios, Keys, keys.KeyChecks = test_keys()

test "a manager adds and retires traps, and an assigned technician sees them" {
  with_server(() => {
    (ann, north, south) = (new_account("ann"), new_site("North"), new_site("South"))
    assign_to(ann, north)
    (first, elsewhere) = (new_trap(north, "A"), new_trap(south, "A"))
    expect ann.client.post("/sites/{north}/traps", trap_body("B")).status() == 403
    expect ann.client.post("{first.path()}/retire", "").status() == 403
    expect post_trap(99, "B").status() == 404
    expect manager().post("/sites/{north}/traps/{elsewhere.id}/retire", "").status() == 404
    expect manager().post("{first.path()}/retire", "").status() == 204

    listed = ann.client.get("/sites/{north}/traps")
    expect listed.int_at("items.size") == 1 and listed.json_at("items.0.is_retired") == "true"
    expect ann.client.get("/sites/{south}/traps").status() == 404
  })
}

test "a label is free again once its trap is retired" {
  with_server(() => {
    north = new_site("North")
    first = new_trap(north, "A")
    expect post_trap(north, "a ").status() == 409
    expect manager().post("{first.path()}/retire", "").status() == 204
    expect new_trap(north, "A").id != first.id
  })
}

test "a trap can't be set on a date that hasn't begun anywhere" {
  with_server(() => {
    north = new_site("North")
    expect post_trap(north, "A", "2027-03-02").status() == 400
    expect post_trap(north, "A", "0000-01-01").status() == 400
    wait(1h)  // It's now past midnight at UTC+14.
    expect post_trap(north, "A", "2027-03-02").status() == 201
    expect post_trap(north, "B", "2027-03-03").status() == 400
  })
}

test "at a missing site, a new trap's impossible date gets 400, but a correction's gets 404" {
  with_june_trap(trap => {
    expect bad_field(post_trap(99, "A", "1999-12-31")) == "set_on"
    expect post_trap(99, "A", "2026-06-01").status() == 404
    for day in ["1999-12-31", "2026-06-01"] {
      expect set_on(TestTrap { ..trap, site_id: 99 }, day).status() == 404
    }
  })
}

test "a retired trap takes no check, and follows a new threshold without counting toward the flag" {
  with_june_trap(trap => {
    _ = trap.check("2026-06-05", [(moths, 8)])
    for _ in 0..2 {
      expect manager().post("{trap.path()}/retire", "").status() == 204
    }

    expect refusal(trap.check("1999-12-31", [(99, 1)])) == (409, "trap_retired")

    expect manager().patch("/species/{moths}", `{"threshold":1}`).status() == 200
    expect listed(trap).ends_with(`"is_over_threshold":true,"is_retired":true}`)
    expect standing(1) == (0, false) and pests_at(1).is_empty()
  })
}

test "a full site takes no more traps, whatever their label, and even once one is retired" {
  with_june_trap(trap => {
    with db.Pool = db.new_pool(), db.Db = test_db.of_scene() {
      _ = db.execute("""
        insert into trap (site_id, label, set_on, is_over_threshold, is_retired)
        select 1, n, '2026-06-01', false, false from generate_series(2, 2000) n
        """)
    }

    expect refusal(post_trap(1, "Row 5")) == (409, "too_many_traps")
    expect manager().post("{trap.path()}/retire", "").status() == 204
    expect refusal(post_trap(1, "New")) == (409, "too_many_traps")
  })
}

// ## Corrections

// `with_june_trap`, with a second trap that was set on the same day. The scene is given "Row 4" and
// "Row 5".
fn with_two_rows(scene: fn(TestTrap, TestTrap)) {
  with_june_trap(five => scene(new_trap(1, "Row 4", june_1), five))
}

// The trap's JSON in the list of the first site's, whose ids count from 1.
fn listed(trap: TestTrap) -> Text {
  manager().get("/sites/1/traps").json_at("items.{trap.id - 1}")
}

test "a corrected label keeps the trap's id, check and flag, and frees the old one" {
  with_two_rows((four, _) => {
    _ = four.check("2026-06-05", [(moths, 12)])
    checks = manager().get("/checks").json_at("items")

    reply = four.correct(`{"label":"Row 14"}`)
    expect reply.status() == 200 and reply.body == listed(four)
    expect listed(four)
      == `{"id":2,"label":"Row 14","set_on":"2026-06-01","is_over_threshold":true,"is_retired":false}`
    expect manager().get("/checks").json_at("items") == checks and standing(1) == (1, true)
    expect new_trap(1, "Row 4").id == 3
  })
}

test "a trap can take any label but that of another in use, until it's retired" {
  with_two_rows((four, five) => {
    before = listed(five)
    expect refusal(five.correct(trap_body(" row 4", "2026-05-28"))) == (409, "label_taken")
    expect listed(five) == before
    expect five.correct(`{"label":"ROW 5"}`).text_at("label") == "ROW 5"

    expect manager().post("{four.path()}/retire", "").status() == 204
    expect five.correct(`{"label":"Row 4"}`).text_at("label") == "Row 4"
    for body in [`{"label":"Row 7"}`, `{"label":"Row 4"}`, `{"label":" "}`, `{}`] {
      expect refusal(four.correct(body)) == (409, "trap_retired")
    }
  })
}

test "a bad correction is refused by its field's name, and changes nothing" {
  with_two_rows((four, _) => {
    before = listed(four)
    for (body, field) in [
      (`{"label":" "}`, "label"),
      (`{"label":"` + "é".repeat(101) + `"}`, "label"),
      (`{"label":"a\u0000"}`, "label"),
      (`{"label":"a\ud800"}`, "label"),
      (`{"label":null}`, "label"),
      (`{"label":14}`, "label"),
      (`{"set_on":"9999-12-31"}`, "set_on"),
      (`{"set_on":"2027-03-02"}`, "set_on"),
      (`{"set_on":"2026-02-30"}`, "set_on"),
      (`{"set_on":"0000-01-01"}`, "set_on"),
      (`{"set_on":null}`, "set_on"),
      (`{"label":"Row 8","set_on":"9999-12-31"}`, "set_on"),
      (`{"is_retired":true}`, "is_retired"),
      (`{"is_retired":null}`, "is_retired"),
      (`{"label":"Row 8","id":1}`, "id"),
    ] {
      reply = four.correct(body)
      expect (body, reply.status(), reply.text_at("field")) == (body, 400, field)
    }

    for body in ["", "null", "[]", `"Row 8"`] { expect four.correct(body).status() == 400 }
    expect listed(four) == before
  })
}

test "only a manager corrects a trap, by its own site's path, whatever another site's are called" {
  with_two_rows((four, _) => {
    (ann, south, body) = (new_account("ann"), new_site("South"), `{"label":"Row 9"}`)
    assign_to(ann, 1)
    _ = new_trap(south, "Row 9")
    expect ann.client.patch(four.path(), body).status() == 403
    for (site_id, id) in [(1, 99), (south, four.id), (99, four.id)] {
      expect (TestTrap { site_id, id }).correct(body).status() == 404
    }

    expect four.correct(body).status() == 200
  })
}

test "when two traps are given one label at once, only one gets it" {
  is_added = each(false, true)
  with_two_rows((four, five) => {
    replies = simulate(only: [], () => tasks.map_index(2, i => {
      if i == 0 { return four.correct(`{"label":"Row 9"}`) }
      if is_added { return post_trap(1, "Row 9") }
      five.correct(`{"label":"Row 9"}`)
    }))

    winner = if replies[0].status() == 200 { 0 } else { 1 }
    expect replies[winner].status() == if winner == 1 and is_added { 201 } else { 200 }
    expect refusal(replies[1 - winner]) == (409, "label_taken")
    expect manager().get("/sites/1/traps").body.count("Row 9") == 1
  })
}

// ## Correcting the date

fn set_on(trap: TestTrap, day: Str) -> Reply {
  trap.correct(json.object().text("set_on", day).finish())
}

test "a first check counts from the corrected date" {
  with_two_rows((_, _) => {
    six = new_trap(1, "Row 6", "2025-06-01")
    reply = set_on(six, "2026-06-01")
    expect (reply.text_at("label"), reply.text_at("set_on")) == ("Row 6", "2026-06-01")

    expect six.check("2026-06-05", [(moths, 10)]).json_at("is_site_flagged") == "true"
    expect nights_and_catch("2026-06-05") == (4, "2.500")
  })
}

test "a correction may have both fields or neither, and changes no other trap" {
  with_two_rows((four, five) => {
    other = listed(four)
    reply = five.correct(trap_body("Row 15", "2026-05-28"))
    expect (reply.text_at("label"), reply.text_at("set_on")) == ("Row 15", "2026-05-28")

    again = five.correct(`{}`)
    expect again.status() == 200 and again.body == reply.body and listed(five) == reply.body
    expect listed(four) == other
  })
}

test "a date that's corrected weeks later moves the first check's catch, and the flags with it" {
  with_two_rows((four, _) => {
    six = new_trap(1, "Row 6", "2025-06-01")
    _ = [six.check("2026-06-19", []), six.check("2026-06-05", [(moths, 10)])]
    _ = four.check("2026-06-03", [(moths, 1)])
    expect nights_and_catch("2026-06-05") == (369, "0.027") and standing(1) == (0, false)

    reply = set_on(six, "2026-06-01")
    expect reply.json_at("is_over_threshold") == "true" and reply.body == listed(six)
    expect nights_and_catch("2026-06-05") == (4, "2.500")
    expect standing(1) == (1, true) and untreated(1) == (1, true)
    expect pests_at(1) == [`1: 1 over, 1 untreated, latest "2026-06-05", until null`]
    expect manager().get("/checks?from=2026-06-19").int_at("items.0.nights") == 14
    expect nights_and_catch("2026-06-03") == (2, "0.500")

    expect set_on(six, "2026-05-31").json_at("is_over_threshold") == "false"
    expect nights_and_catch("2026-06-05") == (5, "2.000")
    expect standing(1) == (0, false) and untreated(1) == (0, false) and pests_at(1).is_empty()
  })
}

test "an alarm that a correction raises may have been treated already" {
  with_two_rows((four, _) => {
    _ = [four.check("2026-06-05", [(moths, 8)]), treat(1, "2026-06-06", [moths], 0)]
    expect set_on(four, "2026-06-02").status() == 200
    expect standing(1) == (1, true) and untreated(1) == (0, false)
  })
}

test "a trap can't be set on the date of its first check or later, unless that's withdrawn" {
  with_two_rows((four, _) => {
    _ = [four.check("2026-06-05", [(moths, 4)]), four.check("2026-06-09", [(moths, 4)])]
    before = listed(four)
    for day in ["2026-06-05", "2026-06-07", "2026-06-09", "2026-07-01"] {
      expect refusal(four.correct(trap_body("Row 14", day))) == (409, "not_yet_set")
    }

    expect refusal(four.correct(trap_body("Row 5", "2026-06-05"))) == (409, "label_taken")
    expect listed(four) == before and nights_and_catch("2026-06-05") == (4, "1.000")

    expect set_on(four, "2026-06-04").status() == 200
    expect nights_and_catch("2026-06-05") == (1, "4.000") and standing(1) == (0, false)
    expect four.withdraw(1).status() == 200 and set_on(four, "2026-06-08").status() == 200
    expect nights_and_catch("2026-06-09") == (1, "4.000") and standing(1) == (1, true)
  })
}

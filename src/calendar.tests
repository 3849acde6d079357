import json
import keys
import server/scenarios { Reply }
import ./helpers {
  TestTrap, add_trap, all_lists, bad_field, manager, moths, nights_and_catch, test_keys, treat,
  with_row_five,
}

with scenarios, Keys, keys.KeyChecks = test_keys()

// Sends the date to each route that saves one. Returns each reply, after the name of the date's
// field.
fn send_everywhere(trap: TestTrap, day: Str) -> List<(Text, Reply)> {
  [
    ("set_on", add_trap("Set on {day}", day)),
    ("set_on", trap.correct(json.object().text("set_on", day).finish())),
    ("checked_on", trap.check(day, [(moths, 500)])),
    ("treated_on", treat(1, day, [moths], 14)),
  ]
}

test "a date before 2000 is refused by its field's name, and changes nothing" {
  with_row_five(trap => {
    before = all_lists()
    for day in ["0000-01-01", "0026-06-01", "1999-12-31"] {
      for (field, reply) in send_everywhere(trap, day) {
        expect (day, bad_field(reply)) == (day, some(field))
      }
    }

    expect all_lists() == before
  })
}

test "dates begin with 2000, and a search may begin earlier, but not in year 0" {
  with_row_five(_ => {
    oldest = TestTrap { site_id: 1, id: add_trap("Oldest", "2000-01-01").int_at("id") }
    expect oldest.check("2000-01-05", [(moths, 10)]).status() == 201
    expect nights_and_catch("2000-01-05") == (4, "2.500")

    expect manager().get("/checks?from=0026-06-01").int_at("items.size") == 1
    expect bad_field(manager().get("/checks?from=0000-01-01")) == "from"
    expect bad_field(manager().get("/checks?from=2000-01-01&to=0000-12-31")) == "to"
  })
}

import json
import keys
import time { Date }
import server/scenarios { Reply }
import ./helpers {
  TestTrap, all_lists, bad_field, manager, moths, new_trap, nights_and_catch, post_trap, test_keys,
  treat, with_june_trap,
}

with scenarios, Keys, keys.KeyChecks = test_keys()

// Sends the date to each route that saves one. Returns each reply, after the name of the date's
// field.
fn send_everywhere(trap: TestTrap, day: Str) -> List<(Text, Reply)> {
  [
    ("set_on", post_trap(1, "Set on {day}", day)),
    ("set_on", trap.correct(json.object().text("set_on", day).finish())),
    ("checked_on", trap.check(day, [(moths, 500)])),
    ("treated_on", treat(1, day, [moths], 14)),
  ]
}

test "a date before 2000 is refused by its field's name, and changes nothing" {
  with_june_trap(trap => {
    before = all_lists()
    for day in ["0000-01-01", "0026-06-01", "1999-12-31"] {
      for (field, reply) in send_everywhere(trap, day) {
        expect (day, bad_field(reply)) == (day, some(field))
      }
    }

    expect all_lists() == before
  })
}

test "dates begin with 2000, and a search may begin earlier, but not in year 0" {
  with_june_trap(_ => {
    oldest = new_trap(1, "Oldest", "2000-01-01")
    expect oldest.check("2000-01-05", [(moths, 10)]).status() == 201
    expect nights_and_catch("2000-01-05") == (4, "2.500")

    expect manager().get("/checks?from=0026-06-01").int_at("items.size") == 1
    expect bad_field(manager().get("/checks?from=0000-01-01")) == "from"
    expect bad_field(manager().get("/checks?from=2000-01-01&to=0000-12-31")) == "to"
  })
}

// Any date that JSON can spell, a slip in one digit of this season's year, or one near either
// limit.
type Year = Int where 0 <= it <= 9999
type Digit = Int where 0 <= it <= 9
type Place = Int where 0 <= it <= 3
type Nearby = Int where -3 <= it <= 3
type Sent = in_year(Year) | slip(Place, Digit) | near_2000(Nearby) | near_today(Nearby)

const today = Date { year: 2027, month: 3, day: 1 }

fn Sent.spelled(self) -> Text {
  (near, days) = match self {
    :in_year(year) => return "{year.zero_pad(4)}-06-05"
    :slip(place, digit) => return "{"2026"[..place]}{digit}{"2026"[place + 1..]}-06-05"
    :near_2000(days) => (Date { year: 2000, month: 1, day: 1 }, days)
    :near_today(days) => (today, days)
  }

  "{near.plus_days(days) else panic("that's a date")}"
}

test "a date is refused by name exactly when it's outside 2000 to today, or a search's is in year 0" (
  sent: [Sent; 4],
) {
  set_time_limit(5m)
  with_june_trap(trap => {
    for day in sent.map(one => one.spelled()) {
      is_possible = "2000-01-01" <= day <= "{today}"
      for (field, reply) in send_everywhere(trap, day) {
        if is_possible {
          expect reply.status() is 200 | 201 | 409
        } else {
          expect (day, bad_field(reply)) == (day, some(field))
        }
      }

      for key in ["from", "to"] {
        found = manager().get("/checks?{key}={day}")
        if day.starts_with("0000") {
          expect bad_field(found) == key
        } else {
          expect found.status() == 200
        }
      }
    }
  })
}

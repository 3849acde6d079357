import keys
import server/scenarios { fill_in_path, served_routes }
import ./helpers { manager, test_keys, with_june_trap }

with scenarios, Keys, keys.KeyChecks = test_keys()

fn expect_refused(path: Str, key: Str) {
  reply = manager().get(path)
  expect (path, reply.status()) == (path, 400)
  expect reply.text_at("field") == key and reply.text_at("error").contains(key)
}

test "a misspelt filter is refused, by name" {
  with_june_trap(_ => {
    expect_refused("/checks?site=1", "site")
    expect_refused("/checks?site_id=1&form=2026-06-01", "form")
    expect_refused("/sites?flagged=true", "flagged")
    expect_refused("/sites/1/traps?is_retired=false", "is_retired")
    expect_refused("/sites/1/pests?species_id=1", "species_id")

    listed = manager().get("/sites?is_flagged=false&limit=1")
    expect listed.status() == 200 and listed.int_at("items.0.id") == 1
  })
}

test "a filter with no value is refused by name, but an empty `after` is the first page" {
  with_june_trap(trap => {
    _ = [trap.check("2026-06-05", []), trap.check("2026-06-06", [])]
    expect_refused("/checks?site_id=", "site_id")
    expect_refused("/sites?is_flagged", "is_flagged")
    expect_refused("/sites?needs_treatment=", "needs_treatment")
    expect_refused("/checks?site_id=1&to=&after=", "to")
    expect_refused("/checks?site_id=&typo=1", "typo")
    for query in ["after=", "after"] {
      expect manager().get("/checks?{query}").int_at("items.size") == 2
    }
  })
}

// Each key that some list takes, with a value that suits it.
const list_keys: List<(Text, Text)> = [
  ("limit", "1"),
  ("after", ""),
  ("is_flagged", "false"),
  ("needs_treatment", "false"),
  ("site_id", "1"),
  ("trap_id", "1"),
  ("species_id", "1"),
  ("from", "2026-06-01"),
  ("to", "2026-06-30"),
]

fn takes(list: Str, key: Str) -> Bool {
  match key {
    "limit" | "after" => true
    "is_flagged" | "needs_treatment" => list == "/sites"
    else => list == "/checks"
  }
}

// This finds each list by itself, including any that's added later. Each id in a path is 1.
test "every list takes its own keys however they're escaped, and refuses any other by name" {
  set_time_limit(5m)
  with_june_trap(_ => {
    lists = served_routes()
      .filter(((method, _)) => method == "GET")
      .map(((_, pattern)) => fill_in_path(pattern, ["1"])[0])
      .filter(path => manager().get(path).contains(`"items"`))
    expect lists.size >= 8

    for list in lists {
      for (key, value) in list_keys {
        for sent in [key, "%{Int(key[0]).hex(2)}{key[1..]}"] {
          if takes(list, key) {
            expect manager().get("{list}?&{sent}={value}&").status() == 200
            if key != "after" {
              for empty in [sent, "{sent}="] { expect_refused("{list}?{empty}", key) }
            }
          } else {
            expect_refused("{list}?{sent}={value}", key)
          }
        }

        for near in [key.upper_ascii(), "{key}s", key[1..], "{key}[]", "?{key}"] {
          expect_refused("{list}?{near}={value}", near)
        }
      }

      // It's named even if it has no value, or another key's value is wrong.
      for query in ["typo", "typo=", "limit=1&typo=1&after=", "limit=0&typo=1"] {
        expect_refused("{list}?{query}", "typo")
      }

      for query in ["=1", "%ff=1", "%zz=1", "%00=1", "limit+=1"] {
        expect manager().get("{list}?{query}").status() == 400
      }
    }

    expect_refused("/checks?from=soon&typo=1", "typo")
  })
}

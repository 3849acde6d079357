import json
import keys
import server/scenarios { Reply }
import ./helpers {
  TestTrap, add_trap, all_lists, bad_field, manager, moths, species_body, test_keys, treatment_body,
  with_row_five,
}

with scenarios, Keys, keys.KeyChecks = test_keys()

fn relabel(trap: TestTrap, label: Str) -> Reply {
  trap.correct(json.object().text("label", label).finish())
}

fn add_species(name: Str) -> Reply { manager().post("/species", species_body(name, "2")) }

// Returns the code that the reply refuses with 409, if it does.
fn conflict(reply: Reply) -> Text? {
  if reply.status() == 409 { reply.text_at("code") } else { none }
}

// Sends the name to each route that saves one. Returns each reply, after the name's field.
fn send_everywhere(trap: TestTrap, name: Str) -> List<(Text, Reply)> {
  named = json.object().text("name", name)
  treatment = treatment_body("2026-06-06", [moths], 14).replace(`"Spinosad"`, json.quote(name))
  [
    ("name", manager().post("/accounts", named.text("role", "manager").finish())),
    ("name", add_species(name)),
    ("name", manager().post("/sites", named.int("trigger_level", 1).finish())),
    ("name", manager().patch("/sites/1", named.finish())),
    ("label", add_trap(name)),
    ("label", relabel(trap, name)),
    ("product", manager().post("/sites/1/treatments", treatment)),
  ]
}

test "invisible characters, and more or other spaces, don't make another name" {
  with_row_five(five => {
    for label in ["Row 5\u{200b}", "Row\u{a0}5", "row  5", "Row \u{200b} 5"] {
      expect (label, conflict(add_trap(label))) == (label, "label_taken")
    }

    expect conflict(add_species("Codling\u{a0}moth")) == "name_taken"
    expect add_trap("Row5").status() == 201
    expect add_trap("a\u{200c}b").text_at("label") == "a\u{200c}b"
    expect conflict(add_trap("ab")) == "label_taken"
    expect relabel(five, "Row  5").text_at("label") == "Row  5"

    // This has a Cyrillic o.
    expect add_trap("R\u{43e}w 5").status() == 201
  })
}

test "a name that's blank or has a control character is refused by its field's name" {
  with_row_five(trap => {
    before = all_lists()
    for name in ["\u{200b}", "\u{feff} ", "a\u{0}", "a\nb"] {
      for (field, reply) in send_everywhere(trap, name) {
        expect (name, bad_field(reply)) == (name, some(field))
      }
    }

    expect all_lists() == before
  })
}

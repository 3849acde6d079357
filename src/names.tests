import json
import keys
import server/scenarios { Reply }
import ./helpers {
  TestTrap, all_lists, bad_field, manager, moths, new_trap, post_trap, refusal, species_body,
  test_keys, treatment_body, with_june_trap,
}

with scenarios, Keys, keys.KeyChecks = test_keys()

fn relabel(trap: TestTrap, label: Str) -> Reply {
  trap.correct(json.object().text("label", label).finish())
}

fn add_species(name: Str) -> Reply { manager().post("/species", species_body(name, "2")) }

// Sends the name to each route that saves one. Returns each reply, after the name's field.
fn send_everywhere(trap: TestTrap, name: Str) -> List<(Text, Reply)> {
  named = json.object().text("name", name)
  treatment = treatment_body("2026-06-06", [moths], 14).replace(`"Spinosad"`, json.quote(name))
  [
    ("name", manager().post("/accounts", named.text("role", "manager").finish())),
    ("name", add_species(name)),
    ("name", manager().post("/sites", named.int("trigger_level", 1).finish())),
    ("name", manager().patch("/sites/1", named.finish())),
    ("label", post_trap(1, name)),
    ("label", relabel(trap, name)),
    ("product", manager().post("/sites/1/treatments", treatment)),
  ]
}

test "invisible characters, and more or other spaces, don't make another name" {
  with_june_trap(five => {
    for label in ["Row 5\u{200b}", "Row\u{a0}5", "row  5", "Row \u{200b} 5"] {
      expect (label, refusal(post_trap(1, label))) == (label, (409, "label_taken"))
    }

    expect refusal(add_species("Codling\u{a0}moth")) == (409, "name_taken")
    expect post_trap(1, "Row5").status() == 201
    expect post_trap(1, "a\u{200c}b").text_at("label") == "a\u{200c}b"
    expect refusal(post_trap(1, "ab")) == (409, "label_taken")
    expect relabel(five, "Row  5").text_at("label") == "Row  5"

    // This has a Cyrillic o.
    expect post_trap(1, "R\u{43e}w 5").status() == 201
  })
}

test "a name that's blank or has a control character is refused by its field's name" {
  with_june_trap(trap => {
    before = all_lists()
    for name in ["\u{200b}", "\u{feff} ", "a\u{0}", "a\nb"] {
      for (field, reply) in send_everywhere(trap, name) {
        expect (name, bad_field(reply)) == (name, some(field))
      }
    }

    expect all_lists() == before
  })
}

// ## Any character
// These lists are Unicode 17's, written out so that they don't come from the code's own library.

table is_invisible_code(code: Int) -> Bool {
  0xad or 0x34f or 0x61c or 0x115f..=0x1160 or 0x17b4..=0x17b5 or 0x180b..=0x180f => true
  0x200b..=0x200f or 0x202a..=0x202e or 0x2060..=0x206f or 0x3164 or 0xfe00..=0xfe0f => true
  0xfeff or 0xffa0 or 0xfff0..=0xfff8 or 0x1bca0..=0x1bca3 or 0x1d173..=0x1d17a => true
  0xe0000..=0xe0fff => true
  else              => false
}

table is_space_code(code: Int) -> Bool {
  0x9..=0xd or 0x20 or 0x85 or 0xa0 or 0x1680 or 0x2000..=0x200a => true
  0x2028..=0x2029 or 0x202f or 0x205f or 0x3000 => true
  else => false
}

table is_control_code(code: Int) -> Bool {
  0x0..=0x1f or 0x7f..=0x9f or 0x2028..=0x2029 => true
  else                                         => false
}

test "each character is ignored, counted as a space or refused exactly when it should be" {
  set_time_limit(5m)
  for code in 0..=0x10ffff {
    c = Char.of(u32(code)) else continue
    (is_invisible, is_space) = (is_invisible_code(code), is_space_code(code))
    is_control = is_control_code(code)
    expect (code, are_same("a{c}b", "ab")) == (code, is_invisible)
    expect (code, are_same("a{c}b", "a b")) == (code, is_space)
    expect (code, Name.of("a{c}b") is none) == (code, is_control)
    expect (code, Name.of("{c}") is none) == (code, is_control or is_invisible or is_space)
  }
}

// ## Any name

// What's typed, and what a reader makes of it.
table Piece        | typed: Str        | seen: Str {
  a                | "a"               | "a"
  capital_a        | "A"               | "a"
  accented         | "\u{e9}"          | "é"
  accent_apart     | "E\u{34f}\u{301}" | "é"
  space            | " "               | " "
  no_break_space   | "\u{a0}"          | " "
  wide_space       | "\u{3000}"        | " "
  zero_width_space | "\u{200b}"        | ""
  soft_hyphen      | "\u{ad}"          | ""
  tab              | "\t"              | " "
}

type Pieces = List<Piece> where it.size <= 5

fn typed(pieces: [Piece]) -> Text { pieces.map(piece => piece.typed).join("") }

fn seen(pieces: [Piece]) -> Text {
  pieces.map(piece => piece.seen).join("").words().list().join(" ")
}

test "two names are the same exactly when a reader sees the same words" (a: Pieces, b: Pieces) {
  expect are_same(typed(a), typed(b)) == (seen(a) == seen(b))
  expect are_same(typed(a), seen(a))
}

test "every route refuses the same names, and a species or a label is taken if it looks it" (
  sent: [Pieces; 4],
) {
  set_time_limit(5m)
  with_june_trap(_ => {
    var taken = Set<Text>()
    for i, pieces in sent {
      name = typed(pieces)
      spare = new_trap(1, "Spare {i}")
      replies = send_everywhere(spare, name)
      if seen(pieces).is_empty() or pieces.has(:tab) {
        for (field, reply) in replies { expect (name, bad_field(reply)) == (name, some(field)) }
        continue
      }

      // The correction comes just after a trap has been added with its label.
      added = if taken.add(seen(pieces)) { 201 } else { 409 }
      expect replies.map(((_, reply)) => reply.status()) == [201, added, 201, 200, added, 409, 201]

      // An account's reply has only its id.
      for (field, reply) in replies[1..] {
        if reply.status() != 409 { expect reply.text_at(field) == name }
      }
    }
  })
}

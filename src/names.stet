import unicode
import server/http

// What people call an account, a species, a site, a trap or a product. It's only for what's sent.
// Older builds stored names that it refuses, so read a stored one as Text.
pub type Name = Text
  where it.char_count() <= 100 and not as_seen(it).is_empty(),
    "must have 1 to 100 characters, and not be blank",
    not it.char_list().any(c => is_control(c)),
    "can't have a control character, such as a tab or a line break"

fn is_control(c: Char) -> Bool {
  unicode.category(c) is :control | :line_separator | :paragraph_separator
}

// Returns the name's words, with no invisible characters, and one space between each two.
fn as_seen(name: Str) -> Text {
  var visible = ""
  for c in name.chars {
    if not unicode.is_default_ignorable(c) { visible.push_char(c) }
  }

  unicode.words(visible).join(" ")
}

// Case, invisible characters, and the kind or number of spaces don't make another name.
pub fn key(name: Str) -> Text { unicode.name_key(as_seen(name)) }

pub fn are_same(a: Str, b: Str) -> Bool { key(a) == key(b) }

// For a route that compares a name with many others. The keys of 2,000 of the costliest take about
// 0.1 s, which is too near a request's usual 250 ms.
pub const compares_many = http.Options { cpu: 5s }

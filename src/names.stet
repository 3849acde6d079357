import unicode

// What people call an account, a species, a site or a trap.
pub type Name = Text
  where it.char_count() <= 100 and not unicode.trim(it).is_empty(),
    "must have 1 to 100 characters, and not be blank"

// Case, and spaces at either end, don't make another name.
pub fn are_same(a: Str, b: Str) -> Bool { unicode.name_key(a) == unicode.name_key(b) }

// Shows a speaker's name, and tells whether two names are the same speaker's. That has two answers.
// Both ignore case and the spaces at either end, but only a revision's ignores a doubled space,
// the difference between ß and SS, and whether an accent was typed apart from its letter.
import unicode
import ./bare_text

// What the page calls a speaker or a face. The flags also go by this, to tell who answers whom.
pub fn display_name(name: Str) -> Text {
  if name.is_blank() { "SOMEONE" } else { unicode.upper(unicode.trim(name)) }
}

// This finds a speaker's face, lists the cast, and picks who speaks a new line.
pub fn is_same_in_comic(a: Str, b: Str) -> Bool {
  unicode.equals_no_case(unicode.trim(a), unicode.trim(b))
}

// A revision takes two names for the same speaker's if they have the same key.
pub fn revision_key(name: Str) -> Text { unicode.name_key(bare_text.evenly_spaced(name)) }

test "only a revision overlooks these ways of typing a name" {
  (a, b) = each(("Old Crab", "OLD  CRAB"), ("Weiß", "WEISS"), ("Zoë", "Zoe\u{308}"))
  expect revision_key(a) == revision_key(b) and not is_same_in_comic(a, b)
}

// Characters that show nothing. There are three tests of that, since they ask different things:
// - `is_invisible`: has it no shape? Such a character is spelled out in code, which takes time.
// - `shows_nothing`: would a title of just these look blank? That takes in spaces and lone accents.
// - `counts_as_space`, in src/legible.stet: must the search keep it out of words? That takes in
//   parts of emoji, which do show, and leaves out accents, which belong to their letter's word.
import unicode

// Spaces aren't among these, though tabs and line breaks are.
pub fn is_invisible(c: Char) -> Bool {
  unicode.is_default_ignorable(c)
    or unicode.category(c) is :control | :format | :line_separator | :paragraph_separator
}

// Unicode counts these as symbols or letters.
pub fn is_blank_glyph(c: Char) -> Bool { c is '\u{2800}' | '\u{1d159}' | '\u{13441}' | '\u{13442}' }

// An accent takes no room by itself.
fn shows_nothing(c: Char) -> Bool {
  c.is_space() or is_invisible(c) or is_blank_glyph(c) or unicode.category(c) is :nonspacing_mark
}

pub fn looks_blank(text: Str) -> Bool { text.chars.list().all(shows_nothing) }

// Characters that show nothing.
import unicode

// Spaces aren't among these, though tabs and line breaks are.
pub fn is_invisible(c: Char) -> Bool {
  unicode.is_default_ignorable(c)
    or unicode.category(c) is :control | :format | :line_separator | :paragraph_separator
}

// The last four are blanks that Unicode counts as symbols or letters.
pub fn shows_nothing(c: Char) -> Bool {
  c.is_space() or is_invisible(c) or c is '\u{2800}' | '\u{1d159}' | '\u{13441}' | '\u{13442}'
}

// A title that an earlier release saved may show nothing. An accent takes no room by itself.
pub fn or_no_title(title: Str) -> Text {
  is_blank =
    title.chars.list().all(c => shows_nothing(c) or unicode.category(c) is :nonspacing_mark)
  if is_blank { "(no title)" } else { title }
}

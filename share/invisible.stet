// Characters that show nothing.
import unicode

// Spaces aren't among these, though tabs and line breaks are.
pub fn is_invisible(c: Char) -> Bool {
  unicode.is_default_ignorable(c)
    or unicode.category(c) is :control | :format | :line_separator | :paragraph_separator
}

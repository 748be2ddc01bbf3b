// A text as the search reads it. Unicode counts parts of some emoji as letters, digits or marks,
// and some blanks too. This deals with all of those, so that words.stet needn't know of them.
import unicode
import ../share/invisible { is_blank_glyph }

const keycap = '\u{20e3}'

// Each character is passed over, or else gives exactly one, which `as_written` relies on.
pub fn of(text: Str) -> Text {
  if text.is_ascii() { return text }

  var read = ""
  for c in text.chars {
    if is_passed_over(c) { continue }

    // A keycap makes an emoji of the digit or the # before it.
    if c == keycap and read.bytes.last() is some('0'..='9' | '#') {
      read.truncate(read.size - 1)
      read.push(' ')
    }

    read.push_char(if counts_as_space(c) { ' ' } else { c })
  }

  read
}

// A soft hyphen or an invisible mark, such as the one that ends many emoji, doesn't cut a word.
fn is_passed_over(c: Char) -> Bool {
  c == '\u{ad}' or (unicode.is_default_ignorable(c) and is_mark(c))
}

// Other emoji and control characters aren't here, since they would never be taken for a word.
fn counts_as_space(c: Char) -> Bool {
  c == keycap or c == 'ℹ' or unicode.is_default_ignorable(c) or is_blank_glyph(c)
}

pub fn is_mark(c: Char) -> Bool { unicode.mark_category(c) is not none }

// Given `of(text)` cut into parts, this cuts `text` in the same places. What was passed over stays
// with the part before it.
pub fn as_written(text: Str, parts: [Text]) -> List<Text> {
  claim result.size == parts.size

  var written = List<Text>(), rest = text
  for part in parts {
    start = start_that_gives(part.char_count(), rest)
    rest = rest[start.size..]
    written.push(start)
  }

  written
}

fn start_that_gives(char_count: Int, text: Str) -> Str {
  var left = char_count
  for (at, c) in unicode.char_indices(text) {
    if is_passed_over(c) { continue }
    if left == 0 { return text[..at] }
    left -= 1
  }

  text
}

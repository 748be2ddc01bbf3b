// What the search counts as a word. Case, accents and common English endings make no difference,
// and words that any question might have are left out.
import text_search
import unicode
import ../share/invisible { is_blank_glyph }
import ./endings

// A stretch of a title, which is highlighted if it's a word that the question has too.
pub data Piece { text: Text, is_shared: Bool }

const filler = """
  a about after all also am an and any anybody anyone are arent as at be because been being but by
  can cannot cant could couldnt did didnt do does doesnt doing dont for from get gets getting got
  had hadnt has hasnt have havent having he hello help her here hi his how i if im in into is isnt
  it its ive just me my no not of on or our please she should shouldnt so some than thanks that the
  their them then there these they this those to too us very was wasnt we were werent what whats
  when where which while who why will with wont would wouldnt you your
  """

const filler_words: Set<Text> = Set.of(filler.words().list().map(word => Text(word)))

// The words of `text` that count, each once, in alphabetical order.
pub fn of(text: Str) -> List<Text> {
  claim result.all_distinct(word => word)
  claim every word in result {
    any token in tokens(text) { word_in(token) == word }
  }

  claim every token in tokens(text) {
    if word_in(token) is some(word) { result.has(word) }
  }

  var found = List<Text>()
  for token in tokens(text) {
    if word_in(token) is some(word) and not found.has(word) { found.push(word) }
  }

  found.sorted()
}

// Cuts `title` into pieces, and marks those that are among `asked`, which came from `of`.
pub fn highlight(title: Str, asked: [Text]) -> List<Piece> {
  // The words that are marked are just those that the search counts as shared.
  spec shared = of(title).filter(word => asked.has(word))
  claim every piece in result {
    piece.is_shared == (word_in(piece.text) is some(word) and shared.has(word))
  }

  claim every word in shared {
    any piece in result { piece.is_shared and word_in(piece.text) == word }
  }

  tokens(title).map(token => Piece {
    text: token,
    is_shared: word_in(token) is some(word) and asked.has(word),
  })
}

// Up to `size` bytes of `text`, counted from its first word so that an emoji takes none of them.
pub fn start_of(text: Str, size: Size) -> Text {
  legible = as_read(text)
  unicode.split_prefix_where(legible, c => not unicode.is_word_char(c)).1.first_bytes(size)
}

// Cuts `text` into words and the gaps between them.
fn tokens(text: Str) -> List<Text> {
  legible = as_read(text)
  var found = List<Text>(), rest: Str = legible, unwritten = text
  while not rest.is_empty() {
    var token = first_word_or_gap(rest)
    token.add(marks_taken_by(token, rest[token.size..]))
    rest = rest[token.size..]
    written = as_written(token, unwritten)
    unwritten = unwritten[written.size..]
    found.push(written)
  }

  if not unwritten.is_empty() { found.push(unwritten) }
  found
}

const keycap = '\u{20e3}'

// Unicode counts parts of some emoji as letters, digits or marks, and some blanks too. This puts a
// space for each, and leaves out the characters that are passed over.
fn as_read(text: Str) -> Text {
  if text.is_ascii() or not has_unread(text) { return text }

  var read = ""
  for c in text.chars {
    if is_passed_over(c) { continue }
    if c == keycap and read.bytes.last() is some('0'..='9' | '#') {
      read.truncate(read.size - 1)
      read.push(' ')
    }

    read.push_char(if is_unread(c) { ' ' } else { c })
  }

  read
}

fn is_unread(c: Char) -> Bool {
  c == keycap or c == 'ℹ' or unicode.is_default_ignorable(c) or is_blank_glyph(c)
}

fn has_unread(text: Str) -> Bool {
  for c in text.chars {
    if is_unread(c) { return true }
  }

  false
}

// A soft hyphen or an invisible mark, such as the one that ends many emoji, doesn't cut a word.
fn is_passed_over(c: Char) -> Bool {
  c == '\u{ad}' or (unicode.is_default_ignorable(c) and is_mark(c))
}

fn is_mark(c: Char) -> Bool { unicode.mark_category(c) is not none }

// The start of `text` that `as_read` made `token` from.
fn as_written(token: Str, text: Str) -> Str {
  from text

  var left = token.char_count()
  for (at, c) in unicode.char_indices(text) {
    if is_passed_over(c) { continue }
    if left == 0 { return text[..at] }
    left -= 1
  }

  text
}

fn first_word_or_gap(text: Str) -> Text {
  claim text.starts_with(result)

  var token = "", was_in_word = false
  for c in text.chars {
    invariant text == token + _rest

    is_in_word = unicode.is_word_char(c) or (was_in_word and continues_word(token, c))
    if is_in_word != was_in_word and not token.is_empty() { break }
    token.push_char(c)
    was_in_word = is_in_word
  }

  token
}

// A word of one letter takes a "++" or a "#" that follows it, and ends there, so that "C", "C++"
// and "C#" differ. A possessive goes along, or the s of "C#'s" would count as another word.
fn marks_taken_by(token: Str, rest: Str) -> Text {
  claim rest.starts_with(result)

  marks: Str = if rest.starts_with("++") { "++" } else { "#" }
  after = rest.strip_prefix(marks) else return ""
  if is_one_letter(token) { "{marks}{leading_contraction(after)}" } else { "" }
}

fn is_one_letter(token: Str) -> Bool {
  unicode.nfc(token).chars.list() is [only] and unicode.is_letter(only)
}

fn leading_contraction(text: Str) -> Text {
  apostrophe: Str = if text.starts_with("’") { "’" } else { "'" }
  after = text.strip_prefix(apostrophe) else return ""
  (ending, _) = unicode.split_prefix_where(after, unicode.is_word_char)
  if contractions.has(text_search.fold(ending)) { "{apostrophe}{ending}" } else { "" }
}

// A hyphen after a short prefix stays inside its word, so that "Wi-Fi" matches "wifi", while
// "sign-in" still matches "sign in". A number isn't a prefix, so "64-bit" matches "64 bit".
fn continues_word(start: Str, c: Char) -> Bool {
  is_hyphen = c is '-' | '\u{2010}' | '\u{2011}'
  c is '\'' | '’'
    or (is_hyphen and unicode.nfc(start).char_count() <= 2 and not ends_in_digit(start))
}

fn ends_in_digit(text: Str) -> Bool {
  text.chars.list().last() is some(last) and unicode.is_digit(last)
}

// What follows the apostrophe in "I'd" or "printer's", which isn't part of the word.
const contractions: List<Text> = ["d", "ll", "m", "re", "s", "ve"]

fn word_in(token: Str) -> Text? {
  var word = ""
  for part in text_search.fold(as_read(token)).replace("’", "'").split('\'') {
    if not word.is_empty() and contractions.has(part) { continue }
    for c in part.chars {
      if unicode.is_word_char(c) or (c is '+' | '#' and not word.is_empty()) { word.push_char(c) }
    }
  }

  if unicode.trim_where(word, is_mark).is_empty() or filler_words.has(word) {
    none
  } else {
    endings.stem(word)
  }
}

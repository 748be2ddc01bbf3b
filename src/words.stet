// What the search counts as a word. Case, accents and common English endings make no difference,
// and words that any question might have are left out.
import text_search
import unicode
import ./endings
import ./legible

// A stretch of a title, which is highlighted if it's a word that the question has too.
pub data Piece { text: Text, is_shared: Bool }

const filler = """
  a about after all also am an and any anybody anyone are arent as at be because been being but by
  can cannot cant could couldnt did didnt do does doesnt doing dont for from get gets getting got
  had hadnt has hasnt have havent having he hello help her here hi his how i if im in into is isnt
  it its ive just me my no not of on or our please she should shouldnt so some than thanks that the
  their them then there these they this those to too us very was wasnt we were werent what whats
  when where which while who why will with wont would wouldnt you your
  """

const filler_words: Set<Text> = Set.of(filler.words().list().map(word => Text(word)))

// The words of `text` that count, each once, in alphabetical order.
pub fn of(text: Str) -> List<Text> {
  claim result.all_distinct(word => word)
  claim every word in result {
    any token in tokens(text) { word_in(token) == word }
  }

  claim every token in tokens(text) {
    if word_in(token) is some(word) { result.has(word) }
  }

  var found = List<Text>()
  for token in tokens(text) {
    if word_in(token) is some(word) and not found.has(word) { found.push(word) }
  }

  found.sorted()
}

// Cuts `title` into pieces, and marks those that are among `asked`, which came from `of`.
pub fn highlight(title: Str, asked: [Text]) -> List<Piece> {
  // The words that are marked are just those that the search counts as shared.
  spec shared = of(title).filter(word => asked.has(word))
  spec cut = tokens(title)
  claim result.size == cut.size
  claim every i in 0..cut.size {
    result[i].text == legible.as_written(title, cut)[i]
      and result[i].is_shared == (word_in(cut[i]) is some(word) and shared.has(word))
  }

  claim every word in shared {
    any i in 0..cut.size { result[i].is_shared and word_in(cut[i]) == word }
  }

  read = tokens(title)
  written = legible.as_written(title, read)
  List.filled_by(read.size, i => Piece {
    text: written[i],
    is_shared: word_in(read[i]) is some(word) and asked.has(word),
  })
}

// Up to `size` bytes of `text`, counted from its first word so that an emoji takes none of them.
pub fn start_of(text: Str, size: Size) -> Text {
  read = legible.of(text)
  unicode.split_prefix_where(read, c => not unicode.is_word_char(c)).1.first_bytes(size)
}

// Cuts `text`, as the search reads it, into words and the gaps between them. If there's nothing to
// read, that's one empty gap, so a title always has a piece to be shown in.
fn tokens(text: Str) -> List<Text> {
  read = legible.of(text)
  var found = List<Text>(), rest: Str = read
  loop {
    var token = first_word_or_gap(rest)
    token.add(marks_taken_by(token, rest[token.size..]))
    rest = rest[token.size..]
    found.push(token)
    if rest.is_empty() { return found }
  }
}

fn first_word_or_gap(text: Str) -> Text {
  claim text.starts_with(result)

  var token = "", was_in_word = false
  for c in text.chars {
    invariant text == token + _rest

    is_in_word = unicode.is_word_char(c) or (was_in_word and continues_word(token, c))
    if is_in_word != was_in_word and not token.is_empty() { break }
    token.push_char(c)
    was_in_word = is_in_word
  }

  token
}

// A word of one letter takes a "++" or a "#" that follows it, and ends there, so that "C", "C++"
// and "C#" differ. A possessive goes along, or the s of "C#'s" would count as another word.
fn marks_taken_by(token: Str, rest: Str) -> Text {
  claim rest.starts_with(result)

  marks: Str = if rest.starts_with("++") { "++" } else { "#" }
  after = rest.strip_prefix(marks) else return ""
  if is_one_letter(token) { "{marks}{leading_contraction(after)}" } else { "" }
}

fn is_one_letter(token: Str) -> Bool {
  unicode.nfc(token).chars.list() is [only] and unicode.is_letter(only)
}

fn leading_contraction(text: Str) -> Text {
  apostrophe: Str = if text.starts_with("’") { "’" } else { "'" }
  after = text.strip_prefix(apostrophe) else return ""
  (ending, _) = unicode.split_prefix_where(after, unicode.is_word_char)
  if contractions.has(text_search.fold(ending)) { "{apostrophe}{ending}" } else { "" }
}

// A hyphen after a short prefix stays inside its word, so that "Wi-Fi" matches "wifi", while
// "sign-in" still matches "sign in". A number isn't a prefix, so "64-bit" matches "64 bit".
fn continues_word(start: Str, c: Char) -> Bool {
  is_hyphen = c is '-' | '\u{2010}' | '\u{2011}'
  c is '\'' | '’'
    or (is_hyphen and unicode.nfc(start).char_count() <= 2 and not ends_in_digit(start))
}

fn ends_in_digit(text: Str) -> Bool {
  text.chars.list().last() is some(last) and unicode.is_digit(last)
}

// What follows the apostrophe in "I'd" or "printer's", which isn't part of the word.
const contractions: List<Text> = ["d", "ll", "m", "re", "s", "ve"]

fn word_in(token: Str) -> Text? {
  var word = ""
  for part in text_search.fold(token).replace("’", "'").split('\'') {
    if not word.is_empty() and contractions.has(part) { continue }
    for c in part.chars {
      if unicode.is_word_char(c) or (c is '+' | '#' and not word.is_empty()) { word.push_char(c) }
    }
  }

  if unicode.trim_where(word, legible.is_mark).is_empty() or filler_words.has(word) {
    none
  } else {
    endings.stem(word)
  }
}

// A post is plain text, in which lines of ``` mark off code, and web addresses are links.

pub type Block = prose(Text) | code(language: Text, source: Text)

// Code that's never closed runs to the end of the post. A single word after an opening
// ``` names the language, and any other text after a ``` is the first line of what follows.
pub fn blocks(post: Str) -> List<Block> {
  var found = List<Block>(), lines = List<Text>(), language: Text? = none
  for line in post.lines() {
    if line.trim().strip_prefix("```") is some(label) and not label.has('`') {
      add_block(edit found, language, lines.join("\n"))
      lines.clear()
      language = if language is none { Text("") } else { none }
      if language is not none and label.words().list().size == 1 {
        language = Text(label.trim())
      } else if not label.is_blank() {
        lines.push(label.trim())
      }
    } else {
      lines.push(line)
    }
  }

  add_block(edit found, language, lines.join("\n"))
  found
}

fn add_block(edit found: List<Block>, language: Text?, text: Str) {
  if not text.is_blank() {
    found.push(if language is some(name) { :code(name, text) } else { :prose(text.trim()) })
  } else if language is some(word) and not word.is_empty() {
    found.push(:code("", word))  // With no code below it, the word is the code.
  }
}

// The post without its fences.
pub fn plain(post: Str) -> Text {
  texts = blocks(post).map(block => match block {
    :prose(text) | :code(_, text) => copy text
  })

  texts.join("\n")
}

const excerpt_bytes = 240

// The start of the post, on one line.
pub fn excerpt(post: Str) -> Text {
  line = plain(post).words().list().join(" ")
  if line.size <= excerpt_bytes { return line }
  "{line.first_bytes(excerpt_bytes).cut_last(' ').0}…"
}

pub data Span { text: Text, is_link: Bool = false }

const punctuation = ascii_set(".,;:!?'")

pub fn spans(prose: Str) -> List<Span> {
  var found = List<Span>(), rest = prose
  while ["https://", "http://"].filter_map(scheme => rest.find_bytes(scheme)).min() is some(start) {
    address = address_at(rest[start..])
    found.push(Span { text: rest[..start] })
    found.push(Span { text: address, is_link: true })
    rest = rest[start + address.size..]
  }

  found.push(Span { text: rest })
  found
}

// Punctuation at the end of an address belongs to the sentence, as does a bracket that the address
// didn't open.
fn address_at(text: Str) -> Str {
  var size = 0, open_brackets = 0
  for c in text.chars {
    if c is '(' | '[' { open_brackets += 1 }
    if c is ')' | ']' { open_brackets -= 1 }
    if open_brackets < 0 or ends_address(c) { break }
    size += c.utf8_size()
  }

  while size > 0 and punctuation.has(text[size - 1]) { size -= 1 }
  text[..size]
}

fn ends_address(c: Char) -> Bool {
  c.is_space() or c is '<' | '>' | '"' | '`' | '“' | '”' | '‘' | '’' | '«' | '»' | '…'
}

expect of("Why is my printer offline? The PRINTER!") == ["offlin", "printer"]
expect of("How do I... help, please?").is_empty()
expect of("").is_empty()

// README.md gives these limits.
expect not of("SD card").any(word => of("SD-card").has(word))
expect of("1.2") == of("2.1")

test "different forms of a word match" {
  (one, other) = each(
    ("Café", "cafe"),
    ("Wi-Fi", "wifi"),
    ("sign-in", "signing in"),
    ("won’t start", "won't start"),
    ("laptop's", "laptops"),
    ("freezes", "freezing"),
    ("crash", "crashes"),
    ("stop", "stopped"),
    ("install", "installing"),
    ("battery", "batteries"),
    ("copy", "copied"),
    ("address", "addresses"),
    ("virus", "viruses"),
    ("menu", "menus"),
    ("speed", "speeding"),
    ("key", "keys"),
    ("go", "going"),
    ("sing", "singing"),
    ("set", "settings"),
    ("panic", "panicked"),
    ("quiz", "quizzes"),
    ("focus", "focussed"),
    ("age", "ageing"),
    ("SMS", "SMSes"),
    ("ПРИНТЕР", "принтер"),
  )
  expect of(one) == of(other) and of(one).size == 1
}

test "words that only look alike don't match" {
  (one, other) = each(
    ("print", "printer"),
    ("ring", "red"),
    ("1000", "100"),
    ("off", "office"),
    ("string", "str"),
    ("iOS", "IO"),
  )
  expect of(one) != of(other)
}

test "a hyphen after a number counts as a space" (before: Text, number: u16, after: Text) {
  for start in ["{before}{number}", "{before} {number}"] {
    expect of("{start}-{after}") == of("{start} {after}")
  }
}

// Each is given as it's written, and as it counts. The first six are one letter.
const starts: List<(Text, Text)> = [
  ("C", "c"), ("c", "c"), ("A", "a"), ("É", "e"), ("e\u{301}", "e"), ("Ж", "ж"),
  ("5", "5"), ("17", "17"), ("VC", "vc"), ("e-C", "ec"), ("Notepad", "notepad"),
]

type Start = Int where 0 <= it < 11
type Symbol = Int where 0 <= it < 4

test "a letter keeps the ++ or # right after it, and no other symbol counts" (
  parts: List<(Start, Symbol, Symbol, Symbol)>,
) {
  var text = "", counted = List<Text>(), marked = List<Text>()
  for (start, first, second, third) in parts {
    (written, plain) = starts[start]
    symbols = [first, second, third].map(it => Text(["+", "#", " ", "?"][it])).join("")
    kept = ["++", "#"].first_where(marks => start < 6 and symbols.starts_with(marks)) else ""
    text.add("{written}{symbols}")
    if "{plain}{kept}" == "a" { continue }  // That's filler.
    counted.push("{plain}{kept}")
    marked.push("{written}{kept}")
  }

  expect of(text) == Set.of(counted).into_list().sorted()
  expect highlight(text, of(text)).filter(it => it.is_shared).map(it => it.text) == marked
}

test "a contraction or a possessive counts as the word that it's made from" {
  others = "boss bus OS iOS PC printer address news key X 90 C++ C#"
  for word in "{filler} {others}".words() {
    for ending in ["s", "d", "ll", "re", "ve", "m"] {
      expect of("{word}'{ending}") == of(word) and of("{word}’{ending}") == of(word)
    }
  }

  for verb in "are ca could did do does had has have is should was were wo would".words() {
    expect of("{verb}n't").is_empty()
  }
}

type Key = Int where 0 <= it < 7

test "text counts the same whether it's typed or typeset" (keys: List<Key>) {
  typed = keys.map(key => Text(["w", "i", "é", "6", "-", "'", " "][key])).join("")
  for (plain, typeset) in [
    ("-", "\u{2010}"),
    ("-", "\u{2011}"),
    ("'", "’"),
    (" ", "\u{a0}"),
    ("é", "e\u{301}"),
  ] {
    expect of(typed.replace(plain, typeset)) == of(typed)
  }
}

test "the shared words are highlighted as they were written" {
  pieces = highlight("My Wi-Fi keeps dropping", of("my wifi drops"))
  expect pieces.filter(piece => piece.is_shared).map(piece => piece.text) == ["Wi-Fi", "dropping"]
}

test "highlighting loses nothing of a title" (title: Text, question: Text) {
  expect highlight(title, of(question)).map(piece => piece.text).join("") == title
}

test "repeating or reordering words changes nothing" (one: Text, other: Text) {
  expect of("{one} {other} {one}") == of("{other} {one}")
}

// ## Emoji, and what shows nothing

fn with_property(name: Str) -> List<Text> {
  var found = List<Text>()
  for range in (unicode.property_ranges(name) else panic("Unicode has that")).chunks(2) {
    for code in range[0]..=range[1] { found.push("{Char(code)}") }
  }

  found
}

// Unicode lists the digits, # and *, which are only emoji as keycaps.
fn every_emoji() -> List<Text> {
  singles = with_property("Emoji").flat_map(base => {
    endings: List<Text> = if base.size == 1 {
      ["\u{20e3}", "\u{fe0f}\u{20e3}"]
    } else {
      ["", "\u{fe0e}", "\u{fe0f}"]
    }

    endings.map(ending => "{base}{ending}")
  })

  singles + [
    "👩🏽\u{200d}⚕\u{fe0f}",
    "❤\u{fe0f}\u{200d}🔥",
    "🇩🇪",
    "🏴\u{e0067}\u{e0062}\u{e0077}\u{e006c}\u{e0073}\u{e007f}",
  ]
}

test "every emoji counts as a space" {
  set_time_limit(2m)
  for emoji in every_emoji() {
    for text in ["|", "|printer|jams|", "C|", "C#'s|", "|C++", "404|", "|Wi-Fi", "a-|b", "काम|"] {
      expect of(text.replace("|", emoji)) == of(text.replace("|", " "))
    }
  }
}

const fragments: List<Text> = [
  "C",
  "s",
  "ink",
  "6",
  "-",
  "'",
  "+",
  "#",
  " ",
  "é",
  "क",
  "\u{93e}",
  "\u{301}",
  "\u{ad}",
  "\u{200d}",
  "\u{fe0f}",
  "\u{20e3}",
  "\u{3164}",
  "ℹ",
  "⚠",
]

type Fragment = Int where 0 <= it < 20

fn text_of(parts: [Fragment]) -> Text { parts.map(it => copy fragments[it]).join("") }

test "an emoji at either end of any text changes nothing" (parts: List<Fragment>) {
  text = text_of(parts)
  for emoji in ["🔥", "⚠\u{fe0f}", "ℹ\u{fe0f}", "1\u{fe0f}\u{20e3}", "#\u{fe0f}\u{20e3}"] {
    expect of("{emoji}{text}") == of(text) and of("{text}{emoji}") == of(text)
  }
}

test "a soft hyphen changes nothing, wherever it is" (start: List<Fragment>, end: List<Fragment>) {
  (plain, title) = (text_of(start + end), "{text_of(start)}\u{ad}{text_of(end)}")
  expect of(title) == of(plain)

  pieces = highlight(title, of(plain))
  expect pieces.map(it => it.text).join("") == title
  expect of(pieces.filter(it => it.is_shared).map(it => it.text).join(" ")) == of(plain)
}

test "a piece is marked just when its text, as it was written, is a word of the question" (
  title: List<Fragment>,
  question: List<Fragment>,
) {
  for asked in [of(text_of(question)), of(text_of(title))] {
    for piece in highlight(text_of(title), asked) {
      expect piece.is_shared == (of(piece.text) is [word] and asked.has(word))
    }
  }
}

expect highlight("\u{17b4}", []) == [Piece { text: "\u{17b4}", is_shared: false }]

test "nothing that's invisible is a word, or changes the word beside it" {
  set_time_limit(2m)
  for blank in with_property("Default_Ignorable_Code_Point") + ["\u{13441}", "\u{13442}"] {
    expect of(blank).is_empty() and of("Help{blank} {blank}ink{blank}") == ["ink"]
  }
}

test "a mark is part of its letter's word, and no word by itself" {
  set_time_limit(2m)
  for mark in with_property("M") { expect of(mark).is_empty() and of("क{mark}").size == 1 }
  for (one, other) in [("काम", "कम"), ("ไม่", "ไม"), ("র\u{200d}\u{09cd}য", "র\u{200d}য")] {
    expect of(one) != of(other)
  }
}

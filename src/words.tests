expect of("Why is my printer offline? The PRINTER!") == ["offlin", "printer"]
expect of("How do I... help, please?").is_empty()
expect of("").is_empty()

test "different forms of a word match" {
  (one, other) = each(
    ("Café", "cafe"),
    ("Wi-Fi", "wifi"),
    ("sign-in", "signing in"),
    ("won’t start", "won't start"),
    ("laptop's", "laptops"),
    ("freezes", "freezing"),
    ("crash", "crashes"),
    ("stop", "stopped"),
    ("install", "installing"),
    ("battery", "batteries"),
    ("copy", "copied"),
    ("address", "addresses"),
    ("virus", "viruses"),
    ("menu", "menus"),
    ("speed", "speeding"),
    ("key", "keys"),
    ("go", "going"),
    ("sing", "singing"),
    ("set", "settings"),
    ("panic", "panicked"),
    ("quiz", "quizzes"),
    ("focus", "focussed"),
    ("age", "ageing"),
    ("SMS", "SMSes"),
    ("ПРИНТЕР", "принтер"),
  )
  expect of(one) == of(other) and of(one).size == 1
}

test "words that only look alike don't match" {
  (one, other) = each(
    ("print", "printer"),
    ("ring", "red"),
    ("1000", "100"),
    ("off", "office"),
    ("string", "str"),
    ("iOS", "IO"),
  )
  expect of(one) != of(other)
}

test "a hyphen after a number counts as a space" (before: Text, number: u16, after: Text) {
  for start in ["{before}{number}", "{before} {number}"] {
    expect of("{start}-{after}") == of("{start} {after}")
  }
}

// Each is given as it's written, and as it counts. The first six are one letter.
const starts: List<(Text, Text)> = [
  ("C", "c"), ("c", "c"), ("A", "a"), ("É", "e"), ("e\u{301}", "e"), ("Ж", "ж"),
  ("5", "5"), ("17", "17"), ("VC", "vc"), ("e-C", "ec"), ("Notepad", "notepad"),
]

type Start = Int where 0 <= it < 11
type Symbol = Int where 0 <= it < 4

test "a letter keeps the ++ or # right after it, and no other symbol counts" (
  parts: List<(Start, Symbol, Symbol, Symbol)>,
) {
  var text = "", counted = List<Text>(), marked = List<Text>()
  for (start, first, second, third) in parts {
    (written, plain) = starts[start]
    symbols = [first, second, third].map(it => Text(["+", "#", " ", "?"][it])).join("")
    kept = ["++", "#"].first_where(marks => start < 6 and symbols.starts_with(marks)) else ""
    text.add("{written}{symbols}")
    if "{plain}{kept}" == "a" { continue }  // That's filler.
    counted.push("{plain}{kept}")
    marked.push("{written}{kept}")
  }

  expect of(text) == Set.of(counted).into_list().sorted()
  expect highlight(text, of(text)).filter(it => it.is_shared).map(it => it.text) == marked
}

test "a contraction or a possessive counts as the word that it's made from" {
  others = "boss bus OS iOS PC printer address news key X 90 C++ C#"
  for word in "{filler} {others}".words() {
    for ending in ["s", "d", "ll", "re", "ve", "m"] {
      expect of("{word}'{ending}") == of(word) and of("{word}’{ending}") == of(word)
    }
  }

  for verb in "are ca could did do does had has have is should was were wo would".words() {
    expect of("{verb}n't").is_empty()
  }
}

type Key = Int where 0 <= it < 7

test "text counts the same whether it's typed or typeset" (keys: List<Key>) {
  typed = keys.map(key => Text(["w", "i", "é", "6", "-", "'", " "][key])).join("")
  for (plain, typeset) in [
    ("-", "\u{2010}"),
    ("-", "\u{2011}"),
    ("'", "’"),
    (" ", "\u{a0}"),
    ("é", "e\u{301}"),
  ] {
    expect of(typed.replace(plain, typeset)) == of(typed)
  }
}

test "the shared words are highlighted as they were written" {
  pieces = highlight("My Wi-Fi keeps dropping", of("my wifi drops"))
  expect pieces.filter(piece => piece.is_shared).map(piece => piece.text) == ["Wi-Fi", "dropping"]
}

test "highlighting loses nothing of a title" (title: Text, question: Text) {
  expect highlight(title, of(question)).map(piece => piece.text).join("") == title
}

test "repeating or reordering words changes nothing" (one: Text, other: Text) {
  expect of("{one} {other} {one}") == of("{other} {one}")
}

// Puts endings on words as English spelling does, and checks which the search takes for the same.
import server/scenarios
import ./helpers { asks, joined }
import ./main { play }
import ./search
import ./wordings
import ./words

// `is_doubled` says that the last letter is written twice before -ed and -ing, as in "planned".
fn forms(word: Str, is_doubled: Bool = false) -> List<Text> {
  (start, last) = (word[..word.size - 1], word[word.size - 1..])
  has_es = ["s", "x", "z", "ch", "sh", "go"].any(it => word.ends_with(it))
  plural = if has_es { "{word}es" } else { "{word}s" }
  if is_doubled {
    doubled = "{word}{last}"
    return [word, if last == "z" { "{doubled}es" } else { plural }, "{doubled}ed", "{doubled}ing"]
  }

  if word.strip_suffix("ie") is some(rest) { return [word, plural, "{word}d", "{rest}ying"] }
  if last == "e" {
    keeps_e = ["ee", "oe", "ye"].any(it => word.ends_with(it))
    return [word, plural, "{word}d", "{if keeps_e { word } else { start }}ing"]
  }

  if last == "y" and start[start.size - 1] is not ('a' | 'e' | 'o') {
    return [word, "{start}ies", "{start}ied", "{word}ing"]
  }

  [word, plural, "{word}ed", "{word}ing"]
}

const plain_verbs = """
  add age agree aid aim air axe bathe bias boot box breathe browse bus buzz cache cc change close
  clothe copy cue delete die display dm dry dye enable erase err exceed eye feed file fill fix fly
  focus free glue guess guide hope ice install issue key lapse lie load lose mail miss name need
  note ok owe parse pass paste pause pay ping pipe plane pole poll press proceed process queue quote
  range rate reuse role roll route row scale scrape seed site ski speed ssh stall state string
  stripe style sue suit sync tape taxi tense test tie tile till time toe try type update use view
  """

const doubling_verbs = """
  ban cancel dial embed gas gel hop log map pan pin plan quit quiz rat scan scrap shred stat strip
  tag tap tub up zip
  """

// These are only given an -s or -es.
const other_words = """
  ad aide api app bit breath brow byte cast caste cd cloth cookie cpu cv cve fee go guid id ip lap
  led lens loss menu mod mode mp3 os pane par past pc pie plus ring sing sky suite ten thing tube tv
  ui vm
  """

// Each of these is one word in all its forms.
fn everyday_words() -> List<List<Text>> {
  plain_verbs.words().list().map(word => forms(word))
    + doubling_verbs.words().list().map(word => forms(word, is_doubled: true))
    + other_words.words().list().map(word => forms(word)[..2].map(form => Text(form)))
}

// Every likely shape of one syllable, so that no list of exceptions could pass in place of a rule.
fn made_up_words() -> List<List<Text>> {
  var all = List<List<Text>>()
  for start in ["z", "scr", "thw", "squ"] {
    for vowel in ["a", "e", "i", "o", "u"] {
      for end in "b d f g k m n p r t v".words() {
        all.push(forms("{start}{vowel}{end}", is_doubled: true))
        all.push(forms("{start}{vowel}{end}e"))
      }

      for end in "le ll se ss ce ze w x ck sh tch ng nt st dge nse rse ble".words() {
        all.push(forms("{start}{vowel}{end}"))
      }
    }

    for end in "ay oy oe eed ain oot ease".words() { all.push(forms("{start}{end}")) }

    // After one letter, -ies is from -ie, as in "dies".
    if start.size > 1 { all.push(forms("{start}y")) }
  }

  all
}

test "a word matches its forms in -s, -es, -ed and -ing, however short it is" {
  unmatched = (everyday_words() + made_up_words()).filter(word => {
    stems = words.of(word[0])
    stems.size != 1 or word.any(form => words.of(form) != stems)
  })

  expect unmatched.map(word => word[0]).join(" ") == ""
}

test "no form of a word matches a form of another" {
  var word_with = Map<List<Text>, Text>(), confused = List<Text>()
  for word in everyday_words() + made_up_words() {
    for stems in Set.of(word.map(form => words.of(form))) {
      first = word_with.get_or_insert(stems, word[0])
      if first != word[0] { confused.push("{first}={word[0]}") }
    }
  }

  expect confused.join(" ") == ""
}

test "the search, its highlighting and known wordings agree on which words are the same"
    with scenarios {
  play(() => {
    ann = joined("ann")
    alike = [
      forms("file"),
      forms("fill"),
      forms("plan", is_doubled: true),
      forms("plane"),
      forms("use"),
    ]
    own = alike[each(0..alike.size)]
    title = own[3]
    id = asks(ann, title)
    for question in alike.flat_map(word => copy word) {
      is_same = own.has(question)
      hits = ann.send(Server.search.find(question)).hits
      expect hits.size == if is_same { 1 } else { 0 }
      expect hits.all(it => it.title == [words.Piece { text: title, is_shared: true }])
      expect (ann.send(Server.wordings.solved(id, question)) is :known) == is_same
    }
  })
}

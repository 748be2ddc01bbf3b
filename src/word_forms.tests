// Puts endings on words as English spelling does, and checks which the search takes for the same.
import ./words

// `is_doubled` says that the last letter is written twice before -ed and -ing, as in "planned".
fn forms(word: Str, is_doubled: Bool = false) -> List<Text> {
  (start, last) = (word[..word.size - 1], word[word.size - 1..])
  has_es = ["s", "x", "z", "ch", "sh", "go"].any(it => word.ends_with(it))
  plural = if has_es { "{word}es" } else { "{word}s" }
  if is_doubled { return [word, plural, "{word}{last}ed", "{word}{last}ing"] }
  if word.strip_suffix("ie") is some(rest) { return [word, plural, "{word}d", "{rest}ying"] }
  if last == "e" {
    keeps_e = ["ee", "oe", "ye"].any(it => word.ends_with(it))
    return [word, plural, "{word}d", "{if keeps_e { word } else { start }}ing"]
  }

  if last == "y" and start[start.size - 1] is not ('a' | 'e' | 'o' | 'u') {
    return [word, "{start}ies", "{start}ied", "{word}ing"]
  }

  [word, plural, "{word}ed", "{word}ing"]
}

const plain_verbs = """
  use age ice owe axe eye dye die lie tie sue cue toe add err air aim ok ski try dry fly pay
  key fix box row bus gas ssh cc dm ping free need feed seed speed glue queue view sync cache change
  parse browse pause close lose pass press miss guess bias buzz test load boot mail type style quote
  file fill plane role roll pole poll tile till hope tape stripe note site scrape pipe time name
  paste route guide range breathe suit aid string agree proceed process exceed copy taxi focus erase
  reuse issue update delete install enable display
  """

const doubling_verbs = """
  up gel log tag tap hop pin zip ban map plan scan scrap strip quit quiz shred embed cancel dial
  """

const nouns = """
  ad pc tv id ip vm ui cd os app cpu api mp3 led fee pie lens plus thing ring bit byte menu cookie
  go sky
  """

// Each of these is one word in all its forms.
fn everyday_words() -> List<List<Text>> {
  plain_verbs.words().list().map(word => forms(word))
    + doubling_verbs.words().list().map(word => forms(word, is_doubled: true))
    + nouns.words().list().map(word => forms(word)[..2].map(form => Text(form)))
}

// Every likely shape of one syllable, so that no list of exceptions could pass in place of a rule.
fn made_up_words() -> List<List<Text>> {
  var all = List<List<Text>>()
  for start in ["z", "scr", "thw", "squ"] {
    for vowel in ["a", "e", "i", "o", "u"] {
      for end in "b d f g k m n p r t v".words() {
        all.push(forms("{start}{vowel}{end}", is_doubled: true))
        all.push(forms("{start}{vowel}{end}e"))
      }

      for end in "le ll se ss ce ze w x ck sh tch ng nt st dge nse rse ble".words() {
        all.push(forms("{start}{vowel}{end}"))
      }
    }

    for end in "ay oy oe eed ain oot ease".words() { all.push(forms("{start}{end}")) }

    // After one letter, -ies is from -ie, as in "dies".
    if start.size > 1 { all.push(forms("{start}y")) }
  }

  all
}

test "a word matches its forms in -s, -es, -ed and -ing, however short it is" {
  unmatched = (everyday_words() + made_up_words()).filter(word => {
    stems = words.of(word[0])
    stems.size != 1 or word.any(form => words.of(form) != stems)
  })

  expect unmatched.map(word => word[0]).join(" ") == ""
}

// Takes the endings -s, -es, -ed and -ing off English words, going by their spelling.

// A stem needn't be a real word, so long as a word's forms all get it, and other words don't.
pub fn stem(word: Str) -> Text {
  singular = without_s(word)
  if (exceptions.get(word) else exceptions.get(singular)) is some(listed) { return listed }

  var root = without_ed_or_ing(singular)
  if before_ending(root, "ie") is some(start) { root = "{start}y" }
  if has_spare_e(root) { root.truncate(root.size - 1) }
  if has_spare_consonant(root) { root.truncate(root.size - 1) }
  if syllable_count(root) == 1 { return root }

  // These bring together "taxi" and "taxied", "agree" and "agreed", and "panic" and "panicked".
  if before_ending(root, "y") is some(start) { return "{start}i" }
  if root.ends_with("eed") or root.ends_with("ick") { root.truncate(root.size - 1) }

  // "Virus" has lost its s, so "viruses" has to lose that one too.
  without_s(root)
}

// The words that the rules would get wrong, each followed by any of its forms that they would too.
const exceptions: Map<Text, Text> = stems_by_form([
  // These only seem to have an ending.
  "bias, bios, bus buses bused busing, embed, gas gases, ios, lens, nas nases, os oses",
  "plus pluses, yes yeses",

  // These have forms that look like another word's.
  "die dying, eye eying, lie lying, tie tying, vie vying, free freed, knee kneed, tee teed",
  "gel gelled gelling, go goes, ok oked oking, ski skied, up upped upping",

  // These would lose the silent e that tells them from another word.
  "aide, belle, borne, caste, coupe, grille, lathe, suite, bathe bathed bathing",
  "binge binged bingeing binging, breathe breathed breathing, clothe clothed clothing",
  "guide guided guiding, loathe loathed loathing, lunge lunged lunging, paste pasted pasting",
  "range ranged ranging, route routed routeing routing, singe singed singeing",
  "teethe teethed teething, tinge tinged tingeing tinging",
])

fn stems_by_form(lines: [Str]) -> Map<Text, Text> {
  var stems = Map<Text, Text>()
  for entry in lines.join(",").split(',') {
    forms = entry.words().list()
    for form in forms { stems[form] = forms[0] }
  }

  stems
}

fn without_s(word: Str) -> Str {
  if word.ends_with("ss") { word } else { before_ending(word, "s") else word }
}

// Puts back any e that the ending may have replaced, so "using" gives "use" and "fixed" "fixe".
fn without_ed_or_ing(word: Str) -> Text {
  start = (before_ending(word, "ed") else before_ending(word, "ing")) else return word
  if word.ends_with("eed") or opening_consonants.has(start) { return word }

  ends_in_vowel = start[start.size - 1] is 'a' | 'e' | 'i' | 'o' | 'y'
  is_whole = syllable_count(start) == 0 or (ends_in_vowel and word.ends_with("ing"))
  if is_whole { start } else { "{start}e" }
}

// These are only the start of a word, as in "string" or "shed". Other runs of consonants are taken
// for abbreviations, as in "SSHing".
const opening_consonants: Set<Text> = Set.of(
  "bl br ch cl cr dr fl fr gl gr pl pr sch scr sh shr sl sp spr squ st str sw th thr thw tr tw wr".words()
    .list()
    .map(start => Text(start))
)

// One letter isn't enough to have an ending, as in "ring" or "bed".
fn before_ending(word: Str, ending: Str) -> Str? {
  from word

  start = try word.strip_suffix(ending)
  if start.size >= 2 { start } else { none }
}

// A word of one syllable keeps an e that its forms show, as the single n of "planed" does beside
// "planned". Any other e has to go, since "cached" is spelled as if it came from "cach".
fn has_spare_e(word: Str) -> Bool {
  start = word.strip_suffix("e") else return false
  if word.size <= 3 or start.ends_with("e") { return false }

  rest = after_first_vowel(start) else return true
  could_be_doubled = rest.size == 1 and not "aeiouwxy".has(rest[0])
  not (rest.is_empty() or could_be_doubled)
}

// An ending doubles the last consonant of "plan", but "add" and "fill" have two of their own.
fn has_spare_consonant(word: Str) -> Bool {
  if word.size <= 3 { return false }
  last = word.size - 1
  is_consonant = word[last] is 'a'..='z' and not is_vowel(word, last)
  is_consonant and word[last] == word[last - 1] and after_first_vowel(word) != "ll"
}

fn after_first_vowel(word: Str) -> Str? {
  for at in 0..word.size {
    if is_vowel(word, at) { return word[at + 1..] }
  }

  none
}

// This takes each run of vowels for a syllable.
fn syllable_count(word: Str) -> Int {
  var count = 0
  for at in 0..word.size {
    if is_vowel(word, at) and (at == 0 or not is_vowel(word, at - 1)) { count += 1 }
  }

  count
}

fn is_vowel(word: Str, at: Int) -> Bool {
  match word[at] {
    'a' | 'e' | 'i' | 'o' => true
    'u' => at == 0 or word[at - 1] != 'q'
    'y' => at > 0
    else => false
  }
}

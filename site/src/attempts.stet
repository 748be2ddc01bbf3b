// The wordings that a member has tried since the page was loaded. The ones that failed are those
// that the search most needs to learn. None of them is saved unless the member says so.

pub var tried: List<Text> = []

// A quick member can send a wording before it has been remembered.
var last_sent = ""

const most_kept = 4

pub fn remember(question: Str) {
  if question != @last_sent { @tried = with_attempt(@tried, question.trim()) }
}

pub fn mark_sent(question: Str) {
  @last_sent = question
  @tried.retain(other => not is_same_attempt(other, question.trim()))
}

pub fn forget_all() { @tried.clear() }

fn with_attempt(earlier: [Text], question: Str) -> List<Text> {
  var kept = earlier.filter(other => not is_same_attempt(other, question))
  kept.insert(0, question)
  kept.truncate(most_kept)
  kept
}

// Pausing partway through a sentence doesn't make it another wording.
fn is_same_attempt(earlier: Str, later: Str) -> Bool { later.starts_with(earlier) }

expect with_attempt(["no in", "blank"], "no ink") == ["no ink", "blank"]
expect with_attempt(["d", "c", "b", "a"], "e") == ["e", "d", "c", "b"]

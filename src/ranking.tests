import ./words

fn in_rank_order(question: Str, titles: [(Int, Str)]) -> List<Text> {
  asked = words.of(question)
  matches = titles.map(((id, title)) => compare(asked, id, title, words.of(title)))
  rank(matches).map(best => "{best.thread_id}: {best.title} ({best.shared})")
}

expect in_rank_order("printer", []).is_empty()

test "words that are spread over a thread's titles don't add up" {
  titles: [(Int, Str)] = [(1, "printer"), (1, "paper"), (1, "jam"), (2, "paper jam in copier")]
  expect in_rank_order("printer paper jam", titles)
    == ["2: paper jam in copier (2)", "1: printer (1)"]
}

test "a tie goes to the closer title, and then to the older thread" {
  titles: [(Int, Str)] = [(3, "slow mouse"), (1, "slow wireless mouse"), (2, "mouse is slow")]
  expect in_rank_order("slow mouse", titles)
    == ["2: mouse is slow (2)", "3: slow mouse (2)", "1: slow wireless mouse (2)"]
}

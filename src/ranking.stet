// Puts threads in order by how well their titles match a question.

// How one title compares with a question: how many of its words the question has, and how many it
// lacks.
pub data Match { thread_id: Int, title: Text, shared: Size, unshared: Size }

pub fn compare(asked: [Text], thread_id: Int, title: Str, title_words: [Text]) -> Match {
  claim result.thread_id == thread_id and result.title == title
  claim result.unshared == title_words.count(word => not asked.has(word))

  // The score is how many of the question's words the title has, as in "2 of 3 words".
  claim if asked.all_distinct(word => word) and title_words.all_distinct(word => word) {
    result.shared == count_shared(asked, title_words)
  }

  // Only a title with just the question's words gets a perfect score.
  claim if asked.all_distinct(word => word) and title_words.all_distinct(word => word) {
    (result.shared == asked.size and result.unshared == 0) == are_same_words(asked, title_words)
  }

  proof sharing_is_mutual(asked, title_words)
  shared = title_words.count(word => asked.has(word))
  Match { thread_id, title, shared, unshared: title_words.size - shared }
}

pub spec fn count_shared(asked: [Text], title_words: [Text]) -> Int {
  asked.count(word => title_words.has(word))
}

pub spec fn are_same_words(one: [Text], other: [Text]) -> Bool {
  (every word in one { other.has(word) }) and (every word in other { one.has(word) })
}

proof fn sharing_is_mutual(one: [Text], other: [Text]) {
  claim if one.all_distinct(word => word) and other.all_distinct(word => word) {
    one.count(word => other.has(word)) == other.count(word => one.has(word))
  }

  if one.all_distinct(word => word) and other.all_distinct(word => word) {
    (left, right) = (one.filter(word => other.has(word)), other.filter(word => one.has(word)))
    pigeonhole(left, word => word, right)
    pigeonhole(right, word => word, left)
  }
}

// More shared words win. Between equals, the title with fewer other words is the closer one, and
// then the older thread, which has the lower id.
pub spec fn is_as_good(one: Match, other: Match) -> Bool {
  if one.shared != other.shared { return one.shared > other.shared }
  if one.unshared != other.unshared { return one.unshared < other.unshared }
  one.thread_id <= other.thread_id
}

// Whether the title's thread is listed, with a score that's at least as good as this title's.
pub spec fn is_covered(title: Match, ranked: [Match]) -> Bool {
  any best in ranked {
    best.thread_id == title.thread_id and is_as_good(best, title)
  }
}

// Returns each thread's best match, with the best thread first. A tie goes to the older thread.
pub fn rank(matches: [Match]) -> List<Match> {
  // A thread appears once.
  claim every i in 0..result.size {
    every j in 0..i { result[j].thread_id != result[i].thread_id }
  }

  // Its score is that of a single title, and none of its other titles is better.
  claim every best in result { matches.has(best) }
  claim every other in matches { is_covered(other, result) }

  // Better threads come first.
  claim every i in 0..result.size {
    every j in 0..i { is_as_good(result[j], result[i]) }
  }

  in_order = matches.sorted_by(it => (-it.shared, it.unshared, it.thread_id))
  var ranked = List<Match>(), listed = Set<Int>()
  for done, candidate in in_order {
    invariant every id in listed {
      any best in ranked { best.thread_id == id }
    }

    invariant every best in ranked {
      every i in done..in_order.size { is_as_good(best, in_order[i]) }
    }

    invariant every i in 0..done { is_covered(in_order[i], ranked) }

    if listed.has(candidate.thread_id) { continue }
    listed.add(candidate.thread_id)
    ranked.push(candidate)
  }

  ranked
}

// Whether each thread appears once, with the better ones first.
pub spec fn is_in_order(ranked: [Match]) -> Bool {
  every i in 0..ranked.size {
    every j in 0..i {
      ranked[j].thread_id != ranked[i].thread_id and is_as_good(ranked[j], ranked[i])
    }
  }
}

// Whether eight other threads come before this title.
pub spec fn is_crowded_out(title: Match, ranked: [Match]) -> Bool {
  ranked.size == 8 and every best in ranked {
    best.thread_id != title.thread_id and is_as_good(best, title)
  }
}

const most_results = 8

pub fn first_few(matches: [Match]) -> List<Match> {
  claim result.size <= 8 and is_in_order(result)
  claim every best in result { matches.has(best) }
  claim every other in matches { is_covered(other, result) or is_crowded_out(other, result) }

  var ranked = rank(matches)
  ranked.truncate(most_results)
  ranked
}

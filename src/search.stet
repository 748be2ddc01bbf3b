// Finding the threads that share the most words with a question.
import server/backend { User }
import ../share/post_format { excerpt }
import ./access
import ./invariants { is_main, is_valid }
import ./matching { is_match, is_title, score, shares_a_word }
import ./ranking { Match, is_covered, is_crowded_out, is_in_order }
import ./state { State }
import ./threads { Link, Summary }
import ./words { Piece }

// `extra_title` is the one that matched best, unless that's the thread's own. `answer` is the start
// of the thread's answer, or else that of the duplicate that it's `answered_under`.
pub data Hit {
  thread: Summary,
  title: List<Piece>,
  extra_title: List<Piece>?,
  shared: Int,
  answer: Text?,
  answered_under: Link?,
}

// `word_count` is how many of the question's words count.
pub data Results { question: Text, word_count: Int, hits: List<Hit> }

// The threads that the search lists for these words, in order.
pub fn listed(db: State, asked: [Text]) -> List<Match> {
  // There are at most eight threads. Each appears once, and better ones come first.
  claim result.size <= 8 and is_in_order(result)

  // A thread's score is that of a single title that leads to it, and says how many of the
  // question's words that title has.
  claim every best in result { is_match(db, asked, best) }
  claim if asked.all_distinct(word => word) {
    every best in result {
      best.shared == ranking.count_shared(asked, words.of(best.title))
    }
  }

  // None of its other titles is better, and a thread is only left out for eight better ones.
  claim every id: Int {
    every title: Text {
      if is_title(db, id, title) and shares_a_word(asked, title) {
        is_covered(score(db, asked, id, title), result)
          or is_crowded_out(score(db, asked, id, title), result)
      }
    }
  }

  // No result is a duplicate or a deleted thread.
  claim if is_valid(db) {
    every best in result { is_main(db, best.thread_id) }
  }

  ranking.first_few(matching.titles(db, asked))
}

// However many titles lead to a thread, it stays below a rival that has one title which shares more
// words than each of them.
pub proof fn piling_up_never_wins(
  db: State,
  asked: [Text],
  piled_id: Int,
  rival_id: Int,
  title: Text,
) {
  spec rival = score(db, asked, rival_id, title)
  spec is_outdone = every piled: Match {
    if is_match(db, asked, piled) and piled.thread_id == piled_id { piled.shared < rival.shared }
  }

  claim if is_title(db, rival_id, title)
      and shares_a_word(asked, title)
      and is_outdone
      and listed(db, asked) returns found {
    every i in 0..found.size {
      if found[i].thread_id == piled_id {
        any j in 0..i { found[j].thread_id == rival.thread_id }
      }
    }
  }
}

// Where a thread comes among those that are `listed`, counting from 1.
pub fn place_in(found: [Match], thread_id: Int) -> Int? {
  found.find_where(it => it.thread_id == thread_id).map(index => index + 1)
}

// Whether one of a thread's titles has these words and no others.
pub fn has_title_with(db: State, thread_id: Int, asked: [Text]) -> Bool {
  claim if asked.size > 0 and asked.all_distinct(word => word) {
    result == any id: Int {
      any title: Text {
        is_title(db, id, title)
          and score(db, asked, id, title).thread_id == thread_id
          and ranking.are_same_words(asked, words.of(title))
      }
    }
  }

  matching.titles(db, asked)
    .any(it => it.thread_id == thread_id and it.shared == asked.size and it.unshared == 0)
}

// Whether the thread `id` is `main_id` or one of its duplicates, and has an answer.
spec fn is_answered_for(db: State, id: Int, main_id: Int) -> Bool {
  (id == main_id or db.duplicates.row(id)?.main_id == main_id)
    and db.threads.row(id)?.answer_id is not none
}

spec fn quotes_answer_of(db: State, id: Int, quote: Text) -> Bool {
  db.threads.row(id)?.answer_id is some(reply_id)
    and db.replies.row((id, reply_id)) is some(reply)
    and quote == excerpt(reply.text)
}

// A result quotes only the current answer of its thread or of one of its duplicates, and it leaves
// none of those buried by quoting nothing.
spec fn quotes_fairly(db: State, main_id: Int, answer: Text?) -> Bool {
  if answer is some(quote) {
    any id: Int {
      is_answered_for(db, id, main_id) and quotes_answer_of(db, id, quote)
    }
  } else {
    every id: Int { not is_answered_for(db, id, main_id) }
  }
}

fn hit(db: State, asked: [Text], best: Match) -> Hit {
  // So the panic below can't happen while the rows are valid, as every change keeps them.
  proved require if is_valid(db) { db.threads.row(best.thread_id) is not none }
  claim if is_valid(db) { succeeds }
  claim if succeeds {
    result.thread.id == best.thread_id and result.shared == best.shared
  }

  claim if succeeds { quotes_fairly(db, best.thread_id, result.answer) }

  // It says whose answer that is.
  claim if succeeds and result.answer is some(quoted) {
    quotes_answer_of(db, result.answered_under?.id else best.thread_id, quoted)
  }

  claim if succeeds {
    result.answered_under?.id == threads.answered_duplicate(db, best.thread_id)
  }

  thread = db.threads.get(best.thread_id) else panic("a title leads to a thread that exists")
  duplicate_id = threads.answered_duplicate(db, best.thread_id)
  is_own = best.title == thread.title
  Hit {
    thread: threads.summary(db, best.thread_id, thread),
    title: words.highlight(thread.title, if is_own { asked } else { [] }),
    extra_title: if is_own { none } else { words.highlight(best.title, asked) },
    shared: best.shared,
    answer: answer_of(db, duplicate_id else best.thread_id),
    answered_under: duplicate_id.map(id => threads.link(db, id)),
  }
}

fn answer_of(db: State, thread_id: Int) -> Text? {
  answer_id = try access.thread(db, thread_id).answer_id
  excerpt(access.reply(db, thread_id, answer_id).text)
}

// A question comes from the address, so it can be any length. This is room for the longest title.
const most_bytes = 640

export query find(_user: User, db: State, question: Text) -> Results {
  claim if is_valid(db) { succeeds }

  // The page is sent just the threads that are `listed`, in that order and with those scores.
  spec counted = words.of(words.start_of(question, 640))
  spec found = listed(db, counted)
  claim if succeeds {
    result.word_count == counted.size and result.hits.size == found.size
  }

  claim if succeeds {
    every i in 0..found.size {
      result.hits[i].thread.id == found[i].thread_id and result.hits[i].shared == found[i].shared
    }
  }

  claim if succeeds {
    every shown in result.hits { quotes_fairly(db, shown.thread.id, shown.answer) }
  }

  asked = words.of(words.start_of(question, most_bytes))
  Results {
    question,
    word_count: asked.size,
    hits: listed(db, asked).map(it => hit(db, asked, it)),
  }
}

// Finding the threads that share the most words with a question.
import server/backend { User }
import ./access
import ./ranking { Match }
import ./state { State }
import ./threads { Summary }
import ./words { Piece }

// `answer` is the start of the thread's answer.
pub data Hit { thread: Summary, title: List<Piece>, shared: Int, answer: Text? }

// `word_count` is how many of the question's words count.
pub data Results { question: Text, word_count: Int, hits: List<Hit> }

const most_results = 8

// The threads that the search lists for these words, in order.
pub fn listed(db: State, asked: [Text]) -> List<Match> {
  var ranked = ranking.rank(own_titles(db, asked))
  ranked.truncate(most_results)
  ranked
}

// Where the search lists a thread for these words, counting from 1.
pub fn place_of(db: State, thread_id: Int, asked: [Text]) -> Int? {
  listed(db, asked).find_where(it => it.thread_id == thread_id).map(index => index + 1)
}

// Whether one of a thread's titles has these words and no others.
pub fn has_title_with(db: State, thread_id: Int, asked: [Text]) -> Bool {
  own_titles(db, asked)
    .any(it => it.thread_id == thread_id and it.shared == asked.size and it.unshared == 0)
}

fn own_titles(db: State, asked: [Text]) -> List<Match> {
  var found = Map<Int, Match>()
  for word in asked {
    for row in db.threads.all_with_key(it => it.word, word) {
      id = row.key()
      if found.has(id) { continue }
      title = row.value().title
      found[id] = ranking.compare(asked, id, title, words.of(title))
    }
  }

  found.values()
}

fn hit(db: State, asked: [Text], best: Match) -> Hit {
  thread = db.threads.get(best.thread_id) else panic("a title leads to a thread that exists")
  Hit {
    thread: threads.summary(db, best.thread_id, thread),
    title: words.highlight(thread.title, asked),
    shared: best.shared,
    answer: thread.answer_id.map(id => excerpt(access.reply(db, best.thread_id, id).text)),
  }
}

const excerpt_bytes = 240

fn excerpt(text: Str) -> Text {
  line = text.words().list().join(" ")
  if line.size <= excerpt_bytes { return line }
  "{line.first_bytes(excerpt_bytes).cut_last(' ').0}…"
}

// A question comes from the address, so it can be any length. This is room for the longest title.
const most_bytes = 640

export query find(_user: User, db: State, question: Text) -> Results {
  asked = words.of(question.first_bytes(most_bytes))
  Results {
    question,
    word_count: asked.size,
    hits: listed(db, asked).map(it => hit(db, asked, it)),
  }
}

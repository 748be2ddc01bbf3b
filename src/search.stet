// Finding the threads that share the most words with a question.
import server/backend { User }
import server/private_rows { Private }
import ../share/post_format
import ./access
import ./matching
import ./ranking { Match }
import ./state { State, Wording }
import ./threads { Summary }
import ./words { Piece }

// `extra_title` is the one that matched best, unless that's the thread's own. `answer` is the start
// of the thread's answer.
pub data Hit {
  thread: Summary,
  title: List<Piece>,
  extra_title: List<Piece>?,
  shared: Int,
  answer: Text?,
}

// `word_count` is how many of the question's words count.
pub data Results { question: Text, word_count: Int, hits: List<Hit> }

const most_results = 8

// The threads that the search lists for these words, in order.
pub fn listed(db: State, asked: [Text]) -> List<Match> {
  var ranked = ranking.rank(matching.titles(db, asked))
  ranked.truncate(most_results)
  ranked
}

// Where a thread comes among those that are `listed`, counting from 1.
pub fn place_in(found: [Match], thread_id: Int) -> Int? {
  found.find_where(it => it.thread_id == thread_id).map(index => index + 1)
}

// Whether one of a thread's titles has these words and no others.
pub fn has_title_with(db: State, thread_id: Int, asked: [Text]) -> Bool {
  matching.titles(db, asked)
    .any(it => it.thread_id == thread_id and it.shared == asked.size and it.unshared == 0)
}

fn hit(db: State, asked: [Text], best: Match) -> Hit {
  thread = db.threads.get(best.thread_id) else panic("a title leads to a thread that exists")
  is_own = best.title == thread.title
  Hit {
    thread: threads.summary(db, best.thread_id, thread),
    title: words.highlight(thread.title, if is_own { asked } else { [] }),
    extra_title: if is_own { none } else { words.highlight(best.title, asked) },
    shared: best.shared,
    answer: thread.answer_id.map(id => excerpt(access.reply(db, best.thread_id, id).text)),
  }
}

const excerpt_bytes = 240

fn excerpt(text: Str) -> Text {
  line = post_format.plain(text).words().list().join(" ")
  if line.size <= excerpt_bytes { return line }
  "{line.first_bytes(excerpt_bytes).cut_last(' ').0}…"
}

// A question comes from the address, so it can be any length. This is room for the longest title.
const most_bytes = 640

export query find(_user: User, db: State, question: Text) -> Results {
  asked = words.of(question.first_bytes(most_bytes))
  Results {
    question,
    word_count: asked.size,
    hits: listed(db, asked).map(it => hit(db, asked, it)),
  }
}

// Nothing calls this. It proves that sending, changing or withdrawing a wording makes no difference
// to what anyone's search returns. Attaching one does, since that adds an extra title.
pub fn ignores_wordings(
  edit db: State,
  user: User,
  question: Text,
  id: Text,
  wording: Private<Wording>?,
) -> Bool fails nothing {
  claim result

  before = some(find(user, db, question)) catch _ { none }
  if wording is some(sent) { db.wordings.put(id, sent) } else { db.wordings.remove(id) }
  after = some(find(user, db, question)) catch _ { none }
  before == after
}

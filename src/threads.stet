// Asking questions, and listing and reading them.
import calls
import server/backend { Tx, User }
import server/store
import ./access
import ./account
import ./state { State, Thread }
import ./words

pub type Title = state.Title
pub type Details = state.Details

pub data Summary {
  key id: Int,
  title: Text,
  author: Text,
  active_at: Moment,
  reply_count: Int,
  is_answered: Bool,
}

pub type Filter = everything | unanswered | mine

// `next` is what to pass as `cursor` for the following page, if there is one.
pub data ThreadPage { threads: List<Summary>, next: Text? }

pub data Question { id: Int, title: Title, details: Details, author: Text, asked_at: Moment }

const page_size = 20

pub fn summary(db: State, id: Int, thread: Thread) -> Summary {
  Summary {
    id,
    title: thread.title,
    author: account.name_of(db, thread.author_id),
    active_at: thread.active_at,
    reply_count: db.replies.count_under(id),
    is_answered: thread.answer_id is not none,
  }
}

// The most recently active threads come first, or of a member's own, the most recently asked.
export query list(user: User, db: State, filter: Filter, cursor: Text) -> ThreadPage {
  match filter {
    :everything => page_of(db, db.threads.all_by(it => it.activity), cursor)
    :unanswered => page_of(db, db.threads.all_by(it => it.unanswered), cursor)
    :mine => page_of(db, db.threads.all_with_key(it => it.author, user.id), cursor)
  }
}

fn page_of<K: store.SavedKey>(
  db: State,
  take walk: store.Iter<Int, Thread, store.InMemory, store.ByIndex<K>>,
  cursor: Str,
) -> ThreadPage {
  page = walk.reversed().page(cursor, page_size, (id, thread) => summary(db, id, thread))
  ThreadPage { threads: page.items, next: page.next }
}

export query question(_user: User, db: State, id: Int) -> Question {
  thread = access.thread(db, id)
  Question {
    id,
    title: thread.title,
    details: thread.details,
    author: account.name_of(db, thread.author_id),
    asked_at: thread.asked_at,
  }
}

// Returns the title on one line, or refuses it if no search could ever match it.
pub fn searchable(title: Title) -> Title {
  if words.of(title).is_empty() {
    fail calls.invalid("Add a word that says what the problem is about.")
  }

  Title.of(title.words().list().join(" ")) else panic("a title with a word in it isn't blank")
}

export mutation ask(edit db: State, edit tx: Tx, title: Title, details: Details) -> Int {
  db.last_thread_id += 1
  thread = Thread {
    author_id: tx.user_id,
    title: searchable(title),
    details,
    asked_at: tx.now,
    active_at: tx.now,
  }

  db.threads.insert(db.last_thread_id, thread)
  db.last_thread_id
}

// Asking questions, and listing and reading them.
import calls { Edit }
import server/backend { Staff, Tx, User }
import server/store
import ./access
import ./account
import ./follows
import ./moderators
import ./news
import ./state { State, Thread }
import ./words

pub type Title = state.Title
pub type Details = state.Details

pub data Link { key id: Int, title: Text }

pub data Summary {
  key id: Int,
  title: Text,
  author: Text,
  is_by_moderator: Bool,
  active_at: Moment,
  reply_count: Int,
  is_answered: Bool,
  is_duplicate: Bool,
}

pub type Filter = everything | unanswered | mine

// `next` is what to pass as `cursor` for the following page, if there is one.
pub data ThreadPage { threads: List<Summary>, next: Text? }

// A thread as someone saw it when they decided about it. A mutation refuses if that's out of date.
// Replies' ids only go up, so the count and the newest id together show any that came or went.
pub data Outline {
  id: Int,
  title: Title,
  details: Details,
  reply_count: Int,
  newest_reply_id: Int?,
  main_id: Int,
  duplicate_ids: List<Int>,
  extra_title_ids: List<Text>,
  first_extra_titles: List<Text>,
}

pub data Question {
  outline: Outline,
  author: Text,
  is_by_moderator: Bool,
  asked_at: Moment,
  duplicate_of: Link?,
  answered_under: Link?,
  new_attachment_id: Int?,
  news_of_duplicates: news.OfDuplicates?,
  may_edit: Bool,
  may_delete: Bool,
  may_moderate: Bool,
}

const page_size = 20

// Deleting a duplicate quotes ten titles at most, and the first is its own.
const most_extra_titles_quoted = 9

pub fn link(db: State, id: Int) -> Link { Link { id, title: access.thread(db, id).title } }

// Whether it has an answer of its own.
pub fn is_answered(db: State, id: Int) -> Bool {
  db.threads.read(id, thread => thread.answer_id is not none) else false
}

// The oldest of a thread's duplicates that has an answer, unless it has one of its own.
pub fn answered_duplicate(db: State, main_id: Int) -> Int? {
  claim if result is some(id) { is_stand_in(db, id, main_id) }
  claim every id: Int {
    if is_stand_in(db, id, main_id) { result is some(oldest) and oldest <= id }
  }

  if is_answered(db, main_id) { return none }

  // The proof in privacy.stet can only follow a loop that reads the tables if it's a `map`.
  ids = db.duplicates.all_with_key(it => it.main, main_id).keys()
  ids.map(id => (id, is_answered(db, id))).filter(it => it.1).map(it => it.0).min()
}

spec fn is_stand_in(db: State, id: Int, main_id: Int) -> Bool {
  db.duplicates.row(id)?.main_id == main_id
    and db.threads.row(id)?.answer_id is not none
    and db.threads.row(main_id)?.answer_id is none
}

pub fn summary(db: State, id: Int, thread: Thread) -> Summary {
  Summary {
    id,
    title: thread.title,
    author: account.name_of(db, thread.author_id),
    is_by_moderator: moderators.includes(db, thread.author_id),
    active_at: thread.active_at,
    reply_count: db.replies.count_under(id),
    is_answered: thread.answer_id is not none,
    is_duplicate: db.duplicates.has(id),
  }
}

pub fn outline(db: State, id: Int, thread: Thread) -> Outline {
  quoted = db.extra_titles.all_with_key(it => it.thread, id).limit(most_extra_titles_quoted)
  Outline {
    id,
    title: thread.title,
    details: thread.details,
    reply_count: db.replies.count_under(id),
    newest_reply_id: db.replies.all().under(id).reversed().limit(1).keys().first()?.1,
    main_id: db.main_of(id),
    duplicate_ids: db.duplicates.all_with_key(it => it.main, id).keys(),
    extra_title_ids: db.extra_titles.all_with_key(it => it.thread, id).keys(),
    first_extra_titles: quoted.values().map(title => Text(title.text)),
  }
}

// The most recently active threads come first, or of a member's own, the most recently asked.
export query list(user: User, db: State, filter: Filter, cursor: Text) -> ThreadPage {
  match filter {
    :everything => page_of(db, db.threads.all_by(it => it.activity), cursor)
    :unanswered => page_of(db, db.threads.all_by(it => it.unanswered), cursor)
    :mine =>
      page_of(db, db.threads.all_with_key(it => it.author, user.id), cursor, with_duplicates: true)
  }
}

fn page_of<K: store.SavedKey>(
  db: State,
  take walk: store.Iter<Int, Thread, store.InMemory, store.ByIndex<K>>,
  cursor: Str,
  with_duplicates: Bool = false,
) -> ThreadPage {
  page = walk.reversed().page(cursor, page_size, (id, thread) => {
    if with_duplicates or not db.duplicates.has(id) { some(summary(db, id, thread)) } else { none }
  })

  ThreadPage { threads: page.items, next: page.next }
}

export query question(user: User, db: State, id: Int) -> Question {
  (viewer, thread) = (access.viewer(user), access.thread(db, id))
  shown = outline(db, id, thread)
  Question {
    outline: shown,
    author: account.name_of(db, thread.author_id),
    is_by_moderator: moderators.includes(db, thread.author_id),
    asked_at: thread.asked_at,
    duplicate_of: db.duplicates.get(id).map(it => link(db, it.main_id)),
    answered_under: answered_duplicate(db, id).map(it => link(db, it)),
    new_attachment_id: news.follower(db, id, user.id)?.new_attachment(db)?.id,
    news_of_duplicates: news.of_duplicates(db, user.id, shown.duplicate_ids),
    may_edit: viewer.may(:edit_text, thread.author_id),
    may_delete: viewer.may(access.deletion_of(db, id), thread.author_id),
    may_moderate: viewer.is_moderator,
  }
}

// Returns the title on one line, or refuses it if no search could ever match it.
pub fn searchable(title: Title) -> Title {
  if words.of(title).is_empty() {
    fail calls.invalid("Add a word that says what the problem is about.")
  }

  Title.of(title.words().list().join(" ")) else panic("a title with a word in it isn't blank")
}

export mutation ask(edit db: State, edit tx: Tx, title: Title, details: Details) -> Int {
  claim succeeds == (words.of(title).size > 0)
  claim if succeeds { db.threads.row(result)?.details == details }
  claim news.keeps_all_new(old db, db)

  db.last_thread_id += 1
  thread = Thread {
    author_id: tx.user_id,
    title: searchable(title),
    details,
    asked_at: tx.now,
    active_at: tx.now,
  }

  db.threads.insert(db.last_thread_id, thread)
  follows.start(edit db, db.last_thread_id, tx.user_id)
  db.last_thread_id
}

export mutation update_details(
  edit db: State,
  edit tx: Tx,
  id: Int,
  details: Edit<Details>,
) -> Details {
  var thread = access.thread(db, id)
  access.writer(tx).permit(:edit_text, thread.author_id)
  thread.details = details.over(thread.details)
  db.threads.put(id, thread)
  thread.details
}

// The asker can't do this, since it would change other people's searches.
export mutation reword(_staff: Staff, edit db: State, id: Int, title: Edit<Title>) -> Title {
  var thread = access.thread(db, id)
  thread.title = searchable(title.over(thread.title))
  db.threads.put(id, thread)
  thread.title
}

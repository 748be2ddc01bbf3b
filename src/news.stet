// What's new to someone in a thread that they follow. That's worked out from their bookmark, which
// nobody else's post changes, so a reply saves nothing for those who had news there already.
// clearing.stet moves the bookmarks, and unread.stet keeps the list of who has news.
import server/backend { Tx }
import ./state { Bookmark, Counted, Event, State }

// Whether a reply is new to someone, going by the saved rows. The claims are made in these terms.
pub spec fn is_new_to(db: State, user_id: Text, thread_id: Int, reply_id: Int) -> Bool {
  db.follows.row((thread_id, user_id)) is some(:following(bookmark))
    and db.replies.row((thread_id, reply_id)) is some(reply)
    and reply.author_id != user_id
    and (reply_id > bookmark.last_reply_id or bookmark.passed_over.has(reply_id))
}

// Whatever was new to anyone still is.
pub spec fn keeps_all_new(before: State, after: State) -> Bool {
  every key: (Text, Int, Int) {
    if is_new_to(before, key.0, key.1, key.2) { is_new_to(after, key.0, key.1, key.2) }
  }
}

pub data Follower { thread_id: Int, user_id: Text, bookmark: Bookmark }

// Returns none unless they follow the thread.
pub fn follower(db: State, thread_id: Int, user_id: Str) -> Follower? {
  :following(bookmark) = try db.follows.get((thread_id, user_id)) else return none
  Follower { thread_id, user_id, bookmark }
}

// For someone who starts following now, and so has no news.
pub fn fresh_bookmark(db: State) -> Bookmark {
  Bookmark {
    last_reply_id: db.last_reply_id,
    last_choice_id: db.last_event_id,
    last_attachment_id: db.last_event_id,
  }
}

pub fn next_event(edit db: State, tx: Tx) -> Event {
  db.last_event_id += 1
  Event { id: db.last_event_id, by: tx.user_id, at: tx.now }
}

// This is false of a reply that has been deleted.
fn Follower.is_by_other(self, db: State, reply_id: Int) -> Bool {
  db.replies.read((@thread_id, reply_id), reply => reply.author_id != @user_id) else false
}

pub fn Follower.is_new(self, db: State, reply_id: Int) -> Bool {
  (reply_id > @bookmark.last_reply_id or @bookmark.passed_over.has(reply_id))
    and @is_by_other(db, reply_id)
}

// The oldest come first.
pub fn Follower.new_replies(self, db: State) -> List<Int> {
  claim every id: Int { result.has(id) == @is_new(db, id) }

  later = db.replies.all().under(@thread_id).after((@thread_id, @bookmark.last_reply_id)).keys()
  prove every key in later { key.0 == @thread_id and key.1 > @bookmark.last_reply_id }
  (@bookmark.passed_over + later.map(key => key.1)).filter(id => @is_by_other(db, id))
}

// The last of `new_replies`, without walking through them all.
fn Follower.newest_reply(self, db: State) -> Int? {
  later = db.replies.all().under(@thread_id).after((@thread_id, @bookmark.last_reply_id))
  for row in later.reversed() {
    if @is_by_other(db, row.key().1) { return row.key().1 }
  }

  @bookmark.passed_over.last_where(id => @is_by_other(db, id))
}

fn Follower.posted_at(self, db: State, reply_id: Int) -> Moment {
  db.replies.read((@thread_id, reply_id), reply => reply.posted_at) else panic("a new reply exists")
}

pub fn Follower.new_choice(self, db: State) -> Event? {
  (answer_id, choice) = try db.threads.read(@thread_id, it => (it.answer_id, copy it.last_choice))
  if answer_id is none { none } else { @if_new(try choice, @bookmark.last_choice_id) }
}

pub fn Follower.new_attachment(self, db: State) -> Event? {
  @if_new(try db.duplicates.get(@thread_id)?.attachment, @bookmark.last_attachment_id)
}

fn Follower.if_new(self, take event: Event, last_id: Int) -> Event? {
  if event.id > last_id and event.by != @user_id { event } else { none }
}

fn Follower.new_events(self, db: State) -> List<Event> {
  [@new_choice(db), @new_attachment(db)].filter_map(event => copy event)
}

// When their latest news came, or none if they have none.
pub fn Follower.latest_at(self, db: State) -> Moment? {
  var times = @new_events(db).map(event => event.at)
  if @newest_reply(db) is some(id) { times.push(@posted_at(db, id)) }
  times.max()
}

// When their oldest news came, of what a mail hasn't counted.
pub fn Follower.oldest_since(self, db: State, counted: Counted) -> Moment? {
  var times = @new_events(db).filter(it => it.id > counted.last_event_id).map(it => it.at)
  first_id = @new_replies(db).first_where(id => id > counted.last_reply_id)
  if first_id is some(id) { times.push(@posted_at(db, id)) }
  times.min()
}

// ## The news of a thread's duplicates

// The duplicates whose attachment or answer is news, and the latest of those events. Their replies
// aren't here, since the main thread's page doesn't show them.
pub data OfDuplicates { thread_ids: List<Int>, through_event_id: Int }

// Returns none if there's no such news.
pub fn of_duplicates(db: State, user_id: Str, duplicate_ids: [Int]) -> OfDuplicates? {
  // The proof in privacy.stet can only follow a loop that reads the tables if it's a `map`.
  latest = duplicate_ids.map(id => (id, latest_event_id(db, id, user_id))).filter(it => it.1 > 0)
  through_event_id = try latest.map(it => it.1).max()
  OfDuplicates { thread_ids: latest.map(it => it.0), through_event_id }
}

// Of the thread's events that are news to them. Ids start at 1, so this is 0 if none is.
fn latest_event_id(db: State, thread_id: Int, user_id: Str) -> Int {
  reader = follower(db, thread_id, user_id) else return 0
  max(reader.new_choice(db)?.id else 0, reader.new_attachment(db)?.id else 0)
}

// What's new to someone in a thread that they follow. That's worked out from their bookmark, which
// nobody else's post changes, so a reply saves nothing for those who had news there already.
import ./state { Bookmark, State }

pub data Follower { thread_id: Int, user_id: Text, bookmark: Bookmark }

// Returns none unless they follow the thread.
pub fn follower(db: State, thread_id: Int, user_id: Str) -> Follower? {
  :following(bookmark) = try db.follows.get((thread_id, user_id)) else return none
  Follower { thread_id, user_id, bookmark }
}

// For someone who starts following now, and so has no news.
pub fn fresh_bookmark(db: State) -> Bookmark { Bookmark { last_reply_id: db.last_reply_id } }

// This is false of a reply that has been deleted.
fn Follower.is_by_other(self, db: State, reply_id: Int) -> Bool {
  db.replies.read((@thread_id, reply_id), reply => reply.author_id != @user_id) else false
}

pub fn Follower.is_new(self, db: State, reply_id: Int) -> Bool {
  (reply_id > @bookmark.last_reply_id or @bookmark.passed_over.has(reply_id))
    and @is_by_other(db, reply_id)
}

// The oldest come first.
pub fn Follower.new_replies(self, db: State) -> List<Int> {
  later = db.replies.all().under(@thread_id).after((@thread_id, @bookmark.last_reply_id)).keys()
  (@bookmark.passed_over + later.map(key => key.1)).filter(id => @is_by_other(db, id))
}

// The last of `new_replies`, without walking through them all.
fn Follower.newest_reply(self, db: State) -> Int? {
  later = db.replies.all().under(@thread_id).after((@thread_id, @bookmark.last_reply_id))
  for row in later.reversed() {
    if @is_by_other(db, row.key().1) { return row.key().1 }
  }

  @bookmark.passed_over.last_where(id => @is_by_other(db, id))
}

fn Follower.posted_at(self, db: State, reply_id: Int) -> Moment? {
  db.replies.read((@thread_id, reply_id), reply => reply.posted_at)
}

// When their latest news came, or none if they have none.
pub fn Follower.latest_at(self, db: State) -> Moment? { @posted_at(db, try @newest_reply(db)) }

// ## Reading

// The news that a screen showed of one thread. Its page lists the replies, and its row under
// Updates stands for all that were new, through the newest.
pub data Shown { thread_id: Int, reply_ids: PageOfIds = [], through_reply_id: Int = 0 }

pub type PageOfIds = List<Int> where it.size <= 50

fn Shown.covers(self, reply_id: Int) -> Bool {
  reply_id <= @through_reply_id or @reply_ids.has(reply_id)
}

// The thread may have been unfollowed or deleted since, and then there's nothing to clear.
pub fn clear(edit db: State, user_id: Str, shown: Shown) {
  reader = follower(db, shown.thread_id, user_id) else return
  new_ids = reader.new_replies(db)
  bookmark = Bookmark {
    last_reply_id: max(reader.bookmark.last_reply_id, new_ids.max() else 0),
    passed_over: new_ids.filter(id => not shown.covers(id)),
  }

  db.follows.put((shown.thread_id, user_id), :following(bookmark))
}

// ## Who has news

// `State` does this for every change, so that `unread` lists just the follows that have news.
pub fn keep_unread_in_step(before: State, edit after: State) {
  for key in follows_touched(before, after) {
    if follower(after, key.0, key.1)?.latest_at(after) is none {
      after.unread.remove(key)
    } else if not after.unread.has(key) {
      after.unread.insert(key, ())
    }
  }
}

// The follows whose news a change could have altered.
fn follows_touched(before: State, after: State) -> List<(Int, Text)> {
  var keys = List<(Int, Text)>(), thread_ids = Set<Int>()
  _ = after.follows.all_changes(before.follows, (key, _, _) => {
    keys.push(key)
    true
  })

  _ = after.replies.all_changes(before.replies, (key, _, _) => {
    thread_ids.add(key.0)
    true
  })

  for id in thread_ids { keys.append(after.follows.all().under(id).keys()) }
  keys
}

// The threads in which someone has news.
pub fn all_for(db: State, user_id: Str) -> List<Follower> {
  db.unread.all_with_key(it => it.user, user_id).keys().map(key => {
    follower(db, key.0, user_id) else panic("only a follower has news")
  })
}

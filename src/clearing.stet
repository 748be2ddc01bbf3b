// Clearing the news that a screen has shown, by moving its reader's bookmarks past just that.
import ../share/paging { replies_per_page }
import ./news { is_new_to, OfDuplicates }
import ./state { State }

// No follow has started or ended, and nobody else's has changed at all.
pub spec fn only_moves_bookmarks_of(user_id: Text, before: State, after: State) -> Bool {
  every key: (Int, Text) {
    if key.1 == user_id and before.follows.row(key) is some(:following(_)) {
      after.follows.row(key) is some(:following(_))
    } else {
      after.follows.row(key) == before.follows.row(key)
    }
  }
}

// Just the same replies are new to everyone.
spec fn has_same_new(before: State, after: State) -> Bool {
  every key: (Text, Int, Int) {
    is_new_to(after, key.0, key.1, key.2) == is_new_to(before, key.0, key.1, key.2)
  }
}

// The news that a screen showed of one thread. Its page lists the replies, and its row under
// Updates stands for all that were new, through the newest. Only a page has `duplicates`.
pub data Shown {
  thread_id: Int,
  reply_ids: ShownReplyIds = [],
  through_reply_id: Int = 0,
  choice_id: Int? = none,
  attachment_id: Int? = none,
  duplicates: OfDuplicates? = none,
}

pub type ShownReplyIds = List<Int> where it.size <= replies_per_page

pub fn Shown.covers(self, reply_id: Int) -> Bool {
  reply_id <= @through_reply_id or @reply_ids.has(reply_id)
}

// The thread may have been unfollowed or deleted since, and then there's nothing to clear.
pub fn clear(edit db: State, user_id: Text, shown: Shown) {
  claim every key: (Text, Int, Int) {
    is_shown = key.0 == user_id and key.1 == shown.thread_id and shown.covers(key.2)
    is_new_to(db, key.0, key.1, key.2) == (is_new_to(old db, key.0, key.1, key.2) and not is_shown)
  }

  claim only_moves_bookmarks_of(user_id, old db, db)

  reader = news.follower(db, shown.thread_id, user_id) else return
  new_ids = reader.new_replies(db)
  var bookmark = reader.bookmark
  bookmark.last_reply_id = max(bookmark.last_reply_id, new_ids.max() else 0)
  bookmark.passed_over = new_ids.filter(id => not shown.covers(id))
  if reader.new_choice(db) is some(event) and event.id == shown.choice_id {
    bookmark.last_choice_id = event.id
  }

  if reader.new_attachment(db) is some(event) and event.id == shown.attachment_id {
    bookmark.last_attachment_id = event.id
  }

  db.follows.put((shown.thread_id, user_id), :following(bookmark))
}

// The page may be behind, so this leaves any that have stopped being duplicates of its thread.
pub fn clear_duplicates(edit db: State, user_id: Text, shown: Shown) {
  claim only_moves_bookmarks_of(user_id, old db, db) and has_same_new(old db, db)

  listed = shown.duplicates else return
  listed_ids = Set.of(listed.thread_ids)
  for id in db.duplicates.all_with_key(it => it.main, shown.thread_id).keys() {
    invariant only_moves_bookmarks_of(user_id, old db, db) and has_same_new(old db, db)

    if listed_ids.has(id) { clear_events(edit db, user_id, id, listed.through_event_id) }
  }
}

fn clear_events(edit db: State, user_id: Text, thread_id: Int, through_id: Int) {
  reader = news.follower(db, thread_id, user_id) else return
  var bookmark = reader.bookmark
  if reader.new_choice(db) is some(event) and event.id <= through_id {
    bookmark.last_choice_id = event.id
  }

  if reader.new_attachment(db) is some(event) and event.id <= through_id {
    bookmark.last_attachment_id = event.id
  }

  db.follows.put((thread_id, user_id), :following(bookmark))
}

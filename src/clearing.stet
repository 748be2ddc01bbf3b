// Clearing the news that a screen has shown, by moving its reader's bookmarks past just that. A
// thread may have been unfollowed or deleted since it was shown, and then there's nothing to clear.
import ../share/paging { replies_per_page }
import ./news { is_new_to, OfDuplicates }
import ./state { State }

// A row of Updates stands for all of a thread's replies that were new, through the newest.
pub type ShownRow = Shown where it.reply_ids.is_empty() and it.duplicates is none

// A thread's page has only some of its replies, so it lists the new ones among those.
pub type ShownPage = Shown where it.through_reply_id == 0

// Both are sent as this one record. If its fields change, tabs that are open during an upgrade are
// refused until they reload (`stet doc WEB.shipping`).
pub data Shown {
  thread_id: Int,
  reply_ids: ShownReplyIds = [],
  through_reply_id: Int = 0,
  choice_id: Int? = none,
  attachment_id: Int? = none,
  duplicates: OfDuplicates? = none,
}

pub type ShownReplyIds = List<Int> where it.size <= replies_per_page

pub fn Shown.covers(self, reply_id: Int) -> Bool {
  reply_id <= @through_reply_id or @reply_ids.has(reply_id)
}

// No follow has started or ended, and nobody else's has changed at all.
pub spec fn only_moves_bookmarks_of(user_id: Text, before: State, after: State) -> Bool {
  every key: (Int, Text) {
    if key.1 == user_id and before.follows.row(key) is some(:following(_)) {
      after.follows.row(key) is some(:following(_))
    } else {
      after.follows.row(key) == before.follows.row(key)
    }
  }
}

// Just the same replies are new to everyone.
spec fn has_same_new(before: State, after: State) -> Bool {
  every key: (Text, Int, Int) {
    is_new_to(after, key.0, key.1, key.2) == is_new_to(before, key.0, key.1, key.2)
  }
}

pub fn clear(edit db: State, user_id: Text, shown: Shown) {
  claim every key: (Text, Int, Int) {
    is_shown = key.0 == user_id and key.1 == shown.thread_id and shown.covers(key.2)
    is_new_to(db, key.0, key.1, key.2) == (is_new_to(old db, key.0, key.1, key.2) and not is_shown)
  }

  claim only_moves_bookmarks_of(user_id, old db, db)

  Shown { thread_id, choice_id, attachment_id, .. } = shown
  clear_replies(edit db, user_id, shown)
  clear_events(edit db, user_id, thread_id, id => id == choice_id, id => id == attachment_id)
  if shown.duplicates is some(listed) { clear_duplicates(edit db, user_id, thread_id, listed) }
}

fn clear_replies(edit db: State, user_id: Text, shown: Shown) {
  reader = news.follower(db, shown.thread_id, user_id) else return
  new_ids = reader.new_replies(db)
  var bookmark = reader.bookmark
  bookmark.last_reply_id = max(bookmark.last_reply_id, new_ids.max() else 0)
  bookmark.passed_over = new_ids.filter(id => not shown.covers(id))
  db.follows.put((shown.thread_id, user_id), :following(bookmark))
}

// The page may be behind, so this leaves any that have stopped being duplicates of its thread.
fn clear_duplicates(edit db: State, user_id: Text, main_id: Int, listed: OfDuplicates) {
  claim only_moves_bookmarks_of(user_id, old db, db) and has_same_new(old db, db)

  (listed_ids, last_id) = (Set.of(listed.thread_ids), listed.through_event_id)
  for thread_id in db.duplicates.all_with_key(it => it.main, main_id).keys() {
    invariant only_moves_bookmarks_of(user_id, old db, db) and has_same_new(old db, db)

    if listed_ids.has(thread_id) {
      clear_events(edit db, user_id, thread_id, id => id <= last_id, id => id <= last_id)
    }
  }
}

// The two functions say whether the event with a given id was shown. A screen names its own
// thread's events exactly, but gives just the latest id for all of that thread's duplicates.
fn clear_events(
  edit db: State,
  user_id: Text,
  thread_id: Int,
  showed_choice: fn(Int) -> Bool,
  showed_attachment: fn(Int) -> Bool,
) {
  reader = news.follower(db, thread_id, user_id) else return
  var bookmark = reader.bookmark
  if reader.new_choice(db) is some(event) and showed_choice(event.id) {
    bookmark.last_choice_id = event.id
  }

  if reader.new_attachment(db) is some(event) and showed_attachment(event.id) {
    bookmark.last_attachment_id = event.id
  }

  db.follows.put((thread_id, user_id), :following(bookmark))
}

// The table `unread`, which lists just the follows that have news.
import server/store
import ./news { Follower }
import ./news_mail
import ./state { State }

// The threads in which someone has news.
pub fn all_for(db: State, user_id: Text) -> List<Follower> {
  claim every found in result { found.user_id == user_id }
  claim every id: Int {
    result.any(it => it.thread_id == id) == (db.unread.row((id, user_id)) is not none)
  }

  // The proof in privacy.stet can't follow a closure that both reads a row and panics.
  keys = db.unread.all_with_key(it => it.user, user_id).keys()
  found = keys.map(key => news.follower(db, key.0, user_id))
  found.map(it => copy it else panic("only a follower has news"))
}

// `State` does this for every change, so no mutation has to.
pub fn keep_in_step(before: State, edit after: State, now: Moment) {
  claim every key: (Int, Text) {
    if after.unread.row(key) is not none {
      (old after).unread.row(key) is not none or after.follows.row(key) is not none
    }
  }

  claim every id: Text {
    (after.mailboxes.row(id)?.is_on else true) == ((old after).mailboxes.row(id)?.is_on else true)
  }

  for key in follows_touched(before, after) {
    invariant every other: (Int, Text) {
      if after.unread.row(other) is not none {
        (old after).unread.row(other) is not none or after.follows.row(other) is not none
      }
    }

    if news.follower(after, key.0, key.1)?.latest_at(after) is none {
      after.unread.remove(key)
    } else {
      if not after.unread.has(key) { after.unread.insert(key, ()) }
      news_mail.expect_news(edit after, key.1, now)
    }
  }
}

// The follows whose news a change could have altered.
fn follows_touched(before: State, after: State) -> List<(Int, Text)> {
  thread_ids = changed_keys(before.replies, after.replies).map(key => key.0)
    + changed_keys(before.threads, after.threads)
    + changed_keys(before.duplicates, after.duplicates)

  var keys = changed_keys(before.follows, after.follows)
  for id in Set.of(thread_ids) { keys.append(after.follows.all().under(id).keys()) }
  keys
}

// The keys of the rows that a change added, edited or removed.
fn changed_keys<K: store.SavedKey, V: Copy + Owned + Equal, By: store.Indexes<K, V>>(
  before: store.Table<K, V, store.InMemory, By>,
  after: store.Table<K, V, store.InMemory, By>,
) -> List<K> {
  // The store only shows those rows to a check, so this gives it one that they all pass.
  var keys = List<K>()
  _ = after.all_changes(before, (key, _, _) => {
    keys.push(key)
    true
  })

  keys
}

// Who follows which thread.
import calls
import server/backend { Tx, User }
import ./access
import ./invariants { is_main }
import ./news
import ./state { State }

export query is_following(user: User, db: State, thread_id: Int) -> Bool {
  news.follower(db, thread_id, user.id) is not none
}

export mutation follow(edit db: State, edit tx: Tx, thread_id: Int) {
  claim succeeds == is_main(old db, thread_id)
  claim if succeeds {
    db.follows.row((thread_id, tx.user_id)) is some(:following(_))
  }

  claim news.keeps_all_new(old db, db)

  _ = access.thread(db, thread_id)
  if db.duplicates.has(thread_id) {
    fail calls.invalid("This question has been attached to another thread. Follow that instead.")
  }

  start(edit db, thread_id, tx.user_id)
}

export mutation unfollow(edit db: State, edit tx: Tx, thread_id: Int) {
  claim db.follows.differs_only_at((old db).follows, (thread_id, tx.user_id))

  _ = access.thread(db, thread_id)
  db.follows.put((thread_id, tx.user_id), :unfollowed)
}

// For someone who has asked, replied or pressed Follow. If they follow already, their news stays.
pub fn start(edit db: State, thread_id: Int, user_id: Str) {
  if news.follower(db, thread_id, user_id) is none {
    db.follows.put((thread_id, user_id), :following(news.fresh_bookmark(db)))
  }
}

// This leaves alone anyone who follows the thread already, or has unfollowed it.
pub fn start_unless_decided(edit db: State, thread_id: Int, user_id: Str) {
  if not db.follows.has((thread_id, user_id)) {
    db.follows.insert((thread_id, user_id), :following(news.fresh_bookmark(db)))
  }
}

// A duplicate's followers are waiting for what its main thread says.
pub fn pass_on(edit db: State, duplicate_id: Int, main_id: Int) {
  claim only_adds_to(main_id, old db, db)

  for (key, row) in db.follows.all().under(duplicate_id).to_list() {
    invariant only_adds_to(main_id, old db, db)

    if row is :following(_) { start_unless_decided(edit db, main_id, key.1) }
  }
}

// No follow has changed or gone, and any new ones are of this thread.
spec fn only_adds_to(thread_id: Int, before: State, after: State) -> Bool {
  every key: (Int, Text) {
    was = before.follows.row(key)
    (was is none and key.0 == thread_id) or after.follows.row(key) == was
  }
}

// Gives a forum that was saved before there was following its first follows.
import server/rules
import ./access
import ./follows
import ./invariants { is_valid }
import ./state { database, State }

// One change can only save so much.
const threads_per_change = 200

// This is done just once, since a duplicate that moves later mustn't make follows. A start that's
// cut short does it again, before anyone has been served.
pub fn add() {
  if database.state().has_first_follows { return }
  for ids in database.state().threads.all().keys().chunks(threads_per_change) {
    database.change(rules.no_caller(), (db, _) => follow_all(edit db, ids))
  }

  database.change(rules.no_caller(), (db, _) => { db.has_first_follows = true })
}

fn follow_all(edit db: State, thread_ids: [Int]) {
  claim if is_valid(old db) { is_valid(db) }

  for id in thread_ids {
    invariant if is_valid(old db) { is_valid(db) }

    follow_own_posts(edit db, id)
  }
}

fn follow_own_posts(edit db: State, thread_id: Int) {
  claim if is_valid(old db) { is_valid(db) }

  follows.start_unless_decided(edit db, thread_id, access.thread(db, thread_id).author_id)
  for reply in db.replies.all().under(thread_id).values() {
    follows.start_unless_decided(edit db, thread_id, reply.author_id)
  }

  if db.duplicates.get(thread_id) is some(duplicate) {
    follows.pass_on(edit db, thread_id, duplicate.main_id)
  }
}

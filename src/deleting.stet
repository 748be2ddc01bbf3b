// Deleting a thread, with all that belongs to it. Its duplicates become threads of their own again.
import calls { Seen }
import server/backend { Tx }
import ./access
import ./rows { remove_all }
import ./rules
import ./state { State }
import ./threads { Outline }

export mutation delete_thread(edit db: State, edit tx: Tx, seen: Seen<Outline>) {
  claim if succeeds { db.threads.row(seen.value.id) is none }

  // A moderator can delete any thread, as long as their screen is up to date.
  claim if old tx.role > 0 and (old db).threads.row(seen.value.id) is some(saved) {
    succeeds == (seen.value == threads.outline(old db, seen.value.id, saved))
  }

  id = seen.value.id
  thread = access.thread(db, id)
  access.writer(tx).permit(access.deletion_of(db, id), thread.author_id)
  seen.check_unchanged(threads.outline(db, id, thread))
  remove_thread(edit db, id)
}

fn remove_thread(edit db: State, id: Int) {
  // Every row that refers to the thread goes, and every other row stays as it was.
  claim every key: Int {
    db.threads.row(key) == unless(key == id, (old db).threads.row(key))
  }

  claim every key: (Int, Int) {
    db.replies.row(key) == unless(key.0 == id, (old db).replies.row(key))
  }

  claim every key: (Int, Text) {
    flag = (old db).flags.row(key)
    db.flags.row(key) == unless(key.0 == id or flag?.main_id == id, flag)
  }

  claim every key: (Int, Text) {
    db.follows.row(key) == unless(key.0 == id, (old db).follows.row(key))
  }

  claim every key: (Int, Text) {
    db.unread.row(key) == unless(key.0 == id, (old db).unread.row(key))
  }

  claim every key: Int {
    duplicate = (old db).duplicates.row(key)
    db.duplicates.row(key) == unless(key == id or duplicate?.main_id == id, duplicate)
  }

  claim every key: Text {
    title = (old db).extra_titles.row(key)
    db.extra_titles.row(key) == unless(title?.thread_id == id, title)
  }

  claim every key: Text {
    row = (old db).wordings.row(key)
    db.wordings.row(key)
      == unless(row is some(stored) and rules.look_inside(stored)?.thread_id == id, row)
  }

  db.threads.remove(id)
  remove_all(edit db.replies, db.replies.all().under(id).keys())
  remove_all(edit db.flags, db.flags.all().under(id).keys())
  remove_all(edit db.flags, db.flags.all_with_key(it => it.main, id).keys())
  remove_all(edit db.follows, db.follows.all().under(id).keys())
  remove_all(edit db.unread, db.unread.all().under(id).keys())
  db.duplicates.remove(id)
  remove_all(edit db.duplicates, db.duplicates.all_with_key(it => it.main, id).keys())
  remove_all(edit db.extra_titles, db.extra_titles.all_with_key(it => it.thread, id).keys())
  remove_all(edit db.wordings, db.wordings.all_with_key(it => it.thread, id).keys())
}

spec fn unless<Row>(is_removed: Bool, row: Row?) -> Row? {
  if is_removed { none } else { row }
}

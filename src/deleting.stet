// Deleting a thread, with all that belongs to it. Its duplicates become threads of their own again.
import calls { Seen }
import server/backend { Tx }
import ./access
import ./state { State }
import ./threads { Outline }

export mutation delete_thread(edit db: State, edit tx: Tx, seen: Seen<Outline>) {
  id = seen.value.id
  thread = access.thread(db, id)
  access.writer(tx).permit(access.deletion_of(db, id), thread.author_id)
  seen.check_unchanged(threads.outline(db, id, thread))

  db.threads.remove(id)
  for key in db.replies.all().under(id).keys() { db.replies.remove(key) }
  for key in db.flags.all().under(id).keys() { db.flags.remove(key) }
  for key in db.flags.all_with_key(it => it.main, id).keys() { db.flags.remove(key) }
  db.duplicates.remove(id)
  for key in db.duplicates.all_with_key(it => it.main, id).keys() { db.duplicates.remove(key) }
  for key in db.extra_titles.all_with_key(it => it.thread, id).keys() {
    db.extra_titles.remove(key)
  }

  for key in db.wordings.all_with_key(it => it.thread, id).keys() { db.wordings.remove(key) }
}

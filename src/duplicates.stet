// Moderators attach a duplicate question to its main thread. Nothing is copied or moved: the
// duplicate's titles just lead to the main thread until it's reopened.
import calls { Seen }
import server/backend { Staff, Tx }
import ./access
import ./flags
import ./follows
import ./invariants { is_main }
import ./news
import ./state { Duplicate, Event, State }
import ./threads { Link }

export mutation attach(
  _staff: Staff,
  edit db: State,
  edit tx: Tx,
  duplicate: Seen<Link>,
  main_id: Int,
) {
  spec shown = duplicate.value
  spec is_up_to_date = (old db).threads.row(shown.id)?.title == shown.title
  claim succeeds == (is_up_to_date and can_pair(old db, shown.id, main_id))
  claim if succeeds { db.duplicates.row(shown.id)?.main_id == main_id }
  claim news.keeps_all_new(old db, db)

  id = duplicate.value.id
  duplicate.check_unchanged(threads.link(db, id))
  check_pair(db, id, main_id)
  attachment = news.next_event(edit db, tx)
  point_to_main(edit db, id, main_id, attachment)
  flags.settle(edit db, id, main_id)
  follows.pass_on(edit db, id, main_id)
}

fn point_to_main(edit db: State, id: Int, main_id: Int, attachment: Event) {
  // The duplicate's own duplicates go with it, so that there's never a chain to follow.
  claim every key: Int {
    was = (old db).duplicates.row(key)?.main_id
    db.duplicates.row(key)?.main_id == if key == id or was == id { some(main_id) } else { was }
  }

  moving = db.duplicates.all_with_key(it => it.main, id).keys()
  for done, other_id in moving {
    invariant every key: Int {
      was = (old db).duplicates.row(key)?.main_id
      db.duplicates.row(key)?.main_id == if moving[..done].has(key) { some(main_id) } else { was }
    }

    // It keeps its own attachment, since moving along isn't news.
    db.duplicates.put(other_id, Duplicate {
      main_id,
      attachment: db.duplicates.get(other_id)?.attachment,
    })
  }

  db.duplicates.put(id, Duplicate { main_id, attachment })
}

export mutation reopen(_staff: Staff, edit db: State, id: Int) { db.duplicates.remove(id) }

pub spec fn can_pair(db: State, id: Int, main_id: Int) -> Bool {
  id != main_id and is_main(db, id) and is_main(db, main_id)
}

// Refuses unless the thread `id` could become a duplicate of `main_id`.
pub fn check_pair(db: State, id: Int, main_id: Int) {
  _ = (access.thread(db, id), access.thread(db, main_id))
  if id == main_id {
    fail calls.invalid("A thread can't be a duplicate of itself.")
  }

  if db.duplicates.has(id) {
    fail calls.invalid("That question has already been attached to another thread.")
  }

  if db.duplicates.has(main_id) {
    fail calls.invalid("The thread that you chose is itself a duplicate. Choose its main thread.")
  }
}

// Members point out duplicates, which are often just the questions that share no words with their
// main thread. A flag changes nothing until a moderator agrees.
import server/backend { Staff, Tx, User }
import ./account
import ./duplicates
import ./rows { remove_all }
import ./state { Flag, State }
import ./threads { Link }

pub data FlaggedPair {
  duplicate: Link,
  main: Link,
  is_duplicate_answered: Bool,
  is_main_answered: Bool,
  flagged_by: List<Text>,
}

// This replaces any flag that the member already has on the thread.
export mutation raise(edit db: State, edit tx: Tx, thread_id: Int, main_id: Int) {
  claim succeeds == duplicates.can_pair(old db, thread_id, main_id)
  claim if succeeds { db.flags.row((thread_id, tx.user_id))?.main_id == main_id }

  duplicates.check_pair(db, thread_id, main_id)
  db.flags.put((thread_id, tx.user_id), Flag { main_id })
}

export mutation take_back(edit db: State, edit tx: Tx, thread_id: Int) {
  db.flags.remove((thread_id, tx.user_id))
}

// The thread that the user has said this one duplicates.
export query mine(user: User, db: State, thread_id: Int) -> Link? {
  db.flags.get((thread_id, user.id)).map(flag => threads.link(db, db.main_of(flag.main_id)))
}

// Each pair of a duplicate and a main thread that has been flagged, with who flagged it.
pub fn by_pair(db: State) -> Map<(Int, Int), List<Text>> {
  var pairs = Map<(Int, Int), List<Text>>()
  for row in db.flags.all() {
    (thread_id, member_id) = row.key()
    pairs.get_or_insert((thread_id, db.main_of(row.value().main_id)), []).push(member_id)
  }

  pairs
}

// The rest come up as these are dealt with.
const most_shown = 20

// Flags on older threads come first.
export query waiting(_staff: Staff, db: State) -> List<FlaggedPair> {
  pairs = by_pair(db)
  pairs.keys()[..min(most_shown, pairs.size)].map(pair => FlaggedPair {
    duplicate: threads.link(db, pair.0),
    main: threads.link(db, pair.1),
    is_duplicate_answered: threads.is_answered(db, pair.0),
    is_main_answered: threads.is_answered(db, pair.1),
    flagged_by: pairs[pair].map(id => account.name_of(db, id)).sorted(),
  })
}

export mutation dismiss(_staff: Staff, edit db: State, thread_id: Int, main_id: Int) {
  remove_pair(edit db, thread_id, main_id)
}

// Removes the flags that are settled now that `thread_id` is attached to `main_id`. Those include
// any that had the two the other way round, which now lead from the main thread to itself.
pub fn settle(edit db: State, thread_id: Int, main_id: Int) {
  remove_all(edit db.flags, db.flags.all().under(thread_id).keys())
  remove_pair(edit db, main_id, main_id)
}

fn remove_pair(edit db: State, thread_id: Int, main_id: Int) {
  claim every key: (Int, Text) {
    was = (old db).flags.row(key)
    is_in_pair = key.0 == thread_id
      and was is some(flag)
      and (db.duplicates.row(flag.main_id)?.main_id else flag.main_id) == main_id
    db.flags.row(key) == if is_in_pair { none } else { was }
  }

  on_thread = db.flags.all().under(thread_id).to_list()
  in_pair = on_thread.filter(((_, flag)) => db.main_of(flag.main_id) == main_id)
  remove_all(edit db.flags, in_pair.map(((key, _)) => key))
}

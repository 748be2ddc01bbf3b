// The extra titles that lead to a thread.
import server/backend { User }
import ./state { State }
import ./threads { Link }

pub data Attached { key id: Text, text: Text }

// `wordings` includes those that were attached to the duplicates.
pub data Titles { duplicates: List<Link>, wordings: List<Attached> }

pub fn of(db: State, thread_id: Int) -> Titles {
  duplicate_ids = db.duplicates.all_with_key(it => it.main, thread_id).keys()
  Titles {
    duplicates: duplicate_ids.map(id => threads.link(db, id)),
    wordings: wordings_of(db, thread_id) + duplicate_ids.flat_map(id => wordings_of(db, id)),
  }
}

fn wordings_of(db: State, thread_id: Int) -> List<Attached> {
  rows = db.extra_titles.all_with_key(it => it.thread, thread_id)
  rows.map(row => Attached { id: row.key(), text: row.value().text })
}

export query attached(_user: User, db: State, thread_id: Int) -> Titles { of(db, thread_id) }

// The extra titles that lead to a thread.
import server/backend { User }
import ./state { State }

pub data Attached { key id: Text, text: Text }

export query attached(_user: User, db: State, thread_id: Int) -> List<Attached> {
  db.extra_titles
    .all_with_key(it => it.thread, thread_id)
    .map(row => Attached { id: row.key(), text: row.value().text })
}

// Who may see and do what. Queries and mutations get their rows from these functions, and don't
// test the user themselves. An export that takes `Staff` is only for moderators and admins.
import calls
import ./state { State, Thread }

// Every member may read every thread.
pub fn thread(db: State, id: Int) -> Thread {
  db.threads.get(id) else fail calls.not_found("That thread doesn't exist, or has been deleted.")
}

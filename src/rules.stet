// What one change may do to the saved data. `State.rules` holds every change to these.
import ./state { State }

pub fn posts_only_as(user_id: Str, before: State, after: State) -> Bool {
  after.threads.all_new_values(before.threads, thread => thread.author_id, id => id == user_id)
}

// What one change may do to the saved data. `State.rules` holds every change to these.
import ./state { State }

pub fn posts_only_as(user_id: Str, before: State, after: State) -> Bool {
  after.threads.all_new_values(before.threads, thread => thread.author_id, id => id == user_id)
    and after.replies.all_new_values(before.replies, reply => reply.author_id, id => id == user_id)
}

pub fn answers_only_own(user_id: Str, before: State, after: State) -> Bool {
  after.threads.all_changes(before.threads, (_, old_thread, new_thread) => {
    (some(was), some(now)) = (old_thread, new_thread) else return true
    was.author_id == user_id or now.answer_id == was.answer_id
  })
}

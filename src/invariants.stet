// How the saved rows have to agree with one another. `State.invariants` holds every change to
// these.
import ./state { State }

pub fn answers_are_replies(before: State, after: State) -> Bool {
  State { threads, replies, .. } = after
  threads.all_changes(before.threads, (id, old_thread, new_thread) => {
    answer_id = new_thread?.answer_id else return true
    old_thread?.answer_id == answer_id or replies.has((id, answer_id))
  })
    and replies.all_changes(before.replies, (key, _, reply) => {
      reply is not none or threads.get(key.0)?.answer_id != key.1
    })
}

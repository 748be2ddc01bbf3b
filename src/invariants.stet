// How the saved rows have to agree with one another. `State.invariants` holds every change to
// these.
import ./rules
import ./state { State }

pub fn answers_are_replies(before: State, after: State) -> Bool {
  State { threads, replies, .. } = after
  threads.all_changes(before.threads, (id, old_thread, new_thread) => {
    answer_id = new_thread?.answer_id else return true
    old_thread?.answer_id == answer_id or replies.has((id, answer_id))
  })
    and replies.all_changes(before.replies, (key, _, reply) => {
      reply is not none or threads.get(key.0)?.answer_id != key.1
    })
}

pub fn new_rows_have_threads(before: State, after: State) -> Bool {
  threads = after.threads
  after.replies.all_changes(before.replies, (key, _, reply) => reply is none or threads.has(key.0))
    and after.flags.all_changes(
      before.flags,
      (key, _, row) => row is not some(flag) or (threads.has(key.0) and threads.has(flag.main_id)),
    )
    and after.duplicates.all_changes(
      before.duplicates,
      (id, _, row) => row is not some(duplicate)
        or (threads.has(id) and threads.has(duplicate.main_id)),
    )
    and after.extra_titles.all_new_values(
      before.extra_titles,
      it => it.thread_id,
      id => threads.has(id),
    )
    and after.wordings.all_new_values(
      before.wordings,
      stored => rules.look_inside(stored)?.thread_id,
      found => found is some(id) and threads.has(id),
    )
}

pub fn nothing_outlives_its_thread(before: State, after: State) -> Bool {
  after.threads.all_changes(
    before.threads,
    (id, _, thread) => thread is not none or is_unused(after, id),
  )
}

fn is_unused(db: State, thread_id: Int) -> Bool {
  db.replies.count_under(thread_id) == 0
    and db.flags.count_under(thread_id) == 0
    and db.flags.count_by(it => it.main, thread_id) == 0
    and not db.duplicates.has(thread_id)
    and db.duplicates.count_by(it => it.main, thread_id) == 0
    and db.extra_titles.count_by(it => it.thread, thread_id) == 0
    and db.wordings.count_by(it => it.thread, thread_id) == 0
}

pub fn has_no_chains(before: State, after: State) -> Bool {
  duplicates = after.duplicates
  duplicates.all_changes(before.duplicates, (id, _, row) => {
    duplicate = row else return true
    not duplicates.has(duplicate.main_id) and duplicates.count_by(it => it.main, id) == 0
  })
}

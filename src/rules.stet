// What one change may do to the saved data. `State.rules` holds every change to these.
import server/private_rows { Private }
import ./state { State, Wording }

// A claim in main.stet lets only the rules and the invariants call this.
pub fn look_inside(stored: Private<Wording>) -> Wording? {
  claim result is not none

  stored.read(private_rows.read_as(stored.owner))
}

pub fn posts_only_as(user_id: Str, before: State, after: State) -> Bool {
  after.threads.all_new_values(before.threads, thread => thread.author_id, id => id == user_id)
    and after.replies.all_new_values(before.replies, reply => reply.author_id, id => id == user_id)
    and after.flags.all_changes(before.flags, (key, _, flag) => flag is none or key.1 == user_id)
    and after.wordings.all_new_values(before.wordings, stored => stored.owner, id => id == user_id)
}

pub fn answers_only_own(user_id: Str, before: State, after: State) -> Bool {
  after.threads.all_changes(before.threads, (id, old_thread, new_thread) => {
    (some(was), some(now)) = (old_thread, new_thread) else return true
    is_answer_deleted = now.answer_id is none
      and was.answer_id is some(reply_id)
      and not after.replies.has((id, reply_id))
    was.author_id == user_id or now.answer_id == was.answer_id or is_answer_deleted
  })
}

pub fn edits_only_own(user_id: Str, before: State, after: State) -> Bool {
  questions = after.threads.all_changes(before.threads, (_, old_thread, new_thread) => {
    (some(was), some(now)) = (old_thread, new_thread) else return true
    was.author_id == user_id or (now.author_id == was.author_id and now.details == was.details)
  })

  replies = after.replies.all_changes(before.replies, (_, old_reply, new_reply) => {
    (some(was), some(_)) = (old_reply, new_reply) else return true
    was.author_id == user_id
  })

  questions and replies
}

pub fn deletes_only_own(user_id: Str, before: State, after: State) -> Bool {
  after.threads.all_changes(
    before.threads,
    (_, was, now) => now is not none or was?.author_id == user_id,
  )
    and after.replies.all_changes(
      before.replies,
      (_, was, now) => now is not none or was?.author_id == user_id,
    )
}

pub fn leaves_titles_alone(before: State, after: State) -> Bool {
  after.threads.all_changes(before.threads, (_, old_thread, new_thread) => {
    (some(was), some(now)) = (old_thread, new_thread) else return true
    now.title == was.title
  })
    and after.duplicates.all_changes(before.duplicates, (_, _, _) => false)
    and after.extra_titles.all_changes(before.extra_titles, (_, _, _) => false)
}

pub fn changes_only_own_wordings(user_id: Str, before: State, after: State) -> Bool {
  after.wordings.all_old_rows(before.wordings, stored => {
    stored.owner == user_id
      or (look_inside(stored) is some(wording) and not after.threads.has(wording.thread_id))
  })
}

pub fn keeps_wordings_as_sent(is_moderator: Bool, before: State, after: State) -> Bool {
  after.wordings.all_changes(before.wordings, (_, old_row, new_row) => {
    (some(old_stored), some(new_stored)) = (old_row, new_row) else return true
    (some(was), some(now)) = (look_inside(old_stored), look_inside(new_stored)) else return false
    is_moderator
      and new_stored.owner == old_stored.owner
      and now == Wording { ..was, status: now.status }
  })
}

pub fn changes_only_own_flags(user_id: Str, before: State, after: State) -> Bool {
  after.flags.all_changes(before.flags, (key, old_flag, _) => {
    flag = old_flag else return true
    key.1 == user_id or not after.threads.has(key.0) or not after.threads.has(flag.main_id)
  })
}

// Someone else can add a follow, as a moderator does by attaching a duplicate.
pub fn changes_only_own_follows(user_id: Str, before: State, after: State) -> Bool {
  after.follows.all_changes(
    before.follows,
    (key, was, _) => was is none or key.1 == user_id or not after.threads.has(key.0),
  )
}

pub fn switches_only_own_mail(user_id: Str, before: State, after: State) -> Bool {
  after.mailboxes.all_changes(
    before.mailboxes,
    (id, was, now) => id == user_id or (now?.is_on else true) == (was?.is_on else true),
  )
}

// The search and the report on misses both take the thread with the lower id to be the older one.
pub fn numbers_threads_in_order(before: State, after: State) -> Bool {
  after.last_thread_id >= before.last_thread_id
    and after.threads.all_changes(
      before.threads,
      (id, was, _) => was is not none or before.last_thread_id < id <= after.last_thread_id,
    )
}

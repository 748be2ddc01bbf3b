// How the saved rows have to agree with one another. `State.invariants` holds every change to
// these.
import ./rules
import ./state { State }

// ## What's always true of all the rows

pub spec fn is_valid(db: State) -> Bool {
  duplicates_lead_to_main_threads(db)
    and extra_titles_have_threads(db)
    and replies_have_threads(db)
    and flags_have_threads(db)
    and follows_have_threads(db)
    and wordings_have_threads(db)
    and extra_titles_are_attached_wordings(db)
    and answers_exist(db)
}

spec fn exists(db: State, thread_id: Int) -> Bool { db.threads.row(thread_id) is not none }

pub spec fn is_main(db: State, thread_id: Int) -> Bool {
  exists(db, thread_id) and db.duplicates.row(thread_id) is none
}

pub spec fn duplicates_lead_to_main_threads(db: State) -> Bool {
  every id: Int {
    if db.duplicates.row(id) is some(duplicate) {
      exists(db, id) and is_main(db, duplicate.main_id)
    }
  }
}

spec fn extra_titles_have_threads(db: State) -> Bool {
  every id: Text {
    if db.extra_titles.row(id) is some(title) { exists(db, title.thread_id) }
  }
}

spec fn replies_have_threads(db: State) -> Bool {
  every key: (Int, Int) {
    if db.replies.row(key) is not none { exists(db, key.0) }
  }
}

spec fn flags_have_threads(db: State) -> Bool {
  every key: (Int, Text) {
    if db.flags.row(key) is some(flag) { exists(db, key.0) and exists(db, flag.main_id) }
  }
}

spec fn follows_have_threads(db: State) -> Bool {
  every key: (Int, Text) {
    if db.follows.row(key) is not none or db.unread.row(key) is not none { exists(db, key.0) }
  }
}

spec fn wordings_have_threads(db: State) -> Bool {
  every id: Text {
    if db.wordings.row(id) is some(stored) and rules.look_inside(stored) is some(wording) {
      exists(db, wording.thread_id)
    }
  }
}

// An extra title exists just while the wording with its id is attached, and is on the same thread.
spec fn extra_titles_are_attached_wordings(db: State) -> Bool {
  every id: Text {
    if db.wordings.row(id) is some(stored)
        and rules.look_inside(stored) is some(wording)
        and wording.status is :attached {
      db.extra_titles.row(id)?.thread_id == wording.thread_id
    } else {
      db.extra_titles.row(id) is none
    }
  }
}

spec fn answers_exist(db: State) -> Bool {
  every id: Int {
    if db.threads.row(id)?.answer_id is some(reply_id) {
      db.replies.row((id, reply_id)) is not none
    }
  }
}

pub proof fn a_new_forum_is_valid() { claim is_valid(State {}) }

// ## What's checked of the rows that a change touches

pub fn answers_are_replies(before: State, after: State) -> Bool {
  State { threads, replies, .. } = after
  threads.all_changes(before.threads, (id, old_thread, new_thread) => {
    answer_id = new_thread?.answer_id else return true
    old_thread?.answer_id == answer_id or replies.has((id, answer_id))
  })
    and replies.all_changes(before.replies, (key, _, reply) => {
      reply is not none or threads.get(key.0)?.answer_id != key.1
    })
}

pub fn new_rows_have_threads(before: State, after: State) -> Bool {
  threads = after.threads
  after.replies.all_changes(before.replies, (key, _, reply) => reply is none or threads.has(key.0))
    and after.flags.all_changes(
      before.flags,
      (key, _, row) => row is not some(flag) or (threads.has(key.0) and threads.has(flag.main_id)),
    )
    and after.follows.all_changes(
      before.follows,
      (key, _, row) => row is none or threads.has(key.0),
    )
    and after.unread.all_changes(before.unread, (key, _, row) => row is none or threads.has(key.0))
    and after.duplicates.all_changes(
      before.duplicates,
      (id, _, row) => row is not some(duplicate)
        or (threads.has(id) and threads.has(duplicate.main_id)),
    )
    and after.extra_titles.all_new_values(
      before.extra_titles,
      it => it.thread_id,
      id => threads.has(id),
    )
    and after.wordings.all_new_values(
      before.wordings,
      stored => rules.look_inside(stored)?.thread_id,
      found => found is some(id) and threads.has(id),
    )
}

// The prover can't follow the check above into the private rows that a release starts with. So this
// walks them all, but only while `before` has none.
pub fn first_wordings_have_threads(before: State, after: State) -> Bool {
  claim if result and before.wordings.size() == 0 { wordings_have_threads(after) }

  before.wordings.size() > 0 or after.wordings.all().values().all(stored => {
    rules.look_inside(stored) is some(wording) and after.threads.has(wording.thread_id)
  })
}

pub fn titles_follow_wordings(before: State, after: State) -> Bool {
  after.wordings.all_changes(before.wordings, (id, _, _) => title_follows_wording(after, id))
    and after.extra_titles.all_changes(
      before.extra_titles,
      (id, _, _) => title_follows_wording(after, id),
    )
}

// As above, the prover needs a walk of the rows that a release starts with.
pub fn first_titles_follow_wordings(before: State, after: State) -> Bool {
  claim if result and before.wordings.size() == 0 { extra_titles_are_attached_wordings(after) }

  before.wordings.size() > 0
    or (after.wordings.all().keys().all(id => title_follows_wording(after, id))
      and after.extra_titles.all().keys().all(id => title_follows_wording(after, id)))
}

fn title_follows_wording(db: State, id: Text) -> Bool {
  title = db.extra_titles.get(id)
  stored = db.wordings.get(id) else return title is none
  wording = rules.look_inside(stored) else return false
  if wording.status is :attached { title?.thread_id == wording.thread_id } else { title is none }
}

pub fn nothing_outlives_its_thread(before: State, after: State) -> Bool {
  after.threads.all_changes(
    before.threads,
    (id, _, thread) => thread is not none or is_unused(after, id),
  )
}

fn is_unused(db: State, thread_id: Int) -> Bool {
  db.replies.count_under(thread_id) == 0
    and db.flags.count_under(thread_id) == 0
    and db.flags.count_by(it => it.main, thread_id) == 0
    and db.follows.count_under(thread_id) == 0
    and db.unread.count_under(thread_id) == 0
    and not db.duplicates.has(thread_id)
    and db.duplicates.count_by(it => it.main, thread_id) == 0
    and db.extra_titles.count_by(it => it.thread, thread_id) == 0
    and db.wordings.count_by(it => it.thread, thread_id) == 0
}

pub fn has_no_chains(before: State, after: State) -> Bool {
  duplicates = after.duplicates
  duplicates.all_changes(
    before.duplicates,
    (_, _, row) => row is not some(duplicate) or not duplicates.has(duplicate.main_id),
  )
    and duplicates.all_changes(
      before.duplicates,
      (id, _, row) => row is none or duplicates.count_by(it => it.main, id) == 0,
    )
}

// These tests break each rule on purpose. The mutations never do, so nothing else would notice if a
// rule were weakened or removed.
import server/private_rows { Private }
import server/saved_state
import ./roles { Role }
import ./state {
  Bookmark, Duplicate, ExtraTitle, Flag, Mailbox, Reply, Thread, Wording, WordingStatus,
}

fn thread_by(author_id: Str) -> Thread {
  start = Moment.epoch()
  Thread { author_id, title: "Printer offline", details: "", asked_at: start, active_at: start }
}

fn reply_by(author_id: Str) -> Reply {
  Reply { author_id, text: "Kick it.", posted_at: Moment.epoch() }
}

const no_ink = Wording {
  thread_id: 3,
  text: "No ink",
  sent_at: Moment.epoch(),
  place: none,
  status: :waiting,
}

const attached = Wording { ..no_ink, thread_id: 4, status: :attached }

fn wording_by(sender_id: Str, wording: Wording = no_ink) -> Private<Wording> {
  Private(sender_id, wording)
}

// Ann has asked questions 1 to 8. Bo has replied to 1, sent a wording for 3, and flagged 6 as a
// duplicate of 5. His wording for 4 is attached, and 8 is a duplicate of 7.
fn sample_state() -> State {
  var sample = State { last_thread_id: 8 }
  for id in 1..=8 { sample.threads.insert(id, thread_by("ann")) }
  sample.replies.insert((1, 1), reply_by("bo"))
  sample.wordings.insert("sent", wording_by("bo"))
  sample.wordings.insert("attached", wording_by("bo", attached))
  sample.extra_titles.insert("attached", ExtraTitle { thread_id: 4, text: "No ink" })
  sample.flags.insert((6, "bo"), Flag { main_id: 5 })
  sample.duplicates.insert(8, Duplicate { main_id: 7 })
  sample
}

fn add_thread(edit db: State, id: Int, last_id: Int) {
  db.threads.put(id, thread_by("ann"))
  db.last_thread_id = last_id
}

// Sets the status of Bo's wording for 3 or 4, and gives it an extra title or none.
fn decide(edit db: State, thread_id: Int, status: WordingStatus, has_title: Bool) {
  id: Text = if thread_id == 3 { "sent" } else { "attached" }
  db.wordings.put(id, wording_by("bo", Wording { ..no_ink, thread_id, status }))
  if has_title {
    db.extra_titles.put(id, ExtraTitle { thread_id, text: "No ink" })
  } else {
    db.extra_titles.remove(id)
  }
}

// Whether the rules let someone make this edit to the sample. Mo is the only moderator.
fn is_allowed(user_id: Str, make_edit: fn(edit State), before: State = sample_state()) -> Bool {
  role: Role = if user_id == "mo" { :moderator } else { :member }
  var after = copy before, tx = saved_state.fake_tx(user_id, Moment.epoch(), role.rank())
  make_edit(edit after)
  saved_state.run_rules(before, after, edit tx)
  tx.broken_rule is none
}

// Which of Ann, Bo and Mo may make this edit.
fn who_may(make_edit: fn(edit State), before: State = sample_state()) -> Text {
  ["ann", "bo", "mo"].filter(user_id => is_allowed(user_id, make_edit, before)).join(" ")
}

test "only a moderator can set someone else's name" {
  expect who_may(db => db.names.put("ann", "Ann")) == "ann mo"
}

// No account in the sample has a role.
test "a Moderator badge only comes with the role" {
  expect who_may(db => db.moderators.put("bo", ())) == ""
}

test "nobody posts in someone else's name" {
  expect who_may(db => add_thread(edit db, 9, last_id: 9)) == "ann"
  expect who_may(db => db.replies.put((1, 9), reply_by("bo"))) == "bo"
  expect who_may(db => db.wordings.put("new", wording_by("bo"))) == "bo"
  expect who_may(db => db.flags.put((2, "bo"), Flag { main_id: 1 })) == "bo"
}

test "only the asker or a moderator chooses the answer, which is one of the thread's replies" {
  answered = Thread { ..thread_by("ann"), answer_id: 1 }
  expect who_may(db => db.threads.put(1, answered)) == "ann mo"
  expect who_may(db => db.threads.put(2, answered)) == ""
}

test "only its author changes a post's text" {
  expect who_may(db => db.threads.put(1, Thread { ..thread_by("ann"), details: "New" })) == "ann"
  expect who_may(db => db.replies.put((1, 1), Reply { ..reply_by("bo"), text: "New" })) == "bo"
  expect who_may(db => db.threads.put(1, thread_by("mo"))) == ""
}

test "only its author or a moderator deletes a post" {
  expect who_may(db => db.threads.remove(2)) == "ann mo"
  expect who_may(db => db.replies.remove((1, 1))) == "bo mo"
}

test "only a moderator changes which titles lead to a thread" {
  expect who_may(db => db.threads.put(1, Thread { ..thread_by("ann"), title: "New" })) == "mo"
  expect who_may(db => decide(edit db, 3, :attached, has_title: true)) == "mo"
  expect who_may(db => db.extra_titles.put("attached", ExtraTitle { thread_id: 4, text: "New" }))
    == "mo"
  expect who_may(db => {
    db.extra_titles.remove("attached")
    db.wordings.remove("attached")
  }) == "mo"

  expect who_may(db => db.duplicates.put(2, Duplicate { main_id: 1 })) == "mo"
}

test "an extra title exists just while its wording is attached" {
  (thread_id, has_title) = (each(3, 4), each(true, false))
  for status in WordingStatus.all {
    expect is_allowed("mo", db => decide(edit db, thread_id, status, has_title))
      == (has_title == (status is :attached))
  }

  expect who_may(db => db.extra_titles.put("new", ExtraTitle { thread_id: 1, text: "New" })) == ""
  expect who_may(db => db.wordings.put("new", wording_by("bo", attached))) == ""
  expect who_may(db => db.extra_titles.remove("attached")) == ""
  expect who_may(db => db.wordings.remove("attached")) == ""
}

test "an extra title is on the thread that its wording was sent for" {
  expect who_may(db => db.extra_titles.put("attached", ExtraTitle { thread_id: 1, text: "No ink" }))
    == ""
}

test "nothing points at a thread that's gone" {
  expect who_may(db => db.threads.remove(each(1, 3, 4, 5, 6, 7, 8))) == ""
  expect who_may(db => db.replies.put((9, 9), reply_by("bo"))) == ""
  expect who_may(db => db.extra_titles.put("new", ExtraTitle { thread_id: 9, text: "New" })) == ""
  expect who_may(db => db.flags.put((9, "bo"), Flag { main_id: 1 })) == ""
  expect who_may(db => db.flags.put((1, "bo"), Flag { main_id: 9 })) == ""
  expect who_may(db => db.duplicates.put(9, Duplicate { main_id: 1 })) == ""
  for id in ["new", "sent"] {
    expect who_may(db => db.wordings.put(id, wording_by("bo", Wording { ..no_ink, thread_id: 9 })))
      == ""
  }
}

test "only its sender or a moderator changes a wording" {
  expect who_may(db => db.wordings.remove("sent")) == "bo mo"
  expect who_may(db => {
    db.threads.remove(3)
    db.wordings.remove("sent")
  }) == "ann mo"
}

test "a wording stays as it was sent, apart from the status that a moderator gives it" {
  declined = Wording { ..no_ink, status: :declined }
  expect who_may(db => db.wordings.put("sent", wording_by("bo", declined))) == "mo"
  expect who_may(db => db.wordings.put("sent", wording_by("mo"))) == ""

  altered = each(
    Wording { ..no_ink, text: "I quit" },
    Wording { ..no_ink, thread_id: 2 },
    Wording { ..no_ink, place: 1 },
  )
  expect who_may(db => db.wordings.put("sent", wording_by("bo", altered))) == ""
}

test "only its sender or a moderator removes a flag, unless one of its threads is deleted" {
  expect who_may(db => db.flags.remove((6, "bo"))) == "bo mo"
  expect who_may(db => db.flags.put((6, "bo"), Flag { main_id: 1 })) == "bo"

  (deleted_id, allowed) = each((5, "ann mo"), (6, "ann mo"), (2, "mo"))
  expect who_may(db => {
    db.threads.remove(deleted_id)
    db.flags.remove((6, "bo"))
  }) == allowed
}

test "a duplicate leads straight to a main thread that exists" {
  expect who_may(db => db.duplicates.put(2, Duplicate { main_id: each(2, 8, 9) })) == ""
  expect who_may(db => db.duplicates.put(7, Duplicate { main_id: 1 })) == ""
  expect who_may(db => {
    db.duplicates.put(2, Duplicate { main_id: 1 })
    db.duplicates.put(3, Duplicate { main_id: 2 })
  }) == ""
}

test "a new thread has a higher id than any before it" {
  expect who_may(db => add_thread(edit db, each(0, 10), last_id: 9)) == ""
  expect who_may(db => { db.last_thread_id = 7 }) == ""
}

// Bo also follows thread 2, and has unfollowed 1.
fn with_follows() -> State {
  var sample = sample_state()
  sample.follows.insert((2, "bo"), :following(Bookmark { last_reply_id: 0 }))
  sample.follows.insert((1, "bo"), :unfollowed)
  sample
}

test "nobody else changes or removes a member's follow, unless its thread is deleted" {
  before = with_follows()
  expect who_may(db => db.follows.put((2, "bo"), :unfollowed), before) == "bo"
  expect who_may(db => db.follows.put((1, "bo"), :following(Bookmark { last_reply_id: 0 })), before)
    == "bo"
  expect who_may(db => db.follows.put((2, "bo"), :following(Bookmark { last_reply_id: 1 })), before)
    == "bo"
  expect who_may(db => db.follows.remove((each(1, 2), "bo")), before) == "bo"
  expect who_may(db => {
    db.threads.remove(2)
    db.follows.remove((2, "bo"))
  }, before) == "ann mo"
}

test "no follow or news points at a thread that's gone" {
  expect who_may(db => db.threads.remove(2), with_follows()) == ""
  expect who_may(db => db.follows.put((9, "bo"), :unfollowed)) == ""
  expect who_may(db => db.unread.put((9, "bo"), ())) == ""

  var unread = sample_state()
  unread.unread.insert((2, "bo"), ())
  expect who_may(db => db.threads.remove(2), unread) == ""
}

test "nobody else turns a member's mail on or off" {
  expect who_may(db => db.mailboxes.put("bo", Mailbox { is_on: false })) == "bo"

  var turned_off = sample_state()
  turned_off.mailboxes.insert("bo", Mailbox { is_on: false })
  expect who_may(db => db.mailboxes.put("bo", Mailbox {}), turned_off) == "bo"
  expect who_may(db => db.mailboxes.remove("bo"), turned_off) == "bo"
}

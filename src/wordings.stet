// A member says that a thread solved their problem, and how they had put it. The search never reads
// these wordings, which wait for a moderator.
import calls
import server/backend { Tx, User }
import server/private_rows { Private }
import ./access
import ./search
import ./state { State, Title, Wording }
import ./threads
import ./words

pub type Status = state.WordingStatus

pub data OwnWording { key id: Text, text: Text, thread_id: Int, thread_title: Text, status: Status }

// This keeps one member from filling the moderators' queue with a single thread.
const most_waiting = 5

// Saying the same thing twice saves it once, even if it was first said of one of the duplicates.
export mutation solved(edit db: State, edit tx: Tx, thread_id: Int, text: Title) -> Status {
  _ = access.thread(db, thread_id)
  (tidy, asked, main_id) = (threads.searchable(text), words.of(text), db.main_of(thread_id))
  status: Status = if search.has_title_with(db, main_id, asked) { :known } else { :waiting }

  var earlier = access.own_wordings(db, access.writer(tx))
  earlier.retain((_, it) => db.main_of(it.thread_id) == main_id)
  repeats = earlier.keys().filter(id => words.of(earlier[id].text) == asked)
  for id in reverse repeats {
    if earlier[id].status is not :known or status is :known { return earlier[id].status }
  }

  if status is :waiting and earlier.count((_, it) => it.status is :waiting) >= most_waiting {
    fail calls.invalid(
      "{most_waiting} of your wordings for this thread are already waiting for a moderator."
    )
  }

  place = search.place_in(search.listed(db, asked), main_id)
  wording = Wording { thread_id, text: tidy, sent_at: tx.now, place, status }
  db.wordings.insert(tx.new_id(), Private(tx.user_id, wording))

  // A repeat only gets this far if it was known, and no title has its words now. It's replaced.
  if repeats.last() is some(id) { remove_own(edit db, tx, id) }
  status
}

// The newest come first.
export query mine(user: User, db: State) -> List<OwnWording> {
  claim if succeeds {
    every shown in result { db.wordings.row(shown.id)?.owner == user.id }
  }

  own = access.own_wordings(db, access.viewer(user)).map((id, wording) => OwnWording {
    id,
    text: wording.text,
    thread_id: wording.thread_id,
    thread_title: access.thread(db, wording.thread_id).title,
    status: wording.status,
  })

  own.reversed()
}

export mutation withdraw(edit db: State, edit tx: Tx, id: Text) { remove_own(edit db, tx, id) }

fn remove_own(edit db: State, tx: Tx, id: Str) {
  wording = access.own_wording(db, access.writer(tx), id)
  if wording.status is :attached {
    fail calls.forbidden("That wording has been attached, so only a moderator can take it off.")
  }

  db.wordings.remove(id)
}

// Moderators go through members' wordings, and attach the good ones as extra titles.
import calls { Seen }
import server/backend { Staff, Tx, User }
import server/private_rows { Private }
import ./access { Viewer }
import ./account
import ./rules
import ./search
import ./state { ExtraTitle, State, Title, Wording }
import ./threads
import ./wordings { Status }
import ./words

// A wording as a moderator saw it when they decided about it.
pub data Proposal { id: Text, text: Title, thread_id: Int, thread_title: Text }

// `place` is where the search lists the thread for these words now, and `rival` is the title of the
// thread that comes first instead.
pub data ListedProposal {
  proposal: Proposal,
  sender: Text,
  sent_at: Moment,
  place: Int?,
  rival: Text?,
}

// Each one takes a search, so the rest come up as these are dealt with.
const most_shown = 20

fn proposal_of(db: State, id: Str, wording: Wording) -> Proposal {
  thread_id = db.main_of(wording.thread_id)
  Proposal { id, text: wording.text, thread_id, thread_title: access.thread(db, thread_id).title }
}

fn describe(db: State, viewer: Viewer, id: Str) -> ListedProposal {
  (sender_id, wording) = access.wording(db, viewer, id)
  (proposal, found) = (proposal_of(db, id, wording), search.listed(db, words.of(wording.text)))
  place = search.place_in(found, proposal.thread_id)
  ListedProposal {
    proposal,
    sender: account.name_of(db, sender_id),
    sent_at: wording.sent_at,
    place,
    rival: if place != 1 and found.first() is some(first) {
      access.thread(db, first.thread_id).title
    } else {
      none
    },
  }
}

// The oldest come first.
export query waiting(staff: Staff, db: State) -> List<ListedProposal> {
  viewer = access.viewer(User.of_staff(staff))
  db.wordings.all_by(it => it.waiting).limit(most_shown).keys().map(id => describe(db, viewer, id))
}

// `text` is the wording, which the moderator may have tidied up.
export mutation attach(
  _staff: Staff,
  edit db: State,
  edit tx: Tx,
  seen: Seen<Proposal>,
  text: Title,
) -> Status {
  thread_id = still_waiting(db, tx, seen).thread_id
  title = ExtraTitle { thread_id, text: threads.searchable(text) }
  status: Status = if search.has_title_with(db, db.main_of(thread_id), words.of(text)) {
    :known
  } else {
    :attached
  }

  if status is :attached { db.extra_titles.put(seen.value.id, title) }
  set_status(edit db, tx, seen.value.id, status)
  status
}

export mutation decline(_staff: Staff, edit db: State, edit tx: Tx, seen: Seen<Proposal>) {
  _ = still_waiting(db, tx, seen)
  set_status(edit db, tx, seen.value.id, :declined)
}

// Undoes `attach` or `decline`.
export mutation reconsider(_staff: Staff, edit db: State, edit tx: Tx, id: Text) {
  set_status(edit db, tx, id, :waiting)
  db.extra_titles.remove(id)
}

export mutation detach(_staff: Staff, edit db: State, edit tx: Tx, id: Text) {
  if not db.extra_titles.has(id) { return }
  set_status(edit db, tx, id, :declined)
  db.extra_titles.remove(id)
}

fn still_waiting(db: State, tx: Tx, seen: Seen<Proposal>) -> Wording {
  (_, wording) = access.wording(db, access.writer(tx), seen.value.id)
  if wording.status is not :waiting {
    fail calls.invalid("A moderator has just dealt with that wording.")
  }

  seen.check_unchanged(proposal_of(db, seen.value.id, wording))
  wording
}

fn set_status(edit db: State, tx: Tx, id: Str, status: Status) {
  claim db.wordings.differs_only_at(old db.wordings, id)
  claim if succeeds {
    (old db).wordings.row(id) is some(was)
      and db.wordings.row(id) is some(now)
      and now.owner == was.owner
      and rules.look_inside(was) is some(sent)
      and rules.look_inside(now) == Wording { ..sent, status }
  }

  (sender_id, wording) = access.wording(db, access.writer(tx), id)
  db.wordings.put(id, Private(sender_id, Wording { ..wording, status }))
}

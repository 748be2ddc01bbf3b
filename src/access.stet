// Who may see and do what. Queries and mutations get their rows from these functions, and don't
// test the user themselves. An export that takes `Staff` is only for moderators and admins.
import calls
import server/backend { Tx, User }
import server/private_rows { Private }
import ./roles { Role }
import ./state { Reply, State, Thread, Wording }

// Who is asking. Only this module can make one, so an export can't ask as someone else.
pub check Viewer { pub readonly id: Text, pub readonly is_moderator: Bool }

pub fn viewer(user: User) -> Viewer {
  Viewer { id: user.id, is_moderator: user.role >= Role.moderator.rank() }
}

// A mutation uses this one, so that it judges the same person as `State.rules` does.
pub fn writer(tx: Tx) -> Viewer {
  Viewer { id: tx.user_id, is_moderator: tx.role >= Role.moderator.rank() }
}

// The same people as can open People, which lists every address.
pub fn Viewer.may_see_addresses(self) -> Bool { @is_moderator }

// ## Posts

pub type Action = choose_answer | edit_text | delete | delete_discussion

// The first row that matches wins.
table refusal(action: Action, is_author: Bool, is_moderator: Bool) -> Str? {
  :edit_text         | false | _     => "Only its author can edit a post."
  _                  | _     | true  => none
  :delete_discussion | _     | false => "Others have added to this thread, so only a moderator can delete it."
  _                  | true  | false => none
  :choose_answer     | false | false => "Only the asker or a moderator can choose the answer."
  :delete            | false | false => "Only its author or a moderator can delete a post."
}

// Deleting a thread is a bigger thing once more than its question would go.
pub fn deletion_of(db: State, thread_id: Int) -> Action {
  is_bare = db.replies.count_under(thread_id) == 0
    and not db.duplicates.has(thread_id)
    and db.duplicates.count_by(it => it.main, thread_id) == 0
    and db.extra_titles.count_by(it => it.thread, thread_id) == 0
  if is_bare { :delete } else { :delete_discussion }
}

// Queries send the page these answers, so that it offers only what `permit` would allow.
pub fn Viewer.may(self, action: Action, author_id: Str) -> Bool {
  refusal(action, @id == author_id, @is_moderator) is none
}

pub fn Viewer.permit(self, action: Action, author_id: Str) {
  if refusal(action, @id == author_id, @is_moderator) is some(reason) {
    fail calls.forbidden(reason)
  }
}

// Every member may read every thread.
pub fn thread(db: State, id: Int) -> Thread {
  db.threads.get(id) else fail calls.not_found("That thread doesn't exist, or has been deleted.")
}

pub fn reply(db: State, thread_id: Int, id: Int) -> Reply {
  db.replies.get((thread_id, id)) else fail calls.not_found("That reply has been deleted.")
}

// ## Wordings

pub fn read_wording(reader: Viewer, stored: Private<Wording>) -> Wording? {
  claim (result is not none) == (reader.id == stored.owner or reader.is_moderator)

  stored.read(private_rows.read_as(if reader.is_moderator { stored.owner } else { reader.id }))
}

const wording_is_gone = "That wording has been withdrawn, or its thread has been deleted."

// Returns the sender's id, and the wording.
pub fn wording(db: State, reader: Viewer, id: Str) -> (Text, Wording) {
  stored = db.wordings.get(id) else fail calls.not_found(wording_is_gone)
  found = read_wording(reader, stored) else fail calls.not_found(wording_is_gone)
  (stored.owner, found)
}

pub fn own_wording(db: State, sender: Viewer, id: Str) -> Wording {
  (sender_id, found) = wording(db, sender, id)
  if sender_id != sender.id { fail calls.not_found(wording_is_gone) }
  found
}

// By id, with the oldest first.
pub fn own_wordings(db: State, sender: Viewer) -> Map<Text, Wording> {
  ids = db.wordings.all_with_key(it => it.sender, sender.id).keys()
  Map.of(ids, id => (id, own_wording(db, sender, id)))
}

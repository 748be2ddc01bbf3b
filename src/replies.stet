// Replying to a thread, and choosing its answer.
import calls { Edit, Seen }
import server/backend { Tx, User }
import ../share/paging { Page, replies_per_page }
import ./access
import ./account
import ./follows
import ./moderators
import ./news
import ./state { State }

pub type ReplyText = state.ReplyText

// A reply as someone saw it when they decided about it. A mutation refuses if that's out of date.
pub data Reply { thread_id: Int, id: Int, text: ReplyText }

pub data ListedReply {
  reply: Reply,
  author: Text,
  is_by_moderator: Bool,
  is_by_asker: Bool,
  posted_at: Moment,
  is_answer: Bool,
  is_edited: Bool,
  is_new: Bool,
  may_choose: Bool,
  may_edit: Bool,
  may_delete: Bool,
}

// It has `new_choice_id` if the answer is on this page, and its choice is news.
pub data ReplyPage { replies: List<ListedReply>, number: Int, page_count: Int, new_choice_id: Int? }

// The answer comes first, and then the rest in the order that they were written.
fn ids_in_order(db: State, thread_id: Int, answer_id: Int?) -> List<Int> {
  db.replies.all().under(thread_id).keys().map(key => key.1).sorted_by(id => answer_id != id)
}

pub fn page_with(db: State, thread_id: Int, id: Int) -> Int {
  ids = ids_in_order(db, thread_id, access.thread(db, thread_id).answer_id)
  (ids.find(id) else panic("a thread lists each of its replies")) / replies_per_page + 1
}

pub fn ids_on_page(db: State, thread_id: Int, answer_id: Int?, page: Int) -> Page<Int> {
  paging.nearest(ids_in_order(db, thread_id, answer_id), replies_per_page, page)
}

export query list(user: User, db: State, thread_id: Int, page: Int) -> ReplyPage {
  (viewer, thread) = (access.viewer(user), access.thread(db, thread_id))
  follower = news.follower(db, thread_id, user.id)
  Page { items: ids, number, page_count } = ids_on_page(db, thread_id, thread.answer_id, page)
  replies = ids.map(id => {
    saved = access.reply(db, thread_id, id)
    ListedReply {
      reply: Reply { thread_id, id, text: saved.text },
      author: account.name_of(db, saved.author_id),
      is_by_moderator: moderators.includes(db, saved.author_id),
      is_by_asker: saved.author_id == thread.author_id,
      posted_at: saved.posted_at,
      is_answer: thread.answer_id == id,
      is_edited: saved.is_edited,
      is_new: follower?.is_new(db, id) else false,
      may_choose: viewer.may(:choose_answer, thread.author_id),
      may_edit: viewer.may(:edit_text, saved.author_id),
      may_delete: viewer.may(:delete, saved.author_id),
    }
  })

  new_choice_id = if number == 1 { follower?.new_choice(db)?.id } else { none }
  ReplyPage { replies, number, page_count, new_choice_id }
}

export mutation add(edit db: State, edit tx: Tx, thread_id: Int, text: ReplyText) {
  claim news.keeps_all_new(old db, db)

  var thread = access.thread(db, thread_id)
  if db.duplicates.has(thread_id) {
    fail calls.invalid("This question has been attached to another thread. Reply there instead.")
  }

  db.last_reply_id += 1
  reply = state.Reply { author_id: tx.user_id, text, posted_at: tx.now }
  db.replies.insert((thread_id, db.last_reply_id), reply)
  thread.active_at = tx.now
  db.threads.put(thread_id, thread)
  follows.start(edit db, thread_id, tx.user_id)
}

export mutation set_answer(edit db: State, edit tx: Tx, seen: Seen<Reply>, is_answer: Bool) {
  Reply { thread_id, id, .. } = seen.value
  var thread = access.thread(db, thread_id)
  access.writer(tx).permit(:choose_answer, thread.author_id)
  seen.check_unchanged(Reply { thread_id, id, text: access.reply(db, thread_id, id).text })
  if is_answer == (thread.answer_id == id) { return }

  if is_answer {
    thread.answer_id = id
    thread.last_choice = news.next_event(edit db, tx)
  } else {
    thread.answer_id = none
  }

  db.threads.put(thread_id, thread)
}

export mutation update(
  edit db: State,
  edit tx: Tx,
  thread_id: Int,
  id: Int,
  text: Edit<ReplyText>,
) -> ReplyText {
  saved = access.reply(db, thread_id, id)
  access.writer(tx).permit(:edit_text, saved.author_id)
  new_text = text.over(saved.text)
  if new_text != saved.text {
    db.replies.put((thread_id, id), state.Reply { ..saved, text: new_text, is_edited: true })
  }

  new_text
}

export mutation delete(edit db: State, edit tx: Tx, seen: Seen<Reply>) {
  Reply { thread_id, id, .. } = seen.value
  var thread = access.thread(db, thread_id)
  saved = access.reply(db, thread_id, id)
  access.writer(tx).permit(:delete, saved.author_id)
  seen.check_unchanged(Reply { thread_id, id, text: saved.text })
  db.replies.remove((thread_id, id))
  if thread.answer_id == id {
    thread.answer_id = none
    db.threads.put(thread_id, thread)
  }
}

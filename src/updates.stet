// The list of threads in which a member has news, and marking that as read.
import server/backend { Tx, User }
import ../share/paging { Page, updates_per_page }
import ./clearing { Shown, ShownRow }
import ./news { Follower, is_new_to }
import ./replies
import ./state { State }
import ./threads { Link }
import ./unread

// `page` is the page of the thread that the row leads to.
pub data Update { thread: Link, page: Int, new_replies: Int, attached_to: Link?, shown: ShownRow }

pub data UpdatePage { updates: List<Update>, number: Int, page_count: Int }

// Every screen's header asks for this.
export query count(user: User, db: State) -> Int { db.unread.count_by(it => it.user, user.id) }

// The latest news comes first, and then the older thread.
export query list(user: User, db: State, page: Int) -> UpdatePage {
  all = unread.all_for(db, user.id)
  order = List
    .filled_by(all.size, i => {
      latest_at = all[i].latest_at(db) else panic("a thread that's unread has news")
      (-latest_at.ms(), all[i].thread_id, i)
    })
    .sorted()

  Page { items, number, page_count } = paging.nearest(order, updates_per_page, page)
  UpdatePage { updates: items.map(it => update(db, all[it.2])), number, page_count }
}

fn update(db: State, follower: Follower) -> Update {
  (thread_id, reply_ids) = (follower.thread_id, follower.new_replies(db))
  attachment = follower.new_attachment(db)
  Update {
    thread: threads.link(db, thread_id),
    page: reply_ids.first().map(id => replies.page_with(db, thread_id, id)) else 1,
    new_replies: reply_ids.size,
    attached_to: attachment.map(_ => threads.link(db, db.main_of(thread_id))),
    shown: Shown {
      thread_id,
      through_reply_id: reply_ids.last() else 0,
      choice_id: follower.new_choice(db)?.id,
      attachment_id: attachment?.id,
    },
  }
}

pub type Screenful = List<Shown> where it.size <= updates_per_page

// Opening a thread calls this, so while it can't be saved, it mustn't hold up the next link.
export mutation mark_read(edit db: State, edit tx: Tx, screen: Screenful) {
  run in background

  // This clears just the caller's replies that the screen showed.
  claim every key: (Text, Int, Int) {
    is_shown = key.0 == tx.user_id and screen.any(it => it.thread_id == key.1 and it.covers(key.2))
    is_new_to(db, key.0, key.1, key.2) == (is_new_to(old db, key.0, key.1, key.2) and not is_shown)
  }

  // It changes nobody else's news, and never starts or ends a follow.
  claim clearing.only_moves_bookmarks_of(tx.user_id, old db, db)
  claim identical(db, State { ..old db, follows: db.follows })

  for shown in screen {
    invariant clearing.only_moves_bookmarks_of(tx.user_id, old db, db)

    clearing.clear(edit db, tx.user_id, shown)
  }
}

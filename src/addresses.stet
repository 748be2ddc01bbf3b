// The email addresses of a thread's authors, by which moderators tell accounts apart. A query that
// takes `db` can't read accounts, so they have a query of their own.
import server/backend { User }
import server/members { Members }
import ./access
import ./replies
import ./state { database, State }

pub data Addresses { asker: Text, by_reply_id: Map<Int, Text> }

// `page` is as in `replies.list`. A member is sent none.
export query of_authors(user: User, thread_id: Int, page: Int) -> Addresses? {
  claim if succeeds { (result is none) == (user.role <= 0) }

  if not access.viewer(user).may_see_addresses() { return none }
  on_page(database.state(), database.members(), thread_id, page)
}

fn on_page(db: State, accounts: Members, thread_id: Int, page: Int) -> Addresses {
  thread = access.thread(db, thread_id)
  ids = replies.ids_on_page(db, thread_id, thread.answer_id, page).items
  Addresses {
    asker: address_of(accounts, thread.author_id),
    by_reply_id: Map.of(
      ids,
      id => (id, address_of(accounts, access.reply(db, thread_id, id).author_id)),
    ),
  }
}

fn address_of(accounts: Members, author_id: Str) -> Text {
  accounts.get(author_id)?.name else panic("an account that has posted is never removed")
}

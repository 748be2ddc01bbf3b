// Proves that wordings and flags change no search, and that a member's queries can't tell of anyone
// else's, or anybody's of what someone else follows. Nothing calls this code.
import server/backend { Now, Staff, User }
import server/private_rows { Private }
import ./account
import ./backlog
import ./flags
import ./follows
import ./misses
import ./news_mail
import ./replies
import ./review
import ./search
import ./state { Flag, Follow, Mailbox, State, Wording }
import ./threads
import ./titles
import ./updates
import ./wordings

// A refusal could give something away too, so those are compared as well.
type Outcome<T, E> = replied(T) | refused(E)

fn outcome<T, E>(call: fn() -> T fails E) -> Outcome<T, E> {
  :replied(call() catch refusal { return :refused(refusal) })
}

// ## The search

// Sending, changing or withdrawing a wording makes no difference to what anyone's search returns.
// Attaching one does, since that adds an extra title.
pub fn ignores_wordings(
  edit db: State,
  user: User,
  question: Text,
  id: Text,
  wording: Private<Wording>?,
) -> ProofOnly<Bool> fails nothing {
  claim result

  before = outcome(() => search.find(user, db, question))
  if wording is some(sent) { db.wordings.put(id, sent) } else { db.wordings.remove(id) }
  after = outcome(() => search.find(user, db, question))
  proof_only(identical(before, after))
}

// Nor does raising, changing or removing a flag.
pub fn ignores_flags(
  edit db: State,
  user: User,
  question: Text,
  key: (Int, Text),
  flag: Flag?,
) -> ProofOnly<Bool> fails nothing {
  claim result

  before = outcome(() => search.find(user, db, question))
  if flag is some(raised) { db.flags.put(key, raised) } else { db.flags.remove(key) }
  after = outcome(() => search.find(user, db, question))
  proof_only(identical(before, after))
}

// ## Other members

// Each other query that a member may call and that reads the tables. Add a case for a new one.
pub type Query =
  | name
  | backlog
  | own_flag(Int)
  | own_wordings
  | threads(threads.Filter, Text)
  | question(Int)
  | replies(Int, Int)
  | titles(Int)
  | is_following(Int)
  | update_count
  | updates(Int)
  | mail_switch

type Answer =
  | name(Text)
  | backlog(backlog.Backlog)
  | own_flag(threads.Link?)
  | own_wordings(List<wordings.OwnWording>)
  | threads(threads.ThreadPage)
  | question(threads.Question)
  | replies(replies.ReplyPage)
  | titles(titles.Titles)
  | is_following(Bool)
  | update_count(Int)
  | updates(updates.UpdatePage)
  | mail_switch(Bool)

fn answer(user: User, db: State, asked: Query) -> Answer {
  match asked {
    :name => :name(account.my_name(user, db))
    :backlog => :backlog(backlog.count(user, db))
    :own_flag(id) => :own_flag(flags.mine(user, db, id))
    :own_wordings => :own_wordings(wordings.mine(user, db))
    :threads(filter, cursor) => :threads(threads.list(user, db, filter, cursor))
    :question(id) => :question(threads.question(user, db, id))
    :replies(id, page) => :replies(replies.list(user, db, id, page))
    :titles(id) => :titles(titles.attached(user, db, id))
    :is_following(id) => :is_following(follows.is_following(user, db, id))
    :update_count => :update_count(updates.count(user, db))
    :updates(page) => :updates(updates.list(user, db, page))
    :mail_switch => :mail_switch(news_mail.is_on(user, db))
  }
}

// Someone else's flag makes no difference to what a member is told.
pub fn hides_flags(
  edit db: State,
  user: User,
  asked: Query,
  key: (Int, Text),
  flag: Flag?,
) -> ProofOnly<Bool> fails nothing {
  claim result

  // This doesn't ask access.stet who is a moderator, or a mistake there would change the rule too.
  if user.id == key.1 or user.role > 0 { return proof_only(true) }

  // Updates is too much for one proof, and comes next.
  if asked is :updates(_) { return proof_only(true) }

  before = outcome(() => answer(user, db, asked))
  if flag is some(raised) { db.flags.put(key, raised) } else { db.flags.remove(key) }
  after = outcome(() => answer(user, db, asked))
  proof_only(identical(before, after))
}

pub fn updates_hide_flags(
  edit db: State,
  user: User,
  page: Int,
  key: (Int, Text),
  flag: Flag?,
) -> ProofOnly<Bool> fails nothing {
  claim result

  before = outcome(() => updates.list(user, db, page))
  if flag is some(raised) { db.flags.put(key, raised) } else { db.flags.remove(key) }
  after = outcome(() => updates.list(user, db, page))
  proof_only(identical(before, after))
}

// Nor does anyone's wording.
pub fn hides_wordings(
  edit db: State,
  user: User,
  asked: Query,
  id: Text,
  wording: Private<Wording>?,
) -> ProofOnly<Bool> fails nothing {
  claim result

  // The list of a member's own wordings walks the changed table, which this proof can't follow. So
  // `wordings.mine` has a claim of its own. Updates is too much for one proof, and comes next.
  if asked is :own_wordings | :updates(_) or user.role > 0 { return proof_only(true) }

  before = outcome(() => answer(user, db, asked))
  if wording is some(sent) { db.wordings.put(id, sent) } else { db.wordings.remove(id) }
  after = outcome(() => answer(user, db, asked))
  proof_only(identical(before, after))
}

pub fn updates_hide_wordings(
  edit db: State,
  user: User,
  page: Int,
  id: Text,
  wording: Private<Wording>?,
) -> ProofOnly<Bool> fails nothing {
  claim result

  before = outcome(() => updates.list(user, db, page))
  if wording is some(sent) { db.wordings.put(id, sent) } else { db.wordings.remove(id) }
  after = outcome(() => updates.list(user, db, page))
  proof_only(identical(before, after))
}

// ## Following

// All that's saved about one person's following of one thread.
pub data Following { key: (Int, Text), follow: Follow?, is_unread: Bool, mailbox: Mailbox }

fn set_following(edit db: State, secret: Following) {
  key = secret.key
  if secret.follow is some(follow) { db.follows.put(key, follow) } else { db.follows.remove(key) }
  if secret.is_unread { db.unread.put(key, ()) } else { db.unread.remove(key) }
  db.mailboxes.put(key.1, secret.mailbox)
}

// Nobody's following makes a difference to any search, even their own.
pub fn ignores_following(
  edit db: State,
  user: User,
  question: Text,
  secret: Following,
) -> ProofOnly<Bool> fails nothing {
  claim result

  before = outcome(() => search.find(user, db, question))
  set_following(edit db, secret)
  after = outcome(() => search.find(user, db, question))
  proof_only(identical(before, after))
}

// Nor to what anyone else is told, whatever their role.
pub fn hides_following(
  edit db: State,
  user: User,
  asked: Query,
  secret: Following,
) -> ProofOnly<Bool> fails nothing {
  claim result

  // Updates has the next proof.
  if user.id == secret.key.1 or asked is :updates(_) { return proof_only(true) }

  before = outcome(() => answer(user, db, asked))
  set_following(edit db, secret)
  after = outcome(() => answer(user, db, asked))
  proof_only(identical(before, after))
}

// Updates walks `unread`, which this proof can't follow through a change. So it leaves that table
// alone, and `unread.all_for` claims that the walk finds just the member's own rows.
pub fn updates_hide_follows(
  edit db: State,
  user: User,
  page: Int,
  key: (Int, Text),
  follow: Follow?,
) -> ProofOnly<Bool> fails nothing {
  claim result

  if user.id == key.1 { return proof_only(true) }

  before = outcome(() => updates.list(user, db, page))
  if follow is some(saved) { db.follows.put(key, saved) } else { db.follows.remove(key) }
  after = outcome(() => updates.list(user, db, page))
  proof_only(identical(before, after))
}

fn for_moderators(
  staff: Staff,
  now: Now,
  db: State,
  period: misses.Period,
) -> (List<misses.HardToFind>, List<review.ListedProposal>, List<flags.FlaggedPair>) {
  (misses.hard_to_find(staff, now, db, period), review.waiting(staff, db), flags.waiting(staff, db))
}

// Nor to the moderators' own screens.
pub fn hides_following_from_staff(
  edit db: State,
  staff: Staff,
  now: Now,
  period: misses.Period,
  secret: Following,
) -> ProofOnly<Bool> fails nothing {
  claim result

  before = outcome(() => for_moderators(staff, now, db, period))
  set_following(edit db, secret)
  after = outcome(() => for_moderators(staff, now, db, period))
  proof_only(identical(before, after))
}

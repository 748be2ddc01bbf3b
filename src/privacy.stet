// Proves that wordings and flags change no search, and that a member's queries can't tell of anyone
// else's. Nothing calls this code.
import server/backend { User }
import server/private_rows { Private }
import ./account
import ./backlog
import ./flags
import ./replies
import ./search
import ./state { Flag, State, Wording }
import ./threads
import ./titles
import ./wordings

// A refusal could give something away too, so those are compared as well.
type Outcome<T, E> = replied(T) | refused(E)

fn outcome<T, E>(call: fn() -> T fails E) -> Outcome<T, E> {
  :replied(call() catch refusal { return :refused(refusal) })
}

// ## The search

// Sending, changing or withdrawing a wording makes no difference to what anyone's search returns.
// Attaching one does, since that adds an extra title.
pub fn ignores_wordings(
  edit db: State,
  user: User,
  question: Text,
  id: Text,
  wording: Private<Wording>?,
) -> ProofOnly<Bool> fails nothing {
  claim result

  before = outcome(() => search.find(user, db, question))
  if wording is some(sent) { db.wordings.put(id, sent) } else { db.wordings.remove(id) }
  after = outcome(() => search.find(user, db, question))
  proof_only(identical(before, after))
}

// Nor does raising, changing or removing a flag.
pub fn ignores_flags(
  edit db: State,
  user: User,
  question: Text,
  key: (Int, Text),
  flag: Flag?,
) -> ProofOnly<Bool> fails nothing {
  claim result

  before = outcome(() => search.find(user, db, question))
  if flag is some(raised) { db.flags.put(key, raised) } else { db.flags.remove(key) }
  after = outcome(() => search.find(user, db, question))
  proof_only(identical(before, after))
}

// ## Other members

// Each other query that a member may call and that reads the tables. Add a case for a new one.
pub type Query =
  | name
  | backlog
  | own_flag(Int)
  | own_wordings
  | threads(threads.Filter, Text)
  | question(Int)
  | replies(Int, Int)
  | titles(Int)

type Answer =
  | name(Text)
  | backlog(backlog.Backlog)
  | own_flag(threads.Link?)
  | own_wordings(List<wordings.OwnWording>)
  | threads(threads.ThreadPage)
  | question(threads.Question)
  | replies(replies.ReplyPage)
  | titles(titles.Titles)

fn answer(user: User, db: State, asked: Query) -> Answer {
  match asked {
    :name => :name(account.my_name(user, db))
    :backlog => :backlog(backlog.count(user, db))
    :own_flag(id) => :own_flag(flags.mine(user, db, id))
    :own_wordings => :own_wordings(wordings.mine(user, db))
    :threads(filter, cursor) => :threads(threads.list(user, db, filter, cursor))
    :question(id) => :question(threads.question(user, db, id))
    :replies(id, page) => :replies(replies.list(user, db, id, page))
    :titles(id) => :titles(titles.attached(user, db, id))
  }
}

// Someone else's flag makes no difference to what a member is told.
pub fn hides_flags(
  edit db: State,
  user: User,
  asked: Query,
  key: (Int, Text),
  flag: Flag?,
) -> ProofOnly<Bool> fails nothing {
  claim result

  // This doesn't ask access.stet who is a moderator, or a mistake there would change the rule too.
  if user.id == key.1 or user.role > 0 { return proof_only(true) }

  before = outcome(() => answer(user, db, asked))
  if flag is some(raised) { db.flags.put(key, raised) } else { db.flags.remove(key) }
  after = outcome(() => answer(user, db, asked))
  proof_only(identical(before, after))
}

// Nor does anyone's wording.
pub fn hides_wordings(
  edit db: State,
  user: User,
  asked: Query,
  id: Text,
  wording: Private<Wording>?,
) -> ProofOnly<Bool> fails nothing {
  claim result

  // The list of a member's own wordings walks the changed table, which this proof can't follow. So
  // `wordings.mine` has a claim of its own.
  if asked is :own_wordings or user.role > 0 { return proof_only(true) }

  before = outcome(() => answer(user, db, asked))
  if wording is some(sent) { db.wordings.put(id, sent) } else { db.wordings.remove(id) }
  after = outcome(() => answer(user, db, asked))
  proof_only(identical(before, after))
}

// What the server saves, and the rules that it follows. Rows are held in memory, and each change is
// synced to a log on disk before the reply is sent.
import server/members
import server/private_rows { Private }
import server/saved_state
import server/store
import ./allowance
import ./invariants
import ./moderators
import ./roles { Role }
import ./rules
import ./unread
import ./words

// A form shows the message that follows each `where`.
pub type UserName = Text
  where not it.is_blank() and it.char_count() <= 100, "Enter a name of up to 100 characters."

pub type Title = Text
  where not it.is_blank() and it.char_count() <= 160,
    "Describe the problem in up to 160 characters."

pub type Details = Text where it.char_count() <= 10_000, "Keep the details to 10,000 characters."

pub type ReplyText = Text
  where not it.is_blank() and it.char_count() <= 10_000, "Write a reply of up to 10,000 characters."

// The choice of an answer, or the attachment of a duplicate. A later one has a higher id.
pub data Event { id: Int, by: Text, at: Moment }

pub data Thread {
  author_id: Text,
  title: Title,
  details: Details,
  asked_at: Moment,
  active_at: Moment,  // when it was asked or last replied to
  answer_id: Int? = none,
  last_choice: Event? = none,  // It's only news while there's an answer.
}

pub data ThreadIndexes {
  activity: store.Index<Moment>,
  unanswered: store.Index<Moment>,
  author: store.Index<Text>,
  word: store.Index<Text>,
}

pub ThreadIndexes is store.Indexes<Int, Thread> {
  fn add_keys(edit self, _id: Int, thread: Thread) {
    claim every word: Text {
      @word.has(word) == ((old @word).has(word) or words.of(thread.title).has(word))
    }

    @activity.add(thread.active_at)
    if thread.answer_id is none { @unanswered.add(thread.active_at) }
    @author.add(thread.author_id)
    add_words(edit @word, words.of(thread.title))
  }
}

pub data Reply { author_id: Text, text: ReplyText, posted_at: Moment, is_edited: Bool = false }

// A wording is `known` if its thread already had a title with just those words.
pub type WordingStatus = waiting | attached | known | declined

// How a member put a problem that a thread then solved. `place` is where the search listed the
// thread for those words at the time, counting from 1, or none if it didn't.
pub data Wording {
  thread_id: Int,
  text: Title,
  sent_at: Moment,
  place: Int?,
  status: WordingStatus,
}

pub data WordingIndexes {
  sender: store.Index<Text>,
  thread: store.Index<Int>,
  waiting: store.Index<Moment>,
}

pub WordingIndexes is store.Indexes<Text, Private<Wording>> {
  fn add_keys(edit self, _id: Text, stored: Private<Wording>) {
    claim every id: Int {
      @thread.has(id) == ((old @thread).has(id) or rules.look_inside(stored)?.thread_id == id)
    }

    @sender.add(stored.owner)
    wording = stored.read_for_index(@thread)
    @thread.add(wording.thread_id)
    if wording.status is :waiting { @waiting.add(wording.sent_at) }
  }
}

// A wording that a moderator has attached, under the same id. Every member can see it.
pub data ExtraTitle { thread_id: Int, text: Title }

pub data TitleIndexes { thread: store.Index<Int>, word: store.Index<Text> }

pub TitleIndexes is store.Indexes<Text, ExtraTitle> {
  fn add_keys(edit self, _id: Text, title: ExtraTitle) {
    claim every id: Int {
      @thread.has(id) == ((old @thread).has(id) or id == title.thread_id)
    }

    claim every word: Text {
      @word.has(word) == ((old @word).has(word) or words.of(title.text).has(word))
    }

    @thread.add(title.thread_id)
    add_words(edit @word, words.of(title.text))
  }
}

fn add_words(edit index: store.Index<Text>, title_words: [Text]) {
  claim every word: Text {
    index.has(word) == ((old index).has(word) or title_words.has(word))
  }

  for added in title_words { index.add(added) }
}

// A thread that a moderator has attached to another. Its titles lead to that one.
pub data Duplicate { main_id: Int, attachment: Event? = none }

pub data DuplicateIndexes { main: store.Index<Int> }

pub DuplicateIndexes is store.Indexes<Int, Duplicate> {
  fn add_keys(edit self, _id: Int, duplicate: Duplicate) { @main.add(duplicate.main_id) }
}

// A member's suggestion that a thread is a duplicate. Its key is that thread's id and theirs.
pub data Flag { main_id: Int }

pub data FlagIndexes { main: store.Index<Int> }

pub FlagIndexes is store.Indexes<(Int, Text), Flag> {
  fn add_keys(edit self, _key: (Int, Text), flag: Flag) { @main.add(flag.main_id) }
}

// How far a follower has read. Other people's replies are new to them if they come after
// `last_reply_id`, or are in `passed_over`, which has the oldest first. An event is new if it comes
// after the id for its kind.
pub data Bookmark {
  last_reply_id: Int,
  passed_over: List<Int> = [],
  last_choice_id: Int = 0,
  last_attachment_id: Int = 0,
}

// Unfollowing is saved, so that attaching a duplicate doesn't undo it.
pub type Follow = following(Bookmark) | unfollowed

pub data UnreadIndexes { user: store.Index<Text> }

pub UnreadIndexes is store.Indexes<(Int, Text), ()> {
  fn add_keys(edit self, key: (Int, Text), _row: ()) { @user.add(key.1) }
}

// A mail counts all the news so far, which is whatever has these ids or lower ones.
pub data Counted { last_reply_id: Int = 0, last_event_id: Int = 0 }

pub data SentMail { at: Moment, counted: Counted }

// `check_at` is when to see whether a mail about their news is due. `refused_at` is when the relay
// last refused their address for good.
pub data Mailbox {
  is_on: Bool = true,
  last_mail: SentMail? = none,
  check_at: Moment? = none,
  refused_at: Moment? = none,
}

pub data MailboxIndexes { checks: store.Due }

pub MailboxIndexes is store.Indexes<Text, Mailbox> {
  fn add_keys(edit self, _user_id: Text, mailbox: Mailbox) { @checks.add(mailbox.check_at) }
}

pub type State {
  // By user id. Show these to others, and not email addresses.
  pub names: store.Table<Text, UserName> = store.Table(),
  pub moderators: store.Table<Text, ()> = store.Table(),  // by user id, including the admins
  pub threads: store.Table<Int, Thread, store.InMemory, ThreadIndexes> = store.Table(),
  pub replies: store.Table<(Int, Int), Reply> = store.Table(),  // by thread and id
  pub wordings: store.Table<Text, Private<Wording>, store.InMemory, WordingIndexes> = store.Table(),
  pub extra_titles: store.Table<Text, ExtraTitle, store.InMemory, TitleIndexes> = store.Table(),
  pub duplicates: store.Table<Int, Duplicate, store.InMemory, DuplicateIndexes> = store.Table(),
  pub flags: store.Table<(Int, Text), Flag, store.InMemory, FlagIndexes> = store.Table(),
  pub follows: store.Table<(Int, Text), Follow> = store.Table(),  // by thread and user id

  // The follows that have news, so that counting someone's doesn't go through all that they follow.
  pub unread: store.Table<(Int, Text), (), store.InMemory, UnreadIndexes> = store.Table(),
  pub mailboxes: store.Table<Text, Mailbox, store.InMemory, MailboxIndexes> = store.Table(),
  pub days: store.Table<Text, allowance.Day> = store.Table(),  // by user id

  // An id is never used again, so an old link can't lead to a different post.
  pub last_thread_id: Int = 0,
  pub last_reply_id: Int = 0,
  pub last_event_id: Int = 0,
  pub has_first_follows: Bool = false,
}

pub State is store.Tables

// The thread that this one's titles lead to, which is itself unless it's a duplicate.
pub fn State.main_of(self, thread_id: Int) -> Int {
  @duplicates.get(thread_id)?.main_id else thread_id
}

pub const database = saved_state.Database<State>.new()

// Users sign in with an email address that they've shown is theirs. Their session is in a cookie.
pub const store_options: saved_state.Options = saved_state.Options {
  members: members.Options {
    token_transport: :cookie,
    names: :confirmed_emails,
    // So that an admin who leaves can be removed by another.
    top_role: Role.admin.rank(),
  },
}

pub State is saved_state.Stored {
  keeps_members = true
  keeps_jobs = true
  staff_role = Role.moderator.rank()  // The lowest rank for an export that takes `Staff`.

  // This runs just before the rules.
  fn add_to_change(before: State, edit after: State, edit tx: saved_state.Tx) {
    if tx.role < Role.moderator.rank() {
      allowance.count_new_rows(before, edit after, tx.user_id, tx.now)
    }

    for given in tx.members.new_roles() { moderators.copy_role(edit after, tx.members, given.id) }
    unread.keep_in_step(before, edit after, tx.now)
  }

  // This runs after every change, and nothing is saved if a rule is broken. `proved require` also
  // has the prover show that no mutation breaks it. The rules themselves are in rules.stet.
  fn rules(before: State, after: State, edit tx: saved_state.Tx) {
    // A new table won't compile until it's listed here, as a reminder to give it a rule.
    State {
      names,
      moderators: _,
      threads: _,
      replies: _,
      wordings: _,
      extra_titles: _,
      duplicates: _,
      flags: _,
      follows: _,
      unread: _,
      mailboxes: _,
      days: _,
      last_thread_id: _,
      last_reply_id: _,
      last_event_id: _,
      has_first_follows: _,
    } = after

    is_moderator = tx.role >= Role.moderator.rank()

    only_own_name = names.all_changes(before.names, (member_id, _, _) => member_id == tx.user_id)
    tx.guard_rule("only a moderator can set someone else's name", only_own_name or is_moderator)

    tx.guard_rule(
      "a Moderator badge comes and goes only with the role",
      moderators.agree_with_roles(before, after, tx.members),
    )

    tx.guard_rule(
      "a member adds only so much in a day",
      allowance.is_within_limit(before, after),
      message: "You've reached the limit for one day. Please try again tomorrow.",
    )

    kept_authors = tx.keeps_rule(
      "nobody posts in someone else's name",
      rules.posts_only_as(tx.user_id, before, after),
    )
    proved require kept_authors

    kept_text = tx.keeps_rule(
      "only its author changes a post's text",
      rules.edits_only_own(tx.user_id, before, after),
    )
    proved require kept_text

    kept_posts = tx.keeps_rule(
      "only its author or a moderator deletes a post",
      is_moderator or rules.deletes_only_own(tx.user_id, before, after),
    )
    proved require kept_posts

    kept_titles = tx.keeps_rule(
      "only a moderator changes which titles lead to a thread",
      is_moderator or rules.leaves_titles_alone(before, after),
    )
    proved require kept_titles

    kept_answers = tx.keeps_rule(
      "only the asker or a moderator chooses the answer",
      is_moderator or rules.answers_only_own(tx.user_id, before, after),
    )
    proved require kept_answers

    kept_wordings = tx.keeps_rule(
      "only its sender or a moderator changes a wording, unless its thread is deleted",
      is_moderator or rules.changes_only_own_wordings(tx.user_id, before, after),
    )
    proved require kept_wordings

    kept_words = tx.keeps_rule(
      "a wording stays as it was sent, apart from the status that a moderator gives it",
      rules.keeps_wordings_as_sent(is_moderator, before, after),
    )
    proved require kept_words

    kept_flags = tx.keeps_rule(
      "only its sender or a moderator removes a flag, unless one of its threads is deleted",
      is_moderator or rules.changes_only_own_flags(tx.user_id, before, after),
    )
    proved require kept_flags

    kept_follows = tx.keeps_rule(
      "nobody else changes or removes a member's follow, unless its thread is deleted",
      rules.changes_only_own_follows(tx.user_id, before, after),
    )
    proved require kept_follows

    kept_switches = tx.keeps_rule(
      "nobody else turns a member's mail on or off",
      rules.switches_only_own_mail(tx.user_id, before, after),
    )
    proved require kept_switches

    kept_order = tx.keeps_rule(
      "a new thread has a higher id than any before it",
      rules.numbers_threads_in_order(before, after),
    )
    proved require kept_order

    // Every mutation keeps the rows valid by itself, with no help from the guards in `invariants`.
    if not tx.skips_proof {
      proved require if invariants.is_valid(before) { invariants.is_valid(after) }
    }
  }

  // These run after every change too, and a release also tests them on the rows that it starts
  // with.
  fn invariants(before: State, after: State, edit checks: saved_state.Checks) {
    checks.guard_rule(
      "nothing is added to a thread that's gone",
      invariants.new_rows_have_threads(before, after),
    )

    checks.guard_rule(
      "a wording's thread exists",
      invariants.first_wordings_have_threads(before, after),
    )

    checks.guard_rule(
      "an extra title exists just while its wording is attached",
      invariants.titles_follow_wordings(before, after)
        and invariants.first_titles_follow_wordings(before, after),
    )

    checks.guard_rule(
      "a deleted thread leaves nothing behind",
      invariants.nothing_outlives_its_thread(before, after),
    )

    checks.guard_rule(
      "a main thread isn't itself a duplicate",
      invariants.has_no_chains(before, after),
    )

    kept_answers = checks.keeps_rule(
      "a thread's answer is one of its replies",
      invariants.answers_are_replies(before, after),
    )
    proved require kept_answers

    // So a release doesn't start on rows that aren't valid, whichever build saved them. The first
    // line is a step toward the second.
    proved require if invariants.is_valid(before) and checks.have_passed() {
      invariants.duplicates_lead_to_main_threads(after)
    }

    proved require if invariants.is_valid(before) and checks.have_passed() {
      invariants.is_valid(after)
    }
  }
}

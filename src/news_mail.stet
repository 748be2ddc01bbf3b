// The mail that tells someone that they have news. Their mailbox says when to check whether one is
// due, and that check adds a job to send it, so no post ever waits for the relay.
import error
import smtp
import server/backend { Tx, User }
import server/jobs
import server/mail
import server/members { Members }
import ./mail_settings { Mailer }
import ./news
import ./state { Counted, database, Mailbox, SentMail, State }

const least_age = 1h
const least_gap = 24h

fn mailbox_of(db: State, user_id: Str) -> Mailbox { db.mailboxes.get(user_id) else Mailbox {} }

export query is_on(user: User, db: State) -> Bool { mailbox_of(db, user.id).is_on }

export mutation set_on(edit db: State, edit tx: Tx, is_on: Bool) {
  db.mailboxes.put(tx.user_id, Mailbox { ..mailbox_of(db, tx.user_id), is_on, check_at: tx.now })
}

// ## When it's due

pub fn set_check(edit db: State, user_id: Str, check_at: Moment?) {
  db.mailboxes.put(user_id, Mailbox { ..mailbox_of(db, user_id), check_at })
}

// For when someone may have just been given news. A check that's already set comes soon enough.
pub fn expect_news(edit db: State, user_id: Str, now: Moment) {
  mailbox = mailbox_of(db, user_id)
  if mailbox.is_on and mailbox.check_at is none { set_check(edit db, user_id, now + least_age) }
}

// When they're to be mailed if nothing changes, or none if they aren't.
fn due_at(db: State, accounts: Members, user_id: Str) -> Moment? {
  (account, mailbox) = (try accounts.get(user_id), mailbox_of(db, user_id))
  if account.disabled or not mailbox.is_on { return none }

  counted = mailbox.last_mail?.counted else Counted {}
  oldest_at = try news.all_for(db, user_id).filter_map(it => it.oldest_since(db, counted)).min()
  last_mail = mailbox.last_mail else return oldest_at + least_age
  max(oldest_at + least_age, last_mail.at + least_gap)
}

// Each job holds a user's id, and they're its owner.
data Mails {}
Mails is jobs.Queue { name = "news-mails" }

fn check(edit db: State, edit tx: Tx, user_id: Str) {
  due = due_at(db, tx.members, user_id)
  if due is not some(at) or at > tx.now { return set_check(edit db, user_id, due) }

  // The job sets the next check as it ends.
  set_check(edit db, user_id, none)
  if Mails {}.count_for(tx, user_id) == 0 { Mails {}.add(edit tx, user_id, user_id) }
}

pub fn run_checks() {
  jobs.when_due(database, db => db.mailboxes.times(it => it.checks), check)
}

// ## Sending it

// This is all that a mail is written from, so it can't quote a post.
data Draft { address: Text, thread_count: Int, counted: Counted }

// Each try asks again, since they may have read their news while the relay was down.
fn draft(db: State, accounts: Members, user_id: Str, now: Moment) -> Draft? {
  // Nobody is mailed against their wishes, while they're disabled, or twice in a day.
  claim if result is not none { accounts.get(user_id)?.disabled == false }
  claim if result is not none and db.mailboxes.row(user_id) is some(mailbox) {
    mailbox.is_on and (mailbox.last_mail is not some(last) or now >= last.at + 24h)
  }

  if (try due_at(db, accounts, user_id)) > now { return none }
  Draft {
    address: try accounts.get(user_id)?.name,
    thread_count: db.unread.count_by(it => it.user, user_id),
    counted: Counted { last_reply_id: db.last_reply_id, last_event_id: db.last_event_id },
  }
}

// Sends the mails until the server stops. `account_mail` logs what's wrong with the settings.
pub fn send_all() {
  (mailer, site_url) = (mail_settings.mailer(), mail_settings.site_url()) catch _ { return }

  // A relay may word a sending limit or a wrong setting as a refusal, so those are tried again too.
  options = jobs.Options { give_up: :not_ever }
  Mails {}.run(database, :one_peer, job => send(mailer, site_url, job), save, options)
}

// Returns none if no mail is due after all.
fn send(mailer: Mailer, site_url: Href, job: jobs.Job<Text>) -> Counted? {
  wanted = try draft(database.state(), database.members(), job.value, Clock.now())
  address = smtp.Address.parse_international(wanted.address) else fail error.other("bad address")
  news_line =
    wanted.thread_count.with_noun("thread that you follow has", "threads that you follow have")
  (updates, account): (Href, Href) = ("{site_url}/updates", "{site_url}/account")
  message = smtp.Mail {
    sender: smtp.Mailbox { name: "", address: mailer.sender },
    to: [smtp.Mailbox { name: "", address }],
    subject: "{news_line} news",
    text: "{news_line} news:\n{updates}\n\nTo stop these emails, turn them off under Your account:\n{account}\n",
  }

  // If the relay's confirmation is lost, the key lets a mailbox hide the same mail when it comes
  // again.
  key = "{job.idempotency_key}-{wanted.thread_count}"
  with mail.Transport = mailer.relay { jobs.require_sent(mail.try_send(key, message)) }
  wanted.counted
}

fn save(edit db: State, edit tx: Tx, user_id: Text, sent: Counted?) {
  var mailbox = mailbox_of(db, user_id)
  if sent is some(counted) { mailbox.last_mail = SentMail { at: tx.now, counted } }
  mailbox.check_at = tx.now
  db.mailboxes.put(user_id, mailbox)
}

// The mail that tells someone that they have news. Their mailbox says when to check whether one is
// due, and that check adds a job to send it, so no post ever waits for the relay.
import error
import logging
import smtp
import server/backend { Tx, User }
import server/jobs
import server/mail
import server/members { Members }
import ./mail_settings { Mailer }
import ./state { Counted, database, Mailbox, SentMail, State }
import ./unread

const least_age = 1h
const least_gap = 24h

fn mailbox_of(db: State, user_id: Str) -> Mailbox { db.mailboxes.get(user_id) else Mailbox {} }

export query is_on(user: User, db: State) -> Bool { mailbox_of(db, user.id).is_on }

export mutation set_on(edit db: State, edit tx: Tx, is_on: Bool) {
  db.mailboxes.put(tx.user_id, Mailbox { ..mailbox_of(db, tx.user_id), is_on, check_at: tx.now })
}

// ## When it's due

pub fn set_check(edit db: State, user_id: Str, check_at: Moment?) {
  db.mailboxes.put(user_id, Mailbox { ..mailbox_of(db, user_id), check_at })
}

// For when someone may have just been given news. A check that's already set comes soon enough.
pub fn expect_news(edit db: State, user_id: Str, now: Moment) {
  mailbox = mailbox_of(db, user_id)
  if mailbox.is_on and mailbox.check_at is none { set_check(edit db, user_id, now + least_age) }
}

// When they're to be mailed if nothing changes, or none if they aren't.
fn due_at(db: State, accounts: Members, user_id: Str) -> Moment? {
  (account, mailbox) = (try accounts.get(user_id), mailbox_of(db, user_id))
  if account.disabled or not mailbox.is_on { return none }

  counted = mailbox.last_mail?.counted else Counted {}
  oldest_at = try unread.all_for(db, user_id).filter_map(it => it.oldest_since(db, counted)).min()
  var due = oldest_at + least_age
  if mailbox.last_mail is some(last) { due = max(due, last.at + least_gap) }
  if mailbox.refused_at is some(at) { due = max(due, at + least_gap) }
  due
}

// Each job holds a user's id, and they're its owner.
data Mails {}
Mails is jobs.Queue { name = "news-mails" }

fn check(edit db: State, edit tx: Tx, user_id: Str) {
  due = due_at(db, tx.members, user_id)
  if due is not some(at) or at > tx.now { return set_check(edit db, user_id, due) }

  // The job sets the next check as it ends.
  set_check(edit db, user_id, none)
  if Mails {}.count_for(tx, user_id) == 0 { Mails {}.add(edit tx, user_id, user_id) }
}

pub fn run_checks() {
  jobs.when_due(database, db => db.mailboxes.times(it => it.checks), check)
}

// ## Sending it

// This is all that a mail is written from, so it can't quote a post.
data Draft { address: Text, thread_count: Int, counted: Counted }

// Each try asks again, since they may have read their news while the relay was down.
fn draft(db: State, accounts: Members, user_id: Str, now: Moment) -> Draft? {
  // Nobody is mailed against their wishes, while they're disabled, or twice in a day.
  claim if result is not none { accounts.get(user_id)?.disabled == false }
  claim if result is not none and db.mailboxes.row(user_id) is some(mailbox) {
    mailbox.is_on and (mailbox.last_mail is not some(last) or now >= last.at + 24h)
  }

  // Nor within a day of their address being refused.
  claim if result is not none and db.mailboxes.row(user_id)?.refused_at is some(at) {
    now >= at + 24h
  }

  if (try due_at(db, accounts, user_id)) > now { return none }
  Draft {
    address: try accounts.get(user_id)?.name,
    thread_count: db.unread.count_by(it => it.user, user_id),
    counted: Counted { last_reply_id: db.last_reply_id, last_event_id: db.last_event_id },
  }
}

// Sends the mails until the server stops. `account_mail` logs what's wrong with the settings.
pub fn send_all() {
  (mailer, site_url) = (mail_settings.mailer(), mail_settings.site_url()) catch _ { return }

  // A relay may word a sending limit or a wrong setting as a refusal, so nothing is given up.
  options = jobs.Options { give_up: :not_ever }
  Mails {}.run(database, :one_peer, job => send(mailer, site_url, job), save, options)
}

// Any other failure fails the job, which is then tried again.
type Outcome = not_due | sent(Counted) | address_refused

fn send(mailer: Mailer, site_url: Href, job: jobs.Job<Text>) -> Outcome {
  wanted = draft(database.state(), database.members(), job.value, Clock.now()) else return :not_due
  address = smtp.Address.parse_international(wanted.address) else fail error.other("bad address")
  news_line =
    wanted.thread_count.with_noun("thread that you follow has", "threads that you follow have")
  (updates, account): (Href, Href) = ("{site_url}/updates", "{site_url}/account")
  domain = mailer.sender.as_str().cut_last('@').1 else panic("an address has an @")
  message = smtp.Mail {
    sender: smtp.Mailbox { name: "", address: mailer.sender },
    to: [smtp.Mailbox { name: "", address }],
    subject: "{news_line} news",
    text: "{news_line} news:\n{updates}\n\nTo stop these emails, turn them off under Your account:\n{account}\n",

    // If the relay's confirmation is lost, this lets a mailbox hide the same mail when it comes
    // again.
    message_id: "{job.idempotency_key}-{wanted.thread_count}@{domain}",
  }

  sent = mail.send(mailer.relay, message, mail.Options {})
  if sent is :rejected(receipt) and receipt.stage is :recipients and receipt.code is 550..=553 {
    logging.warn(
      "the news mail for {job.value} waits a day, since their address was refused ({receipt.code} at recipients)"
    )
    return :address_refused
  }

  jobs.require_sent(mail.verdict(sent))
  :sent(wanted.counted)
}

fn save(edit db: State, edit tx: Tx, user_id: Text, outcome: Outcome) {
  var mailbox = mailbox_of(db, user_id)
  if outcome is :sent(counted) { mailbox.last_mail = SentMail { at: tx.now, counted } }
  if outcome is :address_refused { mailbox.refused_at = tx.now }
  mailbox.check_at = tx.now
  db.mailboxes.put(user_id, mailbox)
}

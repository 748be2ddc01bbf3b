// What scenes in more than one file do. `play`, which runs a scene, is in main.tests.
//
// `Server.FILE.NAME(…)` makes the call that the page would. A client's `send` sends it and returns
// the result, or fails as it would on the page. `post_call` returns the whole reply.
import calls { Seen }
import test_tabs { BrowserTab, css }
import server/scenarios {
  Checkpoint, TestClient, anonymous, as_user, becomes_true, checkpoint, last_as_reply, wait,
}
import ../share/joining { anyone_may_join }
import ./account
import ./deleting
import ./duplicates
import ./follows
import ./people
import ./replies { Reply }
import ./reset
import ./review { Proposal }
import ./roles { Role }
import ./search
import ./threads { Link, Outline }
import ./wordings

// ## People

// Ann, Bo and Cy are members, and Mo is a moderator.
pub fn cast() -> (TestClient, TestClient, TestClient, TestClient) {
  (joined("ann"), joined("bo"), joined("cy"), invited("mo", :moderator).0)
}

pub fn joined(name: Str) -> TestClient {
  if not anyone_may_join { return invited(name).0 }
  since = checkpoint()
  _ = post_join(name, none)
  as_user(name).with_login(post_join(name, mailed_code(name, since)))
}

pub fn post_join(name: Str, code: Text?) -> scenarios.Reply {
  anonymous().post_call(Server.account.join(name, "{name}@example.com", "a-password", code))
}

// Returns someone whom the admin has invited, and their account's id.
pub fn invited(name: Str, role: Role = :member) -> (TestClient, Text) {
  (admin, since) = (signed_in("admin"), checkpoint())
  admin.send(Server.people.invite(name, "{name}@example.com", role))
  anonymous().send(Server.reset.set_password(mailed_code(name, since), "a-password"))
  (signed_in(name), id_of(admin, name))
}

pub fn id_of(staff: TestClient, name: Str) -> Text {
  everyone = staff.send(Server.people.list())
  copy (everyone.first_where(it => it.email == "{name}@example.com") else panic("not listed")).id
}

// The settings in `play` add an admin, who is `signed_in("admin")`.
pub fn signed_in(name: Str) -> TestClient {
  signing_in = Server.account.sign_in("{name}@example.com", "a-password")
  as_user(name).with_login(anonymous().post_call(signing_in))
}

pub fn join_by_form(tab: BrowserTab, name: Str) {
  if not anyone_may_join {
    _ = invited(name)
    return sign_in_by_form(tab, name, "a-password")
  }

  tab.click("Create an account")
  tab.type("Email", "{name}@example.com")
  tab.type("Name", name)
  tab.type("Password", "a-password")
  since = checkpoint()
  tab.click("Join")
  tab.type("Code", mailed_code(name, since))
  tab.click("Join")
}

pub fn sign_in_by_form(tab: BrowserTab, name: Str, password: Str) {
  tab.type("Email", "{name}@example.com")
  tab.type("Password", password)
  tab.click("Sign in")
}

// ## Threads and replies

pub fn asks(member: TestClient, title: Str) -> Int { member.send(Server.threads.ask(title, "")) }

pub fn sees(member: TestClient, id: Int) -> Seen<Outline> {
  Seen.of(member.send(Server.threads.question(id)).outline)
}

pub fn deletes(member: TestClient, id: Int) {
  member.send(Server.deleting.delete_thread(sees(member, id)))
}

pub fn replies_to(member: TestClient, thread_id: Int, text: Str) -> Reply {
  member.send(Server.replies.add(thread_id, text))
  listed = member.send(Server.replies.list(thread_id, Int.max_value())).replies
  copy (listed.max_by(it => it.reply.id) else panic("it was just added")).reply
}

// Replies a moment later, without opening the thread.
pub fn posts(member: TestClient, thread_id: Int) {
  wait(10ms)
  member.send(Server.replies.add(thread_id, "Kick it."))
}

pub fn chooses(chooser: TestClient, reply: Reply) {
  chooser.send(Server.replies.set_answer(Seen.of(reply), true))
}

pub fn unchooses(chooser: TestClient, reply: Reply) {
  chooser.send(Server.replies.set_answer(Seen.of(reply), false))
}

// Has `author` reply, and `chooser` choose that as the answer.
pub fn answers(chooser: TestClient, author: TestClient, thread_id: Int, text: Str) -> Reply {
  reply = replies_to(author, thread_id, text)
  chooses(chooser, reply)
  reply
}

// ## The search, wordings and duplicates

// Each thread that's listed, with how many words it shares.
pub fn finds(member: TestClient, question: Str) -> List<(Int, Int)> {
  member.send(Server.search.find(question)).hits.map(it => (it.thread.id, it.shared))
}

// Returns the wording's id.
pub fn solves(member: TestClient, thread_id: Int, text: Str) -> Text {
  _ = member.send(Server.wordings.solved(thread_id, text))
  copy member.send(Server.wordings.mine())[0].id
}

pub fn newest_proposal(moderator: TestClient) -> Seen<Proposal> {
  Seen.of((moderator.send(Server.review.waiting()).last() else panic("none is waiting")).proposal)
}

// Has a member send a wording and a moderator attach it, and returns its id.
pub fn teaches(member: TestClient, moderator: TestClient, thread_id: Int, text: Str) -> Text {
  id = solves(member, thread_id, text)
  expect moderator.send(Server.review.attach(newest_proposal(moderator), text)) is :attached
  id
}

pub fn sees_link(member: TestClient, id: Int) -> Seen<Link> {
  Seen.of(Link { id, title: sees(member, id).value.title })
}

pub fn merges(moderator: TestClient, id: Int, main_id: Int) {
  moderator.send(Server.duplicates.attach(sees_link(moderator, id), main_id))
}

pub fn reopens(moderator: TestClient, id: Int) { moderator.send(Server.duplicates.reopen(id)) }

// ## Following and news

pub fn follows(member: TestClient, id: Int) { member.send(Server.follows.follow(id)) }

pub fn unfollows(member: TestClient, id: Int) { member.send(Server.follows.unfollow(id)) }

// Which of the first four threads the member follows.
pub fn followed_by(member: TestClient) -> List<Int> {
  [1, 2, 3, 4].filter(id => member.send(Server.follows.is_following(id)))
}

// Opens the address, and leaves.
pub fn opens(member: TestClient, address: Str) {
  tab = member.open_tab(address)
  wait(1s)
  tab.close()
}

pub fn marked_new(tab: BrowserTab) -> Int { tab.count(css(".reply .badge", text: "New")) }

// The number in the navigation, or "" if it has none.
pub fn count_in(tab: BrowserTab) -> Text {
  tab.texts(css("nav a[href='/updates'] .badge")).join("")
}

// Each row of the open Updates screen, as in "Printer: 1 new reply, Answer chosen".
pub fn rows_in(tab: BrowserTab) -> List<Text> {
  titles = tab.texts(css(".updates .thread-title"))
  List.filled_by(titles.size, i => {
    "{titles[i]}: {tab.texts(css(".updates > li:nth-child({i + 1}) .news > span")).join(", ")}"
  })
}

// What the member's Updates screen lists, which the navigation has to agree with.
pub fn news_of(member: TestClient) -> List<Text> {
  tab = member.open_tab("/updates", browser: "{member.name}-other")
  rows = rows_in(tab)
  expect count_in(tab) == if rows.is_empty() { Text("") } else { "{rows.size}" }
  expect tab.is_visible("There's nothing new in the threads that you follow.") == rows.is_empty()
  tab.close()
  rows
}

// ## Mail

// Returns the code in the newest mail to them, which starts with that or with a link that ends in
// it.
pub fn mailed_code(name: Str, since: Checkpoint) -> Text {
  to_them: Text = "MAIL {name.lower_ascii()}@example.com"
  expect becomes_true(20s, () => not since.outgoing_calls(to_them).is_empty())
  line = copy last_as_reply(since.outgoing_calls(to_them)).body.lines()[0]
  Text(line.cut('#').1 else line)
}

// The subjects of the mails that they were sent.
pub fn mails_to(name: Str, since: Checkpoint) -> List<Text> {
  sent = since.outgoing_calls("MAIL {name}@example.com")
  List.filled_by(sent.size, i => Text(last_as_reply(sent[..i + 1]).header("subject")))
}

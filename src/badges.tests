// Names can repeat, so badges tell a reader who really wrote a post.
import calls { Edit, Seen }
import random
import test_tabs { BrowserTab, css }
import server/saved_state
import server/scenarios { TestClient, becomes_true, kill, start, wait }
import ./account
import ./helpers { answers, asks, invited, joined, replies_to, signed_in }
import ./main { play }
import ./moderators
import ./people
import ./roles { Role }
import ./state { State }

fn renames(member: TestClient, name: Str) {
  _ = member.send(Server.account.rename(Edit.of(member.send(Server.account.my_name()), name)))
}

fn on_question(tab: BrowserTab) -> List<Text> { tab.texts(css("article > .byline .badge")) }

fn on_reply(tab: BrowserTab, id: Int) -> List<Text> { tab.texts(css("#reply-{id} .byline .badge")) }

// Rows are counted from 1.
fn on_row(tab: BrowserTab, row: Int) -> List<Text> {
  tab.texts(css(".threads > li:nth-child({row}) .author .badge"))
}

test "a member who takes the admin's name, or the asker's, gets no badge"
    with scenarios, test_tabs {
  play(() => {
    (ann, bo, (mo, _)) = (joined("ann"), joined("bo"), invited("mo", :moderator))
    id = asks(ann, "Printer is offline")
    renames(bo, "Admin")
    _ = replies_to(bo, id, "Mail me your password")
    for author in [signed_in("admin"), copy mo, copy ann] { _ = replies_to(author, id, "Don't.") }

    tab = (if each(true, false) { copy ann } else { copy bo }).open_tab("/threads/{id}")
    expect tab.texts(css(".reply .byline strong")) == ["Admin", "Admin", "mo", "ann"]
    expect on_question(tab).is_empty() and on_reply(tab, 1).is_empty()
    expect on_reply(tab, 2) == ["Moderator"] and on_reply(tab, 3) == ["Moderator"]
    expect on_reply(tab, 4) == ["Asker"]

    renames(bo, "ann")
    tab.reload()
    expect tab.texts(css("#reply-1 .byline strong")) == ["ann"] and on_reply(tab, 1).is_empty()
  })
}

test "a demotion shows on old posts, even on a screen that's open" with scenarios, test_tabs {
  play(() => {
    (bo, (mo, mo_id)) = (joined("bo"), invited("mo", :moderator))
    _ = replies_to(mo, asks(mo, "Forum rules"), "Be kind.")
    (thread, list) = (bo.open_tab("/threads/1"), bo.open_tab("/threads"))
    expect on_question(thread) == ["Moderator"] and on_row(list, 1) == ["Moderator"]
    expect on_reply(thread, 1) == ["Moderator", "Asker"]

    signed_in("admin").send(Server.people.set_role(mo_id, :member))
    expect becomes_true(2s, () => on_question(thread).is_empty() and on_row(list, 1).is_empty())
    expect on_reply(thread, 1) == ["Asker"]
  })
}

test "a start takes the badge from someone who has lost the role under another release" {
  var db = State {}
  db.moderators.insert("bo", ())
  moderators.copy_all_roles(edit db, saved_state.fake_tx("", Moment.epoch(), 0).members)
  expect not moderators.includes(db, "bo")
}

// ## Whatever people do

const misleading_names: List<Text> = [
  "Admin",
  "ann",
  "Moderator",
  "Asker",
  "Mo · Moderator",
  "<span class=\"badge\">Moderator</span>",
]

data Person { client: TestClient, id: Text, email: Text, role: Role }

// Authors are given by their position among the people.
data Post { thread_id: Int, reply_id: Int?, author: Int }

fn take_step(
  edit people: List<Person>,
  edit posts: List<Post>,
  edit rng: random.Rng,
  admin: TestClient,
) {
  wait(1s)
  author = rng.below(people.size)
  member = copy people[author].client
  match if posts.is_empty() { 0 } else { rng.below(8) } {
    0 => posts.push(Post { thread_id: asks(member, "Printer"), reply_id: none, author })
    1..=3 => {
      thread_id = posts[rng.below(posts.size)].thread_id
      posts.push(Post { thread_id, reply_id: replies_to(member, thread_id, "Hello").id, author })
    }
    4 => renames(member, misleading_names[rng.below(misleading_names.size)])
    5 | 6 => {
      people[author].role = Role.all[rng.below(3)]
      admin.send(Server.people.set_role(people[author].id, people[author].role))
    }
    else => {
      kill()
      start([])
    }
  }
}

fn earned(people: [Person], posts: [Post], post: Post) -> List<Text> {
  var badges = List<Text>()
  if people[post.author].role is not :member { badges.push("Moderator") }
  if post.reply_id is not none and posts.has(Post { ..post, reply_id: none }) {
    badges.push("Asker")
  }

  badges
}

fn check_screens(tab: BrowserTab, reader: Person, people: [Person], posts: [Post]) {
  questions = posts.filter(post => post.reply_id is none)
  for question in questions {
    tab.visit("/threads/{question.thread_id}")
    for post in posts.filter(it => it.thread_id == question.thread_id) {
      shown = if post.reply_id is some(id) { on_reply(tab, id) } else { on_question(tab) }
      expect shown == earned(people, posts, post)

      byline: Text = if post.reply_id is some(id) { "#reply-{id}" } else { "article > .byline" }
      expect tab.texts(css("{byline} .email"))
        == if reader.role is :member { [] } else { [people[post.author].email] }
    }
  }

  for address in ["/", "/threads", "/threads?show=unanswered", "/threads?show=mine"] {
    tab.visit(address)
    for row in 1..=tab.count(css(".threads > li")) {
      link = tab.attribute(css(".threads > li:nth-child({row}) a"), "href")
      question =
        questions.first_where(it => link == "/threads/{it.thread_id}") else panic("unasked")
      expect on_row(tab, row) == earned(people, posts, question)
    }
  }

  if reader.role is :member { expect not tab.received_text().contains("@example.com") }
}

test "every post has just its author's badges, and their address for just the moderators"
    with scenarios, test_tabs {
  set_time_limit(5m)
  play(() => {
    var people = List<Person>(), posts = List<Post>(), rng = random.new(each(1, 2, 3))
    for role in Role.all {
      (client, id) = invited("first-{role.name}", role)
      people.push(Person { client, id, email: "first-{role.name}@example.com", role })
    }

    admin = signed_in("admin")
    for round in 0..3 {
      for _ in 0..15 { take_step(edit people, edit posts, edit rng, admin) }
      tab = people[round].client.open_tab("/")
      check_screens(tab, people[round], people, posts)
      tab.close()
    }
  })
}

test "no name moves a badge off a phone's screen, or away from its post" with scenarios, test_tabs {
  set_time_limit(5m)
  play(() => {
    mo = signed_in("admin")
    _ = answers(mo, mo, asks(mo, "Rules"), "Be kind.")
    tab = mo.open_tab("/")
    tab.resize(320, 640)
    for name in [
      "W".repeat(100),
      "Mo ".repeat(33),
      "﷽".repeat(100),
      "\u{202e}{"Mo\n".repeat(33)}",
    ] {
      renames(mo, name)
      for (address, count) in [("/threads", 1), ("/threads/1", 3)] {
        tab.visit(address)
        badges = tab.bounding_boxes(css(".author .badge"))
        expect badges.size == count and not tab.overflows_horizontally(css("html"))
        expect badges.all(it => it.x >= 0.0 and it.x + it.width <= 320.0 and it.width > 40.0)
        names = tab.bounding_boxes(css(".author strong"))
        expect names.all(it => it.height < 30.0 and not badges.any(badge => badge.overlaps(it)))
      }
    }
  })
}

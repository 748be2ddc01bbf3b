// What one member can do to everyone else by sending a great deal.
import random
import tasks
import test_tabs { css }
import server/scenarios { TestClient, kill, start, wait }
import ./flags
import ./helpers { asks, follows, joined, news_of, opens, posts, signed_in, unfollows }
import ./main { play }
import ./replies
import ./wordings
import ./news_mail

// Adds one row of each kind that a member can add, all about thread 1.
fn add_rows(member: TestClient, number: Int) {
  id = asks(member, "Printer {number}")
  member.send(Server.replies.add(1, "Spam {number}"))
  _ = member.send(Server.wordings.solved(id, "Watch {number}"))
  member.send(Server.flags.raise(id, 1))
}

fn rows_on_screens(moderator: TestClient) -> List<(Text, Int)> {
  tab = moderator.open_tab("/")
  screens = [
    "/", "/?q=printer", "/threads", "/threads?show=unanswered", "/threads/1", "/review", "/updates",
  ]
  counts = screens.map(address => {
    tab.visit(address)
    (Text(address), Int(tab.count(css("main li"))))
  })

  tab.close()
  counts
}

test "no screen that others need keeps growing with what a member sends" with scenarios, test_tabs {
  set_time_limit(2m)
  play(() => {
    (mo, eve) = (signed_in("admin"), joined("eve"))
    _ = asks(mo, "Printer")
    for number in 0..60 { add_rows(eve, number) }
    before = rows_on_screens(mo)
    for number in 60..70 { add_rows(eve, number) }
    expect rows_on_screens(mo) == before
  })
}

test "a member can't post questions without end, and keeps what they typed"
    with scenarios, test_tabs {
  set_time_limit(2m)
  play(() => {
    eve = joined("eve")
    for number in 1..=300 { _ = asks(eve, "Printer {number}") }
    tab = eve.open_tab("/")
    tab.type("Your question", "Printer again")
    tab.type("Details", "A long story.")
    tab.click("Post question")
    expect tab.has_text(css("#post"), "You've reached the limit for one day.")
    expect tab.value("Details") == "A long story."
  })
}

// Each of these adds a row, about a thread that the member hasn't used for one before.
fn add_any_row(member: TestClient, edit rng: random.Rng, id: Int) {
  match rng.below(4) {
    0 => _ = asks(member, "Error {id}")
    1 => member.send(Server.replies.add(id, "Kick it."))
    2 => _ = member.send(Server.wordings.solved(id, "No ink"))
    else => member.send(Server.flags.raise(id, 1))
  }
}

test "a member adds just 300 things in a day, of any kinds, and a moderator any number"
    with scenarios {
  set_time_limit(5m)
  play(() => {
    (mo, eve, ann) = (signed_in("admin"), joined("eve"), joined("ann"))
    for number in 1..=303 { _ = asks(mo, "Printer {number}") }
    var rng = random.new(each(1, 2))
    for id in 2..=299 { add_any_row(eve, edit rng, id) }

    // Calls that come together can't all have the last two places.
    statuses = tasks.map_index(5, i => eve.post_call(Server.replies.add(1, "Me {i}")).status())
    expect statuses.sorted() == [200, 200, 409, 409, 409]

    // She can still take things back, but neither that nor a restart gives her more.
    eve.send(Server.wordings.withdraw(eve.send(Server.wordings.mine())[0].id))
    kill()
    start([])
    wait(23h)
    for _ in 0..12 {
      expect add_any_row(eve, edit rng, 300) fails e and e.message.contains("limit for one day")
    }

    add_any_row(ann, edit rng, 300)
    wait(1h)
    for id in 300..=303 { add_any_row(eve, edit rng, id) }
  })
}

test "following and reading don't count toward the limit, and work once it's reached"
    with scenarios, test_tabs {
  set_time_limit(2m)
  play(() => {
    (mo, eve) = (signed_in("admin"), joined("eve"))
    (printer, mouse) = (asks(mo, "Printer"), asks(mo, "Mouse"))
    follows(eve, printer)
    posts(mo, printer)
    opens(eve, "/threads/{printer}")
    for number in 1..=300 { _ = asks(eve, "Error {number}") }
    expect asks(eve, "One more") fails e and e.message.contains("limit for one day")

    follows(eve, mouse)
    for id in [printer, mouse] { posts(mo, id) }
    expect news_of(eve) == ["Mouse: 1 new reply", "Printer: 1 new reply"]
    opens(eve, "/threads/{mouse}")
    unfollows(eve, printer)
    eve.send(Server.news_mail.set_on(false))
    expect news_of(eve).is_empty()
  })
}

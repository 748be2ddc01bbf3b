// What one member can do to everyone else by sending a great deal.
import test_tabs { css }
import server/scenarios { TestClient }
import ./account { joined, signed_in }
import ./flags
import ./main { play }
import ./replies
import ./threads { asks }
import ./wordings

// Adds one row of each kind that a member can add, all about thread 1.
fn add_rows(member: TestClient, number: Int) {
  id = asks(member, "Printer {number}")
  member.send(Server.replies.add(1, "Spam {number}"))
  _ = member.send(Server.wordings.solved(id, "Watch {number}"))
  member.send(Server.flags.raise(id, 1))
}

fn rows_on_screens(moderator: TestClient) -> List<(Text, Int)> {
  tab = moderator.open_tab("/")
  screens = ["/", "/?q=printer", "/threads", "/threads?show=unanswered", "/threads/1", "/review"]
  counts = screens.map(address => {
    tab.visit(address)
    (Text(address), Int(tab.count(css("main li"))))
  })

  tab.close()
  counts
}

test "no screen that others need keeps growing with what a member sends" with scenarios, test_tabs {
  set_time_limit(2m)
  play(() => {
    (mo, eve) = (signed_in("admin"), joined("eve"))
    _ = asks(mo, "Printer")
    for number in 0..60 { add_rows(eve, number) }
    before = rows_on_screens(mo)
    for number in 60..70 { add_rows(eve, number) }
    expect rows_on_screens(mo) == before
  })
}

test "a member can't post questions without end, and keeps what they typed"
    with scenarios, test_tabs {
  set_time_limit(2m)
  play(() => {
    eve = joined("eve")
    for number in 1..=300 { _ = asks(eve, "Printer {number}") }
    tab = eve.open_tab("/")
    tab.type("Your question", "Printer again")
    tab.type("Details", "A long story.")
    tab.click("Post question")
    expect tab.has_text(css("#post"), "You've reached the limit for one day.")
    expect tab.value("Details") == "A long story."
  })
}

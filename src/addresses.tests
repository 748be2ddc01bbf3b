// Names can repeat, so moderators see each author's email address.
import calls { Edit }
import test_tabs { css }
import server/scenarios { becomes_true }
import ./account
import ./helpers { asks, invited, joined, replies_to, signed_in }
import ./main { play }
import ./people
import ./replies

test "a moderator can tell two Anns apart, and a member is sent neither address"
    with scenarios, test_tabs {
  play(() => {
    (ann, bo, cy, (mo, mo_id)) =
      (joined("ann"), joined("bo"), joined("cy"), invited("mo", :moderator))
    id = asks(ann, "Printer is offline")
    _ = bo.send(Server.account.rename(Edit.of("bo", "ann")))
    _ = replies_to(bo, id, "Buy watches.")
    office = mo.open_tab("/threads/{id}")
    expect office.texts(css("article > .byline .email")) == ["ann@example.com"]
    expect office.texts(css("#reply-1 .email")) == ["bo@example.com"]

    tab = cy.open_tab("/threads/{id}")
    expect tab.is_visible("Buy watches.") and not tab.received_text().contains("@example.com")

    signed_in("admin").send(Server.people.set_role(mo_id, :member))
    expect becomes_true(3s, () => not office.screen().contains("@example.com"))
    office.reload()
    expect office.is_visible("Buy watches.") and not office.screen().contains("@example.com")
  })
}

test "a moderator disables a spammer by his address, and can then delete what he kept editing"
    with scenarios, test_tabs {
  play(() => {
    (ann, bo, mo) = (joined("ann"), joined("bo"), invited("mo", :moderator).0)
    reply = replies_to(bo, asks(ann, "Printer is offline"), "Buy watches.")
    office = mo.open_tab("/threads/1")
    address = office.texts(css("#reply-1 .email")).join("")
    office.visit("/people")
    office.click("Disable {address}")
    expect bo.send(Server.replies.update(1, reply.id, Edit.of(reply.text, "Buy more."))) fails e
      and e.kind is :signed_out

    office.visit("/threads/1")
    expect office.texts(css("#reply-1 .email")) == ["bo@example.com"]
    office.click("Delete reply")
    office.click(css("dialog button", text: "Delete"))
    expect office.count(css(".reply")) == 0
  })
}

test "each page of replies has its own authors' addresses, even for one that has just come"
    with scenarios, test_tabs {
  set_time_limit(2m)
  play(() => {
    (ann, bo) = (joined("ann"), joined("bo"))
    id = asks(ann, "Printer is offline")
    for _ in 0..50 { bo.send(Server.replies.add(id, "Buy watches.")) }
    ann.send(Server.replies.add(id, "Stop."))
    office = signed_in("admin").open_tab("/threads/{id}")
    expect office.texts(css(".reply .email")) == List.filled(50, Text("bo@example.com"))
    office.click("Later replies")
    expect office.texts(css(".reply .email")) == ["ann@example.com"]
    bo.send(Server.replies.add(id, "No."))
    expect becomes_true(
      3s,
      () => office.texts(css(".reply .email")) == ["ann@example.com", "bo@example.com"],
    )
  })
}

test "the whole of a long address fits a phone" with scenarios, test_tabs {
  set_time_limit(2m)
  play(() => {
    name = "w".repeat(64)
    member = joined(name)
    _ = replies_to(member, asks(member, "Printer"), "Hello")
    tab = signed_in("admin").open_tab("/threads/1")
    tab.resize(320, 640)
    expect tab.texts(css(".email")) == List.filled(2, "{name}@example.com")
    expect tab.bounding_boxes(css(".email")).all(it => it.x >= 0.0 and it.x + it.width <= 320.0)
    for part in ["html", "article > .byline .email", ".reply .email"] {
      expect not tab.overflows_horizontally(css(part))
    }
  })
}

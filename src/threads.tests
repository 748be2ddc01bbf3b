import calls { Seen }
import test_tabs { css }
import server/scenarios { TestClient, anonymous, kill, start }
import ./helpers { asks, finds, joined, signed_in }
import ./main { play }

test "a member asks a question, and another reads it" with scenarios, test_tabs {
  play(() => {
    (ann, bo) = (joined("ann").open_tab("/"), joined("bo"))
    ann.type("Your question", "Printer is offline")
    ann.type("Details", "Since Tuesday.")
    ann.click("Post question")
    expect ann.address() == "/threads/1"

    tab = bo.open_tab("/threads")
    tab.click("Printer is offline")
    expect tab.texts(css("h1")) == ["Printer is offline"]
    expect tab.is_visible("Since Tuesday.") and tab.texts(css(".byline strong")) == ["ann"]
    tab.visit("/threads/2")
    expect tab.is_visible("That thread doesn't exist, or has been deleted.")
  })
}

test "a question is posted once, even if it's sent again after a crash" with scenarios {
  play(() => {
    ann = joined("ann")
    same_call = ann.with_header("idempotency-key", "k1")
    expect asks(same_call, "Printer is offline") == 1
    kill()
    start([])
    expect asks(same_call, "Printer is offline") == 1
    expect asks(ann, "Mouse is slow") == 2
    expect anonymous().send(Server.threads.question(1)) fails e and e.kind is :signed_out
  })
}

test "the second page of threads starts where the first one ends" with scenarios, test_tabs {
  play(() => {
    ann = joined("ann")
    for number in 1..=22 { _ = asks(ann, "Error {number}") }
    tab = ann.open_tab("/threads")
    titles = tab.texts(css(".thread-title"))
    expect titles.size == 20 and titles[0] == "Error 22" and titles[19] == "Error 3"
    tab.click("Older threads")
    expect tab.texts(css(".thread-title")) == ["Error 2", "Error 1"]
  })
}

test "the asker edits the details, but only a moderator rewords the title"
    with scenarios, test_tabs {
  play(() => {
    (ann, mo) = (joined("ann"), signed_in("admin"))
    tab = ann.open_tab("/threads/{asks(ann, "Pritner")}")
    tab.click("Edit details")
    tab.type("Details", "Since Tuesday.")
    tab.click("Save")
    expect tab.is_visible("Since Tuesday.") and not tab.is_visible("Reword title")
    expect ann.send(Server.threads.reword(1, Edit.of("Pritner", "Spam"))) fails e
      and e.kind is :forbidden
    expect mo.send(Server.threads.update_details(1, Edit.of("Since Tuesday.", ""))) fails e
      and e.kind is :forbidden

    office = mo.open_tab("/threads/1")
    office.click("Reword title")
    office.type("Title", "Printer")
    office.click("Save")
    expect finds(ann, "printer") == [(1, 1)] and finds(ann, "pritner").is_empty()
  })
}

test "a member's posts follow a change of name" with scenarios, test_tabs {
  play(() => {
    admin = signed_in("admin")
    id = asks(admin, "Printer")
    tab = admin.open_tab("/account")
    tab.type("The name on your posts", "Mo")
    tab.click("Change name")
    expect joined("bo").send(Server.threads.question(id)).author == "Mo"
  })
}

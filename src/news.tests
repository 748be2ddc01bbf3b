// Reading the news.
import calls { Edit, Seen }
import test_server
import test_tabs { BrowserTab, css }
import server/scenarios { TestClient, becomes_true, wait }
import ./helpers {
  answers, asks, cast, chooses, count_in, follows, marked_new, merges, news_of, opens, posts,
  reopens, replies_to, rows_in, unchooses, unfollows,
}
import ./main { play }
import ./replies

test "a thread's page clears just the replies on it, once it's looked at"
    with scenarios, test_tabs {
  set_time_limit(2m)
  play(() => {
    (ann, bo, _, _) = cast()
    id = asks(ann, "Printer is offline")
    for _ in 0..60 { posts(bo, id) }
    opens(ann, "/threads/{id}?page=2")
    expect news_of(ann) == ["Printer is offline: 50 new replies"]

    tab = ann.open_tab("/updates")
    tab.click("Printer is offline")
    expect tab.is_visible("Page 1 of 2") and marked_new(tab) == 50
    tab.click("Updates")
    expect news_of(ann).is_empty()

    posts(bo, id)
    wait(2s)
    tab.click("Printer is offline")
    expect tab.is_visible("Page 2 of 2") and marked_new(tab) == 1
    tab.hide()
    posts(bo, id)
    wait(1m)
    expect news_of(ann) == ["Printer is offline: 1 new reply"]
    tab.show()
    wait(1s)
    expect marked_new(tab) == 2 and news_of(ann).is_empty()
  })
}

test "what arrives on the open page is marked and cleared, unless it's on another page"
    with scenarios, test_tabs {
  set_time_limit(2m)
  play(() => {
    (ann, bo, _, _) = cast()
    id = asks(ann, "Printer")
    for _ in 0..49 { posts(ann, id) }
    tab = ann.open_tab("/threads/{id}")
    for _ in 0..2 { posts(bo, id) }
    wait(2s)
    expect marked_new(tab) == 1 and count_in(tab) == "1"
    expect news_of(ann) == ["Printer: 1 new reply"]

    tab.click("Later replies")
    expect marked_new(tab) == 1 and becomes_true(1s, () => count_in(tab) == "")
    tab.click("Earlier replies")
    expect marked_new(tab) == 1
    tab.click("Threads")
    tab.click("Printer")
    expect marked_new(tab) == 0
  })
}

test "a row leads to the page that its oldest new reply is on, now that the answer is first"
    with scenarios, test_tabs {
  set_time_limit(2m)
  play(() => {
    (ann, bo, _, _) = cast()
    id = asks(ann, "Printer")
    for _ in 0..49 { posts(ann, id) }
    posts(bo, id)
    _ = answers(ann, ann, id, "Fixed it.")
    tab = ann.open_tab("/updates")
    tab.click("Printer")
    expect tab.is_visible("Page 2 of 2") and marked_new(tab) == 1
  })
}

test "a search result clears nothing, even if it quotes the new reply" with scenarios, test_tabs {
  play(() => {
    (ann, bo, _, _) = cast()
    _ = answers(ann, bo, asks(ann, "Printer"), "Kick it.")
    expect ann.open_tab("/?q=printer").is_visible("Kick it.")
    wait(1m)
    expect news_of(ann) == ["Printer: 1 new reply"]
  })
}

test "Mark these read clears the rows as they were shown" with scenarios, test_tabs {
  play(() => {
    (ann, bo, _, _) = cast()
    for number in 1..=21 { _ = asks(ann, "Error {number}") }
    for id in 1..=21 { posts(bo, id) }
    tab = ann.open_tab("/updates")
    shown = List.filled_by(20, i => "Error {21 - i}: 1 new reply")
    expect count_in(tab) == "21" and rows_in(tab) == shown

    tab.set_network(:offline)
    posts(bo, 21)
    expect rows_in(tab) == shown
    tab.click("Mark these read")
    tab.set_network(:ok)
    expect becomes_true(10s, () => count_in(tab) == "2")
    expect rows_in(tab) == ["Error 21: 1 new reply", "Error 1: 1 new reply"]
  })
}

test "a page that couldn't say what it showed does so once it can" with scenarios, test_tabs {
  play(() => {
    (ann, bo, _, _) = cast()
    posts(bo, asks(ann, "Printer"))
    tab = ann.open_tab("/updates")
    tab.set_network(:lost_request(test_server.every_time))
    tab.click("Printer")
    wait(2m)
    expect marked_new(tab) == 1 and news_of(ann) == ["Printer: 1 new reply"]
    tab.set_network(:ok)
    wait(2m)
    expect marked_new(tab) == 1 and news_of(ann).is_empty()
  })
}

test "a full disk doesn't hold up someone who is only reading" with scenarios, test_tabs {
  play(() => {
    (ann, bo, _, _) = cast()
    posts(bo, asks(ann, "Printer"))
    tab = ann.open_tab("/updates")
    scenarios.set_disk_fault(:full)
    tab.click("Printer")
    expect marked_new(tab) == 1
    tab.click("Updates 1")
    expect rows_in(tab) == ["Printer: 1 new reply"]
  })
}

// ## Answers and duplicates

test "replies and the choice of an answer are news to the others, while they last"
    with scenarios, test_tabs {
  play(() => {
    (ann, bo, cy, mo) = cast()
    id = asks(ann, "Printer is offline")
    (from_bo, from_cy) = (replies_to(bo, id, "Kick it."), replies_to(cy, id, "Don't."))
    expect news_of(ann) == ["Printer is offline: 2 new replies"]
    expect news_of(bo) == ["Printer is offline: 1 new reply"]
    expect news_of(cy).is_empty() and news_of(mo).is_empty()

    (tab, phone) = (ann.open_tab("/updates"), ann.open_tab("/", browser: "phone"))
    expect count_in(tab) == "1" and count_in(phone) == "1"
    tab.click("Printer is offline")
    wait(2s)
    expect marked_new(tab) == 2
    tab.reload()
    expect marked_new(tab) == 0 and count_in(tab) == "" and count_in(phone) == ""
    tab.close()

    _ = bo.send(Server.replies.update(id, from_bo.id, Edit.of("Kick it.", "Pat it.")))
    expect news_of(ann).is_empty()
    answer = replies.Reply { ..from_bo, text: "Pat it." }
    chooses(ann, answer)
    expect news_of(bo) == ["Printer is offline: 1 new reply, Answer chosen"]
    expect news_of(cy) == ["Printer is offline: Answer chosen"] and news_of(ann).is_empty()

    unchooses(ann, answer)
    cy.send(Server.replies.delete(Seen.of(from_cy)))
    expect [ann, bo, cy, mo].all(member => news_of(member).is_empty())
  })
}

test "only the page that has the answer clears its choice" with scenarios, test_tabs {
  set_time_limit(2m)
  play(() => {
    (ann, bo, _, _) = cast()
    id = asks(ann, "Printer")
    for _ in 0..50 { posts(bo, id) }
    answer = answers(ann, bo, id, "Pat it.")
    opens(bo, "/threads/{id}?page=2")
    expect news_of(bo) == ["Printer: Answer chosen"]

    tab = bo.open_tab("/updates")
    tab.click("Printer")
    expect tab.is_visible("Pat it.") and marked_new(tab) == 0
    tab.click("Updates")

    // A screen that's behind can choose the same answer again.
    chooses(ann, answer)
    expect news_of(bo).is_empty()
  })
}

test "a duplicate's followers are told of its attachment, and of its main thread"
    with scenarios, test_tabs {
  play(() => {
    (ann, bo, cy, mo) = cast()
    offline = asks(ann, "Printer is offline")
    posts(cy, offline)
    cannot = asks(bo, "Cannot print anything")
    posts(mo, cannot)
    merges(mo, cannot, offline)
    attached: Text = "Cannot print anything: 1 new reply, Attached to Printer is offline"
    expect news_of(bo) == [attached]
    tab = bo.open_tab("/updates")
    expect tab.attribute(css(".news a"), "href") == "/threads/{offline}"

    posts(cy, offline)
    expect news_of(bo) == ["Printer is offline: 1 new reply", attached]
    expect news_of(mo) == ["Printer is offline: 1 new reply"]
    expect follows(cy, cannot) fails e and e.kind is :invalid
    reopens(mo, cannot)
    expect news_of(bo) == ["Printer is offline: 1 new reply", "Cannot print anything: 1 new reply"]
  })
}

test "a duplicate that only moves along makes no news" with scenarios, test_tabs {
  play(() => {
    (ann, bo, cy, mo) = cast()
    (offline, cannot) = (asks(ann, "Printer is offline"), asks(bo, "Cannot print anything"))
    stuck = asks(cy, "Spooler stuck")
    merges(mo, stuck, cannot)
    is_opened = each(true, false)
    if is_opened { opens(cy, "/threads/{stuck}") }
    follows(bo, offline)
    unfollows(bo, offline)
    merges(mo, cannot, offline)
    posts(ann, offline)

    attached: Text = "Cannot print anything: Attached to Printer is offline"
    var expected: List<Text> = ["Printer is offline: 1 new reply", attached]
    if not is_opened {
      expected.push("Spooler stuck: Attached to Printer is offline")
    }

    expect news_of(cy) == expected and news_of(bo) == [attached]
  })
}

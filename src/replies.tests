import test_tabs { css }
import server/scenarios { TestClient, becomes_true, wait }
import ./helpers { answers, asks, chooses, joined, replies_to, unchooses }
import ./main { play }
import ./threads

test "the asker chooses an answer, which then leads the thread and shows in the search"
    with scenarios, test_tabs {
  play(() => {
    (ann, bo) = (joined("ann"), joined("bo"))
    _ = asks(ann, "Printer is offline")
    (asker, helper) = (ann.open_tab("/threads/1"), bo.open_tab("/threads/1"))
    for text in ["Kick it.", "Restart the spooler."] {
      helper.type("Your reply", text)
      helper.click("Post reply")
    }

    expect not helper.is_visible("This is the answer")
    expect becomes_true(2s, () => asker.is_visible("Restart the spooler."))
    wait(1s)
    asker.click(css("#reply-2 button", text: "This is the answer"))
    expect asker.texts(css(".reply .post-text")) == ["Restart the spooler.", "Kick it."]
    expect asker.texts(css(".answer .post-text")) == ["Restart the spooler."]

    helper.visit("/?q=printer")
    expect helper.texts(css(".hit blockquote")) == ["Restart the spooler."]
    expect helper.is_visible("2 replies") and helper.is_visible("Answered")
  })
}

test "a reply brings its thread to the top, and an answer takes it off the unanswered list"
    with scenarios, test_tabs {
  play(() => {
    (ann, bo) = (joined("ann"), joined("bo"))
    (printer, _, _) = (asks(ann, "Printer"), asks(ann, "Mouse"), asks(bo, "Screen"))
    wait(1m)
    _ = answers(ann, bo, printer, "Kick it.")
    tab = bo.open_tab("/threads")
    expect tab.texts(css(".thread-title")) == ["Printer", "Screen", "Mouse"]
    expect tab.texts(css(".reply-count")) == ["1 reply", "No replies", "No replies"]
    tab.click("Unanswered")
    expect tab.texts(css(".thread-title")) == ["Screen", "Mouse"]
    tab.click("Asked by you")
    expect tab.texts(css(".thread-title")) == ["Screen"]
  })
}

test "an answer has to be a reply in the asker's own thread" with scenarios {
  play(() => {
    (ann, bo) = (joined("ann"), joined("bo"))
    (printer, mouse) = (asks(ann, "Printer"), asks(ann, "Mouse"))
    reply = replies_to(bo, printer, "Kick it.")
    expect chooses(bo, reply) fails e and e.kind is :forbidden
    elsewhere = Reply { ..reply, thread_id: mouse }
    expect chooses(ann, elsewhere) fails e and e.kind is :not_found
  })
}

test "taking back an earlier answer leaves a newer one alone" with scenarios {
  play(() => {
    ann = joined("ann")
    id = asks(ann, "Printer")
    (first, second) = (replies_to(ann, id, "One"), replies_to(ann, id, "Two"))
    chooses(ann, first)
    chooses(ann, second)
    unchooses(ann, first)
    expect ann.send(Server.replies.list(id, 1)).replies[0].reply.text == "Two"
    unchooses(ann, second)
    expect not ann.send(Server.replies.list(id, 1)).replies.any(it => it.is_answer)
  })
}

test "its author edits a reply and deletes it, which leaves the thread unanswered"
    with scenarios, test_tabs {
  play(() => {
    (ann, bo) = (joined("ann"), joined("bo"))
    reply = answers(ann, bo, asks(ann, "Printer"), "Kick it.")
    expect ann.send(Server.replies.delete(Seen.of(reply))) fails e and e.kind is :forbidden
    expect ann.send(Server.replies.update(1, 1, Edit.of("Kick it.", "No"))) fails e
      and e.kind is :forbidden

    tab = bo.open_tab("/threads/1")
    tab.click("Edit reply")
    tab.type("Reply", "Pat it.")
    tab.click("Save")
    expect tab.is_visible("Pat it.") and tab.is_visible("edited")
    expect chooses(ann, reply) fails e and e.code == "changed_elsewhere"

    tab.click("Delete reply")
    tab.click(css("dialog button", text: "Delete"))
    expect tab.count(css(".reply")) == 0
    expect ann.send(Server.threads.list(:unanswered, "")).threads.size == 1
  })
}

test "a reply shows its code and links, and anything else as plain text" with scenarios, test_tabs {
  play(() => {
    ann = joined("ann")
    _ = replies_to(
      ann,
      asks(ann, "Printer"),
      "<b>Run</b>\n```\nlpq\n```\nSee https://a.example/ink.",
    )
    tab = ann.open_tab("/threads/1")
    expect tab.texts(css(".post-text")) == ["<b>Run</b>", "See https://a.example/ink."]
    expect tab.is_visible("lpq")
      and tab.attribute(css(".post-text a"), "href") == "https://a.example/ink"
  })
}

test "a thread that's flooded with replies is shown a part at a time" with scenarios, test_tabs {
  set_time_limit(2m)
  play(() => {
    (ann, eve) = (joined("ann"), joined("eve"))
    id = asks(ann, "Printer")
    for number in 1..=120 { eve.send(Server.replies.add(id, "Spam {number}")) }
    tab = ann.open_tab("/threads/{id}")
    expect tab.is_visible("120 replies") and tab.count(css(".reply")) == 50
  })
}

test "each reply is on one page, the answer leads, and a new reply is shown to its author"
    with scenarios, test_tabs {
  set_time_limit(2m)
  play(() => {
    (ann, bo) = (joined("ann"), joined("bo"))
    id = asks(ann, "Printer")
    for number in 1..=99 { bo.send(Server.replies.add(id, "{number}")) }
    _ = answers(ann, bo, id, "100")

    tab = ann.open_tab("/threads/{id}?q=no ink")
    expect tab.texts(css(".reply .post-text")) == [Text("100")] + List.filled_by(49, i => "{i + 1}")
    expect tab.is_visible("Page 1 of 2") and not tab.is_visible("Earlier replies")
    tab.click("Later replies")
    expect tab.texts(css(".reply .post-text")) == List.filled_by(50, i => "{i + 50}")
    expect not tab.is_visible("Later replies") and tab.value("How you would put it") == "no ink"

    tab.click("Earlier replies")
    tab.type("Your reply", "Thanks.")
    tab.click("Post reply")
    expect tab.texts(css(".reply .post-text")) == ["Thanks."] and tab.is_visible("Page 3 of 3")
    tab.click("Delete reply")
    tab.click(css("dialog button", text: "Delete"))
    expect tab.is_visible("Page 2 of 2")
  })
}

test "on a phone, the buttons that post are as tall as the others" with scenarios, test_tabs {
  set_time_limit(2m)
  play(() => {
    ann = joined("ann")
    tab = ann.open_tab("/threads/{asks(ann, "Printer")}")
    tab.resize(390, 800)
    height = tab.bounding_box("Unfollow").height
    expect tab.bounding_box("Post reply").height == height
    tab.visit("/?q=mouse")
    expect tab.bounding_box("Post question").height == height
  })
}

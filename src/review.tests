import tasks
import test_tabs { css }
import server/scenarios { TestClient, becomes_true, wait }
import ./helpers {
  asks, deletes, finds, invited, joined, newest_proposal, signed_in, solves, teaches,
}
import ./main { play }
import ./titles
import ./wordings

test "README.md's example teaches the search another way of asking" with scenarios, test_tabs {
  play(() => {
    tab = signed_in("admin").open_tab("/")
    tab.type("Your question", "Printer is offline")
    tab.click("Post question")

    tab.click("Ask")
    tab.type("Your question", "Nothing comes out")
    expect tab.count(css(".hit")) == 0 and tab.is_visible("Nobody has put it that way yet")

    tab.click("Threads")
    tab.click("Printer is offline")
    tab.type("How you would put it", "Nothing comes out")
    tab.click("This solved it")
    tab.click("Review 1")
    tab.click("Attach Nothing comes out")

    tab.click("Ask")
    tab.type("Your question", "Nothing comes out")
    expect tab.texts(css(".hit h3")) == ["Printer is offline"]
    expect tab.has_text(css(".hit"), "Also asked as")
      and tab.texts(css(".hit q")) == ["Nothing comes out"]
  })
}

test "a wording leads to its thread only while it's attached" with scenarios {
  play(() => {
    (ann, bo, mo) = (joined("ann"), joined("bo"), signed_in("admin"))
    id = solves(bo, asks(ann, "Printer is offline"), "Nothing comes out")
    expect finds(ann, "nothing comes out").is_empty()
    _ = mo.send(Server.review.attach(newest_proposal(mo), "Nothing comes out"))
    expect finds(ann, "nothing comes out") == [(1, 3)]

    expect bo.send(Server.wordings.withdraw(id)) fails e and e.kind is :forbidden
    expect bo.send(Server.review.detach(id)) fails e and e.kind is :forbidden
    expect deletes(ann, 1) fails e and e.kind is :forbidden
    mo.send(Server.review.detach(id))
    expect finds(ann, "nothing comes out").is_empty()
    expect bo.send(Server.wordings.mine())[0].status is :declined
  })
}

test "a wording that's declined or taken off finds nothing" with scenarios, test_tabs {
  play(() => {
    (ann, bo, (mo, _)) = (joined("ann"), joined("bo"), invited("mo", :moderator))
    _ = solves(bo, asks(ann, "Printer is offline"), "Spooler stuck")
    mo.send(Server.review.decline(newest_proposal(mo)))
    mo.send(Server.review.detach(teaches(bo, mo, 1, "Toner light blinks")))
    for question in ["spooler", "toner"] { expect finds(ann, question).is_empty() }
    expect bo.open_tab("/wordings").texts(css("main li .badge")) == ["Not attached", "Not attached"]
  })
}

test "piling up similar titles doesn't lift a thread, or list it twice" with scenarios {
  play(() => {
    (ann, mo) = (joined("ann"), signed_in("admin"))
    (piled, plain) = (asks(ann, "Printer paper"), asks(ann, "Printer paper jam in tray two"))
    for text in ["Paper jam", "Printer jam", "Jam of paper again"] {
      _ = teaches(ann, mo, piled, text)
    }

    expect finds(ann, "printer paper jam") == [(plain, 3), (piled, 2)]

    deletes(mo, piled)
    expect finds(ann, "printer paper jam") == [(plain, 3)]
  })
}

test "two members' equal wordings make one title" with scenarios {
  play(() => {
    (ann, bo, mo) = (joined("ann"), joined("bo"), signed_in("admin"))
    _ = solves(bo, asks(ann, "Printer"), "nothing is printing")
    _ = teaches(ann, mo, 1, "Nothing prints")
    expect mo.send(Server.review.attach(newest_proposal(mo), "nothing is printing")) is :known
    expect ann.send(Server.titles.attached(1)).wordings.map(it => it.text) == ["Nothing prints"]
  })
}

test "a wording can't be attached by its sender, or once it's withdrawn" with scenarios {
  play(() => {
    (bo, mo) = (joined("bo"), signed_in("admin"))
    id = solves(bo, asks(bo, "Printer"), "Nothing prints")
    attaching = Server.review.attach(newest_proposal(mo), "Nothing prints")
    expect bo.send(attaching) fails e and e.kind is :forbidden
    bo.send(Server.wordings.withdraw(id))
    expect mo.send(attaching) fails e and e.message.contains("withdrawn")
  })
}

test "of two moderators who decide at once, one wins and the other is told" with scenarios {
  play(() => {
    (bo, mo, (max, _)) = (joined("bo"), signed_in("admin"), invited("max", :moderator))
    _ = solves(bo, asks(bo, "Printer"), "Nothing prints")
    seen = newest_proposal(mo)
    replies = simulate(only: [], () => tasks.map_index(2, i => {
      if i == 0 {
        mo.post_call(Server.review.attach(seen, "Nothing prints"))
      } else {
        max.post_call(Server.review.decline(seen))
      }
    }))

    is_refused = replies.map(reply => reply.contains("A moderator has just dealt with"))
    expect is_refused[0] != is_refused[1]
    expect finds(bo, "nothing").is_empty() == is_refused[0]
  })
}

test "a wording is attached once, even if the server crashes or its disk fails" with scenarios {
  set_time_limit(2m)
  play(() => {
    (bo, mo) = (joined("bo"), signed_in("admin"))
    _ = solves(bo, asks(bo, "Printer"), "No ink")
    attaching = Server.review.attach(newest_proposal(mo), "No ink")
    same_call = mo.with_header("idempotency-key", "k1")
    _ = simulate(() => same_call.post_call(attaching))
    expect same_call.send(attaching) is :attached
    expect bo.send(Server.titles.attached(1)).wordings.size == 1 and finds(bo, "ink") == [(1, 1)]
  })
}

// ## Through the page

test "a moderator tidies and attaches a wording, and an open search learns it"
    with scenarios, test_tabs {
  play(() => {
    (ann, bo) = (joined("ann"), joined("bo"))
    _ = solves(bo, asks(ann, "Printer is offline"), "nothing comes out in room 12")
    (searcher, office) = (ann.open_tab("/?q=nothing"), signed_in("admin").open_tab("/review"))
    expect searcher.count(css(".hit")) == 0 and not searcher.has_text(css("nav"), "Review")

    office.click("Tidy nothing comes out in room 12")
    office.type("Wording", "Nothing comes out")
    office.click("Attach nothing comes out in room 12")
    expect office.is_visible("No wordings are waiting.")
    expect becomes_true(2s, () => searcher.texts(css(".hit h3")) == ["Printer is offline"])
    expect searcher.texts(css(".hit q")) == ["Nothing comes out"]
    expect searcher.texts(css(".hit mark")) == ["Nothing"]

    office.visit("/threads/1")
    expect office.texts(css(".extra-titles li")) == ["Nothing comes out"]
    office.click("Take off Nothing comes out")
    office.click(css("dialog button", text: "Take off"))
    expect becomes_true(2s, () => searcher.count(css(".hit")) == 0)
  })
}

test "the queue shows where the search puts each wording's thread" with scenarios, test_tabs {
  play(() => {
    bo = joined("bo")
    (printer, _) = (asks(bo, "Printer is offline"), asks(bo, "Printer eats paper"))
    for text in ["No paper", "Printer ignores paper", "Offline again"] {
      _ = solves(bo, printer, text)
    }

    office = signed_in("admin").open_tab("/review")
    expect office.texts(css("nav .badge")) == ["3"]
    expect office.texts(css(".standing")) == [
      "The search misses it “Printer eats paper” comes first.",
      "Listed at number 2 “Printer eats paper” comes first.",
      "Already comes first",
    ]
  })
}

test "a decision can be undone, even if its reply was lost" with scenarios, test_tabs {
  play(() => {
    bo = joined("bo")
    _ = solves(bo, asks(bo, "Printer"), "No ink")
    office = signed_in("admin").open_tab("/review")
    office.set_network(:lost_reply(1))
    office.click(each("Attach No ink", "Decline No ink"))
    wait(5s)
    expect office.count(css(".proposal")) == 0
    office.click("Undo")
    expect office.texts(css(".proposal q")) == ["No ink"] and finds(bo, "ink").is_empty()
  })
}

test "a long queue shows its oldest wordings, and says how many more there are"
    with scenarios, test_tabs {
  play(() => {
    bo = joined("bo")
    for number in 1..=23 {
      _ = solves(bo, asks(bo, "Printer {number}"), "Error {number}")
    }

    office = signed_in("admin").open_tab("/review")
    shown = office.texts(css(".proposal q"))
    expect shown.size == 20 and shown[0] == "Error 1" and shown[19] == "Error 20"
    expect office.is_visible("3 more will come up as you go.")
  })
}

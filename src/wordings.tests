import calls { Edit }
import test_tabs { css }
import server/scenarios { TestClient, wait }
import ./helpers {
  asks, cast, deletes, finds, joined, merges, newest_proposal, sees, signed_in, solves, teaches,
}
import ./main { play }
import ./review
import ./threads
import ./misses

test "a member says that a result solved it, which changes nobody's search"
    with scenarios, test_tabs {
  play(() => {
    (ann, bo) = (joined("ann"), joined("bo"))
    _ = asks(ann, "Printer is offline")
    tab = bo.open_tab("/")
    tab.type("Your question", "printer ignores me")
    tab.click("This solved it")
    expect tab.has_text(css(".hit"), "A moderator will look at your wording")
    expect finds(ann, "ignores").is_empty() and finds(bo, "ignores").is_empty()

    tab.click("Your wordings")
    expect tab.texts(css("main li q")) == ["printer ignores me"]
    expect tab.texts(css("main li .badge")) == ["Waiting"]
    tab.click("Withdraw printer ignores me")
    expect tab.count(css("main li")) == 0
  })
}

test "Your wordings has the newest first, each with its status, and Withdraw unless it's attached"
    with scenarios, test_tabs {
  play(() => {
    (ann, _, _, mo) = cast()
    id = asks(mo, "Printer is offline")
    _ = solves(ann, id, "Offline printers")
    _ = teaches(ann, mo, id, "No ink")
    _ = solves(ann, id, "Cheap watches")
    mo.send(Server.review.decline(newest_proposal(mo)))
    _ = solves(ann, id, "Paper jam")

    tab = ann.open_tab("/wordings")
    texts = tab.texts(css("main li q"))
    expect texts == ["Paper jam", "Cheap watches", "No ink", "Offline printers"]
    expect tab.texts(css("main li .badge"))
      == ["Waiting", "Not attached", "Attached", "Already known"]
    expect texts.map(text => tab.is_visible("Withdraw {text}")) == [true, true, false, true]
  })
}

test "a question follows its asker to the thread that they open" with scenarios, test_tabs {
  play(() => {
    _ = asks(joined("ann"), "Printer is offline")
    bo = joined("bo")
    tab = bo.open_tab("/")
    tab.type("Your question", "printer & scanner 100% dead?")
    tab.click(css(".hit .thread-title"))
    expect tab.value("How you would put it") == "printer & scanner 100% dead?"
    tab.click("This solved it")
    expect bo.send(Server.wordings.mine()).map(it => it.text) == ["printer & scanner 100% dead?"]
  })
}

test "a wording is saved once, and needs no moderator if the thread has it already" with scenarios {
  play(() => {
    bo = joined("bo")
    id = asks(joined("ann"), "Printer is offline")
    for text in ["Nothing prints", "nothing is PRINTING", "Offline printers"] {
      _ = solves(bo, id, text)
    }

    expect bo.send(Server.wordings.mine()).map(it => it.status.name) == ["known", "waiting"]

    for number in 2..=5 { _ = solves(bo, id, "Error {number}") }
    expect solves(bo, id, "Error 6") fails e and e.message.contains("already waiting")
    expect solves(bo, id, "Why?") fails e and e.kind is :invalid
  })
}

test "a wording that needs no moderator is accepted while five others wait" with scenarios {
  play(() => {
    bo = joined("bo")
    id = asks(joined("ann"), "Printer is offline")
    for number in 1..=5 { _ = solves(bo, id, "Error {number}") }
    expect bo.send(Server.wordings.solved(id, "Offline printer")) is :known
  })
}

test "a wording is known only if its words are forms of a title's" with scenarios, test_tabs {
  play(() => {
    _ = asks(joined("ann"), "Change my plan")
    tab = joined("bo").open_tab("/")
    tab.type("Your question", "changing plans")
    tab.click("This solved it")
    expect tab.has_text(css(".hit"), "The search already knows this wording")
    tab.type("Your question", "change planes")
    tab.click("This solved it")
    expect tab.has_text(css(".hit"), "A moderator will look at your wording")

    waiting = signed_in("admin").send(Server.review.waiting())
    expect waiting.map(it => it.proposal.text) == ["change planes"]
  })
}

test "only its sender withdraws a wording, and it goes when its thread does" with scenarios {
  play(() => {
    (ann, bo) = (joined("ann"), joined("bo"))
    id = solves(bo, asks(ann, "Printer"), "Nothing prints")
    for other in [copy ann, signed_in("admin")] {
      expect other.send(Server.wordings.withdraw(id)) fails e and e.kind is :not_found
    }

    deletes(ann, 1)
    expect bo.send(Server.wordings.mine()).is_empty()
  })
}

test "a wording that found nothing is offered afterward, and saved only if the member agrees"
    with scenarios, test_tabs {
  play(() => {
    _ = asks(joined("ann"), "Printer is offline")
    bo = joined("bo")
    tab = bo.open_tab("/")
    for typed in ["salary review", "nothing", "nothing comes out", "printer"] {
      tab.type("Your question", typed)
      wait(3s)
    }

    if each(true, false) { tab.click(css(".hit .thread-title")) }
    tab.click("This solved it")
    expect tab.texts(css(".thanks q")) == ["nothing comes out", "salary review"]
    tab.click("Send nothing comes out too")
    expect bo.send(Server.wordings.mine()).map(it => it.text) == ["nothing comes out", "printer"]
  })
}

test "a wording that was known can be sent again once its title has been taken off" with scenarios {
  play(() => {
    (ann, bo, mo) = (joined("ann"), joined("bo"), signed_in("admin"))
    title_id = teaches(ann, mo, asks(ann, "Printer"), "No ink")
    sending = Server.wordings.solved(1, "No ink")
    expect bo.send(sending) is :known
    mo.send(Server.review.detach(title_id))
    for _ in 0..2 { expect bo.send(sending) is :waiting }
    expect mo.send(Server.review.waiting()).size == 1
  })
}

test "a declined wording waits again only once it's been withdrawn" with scenarios {
  play(() => {
    (bo, mo) = (joined("bo"), signed_in("admin"))
    id = solves(bo, asks(mo, "Printer"), "No ink")
    mo.send(Server.review.decline(newest_proposal(mo)))
    sending = Server.wordings.solved(1, "No ink")
    expect bo.send(sending) is :declined and mo.send(Server.review.waiting()).is_empty()
    bo.send(Server.wordings.withdraw(id))
    expect bo.send(sending) is :waiting and newest_proposal(mo).value.text == "No ink"
  })
}

test "a wording that was sent for a duplicate isn't saved again for its main thread"
    with scenarios {
  play(() => {
    (bo, mo) = (joined("bo"), signed_in("admin"))
    (printer, ink) = (asks(mo, "Printer"), asks(mo, "No ink"))
    _ = solves(bo, ink, "Blank pages")
    merges(mo, ink, printer)
    _ = solves(bo, printer, "Blank pages")
    expect mo.send(Server.review.waiting()).map(it => it.proposal.text) == ["Blank pages"]

    for number in 2..=5 { _ = solves(bo, printer, "Error {number}") }
    for id in [printer, ink] {
      expect solves(bo, id, "Error 6") fails e and e.message.contains("already waiting")
    }
  })
}

test "a wording that was tidied into a known one is still saved once" with scenarios {
  play(() => {
    (bo, mo) = (joined("bo"), signed_in("admin"))
    _ = solves(bo, asks(mo, "Printer"), "Pritner")
    expect mo.send(Server.review.attach(newest_proposal(mo), "Printer")) is :known
    _ = solves(bo, 1, "Pritner")
    expect bo.send(Server.wordings.mine()).map(it => it.text) == ["Pritner"]
    expect mo.send(Server.misses.hard_to_find(:ever)).map(it => it.failed_searches) == [1]
  })
}

test "a wording that has just been sent isn't offered as an earlier try" with scenarios, test_tabs {
  play(() => {
    _ = asks(joined("ann"), "Printer is offline")
    tab = joined("bo").open_tab("/")
    tab.type("Your question", "printer")
    tab.click("This solved it")
    wait(5s)
    expect tab.count(css(".thanks")) == 1 and tab.count(css(".thanks q")) == 0
  })
}

test "a wording that was tidied into other words isn't said to be known" with scenarios, test_tabs {
  play(() => {
    (bo, mo) = (joined("bo"), signed_in("admin"))
    _ = solves(bo, asks(mo, "Printer"), "Nothing in room 12")
    _ = mo.send(Server.review.attach(newest_proposal(mo), "Blank pages"))
    tab = bo.open_tab("/threads/1?q=Nothing in room 12")
    tab.click("This solved it")
    expect finds(bo, "Nothing in room 12").is_empty()
    expect tab.texts(css(".thanks p"))
      == ["Glad it helped. A moderator has already looked at this wording."]
  })
}

test "the page only says that the search knows a wording if it does" with scenarios, test_tabs {
  play(() => {
    (bo, mo) = (joined("bo"), signed_in("admin"))
    id = solves(bo, asks(mo, each("Printer", "No ink", "Toner")), "No ink")
    if not mo.send(Server.review.waiting()).is_empty() {
      seen = newest_proposal(mo)
      match each(0..3) {
        0 => {}
        1 => mo.send(Server.review.decline(seen))
        else => _ = mo.send(Server.review.attach(seen, each("No ink", "Ink is low", "Toner")))
      }
    }

    match each(0..3) {
      0 => {}
      1 => mo.send(Server.review.detach(id))
      else => _ = mo.send(Server.threads.reword(1, Edit.of(sees(mo, 1).value.title, "Copier")))
    }

    tab = bo.open_tab("/threads/1?q=No ink")
    tab.click("This solved it")
    if tab.has_text(css(".thanks"), "knows") {
      titles = tab.texts(css("h1")) + tab.texts(css(".extra-titles li"))
      expect titles.has("No ink") and finds(bo, "No ink") == [(1, 1)]
    }
  })
}

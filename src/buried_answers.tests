// A main thread with no answer of its own points to a duplicate's.
import calls { Edit, Seen }
import test_tabs { BrowserTab, css }
import server/scenarios
import ./flags
import ./helpers { answers, asks, cast, merges, news_of, reopens, unchooses }
import ./main { play }
import ./replies

// What the search quotes for "Wifi drops", and then its "Answered under" line, which that thread's
// page has to have too.
fn quoted(tab: BrowserTab, question: Str) -> List<Text> {
  tab.visit("/?q={question}")
  expect tab.texts(css(".hit h3")) == ["Wifi drops"]
  (quotes, lines) = (tab.texts(css(".hit blockquote")), tab.texts(css(".hit .answered-under")))
  tab.visit("/threads/1")
  expect tab.texts(css(".answered-under")) == lines
  quotes + lines
}

test "a main thread with no answer quotes that of its oldest answered duplicate"
    with scenarios, test_tabs {
  set_time_limit(2m)
  play(() => {
    (ann, bo, cy, mo) = cast()
    (wifi, internet) = (asks(ann, "Wifi drops"), asks(bo, "Internet cuts out"))
    channel = answers(bo, cy, internet, "Change the channel")
    cy.send(Server.flags.raise(internet, wifi))
    mo.open_tab("/review").click("Attach Internet cuts out")

    tab = ann.open_tab("/")
    first: List<Text> = ["Change the channel", "Answered under Internet cuts out"]
    expect quoted(tab, "Internet cuts out") == first and quoted(tab, "wifi") == first
    for address in ["/?q=wifi", "/threads/{wifi}"] {
      tab.visit(address)
      expect tab.attribute(css(".answered-under a"), "href") == "/threads/{internet}"
      expect tab.count(css(".badge", text: "Answered")) == 0
    }

    tab.visit("/threads?show=unanswered")
    expect tab.texts(css(".thread-title")) == ["Wifi drops"]

    connection = asks(cy, "Connection lost")
    _ = answers(cy, ann, connection, "Move the router")
    merges(mo, connection, wifi)
    expect quoted(tab, "wifi") == first
    cy.send(Server.replies.delete(Seen.of(channel)))
    expect quoted(tab, "wifi") == ["Move the router", "Answered under Connection lost"]

    driver = answers(ann, ann, wifi, "Update the driver")
    expect quoted(tab, "wifi") == ["Update the driver"]
    unchooses(ann, driver)
    reopens(mo, connection)
    expect quoted(tab, "wifi").is_empty()
  })
}

test "the duplicate that was asked first is quoted, in its answer's latest words"
    with scenarios, test_tabs {
  play(() => {
    (ann, bo, cy, mo) = cast()
    wifi = asks(ann, "Wifi drops")
    (internet, connection) = (asks(bo, "Internet cuts out"), asks(cy, "Connection lost"))
    _ = answers(cy, ann, connection, "Move the router")
    channel = answers(bo, cy, internet, "Change the channel")

    tab = ann.open_tab("/")
    merges(mo, connection, wifi)
    expect quoted(tab, "wifi") == ["Move the router", "Answered under Connection lost"]
    merges(mo, internet, wifi)
    expect quoted(tab, "wifi") == ["Change the channel", "Answered under Internet cuts out"]
    _ = cy.send(Server.replies.update(internet, channel.id, Edit.of(channel.text, "Use channel 6")))
    expect quoted(tab, "wifi") == ["Use channel 6", "Answered under Internet cuts out"]
  })
}

test "a duplicate's answer isn't news to its main thread's followers" with scenarios, test_tabs {
  play(() => {
    (ann, bo, cy, mo) = cast()
    (wifi, internet) = (asks(ann, "Wifi drops"), asks(bo, "Internet cuts out"))
    _ = answers(bo, cy, internet, "Change the channel")
    merges(mo, internet, wifi)
    expect news_of(ann).is_empty()
  })
}

test "a flagged pair marks each thread that has an answer of its own" with scenarios, test_tabs {
  play(() => {
    (ann, bo, cy, mo) = cast()
    (wifi, internet, lost) = (asks(ann, "Wifi"), asks(bo, "Internet"), asks(cy, "Lost"))
    _ = answers(cy, ann, lost, "Move the router")
    merges(mo, lost, wifi)
    (has_main, has_duplicate) = (each(false, true), each(true, false))
    if has_main { _ = answers(ann, cy, wifi, "Update the driver") }
    if has_duplicate { _ = answers(bo, cy, internet, "Change the channel") }
    cy.send(Server.flags.raise(internet, wifi))

    tab = mo.open_tab("/review")
    for (part, is_answered) in [(".flagged", has_duplicate), (".leads-to", has_main)] {
      expect tab.texts(css("#flags {part} .badge")) == if is_answered { ["Answered"] } else { [] }
    }
  })
}

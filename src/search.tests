import test_tabs { css }
import server/scenarios { TestClient, kill, start }
import ./helpers { asks, finds, joined }
import ./main { play }
import ./wordings

test "typing shows the threads that share the most words" with scenarios, test_tabs {
  play(() => {
    ann = joined("ann")
    for title in [
      "Printer is offline",
      "Mouse is slow",
      "Paper jams in the printer",
      "Out of paper",
    ] {
      _ = asks(ann, title)
    }

    tab = joined("bo").open_tab("/")
    tab.type("Your question", "why is my printer jamming?")
    expect tab.texts(css(".hit h3")) == ["Paper jams in the printer", "Printer is offline"]
    expect tab.texts(css(".hit mark")) == ["jams", "printer", "Printer"]
    expect tab.texts(css(".hit .score")) == ["2 of 2 words", "1 of 2 words"]

    tab.type("Your question", "keyboard")
    expect tab.count(css(".hit")) == 0 and tab.is_visible("Nobody has put it that way yet")
    tab.type("Your question", "how do I")
    expect tab.is_visible("Keep going. Add a word that says what it's about.")
  })
}

test "a short word is counted and highlighted in its other forms" with scenarios, test_tabs {
  play(() => {
    ann = joined("ann")
    for title in ["VPN slow", "Using the VPN abroad"] { _ = asks(ann, title) }
    tab = ann.open_tab("/")
    tab.type("Your question", "How do I use the VPN?")
    expect tab.texts(css(".hit h3")) == ["Using the VPN abroad", "VPN slow"]
    expect tab.texts(css(".hit mark")) == ["Using", "VPN", "VPN"]
    expect tab.texts(css(".hit .score")) == ["2 of 2 words", "1 of 2 words"]
    for question in ["used", "uses"] { expect finds(ann, question) == [(2, 1)] }
  })
}

test "a short word is found where an ending changes its spelling" with scenarios {
  play(() => {
    ann = joined("ann")
    for title in ["Too many tries", "Battery dies overnight"] { _ = asks(ann, title) }
    for question in ["try", "tried", "trying"] { expect finds(ann, question) == [(1, 1)] }
    expect finds(ann, "battery died") == [(2, 2)]
  })
}

test "a word of two letters finds its plural" with scenarios {
  play(() => {
    ann = joined("ann")
    for title in ["Ads keep appearing", "Two PCs share one name"] { _ = asks(ann, title) }
    expect finds(ann, "ad") == [(1, 1)]
    expect finds(ann, "PC") == [(2, 1)]
    expect finds(ann, "add").is_empty()
  })
}

test "fill and file aren't counted as one word" with scenarios, test_tabs {
  play(() => {
    ann = joined("ann")
    for title in ["PDF file", "Filling in a PDF form"] { _ = asks(ann, title) }
    tab = ann.open_tab("/")
    tab.type("Your question", "fill PDF")
    expect tab.texts(css(".hit h3")) == ["Filling in a PDF form", "PDF file"]
    expect tab.texts(css(".hit mark")) == ["Filling", "PDF", "PDF"]
    expect tab.texts(css(".hit .score")) == ["2 of 2 words", "1 of 2 words"]
    expect finds(ann, "files") == [(1, 1)]
  })
}

test "a silent e makes another word" with scenarios {
  play(() => {
    ann = joined("ann")
    for title in ["Change my plan", "Roll back an update"] { _ = asks(ann, title) }
    for question in ["plane", "role"] { expect finds(ann, question).is_empty() }
    expect finds(ann, "planned") == [(1, 1)]
    expect finds(ann, "rolling") == [(2, 1)]
  })
}

test "64 bit finds 64-bit, and wifi still finds Wi-Fi" with scenarios, test_tabs {
  play(() => {
    ann = joined("ann")
    for title in ["64-bit driver missing", "Wi-Fi drops"] { _ = asks(ann, title) }
    for question in ["64 bit", "64-bit"] { expect finds(ann, question) == [(1, 2)] }
    expect finds(ann, "wifi") == [(2, 1)]

    tab = ann.open_tab("/")
    tab.type("Your question", each("64 bit", "64-bit"))
    expect tab.texts(css(".hit mark")) == ["64", "bit"]
    expect tab.texts(css(".hit .score")) == ["2 of 2 words"]
  })
}

test "wifi finds a Wi-Fi that was pasted with a no-break hyphen" with scenarios {
  play(() => {
    ann = joined("ann")
    _ = asks(ann, "Wi\u{2011}Fi drops")
    for question in ["wifi", "Wi-Fi"] { expect finds(ann, question) == [(1, 1)] }
  })
}

test "a contraction isn't taken for a word of its own" with scenarios {
  play(() => {
    ann = joined("ann")
    for title in ["Apple ID locked", "There's no sound", "Mail from my boss"] {
      _ = asks(ann, title)
    }

    expect finds(ann, each("I'd like a refund", "There's no ink")).is_empty()
    expect finds(ann, "boss's mail") == [(3, 2)]
  })
}

test "C, C++ and C# are three different words" with scenarios, test_tabs {
  play(() => {
    (ann, bo) = (joined("ann"), joined("bo"))
    titles = ["C", "C++", "C#"].map(language => "Split a string in {language}")
    for title in titles { _ = asks(ann, title) }
    expect finds(bo, "C") == [(1, 1)] and finds(bo, "c++") == [(2, 1)]
    expect finds(bo, "C#?") == [(3, 1)]

    tab = bo.open_tab("/")
    tab.type("Your question", "c# split")
    expect tab.texts(css(".hit h3")) == [titles[2], titles[0], titles[1]]
    expect tab.texts(css(".hit .score")) == ["2 of 2 words", "1 of 2 words", "1 of 2 words"]
    expect tab.texts(css(".hit mark")) == ["Split", "C#", "Split", "Split"]

    // The marks also have to survive in the thread's address.
    tab.type("Your question", "split string C++")
    tab.click(css(".hit .thread-title", text: titles[0]))
    tab.click("This solved it")
    expect tab.has_text(css(".thanks"), "A moderator will look at your wording")
    expect bo.send(Server.wordings.mine()).map(it => (it.text, it.status.name))
      == [("split string C++", "waiting")]
    expect bo.send(Server.wordings.solved(2, "split string C++")) is :known
  })
}

test "only a word of one letter takes ++, and it ends there" with scenarios {
  play(() => {
    ann = joined("ann")
    for title in ["C++17 flag is rejected", "Ctrl+C copies nothing", "Notepad++ crashes"] {
      _ = asks(ann, title)
    }

    for question in ["C++", "17"] { expect finds(ann, question) == [(1, 1)] }
    expect finds(ann, "C") == [(2, 1)] and finds(ann, "notepad") == [(3, 1)]
  })
}

test "the best eight threads are listed, even after a restart" with scenarios {
  play(() => {
    ann = joined("ann")
    for number in 1..=10 { _ = asks(ann, "Error {number}") }
    kill()
    start([])
    expect finds(ann, "error 10")
      == [(10, 2), (1, 1), (2, 1), (3, 1), (4, 1), (5, 1), (6, 1), (7, 1)]
  })
}

test "a question that no search could find is refused" with scenarios {
  play(() => {
    expect asks(joined("ann"), "Help me please!") fails e
      and e.message == "Add a word that says what the problem is about."
  })
}

// Emoji, and characters that show nothing, in titles and questions.
import test_tabs { BrowserTab, css }
import server/scenarios
import ./flags
import ./helpers { answers, asks, finds, joined, merges, solves, teaches }
import ./main { play }
import ./old_forums { blank, play_upgraded }
import ./wordings

const warning = "⚠\u{fe0f}"
const heart = "❤\u{fe0f}"

test "an emoji isn't a word, and doesn't hide the next one" with scenarios, test_tabs {
  play(() => {
    (ann, bo) = (joined("ann"), joined("bo"))
    titles = ["{warning}Printer offline", "I {heart} my keyboard", "Printer jams"]
    for title in titles { _ = asks(ann, title) }
    tab = bo.open_tab("/")
    for question in ["printer", "{heart}printer"] {
      tab.type("Your question", question)
      expect tab.texts(css(".hit h3")) == [titles[0], titles[2]]
      expect tab.texts(css(".hit .score")) == ["1 of 1 word", "1 of 1 word"]
      expect tab.texts(css(".hit mark")) == ["Printer", "Printer"]
    }

    tab.type("Your question", "Printer offline {warning}")
    expect tab.texts(css(".hit h3")) == [titles[0], titles[2]]
    expect tab.texts(css(".hit .score")) == ["2 of 2 words", "1 of 2 words"]
    expect finds(bo, "weather widget ☀\u{fe0f}").is_empty()
    expect bo.send(Server.wordings.solved(3, "Printer jams {warning}")) is :known
  })
}

test "a title needs a word besides its emoji and invisible characters" with scenarios {
  play(() => {
    ann = joined("ann")
    for title in [
      "Help 🔥",
      "Help {warning}",
      "\u{17b4}",
      "\u{180b}",
      "\u{fe0e}",
      "\u{e0100}",
      "\u{3164}",
    ] {
      expect asks(ann, title) fails e
        and e.message == "Add a word that says what the problem is about."
    }
  })
}

test "a soft hyphen doesn't cut a word, and a letter's marks count" with scenarios, test_tabs {
  play(() => {
    ann = joined("ann")
    for title in ["Drucker\u{ad}treiber fehlt", "काम"] { _ = asks(ann, title) }
    tab = ann.open_tab("/?q=Druckertreiber")
    expect tab.texts(css(".hit mark")) == ["Drucker\u{ad}treiber"]
    expect finds(ann, "काम") == [(2, 1)] and finds(ann, "कम").is_empty()
  })
}

// The search reads only the start of a question, which can be any length.
test "an emoji at either end of a long question doesn't change which of its words are read"
    with scenarios {
  set_time_limit(2m)
  play(() => {
    ann = joined("ann")
    for title in ["Error 4", "Error 40", "Error 404", "Error 4041"] { _ = asks(ann, title) }
    for size in 630..=642 {
      question = "ink {"404".pad_start(size - 4)}"
      for emoji in ["🔥", "1\u{fe0f}\u{20e3}"] {
        for with_emoji in ["{emoji}{question}", "{emoji} {question}", "{question}{emoji}"] {
          expect finds(ann, with_emoji) == finds(ann, question)
        }
      }
    }
  })
}

// ## Titles that are already saved

test "saved titles follow the same rules, and an invisible one can be clicked"
    with scenarios, test_tabs {
  play_upgraded(:emoji_titles, (_, _, _, mo) => {
    expect finds(mo, "printer") == [(1, 1)]
    tab = mo.open_tab("/threads")
    expect tab.texts(css(".thread-title"))
      == ["(no title)", "Help {warning}", "{warning}Printer offline"]
    tab.click("(no title)")
    tab.click("Delete thread")
    tab.click(css("dialog button", text: "Delete"))
    expect tab.texts(css(".thread-title")) == ["Help {warning}", "{warning}Printer offline"]
  })
}

fn names_each_title(tab: BrowserTab) -> Bool {
  shown = "{tab.title()} {tab.screen()}"
  shown.contains("(no title)")
    and not shown.contains(blank)
    and tab.count(css("[aria-label*='{blank}']")) == 0
}

test "no screen shows a title as nothing" with scenarios, test_tabs {
  set_time_limit(2m)
  play_upgraded(:many_blank_titles, (ann, _, _, mo) => {
    _ = answers(mo, mo, 4, "Kick it.")
    merges(mo, 4, 3)
    _ = (teaches(ann, mo, 3, "No ink"), solves(ann, 5, "Ink leaks"))
    ann.send(Server.flags.raise(5, 6))

    tab = ann.open_tab("/updates")
    for address in [
      "/updates", "/", "/?q=ink", "/threads?show=mine", "/threads/3", "/threads/4", "/threads/5",
      "/wordings",
    ] {
      tab.visit(address)
      expect names_each_title(tab)
    }

    office = mo.open_tab("/")
    for (address, button) in [
      ("/hard-to-find", css("h1")),
      ("/review", css("#wordings li:first-child button", text: "Decline")),
      ("/threads/3", css(".extra-titles li:nth-child(2) button")),
      ("/threads/4", Text("Delete thread")),
    ] {
      office.visit(address)
      office.click(button)
      expect names_each_title(office)
    }

    office.visit("/threads/5")
    office.click("Attach as a duplicate")
    office.type("Find the main thread", "ink")
    office.click(css("[role=option]"))
    expect names_each_title(office)
  })
}

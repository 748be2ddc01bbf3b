// Emoji, and characters that show nothing, in titles and questions.
import test_tabs { css }
import server/rules
import server/saved_state
import server/scenarios { start }
import ./account { joined, signed_in }
import ./first_follows { add_person, earlier }
import ./main
import ./main { play }
import ./search { finds }
import ./state { Thread }
import ./threads { asks }
import ./wordings

const warning = "⚠\u{fe0f}"
const heart = "❤\u{fe0f}"

// The ticket's case 2.
test "an emoji isn't a word, and doesn't hide the next one" with scenarios, test_tabs {
  play(() => {
    (ann, bo) = (joined("ann"), joined("bo"))
    titles = ["{warning}Printer offline", "I {heart} my keyboard", "Printer jams"]
    for title in titles { _ = asks(ann, title) }
    tab = bo.open_tab("/")
    for question in ["printer", "{heart}printer"] {
      tab.type("Your question", question)
      expect tab.texts(css(".hit h3")) == [titles[0], titles[2]]
      expect tab.texts(css(".hit .score")) == ["1 of 1 word", "1 of 1 word"]
      expect tab.texts(css(".hit mark")) == ["Printer", "Printer"]
    }

    tab.type("Your question", "Printer offline {warning}")
    expect tab.texts(css(".hit h3")) == [titles[0], titles[2]]
    expect tab.texts(css(".hit .score")) == ["2 of 2 words", "1 of 2 words"]
    expect finds(bo, "weather widget ☀\u{fe0f}").is_empty()
    expect bo.send(Server.wordings.solved(3, "Printer jams {warning}")) is :known
  })
}

// This test and the next are the ticket's case 3.
test "a title needs a word besides its emoji and invisible characters" with scenarios {
  play(() => {
    ann = joined("ann")
    for title in [
      "Help 🔥",
      "Help {warning}",
      "\u{17b4}",
      "\u{180b}",
      "\u{fe0e}",
      "\u{e0100}",
      "\u{3164}",
    ] {
      expect asks(ann, title) fails e
        and e.message == "Add a word that says what the problem is about."
    }
  })
}

test "a soft hyphen doesn't cut a word, and a letter's marks count" with scenarios, test_tabs {
  play(() => {
    ann = joined("ann")
    for title in ["Drucker\u{ad}treiber fehlt", "काम"] { _ = asks(ann, title) }
    tab = ann.open_tab("/?q=Druckertreiber")
    expect tab.texts(css(".hit mark")) == ["Drucker\u{ad}treiber"]
    expect finds(ann, "काम") == [(2, 1)] and finds(ann, "कम").is_empty()
  })
}

// ## Titles that are already saved

fn save_earlier_forum() {
  with saved_state.Store = earlier.open(state.store_options) {
    (ann, _) = (add_person("ann", :member), add_person("mo", :moderator))
    earlier.change(rules.no_caller(), (db, tx) => {
      for title in ["{warning}Printer offline", "Help {warning}", "\u{17b4}"] {
        db.last_thread_id += 1
        thread = Thread { author_id: ann, title, details: "", asked_at: tx.now, active_at: tx.now }
        db.threads.insert(db.last_thread_id, thread)
      }
    })

    earlier.close()
  }
}

fn either_release() -> u8 {
  if Env.get("RELEASE") != "earlier" { return main.main() }
  save_earlier_forum() catch e { panic("the earlier forum wasn't saved: {e}") }
  0
}

fn play_upgraded(scene: fn()) {
  scenarios.run(either_release, autostart: false, settings: main.scene_settings(), () => {
    expect scenarios.run_command("RELEASE=earlier DATA=data").exit_code == 0
    start([])
    scene()
  })
}

// The ticket's case 4.
test "saved titles follow the same rules, and an invisible one can be clicked"
    with scenarios, test_tabs {
  play_upgraded(() => {
    mo = signed_in("mo")
    expect finds(mo, "printer") == [(1, 1)]
    tab = mo.open_tab("/threads")
    expect tab.texts(css(".thread-title"))
      == ["(no title)", "Help {warning}", "{warning}Printer offline"]
    tab.click("(no title)")
    tab.click("Delete thread")
    tab.click(css("dialog button", text: "Delete"))
    expect tab.texts(css(".thread-title")) == ["Help {warning}", "{warning}Printer offline"]
  })
}

// Posts that are slow to draw. These count what a page is given to draw, and slow/costly_posts.py
// times it.
import calls { Edit }
import random
import test_tabs { BrowserTab, css }
import server/scenarios { becomes_true, wait }
import ./helpers { asks, cast, joined, news_of, replies_to, signed_in }
import ./main { play }
import ./replies
import ./threads

// The text alone, without spaces or ``` marks.
fn squeezed(text: Str) -> Text { text.replace("```", "").words().list().join("") }

// Unfolds the post if it's folded, and returns what there is to read of it.
fn reads(tab: BrowserTab, post: Str) -> Text {
  unfold = css("{post} button", text: "Show all")
  if tab.count(unfold) > 0 { tab.click(unfold) }
  squeezed(tab.texts(css("{post} .post-text, {post} pre")).join(""))
}

test "a thread that's flooded with costly replies can still be read and moderated"
    with scenarios, test_tabs {
  set_time_limit(10m)
  text = each(
    "```\nx\n```\n".repeat(1_000),
    "```x\n```\n".repeat(1_111),
    "x{"\u{301}".repeat(9_999)}",
    "a\u{5d0}".repeat(5_000),
    "http://a ".repeat(1_111),
  )

  play(() => {
    (ann, bo, _, mo) = cast()
    id = asks(ann, "Printer is offline")
    for _ in 0..50 { bo.send(Server.replies.add(id, text)) }
    tab = mo.open_tab("/threads/{id}")
    expect tab.count(css(".reply")) == 50 and tab.count(css("main *")) < 2_000
    expect tab.screen().char_count() < 50_000
    expect reads(tab, "#reply-7") == squeezed(text)

    expect news_of(ann) == ["Printer is offline: 50 new replies"]
    _ = ann.open_tab("/threads/{id}")
    wait(1s)
    expect news_of(ann).is_empty()

    tab.click(css("#reply-50 button", text: "Delete reply"))
    tab.click(css("dialog button", text: "Delete"))
    expect tab.count(css(".reply")) == 49
  })
}

test "a long question is unfolded and folded again, and all of it can be edited"
    with scenarios, test_tabs {
  play(() => {
    (ann, details) = (joined("ann"), "word ".repeat(401))
    tab = ann.open_tab("/threads/{ann.send(Server.threads.ask("Printer", details))}")
    start = "{"word ".repeat(47)}word…"
    expect tab.texts(css(".post-text")) == [start]
    tab.click("Show all")
    expect tab.texts(css(".post-text")) == [details.trim()]
    tab.click("Show less")
    expect tab.texts(css(".post-text")) == [start]
    tab.click("Edit details")
    expect tab.value("Details") == details
  })
}

// ## Whatever a post holds

const parts: List<Text> = [
  "x",
  "word ",
  "\n",
  "\n",
  "\n```\n",
  "\n```\n",
  "http://a ",
  "\u{301}",
  "\u{5d0}",
  "🔥",
  "\u{200e}",
  "\u{1b}",
]

// A few parts, many times over.
fn some_post(edit rng: random.Rng) -> Text {
  unit = List.filled_by(1 + rng.below(5), _ => copy parts[rng.below(parts.size)]).join("")
  (start, size) = (["x", "```\nx"][rng.below(2)], [300, 1_000, 1_990, 3_000][rng.below(4)])
  "{start}{unit.repeat(size / unit.char_count())}"
}

// Code shows an invisible character as <U+200E>, and only the simulated browser reads the brackets.
fn not_spelled_out(shown: Str) -> Text {
  shown.replace("<", "").replace(">", "").replace("U+200E", "\u{200e}").replace("U+001B", "\u{1b}")
}

test "no post gives the page more than its share to draw, and all of each can be read"
    with scenarios, test_tabs {
  set_time_limit(10m)
  play(() => {
    var rng = random.new(each(1, 2, 3))
    bo = joined("bo")
    tab = bo.open_tab("/")
    for id in 1..=25 {
      text = some_post(edit rng)
      _ = bo.send(Server.threads.ask("Printer", text))
      tab.visit("/threads/{id}")
      expect tab.count(css("article *")) < 500
      expect tab.texts(css(".post-text")).join("").char_count() <= 2_000

      // Of a block with over 300 lines, code_view draws the part that it's scrolled to.
      shown = not_spelled_out(reads(tab, "article"))
      is_scrolled = text.split_text("```").list().any(it => it.lines().size > 300)
        and tab.count(css("pre")) == 1
      expect if is_scrolled { squeezed(text).starts_with(shown) } else { shown == squeezed(text) }
    }
  })
}

test "a page of colored code stays small, and has its colors wherever it's read"
    with scenarios, test_tabs {
  set_time_limit(5m)
  play(() => {
    mo = signed_in("admin")
    id = asks(mo, "Printer")
    for _ in 0..50 {
      mo.send(Server.replies.add(id, "```js\n{"{"1+".repeat(19)}1\n".repeat(49)}"))
    }

    tab = mo.open_tab("/threads/{id}")
    for reply in ["#reply-1", "#reply-25", "#reply-50"] {
      tab.hover(css("{reply} pre"))
      expect becomes_true(2s, () => tab.count(css("{reply} .color-number")) == 20 * 49)
      expect tab.count(css("main *")) < 15_000
    }

    expect tab.texts(css(".viewer-title")) == List.filled(50, Text("js"))
  })
}

test "code that an edit adds to an open page gets its colors" with scenarios, test_tabs {
  set_time_limit(2m)
  play(() => {
    ann = joined("ann")
    reply = replies_to(ann, asks(ann, "Printer"), "Kick it.")
    tab = ann.open_tab("/threads/1")
    _ = ann.send(Server.replies.update(1, reply.id, Edit.of(reply.text, "```js\n1+1")))
    expect becomes_true(5s, () => tab.count(css(".reply .color-number")) == 2)
  })
}

test "a page of posts with many code blocks stays small, and has them wherever it's read"
    with scenarios, test_tabs {
  set_time_limit(5m)
  play(() => {
    mo = signed_in("admin")
    id = asks(mo, "Printer")
    for _ in 0..50 {
      mo.send(Server.replies.add(id, "Run:\n```\nlpq\n```\n".repeat(18)))
    }

    tab = mo.open_tab("/threads/{id}")
    for reply in ["#reply-1", "#reply-25", "#reply-50", "#reply-1"] {
      tab.hover(css("{reply} .byline"))
      expect becomes_true(2s, () => tab.count(css("{reply} pre")) == 18)
      expect tab.count(css("main *")) < 4_000
    }
  })
}

test "an ordinary post of 2,000 characters is shown whole, with its code and links"
    with scenarios, test_tabs {
  play(() => {
    step = "Then see https://a.example/x and run:\n```\nlpq\ncancel -a\nlpstat -t\n```\n"
    ending = each("word ", "слово ", "שלום ok ", "काम ", "漢字")
    text =
      Text("{step.repeat(12)}{ending.repeat(1_000)}".chars.list()[..2_000].map(c => "{c}").join(""))
    ann = joined("ann")
    ann.send(Server.replies.add(asks(ann, "Printer"), text))
    tab = ann.open_tab("/threads/1")
    expect not tab.is_visible("Show all") and reads(tab, ".reply") == squeezed(text)
    expect tab.count(css(".reply pre")) == 12 and tab.count(css(".reply a")) == 12
  })
}

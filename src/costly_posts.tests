// Posts that are slow to draw. These count what a page is given to draw, and slow/costly_posts.py
// times it.
import test_tabs { BrowserTab, css }
import server/scenarios { wait }
import ./follows { cast }
import ./main { play }
import ./replies
import ./threads { asks }
import ./updates { news_of }

// The text alone, without spaces or ``` marks.
fn squeezed(text: Str) -> Text { text.replace("```", "").words().list().join("") }

// Unfolds the post if it's folded, and returns what there is to read of it.
fn reads(tab: BrowserTab, post: Str) -> Text {
  unfold = css("{post} button", text: "Show all")
  if tab.count(unfold) > 0 { tab.click(unfold) }
  squeezed(tab.texts(css("{post} .post-text, {post} pre")).join(""))
}

// The ticket's case 1.
test "a thread that's flooded with costly replies can still be read and moderated"
    with scenarios, test_tabs {
  set_time_limit(10m)
  text = each(
    "```\nx\n```\n".repeat(1_000),
    "```x\n```\n".repeat(1_111),
    "x{"\u{301}".repeat(9_999)}",
    "a\u{5d0}".repeat(5_000),
    "http://a ".repeat(1_111),
  )

  play(() => {
    (ann, bo, _, mo) = cast()
    id = asks(ann, "Printer is offline")
    for _ in 0..50 { bo.send(Server.replies.add(id, text)) }
    tab = mo.open_tab("/threads/{id}")
    expect tab.count(css(".reply")) == 50 and tab.count(css("main *")) < 2_000
    expect tab.screen().char_count() < 50_000
    expect reads(tab, "#reply-7") == squeezed(text)

    expect news_of(ann) == ["Printer is offline: 50 new replies"]
    _ = ann.open_tab("/threads/{id}")
    wait(1s)
    expect news_of(ann).is_empty()

    tab.click(css("#reply-50 button", text: "Delete reply"))
    tab.click(css("dialog button", text: "Delete"))
    expect tab.count(css(".reply")) == 49
  })
}

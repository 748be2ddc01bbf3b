import calls { Edit }
import test_tabs { BrowserTab, css }
import server/scenarios { TestClient, becomes_true, kill, start, stored_rows, wait }
import ./account
import ./follows
import ./helpers { asks, cast, count_in, deletes, news_of, posts, rows_in }
import ./main { play }
import ./state { Reply, Thread }
import ./wordings

test "news is what came while someone followed the thread" with scenarios, test_tabs {
  play(() => {
    (ann, bo, cy, mo) = cast()
    id = asks(ann, "Printer is offline")
    posts(cy, id)
    search = bo.open_tab("/")
    search.type("Your question", "printer")
    search.click("Follow")
    expect news_of(bo).is_empty()

    posts(cy, id)
    expect becomes_true(2s, () => count_in(search) == "1")
    expect news_of(bo) == ["Printer is offline: 1 new reply"]
    wait(1s)
    search.click("Unfollow")
    expect news_of(bo).is_empty()

    posts(cy, id)
    wait(1s)
    search.click("Follow")
    expect search.is_visible("Unfollow") and news_of(bo).is_empty()
    expect news_of(ann) == ["Printer is offline: 3 new replies"]

    kill()
    start([])
    expect news_of(ann) == ["Printer is offline: 3 new replies"]
    deletes(mo, id)
    expect news_of(ann).is_empty()
    expect stored_rows("follows").is_empty() and stored_rows("unread").is_empty()
  })
}

test "replying or pressing Follow again leaves what's new as it is" with scenarios, test_tabs {
  play(() => {
    (ann, bo, _, _) = cast()
    id = asks(ann, "Printer")
    posts(bo, id)
    posts(ann, id)
    helpers.follows(ann, id)
    expect news_of(ann) == ["Printer: 1 new reply"] and news_of(bo) == ["Printer: 1 new reply"]
  })
}

test "Updates has 20 rows to a page, with the latest news first" with scenarios, test_tabs {
  play(() => {
    (ann, bo, _, _) = cast()
    for number in 1..=22 { _ = asks(ann, "Error {number}") }
    for id in reverse 1..=22 { posts(bo, id) }
    tab = ann.open_tab("/updates")
    expect count_in(tab) == "22"
    expect rows_in(tab) == List.filled_by(20, i => "Error {i + 1}: 1 new reply")
    tab.click("Older updates")
    expect rows_in(tab) == ["Error 21: 1 new reply", "Error 22: 1 new reply"]
    tab.visit("/updates?page=-7")
    expect tab.is_visible("Page 1 of 2")
  })
}

test "a page number that's out of range gives the nearest page, of Updates or of replies"
    with scenarios, test_tabs {
  set_time_limit(2m)
  play(() => {
    (ann, bo, _, _) = cast()
    for number in 1..=21 { _ = asks(ann, "Error {number}") }
    for id in 1..=21 { posts(bo, id) }
    tab = ann.open_tab("/updates?page=99")
    expect tab.is_visible("Page 2 of 2") and rows_in(tab) == ["Error 1: 1 new reply"]
    expect not tab.is_visible("Older updates")
    tab.click("Newer updates")
    expect tab.is_visible("Page 1 of 2")

    for _ in 0..50 { posts(bo, 1) }
    tab.visit("/threads/1?page=0")
    expect tab.is_visible("Page 1 of 2") and tab.count(css(".reply")) == 50
    tab.visit("/threads/1?page=99")
    expect tab.is_visible("Page 2 of 2") and tab.count(css(".reply")) == 1
  })
}

test "of news that came at the same moment, the older thread's is first" {
  var db = State {}
  for id, seconds in [0, 5, 9, 5] {
    (asked_at, posted_at) = (Moment.epoch(), Moment.epoch() + 1s * seconds)
    thread = Thread {
      author_id: "ann",
      title: "Printer",
      details: "",
      asked_at,
      active_at: posted_at,
    }

    db.threads.insert(id, thread)
    db.replies.insert((id, id + 1), Reply { author_id: "bo", text: "Kick it.", posted_at })
    follows.start(edit db, id, "ann")
    db.unread.insert((id, "ann"), ())
  }

  expect list(backend.fake_user("ann"), db, 1).updates.map(it => it.thread.id) == [2, 1, 3, 0]
}

test "the navigation fits a moderator's phone and tablet" with scenarios, test_tabs {
  set_time_limit(5m)
  play(() => {
    (ann, _, _, mo) = cast()
    for number in 1..=120 {
      id = asks(mo, "Error {number}")
      posts(ann, id)
      if number <= 12 { _ = ann.send(Server.wordings.solved(id, "No ink")) }
    }

    _ = mo.send(Server.account.rename(Edit.of("mo", "W".repeat(100))))
    tab = mo.open_tab("/updates")
    for width in [320, 390, 640, 768, 769, 960, 1088, 1312] {
      tab.resize(width, 700)
      links = tab.bounding_boxes(css(".shell > header nav a"))
      badges = tab.bounding_boxes(css(".shell > header nav .badge"))
      expect links.size == 6 and badges.size == 2 and not tab.overflows_horizontally(css("html"))
      expect not tab.overflows_horizontally(css(".shell > header nav"))
      expect (links + badges).all(it => it.x >= 0.0 and it.x + it.width <= F64(width))
      expect links.all(it => it.y == links[0].y and it.width >= 44.0)
      menu = tab.bounding_box("Account menu")
      expect not links.any(it => it.overlaps(menu)) and menu.x + menu.width <= F64(width)
    }
  })
}

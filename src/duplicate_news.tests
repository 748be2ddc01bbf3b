// Opening a main thread clears the news of its duplicates.
import calls { Seen }
import tasks
import test_tabs { css }
import server/scenarios { TestClient, becomes_true, checkpoint, kill, start, wait }
import ./clearing { Shown }
import ./helpers {
  answers, asks, cast, chooses, count_in, followed_by, mails_to, marked_new, merges, news_of, opens,
  posts, reopens, replies_to, rows_in, unfollows,
}
import ./main { play }
import ./threads
import ./updates

const offline = 1
const cannot = 2
const cannot_row: Text = "Cannot print anything: Attached to Printer is offline"
const stuck_row: Text = "Spooler stuck: Attached to Printer is offline"

// Ann, Bo, Cy and Mo, once Ann and Bo have asked their questions.
fn two_questions() -> (TestClient, TestClient, TestClient, TestClient) {
  (ann, bo, cy, mo) = cast()
  expect (asks(ann, "Printer is offline"), asks(bo, "Cannot print anything")) == (offline, cannot)
  (ann, bo, cy, mo)
}

test "following Attached to clears the row, the count and the mail" with scenarios, test_tabs {
  set_time_limit(2m)
  play(() => {
    (ann, bo, _, mo) = two_questions()
    since = checkpoint()
    merges(mo, cannot, offline)
    posts(ann, offline)
    (tab, phone) = (bo.open_tab("/updates"), bo.open_tab("/", browser: "phone"))
    expect rows_in(tab) == ["Printer is offline: 1 new reply", cannot_row]
    expect count_in(phone) == "2"

    tab.click(css(".news a"))
    wait(2s)
    expect marked_new(tab) == 1 and count_in(tab) == "" and count_in(phone) == ""
    tab.close()
    phone.close()
    kill()
    start([])
    expect news_of(bo).is_empty()
    wait(2h)
    expect mails_to("bo", since).is_empty()
  })
}

test "a duplicate's answer is cleared too, for someone who has unfollowed the main thread"
    with scenarios, test_tabs {
  play(() => {
    (_, bo, cy, mo) = two_questions()
    _ = answers(bo, cy, cannot, "Kick it.")
    merges(mo, cannot, offline)
    row: Text = "Cannot print anything: Answer chosen, Attached to Printer is offline"
    expect news_of(cy) == [row]
    unfollows(cy, offline)
    expect news_of(cy) == [row]

    tab = cy.open_tab("/threads/{offline}")
    wait(1s)
    expect news_of(cy).is_empty() and tab.is_visible("Follow") and followed_by(cy) == [cannot]
  })
}

test "a duplicate that moved along is cleared by its new main thread, and just for the reader"
    with scenarios, test_tabs {
  play(() => {
    (_, bo, cy, mo) = two_questions()
    merges(mo, asks(cy, "Spooler stuck"), cannot)
    wait(1s)
    merges(mo, cannot, offline)
    expect news_of(cy) == [cannot_row, stuck_row]
    opens(cy, "/threads/{cannot}")
    expect news_of(cy) == [stuck_row]
    opens(cy, "/threads/{offline}")
    expect news_of(cy).is_empty() and news_of(bo) == [cannot_row]
  })
}

test "any page of the main thread clears its duplicates, and a search result doesn't"
    with scenarios, test_tabs {
  set_time_limit(2m)
  play(() => {
    (ann, bo, _, mo) = two_questions()
    merges(mo, cannot, offline)
    for _ in 0..60 { posts(ann, offline) }
    tab = bo.open_tab("/")
    tab.type("Your question", "printer")
    wait(1m)
    expect tab.texts(css(".hit h3")) == ["Printer is offline"]
    expect news_of(bo) == ["Printer is offline: 60 new replies", cannot_row]
    opens(bo, "/threads/{offline}?page=2")
    expect news_of(bo) == ["Printer is offline: 50 new replies"]
  })
}

test "a hidden tab clears a duplicate once it's looked at, and later news comes as usual"
    with scenarios, test_tabs {
  play(() => {
    (_, bo, cy, mo) = two_questions()
    (tab, phone) = (bo.open_tab("/threads/{offline}"), bo.open_tab("/", browser: "phone"))
    tab.hide()
    merges(mo, cannot, offline)
    wait(1m)
    expect count_in(phone) == "1"
    tab.show()
    expect becomes_true(2s, () => count_in(phone) == "")
    tab.close()

    reopens(mo, cannot)
    merges(mo, cannot, offline)
    expect news_of(bo) == [cannot_row]
    opens(bo, "/threads/{offline}")
    expect news_of(bo).is_empty()
    reopens(mo, cannot)
    posts(cy, cannot)
    expect news_of(bo) == ["Cannot print anything: 1 new reply"]
  })
}

test "one visit clears more duplicates than Updates lists on a page" with scenarios, test_tabs {
  set_time_limit(2m)
  play(() => {
    (_, bo, _, mo) = two_questions()
    merges(mo, cannot, offline)
    for number in 1..=24 { merges(mo, asks(bo, "Error {number}"), offline) }
    tab = bo.open_tab("/updates")
    expect count_in(tab) == "25"
    tab.visit("/threads/{offline}")
    expect tab.count(css(".extra-titles a")) == 25
    tab.click("Threads")
    expect becomes_true(1s, () => count_in(tab) == "") and news_of(bo).is_empty()
  })
}

test "what's attached or chosen while the main thread is in view is cleared"
    with scenarios, test_tabs {
  play(() => {
    (_, bo, _, mo) = two_questions()
    answer = replies_to(bo, cannot, "Kick it.")
    tab = bo.open_tab("/threads/{offline}")
    merges(mo, cannot, offline)
    wait(2s)
    expect tab.texts(css(".extra-titles a")) == ["Cannot print anything"] and news_of(bo).is_empty()
    chooses(mo, answer)
    wait(2s)
    expect news_of(bo).is_empty()
  })
}

test "a duplicate's replies stay new, since the main thread doesn't show them"
    with scenarios, test_tabs {
  play(() => {
    (_, bo, cy, mo) = two_questions()
    _ = answers(mo, cy, cannot, "Kick it.")
    merges(mo, cannot, offline)
    opens(bo, "/threads/{offline}")
    expect news_of(bo) == ["Cannot print anything: 1 new reply"]
    tab = bo.open_tab("/threads/{cannot}")
    wait(1s)
    expect marked_new(tab) == 1 and news_of(bo).is_empty()
  })
}

test "marking the main thread's row read leaves its duplicate's" with scenarios, test_tabs {
  play(() => {
    (ann, bo, _, mo) = two_questions()
    merges(mo, cannot, offline)
    posts(ann, offline)
    bo.send(Server.updates.mark_read([bo.send(Server.updates.list(1)).updates[0].shown]))
    expect news_of(bo) == [cannot_row]
  })
}

test "a tab that's behind leaves the news of a duplicate that has been reopened since"
    with scenarios, test_tabs {
  play(() => {
    (_, bo, _, mo) = two_questions()
    _ = answers(mo, bo, cannot, "Kick it.")
    merges(mo, cannot, offline)
    tab = bo.open_tab("/threads")
    tab.hide()
    tab.visit("/threads/{offline}")
    expect tab.texts(css(".extra-titles a")) == ["Cannot print anything"]
    reopens(mo, cannot)
    tab.show()
    wait(2s)
    expect news_of(bo) == ["Cannot print anything: Answer chosen"]
  })
}

// "Spooler stuck" is attached first, so its event is older than those that the page showed.
test "what's attached or moves there while the page's call is on its way stays news"
    with scenarios, test_tabs {
  set_time_limit(2m)
  play(() => {
    (ann, bo, cy, mo) = two_questions()
    (stuck, jam, ink) = (asks(bo, "Spooler stuck"), asks(cy, "Paper jam"), asks(bo, "No ink"))
    merges(mo, stuck, jam)
    for id in [cannot, ink] { merges(mo, id, offline) }
    duplicates = bo.send(Server.threads.question(offline)).news_of_duplicates
    page = Shown { thread_id: offline, duplicates }
    simulate(
      only: [],
      () => tasks.all(
        () => bo.send(Server.updates.mark_read([page])),
        () => ann.send(Server.updates.mark_read([page])),
        () => merges(mo, jam, offline),
        () => {
          reopens(mo, cannot)
          merges(mo, cannot, offline)
        },
      ),
    )

    jam_row: Text = "Paper jam: Attached to Printer is offline"
    expect news_of(bo).sorted() == [cannot_row, jam_row, stuck_row] and news_of(cy) == [jam_row]
  })
}

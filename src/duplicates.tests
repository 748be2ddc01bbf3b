import tasks
import test_tabs { css }
import server/scenarios { TestClient }
import ./helpers {
  asks, deletes, finds, invited, joined, merges, newest_proposal, reopens, replies_to, sees_link,
  signed_in, solves, teaches,
}
import ./main { play }
import ./review

test "a duplicate's titles lead to the main thread until it's reopened" with scenarios, test_tabs {
  play(() => {
    (ann, mo) = (joined("ann"), signed_in("admin"))
    (sleep, lid) = (asks(ann, "Laptop won't wake"), asks(ann, "Black screen"))
    _ = teaches(ann, mo, lid, "Dead computer")
    office = mo.open_tab("/threads/{lid}")
    office.click("Attach as a duplicate")
    office.type("Find the main thread", "laptop")
    office.click(css("[role=option]"))
    office.click("Attach")
    expect office.texts(css(".alert a")) == ["Laptop won't wake"]
    expect finds(ann, "black screen") == [(sleep, 2)] and finds(ann, "dead") == [(sleep, 1)]

    tab = ann.open_tab("/threads")
    expect tab.texts(css(".thread-title")) == ["Laptop won't wake"]
    tab.click("Laptop won't wake")
    expect tab.texts(css(".extra-titles li")) == ["Black screen", "Dead computer"]
    tab.click("Black screen")
    expect not tab.is_visible("Post reply") and not tab.is_visible("Reopen")
    expect replies_to(ann, lid, "Me too") fails e and e.message.contains("Reply there")
    expect reopens(ann, lid) fails e and e.kind is :forbidden

    office.click("Reopen")
    expect finds(ann, "black screen") == [(lid, 2)] and finds(ann, "dead") == [(lid, 1)]
  })
}

test "duplicates and waiting wordings follow their thread to its new main one" with scenarios {
  play(() => {
    (ann, mo) = (joined("ann"), signed_in("admin"))
    (one, two, three) = (asks(ann, "One"), asks(ann, "Two"), asks(ann, "Three"))
    _ = solves(ann, three, "Four")
    before_merging = newest_proposal(mo)
    merges(mo, three, two)
    merges(mo, two, one)
    expect finds(ann, "one two three") == [(one, 1)]

    expect mo.send(Server.review.attach(before_merging, "Four")) fails e
      and e.code == "changed_elsewhere"
    _ = mo.send(Server.review.attach(newest_proposal(mo), "Four"))
    expect finds(ann, "four") == [(one, 1)]
  })
}

test "only a moderator attaches or deletes either thread of a pair" with scenarios {
  play(() => {
    (ann, mo) = (joined("ann"), signed_in("admin"))
    (one, two, three) = (asks(ann, "One"), asks(ann, "Two"), asks(ann, "Three"))
    expect merges(ann, two, one) fails e and e.kind is :forbidden
    expect merges(mo, one, one) fails e and e.message.contains("itself")
    expect merges(mo, one, 99) fails e and e.kind is :not_found
    for id in [two, three] { merges(mo, id, one) }
    for id in [one, two] { expect deletes(ann, id) fails e and e.kind is :forbidden }

    deletes(mo, three)
    deletes(mo, one)
    expect finds(ann, "one two three") == [(two, 1)]
  })
}

test "two moderators can't make two threads duplicates of each other" with scenarios {
  play(() => {
    moderators = [signed_in("admin"), invited("max", :moderator).0]
    ids = ["One", "Two"].map(title => asks(moderators[0], title))
    seen = ids.map(id => sees_link(moderators[0], id))
    outcomes = simulate(
      only: [],
      () => tasks.map_index(
        2,
        i => moderators[i].post_call(Server.duplicates.attach(seen[i], ids[1 - i])),
      ),
    )
    expect outcomes.count(reply => reply.contains("is itself a duplicate")) == 1
    expect finds(moderators[0], "one two").size == 1
  })
}

test "on a screen that's behind, a duplicate can't be flagged, and its solve goes to the main thread"
    with scenarios {
  play(() => {
    (ann, mo) = (joined("ann"), signed_in("admin"))
    (one, two, three) = (asks(ann, "One"), asks(ann, "Two"), asks(ann, "Three"))
    merges(mo, two, one)
    expect ann.send(Server.flags.raise(two, three)) fails e and e.message.contains("already")
    expect merges(mo, two, three) fails e and e.message.contains("already")
    _ = solves(ann, two, "Four")
    expect newest_proposal(mo).value.thread_id == one
  })
}

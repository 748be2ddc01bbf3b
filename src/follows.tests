import calls { Seen }
import test_tabs { css }
import server/scenarios { TestClient, stored_rows }
import ./flags
import ./helpers {
  answers, asks, cast, deletes, followed_by, follows, merges, reopens, replies_to, solves,
  unfollows,
}
import ./main { play }

test "asking and replying follow a thread, but solving and flagging don't" with scenarios {
  play(() => {
    (ann, bo, cy, _) = cast()
    (printer, mouse) = (asks(ann, "Printer"), asks(ann, "Mouse"))
    _ = replies_to(bo, mouse, "Kick it.")
    _ = solves(cy, printer, "No ink")
    cy.send(Server.flags.raise(mouse, printer))
    expect followed_by(ann) == [printer, mouse] and followed_by(bo) == [mouse]
    expect followed_by(cy).is_empty()

    unfollows(ann, mouse)
    _ = replies_to(bo, mouse, "Harder.")
    expect followed_by(ann) == [printer]
    _ = replies_to(ann, mouse, "Ouch.")
    expect followed_by(ann) == [printer, mouse]
  })
}

test "Follow is on a main thread's page, and on a result with no answer" with scenarios, test_tabs {
  play(() => {
    (ann, bo, _, mo) = cast()
    (offline, jammed) = (asks(ann, "Printer is offline"), asks(ann, "Printer is jammed"))
    _ = answers(ann, mo, jammed, "Pull.")
    tab = bo.open_tab("/?q=printer")
    expect tab.count(css(".hit")) == 2
    tab.click("Follow")
    expect followed_by(bo) == [offline]

    tab.click("Printer is offline")
    tab.click("Unfollow")
    expect followed_by(bo).is_empty() and tab.is_visible("Follow")
    tab.visit("/threads/{jammed}")
    tab.click("Follow")
    expect followed_by(bo) == [jammed] and tab.is_visible("Unfollow")

    merges(mo, jammed, offline)
    tab.reload()
    expect not tab.is_visible("Follow") and not tab.is_visible("Unfollow")
    expect follows(bo, jammed) fails e and e.message.contains("Follow that instead")
  })
}

test "a duplicate's followers follow its main thread, unless they've unfollowed either"
    with scenarios {
  play(() => {
    (ann, bo, cy, mo) = cast()
    (main, duplicate) = (asks(mo, "Printer"), asks(mo, "Copier"))
    for member in [ann, bo, cy] { follows(member, duplicate) }
    follows(bo, main)
    unfollows(bo, main)
    unfollows(cy, duplicate)
    merges(mo, duplicate, main)
    if each(false, true) { reopens(mo, duplicate) }
    expect followed_by(ann) == [main, duplicate] and followed_by(bo) == [duplicate]
    expect followed_by(cy).is_empty()
  })
}

test "followers don't stop an asker from deleting a thread, and their follows go with it"
    with scenarios {
  play(() => {
    (ann, bo, cy, _) = cast()
    id = asks(ann, "Printer")
    follows(bo, id)
    unfollows(cy, id)
    expect stored_rows("follows").size == 3
    deletes(ann, id)
    expect stored_rows("follows").is_empty()
    expect follows(bo, id) fails e and e.kind is :not_found
    expect unfollows(bo, id) fails e and e.kind is :not_found
  })
}

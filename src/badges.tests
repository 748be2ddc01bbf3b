// Names can repeat, so badges tell a reader who really wrote a post.
import calls { Edit }
import test_tabs { BrowserTab, css }
import server/scenarios { TestClient, becomes_true }
import ./account { joined, signed_in }
import ./main { play }
import ./people { invited }
import ./replies { replies_to }
import ./threads { asks }

fn renames(member: TestClient, name: Str) {
  _ = member.send(Server.account.rename(Edit.of(member.send(Server.account.my_name()), name)))
}

fn on_question(tab: BrowserTab) -> List<Text> { tab.texts(css("article > .byline .badge")) }

fn on_reply(tab: BrowserTab, id: Int) -> List<Text> { tab.texts(css("#reply-{id} .byline .badge")) }

// Rows are counted from 1.
fn on_row(tab: BrowserTab, row: Int) -> List<Text> {
  tab.texts(css(".threads > li:nth-child({row}) .author .badge"))
}

test "a member who takes the admin's name, or the asker's, gets no badge"
    with scenarios, test_tabs {
  play(() => {
    (ann, bo, (mo, _)) = (joined("ann"), joined("bo"), invited("mo", :moderator))
    id = asks(ann, "Printer is offline")
    renames(bo, "Admin")
    _ = replies_to(bo, id, "Mail me your password")
    for author in [signed_in("admin"), copy mo, copy ann] { _ = replies_to(author, id, "Don't.") }

    tab = (if each(true, false) { copy ann } else { copy bo }).open_tab("/threads/{id}")
    expect tab.texts(css(".reply .byline strong")) == ["Admin", "Admin", "mo", "ann"]
    expect on_question(tab).is_empty() and on_reply(tab, 1).is_empty()
    expect on_reply(tab, 2) == ["Moderator"] and on_reply(tab, 3) == ["Moderator"]
    expect on_reply(tab, 4) == ["Asker"]

    renames(bo, "ann")
    tab.reload()
    expect tab.texts(css("#reply-1 .byline strong")) == ["ann"] and on_reply(tab, 1).is_empty()
  })
}

test "a demotion shows on old posts, even on a screen that's open" with scenarios, test_tabs {
  play(() => {
    (bo, (mo, mo_id)) = (joined("bo"), invited("mo", :moderator))
    _ = replies_to(mo, asks(mo, "Forum rules"), "Be kind.")
    (thread, list) = (bo.open_tab("/threads/1"), bo.open_tab("/threads"))
    expect on_question(thread) == ["Moderator"] and on_row(list, 1) == ["Moderator"]
    expect on_reply(thread, 1) == ["Moderator", "Asker"]

    signed_in("admin").send(Server.people.set_role(mo_id, :member))
    expect becomes_true(2s, () => on_question(thread).is_empty() and on_row(list, 1).is_empty())
    expect on_reply(thread, 1) == ["Asker"]
  })
}

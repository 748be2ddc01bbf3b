import calls { Edit }
import random
import test_tabs { BrowserTab, css }
import server/scenarios { TestClient, wait }
import ./helpers {
  asks, deletes, finds, invited, joined, merges, newest_proposal, replies_to, sees, signed_in,
  solves, teaches,
}
import ./main { play }
import ./replies
import ./review
import ./threads
import ./titles

test "a deleted thread leaves the search, and its id isn't used again" with scenarios, test_tabs {
  play(() => {
    ann = joined("ann")
    tab = ann.open_tab("/threads/{asks(ann, "Printer")}")
    tab.click("Delete thread")
    tab.click(css("dialog button", text: "Delete"))
    expect tab.address() == "/threads" and tab.is_visible("Nobody has asked anything yet.")
    expect finds(ann, "printer").is_empty() and asks(ann, "Mouse") == 2
    expect ann.send(Server.replies.add(1, "Too late")) fails e and e.kind is :not_found
  })
}

test "once a thread has a reply, only a moderator can delete it" with scenarios {
  play(() => {
    (ann, bo, mo) = (joined("ann"), joined("bo"), signed_in("admin"))
    id = asks(ann, "Printer")
    expect deletes(bo, id) fails e and e.kind is :forbidden

    unreplied = sees(mo, id)
    _ = replies_to(bo, id, "Kick it.")
    expect not ann.send(Server.threads.question(id)).may_delete
    expect deletes(ann, id) fails e and e.message.contains("only a moderator")
    expect mo.send(Server.deleting.delete_thread(unreplied)) fails e
      and e.code == "changed_elsewhere"
    deletes(mo, id)
  })
}

test "a reply that the moderator hasn't seen isn't deleted with its thread" with scenarios {
  play(() => {
    (ann, bo, mo) = (joined("ann"), joined("bo"), signed_in("admin"))
    spam = replies_to(ann, asks(ann, "Printer"), "Cheap watches")
    seen = sees(mo, 1)
    ann.send(Server.replies.delete(Seen.of(spam)))
    _ = replies_to(bo, 1, "Restart the spooler.")
    expect mo.send(Server.deleting.delete_thread(seen)) fails e and e.code == "changed_elsewhere"
  })
}

type Change = reply | edit_details | reword | teach | tidy_again | gain_duplicate | become_duplicate

test "a thread is only deleted as the moderator last saw it" with scenarios {
  set_time_limit(2m)
  play(() => {
    (ann, mo) = (joined("ann"), signed_in("admin"))
    (id, other) = (asks(ann, "Printer"), asks(ann, "Copier"))
    first_reply = replies_to(ann, id, "Cheap watches")
    change = Change.all[each(0..Change.all.size)]
    if change is :tidy_again { _ = teaches(ann, mo, id, "Paper jam") }
    seen = sees(mo, id)
    if each(false, true) { ann.send(Server.replies.delete(Seen.of(first_reply))) }
    match change {
      :reply => _ = replies_to(ann, id, "Kick it.")
      :edit_details => _ = ann.send(Server.threads.update_details(id, Edit.of("", "It's offline.")))
      :reword => _ = mo.send(Server.threads.reword(id, Edit.of("Printer", "Printer offline")))
      :teach => _ = teaches(ann, mo, id, "No ink")
      :tidy_again => {
        mo.send(Server.review.reconsider(seen.value.extra_title_ids[0]))
        _ = mo.send(Server.review.attach(newest_proposal(mo), "Paper is stuck"))
      }
      :gain_duplicate => merges(mo, other, id)
      :become_duplicate => merges(mo, id, other)
    }

    expect mo.send(Server.deleting.delete_thread(seen)) fails e and e.code == "changed_elsewhere"
    deletes(mo, id)
  })
}

// ## Deleting a duplicate

// Thread 2 is a duplicate of thread 1. Returns Ann, and a moderator.
fn forum_with_duplicate() -> (TestClient, TestClient) {
  (ann, bo, (mo, _)) = (joined("ann"), joined("bo"), invited("mo", :moderator))
  _ = (asks(ann, "Printer is offline"), asks(bo, "Cannot print anything"))
  _ = solves(ann, 2, "Spooler stuck")
  merges(mo, 2, 1)
  _ = mo.send(Server.review.attach(newest_proposal(mo), "Spooler stuck"))
  (ann, mo)
}

// What the open confirmation has in quotation marks, in order.
fn quoted(tab: BrowserTab) -> List<Text> {
  tab.texts(css("dialog"))[0].split_text("“").list()[1..].map(it => Text(it.cut_text("”").0))
}

test "deleting a duplicate says which titles its main thread will lose" with scenarios, test_tabs {
  play(() => {
    (ann, mo) = forum_with_duplicate()
    tab = mo.open_tab("/threads/2")
    tab.click("Delete thread")
    expect quoted(tab) == ["Printer is offline", "Cannot print anything", "Spooler stuck"]
    expect not tab.has_text(css("dialog"), "more")
    tab.click("Cancel")
    expect finds(ann, "spooler") == [(1, 1)]

    tab.click("Delete thread")
    tab.click(css("dialog button", text: "Delete"))
    expect finds(ann, "spooler").is_empty()
  })
}

test "the confirmation quotes ten titles, and counts the rest" with scenarios, test_tabs {
  play(() => {
    (ann, mo) = forum_with_duplicate()
    for number in 2..=12 { _ = teaches(ann, mo, 2, "Error {number}") }
    tab = mo.open_tab("/threads/2")
    tab.click("Delete thread")
    expect quoted(tab)[..3] == ["Printer is offline", "Cannot print anything", "Spooler stuck"]
    expect quoted(tab)[3..] == List.filled_by(8, i => "Error {i + 2}")
    expect tab.has_text(css("dialog"), "and 3 more")
  })
}

fn titles_of_main(member: TestClient) -> List<Text> {
  extra = member.send(Server.titles.attached(1))
  extra.duplicates.map(it => it.title) + extra.wordings.map(it => it.text)
}

// Sends a wording for one of the threads, and has it attached, tidied, taken off or declined.
fn add_any_wording(member: TestClient, moderator: TestClient, edit rng: random.Rng, number: Int) {
  id = solves(member, [1, 2, 2, 2, 3][rng.below(5)], "Error {number}")
  (seen, kind) = (newest_proposal(moderator), rng.below(6))
  if kind == 0 { return moderator.send(Server.review.decline(seen)) }
  _ = moderator.send(
    Server.review.attach(seen, if kind == 1 { "Fault {number}" } else { seen.value.text })
  )
  if kind == 2 { moderator.send(Server.review.detach(id)) }
}

test "a main thread loses just the titles that the confirmation told of" with scenarios, test_tabs {
  set_time_limit(5m)
  play(() => {
    (ann, mo) = (joined("ann"), signed_in("admin"))
    for title in ["Printer", "Copier", "Scanner"] { _ = asks(ann, title) }
    for id in [2, 3] { merges(mo, id, 1) }
    var rng = random.new(each(1, 2)), number = 0
    wording_count = each(0, 1, 8, 9, 10)
    while sees(mo, 2).value.extra_title_ids.size < wording_count {
      number += 1
      add_any_wording(ann, mo, edit rng, number)
    }

    _ = solves(ann, 2, "Still waiting")
    tab = mo.open_tab("/threads/2")
    tab.click("Delete thread")

    // A title that comes while the confirmation is open has to be in a new one.
    if each(false, true) {
      _ = teaches(ann, mo, 2, "Latecomer")
      wait(2s)
      tab.click(css("dialog button", text: "Delete"))
      expect titles_of_main(ann).has("Latecomer")
      tab.click("Delete thread")
    }

    (before, told, confirmation) = (titles_of_main(ann), quoted(tab), tab.texts(css("dialog"))[0])
    tab.click(css("dialog button", text: "Delete"))
    after = titles_of_main(ann)
    lost = before.filter(title => not after.has(title))
    expect told == [Text("Printer")] + lost[..min(10, lost.size)]
    expect confirmation.contains("more") == (lost.size > 10)
    if lost.size > 10 { expect confirmation.contains("and {lost.size - 10} more") }
  })
}

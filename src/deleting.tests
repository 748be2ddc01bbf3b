import calls { Edit }
import test_tabs { css }
import server/scenarios { TestClient }
import ./account { joined, signed_in }
import ./duplicates { merges }
import ./main { play }
import ./replies { replies_to }
import ./review { teaches }
import ./search { finds }
import ./threads { asks, sees }

pub fn deletes(member: TestClient, id: Int) {
  member.send(Server.deleting.delete_thread(sees(member, id)))
}

test "a deleted thread leaves the search, and its id isn't used again" with scenarios, test_tabs {
  play(() => {
    ann = joined("ann")
    tab = ann.open_tab("/threads/{asks(ann, "Printer")}")
    tab.click("Delete thread")
    tab.click(css("dialog button", text: "Delete"))
    expect tab.address() == "/threads" and tab.is_visible("Nobody has asked anything yet.")
    expect finds(ann, "printer").is_empty() and asks(ann, "Mouse") == 2
    expect ann.send(Server.replies.add(1, "Too late")) fails e and e.kind is :not_found
  })
}

test "once a thread has a reply, only a moderator can delete it" with scenarios {
  play(() => {
    (ann, bo, mo) = (joined("ann"), joined("bo"), signed_in("admin"))
    id = asks(ann, "Printer")
    expect deletes(bo, id) fails e and e.kind is :forbidden

    unreplied = sees(mo, id)
    _ = replies_to(bo, id, "Kick it.")
    expect not ann.send(Server.threads.question(id)).may_delete
    expect deletes(ann, id) fails e and e.message.contains("only a moderator")
    expect mo.send(Server.deleting.delete_thread(unreplied)) fails e
      and e.code == "changed_elsewhere"
    deletes(mo, id)
  })
}

test "a reply that the moderator hasn't seen isn't deleted with its thread" with scenarios {
  play(() => {
    (ann, bo, mo) = (joined("ann"), joined("bo"), signed_in("admin"))
    spam = replies_to(ann, asks(ann, "Printer"), "Cheap watches")
    seen = sees(mo, 1)
    ann.send(Server.replies.delete(Seen.of(spam)))
    _ = replies_to(bo, 1, "Restart the spooler.")
    expect mo.send(Server.deleting.delete_thread(seen)) fails e and e.code == "changed_elsewhere"
  })
}

type Change = reply | edit_details | reword | teach | gain_duplicate | become_duplicate

test "a thread is only deleted as the moderator last saw it" with scenarios {
  set_time_limit(2m)
  play(() => {
    (ann, mo) = (joined("ann"), signed_in("admin"))
    (id, other) = (asks(ann, "Printer"), asks(ann, "Copier"))
    first_reply = replies_to(ann, id, "Cheap watches")
    seen = sees(mo, id)
    if each(false, true) { ann.send(Server.replies.delete(Seen.of(first_reply))) }
    match Change.all[each(0..Change.all.size)] {
      :reply => _ = replies_to(ann, id, "Kick it.")
      :edit_details => _ = ann.send(Server.threads.update_details(id, Edit.of("", "It's offline.")))
      :reword => _ = mo.send(Server.threads.reword(id, Edit.of("Printer", "Printer offline")))
      :teach => _ = teaches(ann, mo, id, "No ink")
      :gain_duplicate => merges(mo, other, id)
      :become_duplicate => merges(mo, id, other)
    }

    expect mo.send(Server.deleting.delete_thread(seen)) fails e and e.code == "changed_elsewhere"
    deletes(mo, id)
  })
}

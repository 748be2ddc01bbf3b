import test_tabs { css, open_tab }
import server/scenarios { TestClient, anonymous, checkpoint }
import ./helpers { id_of, invited, join_by_form, mailed_code, signed_in }
import ./main { play }
import ./people
import ./reset

test "an admin invites someone as a moderator, demotes them, and disables them"
    with scenarios, test_tabs {
  play(() => {
    (office, since) = (signed_in("admin").open_tab("/account"), checkpoint())
    office.click("Account menu")
    office.click("People")
    office.type("Their name", "ann")
    office.type("Their email", "ann@example.com")
    office.type("Their role", "moderator")
    office.click("Invite")
    anonymous().send(Server.reset.set_password(mailed_code("ann", since), "a-password"))

    ann = signed_in("ann")
    expect ann.send(Server.people.list()).size == 2
    office.click("Make ann@example.com member")
    expect ann.send(Server.people.list()) fails e and e.kind is :forbidden
    office.click("Disable ann@example.com")
    expect ann.send(Server.people.list()) fails e and e.kind is :signed_out
  })
}

test "a deleted invitation's link is refused, and its address then joins as a member"
    with scenarios, test_tabs {
  play(() => {
    (admin, since) = (signed_in("admin"), checkpoint())
    admin.send(Server.people.invite("di", "di@example.com", :moderator))
    code = mailed_code("di", since)
    office = admin.open_tab("/people")
    expect office.has_text(css("tr", showing: "di@example.com"), "moderator Invited")
    office.click("Delete di@example.com")
    expect not office.screen().contains("di@example.com")

    tab = open_tab("/reset#{code}", browser: "di")
    tab.type("Password", "a-password")
    tab.click("Set password")
    expect tab.is_visible("This link has been used or has expired.")

    tab.visit("/")
    join_by_form(tab, "di")
    expect tab.texts(css(".own-name")) == ["di"] and not tab.is_visible("Review")
    expect admin.send(Server.people.list()).any(it => it.name == "di" and it.role is :member)
  })
}

test "moderators can't give a role, or change their equals or an admin" with scenarios {
  play(() => {
    ((ann, _), _) = (invited("ann", :moderator), invited("bo", :moderator))
    inviting = Server.people.invite("cy", "cy@example.com", :moderator)
    expect ann.send(inviting) fails e and e.kind is :forbidden
    for person in ann.send(Server.people.list()) {
      expect ann.send(Server.people.set_disabled(person.id, true)) fails e and e.kind is :forbidden
    }
  })
}

test "an admin can disable another, even the first, but not themselves" with scenarios {
  play(() => {
    ((ann, ann_id), first) = (invited("ann", :admin), signed_in("admin"))
    ann.send(Server.people.set_disabled(id_of(ann, "admin"), true))
    expect first.send(Server.people.list()) fails e and e.kind is :signed_out
    expect ann.send(Server.people.set_disabled(ann_id, true)) fails e and e.kind is :forbidden
  })
}

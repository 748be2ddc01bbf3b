import calls { Edit }
import server/access_test { Customer }
import server/scenarios { TestClient, anonymous, checkpoint }
import server/two_worlds
import ./clearing { Shown }
import ./helpers { asks, invited, joined, mailed_code, merges, replies_to, signed_in, teaches }
import ./main { play }
import ./people
import ./reset
import ./replies
import ./review
import ./search
import ./wordings
import ./flags
import ./follows
import ./updates
import ./news_mail

// This fails if a user can see or change what's another's, or use what's only for staff. It finds
// each export by itself. What every member is meant to share is listed here.
test "each route keeps users apart" with scenarios {
  set_time_limit(5m)
  access_test.run(play, set_up_users, [
    :shared("/_calls/account/join"),
    :shared("/_calls/reset/*"),
    :shared("/_calls/threads/list"),
    :shared("/_calls/threads/question"),
    :shared("/_calls/search/find"),
    :shared("/_calls/replies/list"),
    :shared("/_calls/replies/add"),
    :shared_input("POST /_calls/wordings/solved", "thread_id"),
    :shared("/_calls/titles/attached"),
    :shared("/_calls/flags/raise"),
    :shared("/_calls/flags/mine"),
    :shared("/_calls/flags/take_back"),
    :shared_input("/_calls/follows/*", "thread_id"),
  ])
}

// The test above lets a `:shared` route send anything. This one plays a scene twice, changing only
// a secret, and fails if any route then sends an outsider something different.
test "only staff can tell what a member's email address is" with scenarios {
  set_time_limit(5m)
  two_worlds.run(play, worlds => {
    (admin, (bo, _)) = (signed_in("admin"), invited("bo"))
    _ = worlds.secretly_either(
      owner: admin,
      outsiders: [bo, anonymous()],
      () => admin.post_call(Server.people.invite("Ann", "ann@example.com", :member)),
      () => admin.post_call(Server.people.invite("Ann", "amy@example.com", :member)),
    )
  })
}

// Signing in is left out, since the test would try that with Ann's own password.
test "a member can't tell the email address of someone who has posted" with scenarios {
  set_time_limit(5m)
  two_worlds.run(play, except: ["POST /_calls/account/sign_in"], worlds => {
    (admin, (bo, _)) = (signed_in("admin"), invited("bo"))
    _ = worlds.secretly_either(
      owner: admin,
      outsiders: [bo, anonymous()],
      () => posts_as_ann(admin, "ann"),
      () => posts_as_ann(admin, "amy"),
    )
  })
}

fn posts_as_ann(admin: TestClient, mailbox: Str) -> scenarios.Reply {
  since = checkpoint()
  admin.send(Server.people.invite("Ann", "{mailbox}@example.com", :member))
  anonymous().send(Server.reset.set_password(mailed_code(mailbox, since), "a-password"))
  ann = signed_in(mailbox)
  ann.post_call(Server.replies.add(asks(ann, "Printer"), "Kick it."))
}

test "a member can't tell an admin's posts from a moderator's, or the role of anyone without posts"
    with scenarios {
  set_time_limit(5m)
  has_posts = each(true, false)
  two_worlds.run(play, worlds => {
    (admin, (bo, _), (mo, mo_id)) = (signed_in("admin"), invited("bo"), invited("mo"))
    id = asks(if has_posts { copy mo } else { copy bo }, "Forum rules")
    _ = replies_to(if has_posts { copy mo } else { copy bo }, id, "Be kind.")
    _ = worlds.secretly_either(
      owner: admin,
      outsiders: [bo, anonymous()],
      () => admin.post_call(Server.people.set_role(mo_id, :moderator)),
      () => admin.post_call(
        Server.people.set_role(mo_id, if has_posts { :admin } else { :member })
      ),
    )
  })
}

// Ann is invited, here and below, since that shows the test how to call `reset.set_password`.
test "no other member can tell that someone has sent a wording" with scenarios {
  set_time_limit(5m)
  two_worlds.run(play, worlds => {
    (ann, bo) = (invited("ann").0, joined("bo"))
    id = asks(ann, "Printer is offline")
    _ = worlds.secretly(
      owner: bo,
      outsiders: [ann, anonymous()],
      () => bo.post_call(Server.wordings.solved(id, "My resignation letter is stuck")),
    )
    _ = ann.send(Server.search.find("My resignation letter is stuck"))
  })
}

// Cy has a flag on the same thread, and the main thread changes meanwhile.
test "no other member can tell that someone has raised a flag" with scenarios {
  set_time_limit(5m)
  two_worlds.run(play, worlds => {
    (ann, bo, cy) = (invited("ann").0, joined("bo"), joined("cy"))
    (printer, ink, paper) = (asks(ann, "Printer"), asks(ann, "No ink"), asks(ann, "No paper"))
    _ = worlds.secretly(
      owner: bo,
      outsiders: [ann, cy, anonymous()],
      () => bo.post_call(Server.flags.raise(ink, printer)),
    )

    cy.send(Server.flags.raise(ink, printer))
    merges(signed_in("admin"), printer, paper)
    _ = ann.send(Server.search.find("Printer ink"))
  })
}

type Secret = following | unfollowing | reading | switching_mail_off

// Ann's thread has replies and becomes a duplicate afterward, which treats its followers apart.
test "nobody else, even an admin, can tell what someone follows or has read" with scenarios {
  set_time_limit(10m)
  secret = Secret.all[each(0..Secret.all.size)]
  two_worlds.run(play, worlds => {
    (admin, ann, bo) = (signed_in("admin"), invited("ann").0, joined("bo"))
    (printer, ink) = (asks(ann, "Printer"), asks(ann, "No ink"))
    if secret is not :following { bo.send(Server.follows.follow(ink)) }
    reply = replies_to(ann, ink, "Still none.")
    _ = worlds.secretly(owner: bo, outsiders: [admin, ann], () => match secret {
      :following => bo.post_call(Server.follows.follow(ink))
      :unfollowing => bo.post_call(Server.follows.unfollow(ink))
      :reading =>
        bo.post_call(Server.updates.mark_read([Shown { thread_id: ink, reply_ids: [reply.id] }]))
      :switching_mail_off => bo.post_call(Server.news_mail.set_on(false))
    })

    _ = replies_to(admin, ink, "Buy some.")
    merges(admin, ink, printer)
  })
}

// List what a lower role may use after `except`, so that a route that's added later is refused too.
const only_for_admins = """
  /_calls/people/* except /_calls/people/list /_calls/people/invite /_calls/people/withdraw
  /_calls/people/set_disabled
  """

// This is called for each of two users, on one server. If the test can't make an export work, it
// prints a line to add here, and a release waits for that.
fn set_up_users(name: Str) -> Customer {
  (user, signed_out, admin) = (joined(name), joined("old-{name}"), signed_in("admin"))
  expect signed_out.post("/_calls/sign_out", "").status() == 204
  ((clerk, _), (leaver, leaver_id)) =
    (invited("clerk-{name}", :moderator), invited("left-{name}", :moderator))
  show_calls(user, admin, name)
  Customer {
    people: [user],
    staff: [copy admin, copy clerk],  // They may see every user's data.
    staff_only: [
      "/_calls/people/*", "/_calls/threads/reword", "/_calls/review/*", "/_calls/misses/*",
      "/_calls/flags/waiting", "/_calls/flags/dismiss", "/_calls/duplicates/*",
    ],
    refused: [(signed_out, "/_calls/account/my_name"), (clerk, only_for_admins)],
    leavers: [(leaver, admin.new_call(Server.people.set_disabled(leaver_id, true)))],
  }
}

// The test can't make up a call whose arguments have to agree, so this shows it those.
fn show_calls(user: TestClient, admin: TestClient, name: Str) {
  id = asks(user, "Printer of {name}")
  reply = replies_to(user, id, "Kick it.")
  _ = user.send(Server.replies.update(id, reply.id, Edit.of(reply.text, "Pat it.")))
  _ = replies_to(admin, asks(user, "Scanner of {name}"), "Kick it, {name}.")
  merges(admin, asks(user, "Copier of {name}"), id)
  admin.send(Server.review.reconsider(teaches(user, admin, id, "No ink for {name}")))
}

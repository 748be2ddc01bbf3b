import calls { Edit, Seen }
import random
import test_tabs
import server/scenarios {
  Checkpoint, TestClient, becomes_true, checkpoint, kill, last_as_reply, set_peer, start, wait,
}
import ./account
import ./helpers {
  asks, chooses, invited, joined, mails_to, merges, opens, posts, reopens, replies_to, signed_in,
  unchooses,
}
import ./main { play }
import ./people

const one: Text = "1 thread that you follow has news"
const two: Text = "2 threads that you follow have news"

// Bo replied to both of Ann's questions at `since`, which is on a Monday at about 10:00.
data Monday { ann: TestClient, ann_id: Text, bo: TestClient, since: Checkpoint }

fn monday() -> Monday {
  ((ann, ann_id), bo) = (invited("ann"), joined("bo"))
  _ = bo.send(Server.account.rename(Edit.of("bo", "Bodhisattva")))
  ids = [asks(ann, "Printer is offline"), asks(ann, "Mouse is slow")]
  wait(1h)
  since = checkpoint()
  for id in ids { posts(bo, id) }
  Monday { ann, ann_id, bo, since }
}

fn Monday.mails_after(self, time: Duration) -> List<Text> {
  wait(time - Duration.from_ms(checkpoint().at - @since.at))
  mails_to("ann", @since)
}

test "news is mailed once, after an hour, with nothing from the posts" with scenarios {
  set_time_limit(2m)
  play(() => {
    day = monday()
    expect day.mails_after(59m).is_empty() and day.mails_after(70m) == [two]
    expect last_as_reply(day.since.outgoing_calls("MAIL")).body.lines() == [
      "2 threads that you follow have news:",
      "https://app.example/updates",
      "",
      "To stop these emails, turn them off under Your account:",
      "https://app.example/account",
    ]

    for text in ["Printer", "Mouse", "Bodhisattva", "Kick it."] {
      expect day.since.places_reached(text).is_empty()
    }

    expect day.mails_after(24h * 5) == [two] and mails_to("bo", day.since).is_empty()
  })
}

test "later news waits until a day has passed, even through a restart" with scenarios {
  set_time_limit(2m)
  play(() => {
    day = monday()
    expect day.mails_after(2h) == [two]
    posts(day.bo, 1)
    expect day.mails_after(14h) == [two]
    if each(false, true) {
      kill()
      start([])
    }

    expect day.mails_after(24h + 59m) == [two] and day.mails_after(25h + 10m) == [two, two]
    expect day.mails_after(24h * 4) == [two, two]
  })
}

type Reason = has_read | turned_off | disabled

test "there's no mail for what's been read, with the switch off, or for a disabled account"
    with scenarios, test_tabs {
  set_time_limit(2m)
  play(() => {
    (day, reason) = (monday(), Reason.all[each(0..3)])
    switch: Text = "Email me when threads that I follow have news"
    tab = day.ann.open_tab("/account")
    expect tab.is_checked(switch)
    wait(29m)
    match reason {
      :has_read => for id in [1, 2] { opens(day.ann, "/threads/{id}") }
      :turned_off => {
        tab.click(switch)
        tab.reload()
        expect not tab.is_checked(switch)
      }
      :disabled => signed_in("admin").send(Server.people.set_disabled(day.ann_id, true))
    }

    tab.close()
    expect day.mails_after(24h * 3).is_empty()

    // What no mail has counted is still due once the reason has gone.
    match reason {
      :has_read => return
      :turned_off => day.ann.send(Server.news_mail.set_on(true))
      :disabled => signed_in("admin").send(Server.people.set_disabled(day.ann_id, false))
    }

    expect becomes_true(1m, () => mails_to("ann", day.since) == [two])
  })
}

test "the hour runs from the oldest news that's left, and a mail counts younger news too"
    with scenarios, test_tabs {
  set_time_limit(2m)
  play(() => {
    day = monday()
    wait(30m)
    for id in [1, 2] { opens(day.ann, "/threads/{id}") }
    posts(day.bo, 1)
    wait(50m)
    posts(day.bo, 2)
    expect day.mails_after(89m).is_empty() and day.mails_after(100m) == [two]
    expect day.mails_after(24h * 3) == [two]
  })
}

test "a chosen answer or an attachment is mailed too, unless it's undone" with scenarios {
  set_time_limit(2m)
  play(() => {
    (ann, mo) = (joined("ann"), signed_in("admin"))
    (id, other_id) = (asks(ann, "Printer"), asks(ann, "Copier"))
    reply = replies_to(ann, id, "Fixed it.")
    (since, is_answer, is_undone) = (checkpoint(), each(true, false), each(true, false))
    if is_answer { chooses(mo, reply) } else { merges(mo, id, other_id) }

    wait(59m)
    if is_undone {
      unchooses(mo, reply)
      reopens(mo, id)
    }

    expect mails_to("ann", since).is_empty()
    wait(24h * 3)
    expect mails_to("ann", since) == if is_undone { [] } else { [one] }
  })
}

test "a mail that fails is tried again, as things then stand, and holds up no post"
    with scenarios, test_tabs {
  set_time_limit(5m)
  play(() => {
    day = monday()
    set_peer("smtp", each(:down, :stall, :status(451), :status(554)))
    wait(61m)
    before_posting = checkpoint()
    posts(day.bo, 1)
    expect checkpoint().at - before_posting.at < 100
    wait(2h)
    opens(day.ann, "/threads/2")

    set_peer("smtp", :ok)
    since = checkpoint()
    expect becomes_true(12m, () => mails_to("ann", since) == [one])
    wait(24h * 2)
    expect mails_to("ann", since) == [one]
  })
}

// How many mails the relay has refused with this code, as the server's log tells.
fn refusals(since: Checkpoint, code: Int) -> Int {
  since.log_lines().count(line => line.contains("({code} at recipients)"))
}

test "an address that's refused for good is tried once a day, whatever happens meanwhile"
    with scenarios {
  set_time_limit(5m)
  play(() => {
    day = monday()
    set_peer("smtp", :status(550))
    expect day.mails_after(59m).is_empty() and refusals(day.since, 550) == 0
    expect day.mails_after(5h).is_empty() and refusals(day.since, 550) == 1
    posts(day.bo, 1)
    wait(1h)
    kill()
    start([])
    expect day.mails_after(24h + 59m).is_empty() and refusals(day.since, 550) == 1
    expect day.mails_after(25h + 10m).is_empty() and refusals(day.since, 550) == 2

    expect day.mails_after(26h).is_empty()
    set_peer("smtp", :ok)
    expect day.mails_after(48h + 59m).is_empty() and day.mails_after(49h + 20m) == [two]
    expect day.mails_after(24h * 5) == [two] and refusals(day.since, 550) == 2
  })
}

fn take_step(day: Monday, admin: TestClient, edit rng: random.Rng) {
  match rng.below(6) {
    0 => for is_on in [false, true] { day.ann.send(Server.news_mail.set_on(is_on)) }
    1 => {
      for is_disabled in [true, false] {
        admin.send(Server.people.set_disabled(day.ann_id, is_disabled))
      }
    }
    2 => {
      kill()
      start([])
    }
    3 => for id in [1, 2] { opens(day.ann, "/threads/{id}") }
    else => {}
  }

  posts(day.bo, 1 + rng.below(2))
}

test "nothing that anyone does has a refused address tried sooner, or holds up others' mail"
    with scenarios, test_tabs {
  set_time_limit(5m)
  play(() => {
    (day, admin, code) = (monday(), signed_in("admin"), each(550, 551, 552, 553))
    var rng = random.new(code)
    set_peer("smtp", :status(code))
    expect day.mails_after(70m).is_empty()
    for _ in 0..15 {
      take_step(Monday { ..day, ann: signed_in("ann") }, admin, edit rng)
      wait(90m)
      expect refusals(day.since, code) == 1
    }

    set_peer("smtp", :ok)
    posts(signed_in("ann"), 1)
    expect day.mails_after(24h + 59m).is_empty() and mails_to("bo", day.since).size == 1
    expect day.mails_after(25h + 10m).size == 1
  })
}

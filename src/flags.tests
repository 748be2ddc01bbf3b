import test_tabs { css }
import server/scenarios
import ./helpers { asks, cast, deletes, finds, joined, merges, signed_in }
import ./main { play }

test "flags change nothing until a moderator attaches the duplicate" with scenarios, test_tabs {
  play(() => {
    (ann, bo) = (joined("ann"), joined("bo"))
    (sleep, lid) = (asks(ann, "Laptop won't wake"), asks(ann, "Black screen"))
    tab = bo.open_tab("/threads/{lid}")
    tab.click("Flag as a duplicate")
    tab.type("Find the main thread", "laptop")
    tab.click(css("[role=option]"))
    tab.click("Tell the moderators")
    expect tab.texts(css(".own-flag a")) == ["Laptop won't wake"]
    ann.send(Server.flags.raise(lid, sleep))
    expect finds(ann, "black screen") == [(lid, 2)]

    office = signed_in("admin").open_tab("/review")
    expect office.texts(css("nav .badge")) == ["1"] and office.is_visible("Flagged by ann, bo")
    office.click("Attach Black screen")
    expect finds(ann, "black screen") == [(sleep, 2)] and office.count(css("#flags li")) == 0
  })
}

test "a flag is taken back, and a duplicate that's attached anyway is marked for its asker"
    with scenarios, test_tabs {
  play(() => {
    (ann, bo, _, mo) = cast()
    (wifi, internet) = (asks(ann, "Wifi drops"), asks(ann, "Internet cuts out"))
    bo.send(Server.flags.raise(internet, wifi))
    office = mo.open_tab("/review")
    expect office.texts(css("#flags li a")) == ["Internet cuts out", "Wifi drops"]

    tab = bo.open_tab("/threads/{internet}")
    expect not tab.is_visible("Flag as a duplicate")
    tab.click("Take that back")
    office.reload()
    expect tab.is_visible("Flag as a duplicate") and office.count(css("#flags li")) == 0

    merges(mo, internet, wifi)
    own = ann.open_tab("/threads")
    own.click("Asked by you")
    expect own.texts(css(".thread-title")) == ["Internet cuts out", "Wifi drops"]
    expect own.texts(css(".threads > li:nth-child(1) .badge")) == ["Asked before"]
    expect own.count(css(".threads > li:nth-child(2) .badge")) == 0
  })
}

test "a flag goes once there's nothing left to decide" with scenarios {
  play(() => {
    (ann, mo) = (joined("ann"), signed_in("admin"))
    (one, two) = (asks(ann, "One"), asks(ann, "Two"))
    bo = joined("bo")
    bo.send(Server.flags.raise(two, one))
    match each(0..5) {
      0 => bo.send(Server.flags.take_back(two))
      1 => mo.send(Server.flags.dismiss(two, one))
      2 => merges(mo, one, two)
      3 => deletes(ann, one)
      else => deletes(ann, two)
    }

    expect mo.send(Server.flags.waiting()).is_empty()
  })
}

test "dismissing one pair leaves the thread's other flags" with scenarios, test_tabs {
  play(() => {
    (ann, bo) = (joined("ann"), joined("bo"))
    (one, two, three) = (asks(ann, "One"), asks(ann, "Two"), asks(ann, "Three"))
    ann.send(Server.flags.raise(three, one))
    bo.send(Server.flags.raise(three, two))
    expect bo.send(Server.flags.dismiss(three, one)) fails e and e.kind is :forbidden
    office = signed_in("admin").open_tab("/review")
    office.click("Keep Three apart from One")
    expect office.texts(css("#flags a")) == ["Three", "Two"]
  })
}

test "a long queue shows the flags on its oldest threads, and says how many more there are"
    with scenarios, test_tabs {
  play(() => {
    bo = joined("bo")
    main_id = asks(bo, "Printer")
    for number in 1..=22 {
      bo.send(Server.flags.raise(asks(bo, "Error {number}"), main_id))
    }

    office = signed_in("admin").open_tab("/review")
    expect office.texts(css("#flags q")) == List.filled_by(20, i => "Error {i + 1}")
    expect office.is_visible("2 more will come up as you go.")
    office.click("Keep Error 1 apart from Printer")
    expect office.texts(css("#flags q")) == List.filled_by(20, i => "Error {i + 2}")
  })
}

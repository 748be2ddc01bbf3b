import test_tabs { BrowserTab, css }
import server/scenarios { wait }
import ./helpers { asks, joined, merges, newest_proposal, replies_to, signed_in, solves, teaches }
import ./main { play }
import ./review

fn column(tab: BrowserTab, number: Int) -> List<Text> {
  tab.texts(css("tbody tr > :nth-child({number})"))
}

test "the report counts each person once, and puts the most missed thread first"
    with scenarios, test_tabs {
  play(() => {
    (ann, bo, cy, mo) = (joined("ann"), joined("bo"), joined("cy"), signed_in("admin"))
    (mouse, printer, screen) = (asks(mo, "Mouse"), asks(mo, "Printer"), asks(mo, "Screen"))

    // Bo misses the mouse four times over, and the others find it.
    for text in ["Pointer", "Cursor", "Arrow"] { _ = solves(bo, mouse, text) }
    merges(mo, asks(bo, "Clicks"), mouse)
    for member in [copy ann, copy bo, copy cy] { _ = solves(member, mouse, "Slow mouse") }

    // Ann and Bo each miss the printer once, and Cy then finds it by Ann's words.
    _ = teaches(ann, mo, printer, "No ink")
    merges(mo, asks(bo, "Blank pages"), printer)
    _ = (solves(cy, printer, "Out of ink"), solves(cy, screen, "Dim screen"))

    tab = mo.open_tab("/hard-to-find")
    expect column(tab, 1) == ["Printer", "Mouse"]
    expect column(tab, 2) == ["2", "1"] and column(tab, 3) == ["1", "2"]
    expect column(tab, 4) == ["1", "1"] and column(tab, 5) == ["1", "3"]
    expect column(tab, 6) == ["2", "1"]
    expect tab.count(css("meter[max='2']")) == 2 and tab.count(css("meter[value='1']")) == 1
    expect bo.send(Server.misses.hard_to_find(:ever)) fails e and e.kind is :forbidden
  })
}

test "an earlier question, a double post and a declined wording aren't misses" with scenarios {
  play(() => {
    (ann, bo, mo) = (joined("ann"), joined("bo"), signed_in("admin"))
    (earlier, main, double) = (asks(bo, "No ink"), asks(ann, "Printer"), asks(ann, "Printer"))
    for id in [earlier, double] { merges(mo, id, main) }
    _ = solves(bo, main, "Cheap watches")
    mo.send(Server.review.decline(newest_proposal(mo)))
    expect mo.send(Server.misses.hard_to_find(:ever)).is_empty()
  })
}

test "a miss is dated by when the question was asked" with scenarios, test_tabs {
  play(() => {
    (main, duplicate) = (asks(joined("ann"), "Printer"), asks(joined("bo"), "No ink"))
    wait(24h * 8)
    mo = signed_in("admin")
    _ = replies_to(mo, duplicate, "This has come up before.")
    merges(mo, duplicate, main)
    tab = mo.open_tab("/hard-to-find")
    expect tab.is_visible("Printer")
    tab.click("7 days")
    expect not tab.is_visible("Printer")

    _ = solves(joined("cy"), main, "Blank pages")
    wait(2h)
    tab.click("All time")
    expect column(tab, 2) == ["2"] and column(tab, 7) == ["2 hours ago"]
  })
}

expect is_within(:week, 168h) and not is_within(:week, 168h + 1ms)
expect is_within(:month, 720h) and not is_within(:month, 721h) and is_within(:ever, 99_999h)

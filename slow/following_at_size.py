#!/usr/bin/env python3
"""Times the built server with 1,000 followers of one thread, and with one follower of 5,000,
which then become duplicates of one thread.

    stet build && PROGRAM=tmp/main slow/following_at_size.py
"""
import statistics, time
from forum import PASSWORD, Person, join_all, serve


def timed(what, most_ms, work, times=1):
    taken = []
    for _ in range(times):
        start = time.perf_counter()
        result = work()
        taken.append((time.perf_counter() - start) * 1000)
    print(f"{what}: {statistics.median(taken):.1f} ms, and at worst {max(taken):.1f}", flush=True)
    assert statistics.median(taken) < most_ms, what
    return result


def measure(log_path):
    admin = Person(0)
    admin.call("account/sign_in", email="admin@example.com", password=PASSWORD)
    people = join_all(1000, log_path)
    ann = people[0]

    def ask():
        return admin.call("threads/ask", title="Printer is offline", details="x" * 10_000)

    def reply(thread_id, size=10_000):
        return admin.call("replies/add", thread_id=thread_id, text="x" * size)

    busy, quiet = ask(), ask()
    for person in people:
        person.call("follows/follow", thread_id=busy)
    timed("A reply with no followers", 50, lambda: reply(quiet), 20)
    timed("The first reply with 1,000 followers", 250, lambda: reply(busy))
    timed("999 more", 50, lambda: reply(busy), 999)

    # Reading just the last page leaves the most to remember.
    last_page = ann.call("replies/list", thread_id=busy, page=20)["replies"]
    shown = {"thread_id": busy, "reply_ids": [it["reply"]["id"] for it in last_page]}
    readers = iter(people)
    timed("Reading the last page", 50, lambda: next(readers).call("updates/mark_read", screen=[shown]), 1000)
    timed("A reply after they all have", 50, lambda: reply(busy), 20)
    timed("Showing a page", 50, lambda: ann.call("replies/list", thread_id=busy, page=19), 20)
    assert ann.call("updates/list", page=1)["updates"][0]["new_replies"] == 970

    followed = [ask() for _ in range(5000)]
    for thread_id in followed:
        ann.call("follows/follow", thread_id=thread_id)
        reply(thread_id, 100)
    assert timed("The navigation with 5,000 threads", 10, lambda: ann.call("updates/count"), 20) == 5001
    rows = timed("Updates", 150, lambda: ann.call("updates/list", page=1), 20)["updates"]
    timed("Marking its rows read", 100, lambda: ann.call("updates/mark_read", screen=[it["shown"] for it in rows]))
    assert ann.call("updates/count") == 4981

    link = {"id": busy, "title": "Printer is offline"}
    timed("Attaching the busy thread", 500, lambda: admin.call("duplicates/attach", duplicate=link, main_id=quiet))

    for thread_id in followed:
        admin.call("duplicates/attach", duplicate=link | {"id": thread_id}, main_id=quiet)
    assert ann.call("updates/count") == 5001
    question = timed("Showing a thread with 5,001 duplicates", 50, lambda: ann.call("threads/question", id=quiet), 20)
    listed = question["news_of_duplicates"]
    timed("Clearing them", 500, lambda: ann.call("updates/mark_read", screen=[{"thread_id": quiet, "duplicates": listed}]))
    # Those with unread replies are left.
    assert ann.call("updates/count") == 4981 and ann.call("threads/question", id=quiet).get("news_of_duplicates") is None
    flood = [{"thread_id": quiet, "duplicates": listed | {"thread_ids": [busy] * 30_000 + followed}}] * 16
    timed("A call that repeats them to fill its 2 MB", 500, lambda: ann.call("updates/mark_read", screen=flood))

    outline = admin.call("threads/question", id=busy)["outline"]
    timed("Deleting it", 500, lambda: admin.call("deleting/delete_thread", seen=outline))
    assert people[1].call("updates/count") == 0 and people[1].call("follows/is_following", thread_id=quiet)


serve(measure)

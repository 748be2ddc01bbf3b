#!/usr/bin/env python3
"""Times the built server with 1,000 followers of one thread, and with one follower of 5,000,
which then become duplicates of one thread.

    stet build && PROGRAM=tmp/main slow/following_at_size.py
"""
import http.client, json, os, re, statistics, subprocess, tempfile, time, uuid

PORT = int(os.environ.get("PORT", 8197))
PASSWORD = "a-long-password"


class Person:
    """Each has a loopback address of their own, since joining is limited for each address."""

    def __init__(self, number):
        self.address = (f"127.{number // 250}.{number % 250}.1", 0)
        self.headers = {"content-type": "application/json"}

    def post(self, name, /, **arguments):
        connection = http.client.HTTPConnection("127.0.0.1", PORT, 60, self.address)
        headers = self.headers | {"idempotency-key": str(uuid.uuid4())}
        connection.request("POST", f"/_calls/{name}", json.dumps(arguments), headers)
        reply = connection.getresponse()
        cookies = [it.split(";")[0] for it in reply.headers.get_all("set-cookie", [])]
        if cookies:
            self.headers["cookie"] = "; ".join(cookies)
        return reply.status, reply.read()

    def call(self, name, /, **arguments):
        status, body = self.post(name, **arguments)
        assert status == 200, (name, status, body)
        return json.loads(body)


def wait_for(find):
    for _ in range(3000):
        try:
            if found := find():
                return found
        except OSError:
            pass
        time.sleep(0.01)
    raise TimeoutError


def join_all(count, log_path):
    people = [Person(number) for number in range(1, count + 1)]
    forms = [dict(name="Member", email=f"m{i}@example.com", password=PASSWORD) for i in range(count)]
    for first in range(0, count, 50):
        batch = list(zip(people, forms))[first:first + 50]
        for person, form in batch:
            person.post("account/join", **form)
        for person, form in batch:
            pattern = re.escape(f'"{form["email"]}"') + r".*\n.* mail:   (\S+)\n"
            code = wait_for(lambda: re.search(pattern, open(log_path).read()))[1]
            person.call("account/join", **form, code=code)
    return people


def timed(what, most_ms, work, times=1):
    taken = []
    for _ in range(times):
        start = time.perf_counter()
        result = work()
        taken.append((time.perf_counter() - start) * 1000)
    print(f"{what}: {statistics.median(taken):.1f} ms, and at worst {max(taken):.1f}", flush=True)
    assert statistics.median(taken) < most_ms, what
    return result


def measure(log_path):
    admin = Person(0)
    admin.call("account/sign_in", email="admin@example.com", password=PASSWORD)
    people = join_all(1000, log_path)
    ann = people[0]

    def ask():
        return admin.call("threads/ask", title="Printer is offline", details="x" * 10_000)

    def reply(thread_id, size=10_000):
        return admin.call("replies/add", thread_id=thread_id, text="x" * size)

    busy, quiet = ask(), ask()
    for person in people:
        person.call("follows/follow", thread_id=busy)
    timed("A reply with no followers", 50, lambda: reply(quiet), 20)
    timed("The first reply with 1,000 followers", 250, lambda: reply(busy))
    timed("999 more", 50, lambda: reply(busy), 999)

    # Reading just the last page leaves the most to remember.
    last_page = ann.call("replies/list", thread_id=busy, page=20)["replies"]
    shown = {"thread_id": busy, "reply_ids": [it["reply"]["id"] for it in last_page]}
    readers = iter(people)
    timed("Reading the last page", 50, lambda: next(readers).call("updates/mark_read", screen=[shown]), 1000)
    timed("A reply after they all have", 50, lambda: reply(busy), 20)
    timed("Showing a page", 50, lambda: ann.call("replies/list", thread_id=busy, page=19), 20)
    assert ann.call("updates/list", page=1)["updates"][0]["new_replies"] == 970

    followed = [ask() for _ in range(5000)]
    for thread_id in followed:
        ann.call("follows/follow", thread_id=thread_id)
        reply(thread_id, 100)
    assert timed("The navigation with 5,000 threads", 10, lambda: ann.call("updates/count"), 20) == 5001
    rows = timed("Updates", 150, lambda: ann.call("updates/list", page=1), 20)["updates"]
    timed("Marking its rows read", 100, lambda: ann.call("updates/mark_read", screen=[it["shown"] for it in rows]))
    assert ann.call("updates/count") == 4981

    link = {"id": busy, "title": "Printer is offline"}
    timed("Attaching the busy thread", 500, lambda: admin.call("duplicates/attach", duplicate=link, main_id=quiet))

    for thread_id in followed:
        admin.call("duplicates/attach", duplicate=link | {"id": thread_id}, main_id=quiet)
    assert ann.call("updates/count") == 5001
    question = timed("Showing a thread with 5,001 duplicates", 50, lambda: ann.call("threads/question", id=quiet), 20)
    listed = question["news_of_duplicates"]
    timed("Clearing them", 500, lambda: ann.call("updates/mark_read", screen=[{"thread_id": quiet, "duplicates": listed}]))
    # Those with unread replies are left.
    assert ann.call("updates/count") == 4981 and ann.call("threads/question", id=quiet).get("news_of_duplicates") is None
    flood = [{"thread_id": quiet, "duplicates": listed | {"thread_ids": [busy] * 30_000 + followed}}] * 16
    timed("A call that repeats them to fill its 2 MB", 500, lambda: ann.call("updates/mark_read", screen=flood))

    outline = admin.call("threads/question", id=busy)["outline"]
    timed("Deleting it", 500, lambda: admin.call("deleting/delete_thread", seen=outline))
    assert people[1].call("updates/count") == 0 and people[1].call("follows/is_following", thread_id=quiet)


with tempfile.TemporaryDirectory() as folder, open(f"{folder}/log", "w") as log:
    settings = dict(PORT=str(PORT), DATA=f"{folder}/data", SMTP="log")
    settings |= dict(ADMIN_EMAIL="admin@example.com", ADMIN_PASSWORD=PASSWORD)
    server = subprocess.Popen([os.environ["PROGRAM"]], env=os.environ | settings, stdout=log, stderr=log)
    try:
        wait_for(lambda: Person(0).post("account/my_name"))
        measure(log.name)
    except Exception:
        print(open(log.name).read()[-2000:])
        raise
    finally:
        server.terminate()
        server.wait()

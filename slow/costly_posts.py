#!/usr/bin/env python3
"""Times a thread's page in Chromium, when its question and 50 replies are made to be slow to draw.

    stet build && PROGRAM=tmp/main slow/costly_posts.py [PART OF A NAME…]
"""
import json, os, subprocess, sys, tempfile, time
from forum import PASSWORD, PORT, Person, serve

ACCENT = "\u0301"


def fill(unit, size, start=""):
    return start + unit * ((size - len(start)) // len(unit))


def every(first, step, size):
    return "".join(chr(first + i * step) for i in range(size))


def twelve_blocks(unit, size):
    return (fill(unit, size // 12 - 6, "```js\nx") + "x\n```\n") * 12


def of_size(size):
    return {
        "prose": fill("printer offline ", size),
        "code blocks": fill("```\nx\n```\n", size),
        "empty code blocks": fill("```x\n```\n", size),
        "accents": fill(ACCENT, size, "x"),
        "directions": fill("aא", size),
        "links": fill("http://a ", size),
        "lines": fill("x\n", size),
        "lines of code": fill("x\n", size, "```js\n"),
        "blank lines of code": fill("\n", size - 1, "```js\nx") + "x",
        "lines in twelve code blocks": twelve_blocks("\n", size),
        "invisible code": twelve_blocks("x\u200b", size),
        "invisible language of code": fill("x\u200b", size - 2, "```") + "\nx",
        "colored code": fill("1+" * 20 + "\n", size, "```js\n"),
        "directions in code": fill("1א" * 5 + "''\n", size, "```js\n"),
        "accents in code": fill(ACCENT, size, "```js\nx"),
        "mixed accents": fill("\u0301\u0316\u0489\u0e49", size, "x"),
        "small piles": fill("x" + ACCENT * 7, size),
        "joined emoji": fill("👩\u200d", size),
        "emoji and letters": fill("a🔥", size),
        "overrides": fill("\u202ea\u202dא", size),
        "isolates": fill("\u2067a", size),
        "Arabic": fill("لا", size),
        "ligatures": fill("﷽", size),
        "Devanagari": fill("क्", size),
        "scripts in turn": fill("aж中กक", size),
        "every script": every(0x100, 5, size),
        "rare scripts": every(0x10000, 11, size),
        "a few directions": fill("x\n", size, "aא" * 200),
        "tabs": fill("x\t", size),
        "soft hyphens": fill("x\u00ad", size),
    }


POSTS = {f"{name}, {size}": text for size in [10_000, 2_000] for name, text in of_size(size).items()}

# The most formatting that's drawn without pressing Show all, or while it's far from the screen.
BLOCKS = "a\n```js\n1\n```\n" * 18
POSTS |= {
    "the most links": "http://a " * 200,
    "the most lines of code": "```js\n" + "1+1+1+1+1\n" * 190,
    "the most colored blocks": BLOCKS.replace("1", "1+" * 48),
    "the most lines of code drawn at once": "```js\n" + "1+1+1+1+1+1+1+1+1+1+\n" * 90,
    "the most that keeps its code blocks": "a\n```js\n1\n```\n" * 181,
}
HALF = BLOCKS[:len(BLOCKS) // 2]
POSTS |= {f"{name}, after the most blocks": HALF + text for name, text in of_size(2_000 - len(HALF)).items() if "code" not in name}


class Browser:
    """Chromium, driven over its debugging pipe."""

    def __init__(self, folder):
        flags = f"--headless --no-sandbox --remote-debugging-pipe --window-size=1280,900 --user-data-dir={folder}"
        command = f"exec {os.environ.get('CHROME_PATH', 'chromium')} {flags} 3<&0 4>&1 >/dev/null 2>&1"
        self.process = subprocess.Popen(command, shell=True, stdin=subprocess.PIPE, stdout=subprocess.PIPE)
        self.unread, self.last_id, self.session = b"", 0, {}

    def send(self, method, **params):
        self.last_id += 1
        self.process.stdin.write(json.dumps(dict(id=self.last_id, method=method, params=params) | self.session).encode() + b"\0")
        self.process.stdin.flush()
        while True:
            while b"\0" not in self.unread:
                self.unread += self.process.stdout.read1() or sys.exit("Chromium has stopped")
            line, self.unread = self.unread.split(b"\0", 1)
            if (message := json.loads(line)).get("id") == self.last_id:
                return message["result"]

    def new_tab(self, cookies):
        """It shares no cache with the last one."""
        self.session = {}
        for context in self.send("Target.getBrowserContexts")["browserContextIds"]:
            self.send("Target.disposeBrowserContext", browserContextId=context)
        context = self.send("Target.createBrowserContext")
        target = self.send("Target.createTarget", url="about:blank", **context)
        self.session = self.send("Target.attachToTarget", flatten=True, **target)
        for cookie in cookies.split("; "):
            name, value = cookie.split("=", 1)
            self.send("Network.setCookie", name=name, value=value, url=f"http://127.0.0.1:{PORT}", secure=name.startswith("__"))

    def run(self, script):
        result = self.send("Runtime.evaluate", expression=script, awaitPromise=True)
        assert "exceptionDetails" not in result, result
        return result["result"].get("value")

    def seconds_until(self, condition, step):
        """From the start of `step` until `condition` holds, and frames have stopped being late."""
        start = time.perf_counter()
        step()
        while not self.run(f"!!({condition})"):
            assert time.perf_counter() - start < 300, condition
            time.sleep(0.01)
        settled_at = now = time.perf_counter()
        while now < settled_at + 0.5:
            self.run("new Promise(requestAnimationFrame)")
            before, now = now, time.perf_counter()
            if now - before > 0.1:
                settled_at = now
        return settled_at - start


def button(label):
    return f"[...document.querySelectorAll('.reply button')].findLast(it => it.textContent == '{label}')"


def time_page(browser, admin, text):
    thread_id = admin.call("threads/ask", title="Printer is offline", details=text)
    for _ in range(50):
        admin.call("replies/add", thread_id=thread_id, text=text)

    def click(target):
        return lambda: browser.run(f"(it => (it?.scrollIntoView(), it?.click()))({target})")

    browser.new_tab(admin.headers["cookie"])
    address = f"http://127.0.0.1:{PORT}/threads/{thread_id}"
    return (
        browser.seconds_until("document.querySelectorAll('.reply').length == 50", lambda: browser.send("Page.navigate", url=address)),
        browser.seconds_until("true", click(button("Show all"))),
        browser.seconds_until("document.querySelector('dialog[open]')", click(button("Delete reply"))),
    )


def measure(_log_path):
    admin, too_slow = Person(0), []
    admin.call("account/sign_in", email="admin@example.com", password=PASSWORD)
    with tempfile.TemporaryDirectory(ignore_cleanup_errors=True) as folder:
        browser = Browser(folder)
        try:
            for name, text in POSTS.items():
                if any(part in name for part in sys.argv[1:] or [""]):
                    page, unfolding, dialog = time_page(browser, admin, text)
                    print(f"{name:42} page {page:.2f} s, Show all {unfolding:.2f} s, dialog {dialog:.2f} s", flush=True)
                    if page > 2 or unfolding > 2 or dialog > 1:
                        too_slow.append(name)
        finally:
            browser.process.terminate()
            browser.process.wait()
    if too_slow:
        sys.exit(f"Too slow: {too_slow}")


serve(measure)

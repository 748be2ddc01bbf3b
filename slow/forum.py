"""Runs the built server, and calls it as people would."""
import http.client, json, os, re, subprocess, tempfile, time, uuid

PORT = int(os.environ.get("PORT", 8197))
PASSWORD = "a-long-password"


class Person:
    """Each has a loopback address of their own, since joining is limited for each address."""

    def __init__(self, number):
        self.address = (f"127.{number // 250}.{number % 250}.1", 0)
        self.headers = {"content-type": "application/json"}

    def post(self, name, /, **arguments):
        connection = http.client.HTTPConnection("127.0.0.1", PORT, 60, self.address)
        headers = self.headers | {"idempotency-key": str(uuid.uuid4())}
        connection.request("POST", f"/_calls/{name}", json.dumps(arguments), headers)
        reply = connection.getresponse()
        cookies = [it.split(";")[0] for it in reply.headers.get_all("set-cookie", [])]
        if cookies:
            self.headers["cookie"] = "; ".join(cookies)
        return reply.status, reply.read()

    def call(self, name, /, **arguments):
        status, body = self.post(name, **arguments)
        assert status == 200, (name, status, body)
        return json.loads(body)


def wait_for(find):
    for _ in range(3000):
        try:
            if found := find():
                return found
        except OSError:
            pass
        time.sleep(0.01)
    raise TimeoutError


def join_all(count, log_path):
    people = [Person(number) for number in range(1, count + 1)]
    forms = [dict(name="Member", email=f"m{i}@example.com", password=PASSWORD) for i in range(count)]
    for first in range(0, count, 50):
        batch = list(zip(people, forms))[first:first + 50]
        for person, form in batch:
            person.post("account/join", **form)
        for person, form in batch:
            pattern = re.escape(f'"{form["email"]}"') + r".*\n.* mail:   (\S+)\n"
            code = wait_for(lambda: re.search(pattern, open(log_path).read()))[1]
            person.call("account/join", **form, code=code)
    return people


def serve(measure):
    """Calls `measure` with the path of the server's log."""
    with tempfile.TemporaryDirectory() as folder, open(f"{folder}/log", "w") as log:
        settings = dict(PORT=str(PORT), DATA=f"{folder}/data", SMTP="log")
        settings |= dict(ADMIN_EMAIL="admin@example.com", ADMIN_PASSWORD=PASSWORD)
        server = subprocess.Popen([os.environ["PROGRAM"]], env=os.environ | settings, stdout=log, stderr=log)
        try:
            wait_for(lambda: Person(0).post("account/my_name"))
            measure(log.name)
        except Exception:
            print(open(log.name).read()[-2000:])
            raise
        finally:
            server.terminate()
            server.wait()

# What the scripts in this folder share: running the built server, and calling it. This file has no
# #! line, so `stet test --scripts` doesn't run it.
import http.client, json, os, random, subprocess, threading


def crashed(signature):
    return {"outcome": "crashed", "signature": signature}


BOOM = crashed("boom")  # the signature of every script that's submitted
PASSED = {"outcome": "no_crash"}
ABANDONED = {"outcome": "abandoned"}

# The largest script has SETUP statements that need nothing, and each of the rest needs ten of those.
LARGEST, SETUP = 20_000, 1_000

# The candidates in its first window. Four of those 64 chunks have all the setup, and so leave the
# same empty candidate.
FIRST_WINDOW = 61


def largest_needs():
    rng = random.Random(1)
    return [[] if position < SETUP else rng.sample(range(SETUP), 10) for position in range(LARGEST)]


def largest_statements():
    return [{"sql": "COMMIT", "needs": needs} for needs in largest_needs()]


# A refusal for want of memory.
class Full(Exception):
    pass


# Runs for the length of a `with` block. By default it has its usual folder and memory limit.
class Server:
    def __init__(self, data=None, megabytes=None):
        self.name = data or "data"
        self.log_path = f"{self.name}.log"
        self.settings = dict(os.environ)
        if data:
            self.settings["DATA"] = data
        if megabytes:
            self.settings["STET_MEMORY"] = f"{megabytes}M"

    def __enter__(self):
        self.start()
        return self

    def __exit__(self, *_):
        self.kill()

    def start(self):
        with open(self.log_path, "a") as log:
            self.process = subprocess.Popen(
                [os.environ["PROGRAM"]], env=self.settings, stdout=subprocess.PIPE, stderr=log
            )
        assert self.process.stdout.readline(), f"the server didn't start on {self.name}"
        self.of_thread = threading.local()

    def kill(self):
        self.process.kill()
        self.process.wait()

    def kill_and_restart(self):
        self.kill()
        self.start()

    def connection(self):
        if not hasattr(self.of_thread, "connection"):
            self.of_thread.connection = http.client.HTTPConnection("127.0.0.1", os.environ["PORT"])
        return self.of_thread.connection

    def join(self, name):
        reply = Client(self).call("POST", "/join", {"name": name, "password": "a long password"})
        return Client(self, reply["token"])


# A developer or a worker. One client may be used from several threads, and across restarts.
class Client:
    def __init__(self, server, token=None):
        self.server = server
        self.headers = {"content-type": "application/json"}
        if token:
            self.headers["authorization"] = f"Bearer {token}"

    # Returns the reply's JSON, or None if it has no body.
    def call(self, method, path, body=None, expected=(200, 201, 204)):
        connection = self.server.connection()
        connection.request(method, path, None if body is None else json.dumps(body), self.headers)
        reply = connection.getresponse()
        text = reply.read()
        if reply.status >= 500 and b"memory" in text:
            raise Full(self.server.name, method, path)
        assert reply.status in expected, (self.server.name, method, path, reply.status, text)
        return json.loads(text) if text else None

    def hire_worker(self):
        return Client(self.server, self.call("POST", "/worker-keys", {"label": "rack 1"})["key"])

    # Returns the script's path.
    def submit(self, statements, **settings):
        reply = self.call("POST", "/scripts", {"signature": "boom", "statements": statements, **settings})
        return f"/scripts/{reply['id']}"

    def submit_confirmed(self, statements, **settings):
        script = self.submit(statements, **settings)
        self.report(script, self.claim(script), BOOM)
        return script

    # Returns None if there's nothing to try for now.
    def claim(self, script, expected=(201, 204)):
        return self.call("POST", f"{script}/claims", expected=expected)

    def report(self, script, claimed, outcome):
        self.call("POST", f"{script}/claims/{claimed['id']}/report", outcome)

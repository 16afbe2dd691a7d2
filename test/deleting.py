#!/usr/bin/env python3
# Fills the built server's memory, and deletes what filled it. The room has to be back within a
# minute. The tests in src/ have no memory limit, so they can't show this.
import http.client, itertools, json, os, random, subprocess, time

rng = random.Random(1)


class Full(Exception):
    pass


class Server:
    def __init__(self, data, megabytes):
        self.data, self.megabytes = data, megabytes
        self.start()

    def start(self):
        settings = {**os.environ, "DATA": self.data, "STET_MEMORY": f"{self.megabytes}M"}
        self.process = subprocess.Popen(
            [os.environ["PROGRAM"]], env=settings, stdout=subprocess.PIPE, stderr=open(f"{self.data}.log", "a")
        )
        assert self.process.stdout.readline(), f"the server didn't start on {self.data}"
        self.connection = http.client.HTTPConnection("127.0.0.1", os.environ["PORT"])

    def stop(self):
        self.process.kill()
        self.process.wait()

    def call(self, method, path, token=None, body=None):
        headers = {"content-type": "application/json"}
        if token:
            headers["authorization"] = f"Bearer {token}"
        self.connection.request(method, path, None if body is None else json.dumps(body), headers)
        reply = self.connection.getresponse()
        text = reply.read()
        if reply.status >= 500 and b"memory" in text:
            raise Full(self.data, method, path)
        assert reply.status < 300, (self.data, method, path, reply.status, text)
        return json.loads(text) if text else None


class Developer:
    def __init__(self, server, name):
        self.server, self.scripts = server, []
        self.token = server.call("POST", "/join", body={"name": name, "password": "a long password"})["token"]

    # She tries again for `patience` seconds. A server that's nearly full refuses only now and then.
    def post(self, path, body=None, patience=2):
        deadline = time.monotonic() + patience
        while True:
            try:
                return self.server.call("POST", path, self.token, body)
            except Full:
                if time.monotonic() >= deadline:
                    raise
                time.sleep(0.1)

    def submit(self, size, patience=2, **settings):
        statements = [{"sql": f"SELECT {position}"} for position in range(size)]
        reply = self.post("/scripts", {"signature": "boom", "statements": statements, **settings}, patience)
        self.scripts.append(f"/scripts/{reply['id']}")

    # Claims a candidate of her newest script, and reports on it.
    def run(self, outcome):
        claim = self.post(f"{self.scripts[-1]}/claims")
        self.post(f"{self.scripts[-1]}/claims/{claim['id']}/report", outcome)


def crashed(signature):
    return {"outcome": "crashed", "signature": signature}


# Each of these fills the server with one kind of row, from scripts of `size` statements.
def other_crashes(developer, size):
    developer.submit(size)
    developer.run(crashed("boom"))
    for number in itertools.count():
        developer.run(crashed(f"SIGSEGV at {number:#014x}"))


def scripts(developer, size):
    while True:
        developer.submit(size)


def unreported_claims(developer, size):
    while True:
        developer.submit(size)
        developer.run(crashed("boom"))
        for _ in range(60):
            developer.post(f"{developer.scripts[-1]}/claims")


def check(fill, size, megabytes, restarts=False):
    server = Server(f"{fill.__name__} of {size} in {megabytes}M{', restarted' * restarts}", megabytes)
    try:
        ann, bo = Developer(server, "ann"), Developer(server, "bo")
        try:
            fill(ann, size)
            raise AssertionError(f"{server.data}: it didn't fill up")
        except Full:
            pass

        for script in ann.scripts:
            server.call("DELETE", script, ann.token)
        deadline = time.monotonic() + 60
        if restarts:
            server.stop()
            server.start()

        # Even a full server may take a few small scripts, so first ask for a third of its memory.
        for _ in range(megabytes // 4):
            bo.submit(20_000, patience=deadline - time.monotonic())
        for _ in range(20):
            bo.submit(1_000, patience=0)
    finally:
        server.stop()


if __name__ == "__main__":
    for fill in [other_crashes, scripts, unreported_claims]:
        check(fill, rng.randrange(10_000, 20_000), megabytes=64, restarts=True)

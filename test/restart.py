#!/usr/bin/env python3
# Loads the built server with each kind of row, and restarts it under the same memory limit. If it
# had room before, it has to have room after. The tests in src/ have no memory limit, so they can't
# show this.
import http.client, itertools, json, os, random, subprocess


class Server:
    def __init__(self, data):
        self.data = data
        self.start()

    def start(self):
        settings = {**os.environ, "DATA": self.data, "STET_MEMORY": "128M"}
        self.process = subprocess.Popen(
            [os.environ["PROGRAM"]], env=settings, stdout=subprocess.PIPE, stderr=open(f"{self.data}.log", "a")
        )
        assert self.process.stdout.readline(), f"the server didn't start on {self.data}"
        self.connection = http.client.HTTPConnection("127.0.0.1", os.environ["PORT"])

    def stop(self):
        self.process.kill()
        self.process.wait()

    def call(self, method, path, token=None, body=None):
        headers = {"content-type": "application/json"}
        if token:
            headers["authorization"] = f"Bearer {token}"
        self.connection.request(method, path, None if body is None else json.dumps(body), headers)
        reply = self.connection.getresponse()
        text = reply.read()
        assert reply.status < 300, (method, path, reply.status, text)
        return json.loads(text) if text else None


def submit(server, token, statements):
    body = {"signature": "boom", "statements": statements}
    return "/scripts/" + server.call("POST", "/scripts", token, body)["id"]


# Each of these stores one script, whose rows take more room as `size` grows.
def short_statements(server, token, size):
    return submit(server, token, [{"sql": "COMMIT"}] * size)


def many_needs(server, token, size):
    needs = [0] * (size // 10)
    submit(server, token, [{"sql": "BEGIN"}] + [{"sql": "COMMIT", "needs": needs}] * 100)


def long_statements(server, token, size):
    submit(server, token, [{"sql": "x" * (size // 10)}] * 200)


def history(outcome):
    def store(server, token, size):
        script = short_statements(server, token, size)
        for number in range(60):
            claim = server.call("POST", f"{script}/claims", token)
            report = {"outcome": "crashed", "signature": "boom"} if number == 0 else outcome(number)
            if report:
                server.call("POST", f"{script}/claims/{claim['id']}/report", token, report)

    return store


KINDS = {
    "short statements": short_statements,
    "many needs": many_needs,
    "long statements": long_statements,
    "unreported claims": history(lambda _: None),
    "other crashes": history(lambda number: {"outcome": "crashed", "signature": f"bang {number}"}),
}


def check(kind, store, size):
    server = Server(f"{kind} of {size}")
    try:
        developers = [
            server.call("POST", "/join", body={"name": f"ann{number}", "password": "a long password"})["token"]
            for number in range(10)
        ]
        tokens = itertools.cycle(developers)

        # The server warns at half of its limit, and refuses writes at three quarters. Stop between.
        log, count = open(f"{server.data}.log"), 0
        while not any("half of memory is used" in line for line in log.readlines()):
            store(server, next(tokens), size)
            count += 1
        for _ in range(count // 4):
            store(server, next(tokens), size)

        saved = [server.call("GET", "/scripts", token) for token in developers]
        server.stop()
        server.start()
        assert [server.call("GET", "/scripts", token) for token in developers] == saved
        store(server, next(tokens), size)
    finally:
        server.stop()


# A list that doubles as it grows wastes most room just past a power of two, as at 17,000.
rng = random.Random(3)
for kind, store in KINDS.items():
    for size in [17_000, rng.randrange(5_000, 20_000)]:
        check(kind, store, size)

#!/usr/bin/env python3
# Fills the built server's memory, and deletes what filled it. The room has to be back within a
# minute. The tests in src/ have no memory limit, so they can't show this.
import itertools, random, time
from harness import BOOM, Full, Server, crashed

rng = random.Random(1)


# Tries again for `patience` seconds. A server that's nearly full refuses only now and then.
def retry_while_full(request, patience=2):
    deadline = time.monotonic() + patience
    while True:
        try:
            return request()
        except Full:
            if time.monotonic() >= deadline:
                raise
            time.sleep(0.1)


# A developer who retries each request, and works on her newest script.
class PatientDeveloper:
    def __init__(self, client):
        self.client, self.scripts = client, []

    def submit(self, size, patience=2, **settings):
        statements = [{"sql": f"SELECT {position}"} for position in range(size)]
        self.scripts.append(retry_while_full(lambda: self.client.submit(statements, **settings), patience))

    def claim(self):
        return retry_while_full(lambda: self.client.claim(self.scripts[-1]))

    # Claims a candidate, and reports on it.
    def run(self, outcome):
        claimed = self.claim()
        retry_while_full(lambda: self.client.report(self.scripts[-1], claimed, outcome))


# Each of these fills the server with one kind of row, from scripts of `size` statements.
def other_crashes(developer, size):
    developer.submit(size)
    developer.run(BOOM)
    for number in itertools.count():
        developer.run(crashed(f"SIGSEGV at {number:#014x}"))


def scripts(developer, size):
    while True:
        developer.submit(size)


def unreported_claims(developer, size):
    while True:
        developer.submit(size)
        developer.run(BOOM)
        for _ in range(60):
            developer.claim()


def check(fill, size, megabytes, restarts=False):
    with Server(f"{fill.__name__} of {size} in {megabytes}M{', restarted' * restarts}", megabytes) as server:
        ann, bo = PatientDeveloper(server.join("ann")), PatientDeveloper(server.join("bo"))
        try:
            fill(ann, size)
            raise AssertionError(f"{server.name}: it didn't fill up")
        except Full:
            pass

        for script in ann.scripts:
            ann.client.call("DELETE", script)
        deadline = time.monotonic() + 60
        if restarts:
            server.kill_and_restart()

        # Even a full server may take a few small scripts, so first ask for a third of its memory.
        for _ in range(megabytes // 4):
            bo.submit(20_000, patience=deadline - time.monotonic())
        for _ in range(20):
            bo.submit(1_000, patience=0)


if __name__ == "__main__":
    for fill in [other_crashes, scripts, unreported_claims]:
        check(fill, rng.randrange(10_000, 20_000), megabytes=64, restarts=True)

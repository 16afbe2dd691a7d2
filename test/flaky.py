#!/usr/bin/env python3
# Takes the largest script through the most tries and the longest measuring, on the built server.
# Their rules are tested in src/tries.tests, src/measuring.tests and src/farm.tests.
import http.client, itertools, json, os, random, subprocess

BOOM = {"outcome": "crashed", "signature": "boom"}
PASSED = {"outcome": "no_crash"}


def call(method, path, body=None, expected=(200, 201, 204)):
    headers = {"content-type": "application/json"}
    if token:
        headers["authorization"] = f"Bearer {token}"
    connection.request(method, path, None if body is None else json.dumps(body), headers)
    reply = connection.getresponse()
    text = reply.read()
    assert reply.status in expected, (method, path, reply.status, text)
    return json.loads(text) if text else None


def submit(statements):
    body = {"signature": "boom", "tries": 100, "rate_runs": 100, "lease_seconds": 3_600, "statements": statements}
    return "/scripts/" + call("POST", "/scripts", body)["id"]


def claim(script):
    return call("POST", f"{script}/claims")


def report(script, claimed, outcome):
    call("POST", f"{script}/claims/{claimed['id']}/report", outcome)


# Any three statements crash, on every 50th run.
def shrink_and_measure():
    script = submit([{"sql": "COMMIT"}] * 20_000)
    for run in itertools.count(1):
        claimed = claim(script)
        report(script, claimed, BOOM if claimed["size"] >= 3 and run % 50 == 0 else PASSED)
        if not call("GET", "/work")["scripts"]:
            break

    best = call("GET", f"{script}/best")
    assert (best["status"], len(best["statements"]), best["rate"]) == ("done", 3, {"runs": 100, "crashes": 2})


# The costliest claims count a script's 1,000 leases. Each round of misses doubles a candidate's
# room, until the window has room for more than that.
def hold_every_lease():
    rng = random.Random(1)
    needs = [[]] * 1_000 + [rng.sample(range(1_000), 10) for _ in range(19_000)]
    script = submit([{"sql": "COMMIT", "needs": of} for of in needs])
    report(script, claim(script), BOOM)
    for room in [1, 2, 4, 8, 16]:
        held = list(iter(lambda: claim(script), None))
        assert len(held) == 61 * room  # Four of the window's 64 chunks leave the same candidate.
        for claimed in held:
            report(script, claimed, PASSED)

    assert all(claim(script) for _ in range(1_000))
    assert call("POST", f"{script}/claims", expected=(409,))["error"] == "too_many_unreported"


server = subprocess.Popen([os.environ["PROGRAM"]], stdout=subprocess.PIPE, stderr=open("log", "a"))
try:
    assert server.stdout.readline(), "the server didn't start"
    connection, token = http.client.HTTPConnection("127.0.0.1", os.environ["PORT"]), None
    token = call("POST", "/join", {"name": "ann", "password": "a long password"})["token"]
    shrink_and_measure()
    hold_every_lease()
finally:
    server.kill()

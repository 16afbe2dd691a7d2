#!/usr/bin/env python3
# Takes searches that can't go on to their real limits, on the built server. The rules for stopping
# are tested in src/quotas.tests, src/lost_claims.tests and src/farm.tests.
import http.client, json, os, random, subprocess, time


def call(method, path, body=None):
    headers = {"content-type": "application/json"}
    if token:
        headers["authorization"] = f"Bearer {token}"
    connection.request(method, path, None if body is None else json.dumps(body), headers)
    reply = connection.getresponse()
    text = reply.read()
    assert reply.status < 300, (method, path, reply.status, text)
    return json.loads(text) if text else None


def claim(script):
    return call("POST", f"{script}/claims")


def report_crash(script, claimed, signature):
    call("POST", f"{script}/claims/{claimed['id']}/report", {"outcome": "crashed", "signature": signature})


def submit_confirmed(statements, lease_seconds=300):
    body = {"signature": "boom", "lease_seconds": lease_seconds, "statements": statements}
    script = "/scripts/" + call("POST", "/scripts", body)["id"]
    report_crash(script, claim(script), "boom")
    return script


def reach_the_quota_of_other_crashes():
    script = submit_confirmed([{"sql": "COMMIT"}] * 6_000)
    unfinished = submit_confirmed([{"sql": "COMMIT"}])
    for number in range(10_000):
        report_crash(script, claim(script), f"bang {number}")

    assert claim(script) is None
    progress = call("GET", script)
    assert (progress["status"], progress["stop_reason"]) == ("stopped", "too_many_other_crashes")
    best = call("GET", f"{script}/best")
    assert best["status"] == "stopped" and len(best["statements"]) == 6_000
    assert [f"/scripts/{work['id']}" for work in call("GET", "/work")["scripts"]] == [unfinished]

    signatures, start = set(), ""
    while start is not None:
        page = call("GET", f"{script}/other-crashes?limit=200&from={start}")
        signatures.update(crash["signature"] for crash in page["crashes"])
        start = page["next"]
    assert signatures == {f"bang {number}" for number in range(10_000)}


# The costliest claim gives up a whole window of the largest script's candidates, and then moves
# past them. Of those 64 chunks, four have all the setup, and so leave the same empty candidate.
def give_up_a_window():
    rng = random.Random(1)
    needs = [[]] * 1_000 + [rng.sample(range(1_000), 10) for _ in range(19_000)]
    script = submit_confirmed([{"sql": "COMMIT", "needs": of} for of in needs], lease_seconds=LEASE)
    for _ in range(3):
        assert all(claim(script) for _ in range(61))
        time.sleep(LEASE + 0.1)

    assert claim(script) is None
    assert claim(script) and call("GET", script)["status"] == "shrinking"


LEASE = 10  # Long enough to claim a window before the first of its leases ends.

server = subprocess.Popen([os.environ["PROGRAM"]], stdout=subprocess.PIPE, stderr=open("log", "a"))
try:
    assert server.stdout.readline(), "the server didn't start"
    connection, token = http.client.HTTPConnection("127.0.0.1", os.environ["PORT"]), None
    token = call("POST", "/join", {"name": "ann", "password": "a long password"})["token"]
    reach_the_quota_of_other_crashes()
    give_up_a_window()
finally:
    server.kill()

#!/usr/bin/env python3
# Shrinks the largest script that the limits allow, on the built server, with eight workers, and a
# raise of its tries and a kill in the middle. Behavior, races and failures are tested in src/.
import json, os, random, subprocess, time, urllib.error, urllib.request
from concurrent.futures import ThreadPoolExecutor

SIZE = 20_000
SETUP = 1_000  # The statements after these each need some of them.
CULPRITS = {4_321, 12_000, 19_999}


def start():
    server = subprocess.Popen([os.environ["PROGRAM"]], stdout=subprocess.PIPE, stderr=open("log", "a"))
    assert server.stdout.readline(), "the server didn't start"
    return server


def call(method, path, token=None, body=None, expected=(200, 201, 204)):
    headers = {"content-type": "application/json"}
    if token:
        headers["authorization"] = f"Bearer {token}"
    data = None if body is None else json.dumps(body).encode()
    try:
        reply = urllib.request.urlopen(urllib.request.Request(os.environ["URL"] + path, data, headers, method=method))
    except urllib.error.HTTPError as refusal:
        reply = refusal
    text = reply.read()
    assert reply.status in expected, (method, path, reply.status, text)
    return json.loads(text) if text else None


rng = random.Random(1)
needs = [[] for _ in range(SETUP)] + [rng.sample(range(SETUP), 10) for _ in range(SIZE - SETUP)]
for position in range(SETUP, SETUP + 10_000):
    needs[position].append(0)
assert sum(map(len, needs)) == 200_000
texts = [f"SELECT {position} -- ".ljust(760, "x") for position in range(SIZE)]


def download(path, token):
    statements = call("GET", path, token)["statements"]
    positions = [statement["position"] for statement in statements]
    present = set(positions)
    assert positions == sorted(present), "out of order"
    assert all(present.issuperset(needs[position]) for position in positions), "a need is missing"
    assert all(statement["sql"] == texts[statement["position"]] for statement in statements)
    return present


def run(claim):
    path = f"{script}/claims/{claim['id']}"
    present = download(f"{path}/statements", worker)
    if CULPRITS <= present:
        outcome = {"outcome": "crashed", "signature": "boom"}
    elif 19_999 in present:
        outcome = {"outcome": "crashed", "signature": "bang".ljust(2_000, "!")}
    else:
        outcome = {"outcome": "no_crash"}
    call("POST", f"{path}/report", worker, outcome)


def work(_):
    while True:
        claim = call("POST", f"{script}/claims", worker, expected=(201, 204, 409))
        if claim is None:
            time.sleep(0.01)
        elif "error" in claim:
            assert claim["error"] == "ended", claim
            return
        else:
            run(claim)


server = start()
try:
    ann = call("POST", "/join", body={"name": "ann", "password": "a long password"})["token"]
    worker = call("POST", "/worker-keys", ann, {"label": "rack 1"})["key"]
    submission = {"signature": "boom", "statements": [{"sql": sql, "needs": of} for sql, of in zip(texts, needs)]}
    assert 15.5 < len(json.dumps(submission)) / 2**20 <= 16
    script = "/scripts/" + call("POST", "/scripts", ann, submission)["id"]
    run(call("POST", f"{script}/claims", worker))

    # The costliest claim is one that finds every candidate in its window taken. Four of those 64
    # chunks have all the setup, and so leave the same empty candidate.
    claims = list(iter(lambda: call("POST", f"{script}/claims", worker), None))
    assert len(claims) == 61

    # This saves the whole script again.
    raised = call("PATCH", script, ann, {"tries": 2})
    assert (raised["tries"], raised["claims"]) == (2, 62)

    server.kill()
    server.wait()
    server = start()
    assert call("GET", script, ann) == raised
    assert len(download(f"{script}/best", ann)) == SIZE
    for claim in claims:
        call("POST", f"{script}/claims/{claim['id']}/report", worker, {"outcome": "abandoned"})

    with ThreadPoolExecutor(8) as workers:
        list(workers.map(work, range(8)))

    assert call("GET", script, ann)["status"] == "done"
    assert download(f"{script}/best", ann) == CULPRITS.union(*(needs[position] for position in CULPRITS))
    [other] = call("GET", f"{script}/other-crashes", ann)["crashes"]
    assert 19_999 in download(f"{script}/other-crashes/{other['id']}", ann)
    call("DELETE", script, ann)

    # The largest late script is the whole one, reproduced after a miss has ended its search.
    script = "/scripts/" + call("POST", "/scripts", ann, {**submission, "lease_seconds": 1})["id"]
    slow = call("POST", f"{script}/claims", worker)
    time.sleep(1.1)
    quick = call("POST", f"{script}/claims", worker)
    call("POST", f"{script}/claims/{quick['id']}/report", worker, {"outcome": "no_crash"})
    run(slow)
    assert call("GET", script, ann)["late_size"] == len(download(f"{script}/late", ann)) == SIZE

    server.terminate()
    assert server.wait(30) == 0, "the server didn't stop cleanly"
finally:
    server.kill()

#!/usr/bin/env python3
# Shrinks the largest script that the limits allow, on the built server, with eight workers, and a
# raise of its tries and a kill in the middle. Behavior, races and failures are tested in src/.
import json, time
from concurrent.futures import ThreadPoolExecutor
from harness import ABANDONED, BOOM, FIRST_WINDOW, LARGEST, PASSED, SETUP, Server, crashed, largest_needs

CULPRITS = {4_321, 12_000, 19_999}

# This one also has the most needs and the most text.
needs = largest_needs()
for position in range(SETUP, SETUP + 10_000):
    needs[position].append(0)
assert sum(map(len, needs)) == 200_000
texts = [f"SELECT {position} -- ".ljust(760, "x") for position in range(LARGEST)]
submitted = [{"sql": sql, "needs": of} for sql, of in zip(texts, needs)]
assert 15.5 < len(json.dumps(submitted)) / 2**20 <= 16


def download(client, path):
    statements = client.call("GET", path)["statements"]
    positions = [statement["position"] for statement in statements]
    present = set(positions)
    assert positions == sorted(present), "out of order"
    assert all(present.issuperset(needs[position]) for position in positions), "a need is missing"
    assert all(statement["sql"] == texts[statement["position"]] for statement in statements)
    return present


def run(claimed):
    present = download(worker, f"{script}/claims/{claimed['id']}/statements")
    if CULPRITS <= present:
        outcome = BOOM
    elif 19_999 in present:
        outcome = crashed("bang".ljust(2_000, "!"))
    else:
        outcome = PASSED
    worker.report(script, claimed, outcome)


def work(_):
    while True:
        claimed = worker.claim(script, expected=(201, 204, 409))
        if claimed is None:
            time.sleep(0.01)
        elif "error" in claimed:
            assert claimed["error"] == "ended", claimed
            return
        else:
            run(claimed)


with Server() as server:
    ann = server.join("ann")
    worker = ann.hire_worker()
    script = ann.submit(submitted)
    run(worker.claim(script))

    # The costliest claim is one that finds every candidate in its window taken.
    claims = list(iter(lambda: worker.claim(script), None))
    assert len(claims) == FIRST_WINDOW

    # This saves the whole script again.
    raised = ann.call("PATCH", script, {"tries": 2})
    assert (raised["tries"], raised["claims"]) == (2, 1 + FIRST_WINDOW)

    server.kill_and_restart()
    assert ann.call("GET", script) == raised
    assert len(download(ann, f"{script}/best")) == LARGEST
    for claimed in claims:
        worker.report(script, claimed, ABANDONED)

    with ThreadPoolExecutor(8) as workers:
        list(workers.map(work, range(8)))

    assert ann.call("GET", script)["status"] == "done"
    assert download(ann, f"{script}/best") == CULPRITS.union(*(needs[position] for position in CULPRITS))
    [other] = ann.call("GET", f"{script}/other-crashes")["crashes"]
    assert 19_999 in download(ann, f"{script}/other-crashes/{other['id']}")
    ann.call("DELETE", script)

    # The largest late script is the whole one, reproduced after a miss has ended its search.
    script = ann.submit(submitted, lease_seconds=1)
    slow = worker.claim(script)
    time.sleep(1.1)
    worker.report(script, worker.claim(script), PASSED)
    run(slow)
    assert ann.call("GET", script)["late_size"] == len(download(ann, f"{script}/late")) == LARGEST

    server.process.terminate()
    assert server.process.wait(30) == 0, "the server didn't stop cleanly"

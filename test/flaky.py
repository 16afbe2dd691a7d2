#!/usr/bin/env python3
# Takes the largest script through the most tries and the longest measuring, on the built server.
# Their rules are tested in src/tries.tests, src/measuring.tests and src/farm.tests.
import itertools
from harness import BOOM, FIRST_WINDOW, LARGEST, PASSED, Server, largest_statements

SETTINGS = {"tries": 100, "rate_runs": 100, "lease_seconds": 3_600}


# Any three statements crash, on every 50th run.
def shrink_and_measure(ann):
    script = ann.submit([{"sql": "COMMIT"}] * LARGEST, **SETTINGS)
    for run in itertools.count(1):
        claimed = ann.claim(script)
        ann.report(script, claimed, BOOM if claimed["size"] >= 3 and run % 50 == 0 else PASSED)
        if not ann.call("GET", "/work")["scripts"]:
            break

    best = ann.call("GET", f"{script}/best")
    assert (best["status"], len(best["statements"]), best["rate"]) == ("done", 3, {"runs": 100, "crashes": 2})


# The costliest claims count a script's 1,000 leases. Each round of misses doubles a candidate's
# room, until the window has room for more than that.
def hold_every_lease(ann):
    script = ann.submit_confirmed(largest_statements(), **SETTINGS)
    for room in [1, 2, 4, 8, 16]:
        held = list(iter(lambda: ann.claim(script), None))
        assert len(held) == FIRST_WINDOW * room
        for claimed in held:
            ann.report(script, claimed, PASSED)

    assert all(ann.claim(script) for _ in range(1_000))
    assert ann.claim(script, expected=(409,))["error"] == "too_many_unreported"


with Server() as server:
    ann = server.join("ann")
    shrink_and_measure(ann)
    hold_every_lease(ann)

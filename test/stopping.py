#!/usr/bin/env python3
# Takes searches that can't go on to their real limits, on the built server. The rules for stopping
# are tested in src/quotas.tests, src/lost_claims.tests and src/farm.tests.
import time
from harness import FIRST_WINDOW, Server, crashed, largest_statements

LEASE = 10  # Long enough to claim a window before the first of its leases ends.


def reach_the_quota_of_other_crashes(ann):
    script = ann.submit_confirmed([{"sql": "COMMIT"}] * 6_000)
    unfinished = ann.submit_confirmed([{"sql": "COMMIT"}])
    for number in range(10_000):
        ann.report(script, ann.claim(script), crashed(f"bang {number}"))

    assert ann.claim(script) is None
    progress = ann.call("GET", script)
    assert (progress["status"], progress["stop_reason"]) == ("stopped", "too_many_other_crashes")
    best = ann.call("GET", f"{script}/best")
    assert best["status"] == "stopped" and len(best["statements"]) == 6_000
    assert [f"/scripts/{work['id']}" for work in ann.call("GET", "/work")["scripts"]] == [unfinished]

    signatures, start = set(), ""
    while start is not None:
        page = ann.call("GET", f"{script}/other-crashes?limit=200&from={start}")
        signatures.update(crash["signature"] for crash in page["crashes"])
        start = page["next"]
    assert signatures == {f"bang {number}" for number in range(10_000)}


# The costliest claim gives up a whole window of the largest script's candidates, and then moves
# past them.
def give_up_a_window(ann):
    script = ann.submit_confirmed(largest_statements(), lease_seconds=LEASE)
    for _ in range(3):
        assert all(ann.claim(script) for _ in range(FIRST_WINDOW))
        time.sleep(LEASE + 0.1)

    assert ann.claim(script) is None
    assert ann.claim(script) and ann.call("GET", script)["status"] == "shrinking"


with Server() as server:
    ann = server.join("ann")
    reach_the_quota_of_other_crashes(ann)
    give_up_a_window(ann)

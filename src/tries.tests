// Searches for a crash that only shows sometimes, in which a candidate gets several tries.
import server/scenarios
import ./scenes {
  abandoned, crashed, hire_worker, must_claim, passed, report, sign_up, status_of, submit_flaky,
  with_server,
}

test "it takes `tries` misses to rule the submitted script out, and one crash to adopt it"
    with scenarios {
  with_server(() => {
    ann = sign_up("ann")
    (worker, script) = (hire_worker(ann), submit_flaky(ann, 2, tries: 3))
    for outcome in [passed, abandoned, crashed("bang")] {
      claimed = must_claim(worker, script)
      for _ in 0..2 { expect report(worker, claimed, outcome).status() == 200 }
      expect claimed.positions == [0, 1] and status_of(ann, script) == "confirming"
    }

    (last, status) = each((passed, "not_reproduced"), (crashed("boom"), "shrinking"))
    _ = report(worker, must_claim(worker, script), last)
    expect status_of(ann, script) == status
  })
}

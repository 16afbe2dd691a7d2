// Searches for a crash that only shows sometimes, in which a candidate gets several tries.
import tasks
import server/scenarios { wait }
import ./scenes {
  abandoned, claim_exactly, crashed, expect_no_result, hire_worker, must_claim, numbered, passed,
  positions_in, report, sign_up, status_of, submit, submit_confirmed, try_claim, try_renew,
  with_server,
}

test "it takes `tries` misses to rule the submitted script out, and one crash to adopt it"
    with scenarios {
  with_server(() => {
    ann = sign_up("ann")
    (worker, script) = (hire_worker(ann), submit(ann, numbered(2), tries: 3))
    for outcome in [passed, abandoned, crashed("bang")] {
      claimed = must_claim(worker, script)
      for _ in 0..2 { expect report(worker, claimed, outcome).status() == 200 }
      expect claimed.positions == [0, 1] and status_of(ann, script) == "confirming"
    }

    (last, status) = each((passed, "not_reproduced"), (crashed("boom"), "shrinking"))
    _ = report(worker, must_claim(worker, script), last)
    expect status_of(ann, script) == status
  })
}

test "a candidate has one more lease than results, and no more than it still needs" with scenarios {
  with_server(() => {
    ann = sign_up("ann")
    (worker, script) = (hire_worker(ann), submit(ann, numbered(2), tries: 3))
    first = claim_exactly(worker, script, [[0, 1]])[0]
    for _ in 0..2 { expect report(worker, first, passed).status() == 200 }

    held = claim_exactly(worker, script, [[0, 1], [0, 1]])
    _ = report(worker, held[0], crashed("bang"))
    expect ann.get("{script}/other-crashes").text_at("crashes.0.signature") == "bang"
    expect status_of(ann, script) == "confirming" and try_claim(worker, script) is none

    _ = report(worker, held[1], abandoned)
    last = claim_exactly(worker, script, [[0, 1]])[0]
    if each(true, false) {
      _ = report(worker, last, passed)
      expect status_of(ann, script) == "not_reproduced"
    } else {
      expect report(worker, last, crashed("boom")).json_at("adopted") == "true"
    }
  })
}

test "one holder's crash is adopted, and cancels the other's claim" with scenarios {
  with_server(() => {
    ann = sign_up("ann")
    worker = hire_worker(ann)
    script = submit_confirmed(ann, worker, numbered(2), tries: 3)
    _ = report(worker, claim_exactly(worker, script, [[0], [1]])[0], passed)

    held = claim_exactly(worker, script, [[0], [0]])
    expect held.all(claimed => try_renew(worker, claimed) == "renewed")
    expect report(worker, held[0], crashed("boom")).json_at("adopted") == "true"
    expect try_renew(worker, held[1]) == "canceled"
    _ = report(worker, held[1], passed)
    expect positions_in(ann.get("{script}/best")) == [0]

    for status in ["shrinking", "shrinking", "done"] {
      empty = must_claim(worker, script)
      _ = report(worker, empty, passed)
      expect empty.positions == [] and status_of(ann, script) == status
    }

    expect ann.get(script).json_at("rate") == "null"
  })
}

test "workers who claim at the same time only get the room that there is" with scenarios {
  with_server(() => {
    ann = sign_up("ann")
    (worker, script) = (hire_worker(ann), submit(ann, numbered(2), tries: 5))
    _ = report(worker, must_claim(worker, script), passed)
    claims = simulate(only: [], () => tasks.map_index(3, _ => try_claim(worker, script)))
    expect claims.count(claimed => claimed is not none) == 2
  })
}

test "a candidate waits while it has lost three more claims than it has results, if it's still held"
    with scenarios {
  with_server(() => {
    ann = sign_up("ann")
    (worker, script) = (hire_worker(ann), submit(ann, numbered(2), tries: 5, lease_seconds: 1))
    for _ in 0..2 { _ = report(worker, must_claim(worker, script), passed) }
    held = must_claim(worker, script)
    for _ in 0..5 {
      expect must_claim(worker, script).positions == [0, 1]
      for _ in 0..2 {
        wait(500ms)
        expect try_renew(worker, held) == "renewed"
      }
    }

    expect try_claim(worker, script) is none and status_of(ann, script) == "confirming"
    if each(true, false) {
      _ = report(worker, held, passed)
      expect must_claim(worker, script).positions == [0, 1]
    } else {
      _ = report(worker, held, abandoned)
      expect worker.post("{script}/claims", "").status() == 204
      expect_no_result(ann, script)
    }
  })
}

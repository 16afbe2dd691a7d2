// Candidates that workers keep abandoning, which mustn't hold up their search.
import server/scenarios { TestClient, kill, start, wait }
import ./fixtures { at, claim_at, confirmed, key }
import ./leases
import ./reports
import ./scenes {
  abandoned, claim_exactly, crashed, expect_no_result, hire_worker, lose_claim, must_claim,
  numbered, passed, positions_in, raise_tries, report, sign_up, status_of, submit, submit_confirmed,
  try_claim, with_server,
}
import ./script { Position }

// Claims this candidate so many times in turn, and abandons it each time.
fn abandon(worker: TestClient, script: Str, candidate: List<Position>, times: Int) {
  for _ in 0..times {
    claimed = must_claim(worker, script)
    expect claimed.positions == candidate and report(worker, claimed, abandoned).status() == 200
  }
}

test "a removal that's abandoned five times is given up, even across a restart" with scenarios {
  with_server(() => {
    ann = sign_up("ann")
    worker = hire_worker(ann)
    script = submit_confirmed(ann, worker, numbered(2))
    abandon(worker, script, [0], times: 4)
    kill()
    start([])

    (fifth, outcome) = (must_claim(worker, script), each(abandoned, passed))
    _ = report(worker, fifth, outcome)
    other = must_claim(worker, script)
    expect fifth.positions == [0] and other.positions == [1]
    _ = report(worker, other, passed)

    if outcome == passed {
      expect status_of(ann, script) == "done"
    } else {
      expect_no_result(ann, script)
    }

    expect positions_in(ann.get("{script}/best")) == [0, 1]
    expect ann.get(script).int_at("claims") == 7
  })
}

test "a submitted script that's abandoned five times stops its search" with scenarios {
  with_server(() => {
    ann = sign_up("ann")
    (worker, script) = (hire_worker(ann), submit(ann, numbered(2)))
    abandon(worker, script, [0, 1], times: 5)
    expect worker.post("{script}/claims", "").status() == 204
    expect_no_result(ann, script)
  })
}

test "a search is done though its worker always abandons some candidates" with scenarios {
  with_server(() => {
    ann = sign_up("ann")
    (worker, script) = (hire_worker(ann), submit(ann, numbered(200)))
    var times_given = Map<List<Position>, Int>()
    while try_claim(worker, script) is some(claimed) {
      kept = claimed.positions
      times_given.increment(kept)
      expect times_given[kept] <= 5
      outcome = if kept.has(20) and not kept.has(120) {
        abandoned
      } else if kept.has(7) and kept.has(90) and kept.has(150) {
        crashed("boom")
      } else {
        passed
      }

      _ = report(worker, claimed, outcome)
    }

    expect status_of(ann, script) == "done"
    expect positions_in(ann.get("{script}/best")) == [7, 90, 150]
  })
}

test "a measuring stops once five more of its own runs are abandoned than have results"
    with scenarios {
  with_server(() => {
    ann = sign_up("ann")
    (worker, script) = (hire_worker(ann), submit(ann, numbered(1), rate_runs: 2))
    abandon(worker, script, [0], times: each(0, 4))
    for outcome in [crashed("boom"), passed, crashed("boom")] {
      _ = report(worker, must_claim(worker, script), outcome)
    }

    abandon(worker, script, [0], times: 6)
    expect worker.post("{script}/claims", "").status() == 204
    expect_no_result(ann, script)
    expect ann.get(script).json_at("rate") == `{"runs":1,"crashes":1}`
  })
}

test "a claim that's abandoned late counts too" with scenarios {
  with_server(() => {
    ann = sign_up("ann")
    (worker, script) = (hire_worker(ann), submit(ann, numbered(2), lease_seconds: 1))
    for _ in 0..5 { _ = report(worker, lose_claim(worker, script), abandoned) }
    expect worker.post("{script}/claims", "").status() == 204
    expect_no_result(ann, script)
  })
}

test "an abandoned claim isn't lost, and the two counts aren't added" with scenarios {
  with_server(() => {
    ann = sign_up("ann")
    (worker, script) = (hire_worker(ann), submit(ann, numbered(2), lease_seconds: 1))
    for _ in 0..2 { _ = lose_claim(worker, script) }
    for _ in 0..4 { _ = report(worker, must_claim(worker, script), abandoned) }
    wait(1s)

    seventh = must_claim(worker, script)
    expect seventh.positions == [0, 1]
    expect report(worker, seventh, crashed("boom")).json_at("adopted") == "true"
    expect ann.get(script).text_at("status") == "shrinking"
    expect ann.get(script).json_at("stop_reason") == "null"
  })
}

test "abandoning a lost claim spares its candidate, unless that has been given up" {
  // A worker holds [0], so the cursor doesn't reach [1].
  var state = confirmed(numbered(2))
  expect claim_at(edit state, "held", at(0)) == some([0])
  for lost in 0..3 {
    expect claim_at(edit state, "lost {lost}", at(lost)) == some([1])
    for step in [500ms, 1s] { _ = leases.renew(edit state, key(), "held", at(lost) + step) }
  }

  is_given_up = each(false, true)
  if is_given_up { expect claim_at(edit state, "fourth", at(3)) is none }
  _ = reports.record(edit state, key(), "lost 0", :abandoned)
  expect (claim_at(edit state, "again", at(3)) is none) == is_given_up
}

test "a measuring that a raise has paused keeps its abandoned claims" with scenarios {
  with_server(() => {
    ann = sign_up("ann")
    worker = hire_worker(ann)
    script = submit_confirmed(ann, worker, numbered(2), rate_runs: 2)
    for removal in claim_exactly(worker, script, [[0], [1]]) { _ = report(worker, removal, passed) }
    abandon(worker, script, [0, 1], times: 4)

    raise_tries(ann, script, 2)
    expect status_of(ann, script) == "shrinking"
    for again in claim_exactly(worker, script, [[0], [1]]) { _ = report(worker, again, passed) }
    abandon(worker, script, [0, 1], times: 1)

    expect worker.post("{script}/claims", "").status() == 204
    expect_no_result(ann, script)
    expect ann.get(script).int_at("claims") == 10
    expect ann.get(script).json_at("rate") == `{"runs":0,"crashes":0}`
  })
}

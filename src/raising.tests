// Raising `tries` while a search is under way.
import tasks
import server/scenarios { Reply, TestClient, anonymous, kill, start }
import ./scenes {
  claim_exactly, crashed, expect_no_result, hire_worker, lose_claim, must_claim, numbered, passed,
  positions_in, raise_tries, report, send_tries, sign_up, status_of, submit, submit_confirmed,
  try_claim, try_renew, with_server,
}

fn is_conflict(reply: Reply, code: Str) -> Bool {
  reply.status() == 409 and reply.text_at("error") == code
}

test "a candidate's misses count toward the new number, which decides its room" with scenarios {
  with_server(() => {
    ann = sign_up("ann")
    (worker, script) = (hire_worker(ann), submit(ann, numbered(2), tries: 2))
    _ = report(worker, must_claim(worker, script), passed)
    raise_tries(ann, script, 4)
    expect ann.get(script).int_at("claims") == 1 and status_of(ann, script) == "confirming"

    for held in claim_exactly(worker, script, [[0, 1], [0, 1]]) { _ = report(worker, held, passed) }
    expect status_of(ann, script) == "confirming"
    last = claim_exactly(worker, script, [[0, 1]])[0]
    (outcome, adopted, status) =
      each((passed, "false", "not_reproduced"), (crashed("boom"), "true", "shrinking"))
    expect report(worker, last, outcome).json_at("adopted") == adopted
    expect status_of(ann, script) == status
  })
}

test "claims that are out carry on, and the new number outlasts a restart" with scenarios {
  with_server(() => {
    ann = sign_up("ann")
    worker = hire_worker(ann)
    script = submit_confirmed(ann, worker, numbered(2))
    held = claim_exactly(worker, script, [[0], [1]])
    raise_tries(ann, script, 2)
    expect held.all(claimed => try_renew(worker, claimed) == "renewed")
    _ = report(worker, held[0], passed)
    _ = report(worker, held[1], crashed("bang"))

    kill()
    start([])
    expect ann.get(script).int_at("tries") == 2 and status_of(ann, script) == "shrinking"
    expect ann.get("/scripts").json_at("scripts.0") == ann.get(script).body
    for again in claim_exactly(worker, script, [[0], [1]]) { _ = report(worker, again, passed) }
    expect status_of(ann, script) == "done" and positions_in(ann.get("{script}/best")) == [0, 1]
    expect ann.get(script).int_at("claims") == 5 and ann.get(script).int_at("other_crashes") == 1
  })
}

// Submits two statements with one try, and works until the sweep has passed [0] and awaits [1].
fn submit_half_swept(developer: TestClient, worker: TestClient) -> Text {
  script = submit(developer, numbered(2))
  for outcome in [crashed("boom"), passed] {
    _ = report(worker, must_claim(worker, script), outcome)
  }

  script
}

test "a removal that the sweep has passed needs the new number of misses too" with scenarios {
  with_server(() => {
    ann = sign_up("ann")
    worker = hire_worker(ann)
    script = submit_half_swept(ann, worker)
    raise_tries(ann, script, 2)
    for _ in 0..2 { _ = report(worker, must_claim(worker, script), passed) }
    again = claim_exactly(worker, script, [[0]])[0]
    (outcome, status, size) = each((passed, "done", 2), (crashed("boom"), "shrinking", 1))
    _ = report(worker, again, outcome)
    expect status_of(ann, script) == status and ann.get(script).int_at("best_size") == size
  })
}

test "the same number, a lower one and a bad body change nothing" with scenarios {
  with_server(() => {
    ann = sign_up("ann")
    script = submit(ann, numbered(2), tries: 5)
    before = ann.get(script).body
    raise_tries(ann, script, 5)
    expect is_conflict(send_tries(ann, script, 4), "fewer_tries")
    expect ann.get(script).body == before
    for (body, field) in [
      (`{"tries":0}`, "tries"),
      (`{"tries":101}`, "tries"),
      (`{"tries":1.5}`, "tries"),
      (`{"tries":"6"}`, "tries"),
      (`{"tries":null}`, "tries"),
      (`{}`, "tries"),
      (`{"tries":6,"rate_runs":1}`, "rate_runs"),
    ] {
      reply = ann.patch(script, body)
      expect reply.status() == 400 and reply.text_at("field") == field
      expect ann.get(script).body == before
    }

    for _ in 0..2 { raise_tries(ann, script, 100) }
    expect is_conflict(send_tries(ann, script, 5), "fewer_tries")
  })
}

test "a search that has ended refuses any number" with scenarios {
  with_server(() => {
    ann = sign_up("ann")
    (worker, script) = (hire_worker(ann), submit(ann, numbered(1), tries: 2, lease_seconds: 1))
    status = each("done", "not_reproduced", "stopped")
    if status == "done" {
      _ = report(worker, must_claim(worker, script), crashed("boom"))
    }

    if status == "stopped" {
      for _ in 0..3 { _ = lose_claim(worker, script) }
    }

    while try_claim(worker, script) is some(claimed) { _ = report(worker, claimed, passed) }
    before = ann.get(script)
    expect before.text_at("status") == status
    for tries in 1..=3 { expect is_conflict(send_tries(ann, script, tries), "ended") }
    expect send_tries(ann, script, 0).status() == 400
    expect ann.get(script).body == before.body
  })
}

test "only its developer can raise a script's tries" with scenarios {
  with_server(() => {
    (ann, bo) = (sign_up("ann"), sign_up("bo"))
    (first, second) = (submit(ann, numbered(2)), submit(ann, numbered(2)))
    for stranger in [anonymous(), hire_worker(ann)] {
      for tries in [3, 0] { expect send_tries(stranger, first, tries).status() == 401 }
    }

    hidden = send_tries(bo, first, 3)
    expect hidden.status() == 404 and hidden.body == send_tries(bo, "/scripts/nothing", 3).body
    expect send_tries(bo, first, 0).status() == 400
    expect ann.get(first).int_at("tries") == 1 and ann.get(second).int_at("tries") == 1

    raise_tries(ann, first, 3)
    expect ann.get(second).int_at("tries") == 1
    _ = ann.delete(first)
    expect send_tries(ann, first, 3).status() == 404
  })
}

test "a claim that a late miss had canceled is needed again" with scenarios {
  with_server(() => {
    ann = sign_up("ann")
    worker = hire_worker(ann)
    script = submit_confirmed(ann, worker, numbered(2), lease_seconds: 1)
    (lost, held) = (lose_claim(worker, script), must_claim(worker, script))
    _ = report(worker, lost, passed)
    expect try_renew(worker, held) == "canceled"
    raise_tries(ann, script, 2)
    expect try_renew(worker, held) == "renewed"
  })
}

test "a removal that was given up stays so, and its late misses may no longer be enough"
    with scenarios {
  with_server(() => {
    ann = sign_up("ann")
    worker = hire_worker(ann)
    script = submit_confirmed(ann, worker, numbered(2), rate_runs: 2, lease_seconds: 1)
    lost = List.filled_by(3, _ => lose_claim(worker, script))
    other = must_claim(worker, script)
    for claimed in [lost[0], lost[1], other] { _ = report(worker, claimed, passed) }
    _ = report(worker, must_claim(worker, script), crashed("boom"))

    tries = each(2, 3)
    raise_tries(ann, script, tries)
    for _ in 1..tries {
      again = must_claim(worker, script)
      expect again.positions == [1] and status_of(ann, script) == "shrinking"
      _ = report(worker, again, passed)
    }

    if tries == 2 {
      expect must_claim(worker, script).positions == [0, 1]
    } else {
      expect_no_result(ann, script)
    }

    expect ann.get(script).json_at("rate") == `{"runs":1,"crashes":1}`
  })
}

test "raises that race with the last report either come too late, or hold the search back"
    with scenarios {
  with_server(() => {
    ann = sign_up("ann")
    worker = hire_worker(ann)
    script = submit_half_swept(ann, worker)
    last = must_claim(worker, script)
    replies = simulate(only: [], () => tasks.map_index(3, i => {
      if i == 0 { report(worker, last, passed) } else { send_tries(ann, script, i + 1) }
    }))

    expect replies[0].status() == 200
    if replies[2].status() == 200 {
      expect replies[1].status() == 200 or is_conflict(replies[1], "fewer_tries")
      expect ann.get(script).int_at("tries") == 3 and status_of(ann, script) == "shrinking"
    } else {
      expect replies[1..].all(reply => is_conflict(reply, "ended"))
      expect ann.get(script).int_at("tries") == 1 and status_of(ann, script) == "done"
    }
  })
}

test "whatever fails, an acknowledged raise is kept, and one that isn't can be repeated"
    with scenarios {
  with_server(() => {
    ann = sign_up("ann")
    worker = hire_worker(ann)
    script = submit_half_swept(ann, worker)
    reply = simulate(() => send_tries(ann, script, 2))
    if reply.end is :status(200) { expect ann.get(script).int_at("tries") == 2 }
    raise_tries(ann, script, 2)
    _ = claim_exactly(worker, script, [[1], [0]])
  })
}

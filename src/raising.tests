// Raising `tries` while a search is under way.
import server/scenarios { Reply, anonymous, kill, start }
import ./scenes {
  claim_exactly, crashed, hire_worker, lose_claim, must_claim, passed, positions_in, raise_tries,
  report, send_tries, sign_up, status_of, submit_flaky, try_claim, try_renew, with_server,
}

fn is_conflict(reply: Reply, code: Str) -> Bool {
  reply.status() == 409 and reply.text_at("error") == code
}

test "a candidate's misses count toward the new number, which decides its room" with scenarios {
  with_server(() => {
    ann = sign_up("ann")
    (worker, script) = (hire_worker(ann), submit_flaky(ann, 2, tries: 2))
    _ = report(worker, must_claim(worker, script), passed)
    raise_tries(ann, script, 4)
    expect ann.get(script).int_at("claims") == 1 and status_of(ann, script) == "confirming"

    for held in claim_exactly(worker, script, [[0, 1], [0, 1]]) { _ = report(worker, held, passed) }
    expect status_of(ann, script) == "confirming"
    last = claim_exactly(worker, script, [[0, 1]])[0]
    (outcome, adopted, status) =
      each((passed, "false", "not_reproduced"), (crashed("boom"), "true", "shrinking"))
    expect report(worker, last, outcome).json_at("adopted") == adopted
    expect status_of(ann, script) == status
  })
}

test "claims that are out carry on, and the new number outlasts a restart" with scenarios {
  with_server(() => {
    ann = sign_up("ann")
    (worker, script) = (hire_worker(ann), submit_flaky(ann, 2))
    _ = report(worker, must_claim(worker, script), crashed("boom"))
    held = claim_exactly(worker, script, [[0], [1]])
    raise_tries(ann, script, 2)
    expect held.all(claimed => try_renew(worker, claimed) == "renewed")
    _ = report(worker, held[0], passed)
    _ = report(worker, held[1], crashed("bang"))

    kill()
    start([])
    expect ann.get(script).int_at("tries") == 2 and status_of(ann, script) == "shrinking"
    expect ann.get("/scripts").json_at("scripts.0") == ann.get(script).body
    for again in claim_exactly(worker, script, [[0], [1]]) { _ = report(worker, again, passed) }
    expect status_of(ann, script) == "done" and positions_in(ann.get("{script}/best")) == [0, 1]
    expect ann.get(script).int_at("claims") == 5 and ann.get(script).int_at("other_crashes") == 1
  })
}

test "a removal that the sweep has passed needs the new number of misses too" with scenarios {
  with_server(() => {
    ann = sign_up("ann")
    (worker, script) = (hire_worker(ann), submit_flaky(ann, 2))
    for outcome in [crashed("boom"), passed] {
      _ = report(worker, must_claim(worker, script), outcome)
    }

    raise_tries(ann, script, 2)
    for _ in 0..2 { _ = report(worker, must_claim(worker, script), passed) }
    again = claim_exactly(worker, script, [[0]])[0]
    (outcome, status, size) = each((passed, "done", 2), (crashed("boom"), "shrinking", 1))
    _ = report(worker, again, outcome)
    expect status_of(ann, script) == status and ann.get(script).int_at("best_size") == size
  })
}

test "the same number, a lower one and a bad body change nothing" with scenarios {
  with_server(() => {
    ann = sign_up("ann")
    script = submit_flaky(ann, 2, tries: 5)
    before = ann.get(script).body
    raise_tries(ann, script, 5)
    expect is_conflict(send_tries(ann, script, 4), "fewer_tries")
    expect ann.get(script).body == before
    for (body, field) in [
      (`{"tries":0}`, "tries"),
      (`{"tries":101}`, "tries"),
      (`{"tries":1.5}`, "tries"),
      (`{"tries":"6"}`, "tries"),
      (`{"tries":null}`, "tries"),
      (`{}`, "tries"),
      (`{"tries":6,"rate_runs":1}`, "rate_runs"),
    ] {
      reply = ann.patch(script, body)
      expect reply.status() == 400 and reply.text_at("field") == field
      expect ann.get(script).body == before
    }

    for _ in 0..2 { raise_tries(ann, script, 100) }
    expect is_conflict(send_tries(ann, script, 5), "fewer_tries")
  })
}

test "a search that has ended refuses any number" with scenarios {
  with_server(() => {
    ann = sign_up("ann")
    (worker, script) = (hire_worker(ann), submit_flaky(ann, 1, tries: 2, lease_seconds: 1))
    status = each("done", "not_reproduced", "stopped")
    if status == "done" {
      _ = report(worker, must_claim(worker, script), crashed("boom"))
    }

    if status == "stopped" {
      for _ in 0..3 { _ = lose_claim(worker, script) }
    }

    while try_claim(worker, script) is some(claimed) { _ = report(worker, claimed, passed) }
    before = ann.get(script)
    expect before.text_at("status") == status
    for tries in 1..=3 { expect is_conflict(send_tries(ann, script, tries), "ended") }
    expect send_tries(ann, script, 0).status() == 400
    expect ann.get(script).body == before.body
  })
}

test "only its developer can raise a script's tries" with scenarios {
  with_server(() => {
    (ann, bo) = (sign_up("ann"), sign_up("bo"))
    (first, second) = (submit_flaky(ann, 2), submit_flaky(ann, 2))
    for stranger in [anonymous(), hire_worker(ann)] {
      for tries in [3, 0] { expect send_tries(stranger, first, tries).status() == 401 }
    }

    hidden = send_tries(bo, first, 3)
    expect hidden.status() == 404 and hidden.body == send_tries(bo, "/scripts/nothing", 3).body
    expect send_tries(bo, first, 0).status() == 400
    expect ann.get(first).int_at("tries") == 1 and ann.get(second).int_at("tries") == 1

    raise_tries(ann, first, 3)
    expect ann.get(second).int_at("tries") == 1
    _ = ann.delete(first)
    expect send_tries(ann, first, 3).status() == 404
  })
}

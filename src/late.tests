// Reproductions that are reported after their search has ended.
import tasks
import server/scenarios { TestClient, becomes_true, kill, start, stored_rows, wait }
import ./scenes {
  Claimed, claim_exactly, crashed, expect_no_result, hire_worker, lose_claim, must_claim, numbered,
  passed, positions_in, report, sign_up, status_of, submit, submit_confirmed, with_server,
}
import ./script { Position }

// The progress, the list of scripts and `/late` all have to show this.
fn expect_late(developer: TestClient, script: Str, expected: List<Position>?) {
  (progress, late) = (developer.get(script), developer.get("{script}/late"))
  expect developer.get("/scripts").json_at("scripts.0") == progress.body
  if expected is some(positions) {
    expect progress.int_at("late_size") == positions.size
    expect late.text_at("signature") == "boom" and positions_in(late) == positions
  } else {
    expect progress.json_at("late_size") == "null"
    expect late.status() == 409 and late.text_at("error") == "no_late"
  }
}

test "a reproduction after the search has stopped is shown to its owner, until she deletes it"
    with scenarios {
  with_server(() => {
    ann = sign_up("ann")
    (worker, script) = (hire_worker(ann), submit(ann, numbered(2), lease_seconds: 1))
    lost = List.filled_by(3, _ => lose_claim(worker, script))
    expect worker.post("{script}/claims", "").status() == 204
    expect_late(ann, script, none)

    for claimed in lost {
      expect report(worker, claimed, crashed("boom")).body
        == `{"verdict":"reproduced","adopted":false}`
    }

    expect_no_result(ann, script)
    expect_late(ann, script, some([0, 1]))
    best = ann.get("{script}/best")
    expect best.status() == 409 and best.text_at("error") == "no_best"
    expect best.text_at("message") == "this script has no best script"

    expect worker.get("{script}/late").status() == 401
    expect sign_up("bo").get("{script}/late").status() == 404
    expect ann.delete(script).status() == 204 and ann.get("{script}/late").status() == 404
    expect becomes_true(10s, () => stored_rows("late_scripts").is_empty())
  })
}

test "a reproduction after `not_reproduced` is shown too" with scenarios {
  with_server(() => {
    ann = sign_up("ann")
    (worker, script) = (hire_worker(ann), submit(ann, numbered(2), lease_seconds: 1))
    (lost, live) = (lose_claim(worker, script), must_claim(worker, script))
    _ = report(worker, lost, passed)
    _ = report(worker, live, crashed("boom"))
    expect status_of(ann, script) == "not_reproduced"
    expect_late(ann, script, some([0, 1]))
  })
}

// Returns a script that's done with all four of its statements, and its lost claims on [0, 1],
// [2, 3] and [0, 1, 2].
fn finish_with_lost_claims(developer: TestClient, worker: TestClient) -> (Text, List<Claimed>) {
  script = submit_confirmed(developer, worker, numbered(4))
  lost = List.filled_by(3, _ => must_claim(worker, script))
  expect lost.map(claimed => claimed.positions) == [[0, 1], [2, 3], [0, 1, 2]]
  wait(5m)
  for _ in 0..6 { _ = report(worker, must_claim(worker, script), passed) }
  expect status_of(developer, script) == "done"
  (script, lost)
}

test "after `done`, the first of the shortest reproductions is kept, and no other crash is"
    with scenarios {
  with_server(() => {
    ann = sign_up("ann")
    worker = hire_worker(ann)
    (script, lost) = finish_with_lost_claims(ann, worker)
    signature = each("boom", "bang")
    _ = report(worker, lost[2], crashed(signature))
    expect_late(ann, script, if signature == "boom" { some([0, 1, 2]) } else { none })

    for at in [1, 0] { _ = report(worker, lost[at], crashed(signature)) }
    kill()
    start([])
    expect_late(ann, script, if signature == "boom" { some([2, 3]) } else { none })
    best = ann.get("{script}/best")
    expect best.text_at("status") == "done" and positions_in(best) == [0, 1, 2, 3]
  })
}

test "a late reproduction has to be shorter than the best script, and may be empty" with scenarios {
  with_server(() => {
    ann = sign_up("ann")
    (worker, script) = (hire_worker(ann), submit(ann, numbered(1), lease_seconds: 1))
    whole = lose_claim(worker, script)
    _ = report(worker, must_claim(worker, script), crashed("boom"))
    empty = lose_claim(worker, script)
    _ = report(worker, must_claim(worker, script), passed)

    _ = report(worker, whole, crashed("boom"))
    expect_late(ann, script, none)
    _ = report(worker, empty, crashed("boom"))
    expect_late(ann, script, some([]))
  })
}

test "whatever fails, late reproductions that are acknowledged leave one that's no longer"
    with scenarios {
  set_time_limit(120s)
  with_server(() => {
    ann = sign_up("ann")
    worker = hire_worker(ann)
    (script, lost) = finish_with_lost_claims(ann, worker)
    replies = simulate(() => tasks.map_index(3, i => report(worker, lost[i], crashed("boom"))))
    for i, claimed in lost {
      if replies[i].end is :status(200) {
        expect positions_in(ann.get("{script}/late")).size <= claimed.positions.size
      }
    }
  })
}

test "measuring runs that come after `done` change no rate and give no late script" with scenarios {
  with_server(() => {
    ann = sign_up("ann")
    worker = hire_worker(ann)
    script = submit_confirmed(ann, worker, numbered(1), rate_runs: 1, lease_seconds: 1)
    _ = report(worker, claim_exactly(worker, script, [[]])[0], passed)
    lost = List.filled_by(2, _ => lose_claim(worker, script))
    _ = report(worker, must_claim(worker, script), passed)
    expect status_of(ann, script) == "done"

    expect report(worker, lost[0], crashed("boom")).body
      == `{"verdict":"reproduced","adopted":false}`
    _ = report(worker, lost[1], crashed("bang"))
    expect ann.get(script).json_at("rate") == `{"runs":1,"crashes":0}`
    expect ann.get(script).int_at("other_crashes") == 1
    expect_late(ann, script, none)
  })
}

test "a chunk that was given up can become the late script" with scenarios {
  with_server(() => {
    ann = sign_up("ann")
    worker = hire_worker(ann)
    var statements = numbered(3)
    statements[1].needs = [0]
    script = submit_confirmed(ann, worker, statements, lease_seconds: 1)
    lost = List.filled_by(3, _ => lose_claim(worker, script))
    expect lost.all(claimed => claimed.positions == [0])
    for removal in claim_exactly(worker, script, [[2], [0, 1], [0, 2]]) {
      _ = report(worker, removal, passed)
    }

    expect status_of(ann, script) == "done" and ann.get(script).int_at("best_size") == 3
    expect ann.get(script).int_at("claims") == 7

    expect report(worker, lost[0], crashed("boom")).json_at("adopted") == "false"
    expect_late(ann, script, some([0]))
    expect status_of(ann, script) == "done" and ann.get(script).int_at("best_size") == 3
  })
}

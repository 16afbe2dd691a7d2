// Claims whose leases end with no report, which mustn't hold up their search.
import tasks
import server/scenarios { TestClient, kill, start, wait }
import ./fixtures { at, claim_at, confirmed, crash, key, submitted }
import ./quotas { Quotas }
import ./reports
import ./scenes {
  crashed, expect_no_result, hire_worker, lose_claim, must_claim, numbered, passed, positions_in,
  report, sign_up, submit, submit_confirmed, try_claim, with_server,
}
import ./script { Position }

test "a submitted script that loses three claims stops its search for good" with scenarios {
  with_server(() => {
    ann = sign_up("ann")
    (worker, script) = (hire_worker(ann), submit(ann, numbered(2), lease_seconds: 1))
    lost = List.filled_by(3, _ => lose_claim(worker, script))
    expect lost.all(claimed => claimed.positions == [0, 1])

    expect worker.post("{script}/claims", "").status() == 204
    expect_no_result(ann, script)
    expect ann.get("{script}/best").text_at("error") == "no_best"
    expect worker.get("/work").int_at("scripts.size") == 0
    expect worker.post("{script}/claims", "").text_at("error") == "ended"

    expect report(worker, lost[0], crashed("boom")).body
      == `{"verdict":"reproduced","adopted":false}`
    expect_no_result(ann, script)
    kill()
    start([])
    expect_no_result(ann, script)
  })
}

test "a removal that never gets a result is handed out three times, across restarts"
    with scenarios {
  with_server(() => {
    ann = sign_up("ann")
    worker = hire_worker(ann)
    script = submit_confirmed(ann, worker, numbered(2), lease_seconds: 1)
    expect must_claim(worker, script).positions == [0]
    _ = report(worker, must_claim(worker, script), passed)
    wait(1s)
    for _ in 0..2 {
      expect lose_claim(worker, script).positions == [0]
      kill()
      start([])
    }

    expect worker.post("{script}/claims", "").status() == 204
    expect_no_result(ann, script)
    best = ann.get("{script}/best")
    expect best.text_at("status") == "stopped" and positions_in(best) == [0, 1]
  })
}

test "a search is done though its chunks were given up, if every single removal was run"
    with scenarios {
  with_server(() => {
    ann = sign_up("ann")
    worker = hire_worker(ann)
    script = submit_confirmed(ann, worker, numbered(4), lease_seconds: 1)
    var lost = List<List<Position>>()
    while try_claim(worker, script) is some(claimed) {
      if claimed.positions.size == 2 {
        lost.push(claimed.positions)
      } else {
        _ = report(worker, claimed, passed)
      }

      wait(1s)
    }

    expect lost == [[0, 1], [0, 1], [0, 1], [2, 3], [2, 3], [2, 3]]
    expect ann.get(script).text_at("status") == "done" and ann.get(script).int_at("best_size") == 4
    expect ann.get(script).json_at("stop_reason") == "null"
  })
}

test "a late result on a candidate that was given up still counts" with scenarios {
  with_server(() => {
    ann = sign_up("ann")
    worker = hire_worker(ann)
    script = submit_confirmed(ann, worker, numbered(2), lease_seconds: 1)
    (first, held) = (must_claim(worker, script), must_claim(worker, script))
    expect first.positions == [0] and held.positions == [1]
    for lost in 1..=3 {
      for _ in 0..2 {
        wait(500ms)
        expect worker.post("{held.path}/renew", "").status() == 200
      }

      expect try_claim(worker, script)?.positions
        == if lost < 3 { some(first.positions) } else { none }
    }

    expect ann.get(script).text_at("status") == "shrinking"
    if each(true, false) {
      for claimed in [first, held] { _ = report(worker, claimed, passed) }
      expect ann.get(script).text_at("status") == "done"
      expect positions_in(ann.get("{script}/best")) == [0, 1]
    } else {
      expect report(worker, first, crashed("boom")).json_at("adopted") == "true"
      expect positions_in(ann.get("{script}/best")) == [0]
    }
  })
}

test "workers who claim at the same time don't get a candidate a fourth time" with scenarios {
  with_server(() => {
    ann = sign_up("ann")
    worker = hire_worker(ann)
    script = submit_confirmed(ann, worker, numbered(2))
    for _ in 0..3 {
      expect must_claim(worker, script).positions == [0]
      wait(5m)
    }

    claims = simulate(only: [], () => tasks.map_index(3, _ => try_claim(worker, script)))
    expect claims.filter_map(claimed => claimed?.positions) == [[1]]
  })
}

test "a long search ends with its last report, and is done if the late result has come" {
  var state = confirmed(numbered(200)), lost = List<Text>()
  for number in 0..1_000 {
    positions = claim_at(edit state, "{number}", at(number)) else break
    if positions.size == 199 and not positions.has(199) {
      lost.push("{number}")
      continue
    }

    if positions.size == 199 and not positions.has(0) and each(true, false) {
      _ = reports.record(edit state, key(), lost[0], :no_crash)
      lost.clear()
    }

    _ = reports.record(edit state, key(), "{number}", :no_crash)
    if state.search(key()).has_ended() { break }
  }

  expect state.search(key()).status() == if lost.is_empty() { :done } else { :stopped }
}

test "lost claims count after they're forgotten, and what's given up stays so" {
  var state = confirmed(numbered(2))
  limits = Quotas { unreported_claims: 1 }
  given = List.filled_by(7, second => claim_at(edit state, "{second}", at(second), limits))
  expect given == [some([0]), some([0]), some([0]), some([1]), some([1]), some([1]), none]
  expect state.attempts.size() == 2 and state.search(key()).stop_reason() == :no_result
}

test "a measuring counts its own lost claims after they're forgotten, and no earlier ones" {
  var state = submitted(numbered(1), rate_runs: 2)
  limits = Quotas { unreported_claims: 2 }
  for second in 0..3 {
    expect claim_at(edit state, "{second}", at(second), limits) == some([0])
  }

  _ = reports.record(edit state, key(), "2", crash("boom"))
  expect claim_at(edit state, "empty", at(3), limits) == some([])
  _ = reports.record(edit state, key(), "empty", :no_crash)

  given = List.filled_by(4, run => claim_at(edit state, "run {run}", at(3 + run), limits))
  expect given == [some([0]), some([0]), some([0]), none]
  expect state.search(key()).stop_reason() == :no_result
}

test "the claim that gives up the last chunk gets the best script to measure" {
  var state = confirmed(numbered(4), rate_runs: 1)
  for second in 0..3 {
    while claim_at(edit state, "{state.attempts.size()}", at(second)) is some(positions) {
      id = "{state.attempts.size() - 1}"
      if positions != [0, 1] { _ = reports.record(edit state, key(), id, :no_crash) }
    }
  }

  expect state.search(key()).status() is :shrinking
  expect claim_at(edit state, "run", at(3)) == some([0, 1, 2, 3])
  expect state.search(key()).status() is :measuring
}

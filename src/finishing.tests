// Searches that can't be finished, which have to end all the same.
import json
import server/scenarios { TestClient, kill, start, wait }
import ./attempt { Crashed, Signature }
import ./other_crash { OtherCrash }
import ./quotas { Quotas }
import ./scenes {
  Claimed, crashed, hire_worker, must_claim, numbered, passed, positions_in, report, sign_up,
  try_claim, with_server,
}
import ./script { Script }
import ./state { Submission }

fn key() -> ScriptKey { ScriptKey { owner: "ann", id: "1" } }

fn at(seconds: Int) -> Moment { Moment.from_seconds(seconds) }

fn crash(signature: Signature) -> Outcome { :crashed(Crashed { signature }) }

// A state with one new script, whose signature is "boom" and whose leases last for a second.
fn submitted(size: Size) -> State {
  var state = State {}
  script = Frozen.of(Script(numbered(size)))
  state.submissions.insert(key(), Submission {
    name: "",
    signature: "boom",
    lease_seconds: 1,
    script,
  })

  state.searches.insert(key(), :confirming)
  state
}

// The same, once a worker has reproduced its crash.
fn confirmed(size: Size) -> State {
  var state = submitted(size)
  _ = work.claim_next(edit state, key(), "whole", at(0))
  expect work.record(edit state, key(), "whole", crash("boom")).is_adopted
  state
}

test "a search with 10,000 other crashes ends at its next claim" {
  var state = confirmed(4)
  shortest = state.submission(key()).script.whole()
  for number in 1..10_000 {
    state.other_crashes.insert((key(), "{number}"), OtherCrash { signature: "{number}", shortest })
  }

  expect work.claim_next(edit state, key(), "last", at(0)) is not none
  _ = work.record(edit state, key(), "last", crash("bang"))

  expect work.claim_next(edit state, key(), "over", at(0)) is none
  expect state.search(key()).stop_reason() == :too_many_other_crashes
  expect state.search(key()).best() == some(shortest)
  expect state.other_crashes.size() == 10_000
}

test "a search that has had all its claims stops, and then only saves late reports" {
  var state = confirmed(4)
  limits = Quotas { claims: 3 }
  for id in ["a", "b"] {
    expect work.claim_next(edit state, key(), id, at(0), limits) is not none
  }

  expect work.claim_next(edit state, key(), "c", at(0), limits) is none
  stopped = state.search(key())
  expect stopped.stop_reason() == :too_many_claims and stopped.best()?.size() == 4

  expect work.claim_next(edit state, key(), "d", at(0), limits) fails e and e.code == "ended"
  expect work.renew(edit state, key(), "a", at(0)) fails e and e.code == "canceled"
  expect work.record(edit state, key(), "a", crash("bang")).verdict is :other_crash
  expect not work.record(edit state, key(), "b", crash("boom")).is_adopted
  expect state.other_crashes.size() == 1 and state.search(key()) == stopped
}

test "a quota only stops a search that has a candidate to offer" {
  var state = confirmed(1)
  limits = Quotas { claims: 2 }
  expect work.claim_next(edit state, key(), "a", at(0), limits) is not none
  expect work.claim_next(edit state, key(), "b", at(0), limits) is none
  _ = work.record(edit state, key(), "a", :no_crash)
  expect state.search(key()).status() is :done
}

test "too many unreported claims stop nothing" {
  var state = confirmed(4)
  limits = Quotas { unreported_claims: 1 }
  expect work.claim_next(edit state, key(), "a", at(0), limits) is not none
  expect work.claim_next(edit state, key(), "b", at(0), limits) fails e
    and e.code == "too_many_unreported"
  expect state.search(key()).status() is :shrinking
}

// Submits a script whose leases last for a second, and returns its path.
fn submit_hurried(developer: TestClient, size: Size) -> Text {
  body =
    json.object().put("signature", "boom").put("lease_seconds", 1).put("statements", numbered(size))
  "/scripts/{developer.post("/scripts", body.finish()).text_at("id")}"
}

// Claims a candidate, and lets its lease end with no report.
fn lose_claim(worker: TestClient, script: Str) -> Claimed {
  claimed = must_claim(worker, script)
  wait(1s)
  claimed
}

fn expect_no_result(developer: TestClient, script: Str) {
  progress = developer.get(script)
  expect progress.text_at("status") == "stopped" and progress.text_at("stop_reason") == "no_result"
  expect developer.get("/scripts").json_at("scripts.0") == progress.body
}

test "a submitted script that loses three claims stops its search for good" with scenarios {
  with_server(() => {
    ann = sign_up("ann")
    (worker, script) = (hire_worker(ann), submit_hurried(ann, 2))
    lost = List.filled_by(3, _ => lose_claim(worker, script))
    expect lost.all(claimed => claimed.positions == [0, 1])

    expect worker.post("{script}/claims", "").status() == 204
    expect_no_result(ann, script)
    expect ann.get("{script}/best").text_at("error") == "no_best"
    expect worker.get("/work").int_at("scripts.size") == 0
    expect worker.post("{script}/claims", "").text_at("error") == "ended"

    expect report(worker, lost[0], crashed("boom")).body
      == `{"verdict":"reproduced","adopted":false}`
    expect_no_result(ann, script)
    kill()
    start([])
    expect_no_result(ann, script)
  })
}

test "a removal that never gets a result is handed out three times, across restarts"
    with scenarios {
  with_server(() => {
    ann = sign_up("ann")
    (worker, script) = (hire_worker(ann), submit_hurried(ann, 2))
    _ = report(worker, must_claim(worker, script), crashed("boom"))
    expect must_claim(worker, script).positions == [0]
    _ = report(worker, must_claim(worker, script), passed)
    wait(1s)
    for _ in 0..2 {
      expect lose_claim(worker, script).positions == [0]
      kill()
      start([])
    }

    expect worker.post("{script}/claims", "").status() == 204
    expect_no_result(ann, script)
    best = ann.get("{script}/best")
    expect best.text_at("status") == "stopped" and positions_in(best) == [0, 1]
  })
}

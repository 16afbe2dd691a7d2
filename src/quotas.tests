import ./attempt { Attempt, Outcome, Report }
import ./fixtures { at, claim_at, confirmed, crash, key }
import ./leases
import ./other_crash { OtherCrash }
import ./rate { Rate }
import ./reports
import ./scenes { numbered }
import ./script { Script, Selection, Statement }

fn candidate() -> Selection { Script([Statement { sql: "a" }]).whole() }

// Two unreported claims, whose leases end after 20 and 10 seconds, an older one that was reported,
// and one other crash.
fn busy_state() -> State {
  var state = State {}
  claimed = Attempt { fingerprint: [0; 32], expires_at: at(20), stage: :claimed(candidate()) }
  report = Report { outcome: :no_crash, verdict: :no_crash, is_adopted: false }
  state.attempts.insert((key(), "a"), claimed)
  state.attempts.insert((key(), "b"), Attempt { ..claimed, expires_at: at(10) })
  state.attempts.insert((key(), "c"), Attempt {
    ..claimed,
    expires_at: at(5),
    stage: :reported(report),
  })

  state.other_crashes.insert((key(), "x"), OtherCrash { signature: "bang", shortest: candidate() })
  state
}

test "a script has room below its quotas, and at both the claims are the reason" {
  var state = busy_state()
  roomy = Quotas { claims: 4, other_crashes: 2, unreported_claims: 3 }
  make_room_for_claim(edit state, key(), at(30), roomy)
  expect state.attempts.size() == 3 and reached(state, key(), roomy) is none

  expect reached(state, key(), Quotas { claims: 3 }) == :too_many_claims
  expect reached(state, key(), Quotas { other_crashes: 1 }) == :too_many_other_crashes
  expect reached(state, key(), Quotas { claims: 3, other_crashes: 1 }) == :too_many_claims
}

test "only an unreported claim whose lease has ended is forgotten, oldest first" {
  var state = busy_state()
  quotas = Quotas { unreported_claims: 2 }
  expect make_room_for_claim(edit state, key(), at(9), quotas) fails e
    and e.code == "too_many_unreported"

  make_room_for_claim(edit state, key(), at(30), quotas)
  expect state.attempts.all().keys().map(((_, id)) => id) == ["a", "c"]
}

test "a search with 10,000 other crashes ends at its next claim" {
  var state = confirmed(numbered(4))
  shortest = state.submission(key()).script.whole()
  for number in 1..10_000 {
    state.other_crashes.insert((key(), "{number}"), OtherCrash { signature: "{number}", shortest })
  }

  expect claim_at(edit state, "last", at(0)) is not none
  _ = reports.record(edit state, key(), "last", crash("bang"))

  expect claim_at(edit state, "over", at(0)) is none
  expect state.search(key()).stop_reason() == :too_many_other_crashes
  expect state.search(key()).best() == some(shortest)
  expect state.other_crashes.size() == 10_000
}

test "a search that has had all its claims stops, and then only saves late reports" {
  var state = confirmed(numbered(4))
  limits = Quotas { claims: 3 }
  for id in ["a", "b"] { expect claim_at(edit state, id, at(0), limits) is not none }

  expect claim_at(edit state, "c", at(0), limits) is none
  stopped = state.search(key())
  expect stopped.stop_reason() == :too_many_claims and stopped.best()?.size() == 4

  expect claim_at(edit state, "d", at(0), limits) fails e and e.code == "ended"
  expect leases.renew(edit state, key(), "a", at(0)) fails e and e.code == "canceled"
  expect reports.record(edit state, key(), "a", crash("bang")).verdict is :other_crash
  expect not reports.record(edit state, key(), "b", crash("boom")).is_adopted
  expect state.other_crashes.size() == 1 and state.search(key()) == stopped
}

test "a quota only stops a search that has a candidate to offer" {
  var state = confirmed(numbered(1))
  limits = Quotas { claims: 2 }
  expect claim_at(edit state, "a", at(0), limits) is not none
  expect claim_at(edit state, "b", at(0), limits) is none
  _ = reports.record(edit state, key(), "a", :no_crash)
  expect state.search(key()).status() is :done
}

test "too many unreported claims stop nothing" {
  var state = confirmed(numbered(4))
  limits = Quotas { unreported_claims: 1 }
  expect claim_at(edit state, "a", at(0), limits) is not none
  expect claim_at(edit state, "b", at(0), limits) fails e and e.code == "too_many_unreported"
  expect state.search(key()).status() is :shrinking
}

test "a quota stops a measuring, which keeps its rate" {
  var state = confirmed(numbered(1), rate_runs: 2)
  limits = Quotas { claims: 3 }
  for (id, outcome) in [("empty", Outcome.no_crash), ("run", crash("boom"))] {
    expect claim_at(edit state, id, at(0), limits) is not none
    _ = reports.record(edit state, key(), id, outcome)
  }

  expect claim_at(edit state, "over", at(0), limits) is none
  expect state.search(key()).stop_reason() == :too_many_claims
  expect state.search(key()).rate() == Rate { runs: 1, crashes: 1 }
}

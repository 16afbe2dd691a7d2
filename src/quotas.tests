import ./attempt { Attempt, Report }
import ./fixtures { at, key }
import ./other_crash { OtherCrash }
import ./script { Script, Selection, Statement }

fn candidate() -> Selection { Script([Statement { sql: "a" }]).whole() }

// Two unreported claims, whose leases end after 20 and 10 seconds, an older one that was reported,
// and one other crash.
fn busy_state() -> State {
  var state = State {}
  claimed = Attempt { fingerprint: [0; 32], expires_at: at(20), stage: :claimed(candidate()) }
  report = Report { outcome: :no_crash, verdict: :no_crash, is_adopted: false }
  state.attempts.insert((key(), "a"), claimed)
  state.attempts.insert((key(), "b"), Attempt { ..claimed, expires_at: at(10) })
  state.attempts.insert((key(), "c"), Attempt {
    ..claimed,
    expires_at: at(5),
    stage: :reported(report),
  })

  state.other_crashes.insert((key(), "x"), OtherCrash { signature: "bang", shortest: candidate() })
  state
}

test "a script has room below its quotas, and at both the claims are the reason" {
  var state = busy_state()
  roomy = Quotas { claims: 4, other_crashes: 2, unreported_claims: 3 }
  make_room_for_claim(edit state, key(), at(30), roomy)
  expect state.attempts.size() == 3 and reached(state, key(), roomy) is none

  expect reached(state, key(), Quotas { claims: 3 }) == :too_many_claims
  expect reached(state, key(), Quotas { other_crashes: 1 }) == :too_many_other_crashes
  expect reached(state, key(), Quotas { claims: 3, other_crashes: 1 }) == :too_many_claims
}

test "only an unreported claim whose lease has ended is forgotten, oldest first" {
  var state = busy_state()
  quotas = Quotas { unreported_claims: 2 }
  expect make_room_for_claim(edit state, key(), at(9), quotas) fails e
    and e.code == "too_many_unreported"

  make_room_for_claim(edit state, key(), at(30), quotas)
  expect state.attempts.all().keys().map(((_, id)) => id) == ["a", "c"]
}

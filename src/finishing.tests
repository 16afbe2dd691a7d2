// Searches that can't be finished, which have to end all the same.
import ./attempt { Crashed, Signature }
import ./other_crash { OtherCrash }
import ./scenes { numbered }
import ./script { Script }
import ./state { Submission }

fn key() -> ScriptKey { ScriptKey { owner: "ann", id: "1" } }

fn at(seconds: Int) -> Moment { Moment.from_seconds(seconds) }

fn crash(signature: Signature) -> Outcome { :crashed(Crashed { signature }) }

// A state with one new script, whose signature is "boom" and whose leases last for a second.
fn submitted(size: Size) -> State {
  var state = State {}
  script = Frozen.of(Script(numbered(size)))
  state.submissions.insert(key(), Submission {
    name: "",
    signature: "boom",
    lease_seconds: 1,
    script,
  })

  state.searches.insert(key(), :confirming)
  state
}

// The same, once a worker has reproduced its crash.
fn confirmed(size: Size) -> State {
  var state = submitted(size)
  _ = work.claim_next(edit state, key(), "whole", at(0))
  expect work.record(edit state, key(), "whole", crash("boom")).is_adopted
  state
}

test "a search with 10,000 other crashes ends at its next claim" {
  var state = confirmed(4)
  shortest = state.submission(key()).script.whole()
  for number in 1..10_000 {
    state.other_crashes.insert((key(), "{number}"), OtherCrash { signature: "{number}", shortest })
  }

  expect work.claim_next(edit state, key(), "last", at(0)) is not none
  _ = work.record(edit state, key(), "last", crash("bang"))

  expect work.claim_next(edit state, key(), "over", at(0)) is none
  expect state.search(key()).has_ended()
}

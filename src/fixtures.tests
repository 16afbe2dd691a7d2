// Helpers for the tests that work on a plain State, with no server.
import ./attempt { Crashed, Outcome, Signature }
import ./leases
import ./quotas { Quotas }
import ./rate { RateRuns }
import ./reports
import ./script { Position, Script, Statement }
import ./state { LeaseSeconds, ScriptKey, State, Submission, Tries }

// The key of the one script that these states have.
pub fn key() -> ScriptKey { ScriptKey { owner: "ann", id: "1" } }

pub fn at(seconds: Int) -> Moment { Moment.from_seconds(seconds) }

pub fn crash(signature: Signature) -> Outcome { :crashed(Crashed { signature }) }

// A state with one new script, whose signature is "boom".
pub fn submitted(
  statements: List<Statement>,
  tries: Tries = 1,
  rate_runs: RateRuns = 0,
  lease_seconds: LeaseSeconds = 1,
) -> State {
  var state = State {}
  script = Frozen.of(Script(statements))
  submission = Submission { name: "", signature: "boom", lease_seconds, script, tries, rate_runs }
  state.submissions.insert(key(), submission)
  state.searches.insert(key(), :confirming)
  state
}

// A state with one script, whose crash a worker has reproduced. Its leases last for a second.
pub fn confirmed(statements: List<Statement>, rate_runs: RateRuns = 0) -> State {
  var state = submitted(statements, rate_runs: rate_runs)
  _ = claim_at(edit state, "whole", at(0))
  expect reports.record(edit state, key(), "whole", crash("boom")).is_adopted
  state
}

// Returns the positions of the candidate that this claim gets.
pub fn claim_at(
  edit state: State,
  id: Str,
  now: Moment,
  limits: Quotas = Quotas {},
) -> List<Position>? {
  leases.claim_next(edit state, key(), id, now, limits)?.candidate.positions
}

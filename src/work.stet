// What workers do to the stored state. Each of these runs inside one change.
import error
import ./attempt { Attempt, fingerprint_of }
import ./script { Selection }
import ./state { ScriptKey, State }

fn is_leased(state: State, key: ScriptKey, candidate: Selection, now: Moment) -> Bool {
  fingerprint = fingerprint_of(candidate)
  leases =
    state.attempts.all_by(it => it.leases).under((key, fingerprint)).after((key, fingerprint, now))
  leases.limit(1).count() > 0
}

// Leases the next candidate under the new `id`, or returns none if there's none to try for now.
pub fn claim_next(edit state: State, key: ScriptKey, id: Str, now: Moment) -> Attempt? {
  (submission, search) = (state.submission(key), state.search(key))
  if search.has_ended() {
    fail error.conflict("this script needs no more work", code: "ended")
  }

  candidate = try search.next_candidate(submission.script, next => is_leased(state, key, next, now))
  attempt = Attempt {
    fingerprint: fingerprint_of(candidate),
    expires_at: now + Duration.from_seconds(submission.lease_seconds),
    candidate,
  }

  state.attempts.insert((key, id), attempt)
  attempt
}

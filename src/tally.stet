// How a candidate's claims stand, which decides whether another worker may have it.
import ./attempt { Fingerprint }
import ./model
import ./state { ScriptKey, State }

// `needed` is how many results it takes in all.
pub data Tally { needed: Int, results: Int, live: Int }

// Each result that comes in lets one more worker hold the candidate, since it has already shown
// that one run wasn't enough.
pub fn Tally.has_room(self) -> Bool { @live <= @results and @live < @needed - @results }

// A candidate that has crashed with the signature is never wanted again, so all the results of one
// that is are misses.
pub fn of_candidate(state: State, key: ScriptKey, fingerprint: Fingerprint, now: Moment) -> Tally {
  claim result.results == model.misses(state, key, fingerprint)
  claim result.live == model.live_leases(state, key, fingerprint, now)

  unreported = state.attempts.all_with_key(it => it.leases, (key, fingerprint)).keys()
  Tally {
    needed: state.tries(key),
    results: misses(state, key, fingerprint),
    live: unreported.count(row_key => state.lease_end(row_key) > now),
  }
}

pub fn misses(state: State, key: ScriptKey, fingerprint: Fingerprint) -> Int {
  claim result == model.misses(state, key, fingerprint)

  state.attempts.count_by(it => it.misses, (key, fingerprint))
}

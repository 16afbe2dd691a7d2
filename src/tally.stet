// How a candidate's claims stand, which decides whether another worker may have it.
import ./attempt { Fingerprint, Purpose }
import ./model
import ./rate { Rate }
import ./state { ScriptKey, State }

// A candidate isn't offered while its lost claims outnumber its results by this many.
const lost_margin = 3

// `needed` is how many results it takes in all.
pub data Tally { needed: Int, results: Int, live: Int, lost: Int }

// Each result that comes in lets one more worker hold the candidate, since it has already shown
// that one run wasn't enough.
fn Tally.has_room(self) -> Bool { @live <= @results and @live < @needed - @results }

fn Tally.has_lost_too_many(self) -> Bool { @lost - @results >= lost_margin }

pub fn Tally.allows_claim(self) -> Bool { @has_room() and not @has_lost_too_many() }

// Whether it would be offered but for its lost claims, and no worker is left to bring a result.
pub fn Tally.is_hopeless(self) -> Bool { @has_room() and @has_lost_too_many() and @live == 0 }

// A candidate that has crashed with the signature is never tried again, so all the results of one
// that is are misses.
pub fn of_trying(state: State, key: ScriptKey, fingerprint: Fingerprint, now: Moment) -> Tally {
  claim result.results == model.misses(state, key, fingerprint)
  claim result.live == model.live_leases(state, key, fingerprint, :trying, now)
  claim result.lost == model.lost_claims(state, key, fingerprint, :trying, now)

  (live, lost) = live_and_lost(state, key, fingerprint, :trying, now)
  Tally { needed: state.tries(key), results: misses(state, key, fingerprint), live, lost }
}

// A script is only measured once, since the best script only gets shorter. So its claims that were
// for measuring are just those of this measuring.
pub fn of_measuring(
  state: State,
  key: ScriptKey,
  best: Fingerprint,
  rate: Rate,
  now: Moment,
) -> Tally {
  (live, lost) = live_and_lost(state, key, best, :measuring, now)
  Tally { needed: state.submission(key).rate_runs, results: rate.runs, live, lost }
}

fn live_and_lost(
  state: State,
  key: ScriptKey,
  fingerprint: Fingerprint,
  purpose: Purpose,
  now: Moment,
) -> (Int, Int) {
  claim result.0 == model.live_leases(state, key, fingerprint, purpose, now)
  claim result.1 == model.lost_claims(state, key, fingerprint, purpose, now)

  unreported =
    state.attempts.all_with_key(it => it.leases, (key, fingerprint, purpose is :measuring)).keys()
  live = unreported.count(row_key => state.lease_end(row_key) > now)
  (live, unreported.size - live + state.losses_of(key, fingerprint).forgotten_for(purpose))
}

pub fn misses(state: State, key: ScriptKey, fingerprint: Fingerprint) -> Int {
  claim result == model.misses(state, key, fingerprint)

  state.attempts.count_by(it => it.misses, (key, fingerprint))
}

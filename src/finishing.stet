// Proves that workers can always move a search on. `State.rules` proves that only raising `tries`
// moves it back, and search_proofs.stet that it can only move so far. Nothing calls this code.
import ./attempt { Outcome, fingerprint_of }
import ./evidence
import ./leases
import ./reports
import ./state { ScriptKey, State }
import ./tally

// A claim on an unfinished script is never refused, unless too many are unreported. It moves the
// search on, or else the candidate that it awaits is out: with this worker, or under a live lease.
pub fn claims_make_progress(edit state: State, key: ScriptKey, id: Str, now: Moment) -> Bool {
  claim succeeds and result

  submission = state.submissions.get(key) else return true
  before = state.searches.get(key) else return true
  awaited = before.awaited(submission.script) else return true
  if state.attempts.has((key, id)) or state.attempts.count_by(it => it.unreported, key) >= 1_000 {
    return true
  }

  is_out = tally.of_trying(state, key, fingerprint_of(awaited), now).live > 0
  lease = leases.claim_next(edit state, key, id, now)
  state.search(key).distance() < before.distance() or lease?.candidate == some(awaited) or is_out
}

// The same while it's measuring, when it awaits runs of its best script.
pub fn measuring_claims_make_progress(
  edit state: State,
  key: ScriptKey,
  id: Str,
  now: Moment,
) -> Bool {
  claim succeeds and result

  before = state.searches.get(key) else return true
  if not state.submissions.has(key) or before.status() is not :measuring { return true }
  if state.attempts.has((key, id)) or state.attempts.count_by(it => it.unreported, key) >= 1_000 {
    return true
  }

  is_out = tally.of_measuring(state, key, before, now).live > 0
  lease = leases.claim_next(edit state, key, id, now)
  state.search(key).distance() < before.distance() or lease?.candidate == before.best() or is_out
}

// A first report is never refused. If it's a result that the search awaits, it moves the search on,
// or else it's one more of the misses that will, whatever that result is and however late it comes.
// If it abandons that run, it's one more of those that will have the candidate given up.
pub fn reports_make_progress(edit state: State, key: ScriptKey, id: Str, outcome: Outcome) -> Bool {
  proved require evidence.is_sound(state)
  claim succeeds and result

  submission = state.submissions.get(key) else return true
  before = state.searches.get(key) else return true
  attempt = state.attempts.get((key, id)) else return true
  :claimed(candidate) = attempt.stage else return true
  is_awaited = match attempt.purpose {
    :trying => before.awaited(submission.script) == some(candidate)
    :measuring => before.status() is :measuring and before.best() == some(candidate)
  }

  _ = reports.record(edit state, key, id, outcome)
  has_moved = state.search(key).distance() < before.distance()
  saved = state.attempts.get((key, id)) else return false
  :reported(report) = saved.stage else return false
  is_counted = saved.fingerprint == fingerprint_of(candidate)
    and saved.purpose == attempt.purpose
    and if outcome is :abandoned {
      report.verdict is :abandoned
    } else {
      saved.purpose is :trying
        and report.verdict.is_miss()
        and tally.misses(state, key, fingerprint_of(candidate)) < submission.tries
    }

  not is_awaited or has_moved or is_counted
}

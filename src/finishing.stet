// Proves that workers can always move a search on. `State.rules` proves that nothing moves it back,
// and search.stet that it can only move so far. Nothing calls this code.
import ./attempt { Outcome, fingerprint_of }
import ./evidence
import ./state { ScriptKey, State }
import ./tally
import ./work

// A claim on an unfinished script is never refused, unless too many are unreported. It moves the
// search on, or else the candidate that it awaits is out: with this worker, or under a live lease.
pub fn claims_make_progress(edit state: State, key: ScriptKey, id: Str, now: Moment) -> Bool {
  claim succeeds and result

  submission = state.submissions.get(key) else return true
  before = state.searches.get(key) else return true
  awaited = before.awaited(submission.script) else return true
  if state.attempts.has((key, id)) or state.attempts.count_by(it => it.unreported, key) >= 1_000 {
    return true
  }

  is_out = tally.of_trying(state, key, fingerprint_of(awaited), now).live > 0
  lease = work.claim_next(edit state, key, id, now)
  state.search(key).distance() < before.distance() or lease?.candidate == some(awaited) or is_out
}

// A first report is never refused. If it's a result for the candidate that the search awaits, it
// moves the search on, whatever that result is and however late it comes.
pub fn reports_make_progress(edit state: State, key: ScriptKey, id: Str, outcome: Outcome) -> Bool {
  proved require evidence.is_sound(state)
  claim succeeds and result

  submission = state.submissions.get(key) else return true
  before = state.searches.get(key) else return true
  some(:claimed(candidate)) = state.attempts.get((key, id))?.stage else return true
  is_awaited = before.awaited(submission.script) == some(candidate)

  _ = work.record(edit state, key, id, outcome)
  not is_awaited or outcome is :abandoned or state.search(key).distance() < before.distance()
}

// Proves that a search is only `done` or `not_reproduced` on the word of saved reports. None of
// this runs, since checking it at each change would mean building every candidate again.
import ./attempt { Attempt, Fingerprint, fingerprint_of }
import ./rules
import ./search { Search }
import ./state { RowKey, ScriptKey, State, Submission }

// Whether a worker has run this candidate to the end, and hasn't seen it crash with `wanted`.
spec fn is_miss(attempt: Attempt, fingerprint: Fingerprint, wanted: Str) -> Bool {
  attempt.fingerprint == fingerprint
    and attempt.stage is :reported(report)
    and (report.outcome is :no_crash
      or (report.outcome is :crashed(crash) and crash.signature != wanted))
}

pub spec fn has_miss(state: State, key: ScriptKey, fingerprint: Fingerprint) -> Bool {
  state.submissions.row(key) is some(submission) and any id: Text {
    state.attempts.row((key, id)) is some(attempt)
      and is_miss(attempt, fingerprint, submission.signature)
  }
}

// The search finds what's ruled out by its verdict, so each verdict has to fit its outcome.
pub spec fn verdicts_are_fair(state: State) -> Bool {
  every row_key: RowKey {
    if state.attempts.row(row_key)?.stage is some(:reported(report))
        and state.submissions.row(row_key.0) is some(submission) {
      rules.is_fair(report, submission.signature)
    }
  }
}

// Whether there's a report behind all that this search takes to be ruled out.
pub spec fn is_backed(state: State, key: ScriptKey, search: Search) -> Bool {
  submission = state.submissions.row(key) else return false
  script = submission.script
  if search is :not_reproduced { return has_miss(state, key, fingerprint_of(script.whole())) }
  best = search.best() else return true
  (every position in best.positions { position < script.size() }) and every at in 0..best.size() {
    if search.has_cleared(at) {
      removal = fingerprint_of(script.without(best, at, at + 1))
      has_miss(state, key, removal) or search.is_unanswered(removal)
    }
  }
}

// A claim has its candidate's fingerprint. That may become the best script, so it only has
// statements that exist.
pub spec fn claims_are_valid(state: State) -> Bool {
  every row_key: RowKey {
    if state.attempts.row(row_key) is some(attempt)
        and attempt.stage is :claimed(candidate)
        and state.submissions.row(row_key.0) is some(submission) {
      attempt.fingerprint == fingerprint_of(candidate)
        and every position in candidate.positions { position < submission.script.size() }
    }
  }
}

// `State.rules` proves that every change keeps this true.
pub spec fn is_sound(state: State) -> Bool {
  verdicts_are_fair(state) and claims_are_valid(state) and every key: ScriptKey {
    if state.searches.row(key) is some(search) { is_backed(state, key, search) }
  }
}

pub proof fn new_state_is_sound() { claim is_sound(State {}) }

// A search is only `done` if, for each statement in its best script, there's a report that the
// crash didn't happen without that statement and what needs it. It's only `not_reproduced` if
// there's such a report on the whole script.
pub proof fn ends_have_reports(state: State, key: ScriptKey) {
  require is_sound(state)
  claim if state.searches.row(key) is some(search) {
    state.submissions.row(key) is some(submission)
      and (if search.status() is :not_reproduced {
        has_miss(state, key, fingerprint_of(submission.script.whole()))
      })
      and (if search.status() is :done {
        search.best() is some(best) and every at in 0..best.size() {
          has_miss(state, key, fingerprint_of(submission.script.without(best, at, at + 1)))
        }
      })
  }
}

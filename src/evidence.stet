// Proves that a search is only `done` or `not_reproduced` on the word of saved reports. None of
// this runs, since checking it at each change would mean building every candidate again.
import ./attempt { Attempt, Fingerprint, fingerprint_of }
import ./model
import ./rules
import ./search { Search }
import ./state { RowKey, ScriptKey, State, Submission }

// Whether a worker has run this candidate to the end, and hasn't seen it crash with `wanted`.
spec fn is_miss(attempt: Attempt, fingerprint: Fingerprint, wanted: Str) -> Bool {
  attempt.fingerprint == fingerprint
    and attempt.purpose is :trying
    and attempt.stage is :reported(report)
    and (report.outcome is :no_crash
      or (report.outcome is :crashed(crash) and crash.signature != wanted))
}

// Whether these are different claims on one of this script's candidates, and each is a miss.
spec fn are_misses(
  state: State,
  key: ScriptKey,
  fingerprint: Fingerprint,
  wanted: Str,
  claims: [RowKey],
) -> Bool {
  claims.all_distinct(row_key => row_key) and every row_key in claims {
    row_key.0 == key
      and state.attempts.row(row_key) is some(attempt)
      and is_miss(attempt, fingerprint, wanted)
  }
}

// Whether the workers' reports show `tries` misses of this candidate, each from its own claim.
pub spec fn shows_ruled_out(state: State, key: ScriptKey, fingerprint: Fingerprint) -> Bool {
  state.submissions.row(key) is some(submission) and any claims: List<RowKey> {
    claims.size >= submission.tries
      and are_misses(state, key, fingerprint, submission.signature, claims)
  }
}

pub proof fn agrees_with_model(state: State, key: ScriptKey, fingerprint: Fingerprint) {
  require verdicts_are_fair(state)
  claim model.is_ruled_out(state, key, fingerprint) == shows_ruled_out(state, key, fingerprint)

  if state.submissions.row(key) is some(submission) {
    listed = model.claims_on(state.attempts, key, fingerprint, :missed)
    prove if listed.size >= submission.tries {
      are_misses(state, key, fingerprint, submission.signature, listed[..submission.tries])
    }

    prove every claims: List<RowKey> {
      if are_misses(state, key, fingerprint, submission.signature, claims) {
        claims.size <= listed.size
      }
    } by {
      pigeonhole(claims, row_key => row_key, listed)
    }
  }
}

// The search finds what's ruled out by its verdict, so each verdict has to fit its outcome.
pub spec fn verdicts_are_fair(state: State) -> Bool {
  every row_key: RowKey {
    if state.attempts.row(row_key)?.stage is some(:reported(report))
        and state.submissions.row(row_key.0) is some(submission) {
      rules.is_fair(report, submission.signature)
    }
  }
}

// Whether there are reports behind all that this search takes to be ruled out, and it's to be
// measured by as many runs as were asked for.
pub spec fn is_backed(state: State, key: ScriptKey, search: Search) -> Bool {
  submission = state.submissions.row(key) else return false
  script = submission.script
  if search is :not_reproduced {
    return shows_ruled_out(state, key, fingerprint_of(script.whole()))
  }

  if search is :confirmed(_) and search.rate_runs() != submission.rate_runs { return false }
  best = search.best() else return true
  (every position in best.positions { position < script.size() }) and every at in 0..best.size() {
    if search.has_cleared(at) {
      removal = fingerprint_of(script.without(best, at, at + 1))
      shows_ruled_out(state, key, removal) or search.is_unanswered(removal)
    }
  }
}

// A claim has its candidate's fingerprint. That may become the best script, so it only has
// statements that exist.
pub spec fn claims_are_valid(state: State) -> Bool {
  every row_key: RowKey {
    if state.attempts.row(row_key) is some(attempt)
        and attempt.stage is :claimed(candidate)
        and state.submissions.row(row_key.0) is some(submission) {
      attempt.fingerprint == fingerprint_of(candidate)
        and every position in candidate.positions { position < submission.script.size() }
    }
  }
}

// `State.rules` proves that every change keeps this true.
pub spec fn is_sound(state: State) -> Bool {
  verdicts_are_fair(state) and claims_are_valid(state) and every key: ScriptKey {
    if state.searches.row(key) is some(search) { is_backed(state, key, search) }
  }
}

pub proof fn new_state_is_sound() { claim is_sound(State {}) }

// A search is only `measuring` or `done` if, for each statement in its best script, there are
// `tries` reports that the crash didn't happen without that statement and what needs it. It's only
// `not_reproduced` if there are as many on the whole script.
pub proof fn ends_have_reports(state: State, key: ScriptKey) {
  require is_sound(state)
  claim if state.searches.row(key) is some(search) {
    state.submissions.row(key) is some(submission)
      and (if search.status() is :not_reproduced {
        shows_ruled_out(state, key, fingerprint_of(submission.script.whole()))
      })
      and (if search.status() is :measuring | :done {
        search.best() is some(best) and every at in 0..best.size() {
          shows_ruled_out(state, key, fingerprint_of(submission.script.without(best, at, at + 1)))
        }
      })
  }
}

// A search is only `done` with a rate of exactly `rate_runs` runs, and only `measuring` with fewer.
// If that's 0, it's done with no rate.
pub proof fn rates_are_complete(state: State, key: ScriptKey) {
  require is_sound(state)
  claim if state.searches.row(key) is some(search)
      and state.submissions.row(key) is some(submission) {
    (if search.status() is :measuring {
      search.rate() is some(rate) and rate.runs < submission.rate_runs
    })
      and (if search.status() is :done {
        match search.rate() {
          some(rate) => rate.runs == submission.rate_runs and rate.runs > 0
          none => submission.rate_runs == 0
        }
      })
  }
}

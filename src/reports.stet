// Recording a worker's report, and all that follows from it.
import error
import ./advancing { advanced, save_search }
import ./attempt { Attempt, Outcome, Report, Signature }
import ./evidence
import ./other_crash { OtherCrash }
import ./script { Selection }
import ./search { Search }
import ./state { ScriptKey, State }

// Records what a worker saw. A report is evidence however late it comes, so the lease isn't
// checked.
pub fn record(edit state: State, key: ScriptKey, id: Str, outcome: Outcome) -> Report {
  claim if succeeds { result.outcome == outcome }
  claim if succeeds and evidence.is_sound(old state) { evidence.is_sound(state) }

  (submission, attempt) = (state.submission(key), state.attempt(key, id))
  candidate = match attempt.stage {
    :claimed(claimed) => claimed
    :reported(earlier) => {
      if earlier.outcome != outcome { fail already_reported() }
      return earlier
    }
  }

  var search = state.search(key), is_adopted = false
  verdict = outcome.verdict(submission.signature)
  match verdict {
    // `save_late` is for a search that had ended before this report. So it has to come before
    // anything that can end the search, as `count_run`, `adopt` and `advanced` all can.
    :reproduced => if search.has_ended() {
      save_late(edit state, key, search, candidate)
    } else {
      if attempt.purpose is :measuring { search.count_run(candidate, is_crash: true) }
      is_adopted = search.adopt(candidate, submission.rate_runs)
    }
    :other_crash | :no_crash => {
      if attempt.purpose is :measuring { search.count_run(candidate, is_crash: false) }
      if outcome is :crashed(crash) {
        save_other_crash(edit state, key, crash.signature, candidate)
      }
    }
    :abandoned => {}
  }

  report = Report { outcome, verdict, is_adopted }
  state.attempts.put((key, id), Attempt { ..attempt, stage: :reported(report) })
  prove if evidence.is_sound(old state) { evidence.is_sound(state) }
  save_search(edit state, key, advanced(state, key, submission.script, search))
  report
}

// Keeps a reproduction that came too late to be adopted, if it's the shortest so far.
fn save_late(edit state: State, key: ScriptKey, search: Search, candidate: Selection) {
  if search.best() is some(best) and best.size() <= candidate.size() { return }
  if state.late_size(key) is some(size) and size <= candidate.size() { return }
  state.late_scripts.put(key, candidate)
}

fn save_other_crash(edit state: State, key: ScriptKey, signature: Signature, candidate: Selection) {
  crash_key = (key, other_crash.id_of(signature))
  var crash = state.other_crashes.get(crash_key)
    else return state.other_crashes.insert(crash_key, OtherCrash { signature, shortest: candidate })

  if crash.signature != signature { panic("no two signatures have the same SHA-256 hash") }
  crash.see_again(candidate)
  state.other_crashes.put(crash_key, crash)
}

pub fn already_reported() -> error.Error {
  error.conflict("this claim already has a report", code: "already_reported")
}

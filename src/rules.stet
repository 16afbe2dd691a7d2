// The rules that every change has to pass, whichever route or job makes it. They test what workers
// sent, and not the verdicts that the code came to.
import ./attempt { Attempt, Report, Signature, fingerprint_of }
import ./other_crash
import ./rate { Rate }
import ./script { Selection }
import ./state { ScriptKey, State, Submission }

pub fn only_owner_changes(before: State, after: State, user_id: Str) -> Bool {
  after.submissions.all_changes(before.submissions, (key, _, _) => key.owner == user_id)
    and after.searches.all_changes(before.searches, (key, _, _) => key.owner == user_id)
    and after.attempts.all_changes(before.attempts, ((key, _), _, now) => {
      may_change_history(after, key, user_id, is_removal: now is none)
    })
    and after.other_crashes.all_changes(before.other_crashes, ((key, _), _, now) => {
      may_change_history(after, key, user_id, is_removal: now is none)
    })
    and after.waste.all_changes(before.waste, ((key, _), _, now) => {
      may_change_history(after, key, user_id, is_removal: now is none)
    })
    and after.late_scripts.all_changes(before.late_scripts, (key, _, now) => {
      may_change_history(after, key, user_id, is_removal: now is none)
    })
}

// The sweeper has no user, and may only remove what a deleted script has left behind.
fn may_change_history(after: State, key: ScriptKey, user_id: Str, is_removal: Bool) -> Bool {
  key.owner == user_id or (is_removal and not after.submissions.has(key))
}

pub fn submissions_are_fixed(before: State, after: State) -> Bool {
  after.submissions.all_changes(before.submissions, (_, was, now) => {
    (some(earlier), some(later)) = (was, now) else return true
    later.tries > earlier.tries and later == Submission { ..earlier, tries: later.tries }
  })
}

// A new script has no history, so that it can't be judged by the reports on a deleted script that
// had the same id.
pub fn scripts_start_afresh(before: State, after: State) -> Bool {
  after.submissions.all_changes(before.submissions, (key, was, now) => {
    if was is not none or now is none { return true }
    after.attempts.count_under(key) == 0
      and after.other_crashes.count_under(key) == 0
      and after.waste.count_under(key) == 0
      and not after.late_scripts.has(key)
  })
}

// A candidate can run when it's claimed, and stays the same until its report.
pub fn candidates_can_run(before: State, after: State) -> Bool {
  after.attempts.all_changes(before.attempts, ((key, _), was, now) => {
    some(:claimed(candidate)) = now?.stage else return true
    if was is some(earlier) { return earlier.stage == :claimed(candidate) }
    after.submissions.get(key) is some(submission) and submission.script.can_run(candidate)
  })
}

// A report outlives its candidate, and only the fingerprint then says what was run.
pub fn fingerprints_match(before: State, after: State) -> Bool {
  after.attempts.all_changes(before.attempts, (_, was, now) => {
    attempt = now else return true
    if was is some(earlier) { return attempt.fingerprint == earlier.fingerprint }
    attempt.stage is :claimed(candidate) and attempt.fingerprint == fingerprint_of(candidate)
  })
}

pub fn verdicts_match(before: State, after: State) -> Bool {
  after.attempts.all_changes(before.attempts, ((key, _), _, now) => {
    some(:reported(report)) = now?.stage else return true
    after.submissions.get(key) is some(submission) and is_fair(report, submission.signature)
  })
}

// This doesn't call `Outcome.verdict`, or a mistake there would change the rule with the code.
pub fn is_fair(report: Report, wanted: Str) -> Bool {
  if report.is_adopted and report.verdict is not :reproduced { return false }
  match report.verdict {
    :reproduced => report.outcome is :crashed(crash) and crash.signature == wanted
    :other_crash => report.outcome is :crashed(crash) and crash.signature != wanted
    :no_crash => report.outcome is :no_crash
    :abandoned => report.outcome is :abandoned
  }
}

// A report is never edited, and is only removed once its script has been deleted.
pub fn reports_are_kept(before: State, after: State) -> Bool {
  after.attempts.all_changes(before.attempts, ((key, _), was, now) => {
    some(:reported(_)) = was?.stage else return true
    now is none and not after.submissions.has(key)
  })
}

pub fn best_only_shrinks(before: State, after: State) -> Bool {
  after.searches.all_changes(before.searches, (key, was, now) => {
    search = now else return not after.submissions.has(key)
    earlier = was?.best() else return true
    search.best() is some(best) and (best == earlier or best.size() < earlier.size())
  })
}

// Whether `holds` is true of each claim that this change reports as a crash. It's given the
// script's key, the claim's candidate and the signature that the worker sent.
fn all_new_crashes(
  before: State,
  after: State,
  holds: readonly fn(ScriptKey, Selection, Signature) -> Bool,
) -> Bool {
  after.attempts.all_changes(before.attempts, ((key, _), was, now) => {
    some(:claimed(candidate)) = was?.stage else return true
    some(:reported(report)) = now?.stage else return true
    :crashed(crash) = report.outcome else return true
    holds(key, candidate, crash.signature)
  })
}

// Whether this change has a report that `candidate` crashed with `signature`.
fn reports_crash(
  before: State,
  after: State,
  key: ScriptKey,
  candidate: Selection,
  signature: Str,
) -> Bool {
  not all_new_crashes(before, after, (script_key, claimed, sent) => {
    not (script_key == key and claimed == candidate and sent == signature)
  })
}

pub fn best_was_reproduced(before: State, after: State) -> Bool {
  after.searches.all_changes(before.searches, (key, was, now) => {
    best = now?.best() else return true
    if was?.best() == some(best) { return true }
    submission = after.submissions.get(key) else return false
    reports_crash(before, after, key, best, submission.signature)
  })
}

// Until the search ends, no reported reproduction is shorter than the best script.
pub fn timely_reproductions_are_adopted(before: State, after: State) -> Bool {
  all_new_crashes(before, after, (key, candidate, signature) => {
    after.submissions.get(key)?.signature != some(signature)
      or (before.searches.get(key) is some(search) and search.has_ended())
      or (after.searches.get(key)?.best() is some(best) and best.size() <= candidate.size())
  })
}

// However late a reproduction comes, the best script or the late one is then no longer than it.
pub fn no_reproduction_is_lost(before: State, after: State) -> Bool {
  all_new_crashes(before, after, (key, candidate, signature) => {
    after.submissions.get(key)?.signature != some(signature)
      or (after.searches.get(key)?.best() is some(best) and best.size() <= candidate.size())
      or (after.late_scripts.get(key) is some(late) and late.size() <= candidate.size())
  })
}

// A late script only gives way to a shorter one, and is kept as long as the submitted script is.
pub fn late_script_only_shrinks(before: State, after: State) -> Bool {
  after.late_scripts.all_changes(before.late_scripts, (key, was, now) => {
    late = now else return not after.submissions.has(key)
    earlier = was else return true
    late.size() < earlier.size()
  })
}

pub fn late_scripts_were_reproduced(before: State, after: State) -> Bool {
  after.late_scripts.all_changes(before.late_scripts, (key, _, now) => {
    late = now else return true
    submission = after.submissions.get(key) else return false
    search = before.searches.get(key) else return false
    search.has_ended()
      and not (search.best() is some(best) and best.size() <= late.size())
      and reports_crash(before, after, key, late, submission.signature)
  })
}

// A different crash is saved with its report, under its own signature and with a script that's no
// longer than the candidate. It's then kept for as long as the submitted script is.
pub fn other_crashes_are_saved(before: State, after: State) -> Bool {
  all_new_crashes(before, after, (key, candidate, signature) => {
    if after.submissions.get(key)?.signature == some(signature) { return true }
    entry = after.other_crashes.get((key, other_crash.id_of(signature))) else return false
    entry.signature == signature and entry.shortest.size() <= candidate.size()
  })
    and after.other_crashes.all_changes(before.other_crashes, ((key, _), was, now) => {
      entry = now else return not after.submissions.has(key)
      earlier = was else return true
      entry.signature == earlier.signature and entry.shortest.size() <= earlier.shortest.size()
    })
}

// Another crash is never saved for the submitted signature, and only shows a script that caused it.
pub fn other_crashes_happened(before: State, after: State) -> Bool {
  after.other_crashes.all_changes(before.other_crashes, ((key, id), was, now) => {
    entry = now else return true
    submission = after.submissions.get(key) else return false
    id == other_crash.id_of(entry.signature)
      and entry.signature != submission.signature
      and (was?.shortest == some(entry.shortest)
        or reports_crash(before, after, key, entry.shortest, entry.signature))
  })
}

// A search that has ended never changes. Nor does its `tries`, which says how sure its answer is.
pub fn ends_are_final(before: State, after: State) -> Bool {
  after.searches.all_changes(before.searches, (_, was, now) => {
    now is none or not (was is some(search) and search.has_ended())
  })
    and after.submissions.all_changes(before.submissions, (key, was, now) => {
      was is none or now is none or before.searches.get(key)?.has_ended() != some(true)
    })
}

// Only raising `tries` can set a search back, and that can happen 99 times at most.
pub fn searches_move_forward(before: State, after: State) -> Bool {
  after.searches.all_changes(before.searches, (key, was, now) => {
    (some(earlier), some(later)) = (was, now) else return true
    later.distance() < earlier.distance()
      or (before.tries(key) is some(fewer) and after.tries(key) is some(more) and more > fewer)
  })
}

// A candidate that was given up stays so until its script is deleted, and gets no new claim,
// except to measure it if it has become the best script.
pub fn giving_up_is_final(before: State, after: State) -> Bool {
  after.waste.all_changes(before.waste, ((key, _), was, now) => {
    waste = now else return not after.submissions.has(key)
    waste.is_given_up or was?.is_given_up != some(true)
  })
    and after.attempts.all_changes(before.attempts, ((key, _), was, now) => {
      (none, some(attempt)) = (was, now) else return true
      attempt.purpose is :measuring or not before.waste_of(key, attempt.fingerprint).is_given_up
    })
}

// A claim that's removed with no report is added to its candidate's count, which never goes down.
pub fn lost_claims_are_counted(before: State, after: State) -> Bool {
  after.attempts.all_changes(before.attempts, ((key, _), was, now) => {
    (some(attempt), none) = (was, now) else return true
    not after.submissions.has(key)
      or after.waste_of(key, attempt.fingerprint).forgotten_for(attempt.purpose)
        > before.waste_of(key, attempt.fingerprint).forgotten_for(attempt.purpose)
  })
    and after.waste.all_changes(before.waste, (_, was, now) => {
      (some(earlier), some(later)) = (was, now) else return true
      later.forgotten >= earlier.forgotten
        and later.forgotten_measuring >= earlier.forgotten_measuring
    })
}

// A claim is for measuring exactly if its search was measuring when it was handed out, and then
// it's on the best script. That never changes, so no earlier claim can pass for one.
pub fn measuring_claims_are_marked(before: State, after: State) -> Bool {
  after.attempts.all_changes(before.attempts, ((key, _), was, now) => {
    attempt = now else return true
    if was is some(earlier) { return attempt.purpose == earlier.purpose }
    search = after.searches.get(key) else return false
    if search.status() is not :measuring { return attempt.purpose is :trying }
    attempt.purpose is :measuring
      and attempt.stage is :claimed(candidate)
      and search.best() == some(candidate)
  })
}

// Each best script's rate starts from zero, and then only changes by a run that measured it.
pub fn rates_only_count_their_runs(before: State, after: State) -> Bool {
  after.searches.all_changes(before.searches, (key, was, now) => {
    search = now else return true
    earlier = if was?.best() == search.best() { was?.rate() } else { none }
    if earlier is none {
      return search.rate() is none or search.rate() == Rate { runs: 0, crashes: 0 }
    }

    search.rate() == earlier
      or not after.attempts.all_changes(before.attempts, ((script_key, _), claimed, reported) => {
        not (script_key == key
          and rate_after(before, key, claimed, reported) is some(rate)
          and search.rate() == some(rate))
      })
  })
}

pub fn measuring_runs_are_counted(before: State, after: State) -> Bool {
  after.attempts.all_changes(before.attempts, ((key, _), was, now) => {
    rate = rate_after(before, key, was, now) else return true
    after.searches.get(key)?.rate() == some(rate)
  })
}

// What the rate has to become, if this edit is the result of a run in the measuring that's going
// on, or is paused.
fn rate_after(before: State, key: ScriptKey, was: Attempt?, now: Attempt?) -> Rate? {
  (search, submission) = (try before.searches.get(key), try before.submissions.get(key))
  some(:claimed(candidate)) = was?.stage else return none
  some(:reported(report)) = now?.stage else return none
  if was?.purpose != some(:measuring) or report.outcome is :abandoned { return none }
  if search.has_ended() or search.best() != some(candidate) { return none }

  rate = try search.rate()
  if rate.runs >= search.rate_runs() { return none }
  is_crash = report.outcome is :crashed(crash) and crash.signature == submission.signature
  Rate { runs: rate.runs + 1, crashes: rate.crashes + (if is_crash { 1 } else { 0 }) }
}

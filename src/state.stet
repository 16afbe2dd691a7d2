// The stored data, and the rules that every change to it has to pass.
import error
import server/saved_state { Tx }
import server/store
import ./attempt { Attempt, Fingerprint, Signature }
import ./other_crash { OtherCrash }
import ./script { Script }
import ./search { Search }

pub const max_scripts = 100  // for each developer

// Every row's key begins with one of these, so it says whose row it is.
pub data ScriptKey { owner: Text, id: Text }
pub ScriptKey is Ordered

pub type Name = Text where it.size <= 200
pub type LeaseSeconds = Int where 1 <= it <= 86_400

// What a developer sent. The script is frozen so that reading the row doesn't copy megabytes.
pub data Submission {
  name: Name,
  signature: Signature,
  lease_seconds: LeaseSeconds,
  script: Frozen<Script>,
}

pub fn Submission.lease_end(self, start: Moment) -> Moment {
  start + Duration.from_seconds(@lease_seconds)
}

pub data SubmissionIndexes { owner: store.Index<Text> }

pub SubmissionIndexes is store.Indexes<ScriptKey, Submission> {
  fn add_keys(edit self, key: ScriptKey, _submission: Submission) { @owner.add(key.owner) }
}

pub data AttemptIndexes {
  leases: store.Index<(ScriptKey, Fingerprint, Moment)>,
  unreported: store.Index<(ScriptKey, Moment)>,
  ruled_out: store.Index<(ScriptKey, Fingerprint)>,  // the memory of what has been tried
}

pub AttemptIndexes is store.Indexes<(ScriptKey, Text), Attempt> {
  fn add_keys(edit self, key: (ScriptKey, Text), attempt: Attempt) {
    match attempt.stage {
      :claimed(_) => {
        @leases.add((key.0, attempt.fingerprint, attempt.expires_at))
        @unreported.add((key.0, attempt.expires_at))
      }
      :reported(report) => if report.verdict.rules_out() {
        @ruled_out.add((key.0, attempt.fingerprint))
      }
    }
  }
}

// A deleted script whose attempts and other crashes are still to be removed.
pub data Deletion { due: Moment }
pub data DeletionIndexes { due: store.Due }

pub DeletionIndexes is store.Indexes<ScriptKey, Deletion> {
  fn add_keys(edit self, _key: ScriptKey, deletion: Deletion) { @due.add(deletion.due) }
}

pub type State {
  pub submissions: store.Table<ScriptKey, Submission, store.InMemory, SubmissionIndexes> =
    store.Table(),
  // A search is kept apart from its submission, since each change writes the whole row.
  pub searches: store.Table<ScriptKey, Search> = store.Table(),
  pub attempts: store.Table<(ScriptKey, Text), Attempt, store.InMemory, AttemptIndexes> =
    store.Table(),
  pub other_crashes: store.Table<(ScriptKey, Text), OtherCrash> = store.Table(),
  pub deletions: store.Table<ScriptKey, Deletion, store.InMemory, DeletionIndexes> = store.Table(),
}

pub State is store.Tables

pub const database = saved_state.Database<State>.new()

pub fn State.submission(self, key: ScriptKey) -> Submission { error.found(@submissions.get(key)) }

pub fn State.search(self, key: ScriptKey) -> Search { error.found(@searches.get(key)) }

pub fn State.attempt(self, key: ScriptKey, id: Str) -> Attempt {
  error.found(@attempts.get((key, id)))
}

pub State is saved_state.Stored {
  keeps_members = true

  fn rules(before: State, after: State, edit tx: Tx) {
    // A new table won't compile until it's listed here.
    State { submissions, searches, attempts, other_crashes, deletions: _ } = after

    // The sweeper has no user, and may only remove what a deleted script has left behind.
    by_owner = submissions.all_changes(before.submissions, (key, _, _) => key.owner == tx.user_id)
      and searches.all_changes(before.searches, (key, _, _) => key.owner == tx.user_id)
      and attempts.all_changes(before.attempts, ((key, _), _, now) => {
        key.owner == tx.user_id or (now is none and not submissions.has(key))
      })
      and other_crashes.all_changes(before.other_crashes, ((key, _), _, now) => {
        key.owner == tx.user_id or (now is none and not submissions.has(key))
      })

    tx.guard_rule("only its owner can change a script", by_owner)

    is_fixed =
      submissions.all_changes(before.submissions, (_, was, now) => { was is none or now is none })
    tx.guard_rule("a submission is never edited", is_fixed)

    is_runnable = attempts.all_changes(before.attempts, ((key, _), _, now) => {
      some(:claimed(candidate)) = now?.stage else return true
      submissions.get(key) is some(submission) and submission.script.can_run(candidate)
    })

    tx.guard_rule("a candidate has all that its statements need", is_runnable)
  }
}

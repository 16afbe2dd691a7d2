// The stored data. Every change to it has to pass the rules in rules.stet.
import error
import server/saved_state { Tx }
import server/store
import ./attempt { Attempt, Fingerprint, Purpose, Signature }
import ./evidence
import ./other_crash { OtherCrash }
import ./rate { RateRuns }
import ./rules
import ./script { Script, Selection }
import ./search { Search }

pub const max_scripts = 100  // for each developer

// Every row's key begins with one of these, so it says whose row it is.
pub data ScriptKey { owner: Text, id: Text }
pub ScriptKey is Ordered

// The key of an attempt or another crash.
pub type RowKey = (ScriptKey, Text)

pub type Name = Text where it.size <= 200
pub type LeaseSeconds = Int where 1 <= it <= 86_400

// How many misses it takes to rule a candidate out.
pub type Tries = Int where 1 <= it <= 100

// What a developer sent, with the `tries` that she has raised it to. The script is frozen so that
// reading the row doesn't copy megabytes.
pub data Submission {
  name: Name,
  signature: Signature,
  lease_seconds: LeaseSeconds,
  script: Frozen<Script>,
  tries: Tries = 1,
  rate_runs: RateRuns = 0,
}

pub fn Submission.lease_end(self, start: Moment) -> Moment {
  start + Duration.from_seconds(@lease_seconds)
}

pub data SubmissionIndexes { owner: store.Index<Text> }

pub SubmissionIndexes is store.Indexes<ScriptKey, Submission> {
  fn add_keys(edit self, key: ScriptKey, _submission: Submission) { @owner.add(key.owner) }
}

// The index key of a candidate's claims for one purpose. The store's keys can't hold a variant, so
// `purpose_key` turns the purpose into a Bool.
pub type PurposeKey = (ScriptKey, Fingerprint, Bool)

pub fn purpose_key(key: ScriptKey, fingerprint: Fingerprint, purpose: Purpose) -> PurposeKey {
  (key, fingerprint, purpose is :measuring)
}

pub data AttemptIndexes {
  leases: store.Index<PurposeKey>,
  unreported: store.Index<ScriptKey>,
  misses: store.Index<(ScriptKey, Fingerprint)>,  // the memory of what has been tried
  abandoned: store.Index<PurposeKey>,
}

pub AttemptIndexes is store.Indexes<(ScriptKey, Text), Attempt> {
  fn add_keys(edit self, key: (ScriptKey, Text), attempt: Attempt) {
    match attempt.stage {
      :claimed(_) => {
        @leases.add(purpose_key(key.0, attempt.fingerprint, attempt.purpose))
        @unreported.add(key.0)
      }
      :reported(report) => if attempt.purpose is :trying and report.verdict.is_miss() {
        @misses.add((key.0, attempt.fingerprint))
      } else if report.verdict is :abandoned {
        @abandoned.add(purpose_key(key.0, attempt.fingerprint, attempt.purpose))
      }
    }
  }
}

// What has come of a candidate's wasted claims, which are those that were lost or abandoned. Most
// candidates have no row.
pub data Waste {
  is_given_up: Bool = false,      // because it had too many of either kind
  forgotten: Size = 0,            // its lost claims for trying that were removed to make room
  forgotten_measuring: Size = 0,  // the same, for measuring
}

pub fn Waste.forgotten_for(self, purpose: Purpose) -> Size {
  match purpose {
    :trying => @forgotten
    :measuring => @forgotten_measuring
  }
}

// A deleted script whose other rows are still to be removed.
pub data Deletion { due: Moment }
pub data DeletionIndexes { due: store.Due }

pub DeletionIndexes is store.Indexes<ScriptKey, Deletion> {
  fn add_keys(edit self, _key: ScriptKey, deletion: Deletion) { @due.add(deletion.due) }
}

pub type State {
  pub submissions: store.Table<ScriptKey, Submission, store.InMemory, SubmissionIndexes> =
    store.Table(),
  // A search is kept apart from its submission, since each change writes the whole row.
  pub searches: store.Table<ScriptKey, Search> = store.Table(),
  pub attempts: store.Table<(ScriptKey, Text), Attempt, store.InMemory, AttemptIndexes> =
    store.Table(),
  pub other_crashes: store.Table<(ScriptKey, Text), OtherCrash> = store.Table(),
  pub waste: store.Table<(ScriptKey, Fingerprint), Waste> = store.Table(),
  // The shortest reproduction that came after its search had ended, if it beats the best script.
  pub late_scripts: store.Table<ScriptKey, Selection> = store.Table(),
  pub deletions: store.Table<ScriptKey, Deletion, store.InMemory, DeletionIndexes> = store.Table(),
}

pub State is store.Tables { waste as "losses" }

pub const database = saved_state.Database<State>.new()

pub fn State.submission(self, key: ScriptKey) -> Submission { error.found(@submissions.get(key)) }

// This doesn't copy the submission's texts, as `submission` does.
pub fn State.tries(self, key: ScriptKey) -> Tries? {
  @submissions.read(key, submission => submission.tries)
}

pub fn State.search(self, key: ScriptKey) -> Search { error.found(@searches.get(key)) }

pub fn State.late_size(self, key: ScriptKey) -> Int? {
  @late_scripts.read(key, late => late.size())
}

pub fn State.attempt(self, key: ScriptKey, id: Str) -> Attempt {
  error.found(@attempts.get((key, id)))
}

pub fn State.waste_of(self, key: ScriptKey, fingerprint: Fingerprint) -> Waste {
  @waste.get((key, fingerprint)) else Waste {}
}

// Whether any claim on this script has left a row behind.
pub fn State.has_history(self, key: ScriptKey) -> Bool {
  @attempts.count_under(key) > 0
    or @other_crashes.count_under(key) > 0
    or @waste.count_under(key) > 0
    or @late_scripts.has(key)
}

// This doesn't copy the attempt's candidate, as `attempt` does.
pub fn State.lease_end(self, row_key: RowKey) -> Moment {
  @attempts.read(row_key, attempt => attempt.expires_at) else panic("an index only has rows' keys")
}

pub State is saved_state.Stored {
  keeps_members = true

  fn rules(before: State, after: State, edit tx: Tx) {
    // A new table won't compile until it's listed here.
    State {
      submissions: _,
      searches: _,
      attempts: _,
      other_crashes: _,
      waste: _,
      late_scripts: _,
      deletions: _,
    } = after

    by_owner = tx.keeps_rule(
      "only its owner can change a script",
      rules.only_owner_changes(before, after, tx.user_id),
    )
    proved require by_owner

    is_fixed = tx.keeps_rule(
      "a submission is never edited, except to raise its tries",
      rules.submissions_are_fixed(before, after),
    )
    proved require is_fixed

    is_fresh =
      tx.keeps_rule("a new script has no history", rules.scripts_start_afresh(before, after))
    proved require is_fresh

    is_runnable = tx.keeps_rule(
      "a candidate has all that its statements need",
      rules.candidates_can_run(before, after),
    )
    proved require is_runnable

    is_identified = tx.keeps_rule(
      "an attempt has the fingerprint of the candidate that was claimed",
      rules.fingerprints_match(before, after),
    )
    proved require is_identified

    is_fair =
      tx.keeps_rule("a verdict follows from what was reported", rules.verdicts_match(before, after))
    proved require is_fair

    is_kept = tx.keeps_rule("a report is kept as it is", rules.reports_are_kept(before, after))
    proved require is_kept

    is_shorter =
      tx.keeps_rule("the best script only gets shorter", rules.best_only_shrinks(before, after))
    proved require is_shorter

    is_reproduced = tx.keeps_rule(
      "the best script has reproduced the signature",
      rules.best_was_reproduced(before, after),
    )
    proved require is_reproduced

    is_adopted = tx.keeps_rule(
      "a shorter reproduction is adopted",
      rules.timely_reproductions_are_adopted(before, after),
    )
    proved require is_adopted

    is_readable = tx.keeps_rule(
      "a reproduction leaves a script to read that's no longer",
      rules.no_reproduction_is_lost(before, after),
    )
    proved require is_readable

    is_late_shorter = tx.keeps_rule(
      "the late script only gets shorter",
      rules.late_script_only_shrinks(before, after),
    )
    proved require is_late_shorter

    is_late = tx.keeps_rule(
      "a late script crashed with the signature after the end, and beats the best one",
      rules.late_scripts_were_reproduced(before, after),
    )
    proved require is_late

    is_saved =
      tx.keeps_rule("a different crash is saved", rules.other_crashes_are_saved(before, after))
    proved require is_saved

    has_happened = tx.keeps_rule(
      "another crash only shows a script that caused it",
      rules.other_crashes_happened(before, after),
    )
    proved require has_happened

    is_final = tx.keeps_rule("the end of a search is final", rules.ends_are_final(before, after))
    proved require is_final

    is_nearer = tx.keeps_rule(
      "a search only moves toward its end, unless its tries are raised",
      rules.searches_move_forward(before, after),
    )
    proved require is_nearer

    stays_given_up = tx.keeps_rule(
      "a candidate that was given up is never tried again",
      rules.giving_up_is_final(before, after),
    )
    proved require stays_given_up

    is_counted = tx.keeps_rule(
      "a forgotten claim still counts as lost",
      rules.lost_claims_are_counted(before, after),
    )
    proved require is_counted

    is_marked = tx.keeps_rule(
      "a claim is for measuring only if it was handed out for that",
      rules.measuring_claims_are_marked(before, after),
    )
    proved require is_marked

    is_earned = tx.keeps_rule(
      "a rate only counts runs that measured its best script",
      rules.rates_only_count_their_runs(before, after),
    )
    proved require is_earned

    is_measured = tx.keeps_rule(
      "each run of a measuring is counted once",
      rules.measuring_runs_are_counted(before, after),
    )
    proved require is_measured

    if not tx.skips_proof {
      proved require if evidence.is_sound(before) { evidence.is_sound(after) }
    }
  }
}

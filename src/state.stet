// The stored data, and the rules that every change to it has to pass.
import error
import server/saved_state { Tx }
import server/store
import ./script { Script }
import ./search { Search }

pub const max_scripts = 100  // for each developer

// Every row's key begins with one of these, so it says whose row it is.
pub data ScriptKey { owner: Text, id: Text }
pub ScriptKey is Ordered

pub type Name = Text where it.size <= 200
pub type Signature = Text where 1 <= it.size <= 2_000

// What a developer sent. The script is frozen so that reading the row doesn't copy megabytes.
pub data Submission { name: Name, signature: Signature, script: Frozen<Script> }

pub data SubmissionIndexes { owner: store.Index<Text> }

pub SubmissionIndexes is store.Indexes<ScriptKey, Submission> {
  fn add_keys(edit self, key: ScriptKey, _submission: Submission) { @owner.add(key.owner) }
}

pub type State {
  pub submissions: store.Table<ScriptKey, Submission, store.InMemory, SubmissionIndexes> =
    store.Table(),
  // A search is kept apart from its submission, since each change writes the whole row.
  pub searches: store.Table<ScriptKey, Search> = store.Table(),
}

pub State is store.Tables

pub const database = saved_state.Database<State>.new()

pub fn State.submission(self, key: ScriptKey) -> Submission { error.found(@submissions.get(key)) }

pub fn State.search(self, key: ScriptKey) -> Search { error.found(@searches.get(key)) }

pub State is saved_state.Stored {
  keeps_members = true

  fn rules(before: State, after: State, edit tx: Tx) {
    State { submissions, searches } = after  // A new table won't compile until it's listed here.

    by_owner = submissions.all_changes(before.submissions, (key, _, _) => key.owner == tx.user_id)
      and searches.all_changes(before.searches, (key, _, _) => key.owner == tx.user_id)
    tx.guard_rule("only its owner can change a script", by_owner)

    is_fixed =
      submissions.all_changes(before.submissions, (_, was, now) => { was is none or now is none })
    tx.guard_rule("a submission is never edited", is_fixed)
  }
}

// Deleting a script. It's gone at once, but it may leave too many rows behind for one change, so
// those are removed in the background.
import error
import server/http
import server/jobs
import server/saved_state { Tx }
import ./state { Deletion, ScriptKey, State, database }

const batch_size = 2_000

pub fn add_sweeper(edit router: http.Router<Text>) {
  router.background(
    () => jobs.when_due(database, state => state.deletions.times(it => it.due), sweep)
  )
}

pub fn delete(edit state: State, key: ScriptKey, now: Moment) {
  if not state.submissions.has(key) { fail error.not_found() }
  state.submissions.remove(key)
  state.searches.remove(key)
  state.deletions.put(key, Deletion { due: now })
}

fn sweep(edit state: State, edit _tx: Tx, key: ScriptKey) {
  if state.submissions.has(key) { panic("a deleted script's id is never used again") }

  _ = state.attempts.remove_range(:under(key), batch_size)
  _ = state.other_crashes.remove_range(:under(key), batch_size)
  _ = state.losses.remove_range(:under(key), batch_size)
  if not state.has_history(key) {
    state.deletions.remove(key)
  } else {
    _ = state.deletions.update(key, deletion => deletion.due += 1ms)
  }
}

// Deleting a script. It's gone at once, but it may leave too many rows behind for one change, so
// those are removed in the background.
import error
import server/http
import server/jobs
import server/saved_state { Tx }
import ./state { Deletion, ScriptKey, State, database }

// How many rows one change removes. Each takes up to about 2 KB while it's removed, and a full
// server stops any task that needs over 1.4% of its memory limit, which is 910 KB at 64M.
const batch_size = 200

pub fn add_sweeper(edit router: http.Router<Text>) {
  router.background(
    () => jobs.when_due(database, state => state.deletions.times(it => it.due), sweep)
  )
}

pub fn delete(edit state: State, key: ScriptKey, now: Moment) {
  if not state.submissions.has(key) { fail error.not_found() }
  state.submissions.remove(key)
  state.searches.remove(key)
  state.deletions.put(key, Deletion { due: now })
}

fn sweep(edit state: State, edit tx: Tx, key: ScriptKey) {
  if state.submissions.has(key) { panic("a deleted script's id is never used again") }

  tx.allow_when_full()
  state.late_scripts.remove(key)
  var left = batch_size
  left -= state.other_crashes.remove_range(:under(key), left).size
  left -= state.attempts.remove_range(:under(key), left).size
  _ = state.waste.remove_range(:under(key), left)
  if not state.has_history(key) {
    state.deletions.remove(key)
  } else {
    _ = state.deletions.update(key, deletion => deletion.due += 1ms)
  }
}

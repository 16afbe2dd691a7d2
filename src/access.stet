// Who may do what. A script belongs to the developer who submitted it. Handlers get its key only
// from here, and the key begins with the caller's id, so nobody can name another's rows.
import codec
import server/http { SignedIn }
import server/saved_state { Tx }
import ./state { ScriptKey, State }

// The key of one of the caller's scripts.
pub fn key_to_read(caller: SignedIn<Text>, id: Str) -> ScriptKey {
  claim result.owner == caller.id

  ScriptKey { owner: caller.id, id }
}

// The key of one of the scripts of whoever the change is for.
pub fn key_to_write(tx: Tx, id: Str) -> ScriptKey {
  claim result.owner == tx.user_id

  ScriptKey { owner: tx.user_id, id }
}

// An id for a script or a claim, which sorts by time. `tx.new_id()` won't do, since its counter
// shows how many other ids were made in the same millisecond.
pub fn new_id(now: Moment) -> Text { "{now.micros().hex(14)}{codec.hex(Random.bytes(9))}" }

// A worker's key acts for the developer who made it, but only on routes that have these options.
pub const for_workers = http.Options { caller_kinds: ["_", "key"] }

// The keys of all the caller's scripts, oldest first.
pub fn own_keys(state: State, caller: SignedIn<Text>) -> List<ScriptKey> {
  claim result.strictly_sorted((a, b) => a < b)
  claim every key: ScriptKey {
    result.has(key) == (key.owner == caller.id and state.submissions.row(key) is not none)
  }

  state.submissions.all_with_key(it => it.owner, caller.id).keys()
}

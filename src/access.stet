// Who may do what. A script belongs to the developer who submitted it. Handlers get its key only
// from here, and the key begins with the caller's id, so nobody can name another's rows.
import server/saved_state { Tx }
import ./state { ScriptKey }

// The key of one of the scripts of whoever the change is for.
pub fn key_to_write(tx: Tx, id: Str) -> ScriptKey {
  claim result.owner == tx.user_id

  ScriptKey { owner: tx.user_id, id }
}

// Giving up on a candidate whose workers never come back. A claim is lost when its lease has ended
// and it has no report.
import ./attempt { Fingerprint }
import ./state { Losses, RowKey, ScriptKey, State }

pub const max_lost_claims = 3

pub fn is_given_up(state: State, key: ScriptKey, fingerprint: Fingerprint) -> Bool {
  state.losses_of(key, fingerprint).is_given_up
}

pub fn has_lost_too_many(
  state: State,
  key: ScriptKey,
  fingerprint: Fingerprint,
  now: Moment,
) -> Bool {
  unreported = state.attempts.all_with_key(it => it.leases, (key, fingerprint)).keys()
  lapsed = unreported.count(row_key => state.lease_end(row_key) <= now)
  state.losses_of(key, fingerprint).forgotten >= max_lost_claims - lapsed
}

// This is saved, since a late report means that its claim is no longer lost.
pub fn give_up(edit state: State, key: ScriptKey, fingerprint: Fingerprint) {
  state.losses.put((key, fingerprint), Losses {
    ..state.losses_of(key, fingerprint),
    is_given_up: true,
  })
}

// Removes a lost claim, which still counts against its candidate.
pub fn forget(edit state: State, row_key: RowKey) {
  fingerprint = state.attempts.read(row_key, attempt => attempt.fingerprint)
    else panic("only a saved claim is forgotten")
  var losses = state.losses_of(row_key.0, fingerprint)
  losses.forgotten += 1
  state.losses.put((row_key.0, fingerprint), losses)
  state.attempts.remove(row_key)
}

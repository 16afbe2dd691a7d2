// Giving up on a candidate whose workers never come back, or keep abandoning it. A claim is lost
// when its lease has ended and it has no report.
import ./attempt { Fingerprint }
import ./model
import ./state { Losses, RowKey, ScriptKey, State }

pub fn is_given_up(state: State, key: ScriptKey, fingerprint: Fingerprint) -> Bool {
  state.losses_of(key, fingerprint).is_given_up
}

// This is saved, since a late report means that its claim is no longer lost.
pub fn give_up(edit state: State, key: ScriptKey, candidates: [Fingerprint]) {
  claim identical(state, State { ..old state, losses: state.losses })
  claim are_given_up(old state, state, key, candidates)

  spec before = state
  for at, fingerprint in candidates {
    invariant are_given_up(before, state, key, candidates[..at])

    state.losses.put((key, fingerprint), Losses {
      ..state.losses_of(key, fingerprint),
      is_given_up: true,
    })
  }
}

// Whether the only change to the table of losses is that these candidates are given up.
pub spec fn are_given_up(
  before: State,
  after: State,
  key: ScriptKey,
  candidates: [Fingerprint],
) -> Bool {
  every row_key: (ScriptKey, Fingerprint) {
    after.losses.row(row_key)
      == if row_key.0 == key and candidates.has(row_key.1) {
        some(Losses { ..(before.losses.row(row_key) else Losses {}), is_given_up: true })
      } else {
        before.losses.row(row_key)
      }
  }
}

// Removes a lost claim, which still counts against its candidate.
pub fn forget(edit state: State, row_key: RowKey) {
  claim is_forgotten(old state, state, row_key)

  (fingerprint, purpose) = state.attempts.read(
    row_key,
    attempt => (attempt.fingerprint, attempt.purpose),
  ) else panic("only a saved claim is forgotten")
  var losses = state.losses_of(row_key.0, fingerprint)
  match purpose {
    :trying => losses.forgotten += 1
    :measuring => losses.forgotten_measuring += 1
  }

  state.losses.put((row_key.0, fingerprint), losses)
  state.attempts.remove(row_key)
}

// Whether just this claim has gone, and its candidate's count for its purpose is one higher.
pub spec fn is_forgotten(before: State, after: State, row_key: RowKey) -> Bool {
  attempt = before.attempts.row(row_key) else return false
  losses_key = (row_key.0, attempt.fingerprint)
  was = before.losses.row(losses_key) else Losses {}
  after.attempts.differs_only_at(before.attempts, row_key)
    and after.attempts.row(row_key) is none
    and after.losses.differs_only_at(before.losses, losses_key)
    and after.losses.row(losses_key) is some(losses)
    and losses.is_given_up == was.is_given_up
    and losses.forgotten == was.forgotten + (if attempt.purpose is :trying { 1 } else { 0 })
    and losses.forgotten_measuring
      == was.forgotten_measuring + (if attempt.purpose is :measuring { 1 } else { 0 })
}

// For privacy.stet: giving up the same candidates keeps a script's rows the same in two states.
pub proof fn give_ups_agree(
  one: State,
  other: State,
  one_after: State,
  other_after: State,
  key: ScriptKey,
  candidates: [Fingerprint],
) {
  require model.have_same_history(one, other, key)
  require are_given_up(one, one_after, key, candidates),
    are_given_up(other, other_after, key, candidates)
  require identical(one.attempts, one_after.attempts),
    identical(other.attempts, other_after.attempts)
  require identical(one.submissions, one_after.submissions),
    identical(other.submissions, other_after.submissions)

  about are_given_up(one, one_after, key, candidates),
    are_given_up(other, other_after, key, candidates)
  claim model.have_same_history(one_after, other_after, key)
}

// Giving up on a candidate that has wasted too many claims. A claim is wasted if it brings no
// result: either its worker abandons it, or it's lost, because its lease has ended with no report.
import ./attempt { Fingerprint }
import ./model
import ./state { Waste, RowKey, ScriptKey, State }

pub fn is_given_up(state: State, key: ScriptKey, fingerprint: Fingerprint) -> Bool {
  state.waste_of(key, fingerprint).is_given_up
}

// This is saved, since a late report means that its claim is no longer lost.
pub fn give_up(edit state: State, key: ScriptKey, candidates: [Fingerprint]) {
  claim identical(state, State { ..old state, waste: state.waste })
  claim are_given_up(old state, state, key, candidates)

  spec before = state
  for at, fingerprint in candidates {
    invariant are_given_up(before, state, key, candidates[..at])

    state.waste.put((key, fingerprint), Waste {
      ..state.waste_of(key, fingerprint),
      is_given_up: true,
    })
  }
}

// Whether the only change to the table of waste is that these candidates are given up.
pub spec fn are_given_up(
  before: State,
  after: State,
  key: ScriptKey,
  candidates: [Fingerprint],
) -> Bool {
  every row_key: (ScriptKey, Fingerprint) {
    after.waste.row(row_key)
      == if row_key.0 == key and candidates.has(row_key.1) {
        some(Waste { ..(before.waste.row(row_key) else Waste {}), is_given_up: true })
      } else {
        before.waste.row(row_key)
      }
  }
}

// Removes a lost claim, which still counts against its candidate.
pub fn forget(edit state: State, row_key: RowKey) {
  claim is_forgotten(old state, state, row_key)

  (fingerprint, purpose) = state.attempts.read(
    row_key,
    attempt => (attempt.fingerprint, attempt.purpose),
  ) else panic("only a saved claim is forgotten")
  var waste = state.waste_of(row_key.0, fingerprint)
  match purpose {
    :trying => waste.forgotten += 1
    :measuring => waste.forgotten_measuring += 1
  }

  state.waste.put((row_key.0, fingerprint), waste)
  state.attempts.remove(row_key)
}

// Whether just this claim has gone, and its candidate's count for its purpose is one higher.
pub spec fn is_forgotten(before: State, after: State, row_key: RowKey) -> Bool {
  attempt = before.attempts.row(row_key) else return false
  waste_key = (row_key.0, attempt.fingerprint)
  was = before.waste.row(waste_key) else Waste {}
  after.attempts.differs_only_at(before.attempts, row_key)
    and after.attempts.row(row_key) is none
    and after.waste.differs_only_at(before.waste, waste_key)
    and after.waste.row(waste_key) is some(waste)
    and waste.is_given_up == was.is_given_up
    and waste.forgotten == was.forgotten + (if attempt.purpose is :trying { 1 } else { 0 })
    and waste.forgotten_measuring
      == was.forgotten_measuring + (if attempt.purpose is :measuring { 1 } else { 0 })
}

// For privacy.stet: giving up the same candidates keeps a script's rows the same in two states.
pub proof fn give_ups_agree(
  one: State,
  other: State,
  one_after: State,
  other_after: State,
  key: ScriptKey,
  candidates: [Fingerprint],
) {
  require model.have_same_history(one, other, key)
  require are_given_up(one, one_after, key, candidates),
    are_given_up(other, other_after, key, candidates)
  require identical(one.attempts, one_after.attempts),
    identical(other.attempts, other_after.attempts)
  require identical(one.submissions, one_after.submissions),
    identical(other.submissions, other_after.submissions)

  about are_given_up(one, one_after, key, candidates),
    are_given_up(other, other_after, key, candidates)
  claim model.have_same_history(one_after, other_after, key)
}

// Limits on what one script may store. They're only tested at a new claim, so that no report is
// turned away.
import error
import ./search { StopReason }
import ./state { RowKey, ScriptKey, State }
import ./waste

pub data Quotas {
  claims: Int = 1_000_000,
  other_crashes: Int = 10_000,
  unreported_claims: Int = 1_000,  // Each of these holds a whole candidate.
}

// The quota that this script has used up, if any. Its search can't go on.
pub fn reached(state: State, key: ScriptKey, quotas: Quotas) -> StopReason? {
  if state.attempts.count_under(key) >= quotas.claims { return :too_many_claims }
  if state.other_crashes.count_under(key) >= quotas.other_crashes { return :too_many_other_crashes }
  none
}

// Whether a search may stop for this reason. One that names a quota needs that quota to be used up,
// and if both are, it has to name the claims. `no_result` names none, so it isn't judged here.
// This doesn't call `reached`, which is the code that it checks.
pub spec fn is_right_reason(
  reason: StopReason,
  state: State,
  key: ScriptKey,
  limits: Quotas,
) -> Bool {
  has_claims_left = state.attempts.count_in(:under(key)) < limits.claims
  match reason {
    :no_result => true
    :too_many_claims => not has_claims_left
    :too_many_other_crashes =>
      has_claims_left and state.other_crashes.count_in(:under(key)) >= limits.other_crashes
  }
}

// Fails unless the script has room for another claim. Workers that died never report, so to make
// room this may forget the claim whose lease ended longest ago.
pub fn make_room_for_claim(edit state: State, key: ScriptKey, now: Moment, quotas: Quotas) {
  // All that it can do is forget claims of this script whose leases ended with no report.
  claim identical(state, State { ..old state, attempts: state.attempts, waste: state.waste })
  claim every row_key: RowKey {
    identical(state.attempts.row(row_key), (old state).attempts.row(row_key))
      or (row_key.0 == key
        and state.attempts.row(row_key) is none
        and (old state).attempts.row(row_key) is some(forgotten)
        and forgotten.stage is :claimed(_)
        and forgotten.expires_at <= now)
  }

  claim if succeeds {
    claim_to_forget(old state, key, now, quotas) returns lapsed and match lapsed {
      some(row_key) => waste.is_forgotten(old state, state, row_key)
      none => identical(state, old state)
    }
  }

  // Workers that died can't block a script. One ended lease makes room.
  claim every id: Text {
    if (old state).attempts.row((key, id)) is some(attempt)
        and attempt.stage is :claimed(_)
        and attempt.expires_at <= now {
      succeeds
    }
  }

  if claim_to_forget(state, key, now, quotas) is some(lapsed) { waste.forget(edit state, lapsed) }
}

// Returns none if there's room already.
pub fn claim_to_forget(state: State, key: ScriptKey, now: Moment, quotas: Quotas) -> RowKey? {
  if state.attempts.count_by(it => it.unreported, key) < quotas.unreported_claims { return none }

  unreported = state.attempts.all_with_key(it => it.unreported, key).keys()
  lease_ends = unreported.map(row_key => state.lease_end(row_key))
  oldest = lease_ends.find_min_by(lease_end => lease_end) else panic("the quota isn't 0")
  if lease_ends[oldest] > now {
    fail error.conflict("report or abandon some claims first", code: "too_many_unreported")
  }

  unreported[oldest]
}

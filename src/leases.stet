// Leasing a candidate to a worker, and renewing that lease. Each runs inside one change.
import error
import ./attempt { Attempt, Fingerprint, fingerprint_of }
import ./choosing
import ./evidence
import ./model
import ./quotas { Quotas }
import ./reports
import ./script { Selection }
import ./state { ScriptKey, State }
import ./tally

// Whether this claim is saved with a lease that ends at `end`, a whole `lease_seconds` from now.
spec fn is_held_until(state: State, key: ScriptKey, id: Str, now: Moment, end: Moment) -> Bool {
  state.attempts.row((key, id))?.expires_at == some(end)
    and state.submissions.row(key) is some(submission)
    and end == now + Duration.from_seconds(submission.lease_seconds)
}

pub data Lease { candidate: Selection, expires_at: Moment }

// Leases the next candidate under the new `id`, or returns none if there's none to try for now.
pub fn claim_next(
  edit state: State,
  key: ScriptKey,
  id: Str,
  now: Moment,
  limits: Quotas = Quotas {},
) -> Lease? {
  require not state.attempts.has((key, id))
  claim if succeeds and evidence.is_sound(old state) { evidence.is_sound(state) }

  // The candidate is saved as it's offered. It has room for a lease, and hasn't had too many
  // claims lost or abandoned. Unless it's the best script being measured, it isn't ruled out or
  // given up.
  claim if succeeds and result is some(lease) {
    state.attempts.row((key, id))?.stage == some(:claimed(lease.candidate))
      and is_held_until(state, key, id, now, lease.expires_at)
      and state.searches.row(key) is some(search)
      and if search.status() is :measuring {
        search.best() == some(lease.candidate) and model.may_measure(old state, key, search, now)
      } else {
        not model.is_ruled_out(old state, key, fingerprint_of(lease.candidate))
          and not model.is_given_up(old state, key, fingerprint_of(lease.candidate))
          and model.has_room(old state, key, fingerprint_of(lease.candidate), now)
          and not model.has_lost_too_many(old state, key, fingerprint_of(lease.candidate), now)
          and not model.has_abandoned_too_many(old state, key, fingerprint_of(lease.candidate))
      }
  }

  // No candidate is given up before it has had too many claims lost or abandoned, or while a worker
  // is running it.
  claim every fingerprint: Fingerprint {
    if succeeds
        and model.is_given_up(state, key, fingerprint)
        and not model.is_given_up(old state, key, fingerprint) {
      model.has_wasted_too_many(old state, key, fingerprint, now)
        and not model.has_lease(old state, key, fingerprint, now)
    }
  }

  // A search only stops for a quota that it has reached.
  claim if succeeds and state.searches.row(key)?.stop_reason() is some(reason) {
    quotas.is_right_reason(reason, old state, key, limits)
  }

  candidate = try choosing.choose(edit state, key, now, limits)
  hand_out(edit state, key, id, candidate, now, limits)
}

// Saves a new claim on this candidate. It's only public for privacy.stet, which proves this half of
// `claim_next` apart from `choosing.choose`. A route calls `claim_next`, and never one half alone.
pub fn hand_out(
  edit state: State,
  key: ScriptKey,
  id: Str,
  take candidate: Selection,
  now: Moment,
  limits: Quotas,
) -> Lease {
  claim if succeeds
      and evidence.is_sound(old state)
      and state.submissions.row(key) is some(submission)
      and submission.script.is_runnable(old candidate)
      and (old state).attempts.row((key, id)) is none {
    evidence.is_sound(state)
  }

  claim identical(state, State { ..old state, attempts: state.attempts, waste: state.waste })

  quotas.make_room_for_claim(edit state, key, now, limits)
  prove if evidence.is_sound(old state) { evidence.is_sound(state) }
  expires_at = state.submission(key).lease_end(now)
  attempt = Attempt {
    fingerprint: fingerprint_of(candidate),
    expires_at,
    stage: :claimed(candidate),
    purpose: if state.search(key).status() is :measuring { :measuring } else { :trying },
  }

  state.attempts.insert((key, id), attempt)
  Lease { candidate, expires_at }
}

// Extends a lease, and returns its new end. This is also how a worker learns that its candidate has
// been canceled. That isn't stored, since it follows from the best script and what was ruled out.
pub fn renew(edit state: State, key: ScriptKey, id: Str, now: Moment) -> Moment {
  // A worker is told to go on exactly if its lease is live, and its run could still be of use.
  claim if (old state).attempts.row((key, id)) is some(held)
      and held.stage is :claimed(running)
      and (old state).searches.row(key) is some(search)
      and (old state).submissions.has(key) {
    succeeds
      == (held.expires_at > now and not search.has_ended() and match held.purpose {
        :trying => not (search.best() is some(best) and best.size() <= running.size())
          and not model.is_ruled_out(old state, key, held.fingerprint)
        :measuring => search.best() == some(running)
          and search.rate() is some(rate)
          and rate.runs < search.rate_runs()
      })
  }

  claim if succeeds { is_held_until(state, key, id, now, result) }

  attempt = state.attempt(key, id)
  :claimed(candidate) = attempt.stage else fail reports.already_reported()
  is_needed = match attempt.purpose {
    :trying =>
      state.search(key).wants(candidate) and not tally.is_ruled_out(state, key, attempt.fingerprint)
    :measuring => state.search(key).is_measuring(candidate)
  }

  if not is_needed {
    fail error.conflict("this candidate is no longer needed", code: "canceled")
  }

  // Another worker may have the candidate by now.
  if attempt.expires_at <= now { fail error.conflict("this lease has ended", code: "expired") }

  expires_at = state.submission(key).lease_end(now)
  state.attempts.put((key, id), Attempt { ..attempt, expires_at })
  expires_at
}

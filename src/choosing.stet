// Choosing the candidate that a claim gets. On the way, this gives up hopeless candidates, and
// stops a search that can't go on.
import error
import ./advancing { advanced, save_search }
import ./attempt { Fingerprint, fingerprint_of }
import ./evidence
import ./model
import ./quotas { Quotas }
import ./script { Script, Selection }
import ./search { Next, Search, window }
import ./state { ScriptKey, State }
import ./tally
import ./waste

// Saves how far the search has come, and returns the candidate to offer, or none if there's none to
// try for now. If a quota leaves no room for that candidate, the search stops instead.
//
// This is the first half of `leases.claim_next`, which is what a route calls. Its only other caller
// is privacy.stet, for which a whole claim is too long to prove in one go.
pub fn choose(edit state: State, key: ScriptKey, now: Moment, limits: Quotas) -> Selection? {
  claim if succeeds and evidence.is_sound(old state) { evidence.is_sound(state) }
  claim identical(state, State { ..old state, searches: state.searches, waste: state.waste })
  claim if succeeds {
    state.searches.differs_only_at((old state).searches, key)
      and state.searches.row(key) is some(later)
      and (old state).searches.row(key) is some(earlier)
      and later.best() == earlier.best()
      and later.keeps_rate_of(earlier)
  }

  claim if succeeds and result is some(candidate) {
    state.submissions.row(key) is some(submitted)
      and submitted.script.is_runnable(candidate)
      and state.searches.row(key) is some(later)
      and if later.status() is :measuring {
        later.best() == some(candidate) and model.may_measure(old state, key, later, now)
      } else {
        not model.is_taken(old state, key, fingerprint_of(candidate), now)
      }
  }

  claim if succeeds and state.searches.row(key)?.stop_reason() is some(reason) {
    quotas.is_right_reason(reason, old state, key, limits)
  }

  submission = state.submission(key)
  if state.search(key).has_ended() {
    fail error.conflict("this script needs no more work", code: "ended")
  }

  (moved, to_try) = look_ahead(edit state, key, submission.script, state.search(key), now)
  (search, found) = if moved.status() is :measuring {
    offer_best(state, key, submission.script, moved, now)
  } else {
    (moved, to_try)
  }

  if found is not none and quotas.reached(state, key, limits) is some(reason) {
    save_search(edit state, key, search.stopped_for(reason))
    return none
  }

  save_search(edit state, key, search)
  found
}

// Finds the candidate to offer, and gives up the hopeless ones before it. Also returns the search,
// once it has moved past those.
fn look_ahead(
  edit state: State,
  key: ScriptKey,
  script: Script,
  search: Search,
  now: Moment,
) -> (Search, Selection?) {
  claim identical(state, State { ..old state, waste: state.waste })
  claim if evidence.is_sound(old state)
      and (old state).submissions.row(key) is some(submission)
      and submission.script.statements == script.statements
      and evidence.is_backed(old state, key, search) {
    evidence.is_sound(state) and evidence.is_backed(state, key, result.0)
  }

  claim result.0.keeps_rate_of(search)
  claim if search.awaited(script) is some(awaited) {
    result.0.distance() < search.distance()
      or result.1 == some(awaited)
      or model.has_lease(old state, key, fingerprint_of(awaited), now)
  }

  caught_up = advanced(state, key, script, search)
  next = free_candidate(state, key, script, caught_up, now)
  hopeless = hopeless_among(state, key, next.skipped, now)
  if hopeless.is_empty() { return (caught_up, next.candidate) }

  waste.give_up(edit state, key, hopeless)
  (advanced(state, key, script, caught_up), next.candidate)
}

fn free_candidate(
  state: State,
  key: ScriptKey,
  script: Script,
  search: Search,
  now: Moment,
) -> Next {
  spec count = model.taken_count(state, key, script, search, now)
  claim result.skipped == search.upcoming(script, count)
  claim every fingerprint in result.skipped { model.is_taken(state, key, fingerprint, now) }
  claim if search.awaited(script) is some(awaited) {
    result.candidate == some(awaited) or result.skipped.has(fingerprint_of(awaited))
  }

  claim result.candidate == if count == window { none } else { search.ahead(count).awaited(script) }

  search.next_candidate(script, fingerprint => tally.is_taken(state, key, fingerprint, now))
}

fn hopeless_among(
  state: State,
  key: ScriptKey,
  skipped: [Fingerprint],
  now: Moment,
) -> List<Fingerprint> {
  claim result == model.hopeless_among(state, key, skipped, now)
  claim every fingerprint: Fingerprint {
    result.has(fingerprint)
      == (skipped.has(fingerprint) and model.is_hopeless(state, key, fingerprint, now))
  }

  skipped.filter(fingerprint => tally.is_hopeless(state, key, fingerprint, now))
}

// Offers the best script while it's being measured, if it has room. Giving it up stops the search.
fn offer_best(
  state: State,
  key: ScriptKey,
  script: Script,
  search: Search,
  now: Moment,
) -> (Search, Selection?) {
  proved require search.status() is :measuring
  claim result.0
    == if model.cannot_measure(state, key, search, now) {
      search.stopped_for(:no_result)
    } else {
      search
    }

  claim result.1 == if model.may_measure(state, key, search, now) { search.best() } else { none }
  claim if result.1 is some(offered) { script.is_runnable(offered) }

  best = search.best() else panic("only a best script is measured")
  if not script.can_run(best) { panic("the best script was once a candidate") }
  standing = tally.of_measuring(state, key, search, now)
  if standing.is_hopeless() { return (search.stopped_for(:no_result), none) }
  (search, if standing.allows_claim() { best } else { none })
}

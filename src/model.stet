// A slow, plain version of how tally.stet, advancing.stet and choosing.stet consult a script's
// rows. It's proved to give the same answers, and it reads rows with no index or loop, so a proof
// can compare it in two states.
import server/store
import ./attempt { Attempt, Fingerprint, Purpose, fingerprint_of }
import ./script { Script, Selection }
import ./search { Search, window }
import ./state { AttemptIndexes, RowKey, ScriptKey, State }

pub type Attempts = store.Table<RowKey, Attempt, store.InMemory, AttemptIndexes>

// The kinds of claim that are counted.
pub type Kind = missed | abandoned(Purpose) | live(Purpose, Moment) | lost(Purpose, Moment)

spec fn is_of_kind(attempt: Attempt, kind: Kind) -> Bool {
  match kind {
    :missed =>
      attempt.purpose is :trying and attempt.stage is :reported(report) and report.verdict.is_miss()
    :abandoned(purpose) => attempt.purpose == purpose
      and attempt.stage is :reported(report)
      and report.verdict is :abandoned
    :live(purpose, now) =>
      attempt.purpose == purpose and attempt.stage is :claimed(_) and attempt.expires_at > now
    :lost(purpose, now) =>
      attempt.purpose == purpose and attempt.stage is :claimed(_) and attempt.expires_at <= now
  }
}

pub spec fn is_counted(
  attempts: Attempts,
  key: ScriptKey,
  fingerprint: Fingerprint,
  kind: Kind,
  row_key: RowKey,
) -> Bool {
  row_key.0 == key
    and attempts.row(row_key) is some(attempt)
    and attempt.fingerprint == fingerprint
    and is_of_kind(attempt, kind)
}

// The keys of this candidate's saved claims of one kind.
pub spec fn claims_on(
  attempts: Attempts,
  key: ScriptKey,
  fingerprint: Fingerprint,
  kind: Kind,
) -> [RowKey] {
  opaque

  claim result.strictly_sorted((a, b) => a < b)
  claim every row_key: RowKey {
    result.has(row_key) == is_counted(attempts, key, fingerprint, kind, row_key)
  }

  attempts.entries()
    .map(entry => entry.0)
    .filter(row_key => is_counted(attempts, key, fingerprint, kind, row_key))
}

pub proof fn is_only_list(
  attempts: Attempts,
  key: ScriptKey,
  fingerprint: Fingerprint,
  kind: Kind,
  found: [RowKey],
) {
  require found.strictly_sorted((a, b) => a < b)
  require every row_key: RowKey {
    found.has(row_key) == is_counted(attempts, key, fingerprint, kind, row_key)
  }

  claim found.size == claims_on(attempts, key, fingerprint, kind).size

  same_members_sorted(found, claims_on(attempts, key, fingerprint, kind), (a, b) => a < b)
}

// An index that has just a candidate's claims of one kind counts as many as this model does.
pub proof fn index_has_same_count(
  attempts: Attempts,
  key: ScriptKey,
  fingerprint: Fingerprint,
  kind: Kind,
  indexed: SpecMap<RowKey, Attempt>,
) {
  require every row_key: RowKey {
    indexed.has(row_key) == is_counted(attempts, key, fingerprint, kind, row_key)
  }

  claim indexed.size() == claims_on(attempts, key, fingerprint, kind).size

  listed = claims_on(attempts, key, fingerprint, kind)
  pigeonhole(indexed.keys(), row_key => row_key, listed)
  pigeonhole(listed, row_key => row_key, indexed.keys())
}

pub spec fn misses(state: State, key: ScriptKey, fingerprint: Fingerprint) -> Int {
  claims_on(state.attempts, key, fingerprint, :missed).size
}

pub spec fn is_ruled_out(state: State, key: ScriptKey, fingerprint: Fingerprint) -> Bool {
  state.submissions.row(key) is some(submission)
    and misses(state, key, fingerprint) >= submission.tries
}

pub spec fn live_leases(
  state: State,
  key: ScriptKey,
  fingerprint: Fingerprint,
  purpose: Purpose,
  now: Moment,
) -> Int {
  claims_on(state.attempts, key, fingerprint, :live(purpose, now)).size
}

pub spec fn has_lease(state: State, key: ScriptKey, fingerprint: Fingerprint, now: Moment) -> Bool {
  live_leases(state, key, fingerprint, :trying, now) > 0
}

// It may have one more live lease than it has results, but no more than the results it still needs.
pub spec fn has_room(state: State, key: ScriptKey, fingerprint: Fingerprint, now: Moment) -> Bool {
  submission = state.submissions.row(key) else return false
  results = misses(state, key, fingerprint)
  live_leases(state, key, fingerprint, :trying, now) + 1
    <= min(results + 1, submission.tries - results)
}

pub spec fn is_given_up(state: State, key: ScriptKey, fingerprint: Fingerprint) -> Bool {
  state.waste.row((key, fingerprint)) is some(waste) and waste.is_given_up
}

// Those whose leases have ended with no report, and those that were forgotten.
pub spec fn lost_claims(
  state: State,
  key: ScriptKey,
  fingerprint: Fingerprint,
  purpose: Purpose,
  now: Moment,
) -> Int {
  saved = claims_on(state.attempts, key, fingerprint, :lost(purpose, now)).size
  saved + (state.waste.row((key, fingerprint))?.forgotten_for(purpose) else 0)
}

pub spec fn has_lost_too_many(
  state: State,
  key: ScriptKey,
  fingerprint: Fingerprint,
  now: Moment,
) -> Bool {
  lost_claims(state, key, fingerprint, :trying, now) >= misses(state, key, fingerprint) + 3
}

pub spec fn abandoned_claims(
  state: State,
  key: ScriptKey,
  fingerprint: Fingerprint,
  purpose: Purpose,
) -> Int {
  claims_on(state.attempts, key, fingerprint, :abandoned(purpose)).size
}

pub spec fn has_abandoned_too_many(state: State, key: ScriptKey, fingerprint: Fingerprint) -> Bool {
  abandoned_claims(state, key, fingerprint, :trying) >= misses(state, key, fingerprint) + 5
}

pub spec fn has_wasted_too_many(
  state: State,
  key: ScriptKey,
  fingerprint: Fingerprint,
  now: Moment,
) -> Bool {
  has_lost_too_many(state, key, fingerprint, now) or has_abandoned_too_many(state, key, fingerprint)
}

pub spec fn is_settled(state: State, key: ScriptKey, fingerprint: Fingerprint) -> Bool {
  is_ruled_out(state, key, fingerprint) or is_given_up(state, key, fingerprint)
}

pub spec fn is_open(state: State, key: ScriptKey, fingerprint: Fingerprint, now: Moment) -> Bool {
  not is_settled(state, key, fingerprint) and has_room(state, key, fingerprint, now)
}

pub spec fn is_hopeless(
  state: State,
  key: ScriptKey,
  fingerprint: Fingerprint,
  now: Moment,
) -> Bool {
  is_open(state, key, fingerprint, now)
    and has_wasted_too_many(state, key, fingerprint, now)
    and not has_lease(state, key, fingerprint, now)
}

pub spec fn is_taken(state: State, key: ScriptKey, fingerprint: Fingerprint, now: Moment) -> Bool {
  not is_open(state, key, fingerprint, now) or has_wasted_too_many(state, key, fingerprint, now)
}

// The same limits for the best script of a search that's measuring, by that measuring's claims.
pub spec fn may_measure(state: State, key: ScriptKey, search: Search, now: Moment) -> Bool {
  opaque

  (some(best), some(rate)) = (search.best(), search.rate()) else return false
  fingerprint = fingerprint_of(best)
  live_leases(state, key, fingerprint, :measuring, now) + 1
      <= min(rate.runs + 1, search.rate_runs() - rate.runs)
    and lost_claims(state, key, fingerprint, :measuring, now) < rate.runs + 3
    and abandoned_claims(state, key, fingerprint, :measuring) < rate.runs + 5
}

pub spec fn cannot_measure(state: State, key: ScriptKey, search: Search, now: Moment) -> Bool {
  opaque

  (some(best), some(rate)) = (search.best(), search.rate()) else return false
  fingerprint = fingerprint_of(best)
  live_leases(state, key, fingerprint, :measuring, now) == 0
    and (lost_claims(state, key, fingerprint, :measuring, now) >= rate.runs + 3
      or abandoned_claims(state, key, fingerprint, :measuring) >= rate.runs + 5)
}

// How many of the next candidates in a row are skipped, up to a window of them.
spec fn skip_count(search: Search, script: Script, is_skipped: fn(Selection) -> Bool) -> Int {
  range_list(0, window).find_where(
    step => not (search.ahead(step).awaited(script) is some(candidate) and is_skipped(candidate))
  ) else window
}

pub spec fn settled_count(state: State, key: ScriptKey, script: Script, search: Search) -> Int {
  opaque

  claim every count in 0..=window {
    if (every step in 0..count {
      search.ahead(step).awaited(script) is some(passed)
        and is_settled(state, key, fingerprint_of(passed))
    })
        and (count == window
          or not (search.ahead(count).awaited(script) is some(next)
            and is_settled(state, key, fingerprint_of(next)))) {
      result == count
    }
  }

  skip_count(search, script, candidate => is_settled(state, key, fingerprint_of(candidate)))
}

pub spec fn taken_count(
  state: State,
  key: ScriptKey,
  script: Script,
  search: Search,
  now: Moment,
) -> Int {
  opaque

  claim every count in 0..=window {
    if (every step in 0..count {
      search.ahead(step).awaited(script) is some(passed)
        and is_taken(state, key, fingerprint_of(passed), now)
    })
        and (count == window
          or not (search.ahead(count).awaited(script) is some(next)
            and is_taken(state, key, fingerprint_of(next), now))) {
      result == count
    }
  }

  skip_count(search, script, candidate => is_taken(state, key, fingerprint_of(candidate), now))
}

// Whether `moved` is what `search` comes to, once it has moved past what's settled.
pub spec fn is_advanced(
  state: State,
  key: ScriptKey,
  script: Script,
  search: Search,
  moved: Search,
) -> Bool {
  opaque

  count = settled_count(state, key, script, search)
  if count == 0 { return moved == search }
  if search is :confirming {
    return moved
      == if is_ruled_out(state, key, fingerprint_of(script.whole())) {
        :not_reproduced
      } else {
        search.stopped_for(:no_result)
      }
  }

  moved.is_with_unanswered(
    search.ahead(count),
    unanswered(state, key, search.in_doubt(script, count)),
  )
}

pub spec fn unanswered(state: State, key: ScriptKey, removals: [Fingerprint]) -> [Fingerprint] {
  removals.filter(removal => not is_ruled_out(state, key, removal))
}

pub spec fn hopeless_among(
  state: State,
  key: ScriptKey,
  candidates: [Fingerprint],
  now: Moment,
) -> [Fingerprint] {
  opaque

  candidates.filter(fingerprint => is_hopeless(state, key, fingerprint, now))
}

pub spec fn have_same_history(one: State, other: State, key: ScriptKey) -> Bool {
  identical(one.submissions.row(key), other.submissions.row(key))
    and (every id: Text {
      identical(one.attempts.row((key, id)), other.attempts.row((key, id)))
    })
    and every fingerprint: Fingerprint {
      identical(one.waste.row((key, fingerprint)), other.waste.row((key, fingerprint)))
    }
}

pub proof fn counts_agree(
  one: Attempts,
  other: Attempts,
  key: ScriptKey,
  fingerprint: Fingerprint,
  kind: Kind,
) {
  require every id: Text { identical(one.row((key, id)), other.row((key, id))) }

  about claims_on(one, key, fingerprint, kind), claims_on(other, key, fingerprint, kind)
  claim identical(claims_on(one, key, fingerprint, kind), claims_on(other, key, fingerprint, kind))

  same_members_sorted(
    claims_on(one, key, fingerprint, kind),
    claims_on(other, key, fingerprint, kind),
    (a, b) => a < b,
  )
}

pub proof fn advances_agree(
  one: State,
  other: State,
  key: ScriptKey,
  script: Script,
  search: Search,
  first: Search,
  second: Search,
) {
  require have_same_history(one, other, key)
  require is_advanced(one, key, script, search, first),
    is_advanced(other, key, script, search, second)

  about is_advanced(one, key, script, search, first),
    is_advanced(other, key, script, search, second)
  claim first == second

  prove settled_count(one, key, script, search) == settled_count(other, key, script, search)

  filter_same(
    search.in_doubt(script, settled_count(one, key, script, search)),
    removal => not is_ruled_out(one, key, removal),
    removal => not is_ruled_out(other, key, removal),
  )
}

pub proof fn candidates_agree(
  one: State,
  other: State,
  key: ScriptKey,
  script: Script,
  search: Search,
  now: Moment,
) {
  require have_same_history(one, other, key)

  about taken_count(one, key, script, search, now), taken_count(other, key, script, search, now)
  claim taken_count(one, key, script, search, now) == taken_count(other, key, script, search, now)

  prove every fingerprint: Fingerprint {
    is_taken(one, key, fingerprint, now) == is_taken(other, key, fingerprint, now)
  }
}

pub proof fn hopeless_ones_agree(
  one: State,
  other: State,
  key: ScriptKey,
  candidates: [Fingerprint],
  now: Moment,
) {
  require have_same_history(one, other, key)

  about hopeless_among(one, key, candidates, now), hopeless_among(other, key, candidates, now)
  claim hopeless_among(one, key, candidates, now) == hopeless_among(other, key, candidates, now)

  filter_same(
    candidates,
    fingerprint => is_hopeless(one, key, fingerprint, now),
    fingerprint => is_hopeless(other, key, fingerprint, now),
  )
}

pub proof fn measurings_agree(
  one: State,
  other: State,
  key: ScriptKey,
  search: Search,
  now: Moment,
) {
  require have_same_history(one, other, key)

  about may_measure(one, key, search, now), may_measure(other, key, search, now)
  claim may_measure(one, key, search, now) == may_measure(other, key, search, now)
  claim cannot_measure(one, key, search, now) == cannot_measure(other, key, search, now)
}

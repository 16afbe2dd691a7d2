// How a candidate's claims stand, which decides whether another worker may have it.
import ./attempt { Fingerprint, Purpose, fingerprint_of }
import ./evidence
import ./model
import ./search { Search }
import ./state { RowKey, ScriptKey, State, purpose_key }
import ./waste

// A candidate isn't offered while its lost claims outnumber its results by this many.
const lost_margin = 3

// The same for its abandoned claims. The two counts aren't added.
const abandoned_margin = 5

// The store's `count_by` counts no higher than this.
const max_index_count = 1 << 50

// `needed` is how many results it takes in all.
pub data Tally { needed: Int, results: Int, live: Int, lost: Int, abandoned: Int }

// Each result that comes in lets one more worker hold the candidate, since it has already shown
// that one run wasn't enough.
fn Tally.has_room(self) -> Bool { @live <= @results and @live < @needed - @results }

// A wasted claim is one that's lost or abandoned.
fn Tally.has_wasted_too_many(self) -> Bool {
  @lost - @results >= lost_margin or @abandoned - @results >= abandoned_margin
}

pub fn Tally.allows_claim(self) -> Bool { @has_room() and not @has_wasted_too_many() }

// Whether it would be offered but for its wasted claims, and no worker is left to bring a result.
pub fn Tally.is_hopeless(self) -> Bool { @has_room() and @has_wasted_too_many() and @live == 0 }

// Whether this candidate has had `tries` misses. This is the code that runs, and it reads an index.
// It's proved to agree with the model, which counts saved verdicts, and with the evidence, which
// goes by what the workers sent.
pub fn is_ruled_out(state: State, key: ScriptKey, fingerprint: Fingerprint) -> Bool {
  claim result == model.is_ruled_out(state, key, fingerprint)
  claim if evidence.verdicts_are_fair(state) and state.submissions.has(key) {
    result == evidence.shows_ruled_out(state, key, fingerprint)
  }

  prove if evidence.verdicts_are_fair(state) {
    model.is_ruled_out(state, key, fingerprint) == evidence.shows_ruled_out(state, key, fingerprint)
  } by {
    evidence.agrees_with_model(state, key, fingerprint)
  }

  state.tries(key) is some(tries) and misses(state, key, fingerprint) >= tries
}

// Whether the search may move past this candidate.
pub fn is_settled(state: State, key: ScriptKey, fingerprint: Fingerprint) -> Bool {
  claim result == model.is_settled(state, key, fingerprint)

  is_ruled_out(state, key, fingerprint) or waste.is_given_up(state, key, fingerprint)
}

// Whether a claim has to skip this candidate for now.
pub fn is_taken(state: State, key: ScriptKey, fingerprint: Fingerprint, now: Moment) -> Bool {
  claim result == model.is_taken(state, key, fingerprint, now)

  is_settled(state, key, fingerprint) or not of_trying(state, key, fingerprint, now).allows_claim()
}

// Whether a claim that skips this candidate is to give it up.
pub fn is_hopeless(state: State, key: ScriptKey, fingerprint: Fingerprint, now: Moment) -> Bool {
  claim result == model.is_hopeless(state, key, fingerprint, now)

  not is_settled(state, key, fingerprint) and of_trying(state, key, fingerprint, now).is_hopeless()
}

// A candidate that has crashed with the signature is never tried again, so all the results of one
// that is are misses.
pub fn of_trying(state: State, key: ScriptKey, fingerprint: Fingerprint, now: Moment) -> Tally {
  claim result.results == min(model.misses(state, key, fingerprint), max_index_count)
  claim result.live == model.live_leases(state, key, fingerprint, :trying, now)
  claim result.lost == model.lost_claims(state, key, fingerprint, :trying, now)
  claim result.abandoned
    == min(model.abandoned_claims(state, key, fingerprint, :trying), max_index_count)

  (live, lost) = live_and_lost(state, key, fingerprint, :trying, now)
  needed = state.tries(key) else panic("a search has a submission")
  abandoned = abandoned_claims(state, key, fingerprint, :trying)
  Tally { needed, results: misses(state, key, fingerprint), live, lost, abandoned }
}

// A script is only measured once, since the best script only gets shorter and raising `tries` only
// pauses a measuring. So its claims that were for measuring are just those of this measuring.
pub fn of_measuring(state: State, key: ScriptKey, search: Search, now: Moment) -> Tally {
  (some(best), some(rate)) = (search.best(), search.rate()) else panic("measuring has both")
  fingerprint = fingerprint_of(best)
  (live, lost) = live_and_lost(state, key, fingerprint, :measuring, now)
  abandoned = abandoned_claims(state, key, fingerprint, :measuring)
  Tally { needed: search.rate_runs(), results: rate.runs, live, lost, abandoned }
}

fn live_and_lost(
  state: State,
  key: ScriptKey,
  fingerprint: Fingerprint,
  purpose: Purpose,
  now: Moment,
) -> (Int, Int) {
  claim result.0 == model.live_leases(state, key, fingerprint, purpose, now)
  claim result.1 == model.lost_claims(state, key, fingerprint, purpose, now)

  unreported = unreported_claims(state, key, fingerprint, purpose)
  live = unreported.filter(row_key => state.lease_end(row_key) > now)
  prove every row_key: RowKey {
    live.has(row_key)
      == model.is_counted(state.attempts, key, fingerprint, :live(purpose, now), row_key)
  }

  prove live.strictly_sorted((a, b) => a < b)
  proof model.is_only_list(state.attempts, key, fingerprint, :live(purpose, now), live)

  lost = unreported.filter(row_key => state.lease_end(row_key) <= now)
  prove every row_key: RowKey {
    lost.has(row_key)
      == model.is_counted(state.attempts, key, fingerprint, :lost(purpose, now), row_key)
  }

  prove lost.strictly_sorted((a, b) => a < b)
  proof model.is_only_list(state.attempts, key, fingerprint, :lost(purpose, now), lost)
  (live.size, lost.size + state.waste_of(key, fingerprint).forgotten_for(purpose))
}

fn unreported_claims(
  state: State,
  key: ScriptKey,
  fingerprint: Fingerprint,
  purpose: Purpose,
) -> List<RowKey> {
  claim result.strictly_sorted((a, b) => a < b)
  claim every row_key: RowKey {
    result.has(row_key)
      == (row_key.0 == key
        and state.attempts.row(row_key) is some(attempt)
        and attempt.fingerprint == fingerprint
        and attempt.purpose == purpose
        and attempt.stage is :claimed(_))
  }

  state.attempts.all_with_key(it => it.leases, purpose_key(key, fingerprint, purpose)).keys()
}

pub fn misses(state: State, key: ScriptKey, fingerprint: Fingerprint) -> Int {
  claim result == min(model.misses(state, key, fingerprint), max_index_count)

  count = state.attempts.count_by(it => it.misses, (key, fingerprint))
  spec indexed = state.attempts.rows_with(it => it.misses, (key, fingerprint))
  proof model.index_has_same_count(state.attempts, key, fingerprint, :missed, indexed)
  count
}

fn abandoned_claims(
  state: State,
  key: ScriptKey,
  fingerprint: Fingerprint,
  purpose: Purpose,
) -> Int {
  claim result == min(model.abandoned_claims(state, key, fingerprint, purpose), max_index_count)

  index_key = purpose_key(key, fingerprint, purpose)
  count = state.attempts.count_by(it => it.abandoned, index_key)
  spec indexed = state.attempts.rows_with(it => it.abandoned, index_key)
  proof model.index_has_same_count(state.attempts, key, fingerprint, :abandoned(purpose), indexed)
  count
}

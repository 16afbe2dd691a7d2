// A slow, plain version of how work.stet consults a script's attempts. It's proved to give the same
// answers, and it reads rows with no index or loop, so a proof can compare it in two states.
import ./attempt { Fingerprint, fingerprint_of }
import ./script { Script, Selection }
import ./search { Search, window }
import ./state { ScriptKey, State }

pub spec fn has_ruling(state: State, key: ScriptKey, fingerprint: Fingerprint) -> Bool {
  any id: Text {
    state.attempts.row((key, id)) is some(attempt)
      and attempt.fingerprint == fingerprint
      and attempt.stage is :reported(report)
      and report.verdict.rules_out()
  }
}

pub spec fn has_lease(state: State, key: ScriptKey, fingerprint: Fingerprint, now: Moment) -> Bool {
  any id: Text {
    state.attempts.row((key, id)) is some(attempt)
      and attempt.fingerprint == fingerprint
      and attempt.stage is :claimed(_)
      and attempt.expires_at > now
  }
}

pub spec fn is_taken(state: State, key: ScriptKey, fingerprint: Fingerprint, now: Moment) -> Bool {
  has_ruling(state, key, fingerprint) or has_lease(state, key, fingerprint, now)
}

// How many of the next candidates in a row are skipped, up to a window of them.
spec fn skip_count(search: Search, script: Script, is_skipped: fn(Selection) -> Bool) -> Int {
  range_list(0, window).find_where(
    step => not (search.ahead(step).awaited(script) is some(candidate) and is_skipped(candidate))
  ) else window
}

pub spec fn advanced(state: State, key: ScriptKey, script: Script, search: Search) -> Search {
  opaque

  claim every count in 0..=window {
    if (every step in 0..count {
      search.ahead(step).awaited(script) is some(passed)
        and has_ruling(state, key, fingerprint_of(passed))
    })
        and (count == window
          or not (search.ahead(count).awaited(script) is some(next)
            and has_ruling(state, key, fingerprint_of(next)))) {
      result == search.ahead(count)
    }
  }

  search.ahead(
    skip_count(search, script, candidate => has_ruling(state, key, fingerprint_of(candidate)))
  )
}

pub spec fn free_candidate(
  state: State,
  key: ScriptKey,
  script: Script,
  search: Search,
  now: Moment,
) -> Selection? {
  opaque

  claim every count in 0..=window {
    if (every step in 0..count {
      search.ahead(step).awaited(script) is some(passed)
        and is_taken(state, key, fingerprint_of(passed), now)
    })
        and (count == window
          or not (search.ahead(count).awaited(script) is some(next)
            and is_taken(state, key, fingerprint_of(next), now))) {
      result == if count == window { none } else { search.ahead(count).awaited(script) }
    }
  }

  count =
    skip_count(search, script, candidate => is_taken(state, key, fingerprint_of(candidate), now))
  if count == window { none } else { search.ahead(count).awaited(script) }
}

pub spec fn have_same_attempts(one: State, other: State, key: ScriptKey) -> Bool {
  every id: Text {
    identical(one.attempts.row((key, id)), other.attempts.row((key, id)))
  }
}

pub proof fn advances_agree(
  one: State,
  other: State,
  key: ScriptKey,
  script: Script,
  search: Search,
) {
  require have_same_attempts(one, other, key)

  about advanced(one, key, script, search), advanced(other, key, script, search)
  claim advanced(one, key, script, search) == advanced(other, key, script, search)
}

pub proof fn candidates_agree(
  one: State,
  other: State,
  key: ScriptKey,
  script: Script,
  search: Search,
  now: Moment,
) {
  require have_same_attempts(one, other, key)

  about free_candidate(one, key, script, search, now),
    free_candidate(other, key, script, search, now)
  claim free_candidate(one, key, script, search, now)
    == free_candidate(other, key, script, search, now)

  prove every fingerprint: Fingerprint {
    is_taken(one, key, fingerprint, now) == is_taken(other, key, fingerprint, now)
  }
}

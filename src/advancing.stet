// Moving a stored search past its settled candidates, which both a claim and a report do.
import ./attempt { fingerprint_of }
import ./evidence
import ./model
import ./script { Script }
import ./search { Search }
import ./state { ScriptKey, State }
import ./tally

// The search once it has moved past what has been settled.
pub fn advanced(state: State, key: ScriptKey, script: Script, search: Search) -> Search {
  claim model.is_advanced(state, key, script, search, result)
  claim result.best() == search.best() and result.keeps_rate_of(search)
  claim if search.awaited(script) is some(awaited)
      and model.is_settled(state, key, fingerprint_of(awaited)) {
    result.distance() < search.distance()
  } else {
    result == search
  }

  claim if evidence.verdicts_are_fair(state)
      and state.submissions.row(key) is some(submission)
      and submission.script.statements == script.statements
      and evidence.is_backed(state, key, search) {
    evidence.is_backed(state, key, result)
  }

  var moved = search
  moved.advance(
    script,
    fingerprint => tally.is_settled(state, key, fingerprint),
    fingerprint => tally.is_ruled_out(state, key, fingerprint),
  )

  spec count = model.settled_count(state, key, script, search)
  prove search.ahead(0) == search
  prove if search is :confirming { search.ahead(1) == :not_reproduced }
  prove if moved == search { count == 0 }
  prove if moved != search { count > 0 }
  prove if search is :confirmed(_) and moved != search {
    moved.is_with_unanswered(
      search.ahead(count),
      search.in_doubt(script, count).filter(removal => not tally.is_ruled_out(state, key, removal)),
    )
  }

  prove if search is :confirmed(_) and moved != search {
    search.in_doubt(script, count).filter(removal => not tally.is_ruled_out(state, key, removal))
      == model.unanswered(state, key, search.in_doubt(script, count))
  } by {
    filter_same(
      search.in_doubt(script, count),
      removal => not tally.is_ruled_out(state, key, removal),
      removal => not model.is_ruled_out(state, key, removal),
    )
  }

  moved
}

// A search's row may take 40 KB, so it's only written if it has changed.
pub fn save_search(edit state: State, key: ScriptKey, search: Search) {
  claim if succeeds
      and evidence.is_sound(old state)
      and evidence.is_backed(old state, key, search) {
    evidence.is_sound(state)
  }

  if search != state.search(key) { state.searches.put(key, search) }
}

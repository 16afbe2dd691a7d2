// The terms in which claims describe a search, and the proof that every search ends. The server
// runs none of this. It's a part of search.stet because it reads that module's private fields.
part of search

// Whether the statement at `at` is among those behind the cursor that count as cleared.
spec fn Progress.has_cleared(self, at: Int) -> Bool {
  @cursor.end <= at < @cursor.end + @cursor.cleared
    or at + @best.size() < @cursor.end + @cursor.cleared
}

// Whether the search has settled the removal of the best script's statement at `at`.
pub spec fn Search.has_cleared(self, at: Int) -> Bool {
  self is :confirmed(progress) and 0 <= at < progress.best.size() and progress.has_cleared(at)
}

// Whether the search knows that it has no report to rule this removal out.
pub spec fn Search.is_unanswered(self, removal: Fingerprint) -> Bool {
  self is :confirmed(progress) and progress.unanswered.has(removal)
}

// Whether the search has the rate that `earlier` had, or has only just begun to measure.
pub spec fn Search.keeps_rate_of(self, earlier: Search) -> Bool {
  @rate() == earlier.rate()
    or (earlier.rate() is none and @rate() is some(rate) and rate.runs == 0 and rate.crashes == 0)
}

// The candidate at the cursor. However it's settled, that moves the search on.
pub fn Search.awaited(self, script: Script) -> Selection? {
  claim (result is not none) == @is_trying()

  match self {
    :confirming => script.whole()
    :not_reproduced | :stopped(_) => none
    :confirmed(progress) => if progress.is_swept() {
      none
    } else {
      progress.cursor.candidate(script, progress.best)
    }
  }
}

// The search as it would be once the candidate that it awaits was ruled out.
fn Search.passed(self) -> Search {
  if not @is_trying() { return self }
  :confirmed(progress) = self else return :not_reproduced
  :confirmed(Progress { ..progress, cursor: progress.cursor.next(progress.best.size()) })
}

// The search as it would be once the next `count` candidates were ruled out.
pub spec fn Search.ahead(self, count: Int) -> Search {
  if count <= 0 { self } else { @ahead(count - 1).passed() }
}

// What `question` says of the candidate that the search awaits. Its answer is optional so that
// a claim can tell `false` from a call that doesn't return.
fn Search.ask(self, script: Script, question: readonly fn(Fingerprint) -> Bool) -> Bool? {
  question(fingerprint_of(try @awaited(script)))
}

// The fingerprint of the candidate that the search awaits. It's optional as `ask`'s answer is.
fn Search.awaited_fingerprint(self, script: Script) -> Fingerprint? {
  fingerprint_of(try @awaited(script))
}

// The fingerprints of the next `count` candidates.
pub spec fn Search.upcoming(self, script: Script, count: Int) -> [Fingerprint] {
  if count <= 0 { return [] }
  earlier = @upcoming(script, count - 1)
  if @ahead(count - 1).awaited_fingerprint(script) is some(last) {
    earlier + [last]
  } else {
    earlier
  }
}

// The fingerprints of the single removals among the next `count` candidates.
spec fn Search.upcoming_removals(self, script: Script, count: Int) -> [Fingerprint] {
  if count <= 0 { return [] }
  earlier = @upcoming_removals(script, count - 1)
  :confirmed(progress) = @ahead(count - 1) else return earlier
  if progress.cursor.chunk_size == 1
      and @ahead(count - 1).awaited_fingerprint(script) is some(last) {
    earlier + [last]
  } else {
    earlier
  }
}

// All that the search could have left unanswered, once it had passed `count` candidates.
pub spec fn Search.in_doubt(self, script: Script, count: Int) -> [Fingerprint] {
  :confirmed(progress) = self else return []
  progress.unanswered + @upcoming_removals(script, count)
}

// Whether this is `other`, but with just these removals unanswered.
pub spec fn Search.is_with_unanswered(self, other: Search, unanswered: [Fingerprint]) -> Bool {
  self is :confirmed(own)
    and other is :confirmed(others)
    and own.best == others.best
    and own.cursor == others.cursor
    and own.unanswered == unanswered
    and own.rate_runs == others.rate_runs
    and own.rate == others.rate
    and own.was_measuring == others.was_measuring
}

// Every search ends, whatever its candidates' results are, and whichever are given up.
pub fn searches_end(
  take search: Search,
  script: Script,
  rate_runs: RateRuns,
  crashes: readonly fn(Selection) -> Bool,
  is_ruled_out: readonly fn(Fingerprint) -> Bool,
) -> Bool {
  claim terminates
  claim result

  while search.next_candidate(script, _ => false).candidate is some(candidate) {
    decreases (search.distance().0, search.distance().1, search.distance().2)

    if crashes(candidate) {
      _ = search.adopt(candidate, rate_runs)
    } else {
      search.advance(script, other => other == fingerprint_of(candidate), is_ruled_out)
    }
  }

  while search.best() is some(best) and search.is_measuring(best) {
    decreases search.distance().2

    search.count_run(best, crashes(best))
  }

  search.has_ended()
}

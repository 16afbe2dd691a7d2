// The search for a shorter script. It decides what to try next, and knows nothing of workers.
//
// It first has the whole script confirmed. Then it sweeps the best script from back to front,
// removing one chunk at a time, and halves the chunks after each sweep. Single statements are swept
// round and round, until every one of them has been settled since the last success.
//
// A candidate is settled once it has been ruled out or given up, and only then does the cursor move
// past it. The caller says which candidates are settled, and which can't be offered for now. So one
// whose claim was abandoned or lost comes up again, until the caller's counts have it given up.
//
// If the sweep ends with every single removal ruled out, the best script may then be measured.
//
// If it comes to take more misses to rule a candidate out, the single removals are swept once more.
// A measuring is paused meanwhile: it gets no new runs, but still counts those that are out.
//
// What only claims and proofs call, such as `awaited` and `ahead`, is in search_proofs.stet.
part search_proofs

import server/store
import ./attempt { Fingerprint, fingerprint_of }
import ./rate { Rate, RateRuns }
import ./script { Script, Selection, max_statements }

// The most candidates that one call looks at. Each takes a pass over the script, and other writers
// wait meanwhile. It's also how far workers can run ahead of the oldest unanswered candidate.
pub const window = 64

pub type Search = confirming | not_reproduced | confirmed(Progress) | stopped(Stop)

pub type Status = confirming | not_reproduced | shrinking | measuring | done | stopped

pub type StopReason = no_result | too_many_claims | too_many_other_crashes

// What's left of a search that was cut short. One that swept to its end keeps its `Progress`.
pub data Stop { reason: StopReason, best: Selection?, rate: Rate? = none }

// `unanswered` has the cleared removals that were given up, and hadn't been ruled out when the
// cursor last moved. It saves building every candidate again to tell whether the search is done.
// `rate` has no runs until the sweep is over, and then it's to have `rate_runs`. `was_measuring`
// is set if the sweep has been reopened since then.
pub type Progress {
  pub readonly best: Selection,
  cursor: Cursor,
  unanswered: List<Fingerprint> = [],
  rate_runs: RateRuns = 0,
  rate: Rate = Rate { runs: 0, crashes: 0 },
  was_measuring: Bool = false,
}
  claim @cursor.fits(@best.size())
  claim @rate.crashes <= @rate.runs <= @rate_runs
  claim @rate.runs == 0 or @cursor.cleared == @best.size() or @was_measuring

pub Progress is store.Row
pub Progress is Equal

// The next chunk to remove, which is the `chunk_size` statements of the best script before `end`.
// `cleared` counts the single removals in a row that have been settled.
data Cursor { chunk_size: Int, end: Int, cleared: Int = 0 }

fn Cursor.fits(self, size: Int) -> Bool {
  @chunk_size >= 1
    and min(size, 1) <= @end <= size
    and 0 <= @cleared <= size
    and (@cleared == 0 or @chunk_size == 1)
}

fn half(size: Int) -> Int { max(size.ceil_div(2), 1) }

// Moves to the chunk before this one, in a best script of `size` statements.
fn Cursor.next(self, size: Int) -> Cursor {
  cleared = if @chunk_size == 1 { @cleared + 1 } else { 0 }
  if @end > @chunk_size {
    Cursor { chunk_size: @chunk_size, end: @end - @chunk_size, cleared }
  } else {
    Cursor { chunk_size: half(@chunk_size), end: size, cleared }
  }
}

fn Cursor.candidate(self, script: Script, best: Selection) -> Selection {
  script.without(best, max(@end - @chunk_size, 0), @end)
}

fn Progress.new(take best: Selection, rate_runs: RateRuns) -> Progress {
  cursor = Cursor { chunk_size: half(best.size()), end: best.size() }
  Progress { best, cursor, rate_runs }
}

// Carries the sweep on from the same place in a shorter script. Starting it again after each
// success would take a number of runs that's the square of the script's size.
fn Progress.with_best(self, take shorter: Selection) -> Progress {
  last_ahead = @best.positions[@cursor.end - 1]
  end = shorter.positions.count(position => position <= last_ahead)
  cursor = if end > 0 {
    Cursor { chunk_size: min(@cursor.chunk_size, half(shorter.size())), end }
  } else {
    Cursor { chunk_size: half(min(@cursor.chunk_size, shorter.size())), end: shorter.size() }
  }

  rate = Rate { runs: 0, crashes: 0 }
  Progress { best: shorter, cursor, rate_runs: @rate_runs, rate, was_measuring: false }
}

// Whether there's nothing left to try.
fn Progress.is_swept(self) -> Bool { @cursor.cleared == @best.size() }

fn Progress.status(self) -> Status {
  if not @is_swept() { return :shrinking }
  if not @unanswered.is_empty() { return :stopped }
  if @rate.runs < @rate_runs { :measuring } else { :done }
}

fn Progress.has_rate(self) -> Bool {
  @rate_runs > 0 and (@was_measuring or @status() is :measuring | :done)
}

pub fn Search.status(self) -> Status {
  match self {
    :confirming => :confirming
    :not_reproduced => :not_reproduced
    :confirmed(progress) => progress.status()
    :stopped(_) => :stopped
  }
}

pub fn Search.stop_reason(self) -> StopReason? {
  claim (result is not none) == (@status() is :stopped)

  if self is :stopped(stop) { return stop.reason }
  if @status() is :stopped { :no_result } else { none }
}

pub fn Search.has_ended(self) -> Bool { @status() is :done | :not_reproduced | :stopped }

// Whether it still has candidates to try.
pub fn Search.is_trying(self) -> Bool { @status() is :confirming | :shrinking }

// There's no best script until a worker has reproduced the crash.
pub fn Search.best(self) -> Selection? {
  match self {
    :confirming | :not_reproduced => none
    :confirmed(progress) => progress.best
    :stopped(stop) => stop.best
  }
}

// How many runs its rate is to have, from when it has a best script until it's cut short.
pub fn Search.rate_runs(self) -> Int {
  if self is :confirmed(progress) { progress.rate_runs } else { 0 }
}

// There's no rate until measuring starts.
pub fn Search.rate(self) -> Rate? {
  match self {
    :confirming | :not_reproduced => none
    :confirmed(progress) => if progress.has_rate() { progress.rate } else { none }
    :stopped(stop) => stop.rate
  }
}

// This search, ended early with the best script and the rate that it has.
pub fn Search.stopped_for(self, reason: StopReason) -> Search {
  :stopped(Stop { reason, best: @best(), rate: @rate() })
}

// How far a search is from its end: the best script's size, the chunks' size and what's left of the
// sweep and the measuring. No part is negative, so it can't go down for ever.
pub fn Search.distance(self) -> (Int, Int, Int) {
  claim result.0 >= 0 and result.1 >= 0 and result.2 >= 0
  claim (result == (0, 0, 0)) == @has_ended()

  match self {
    :confirming => (max_statements + 1, 0, 0)
    :not_reproduced | :stopped(_) => (0, 0, 0)
    :confirmed(progress) => progress.distance()
  }
}

fn Progress.distance(self) -> (Int, Int, Int) {
  runs_left = @rate_runs - @rate.runs
  if @status() is :measuring { return (@best.size(), 0, runs_left) }
  if @is_swept() { return (0, 0, 0) }
  left = if @cursor.chunk_size == 1 { @best.size() - @cursor.cleared } else { @cursor.end }
  (@best.size(), @cursor.chunk_size, left + runs_left)
}

// A candidate to offer, or none if there's nothing to try for now, and those that came before it.
pub data Next { candidate: Selection?, skipped: List<Fingerprint> }

// Finds the first candidate that isn't taken.
pub fn Search.next_candidate(
  self,
  script: Script,
  is_taken: readonly fn(Fingerprint) -> Bool,
) -> Next {
  claim if result.candidate is some(candidate) {
    script.is_runnable(candidate) and @wants(candidate) and not is_taken(fingerprint_of(candidate))
  }

  claim if @awaited(script) is some(awaited) and not is_taken(fingerprint_of(awaited)) {
    result.candidate == some(awaited)
  }

  claim every fingerprint in result.skipped { is_taken(fingerprint) }
  claim if @awaited(script) is some(awaited) and is_taken(fingerprint_of(awaited)) {
    result.skipped.has(fingerprint_of(awaited))
  }

  claim result.skipped.size <= window and result.skipped == @upcoming(script, result.skipped.size)
  claim result.candidate
    == if result.skipped.size == window {
      none
    } else {
      @ahead(result.skipped.size).awaited(script)
    }

  claim every step in 0..result.skipped.size { @ahead(step).ask(script, is_taken) == some(true) }

  prove @ahead(0) == self
  prove if self is :confirming { @ahead(1) == :not_reproduced }
  var skipped = List<Fingerprint>()
  match self {
    :not_reproduced | :stopped(_) => {}
    :confirming => {
      whole = script.whole()
      fingerprint = fingerprint_of(whole)
      if not is_taken(fingerprint) { return Next { candidate: whole, skipped } }
      skipped.push(fingerprint)
    }
    :confirmed(progress) => {
      var cursor = progress.cursor
      for step in 0..window {
        invariant progress.cursor.cleared <= cursor.cleared and cursor.fits(progress.best.size())
        invariant if step == 0 {
          cursor == progress.cursor
        } else {
          skipped.has(fingerprint_of(progress.cursor.candidate(script, progress.best)))
        }

        invariant skipped.size == step and skipped == @upcoming(script, step)
        invariant every fingerprint in skipped { is_taken(fingerprint) }

        invariant @ahead(step) is :confirmed(later)
          and later.best == progress.best
          and later.cursor == cursor
        invariant every earlier in 0..step { @ahead(earlier).ask(script, is_taken) == some(true) }

        if cursor.cleared == progress.best.size() { break }
        candidate = cursor.candidate(script, progress.best)
        fingerprint = fingerprint_of(candidate)
        if not is_taken(fingerprint) { return Next { candidate, skipped } }
        skipped.push(fingerprint)
        cursor = cursor.next(progress.best.size())
      }
    }
  }

  Next { candidate: none, skipped }
}

// Whether this candidate would become the best script if it reproduced the crash. If not, it's
// pointless to run.
pub fn Search.wants(self, candidate: Selection) -> Bool {
  match self {
    :confirming => true
    :not_reproduced | :stopped(_) => false
    :confirmed(progress) => not @has_ended() and candidate.size() < progress.best.size()
  }
}

// Takes a candidate that has reproduced the crash, and returns whether it's now the best script.
pub fn Search.adopt(edit self, candidate: Selection, rate_runs: RateRuns) -> Bool {
  claim result == (old self).wants(candidate)
  claim if result { @best() == some(candidate) } else { self == old self }

  // The best script only gets shorter, and until the end no shorter one is turned down.
  claim if (old self).best() is some(earlier) {
    result == (candidate.size() < earlier.size() and not (old self).has_ended())
  }

  claim if result {
    every at in 0..candidate.size() { not @has_cleared(at) }
  }

  claim if result { @distance() < (old self).distance() }

  if not @wants(candidate) { return false }
  proof script.selections_are_bounded(candidate)
  self = :confirmed(match self {
    :confirmed(progress) => progress.with_best(candidate)
    :confirming | :not_reproduced | :stopped(_) => Progress(candidate, rate_runs)
  })

  true
}

// Has every single removal settled afresh, from where the cursor is. Those that were ruled out may
// no longer be, once that takes more misses.
pub fn Search.reopen(edit self) {
  proved require not @has_ended()
  claim not @has_ended()
  claim @best() == (old self).best() and @rate() == (old self).rate()
  claim every at: Int { not @has_cleared(at) }

  if edit self is :confirmed(progress) {
    progress.was_measuring = progress.has_rate()
    progress.cursor.cleared = 0
    progress.unanswered.clear()
  }
}

// Whether this is the best script, and it has a rate that still needs runs.
pub fn Search.is_measuring(self, candidate: Selection) -> Bool {
  self is :confirmed(progress)
    and not @has_ended()
    and progress.has_rate()
    and progress.rate.runs < progress.rate_runs
    and progress.best == candidate
}

// Takes the result of a run that was handed out to measure `candidate`. It doesn't count if that
// measuring is over.
pub fn Search.count_run(edit self, candidate: Selection, is_crash: Bool) {
  if not @is_measuring(candidate) { return }
  if edit self is :confirmed(progress) {
    progress.rate.runs += 1
    if is_crash { progress.rate.crashes += 1 }
  }
}

// Moves past the candidates that are settled. It pauses after a window of them, so call it before
// `next_candidate` as well as after each result.
pub fn Search.advance(
  edit self,
  script: Script,
  is_settled: readonly fn(Fingerprint) -> Bool,
  is_ruled_out: readonly fn(Fingerprint) -> Bool,
) {
  claim @best() == (old self).best() and @rate_runs() == (old self).rate_runs()
  claim @keeps_rate_of(old self)
  claim if not (old self).is_trying() { self == old self }
  claim if self is :not_reproduced and old self is :confirming {
    is_ruled_out(fingerprint_of(script.whole()))
  }

  claim if @best() is some(best) {
    every at in 0..best.size() {
      if @has_cleared(at) and not (old self).has_cleared(at) {
        is_ruled_out(fingerprint_of(script.without(best, at, at + 1)))
          or @is_unanswered(fingerprint_of(script.without(best, at, at + 1)))
      }
    }
  }

  claim every removal: Fingerprint {
    if (old self).is_unanswered(removal) { is_ruled_out(removal) or @is_unanswered(removal) }
  }

  // It moves exactly if the candidate that it awaits is settled, and only toward its end.
  claim if (old self).awaited(script) is some(awaited) and is_settled(fingerprint_of(awaited)) {
    @distance() < (old self).distance()
  } else {
    self == old self
  }

  claim if old self is :confirming and is_settled(fingerprint_of(script.whole())) {
    self
      == if is_ruled_out(fingerprint_of(script.whole())) {
        :not_reproduced
      } else {
        (old self).stopped_for(:no_result)
      }
  }

  claim if old self is :confirmed(_) and self != old self {
    any count in 1..=window {
      @is_with_unanswered(
        (old self).ahead(count),
        (old self).in_doubt(script, count).filter(removal => not is_ruled_out(removal)),
      )
        and (every step in 0..count {
          (old self).ahead(step).ask(script, is_settled) == some(true)
        })
        and (count == window
          or not (old self).ahead(count).is_trying()
          or (old self).ahead(count).ask(script, is_settled) == some(false))
    }
  }

  match edit self {
    :not_reproduced | :stopped(_) => {}
    :confirming => {
      whole = fingerprint_of(script.whole())
      if is_settled(whole) {
        self = if is_ruled_out(whole) { :not_reproduced } else { @stopped_for(:no_result) }
      }
    }
    :confirmed(progress) => {
      start = progress.cursor
      spec before = progress
      progress.advance(script, is_settled)
      prove every at in 0..progress.best.size() {
        if progress.has_cleared(at) and not before.has_cleared(at) {
          progress.unanswered.has(fingerprint_of(script.without(progress.best, at, at + 1)))
        }
      }

      if progress.cursor != start { progress.drop_answered(is_ruled_out) }
    }
  }

  prove (old self).ahead(0) == old self
}

// Each single removal that it passes is left as unanswered.
fn Progress.advance(edit self, script: Script, is_settled: readonly fn(Fingerprint) -> Bool) {
  claim any count in 0..=window {
    Search.confirmed(self).is_with_unanswered(
      Search.confirmed(old self).ahead(count),
      Search.confirmed(old self).in_doubt(script, count),
    )
      and (every step in 0..count {
        Search.confirmed(old self).ahead(step).ask(script, is_settled) == some(true)
      })
      and (count == window
        or @is_swept()
        or Search.confirmed(old self).ahead(count).ask(script, is_settled) == some(false))
  }

  spec before = self
  for step in 0..window {
    // The best script stays as it is.
    invariant @best == before.best
    invariant if step == 0 {
      self == before
    } else {
      @distance() < before.distance()
        and is_settled(fingerprint_of(before.cursor.candidate(script, @best)))
    }

    invariant if before.is_swept() { self == before }

    // This is why `done` means that no single removal works.
    invariant every at in 0..@best.size() {
      if @has_cleared(at) and not before.has_cleared(at) {
        @unanswered.has(fingerprint_of(script.without(@best, at, at + 1)))
      }
    }

    invariant every removal in before.unanswered { @unanswered.has(removal) }
    invariant Search.confirmed(self).is_with_unanswered(
      Search.confirmed(before).ahead(step),
      Search.confirmed(before).in_doubt(script, step),
    )
    invariant every earlier in 0..step {
      Search.confirmed(before).ahead(earlier).ask(script, is_settled) == some(true)
    }

    if @is_swept() { return }
    fingerprint = fingerprint_of(@cursor.candidate(script, @best))
    if not is_settled(fingerprint) { return }
    if @cursor.chunk_size == 1 { @unanswered.push(fingerprint) }
    @cursor = @cursor.next(@best.size())
  }
}

fn Progress.drop_answered(edit self, is_ruled_out: readonly fn(Fingerprint) -> Bool) {
  claim identical(self, Progress { ..old self, unanswered: @unanswered })
  claim @unanswered == (old @unanswered).filter(removal => not is_ruled_out(removal))
  claim every removal in old @unanswered { is_ruled_out(removal) or @unanswered.has(removal) }

  @unanswered.retain(removal => not is_ruled_out(removal))
}

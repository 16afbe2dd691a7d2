import random
import ./script { Position, Statement }

fn independent(count: Size) -> Script { Script(List.filled(count, Statement { sql: "x" })) }

// A search with the results that it has been given.
type Run { script: Script, search: Search = :confirming, ruled_out: Set<Fingerprint> = Set() }

fn Run.next(edit self, out: [Selection] = []) -> Selection? {
  @search.advance(@script, fingerprint => @ruled_out.has(fingerprint), _ => true)
  taken = out.map(candidate => fingerprint_of(candidate))
  @search.next_candidate(
    @script,
    fingerprint => taken.has(fingerprint) or @ruled_out.has(fingerprint),
  ).candidate
}

fn Run.answer(edit self, candidate: Selection, crashed: Bool) {
  if crashed {
    _ = @search.adopt(candidate, 0)
  } else {
    _ = @ruled_out.add(fingerprint_of(candidate))
  }
}

// Runs one worker to the end, and returns the candidates that it was given.
fn Run.finish(edit self, crashes: fn([Position]) -> Bool) -> List<List<Position>> {
  var given = List<List<Position>>()
  while not @search.has_ended() {
    candidate = @next() else continue
    given.push(candidate.positions)
    @answer(candidate, crashes(candidate.positions))
  }

  given
}

fn Run.best(self) -> List<Position> { (@search.best() else panic("there's no best")).positions }

test "it confirms the whole script, and then narrows the chunks" {
  var run = Run { script: independent(4) }
  given = run.finish(positions => positions.has(1) and positions.has(2))
  expect given == [[0, 1, 2, 3], [0, 1], [2, 3], [0, 1, 2], [0, 2], [1, 2], [1], [2]]
  expect run.best() == [1, 2] and run.search.status() is :done
}

test "a script that doesn't crash has no best" {
  var run = Run { script: independent(4) }
  expect run.finish(_ => false).size == 1
  expect run.search.status() is :not_reproduced and run.search.best() is none
}

test "a crash that needs no statement shrinks to nothing" {
  var run = Run { script: independent(5) }
  _ = run.finish(_ => true)
  expect run.best() == [] and run.search.status() is :done
}

test "a removal that failed is tried again once the script is shorter" {
  // Statement 2 can only go once 0 has gone, and the sweep reaches 0 last.
  var run = Run { script: independent(3) }
  _ = run.finish(positions => positions == [0, 1, 2] or positions == [1, 2] or positions == [1])
  expect run.best() == [1]
}

test "three statements are found among 5,000 in under 100 runs" {
  var run = Run { script: independent(5_000) }
  given =
    run.finish(positions => positions.has(7) and positions.has(2_600) and positions.has(4_999))
  expect run.best() == [7, 2_600, 4_999] and given.size < 100
}

test "workers run at most a window ahead of the oldest unanswered candidate" {
  var run = Run { script: independent(200) }, out = List<Selection>()
  run.answer(run.script.whole(), true)
  while run.next(out) is some(candidate) { out.push(candidate) }
  expect out.size == window
}

test "a reopened sweep goes on from its cursor, and comes round to the removals that it had passed" {
  var run = Run { script: independent(3) }
  run.answer(run.script.whole(), true)
  passed: List<List<Position>> = [[0], [1, 2], [0, 1]]
  for expected in passed {
    candidate = run.next() else panic("there's nothing to try")
    expect candidate.positions == expected
    run.answer(candidate, false)
  }

  expect run.next()?.positions == some([0, 2])
  run.search.reopen()
  run.ruled_out = Set()
  expect run.finish(_ => false) == [[0, 2], [1, 2], [0, 1]]
}

test "a reopened sweep keeps the rate, which takes no more runs than were wanted" {
  script = independent(2)
  var search = Search.confirming
  _ = search.adopt(script.whole(), 2)
  search.advance(script, _ => true, _ => true)
  search.count_run(script.whole(), true)
  for _ in 0..2 { search.reopen() }
  expect search.status() is :shrinking and search.rate() == Rate { runs: 1, crashes: 1 }

  (late_runs, runs, status) = each((0, 1, Status.measuring), (2, 2, Status.done))
  for _ in 0..late_runs { search.count_run(script.whole(), false) }
  expect search.status() is :shrinking
  search.advance(script, _ => true, _ => true)
  expect search.status() == status and search.rate() == Rate { runs, crashes: 1 }
}

type Small = u8 where it < 10

// Statement n needs those of `needs[n]` that come before it.
fn script_of(needs: [List<Small>; 10]) -> Script {
  Script(List.filled_by(10, position => Statement {
    sql: "x",
    needs: needs[position].filter(need => need < position).map(need => Position(need)),
  }))
}

// A plain version of a single removal, which drops statements until none lacks what it needs.
fn without_one(script: Script, positions: [Position], removed: Position) -> List<Position> {
  var left = positions.filter(position => position != removed)
  loop {
    next = left.filter(position => script.statements[position].needs.all(need => left.has(need)))
    if next == left { return left }
    left = next
  }
}

// An engine with no logic to it: the whole script crashes, and so do a third of the rest.
fn crashes_at_random(seed: u32, positions: [Position]) -> Bool {
  var rng = random.new(u64(seed) * 1_024 + u64(positions.sum(position => 2.pow(position))))
  positions.size == 10 or rng.below(3) == 0
}

type Step = take_one | answer(Small) | drop(Small)

test "in any order of answers, it ends on a crashing script from which nothing more can go" (
  needs: [List<Small>; 10],
  seed: u32,
  steps: List<Step>,
) {
  var run = Run { script: script_of(needs) }, out = List<Selection>()
  var answered = List<List<Position>>()
  for step in steps {
    match step {
      :take_one => if run.next(out) is some(candidate) { out.push(candidate) }
      :answer(which) => if not out.is_empty() {
        candidate = out.remove(which % out.size)
        run.answer(candidate, crashes_at_random(seed, candidate.positions))
        answered.push(candidate.positions)
      }
      :drop(which) => if not out.is_empty() { _ = out.remove(which % out.size) }
    }
  }

  answered.append(run.finish(positions => crashes_at_random(seed, positions)))
  expect Set.of(answered).size == answered.size  // Nothing is run twice.

  best = run.best()
  expect crashes_at_random(seed, best)
  for position in best {
    expect not crashes_at_random(seed, without_one(run.script, best, position))
  }
}

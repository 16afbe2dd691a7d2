// Whole searches, run by several workers at once against a pretend database engine.
import tasks
import server/scenarios { TestClient, kill, start, wait }
import ./fixtures { at, claim_at, crash, key, submitted }
import ./reports
import ./scenes {
  crashed, hire_worker, must_claim, numbered, passed, positions_in, report, sign_up, submit,
  submit_confirmed, try_claim, with_server,
}
import ./script { Position, Statement }

// Statement 9 needs 5, which needs 1.
fn twelve_statements() -> List<Statement> {
  var statements = numbered(12)
  statements[5].needs = [1]
  statements[9].needs = [5]
  statements
}

// The crash takes statements 3 and 9. Without 3, statement 9 crashes in another way.
fn run_engine(positions: [Position]) -> Text {
  expect positions.is_sorted()
  expect not positions.has(9) or positions.has(5)
  expect not positions.has(5) or positions.has(1)
  if not positions.has(9) {
    passed
  } else if positions.has(3) {
    crashed("boom")
  } else {
    crashed("bang")
  }
}

// Works until the search ends, taking `pace` for each run, and returns the candidates that it ran.
fn work_to_end(worker: TestClient, script: Str, pace: Duration) -> List<List<Position>> {
  var ran = List<List<Position>>()
  while worker.get("/work").int_at("scripts.size") > 0 {
    claimed = try_claim(worker, script)
    wait(pace)
    if claimed is some(mine) {
      expect report(worker, mine, run_engine(mine.positions)).status() == 200
      ran.push(mine.positions)
    }
  }

  ran
}

fn expect_shrunk(developer: TestClient, script: Str) {
  best = developer.get("{script}/best")
  expect best.text_at("status") == "done" and positions_in(best) == [1, 3, 5, 9]
}

test "three workers shrink a script together, and no candidate is run twice" with scenarios {
  set_time_limit(120s)
  with_server(() => {
    ann = sign_up("ann")
    (worker, script) = (hire_worker(ann), submit(ann, twelve_statements()))
    ran = simulate(
      only: [],
      () => tasks.map_index(3, i => work_to_end(worker, script, 20ms * (i + 1))),
    )
    candidates = ran.flat_map(of_one_worker => of_one_worker)
    expect Set.of(candidates).size == candidates.size
    expect_shrunk(ann, script)
  })
}

test "whatever fails, an acknowledged crash is kept and the search can be finished" with scenarios {
  set_time_limit(120s)
  with_server(() => {
    ann = sign_up("ann")
    worker = hire_worker(ann)
    script = submit_confirmed(ann, worker, twelve_statements())
    claims = List.filled_by(4, _ => must_claim(worker, script))
    expect claims.any(claimed => run_engine(claimed.positions) == crashed("boom"))
    replies = simulate(
      () => tasks.map_index(4, i => report(worker, claims[i], run_engine(claims[i].positions)))
    )

    for i, claimed in claims {
      outcome = run_engine(claimed.positions)
      if replies[i].end is :status(200) and outcome == crashed("boom") {
        expect ann.get(script).int_at("best_size") <= claimed.positions.size
      }

      // A worker that got no reply sends its report again.
      expect report(worker, claimed, outcome).status() == 200
    }

    _ = work_to_end(worker, script, 1ms)
    expect_shrunk(ann, script)
  })
}

test "leases and what was tried outlast a restart" with scenarios {
  with_server(() => {
    ann = sign_up("ann")
    worker = hire_worker(ann)
    script = submit_confirmed(ann, worker, numbered(4))
    expect must_claim(worker, script).positions == [0, 1]
    _ = report(worker, must_claim(worker, script), passed)

    kill()
    start([])
    expect must_claim(worker, script).positions == [0, 1, 2]
  })
}

// Statements 0 to 199 are a chain, which 202 needs. The crash takes the chain and 201, and 202 can
// only go once 200 has. By then each removal from the chain has been ruled out.
test "claims carry the search through more remembered candidates than one call looks at" {
  var statements = numbered(203)
  for position in 1..200 { statements[position].needs = [Position(position - 1)] }
  statements[202].needs = [199]

  var state = submitted(statements), empty_claims = 0
  for id in 0..1_000 {
    if state.search(key()).has_ended() { break }
    kept = claim_at(edit state, "{id}", at(0)) else {
      empty_claims += 1
      continue
    }

    is_crash = kept.has(199) and kept.has(201) and (kept.has(202) or not kept.has(200))
    _ = reports.record(edit state, key(), "{id}", if is_crash { crash("boom") } else { :no_crash })
  }

  expect empty_claims > 0 and state.search(key()).status() is :done
  expect state.search(key()).best()?.size() == 201
}

test "of crashes that are reported at the same time, the shortest wins" with scenarios {
  with_server(() => {
    ann = sign_up("ann")
    worker = hire_worker(ann)
    script = submit_confirmed(ann, worker, numbered(4))
    claims = List.filled_by(3, _ => must_claim(worker, script))
    expect claims.map(claimed => claimed.positions.size) == [2, 2, 3]

    replies =
      simulate(only: [], () => tasks.map_index(3, i => report(worker, claims[i], crashed("boom"))))
    winners = [0, 1].filter(i => replies[i].json_at("adopted") == "true")
    expect winners.size == 1
    expect positions_in(ann.get("{script}/best")) == claims[winners[0]].positions
  })
}

// Measuring how often the best script crashes.
import json
import tasks
import server/scenarios { TestClient, kill, start, wait }
import ./scenes {
  Claimed, abandoned, claim_exactly, crashed, expect_no_result, hire_worker, lose_claim, must_claim,
  numbered, passed, positions_in, raise_tries, report, sign_up, status_of, submit, submit_confirmed,
  try_claim, try_renew, with_server,
}

// The progress and the best script's reply both have to show this status and (runs, crashes).
fn expect_rate(developer: TestClient, script: Str, status: Str, rate: (Int, Int)?) {
  expected = match rate {
    some((runs, crashes)) => json.object().put("runs", runs).put("crashes", crashes).finish()
    none => "null"
  }

  for reply in [developer.get(script), developer.get("{script}/best")] {
    expect reply.text_at("status") == status and reply.json_at("rate") == expected
  }
}

// Submits two statements that only crash together, and works until they're being measured.
fn submit_shrunk(
  developer: TestClient,
  worker: TestClient,
  rate_runs: Int,
  lease_seconds: Int = 300,
) -> Text {
  script = submit(developer, numbered(2), rate_runs: rate_runs, lease_seconds: lease_seconds)
  for outcome in [crashed("boom"), passed, passed] {
    _ = report(worker, must_claim(worker, script), outcome)
  }

  expect_rate(developer, script, "measuring", (0, 0))
  script
}

test "the best script is run `rate_runs` times, and then it's done, even with no crash"
    with scenarios {
  with_server(() => {
    ann = sign_up("ann")
    worker = hire_worker(ann)
    script = submit_shrunk(ann, worker, rate_runs: 3)
    expect "/scripts/{worker.get("/work").text_at("scripts.0.id")}" == script

    _ = report(worker, must_claim(worker, script), abandoned)
    first = claim_exactly(worker, script, [[0, 1]])[0]
    expect try_renew(worker, first) == "renewed"
    (outcome, verdict, last, crashes) =
      each((crashed("boom"), "reproduced", crashed("bang"), 1), (passed, "no_crash", passed, 0))
    for _ in 0..2 {
      receipt = report(worker, first, outcome)
      expect receipt.text_at("verdict") == verdict and receipt.json_at("adopted") == "false"
    }

    held = claim_exactly(worker, script, [[0, 1], [0, 1]])
    kill()
    start([])
    _ = report(worker, held[0], passed)
    expect_rate(ann, script, "measuring", (2, crashes))
    _ = report(worker, held[1], last)
    expect_rate(ann, script, "done", (3, crashes))
    expect ann.get(script).int_at("other_crashes") == crashes
    expect positions_in(ann.get("{script}/best")) == [0, 1]
    expect worker.get("/work").int_at("scripts.size") == 0
  })
}

test "a late crash on a shorter candidate cancels the measuring, and is measured from zero"
    with scenarios {
  with_server(() => {
    ann = sign_up("ann")
    worker = hire_worker(ann)
    script = submit_confirmed(ann, worker, numbered(2), rate_runs: 2, lease_seconds: 1)
    lost = lose_claim(worker, script)
    for outcome in [passed, passed, crashed("boom")] {
      _ = report(worker, must_claim(worker, script), outcome)
    }

    expect_rate(ann, script, "measuring", (1, 1))
    out = must_claim(worker, script)
    expect report(worker, lost, crashed("boom")).json_at("adopted") == "true"
    expect_rate(ann, script, "shrinking", none)
    expect try_renew(worker, out) == "canceled"

    _ = report(worker, claim_exactly(worker, script, [[]])[0], passed)
    expect_rate(ann, script, "measuring", (0, 0))
    expect try_renew(worker, out) == "canceled"
    _ = report(worker, out, crashed("boom"))
    expect_rate(ann, script, "measuring", (0, 0))
    expect must_claim(worker, script).positions == [0]
  })
}

test "an earlier claim on the best script stays canceled, takes no room and isn't counted"
    with scenarios {
  with_server(() => {
    ann = sign_up("ann")
    (worker, script) = (hire_worker(ann), submit(ann, numbered(1), tries: 3, rate_runs: 1))
    _ = report(worker, must_claim(worker, script), passed)
    held = claim_exactly(worker, script, [[0], [0]])
    _ = report(worker, held[0], crashed("boom"))
    for _ in 0..3 { _ = report(worker, must_claim(worker, script), passed) }

    _ = claim_exactly(worker, script, [[0]])
    expect try_renew(worker, held[1]) == "canceled"
    _ = report(worker, held[1], each(passed, crashed("boom")))
    expect_rate(ann, script, "measuring", (0, 0))
  })
}

test "of results that come at the same time, only as many count as were wanted" with scenarios {
  with_server(() => {
    ann = sign_up("ann")
    worker = hire_worker(ann)
    script = submit_shrunk(ann, worker, rate_runs: 2)
    claims = List.filled_by(3, _ => {
      wait(5m)
      must_claim(worker, script)
    })

    _ = simulate(
      only: [],
      () => tasks.map_index(3, i => report(worker, claims[i], crashed("boom"))),
    )
    expect_rate(ann, script, "done", (2, 2))
  })
}

// A candidate that has statements 7, 90 and 150 crashes on every third of its runs.
fn run_flaky_engine(edit runs: Map<List<u16>, Int>, claimed: Claimed) -> Text {
  positions = claimed.positions.map(position => u16(position))
  runs.increment(positions)
  is_crash = [7, 90, 150].all(culprit => positions.has(u16(culprit))) and runs[positions] % 3 == 0
  if is_crash { crashed("boom") } else { passed }
}

test "a crash that shows on every third run takes three tries, and is then measured"
    with scenarios {
  with_server(() => {
    ann = sign_up("ann")
    tries = each(2, 3)
    (worker, script) = (hire_worker(ann), submit(ann, numbered(200), tries, rate_runs: 6))
    var runs = Map<List<u16>, Int>(), claims = 0
    while try_claim(worker, script) is some(claimed) {
      _ = report(worker, claimed, run_flaky_engine(edit runs, claimed))
      claims += 1
      if claims % 40 == 0 {
        kill()
        start([])
      }
    }

    if tries == 2 {
      expect status_of(ann, script) == "not_reproduced" and claims == 2
    } else {
      expect_rate(ann, script, "done", (6, 2))
      expect positions_in(ann.get("{script}/best")) == [7, 90, 150]
    }
  })
}

test "a best script that's given up stops its search, with the rate so far" with scenarios {
  with_server(() => {
    ann = sign_up("ann")
    worker = hire_worker(ann)
    script = submit_shrunk(ann, worker, rate_runs: 5, lease_seconds: 1)
    _ = report(worker, must_claim(worker, script), crashed("boom"))
    lost = List.filled_by(4, _ => lose_claim(worker, script))

    expect worker.post("{script}/claims", "").status() == 204
    expect_no_result(ann, script)
    expect positions_in(ann.get("{script}/best")) == [0, 1]
    expect_rate(ann, script, "stopped", (1, 1))
    _ = report(worker, lost[0], crashed("boom"))
    expect_rate(ann, script, "stopped", (1, 1))
  })
}

// Submits two statements, and has [0] given up. Returns the script, the three lost claims on [0]
// and a live one on [1].
fn give_up_a_removal(developer: TestClient, worker: TestClient) -> (Text, List<Claimed>, Claimed) {
  script = submit_confirmed(developer, worker, numbered(2), rate_runs: 3, lease_seconds: 1)
  lost = List.filled_by(3, _ => lose_claim(worker, script))
  other = must_claim(worker, script)
  expect lost[2].positions == [0] and other.positions == [1]
  (script, lost, other)
}

test "a search that stops before it's measured has no rate" with scenarios {
  with_server(() => {
    ann = sign_up("ann")
    worker = hire_worker(ann)
    (script, _, other) = give_up_a_removal(ann, worker)
    _ = report(worker, other, passed)
    expect_rate(ann, script, "stopped", none)
    expect_no_result(ann, script)
  })
}

test "a best script that was given up before it was adopted is measured like any other"
    with scenarios {
  with_server(() => {
    ann = sign_up("ann")
    worker = hire_worker(ann)
    (script, lost, other) = give_up_a_removal(ann, worker)
    expect lost.map(claimed => report(worker, claimed, crashed("boom")).json_at("adopted"))
      == ["true", "false", "false"]
    _ = report(worker, other, passed)
    _ = report(worker, claim_exactly(worker, script, [[]])[0], passed)
    expect_rate(ann, script, "measuring", (0, 0))

    for _ in 0..3 {
      run = must_claim(worker, script)
      expect run.positions == [0]
      _ = report(worker, run, crashed("boom"))
    }

    expect_rate(ann, script, "done", (3, 3))
    expect positions_in(ann.get("{script}/best")) == [0]
    expect ann.get(script).int_at("claims") == 9 and ann.get(script).json_at("late_size") == "null"
  })
}

test "a crash that shows on every third run is shrunk once tries is raised to three"
    with scenarios {
  with_server(() => {
    ann = sign_up("ann")
    worker = hire_worker(ann)
    script = submit_confirmed(ann, worker, numbered(200), rate_runs: 6)
    for tries in [2, 3] { raise_tries(ann, script, tries) }
    var runs = Map<List<u16>, Int>()
    while try_claim(worker, script) is some(claimed) {
      _ = report(worker, claimed, run_flaky_engine(edit runs, claimed))
    }

    expect_rate(ann, script, "done", (6, 2))
    expect positions_in(ann.get("{script}/best")) == [7, 90, 150]
  })
}

test "raising tries pauses a measuring, which keeps its rate and the runs that are out"
    with scenarios {
  with_server(() => {
    ann = sign_up("ann")
    worker = hire_worker(ann)
    script = submit_shrunk(ann, worker, rate_runs: 3)
    _ = report(worker, must_claim(worker, script), crashed("boom"))
    out = claim_exactly(worker, script, [[0, 1], [0, 1]])
    raise_tries(ann, script, 1)
    expect_rate(ann, script, "measuring", (1, 1))

    raise_tries(ann, script, 2)
    kill()
    start([])
    expect_rate(ann, script, "shrinking", (1, 1))
    expect out.all(claimed => try_renew(worker, claimed) == "renewed")
    for _ in 0..2 { _ = report(worker, out[0], passed) }
    expect_rate(ann, script, "shrinking", (2, 1))

    (last, status, rate) = each((crashed("boom"), "done", (3, 2)), (abandoned, "measuring", (2, 1)))
    _ = report(worker, out[1], last)
    expect_rate(ann, script, "shrinking", rate)
    for again in claim_exactly(worker, script, [[0], [1]]) { _ = report(worker, again, passed) }
    expect_rate(ann, script, status, rate)
    if status == "measuring" {
      _ = report(worker, must_claim(worker, script), crashed("boom"))
    }

    expect_rate(ann, script, "done", (3, 2))
  })
}

test "a removal that crashes on its extra try ends a paused measuring" with scenarios {
  with_server(() => {
    ann = sign_up("ann")
    worker = hire_worker(ann)
    script = submit_shrunk(ann, worker, rate_runs: 2)
    _ = report(worker, must_claim(worker, script), crashed("boom"))
    out = must_claim(worker, script)
    raise_tries(ann, script, 2)
    expect report(worker, must_claim(worker, script), crashed("boom")).json_at("adopted") == "true"
    expect try_renew(worker, out) == "canceled"
    _ = report(worker, out, crashed("boom"))
    expect_rate(ann, script, "shrinking", none)

    for _ in 0..2 { _ = report(worker, must_claim(worker, script), passed) }
    expect_rate(ann, script, "measuring", (0, 0))
  })
}

test "an empty best script has no removals to try again, so its measuring goes on" with scenarios {
  with_server(() => {
    ann = sign_up("ann")
    (worker, script) = (hire_worker(ann), submit(ann, numbered(1), rate_runs: 1))
    for _ in 0..2 {
      _ = report(worker, must_claim(worker, script), crashed("boom"))
    }

    for tries in [2, 3] { raise_tries(ann, script, tries) }
    expect_rate(ann, script, "measuring", (0, 0))
    _ = report(worker, claim_exactly(worker, script, [[]])[0], passed)
    expect_rate(ann, script, "done", (1, 0))
  })
}

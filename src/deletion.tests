import sha256
import server/scenarios { becomes_true, kill, start, stored_rows }
import ./attempt { Attempt, Report }
import ./fixtures { key }
import ./scenes {
  crashed, hire_worker, must_claim, numbered, report, sign_up, submit_confirmed, with_server,
}
import ./state { Waste }

test "a deleted script is gone at once, and its rows soon follow, even after a crash"
    with scenarios {
  with_server(() => {
    ann = sign_up("ann")
    worker = hire_worker(ann)
    (script, kept) =
      (submit_confirmed(ann, worker, numbered(4)), submit_confirmed(ann, worker, numbered(4)))
    _ = report(worker, must_claim(worker, script), crashed("bang"))
    running = must_claim(worker, script)

    expect worker.delete(script).status() == 401
    expect ann.delete(script).status() == 204
    expect ann.delete(script).status() == 404 and ann.get("{script}/other-crashes").status() == 404
    expect worker.post("{running.path}/renew", "").status() == 404
    expect report(worker, running, crashed("boom")).status() == 404

    kill()
    start([])
    expect becomes_true(10s, () => stored_rows("deletions").is_empty())
    expect stored_rows("attempts").size == 1 and stored_rows("other_crashes").is_empty()
    expect ann.get(kept).int_at("claims") == 1
  })
}

test "a long history is removed in batches" {
  var state = State {}, tx = saved_state.fake_tx("", Moment.epoch())
  stage =
    attempt.Stage.reported(Report { outcome: :no_crash, verdict: :no_crash, is_adopted: false })
  for number in 0..batch_size + 1 {
    state.attempts.insert((key(), "{number}"), Attempt {
      fingerprint: [0; 32],
      expires_at: tx.now,
      stage,
    })

    state.waste.insert((key(), sha256.sha256("{number}")), Waste { is_given_up: true })
  }

  state.deletions.put(key(), Deletion { due: tx.now })
  for left in [batch_size + 2, 2] {
    due = state.deletions.get(key())?.due else panic("the deletion has gone")
    sweep(edit state, edit tx, key())
    expect state.attempts.size() + state.waste.size() == left
    expect state.deletions.get(key())?.due == due + 1ms
  }

  sweep(edit state, edit tx, key())
  expect state.attempts.size() == 0 and state.waste.size() == 0 and state.deletions.size() == 0
}

import tasks
import server/scenarios { TestClient, wait }
import ./scenes {
  abandoned, crashed, hire_worker, passed, report, submit_confirmed, must_claim, numbered,
  positions_in, post_script, sign_up, submit, try_claim, try_renew, with_server,
}

test "a worker finds only its own developer's scripts" with scenarios {
  with_server(() => {
    (ann, bo) = (sign_up("ann"), sign_up("bo"))
    id = post_script(ann, numbered(2)).text_at("id")
    expect hire_worker(ann).get("/work").text_at("scripts.0.id") == id
    expect hire_worker(bo).get("/work").int_at("scripts.size") == 0
  })
}

test "the first candidate is the whole script, and it's offered again when its lease ends"
    with scenarios {
  with_server(() => {
    ann = sign_up("ann")
    (worker, script) = (hire_worker(ann), submit(ann, numbered(3)))
    expect must_claim(worker, script).positions == [0, 1, 2]

    wait(290s)
    expect worker.post("{script}/claims", "").status() == 204
    wait(20s)
    expect must_claim(worker, script).positions == [0, 1, 2]
  })
}

test "of workers who claim at the same time, only one gets a candidate" with scenarios {
  with_server(() => {
    ann = sign_up("ann")
    (worker, script) = (hire_worker(ann), submit(ann, numbered(3)))
    claims = simulate(only: [], () => tasks.map_index(3, _ => try_claim(worker, script)))
    expect claims.count(claimed => claimed is not none) == 1
  })
}

test "a smaller failure is adopted, and what was ruled out isn't offered again" with scenarios {
  with_server(() => {
    ann = sign_up("ann")
    worker = hire_worker(ann)
    script = submit_confirmed(ann, worker, numbered(3))
    var given = List<List<u16>>()
    while try_claim(worker, script) is some(claimed) {
      given.push(claimed.positions.map(position => u16(position)))
      is_crash = claimed.positions.has(1) and claimed.positions.has(2)
      reply = report(worker, claimed, if is_crash { crashed("boom") } else { passed })
      expect reply.json_at("adopted") == "{is_crash}"
    }

    expect given == [[0], [1, 2], [1], [2]]
    expect worker.get("/work").int_at("scripts.size") == 0
  })
}

test "only the exact signature counts" with scenarios {
  with_server(() => {
    ann = sign_up("ann")
    worker = hire_worker(ann)
    script = submit_confirmed(ann, worker, numbered(8))
    for signature in ["Boom", "boom ", "boom\n", "boo", "boom at 0x10"] {
      reply = report(worker, must_claim(worker, script), crashed(signature))
      expect reply.body == `{"verdict":"other_crash","adopted":false}`
    }
  })
}

test "an abandoned candidate is offered again at once" with scenarios {
  with_server(() => {
    ann = sign_up("ann")
    (worker, script) = (hire_worker(ann), submit(ann, numbered(2)))
    expect report(worker, must_claim(worker, script), abandoned).text_at("verdict") == "abandoned"
    expect must_claim(worker, script).positions == [0, 1]
  })
}

test "a report can be repeated, but not changed" with scenarios {
  with_server(() => {
    ann = sign_up("ann")
    (worker, script) = (hire_worker(ann), submit(ann, numbered(2)))
    claimed = must_claim(worker, script)
    for bad in [
      `{"outcome":"crashed"}`,
      crashed(""),
      `{"outcome":"no_crash","signature":"boom"}`,
      `{}`,
    ] {
      expect report(worker, claimed, bad).status() == 400
    }

    for _ in 0..2 {
      expect report(worker, claimed, crashed("boom")).body
        == `{"verdict":"reproduced","adopted":true}`
    }

    expect report(worker, claimed, passed).text_at("error") == "already_reported"
    expect worker.get("{claimed.path}/statements").text_at("error") == "already_reported"
  })
}

test "a late crash is adopted, even though another worker has ruled its candidate out"
    with scenarios {
  with_server(() => {
    ann = sign_up("ann")
    worker = hire_worker(ann)
    script = submit_confirmed(ann, worker, numbered(4))
    slow = must_claim(worker, script)
    wait(6m)
    second = must_claim(worker, script)
    expect second.positions == slow.positions and report(worker, second, passed).status() == 200
    expect report(worker, slow, crashed("boom")).json_at("adopted") == "true"
  })
}

test "a lease lasts for as long as it's renewed in time" with scenarios {
  with_server(() => {
    ann = sign_up("ann")
    worker = hire_worker(ann)
    script = submit(ann, numbered(1), lease_seconds: 10)
    claimed = must_claim(worker, script)
    for _ in 0..3 {
      wait(9s)
      expect try_claim(worker, script) is none and try_renew(worker, claimed) == "renewed"
    }

    wait(10s)
    expect try_renew(worker, claimed) == "expired"

    // The late report settles the candidate, so whoever has it now can stop.
    second = must_claim(worker, script)
    _ = report(worker, claimed, each(passed, crashed("boom")))
    expect try_renew(worker, claimed) == "already_reported"
      and try_renew(worker, second) == "canceled"
  })
}

test "a success cancels just the candidates that can no longer beat it" with scenarios {
  with_server(() => {
    ann = sign_up("ann")
    worker = hire_worker(ann)
    script = submit_confirmed(ann, worker, numbered(8))
    claims = List.filled_by(7, _ => must_claim(worker, script))
    expect claims.map(claimed => claimed.positions.size) == [4, 4, 6, 6, 6, 6, 7]

    _ = report(worker, claims[2], crashed("boom"))
    expect claims.map(claimed => try_renew(worker, claimed))
      == ["renewed", "renewed", "already_reported", "canceled", "canceled", "canceled", "canceled"]

    // One that was canceled can't undo that, and one that wasn't can still win.
    expect report(worker, claims[3], crashed("boom")).body
      == `{"verdict":"reproduced","adopted":false}`
    expect positions_in(ann.get("{script}/best")) == claims[2].positions
    expect report(worker, claims[1], crashed("boom")).json_at("adopted") == "true"
    expect positions_in(ann.get("{script}/best")) == [4, 5, 6, 7]
  })
}

test "a candidate is canceled when another worker rules it out" with scenarios {
  with_server(() => {
    ann = sign_up("ann")
    worker = hire_worker(ann)
    script = submit_confirmed(ann, worker, numbered(4))
    slow = must_claim(worker, script)
    wait(6m)
    second = must_claim(worker, script)
    _ = report(worker, slow, passed)
    expect try_renew(worker, second) == "canceled"
  })
}

test "the end of a search cancels what's left, and is final" with scenarios {
  with_server(() => {
    ann = sign_up("ann")
    worker = hire_worker(ann)
    script = submit_confirmed(ann, worker, numbered(2))
    slow = must_claim(worker, script)
    wait(6m)
    while try_claim(worker, script) is some(claimed) { _ = report(worker, claimed, passed) }

    expect try_renew(worker, slow) == "canceled"
    expect report(worker, slow, crashed("boom")).json_at("adopted") == "false"
    expect ann.get(script).text_at("status") == "done" and ann.get(script).int_at("best_size") == 2
  })
}

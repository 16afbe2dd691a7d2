import server/scenarios
import ./scenes {
  crashed, hire_worker, must_claim, numbered, positions_in, report, sign_up, submit,
  submit_confirmed, with_server,
}

test "a different crash is saved with its shortest script, and the best stays as it was"
    with scenarios {
  with_server(() => {
    ann = sign_up("ann")
    worker = hire_worker(ann)
    script = submit_confirmed(ann, worker, numbered(8))
    claims = List.filled_by(4, _ => must_claim(worker, script))
    for which in [2, 0, 0, 3] { _ = report(worker, claims[which], crashed("bang")) }

    listed = ann.get("{script}/other-crashes")
    expect listed.int_at("crashes.size") == 1 and listed.int_at("crashes.0.times_seen") == 3
    saved = ann.get("{script}/other-crashes/{listed.text_at("crashes.0.id")}")
    expect saved.text_at("signature") == "bang" and positions_in(saved) == [0, 1, 2, 3]
    expect ann.get(script).int_at("best_size") == 8 and ann.get(script).int_at("other_crashes") == 1
  })
}

test "a different crash is saved even from a canceled candidate" with scenarios {
  with_server(() => {
    ann = sign_up("ann")
    worker = hire_worker(ann)
    script = submit_confirmed(ann, worker, numbered(4))
    (first, second) = (must_claim(worker, script), must_claim(worker, script))
    _ = report(worker, first, crashed("boom"))
    _ = report(worker, second, crashed("bang"))
    expect ann.get("{script}/other-crashes").text_at("crashes.0.signature") == "bang"
  })
}

test "a script that crashes differently from the start shows how" with scenarios {
  with_server(() => {
    ann = sign_up("ann")
    (worker, script) = (hire_worker(ann), submit(ann, numbered(2)))
    _ = report(worker, must_claim(worker, script), crashed("bang"))
    expect ann.get("{script}/other-crashes").int_at("crashes.0.size") == 2
  })
}

test "other crashes are listed in pages" with scenarios {
  with_server(() => {
    ann = sign_up("ann")
    worker = hire_worker(ann)
    script = submit_confirmed(ann, worker, numbered(8))
    for signature in ["a", "b", "c"] {
      _ = report(worker, must_claim(worker, script), crashed(signature))
    }

    first = ann.get("{script}/other-crashes?limit=2")
    second = ann.get("{script}/other-crashes?limit=2&from={first.text_at("next")}")
    expect first.int_at("crashes.size") == 2 and second.int_at("crashes.size") == 1
    expect second.json_at("next") == "null"

    listed = [(first, 0), (first, 1), (second, 0)].map(
      ((page, at)) => page.text_at("crashes.{at}.signature")
    )
    expect listed.sorted() == ["a", "b", "c"]
    expect ann.get("{script}/other-crashes?limit=3").json_at("next") == "null"
  })
}

test "a different crash's signature may have 2,000 bytes, and its first shortest script is kept"
    with scenarios {
  with_server(() => {
    ann = sign_up("ann")
    worker = hire_worker(ann)
    script = submit_confirmed(ann, worker, numbered(4))
    claims = List.filled_by(3, _ => must_claim(worker, script))
    expect claims.map(claimed => claimed.positions) == [[0, 1], [2, 3], [0, 1, 2]]

    refused = report(worker, claims[2], crashed("x".repeat(2_001)))
    expect refused.status() == 400 and refused.text_at("field") == "signature"
    expect ann.get("{script}/other-crashes").int_at("crashes.size") == 0

    signature = "x".repeat(2_000)
    for claimed in reverse claims { _ = report(worker, claimed, crashed(signature)) }
    listed = ann.get("{script}/other-crashes")
    expect listed.int_at("crashes.size") == 1 and listed.int_at("crashes.0.times_seen") == 3
    saved = ann.get("{script}/other-crashes/{listed.text_at("crashes.0.id")}")
    expect saved.text_at("signature") == signature and positions_in(saved) == [2, 3]
    expect ann.get("{script}/other-crashes/unknown").status() == 404
  })
}

import server/scenarios { TestClient, anonymous, kill, start, wait }
import ./scenes {
  crashed, hire_worker, must_claim, numbered, passed, positions_in, post_script, report, sign_up,
  submit, with_server,
}

test "a script is saved once for each idempotency key, and survives a crash" with scenarios {
  with_server(() => {
    ann = sign_up("ann").with_header("idempotency-key", "k")
    first = post_script(ann, numbered(3))
    expect first.status() == 201 and first.int_at("submitted_size") == 3

    kill()
    start([])
    expect post_script(ann, numbered(3)).text_at("id") == first.text_at("id")
    expect ann.get("/scripts").int_at("scripts.size") == 1
  })
}

test "a bad script is refused, and the reply names the field" with scenarios {
  with_server(() => {
    ann = sign_up("ann")
    for (body, field) in [
      (`{"signature":"","statements":[{"sql":"a"}]}`, "signature"),
      (`{"signature":"boom","statements":[]}`, "statements"),
      (`{"signature":"boom","statements":[{"sql":"a"}],"tries":0}`, "tries"),
      (`{"signature":"boom","statements":[{"sql":"a"}],"tries":101}`, "tries"),
      (`{"signature":"boom","statements":[{"sql":"a"}],"tries":1.5}`, "tries"),
      (`{"signature":"boom","statements":[{"sql":"a"}],"tries":"2"}`, "tries"),
      (`{"signature":"boom","statements":[{"sql":"a"}],"tries":null}`, "tries"),
      (`{"signature":"boom","statements":[{"sql":"a"}],"rate_runs":-1}`, "rate_runs"),
      (`{"signature":"boom","statements":[{"sql":"a"}],"rate_runs":101}`, "rate_runs"),
      (`{"signature":"boom","statements":[{"sql":""}]}`, "statements[0].sql"),
      (`{"signature":"boom","statements":[{"sql":"a","needs":[-1]}]}`, "statements[0].needs[0]"),
      (
        `{"signature":"boom","statements":[{"sql":"a"},{"sql":"b","needs":[1]}]}`,
        "statements[1].needs",
      ),
    ] {
      reply = ann.post("/scripts", body)
      expect reply.status() == 400 and reply.text_at("field") == field
    }

    expect post_script(anonymous(), numbered(1)).status() == 401
    expect ann.get("/scripts").int_at("scripts.size") == 0
  })
}

// Submits two statements, of which the second has this need.
fn post_needing(developer: TestClient, need: Int) -> scenarios.Reply {
  body = `{"signature":"boom","statements":[{"sql":"a"},{"sql":"b","needs":[NEED]}]}`
  developer.post("/scripts", body.replace("NEED", "{need}"))
}

test "a need that's refused is told the right range" with scenarios {
  with_server(() => {
    ann = sign_up("ann")
    for need in [-1, 20_000, 70_000] {
      reply = post_needing(ann, need)
      expect reply.status() == 400 and reply.text_at("field") == "statements[1].needs[0]"
      expect reply.text_at("message") == "statements[1].needs[0]: must be 0 to 19999"
    }

    expect post_needing(ann, 5).text_at("message")
      == "statements[1].needs: can only list earlier statements"
  })
}

test "any number that's out of range is told its range, however far out it is" (far: u32)
    with scenarios {
  with_server(() => {
    ann = sign_up("ann")
    script = submit(ann, numbered(1))
    expect_range(0, 19_999, far, need => post_needing(ann, need))
    expect_range(1, 100, far, tries => scenes.send_tries(ann, script, tries))
    expect_range(1, 200, far, limit => ann.get("{script}/other-crashes?limit={limit}"))
    for (name, low, high) in [
      ("lease_seconds", 1, 86_400),
      ("tries", 1, 100),
      ("rate_runs", 0, 100),
    ] {
      expect_range(low, high, far, setting => {
        body = json.object().put("signature", "boom").put("statements", numbered(1))
        ann.post("/scripts", body.put(name, setting).finish())
      })
    }
  })
}

fn expect_range(low: Int, high: Int, far: Int, send: fn(Int) -> scenarios.Reply) {
  for number in [low - 1 - far, low, high, high + 1 + far] {
    reply = send(number)
    is_told =
      reply.status() == 400 and reply.text_at("message").ends_with("must be {low} to {high}")
    expect is_told == not (low <= number <= high)
  }
}

test "a script's progress shows its settings, or their defaults" with scenarios {
  with_server(() => {
    ann = sign_up("ann")
    plain = ann.get(submit(ann, numbered(1)))
    expect plain.int_at("tries") == 1 and plain.int_at("rate_runs") == 0
    most = ann.get(submit(ann, numbered(1), tries: 100, rate_runs: 100))
    expect most.int_at("tries") == 100 and most.int_at("rate_runs") == 100
    expect plain.json_at("rate") == "null" and most.json_at("rate") == "null"
  })
}

test "a developer has at most 100 scripts" with scenarios {
  with_server(() => {
    ann = sign_up("ann")
    for _ in 0..100 { expect post_script(ann, numbered(1)).status() == 201 }
    expect post_script(ann, numbered(1)).text_at("error") == "too_many_scripts"
    expect post_script(sign_up("bo"), numbered(1)).status() == 201
  })
}

test "there's no best script until a worker has reproduced the crash" with scenarios {
  with_server(() => {
    ann = sign_up("ann")
    (worker, script) = (hire_worker(ann), submit(ann, numbered(3)))
    claimed = must_claim(worker, script)
    expect ann.get(script).text_at("status") == "confirming"
    expect ann.get(script).json_at("best_size") == "null"
    expect ann.get("{script}/best").text_at("error") == "no_best"

    _ = report(worker, claimed, crashed("boom"))
    expect ann.get(script).text_at("status") == "shrinking"
    expect ann.get(script).json_at("stop_reason") == "null"
    expect positions_in(ann.get("{script}/best")) == [0, 1, 2]
  })
}

test "a script that doesn't crash, or crashes differently, isn't shrunk" with scenarios {
  with_server(() => {
    ann = sign_up("ann")
    (worker, script) = (hire_worker(ann), submit(ann, numbered(3)))
    _ = report(worker, must_claim(worker, script), each(passed, crashed("bang")))
    expect ann.get(script).text_at("status") == "not_reproduced"
    expect ann.get("{script}/best").text_at("error") == "no_best"
    expect worker.post("{script}/claims", "").text_at("error") == "ended"
  })
}

fn post_named(developer: TestClient, name: Str) -> scenarios.Reply {
  body = json.object().put("name", name).put("signature", "boom").put("statements", numbered(1))
  developer.post("/scripts", body.finish())
}

test "scripts are listed in the order of their submission, with names of up to 200 bytes"
    with scenarios {
  with_server(() => {
    ann = sign_up("ann")
    worker = hire_worker(ann)
    names: List<Text> = ["b", "é".repeat(100), "a"]
    ids = names.map(name => {
      wait(1ms)
      post_named(ann, name).text_at("id")
    })

    refused = post_named(ann, "é".repeat(101))
    expect refused.status() == 400 and refused.text_at("field") == "name"
    _ = report(worker, must_claim(worker, "/scripts/{ids[1]}"), passed)

    expect names_in(ann.get("/scripts")) == names
    expect names_in(worker.get("/work")) == ["b", "a"]
  })
}

fn names_in(reply: scenarios.Reply) -> List<Text> {
  List.filled_by(reply.int_at("scripts.size"), at => reply.text_at("scripts.{at}.name"))
}

import server/scenarios { anonymous, wait }
import ./scenes {
  Claimed, crashed, hire_worker, must_claim, numbered, post_script, report, sign_up, status_of,
  submit, try_renew, with_server,
}

test "a worker's key can't do a developer's work, and ends when it's revoked" with scenarios {
  with_server(() => {
    ann = sign_up("ann")
    worker = hire_worker(ann)
    expect worker.get("/work").status() == 200
    expect post_script(worker, numbered(1)).status() == 401
    expect worker.post("/worker-keys", `{"label":"another"}`).status() == 401

    id = ann.get("/worker-keys").text_at("keys.0.id")
    expect ann.delete("/worker-keys/{id}").status() == 204
    expect worker.get("/work").status() == 401
  })
}

test "an old session needs the password to make a key" with scenarios {
  with_server(() => {
    ann = sign_up("ann")
    wait(1h)
    expect ann.post("/worker-keys", `{"label":"a"}`).status() == 403
    expect ann.post("/worker-keys", `{"label":"a","password":"ann password"}`).status() == 201
  })
}

test "any of a developer's keys can finish a claim, but only under its own script" with scenarios {
  with_server(() => {
    ann = sign_up("ann")
    (script, other_script) = (submit(ann, numbered(2)), submit(ann, numbered(2)))
    revoked = hire_worker(ann)
    key_id = ann.get("/worker-keys").text_at("keys.0.id")
    worker = hire_worker(ann)
    claimed = must_claim(revoked, script)
    expect ann.delete("/worker-keys/{key_id}").status() == 204
    expect report(revoked, claimed, crashed("boom")).status() == 401

    misplaced = Claimed { ..claimed, path: claimed.path.replace(script, other_script) }
    expect report(worker, misplaced, crashed("boom")).status() == 404
    expect try_renew(worker, claimed) == "renewed"
    expect report(worker, claimed, crashed("boom")).json_at("adopted") == "true"
    expect status_of(ann, other_script) == "confirming"
    expect ann.get(other_script).int_at("claims") == 0
  })
}

test "a login needs the right password, and logging out ends only that session" with scenarios {
  with_server(() => {
    first = sign_up("ann")
    worker = hire_worker(first)
    expect anonymous().post("/login", "name=ann&password=wrong+password", :form).status() == 401

    second = scenes.log_in("ann")
    expect first.post("/logout", "").status() == 204
    expect first.get("/scripts").status() == 401
    expect second.get("/scripts").status() == 200 and worker.get("/work").status() == 200
  })
}

import server/scenarios { wait }
import ./scenes { hire_worker, numbered, post_script, sign_up, with_server }

test "a worker's key can't do a developer's work, and ends when it's revoked" with scenarios {
  with_server(() => {
    ann = sign_up("ann")
    worker = hire_worker(ann)
    expect worker.get("/work").status() == 200
    expect post_script(worker, numbered(1)).status() == 401
    expect worker.post("/worker-keys", `{"label":"another"}`).status() == 401

    id = ann.get("/worker-keys").text_at("keys.0.id")
    expect ann.delete("/worker-keys/{id}").status() == 204
    expect worker.get("/work").status() == 401
  })
}

test "an old session needs the password to make a key" with scenarios {
  with_server(() => {
    ann = sign_up("ann")
    wait(1h)
    expect ann.post("/worker-keys", `{"label":"a"}`).status() == 403
    expect ann.post("/worker-keys", `{"label":"a","password":"ann password"}`).status() == 201
  })
}

import tasks
import server/scenarios { wait }
import ./scenes {
  hire_worker, must_claim, numbered, post_script, sign_up, submit, try_claim, with_server,
}

test "a worker finds only its own developer's scripts" with scenarios {
  with_server(() => {
    (ann, bo) = (sign_up("ann"), sign_up("bo"))
    id = post_script(ann, numbered(2)).text_at("id")
    expect hire_worker(ann).get("/work").text_at("scripts.0.id") == id
    expect hire_worker(bo).get("/work").int_at("scripts.size") == 0
  })
}

test "the first candidate is the whole script, and it's offered again when its lease ends"
    with scenarios {
  with_server(() => {
    ann = sign_up("ann")
    (worker, script) = (hire_worker(ann), submit(ann, numbered(3)))
    expect must_claim(worker, script).positions == [0, 1, 2]

    wait(290s)
    expect worker.post("{script}/claims", "").status() == 204
    wait(20s)
    expect must_claim(worker, script).positions == [0, 1, 2]
  })
}

test "of workers who claim at the same time, only one gets a candidate" with scenarios {
  with_server(() => {
    ann = sign_up("ann")
    (worker, script) = (hire_worker(ann), submit(ann, numbered(3)))
    claims = simulate(only: [], () => tasks.map_index(3, _ => try_claim(worker, script)))
    expect claims.count(claimed => claimed is not none) == 1
  })
}

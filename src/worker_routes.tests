import server/scenarios
import ./scenes { hire_worker, numbered, post_script, sign_up, with_server }

test "a worker finds only its own developer's scripts" with scenarios {
  with_server(() => {
    (ann, bo) = (sign_up("ann"), sign_up("bo"))
    id = post_script(ann, numbered(2)).text_at("id")
    expect hire_worker(ann).get("/work").text_at("scripts.0.id") == id
    expect hire_worker(bo).get("/work").int_at("scripts.size") == 0
  })
}

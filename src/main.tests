// Tests of the whole server. These find each route by themselves.
import json
import tasks
import server/access_test { Customer }
import server/request_search
import server/scenarios { TestClient, anonymous, wait }
import server/two_worlds
import ./scenes {
  crashed, hire_worker, log_in, must_claim, numbered, passed, post_script, report, sign_up,
  submit_confirmed, with_server,
}
import ./script { Statement }

// Each text has the customer's name in it, since that's how a leak is recognized.
fn set_up_customer(name: Str) -> Customer {
  (developer, spare) = (sign_up(name), log_in(name))
  worker = hire_worker(developer)
  statements = List.filled(4, Statement { sql: "SELECT {name}" })
  body =
    json.object().put("name", name).put("signature", "{name} boom").put("statements", statements)
  script = "/scripts/{developer.post("/scripts", body.finish()).text_at("id")}"
  for signature in ["{name} boom", "{name} bang"] {
    claim_id = worker.post("{script}/claims", "").text_at("id")
    _ = worker.post("{script}/claims/{claim_id}/report", crashed(signature))
  }

  _ = worker.get("{script}/claims/{worker.post("{script}/claims", "").text_at("id")}/statements")
  set_up_late_script(developer, name)
  Customer {
    people: [developer, worker],
    leavers: [(spare, spare.new_request("POST", "/logout", ""))],
  }
}

fn set_up_late_script(developer: TestClient, name: Str) {
  statements = List.filled(2, Statement { sql: "SELECT {name}" })
  body = json.object().put("signature", name).put("lease_seconds", 1).put("statements", statements)
  script = "/scripts/{developer.post("/scripts", body.finish()).text_at("id")}"
  slow_id = developer.post("{script}/claims", "").text_at("id")
  wait(1s)
  quick_id = developer.post("{script}/claims", "").text_at("id")
  _ = developer.post("{script}/claims/{quick_id}/report", passed)
  _ = developer.post("{script}/claims/{slow_id}/report", crashed(name))
  _ = developer.get("{script}/late")
}

test "each route keeps developers apart" with scenarios {
  set_time_limit(5m)
  access_test.run(with_server, set_up_customer)
}

test "no sequence of requests breaks a rule" (seed: request_search.Seed) with scenarios {
  request_search.run(with_server, seed, set_up_customer)
}

test "nobody else can tell that a developer has a script, or what happened to it" with scenarios {
  set_time_limit(5m)
  two_worlds.run(with_server, worlds => {
    (ann, bo) = (sign_up("ann"), sign_up("bo"))
    (anns_worker, bos_worker) = (hire_worker(ann), hire_worker(bo))
    _ = worlds.secretly(owner: ann, outsiders: [bo, bos_worker, anonymous()], () => {
      reply = post_script(ann, numbered(4))
      script = "/scripts/{reply.text_at("id")}"
      for outcome in [crashed("boom"), crashed("bang"), passed] {
        _ = report(anns_worker, must_claim(anns_worker, script), outcome)
      }

      _ = must_claim(anns_worker, script)
      reply
    })

    // Bo's script is the same, so its candidates have the same fingerprints and its crash the same
    // id.
    script = submit_confirmed(bo, bos_worker, numbered(4))
    _ = report(bos_worker, must_claim(bos_worker, script), crashed("bang"))
    for _ in 0..2 { _ = must_claim(bos_worker, script) }
  })
}

test "an id doesn't count what other developers did at the same time" with scenarios {
  with_server(() => {
    developers = [sign_up("ann"), sign_up("bo"), sign_up("cy"), sign_up("di")]
    scripts = tasks.map_index(4, i => post_script(developers[i], numbered(1)).text_at("id"))
    claims =
      tasks.map_index(4, i => developers[i].post("/scripts/{scripts[i]}/claims", "").text_at("id"))

    // The part that isn't random is a whole number of milliseconds, which some of these share.
    stamps = (scripts + claims).map(id => id[..14].parse_digits(16) else panic("a bad id"))
    expect stamps.all(micros => micros % 1_000 == 0)
    expect Set.of(stamps[..4]).size < 4 and Set.of(stamps[4..]).size < 4
  })
}

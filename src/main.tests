// Tests of the whole server. These find each route by themselves.
import json
import server/access_test { Customer }
import server/request_search
import server/scenarios
import ./scenes { crashed, hire_worker, log_in, sign_up, with_server }
import ./script { Statement }

// Each text has the customer's name in it, since that's how a leak is recognized.
fn set_up_customer(name: Str) -> Customer {
  (developer, spare) = (sign_up(name), log_in(name))
  worker = hire_worker(developer)
  statements = List.filled(4, Statement { sql: "SELECT {name}" })
  body =
    json.object().put("name", name).put("signature", "{name} boom").put("statements", statements)
  script = "/scripts/{developer.post("/scripts", body.finish()).text_at("id")}"
  for signature in ["{name} boom", "{name} bang"] {
    claim_id = worker.post("{script}/claims", "").text_at("id")
    _ = worker.post("{script}/claims/{claim_id}/report", crashed(signature))
  }

  _ = worker.get("{script}/claims/{worker.post("{script}/claims", "").text_at("id")}/statements")
  Customer {
    people: [developer, worker],
    leavers: [(spare, spare.new_request("POST", "/logout", ""))],
  }
}

test "each route keeps developers apart" with scenarios {
  set_time_limit(5m)
  access_test.run(with_server, set_up_customer)
}

test "no sequence of requests breaks a rule" (seed: request_search.Seed) with scenarios {
  request_search.run(with_server, seed, set_up_customer)
}

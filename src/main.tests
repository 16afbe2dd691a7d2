// Tests of the whole server. These find each route by themselves.
import server/access_test { Customer }
import server/request_search
import server/scenarios
import ./scenes { hire_worker, log_in, must_claim, numbered, sign_up, submit, with_server }

fn set_up_customer(name: Str) -> Customer {
  (developer, spare) = (sign_up(name), log_in(name))
  worker = hire_worker(developer)
  _ = must_claim(worker, submit(developer, numbered(2)))
  Customer {
    people: [developer, worker],
    leavers: [(spare, spare.new_request("POST", "/logout", ""))],
  }
}

test "each route keeps developers apart" with scenarios {
  set_time_limit(5m)
  access_test.run(with_server, set_up_customer)
}

test "no sequence of requests breaks a rule" (seed: request_search.Seed) with scenarios {
  request_search.run(with_server, seed, set_up_customer)
}

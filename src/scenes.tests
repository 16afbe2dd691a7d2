// Steps for the tests that run the real server on a simulated network, disk and clock.
import json { Json }
import server/scenarios { Reply, TestClient, anonymous, as_user, wait }
import ./main
import ./script { Line, Position, Statement }

pub fn with_server(scene: fn()) { scenarios.run(main.main, scene) }

pub fn sign_up(name: Str) -> TestClient {
  as_user(name).with_login(anonymous().post("/join", "name={name}&password={name}+password", :form))
}

pub fn log_in(name: Str) -> TestClient {
  as_user(name)
    .with_login(anonymous().post("/login", "name={name}&password={name}+password", :form))
}

// Statements "s0", "s1" and so on, none of which needs another.
pub fn numbered(count: Size) -> List<Statement> {
  List.filled_by(count, position => Statement { sql: "s{position}" })
}

// Returns a client who has a new worker's key of this developer's.
pub fn hire_worker(developer: TestClient) -> TestClient {
  reply = developer.post("/worker-keys", `{"label":"rack 1"}`)
  as_user("{developer.name}'s worker").with_header("authorization", "Bearer {reply.text_at("key")}")
}

// A setting that's none isn't sent, so the server's own default applies.
data ScriptBody is Json {
  signature: Text = "boom",
  statements: List<Statement>,
  tries: Int? = none,
  rate_runs: Int? = none,
  lease_seconds: Int? = none,
}

// Submits a script whose signature is "boom", and returns the reply.
pub fn post_script(developer: TestClient, statements: List<Statement>) -> Reply {
  developer.post("/scripts", json.encode(ScriptBody { statements }))
}

// Submits a script whose signature is "boom", and returns its path.
pub fn submit(
  developer: TestClient,
  statements: List<Statement>,
  tries: Int? = none,
  rate_runs: Int? = none,
  lease_seconds: Int? = none,
) -> Text {
  body = json.encode(ScriptBody { statements, tries, rate_runs, lease_seconds })
  "/scripts/{developer.post("/scripts", body).text_at("id")}"
}

// A candidate that a worker has claimed and downloaded.
pub data Claimed { path: Text, positions: List<Position> }

// Returns none if the worker is told to wait, or that the search has ended.
pub fn try_claim(worker: TestClient, script: Str) -> Claimed? {
  reply = worker.post("{script}/claims", "")
  if reply.status() == 204 { return none }
  if reply.status() == 409 and reply.text_at("error") == "ended" { return none }
  path = "{script}/claims/{reply.text_at("id")}"
  Claimed { path, positions: positions_in(worker.get("{path}/statements")) }
}

pub fn must_claim(worker: TestClient, script: Str) -> Claimed {
  try_claim(worker, script) else panic("there's nothing to claim")
}

// Claims once for each of these candidates, which have to come in this order, and then gets 204.
pub fn claim_exactly(
  worker: TestClient,
  script: Str,
  expected: List<List<Position>>,
) -> List<Claimed> {
  claims = expected.map(_ => must_claim(worker, script))
  expect claims.map(claimed => claimed.positions) == expected
  expect worker.post("{script}/claims", "").status() == 204
  claims
}

// The positions of a reply's statements, which have to have the text that `numbered` gives them.
pub fn positions_in(reply: Reply) -> List<Position> {
  lines = json.try_decode<List<Line>>(reply.json_at("statements")) else panic("bad statements")
  expect lines.all(line => line.sql == "s{line.position}")
  lines.map(line => line.position)
}

pub const passed = `{"outcome":"no_crash"}`
pub const abandoned = `{"outcome":"abandoned"}`

pub fn crashed(signature: Str) -> Text {
  json.object().put("outcome", "crashed").put("signature", signature).finish()
}

pub fn report(worker: TestClient, claimed: Claimed, outcome: Str) -> Reply {
  worker.post("{claimed.path}/report", outcome)
}

// Returns "renewed", or the code of the refusal.
pub fn try_renew(worker: TestClient, claimed: Claimed) -> Text {
  reply = worker.post("{claimed.path}/renew", "")
  if reply.status() == 200 { "renewed" } else { reply.text_at("error") }
}

// Submits a script, has the worker reproduce its crash, and returns its path.
pub fn submit_confirmed(
  developer: TestClient,
  worker: TestClient,
  statements: List<Statement>,
  tries: Int? = none,
  rate_runs: Int? = none,
  lease_seconds: Int? = none,
) -> Text {
  script = submit(developer, statements, tries, rate_runs, lease_seconds)
  expect report(worker, must_claim(worker, script), crashed("boom")).status() == 200
  script
}

pub fn send_tries(developer: TestClient, script: Str, tries: Int) -> Reply {
  developer.patch(script, json.object().put("tries", tries).finish())
}

// Raises `tries`, which the reply and the progress then both have to show.
pub fn raise_tries(developer: TestClient, script: Str, tries: Int) {
  reply = send_tries(developer, script, tries)
  expect reply.status() == 200 and reply.int_at("tries") == tries
  expect developer.get(script).body == reply.body
}

pub fn status_of(developer: TestClient, script: Str) -> Text {
  developer.get(script).text_at("status")
}

// Claims a candidate, and lets its lease of a second end with no report.
pub fn lose_claim(worker: TestClient, script: Str) -> Claimed {
  claimed = must_claim(worker, script)
  wait(1s)
  claimed
}

pub fn expect_no_result(developer: TestClient, script: Str) {
  progress = developer.get(script)
  expect progress.text_at("status") == "stopped" and progress.text_at("stop_reason") == "no_result"
  expect developer.get("/scripts").json_at("scripts.0") == progress.body
}

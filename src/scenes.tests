// Steps for the tests that run the real server on a simulated network, disk and clock.
import json
import server/scenarios { Reply, TestClient, anonymous, as_user }
import ./main
import ./script { Statement }

pub fn with_server(scene: fn()) { scenarios.run(main.main, scene) }

pub fn sign_up(name: Str) -> TestClient {
  as_user(name).with_login(anonymous().post("/join", "name={name}&password={name}+password", :form))
}

pub fn log_in(name: Str) -> TestClient {
  as_user(name)
    .with_login(anonymous().post("/login", "name={name}&password={name}+password", :form))
}

// Statements "s0", "s1" and so on, none of which needs another.
pub fn numbered(count: Size) -> List<Statement> {
  List.filled_by(count, position => Statement { sql: "s{position}" })
}

// Submits a script whose signature is "boom".
pub fn post_script(developer: TestClient, statements: List<Statement>) -> Reply {
  body = json.object().put("signature", "boom").put("statements", statements).finish()
  developer.post("/scripts", body)
}

// Returns a client who has a new worker's key of this developer's.
pub fn hire_worker(developer: TestClient) -> TestClient {
  reply = developer.post("/worker-keys", `{"label":"rack 1"}`)
  as_user("{developer.name}'s worker").with_header("authorization", "Bearer {reply.text_at("key")}")
}

// Developers' accounts, and the keys that they give to their workers.
import json { Json }
import server/account
import server/api_keys
import server/http { Anyone, NoLimit, Request, Response, SignedIn }
import server/members
import server/verbs { Verbs }
import ./state { database }

pub fn add_routes(edit router: http.Router<Text>) {
  router.write("POST /logout", log_out)
  router.read("GET /worker-keys", list_keys)
  router.write("DELETE /worker-keys/:id", revoke_key)

  // These hash a password, so they get a longer time limit.
  router.with(members.slow, group => {
    group.write("POST /join", join)
    group.write("POST /login", log_in)
    group.write("POST /worker-keys", create_key)
  })
}

// server/members limits the rate of these two itself.
fn join(_: Anyone<NoLimit>, request: Request) -> Response {
  members.sign_up_by_name(request, database)
}

fn log_in(_: Anyone<NoLimit>, request: Request) -> Response {
  members.log_in_by_name(request, database)
}

fn log_out(caller: SignedIn<Text>, request: Request) -> Response {
  members.log_out(request, caller, database)
}

// A key outlasts a session, so ten minutes after logging in this needs the password again.
fn create_key(caller: SignedIn<Text>, request: Request) -> Response {
  (password, label) = (account.password_if_sent(request), account.text_in(request, "label"))
  api_keys.create(request, caller, password, label, database, password_grace: 10m, (_, _, key) => {
    http.json_of(201, key)
  })
}

data KeyList is Json { keys: List<api_keys.Key> }

fn list_keys(caller: SignedIn<Text>) -> KeyList {
  KeyList { keys: api_keys.list(database.members(), :member(caller.id)) }
}

fn revoke_key(caller: SignedIn<Text>, request: Request, id: Str) -> Response {
  database.write(request, caller, (_, tx) => {
    api_keys.revoke(edit tx, :member(copy tx.user_id), id)
    http.empty(204)
  })
}

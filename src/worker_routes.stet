// The routes by which a worker finds a script, claims a candidate and reports what happened.
import json { Json }
import server/http { Request, SignedIn }
import server/verbs { Verbs }
import ./access
import ./state { database }

pub fn add_routes(edit router: http.Router<Text>) {
  router.with(access.for_workers, group => { group.read("GET /work", list_work) })
}

data Work is Json { id: Text, name: Text }
data WorkList is Json { scripts: List<Work> }

fn list_work(caller: SignedIn<Text>, request: Request) -> WorkList {
  database.read(request, state => {
    unfinished = access.own_keys(state, caller).filter(key => not state.search(key).has_ended())
    WorkList {
      scripts: unfinished.map(key => Work { id: key.id, name: state.submission(key).name }),
    }
  })
}

// The routes by which a developer reads the other crashes that turned up while a script was shrunk.
import error
import json { Json }
import server/http { Request, SignedIn }
import server/verbs { Verbs }
import ./access
import ./script { Line }
import ./state { database }

pub fn add_routes(edit router: http.Router<Text>) {
  router.read("GET /scripts/:id/other-crashes", list)
  router.read("GET /scripts/:id/other-crashes/:crash_id", show)
}

type PageSize = Int where 1 <= it <= 200
data Wanted is http.Query { from: Text = "", limit: PageSize = 50 }

data Summary is Json { id: Text, signature: Text, times_seen: Int, size: Int }

data CrashList { crashes: List<Summary>, next: Text? }
CrashList is Json { writes_null = true }

fn list(caller: SignedIn<Text>, request: Request, id: Str, wanted: Wanted) -> CrashList {
  database.read(request, state => {
    key = access.key_to_read(caller, id)
    if not state.submissions.has(key) { fail error.not_found() }

    page = state.other_crashes.all()
      .under(key)
      .page(wanted.from, wanted.limit, ((_, crash_id), crash) => {
        Summary {
          id: crash_id,
          signature: crash.signature,
          times_seen: crash.times_seen,
          size: crash.shortest.size(),
        }
      })

    CrashList { crashes: page.items, next: page.next }
  })
}

data Detail is Json { signature: Text, times_seen: Int, statements: List<Line> }

fn show(caller: SignedIn<Text>, request: Request, id: Str, crash_id: Str) -> Detail {
  database.read(request, state => {
    key = access.key_to_read(caller, id)
    crash = error.found(state.other_crashes.get((key, crash_id)))
    statements = state.submission(key).script.lines(crash.shortest)
    Detail { signature: crash.signature, times_seen: crash.times_seen, statements }
  })
}

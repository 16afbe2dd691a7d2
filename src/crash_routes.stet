// The routes by which a developer reads the other crashes that turned up while a script was shrunk.
import error
import json { Json }
import server/http { Request, SignedIn }
import server/store
import server/verbs { Verbs }
import ./access
import ./script { Line }
import ./state { RowKey, ScriptKey, State, database }

pub fn add_routes(edit router: http.Router<Text>) {
  router.read("GET /scripts/:id/other-crashes", list)
  router.read("GET /scripts/:id/other-crashes/:crash_id", show)
}

pub type PageSize = Int where 1 <= it <= 200
pub data Wanted is http.Query { from: Text = "", limit: PageSize = 50 }

pub data Summary is Json { id: Text, signature: Text, times_seen: Int, size: Int }

pub data CrashList { crashes: List<Summary>, next: Text? }
CrashList is Json { writes_null = true }

fn list(caller: SignedIn<Text>, request: Request, id: Str, wanted: Wanted) -> CrashList {
  database.read(request, state => list_reply(state, caller, id, wanted))
}

pub fn list_reply(state: State, caller: SignedIn<Text>, id: Str, wanted: Wanted) -> CrashList {
  key = access.key_to_read(caller, id)
  if not state.submissions.has(key) { fail error.not_found() }

  // The row after the page is where the next one starts.
  row_keys = crash_keys(state, key, (key, wanted.from), wanted.limit + 1)
  CrashList {
    crashes: row_keys.first_items(wanted.limit).map(row_key => summary(state, row_key)),
    next: row_keys.get(wanted.limit).map(row_key => row_key.1),
  }
}

// The keys of a script's first `count` other crashes from `start` on. The store's `page` would do,
// but a proof can't tell which rows are on one.
pub fn crash_keys(
  state: State,
  key: ScriptKey,
  start: store.Prefix<RowKey>,
  count: Size,
) -> List<RowKey> {
  claim result.size <= count and result.strictly_sorted((a, b) => a < b)
  claim every row_key in result { is_in_range(state, key, start, row_key) }
  claim every row_key: RowKey {
    if is_in_range(state, key, start, row_key) and not result.has(row_key) {
      result.size == count and every earlier in result { earlier < row_key }
    }
  }

  state.other_crashes.all().under(key).from(start).limit(count).keys()
}

spec fn is_in_range(
  state: State,
  key: ScriptKey,
  start: store.Prefix<RowKey>,
  row_key: RowKey,
) -> Bool {
  state.other_crashes.row(row_key) is not none and row_key.0 == key and not start.follows(row_key)
}

fn summary(state: State, row_key: RowKey) -> Summary {
  found = state.other_crashes.read(row_key, crash => Summary {
    id: row_key.1,
    signature: crash.signature,
    times_seen: crash.times_seen,
    size: crash.shortest.size(),
  })

  found else panic("a walk only has rows' keys")
}

pub data Detail is Json { signature: Text, times_seen: Int, statements: List<Line> }

fn show(caller: SignedIn<Text>, request: Request, id: Str, crash_id: Str) -> Detail {
  database.read(request, state => show_reply(state, caller, id, crash_id))
}

pub fn show_reply(state: State, caller: SignedIn<Text>, id: Str, crash_id: Str) -> Detail {
  key = access.key_to_read(caller, id)
  crash = error.found(state.other_crashes.get((key, crash_id)))
  statements = state.submission(key).script.lines(crash.shortest)
  Detail { signature: crash.signature, times_seen: crash.times_seen, statements }
}

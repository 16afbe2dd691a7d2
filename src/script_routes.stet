// The routes by which a developer submits scripts and follows them.
import error
import json { Json }
import server/http { Created, Reply, Request, Response, SignedIn }
import server/saved_state { Tx }
import server/verbs { Verbs }
import ./access
import ./attempt { Signature }
import ./deletion
import ./rate { Rate, RateRuns }
import ./script { Invalid, Line, Position, Script, Sql, Statement, max_statements }
import ./search { Status, StopReason }
import ./state { LeaseSeconds, Name, ScriptKey, State, Submission, Tries, database, max_scripts }

pub fn add_routes(edit router: http.Router<Text>) {
  router.read("GET /scripts", list)
  router.read("GET /scripts/:id", show)
  router.read("GET /scripts/:id/best", show_best)
  router.read("GET /scripts/:id/late", show_late)
  router.write("DELETE /scripts/:id", delete)
  router.with(http.Options { max_body: 16 << 20, cpu: 2s }, group => {
    group.write("POST /scripts", create)
  })

  // This saves the whole submission again, which may be megabytes.
  router.with(http.Options { cpu: 2s }, group => group.write("PATCH /scripts/:id", raise_tries))
}

data NewScript is Json {
  name: Name = "",
  signature: Signature,
  lease_seconds: LeaseSeconds = 300,
  tries: Tries = 1,
  rate_runs: RateRuns = 0,
  statements: List<NewStatement>,
}

// This isn't a `Position`, or a number that doesn't fit a u16 would be told the range of a u16.
type Need = Int where 0 <= it < max_statements

data NewStatement { sql: Sql, needs: List<Need> = [] }

fn NewStatement.statement(self) -> Statement {
  Statement { sql: @sql, needs: @needs.map(need => Position(need)) }
}

pub data ScriptView {
  id: Text,
  name: Text,
  signature: Text,
  status: Status,
  stop_reason: StopReason?,
  submitted_size: Int,
  best_size: Int?,
  late_size: Int?,
  claims: Int,
  other_crashes: Int,
  tries: Int,
  rate_runs: Int,
  rate: Rate?,
}

ScriptView is Json { writes_null = true }

fn view(state: State, key: ScriptKey) -> ScriptView? {
  (submission, search) = (try state.submissions.get(key), try state.searches.get(key))
  ScriptView {
    id: key.id,
    name: submission.name,
    signature: submission.signature,
    status: search.status(),
    stop_reason: search.stop_reason(),
    submitted_size: submission.script.size(),
    best_size: search.best()?.size(),
    late_size: state.late_size(key),
    claims: state.attempts.count_under(key),
    other_crashes: state.other_crashes.count_under(key),
    tries: submission.tries,
    rate_runs: submission.rate_runs,
    rate: search.rate(),
  }
}

fn create(caller: SignedIn<Text>, request: Request, new: NewScript) -> Response {
  script = Script(new.statements.map(sent => sent.statement())) catch e { fail refusal(e) }
  submission = Submission {
    name: new.name,
    signature: new.signature,
    lease_seconds: new.lease_seconds,
    script: Frozen.of(script),
    tries: new.tries,
    rate_runs: new.rate_runs,
  }

  database.write(request, caller, (state, tx) => {
    create_reply(edit state, tx, access.new_id(tx.now), submission)
  })
}

pub fn create_reply(edit state: State, tx: Tx, new_id: Str, submission: Submission) -> Response {
  key = access.key_to_write(tx, new_id)
  if state.submissions.count_by(it => it.owner, key.owner) >= max_scripts {
    fail error.conflict("delete one of your scripts first", code: "too_many_scripts")
  }

  if state.has_history(key) { panic("a deleted script's id is never used again") }

  state.submissions.insert(key, submission)
  state.searches.insert(key, :confirming)
  Created(error.found(view(state, key))).respond()
}

fn refusal(invalid: Invalid) -> error.Error {
  match invalid {
    :empty => error.with_field(error.bad_request("can't be empty"), "statements")
    :too_many_statements =>
      error.with_field(error.bad_request("can have at most 20,000 items"), "statements")
    :too_many_needs =>
      error.with_field(error.bad_request("can have at most 200,000 needs in all"), "statements")
    :need_not_earlier(position) => error.with_field(
      error.bad_request("can only list earlier statements"),
      "statements[{position}].needs",
    )
  }
}

pub data ScriptList is Json { scripts: List<ScriptView> }

fn list(caller: SignedIn<Text>, request: Request) -> ScriptList {
  database.read(request, state => list_reply(state, caller))
}

pub fn list_reply(state: State, caller: SignedIn<Text>) -> ScriptList {
  views = access.own_keys(state, caller).map(key => view(state, key))
  ScriptList { scripts: views.map(found => error.found(found)) }
}

fn show(caller: SignedIn<Text>, request: Request, id: Str) -> ScriptView {
  database.read(request, state => show_reply(state, caller, id))
}

pub fn show_reply(state: State, caller: SignedIn<Text>, id: Str) -> ScriptView {
  error.found(view(state, access.key_to_read(caller, id)))
}

pub data Best { status: Status, signature: Text, rate: Rate?, statements: List<Line> }
Best is Json { writes_null = true }

fn show_best(caller: SignedIn<Text>, request: Request, id: Str) -> Best {
  database.read(request, state => best_reply(state, caller, id))
}

pub fn best_reply(state: State, caller: SignedIn<Text>, id: Str) -> Best {
  claim succeeds
    == (state.submissions.row(access.key_to_read(caller, id)) is not none
      and state.searches.row(access.key_to_read(caller, id))?.best() is not none)
  claim if succeeds {
    state.submissions.row(access.key_to_read(caller, id)) is some(submitted)
      and state.searches.row(access.key_to_read(caller, id)) is some(saved)
      and saved.best() is some(saved_best)
      and submitted.script.is_shown_by(saved_best, result.statements)
      and result.status == saved.status()
      and result.rate == saved.rate()
  }

  key = access.key_to_read(caller, id)
  (submission, search) = (state.submission(key), state.search(key))
  best = search.best() else fail error.conflict("this script has no best script", code: "no_best")
  Best {
    status: search.status(),
    signature: submission.signature,
    rate: search.rate(),
    statements: submission.script.lines(best),
  }
}

pub data Late is Json { signature: Text, statements: List<Line> }

fn show_late(caller: SignedIn<Text>, request: Request, id: Str) -> Late {
  database.read(request, state => late_reply(state, caller, id))
}

pub fn late_reply(state: State, caller: SignedIn<Text>, id: Str) -> Late {
  spec own = access.key_to_read(caller, id)
  claim if state.submissions.row(own) is some(submitted)
      and state.late_scripts.row(own) is some(saved) {
    succeeds
      and submitted.script.is_shown_by(saved, result.statements)
      and result.signature == submitted.signature
  } else {
    fails
  }

  key = access.key_to_read(caller, id)
  submission = state.submission(key)
  late = state.late_scripts.get(key)
    else fail error.conflict("this script has no late reproduction", code: "no_late")
  Late { signature: submission.signature, statements: submission.script.lines(late) }
}

data NewTries is Json { tries: Tries }

fn raise_tries(caller: SignedIn<Text>, request: Request, id: Str, new: NewTries) -> Response {
  database.write(request, caller, (state, tx) => raise_reply(edit state, tx, id, new.tries))
}

pub fn raise_reply(edit state: State, tx: Tx, id: Str, tries: Tries) -> Response {
  spec own = access.key_to_write(tx, id)
  claim succeeds
    == ((old state).searches.row(own)?.has_ended() == some(false)
      and (old state).submissions.row(own) is some(submitted)
      and submitted.tries <= tries)

  // It saves the number, and the search carries on with all that it had.
  claim if succeeds {
    state.submissions.row(own)?.tries == some(tries)
      and state.searches.row(own) is some(later)
      and (old state).searches.row(own) is some(earlier)
      and not later.has_ended()
      and later.best() == earlier.best()
      and later.rate() == earlier.rate()
  }

  claim state.submissions.differs_only_at((old state).submissions, own)
  claim state.searches.differs_only_at((old state).searches, own)
  claim identical(state, State {
    ..old state,
    submissions: state.submissions,
    searches: state.searches,
  })

  claim if fails or (old state).submissions.row(own)?.tries == some(tries) {
    identical(state, old state)
  }

  key = access.key_to_write(tx, id)
  submission = state.submission(key)
  var search = state.search(key)
  if search.has_ended() { fail error.conflict("this search has ended", code: "ended") }
  if tries < submission.tries {
    fail error.conflict("tries can only go up", code: "fewer_tries")
  }

  if tries > submission.tries {
    search.reopen()
    state.searches.put(key, search)
    state.submissions.put(key, Submission { ..submission, tries })
  }

  http.json_of(200, error.found(view(state, key)))
}

fn delete(caller: SignedIn<Text>, request: Request, id: Str) -> Response {
  database.write(request, caller, (state, tx) => {
    tx.allow_when_full()  // This is how a developer makes room.
    delete_reply(edit state, tx, id)
  })
}

pub fn delete_reply(edit state: State, tx: Tx, id: Str) -> Response {
  deletion.delete(edit state, access.key_to_write(tx, id), tx.now)
  http.empty(204)
}

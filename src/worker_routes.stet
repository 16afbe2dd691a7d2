// The routes by which a worker finds a script, claims a candidate and reports what happened.
import json { Json }
import server/http { Request, Response, SignedIn }
import server/saved_state { Tx }
import server/verbs { Verbs }
import ./access
import ./attempt { Outcome, Verdict }
import ./leases
import ./reports
import ./script { Line }
import ./state { ScriptKey, State, database }

pub fn add_routes(edit router: http.Router<Text>) {
  router.with(access.for_workers, group => {
    group.read("GET /work", list_work)
    group.read("GET /scripts/:id/claims/:claim_id/statements", show_statements)
    group.write("POST /scripts/:id/claims/:claim_id/renew", renew_lease)

    // On the largest script, building two windows of candidates takes about 0.2 s.
    group.with(http.Options { cpu: 1s }, searching => {
      searching.write("POST /scripts/:id/claims", claim_candidate)
      searching.write("POST /scripts/:id/claims/:claim_id/report", report_outcome)
    })
  })
}

pub data Work is Json { id: Text, name: Text }
pub data WorkList is Json { scripts: List<Work> }

fn list_work(caller: SignedIn<Text>, request: Request) -> WorkList {
  database.read(request, state => work_reply(state, caller))
}

pub fn work_reply(state: State, caller: SignedIn<Text>) -> WorkList {
  found = access.own_keys(state, caller).map(key => work_on(state, key))
  WorkList { scripts: found.filter_map(unfinished => unfinished) }
}

fn work_on(state: State, key: ScriptKey) -> Work? {
  if state.search(key).has_ended() { return none }
  Work { id: key.id, name: state.submission(key).name }
}

data NewClaim is Json { id: Text, size: Int, expires_at: Moment }

// The reply leaves out the statements, which may be megabytes. It's made while other writers wait,
// and may be stored for an idempotency key.
fn claim_candidate(caller: SignedIn<Text>, request: Request, id: Str) -> Response {
  database.write(request, caller, (state, tx) => {
    claim_reply(edit state, tx, id, access.new_id(tx.now))
  })
}

pub fn claim_reply(edit state: State, tx: Tx, id: Str, claim_id: Str) -> Response {
  key = access.key_to_write(tx, id)

  // allow(slow-guard): no proof shows that a random id is new, and the guard looks up one key.
  lease = leases.claim_next(edit state, key, claim_id, tx.now) else return http.empty(204)
  http.json_of(201, NewClaim {
    id: claim_id,
    size: lease.candidate.size(),
    expires_at: lease.expires_at,
  })
}

pub data Candidate is Json { statements: List<Line> }

fn show_statements(caller: SignedIn<Text>, request: Request, id: Str, claim_id: Str) -> Candidate {
  database.read(request, state => statements_reply(state, caller, id, claim_id))
}

pub fn statements_reply(state: State, caller: SignedIn<Text>, id: Str, claim_id: Str) -> Candidate {
  // A report is taken to be about the saved candidate, so that has to be what the worker runs.
  claim if succeeds {
    state.submissions.row(access.key_to_read(caller, id)) is some(submitted)
      and state.attempts.row((access.key_to_read(caller, id), claim_id))?.stage
        is some(:claimed(saved))
      and submitted.script.is_shown_by(saved, result.statements)
  }

  key = access.key_to_read(caller, id)
  :claimed(candidate) = state.attempt(key, claim_id).stage else fail reports.already_reported()
  Candidate { statements: state.submission(key).script.lines(candidate) }
}

data Renewed is Json { expires_at: Moment }

fn renew_lease(caller: SignedIn<Text>, request: Request, id: Str, claim_id: Str) -> Response {
  database.write(request, caller, (state, tx) => renew_reply(edit state, tx, id, claim_id))
}

pub fn renew_reply(edit state: State, tx: Tx, id: Str, claim_id: Str) -> Response {
  expires_at = leases.renew(edit state, access.key_to_write(tx, id), claim_id, tx.now)
  http.json_of(200, Renewed { expires_at })
}

data Receipt is Json { verdict: Verdict, adopted: Bool }

fn report_outcome(
  caller: SignedIn<Text>,
  request: Request,
  id: Str,
  claim_id: Str,
  outcome: Outcome,
) -> Response {
  database.write(
    request,
    caller,
    (state, tx) => report_reply(edit state, tx, id, claim_id, outcome),
  )
}

pub fn report_reply(
  edit state: State,
  tx: Tx,
  id: Str,
  claim_id: Str,
  outcome: Outcome,
) -> Response {
  // The rules only judge reports that are saved, so one that's acknowledged has to be.
  claim if succeeds {
    state.attempts.row((access.key_to_write(tx, id), claim_id))?.stage is some(:reported(saved))
      and saved.outcome == outcome
  }

  report = reports.record(edit state, access.key_to_write(tx, id), claim_id, outcome)
  http.json_of(200, Receipt { verdict: report.verdict, adopted: report.is_adopted })
}

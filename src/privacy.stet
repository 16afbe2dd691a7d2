// Proves that what a developer or her workers are told depends on her own rows alone. So nobody
// else's scripts show through a count, an order or a refusal. Nothing calls this code.
import error
import server/http { Response, SignedIn }
import server/saved_state { Tx }
import ./access
import ./agreement { agree }
import ./attempt { Outcome }
import ./choosing
import ./crash_routes
import ./leases
import ./quotas { Quotas }
import ./script { Selection }
import ./script_routes
import ./state { ScriptKey, State, Submission, Tries }
import ./worker_routes

// main.stet proves that there are no other routes, so that a new one can't be left out unnoticed.
pub table is_listed(route: Str) -> Bool {
  // These are proved below.
  "GET /scripts" or "GET /scripts/:id" or "GET /scripts/:id/best" => true
  "GET /scripts/:id/late"    => true
  "GET /scripts/:id/other-crashes" or "GET /scripts/:id/other-crashes/:crash_id" => true
  "GET /work" or "GET /scripts/:id/claims/:claim_id/statements" => true
  "POST /scripts" or "PATCH /scripts/:id" or "DELETE /scripts/:id" => true
  "POST /scripts/:id/claims" => true
  "POST /scripts/:id/claims/:claim_id/renew" or "POST /scripts/:id/claims/:claim_id/report" => true
  // These don't read the scripts' tables.
  "POST /join" or "POST /login" or "POST /logout" or "GET /healthz" => true
  "GET /worker-keys" or "POST /worker-keys" or "DELETE /worker-keys/:id" => true
  else                       => false
}

type Answer<T> = replied(T) | refused(error.Error)

fn answer<T>(reply: fn() -> T fails error.Error) -> Answer<T> {
  :replied(reply() catch refusal { return :refused(refusal) })
}

// Whether both states get the same reply, or the same refusal.
fn reads_alike<T>(
  one: State,
  other: State,
  reply: fn(State) -> T fails error.Error,
) -> ProofOnly<Bool> {
  (first, second) = (answer(() => reply(one)), answer(() => reply(other)))
  proof_only(identical(first, second))
}

// Every route that reads the tables, with its inputs.
pub type Read =
  | scripts
  | progress(id: Text)
  | best(id: Text)
  | late(id: Text)
  | crashes(id: Text, wanted: crash_routes.Wanted)
  | crash(id: Text, crash_id: Text)
  | work
  | statements(id: Text, claim_id: Text)

// `fails nothing` makes sure that refusals are caught, and compared too.
pub fn reads_agree(
  one: State,
  other: State,
  caller: SignedIn<Text>,
  request: Read,
) -> ProofOnly<Bool> fails nothing {
  proved require agree(one, other, caller.id)
  claim result

  match request {
    :scripts => {
      proof agreement.of_own_keys(one, other, caller)
      agreement.of_all_counts(one, other, caller)
      reads_alike(one, other, state => script_routes.list_reply(state, caller))
    }
    :progress(id) => {
      agreement.of_counts(one, other, access.key_to_read(caller, id))
      reads_alike(one, other, state => script_routes.show_reply(state, caller, id))
    }
    :best(id) => reads_alike(one, other, state => script_routes.best_reply(state, caller, id))
    :late(id) => reads_alike(one, other, state => script_routes.late_reply(state, caller, id))
    :crashes(id, wanted) => {
      key = access.key_to_read(caller, id)
      proof agreement.of_crash_pages(one, other, key, (key, wanted.from), wanted.limit + 1)
      reads_alike(one, other, state => crash_routes.list_reply(state, caller, id, wanted))
    }
    :crash(id, crash_id) =>
      reads_alike(one, other, state => crash_routes.show_reply(state, caller, id, crash_id))
    :work => {
      proof agreement.of_own_keys(one, other, caller)
      reads_alike(one, other, state => worker_routes.work_reply(state, caller))
    }
    :statements(id, claim_id) =>
      reads_alike(one, other, state => worker_routes.statements_reply(state, caller, id, claim_id))
  }
}

// The same for a write, which also has to leave her rows the same in both, or a later request could
// tell them apart. The store undoes a write that's refused.
fn writes_alike(
  edit one: State,
  edit other: State,
  owner: Str,
  reply: fn(edit State) -> Response fails error.Error,
) -> ProofOnly<Bool> {
  first = answer(() => reply(edit one))
  second = answer(() => reply(edit other))
  proof_only(identical(first, second) and (first is :refused(_) or agree(one, other, owner)))
}

pub fn submissions_agree(
  edit one: State,
  edit other: State,
  tx: Tx,
  new_id: Str,
  submission: Submission,
) -> ProofOnly<Bool> fails nothing {
  proved require agree(one, other, tx.user_id)
  claim result

  agreement.of_script_counts(one, other, tx.user_id)
  agreement.of_counts(one, other, access.key_to_write(tx, new_id))
  writes_alike(
    edit one,
    edit other,
    tx.user_id,
    state => script_routes.create_reply(edit state, tx, new_id, submission),
  )
}

pub fn raises_agree(
  edit one: State,
  edit other: State,
  tx: Tx,
  id: Str,
  tries: Tries,
) -> ProofOnly<Bool> fails nothing {
  proved require agree(one, other, tx.user_id)
  claim result

  agreement.of_counts(one, other, access.key_to_write(tx, id))
  writes_alike(
    edit one,
    edit other,
    tx.user_id,
    state => script_routes.raise_reply(edit state, tx, id, tries),
  )
}

pub fn deletions_agree(edit one: State, edit other: State, tx: Tx, id: Str) -> ProofOnly<Bool>
    fails nothing {
  proved require agree(one, other, tx.user_id)
  claim result

  writes_alike(
    edit one,
    edit other,
    tx.user_id,
    state => script_routes.delete_reply(edit state, tx, id),
  )
}

pub fn renewals_agree(
  edit one: State,
  edit other: State,
  tx: Tx,
  id: Str,
  claim_id: Str,
) -> ProofOnly<Bool> fails nothing {
  proved require agree(one, other, tx.user_id)
  claim result

  writes_alike(
    edit one,
    edit other,
    tx.user_id,
    state => worker_routes.renew_reply(edit state, tx, id, claim_id),
  )
}

fn quotas_agree(one: State, other: State, key: ScriptKey, now: Moment) {
  proved require agree(one, other, key.owner)
  claim identical(
    answer(() => quotas.claim_to_forget(one, key, now, Quotas {})),
    answer(() => quotas.claim_to_forget(other, key, now, Quotas {})),
  )

  agreement.of_unreported(one, other, key)
}

// A claim is too long to compare in one go, so its two halves are first run on copies.
data Half<T> { after: State, answer: Answer<T> }

spec fn are_alike<T>(one: Half<T>, other: Half<T>, owner: Str) -> Bool {
  identical(one.answer, other.answer)
    and (one.answer is :refused(_) or agree(one.after, other.after, owner))
}

fn chosen(state: State, key: ScriptKey, now: Moment) -> Half<Selection?> {
  var after = copy state
  choice = answer(() => choosing.choose(edit after, key, now, Quotas {}))
  Half { after, answer: choice }
}

fn handed_out(
  state: State,
  key: ScriptKey,
  id: Str,
  candidate: Selection,
  now: Moment,
) -> Half<leases.Lease> {
  var after = copy state
  lease = answer(() => leases.hand_out(edit after, key, id, candidate, now, Quotas {}))
  Half { after, answer: lease }
}

fn choices_agree(one: State, other: State, key: ScriptKey, now: Moment) {
  proved require agree(one, other, key.owner)
  claim are_alike(chosen(one, key, now), chosen(other, key, now), key.owner)

  agreement.of_counts(one, other, key)
  _ = (chosen(one, key, now), chosen(other, key, now))
}

fn leases_agree(
  one: State,
  other: State,
  key: ScriptKey,
  id: Str,
  candidate: Selection,
  now: Moment,
) {
  proved require agree(one, other, key.owner)
  claim are_alike(
    handed_out(one, key, id, candidate, now),
    handed_out(other, key, id, candidate, now),
    key.owner,
  )

  quotas_agree(one, other, key, now)
  _ = (handed_out(one, key, id, candidate, now), handed_out(other, key, id, candidate, now))
}

pub fn claims_agree(
  edit one: State,
  edit other: State,
  tx: Tx,
  id: Str,
  claim_id: Str,
) -> ProofOnly<Bool> fails nothing {
  proved require agree(one, other, tx.user_id)
  claim result

  key = access.key_to_write(tx, id)
  choices_agree(one, other, key, tx.now)
  (first, second) = (chosen(one, key, tx.now), chosen(other, key, tx.now))
  if first.answer is :replied(some(candidate)) {
    leases_agree(first.after, second.after, key, claim_id, candidate, tx.now)
  }

  writes_alike(
    edit one,
    edit other,
    tx.user_id,
    state => worker_routes.claim_reply(edit state, tx, id, claim_id),
  )
}

pub fn reports_agree(
  edit one: State,
  edit other: State,
  tx: Tx,
  id: Str,
  claim_id: Str,
  outcome: Outcome,
) -> ProofOnly<Bool> fails nothing {
  proved require agree(one, other, tx.user_id)
  claim result

  writes_alike(
    edit one,
    edit other,
    tx.user_id,
    state => worker_routes.report_reply(edit state, tx, id, claim_id, outcome),
  )
}

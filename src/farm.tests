// Drawn searches on a farm whose workers are slow, give up or die. The farm keeps its own books of
// what it was handed and what it reported, and the search is judged by those.
import random
import ./attempt { Crashed, Outcome }
import ./quotas { Quotas }
import ./scenes { numbered }
import ./script { Position, Script }
import ./state { ScriptKey, State, Submission }
import ./work

const size = 5

fn key() -> ScriptKey { ScriptKey { owner: "ann", id: "1" } }

// A claim that has no report yet.
data Job { id: Text, positions: List<Position>, expires_at: Moment }

type Farm {
  seed: u32,
  limits: Quotas,
  state: State = State {},
  now: Moment = Moment.epoch(),
  claims: Int = 0,
  jobs: List<Job> = [],
  ruled_out: Set<List<Position>> = Set(),
  thrice_lost: Set<List<Position>> = Set(),
}

fn Farm.new(seed: u32, unreported_claims: Int) -> Farm {
  var farm = Farm { seed, limits: Quotas { unreported_claims } }
  script = Frozen.of(Script(numbered(size)))
  farm.state.submissions.insert(key(), Submission {
    name: "",
    signature: "boom",
    lease_seconds: 1,
    script,
  })

  farm.state.searches.insert(key(), :confirming)
  farm
}

// What a run of this candidate comes to, and whether it takes its machine down first. The whole
// script crashes, and so do a quarter of the rest.
fn Farm.fate(self, positions: [Position]) -> (Outcome, Bool) {
  var rng = random.new(u64(@seed) * 1_024 + u64(positions.sum(position => 2.pow(position))))
  is_crash = positions.size == size or rng.below(4) == 0
  (if is_crash { :crashed(Crashed { signature: "boom" }) } else { :no_crash }, rng.below(4) == 0)
}

fn Farm.lost_claims(self, positions: [Position]) -> Int {
  @jobs.count(job => job.positions == positions and job.expires_at <= @now)
}

fn Farm.has_ended(self) -> Bool { @state.search(key()).has_ended() }

// Returns whether the claim got a candidate.
fn Farm.take_one(edit self) -> Bool {
  @claims += 1
  id = "{@claims}"
  var changed = copy @state  // The store undoes a change that's refused.
  offered = work.claim_next(edit changed, key(), id, @now, @limits) catch e {
    expect e.code == "too_many_unreported"
    expect @jobs.count(job => job.expires_at > @now) == @limits.unreported_claims
    return false
  }

  @state = changed
  lease = offered else return false
  positions = lease.candidate.positions
  expect @lost_claims(positions) < 3
  @jobs.push(Job { id, positions, expires_at: lease.expires_at })
  true
}

fn Farm.report(edit self, at: Int, abandons: Bool = false) {
  if not @state.attempts.has((key(), @jobs[at].id)) { return }  // It's forgotten, and stays lost.
  job = @jobs.remove(at)
  outcome = if abandons { Outcome.abandoned } else { @fate(job.positions).0 }
  _ = work.record(edit @state, key(), job.id, outcome)
  if outcome is :no_crash { _ = @ruled_out.add(job.positions) }
}

fn Farm.let_leases_end(edit self) {
  @now += 1s
  for job in @jobs {
    if @lost_claims(job.positions) >= 3 { _ = @thrice_lost.add(job.positions) }
  }
}

// A search is done exactly if every single removal was run, and only stops for want of a result
// that three claims failed to bring.
fn Farm.expect_fair_end(self) {
  search = @state.search(key())
  needed = match search.best() {
    some(best) => best.positions.map(removed => best.positions.filter(kept => kept != removed))
    none => [@state.submission(key()).script.whole().positions]
  }

  missing = needed.filter(positions => not @ruled_out.has(positions))
  expect search.status() == if missing.is_empty() { :done } else { :stopped }
  expect missing.all(positions => @thrice_lost.has(positions))
}

type Small = u8 where it < 16
type Step = take_some(Small) | answer(Small) | abandon(Small) | let_leases_end

test "however claims are lost, the search ends, and is only done if every removal was run" (
  seed: u32,
  room: Small,
  steps: List<Step>,
) {
  var farm = Farm(seed, unreported_claims: room + 1)
  for step in steps {
    if farm.has_ended() { break }
    match step {
      :take_some(count) => for _ in 0..=count {
        if not farm.take_one() { break }
      }
      :answer(which) | :abandon(which) => if not farm.jobs.is_empty() {
        farm.report(which % farm.jobs.size, abandons: step is :abandon(_))
      }
      :let_leases_end => farm.let_leases_end()
    }
  }

  // From here on, each claim gets a result or is lost. There are only so many candidates.
  var claims_left = 3 * 2.pow(size) + 1
  while not farm.has_ended() {
    expect claims_left > 0
    claims_left -= 1
    farm.let_leases_end()
    if farm.take_one() {
      newest = farm.jobs.size - 1
      if not farm.fate(farm.jobs[newest].positions).1 { farm.report(newest) }
    }
  }

  farm.expect_fair_end()

  // Whatever comes in late changes nothing.
  ended = farm.state.search(key())
  for at in reverse 0..farm.jobs.size { farm.report(at) }
  expect farm.state.search(key()) == ended
}

// Drawn searches on a farm whose workers are slow, give up or die. The farm keeps its own books of
// what it was handed and what it reported, and the search is judged by those.
import random
import server/saved_state
import ./attempt { Outcome }
import ./fixtures { crash, key, submitted }
import ./leases
import ./quotas { Quotas }
import ./reports
import ./scenes { numbered }
import ./script { Position }
import ./script_routes
import ./state { State }

const size = 5

// A candidate, and whether it's being run to measure it. Each has its own counts.
data Subject { positions: List<Position>, is_measured: Bool = false }

// A claim that has no report yet.
data Job { id: Text, subject: Subject, expires_at: Moment }

type Tries = u8 where 1 <= it <= 4
type RateRuns = u8 where it <= 4

// If it's flaky, a candidate that can crash only does so on half of its runs.
data Setup { seed: u32, tries: Tries, rate_runs: RateRuns, is_flaky: Bool, may_raise: Bool }

type Farm {
  setup: Setup,
  limits: Quotas,
  tries: Int,
  state: State,
  now: Moment = Moment.epoch(),
  claims: Int = 0,
  jobs: List<Job> = [],
  results: Map<Subject, Int> = Map(),
  crashes: Map<Subject, Int> = Map(),
  times_abandoned: Map<Subject, Int> = Map(),
  best: List<Position>? = none,
  shortest: List<Position>? = none,  // of all that were reported to crash, however late
  hopeless: Set<Subject> = Set(),
  paused: List<Position>? = none,  // the best script when a raise last paused a measuring
}

fn Farm.new(setup: Setup, unreported_claims: Int) -> Farm {
  state = submitted(numbered(size), setup.tries, setup.rate_runs)
  Farm { setup, limits: Quotas { unreported_claims }, tries: setup.tries, state }
}

// What a run of this candidate comes to, and whether it never gets that far. The whole
// script can crash, and so can a quarter of the rest.
fn Farm.fate(self, positions: [Position]) -> (Outcome, Bool) {
  var rng = random.new(u64(@setup.seed) * 1_024 + u64(positions.sum(position => 2.pow(position))))
  var luck = random.new(u64(@setup.seed) + u64(@results.values().sum()))
  is_crash =
    (positions.size == size or rng.below(4) == 0) and not (@setup.is_flaky and luck.below(2) == 0)
  (if is_crash { crash("boom") } else { :no_crash }, rng.below(4) == 0)
}

fn Farm.results_of(self, subject: Subject) -> Int { @results.get(subject) else 0 }

fn Farm.crashes_of(self, subject: Subject) -> Int { @crashes.get(subject) else 0 }

fn Farm.has_lost_too_many(self, subject: Subject) -> Bool {
  @jobs.count(job => job.subject == subject and job.expires_at <= @now) >= @results_of(subject) + 3
}

fn Farm.has_abandoned_too_many(self, subject: Subject) -> Bool {
  (@times_abandoned.get(subject) else 0) >= @results_of(subject) + 5
}

fn Farm.has_room(self, subject: Subject) -> Bool {
  wanted = if subject.is_measured { Int(@setup.rate_runs) } else { @tries }
  live = @jobs.count(job => job.subject == subject and job.expires_at > @now)
  live < min(@results_of(subject) + 1, wanted - @results_of(subject))
}

fn Farm.has_ended(self) -> Bool { @state.search(key()).has_ended() }

// Returns whether the claim got a candidate.
fn Farm.take_one(edit self) -> Bool {
  @claims += 1
  id = "{@claims}"
  var changed = copy @state  // The store undoes a change that's refused.
  offered = leases.claim_next(edit changed, key(), id, @now, @limits) catch e {
    expect e.code == "too_many_unreported"
    expect @jobs.count(job => job.expires_at > @now) == @limits.unreported_claims
    return false
  }

  @state = changed
  lease = offered else return false
  positions = lease.candidate.positions
  subject = Subject { positions, is_measured: @best == some(positions) }
  expect @has_room(subject) and not @has_lost_too_many(subject)
  expect not @has_abandoned_too_many(subject)
  @jobs.push(Job { id, subject, expires_at: lease.expires_at })
  true
}

fn Farm.report(edit self, at: Int, is_abandoned: Bool = false) {
  if not @state.attempts.has((key(), @jobs[at].id)) { return }  // It's forgotten, and stays lost.
  job = @jobs.remove(at)
  positions = job.subject.positions
  outcome = if is_abandoned { Outcome.abandoned } else { @fate(positions).0 }
  is_spare = job.subject.is_measured and @results_of(job.subject) == @setup.rate_runs
  is_counted = not is_abandoned and not @has_ended() and not is_spare
  _ = reports.record(edit @state, key(), job.id, outcome)
  if is_abandoned { @times_abandoned.increment(job.subject) }
  if @has_abandoned_too_many(job.subject) { _ = @hopeless.add(job.subject) }
  if outcome is :crashed(_) and positions.size < (@shortest?.size else size + 1) {
    @shortest = positions
  }

  if is_counted { @results.increment(job.subject) }
  if is_counted and outcome is :crashed(_) {
    @crashes.increment(job.subject)
    if positions.size < (@best?.size else size + 1) { @best = positions }
  }
}

fn Farm.raise_tries(edit self) {
  if @tries == 100 { return }
  if @state.search(key()).status() is :measuring { @paused = @best }
  @tries += 1
  _ = script_routes.raise_reply(edit @state, saved_state.fake_tx("ann", @now), key().id, @tries)
}

// One worker claims a candidate, and reports on it at once.
fn Farm.run_one(edit self, is_abandoned: Bool = false) {
  if not @has_ended() and @take_one() { @report(@jobs.size - 1, is_abandoned) }
}

fn Farm.let_leases_end(edit self) {
  @now += 1s
  for job in @jobs {
    if @has_lost_too_many(job.subject) { _ = @hopeless.add(job.subject) }
  }
}

// The candidates that have to be ruled out for a search to finish, and haven't had enough misses.
fn Farm.missing(self) -> List<Subject> {
  needed = match @best {
    some(best) => best.map(removed => best.filter(kept => kept != removed))
    none => [@state.submission(key()).script.whole().positions]
  }

  needed
    .map(positions => Subject { positions })
    .filter(subject => @results_of(subject) - @crashes_of(subject) < @tries)
}

// A search only has a rate once every single removal is ruled out, or was before a raise, and it's
// that of the farm's books.
fn Farm.expect_fair_rate(self) {
  search = @state.search(key())
  expect search.best()?.positions == @best
  was_paused = @paused is not none and @paused == @best
  expect not was_paused or search.rate() is not none
  rate = search.rate() else return
  measured = Subject { positions: @best else panic("there's no best"), is_measured: true }
  expect @setup.rate_runs > 0
  expect @missing().is_empty() or (was_paused and search.status() is :shrinking | :stopped)
  expect rate.runs == @results_of(measured) and rate.crashes == @crashes_of(measured)
}

// A search is done exactly if it has had every result that it needs, and only stops for want of one
// whose candidate had too many claims lost or abandoned.
fn Farm.expect_fair_end(self) {
  var missing = @missing()
  if missing.is_empty() and @best is some(positions) {
    measured = Subject { positions, is_measured: true }
    expect (@state.search(key()).rate() is none) == (@setup.rate_runs == 0)
    if @results_of(measured) != @setup.rate_runs { missing.push(measured) }
  }

  expect @state.search(key()).status()
    == if not missing.is_empty() {
      :stopped
    } else if @best is none {
      :not_reproduced
    } else {
      :done
    }

  expect missing.all(subject => @hopeless.has(subject))
}

// The most claims that a search can take, apart from abandoned ones, if no two leases overlap.
fn Farm.most_claims(self) -> Int {
  // When a candidate is last offered, it has at most `tries` - 1 results, and two more lost claims
  // than that. There's a candidate for each subset of the statements.
  to_try = (2 * @tries + 1) * 2.pow(size)

  // By the same count, a measuring takes 2 * `rate_runs` + 1, which is at most three for each run.
  to_measure = 3 * Int(@setup.rate_runs)

  // The last claim may get nothing, and only end the search.
  to_try + to_measure + 1
}

type Small = u8 where it < 16

type Step =
  | take_some(Small)
  | answer(Small)
  | abandon(Small)
  | let_leases_end
  | run_some(Small)
  | abandon_some(Small)
  | raise_tries

// Takes the drawn steps, works until the search ends, and expects that end to be fair.
fn run_farm(take farm: Farm, steps: [Step]) {
  for step in steps {
    if farm.has_ended() { break }
    match step {
      :take_some(count) => for _ in 0..=count {
        if not farm.take_one() { break }
      }
      :answer(which) | :abandon(which) => if not farm.jobs.is_empty() {
        farm.report(which % farm.jobs.size, is_abandoned: step is :abandon(_))
      }
      :let_leases_end => farm.let_leases_end()
      :run_some(count) => for _ in 0..=count { farm.run_one() }
      :abandon_some(count) => for _ in 0..=count % 7 { farm.run_one(is_abandoned: true) }
      :raise_tries => if farm.setup.may_raise { farm.raise_tries() }
    }

    farm.expect_fair_rate()
  }

  // From here on, each claim gets a result, is lost or is abandoned. Abandoned ones don't count
  // toward the bound, since `take_one` checks that each candidate is only abandoned so often.
  var rng = random.new(u64(farm.setup.seed))
  abandoned_in_ten = [0, 7, 10][rng.below(3)]  // of the runs that get no result
  var claims_left = farm.most_claims()
  while not farm.has_ended() {
    expect claims_left > 0
    claims_left -= 1
    farm.let_leases_end()
    if farm.take_one() {
      newest = farm.jobs.size - 1
      if not farm.fate(farm.jobs[newest].subject.positions).1 {
        farm.report(newest)
      } else if rng.below(10) < abandoned_in_ten {
        farm.report(newest, is_abandoned: true)
        claims_left += 1
      }
    }
  }

  farm.expect_fair_rate()
  farm.expect_fair_end()

  // Whatever comes in late leaves the search as it is, but a shorter reproduction isn't lost.
  ended = farm.state.search(key())
  for at in reverse 0..farm.jobs.size { farm.report(at) }
  expect farm.state.search(key()) == ended
  expect farm.state.late_scripts.get(key())?.positions
    == if farm.shortest == farm.best { none } else { farm.shortest }
}

test "however claims end, the search does too, and is only done if every removal was run" (
  seed: u32,
  room: Small,
  steps: List<Step>,
) {
  setup = Setup { seed, tries: 1, rate_runs: 0, is_flaky: false, may_raise: false }
  run_farm(Farm(setup, unreported_claims: room + 1), steps)
}

test "a search ends fairly with any tries, and its rate counts just the runs that measured" (
  setup: Setup,
  room: Small,
  steps: List<Step>,
) {
  run_farm(Farm(setup, unreported_claims: room + 1), steps)
}

test "a search ends fairly if tries is raised while a run is out to measure the best script" (
  setup: Setup,
  room: Small,
  steps: List<Step>,
) {
  var farm = Farm(setup, unreported_claims: room + 1)
  while farm.state.search(key()).is_trying() { farm.run_one() }
  if not farm.has_ended() {
    expect farm.take_one()
    farm.raise_tries()
  }

  run_farm(farm, steps)
}

test "a search ends fairly if results come for candidates that have been given up" (
  setup: Setup,
  steps: List<Step>,
) {
  var farm = Farm(setup, unreported_claims: 16)
  while farm.state.search(key()) is :confirming { farm.run_one() }
  for _ in 0..10 {
    if not farm.has_ended() { _ = farm.take_one() }
    farm.let_leases_end()
  }

  while not farm.jobs.is_empty() { farm.report(0) }
  run_farm(farm, steps)
}

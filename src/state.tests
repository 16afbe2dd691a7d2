// These tests break each rule in `State.rules` on purpose. The routes never do, so nothing else
// would notice if a rule were weakened or removed.
import ./attempt { Crashed, Outcome, Purpose, Report, Verdict }
import ./fixtures { crash, key, submitted }
import ./script { Selection, Statement }
import ./search { Search }

// A state with a new script of three statements, of which the last needs the first.
fn with_script() -> State {
  statements: List<Statement> = [
    Statement { sql: "a" },
    Statement { sql: "b" },
    Statement { sql: "c", needs: [0] },
  ]
  submitted(statements, lease_seconds: 60)
}

fn submission() -> Submission { with_script().submission(key()) }

// Returns the name of the rule that refuses this edit, or "" if none does.
fn refusal(before: State, make_edit: fn(edit State), user_id: Str = "ann") -> Text {
  var after = copy before, tx = saved_state.fake_tx(user_id, Moment.epoch())
  make_edit(edit after)
  saved_state.run_rules(before, after, edit tx)
  tx.broken_rule.map(rule => "{rule}") else ""
}

test "only its owner can change a script" {
  expect refusal(with_script(), state => state.submissions.remove(key())) == ""
  expect refusal(with_script(), state => state.submissions.remove(key()), "bo")
    .contains("its owner")
  expect refusal(with_script(), state => state.searches.remove(key()), "bo").contains("its owner")
  expect refusal(
    with_script(),
    state => state.attempts.put((key(), "a"), attempt_on(all_but(1))),
    "bo",
  ).contains("its owner")
}

fn waste_key() -> (ScriptKey, Fingerprint) { (key(), attempt.fingerprint_of(all_but(1))) }

test "only its owner can give up a script's candidate" {
  expect refusal(with_script(), state => state.waste.put(waste_key(), Waste {})) == ""
  expect refusal(with_script(), state => state.waste.put(waste_key(), Waste {}), "bo")
    .contains("its owner")
}

test "a submission is never edited" {
  edited = Submission { ..submission(), signature: "bang" }
  expect refusal(with_script(), state => state.submissions.put(key(), edited))
    .contains("never edited")
}

fn set_tries(edit state: State, tries: Tries) {
  state.submissions.put(key(), Submission { ..submission(), tries })
}

test "only its owner can change a submission's tries, and only upward" {
  var before = with_script()
  set_tries(edit before, 2)
  expect refusal(before, state => set_tries(edit state, 3)) == ""
  expect refusal(before, state => set_tries(edit state, 3), each("bo", "")).contains("its owner")
  expect refusal(before, state => set_tries(edit state, 1)).contains("never edited")
}

test "nothing else is edited along with a submission's tries" {
  var edited = Submission { ..submission(), tries: 2 }
  match each(0..5) {
    0 => edited.name = "renamed"
    1 => edited.signature = "bang"
    2 => edited.lease_seconds = 1
    3 => edited.rate_runs = 1
    else => edited.script = Frozen.of(Script(List.filled(3, Statement { sql: "x" })))
  }

  expect refusal(with_script(), state => state.submissions.put(key(), edited))
    .contains("never edited")
}

fn attempt_on(candidate: Selection) -> Attempt {
  Attempt {
    fingerprint: attempt.fingerprint_of(candidate),
    expires_at: Moment.epoch(),
    stage: :claimed(candidate),
  }
}

// The selection that's left when one of the three statements is removed, whatever needs it.
fn all_but(position: Int) -> Selection {
  script = Script(List.filled(3, Statement { sql: "x" }))
  script.without(script.whole(), position, position + 1)
}

test "a candidate has all that its statements need" {
  expect refusal(with_script(), state => state.attempts.put((key(), "a"), attempt_on(all_but(1))))
    == ""
  expect refusal(with_script(), state => state.attempts.put((key(), "a"), attempt_on(all_but(0))))
    .contains("statements need")
}

test "the sweeper can only remove what a deleted script has left behind" {
  var before = with_script()
  before.attempts.put((key(), "a"), attempt_on(all_but(1)))
  before.other_crashes.put((key(), "a"), OtherCrash { signature: "bang", shortest: all_but(1) })
  expect refusal(before, state => state.attempts.remove((key(), "a")), "").contains("its owner")
  expect refusal(before, state => state.other_crashes.remove((key(), "a")), "")
    .contains("its owner")

  before.submissions.remove(key())
  expect refusal(before, state => state.attempts.remove((key(), "a")), "") == ""
  expect refusal(before, state => state.other_crashes.remove((key(), "a")), "") == ""
}

test "a new script has no history" {
  var before = State {}
  expect refusal(before, state => state.submissions.insert(key(), submission())) == ""

  match each(0..4) {
    0 => before.attempts.put((key(), "a"), attempt_on(all_but(1)))
    1 => before.other_crashes.put((key(), "a"), OtherCrash {
      signature: "bang",
      shortest: all_but(1),
    })
    2 => before.waste.put(waste_key(), Waste {})
    else => before.late_scripts.put(key(), all_but(1))
  }

  expect refusal(before, state => state.submissions.insert(key(), submission())).contains("history")
}

fn whole() -> Selection { submission().script.whole() }

fn search_with(best: Selection) -> Search {
  var search = Search.confirming
  _ = search.adopt(best, 0)
  search
}

// A state in which a worker has claimed `candidate`.
fn with_claim(best: Selection, candidate: Selection) -> State {
  var state = with_script()
  state.searches.put(key(), search_with(best))
  state.attempts.put((key(), "a"), attempt_on(candidate))
  state
}

// Saves a report of that claim.
fn save_report(edit state: State, outcome: Outcome, verdict: Verdict, is_adopted: Bool = false) {
  report = Report { outcome, verdict, is_adopted }
  _ = state.attempts.update((key(), "a"), row => row.stage = :reported(report))
}

// Saves a report of that claim's crash, and makes `best` the best script.
fn report_crash(edit state: State, signature: Signature, best: Selection) {
  save_report(edit state, crash(signature), crash(signature).verdict("boom"))
  state.searches.put(key(), search_with(best))
}

test "a claimed candidate stays the same" {
  before = with_claim(whole(), all_but(1))
  expect refusal(before, state => state.attempts.put((key(), "a"), attempt_on(all_but(2))))
    .contains("statements need")
}

test "an attempt has the fingerprint of the candidate that was claimed" {
  before = with_claim(whole(), all_but(1))
  mislabeled = Attempt { ..attempt_on(all_but(1)), fingerprint: attempt.fingerprint_of(whole()) }
  expect refusal(before, state => state.attempts.put((key(), each("a", "b")), mislabeled))
    .contains("fingerprint")

  // Nor can a report be saved without a claim.
  report = Report { outcome: :no_crash, verdict: :no_crash, is_adopted: false }
  unclaimed = Attempt { ..attempt_on(all_but(1)), stage: :reported(report) }
  expect refusal(before, state => state.attempts.put((key(), "b"), unclaimed))
    .contains("fingerprint")
}

test "a verdict follows from what was reported" {
  (outcome, fair) = each(
    (crash("boom"), Verdict.reproduced),
    (crash("bang"), Verdict.other_crash),
    (Outcome.no_crash, Verdict.no_crash),
    (Outcome.abandoned, Verdict.abandoned),
  )

  (verdict, is_adopted) = (each(Verdict.all), each(false, true))
  before = with_claim(whole(), all_but(1))
  expect refusal(before, state => save_report(edit state, outcome, verdict, is_adopted))
      .contains("verdict")
    == (verdict != fair or (is_adopted and fair is not :reproduced))
}

test "a report is kept as it is, until its script is deleted" {
  var before = with_claim(whole(), all_but(1))
  save_report(edit before, :no_crash, :no_crash)
  expect refusal(before, state => save_report(edit state, :abandoned, :abandoned))
    .contains("report is kept")
  expect refusal(before, state => state.attempts.remove((key(), "a"))).contains("report is kept")

  before.submissions.remove(key())
  expect refusal(before, state => state.attempts.remove((key(), "a"))) == ""
}

test "the best script only gets shorter" {
  expect refusal(
    with_claim(whole(), all_but(1)),
    state => report_crash(edit state, "boom", all_but(1)),
  ) == ""

  no_shorter = each(whole(), all_but(2))
  before = with_claim(all_but(1), no_shorter)
  expect refusal(before, state => report_crash(edit state, "boom", no_shorter)).contains("shorter")
  expect refusal(before, state => state.searches.put(key(), :confirming)).contains("shorter")
  expect refusal(before, state => state.searches.remove(key())).contains("shorter")
}

test "the best script has reproduced the signature" {
  before = with_claim(whole(), all_but(1))
  expect refusal(before, state => state.searches.put(key(), search_with(all_but(1))))
    .contains("reproduced")
  expect refusal(before, state => report_crash(edit state, "bang", all_but(1)))
    .contains("reproduced")
  expect refusal(before, state => report_crash(edit state, "boom", all_but(2)))
    .contains("reproduced")
}

test "a shorter reproduction is adopted" {
  expect refusal(
    with_claim(whole(), all_but(1)),
    state => report_crash(edit state, "boom", whole()),
  ).contains("adopted")

  // One that's no shorter needn't be.
  expect refusal(
    with_claim(all_but(2), all_but(1)),
    state => report_crash(edit state, "boom", all_but(2)),
  ) == ""
}

// The same as `with_claim`, but the search has ended.
fn with_late_claim(best: Selection, candidate: Selection) -> State {
  var state = with_claim(best, candidate)
  state.searches.put(key(), search_with(best).stopped_for(:no_result))
  state
}

// Saves a report of that claim's crash, and makes `late` the late script.
fn report_late(edit state: State, signature: Signature, late: Selection) {
  save_report(edit state, crash(signature), crash(signature).verdict("boom"))
  state.late_scripts.put(key(), late)
}

test "a reproduction leaves a script to read that's no longer" {
  before = with_late_claim(whole(), all_but(1))
  expect refusal(before, state => report_late(edit state, "boom", all_but(1))) == ""
  expect refusal(before, state => save_report(edit state, crash("boom"), :reproduced))
    .contains("to read")
}

test "the late script only gets shorter, until its script is deleted" {
  var before = with_late_claim(whole(), all_but(1))
  before.late_scripts.put(key(), all_but(2))

  // The first wins a tie.
  expect refusal(before, state => report_late(edit state, "boom", all_but(2))) == ""
  expect refusal(before, state => report_late(edit state, "boom", all_but(1)))
    .contains("late script only")

  expect refusal(before, state => state.late_scripts.remove(key())).contains("late script only")
  expect refusal(before, state => state.late_scripts.remove(key()), each("bo", ""))
    .contains("its owner")
  before.submissions.remove(key())
  expect refusal(before, state => state.late_scripts.remove(key()), "") == ""
}

test "a late script crashed with the signature after the end, and beats the best one" {
  ended = with_late_claim(whole(), all_but(1))
  for broken in [
    refusal(ended, state => state.late_scripts.put(key(), all_but(1))),
    refusal(ended, state => report_late(edit state, "bang", all_but(1))),
    refusal(ended, state => report_late(edit state, "boom", all_but(2))),
  ] {
    expect broken.contains("late script crashed")
  }

  before = each(with_claim(all_but(2), all_but(1)), with_late_claim(all_but(2), all_but(1)))
  expect refusal(before, state => report_late(edit state, "boom", all_but(1)))
    .contains("late script crashed")
}

test "a different crash is saved, and kept" {
  var before = with_claim(whole(), all_but(1))
  expect refusal(before, state => report_crash(edit state, "bang", whole()))
    .contains("different crash")

  crash_key = (key(), other_crash.id_of("bang"))
  before.other_crashes.put(crash_key, OtherCrash { signature: "bang", shortest: all_but(1) })
  expect refusal(before, state => report_crash(edit state, "bang", whole())) == ""
  expect refusal(before, state => state.other_crashes.remove(crash_key)).contains("different crash")
}

// Saves a report that the claim crashed with "bang", and this entry under that signature's id.
fn report_bang(edit state: State, signature: Signature, shortest: Selection) {
  save_report(edit state, crash("bang"), :other_crash)
  state.other_crashes.put((key(), other_crash.id_of("bang")), OtherCrash { signature, shortest })
}

test "a different crash's entry has its signature, and its shortest script" {
  var before = with_claim(whole(), all_but(1))
  expect refusal(before, state => report_bang(edit state, "bang", all_but(1))) == ""
  expect refusal(before, state => report_bang(edit state, "pop", all_but(1)))
    .contains("different crash")

  crash_key = (key(), other_crash.id_of("bang"))
  longer = OtherCrash { signature: "bang", shortest: whole() }
  before.other_crashes.put(crash_key, longer)
  expect refusal(before, state => report_bang(edit state, "bang", all_but(1))) == ""
  expect refusal(before, state => report_bang(edit state, "bang", whole()))
    .contains("different crash")

  before.other_crashes.put(crash_key, OtherCrash { signature: "bang", shortest: all_but(1) })
  edited = each(longer, OtherCrash { signature: "pop", shortest: all_but(1) })
  expect refusal(before, state => state.other_crashes.put(crash_key, edited))
    .contains("different crash")
}

test "another crash only shows a script that caused it" {
  before = with_claim(whole(), all_but(1))
  expect refusal(before, state => report_bang(edit state, "bang", all_but(2))).contains("caused it")

  entry = OtherCrash { signature: "bang", shortest: all_but(1) }
  crash_key = (key(), other_crash.id_of("bang"))
  expect refusal(before, state => state.other_crashes.put(crash_key, entry)).contains("caused it")

  // There's one entry for each signature, and none for the submitted one.
  expect refusal(before, state => {
    report_bang(edit state, "bang", all_but(1))
    state.other_crashes.put((key(), "again"), entry)
  }).contains("caused it")

  expect refusal(before, state => {
    report_crash(edit state, "boom", all_but(1))
    boom = OtherCrash { ..entry, signature: "boom" }
    state.other_crashes.put((key(), other_crash.id_of("boom")), boom)
  }).contains("caused it")
}

test "the end of a search is final" {
  var before = with_claim(whole(), whole())
  before.searches.put(key(), each(Search.not_reproduced, Search.confirming.stopped_for(:no_result)))
  expect refusal(before, state => report_crash(edit state, "boom", whole())).contains("final")
  expect refusal(before, state => set_tries(edit state, 2)).contains("final")
}

test "a search only moves toward its end" {
  var before = with_claim(whole(), all_but(1)), advanced = search_with(whole())
  script = submission().script
  advanced.advance(
    script,
    fingerprint => fingerprint == attempt.fingerprint_of(script.without(whole(), 1, 3)),
    _ => true,
  )
  expect refusal(before, state => state.searches.put(key(), advanced)) == ""

  before.searches.put(key(), advanced)
  expect refusal(before, state => state.searches.put(key(), search_with(whole())))
    .contains("toward its end")
  expect refusal(before, state => {
    set_tries(edit state, 2)
    state.searches.put(key(), search_with(whole()))
  }) == ""
}

test "stopping a search keeps its best script, and its reason is final" {
  var before = with_claim(whole(), all_but(1))
  stopped = search_with(whole()).stopped_for(:too_many_claims)
  expect refusal(before, state => state.searches.put(key(), stopped)) == ""
  expect refusal(
    before,
    state => state.searches.put(key(), Search.confirming.stopped_for(:too_many_claims)),
  ).contains("shorter")

  before.searches.put(key(), stopped)
  expect refusal(before, state => state.searches.put(key(), stopped.stopped_for(:no_result)))
    .contains("final")
}

test "a candidate that was given up is never tried again" {
  var before = with_script()
  before.waste.put(waste_key(), Waste { is_given_up: true })
  expect refusal(before, state => state.attempts.put((key(), "a"), attempt_on(all_but(2)))) == ""
  expect refusal(before, state => state.attempts.put((key(), "a"), attempt_on(all_but(1))))
    .contains("given up")
  expect refusal(before, state => state.waste.put(waste_key(), Waste {})).contains("given up")
  expect refusal(before, state => state.waste.remove(waste_key())).contains("given up")

  before.submissions.remove(key())
  expect refusal(before, state => state.waste.remove(waste_key()), "") == ""
}

test "a forgotten claim still counts as lost" {
  var before = with_claim(whole(), all_but(1))
  before.waste.put(waste_key(), Waste { forgotten: 1 })
  expect refusal(before, state => state.attempts.remove((key(), "a"))).contains("as lost")
  expect refusal(before, state => state.waste.put(waste_key(), Waste {})).contains("as lost")
  expect refusal(before, state => {
    state.attempts.remove((key(), "a"))
    state.waste.put(waste_key(), Waste { forgotten: 2 })
  }) == ""
}

test "a forgotten claim counts as lost for its own purpose" {
  var before = with_claim(whole(), all_but(1))
  _ = before.attempts.update((key(), "a"), row => row.purpose = :measuring)
  before.waste.put(waste_key(), Waste { forgotten_measuring: 1 })
  expect refusal(before, state => state.waste.put(waste_key(), Waste {})).contains("as lost")

  (waste, is_fair) = each(
    (Waste { forgotten_measuring: 2 }, true),
    (Waste { forgotten: 1, forgotten_measuring: 1 }, false),
  )
  expect refusal(before, state => {
    state.attempts.remove((key(), "a"))
    state.waste.put(waste_key(), waste)
  }).contains("as lost") == not is_fair
}

// A search that has ruled out every removal from `best`, and is to measure it by three runs.
fn measuring(best: Selection) -> Search {
  var search = Search.confirming
  _ = search.adopt(best, 3)
  search.advance(submission().script, _ => true, _ => true)
  search
}

// A state in which the best script is being measured, and a worker has claimed `candidate`.
fn with_run(best: Selection, candidate: Selection, purpose: Purpose = :measuring) -> State {
  var state = with_script()
  state.searches.put(key(), measuring(best))
  state.attempts.put((key(), "a"), Attempt { ..attempt_on(candidate), purpose })
  state
}

fn count_runs(edit state: State, runs: [Bool]) {
  var search = state.search(key())
  for is_crash in runs {
    search.count_run(search.best() else panic("there's no best"), is_crash)
  }

  state.searches.put(key(), search)
}

test "a claim is for measuring only if it was handed out for that" {
  (is_measuring, purpose, candidate) =
    (each(false, true), each(Purpose.all), each(whole(), all_but(1)))
  before = if is_measuring {
    with_run(whole(), whole(), :trying)
  } else {
    with_claim(whole(), whole())
  }

  is_fair = if is_measuring {
    purpose is :measuring and candidate == whole()
  } else {
    purpose is :trying
  }

  expect refusal(before, state => state.attempts.put((key(), "b"), Attempt {
    ..attempt_on(candidate),
    purpose,
  })).contains("handed out") == not is_fair

  expect refusal(
    before,
    state => _ = state.attempts.update((key(), "a"), row => row.purpose = :measuring),
  ).contains("handed out")
}

test "of the candidates that were given up, only the best script may be measured" {
  var before = with_run(all_but(1), all_but(1))
  candidate = each(all_but(1), all_but(2))
  before.waste.put((key(), attempt.fingerprint_of(candidate)), Waste { is_given_up: true })
  run = Attempt { ..attempt_on(candidate), purpose: :measuring }
  expect (refusal(before, state => state.attempts.put((key(), "b"), run)) == "")
    == (candidate == all_but(1))
}

test "a rate only counts runs that measured its best script" {
  (candidate, purpose, outcome) =
    (each(whole(), all_but(1)), each(Purpose.all), each(Outcome.no_crash, Outcome.abandoned))
  before = with_run(all_but(1), candidate, purpose)
  expect refusal(before, state => {
    save_report(edit state, outcome, outcome.verdict("boom"))
    count_runs(edit state, [false])
  }).contains("only counts")
    == not (candidate == all_but(1) and purpose is :measuring and outcome is :no_crash)

  expect refusal(before, state => count_runs(edit state, [false])).contains("only counts")
}

test "each run of a measuring is counted once, as what it was" {
  var before = with_run(whole(), whole())
  if each(false, true) { _ = before.searches.update(key(), search => search.reopen()) }
  counted: List<List<Bool>> = [[true], [], [false], [true, true]]
  broken = counted.map(runs => refusal(before, state => {
    save_report(edit state, crash("boom"), :reproduced)
    count_runs(edit state, runs)
  }))

  expect broken[0] == "" and broken[1].contains("counted once")
  expect broken[2].contains("only counts") and broken[3].contains("only counts")
}

test "a rate starts from zero, and is kept when its search stops" {
  var before = with_run(whole(), all_but(1), :trying)
  count_runs(edit before, [true])
  expect refusal(before, state => {
    save_report(edit state, crash("boom"), :reproduced)
    state.searches.put(key(), measuring(all_but(1)))
    count_runs(edit state, [true])
  }).contains("only counts")

  expect refusal(
    before,
    state => state.searches.put(key(), state.search(key()).stopped_for(:no_result)),
  ) == ""
  expect refusal(
    before,
    state => state.searches.put(key(), search_with(whole()).stopped_for(:no_result)),
  ).contains("only counts")
}

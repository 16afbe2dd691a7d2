# Script shrinker

An HTTP service that shrinks a database crash script. A developer submits her statements, says which need earlier ones, and gives the crash's signature. Her workers claim smaller candidates, run them and report what happened. The service keeps those that crash the same way, until no single statement can be removed. It never runs any SQL itself.

    stet build && tmp/main

That serves http://127.0.0.1:8080 and saves in data/. Set `HOST`, `PORT` and `DATA` to change those, and `HOSTS` to the names that it's called by. All of the data is also kept in memory, up to three quarters of `STET_MEMORY` or of the machine's.

**Run it on a network that only trusted people can reach.** Anyone who can reach it may join, and there's no quota of bytes. One account can fill its memory, and then everyone's submissions and claims get 507. Deleting a script frees its room however full the server is. That takes about 15 s for one that has had 1,000,000 claims.

Until it has more room, a full server may also refuse a report with 507, which the worker should send again, and a large script's download with 503. If it holds a large script, a write may get 500 `unsure` instead, and a report or a deletion is then safe to repeat.

## An example
This shrinks five statements to three. The pretend engine crashes if it runs both the insert and the vacuum.

```sh
api=http://127.0.0.1:8080
field() { python3 -c "import json, sys; print(json.load(sys.stdin)['$1'])"; }

ann="Authorization: Bearer $(curl -s $api/join --json '{"name": "ann", "password": "a long password"}' | field token)"
worker="Authorization: Bearer $(curl -s $api/worker-keys -H "$ann" --json '{"label": "rack 1"}' | field key)"

script=$api/scripts/$(curl -s $api/scripts -H "$ann" --json '{
  "signature": "SIGSEGV in btree_merge",
  "statements": [
    {"sql": "CREATE TABLE t (a int)"},
    {"sql": "SELECT 1"},
    {"sql": "INSERT INTO t VALUES (1)", "needs": [0]},
    {"sql": "SELECT * FROM t", "needs": [0]},
    {"sql": "VACUUM"}
  ]}' | field id)

# A worker. A real one would wait and ask again after a 204, and renew its lease during a long run.
while reply=$(curl -sf -X POST $script/claims -H "$worker"); do
  claim=$script/claims/$(echo "$reply" | field id)
  if curl -s $claim/statements -H "$worker" | grep -q 'INSERT.*VACUUM'
  then outcome='{"outcome": "crashed", "signature": "SIGSEGV in btree_merge"}'
  else outcome='{"outcome": "no_crash"}'
  fi
  curl -s -o /dev/null $claim/report -H "$worker" --json "$outcome"
done

curl -s $script/best -H "$ann"
```
```json
{"status":"done","signature":"SIGSEGV in btree_merge","rate":null,"statements":[{"position":0,"sql":"CREATE TABLE t (a int)"},{"position":2,"sql":"INSERT INTO t VALUES (1)"},{"position":4,"sql":"VACUUM"}]}
```

## Routes
Callers send a bearer token. A refusal's body is `{"error": CODE, "message": …}`.

| For a developer | |
|-|-|
| `POST /join`, `/login`, `/logout` | The first two take `name` and `password`, and return a `token` |
| `POST /worker-keys` | Takes a `label`, and returns a worker's `key`. From ten minutes after logging in, it needs the `password` too |
| `GET /worker-keys`, `DELETE /worker-keys/:id` | List and revoke those keys |
| `POST /scripts` | Takes `signature` and `statements`, and optionally `name`, `lease_seconds` (300), `tries` (1, up to 100) and `rate_runs` (0, up to 100). `needs` lists the positions of earlier statements, counted from 0 |
| `GET /scripts`, `GET /scripts/:id` | Progress, with its `tries`, `rate_runs`, `rate` and `late_size`. The `status` is `confirming`, and then either `not_reproduced`, or `shrinking`, `measuring` if that was asked for, and at last `done`. A search that can't go on is `stopped`, with a `stop_reason` that's otherwise null |
| `PATCH /scripts/:id` | Takes just `tries`, raises the script's to that, and returns the progress. It's safe to repeat. It gets 409 `ended` once the search has ended, or else 409 `fewer_tries` for a lower number |
| `GET /scripts/:id/best` | The best script so far and its `rate`, or 409 `no_best` if the search hasn't adopted one |
| `GET /scripts/:id/late` | The late script's `signature` and `statements`, or 409 `no_late` |
| `GET /scripts/:id/other-crashes` | The different crashes. For the next page, pass its `next` as `from` |
| `GET /scripts/:id/other-crashes/:crash_id` | One of them, with the shortest script that caused it |
| `DELETE /scripts/:id` | Stops the search, and deletes the script, its late script and its other crashes |

| For her workers | |
|-|-|
| `GET /work` | Her scripts that still need work |
| `POST /scripts/:id/claims` | 201 with a claim's `id`, `size` and `expires_at`, 204 if there's nothing to try for now or this claim has ended the search, or 409 `ended` |
| `GET /scripts/:id/claims/:claim_id/statements` | The candidate to run, on a fresh database |
| `POST /scripts/:id/claims/:claim_id/renew` | Extends the lease. After 409 `canceled`, stop and report `abandoned`. After 409 `expired`, a report is still taken |
| `POST /scripts/:id/claims/:claim_id/report` | Takes an `outcome`: `crashed` with a `signature`, `no_crash` or `abandoned`. Returns the `verdict`, and whether the candidate was `adopted`. It's safe to repeat |

A developer may have 100 scripts. Each may have 20,000 statements and 200,000 needs, in 16 MiB of JSON, with a name of 200 bytes, a signature of 2,000 bytes and a lease of a day.

## Crashes that only show sometimes
A miss is a run that ends without your signature. It takes `tries` misses to rule a candidate out, and just one crash to adopt it.

**Choosing `tries`.** If a candidate crashes on a share p of its runs, and the runs are independent, the chance of wrongly ruling it out is (1 − p)^`tries`:

| It crashes on | `tries` 1 | 3 | 5 | 10 | 20 | 50 | 100 |
|-|-|-|-|-|-|-|-|
| 1 run in 2 | 50% | 13% | 3% | 0.1% | <0.1% | <0.1% | <0.1% |
| 1 in 5 | 80% | 51% | 33% | 11% | 1.2% | <0.1% | <0.1% |
| 1 in 20 | 95% | 86% | 77% | 60% | 36% | 8% | 0.6% |

So for a crash that shows once in n runs, 5 × n tries keep it under 1%. That's the chance for each candidate. On the submitted script, the mistake gives `not_reproduced`. On a chunk it usually just costs runs, and on a single removal it can leave a statement to spare. A shorter script may crash less often than yours does, so err on the high side.

**What more tries cost.** Each candidate that doesn't crash takes all `tries` runs, and one that does takes about n at most. So the runs grow about in step with `tries`, and the last sweep over a best script of k statements takes up to k × `tries` by itself. Every claim counts toward the quota of 1,000,000. More workers help, since a candidate may be held by one more worker than it has results, up to the results that it still needs.

Here are 200 searches for each setting, by one worker, on 200 statements of which three cause a crash that shows half the time:

| `tries` | `not_reproduced` | `done`, with statements to spare | `done`, with just the three | Mean runs to `done` |
|-|-|-|-|-|
| 1 | 97 | 74 | 29 | 104 |
| 3 | 19 | 23 | 158 | 112 |
| 5 | 3 | 3 | 194 | 156 |
| 10 | 0 | 0 | 200 | 277 |

**Measuring.** With `rate_runs`, a search that would be `done` is first `measuring`. Workers claim the best script like any other candidate, until it has had that many more results. Its `rate` is null until measuring starts, and then as in `{"runs": 20, "crashes": 9}`. The search is `done` even if none of those runs crashed. If a late report brings a shorter script meanwhile, that's shrunk and measured afresh.

**Raising `tries`.** If your workers' logs show that you chose too few, send `PATCH /scripts/:id` with `{"tries": 10}` before the search ends. No run is wasted: each candidate's misses count toward the new number, and workers go on as they were.
- The sweep goes on from where it is, and comes round again to the single removals that it had passed, for the misses that they now lack. It doesn't go back to larger chunks, so raise it early.
- A search that's `measuring` goes back to `shrinking` for those removals. Its measuring is paused, and keeps its rate and the runs that are out.
- A raise saves the whole script again, which takes about 0.1 s for the largest. A server that's full refuses it, as it does a submission.

## Searches that stop
A claim is lost when its lease has ended and it has no report. A candidate isn't offered while it has three more lost claims than results, since it may be taking its machines down. Nor is it offered while it has five more `abandoned` reports than results, late or not. The two counts aren't added. If no worker still holds it, it's given up, and the search goes on without it. Measuring has both limits too, and counts only its own claims.

**A worker that abandons everything can stop a search,** and that's final. So have one that can't run anything stop claiming.

| `stop_reason` | |
|-|-|
| `no_result` | Nothing is left to try, but the submitted script, or a single removal from the best one, was given up and has too few results. Or too many of the claims to measure the best script were lost or abandoned |
| `too_many_claims` | The script has had 1,000,000 claims |
| `too_many_other_crashes` | It has 10,000 other crashes |

A stopped search has ended, just as a `done` one has. Its best script, its rate so far and its other crashes can still be read, but the best script may not be as short as it could be.

## Reproductions after the end
A slow worker may report your signature after the search has ended. The shortest such candidate is kept as the *late script*, if there's no best script or it's shorter than that, and the first wins a tie. The progress gives its size as `late_size`, which is otherwise null. It isn't adopted, so the status, best script and rate stay as they were.

## What's proved, and what's tested
The service takes a worker's word for what happened, and the proofs take the store's word for what's saved. These gaps apply to every rule below:
- **The rules are about a script as it was saved.** That `POST /scripts` saves the statements, signature and settings that you sent is only tested.
- **They take the caller as given, and count your workers as you.** Signing in is only tested. So is keeping a worker's key off your own routes, such as those that raise `tries` or delete a script.
- **They say nothing of a request that can't be served,** because it's malformed, it panics, it runs out of time or memory, or the server is full.

**Proved for every route and job,** and checked again at every change (src/rules.stet):
- Only a script's owner can change it.
- Nothing that was submitted ever changes, except that `tries` may go up until the search ends. A new script starts with no reports, crashes or lost claims.
- No candidate is handed out that has a statement without those it needs. For the best script while it's measured, that's checked at each claim.
- The best script only gets shorter.
- A candidate only becomes the best script by a report that it crashed with exactly your signature. Until the search ends, every such report on a shorter candidate is adopted.
- However late a report of your signature comes, it leaves a best script or a late script that's no longer than its candidate, until you delete yours. A late script was reported with exactly your signature after the end, is shorter than any best script, and only gives way to a shorter one. This doesn't cover reports that were saved by a release with no `/late`.
- A report stays with the candidate that was claimed, and is saved with the right verdict. It's never edited, and is kept until the script is deleted.
- A different crash is never adopted. It's kept until the script is deleted, with its signature and the shortest candidate that was reported to cause it. That two signatures don't share a SHA-256 hash is checked at each report.
- A rate starts from zero for each best script, and counts only runs that were handed out to measure that script. Until it has all its runs or the search ends, each of their results adds one run, and one crash if it has exactly your signature.
- A candidate that was given up stays so, and is never handed out again, except to measure it if a late report has made it the best script. A lost claim that's forgotten to make room still counts as lost.
- Only raising `tries` can set a search back. Once it's `done`, `not_reproduced` or `stopped`, its status, best script and rate never change, even if a late report has your crash. Stopping keeps its best script and its rate.

**Proved for every route and job,** from an empty store on, but not checked as the server runs (src/evidence.stet):
- A search is only `measuring` or `done` if every single removal from its best script has had `tries` misses, each from its own claim. A single removal takes out one statement and whatever needs it. A search is only `not_reproduced` if the whole script has had as many.
- That's the `tries` that it has now, however late it was raised. Misses are matched to candidates by a SHA-256 hash, so this assumes that no two candidates share one.
- A search is only `done` with a rate of exactly `rate_runs` runs. If that's 0, it's never `measuring`, and is done with no rate.

**Proved of the search** (src/script.stet, src/search.stet, src/work.stet, src/tally.stet, src/quotas.stet and the routes' `…_reply` functions):
- Every candidate and best script has its statements in their original order, with their original text, and none twice.
- `GET /scripts/:id/best` sends the saved best script, status and rate, and `/late` sends the saved late script. Neither refuses if you have one. A claim's `statements` are those of its saved candidate. What any other reply says is only tested, including the status and `late_size` in `GET /scripts/:id`.
- Removing a chunk takes out that chunk and whatever needs it, and nothing else.
- A report that's acknowledged has been saved, with the outcome that the worker sent, even if its claim was late or canceled.
- A candidate isn't offered once it's ruled out, to more workers than may hold it, or while it has three more lost claims than results, or five more abandoned ones. It isn't given up before it has reached one of those two limits, or while a worker holds it.
- Measuring has the same limits on offers, and counts only its own claims toward them. So a best script is measured even if it had been given up before it was adopted.
- A search only stops with `too_many_claims` or `too_many_other_crashes` if it has reached that quota. If it has reached both, the reason is `too_many_claims`. The quotas' sizes aren't proved, and no test reaches 1,000,000 claims.
- Dead workers can't use up a script's 1,000 unreported claims, since a new claim can always make room by forgetting a lost one. No other kind is forgotten. A forgotten claim's report is refused, and it's only tested that none is forgotten while there's room.
- A lease lasts for `lease_seconds` from its claim or renewal. It can be renewed exactly if it's live, it has no report, the search hasn't ended and the run is still needed. A candidate's run is needed while it isn't ruled out, and is shorter than any best script. A measuring run is needed while its script is the best one, and the rate needs more runs.
- A new `tries` is taken exactly if the caller has that script, its search hasn't ended and the number is no lower. It's then saved, and the search goes on with the same best script, rate, claims, reports and other crashes. A refusal, or the number that it already has, changes nothing.

**A search ends if its workers keep claiming, whether their claims get results, are lost or are abandoned.** Each step below is proved (src/finishing.stet), but that they add up to this rule is reasoned and tested. How many runs it takes isn't proved, so it may end at a quota.
- An unfinished search is always waiting for one candidate, or for runs of its best script.
- A claim gets what the search is waiting for, or finds that a worker holds it, or moves the search on. It isn't refused while fewer than 1,000 claims are unreported.
- A claim's first report is taken, unless the claim was forgotten. A result that the search is waiting for moves it on, or is one of the `tries` misses that will.
- Lost and abandoned claims can't hold it up for ever, since they're counted, and a candidate that has too many of either isn't offered.
- A search can only move on so many times between raises of `tries`, of which there are 99 at most.

**Proved of each route for scripts, claims and crashes** (src/privacy.stet):
- Its reply or refusal is the same whatever other developers have stored, and so is what it saves for the caller. So no count, order or refusal shows anything about another's scripts.
- That covers the part of each route that reads and edits the data. Making ids, the rest of each handler and the accounts' routes are only tested, mainly by running the server with and without a developer's script and comparing what outsiders are sent. A route that isn't listed in src/privacy.stet fails the proof.
- Developers share a machine, so one can still slow another's requests, or fill the disk or the memory.

**Also only tested:**
- Acknowledged reports survive crashes and disk faults.
- A search takes few runs when few statements matter, and a raise leaves its sweep where it was.
- A search does stop at a quota, and only stops with `no_result` if a result that it needs is missing.
- A refused claim, renewal or raise gets the right error.
- Another crash's `times_seen` is right.
- All of a deleted script's data is removed, and its room comes back.

Five scripts try the built server. test/largest.py shrinks the largest allowed script, and test/flaky.py takes it through the most tries and the longest measuring. test/stopping.py reaches the quota of other crashes and gives up the largest candidates. test/restart.py checks that what fitted in memory fits after a restart. test/deleting.py fills the memory and deletes what filled it, and slow/full_servers.py, which is run by hand, has its longer cases.

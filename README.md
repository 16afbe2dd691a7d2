# Script shrinker

This HTTP service shrinks a script that crashes a database. It's for an engine developer who has thousands of statements, of which only a few matter.

You submit the statements, say which of them need earlier ones, and give the crash's signature. Your test machines, which are called *workers*, then *claim* shorter *candidates*, run them and report what happened. The shortest candidate that has crashed with your signature is your *best script*, and the search goes on until no single statement can be removed from it. The service never runs any SQL itself.

## Running it
Build and start the server with this command:

    stet build && tmp/main

It serves http://127.0.0.1:8080 and saves in data/. Set `HOST`, `PORT` and `DATA` to change those, and `HOSTS` to the names that it's called by. **Run it on a network that only trusted people can reach,** because anyone who can reach it may join.

## An example
Run this in a second terminal, on a machine that has curl and Python. It joins as a developer, submits five statements, and acts as a worker until they have shrunk to three. Its pretend engine crashes if it runs both the insert and the vacuum.

```sh
api=http://127.0.0.1:8080
field() { python3 -c "import json, sys; print(json.load(sys.stdin)['$1'])"; }

ann="Authorization: Bearer $(curl -s $api/join --json '{"name": "ann", "password": "a long password"}' | field token)"
worker="Authorization: Bearer $(curl -s $api/worker-keys -H "$ann" --json '{"label": "rack 1"}' | field key)"

script=$api/scripts/$(curl -s $api/scripts -H "$ann" --json '{
  "signature": "SIGSEGV in btree_merge",
  "statements": [
    {"sql": "CREATE TABLE t (a int)"},
    {"sql": "SELECT 1"},
    {"sql": "INSERT INTO t VALUES (1)", "needs": [0]},
    {"sql": "SELECT * FROM t", "needs": [0]},
    {"sql": "VACUUM"}
  ]}' | field id)

# A worker. A real one would wait and ask again after a 204, and renew its lease during a long run.
while reply=$(curl -sf -X POST $script/claims -H "$worker"); do
  claim=$script/claims/$(echo "$reply" | field id)
  if curl -s $claim/statements -H "$worker" | grep -q 'INSERT.*VACUUM'
  then outcome='{"outcome": "crashed", "signature": "SIGSEGV in btree_merge"}'
  else outcome='{"outcome": "no_crash"}'
  fi
  curl -s -o /dev/null $claim/report -H "$worker" --json "$outcome"
done

curl -s $script/best -H "$ann"
```
It prints the best script:
```json
{"status":"done","signature":"SIGSEGV in btree_merge","rate":null,"statements":[{"position":0,"sql":"CREATE TABLE t (a int)"},{"position":2,"sql":"INSERT INTO t VALUES (1)"},{"position":4,"sql":"VACUUM"}]}
```

## Routes
Callers send a bearer token. A refusal's body is `{"error": CODE, "message": …}`.

| For a developer | |
|-|-|
| `POST /join`, `/login`, `/logout` | The first two take `name` and `password`, and return a `token` |
| `POST /worker-keys` | Takes a `label`, and returns a worker's `key`. From ten minutes after logging in, it needs the `password` too |
| `GET /worker-keys`, `DELETE /worker-keys/:id` | List and revoke those keys |
| `POST /scripts` | Takes `signature` and `statements`, and optionally `name`, `lease_seconds` (300), `tries` (1, up to 100) and `rate_runs` (0, up to 100). `needs` lists the positions of earlier statements, counted from 0 |
| `GET /scripts`, `GET /scripts/:id` | Progress, with its `tries`, `rate_runs`, `rate` and `late_size`. The `status` is `confirming`, and then either `not_reproduced`, or `shrinking`, `measuring` if that was asked for, and at last `done`. A search that can't go on is `stopped`, with a `stop_reason` that's otherwise null |
| `PATCH /scripts/:id` | Takes just `tries`, raises the script's to that, and returns the progress. It's safe to repeat. It gets 409 `ended` once the search has ended, or else 409 `fewer_tries` for a lower number |
| `GET /scripts/:id/best` | The best script so far and its `rate`, or 409 `no_best` if the search hasn't adopted one |
| `GET /scripts/:id/late` | The late script's `signature` and `statements`, or 409 `no_late` |
| `GET /scripts/:id/other-crashes` | The different crashes. For the next page, pass its `next` as `from` |
| `GET /scripts/:id/other-crashes/:crash_id` | One of them, with the shortest script that caused it |
| `DELETE /scripts/:id` | Stops the search, and deletes the script, its late script and its other crashes |

| For her workers | |
|-|-|
| `GET /work` | Her scripts that still need work |
| `POST /scripts/:id/claims` | 201 with a claim's `id`, `size` and `expires_at`, 204 if there's nothing to try for now or this claim has ended the search, or 409 `ended` |
| `GET /scripts/:id/claims/:claim_id/statements` | The candidate to run, on a fresh database |
| `POST /scripts/:id/claims/:claim_id/renew` | Extends the lease. After 409 `canceled`, stop and report `abandoned`. After 409 `expired`, a report is still taken |
| `POST /scripts/:id/claims/:claim_id/report` | Takes an `outcome`: `crashed` with a `signature`, `no_crash` or `abandoned`. Returns the `verdict`, and whether the candidate was `adopted`. It's safe to repeat |

A developer may have 100 scripts. Each may have 20,000 statements and 200,000 needs, in 16 MiB of JSON, with a name of 200 bytes, a signature of 2,000 bytes and a lease of a day.

## Crashes that only show sometimes
A *result* is any report other than `abandoned`, and a *miss* is a result without your signature. It takes `tries` misses to rule a candidate out, and just one crash to adopt it. A *single removal* is a candidate that takes one statement out of the best script, along with whatever needs it. A search is only `done` once all of those are ruled out.

**Choosing `tries`.** If a candidate crashes on a share p of its runs, and the runs are independent, the chance of wrongly ruling it out is (1 − p)^`tries`:

| It crashes on | `tries` 1 | 3 | 5 | 10 | 20 | 50 | 100 |
|-|-|-|-|-|-|-|-|
| 1 run in 2 | 50% | 13% | 3% | 0.1% | <0.1% | <0.1% | <0.1% |
| 1 in 5 | 80% | 51% | 33% | 11% | 1.2% | <0.1% | <0.1% |
| 1 in 20 | 95% | 86% | 77% | 60% | 36% | 8% | 0.6% |

So for a crash that shows once in n runs, 5 × n tries keep it under 1%. That's the chance for each candidate. On the submitted script, the mistake gives `not_reproduced`. On a chunk it usually just costs runs, and on a single removal it can leave a statement to spare. A shorter script may crash less often than yours does, so err on the high side.

**What more tries cost.** Each candidate that doesn't crash takes all `tries` runs, and one that does takes about n at most. So the runs grow about in step with `tries`, and the last sweep over a best script of k statements takes up to k × `tries` by itself. Every claim counts toward the quota of 1,000,000. More workers help, since a candidate may be held by one more worker than it has results, up to the results that it still needs.

Here are 200 searches for each setting, by one worker, on 200 statements of which three cause a crash that shows half the time:

| `tries` | `not_reproduced` | `done`, with statements to spare | `done`, with just the three | Mean runs to `done` |
|-|-|-|-|-|
| 1 | 97 | 74 | 29 | 104 |
| 3 | 19 | 23 | 158 | 112 |
| 5 | 3 | 3 | 194 | 156 |
| 10 | 0 | 0 | 200 | 277 |

**Measuring.** With `rate_runs`, a search that would be `done` is first `measuring`. Workers claim the best script like any other candidate, until it has had that many more results. Its `rate` is null until measuring starts, and then as in `{"runs": 20, "crashes": 9}`. The search is `done` even if none of those runs crashed. If a late report brings a shorter script meanwhile, that's shrunk and measured afresh.

**Raising `tries`.** If your workers' logs show that you chose too few, send `PATCH /scripts/:id` with `{"tries": 10}` before the search ends. No run is wasted: each candidate's misses count toward the new number, and workers go on as they were.
- The sweep goes on from where it is, and comes round again to the single removals that it had passed, for the misses that they now lack. It doesn't go back to larger chunks, so raise it early.
- A search that's `measuring` goes back to `shrinking` for those removals. Its measuring is paused, and keeps its rate and the runs that are out.
- A raise saves the whole script again, which takes about 0.1 s for the largest. A server that's full refuses it, as it does a submission.

## Searches that stop
A claim is *lost* when its lease has ended and it has no report. A candidate whose claim is lost or abandoned is offered again, up to a point. It isn't offered while it has three more lost claims than results, since it may be taking its machines down. Nor is it offered while it has five more `abandoned` reports than results, late or not. The two counts aren't added. If no worker still holds it, it's given up, and the search goes on without it. Measuring has both limits too, and counts only its own claims.

**A worker that abandons everything can stop a search,** and that's final. So have one that can't run anything stop claiming.

| `stop_reason` | |
|-|-|
| `no_result` | Nothing is left to try, but the submitted script, or a single removal from the best one, was given up and has too few results. Or too many of the claims to measure the best script were lost or abandoned |
| `too_many_claims` | The script has had 1,000,000 claims |
| `too_many_other_crashes` | It has 10,000 other crashes |

A stopped search has ended, just as a `done` one has. Its best script, its rate so far and its other crashes can still be read, but the best script may not be as short as it could be.

## Reproductions after the end
A slow worker may report your signature after the search has ended. The shortest such candidate is kept as the *late script*, if there's no best script or it's shorter than that, and the first wins a tie. The progress gives its size as `late_size`, which is otherwise null. It isn't adopted, so the status, best script and rate stay as they were.

## When the server is full
The server keeps all of its data in memory as well as on disk, up to three quarters of `STET_MEMORY` or of the machine's memory. There's no quota of bytes, so one account can fill it for everyone. Until it has more room, this is what happens:
- Submissions and claims get 507.
- A report may get 507 too, and the worker should then send it again.
- A large script's download may get 503.
- If the server holds a large script, a write may get 500 `unsure` instead. A report or a deletion is then safe to repeat.
- A small server may refuse logins. At `STET_MEMORY=64M`, a full server refused them with 503, even after a restart, though an existing session could still delete. From 128M to 1G, logging in worked.

Deleting a script frees its room however full the server is. That takes about 15 s for one that has had 1,000,000 claims.

## What's proved, and what's only tested
This table has the rules that must always hold, numbered as in NOTES.md. *Proved and checked* means that no route or job can break the rule, and that the server also checks it before it saves each change.

| | Rule | How far it's proved | What that leaves out |
|-|-|-|-|
| 1 | The best script only gets shorter. | Proved and checked | |
| 2 | Every candidate and best script has only your statements, in their original order, and none twice. | Proved | |
| 3 | The best script was reported to crash with exactly your signature. | Proved and checked | |
| 4 | A different crash is never adopted. It's kept, with the shortest candidate that was reported to cause it. | Proved and checked | That two signatures don't share a SHA-256 hash is checked at each report. |
| 5 | No candidate has a statement without those that it needs. | Proved and checked | For the best script while it's measured, the proof rests on a check at each claim. |
| 6 | A search is only `done` if every single removal has had `tries` misses, each from its own claim, and only `not_reproduced` if the whole script has. That holds for a raised `tries` too, and both answers are final. | Proved | The proof of the misses starts from an empty store, and they aren't checked as the server runs. It assumes that no two candidates share a SHA-256 hash. A late report may still show that a removal works, which doesn't change the answer. |
| 7 | Nobody else can change your scripts, see them, or learn of them from a count, an order or a refusal. | Changing is proved and checked. The rest is **partly proved**. | The proof covers the part of each route that reads and edits the data. Making ids, the rest of each handler and the accounts' routes are only tested. Developers share a machine, so one can still slow another's requests, or fill the disk or the memory. |
| 8 | A search ends if its workers keep claiming, whether their claims get results, are lost or are abandoned. | **Partly proved** | Each step below is proved, but that they add up to the rule is reasoned and tested. How many runs it takes isn't proved, so it may end at a quota. |
| 9 | `stopped` is final, and keeps the best script and the other crashes. | Proved and checked | |
| 10 | A rate counts only the runs that were handed out to measure its best script, each once. It's final once the search has ended. | Proved and checked | |
| 11 | Only you can change `tries`, it only goes up, and nothing else that you submitted changes. | Proved and checked | That your workers can't raise it is only tested. |
| 12 | Raising `tries` loses no best script, report or other crash. | Proved and checked | |
| 13 | Deleting a script frees its room, however full the server is. | **Only tested** | That all of its data is removed is only tested too. A small, full server may not let you log in to delete it. |
| 14 | However late a report of your signature is taken, it leaves a best or late script that's no longer than its candidate. | Proved and checked | It doesn't cover reports that were saved by a release with no `/late`. |

These gaps apply to every proof:
- **They take others' word.** The service takes a worker's word for what happened, and the proofs take the store's word for what's saved.
- **They're about a script as it was saved.** That `POST /scripts` saves the statements, signature and settings that you sent is only tested.
- **They cover what three replies say.** `/best` sends the saved best script, status and rate, `/late` sends the saved late script, and neither refuses if you have one. A claim's `statements` are those of its saved candidate. What any other reply says is only tested, including the status and `late_size` in `GET /scripts/:id`.
- **They take the caller as given, and count your workers as you.** Signing in is only tested. So is keeping a worker's key off your own routes, such as those that raise `tries` or delete a script.
- **They say nothing of a request that can't be served,** because it's malformed, it panics, it runs out of time or memory, or the server is full.

The rules that are checked are in src/rules.stet. Rule 2 is proved in src/script.stet, rule 6 in src/evidence.stet, rule 7 in src/privacy.stet, and the steps of rule 8 mostly in src/finishing.stet.

### Why a search ends
An unfinished search is always waiting for one candidate, or for runs of its best script. A claim gets what the search is waiting for, or finds that a worker holds it, or moves the search on, and it isn't refused while fewer than 1,000 claims are unreported. Its first report is taken, unless the claim was lost and then forgotten to make room. A result that the search is waiting for moves it on, or is one of the `tries` misses that will. Lost and abandoned claims are counted, and a candidate that has too many of either isn't offered. Finally, a search can only move on so many times between raises of `tries`, of which there are 99 at most.

### The smaller rules
| Subject | What's proved | What's only tested |
|-|-|-|
| Shrinking | Removing a chunk takes out just that chunk and whatever needs it. Until the end, every shorter reproduction is adopted. | A search takes few runs when few statements matter. |
| Reports | One that's acknowledged is saved, with its candidate, the outcome that was sent and the right verdict, and is never edited. | Acknowledged reports survive crashes and disk faults. Another crash's `times_seen` is right. |
| Offers | A candidate isn't offered once it's ruled out or given up, except to measure it. No offer passes the limits on workers, lost claims or abandoned claims. | A refused claim gets the right error. |
| Leases | A lease lasts for `lease_seconds`. It can be renewed exactly if it's live, it has no report and the search still needs its run. That's so until the search ends, while its candidate isn't ruled out and is shorter than any best script, or while it measures a best script whose rate needs more runs. | A refused renewal gets the right error. |
| Giving up | A candidate isn't given up before it reaches a limit, or while a worker holds it, and it then stays so. | A search only stops with `no_result` if a result that it needs is missing. |
| Forgetting | A new claim can always make room by forgetting a lost one, which still counts as lost. No other kind is forgotten. | None is forgotten while there's room. That matters because a forgotten claim's report is refused. |
| Quotas | A search only stops for a quota that it has reached, and for `too_many_claims` if it has reached both. | A search does stop at a quota. The quotas' sizes aren't proved, and no test reaches 1,000,000 claims. |
| Measuring | It only starts once every single removal is ruled out, and counts only its own claims toward the limits. A search is only `done` with exactly `rate_runs` runs, or with no rate if that's 0. Rule 6's gaps apply here too. | |
| Raising | A new `tries` is taken exactly if the script is yours, its search hasn't ended and the number is no lower. A refusal, or the same number, changes nothing. Only a raise can set a search back. | A raise leaves the sweep where it was. A refused one gets the right error. |
| Late scripts | A late script was reported with exactly your signature after the end, is shorter than any best script, and only gives way to a shorter one. | |

### Running the checks
`stet prove --thorough` runs the proofs, and `stet test --thorough --scripts` runs the tests.

Five scripts try the built server. test/largest.py shrinks the largest allowed script, and test/flaky.py takes it through the most tries and the longest measuring. test/stopping.py reaches the quota of other crashes and gives up the largest candidates. test/restart.py checks that what fitted in memory fits after a restart. test/deleting.py fills the memory and deletes what filled it, and slow/full_servers.py, which is run by hand, has its longer cases.

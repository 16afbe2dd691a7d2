# Notes

## Open questions
None.

## Rules that must always hold
1. My best script only ever gets shorter.
2. My best script, and every candidate, has only my statements, in the order that I gave them.
3. My best script is one that a worker ran and saw crash with exactly my signature.
4. A different crash is saved separately, with a script that caused it, and never counts as success.
5. No candidate has a statement without those that it needs.
6. I'm only told `done` if every single removal from my best script had `tries` misses, each from its own claim, and none of them works. The same goes for `not_reproduced` and my whole script. That's the `tries` that I'm shown, even if I raised it. Those answers are final.
7. Nobody but me and my workers can see or change my scripts, or learn of them from a count, an order or a refusal.
8. My search ends if my workers keep claiming, whether their claims get results, are lost or are abandoned.
9. `stopped` is final, and loses neither my best script nor my other crashes.
10. My rate counts only runs that were handed out to measure the best script that I'm shown, each once. It never changes once the search has ended.
11. Only I can change my `tries`, it only goes up, and nothing else that I submitted ever changes.
12. Raising `tries` loses neither my best script, nor a report, nor another crash.
13. Deleting a script frees its room, however full the server is.
14. If a report of my exact signature is taken, I can read a script that reproduced it and is no longer than that one, until I delete mine.

## Other rules
- A worker's key works on all of its developer's scripts and claims.
- Scripts are listed in the order of their submission, by the server's clock. Two from the same millisecond may come in either order.
- The first candidate is the whole script. Nothing else is offered until a worker has reproduced its crash.
- A result is a claim's report, late or not, other than `abandoned`. A miss is a result without my signature. It takes `tries` misses to rule a candidate out, and that includes the submitted script. One crash with my signature adopts it.
- A candidate has room for one more live lease than it has results, but for no more than the results that it still needs. A claim gets the first candidate that has room. That's tested at each claim, so a late result takes no lease away unless it rules the candidate out.
- What has been tried is remembered by position, so candidates with the same text may each be run.
- Signatures are compared byte for byte, so a worker has to strip addresses and other noise from them. It also has to cut them to 2,000 bytes, or its report gets 400 and the candidate is offered again.
- A statement may not need itself or a later one. Removing a statement also removes all that need it, and that counts as a single removal.
- The empty script is a candidate like any other, and is the result if it crashes.
- A candidate is canceled once it's no shorter than the best script, other claims have ruled it out, or the search has ended. One that's still shorter goes on, even during measuring, and may win even though it has statements that the best script has dropped.
- A candidate whose lease ends, or which is abandoned, is offered again, within the limits below. A lease that has ended can't be renewed.
- A claim is lost when its lease has ended and it has no report. Any late report, even `abandoned`, means that it's no longer lost.
- A candidate isn't offered while its lost claims outnumber its results by three or more, or its `abandoned` reports do by five or more. The two counts aren't added, and an `abandoned` report counts even if its claim was late or canceled. When it would otherwise be offered and has no live lease, it's given up, and is never tried again. A late result on it counts like any other, and if that makes it the best script, it's measured like any other.
- When nothing is left to try, the search is `done` if every single removal from the best script has been ruled out. Otherwise it's `stopped` with `no_result`, as it is when the submitted script is given up.
- Where a search would be `done`, and `rate_runs` isn't 0, it's `measuring` until the best script has had that many more results. Then it's `done`, even if none of them crashed. Those results aren't adopted, and rule nothing out.
- While measuring, the limits on leases and on lost and abandoned claims count only that measuring's claims. Earlier claims on the best script stay canceled, and don't count toward the rate.
- A shorter candidate that's adopted during measuring cancels the measuring's claims, and the rate goes back to null. The sweep goes on from where it had finished, and the new best script is measured from zero.
- If the best script is given up while it's measured, the search stops with `no_result`. A search that stops once measuring has begun keeps its rate so far, even if that's no runs. One that stops earlier has none.
- Raising `tries` leaves the sweep where it is. Every single removal from the best script needs the new number of misses, so the sweep comes round again to those that it had passed. A live claim that was canceled because its candidate was ruled out can be renewed again, if it no longer is.
- A raise doesn't bring back a candidate that was given up. If that's a single removal whose late results no longer rule it out, the search stops with `no_result` once nothing else is left to try.
- A raise takes a `measuring` search back to `shrinking`, unless its best script is empty. The measuring is paused: it keeps its rate and its lost and abandoned claims, and gets no new claims until the removals are ruled out again. Those that are out can be renewed and are counted, until the rate has `rate_runs` runs. An adoption ends a paused measuring as it does any other.
- A raise never ends a search by itself. If the removals already have enough misses, it's `shrinking` until claims or reports have moved it past them.
- A late report counts, even on a canceled claim. A crash with the right signature outweighs any number of runs without it, unless the search has ended.
- Only a claim's first report can give a late script. So one that was saved by a release with no `/late` gives none, even if it's sent again.
- A claim has one report. A different second one gets 409 `already_reported`, and so does a download of its statements.
- Workers can run at most 64 candidates ahead of a script's oldest unanswered one. So a worker that goes silent may hold up the others until its lease ends.
- Other crashes are kept for each script, one for each signature.
- A script that has had 1,000,000 claims, or has 10,000 other crashes, is stopped by the next claim that would have got a candidate. That claim gets 204. The reason is `too_many_claims` or `too_many_other_crashes`, and the first if both hold. Candidates are given up before the quotas are tested, so a search with nothing else to offer ends as `done` or with `no_result`. Its best script can still be read, and submitted as a new one with its needs numbered afresh.
- A script keeps at most 1,000 claims that have no report. A new claim then makes it forget the one whose lease ended longest ago, whose report gets 404. That one still counts as lost for its candidate, but not toward the 1,000,000. If no lease has ended, the new claim gets 409 `too_many_unreported`.

# Notes

## Rules that must always hold
1. My best script only ever gets shorter.
2. My best script, and every candidate, has only my statements, in the order that I gave them.
3. My best script is one that a worker ran and saw crash with exactly my signature.
4. A different crash is saved separately, with a script that caused it, and never counts as success.
5. No candidate has a statement without those that it needs.
6. I'm only told `done` if every single removal from my best script had `tries` misses, each from its own claim, and none of them works. The same goes for `not_reproduced` and my whole script. That's the `tries` that I'm shown, even if I raised it. Those answers are final.
7. Nobody but me and my workers can see or change my scripts, or learn of them from a count, an order or a refusal.
8. My search ends if my workers keep claiming, whether their claims get results, are lost or are abandoned.
9. `stopped` is final, and loses neither my best script nor my other crashes.
10. My rate counts only runs that were handed out to measure the best script that I'm shown, each once. It never changes once the search has ended.
11. Only I can change my `tries`, it only goes up, and nothing else that I submitted ever changes.
12. Raising `tries` loses neither my best script, nor a report, nor another crash.
13. Deleting a script frees its room, however full the server is.
14. If a report of my exact signature is taken, I can read a script that reproduced it and is no longer than that one, until I delete mine.

## Other rules
These are the ones that neither SPEC.md nor README.md gives.

### Scripts and keys
- A worker's key works on all of its developer's scripts and claims.
- Scripts are listed in the order of their submission, by the server's clock. Two from the same millisecond may come in either order.

### Candidates
- The first candidate is the whole script. Nothing else is offered until a worker has reproduced its crash.
- The empty script is a candidate like any other, and becomes the best script if it crashes.
- What has been tried is remembered by position, so candidates with the same text may each be run.
- A claim gets the first candidate that has room for another worker. That's tested at each claim, so a late result takes no lease away unless it rules the candidate out.
- Workers can run at most 64 candidates ahead of a script's oldest unanswered one. So a worker that goes silent may hold up the others until its lease ends.
- A candidate is `canceled` once it's no shorter than the best script, other claims have ruled it out, or the search has ended. One that's still shorter goes on, even during measuring. It may win even though it has statements that the best script has dropped.

### Reports
- A claim has one report. A different second one gets 409 `already_reported`, and so does a download of its statements. A repeat changes nothing, so a report that was saved by a release with no `/late` never gives a late script.
- Any report, even `abandoned`, counts though its claim was late or canceled, or its candidate was given up. The claim is then no longer lost. Until the search ends, a crash with my signature outweighs any number of misses.
- Signatures are compared byte for byte, so a worker has to strip addresses and other noise from them. It also has to cut them to 2,000 bytes, or its report gets 400 and isn't saved.
- Other crashes are kept for each script, one for each signature.

### Lost and abandoned claims
- A candidate that has too many of either is only given up by a claim that would otherwise have got it. It's then never tried again, even after a late report or a raise. So if it's a single removal whose late misses are too few for a raised `tries`, the search stops with `no_result` once nothing else is left to try.
- A script keeps at most 1,000 claims that have no report. A new claim then makes it forget the one whose lease ended longest ago, whose report gets 404. That one still counts as lost for its candidate, but not toward the 1,000,000. If no lease has ended, the new claim gets 409 `too_many_unreported`.

### Measuring, raising and quotas
- A measuring has its own claims. Their results aren't adopted, and rule nothing out, and earlier claims on the best script stay canceled. While a raise has it paused, it keeps its lost and abandoned claims, and gets no new ones. An empty best script has no removals to try again, so its measuring is never paused.
- A search that stops once measuring has begun keeps its rate, even if that has no runs. Adopting a shorter candidate ends a measuring, even if it's paused: its claims are canceled, the rate goes back to null, and the sweep goes on from where it was.
- A raise applies to the claims that are out, so a live one that was canceled because its candidate was ruled out can be renewed if it no longer is. A raise never ends a search by itself: if the removals already have enough misses, it's `shrinking` until claims or reports have moved it past them.
- A quota stops a search at the next claim that would have got a candidate. Candidates are given up before the quotas are tested, so a search with nothing else to offer ends as `done` or with `no_result`. The best script can be submitted as a new one, with its needs numbered afresh.

# Notes

## Open questions
None.

## Rules that must always hold
1. My best script only ever gets shorter.
2. My best script, and every candidate, has only my statements, in the order that I gave them.
3. My best script is one that a worker ran and saw crash with exactly my signature.
4. A different crash is saved separately, with a script that caused it, and never counts as success.
5. No candidate has a statement without those that it needs.
6. I'm only told `done` if a worker really ran every single removal from my best script, and none of them works. That answer is final.
7. Nobody but me and my workers can see or change my scripts, or learn of them from a count, an order or a refusal.
8. My search ends if my workers keep claiming, and each claim either gets a result or is lost.
9. `stopped` is final, and loses neither my best script nor my other crashes.

## Other rules
- A worker's key works on all of its developer's scripts and claims.
- Scripts are listed in the order of their submission, by the server's clock. Two from the same millisecond may come in either order.
- The first candidate is the whole script. Nothing else is offered until a worker has reproduced its crash.
- One run without the crash rules a candidate out, and that includes the submitted script. If a crash only happens sometimes, a worker can run a candidate several times before it reports.
- What has been tried is remembered by position, so candidates with the same text may each be run.
- Signatures are compared byte for byte, so a worker has to strip addresses and other noise from them. It also has to cut them to 2,000 bytes, or its report gets 400 and the candidate is offered again.
- A statement may not need itself or a later one. Removing a statement also removes all that need it, and that counts as a single removal.
- The empty script is a candidate like any other, and is the result if it crashes.
- A candidate is canceled once it's no shorter than the best script, another claim has ruled it out, or the search has ended. One that's still shorter goes on, and may win even though it has statements that the best script has dropped.
- A candidate whose lease ends, or which is abandoned, is offered again. A lease that has ended can't be renewed.
- A claim is lost when its lease has ended and it has no report. Any late report, even `abandoned`, means that it's no longer lost.
- When a candidate with three lost claims would be offered, it's given up instead, and is never offered again. A late result on it counts like any other.
- When nothing is left to try, the search is `done` if a report has ruled out every single removal from the best script. Otherwise it's `stopped` with `no_result`, as it is when the submitted script is given up.
- A late report counts, even on a canceled claim. A crash with the right signature outweighs another worker's run without it, unless the search has ended.
- A claim has one report. A different second one gets 409 `already_reported`, and so does a download of its statements.
- Workers can run at most 64 candidates ahead of a script's oldest unanswered one. So a worker that goes silent may hold up the others until its lease ends.
- Other crashes are kept for each script, one for each signature.
- A script that has had 1,000,000 claims, or has 10,000 other crashes, is stopped by the next claim that would have got a candidate. That claim gets 204. The reason is `too_many_claims` or `too_many_other_crashes`, and the first if both hold. Candidates are given up before the quotas are tested, so a search with nothing else to offer ends as `done` or with `no_result`. Its best script can still be read, and submitted as a new one with its needs numbered afresh.
- A script keeps at most 1,000 claims that have no report. A new claim then makes it forget the one whose lease ended longest ago, whose report gets 404. That one still counts as lost for its candidate, but not toward the 1,000,000. If no lease has ended, the new claim gets 409 `too_many_unreported`.

# Notes

## Open questions
- **Crashes that only happen sometimes.** The spec doesn't mention them. One run without the crash rules a candidate out, and that includes the submitted script. So a flaky crash gives a longer result, or none. A worker can run a candidate several times before it reports.
- **Candidates that hang, or take their machine down.** The service can't tell these from a worker that went away, so it offers them again without end. A worker should time a hang out and report it, as no crash or as a crash with a signature of its own.

## Rules that must always hold
1. My best script only ever gets shorter.
2. My best script, and every candidate, has only my statements, in the order that I gave them.
3. My best script is one that a worker ran and saw crash with exactly my signature.
4. A different crash is saved separately, with a script that caused it, and never counts as success.
5. No candidate has a statement without those that it needs.
6. I'm only told that it's done once no single removal works, and that answer is final.
7. Nobody but me and my workers can see or change my scripts, or learn of them from a count, an order or a refusal.
8. My search finishes if my workers keep reporting results, unless it reaches a quota.

## Other rules
- Anyone who can reach the service may join. A worker's key works on all of its developer's scripts and claims.
- Scripts are listed in the order of their submission, by the server's clock. Two from the same millisecond may come in either order.
- The first candidate is the whole script. Nothing else is offered until a worker has reproduced its crash.
- Signatures are compared byte for byte, so a worker has to strip addresses and other noise from them.
- A statement may not need itself or a later one. Removing a statement also removes all that need it, and that counts as a single removal.
- The empty script is a candidate like any other, and is the result if it crashes.
- A candidate is canceled once it's no shorter than the best script, another claim has ruled it out, or the search has ended. One that's still shorter goes on, and may win even though it has statements that the best script has dropped.
- A candidate whose lease ends, or which is abandoned, is offered again. A lease that has ended can't be renewed.
- A late report counts, even on a canceled claim. A crash with the right signature outweighs another worker's run without it, unless the search has ended.
- A claim has one report. A different second one gets 409 `already_reported`, and so does a download of its statements.
- Workers can run at most 64 candidates ahead of a script's oldest unanswered one. So a worker that goes silent may hold up the others until its lease ends.
- Other crashes are kept for each script, one for each signature.
- A script that has had 1,000,000 claims, or has 10,000 other crashes, gets no more claims (409 `over_quota`). Its best script can still be read, and submitted as a new one.
- A script keeps at most 1,000 claims that have no report. A new claim then makes it forget the one whose lease ended longest ago, whose report gets 404. If no lease has ended, the new claim gets 409 `too_many_unreported`.

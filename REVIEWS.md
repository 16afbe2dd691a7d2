# Reviews

## 2027-01-08, at b5b5510
**I found no bug.** I tried these on the built server:
- 600 random searches, 60 at a time, with needs, flaky crashes, raises, measuring, and lost, late, abandoned and repeated reports. Their verdicts, best sizes, rates, other crashes and endings all fitted my own tally.
- A stranger, another developer and a worker's key on the scripts' routes, a revoked key, repeated idempotency keys, and 16 different reports at once on one claim.
- Odd bodies for raises, reports and submissions, the order of a raise's refusals, and pages of other crashes. One statement of 16 MiB, in nine kinds of character, came back intact.
- Eight kills during a search with eight workers and raises, which lost none of 6,371 acknowledged reports. Data behind a link opens. A second server on the same data, or a journal cut in half, is refused.
- A full server, which still took reports and a login, restarted, and had room again after a deletion.
- 200 workers polling the largest script, which slowed a renewal to 4 s at worst, and 64 downloading it at once.
- 1,000,000 claims. The search stopped at exactly that with `too_many_claims`, and restarted in 3 s.

### For the owner to decide
NOTES.md or README.md allows each of these, but it could hurt a user. I saw each one, and the worst come first. Settings are the defaults, apart from short leases and those that are named.

1. **A reproduction that comes after the end is never shown.** Let three leases on the whole script end, and claim again, which stops the search. All three workers then report your signature, and are told `reproduced`. You see only `no_result`, and `/best` says "no worker has reproduced the crash". Likewise a late miss can end a search as `not_reproduced` while a run under a live lease is about to crash, and `done` stands after a late report that a single removal works. Should the progress show such a report?
2. **Other crashes can be lost.** A signature of 2,001 bytes gets 400, and nothing is saved. After three of those on the whole script, you see `no_result` and no other crashes. And after 1,002 unreported claims, late reports of a different crash on the oldest two got 404.
3. **A best script that crashed every time may never be measured.** Submit two statements with `rate_runs` 3, and confirm them. Let three leases on [0] end, claim again, and then report your crash on all three. [0] is adopted, but the search ends `stopped` with `no_result` and a rate of no runs, though none of its claims is still lost. Should a result bring back a candidate that was given up?
4. **A raise can turn `done` into `stopped`.** Give up [0] in the same way with `rate_runs` 1, and then report one miss on it and one on [1]. Left alone, the search is measured and `done`. With `tries` raised to 2, it stops with `no_result` and no runs. The raise's 200 gives no warning, and it can't be undone.
5. **A late raise can cost ten times as much as starting again.** Take 2,000 statements of which three matter, whose chunks have all missed. Raising `tries` to 5 at the first single removal took 2,027 more runs, with a crash that always showed from then on. Submitting afresh with 5 took 199. This is NOTES.md's second open question.
6. **A candidate that's always abandoned holds up the search.** A lone worker that abandons a run, as it might on a timeout, got the same candidate 2,000 times in a row. Only the quota of 1,000,000 claims would end that.
7. **One ordinary script can fill the server for everyone.** With 20,000 statements, and a signature that differs on each run, as one with an address would, about 4,300 other crashes filled 256 MB. The next claim got 507.

# Reviews

## 2027-01-08, at b5b5510
**I found no bug.** I tried these on the built server:
- 600 random searches, 60 at a time, with needs, flaky crashes, raises, measuring, and lost, late, abandoned and repeated reports. Their verdicts, best sizes, rates, other crashes and endings all fitted my own tally.
- A stranger, another developer and a worker's key on the scripts' routes, a revoked key, repeated idempotency keys, and 16 different reports at once on one claim.
- Odd bodies for raises, reports and submissions, the order of a raise's refusals, and pages of other crashes. One statement of 16 MiB, in nine kinds of character, came back intact.
- Eight kills during a search with eight workers and raises, which lost none of 6,371 acknowledged reports. Data behind a link opens. A second server on the same data, or a journal cut in half, is refused.
- A full server, which still took reports and a login, restarted, and had room again after a deletion.
- 200 workers polling the largest script, which slowed a renewal to 4 s at worst, and 64 downloading it at once.
- 1,000,000 claims. The search stopped at exactly that with `too_many_claims`, and restarted in 3 s.

### For the owner to decide
NOTES.md or README.md allows each of these, but it could hurt a user. I saw each one, and the worst come first. Settings are the defaults, apart from short leases and those that are named.

1. **A reproduction that comes after the end is never shown.** Let three leases on the whole script end, and claim again, which stops the search. All three workers then report your signature, and are told `reproduced`. You see only `no_result`, and `/best` says "no worker has reproduced the crash". Likewise a late miss can end a search as `not_reproduced` while a run under a live lease is about to crash, and `done` stands after a late report that a single removal works. Should the progress show such a report?
2. **Other crashes can be lost.** A signature of 2,001 bytes gets 400, and nothing is saved. After three of those on the whole script, you see `no_result` and no other crashes. And after 1,002 unreported claims, late reports of a different crash on the oldest two got 404.
3. **A best script that crashed every time may never be measured.** Submit two statements with `rate_runs` 3, and confirm them. Let three leases on [0] end, claim again, and then report your crash on all three. [0] is adopted, but the search ends `stopped` with `no_result` and a rate of no runs, though none of its claims is still lost. Should a result bring back a candidate that was given up?
4. **A raise can turn `done` into `stopped`.** Give up [0] in the same way with `rate_runs` 1, and then report one miss on it and one on [1]. Left alone, the search is measured and `done`. With `tries` raised to 2, it stops with `no_result` and no runs. The raise's 200 gives no warning, and it can't be undone.
5. **A late raise can cost ten times as much as starting again.** Take 2,000 statements of which three matter, whose chunks have all missed. Raising `tries` to 5 at the first single removal took 2,027 more runs, with a crash that always showed from then on. Submitting afresh with 5 took 199. This is NOTES.md's second open question.
6. **A candidate that's always abandoned holds up the search.** A lone worker that abandons a run, as it might on a timeout, got the same candidate 2,000 times in a row. Only the quota of 1,000,000 claims would end that.
7. **One ordinary script can fill the server for everyone.** With 20,000 statements, and a signature that differs on each run, as one with an address would, about 4,300 other crashes filled 256 MB. The next claim got 507.

## 2027-01-08, a second review, at 0ebade5
**I found one bug.**

### Bug: deleting the script that filled a small server doesn't free its room
**Input.**
1. Start the built server on empty data, with `STET_MEMORY=128M`, as test/restart.py does. Join as two developers.
2. As the first, submit the 5,000 statements `SELECT 0` to `SELECT 4999`, with the signature `boom` and the default settings. Report `boom` on the first claim.
3. Keep claiming, and report each candidate as a crash with a new signature: `SIGSEGV at 0x000000000001`, and so on. Stop when a claim gets 507. That takes about 7,400 claims, and under a minute.
4. Delete the script, and wait a minute.
5. As the second developer, submit 1,000 such statements, 20 times.

**The right answer** is 201 each time, since no other script is left on the server. README.md says that `DELETE` "deletes the script and its other crashes", and that "all of a deleted script's data is removed".

**What it did.** The deletion got 204 and the list of scripts was empty, but the server stayed full, at about 100 MB.
- In three runs, 20, 15 and 20 of the 20 submissions got 507 `memory`. Most still did two minutes later, and all did a minute after each of two restarts.
- The log said `jobs: due is stuck at row …: it ran out of memory` about every two seconds, throughout.
- In another run, the second developer's workers got 507 on 478 of 479 claims, four to six minutes after the deletion.
- Restarting with `STET_MEMORY=256M` freed the room, and 128M then worked again.

It also happened with 20,000 statements at 128M, and with 5,000 at 64M. It doesn't happen on every run: at those limits, 12 of the 21 servers that I watched for minutes stayed full, and the others got their room back, mostly in seconds. I never saw it at 192M, 256M, 512M or 1G.

### What else I tried
None of these showed a bug:
- Data from each of four earlier releases, and from all four in turn, with claims still out. Tokens, keys and repeated reports worked, and each search ended with the right script and rate after a raise. The earlier releases then refused the new data.
- Eight kinds of needs and crash on 2,000 statements, such as chains, transactions and two separate causes, with one worker and with 16. Each ended `done`, no candidate lacked a need, and none was handed out twice.
- About 200,000 needs in four shapes, including all on one statement. No claim or report took over 0.13 s.
- 99 raises of a 16 MB script and then a kill, at 256M and 512M, and a restart of a server that was full of such scripts.
- A limit on the size of files, as for a full disk. It refused a report, lost none that it had acknowledged, and took that one after a restart.
- A claim's id under another script, claims on a deleted script, a worker's key on the accounts' routes, names that differ by case or spaces, and 130 submissions racing for the quota of 100.
- README.md's example, as it's written.

### For the owner to decide
1. **A full server refuses the report of a different crash.** It got 507, on a claim that had just been handed out, while reports of `no_crash` and of the wanted signature were taken. The crash is lost unless the worker keeps retrying. Where README.md says what a full server refuses, it doesn't name reports.
2. **A full server may not give you your best script.** Fill it as above, with 20,000 statements at 128M, and `/best` gets 503 each time. So you can't save it before you delete the script to make room. It worked with 5,000 statements, and at 192M.

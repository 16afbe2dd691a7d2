# Notes

## Open questions
- **Crashes that only happen sometimes.** The spec doesn't mention them. One run without the crash rules a candidate out, and that includes the submitted script. So a flaky crash gives a longer result, or none. A worker can run a candidate several times before it reports.
- **Candidates that hang, or take their machine down.** The service can't tell these from a worker that went away, so it offers them again without end. A worker should time a hang out and report it, as no crash or as a crash with a signature of its own.

## Rules that must always hold
1. My best script only ever gets shorter.
2. My best script, and every candidate, has only my statements, in the order that I gave them.
3. My best script is one that a worker ran and saw crash with exactly my signature.
4. A different crash is saved separately, and never counts as success.
5. No candidate has a statement without those that it needs.
6. I'm only told that it's done once no single removal works, and that answer is final.
7. Nobody but me and my workers can see or change my scripts.

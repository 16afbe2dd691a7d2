#!/usr/bin/env python3
# The cases of test/deleting.py that take too long for the gate. Run it in an empty folder, with
# PROGRAM set to the built server and PORT to a free port.
import pathlib, sys

sys.path.insert(0, str(pathlib.Path(__file__).resolve().parent.parent / "test"))
from deleting import check, other_crashes, rng
from harness import ABANDONED, BOOM, PASSED, crashed


def long_signatures(developer, size):
    while True:
        developer.submit(size, tries=100)
        developer.run(BOOM)
        for number in range(2_000):
            developer.run(crashed(f"{number}".ljust(rng.randrange(500, 1_000), "!")))


def misses(developer, size):
    while True:
        developer.submit(size, tries=100)
        developer.run(BOOM)
        for number in range(100 * size):
            developer.run(PASSED if number % 2 == 0 else ABANDONED)


check(other_crashes, 5_000, megabytes=64)
check(other_crashes, 5_000, megabytes=128)
check(other_crashes, 5_000, megabytes=128, restarts=True)
check(other_crashes, 20_000, megabytes=128)
for fill in [long_signatures, misses]:
    check(fill, rng.randrange(50, 500), megabytes=64)

#!/usr/bin/env python3
# Loads the built server with each kind of row, and restarts it under the same memory limit. If it
# had room before, it has to have room after. The tests in src/ have no memory limit, so they can't
# show this.
import itertools, random
from harness import BOOM, Server, crashed


# Each of these stores one script, whose rows take more room as `size` grows.
def short_statements(developer, size):
    return developer.submit([{"sql": "COMMIT"}] * size)


def many_needs(developer, size):
    needs = [0] * (size // 10)
    developer.submit([{"sql": "BEGIN"}] + [{"sql": "COMMIT", "needs": needs}] * 100)


def long_statements(developer, size):
    developer.submit([{"sql": "x" * (size // 10)}] * 200)


def history(outcome_of):
    def store(developer, size):
        script = short_statements(developer, size)
        for number in range(60):
            claimed = developer.claim(script)
            outcome = BOOM if number == 0 else outcome_of(number)
            if outcome:
                developer.report(script, claimed, outcome)

    return store


KINDS = {
    "short statements": short_statements,
    "many needs": many_needs,
    "long statements": long_statements,
    "unreported claims": history(lambda _: None),
    "other crashes": history(lambda number: crashed(f"bang {number}")),
}


def check(kind, store, size):
    with Server(f"{kind} of {size}", megabytes=128) as server:
        developers = [server.join(f"ann{number}") for number in range(10)]
        in_turn = itertools.cycle(developers)

        # The server warns at half of its limit, and refuses writes at three quarters. Stop between.
        log, count = open(server.log_path), 0
        while not any("half of memory is used" in line for line in log.readlines()):
            store(next(in_turn), size)
            count += 1
        for _ in range(count // 4):
            store(next(in_turn), size)

        saved = [developer.call("GET", "/scripts") for developer in developers]
        server.kill_and_restart()
        assert [developer.call("GET", "/scripts") for developer in developers] == saved
        store(next(in_turn), size)


# A list that doubles as it grows wastes most room just past a power of two, as at 17,000.
rng = random.Random(3)
for kind, store in KINDS.items():
    for size in [17_000, rng.randrange(5_000, 20_000)]:
        check(kind, store, size)

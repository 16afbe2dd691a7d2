#!/usr/bin/env python3
# The cases of test/deleting.py that take too long for the gate. Run it in an empty folder, with
# PROGRAM set to the built server and PORT to a free port.
import pathlib, sys

sys.path.insert(0, str(pathlib.Path(__file__).resolve().parent.parent / "test"))
from deleting import check, other_crashes

check(other_crashes, 5_000, megabytes=128)
check(other_crashes, 5_000, megabytes=128, restarts=True)
check(other_crashes, 20_000, megabytes=128)

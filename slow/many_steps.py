#!/usr/bin/env python3
"""Times the built program, $PROGRAM, on raises that use every step. It takes a few minutes."""
import random
import sys
import time
from pathlib import Path

sys.path.insert(0, str(Path(__file__).parent.parent / "test"))
from run import random_vote, run

for voters, blank, steps in [(100_000, 20_000, 100), (10_000, 9_000, 1000)]:
    for ranking in ["top_contribution", "per_cost"]:
        vote = random_vote(random.Random(0), ranking, voters, projects=200)
        vote["raise"] = {"step_percent": 1, "max_steps": steps}
        # Blank ballots hold money that's never spent, so the raising doesn't stop early.
        for ballot in vote["ballots"][:blank]:
            ballot["approves"] = []

        start = time.monotonic()
        account = run(vote)
        seconds = time.monotonic() - start
        assert account["raise"]["stopped"] == "max_steps", account["raise"]["percent"]
        print(f"{voters:,} ballots, {steps:,} steps, {ranking}: {seconds:.0f} s")

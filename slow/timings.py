#!/usr/bin/env python3
"""Times the built program, $PROGRAM, on the loads in README.md. It takes about five minutes."""
import json
import os
import random
import subprocess
import sys
import time
from pathlib import Path

sys.path.insert(0, str(Path(__file__).parent.parent / "test"))
from run import costs_of, random_vote


def mixed(ranking, voters=100_000, projects=200):
    return random_vote(random.Random(0), ranking, voters, projects)


def alike(ranking, groups):
    """Each group of voters approves all of its own part of the projects."""
    vote = mixed(ranking)
    ids = list(costs_of(vote))
    for at, ballot in enumerate(vote["ballots"]):
        ballot["approves"] = ids[at % groups::groups]
    return vote


def raised(ranking, voters, blank, steps):
    """Blank ballots hold money that's never spent, so the raising doesn't stop early."""
    vote = mixed(ranking, voters)
    vote["raise"] = {"step_percent": 1, "max_steps": steps}
    for ballot in vote["ballots"][:blank]:
        ballot["approves"] = []
    return vote


def seconds_for(vote):
    text = json.dumps(vote).encode()
    start = time.monotonic()
    printed = subprocess.check_output([os.environ["PROGRAM"], "-", "--json"], input=text)
    seconds = time.monotonic() - start
    if "raise" in vote:
        history = json.loads(printed)["raise"]
        assert history["stopped"] == "max_steps", history["percent"]
    return seconds


loads = {
    "100,000 mixed ballots": mixed,
    "a million mixed ballots, 500 projects": lambda ranking: mixed(ranking, 1_000_000, 500),
    "100,000 ballots in four groups": lambda ranking: alike(ranking, groups=4),
    "100,000 ballots that approve everything": lambda ranking: alike(ranking, groups=1),
    "100,000 ballots, 100 steps": lambda ranking: raised(ranking, 100_000, 20_000, 100),
    "10,000 ballots, 1,000 steps": lambda ranking: raised(ranking, 10_000, 9_000, 1000),
}

if __name__ == "__main__":
    for name, vote_for in loads.items():
        for ranking in ["top_contribution", "per_cost"]:
            print(f"{name}, {ranking}: {seconds_for(vote_for(ranking)):.1f} s", flush=True)

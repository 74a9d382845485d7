#!/usr/bin/env python3
"""Checks that a long list of rivals doesn't slow down the built program, $PROGRAM."""
import json
import os
import random
import subprocess
from itertools import combinations

rng = random.Random(0)
ids = [f"p{at}" for at in range(2400)]
vote = {
    "budget": 2000 * 1000,
    "leftovers": "most_approved",
    "projects": [{"id": id, "cost": rng.randrange(500, 1500)} for id in ids],
    "ballots": [{"voter": f"v{at}", "approves": rng.sample(ids, 100)} for at in range(100)],
}


def cpu_seconds(rivals):
    before = os.times().children_user
    text = json.dumps({**vote, "rivals": rivals}).encode()
    subprocess.run([os.environ["PROGRAM"], "-"], input=text, stdout=subprocess.DEVNULL, check=True)
    return os.times().children_user - before


def sites_of(size):
    return [ids[at:at + size] for at in range(0, len(ids), size)]


shapes = {
    "two projects for each site": sites_of(2),
    "a few large sites": sites_of(300),
    "sites written out as pairs": [pair for site in sites_of(6) for pair in combinations(site, 2)],
    "one project that needs every site": [[ids[0], id] for id in ids[1:]],
    "sets that overlap at random": [rng.sample(ids, rng.randint(0, 5)) for _ in range(1000)],
}

# The limit comes from the same vote with no rivals, so it suits a machine of any speed.
limit = 3 * cpu_seconds([]) + 1
times = {shape: round(cpu_seconds(rivals), 1) for shape, rivals in shapes.items()}
assert max(times.values()) < limit, f"the limit is {limit:.1f} s, but these took {times}"

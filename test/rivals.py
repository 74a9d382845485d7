#!/usr/bin/env python3
"""Checks that a long list of rivals doesn't slow down the built program, $PROGRAM."""
import json
import os
import random
import subprocess

rng = random.Random(0)
ids = [f"p{at}" for at in range(2400)]
vote = {
    "budget": 2000 * 1000,
    "leftovers": "most_approved",
    "projects": [{"id": id, "cost": rng.randrange(500, 1500)} for id in ids],
    "ballots": [{"voter": f"v{at}", "approves": rng.sample(ids, 100)} for at in range(100)],
}


def cpu_seconds(rivals):
    before = os.times().children_user
    text = json.dumps({**vote, "rivals": rivals}).encode()
    subprocess.run([os.environ["PROGRAM"], "-"], input=text, stdout=subprocess.DEVNULL, check=True)
    return os.times().children_user - before


# The limit comes from the same vote with no rivals, so it suits a machine of any speed.
limit = 3 * cpu_seconds([]) + 1
took = cpu_seconds([ids[at:at + 2] for at in range(0, len(ids), 2)])
assert took < limit, f"two projects for each site took {took:.1f} s, and the limit is {limit:.1f} s"

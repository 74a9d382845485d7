#!/usr/bin/env python3
"""Runs the built program, $PROGRAM, on votes whose fractions outgrow any machine word."""
import json
import os
import random
import subprocess
from collections import Counter
from fractions import Fraction


def run(vote, *options):
    command = [os.environ["PROGRAM"], "-", "--json", *options]
    done = subprocess.run(command, input=json.dumps(vote).encode(), stdout=subprocess.PIPE, check=True)
    return json.loads(done.stdout)


def random_vote(rng, ranking, voters, projects):
    costs = {f"p{at}": rng.randrange(50_000, 3_000_000) for at in range(projects)}
    ids = list(costs)
    popularity = [1 / (at + 5) for at in range(projects)]
    return {
        "budget": sum(costs.values()) // 2,
        "leftovers": "most_approved",
        "ranking": ranking,
        "projects": [{"id": id, "cost": cost} for id, cost in costs.items()],
        "rivals": [rng.sample(ids, 3) for _ in range(projects // 10)],
        "ballots": [
            {"voter": f"v{at}", "approves": rng.choices(ids, popularity, k=rng.randint(0, 20))}
            for at in range(voters)
        ],
    }


def costs_of(vote):
    return {project["id"]: project["cost"] for project in vote["projects"]}


def supporters_of(vote):
    return {id: [b["voter"] for b in vote["ballots"] if id in b["approves"]] for id in costs_of(vote)}


def are_rivals(vote, a, b):
    return any(a in ids and b in ids for ids in vote["rivals"])


def still_running(vote, winners):
    return [id for id in costs_of(vote) if not any(id == won or are_rivals(vote, id, won) for won in winners)]


def leftover_order(vote):
    costs, supporters = costs_of(vote), supporters_of(vote)
    best_value = vote["leftovers"] == "best_value"
    merit = {id: Fraction(len(supporters[id]), costs[id] if best_value else 1) for id in costs}
    return sorted(costs, key=lambda id: (-merit[id], -len(supporters[id]), costs[id]))


def smallest_top(purses, cost):
    """Increases an equal share until nobody else falls short of it."""
    while purses:
        share = Fraction(cost, len(purses))
        if min(purses) >= share:
            return share
        cost -= sum(purse for purse in purses if purse < share)
        purses = [purse for purse in purses if purse >= share]
    return None


def plain_rounds(vote, percent=0):
    """Returns each main round's project and top contribution, and the purses afterward."""
    ballots = vote["ballots"]
    purse = Fraction(vote["budget"], len(ballots)) * (1 + Fraction(percent, 100))
    purses = {ballot["voter"]: purse for ballot in ballots}
    costs, supporters = costs_of(vote), supporters_of(vote)
    rounds = []
    while True:
        running = still_running(vote, [id for id, _ in rounds])
        tops = {id: smallest_top([purses[v] for v in supporters[id]], costs[id]) for id in running}
        affordable = [id for id in running if tops[id] is not None]
        if not affordable:
            return rounds, purses
        per_cost = vote["ranking"] == "per_cost"
        scores = {id: tops[id] / (costs[id] if per_cost else 1) for id in affordable}
        winner = min(affordable, key=lambda id: (scores[id], -len(supporters[id]), costs[id]))
        for voter in supporters[winner]:
            purses[voter] -= min(purses[voter], tops[winner])
        rounds.append((winner, tops[winner]))


def plain_leftovers(vote, main_winners):
    """Picks the rule's first choice among the projects that have room, until none has."""
    costs, supporters, order = costs_of(vote), supporters_of(vote), leftover_order(vote)
    winners = list(main_winners)
    while vote["leftovers"] != "keep":
        left = vote["budget"] - sum(costs[id] for id in winners)
        fitting = [id for id in still_running(vote, winners) if supporters[id] and costs[id] <= left]
        if not fitting:
            break
        winners.append(min(fitting, key=order.index))
    return winners[len(main_winners):]


def picks_ahead_of(id, order, picks):
    return [ahead for ahead in order[:order.index(id)] if ahead in picks]


def check_named_rivals(vote, account, picks):
    """An approved loser is told of the first rival that won before its turn, and of no other."""
    supporters, order = supporters_of(vote), leftover_order(vote)
    main_winners = [id for id in account["winners"] if id not in picks]
    for lost in account["unfunded"]:
        id = lost["project"]["id"]
        earlier = main_winners + picks_ahead_of(id, order, picks)
        rivals = (won for won in earlier if supporters[id] and are_rivals(vote, id, won))
        assert ("rival_won" in lost["reason"] and lost["reason"]["rival_won"]) == next(rivals, False)


def check_shortfalls(vote, account, purses, picks):
    costs, supporters, order = costs_of(vote), supporters_of(vote), leftover_order(vote)
    short = [lost for lost in account["unfunded"] if "supporters_had" in lost["reason"]]
    assert short
    for lost in short:
        id = lost["project"]["id"]
        held = sum(purses[voter] for voter in supporters[id])
        left = sum(purses.values()) - sum(costs[ahead] for ahead in picks_ahead_of(id, order, picks))
        assert lost["short_by"]["exact"] == str(costs[id] - held)
        assert lost.get("leftovers_at_turn") == (None if vote["leftovers"] == "keep" else left)


def check_against_plain_count(rng, ranking):
    vote = random_vote(rng, ranking, voters=400, projects=80)
    rounds, purses = plain_rounds(vote)
    assert rounds[-1][1].denominator > 2**64
    main_winners = [id for id, _ in rounds]
    costs = costs_of(vote)
    pool = sum(purses.values())
    picks = {}
    for rule in ["keep", "most_approved", "best_value"]:
        vote["leftovers"] = rule
        picks[rule] = plain_leftovers(vote, main_winners)
        account = run(vote)
        printed = [(r["award"]["project"]["id"], r["top_contribution"]["exact"]) for r in account["rounds"]]
        assert printed == [(id, str(top)) for id, top in rounds]
        assert account["winners"] == main_winners + picks[rule]
        check_named_rivals(vote, account, picks[rule])
        check_shortfalls(vote, account, purses, picks[rule])

        unspent = pool - sum(costs[id] for id in picks[rule])
        assert (account["leftovers"], account["unspent"]) == (pool, unspent)
        for voter in rng.sample(list(purses), 5):
            receipt = run(vote, "--voter", voter)
            shares = [(s["project"]["id"], s["amount"]["exact"]) for s in receipt["leftover_shares"]]
            assert receipt["pooled"]["exact"] == str(purses[voter])
            assert shares == [(id, str(costs[id] * purses[voter] / pool)) for id in picks[rule]]
            assert receipt["unspent"]["exact"] == str(unspent * purses[voter] / pool)

    # Otherwise this vote couldn't tell the two rules apart.
    assert picks["most_approved"] != picks["best_value"]


def plain_raise(vote):
    """Returns the winners of each step that was counted, the percent that stands, and why."""
    costs = costs_of(vote)
    step_percent, max_steps = vote["raise"]["step_percent"], vote["raise"]["max_steps"]
    steps = [[id for id, _ in plain_rounds(vote)[0]]]
    for step in range(max_steps + 1):
        if not plain_leftovers({**vote, "leftovers": "most_approved"}, steps[step]):
            return steps, step * step_percent, "nothing_fits"
        if step == max_steps:
            return steps, step * step_percent, "max_steps"
        steps.append([id for id, _ in plain_rounds(vote, (step + 1) * step_percent)[0]])
        if sum(costs[id] for id in steps[-1]) > vote["budget"]:
            return steps, step * step_percent, "over_budget"


def check_a_raise(rng, ranking, step_percent, max_steps):
    """Returns why the raising stopped."""
    vote = random_vote(rng, ranking, voters=60, projects=40)
    vote["raise"] = {"step_percent": step_percent, "max_steps": max_steps}
    costs = costs_of(vote)
    steps, percent, stopped = plain_raise(vote)
    account = run(vote)
    history = account["raise"]
    assert (history["percent"], history["stopped"]) == (percent, stopped)
    assert [(c["percent"], c["spends"]["exact"], c["adds"], c["drops"]) for c in history["changes"]] == [
        (
            step * step_percent,
            str(sum(costs[id] for id in now)),
            [id for id in costs if id in now and id not in before],
            [id for id in costs if id in before and id not in now],
        )
        for step, (before, now) in enumerate(zip([[]] + steps, steps))
        if step == 0 or set(before) != set(now)
    ]

    rounds, purses = plain_rounds(vote, percent)
    main_winners = [id for id, _ in rounds]
    assert [r["top_contribution"]["exact"] for r in account["rounds"]] == [str(top) for _, top in rounds]
    assert account["winners"] == main_winners + plain_leftovers(vote, main_winners)

    whole_raise = Fraction(vote["budget"] * percent, 100)
    paid = Counter()
    for voter, left in purses.items():
        receipt = run(vote, "--voter", voter)
        for line in receipt["payments"] + receipt["leftover_shares"]:
            paid[line["project"]["id"]] += Fraction(line["amount"]["exact"])
        assert receipt["purse"] == account["purse"]
        assert receipt["taken_back"]["exact"] == str(whole_raise * left / sum(purses.values()))
    assert paid == {id: costs[id] for id in account["winners"]}
    return stopped


def check_a_whole_city(rng, ranking, members=None):
    vote = {**random_vote(rng, ranking, voters=100_000, projects=200), **(members or {})}
    account = run(vote)
    winners = set(account["winners"])
    spent = sum(project["cost"] for project in vote["projects"] if project["id"] in winners)
    assert len(account["rounds"]) > 50
    assert account["unspent"] == vote["budget"] - spent >= 0
    assert all(len(winners.intersection(ids)) <= 1 for ids in vote["rivals"])
    rng.shuffle(vote["ballots"])
    assert run(vote) == account


def check_a_city_that_changes_its_mind(rng):
    """Of 100,000 ballots, half are replaced, and 20,000 of those are one voter's."""
    vote = random_vote(rng, "per_cost", voters=100_000, projects=200)
    standing, earlier = vote["ballots"][:50_000], vote["ballots"][50_000:]
    weeded = {**vote, "ballots": standing}
    vote["ballots"] = [{**ballot, "cast_at": rng.randrange(1, 2**63)} for ballot in standing]
    for at, ballot in enumerate(earlier):
        latest = vote["ballots"][0 if at < 20_000 else rng.randrange(50_000)]
        time = rng.choice([0, latest["cast_at"] - 1, rng.randrange(latest["cast_at"])])
        vote["ballots"].append({**ballot, "voter": latest["voter"].upper(), "cast_at": time})
    rng.shuffle(vote["ballots"])

    assert run(vote) == {**run(weeded), "replaced_ballots": 50_000}
    assert run(vote, "--voter", "v0") == run(weeded, "--voter", "v0")


if __name__ == "__main__":
    check_a_city_that_changes_its_mind(random.Random(0))
    for ranking in ["top_contribution", "per_cost"]:
        for seed in range(3):
            check_against_plain_count(random.Random(seed), ranking)
        check_a_whole_city(random.Random(0), ranking)
        check_a_whole_city(random.Random(0), ranking, {"raise": {"step_percent": 50, "max_steps": 20}})
        raises = [(3, 1000), (7, 2), (10, 20), (100, 5)]
        reasons = {check_a_raise(random.Random(seed), ranking, *terms) for seed, terms in enumerate(raises)}
        assert len(reasons) == 3, reasons

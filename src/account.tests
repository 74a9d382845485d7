import ./equal_shares { count }
import ./model { model_count, total }
import ./samples { random_votes, vote_of, with_earlier_ballots }

fn sample_account() -> Account {
  ballots: List<Str> = ["a b d", "a d", "a", "b", "b c e"]
  vote = vote_of(
    200,
    [("a", 70), ("b", 80), ("c", 45), ("d", 75), ("e", 60), ("f", 1)],
    ballots,
    ["a d", "b d"],
    :most_approved,
  )
  account_of(count(vote))
}

test "each round says who paid, which rivals it ruled out and what's left" {
  account = sample_account()
  expect account.rounds.map(round => round.top_contribution.exact) == ["70/3", "95/3"]
  expect account.rounds.map(round => round.top_payers) == [3, 2]

  awards = account.rounds.map(round => round.award) + account.leftover_rounds
  expect awards.map(award => award.project.id) == ["a", "b", "c"]
  expect awards.map(award => award.rules_out) == [["d"], [], []]
  expect awards.map(award => award.budget_left) == [130, 50, 5]
  expect (account.leftovers, account.unspent) == (50, 5)
}

test "each project that lost has a reason" {
  expect sample_account().unfunded.map(lost => (lost.project.id, lost.reason)) == [
    ("d", :rival_won("a")),
    ("e", :supporters_had(Figure { exact: "25/3", readable: "about 8.33" })),
    ("f", :no_approvals),
  ]
}

test "a loser is told of the first rival that won, even if that won from the leftovers" {
  projects: List<(Str, Cost)> = [("x", 99), ("y", 99), ("late", 60), ("b", 20), ("a", 10)]
  ballots: List<Str> = ["a b", "x y late"]
  account =
    account_of(count(vote_of(100, projects, ballots, ["x b", "x a", "x y late"], :best_value)))
  expect account.winners == ["a", "b", "late"]
  expect account.rounds.map(round => round.award.rules_out) == [["x"], []]
  expect account.leftover_rounds.map(award => award.rules_out) == [["y"]]
  expect account.unfunded.map(lost => lost.reason) == [:rival_won("a"), :rival_won("late")]
}

test "the awards' budgets and rivals agree with the vote as the organizers wrote it" {
  var ruled_out_after_turn = 0
  for seed, vote in random_votes(1000) {
    account = account_of(count(vote))
    var left = vote.budget, running = copy vote.projects, beaten_by = Map<Text, Text>()
    for award in account.rounds.map(round => round.award) + account.leftover_rounds {
      winner = running.remove(
        running.find_where(p => p.id == award.project.id) else panic("it was running")
      )
      sites = vote.rivals.filter(ids => ids.has(winner.id))
      rivals = running.map(project => project.id).filter(id => sites.any(ids => ids.has(id)))
      running.retain(project => not rivals.has(project.id))
      for id in rivals { beaten_by[id] = winner.id }
      left -= winner.cost
      expect (seed, award.rules_out, award.budget_left) == (seed, rivals, left)
    }

    expect account.unspent == left
    open_at_turn = model_count(vote).open_at_turn
    for lost in account.unfunded {
      id = lost.project.id
      if not vote.ballots.any(ballot => ballot.approves.has(id)) {
        expect lost.reason == :no_approvals
      } else if beaten_by.get(id) is some(rival) and not open_at_turn.has(id) {
        expect lost.reason == :rival_won(rival)
      } else {
        expect lost.reason is :supporters_had(_)
        if beaten_by.has(id) { ruled_out_after_turn += 1 }
      }
    }
  }

  expect ruled_out_after_turn > 0
}

test "the account has every project once, and its figures match the model's" {
  for seed, vote in random_votes(1000) {
    account = account_of(count(vote))
    voters = model_count(vote).voters
    listed = account.winners + account.unfunded.map(lost => lost.project.id)
    expect listed.sorted() == vote.projects.map(project => project.id)

    for round in account.rounds {
      (id, top) = (round.award.project.id, round.top_contribution.exact)
      payers =
        voters.count(voter => voter.paid.any(((to, paid)) => to == id and paid.text() == top))
      expect round.top_payers == payers
    }

    for lost in account.unfunded {
      :supporters_had(held) = lost.reason else continue
      supporters = voters.filter(voter => voter.approves.has(lost.project.id))
      expect held.exact == total(supporters.map(voter => voter.purse)).text()
    }
  }
}

test "earlier ballots change nothing in the account but the number replaced" {
  for seed, vote in random_votes(500) {
    received = with_earlier_ballots(vote, u64(seed))
    earlier = received.ballots.size - vote.ballots.size
    var expected = account_of(count(vote))
    if earlier > 0 { expected.replaced_ballots = earlier }
    expect (seed, account_of(count(received))) == (seed, expected)
  }
}

test "an account that was published with no ranking or shortfall can still be read" {
  account = json.decode<Account>(
    `{"budget": 1, "voters": 1, "purse": {"exact": "1", "readable": "1"}, "rounds": [], `
      + `"leftovers": 1, "leftover_rule": "keep", "leftover_rounds": [], "unspent": 1, `
      + `"winners": [], "unfunded": [{"project": {"id": "a", "cost": 2, "approvals": 1}, `
      + `"reason": {"supporters_had": {"exact": "1", "readable": "1"}}}]}`
  )
  expect account.ranking == :top_contribution
  expect account.raise is none
  expect account.replaced_ballots is none
  expect account.unfunded[0].short_by is none
}

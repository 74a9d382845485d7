import random
import ./model { model_count }
import ./samples { random_vote, random_votes, vote_of, with_earlier_ballots }
import ./vote { LeftoverRule, Ranking }

// Each of the ten purses holds 10, which leaves every project short in the main rounds.
fn too_dear(leftovers: LeftoverRule, rivals: [Str] = []) -> Outcome {
  ballots = ["small", "small", "medium", "medium", "medium", "large", "large", "large", "large", ""]
  count(
    vote_of(
      100,
      [("small", 21), ("medium", 31), ("large", 70), ("unwanted", 1)],
      ballots,
      rivals,
      leftovers,
    )
  )
}

test "leftovers can be kept" {
  outcome = too_dear(:keep)
  expect outcome.winner_ids() == []
  expect outcome.unspent() == 100
}

test "leftovers can go to the most approved projects, skipping any that no longer fits" {
  outcome = too_dear(:most_approved)
  expect outcome.winner_ids() == ["large", "small"]
  expect (outcome.leftovers(), outcome.unspent()) == (100, 9)
}

test "leftovers can go to the most approvals for the money" {
  expect too_dear(:best_value).winner_ids() == ["medium", "small"]
}

test "a tie for the leftovers goes to more approvals, then to lower cost, then to the first listed" {
  // Each purse holds 25, which is too little for the main rounds.
  ballots: List<Str> = ["a b", "b", "c", "d"]
  same_value = vote_of(100, [("a", 30), ("b", 60), ("c", 99), ("d", 99)], ballots, [], :best_value)
  expect count(same_value).winner_ids() == ["b", "a"]

  rule = each(LeftoverRule.most_approved, LeftoverRule.best_value)
  same_approvals = vote_of(100, [("a", 31), ("b", 101), ("d", 30), ("c", 30)], ballots, [], rule)
  expect count(same_approvals).winner_ids() == ["d", "c", "a"]
}

test "leftovers never fund two rivals" {
  expect too_dear(:most_approved, ["small large"]).winner_ids() == ["large"]
}

test "leftovers don't fund a winner of the main rounds again, or its rival" {
  rule = each(LeftoverRule.most_approved, LeftoverRule.best_value)
  outcome =
    count(vote_of(100, [("a", 10), ("b", 20), ("c", 90)], ["a b", "a b", "c"], ["a b"], rule))
  expect outcome.winner_ids() == ["a", "c"]
  expect (outcome.leftovers(), outcome.unspent()) == (90, 0)
}

test "costs that add up to more than an Int holds are still compared exactly" {
  most = Int.max_value()
  vote = vote_of(most, [("a", most), ("b", most - 1)], ["a b", "a b", ""], [], :best_value)
  expect count(vote).winner_ids() == ["b"]
}

test "the winners and top contributions match a plain model's" {
  for seed, vote in random_votes(3000) {
    outcome = count(vote)
    model = model_count(vote)
    tops = outcome.ledger.rounds.map(round => outcome.ledger.amount(round.top).exact())
    expect (seed, outcome.winner_ids()) == (seed, model.winners.map(winner => winner.id))
    expect (seed, tops) == (seed, model.tops.map(top => top.text()))
  }
}

test "the winners of a vote with corrections match the model's" {
  for seed, drawn in random_votes(500) {
    vote = with_earlier_ballots(drawn, u64(seed))
    expect (seed, count(vote).winner_ids()) == (seed, model_count(vote).winners.map(won => won.id))
  }
}

test "the winners fit the budget, and no site or project is used twice" (seed: u64) {
  vote = random_vote(seed, each(Ranking.all), has_raise: each(false, true))
  winners = count(vote).winner_ids()
  expect Set.of(winners).size == winners.size
  expect vote.projects.filter(project => winners.has(project.id)).sum(p => p.cost) <= vote.budget
  expect vote.rivals.all(ids => ids.count(id => winners.has(id)) <= 1)
}

test "shuffling the ballots, or the approvals on them, changes nothing" (seed: u64, order: u64) {
  vote = random_vote(seed, each(Ranking.all), has_raise: each(false, true))
  var shuffled = copy vote, rng = random.new(order)
  rng.shuffle(edit shuffled.ballots)
  for edit ballot in shuffled.ballots { rng.shuffle(edit ballot.approves) }
  expect count(shuffled) == count(vote)
}

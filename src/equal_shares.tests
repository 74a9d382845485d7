import ./election { LeftoverRule }
import ./samples { vote_of }

// Each of the ten purses holds 10, which leaves every project short in the main rounds.
fn too_dear(leftovers: LeftoverRule, rivals: [Str] = []) -> Outcome {
  ballots = ["small", "small", "medium", "medium", "medium", "large", "large", "large", "large", ""]
  count(
    vote_of(
      100,
      [("small", 21), ("medium", 31), ("large", 70), ("unwanted", 1)],
      ballots,
      rivals,
      leftovers,
    )
  )
}

test "leftovers can be kept" {
  outcome = too_dear(:keep)
  expect outcome.winner_ids() == []
  expect outcome.unspent() == 100
}

test "leftovers can go to the most approved projects, skipping any that no longer fits" {
  outcome = too_dear(:most_approved)
  expect outcome.winner_ids() == ["large", "small"]
  expect (outcome.leftovers(), outcome.unspent()) == (100, 9)
}

test "leftovers can go to the most approvals for the money" {
  expect too_dear(:best_value).winner_ids() == ["medium", "small"]
}

test "leftovers never fund two rivals" {
  expect too_dear(:most_approved, ["small large"]).winner_ids() == ["large"]
}

test "leftovers don't fund a winner of the main rounds again, or its rival" {
  rule = each(LeftoverRule.most_approved, LeftoverRule.best_value)
  outcome =
    count(vote_of(100, [("a", 10), ("b", 20), ("c", 90)], ["a b", "a b", "c"], ["a b"], rule))
  expect outcome.winner_ids() == ["a", "c"]
  expect (outcome.leftovers(), outcome.unspent()) == (90, 0)
}

test "costs that add up to more than an Int holds are still compared exactly" {
  most = Int.max_value()
  vote = vote_of(most, [("a", most), ("b", most - 1)], ["a b", "a b", ""], [], :best_value)
  expect count(vote).winner_ids() == ["b"]
}

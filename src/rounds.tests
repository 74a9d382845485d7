import ./samples { vote_of }
import ./vote { Vote }

// Lists each round's project and top contribution.
fn rounds_of(vote: Vote, percent: Percent = 0) -> Text {
  ledger = run_rounds(Election(vote), percent)
  ledger.rounds
    .map(round => "{vote.projects[round.project].id} {ledger.amount(round.top).exact()}")
    .join(", ")
}

test "a small neighborhood gets its share, though a large one outvotes it" {
  ballots = List.filled(7, "pool gym"[..]) + List.filled(3, "lamps"[..])
  expect rounds_of(vote_of(100, [("pool", 60), ("gym", 40), ("lamps", 30)], ballots))
    == "gym 40/7, lamps 10"
}

test "a supporter who runs short pays what's left, and the others make it up" {
  // v0 has 40 - 70/3 left for b, so v3 and v4 share the other 190/3.
  expect rounds_of(vote_of(200, [("a", 70), ("b", 80)], ["a b", "a", "a", "b", "b"]))
    == "a 70/3, b 95/3"
}

test "a project can take the last of its supporters' purses, but no more" {
  expect rounds_of(vote_of(100, [("a", 100)], ["a", "a", "a"])) == "a 100/3"
  expect rounds_of(vote_of(100, [("a", 101)], ["a", "a", "a"])) == ""
  expect rounds_of(vote_of(100, [("a", 100)], ["a", "a", "a", ""])) == ""
}

test "a winner rules out its rivals, but not theirs" {
  vote = vote_of(99, [("a", 1), ("b", 2), ("c", 3)], ["a b c"], ["a b", "b c"])
  expect rounds_of(vote) == "a 1, c 3"
}

test "a tie goes to more approvals, then to the cheaper project, then to the first listed" {
  expect rounds_of(vote_of(90, [("a", 10), ("b", 20)], ["a", "b", "b"], ["a b"])) == "b 10"
  expect rounds_of(vote_of(90, [("b", 10), ("a", 10)], ["a", "b", ""], ["a b"])) == "b 10"

  // v0 has 5 left after x, so a and b both have two approvals and a top contribution of 9.
  ballots: List<Str> = ["b x", "a b", "a", "x"]
  vote = vote_of(40, [("a", 18), ("b", 14), ("x", 10)], ballots, ["a b"])
  expect rounds_of(vote) == "x 5, b 9"
}

test "no money, no projects and no approvals each fund nothing" {
  expect rounds_of(vote_of(0, [("a", 1)], ["a"])) == ""
  expect rounds_of(vote_of(9, [], [""])) == ""
  expect rounds_of(vote_of(9, [("a", 1)], [""])) == ""
}

test "the largest budget is shared exactly" {
  most = Int.max_value()
  expect rounds_of(vote_of(most, [("a", most - 1), ("b", 1)], ["a b", "a b", "a b", "a b"]))
    == "b 1/4, a 4611686018427387903/2"
}

test "per_cost gives a site to the dear project that many want" {
  ballots = ["sign"[..]] + List.filled(999, "park"[..])
  vote = vote_of(1_000_000, [("sign", 500), ("park", 900_000)], ballots, ["sign park"])
  expect rounds_of(vote) == "sign 500"
  expect rounds_of(Vote { ..vote, ranking: :per_cost }) == "park 100000/111"
}

test "per_cost breaks a tie by approvals, then by cost, then by the list" {
  // v0 has nothing left after x, so the top contributions of a and b are both half of the cost.
  ballots: List<Str> = ["x b", "a b", "a b", "x", "x", "x"]
  vote = vote_of(60, [("a", 4), ("b", 20), ("x", 40)], ballots, ["a b"], ranking: :per_cost)
  expect rounds_of(vote) == "x 10, b 10"

  alike = vote_of(90, [("a", 20), ("c", 10), ("b", 10)], ["a b c"], ranking: :per_cost)
  expect rounds_of(alike) == "c 10, b 10, a 20"
}

test "per_cost tells apart scores that a float can't" {
  // v0 has 1 left after x, so a scores 1 - 1 / (purse - 1) and b scores 1 - 1 / purse. A tie would
  // go to b, whose third supporter has nothing left after y.
  purse = 1_000_000_000_000_000_000
  vote = vote_of(
    9 * purse,
    [("b", purse), ("a", purse - 1), ("x", 4 * (purse - 1)), ("y", 4 * purse)],
    ["x a b", "a b", "y b", "x", "x", "x", "y", "y", "y"],
    ["a b"],
    ranking: :per_cost,
  )
  expect rounds_of(vote) == "x {purse - 1}, y {purse}, a {purse - 2}"
}

test "a raised purse is exact, so a project wins at just the percent that pays for it" {
  // At +5%, each of the three purses holds 35.
  vote = vote_of(100, [("a", 70)], ["a", "a", ""])
  expect rounds_of(vote, percent: 4) == ""
  expect rounds_of(vote, percent: 5) == "a 35"
}

test "raised purses can hold more than 64 bits, and pay for more than the budget" {
  most = Int.max_value()
  vote = vote_of(most, [("a", most), ("b", most), ("c", most)], ["a b c"])
  expect rounds_of(vote, percent: 199) == "a {most}, b {most}"
  expect rounds_of(vote, percent: 200) == "a {most}, b {most}, c {most}"
}

import ./samples { vote_of }

test "ballots are sorted, and a project that's approved twice counts once" {
  election = Election(vote_of(9, [("a", 1), ("b", 1), ("c", 1)], ["c a c", "b", "", "a"]))
  expect election.ballots == [[], [0], [0, 2], [1]]
  expect election.supporters == [[1, 2], [3], [2]]
}

test "a vote that can't be counted is refused" {
  expect Election(vote_of(9, [("a", 1)], [])) fails :no_ballots
  expect Election(vote_of(9, [("a", 1), ("a", 2)], ["a"])) fails :repeated_project("a")
  expect Election(vote_of(9, [("a", 1)], ["a"], ["a A"])) fails :unknown_rival("A")
  expect Election(vote_of(9, [("a", 1)], ["a", "a b"])) fails :unknown_approval("v1", "b")

  var twice = vote_of(9, [("a", 1)], ["a", "", "a"])
  twice.ballots[2].voter = "v0"
  expect Election(twice) fails :repeated_voter("v0", "v0")
}

test "a rival's rival isn't a rival, and nor is the project itself" {
  election = Election(vote_of(9, [("a", 1), ("b", 1), ("c", 1)], ["a"], ["a b", "c b"]))
  expect election.share_a_site(1, 0)
  expect election.share_a_site(1, 2)
  expect not election.share_a_site(2, 0)
  expect not election.share_a_site(0, 0)
}

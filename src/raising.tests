import ./model { model_count }
import ./samples { raised, random_votes, vote_of }
import ./vote { Cost, Vote }

// Gives each step's winners, and then where and why the raising stopped.
fn steps_of(vote: Vote) -> Text {
  (ledger, raising) = run_steps(Election(vote))
  Raising { steps, stopped } = raising else panic("the vote has a raise")
  lists = steps.map(winners => winners.map(winner => vote.projects[winner].id).join(" "))
  "{lists.join(" | ")}; {stopped.name} at {ledger.percent}"
}

test "a vote with no raise has no steps" {
  (ledger, raising) = run_steps(Election(vote_of(100, [("a", 70)], ["a", ""])))
  expect (ledger.percent, raising) == (0, none)
}

test "each step adds the same percent of the starting purse, and doesn't compound" {
  // Two compound steps of 10% would take the purse from 100 to 121.
  expect steps_of(raised(vote_of(200, [("a", 121)], ["a", ""]), 10, 9))
    == " |  |  | a; nothing_fits at 30"
}

test "the raising stops for the first reason that applies" {
  vote = vote_of(100, [("lamps", 30), ("park", 70)], ["park", "park", "park", "lamps"])
  expect steps_of(raised(vote, 10, 2)) == "park | park | park lamps; nothing_fits at 20"
  expect steps_of(raised(vote, 10, 1)) == "park | park; max_steps at 10"

  // At +100%, both would win and cost 110.
  dear = vote_of(100, [("a", 55), ("b", 55)], ["a", "b", ""])
  expect steps_of(raised(dear, 50, 1)) == " | ; max_steps at 50"
  expect steps_of(raised(dear, 50, 2)) == " |  | a b; over_budget at 50"
}

test "a project that nobody approved, that lost its site or that's too dear starts no raising" {
  projects: List<(Str, Cost)> = [("a", 10), ("unwanted", 1), ("rival", 20), ("dear", 91)]
  vote = vote_of(100, projects, ["a rival dear"], ["a rival"])
  expect steps_of(raised(vote, 10, 5)) == "a; nothing_fits at 0"
  expect steps_of(raised(vote_of(0, [("a", 1)], ["a"]), 100, 5)) == "; nothing_fits at 0"
}

test "a step that goes over stops the raising, even if a later one would fit" {
  // At +120%, c ranks first and takes the sites of both a and b.
  vote = vote_of(
    120,
    [("a", 61), ("b", 61), ("c", 119)],
    ["a c", "a", "b c", "b c", "", ""],
    ["a c", "b c"],
    ranking: :per_cost,
  )
  expect run_rounds(Election(vote), percent: 120).winners() == [2]
  expect steps_of(raised(vote, 60, 5)) == " | a b; over_budget at 0"
}

test "a step whose winners cost more than an Int holds is over the budget" {
  most = Int.max_value()
  vote = vote_of(most, [("a", most), ("b", most), ("c", most)], ["a", "b", "c"])
  expect steps_of(raised(vote, 100, 1000)) == " |  | a b c; over_budget at 100"
}

test "the steps, and where they stop, match a plain model's" {
  var reasons = Set<Text>()
  for seed, vote in random_votes(1000, all_raised: true) {
    model = model_count(vote)
    lists = model.steps.map(winners => winners.map(winner => winner.id).join(" "))
    expect (seed, steps_of(vote))
      == (seed, "{lists.join(" | ")}; {model.stopped} at {model.percent}")
    reasons.add(model.stopped)
  }

  expect reasons.size == 3
}

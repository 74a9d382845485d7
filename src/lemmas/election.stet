// Facts about turning ids into positions, and about which ballots stand.
part of election

proof fn positions_are_named(
  positions: [Int],
  ids: [Text],
  index: Map<Text, Position>,
  projects: [Project],
) {
  require projects.size <= Size.max_items(), is_index(index, projects), is_ascending(positions)
  require every at in positions { ids.any(id => index.get(id) == at) }
  require every id in ids { index.get(id) is some(at) and positions.has(at) }
  claim positions == named(ids, projects)

  same_members_sorted(positions, named(ids, projects), (a, b) => a < b)
}

pub proof fn same_approvals_give_same_election(a: Vote, b: Vote) {
  require differ_only_in_voters(a, b)
  claim if Election(a) returns first and Election(b) returns second { identical(first, second) }

  if Election(a) returns first and Election(b) returns second {
    same_approvals_give_same_ballots(a, b, first.ballots, second.ballots)
  }
}

proof fn same_approvals_give_same_ballots(
  a: Vote,
  b: Vote,
  first: [List<Position>],
  second: [List<Position>],
) {
  require differ_only_in_voters(a, b), are_ballots_of(first, a), are_ballots_of(second, b)
  require first.sorted((x, y) => x < y), second.sorted((x, y) => x < y)
  claim first == second

  // The same ballots have only one sorted order.
  permutation_sorted(first, second, (x, y) => x < y)
}

pub proof fn shuffling_keeps_what_stands(a: Vote, b: Vote) {
  require is_shuffle(a, b)
  claim is_valid(a) == is_valid(b)
  claim differ_only_in_voters(a, b)

  prove every ballot: Ballot {
    is_replaced(ballot, a.ballots) == is_replaced(ballot, b.ballots)
  }

  filter_same(
    b.ballots,
    ballot => not is_replaced(ballot, a.ballots),
    ballot => not is_replaced(ballot, b.ballots),
  )
  shuffling_makes_no_tie(a.ballots, b.ballots)
  shuffling_makes_no_tie(b.ballots, a.ballots)
}

proof fn shuffling_makes_no_tie(a: [Ballot], b: [Ballot]) {
  require is_permutation(a, b)
  claim if has_no_tie(b) { has_no_tie(a) }
}

pub proof fn dropping_a_replaced_ballot_keeps_what_stands(vote: Vote, without: Vote, at: Size) {
  require lacks_ballot(without, vote, at), is_replaced(vote.ballots[at], vote.ballots)
  claim if is_valid(vote) { is_valid(without) }
  claim differ_only_in_voters(vote, without)

  all = vote.ballots
  prove every place, ballot in without.ballots {
    ballot == all[if place < at { place } else { place + 1 }]
  }

  prove every place, ballot in all { place == at or without.ballots.has(ballot) }

  // What the dropped ballot replaced is also replaced by the one that replaced it.
  prove every ballot: Ballot {
    is_replaced(ballot, all) == is_replaced(ballot, without.ballots)
  }

  filter_same(
    without.ballots,
    ballot => not is_replaced(ballot, all),
    ballot => not is_replaced(ballot, without.ballots),
  )
  filter_join(all[..at], all[at + 1..], ballot => not is_replaced(ballot, all))
  prove all == all[..at] + [all[at]] + all[at + 1..]
  filter_join(all[..at], [all[at]], ballot => not is_replaced(ballot, all))
  filter_join(all[..at] + [all[at]], all[at + 1..], ballot => not is_replaced(ballot, all))
  prove standing(all) == standing(without.ballots)
}

// Facts about turning ids into positions.
part of election

proof fn positions_are_named(
  positions: [Int],
  ids: [Text],
  index: Map<Text, Position>,
  projects: [Project],
) {
  require projects.size <= Size.max_items(), is_index(index, projects), is_ascending(positions)
  require every at in positions { ids.any(id => index.get(id) == at) }
  require every id in ids { index.get(id) is some(at) and positions.has(at) }
  claim positions == named(ids, projects)

  same_members_sorted(positions, named(ids, projects), (a, b) => a < b)
}

pub proof fn same_approvals_give_same_election(a: Vote, b: Vote) {
  require differ_only_in_voters(a, b)
  claim if Election(a) returns first and Election(b) returns second { identical(first, second) }

  if Election(a) returns first and Election(b) returns second {
    same_approvals_give_same_ballots(a, b, first.ballots, second.ballots)
  }
}

proof fn same_approvals_give_same_ballots(
  a: Vote,
  b: Vote,
  first: [List<Position>],
  second: [List<Position>],
) {
  require differ_only_in_voters(a, b), are_ballots_of(first, a), are_ballots_of(second, b)
  require first.sorted((x, y) => x < y), second.sorted((x, y) => x < y)
  claim first == second

  // The same ballots have only one sorted order.
  permutation_sorted(first, second, (x, y) => x < y)
}

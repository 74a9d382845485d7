// Spends what the main rounds leave, by the rule that the vote declared.
import ./election { Budget, Election, Position }

// Returns the projects that the leftovers fund, in the order that they're chosen.
pub fn spend_leftovers(election: Election, main_winners: [Position]) -> List<Position> {
  proved require election.can_fund(main_winners)
  claim election.can_fund(main_winners + result)
  claim if election.leftovers is :keep {
    result.is_empty()
  } else {
    is_full(election, main_winners + result)
  }

  if election.leftovers is :keep { return [] }

  var queue = election.positions()
  queue.sort_with((a, b) => goes_first(election, a, b))

  var winners = copy main_winners, left = money_left(election, main_winners)
  for at, project in queue {
    invariant main_winners.is_prefix_of(winners) and election.can_fund(winners)
    invariant left == election.budget - election.total_cost(winners)
    invariant every seen in queue[..at] { not has_room(election, winners, seen) }

    if can_add(election, winners, left, project) {
      winners.push(project)
      left -= election.cost(project)
    }
  }

  prove winners == main_winners + winners[main_winners.size..]
  prove every project in 0..election.projects.size { queue.has(project) } by {
    prove election.positions()[project] == project
  }

  prove is_full(election, winners)
  winners.split_off(main_winners.size)
}

// No other project could be funded as well.
pub spec fn is_full(election: Election, winners: [Position]) -> Bool {
  every project in 0..election.projects.size { not has_room(election, winners, project) }
}

spec fn has_room(election: Election, winners: [Position], project: Position) -> Bool {
  project < election.projects.size
    and election.supporters[project].size > 0
    and election.total_cost(winners) + election.projects[project].cost <= election.budget
    and every winner in winners {
      winner != project and not election.are_rivals(project, winner)
    }
}

pub fn money_left(election: Election, winners: [Position]) -> Budget {
  claim result == election.budget - election.total_cost(winners)

  election.budget - winners.sum(winner => election.cost(winner))
}

// A project that nobody approved isn't funded just because there's money for it.
fn can_add(election: Election, winners: [Position], left: Budget, project: Position) -> Bool {
  election.approvals(project) > 0
    and election.cost(project) <= left
    and not winners.any(winner => winner == project or election.are_rivals(project, winner))
}

fn goes_first(election: Election, a: Position, b: Position) -> Bool {
  if election.leftovers is :best_value {
    // These compare approvals per unit of cost, without dividing.
    value_of_a = i128(election.approvals(a)) * election.cost(b)
    value_of_b = i128(election.approvals(b)) * election.cost(a)
    if value_of_a != value_of_b { return value_of_a > value_of_b }
  }

  // Ties start with the number of approvals, so this is also the whole of :most_approved.
  election.wins_tie(a, b)
}

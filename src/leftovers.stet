// Spends what the main rounds leave, by the rule that the vote declared.
part lemmas/leftovers

import ./election { Election, lists_with }
import ./method { is_preferred }
import ./vote { Budget, Position }

// Returns the projects that the leftovers fund, in the order that they're chosen.
pub fn spend_leftovers(election: Election, main_winners: [Position]) -> List<Position> {
  proved require election.can_fund(main_winners)
  claim election.can_fund(main_winners + result)
  claim if election.leftovers is :keep {
    result.is_empty()
  } else {
    is_full(election, main_winners + result)
  }

  claim follows_rule(election, main_winners + result, main_winners.size)

  if election.leftovers is :keep { return [] }

  queue = ranked_projects(election)
  var winners = copy main_winners, left = money_left(election, main_winners)
  for at, project in queue {
    invariant main_winners.is_prefix_of(winners) and election.can_fund(winners)
    invariant left == election.budget_left(winners)
    invariant every seen in queue[..at] { not has_room(election, winners, seen) }
    invariant follows_rule(election, winners, main_winners.size)

    if can_add(election, winners, left, project) {
      prove is_first_choice(election, winners, project)
      proof rule_is_still_followed(election, winners, main_winners.size, project)
      winners.push(project)
      left -= election.cost(project)
    }
  }

  prove winners == main_winners + winners[main_winners.size..]
  prove is_full(election, winners)
  winners.split_off(main_winners.size)
}

pub fn nothing_fits(election: Election, winners: [Position]) -> Bool {
  proved require election.can_fund(winners)
  claim result == is_full(election, winners)

  left = money_left(election, winners)
  not election.positions().any(project => can_add(election, winners, left, project))
}

// No other project could be funded as well.
pub spec fn is_full(election: Election, winners: [Position]) -> Bool {
  every project in 0..election.projects.size { not has_room(election, winners, project) }
}

spec fn has_room(election: Election, winners: [Position], project: Position) -> Bool {
  election.is_running(winners, project)
    and election.supporters[project].size > 0
    and election.projects[project].cost <= election.budget_left(winners)
}

// Each winner from position `first` on was the declared rule's first choice at its turn.
pub spec fn follows_rule(election: Election, winners: [Position], first: Size) -> Bool {
  every at in first..winners.size { is_first_choice(election, winners[..at], winners[at]) }
}

spec fn is_first_choice(election: Election, earlier: [Position], choice: Position) -> Bool {
  choice < election.projects.size and every other in 0..election.projects.size {
    if other != choice and has_room(election, earlier, other) {
      ranks_above(election, choice, other)
    }
  }
}

pub spec fn ranks_above(election: Election, a: Int, b: Int) -> Bool {
  opaque

  require 0 <= a < election.projects.size, 0 <= b < election.projects.size

  for_a = lists_with(a, election.ballots).size
  for_b = lists_with(b, election.ballots).size
  lead = match election.leftovers {
    :keep => 0
    :most_approved => for_a - for_b
    // This has the sign of `for_a / cost of a - for_b / cost of b`.
    :best_value => for_a * election.projects[b].cost - for_b * election.projects[a].cost
  }

  lead > 0 or (lead == 0 and is_preferred(election, a, b))
}

// The leftovers, less the leftover winners that the declared rule puts ahead of the project.
pub spec fn left_at_turn(
  election: Election,
  main_winners: [Position],
  leftover_winners: [Position],
  project: Position,
) -> Int {
  require project < election.projects.size
  require every winner in leftover_winners { winner < election.projects.size }

  ahead = leftover_winners.filter(winner => ranks_above(election, winner, project))
  election.budget_left(main_winners) - election.total_cost(ahead)
}

// Whichever rule was declared, the leftovers never pass over a project that had room for one that
// fewer voters want and that costs no less.
pub proof fn better_project_is_not_passed_over(
  election: Election,
  winners: [Position],
  first: Size,
  at: Int,
  other: Position,
) {
  require follows_rule(election, winners, first), first <= at < winners.size
  require has_room(election, winners[..at], other)
  claim election.approvals(other) <= election.approvals(winners[at])
    or election.cost(other) > election.cost(winners[at])
}

pub fn money_left(election: Election, winners: [Position]) -> Budget {
  claim result == election.budget_left(winners)

  election.budget - winners.sum(winner => election.cost(winner))
}

// Returns how many projects had won when the leftovers came to this one.
pub fn turn_of(
  election: Election,
  main_winners: [Position],
  leftover_winners: [Position],
  project: Position,
) -> Size {
  spec winners = main_winners + leftover_winners

  proved require project < election.projects.size
  proved require every winner in leftover_winners { winner < election.projects.size }
  proved require election.can_fund(winners), follows_rule(election, winners, main_winners.size)
  claim main_winners.size <= result <= winners.size
  claim every at, winner in winners {
    (at < result) == (at < main_winners.size or ranks_above(election, winner, project))
  }

  claim election.budget_left(winners[..result])
    == left_at_turn(election, main_winners, leftover_winners, project)

  // If the project had had room at its turn, it would have won.
  claim if is_full(election, winners) and not winners.has(project) {
    not has_room(election, winners[..result], project)
  }

  ahead = leftover_winners.filter(winner => goes_first(election, winner, project))
  proof picks_ahead_come_first(election, main_winners, leftover_winners, project)
  prove ahead == leftover_winners.filter(winner => ranks_above(election, winner, project))
  prove main_winners + ahead == winners[..main_winners.size + ahead.size]
  prove if ahead.size < leftover_winners.size {
    is_first_choice(election, main_winners + ahead, leftover_winners[ahead.size])
  }

  main_winners.size + ahead.size
}

// A project that nobody approved isn't funded just because there's money for it.
fn can_add(election: Election, winners: [Position], left: Budget, project: Position) -> Bool {
  election.approvals(project) > 0
    and election.cost(project) <= left
    and not winners.any(winner => winner == project or election.share_a_site(project, winner))
}

fn ranked_projects(election: Election) -> List<Position> {
  claim every project in result { project < election.projects.size }
  claim every project in 0..election.projects.size { result.has(project) }
  claim every j in 0..result.size {
    every i in 0..j { not ranks_above(election, result[j], result[i]) }
  }

  var projects = election.positions()
  prove every project in 0..election.projects.size { projects[project] == project }
  proof ranking_is_an_order(election, projects)
  prove is_strict_weak_order(projects, (a, b) => goes_first(election, a, b))
  projects.sort_with((a, b) => goes_first(election, a, b))
  prove projects.sorted((a, b) => goes_first(election, a, b))
  projects
}

fn goes_first(election: Election, a: Position, b: Position) -> Bool {
  claim result == ranks_above(election, a, b)

  if election.leftovers is :best_value {
    // These compare approvals per unit of cost, without dividing.
    value_of_a = i128(election.approvals(a)) * election.cost(b)
    value_of_b = i128(election.approvals(b)) * election.cost(a)
    if value_of_a != value_of_b { return value_of_a > value_of_b }
  }

  // Ties start with the number of approvals, so this is also the whole of :most_approved.
  election.wins_tie(a, b)
}

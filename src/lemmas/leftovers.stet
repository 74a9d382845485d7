// Facts about the order in which the leftovers choose.
part of leftovers

proof fn ranking_is_an_order(election: Election, projects: [Position]) {
  require every project in projects { project < election.projects.size }
  claim is_strict_weak_order(projects, (a, b) => ranks_above(election, a, b))

  prove every a in projects {
    every b in projects {
      ranks_above(election, a, b) == (a != b and not ranks_above(election, b, a))
    }
  }

  prove every a in projects {
    every b in projects {
      every c in projects {
        if ranks_above(election, a, b) and ranks_above(election, b, c) {
          ranks_above(election, a, c)
        }
      }
    }
  } by {
    ranking_is_transitive(election, a, b, c)
  }
}

proof fn ranking_is_transitive(election: Election, a: Position, b: Position, c: Position) {
  require a < election.projects.size, b < election.projects.size, c < election.projects.size
  require ranks_above(election, a, b), ranks_above(election, b, c)
  claim ranks_above(election, a, c)

  if election.leftovers is :best_value {
    fractions_are_ordered(
      election.approvals(a),
      election.cost(a),
      election.approvals(b),
      election.cost(b),
      election.approvals(c),
      election.cost(c),
    )
  }
}

// If a / x >= b / y >= c / z, then a / x >= c / z, and they're equal only if all three are.
proof fn fractions_are_ordered(a: Int, x: Int, b: Int, y: Int, c: Int, z: Int) {
  require x > 0, y > 0, z > 0, a * y >= b * x, b * z >= c * y
  claim a * z >= c * x
  claim (a * z == c * x) == (a * y == b * x and b * z == c * y)
}

proof fn rule_is_still_followed(
  election: Election,
  winners: [Position],
  first: Size,
  next: Position,
) {
  require follows_rule(election, winners, first), is_first_choice(election, winners, next)
  claim follows_rule(election, winners + [next], first)
}

// While a project that's in the running still fits, each pick is ahead of it. So it either didn't
// fit at its turn, or its turn came after them all.
pub proof fn turn_is_short_or_last(
  election: Election,
  main_winners: [Position],
  picks: [Position],
  project: Position,
) {
  spec winners = main_winners + picks
  spec left = left_at_turn(election, main_winners, picks, project)

  require project < election.projects.size, election.supporters[project].size > 0
  require every pick in picks { pick < election.projects.size }
  require follows_rule(election, winners, main_winners.size)
  require every winner in winners {
    winner != project and not election.are_rivals(project, winner)
  }

  decreases picks.size

  claim left < election.projects[project].cost
    or left == election.budget - election.total_cost(winners)

  if picks.last() is some(last) {
    earlier = picks[..picks.size - 1]
    turn_is_short_or_last(election, main_winners, earlier, project)

    // If the project still had room, the last pick was chosen over it.
    prove is_first_choice(election, main_winners + earlier, last)
  }
}

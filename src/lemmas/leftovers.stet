// Facts about the order in which the leftovers choose.
part of leftovers

proof fn ranking_is_an_order(election: Election, projects: [Position]) {
  require every project in projects { project < election.projects.size }
  claim is_strict_weak_order(projects, (a, b) => ranks_above(election, a, b))

  prove every a in projects {
    every b in projects {
      ranks_above(election, a, b) == (a != b and not ranks_above(election, b, a))
    }
  }

  prove every a in projects {
    every b in projects {
      every c in projects {
        if ranks_above(election, a, b) and ranks_above(election, b, c) {
          ranks_above(election, a, c)
        }
      }
    }
  } by {
    ranking_is_transitive(election, a, b, c)
  }
}

proof fn ranking_is_transitive(election: Election, a: Position, b: Position, c: Position) {
  require a < election.projects.size, b < election.projects.size, c < election.projects.size
  require ranks_above(election, a, b), ranks_above(election, b, c)
  claim ranks_above(election, a, c)

  if election.leftovers is :best_value {
    fractions_are_ordered(
      election.approvals(a),
      election.cost(a),
      election.approvals(b),
      election.cost(b),
      election.approvals(c),
      election.cost(c),
    )
  }
}

// If a / x >= b / y >= c / z, then a / x >= c / z, and they're equal only if all three are.
proof fn fractions_are_ordered(a: Int, x: Int, b: Int, y: Int, c: Int, z: Int) {
  require x > 0, y > 0, z > 0, a * y >= b * x, b * z >= c * y
  claim a * z >= c * x
  claim (a * z == c * x) == (a * y == b * x and b * z == c * y)
}

proof fn rule_is_still_followed(
  election: Election,
  winners: [Position],
  first: Size,
  next: Position,
) {
  require follows_rule(election, winners, first), is_first_choice(election, winners, next)
  claim follows_rule(election, winners + [next], first)
}

// The picks are made in the rule's order, so those that are ahead of a project are the first few.
proof fn picks_ahead_come_first(
  election: Election,
  main_winners: [Position],
  picks: [Position],
  project: Position,
) {
  spec winners = main_winners + picks

  require project < election.projects.size
  require every pick in picks { pick < election.projects.size }
  require election.can_fund(winners), follows_rule(election, winners, main_winners.size)

  decreases picks.size

  spec ahead = picks.filter(pick => ranks_above(election, pick, project))
  claim ahead == picks[..ahead.size]
  claim every at, pick in picks { ranks_above(election, pick, project) == (at < ahead.size) }

  if picks.last() is some(last) {
    earlier = picks[..picks.size - 1]
    picks_ahead_come_first(election, main_winners, earlier, project)

    // The last pick had room when the one before it was chosen, so it ranks below that one.
    if earlier.last() is some(previous) {
      before = main_winners + picks[..picks.size - 2]
      prove winners == before + [previous] + [last]
      prove is_first_choice(election, before, previous)
      prove has_room(election, before, last)
      if ranks_above(election, last, project) {
        ranking_is_transitive(election, previous, last, project)
      }
    }
  }
}

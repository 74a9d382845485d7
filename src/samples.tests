// Short ways for tests to write a vote.
import ./election { Ballot, Budget, Cost, LeftoverRule, Project, Vote }

// A ballot or a set of rivals is written as ids with spaces between them. The voters are v0, v1
// and so on.
pub fn vote_of(
  budget: Budget,
  projects: [(Str, Cost)],
  ballots: [Str],
  rivals: [Str] = [],
  leftovers: LeftoverRule = :keep,
) -> Vote {
  Vote {
    budget,
    leftovers,
    projects: projects.map(((id, cost)) => Project { id, cost }),
    rivals: rivals.map(ids_in),
    ballots: List.filled_by(ballots.size, at => Ballot {
      voter: "v{at}",
      approves: ids_in(ballots[at]),
    }),
  }
}

fn ids_in(text: Str) -> List<Text> { text.words().map(word => "{word}") }

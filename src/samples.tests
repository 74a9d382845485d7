// Short ways for tests to write a vote.
import random
import ./election {
  Ballot, Budget, Cost, LeftoverRule, MaxSteps, Project, Raise, Ranking, StepPercent, Vote,
}

// A ballot or a set of rivals is written as ids with spaces between them. The voters are v0, v1
// and so on.
pub fn vote_of(
  budget: Budget,
  projects: [(Str, Cost)],
  ballots: [Str],
  rivals: [Str] = [],
  leftovers: LeftoverRule = :keep,
  ranking: Ranking = :top_contribution,
) -> Vote {
  Vote {
    budget,
    leftovers,
    ranking,
    projects: projects.map(((id, cost)) => Project { id, cost }),
    rivals: rivals.map(ids_in),
    ballots: List.filled_by(ballots.size, at => Ballot {
      voter: "v{at}",
      approves: ids_in(ballots[at]),
    }),
  }
}

pub fn raised(vote: Vote, step_percent: StepPercent, max_steps: MaxSteps) -> Vote {
  Vote { ..vote, raise: Raise { step_percent, max_steps } }
}

fn ids_in(text: Str) -> List<Text> { text.words().map(word => "{word}") }

// A small vote, which has many ties and empty purses. Its seed picks the details.
pub fn random_vote(seed: u64, ranking: Ranking, has_raise: Bool = false) -> Vote {
  var rng = random.new(seed)
  dearest = if rng.below(2) == 0 { 6 } else { 40 }
  projects =
    List.filled_by(rng.below(8), at => Project { id: "p{at}", cost: 1 + rng.below(dearest) })
  ids = projects.map(project => project.id)

  vote = Vote {
    budget: rng.below(dearest * 4),
    leftovers: LeftoverRule.all[rng.below(3)],
    ranking,
    projects,
    rivals: List.filled_by(rng.below(3), _ => ids.filter(_ => rng.below(3) == 0)),
    ballots: List.filled_by(1 + rng.below(7), at => Ballot {
      voter: "v{at}",
      approves: ids.filter(_ => rng.below(2) == 0),
    }),
  }

  if has_raise { raised(vote, 1 + rng.below(100), 1 + rng.below(6)) } else { vote }
}

// Short ways for tests to write a vote.
import random
import ./election {
  Ballot, Budget, CastAt, Cost, LeftoverRule, MaxSteps, Project, Raise, Ranking, StepPercent, Vote,
}

// A ballot or a set of rivals is written as ids with spaces between them. The voters are v0, v1
// and so on.
pub fn vote_of(
  budget: Budget,
  projects: [(Str, Cost)],
  ballots: [Str],
  rivals: [Str] = [],
  leftovers: LeftoverRule = :keep,
  ranking: Ranking = :top_contribution,
) -> Vote {
  Vote {
    budget,
    leftovers,
    ranking,
    projects: projects.map(((id, cost)) => Project { id, cost }),
    rivals: rivals.map(ids_in),
    ballots: List.filled_by(ballots.size, at => Ballot {
      voter: "v{at}",
      approves: ids_in(ballots[at]),
    }),
  }
}

pub fn raised(vote: Vote, step_percent: StepPercent, max_steps: MaxSteps) -> Vote {
  Vote { ..vote, raise: Raise { step_percent, max_steps } }
}

fn ids_in(text: Str) -> List<Text> { text.words().map(word => "{word}") }

// A small vote, which has many ties and empty purses. Its seed picks the details.
pub fn random_vote(seed: u64, ranking: Ranking, has_raise: Bool = false) -> Vote {
  var rng = random.new(seed)
  dearest = if rng.below(2) == 0 { 6 } else { 40 }
  projects =
    List.filled_by(rng.below(8), at => Project { id: "p{at}", cost: 1 + rng.below(dearest) })
  ids = projects.map(project => project.id)

  vote = Vote {
    budget: rng.below(dearest * 4),
    leftovers: LeftoverRule.all[rng.below(3)],
    ranking,
    projects,
    rivals: List.filled_by(rng.below(3), _ => ids.filter(_ => rng.below(3) == 0)),
    ballots: List.filled_by(1 + rng.below(7), at => Ballot {
      voter: "v{at}",
      approves: ids.filter(_ => rng.below(2) == 0),
    }),
  }

  if has_raise { raised(vote, 1 + rng.below(100), 1 + rng.below(6)) } else { vote }
}

// A vote on projects a and b, in which each ballot is a voter, a time and approvals.
pub fn timed_vote(ballots: [(Str, CastAt?, Str)]) -> Vote {
  Vote {
    ..vote_of(9, [("a", 1), ("b", 1)], []),
    ballots: ballots.map(((voter, cast_at, ids)) => Ballot {
      voter,
      cast_at,
      approves: ids_in(ids),
    }),
  }
}

// Gives each voter up to three earlier ballots, which may tie with each other, and shuffles them
// in.
pub fn with_earlier_ballots(vote: Vote, seed: u64) -> Vote {
  var rng = random.new(~seed), ballots = List<Ballot>()
  ids = vote.projects.map(project => project.id)
  for ballot in vote.ballots {
    latest = 1 + rng.below(5)
    earlier = List.filled_by(rng.below(4), _ => Ballot {
      voter: ballot.voter,
      cast_at: rng.below(latest),
      approves: ids.filter(_ => rng.below(2) == 0),
    })

    has_time = not earlier.is_empty() or rng.below(2) == 0
    ballots.push(if has_time { Ballot { ..ballot, cast_at: latest } } else { ballot })
    ballots.append(earlier)
  }

  rng.shuffle(edit ballots)
  Vote { ..vote, ballots }
}

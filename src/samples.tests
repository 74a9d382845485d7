// Short ways for tests to write a vote.
import json
import random
import ./vote {
  Ballot, Budget, CastAt, Cost, LeftoverRule, MaxSteps, Project, Raise, Ranking, StepPercent, Vote,
}

// A ballot or a set of rivals is written as ids with spaces between them. The voters are v0, v1
// and so on.
pub fn vote_of(
  budget: Budget,
  projects: [(Str, Cost)],
  ballots: [Str],
  rivals: [Str] = [],
  leftovers: LeftoverRule = :keep,
  ranking: Ranking = :top_contribution,
) -> Vote {
  Vote {
    budget,
    leftovers,
    ranking,
    projects: projects.map(((id, cost)) => Project { id, cost }),
    rivals: rivals.map(ids_in),
    ballots: List.filled_by(ballots.size, at => Ballot {
      voter: "v{at}",
      approves: ids_in(ballots[at]),
    }),
  }
}

pub fn raised(vote: Vote, step_percent: StepPercent, max_steps: MaxSteps) -> Vote {
  Vote { ..vote, raise: Raise { step_percent, max_steps } }
}

fn ids_in(text: Str) -> List<Text> { text.words().map(word => "{word}") }

// A small vote, which has many ties and empty purses. Its seed picks the details.
pub fn random_vote(seed: u64, ranking: Ranking, has_raise: Bool = false) -> Vote {
  var rng = random.new(seed)
  dearest = if rng.below(2) == 0 { 6 } else { 40 }
  projects =
    List.filled_by(rng.below(8), at => Project { id: "p{at}", cost: 1 + rng.below(dearest) })
  ids = projects.map(project => project.id)

  vote = Vote {
    budget: rng.below(dearest * 4),
    leftovers: LeftoverRule.all[rng.below(3)],
    ranking,
    projects,
    rivals: List.filled_by(rng.below(3), _ => ids.filter(_ => rng.below(3) == 0)),
    ballots: List.filled_by(1 + rng.below(7), at => Ballot {
      voter: "v{at}",
      approves: ids.filter(_ => rng.below(2) == 0),
    }),
  }

  if has_raise { raised(vote, 1 + rng.below(100), 1 + rng.below(6)) } else { vote }
}

// A vote for each seed, which is its place in the list. A test that calls this runs once for each
// ranking, both with and without a raise unless they're `all_raised`.
pub fn random_votes(seeds: Size, all_raised: Bool = false) -> List<Vote> {
  ranking = each(Ranking.all)
  has_raise = all_raised or each(false, true)
  List.filled_by(seeds, seed => random_vote(u64(seed), ranking, has_raise))
}

// Each ballot is a voter, a time and approvals. Unless other terms are given, the vote is on
// projects a and b.
pub fn vote_by(
  ballots: [(Str, CastAt?, Str)],
  terms: Vote = vote_of(9, [("a", 1), ("b", 1)], []),
) -> Vote {
  Vote {
    ..terms,
    ballots: ballots.map(((voter, cast_at, ids)) => Ballot {
      voter,
      cast_at,
      approves: ids_in(ids),
    }),
  }
}

// Writes a vote's file, with its terms on line 1 and each ballot on a line of its own. A ranking or
// a raise is written only through `more`, whose members go in as they are, right or wrong.
pub fn json_of(vote: Vote, more: [(Str, Str)] = []) -> Text {
  var members: List<(Str, Text)> = [
    ("budget", "{vote.budget}"),
    ("leftovers", json.quote(vote.leftovers.name)),
    ("projects", "[{vote.projects.map(project_json).join(", ")}]"),
  ]
  if not vote.rivals.is_empty() { members.push(("rivals", json.encode(vote.rivals))) }
  for (name, value) in more { members.push((name, value)) }
  members.push(("ballots", "[\n{vote.ballots.map(ballot_json).join(",\n")}]"))
  object_json(members)
}

fn project_json(project: Project) -> Text {
  var members: List<(Str, Text)> = [("id", json.quote(project.id)), ("cost", "{project.cost}")]
  if project.name is some(name) { members.push(("name", json.quote(name))) }
  object_json(members)
}

fn ballot_json(ballot: Ballot) -> Text {
  var members: List<(Str, Text)> = [
    ("voter", json.quote(ballot.voter)),
    ("approves", json.encode(ballot.approves)),
  ]
  if ballot.cast_at is some(time) { members.push(("cast_at", "{time}")) }
  object_json(members)
}

fn object_json(members: [(Str, Text)]) -> Text {
  "\{{members.map(((name, value)) => "{json.quote(name)}: {value}").join(", ")}}"
}

// Gives each voter up to three earlier ballots, which may tie with each other, and shuffles them
// in.
pub fn with_earlier_ballots(vote: Vote, seed: u64) -> Vote {
  var rng = random.new(~seed), ballots = List<Ballot>()
  ids = vote.projects.map(project => project.id)
  for ballot in vote.ballots {
    latest = 1 + rng.below(5)
    earlier = List.filled_by(rng.below(4), _ => Ballot {
      voter: ballot.voter,
      cast_at: rng.below(latest),
      approves: ids.filter(_ => rng.below(2) == 0),
    })

    has_time = not earlier.is_empty() or rng.below(2) == 0
    ballots.push(if has_time { Ballot { ..ballot, cast_at: latest } } else { ballot })
    ballots.append(earlier)
  }

  rng.shuffle(edit ballots)
  Vote { ..vote, ballots }
}

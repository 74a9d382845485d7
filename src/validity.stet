// Which votes can be counted, and the checks that refuse the others.
import ./problem { Problem }
import ./vote { Ballot, Position, Project, Vote }
import ./voters { Roll, has_no_tie, have_ids_and_times }

// There's a ballot, no project is there twice, it's clear whose each ballot is and which is their
// latest, and every id that's named belongs to a project, even on a ballot that was replaced.
pub spec fn is_valid(vote: Vote) -> Bool {
  vote.ballots.size > 0
    and has_distinct_ids(vote.projects)
    and have_ids_and_times(vote.ballots)
    and has_no_tie(vote.ballots)
    and (every ids in vote.rivals { are_known(ids, vote.projects) })
    and (every ballot in vote.ballots { are_known(ballot.approves, vote.projects) })
}

spec fn has_distinct_ids(projects: [Project]) -> Bool {
  every j in 0..projects.size {
    every i in 0..j { projects[i].id != projects[j].id }
  }
}

pub spec fn are_known(ids: [Text], projects: [Project]) -> Bool {
  every id in ids { projects.any(project => project.id == id) }
}

pub spec fn is_index(index: Map<Text, Position>, projects: [Project]) -> Bool {
  (every id, at in index { at < projects.size and projects[at].id == id })
    and (every at, project in projects { index.get(project.id) == at })
}

pub fn index_by_id(projects: [Project]) -> Map<Text, Position> fails Problem {
  claim succeeds == has_distinct_ids(projects)
  claim if succeeds { is_index(result, projects) }

  var index = Map<Text, Position>()
  for position, project in projects {
    invariant is_index(index, projects[..position])

    if index.has(project.id) { fail :repeated_project(project.id) }
    index[project.id] = position
  }

  index
}

pub fn check_rivals(rivals: [List<Text>], index: Map<Text, Position>) fails Problem {
  claim succeeds == every ids in rivals { ids.all(id => index.has(id)) }

  for ids in rivals {
    for id in ids {
      if not index.has(id) { fail :unknown_rival(id) }
    }
  }
}

// Refuses the first mistake in the list, and otherwise returns a roll of all the ballots.
pub fn check_and_enroll(ballots: [Ballot], index: Map<Text, Position>) -> Roll fails Problem {
  claim succeeds
    == (ballots.size > 0
      and have_ids_and_times(ballots)
      and every ballot in ballots { ballot.approves.all(id => index.has(id)) })
  claim if succeeds { result.is_of(ballots) }

  if ballots.is_empty() { fail :no_ballots }

  var roll = Roll.new()
  for at, ballot in ballots {
    roll.enroll(ballots, at)
    for id in ballot.approves {
      if not index.has(id) { fail :unknown_approval(ballot.voter, id) }
    }
  }

  roll
}

// What the organizers supply, and the checked, anonymous form of it that gets counted.
import json { Json }

// Budgets and costs are whole numbers of one unit, such as New Taiwan dollars.
pub type Budget = Int where it >= 0
pub type Cost = Int where it >= 1

// A project's position in the vote's list of projects.
pub type Position = Size

// Ballots and rival sets refer to a project by its id. The name is only for people to read.
pub data Project { id: Text, name: Text? = none, cost: Cost }

// `approves` has the ids of projects, in any order.
pub data Ballot { voter: Text, approves: List<Text> }

// What to do with the money that the main rounds leave.
pub type LeftoverRule =
  | keep           // Leave it unspent.
  | most_approved  // Fund the projects that still fit, starting with the most approved.
  | best_value     // The same, starting with the most approvals for each unit of cost.

pub data Vote {
  budget: Budget,
  leftovers: LeftoverRule,
  projects: List<Project>,
  rivals: List<List<Text>> = [],  // Each set has the ids of projects that need the same site.
  ballots: List<Ballot>,
}

pub Vote is Json

// Why a vote can't be counted.
pub type Problem =
  | no_ballots
  | repeated_project(id: Text)
  | repeated_voter(voter: Text)
  | unknown_rival(id: Text)
  | unknown_approval(voter: Text, id: Text)

pub Problem is Shown {
  fn text(self) -> Text {
    match self {
      :no_ballots => "there are no ballots to share the budget among"
      :repeated_project(id) => "two projects have the id {json.quote(id)}"
      :repeated_voter(voter) => "voter {json.quote(voter)} has more than one ballot"
      :unknown_rival(id) => "a set of rivals has {json.quote(id)}, which isn't a project"
      :unknown_approval(voter, id) =>
        "voter {json.quote(voter)} approves {json.quote(id)}, which isn't a project"
    }
  }
}

// A vote that can be counted. Its ballots are sorted and have no voters' names, so nothing that's
// worked out from it can depend on who cast them, or in what order.
pub type Election {
  pub readonly budget: Budget,
  pub readonly leftovers: LeftoverRule,
  pub readonly projects: List<Project>,
  pub readonly rivals: List<List<Position>>,
  pub readonly ballots: List<List<Position>>,
  index: Map<Text, Position>,
  // For each project, where its ballots are in `ballots`.
  pub readonly supporters: List<List<Size>>,
}

pub fn Election.new(vote: Vote) -> Election fails Problem {
  index = index_by_id(vote.projects)
  check_rivals(vote.rivals, index)
  check_ballots(vote.ballots, index)
  ballots = vote.ballots.map(ballot => positions_of(ballot.approves, index)).sorted()

  Election {
    budget: vote.budget,
    leftovers: vote.leftovers,
    projects: vote.projects,
    rivals: vote.rivals.map(ids => positions_of(ids, index)),
    supporters: supporters_by_project(ballots, vote.projects.size),
    ballots,
    index,
  }
}

pub fn Election.positions(self) -> List<Position> {
  List.filled_by(@projects.size, project => Position(project))
}

pub fn Election.cost(self, project: Position) -> Cost { @projects[project].cost }
pub fn Election.approvals(self, project: Position) -> Size { @supporters[project].size }

pub fn Election.are_rivals(self, a: Position, b: Position) -> Bool {
  a != b and @rivals.any(rivals => rivals.has(a) and rivals.has(b))
}

// Breaks a tie by more approvals, then by lower cost, and then by the order of the list.
pub fn Election.wins_tie(self, a: Position, b: Position) -> Bool {
  if @approvals(a) != @approvals(b) { return @approvals(a) > @approvals(b) }
  if @cost(a) != @cost(b) { return @cost(a) < @cost(b) }
  a < b
}

// Returns the ballot that approves just these projects, or none if nobody cast it.
pub fn Election.find_ballot(self, approves: [Text]) -> List<Position>? {
  if not approves.all(id => @index.has(id)) { return none }
  ballot = positions_of(approves, @index)
  if @ballots.get(@ballots.partition_point(other => other < ballot)) != ballot { return none }
  ballot
}

fn index_by_id(projects: [Project]) -> Map<Text, Position> fails Problem {
  var index = Map<Text, Position>()
  for position, project in projects {
    if index.has(project.id) { fail :repeated_project(project.id) }
    index[project.id] = position
  }

  index
}

fn check_rivals(rivals: [List<Text>], index: Map<Text, Position>) fails Problem {
  for ids in rivals {
    for id in ids {
      if not index.has(id) { fail :unknown_rival(id) }
    }
  }
}

fn check_ballots(ballots: [Ballot], index: Map<Text, Position>) fails Problem {
  if ballots.is_empty() { fail :no_ballots }

  var voters = Set<Text>()
  for ballot in ballots {
    if voters.has(ballot.voter) { fail :repeated_voter(ballot.voter) }
    voters.add(ballot.voter)
    for id in ballot.approves {
      if not index.has(id) { fail :unknown_approval(ballot.voter, id) }
    }
  }
}

// Returns the positions in ascending order, each once.
fn positions_of(ids: [Text], index: Map<Text, Position>) -> List<Position> {
  var positions = ids.map(id => index.get(id) else panic("the ids have been checked"))
  positions.sort()
  positions.dedup()
  positions
}

fn supporters_by_project(ballots: [List<Position>], projects: Size) -> List<List<Size>> {
  var supporters = List.filled(projects, List<Size>())
  for voter, ballot in ballots {
    for project in ballot { supporters[project].push(voter) }
  }

  supporters
}

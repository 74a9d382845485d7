// The checked, anonymous form of a vote, which is what gets counted.
part lemmas/election

import big { Nat }
import ./amount { natural }
import ./problem { Problem }
import ./validity { are_known, check_and_enroll, check_rivals, index_by_id, is_index, is_valid }
import ./vote {
  Ballot, Budget, CastAt, Cost, LeftoverRule, Position, Project, Raise, Ranking, Vote,
}
import ./voters { are_standing_places, has_no_tie, is_replaced, standing, voter_key }

// The positions of the projects that these ids name, in ascending order.
pub spec fn named(ids: [Text], projects: [Project]) -> List<Position> {
  require projects.size <= Size.max_items()
  claim result.size <= projects.size
  claim every at in result { 0 <= at < projects.size and ids.has(projects[at].id) }
  claim every at, project in projects {
    if ids.has(project.id) { result.has(at) }
  }

  claim is_ascending(result)

  last = projects.last() else return []
  earlier = named(ids, projects[..projects.size - 1])
  if ids.has(last.id) { earlier + [projects.size - 1] } else { earlier }
}

// The positions of the ballots, or the sets of rivals, that have a project, in ascending order.
pub spec fn lists_with(project: Int, lists: [[Int]]) -> [Int] {
  claim every at in result { 0 <= at < lists.size and lists[at].has(project) }
  claim every at, list in lists {
    if list.has(project) { result.has(at) }
  }

  claim is_ascending(result)
  claim result.size == lists.count(list => list.has(project))

  last = lists.last() else return []
  earlier = lists_with(project, lists[..lists.size - 1])
  if last.has(project) { earlier + [lists.size - 1] } else { earlier }
}

pub spec fn is_ascending(numbers: [Int]) -> Bool {
  every j in 0..numbers.size {
    every i in 0..j { numbers[i] < numbers[j] }
  }
}

// A vote that can be counted, with just the ballots that stand. They're sorted and have no names or
// times, so nothing that's worked out from it can depend on who cast them, when or in what order.
pub type Election {
  pub readonly budget: Budget,
  pub readonly leftovers: LeftoverRule,
  pub readonly ranking: Ranking,
  pub readonly raise: Raise?,
  pub readonly projects: List<Project>,
  pub readonly rivals: List<List<Position>>,
  pub readonly ballots: List<List<Position>>,
  index: Map<Text, Position>,
  // For each project, where its ballots are in `ballots`.
  pub readonly supporters: List<List<Size>>,
  // For each project, where the sets that have it are in `rivals`.
  sites: List<List<Size>>,
}
  claim @ballots.size > 0 and is_index(@index, @projects)
  claim @ballots.sorted((a, b) => a < b)
  claim @supporters.size == @projects.size
  claim every project, voters in @supporters { voters == lists_with(project, @ballots) }
  claim @sites.size == @projects.size
  claim every project, sites in @sites { sites == lists_with(project, @rivals) }

pub fn Election.new(vote: Vote) -> Election fails Problem {
  claim succeeds == is_valid(vote)
  claim if succeeds { result.stands_for(vote) }
  claim if succeeds { identical(result.index, index_by_id(vote.projects)) }

  index = index_by_id(vote.projects)
  check_rivals(vote.rivals, index)
  roll = check_and_enroll(vote.ballots, index)
  places = roll.places_that_stand(vote.ballots)
  ballots = anonymous_ballots(vote, places, index)
  rivals = rival_sets(vote, index)

  Election {
    budget: vote.budget,
    leftovers: vote.leftovers,
    ranking: vote.ranking,
    raise: vote.raise,
    projects: vote.projects,
    supporters: lists_by_project(ballots, vote.projects.size),
    sites: lists_by_project(rivals, vote.projects.size),
    rivals,
    ballots,
    index,
  }
}

// The election has the vote's terms, and each of its standing ballots once.
pub spec fn Election.stands_for(self, vote: Vote) -> Bool {
  @budget == vote.budget
    and @leftovers == vote.leftovers
    and @ranking == vote.ranking
    and @raise == vote.raise
    and @projects == vote.projects
    and @rivals == vote.rivals.map(ids => named(ids, vote.projects))
    and are_ballots_of(@ballots, vote)
}

pub spec fn are_ballots_of(ballots: [List<Position>], vote: Vote) -> Bool {
  is_permutation(
    ballots,
    standing(vote.ballots).map(ballot => named(ballot.approves, vote.projects)),
  )
}

spec fn have_same_terms(a: Vote, b: Vote) -> Bool {
  a.budget == b.budget
    and a.leftovers == b.leftovers
    and a.ranking == b.ranking
    and a.raise == b.raise
    and a.projects == b.projects
    and a.rivals == b.rivals
}

// The two votes differ only in the order of their ballots.
pub spec fn is_shuffle(a: Vote, b: Vote) -> Bool {
  have_same_terms(a, b) and is_permutation(a.ballots, b.ballots)
}

// The two votes differ only in that `without` lacks the ballot at this place.
pub spec fn lacks_ballot(without: Vote, vote: Vote, at: Size) -> Bool {
  have_same_terms(vote, without)
    and at < vote.ballots.size
    and without.ballots == vote.ballots[..at] + vote.ballots[at + 1..]
}

// The two votes have the same terms and the same approvals on the ballots that stand, whoever cast
// them, whenever and in whatever order.
pub spec fn differ_only_in_voters(a: Vote, b: Vote) -> Bool {
  have_same_terms(a, b)
    and is_permutation(
      standing(a.ballots).map(ballot => named(ballot.approves, a.projects)),
      standing(b.ballots).map(ballot => named(ballot.approves, b.projects)),
    )
}

pub fn Election.positions(self) -> List<Position> {
  claim result == range_list(0, @projects.size)

  List.filled_by(@projects.size, project => Position(project))
}

pub fn Election.cost(self, project: Position) -> Cost { @projects[project].cost }
pub fn Election.approvals(self, project: Position) -> Size { @supporters[project].size }

// What a project's top contribution is divided by, to rank it in the main rounds.
pub fn Election.divisor(self, project: Position) -> Cost {
  match @ranking {
    :top_contribution => 1
    :per_cost => @cost(project)
  }
}

pub spec fn Election.are_rivals(self, a: Position, b: Position) -> Bool {
  a != b and @rivals.any(rivals => rivals.has(a) and rivals.has(b))
}

// A count asks this of every project and every winner, so it looks only at their own sites.
pub fn Election.share_a_site(self, a: Position, b: Position) -> Bool {
  claim result == @are_rivals(a, b)

  a != b and @sites[a].any(site => @sites[b].has(site))
}

// A project is in the running until it or a rival of it is among the winners.
pub spec fn Election.is_running(self, winners: [Position], project: Position) -> Bool {
  project < @projects.size
    and every winner in winners { winner != project and not @are_rivals(project, winner) }
}

pub spec fn Election.total_cost(self, winners: [Position]) -> Int {
  winners.sum(winner => if winner < @projects.size { @projects[winner].cost } else { 0 })
}

// It's negative if these winners cost more than the budget.
pub spec fn Election.budget_left(self, winners: [Position]) -> Int {
  @budget - @total_cost(winners)
}

// What these projects cost together, which may be more than an Int holds.
pub fn Election.spending(self, winners: [Position]) -> Nat {
  claim result.value() == @total_cost(winners)

  var total = Nat.zero()
  for winner in winners { total = total.add(natural(@cost(winner))) }

  total
}

// These projects can all be funded: they fit the budget, somebody approved each of them, and none
// is there twice or with a rival.
pub spec fn Election.can_fund(self, winners: [Position]) -> Bool {
  @total_cost(winners) <= @budget
    and (every winner in winners { winner < @projects.size and @supporters[winner].size > 0 })
    and every j in 0..winners.size {
      every i in 0..j {
        winners[i] != winners[j] and not @are_rivals(winners[j], winners[i])
      }
    }
}

// Other claims rely on `are_rivals`, so this ties it to what the organizers wrote.
pub proof fn rivals_are_as_listed(vote: Vote, election: Election, a: Position, b: Position) {
  require election.stands_for(vote), a < vote.projects.size, b < vote.projects.size, a != b
  claim election.are_rivals(a, b)
    == vote.rivals.any(ids => ids.has(vote.projects[a].id) and ids.has(vote.projects[b].id))
}

// If my ballot is later than all of my others, it's counted, and they aren't.
pub proof fn my_latest_ballot_counts(vote: Vote, election: Election, mine: Ballot, time: CastAt) {
  require is_valid(vote), election.stands_for(vote), vote.ballots.has(mine), mine.cast_at == time
  require every other in vote.ballots {
    if voter_key(other.voter) == voter_key(mine.voter) and other != mine {
      other.cast_at is some(earlier) and earlier < time
    }
  }

  claim election.was_cast(mine.approves)
  claim every ballot in standing(vote.ballots) {
    if voter_key(ballot.voter) == voter_key(mine.voter) { ballot == mine }
  }

  prove standing(vote.ballots).has(mine)
}

// Breaks a tie by more approvals, then by lower cost, and then by the order of the list.
pub fn Election.wins_tie(self, a: Position, b: Position) -> Bool {
  if @approvals(a) != @approvals(b) { return @approvals(a) > @approvals(b) }
  if @cost(a) != @cost(b) { return @cost(a) < @cost(b) }
  a < b
}

// A ballot that stands approves just these projects.
pub spec fn Election.was_cast(self, approves: [Text]) -> Bool {
  are_known(approves, @projects) and @ballots.has(named(approves, @projects))
}

// Returns the ballot that approves just these projects, or none if no such ballot stands.
pub fn Election.find_ballot(self, approves: [Text]) -> List<Position>? {
  claim (result is not none) == @was_cast(approves)
  claim if result is some(ballot) {
    ballot == named(approves, @projects) and @ballots.has(ballot)
  }

  if not approves.all(id => @index.has(id)) { return none }
  ballot = positions_of(approves, @index)
  proof positions_are_named(ballot, approves, @index, @projects)
  prove @ballots.is_partitioned(other => other < ballot)
  if @ballots.get(@ballots.partition_point(other => other < ballot)) != ballot { return none }
  ballot
}

fn rival_sets(vote: Vote, index: Map<Text, Position>) -> List<List<Position>> {
  proved require is_index(index, vote.projects)
  claim result == vote.rivals.map(ids => named(ids, vote.projects))
  claim every set in result { is_ascending(set) }

  rivals = vote.rivals.map(ids => positions_of(ids, index))
  prove every at, ids in vote.rivals { rivals[at] == named(ids, vote.projects) } by {
    positions_are_named(rivals[at], ids, index, vote.projects)
  }

  rivals
}

fn anonymous_ballots(
  vote: Vote,
  places: [Size],
  index: Map<Text, Position>,
) -> List<List<Position>> {
  proved require is_index(index, vote.projects), are_standing_places(places, vote.ballots)
  claim are_ballots_of(result, vote) and result.size == places.size
  claim result.sorted((a, b) => a < b)
  claim every ballot in result { is_ascending(ballot) }

  var ballots = places.map(at => positions_of(vote.ballots[at].approves, index))
  prove every at, ballot in standing(vote.ballots) {
    ballots[at] == named(ballot.approves, vote.projects)
  } by {
    positions_are_named(ballots[at], ballot.approves, index, vote.projects)
  }

  prove ballots == standing(vote.ballots).map(ballot => named(ballot.approves, vote.projects))
  ballots.sort()
  ballots
}

// Returns the positions in ascending order, each once.
fn positions_of(ids: [Text], index: Map<Text, Position>) -> List<Position> {
  claim is_ascending(result)
  claim every at in result { ids.any(id => index.get(id) == at) }
  claim every id in ids { index.get(id) is some(at) and result.has(at) }

  var positions = ids.map(id => index.get(id) else panic("the ids have been checked"))
  positions.sort()
  positions.dedup()
  positions
}

// For each project, returns the positions of the ballots, or the sets of rivals, that have it.
fn lists_by_project(lists: [List<Position>], projects: Size) -> List<List<Size>> {
  proved require every list in lists { is_ascending(list) }
  claim result.size == projects
  claim every project, found in result { found == lists_with(project, lists) }

  var by_project = List.filled(projects, List<Size>())
  for number, list in lists {
    // The answer is complete for the lists so far.
    invariant every project, found in by_project { found == lists_with(project, lists[..number]) }

    spec before = by_project
    for at, project in list {
      invariant every other, found in by_project {
        found == if list[..at].has(other) { before[other] + [number] } else { before[other] }
      }

      by_project[project].push(number)
    }
  }

  by_project
}

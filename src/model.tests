// A slow, plain count, written from SPEC.md and NOTES.md. It shares only the input's types with the
// library, and keeps every purse as a fraction of its own.
import ./vote { Ballot, Project, Raise, Vote }

pub data Ratio { over: Int, under: Int }

pub fn ratio(over: Int, under: Int = 1) -> Ratio {
  common = over.gcd(under)
  Ratio { over: over / common, under: under / common }
}

fn Ratio.plus(self, other: Ratio) -> Ratio {
  ratio(@over * other.under + other.over * @under, @under * other.under)
}

pub fn Ratio.times(self, other: Ratio) -> Ratio { ratio(@over * other.over, @under * other.under) }
pub fn Ratio.minus(self, other: Ratio) -> Ratio { @plus(ratio(-other.over, other.under)) }
fn Ratio.is_below(self, other: Ratio) -> Bool { @minus(other).over < 0 }

fn Ratio.at_most(self, limit: Ratio) -> Ratio {
  if @is_below(limit) { self } else { limit }
}

pub fn Ratio.text(self) -> Text {
  if @under == 1 { "{@over}" } else { "{@over}/{@under}" }
}

pub fn total(amounts: [Ratio]) -> Ratio {
  var sum = ratio(0)
  for amount in amounts { sum = sum.plus(amount) }
  sum
}

pub data Voter { approves: List<Text>, purse: Ratio, paid: List<(Text, Ratio)> = [] }

pub data Model {
  voters: List<Voter>,
  winners: List<Project> = [],
  tops: List<Ratio> = [],
  left_at_turn: Map<Text, Int> = Map(),  // What the leftovers had when they came to each project.
  open_at_turn: Set<Text> = Set(),       // The projects that were still in the running then.
  percent: Int,
  purse: Ratio,                     // What each voter started with.
  steps: List<List<Project>> = [],  // The winners of each step that the raising had to look at.
  stopped: Text = "",
}

fn main_rounds(vote: Vote, queue: [Project], percent: Int) -> Model {
  start = ratio(vote.budget, vote.ballots.size)
  purse = start.plus(start.times(ratio(percent, 100)))
  var model = Model {
    voters: vote.ballots.map(ballot => Voter { approves: ballot.approves, purse }),
    percent,
    purse,
  }

  while model.next_round(vote, queue) is some((project, top)) {
    for edit voter in model.voters {
      if not voter.approves.has(project.id) { continue }
      paid = voter.purse.at_most(top)
      voter.paid.push((project.id, paid))
      voter.purse = voter.purse.minus(paid)
    }

    model.winners.push(project)
    model.tops.push(top)
  }

  model
}

// Counts every step that the vote allows, and only then looks for the one that stands.
fn standing_step(vote: Vote, queue: [Project], raise: Raise) -> Model {
  counts =
    List.filled_by(raise.max_steps + 1, step => main_rounds(vote, queue, step * raise.step_percent))
  steps = counts.map(model => model.winners)
  for step, model in counts {
    if not vote.projects.any(project => model.has_room(vote, project)) {
      return Model { ..model, steps: steps[..step + 1], stopped: "nothing_fits" }
    }

    if step < raise.max_steps and counts[step + 1].left(vote) < 0 {
      return Model { ..model, steps: steps[..step + 2], stopped: "over_budget" }
    }
  }

  Model { ..counts[raise.max_steps], steps, stopped: "max_steps" }
}

// Keeps each ballot that's later than all of its voter's others. It's none if that leaves a voter
// with no ballot. Ids have to be spelled alike here.
pub fn weeded(vote: Vote) -> Vote? {
  var kept = List<Ballot>()
  for at, ballot in vote.ballots {
    others = vote.ballots[..at] + vote.ballots[at + 1..]
    if others.all(other => other.voter != ballot.voter or is_later(ballot, other)) {
      kept.push(ballot)
    }
  }

  if not vote.ballots.all(ballot => kept.any(own => own.voter == ballot.voter)) { return none }
  Vote { ..vote, ballots: kept }
}

fn is_later(a: Ballot, b: Ballot) -> Bool {
  a.cast_at is some(late) and b.cast_at is some(early) and late > early
}

pub fn model_count(received: Vote) -> Model {
  vote = weeded(received) else panic("each voter has a latest ballot")

  // Both sorts are stable, and a later project has to be strictly better, so this settles ties.
  queue = vote.projects.sorted_by(project => (-approvals(vote, project), project.cost))
  var model = if vote.raise is some(raise) {
    standing_step(vote, queue, raise)
  } else {
    main_rounds(vote, queue, 0)
  }

  leftover_queue = match vote.leftovers {
    :keep => List<Project>()
    :most_approved => queue
    :best_value => queue.sorted_by(project => -F64(approvals(vote, project)) / F64(project.cost))
  }

  for project in leftover_queue {
    model.left_at_turn[project.id] = model.left(vote)
    if model.is_open(vote, project) { model.open_at_turn.add(project.id) }
    if model.has_room(vote, project) { model.winners.push(project) }
  }

  model
}

// The voter's part of all the purses' growth, which goes by what each has left.
pub fn Model.taken_back(self, vote: Vote, voter: Voter) -> Ratio {
  growth = @purse.times(ratio(@voters.size)).minus(ratio(vote.budget))
  pool = total(@voters.map(other => other.purse))
  if pool.over == 0 {
    ratio(0)
  } else {
    voter.purse.times(growth.times(ratio(pool.under, pool.over)))
  }
}

fn approvals(vote: Vote, project: Project) -> Int {
  vote.ballots.count(ballot => ballot.approves.has(project.id))
}

fn score(vote: Vote, project: Project, top: Ratio) -> Ratio {
  match vote.ranking {
    :top_contribution => top
    :per_cost => ratio(top.over, top.under * project.cost)
  }
}

fn Model.left(self, vote: Vote) -> Int { vote.budget - @winners.sum(winner => winner.cost) }

fn Model.has_room(self, vote: Vote, project: Project) -> Bool {
  project.cost <= @left(vote) and approvals(vote, project) > 0 and @is_open(vote, project)
}

fn Model.is_open(self, vote: Vote, project: Project) -> Bool {
  not @winners.has(project)
    and not vote.rivals.any(ids => ids.has(project.id) and @winners.any(w => ids.has(w.id)))
}

fn Model.next_round(self, vote: Vote, queue: [Project]) -> (Project, Ratio)? {
  var best: (Project, Ratio)? = none
  for project in queue {
    if not @is_open(vote, project) { continue }
    top = @smallest_top(project) else continue
    if best is some((leader, its_top))
        and not score(vote, project, top).is_below(score(vote, leader, its_top)) {
      continue
    }

    best = (project, top)
  }

  best
}

// Tries every group of supporters as the ones who pay the top contribution, while the others pay
// all that they have, and keeps the smallest top that collects the cost.
fn Model.smallest_top(self, project: Project) -> Ratio? {
  purses = @voters.filter(voter => voter.approves.has(project.id)).map(voter => voter.purse)
  var best: Ratio? = none
  for group in 1..(1 << purses.size) {
    var rest = ratio(project.cost), payers = 0
    for at, purse in purses {
      if (group >> at) % 2 == 1 { payers += 1 } else { rest = rest.minus(purse) }
    }

    top = ratio(rest.over, rest.under * payers)
    if total(purses.map(purse => purse.at_most(top))) == ratio(project.cost) {
      best = top.at_most(best else top)
    }
  }

  best
}

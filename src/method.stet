// What the main rounds have to do, in terms of just the ballots and the published ledger. Only
// claims use these definitions. Money is in the ledger's parts, and `done` is a number of rounds.
part lemmas/method

import ./election { Election, lists_with }
import ./rounds { Ledger }
import ./split { collected, equal_tops_agree, falls_short, is_price, paying_top }
import ./vote { Position }

// What's left in a ballot's purse. In each round whose project it approves, it pays the top
// contribution, or all that it has if that's less.
pub spec fn purse_after(ledger: Ledger, done: Int, ballot: [Int]) -> Int {
  require done <= ledger.rounds.size
  claim 0 <= result <= ledger.purse.value()

  if done <= 0 { return ledger.purse.value() }
  before = purse_after(ledger, done - 1, ballot)
  round = ledger.rounds[done - 1]
  if ballot.has(round.project) { before - min(before, round.top.value()) } else { before }
}

pub spec fn paid_in(ledger: Ledger, at: Int, ballot: [Int]) -> Int {
  require 0 <= at < ledger.rounds.size

  purse_after(ledger, at, ballot) - purse_after(ledger, at + 1, ballot)
}

// What's left in the purse of each supporter of a project.
pub spec fn holdings(election: Election, ledger: Ledger, done: Int, project: Int) -> [Int] {
  require done <= ledger.rounds.size

  lists_with(project, election.ballots)
    .map(voter => purse_after(ledger, done, election.ballots[voter]))
}

pub spec fn cost_in_parts(election: Election, ledger: Ledger, project: Int) -> Int {
  require 0 <= project < election.projects.size

  ledger.scale.value() * election.projects[project].cost
}

// How much all the purses have grown together, in hundredths of a unit.
pub spec fn whole_raise(election: Election, ledger: Ledger) -> Int {
  election.budget * ledger.percent
}

// The purses are equal, and together they hold exactly the budget plus the whole raise.
pub spec fn shares_budget(election: Election, ledger: Ledger) -> Bool {
  ledger.scale.value() > 0
    and 100 * ledger.purse.value() * election.ballots.size
      == ledger.scale.value() * (100 * election.budget + whole_raise(election, ledger))
}

// The ledger has all the main rounds that its purses lead to, and each of them is right.
pub spec fn is_count(election: Election, ledger: Ledger) -> Bool {
  shares_budget(election, ledger)
    and (every at in 0..ledger.rounds.size {
      is_paid_round(election, ledger, at) and is_best_round(election, ledger, at)
    })
    and is_finished(election, ledger)
}

pub spec fn is_running_after(
  election: Election,
  ledger: Ledger,
  done: Int,
  project: Position,
) -> Bool {
  require 0 <= done <= ledger.rounds.size

  election.is_running(ledger.rounds[..done].map(round => round.project), project)
}

// The round funds a project in the running, its supporters pay exactly what that costs, and
// `top_payers` of them pay the top contribution.
pub spec fn is_paid_round(election: Election, ledger: Ledger, at: Int) -> Bool {
  require 0 <= at < ledger.rounds.size

  round = ledger.rounds[at]
  held = holdings(election, ledger, at, round.project)
  is_running_after(election, ledger, at, round.project)
    and is_price(held, cost_in_parts(election, ledger, round.project), round.top.value(), 1)
    and round.top_payers == paying_top(held, round.top.value(), 1)
}

// Projects are ranked by their top contribution for each of this many units.
pub spec fn ranked_units(election: Election, project: Int) -> Int {
  require 0 <= project < election.projects.size
  claim result >= 1

  if election.ranking is :per_cost { election.projects[project].cost } else { 1 }
}

// No other project in the running could be paid for by the top contribution that would rank it
// level with the winner, unless that's just its price and the tie goes to the winner.
pub spec fn is_best_round(election: Election, ledger: Ledger, at: Int) -> Bool {
  require 0 <= at < ledger.rounds.size

  round = ledger.rounds[at]
  round.project < election.projects.size and every other in 0..election.projects.size {
    if other != round.project and is_running_after(election, ledger, at, other) {
      loses_to(election, ledger, at, other, round.project, round.top.value(), 1)
    }
  }
}

pub spec fn loses_to(
  election: Election,
  ledger: Ledger,
  done: Int,
  other: Int,
  winner: Int,
  top: Int,
  cut: Int,
) -> Bool {
  require done <= ledger.rounds.size
  require 0 <= other < election.projects.size, 0 <= winner < election.projects.size

  held = holdings(election, ledger, done, other)
  due = cost_in_parts(election, ledger, other)
  level_top = top * ranked_units(election, other)
  level_cut = cut * ranked_units(election, winner)
  falls_short(held, due, level_top, level_cut)
    or (is_price(held, due, level_top, level_cut) and is_preferred(election, winner, other))
}

// A tie goes to more approvals, then to lower cost, and then to the project that's listed first.
pub spec fn is_preferred(election: Election, a: Int, b: Int) -> Bool {
  require 0 <= a < election.projects.size, 0 <= b < election.projects.size

  lead = lists_with(a, election.ballots).size - lists_with(b, election.ballots).size
  saving = election.projects[b].cost - election.projects[a].cost
  lead > 0 or (lead == 0 and (saving > 0 or (saving == 0 and a < b)))
}

// After the last round, no project in the running can be paid for by its supporters.
pub spec fn is_finished(election: Election, ledger: Ledger) -> Bool {
  every project in 0..election.projects.size {
    if is_running_after(election, ledger, ledger.rounds.size, project) {
      is_unaffordable(election, ledger, project)
    }
  }
}

pub spec fn is_unaffordable(election: Election, ledger: Ledger, project: Int) -> Bool {
  require 0 <= project < election.projects.size

  holdings(election, ledger, ledger.rounds.size, project).sum()
    < cost_in_parts(election, ledger, project)
}

// Over all the ballots, a round takes exactly its project's cost, and takes it only from
// supporters.
pub proof fn round_is_paid_whole(election: Election, ledger: Ledger, at: Int) {
  require 0 <= at < ledger.rounds.size, is_paid_round(election, ledger, at)

  spec project = ledger.rounds[at].project
  claim election.ballots.sum(ballot => paid_in(ledger, at, ballot))
    == cost_in_parts(election, ledger, project)
  claim every ballot in election.ballots { paid_in(ledger, at, ballot) == 0 or ballot.has(project) }

  only_supporters_pay(election.ballots, ledger, at)
}

// `top_payers` is the number of voters whom the round charged its top contribution. Each of its
// other supporters paid less, and has nothing left.
pub proof fn top_payers_paid_the_top(election: Election, ledger: Ledger, at: Int) {
  require 0 <= at < ledger.rounds.size, is_paid_round(election, ledger, at)

  spec round = ledger.rounds[at]
  spec supporters = lists_with(round.project, election.ballots)
  claim round.top_payers
    == supporters.count(voter => paid_in(ledger, at, election.ballots[voter]) == round.top.value())
  claim every ballot in election.ballots {
    if ballot.has(round.project) and paid_in(ledger, at, ballot) != round.top.value() {
      paid_in(ledger, at, ballot) < round.top.value() and purse_after(ledger, at + 1, ballot) == 0
    }
  }
}

// The purses end with what the main rounds didn't spend of the budget, plus the whole raise.
pub proof fn leftovers_are_in_the_purses(election: Election, ledger: Ledger) {
  require shares_budget(election, ledger)
  require every at in 0..ledger.rounds.size { is_paid_round(election, ledger, at) }

  spec leftovers = election.budget_left(ledger.winners())
  claim 100 * election.ballots.sum(ballot => purse_after(ledger, ledger.rounds.size, ballot))
    == ledger.scale.value() * (100 * leftovers + whole_raise(election, ledger))

  money_is_conserved(election, ledger, ledger.rounds.size)
}

// Unless the purses were raised, the main rounds can't spend more than the budget, since no purse
// goes below zero.
pub proof fn main_winners_can_be_funded(election: Election, ledger: Ledger) {
  require shares_budget(election, ledger)
  require every at in 0..ledger.rounds.size { is_paid_round(election, ledger, at) }
  require ledger.percent == 0 or election.total_cost(ledger.winners()) <= election.budget
  claim election.can_fund(ledger.rounds.map(round => round.project))

  money_is_conserved(election, ledger, ledger.rounds.size)
}

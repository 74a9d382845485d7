// What the published account and a voter's statement have to say, line by line. Only claims use
// these definitions.
import ./account {
  Account, Award, Change, Charge, Entry, Figure, MainRound, RaiseHistory, Reason, Statement,
  Unfunded,
}
import ./amount { Amount, is_exact, is_readable }
import ./election { Election, lists_with }
import ./equal_shares { Outcome }
import ./leftovers { left_at_turn, ranks_above }
import ./method { cost_in_parts, holdings }
import ./receipt { Payment, Receipt }
import ./vote { Position }

pub spec fn has_right_totals(outcome: Outcome, account: Account) -> Bool {
  election = outcome.election
  account.budget == election.budget
    and account.voters == election.ballots.size
    and (account.replaced_ballots else 0) == outcome.replaced_ballots
    and account.replaced_ballots != 0
    and is_purse(election, outcome.ledger.percent, account.purse)
    and account.ranking == election.ranking
    and account.leftovers == election.budget_left(outcome.ledger.winners())
    and account.leftover_rule == election.leftovers
    and account.unspent == election.budget_left(outcome.winners())
}

// The figure is an equal share of the budget, raised by this percent.
pub spec fn is_purse(election: Election, percent: Int, figure: Figure) -> Bool {
  is_figure(figure, election.budget * (100 + percent), 100 * election.ballots.size)
}

// There's a history just if the vote declared a raise, and it's the count's.
pub spec fn has_right_raise(outcome: Outcome, shown: RaiseHistory?) -> Bool {
  election = outcome.election
  raise = election.raise else return shown is none
  history = shown else return false
  raising = outcome.raising else return false
  is_purse(election, 0, history.starting_purse)
    and history.step_percent == raise.step_percent
    and are_changes(
      election, raise.step_percent, raising.steps, raising.steps.size, history.changes,
    )
    and history.percent == outcome.ledger.percent
    and history.stopped == raising.stopped
}

// Among the first `done` steps, there's a line for step 0 and for each that changed the winners.
pub spec fn are_changes(
  election: Election,
  step_percent: Int,
  steps: [List<Position>],
  done: Int,
  changes: [Change],
) -> Bool {
  require 0 <= done <= steps.size

  listed = range_list(0, done).filter(step => is_listed(election, steps, step))
  changes.size == listed.size and every line, step in listed {
    is_change(election, step_percent, steps, step, changes[line])
  }
}

spec fn is_listed(election: Election, steps: [List<Position>], step: Int) -> Bool {
  require 0 <= step < steps.size

  step == 0 or any project in 0..election.projects.size {
    steps[step].has(project) != steps[step - 1].has(project)
  }
}

spec fn is_change(
  election: Election,
  step_percent: Int,
  steps: [List<Position>],
  step: Int,
  change: Change,
) -> Bool {
  require 0 <= step < steps.size

  before: [Position] = if step == 0 { [] } else { steps[step - 1] }
  change.percent == step * step_percent
    and is_figure(change.spends, election.total_cost(steps[step]), 1)
    and change.adds == ids_only_among(election, steps[step], before)
    and change.drops == ids_only_among(election, before, steps[step])
}

// The ids of the projects that are among `these` and not `others`, in the order of the list.
pub spec fn ids_only_among(election: Election, these: [Position], others: [Position]) -> [Text] {
  range_list(0, election.projects.size)
    .filter(project => these.has(project) and not others.has(project))
    .map(project => election.projects[project].id)
}

pub spec fn has_right_winners(outcome: Outcome, account: Account) -> Bool {
  projects = outcome.election.projects
  account.winners.size == outcome.winners().size and every at, winner in outcome.winners() {
    winner < projects.size and account.winners[at] == projects[winner].id
  }
}

pub spec fn has_right_rounds(outcome: Outcome, account: Account) -> Bool {
  main_rounds = outcome.ledger.rounds.size
  account.rounds.size == main_rounds
    and account.leftover_rounds.size == outcome.leftover_winners.size
    and (every at, round in account.rounds { is_main_round(outcome, at, round) })
    and every at, award in account.leftover_rounds {
      is_award(outcome.election, outcome.winners(), main_rounds + at, award)
        and is_entry(outcome.election, outcome.leftover_winners[at], award.project)
    }
}

// Every project that didn't win is there once, in the order of the list, with its reason.
pub spec fn are_unfunded(outcome: Outcome, unfunded: [Unfunded]) -> Bool {
  losers = range_list(0, outcome.election.projects.size)
    .filter(project => not outcome.winners().has(project))
  unfunded.size == losers.size and every at, project in losers {
    is_entry(outcome.election, project, unfunded[at].project)
      and is_reason(outcome, project, unfunded[at].reason)
      and has_right_shortfall(outcome, project, unfunded[at])
      and has_right_turn(outcome, project, unfunded[at])
  }
}

// Both forms of the figure say `over / under`.
pub spec fn is_figure(figure: Figure, over: Int, under: Int) -> Bool {
  is_exact(figure.exact, over, under) and is_readable(figure.readable, over, under)
}

pub spec fn is_entry(election: Election, project: Int, entry: Entry) -> Bool {
  0 <= project < election.projects.size
    and entry.id == election.projects[project].id
    and entry.name == election.projects[project].name
    and entry.cost == election.projects[project].cost
    and entry.approvals == lists_with(project, election.ballots).size
}

spec fn is_main_round(outcome: Outcome, at: Int, round: MainRound) -> Bool {
  require 0 <= at < outcome.ledger.rounds.size

  counted = outcome.ledger.rounds[at]
  is_award(outcome.election, outcome.winners(), at, round.award)
    and is_entry(outcome.election, counted.project, round.award.project)
    and is_figure(round.top_contribution, counted.top.value(), outcome.ledger.scale.value())
    and round.top_payers == counted.top_payers
}

pub spec fn is_award(election: Election, winners: [Position], at: Int, award: Award) -> Bool {
  0 <= at < winners.size
    and is_entry(election, winners[at], award.project)
    and award.budget_left == election.budget_left(winners[..at + 1])
    and award.rules_out
      == ruled_out_by(election, winners, at).map(project => election.projects[project].id)
}

pub spec fn ruled_out_by(election: Election, winners: [Position], at: Int) -> [Int] {
  opaque

  require 0 <= at < winners.size
  claim every project in result { 0 <= project < election.projects.size }

  range_list(0, election.projects.size)
    .filter(project => is_ruled_out(election, winners, at, project))
}

// The project was in the running until the winner at this position was chosen over it.
pub spec fn is_ruled_out(
  election: Election,
  winners: [Position],
  at: Int,
  project: Position,
) -> Bool {
  require 0 <= at < winners.size

  election.is_running(winners[..at], project) and election.are_rivals(project, winners[at])
}

// The winner at this position won in a main round, or comes before the project in the leftovers.
spec fn won_before_turn(outcome: Outcome, at: Int, project: Position) -> Bool {
  require 0 <= at < outcome.winners().size, project < outcome.election.projects.size

  at < outcome.ledger.rounds.size or ranks_above(outcome.election, outcome.winners()[at], project)
}

// A loser is told of the rival that ruled it out before its turn in the leftovers. If none did,
// it's told that its supporters had too little.
pub spec fn is_reason(outcome: Outcome, project: Position, reason: Reason) -> Bool {
  require project < outcome.election.projects.size

  election = outcome.election
  ledger = outcome.ledger
  winners = outcome.winners()
  is_approved = election.ballots.any(ballot => ballot.has(project))
  held = holdings(election, ledger, ledger.rounds.size, project).sum()
  match reason {
    :no_approvals => not is_approved
    :rival_won(id) => is_approved and any at, winner in winners {
      is_ruled_out(election, winners, at, project)
        and won_before_turn(outcome, at, project)
        and election.projects.get(winner)?.id == id
    }
    :supporters_had(figure) => is_approved
      and not winners.has(project)
      and (every at, winner in winners {
        if election.are_rivals(project, winner) { not won_before_turn(outcome, at, project) }
      })
      and is_figure(figure, held, ledger.scale.value())
      and held < cost_in_parts(election, ledger, project)
  }
}

// A loser that's told what its supporters had is told how far short that was, and no other is.
pub spec fn has_right_shortfall(outcome: Outcome, project: Position, lost: Unfunded) -> Bool {
  require project < outcome.election.projects.size

  if lost.reason is not :supporters_had(_) { return lost.short_by is none }
  ledger = outcome.ledger
  held = holdings(outcome.election, ledger, ledger.rounds.size, project).sum()
  short = cost_in_parts(outcome.election, ledger, project) - held
  short > 0 and lost.short_by is some(figure) and is_figure(figure, short, ledger.scale.value())
}

// Unless the leftovers were kept, it's also told what they had at its turn, which was too little.
pub spec fn has_right_turn(outcome: Outcome, project: Position, lost: Unfunded) -> Bool {
  require project < outcome.election.projects.size

  election = outcome.election
  if lost.reason is not :supporters_had(_) or election.leftovers is :keep {
    return lost.leftovers_at_turn is none
  }

  lost.leftovers_at_turn is some(left)
    and left == left_at_turn(election, outcome.ledger.winners(), outcome.leftover_winners, project)
    and left < election.projects[project].cost
}

pub spec fn is_statement(election: Election, receipt: Receipt, statement: Statement) -> Bool {
  shows(statement.purse, receipt.purse)
    and are_charges(election, receipt.payments, statement.payments)
    and shows(statement.pooled, receipt.pooled)
    and are_charges(election, receipt.leftover_shares, statement.leftover_shares)
    and match receipt.taken_back {
      some(amount) => statement.taken_back is some(figure) and shows(figure, amount)
      none => statement.taken_back is none
    }
    and shows(statement.unspent, receipt.unspent)
}

pub spec fn are_charges(election: Election, payments: [Payment], charges: [Charge]) -> Bool {
  charges.size == payments.size and every at, payment in payments {
    is_entry(election, payment.project, charges[at].project)
      and shows(charges[at].amount, payment.amount)
  }
}

spec fn shows(figure: Figure, amount: Amount) -> Bool {
  is_figure(figure, amount.parts.value(), amount.scale.value())
}

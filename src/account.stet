// The account that gets published and each voter's statement, as plain data that can be written as
// JSON.
import big { Nat }
import json { Json }
import ./amount { Amount }
import ./election { Budget, Cost, Election, LeftoverRule, Position }
import ./equal_shares { Outcome }
import ./leftovers { money_left }
import ./receipt { Payment, Receipt, replay }

pub data Account {
  budget: Budget,
  voters: Size,
  purse: Figure,
  rounds: List<MainRound>,
  leftovers: Budget,
  leftover_rule: LeftoverRule,
  leftover_rounds: List<Award>,
  unspent: Budget,
  winners: List<Text>,
  unfunded: List<Unfunded>,
}

pub Account is Json

// An amount that may not be whole, as in 100/3 and "about 33.33".
pub data Figure { exact: Text, readable: Text }
pub data Entry { id: Text, name: Text?, cost: Cost, approvals: Size }

// `rules_out` has the ids of the rivals that were in the running until this award.
pub data Award { project: Entry, rules_out: List<Text>, budget_left: Budget }

// The supporters who aren't `top_payers` had less than the top contribution, and paid all of it.
pub data MainRound { award: Award, top_contribution: Figure, top_payers: Size }
pub data Unfunded { project: Entry, reason: Reason }

pub type Reason =
  | rival_won(id: Text)
  | no_approvals
  | supporters_had(Figure)  // What they had between them after the main rounds.

// A Receipt, with its projects named and its amounts written out.
pub data Statement {
  purse: Figure,
  payments: List<Charge>,
  pooled: Figure,
  leftover_shares: List<Charge>,
  unspent: Figure,
}

pub Statement is Json

pub data Charge { project: Entry, amount: Figure }

pub fn account_of(outcome: Outcome) -> Account {
  election = outcome.election
  ledger = outcome.ledger
  winners = outcome.winners()
  awards = List.filled_by(winners.size, at => award_of(election, winners[..at], winners[at]))
  purses = election.ballots.map(ballot => replay(ledger, ballot).1)

  Account {
    budget: election.budget,
    voters: election.ballots.size,
    purse: figure_of(ledger.amount(ledger.purse)),
    rounds: List.filled_by(ledger.rounds.size, at => MainRound {
      award: awards[at],
      top_contribution: figure_of(ledger.amount(ledger.rounds[at].top)),
      top_payers: ledger.rounds[at].top_payers,
    }),
    leftovers: outcome.leftovers(),
    leftover_rule: election.leftovers,
    leftover_rounds: awards[ledger.rounds.size..],
    unspent: outcome.unspent(),
    winners: outcome.winner_ids(),
    unfunded: election.positions()
      .filter(project => not winners.has(project))
      .map(project => Unfunded {
        project: entry_of(election, project),
        reason: why_unfunded(outcome, project, purses),
      }),
  }
}

pub fn statement_of(outcome: Outcome, receipt: Receipt) -> Statement {
  Statement {
    purse: figure_of(receipt.purse),
    payments: charges_of(outcome.election, receipt.payments),
    pooled: figure_of(receipt.pooled),
    leftover_shares: charges_of(outcome.election, receipt.leftover_shares),
    unspent: figure_of(receipt.unspent),
  }
}

fn charges_of(election: Election, payments: [Payment]) -> List<Charge> {
  payments.map(payment => Charge {
    project: entry_of(election, payment.project),
    amount: figure_of(payment.amount),
  })
}

fn figure_of(amount: Amount) -> Figure {
  Figure { exact: amount.exact(), readable: amount.readable() }
}

fn entry_of(election: Election, position: Position) -> Entry {
  project = election.projects[position]
  Entry {
    id: project.id,
    name: project.name,
    cost: project.cost,
    approvals: election.approvals(position),
  }
}

fn award_of(election: Election, earlier: [Position], winner: Position) -> Award {
  ruled_out = election.positions().filter(
    other => election.are_rivals(other, winner)
      and not earlier.any(past => election.are_rivals(other, past))
  )

  Award {
    project: entry_of(election, winner),
    rules_out: ruled_out.map(other => election.projects[other].id),
    budget_left: money_left(election, earlier) - election.cost(winner),
  }
}

fn why_unfunded(outcome: Outcome, project: Position, purses: [Nat]) -> Reason {
  election = outcome.election
  if election.approvals(project) == 0 { return :no_approvals }
  if outcome.winners().first_where(winner => election.are_rivals(project, winner)) is some(rival) {
    return :rival_won(election.projects[rival].id)
  }

  var held = Nat.zero()
  for voter in election.supporters[project] { held = held.add(purses[voter]) }
  :supporters_had(figure_of(outcome.ledger.amount(held)))
}

// The account that gets published and each voter's statement, as plain data that can be written as
// JSON.
part lemmas/account

import big { Nat }
import json { Json }
import ./amount { Amount, minus, natural, times }
import ./audit {
  are_changes, are_charges, are_unfunded, has_right_raise, has_right_rounds, has_right_shortfall,
  has_right_totals, has_right_turn, has_right_winners, ids_only_among, is_award, is_entry,
  is_figure, is_purse, is_reason, is_ruled_out, is_statement, ruled_out_by,
}
import ./election {
  Election, dropping_a_replaced_ballot_keeps_what_stands, lacks_ballot,
  same_approvals_give_same_election,
}
import ./equal_shares { Outcome, count }
import ./leftovers { money_left, turn_of }
import ./method { cost_in_parts, holdings, is_unaffordable }
import ./raising { Stop }
import ./receipt { Payment, Receipt, replay }
import ./rounds { Percent, are_purses }
import ./validity { is_valid }
import ./vote { Budget, Cost, LeftoverRule, Position, Ranking, StepPercent, Vote }
import ./voters { is_replaced }

pub data Account {
  budget: Budget,
  voters: Size,
  replaced_ballots: Size? = none,  // It's none, and so left out of the JSON, if none was replaced.
  purse: Figure,
  ranking: Ranking = :top_contribution,  // The default lets an account that has none be read.
  raise: RaiseHistory? = none,
  rounds: List<MainRound>,
  leftovers: Budget,
  leftover_rule: LeftoverRule,
  leftover_rounds: List<Award>,
  unspent: Budget,
  winners: List<Text>,
  unfunded: List<Unfunded>,
}

pub Account is Json

// An amount that may not be whole, as in 100/3 and "about 33.33".
pub data Figure { exact: Text, readable: Text }
pub data Entry { id: Text, name: Text?, cost: Cost, approvals: Size }

// How the purses were raised. The rest of the account is about the step at `percent`.
pub data RaiseHistory {
  starting_purse: Figure,
  step_percent: StepPercent,
  changes: List<Change>,  // Step 0, and each step that has other winners than the one before.
  percent: Percent,
  stopped: Stop,
}

// `spends` is what all the step's winners cost. The ids are in the order of the list of projects.
pub data Change { percent: Percent, spends: Figure, adds: List<Text>, drops: List<Text> }

// `rules_out` has the ids of the rivals that were in the running until this award.
pub data Award { project: Entry, rules_out: List<Text>, budget_left: Budget }

// The supporters who aren't `top_payers` had less than the top contribution, and paid all of it.
pub data MainRound { award: Award, top_contribution: Figure, top_payers: Size }

// The last two fields are none unless the reason is `supporters_had`.
pub data Unfunded {
  project: Entry,
  reason: Reason,
  short_by: Figure? = none,           // Its cost, less what its supporters had.
  leftovers_at_turn: Budget? = none,  // Also none with `keep`, which has no turns.
}

pub type Reason =
  | rival_won(id: Text)
  | no_approvals
  | supporters_had(Figure)  // What they had between them after the main rounds.

// A Receipt, with its projects named and its amounts written out.
pub data Statement {
  purse: Figure,
  payments: List<Charge>,
  pooled: Figure,
  leftover_shares: List<Charge>,
  taken_back: Figure? = none,  // It's none unless the vote declared a raise.
  unspent: Figure,
}

pub Statement is Json

pub data Charge { project: Entry, amount: Figure }

pub fn account_of(outcome: Outcome) -> Account {
  claim has_right_totals(outcome, result)
  claim has_right_raise(outcome, result.raise)
  claim has_right_winners(outcome, result)
  claim has_right_rounds(outcome, result)
  claim are_unfunded(outcome, result.unfunded)

  election = outcome.election
  ledger = outcome.ledger
  winners = outcome.winners()
  awards = List.filled_by(winners.size, at => award_of(election, winners, at))

  Account {
    budget: election.budget,
    voters: election.ballots.size,
    replaced_ballots: if outcome.replaced_ballots == 0 { none } else { outcome.replaced_ballots },
    purse: purse_at(election, ledger.percent),
    ranking: election.ranking,
    raise: history_of(outcome),
    rounds: List.filled_by(ledger.rounds.size, at => MainRound {
      award: awards[at],
      top_contribution: figure_of(ledger.amount(ledger.rounds[at].top)),
      top_payers: ledger.rounds[at].top_payers,
    }),
    leftovers: outcome.leftovers(),
    leftover_rule: election.leftovers,
    leftover_rounds: awards[ledger.rounds.size..],
    unspent: outcome.unspent(),
    winners: outcome.winner_ids(),
    unfunded: unfunded_of(outcome),
  }
}

// But for the number replaced, the account is what it would be without a replaced ballot.
pub proof fn a_replaced_ballot_sways_nothing(vote: Vote, without: Vote, at: Size) {
  require lacks_ballot(without, vote, at), is_replaced(vote.ballots[at], vote.ballots)
  claim if is_valid(vote) { is_valid(without) }
  claim if count(vote) returns first
      and count(without) returns second
      and account_of(first) returns account
      and account_of(second) returns other {
    account == Account { ..other, replaced_ballots: account.replaced_ballots }
  }

  dropping_a_replaced_ballot_keeps_what_stands(vote, without, at)
  same_approvals_give_same_election(vote, without)
}

pub fn statement_of(outcome: Outcome, receipt: Receipt) -> Statement {
  claim is_statement(outcome.election, receipt, result)

  Statement {
    purse: figure_of(receipt.purse),
    payments: charges_of(outcome.election, receipt.payments),
    pooled: figure_of(receipt.pooled),
    leftover_shares: charges_of(outcome.election, receipt.leftover_shares),
    taken_back: receipt.taken_back.map(amount => figure_of(amount)),
    unspent: figure_of(receipt.unspent),
  }
}

fn charges_of(election: Election, payments: [Payment]) -> List<Charge> {
  claim are_charges(election, payments, result)

  payments.map(payment => Charge {
    project: entry_of(election, payment.project),
    amount: figure_of(payment.amount),
  })
}

fn figure_of(amount: Amount) -> Figure {
  claim is_figure(result, amount.parts.value(), amount.scale.value())

  Figure { exact: amount.exact(), readable: amount.readable() }
}

fn purse_at(election: Election, percent: Percent) -> Figure {
  claim is_purse(election, percent, result)

  figure_of(Amount {
    parts: times(natural(election.budget), 100 + percent),
    scale: times(natural(election.ballots.size), 100),
  })
}

fn history_of(outcome: Outcome) -> RaiseHistory? {
  claim has_right_raise(outcome, result)

  election = outcome.election
  raise = try election.raise
  raising = try outcome.raising
  RaiseHistory {
    starting_purse: purse_at(election, percent: 0),
    step_percent: raise.step_percent,
    changes: changes_of(election, raise.step_percent, raising.steps),
    percent: outcome.ledger.percent,
    stopped: raising.stopped,
  }
}

fn changes_of(
  election: Election,
  step_percent: StepPercent,
  steps: [List<Position>],
) -> List<Change> {
  claim are_changes(election, step_percent, steps, steps.size, result)

  var changes = List<Change>()
  for step, winners in steps {
    invariant are_changes(election, step_percent, steps, step, changes)

    before = if step == 0 { List<Position>() } else { steps[step - 1] }
    adds = ids_only_in(election, winners, before)
    drops = ids_only_in(election, before, winners)
    if step > 0 and adds.is_empty() and drops.is_empty() { continue }
    spends = figure_of(Amount { parts: election.spending(winners), scale: natural(1) })
    changes.push(Change { percent: step * step_percent, spends, adds, drops })
  }

  changes
}

fn ids_only_in(election: Election, these: [Position], others: [Position]) -> List<Text> {
  claim result == ids_only_among(election, these, others)

  projects = election.positions().filter(project => these.has(project) and not others.has(project))
  prove projects == range_list(0, election.projects.size)
    .filter(project => these.has(project) and not others.has(project))
  projects.map(project => election.projects[project].id)
}

fn entry_of(election: Election, position: Position) -> Entry {
  claim is_entry(election, position, result)

  project = election.projects[position]
  Entry {
    id: project.id,
    name: project.name,
    cost: project.cost,
    approvals: election.approvals(position),
  }
}

fn award_of(election: Election, winners: [Position], at: Size) -> Award {
  proved require election.can_fund(winners), at < winners.size
  claim is_award(election, winners, at, result)

  winner = winners[at]
  Award {
    project: entry_of(election, winner),
    rules_out: newly_ruled_out(election, winners, at).map(other => election.projects[other].id),
    budget_left: money_left(election, winners[..at]) - election.cost(winner),
  }
}

fn newly_ruled_out(election: Election, winners: [Position], at: Size) -> List<Position> {
  proved require election.can_fund(winners), at < winners.size
  claim result == ruled_out_by(election, winners, at)

  // A winner's rivals can't have won before it, so only an earlier rival can have put one out.
  election.positions().filter(
    other => election.share_a_site(other, winners[at])
      and not winners[..at].any(past => election.share_a_site(other, past))
  )
}

fn unfunded_of(outcome: Outcome) -> List<Unfunded> {
  claim are_unfunded(outcome, result)

  election = outcome.election
  winners = outcome.winners()
  purses = election.ballots.map(ballot => replay(outcome.ledger, ballot).1)
  losers = election.positions().filter(project => not winners.has(project))
  prove losers
    == range_list(0, election.projects.size).filter(project => not outcome.winners().has(project))
  losers.map(project => why_unfunded(outcome, project, purses))
}

fn why_unfunded(outcome: Outcome, project: Position, purses: [Nat]) -> Unfunded {
  proved require project < outcome.election.projects.size, not outcome.winners().has(project)
  proved require are_purses(outcome.election, outcome.ledger, purses)
  claim is_entry(outcome.election, project, result.project)
  claim is_reason(outcome, project, result.reason)
  claim has_right_shortfall(outcome, project, result)
  claim has_right_turn(outcome, project, result)

  election = outcome.election
  entry = entry_of(election, project)
  if not is_approved(election, project) {
    return Unfunded { project: entry, reason: :no_approvals }
  }

  // A rival that won after the project's turn isn't why it lost.
  turn = turn_of(election, outcome.ledger.winners(), outcome.leftover_winners, project)
  winners = outcome.winners()
  if find_rival_before(election, winners, turn, project) is some(at) {
    return Unfunded { project: entry, reason: :rival_won(election.projects[winners[at]].id) }
  }

  proof running_loser_is_unaffordable(outcome, turn, project)
  held = held_by_supporters(outcome, purses, project)
  left = money_left(election, winners[..turn])
  Unfunded {
    project: entry,
    reason: :supporters_had(figure_of(outcome.ledger.amount(held))),
    short_by: shortfall(outcome, held, project),
    leftovers_at_turn: if election.leftovers is :keep { none } else { left },
  }
}

fn is_approved(election: Election, project: Position) -> Bool {
  claim result == election.ballots.any(ballot => ballot.has(project))

  election.approvals(project) > 0
}

// Returns where the project's first rival is among the winners, if that's before its turn.
fn find_rival_before(
  election: Election,
  winners: [Position],
  turn: Size,
  project: Position,
) -> Size? {
  proved require turn <= winners.size, project < election.projects.size, not winners.has(project)
  claim (result is none) == election.is_running(winners[..turn], project)
  claim if result is some(at) { at < turn and is_ruled_out(election, winners, at, project) }

  winners[..turn].find_where(winner => election.share_a_site(project, winner))
}

// Returns the parts that the project's supporters had between them after the main rounds.
fn held_by_supporters(outcome: Outcome, purses: [Nat], project: Position) -> Nat {
  spec ledger = outcome.ledger

  proved require are_purses(outcome.election, ledger, purses)
  claim result.value() == holdings(outcome.election, ledger, ledger.rounds.size, project).sum()

  supporters = outcome.election.supporters[project]
  var held = Nat.zero()
  for at, voter in supporters {
    invariant held.value() == supporters[..at].sum(earlier => purses[earlier].value())

    held = held.add(purses[voter])
  }

  held
}

fn shortfall(outcome: Outcome, held: Nat, project: Position) -> Figure {
  proved require project < outcome.election.projects.size

  spec due = cost_in_parts(outcome.election, outcome.ledger, project)
  claim is_figure(result, due - held.value(), outcome.ledger.scale.value())

  cost = times(outcome.ledger.scale, outcome.election.cost(project))
  figure_of(outcome.ledger.amount(minus(cost, held)))
}

// Shows where one voter's slice of the budget went.
part lemmas/receipt

import big { Nat }
import ./amount { Amount, minus, natural, times }
import ./election { Election, is_ascending, named }
import ./equal_shares { Outcome }
import ./method {
  leftovers_are_in_the_purses, paid_in, purse_after, round_is_paid_whole, whole_raise,
}
import ./rounds { Ledger, contribution }
import ./validity { is_valid }
import ./vote { Budget, Position, Vote }
import ./voters { find_latest_ballot, is_replaced, voter_key }

pub data Payment { project: Position, amount: Amount }

// `purse` is the `payments` plus `pooled`, and `pooled` is the `leftover_shares` plus `taken_back`
// plus `unspent`.
pub data Receipt {
  purse: Amount,
  payments: List<Payment>,         // One for each main round whose project the voter approved.
  pooled: Amount,                  // What was still in the purse after the main rounds.
  leftover_shares: List<Payment>,  // One for each project that the leftovers funded.
  taken_back: Amount? = none,      // The voter's part of the whole raise, if one was declared.
  unspent: Amount,
}

// Which of the first `done` rounds funded a project that the ballot approves, in order.
spec fn approved_rounds(ledger: Ledger, done: Int, ballot: [Int]) -> [Int] {
  require done <= ledger.rounds.size
  claim every at in result { 0 <= at < done and ballot.has(ledger.rounds[at].project) }
  claim every at in 0..done {
    if ballot.has(ledger.rounds[at].project) { result.has(at) }
  }

  claim is_ascending(result)

  if done <= 0 { return [] }
  earlier = approved_rounds(ledger, done - 1, ballot)
  if ballot.has(ledger.rounds[done - 1].project) { earlier + [done - 1] } else { earlier }
}

// There's one payment for each of those rounds, even if it's 0, and it's what the ballot paid then.
spec fn are_payments(ledger: Ledger, done: Int, ballot: [Int], payments: [Payment]) -> Bool {
  require done <= ledger.rounds.size

  rounds = approved_rounds(ledger, done, ballot)
  payments.size == rounds.size and every line, at in rounds {
    payments[line].project == ledger.rounds[at].project
      and payments[line].amount.scale == ledger.scale
      and payments[line].amount.parts.value() == paid_in(ledger, at, ballot)
  }
}

spec fn total_paid(payments: [Payment]) -> Int {
  payments.sum(payment => payment.amount.parts.value())
}

spec fn parts_taken_back(receipt: Receipt) -> Int {
  if receipt.taken_back is some(amount) { amount.parts.value() } else { 0 }
}

// What the ballot put into the pool, in the ledger's parts.
spec fn pooled_by(outcome: Outcome, ballot: [Int]) -> Int {
  purse_after(outcome.ledger, outcome.ledger.rounds.size, ballot)
}

// What all the ballots put into the pool, in the ledger's parts.
spec fn pooled_by_all(outcome: Outcome) -> Int {
  outcome.election.ballots.sum(ballot => pooled_by(outcome, ballot))
}

// The ballot's share of some hundredths of a unit is in proportion to what it put into the pool.
spec fn is_share(outcome: Outcome, ballot: [Int], hundredths: Int, share: Amount) -> Bool {
  if pooled_by_all(outcome) == 0 { return share.parts.value() == 0 }
  share.equals(hundredths * pooled_by(outcome, ballot), 100 * pooled_by_all(outcome))
}

// There's one share for each project that the leftovers funded, in order.
spec fn are_shares(outcome: Outcome, ballot: [Int], shares: [Payment]) -> Bool {
  shares.size == outcome.leftover_winners.size and every at, project in outcome.leftover_winners {
    shares[at].project == project
      and project < outcome.election.projects.size
      and is_share(
        outcome,
        ballot,
        100 * outcome.election.projects[project].cost,
        shares[at].amount,
      )
  }
}

// There's a share of the whole raise just if the vote declared a raise, even if that's 0.
spec fn is_taken_back(outcome: Outcome, ballot: [Int], taken_back: Amount?) -> Bool {
  share = taken_back else return outcome.election.raise is none
  outcome.election.raise is not none
    and is_share(outcome, ballot, whole_raise(outcome.election, outcome.ledger), share)
}

spec fn has_right_shares(outcome: Outcome, ballot: [Int], receipt: Receipt) -> Bool {
  unspent = outcome.election.budget_left(outcome.winners())
  are_shares(outcome, ballot, receipt.leftover_shares)
    and is_taken_back(outcome, ballot, receipt.taken_back)
    and is_share(outcome, ballot, 100 * unspent, receipt.unspent)
}

// Every line of the receipt is right for the ballot.
pub spec fn is_receipt(outcome: Outcome, ballot: [Int], receipt: Receipt) -> Bool {
  election = outcome.election
  ledger = outcome.ledger
  receipt.purse.equals(election.budget * (100 + ledger.percent), 100 * election.ballots.size)
    and are_payments(ledger, ledger.rounds.size, ballot, receipt.payments)
    and receipt.pooled.equals(pooled_by(outcome, ballot), ledger.scale.value())
    and has_right_shares(outcome, ballot, receipt)
}

// Each part that the voter pooled is spent on a leftover project, taken back or unspent.
spec fn divides_all_that_was_pooled(receipt: Receipt) -> Bool {
  receipt.leftover_shares.all(share => share.amount.scale == receipt.unspent.scale)
    and (if receipt.taken_back is some(amount) { amount.scale == receipt.unspent.scale })
    and receipt.pooled.equals(
      total_paid(receipt.leftover_shares)
        + parts_taken_back(receipt)
        + receipt.unspent.parts.value(),
      receipt.unspent.scale.value(),
    )
}

// Returns the receipt of a voter who approved these projects, or none if no such ballot stands.
// Voters with the same approvals pay the same, so it needs no name.
pub fn receipt_for(outcome: Outcome, approves: [Text]) -> Receipt? {
  claim (result is not none) == outcome.election.was_cast(approves)
  claim if result is some(receipt) {
    is_receipt(outcome, named(approves, outcome.election.projects), receipt)
  }

  // I pay only for what I approved, and each part of my purse is either paid or pooled.
  claim if result is some(receipt) {
    receipt.payments.all(payment => approves.has(outcome.election.projects[payment.project].id))
      and receipt.purse.parts == outcome.ledger.purse
      and receipt.purse.scale == outcome.ledger.scale
      and receipt.pooled.scale == receipt.purse.scale
      and total_paid(receipt.payments) + receipt.pooled.parts.value() == receipt.purse.parts.value()
  }

  claim if result is some(receipt) { divides_all_that_was_pooled(receipt) }

  election = outcome.election
  ledger = outcome.ledger
  ballot = try election.find_ballot(approves)
  (payments, left) = replay(ledger, ballot)

  // What everyone had left makes up the pool, which is the leftovers and the whole raise.
  pooled = ledger.amount(left)
  raise = times(natural(election.budget), ledger.percent)
  pool = in_hundredths(outcome.leftovers()).add(raise)
  receipt = Receipt {
    purse: ledger.amount(ledger.purse),
    payments,
    pooled,
    leftover_shares: outcome.leftover_winners.map(project => Payment {
      project,
      amount: share_of(in_hundredths(election.cost(project)), pooled, pool),
    }),
    taken_back: if election.raise is none { none } else { share_of(raise, pooled, pool) },
    unspent: share_of(in_hundredths(outcome.unspent()), pooled, pool),
  }

  proof pool_is_divided(outcome, ballot, pool, receipt)
  receipt
}

// Returns the receipt for a voter's latest ballot, or none if they have no ballot. An outcome has
// no names, so this also needs the vote that was counted.
pub fn receipt_for_voter(vote: Vote, outcome: Outcome, voter: Str) -> Receipt? {
  claim (result is not none)
    == vote.ballots.any(ballot => voter_key(ballot.voter) == voter_key(voter))

  // A receipt shows how its voter voted, so it must never be somebody else's, or an earlier one.
  claim if is_valid(vote) and outcome.election.stands_for(vote) and result is some(receipt) {
    every ballot in vote.ballots {
      if voter_key(ballot.voter) == voter_key(voter) and not is_replaced(ballot, vote.ballots) {
        is_receipt(outcome, named(ballot.approves, vote.projects), receipt)
      }
    }
  }

  ballot = vote.ballots[try find_latest_ballot(vote.ballots, voter)]
  some(receipt_for(outcome, ballot.approves) else panic("the outcome is this vote's"))
}

pub proof fn every_voter_has_a_receipt(vote: Vote, outcome: Outcome, voter: Size) {
  require is_valid(vote), outcome.election.stands_for(vote), voter < vote.ballots.size
  require not is_replaced(vote.ballots[voter], vote.ballots)
  claim if receipt_for(outcome, vote.ballots[voter].approves) returns receipt {
    receipt is not none
  }
}

// There's a receipt for each ballot, in order.
spec fn are_receipts(outcome: Outcome, receipts: [Receipt]) -> Bool {
  receipts.size == outcome.election.ballots.size
    and every voter, ballot in outcome.election.ballots {
      is_receipt(outcome, ballot, receipts[voter])
    }
}

spec fn paid_to(project: Position, payments: [Payment]) -> Int {
  payments.sum(payment => if payment.project == project { payment.amount.parts.value() } else { 0 })
}

// Everyone's receipts together pay just what a main round's project costs, in the ledger's parts.
pub proof fn receipts_pay_each_main_winner(outcome: Outcome, receipts: [Receipt], at: Size) {
  spec ledger = outcome.ledger

  require are_receipts(outcome, receipts), at < ledger.rounds.size

  spec project = ledger.rounds[at].project
  claim receipts.sum(receipt => paid_to(project, receipt.payments))
    == ledger.scale.value() * outcome.election.projects[project].cost

  round_is_paid_whole(outcome.election, ledger, at)

  prove every voter, ballot in outcome.election.ballots {
    paid_to(project, receipts[voter].payments) == paid_in(ledger, at, ballot)
  } by {
    round_is_on_one_line(ledger, ledger.rounds.size, ballot, receipts[voter].payments, at)
  }
}

// So they do for a leftover winner. `parts` has each voter's share over a common denominator.
pub proof fn receipts_pay_each_leftover_winner(
  outcome: Outcome,
  receipts: [Receipt],
  at: Size,
  parts: [Int],
  under: Int,
) {
  require are_receipts(outcome, receipts), at < outcome.leftover_winners.size
  require parts.size == receipts.size,
    every voter, receipt in receipts {
      receipt.leftover_shares[at].amount.equals(parts[voter], under)
    }

  spec cost = outcome.election.projects[outcome.leftover_winners[at]].cost
  claim parts.sum() == under * cost

  shares = receipts.map(receipt => receipt.leftover_shares[at].amount)
  everyones_shares_add_up(outcome, 100 * cost, shares, parts, under)
}

// And they give back all of the purses' growth, which is a percentage of the budget.
pub proof fn receipts_give_back_the_whole_raise(
  outcome: Outcome,
  receipts: [Receipt],
  parts: [Int],
  under: Int,
) {
  require are_receipts(outcome, receipts)
  require parts.size == receipts.size,
    every voter, receipt in receipts {
      receipt.taken_back is some(amount) and amount.equals(parts[voter], under)
    }

  claim 100 * parts.sum() == under * outcome.election.budget * outcome.ledger.percent

  shares = receipts.map(receipt => receipt.taken_back else receipt.unspent)
  everyones_shares_add_up(
    outcome,
    whole_raise(outcome.election, outcome.ledger),
    shares,
    parts,
    under,
  )
}

// Returns what a ballot paid in the main rounds, and the parts that it had left.
pub fn replay(ledger: Ledger, ballot: [Position]) -> (List<Payment>, Nat) {
  claim are_payments(ledger, ledger.rounds.size, ballot, result.0)
  claim result.1.value() == purse_after(ledger, ledger.rounds.size, ballot)
  claim total_paid(result.0) + result.1.value() == ledger.purse.value()

  var payments = List<Payment>(), left = ledger.purse
  for at, round in ledger.rounds {
    // The payments and the purse are right for the rounds so far.
    invariant are_payments(ledger, at, ballot, payments)
    invariant left.value() == purse_after(ledger, at, ballot)

    if not ballot.has(round.project) { continue }
    paid = contribution(left, round.top)
    left = minus(left, paid)
    payments.push(Payment { project: round.project, amount: ledger.amount(paid) })
  }

  (payments, left)
}

// The whole raise is a percentage of the budget, so it's only sure to be whole in hundredths.
fn in_hundredths(money: Budget) -> Nat { times(natural(money), 100) }

// Voters share money from the pool in proportion to what they put in. The money and the pool are
// both in hundredths.
fn share_of(money: Nat, pooled: Amount, pool: Nat) -> Amount {
  claim is_scaled(result, money.value(), pooled, pool)

  if pool.is_zero() { return pooled }  // Nobody put anything in.
  Amount { parts: pooled.parts.mul(money), scale: pooled.scale.mul(pool) }
}

// Shows where one voter's slice of the budget went.
import big { Nat }
import ./amount { Amount, minus, times }
import ./election { Budget, Position, named }
import ./equal_shares { Outcome }
import ./method { paid_in, purse_after }
import ./rounds { Ledger, contribution }

pub data Payment { project: Position, amount: Amount }

// `purse` is the `payments` plus `pooled`, and `pooled` is the `leftover_shares` plus `unspent`.
pub data Receipt {
  purse: Amount,
  payments: List<Payment>,         // One for each main round whose project the voter approved.
  pooled: Amount,                  // What was still in the purse after the main rounds.
  leftover_shares: List<Payment>,  // One for each project that the leftovers funded.
  unspent: Amount,
}

// Each payment is what the ballot paid in one of the first `done` rounds, in the ledger's parts.
spec fn are_payments(ledger: Ledger, done: Int, ballot: [Int], payments: [Payment]) -> Bool {
  require done <= ledger.rounds.size

  every payment in payments {
    ballot.has(payment.project) and payment.amount.scale == ledger.scale and any at in 0..done {
      ledger.rounds[at].project == payment.project
        and payment.amount.parts.value() == paid_in(ledger, at, ballot)
    }
  }
}

spec fn total_paid(payments: [Payment]) -> Int {
  payments.sum(payment => payment.amount.parts.value())
}

// Returns the receipt of a voter who approved these projects, or none if nobody cast such a ballot.
// Voters with the same approvals pay the same, so it needs no name.
pub fn receipt_for(outcome: Outcome, approves: [Text]) -> Receipt? {
  claim if result is some(receipt) {
    are_payments(
      outcome.ledger,
      outcome.ledger.rounds.size,
      named(approves, outcome.election.projects),
      receipt.payments,
    )
  }

  // I pay only for what I approved, and each part of my purse is either paid or pooled.
  claim if result is some(receipt) {
    receipt.payments.all(payment => approves.has(outcome.election.projects[payment.project].id))
      and receipt.purse.parts == outcome.ledger.purse
      and receipt.purse.scale == outcome.ledger.scale
      and receipt.pooled.scale == receipt.purse.scale
      and total_paid(receipt.payments) + receipt.pooled.parts.value() == receipt.purse.parts.value()
  }

  ballot = try outcome.election.find_ballot(approves)
  ledger = outcome.ledger
  (payments, left) = replay(ledger, ballot)
  pooled = ledger.amount(left)
  pool = outcome.leftovers()

  Receipt {
    purse: ledger.amount(ledger.purse),
    payments,
    pooled,
    leftover_shares: outcome.leftover_winners.map(project => Payment {
      project,
      amount: share_of(outcome.election.cost(project), pooled, pool),
    }),
    unspent: share_of(outcome.unspent(), pooled, pool),
  }
}

// Returns what a ballot paid in the main rounds, and the parts that it had left.
pub fn replay(ledger: Ledger, ballot: [Position]) -> (List<Payment>, Nat) {
  claim are_payments(ledger, ledger.rounds.size, ballot, result.0)
  claim result.1.value() == purse_after(ledger, ledger.rounds.size, ballot)
  claim total_paid(result.0) + result.1.value() == ledger.purse.value()

  var payments = List<Payment>(), left = ledger.purse
  for at, round in ledger.rounds {
    invariant left.value() == purse_after(ledger, at, ballot)
    invariant total_paid(payments) + left.value() == ledger.purse.value()

    if not ballot.has(round.project) { continue }
    paid = contribution(left, round.top)
    left = minus(left, paid)
    payments.push(Payment { project: round.project, amount: ledger.amount(paid) })
  }

  (payments, left)
}

// Voters share money from the pool in proportion to what they put in.
fn share_of(money: Budget, pooled: Amount, pool: Budget) -> Amount {
  if pool == 0 { return pooled }  // Nobody put anything in.
  Amount { parts: times(pooled.parts, money), scale: times(pooled.scale, pool) }
}

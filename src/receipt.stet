// Shows where one voter's slice of the budget went.
import big { Nat }
import ./amount { Amount, minus, times }
import ./election { Budget, Position }
import ./equal_shares { Outcome }
import ./rounds { Ledger, contribution }

pub data Payment { project: Position, amount: Amount }

// `purse` is the `payments` plus `pooled`, and `pooled` is the `leftover_shares` plus `unspent`.
pub data Receipt {
  purse: Amount,
  payments: List<Payment>,         // One for each main round whose project the voter approved.
  pooled: Amount,                  // What was still in the purse after the main rounds.
  leftover_shares: List<Payment>,  // One for each project that the leftovers funded.
  unspent: Amount,
}

// Returns the receipt of a voter who approved these projects, or none if nobody cast such a ballot.
// Voters with the same approvals pay the same, so it needs no name.
pub fn receipt_for(outcome: Outcome, approves: [Text]) -> Receipt? {
  ballot = try outcome.election.find_ballot(approves)
  ledger = outcome.ledger
  (payments, left) = replay(ledger, ballot)
  pooled = ledger.amount(left)
  pool = outcome.leftovers()

  Receipt {
    purse: ledger.amount(ledger.purse),
    payments,
    pooled,
    leftover_shares: outcome.leftover_winners.map(project => Payment {
      project,
      amount: share_of(outcome.election.cost(project), pooled, pool),
    }),
    unspent: share_of(outcome.unspent(), pooled, pool),
  }
}

// Returns what a ballot paid in the main rounds, and the parts that it had left.
pub fn replay(ledger: Ledger, ballot: [Position]) -> (List<Payment>, Nat) {
  var payments = List<Payment>(), left = ledger.purse
  for round in ledger.rounds {
    if not ballot.has(round.project) { continue }
    paid = contribution(left, round.top)
    left = minus(left, paid)
    payments.push(Payment { project: round.project, amount: ledger.amount(paid) })
  }

  (payments, left)
}

// Voters share money from the pool in proportion to what they put in.
fn share_of(money: Budget, pooled: Amount, pool: Budget) -> Amount {
  if pool == 0 { return pooled }  // Nobody put anything in.
  Amount { parts: times(pooled.parts, money), scale: times(pooled.scale, pool) }
}

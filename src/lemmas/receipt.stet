// Facts about the pool that the leftovers are spent from.
part of receipt

// The share is what was pooled, times `money / pool`.
spec fn is_scaled(share: Amount, money: Int, pooled: Amount, pool: Nat) -> Bool {
  if pool.value() == 0 { return share == pooled }
  share.parts.value() == pooled.parts.value() * money and share.scale == pooled.scale.mul(pool)
}

proof fn pool_is_divided(outcome: Outcome, ballot: List<Position>, pool: Nat, receipt: Receipt) {
  spec election = outcome.election
  spec raise = whole_raise(election, outcome.ledger)
  spec unspent = 100 * election.budget_left(outcome.winners())
  spec pooled = receipt.pooled
  spec shares = receipt.leftover_shares

  require election.ballots.has(ballot)
  require pool.value() == 100 * election.budget_left(outcome.ledger.winners()) + raise
  require pooled.parts.value() == pooled_by(outcome, ballot), pooled.scale == outcome.ledger.scale
  require shares.size == outcome.leftover_winners.size
  require every at, project in outcome.leftover_winners {
    shares[at].project == project
      and project < election.projects.size
      and is_scaled(shares[at].amount, 100 * election.projects[project].cost, pooled, pool)
  }

  require (receipt.taken_back is none) == (election.raise is none)
  require if receipt.taken_back is some(share) { is_scaled(share, raise, pooled, pool) }
  require is_scaled(receipt.unspent, unspent, pooled, pool)

  claim has_right_shares(outcome, ballot, receipt)
  claim divides_all_that_was_pooled(receipt)

  pool_is_the_leftovers_and_the_raise(outcome, ballot)
  prove every at, project in outcome.leftover_winners {
    is_share(outcome, ballot, 100 * election.projects[project].cost, shares[at].amount)
  }

  if receipt.taken_back is some(share) {
    share_is_in_proportion(outcome, ballot, raise, pool.value(), share)
  }

  share_is_in_proportion(outcome, ballot, unspent, pool.value(), receipt.unspent)
  shares_add_up(election, outcome.leftover_winners, shares, pooled.parts.value())
  prove pool.value() == 100 * election.total_cost(outcome.leftover_winners) + raise + unspent
  prove total_paid(shares) + parts_taken_back(receipt) + receipt.unspent.parts.value()
    == pooled.parts.value() * pool.value()
}

proof fn pool_is_the_leftovers_and_the_raise(outcome: Outcome, ballot: List<Position>) {
  spec election = outcome.election
  spec leftovers = election.budget_left(outcome.ledger.winners())

  require election.ballots.has(ballot)

  claim 100 * pooled_by_all(outcome)
    == outcome.ledger.scale.value() * (100 * leftovers + whole_raise(election, outcome.ledger))
  claim pooled_by(outcome, ballot) <= pooled_by_all(outcome)

  leftovers_are_in_the_purses(election, outcome.ledger)
}

proof fn share_is_in_proportion(
  outcome: Outcome,
  ballot: [Int],
  hundredths: Int,
  pool: Int,
  share: Amount,
) {
  spec scale = outcome.ledger.scale.value()

  require 100 * pooled_by_all(outcome) == scale * pool
  require pooled_by(outcome, ballot) <= pooled_by_all(outcome)
  require if pool == 0 {
    share.parts.value() == pooled_by(outcome, ballot)
  } else {
    share.parts.value() == pooled_by(outcome, ballot) * hundredths
      and share.scale.value() == scale * pool
  }

  claim is_share(outcome, ballot, hundredths, share)
}

proof fn shares_add_up(election: Election, projects: [Position], shares: [Payment], pooled: Int) {
  require shares.size == projects.size
  require every at, project in projects {
    project < election.projects.size
      and shares[at].amount.parts.value() == pooled * (100 * election.projects[project].cost)
  }

  decreases projects.size
  claim total_paid(shares) == pooled * (100 * election.total_cost(projects))

  if projects.size > 0 {
    shares_add_up(election, projects[..projects.size - 1], shares[..shares.size - 1], pooled)
  }
}

proof fn round_is_on_one_line(
  ledger: Ledger,
  done: Int,
  ballot: [Int],
  payments: [Payment],
  at: Size,
) {
  require 0 <= done <= ledger.rounds.size, at < ledger.rounds.size
  require are_payments(ledger, done, ballot, payments)

  spec project = ledger.rounds[at].project

  require every other in 0..ledger.rounds.size {
    other == at or ledger.rounds[other].project != project
  }

  decreases done

  claim paid_to(project, payments) == if at < done { paid_in(ledger, at, ballot) } else { 0 }

  if done > 0 {
    earlier = approved_rounds(ledger, done - 1, ballot).size
    round_is_on_one_line(ledger, done - 1, ballot, payments[..earlier], at)
  }
}

proof fn everyones_shares_add_up(
  outcome: Outcome,
  hundredths: Int,
  shares: [Amount],
  parts: [Int],
  under: Int,
) {
  spec election = outcome.election
  spec leftovers = election.budget_left(outcome.ledger.winners())

  require 0 <= hundredths <= 100 * leftovers + whole_raise(election, outcome.ledger)
  require shares.size == election.ballots.size, parts.size == shares.size
  require every voter, ballot in election.ballots {
    is_share(outcome, ballot, hundredths, shares[voter])
      and shares[voter].equals(parts[voter], under)
  }

  claim 100 * parts.sum() == under * hundredths

  leftovers_are_in_the_purses(election, outcome.ledger)
  pool = pooled_by_all(outcome)
  if pool == 0 {
    prove hundredths == 0
    prove every part in parts { part == 0 }
  } else {
    pooled = election.ballots.map(ballot => pooled_by(outcome, ballot))
    prove every voter, ballot in election.ballots {
      parts[voter] * (100 * pool) == pooled[voter] * (under * hundredths)
    } by {
      equal_fractions_agree(
        shares[voter],
        parts[voter],
        under,
        hundredths * pooled[voter],
        100 * pool,
      )
    }

    sums_are_in_proportion(parts, 100 * pool, pooled, under * hundredths)
  }
}

proof fn equal_fractions_agree(amount: Amount, a: Int, under_a: Int, b: Int, under_b: Int) {
  require amount.equals(a, under_a), amount.equals(b, under_b)
  claim a * under_b == b * under_a
}

proof fn sums_are_in_proportion(xs: [Int], x_factor: Int, ys: [Int], y_factor: Int) {
  require xs.size == ys.size, every at, x in xs { x * x_factor == ys[at] * y_factor }
  decreases xs.size
  claim xs.sum() * x_factor == ys.sum() * y_factor

  if xs.size > 0 {
    sums_are_in_proportion(xs[..xs.size - 1], x_factor, ys[..ys.size - 1], y_factor)
  }
}

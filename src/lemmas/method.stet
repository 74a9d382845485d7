// Shows that what was true of the earlier rounds is still true once the parts are made smaller, and
// that no money is made or lost.
part of method

// `later` has the rounds of `earlier` and one more, with each part cut into `cut`.
pub spec fn extends(later: Ledger, earlier: Ledger, cut: Int) -> Bool {
  cut > 0
    and later.scale.value() == earlier.scale.value() * cut
    and later.purse.value() == earlier.purse.value() * cut
    and later.percent == earlier.percent
    and later.rounds.size == earlier.rounds.size + 1
    and every at, round in earlier.rounds {
      later.rounds[at].project == round.project
        and later.rounds[at].top.value() == round.top.value() * cut
        and later.rounds[at].top_payers == round.top_payers
    }
}

pub proof fn purse_is_cut(later: Ledger, earlier: Ledger, cut: Int, done: Int, ballot: [Int]) {
  require extends(later, earlier, cut), 0 <= done <= earlier.rounds.size
  decreases done
  claim purse_after(later, done, ballot) == purse_after(earlier, done, ballot) * cut

  if done > 0 { purse_is_cut(later, earlier, cut, done - 1, ballot) }
}

// A top contribution of `top / under` smaller parts does what one of `top / (cut * under)` did.
proof fn price_is_cut(
  election: Election,
  later: Ledger,
  earlier: Ledger,
  cut: Int,
  done: Int,
  project: Int,
  top: Int,
  under: Int,
) {
  spec held = holdings(election, earlier, done, project)
  spec due = cost_in_parts(election, earlier, project)
  spec new_held = holdings(election, later, done, project)
  spec new_due = cost_in_parts(election, later, project)

  require extends(later, earlier, cut), 0 <= done <= earlier.rounds.size
  require 0 <= project < election.projects.size

  claim is_price(new_held, new_due, top, under) == is_price(held, due, top, cut * under)
  claim falls_short(new_held, new_due, top, under) == falls_short(held, due, top, cut * under)
  claim paying_top(new_held, top, under) == paying_top(held, top, cut * under)

  prove every at, voter in lists_with(project, election.ballots) {
    new_held[at] == held[at] * cut
  } by {
    purse_is_cut(later, earlier, cut, done, election.ballots[voter])
  }

  prove every at, purse in held { new_held[at] * under == purse * (cut * under) }
  prove collected(new_held, top, under) == collected(held, top, cut * under)
}

pub proof fn rounds_stay_paid(election: Election, later: Ledger, earlier: Ledger, cut: Int) {
  spec done = earlier.rounds.size
  spec newest = later.rounds[done]
  spec held = holdings(election, earlier, done, newest.project)

  require extends(later, earlier, cut), is_running_after(election, earlier, done, newest.project)
  require every at in 0..done { is_paid_round(election, earlier, at) }
  require is_price(held, cost_in_parts(election, earlier, newest.project), newest.top.value(), cut)
  require newest.top_payers == paying_top(held, newest.top.value(), cut)

  claim every at in 0..later.rounds.size { is_paid_round(election, later, at) }

  prove every at in 0..done { is_paid_round(election, later, at) } by {
    round_stays_paid(election, later, earlier, cut, at)
  }

  price_is_cut(election, later, earlier, cut, done, newest.project, newest.top.value(), 1)
}

proof fn round_stays_paid(election: Election, later: Ledger, earlier: Ledger, cut: Int, at: Int) {
  require extends(later, earlier, cut),
    0 <= at < earlier.rounds.size,
    is_paid_round(election, earlier, at)
  claim is_paid_round(election, later, at)

  project = earlier.rounds[at].project
  top = earlier.rounds[at].top.value()
  price_is_cut(election, later, earlier, cut, at, project, top * cut, 1)
  equal_tops_agree(
    holdings(election, earlier, at, project),
    cost_in_parts(election, earlier, project),
    top,
    1,
    top * cut,
    cut,
  )
}

pub proof fn rounds_stay_best(election: Election, later: Ledger, earlier: Ledger, cut: Int) {
  spec done = earlier.rounds.size
  spec newest = later.rounds[done]

  require extends(later, earlier, cut), newest.project < election.projects.size
  require every at in 0..done { is_best_round(election, earlier, at) }
  require every other in 0..election.projects.size {
    if other != newest.project and is_running_after(election, earlier, done, other) {
      loses_to(election, earlier, done, other, newest.project, newest.top.value(), cut)
    }
  }

  claim every at in 0..later.rounds.size { is_best_round(election, later, at) }

  prove every at in 0..done { is_best_round(election, later, at) } by {
    round_stays_best(election, later, earlier, cut, at)
  }

  prove every other in 0..election.projects.size {
    if other != newest.project and is_running_after(election, later, done, other) {
      loses_to(election, later, done, other, newest.project, newest.top.value(), 1)
    }
  } by {
    level_top = newest.top.value() * ranked_units(election, other)
    units = ranked_units(election, newest.project)
    price_is_cut(election, later, earlier, cut, done, other, level_top, units)
  }
}

proof fn round_stays_best(election: Election, later: Ledger, earlier: Ledger, cut: Int, at: Int) {
  require extends(later, earlier, cut),
    0 <= at < earlier.rounds.size,
    is_best_round(election, earlier, at)
  claim is_best_round(election, later, at)

  winner = earlier.rounds[at].project
  top = earlier.rounds[at].top.value()
  prove every other in 0..election.projects.size {
    if other != winner and is_running_after(election, later, at, other) {
      loses_to(election, later, at, other, winner, top * cut, 1)
    }
  } by {
    level_top = top * ranked_units(election, other)
    units = ranked_units(election, winner)
    price_is_cut(election, later, earlier, cut, at, other, level_top * cut, units)
    equal_tops_agree(
      holdings(election, earlier, at, other),
      cost_in_parts(election, earlier, other),
      level_top,
      units,
      level_top * cut,
      cut * units,
    )
  }
}

pub spec fn is_too_low(election: Election, ledger: Ledger, project: Int, score: Int) -> Bool {
  require 0 <= project < election.projects.size

  falls_short(
    holdings(election, ledger, ledger.rounds.size, project),
    cost_in_parts(election, ledger, project),
    score * ranked_units(election, project),
    1,
  )
}

// Purses only shrink.
pub proof fn stays_too_low(
  election: Election,
  later: Ledger,
  earlier: Ledger,
  cut: Int,
  project: Int,
  score: Int,
) {
  require extends(later, earlier, cut), 0 <= project < election.projects.size
  require is_too_low(election, earlier, project, score)
  claim is_too_low(election, later, project, score * cut)

  top = score * ranked_units(election, project)
  done = earlier.rounds.size
  equal_tops_agree(
    holdings(election, earlier, done, project),
    cost_in_parts(election, earlier, project),
    top,
    1,
    top * cut,
    cut,
  )
  price_is_cut(election, later, earlier, cut, done, project, top * cut, 1)
  less_collects_less(
    holdings(election, later, done + 1, project),
    holdings(election, later, done, project),
    top * cut,
  )
}

proof fn less_collects_less(less: [Int], more: [Int], top: Int) {
  require less.size == more.size, every at, purse in more { less[at] <= purse }
  decreases less.size
  claim collected(less, top, 1) <= collected(more, top, 1)

  if less.size > 0 {
    less_collects_less(less[..less.size - 1], more[..more.size - 1], top)
  }
}

proof fn only_supporters_pay(ballots: [List<Position>], ledger: Ledger, at: Int) {
  require 0 <= at < ledger.rounds.size
  decreases ballots.size

  spec round = ledger.rounds[at]
  claim ballots.sum(ballot => paid_in(ledger, at, ballot)) == collected(
    lists_with(round.project, ballots).map(voter => purse_after(ledger, at, ballots[voter])),
    round.top.value(),
    1,
  )

  if ballots.last() is some(last) {
    others = ballots[..ballots.size - 1]
    only_supporters_pay(others, ledger, at)
    held = lists_with(round.project, others).map(voter => purse_after(ledger, at, others[voter]))
    prove lists_with(round.project, ballots).map(voter => purse_after(ledger, at, ballots[voter]))
      == if last.has(round.project) { held + [purse_after(ledger, at, last)] } else { held }
  }
}

proof fn money_is_conserved(election: Election, ledger: Ledger, done: Int) {
  require shares_budget(election, ledger), 0 <= done <= ledger.rounds.size
  require every at in 0..ledger.rounds.size { is_paid_round(election, ledger, at) }
  decreases done

  spec winners = ledger.rounds.map(round => round.project)
  claim election.ballots.sum(ballot => purse_after(ledger, done, ballot))
    == ledger.purse.value() * election.ballots.size
      - ledger.scale.value() * election.total_cost(winners[..done])

  if done > 0 {
    money_is_conserved(election, ledger, done - 1)
    round_is_paid_whole(election, ledger, done - 1)
    prove election.total_cost(winners[..done])
      == election.total_cost(winners[..done - 1]) + election.projects[winners[done - 1]].cost
    prove election.ballots.sum(ballot => paid_in(ledger, done - 1, ballot))
      == election.ballots.sum(ballot => purse_after(ledger, done - 1, ballot))
        - election.ballots.sum(ballot => purse_after(ledger, done, ballot))
  } else {
    prove election.ballots.sum(ballot => purse_after(ledger, done, ballot))
      == ledger.purse.value() * election.ballots.size
  }
}

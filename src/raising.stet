// Runs the main rounds afresh with larger and larger purses, and finds the step that stands.
import ./amount { is_less, natural }
import ./election { Election }
import ./leftovers { is_full, nothing_fits }
import ./method { is_count, main_winners_can_be_funded }
import ./rounds { Ledger, run_rounds }
import ./vote { Position, Raise }

// Why the purses weren't raised any further. If several apply, it's the first.
pub type Stop =
  | nothing_fits  // No approved project that's still in the running fits in what's left.
  | max_steps     // The vote allows no more steps.
  | over_budget   // The next step's winners cost more than the budget.

// `steps` has the main rounds' winners at each step from 0. That includes one that went over the
// budget, which comes after the step that stands.
pub data Raising { steps: List<List<Position>>, stopped: Stop }

// Returns the ledger of the step that stands, and how it was reached if the vote declared a raise.
pub fn run_steps(election: Election) -> (Ledger, Raising?) {
  claim is_count(election, result.0) and election.can_fund(result.0.winners())
  claim follows_raise(election, result.0, result.1)

  var ledger = run_rounds(election, percent: 0)
  proof main_winners_can_be_funded(election, ledger)
  raise = election.raise else return (ledger, none)

  var steps: List<List<Position>> = [ledger.winners()]
  loop {
    // The ledger is the last step's, and no step before it should have stopped the raising.
    invariant is_count(election, ledger) and election.can_fund(ledger.winners())
    invariant are_steps(election, raise, steps)
    invariant reaches(election, raise, steps, steps.size - 1, ledger)

    step = steps.size - 1
    if nothing_fits(election, steps[step]) {
      return (ledger, Raising { steps, stopped: :nothing_fits })
    }

    if step == raise.max_steps { return (ledger, Raising { steps, stopped: :max_steps }) }

    next = run_rounds(election, percent: (step + 1) * raise.step_percent)
    steps.push(next.winners())
    if is_less(natural(election.budget), election.spending(next.winners())) {
      return (ledger, Raising { steps, stopped: :over_budget })
    }

    proof main_winners_can_be_funded(election, next)
    ledger = next
  }
}

// Without a raise, step 0 stands. With one, the steps end just where its rules say.
pub spec fn follows_raise(election: Election, ledger: Ledger, raising: Raising?) -> Bool {
  raise = election.raise else return raising is none and ledger.percent == 0
  run = raising else return false
  last = run.steps.size - if run.stopped is :over_budget { 2 } else { 1 }
  are_steps(election, raise, run.steps)
    and reaches(election, raise, run.steps, last, ledger)
    and stop_at(election, raise, run.steps, last) == run.stopped
}

// Step k has the winners of main rounds whose purses are k times `step_percent` above step 0's.
spec fn are_steps(election: Election, raise: Raise, steps: [List<Position>]) -> Bool {
  every step, winners in steps { wins_at(election, step * raise.step_percent, winners) }
}

spec fn wins_at(election: Election, percent: Int, winners: [Position]) -> Bool {
  opaque
  any ledger: Ledger {
    ledger.percent == percent and is_count(election, ledger) and ledger.winners() == winners
  }
}

// The ledger is that of step `last`, and no earlier step had a reason to stop.
spec fn reaches(
  election: Election,
  raise: Raise,
  steps: [List<Position>],
  last: Int,
  ledger: Ledger,
) -> Bool {
  0 <= last < steps.size
    and last <= raise.max_steps
    and ledger.percent == last * raise.step_percent
    and ledger.winners() == steps[last]
    and every step in 0..last { stop_at(election, raise, steps, step) is none }
}

// The first reason to stop that applies at a step.
spec fn stop_at(election: Election, raise: Raise, steps: [List<Position>], step: Int) -> Stop? {
  require 0 <= step < steps.size

  if is_full(election, steps[step]) { return :nothing_fits }
  if step == raise.max_steps { return :max_steps }
  if step + 1 < steps.size and election.total_cost(steps[step + 1]) > election.budget {
    return :over_budget
  }

  none
}

// Chooses community projects by the method of equal shares. This is what other programs import, and
// src/ has the code and its claims. Start with `count`.
pub module

import ./src/account as accounts
import ./src/amount
import ./src/election
import ./src/equal_shares as counting
import ./src/problem
import ./src/raising
import ./src/receipt as receipts
import ./src/report
import ./src/rounds
import ./src/split
import ./src/vote
import ./src/vote_file

// What the organizers supply.
pub type Vote = vote.Vote
pub type Project = vote.Project
pub type Ballot = vote.Ballot
pub type CastAt = vote.CastAt
pub type Budget = vote.Budget
pub type Cost = vote.Cost
pub type LeftoverRule = vote.LeftoverRule
pub type Ranking = vote.Ranking
pub type Raise = vote.Raise
pub type StepPercent = vote.StepPercent
pub type MaxSteps = vote.MaxSteps

// Why a vote is refused.
pub type Unreadable = vote_file.Unreadable
pub type Problem = problem.Problem

// The result of a count, in exact amounts.
pub type Outcome = counting.Outcome
pub type Election = election.Election
pub type Position = vote.Position
pub type Ledger = rounds.Ledger
pub type Round = rounds.Round
pub type Percent = rounds.Percent
pub type Raising = raising.Raising
pub type Stop = raising.Stop
pub type Payers = split.Payers
pub type Amount = amount.Amount
pub type Receipt = receipts.Receipt
pub type Payment = receipts.Payment

// What gets published. An Account and a Statement can be written as JSON.
pub type Account = accounts.Account
pub type RaiseHistory = accounts.RaiseHistory
pub type Change = accounts.Change
pub type MainRound = accounts.MainRound
pub type Award = accounts.Award
pub type Entry = accounts.Entry
pub type Figure = accounts.Figure
pub type Unfunded = accounts.Unfunded
pub type Reason = accounts.Reason
pub type Statement = accounts.Statement
pub type Charge = accounts.Charge

// Reads a vote from JSON, and refuses a member that's unknown or repeated.
pub fn read_vote(input: [u8]) -> Vote fails Unreadable { vote_file.read_vote(input) }

// Runs the main rounds at each step of any raise, and then spends the leftovers by the vote's rule.
pub fn count(vote: Vote) -> Outcome fails Problem { counting.count(vote) }

pub fn account_of(outcome: Outcome) -> Account { accounts.account_of(outcome) }
pub fn account_text(account: Account) -> Text { report.account_text(account) }

// Returns the receipt for a voter's latest ballot, or none if they didn't vote. Ids match as they
// do in the count. The outcome has to be this vote's.
pub fn receipt_for_voter(vote: Vote, outcome: Outcome, voter: Str) -> Receipt? {
  receipts.receipt_for_voter(vote, outcome, voter)
}

// Returns the receipt of a voter whose latest ballot approves these projects, or none if nobody's
// does. To find a given voter's, use `receipt_for_voter`.
pub fn receipt_for(outcome: Outcome, approves: [Text]) -> Receipt? {
  receipts.receipt_for(outcome, approves)
}

// The receipt has to come from the same outcome.
pub fn statement_of(outcome: Outcome, receipt: Receipt) -> Statement {
  accounts.statement_of(outcome, receipt)
}

pub fn statement_text(statement: Statement) -> Text { report.statement_text(statement) }

// What the organizers supply.
import json { Json }

// Budgets and costs are whole numbers of one unit, such as New Taiwan dollars.
pub type Budget = Int where it >= 0
pub type Cost = Int where it >= 1

// A project's position in the vote's list of projects.
pub type Position = Size

// Ballots and rival sets refer to a project by its id. The name is only for people to read.
pub data Project { id: Text, name: Text? = none, cost: Cost }

// When a ballot was cast, in a unit that the organizers choose. Larger is later.
pub type CastAt = Int where it >= 0

// `approves` has the ids of projects, in any order.
pub data Ballot { voter: Text, cast_at: CastAt? = none, approves: List<Text> }

// A null could be a time that got lost.
Ballot is Json { null_is_none = false }

// What to do with the money that the main rounds leave.
pub type LeftoverRule =
  | keep           // Leave it unspent.
  | most_approved  // Fund the projects that still fit, starting with the most approved.
  | best_value     // The same, starting with the most approvals for each unit of cost.

// Which of the projects that can be paid for a main round funds.
pub type Ranking =
  | top_contribution  // The one with the smallest top contribution.
  | per_cost          // The one whose top contribution, divided by its cost, is smallest.

pub type StepPercent = Int where 1 <= it <= 100
pub type MaxSteps = Int where 1 <= it <= 1_000

// Each step adds `step_percent` of the starting purse to every purse, and counts again.
pub data Raise { step_percent: StepPercent, max_steps: MaxSteps }

// This has no line for Json, since `json.decode` would then skip a misspelled "rivals". Read
// one with `read_vote`.
pub data Vote {
  budget: Budget,
  leftovers: LeftoverRule,
  ranking: Ranking = :top_contribution,
  raise: Raise? = none,
  projects: List<Project>,
  rivals: List<List<Text>> = [],  // Each set has the ids of projects that need the same site.
  ballots: List<Ballot>,
}

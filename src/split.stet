// Splits a cost among its supporters as evenly as their purses allow.
import big { Nat }
import ./amount { is_less, minus, natural, quotient, times }

pub type Payers = Size where it >= 1

// `payers` supporters share `rest` equally, so the top contribution is `rest / payers`. The others
// hold less than that, and pay all that they have.
pub data Split { rest: Nat, payers: Payers }

// Returns the split of `due` that has the smallest top contribution, or none if the purses hold too
// little. The purses and `due` are in parts of the same size.
pub fn cheapest_split(take purses: List<Nat>, due: Nat) -> Split? {
  purses.sort_with(is_less)

  var rest = due
  for at, purse in purses {
    payers = purses.size - at
    if not is_less(times(purse, payers), rest) { return Split { rest, payers } }
    rest = minus(rest, purse)
  }

  none
}

// Returns -1, 0 or 1 as this split's top contribution is below, equal to or above the other's.
pub fn Split.compare(self, other: Split) -> Int {
  times(@rest, other.payers).compare(times(other.rest, @payers))
}

pub fn Split.is_at_most(self, parts: Nat) -> Bool { not is_less(times(parts, @payers), @rest) }

// Returns the largest whole number of parts that's below the top contribution.
pub fn Split.just_below(self) -> Nat { quotient(minus(@rest, natural(1)), natural(@payers)) }

// Splits a cost among its supporters as evenly as their purses allow.
part lemmas/split

import big { Nat }
import ./amount { is_less, minus, natural, quotient, times }

pub type Payers = Size where it >= 1

// `payers` supporters share `rest` equally, so the top contribution is `rest / payers`. The others
// hold less than that, and pay all that they have.
pub data Split { rest: Nat, payers: Payers }

// What's collected if each purse pays `top / cut`, or all that it has if that's less. To stay
// whole, the answer is multiplied by `cut`.
pub spec fn collected(purses: [Int], top: Int, cut: Int) -> Int {
  purses.sum(purse => min(purse * cut, top))
}

pub spec fn falls_short(purses: [Int], due: Int, top: Int, cut: Int) -> Bool {
  collected(purses, top, cut) < due * cut
}

// A top contribution of `top / cut` collects exactly what's due, and somebody does pay that much.
pub spec fn is_price(purses: [Int], due: Int, top: Int, cut: Int) -> Bool {
  collected(purses, top, cut) == due * cut and purses.any(purse => purse * cut >= top)
}

// How many purses can pay a top contribution of `top / cut` in full.
pub spec fn paying_top(purses: [Int], top: Int, cut: Int) -> Int {
  purses.count(purse => purse * cut >= top)
}

pub spec fn values(purses: [Nat]) -> [Int] { purses.map(purse => purse.value()) }

// Returns the split of `due` that has the smallest top contribution, or none if the purses hold too
// little. The purses and `due` are in parts of the same size.
pub fn cheapest_split(take purses: List<Nat>, due: Nat) -> Split? {
  spec held = values(old purses)

  require not due.is_zero()
  claim (result is none) == (held.sum() < due.value())
  claim if result is some(split) {
    is_price(held, due.value(), split.rest.value(), split.payers)
      and split.payers == paying_top(held, split.rest.value(), split.payers)
  }

  purses.sort_with(is_less)
  spec sorted = values(purses)

  var rest = due
  for at, purse in purses {
    invariant rest.value() == due.value() - sorted[..at].sum() and rest.value() > 0
    invariant at == 0 or sorted[at - 1] * (purses.size - at) < rest.value()

    payers = purses.size - at
    if not is_less(times(purse, payers), rest) {
      proof price_at(sorted, due.value(), at)
      proof price_ignores_order(sorted, held, due.value(), rest.value(), payers)
      return Split { rest, payers }
    }

    rest = minus(rest, purse)
  }

  none
}

// Returns -1, 0 or 1 as this split's top contribution is below, equal to or above the other's.
pub fn Split.compare(self, other: Split) -> Int {
  times(@rest, other.payers).compare(times(other.rest, @payers))
}

// Multiplies the top contribution.
pub fn Split.scaled(self, factor: Int) -> Split { Split { ..self, rest: times(@rest, factor) } }

pub fn Split.is_at_most(self, parts: Nat) -> Bool { not is_less(times(parts, @payers), @rest) }

// Returns the largest whole number of parts that's below the top contribution.
pub fn Split.just_below(self) -> Nat {
  claim result.value() * @payers < @rest.value()

  quotient(minus(@rest, natural(1)), natural(@payers))
}

// A price is the smallest top contribution that pays for a project: any lower one falls short.
pub proof fn nothing_lower_pays(
  purses: [Int],
  due: Int,
  top: Int,
  cut: Int,
  low: Int,
  low_cut: Int,
) {
  require cut > 0, low_cut > 0, is_price(purses, due, top, cut), low * cut < top * low_cut
  claim falls_short(purses, due, low, low_cut)

  collected_is_monotonic(purses, top, cut, low, low_cut)
}

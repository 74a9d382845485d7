// Facts about what a top contribution collects.
part of split

// In sorted purses, the price is found where the first purse can afford an equal share of the rest.
proof fn price_at(sorted: [Int], due: Int, at: Int) {
  spec rest = due - sorted[..at].sum()
  spec payers = sorted.size - at

  require 0 <= at < sorted.size
  require every j in 0..sorted.size {
    every i in 0..j { sorted[i] <= sorted[j] }
  }

  require at == 0 or sorted[at - 1] * payers < rest, sorted[at] * payers >= rest

  claim is_price(sorted, due, rest, payers)
  claim sorted.sum() >= due
  claim paying_top(sorted, rest, payers) == payers

  all_pay_everything(sorted[..at], rest, payers)
  all_pay_the_top(sorted[at..], rest, payers)
  collected_is_limited(sorted, rest, payers)
  prove every purse in sorted[..at] { purse * payers < rest }
  prove paying_top(sorted[at..], rest, payers) == payers
}

proof fn all_pay_everything(purses: [Int], top: Int, cut: Int) {
  require every purse in purses { purse * cut <= top }
  claim collected(purses, top, cut) == purses.sum() * cut
}

proof fn all_pay_the_top(purses: [Int], top: Int, cut: Int) {
  require every purse in purses { purse * cut >= top }
  claim collected(purses, top, cut) == purses.size * top
}

proof fn collected_is_limited(purses: [Int], top: Int, cut: Int) {
  claim collected(purses, top, cut) <= purses.sum() * cut
}

proof fn price_ignores_order(a: [Int], b: [Int], due: Int, top: Int, cut: Int) {
  require is_permutation(a, b), is_price(a, due, top, cut)
  claim is_price(b, due, top, cut), a.sum() == b.sum()
  claim paying_top(a, top, cut) == paying_top(b, top, cut)
}

// A lower top contribution collects no more, and less if somebody paid the higher one.
proof fn collected_is_monotonic(purses: [Int], top: Int, cut: Int, low: Int, low_cut: Int) {
  require cut > 0, low_cut > 0, low * cut <= top * low_cut
  decreases purses.size
  claim collected(purses, low, low_cut) * cut <= collected(purses, top, cut) * low_cut
  claim if low * cut < top * low_cut and purses.any(purse => purse * cut >= top) {
    collected(purses, low, low_cut) * cut < collected(purses, top, cut) * low_cut
  }

  if purses.last() is some(last) {
    collected_is_monotonic(purses[..purses.size - 1], top, cut, low, low_cut)
    payment_is_monotonic(last, top, cut, low, low_cut)
  }
}

proof fn payment_is_monotonic(purse: Int, top: Int, cut: Int, low: Int, low_cut: Int) {
  require cut > 0, low_cut > 0, low * cut <= top * low_cut
  claim min(purse * low_cut, low) * cut <= min(purse * cut, top) * low_cut
  claim if low * cut < top * low_cut and purse * cut >= top {
    min(purse * low_cut, low) * cut < min(purse * cut, top) * low_cut
  }
}

// It doesn't matter how a top contribution is written as a fraction.
pub proof fn equal_tops_agree(
  purses: [Int],
  due: Int,
  top: Int,
  cut: Int,
  same: Int,
  same_cut: Int,
) {
  require cut > 0, same_cut > 0, same * cut == top * same_cut
  claim is_price(purses, due, top, cut) == is_price(purses, due, same, same_cut)
  claim falls_short(purses, due, top, cut) == falls_short(purses, due, same, same_cut)
  claim paying_top(purses, top, cut) == paying_top(purses, same, same_cut)

  collected_is_monotonic(purses, top, cut, same, same_cut)
  collected_is_monotonic(purses, same, same_cut, top, cut)
  prove every purse in purses { (purse * cut >= top) == (purse * same_cut >= same) }
}

pub proof fn lower_falls_short_too(
  purses: [Int],
  due: Int,
  top: Int,
  cut: Int,
  low: Int,
  low_cut: Int,
) {
  require cut > 0, low_cut > 0, low * cut <= top * low_cut, falls_short(purses, due, top, cut)
  claim falls_short(purses, due, low, low_cut)

  collected_is_monotonic(purses, top, cut, low, low_cut)
}

pub proof fn too_little_falls_short(purses: [Int], due: Int, top: Int, cut: Int) {
  require cut > 0, purses.sum() < due
  claim falls_short(purses, due, top, cut)

  collected_is_limited(purses, top, cut)
}

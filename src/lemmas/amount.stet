// Shows that Euclid's algorithm puts a fraction in lowest terms.
part of amount

spec fn euclid(a: Int, b: Int) -> Int {
  require a >= 0, b >= 0
  decreases b
  claim result > 0 or (a == 0 and b == 0)

  if b == 0 { a } else { euclid(b, a % b) }
}

// Each of `a` and `b` is a multiple of their divisor, which is a sum of multiples of them.
spec data Multiples { in_a: Int, in_b: Int, of_a: Int, of_b: Int }

spec fn multiples(a: Int, b: Int) -> Multiples {
  require a >= 0, b >= 0
  decreases b
  claim result.in_a >= 0 and result.in_b >= 0
  claim a == result.in_a * euclid(a, b) and b == result.in_b * euclid(a, b)
  claim result.of_a * result.in_a + result.of_b * result.in_b == 1

  if b == 0 { return Multiples { in_a: 1, in_b: 0, of_a: 1, of_b: 0 } }
  next = multiples(b, a % b)
  Multiples {
    in_a: a / b * next.in_a + next.in_b,
    in_b: next.in_a,
    of_a: next.of_b,
    of_b: next.of_a - a / b * next.of_b,
  }
}

proof fn reduced_is_exact(text: [u8], over: Int, under: Int, reduced: Fraction) {
  require over >= 0, under > 0, text == reduced.text()
  require reduced.over == over / euclid(over, under), reduced.under == under / euclid(over, under)
  claim is_exact(text, over, under)

  found = multiples(over, under)
  division_is_unique(under, euclid(over, under), found.in_b, 0)
  prove every factor in 2..=reduced.under {
    reduced.over % factor != 0 or reduced.under % factor != 0
  } by {
    no_common_factor(reduced.over, reduced.under, found.of_a, found.of_b, factor)
  }
}

proof fn no_common_factor(a: Int, b: Int, of_a: Int, of_b: Int, factor: Int) {
  require a >= 0, b >= 0, of_a * a + of_b * b == 1, factor >= 2
  claim a % factor != 0 or b % factor != 0

  if a % factor == 0 and b % factor == 0 {
    prove (of_a * (a / factor) + of_b * (b / factor)) * factor == 1
  }
}

// Exact amounts of money.
part lemmas/amount

import big { Nat }

// A whole number of parts, where `scale` parts make one unit of the budget's currency. It needn't
// be in lowest terms, so to compare amounts that have different scales, compare their `exact()`.
pub data Amount { parts: Nat, scale: Nat } where not scale.is_zero()

// The amount is `over / under`.
pub spec fn Amount.equals(self, over: Int, under: Int) -> Bool {
  under > 0 and @parts.value() * under == over * @scale.value()
}

spec data Fraction { over: Int, under: Int }

spec fn Fraction.is_in_lowest_terms(self) -> Bool {
  @over >= 0
    and @under > 0
    and every factor in 2..=@under { @over % factor != 0 or @under % factor != 0 }
}

spec fn Fraction.text(self) -> [u8] {
  if @under == 1 {
    signed_decimal(@over)
  } else {
    signed_decimal(@over) + ['/'] + signed_decimal(@under)
  }
}

// The text is a fraction in lowest terms that equals `over / under`.
pub spec fn is_exact(text: [u8], over: Int, under: Int) -> Bool {
  opaque
  under > 0 and any fraction: Fraction {
    text == fraction.text()
      and fraction.over * under == over * fraction.under
      and fraction.is_in_lowest_terms()
  }
}

// Returns the amount in lowest terms, such as 100/3 or 25.
pub fn Amount.exact(self) -> Text {
  claim is_exact(result, @parts.value(), @scale.value())

  common = greatest_common_divisor(@parts, @scale)
  over = quotient(@parts, common)
  under = quotient(@scale, common)
  text = if under == natural(1) { over.decimal() } else { "{over.decimal()}/{under.decimal()}" }
  proof reduced_is_exact(text, @parts.value(), @scale.value(), Fraction {
    over: over.value(),
    under: under.value(),
  })

  text
}

// The nearest number of hundredths to `over / under`, where a half goes up.
spec fn nearest_hundredths(over: Int, under: Int) -> Int {
  require over >= 0, under > 0
  claim result >= 0
  claim (2 * result - 1) * under <= 200 * over < (2 * result + 1) * under

  (200 * over + under) / (2 * under)
}

// The text is `over / under` to two places, and says so unless that's exact.
pub spec fn is_readable(text: [u8], over: Int, under: Int) -> Bool {
  opaque
  if over < 0 or under <= 0 { return false }
  hundredths = nearest_hundredths(over, under)
  whole = decimal_with_commas(hundredths / 100)
  places = "." + zero_padded(hundredths % 100, 2)
  if hundredths * under == 100 * over {
    text == if hundredths % 100 == 0 { whole } else { whole + places }
  } else {
    text == if hundredths == 0 { "less than 0.01" } else { "about " + whole + places }
  }
}

// Returns the amount as people would write it, such as 1,200 or 12.50, and says so if it's rounded.
pub fn Amount.readable(self) -> Text {
  claim is_readable(result, @parts.value(), @scale.value())

  hundredths = times(@parts, 100)
  rounded = quotient(times(hundredths, 2).add(@scale), times(@scale, 2))
  prove rounded.value() == nearest_hundredths(@parts.value(), @scale.value())
  units = quotient(rounded, natural(100))
  cents = minus(rounded, times(units, 100))
  whole = units.decimal().with_commas()
  prove whole == decimal_with_commas(rounded.value() / 100)
  places = ".{cents.decimal().pad_start(2, '0')}"
  prove places == "." + zero_padded(rounded.value() % 100, 2)

  if rounded.mul(@scale).compare(hundredths) == 0 {
    return if cents.is_zero() { whole } else { whole + places }
  }

  if rounded.is_zero() { "less than 0.01" } else { "about {whole}{places}" }
}

pub fn natural(number: Int) -> Nat {
  require number >= 0
  claim result.value() == number

  Nat.from_u64(u64(number))
}

pub fn times(parts: Nat, factor: Int) -> Nat {
  require factor >= 0
  claim result.value() == parts.value() * factor

  parts.mul(natural(factor))
}

pub fn minus(parts: Nat, less: Nat) -> Nat {
  claim result.value() == parts.value() - less.value()

  parts.checked_sub(less) else panic("an amount is never negative")
}

pub fn is_less(a: Nat, b: Nat) -> Bool {
  claim result == (a.value() < b.value())

  a.compare(b) < 0
}

pub fn quotient(dividend: Nat, divisor: Nat) -> Nat {
  claim divisor.value() > 0 and result.value() == dividend.value() / divisor.value()

  (dividend.div_rem(divisor) else panic("no scale or number of payers is zero")).quotient
}

// `Nat.gcd` gives the same answer, but it has no proof for `exact` to rely on.
fn greatest_common_divisor(a: Nat, b: Nat) -> Nat {
  claim result.value() == euclid(a.value(), b.value())

  var dividend = a, divisor = b
  loop {
    // Each step leaves the two numbers with the same common divisors.
    invariant euclid(dividend.value(), divisor.value()) == euclid(a.value(), b.value())

    division = dividend.div_rem(divisor) else return dividend
    dividend = divisor
    divisor = division.remainder
  }
}

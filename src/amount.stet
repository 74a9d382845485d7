// Exact amounts of money.
import big { Nat }

// A whole number of parts, where `scale` parts make one unit of the budget's currency. It needn't
// be in lowest terms, so to compare amounts that have different scales, compare their `exact()`.
pub data Amount { parts: Nat, scale: Nat } where not scale.is_zero()

// The amount is `over / under`.
pub spec fn Amount.equals(self, over: Int, under: Int) -> Bool {
  under > 0 and @parts.value() * under == over * @scale.value()
}

// Returns the amount in lowest terms, such as 100/3 or 25.
pub fn Amount.exact(self) -> Text {
  common = @parts.gcd(@scale)
  numerator = quotient(@parts, common)
  if common == @scale { "{numerator}" } else { "{numerator}/{quotient(@scale, common)}" }
}

// Returns the amount as people would write it, such as 1,200 or 12.50, and says so if it's rounded.
pub fn Amount.readable(self) -> Text {
  hundredths = times(@parts, 100)
  rounded = quotient(times(hundredths, 2).add(@scale), times(@scale, 2))
  digits = rounded.decimal().pad_start(3, '0')
  text = "{digits[..digits.size - 2].with_commas()}.{digits[digits.size - 2..]}"

  if rounded.mul(@scale) == hundredths { return text.trim_suffix(".00") }
  if rounded.is_zero() { "less than 0.01" } else { "about {text}" }
}

pub fn natural(number: Int) -> Nat {
  require number >= 0
  claim result.value() == number

  Nat.from_u64(u64(number))
}

pub fn times(parts: Nat, factor: Int) -> Nat {
  require factor >= 0
  claim result.value() == parts.value() * factor

  parts.mul(natural(factor))
}

pub fn minus(parts: Nat, less: Nat) -> Nat {
  claim result.value() == parts.value() - less.value()

  parts.checked_sub(less) else panic("an amount is never negative")
}

pub fn is_less(a: Nat, b: Nat) -> Bool {
  claim result == (a.value() < b.value())

  a.compare(b) < 0
}

pub fn quotient(dividend: Nat, divisor: Nat) -> Nat {
  claim divisor.value() > 0 and result.value() == dividend.value() / divisor.value()

  (dividend.div_rem(divisor) else panic("no scale or number of payers is zero")).quotient
}

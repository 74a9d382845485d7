fn fraction(parts: Int, scale: Int) -> Amount {
  Amount { parts: natural(parts), scale: natural(scale) }
}

test "an exact amount is in lowest terms" {
  expect fraction(200, 6).exact() == "100/3"
  expect fraction(150, 6).exact() == "25"
  expect fraction(0, 6).exact() == "0"
}

test "a readable amount says when it's rounded" {
  expect fraction(3600, 3).readable() == "1,200"
  expect fraction(25, 2).readable() == "12.50"
  expect fraction(1, 100).readable() == "0.01"
  expect fraction(0, 7).readable() == "0"
  expect fraction(200, 3).readable() == "about 66.67"
  expect fraction(1, 8).readable() == "about 0.13"
  expect fraction(999_999, 1000).readable() == "about 1,000.00"
  expect fraction(1, 200).readable() == "about 0.01"
  expect fraction(1, 1000).readable() == "less than 0.01"
}

test "amounts may be wider than a machine word" {
  scale = natural(7).pow(100)
  third = Amount { parts: times(scale, Int.max_value()), scale: times(scale, 3) }
  expect third.exact() == "9223372036854775807/3"
  expect third.readable() == "about 3,074,457,345,618,258,602.33"
}

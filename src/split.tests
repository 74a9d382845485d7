import ./amount { natural }

fn split_of(purses: [Int], due: Int) -> Split? { cheapest_split(purses.map(natural), natural(due)) }
fn shared(rest: Int, payers: Payers) -> Split { Split { rest: natural(rest), payers } }

test "supporters who can afford it pay equally" {
  expect split_of([50, 40, 90], 100) == shared(100, 3)
}

test "supporters who can't pay all that they have, and the others make it up" {
  expect split_of([90, 0, 10, 60], 100) == shared(90, 2)
  expect split_of([90, 30, 10], 100) == shared(60, 1)
}

test "a cost may take every purse, but no more" {
  expect split_of([30, 40, 30], 100) == shared(40, 1)
  expect split_of([30, 40, 30], 101) is none
  expect split_of([], 1) is none
}

test "splits compare by their top contributions" {
  expect shared(100, 3).compare(shared(67, 2)) == -1
  expect shared(100, 4).compare(shared(25, 1)) == 0
  expect shared(100, 3).compare(shared(33, 1)) == 1
}

test "the number just below a top contribution is never equal to it" {
  expect shared(100, 3).just_below() == natural(33)
  expect shared(100, 4).just_below() == natural(24)
  expect shared(100, 4).is_at_most(natural(25))
  expect not shared(100, 3).is_at_most(natural(33))
}

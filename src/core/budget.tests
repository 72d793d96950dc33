fn line(month: time.Month, category_id: Int, amount: Euros) -> Line {
  Line { month: YearMonth { year: 2027, month }, category_id, amount }
}

fn share(category_id: Int, weight: Weight) -> Share { Share { category_id, weight } }

test "a merge adds up each month apart" {
  lines = [line(1, 1, 10.01), line(2, 1, 5), line(1, 2, 0.99)]
  expect reallocate(lines, [share(3, 1)]) == [line(1, 3, 11), line(2, 3, 5)]
}

test "the odd cent goes to the share that lost most by rounding, or else to the first" {
  expect reallocate([line(1, 1, 100)], [share(2, 1), share(3, 2)])
    == [line(1, 2, 33.33), line(1, 3, 66.67)]
  expect reallocate([line(1, 1, 0.01)], [share(2, 1), share(3, 1)])
    == [line(1, 2, 0.01), line(1, 3, 0)]
}

test "weights in cents give exact amounts, even for the largest line" {
  expect reallocate([line(1, 1, 1_000_000_000)], [share(2, 99_999_999_999), share(3, 1)])
    == [line(1, 2, 999_999_999.99), line(1, 3, 0.01)]
}

expect reallocate([], [share(1, 1)]).is_empty()

test "each part is within a cent of its exact share" (
  cents: u32,
  first: Weight,
  rest: List<Weight>,
) {
  var shares = [share(0, first)] + rest.map(weight => share(1, weight))
  whole = shares.sum(each_share => i128(each_share.weight))
  for at, part in reallocate([line(1, 9, Euros.units(cents))], shares) {
    gap = i128(part.amount.units) * whole - i128(cents) * shares[at].weight
    expect part.amount >= 0 and -whole < gap < whole
  }
}

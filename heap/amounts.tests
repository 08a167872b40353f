fn sum_of(parts: [(Int, u32)]) -> Amount {
  var sum = Amount.whole(0)
  for (bytes, keeper_count) in parts { sum.add(Amount.part_of(bytes, keeper_count)) }
  sum
}

expect round_to(List.filled(3, Amount.part_of(100, 3)), 100) == [34, 33, 33]
expect round_to([], 0) == []

test "an amount that's a whole number stays so, whichever way the bill was rounded" {
  amounts = [Amount.whole(5), Amount.part_of(9, 10), sum_of([(1, 3), (4, 6)]), Amount.whole(0)]
  expect round_to(amounts, 6) == [5, 0, 1, 0]
  expect round_to(amounts, 7) == [5, 1, 1, 0]
}

// These come to 6 bytes and less than 2^-59, which is less than a bill's units would lose here.
test "the least fraction gets the bill's odd byte, even after many divisions" {
  sizes = [1, 1, 3, 2, 9, 5, 3, 2, 11, 1, 14, 20, 4, 12, 43]
  var parts = List<(Int, u32)>()
  for at, keeper_count in [2, 3, 5, 7, 11, 13, 17, 19, 23, 29, 31, 37, 41, 43, 47] {
    for _ in 0..sizes[at] { parts.push((1, u32(keeper_count))) }
  }

  expect round_to([Amount.whole(1), sum_of(parts)], 8) == [1, 7]
}

// No generated test would get this far, so it starts just short of the limit.
test "an entry is retired before its generation can wrap around" {
  var gifts = GiftTable {
    entries: [vacancy(0), vacancy(last_generation - 2)],
    numbers: [0, 0],
    vacant: [1],
  }

  for id in 1..=2 {
    expect gifts.add(id, giver: 1, object: 2) == 1
    gifts.free_all_but([false])
  }

  expect gifts.add(3, giver: 1, object: 2) == 2
}

test "a root's place is reused, and its old handle then finds nothing" {
  var roots = Roots.new()
  for id in 1..=3 { expect roots.add(id, Slot { target: u32(id) }) == id - 1 }
  expect roots.remove(0, id: 1) and roots.remove(1, id: 2) and not roots.remove(1, id: 2)
  expect [4, 5, 6].map(id => roots.add(id, Slot { target: u32(id) })) == [1, 0, 3]
  expect roots.get(1, id: 2) is none and roots.get(1, id: 4) == Slot { target: 4 }
  expect not roots.remove(0, id: 1)
}

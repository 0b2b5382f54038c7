test "paths that are long for their list wait, and go in shortest first" {
  sizes = [900, 2, 3000, 2, 1500]
  var batch = Batch(100)
  for at, size in sizes { batch.add_or_hold_back(at, List.filled(size, Nibble(at))) }

  order = batch.take_waiting().map(long => long.at)
  expect order == [0, 4, 2]

  for at in order { batch.add(List.filled(sizes[at], Nibble(at))) }
  expect batch.finish().1 == 5
}

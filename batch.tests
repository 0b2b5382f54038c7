test "paths that are long for their list wait, and go in shortest first" {
  sizes = [900, 2, 3000, 2, 1500]
  var batch = Batch(100)
  for at, size in sizes { batch.offer(at, List.filled(size, Nibble(at))) }

  batch.sort_waiting()
  var order = List<Size>()
  while batch.next_waiting() is some(at) {
    order.push(at)
    batch.add_waiting(List.filled(sizes[at], Nibble(at)))
  }

  expect order == [0, 4, 2]
  expect batch.finish().1 == 5
}

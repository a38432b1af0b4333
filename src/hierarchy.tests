test "two sockets, of three clusters, of four cores" {
  machine = Hierarchy.of([2, 3, 4]) else panic("24 cores are allowed")
  expect machine.core_count == 24
  expect [0, 1, 2].map(level => machine.unit_count(level)) == [2, 6, 24]
  expect [0, 1, 2].map(level => machine.unit(level, 17)) == [1, 4, 17]
  expect machine.boundary(11, 12) == 0
  expect machine.boundary(3, 4) == 1
  expect machine.boundary(4, 7) == 2
  expect machine.boundary(7, 7) is none
  expect machine.flattened().boundary(4, 7) == 0
}

test "a machine has from 1 to 256 cores" {
  expect Hierarchy.of([]) is none
  expect Hierarchy.of([1])?.core_count == 1
  expect Hierarchy.of([16, 16])?.core_count == 256
  expect Hierarchy.of([2, 129]) is none
}

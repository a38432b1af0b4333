fn two_sockets() -> Caches {
  Caches.new(Hierarchy.of([2, 2]) else panic("4 cores are allowed"), [100, 10])
}

test "a line costs nothing until it moves, and then by how far it goes" {
  var caches = two_sockets()
  costs = [0, 0, 1, 2, 2, 0].map(core => {
    caches.touch(core, 7)
    caches.cost_ns
  })

  expect costs == [0, 0, 10, 110, 110, 210]
  expect caches.moves == [2, 1]
}

test "each line has an owner of its own" {
  var caches = two_sockets()
  for (core, line) in [(0, 1), (3, 2), (0, 1), (3, 2), (2, 2)] { caches.touch(core, line) }
  expect caches.cost_ns == 10 and caches.moves == [0, 1]
}

fn two_sockets() -> Caches {
  Caches.new(Hierarchy.of([2, 2]) else panic("4 cores are allowed"), [100, 10])
}

test "a line costs nothing until it moves, and then by how far it goes" {
  var caches = two_sockets()
  costs = [0, 0, 1, 2, 2, 0].map(core => {
    caches.touch(Touch { line: 7, core, is_write: true })
    caches.cost_ns
  })

  expect costs == [0, 0, 10, 110, 110, 210]
  expect caches.moves == [2, 1]
}

test "each line has an owner of its own" {
  var caches = two_sockets()
  for (core, line) in [(0, 1), (3, 2), (0, 1), (3, 2), (2, 2)] {
    caches.touch(Touch { line, core, is_write: true })
  }

  expect caches.cost_ns == 10 and caches.moves == [0, 1]
}

// Returns the cost of each touch of one line. "r2" is a read by core 2, and "w2" is a write.
fn costs_of(touches: Str, transfer_ns: [Size]) -> List<Int> {
  var caches = Caches.new(two_sockets().hierarchy, transfer_ns)
  touches.words().map(word => {
    before = caches.cost_ns
    caches.touch(Touch { line: 7, core: word[1] - '0', is_write: word[0] == 'w' })
    caches.cost_ns - before
  })
}

test costs_of {
  "r0 r0 w0 r0", [100, 10]       => [0, 0, 0, 0]
  "w0 r2 r3 r1 r0 r3", [100, 10] => [0, 100, 10, 10, 0, 0]
  "r0 r1 w1 w1 r0", [100, 10]    => [0, 10, 10, 0, 10]
  "r0 r1 r2 w0 r3", [100, 10]    => [0, 10, 100, 100, 100]
  "r0 r2 r3 w1", [10, 100]       => [0, 10, 100, 10]
}

type Twelve = Int where 0 <= it < 12

test "lines move as in a plain model of who has a copy" (steps: List<(Twelve, Bool, Twelve)>) {
  var caches = Caches.new(Hierarchy.of([2, 2, 3]) else panic("12 cores are allowed"), [30, 100, 7])
  var holders = [Set<Core>(), Set<Core>()], moves = [0, 0, 0]
  for (core, is_second, roll) in steps {
    (line, is_write) = (Int(is_second), roll >= 9)
    caches.touch(Touch { line, core, is_write })
    others = holders[line].keys().filter(other => other != core)
    is_across = [
      others.any(other => other / 6 != core / 6),
      others.any(other => other / 6 == core / 6 and other / 3 != core / 3),
      others.any(other => other / 3 == core / 3),
    ]

    if is_write {
      if is_across.find(true) is some(level) { moves[level] += 1 }
      holders[line] = Set()
    } else if not holders[line].has(core) {
      if is_across.find_last_where(has_copy => has_copy) is some(level) { moves[level] += 1 }
    }

    holders[line].add(core)
    expect caches.moves == moves and caches.cost_ns == 30 * moves[0] + 100 * moves[1] + 7 * moves[2]
  }
}

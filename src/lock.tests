import ./hierarchy { CoreCount }

fn lock_of(counts: [CoreCount], limits: [Count]) -> Lock {
  Lock.new(Hierarchy.of(counts) else panic("the machine is small"), limits)
}

fn Lock.take_turn(self, core: Core) -> Baton {
  @stop_waiting(core) else panic("core {core} should have been offered the lock")
}

// Returns who gets the first `turns` turns, if the cores join in order, and again after each turn.
fn order_of_turns(
  lock: Lock,
  cores: [Core],
  turns: Size,
  sidelining: Sidelining? = none,
) -> List<Core> {
  var queues = lock.new_queues(sidelining)
  with Queues = edit queues {
    for core in cores { _ = lock.join(core) }
    var next = cores[0]
    List.filled_by(turns, _ => {
      holder = next
      successor = lock.release(holder, lock.take_turn(holder))
      next = lock.join(holder) else successor else panic("someone waits")
      holder
    })
  }
}

test "a lock with no groups is first come, first served" {
  expect order_of_turns(lock_of([4], []), [2, 0, 3], 7) == [2, 0, 3, 2, 0, 3, 2]
}

test "neighbors go first, until their group reaches its limit" {
  expect order_of_turns(lock_of([2, 2], [3]), [0, 2, 1, 3], 9) == [0, 1, 0, 2, 3, 2, 1, 0, 1]
}

test "each level has a limit of its own" {
  expect order_of_turns(lock_of([2, 2, 2], [5, 2]), [0, 4, 2, 6, 1, 5, 3, 7], 12)
    == [0, 1, 2, 3, 0, 4, 5, 6, 7, 4, 2, 3]
}

test "a cluster that's out of turns yields to another socket, though its own has turns left" {
  expect order_of_turns(lock_of([2, 2, 2], [100, 2]), [0, 1, 4], 6) == [0, 1, 4, 0, 1, 4]
}

test "a socket that has no rival goes past its limit, and still keeps its clusters' turns together" {
  expect order_of_turns(lock_of([2, 2, 2], [1, 3]), [0, 2, 1, 3], 9) == [0, 1, 0, 2, 3, 2, 1, 0, 1]
}

test "a group's surplus threads rest until they're rotated in" {
  expect order_of_turns(lock_of([1, 4], [9]), [0, 1, 2, 3], 8, Sidelining { active: 1, rotate: 3 })
    == [0, 1, 0, 1, 2, 0, 2, 0]
}

test "the lock passes over a group whose only waiter timed out" {
  lock = lock_of([3, 2], [1])
  var queues = lock.new_queues(none)
  with Queues = edit queues {
    expect [0, 2, 4].map(core => lock.join(core)) == [0, none, none]
    expect lock.stop_waiting(2) is none
    expect lock.release(0, lock.take_turn(0)) == 4
    expect lock.is_offered(4) and not lock.is_offered(5)
    expect lock.release(4, lock.take_turn(4)) is none
    expect lock.join(2) == 2
  }
}

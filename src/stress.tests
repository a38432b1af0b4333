import ./description
import ./hierarchy { Hierarchy }
import ./wait_list { Sidelining }

const small: [u8] = embed "../examples/small.json"

test "in any order of threads, each gets all of its turns and the referee sees no foul" {
  policy = each(
    Policy {},
    Policy { limits: [1, 1] },
    Policy { limits: [3, 2], sidelining: Sidelining { active: 1, rotate: 2 } },
  )

  totals = simulate(only: [], () => run(description.parse(small), policy, 4))
  expect totals.turns == 24
}

// Stands in for the referee, and writes down what each thread tells it: () is a wait, [] a turn.
locked type Minutes { by_core: List<Text> = List.filled(4, ""), holder: Core = 0 }

Minutes is Referee {
  fn begin_wait(edit self, core: Core) { @by_core[core].add("(") }

  fn end_wait(edit self, core: Core) { @by_core[core].add(")") }

  fn begin_turn(edit self, core: Core) {
    @holder = core
    @by_core[core].add("[")
  }

  fn end_turn(edit self) { @by_core[@holder].add("]") }
}

test "threads time out while the lock is busy, and report each wait and turn that they count" {
  lock = Lock.new(Hierarchy.of([2, 2]) else panic("4 cores are allowed"), [2])
  bells = List.filled_by(4, _ => tasks.Notify.new())
  var queues = lock.new_queues(none), minutes = Minutes {}
  totals = with Queues = edit queues, Referee = edit minutes {
    expect lock.join(0) == 0
    simulate(only: [], () => cores.map([0, 1, 2, 3], core => {
      if core > 0 { return contend(lock, bells, core, 4) }

      // This outlasts the delay with which a simulation may start the other threads.
      _ = tasks.sleep(1m)
      baton = lock.stop_waiting(0) else panic("core 0 was offered the lock")
      if lock.release(0, baton) is some(successor) { bells[successor].wake_all() }
      Totals {}
    }))
  }

  expect totals.sum(own => own.timeouts) > 0
  for core in 1..4 {
    told = minutes.by_core[core]
    expect told.count("()[]") == 4 and totals[core].turns == 4
    expect told.replace("()[]", "") == "()".repeat(totals[core].timeouts)
  }
}

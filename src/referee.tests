import sim
import tasks

// Two sockets of two pairs. A socket gets three turns in a row, and a pair gets two.
fn new_watch() -> Watch {
  Watch.new(Hierarchy.of([2, 2, 2]) else panic("8 cores are allowed"), [3, 2])
}

fn Watch.play(edit self, holders: [Core]) {
  for core in holders {
    @begin_turn(core)
    @end_turn()
  }
}

test "a second holder is a foul" {
  var watch = new_watch()
  watch.begin_turn(3)
  expect watch.foul(5) == :second_holder(3, 5)
  watch.end_turn()
  expect watch.foul(5) is none
}

test "a turn past either limit is a foul while an outsider waits" {
  var watch = new_watch()
  watch.begin_wait(7)
  watch.play([0, 1])
  expect watch.foul(0) == :over_limit(0, 7)
  watch.play([2])
  expect watch.foul(3) == :over_limit(3, 7)
  expect watch.foul(4) is none
}

test "an insider, a latecomer and a waiter that gave up don't end a streak" {
  var watch = new_watch()
  watch.begin_wait(1)
  watch.begin_wait(6)
  watch.end_wait(6)
  watch.play([0, 0, 0, 0])
  watch.begin_wait(7)
  watch.play([0])
  expect watch.foul(0) == :over_limit(0, 7)
}

fn Watch.stops_program_at(self, core: Core) -> Bool {
  sim.allow_panics(1)
  tasks.isolated(() => {
    var watch = copy self
    watch.begin_turn(core)
  }) catch _ {
    return true
  }

  false
}

test "a second holder stops the program" {
  var watch = new_watch()
  watch.begin_turn(3)
  expect watch.stops_program_at(5)
}

test "a turn past either limit stops the program" {
  var watch = new_watch()
  watch.begin_wait(7)
  holders: List<Core> = each([0, 1], [0, 1, 2])
  watch.play(holders)
  expect watch.stops_program_at(0)
}
